// Queues of a pool's slots, most urgent first, and in order of arrival among equals.
//
// A queue is a doubly linked list. Members of equal urgency form a run, whose two ends point at
// each other. So a push takes one step for each run that it passes, which is at most 256 however
// long the queue is, and a removal takes constant time.

import ./pool { Slot }

// A higher number is more urgent.
pub type Urgency = u8

pub type Queue { pub readonly first: Slot? }

pub fn Queue.new() -> Queue { Queue { first: none } }

// `other_end` is only kept up to date at the ends of a run.
type Link {
  previous: Slot?,
  next: Slot?,
  other_end: Slot,
  urgency: Urgency,
  arrival: ProofOnly<Turn>,
}

spec data Turn { number: Int }

// The links of any number of queues. A slot can be in one of those queues at a time.
//
// Proofs know each queue by a Name. They keep track of the queue that each slot is in, and of each
// queue's first member, and the caller has to pass the Queue that agrees.
pub type Links<Name: Key + Copy + Owned> {
  links: List<Link>,
  homes: ProofOnly<SpecMap<Slot, Name>>,
  firsts: ProofOnly<SpecMap<Name, Slot>>,
  next_arrival: ProofOnly<Turn>,
}
  claim @is_linked()
  claim @is_in_order()
  claim @has_runs()

pub fn Links.new() -> Links<Name> {
  claim every slot: Slot { result.home(slot) is none }
  claim every name: Name { result.first(name) is none }

  Links {
    links: [],
    homes: proof_only(SpecMap<Slot, Name>()),
    firsts: proof_only(SpecMap<Name, Slot>()),
    next_arrival: proof_only(Turn { number: 0 }),
  }
}

// The urgency of a queue's first member, or 0 if it's empty.
pub fn Links.top_urgency(self, queue: Queue) -> Urgency {
  proved require if queue.first is some(first) { @home(first) is not none }
  claim never panics
  claim result == if queue.first is some(first) { @urgency_of(first) } else { 0 }

  if queue.first is some(first) { @links[first].urgency } else { 0 }
}

// Makes room for a slot now, so that pushing it never has to.
pub fn Links.make_room(edit self, slot: Slot) {
  claim never panics
  claim every each: Slot {
    @home(each) == (old self).home(each) and @urgency_of(each) == (old self).urgency_of(each)
  }

  claim every name: Name { @first(name) == (old self).first(name) }

  unused = Link { previous: none, next: none, other_end: 0, urgency: 0, arrival: @next_arrival }
  if slot >= @links.size { @links.grow_to(Int(slot) + 1, unused) }
}

// Puts a slot behind every member that's at least as urgent.
pub fn Links.push(
  edit self,
  edit queue: Queue,
  name: ProofOnly<Name>,
  slot: Slot,
  urgency: Urgency,
) {
  proved require @home(slot) is none and queue.first == @first(name)
  claim never panics
  claim terminates
  claim @home(slot) == name and @urgency_of(slot) == urgency and @is_newest(slot)
  claim queue.first == @first(name) and @moved_only(old self, name, slot)
  claim @top_of(name) == max((old self).top_of(name), urgency)

  var link = Link {
    previous: none,
    next: queue.first,
    other_end: slot,
    urgency,
    arrival: @next_arrival,
  }

  if slot >= @links.size { @links.grow_to(Int(slot) + 1, link) }

  while link.next is some(run_start) and @links[run_start].urgency >= urgency {
    invariant if link.previous is some(previous) {
      @home(previous) == name
        and (old self).ends_run(previous)
        and (old self).urgency_of(previous) > urgency
        and link.next == (old @links)[previous].next
    } else {
      link.next == queue.first
    }

    decreases if link.next is some(next) { (old self).urgency_of(next) + 1 } else { 0 }

    run_end = @links[run_start].other_end
    link.previous = run_end
    link.next = @links[run_end].next
    if @links[run_start].urgency == urgency {
      link.other_end = run_start
      @links[run_start].other_end = slot
      break
    }
  }

  @links[slot] = link
  if link.previous is some(previous) { @links[previous].next = slot } else { queue.first = slot }
  if link.next is some(next) { @links[next].previous = slot }

  @homes = proof_only(@homes.with_entry(slot, name))
  @firsts = proof_only(if link.previous is none { @firsts.with_entry(name, slot) } else { @firsts })
  @next_arrival = proof_only(Turn { number: @next_arrival.number + 1 })
  prove @moved_only(old self, name, slot)
  prove @next(slot) == link.next and @previous(slot) == link.previous
  prove if link.previous is some(previous) {
    (old self).home(previous) == name
      and (old self).next(previous) == link.next
      and @is_ahead(previous, slot)
  } else {
    (old self).first(name) == link.next
  }

  prove if link.next is some(next) {
    (old self).home(next) == name
      and (old self).previous(next) == link.previous
      and @urgency_of(next) < urgency
  }

  prove every other: Slot {
    if (old self).home(other) is not none {
      @next(other) == (if link.previous == other { some(slot) } else { (old self).next(other) })
        and @previous(other)
          == (if link.next == other { some(slot) } else { (old self).previous(other) })
    }
  }

  prove every other: Slot {
    if (old self).home(other) == name {
      (link.previous is some(previous) and (other == previous or @is_ahead(other, previous)))
        or (link.next is some(next) and (other == next or @is_ahead(next, other)))
    }
  }

  prove @is_linked()
  prove @is_in_order()
  spec joins_run = link.other_end != slot
  prove if joins_run {
    link.previous is some(run_end) and (old self).is_run(link.other_end, run_end)
  }

  prove @is_run(link.other_end, slot) and @starts_run(slot) != joins_run
  prove every other: Slot {
    if (old self).home(other) is not none {
      @starts_run(other) == (old self).starts_run(other)
        and @ends_run(other)
          == ((old self).ends_run(other) and not (joins_run and link.previous == other))
        and (other == link.other_end or @other_end(other) == (old self).other_end(other))
    }
  }

  prove @has_runs()
}

pub fn Links.remove(edit self, edit queue: Queue, slot: Slot) {
  spec name = (old self).home(slot) else never

  proved require @is_in(queue, slot)
  claim never panics
  claim @home(slot) is none and @member_count() == (old self).member_count() - 1
  claim queue.first == @first(name) and @moved_only(old self, name, slot)
  claim @top_of(name) <= (old self).top_of(name)

  link = @links[slot]
  match (@if_in_run(link.previous, link.urgency), @if_in_run(link.next, link.urgency)) {
    (none, some(new_end)) | (some(new_end), none) => {
      @links[new_end].other_end = link.other_end
      @links[link.other_end].other_end = new_end
    }
    (none, none) | (some(_), some(_)) => {}
  }

  if link.previous is some(previous) {
    @links[previous].next = link.next
  } else {
    queue.first = link.next
  }

  if link.next is some(next) { @links[next].previous = link.previous }

  @homes = proof_only(@homes.without(slot))
  @firsts = proof_only(
    if queue.first is some(first) { @firsts.with_entry(name, first) } else { @firsts.without(name) }
  )
  prove @moved_only(old self, name, slot)
  prove every other: Slot {
    if @home(other) is not none {
      @next(other) == (if link.previous == other { link.next } else { (old self).next(other) })
        and @previous(other)
          == (if link.next == other { link.previous } else { (old self).previous(other) })
    }
  }

  prove @is_linked()
  prove @is_in_order()
  prove every other: Slot {
    if @home(other) is not none {
      @starts_run(other)
          == ((old self).starts_run(other) or (link.next == other and (old self).starts_run(slot)))
        and @ends_run(other)
          == ((old self).ends_run(other) or (link.previous == other and (old self).ends_run(slot)))
    }
  }

  prove @has_runs()
}

pub fn Links.pop(edit self, edit queue: Queue) -> Slot? {
  proved require if queue.first is some(first) { @is_in(queue, first) }

  first = try queue.first
  @remove(edit queue, first)
  first
}

// Gives a member a new urgency, as if it had just arrived. It keeps its place if that's the urgency
// that it already has.
pub fn Links.change_urgency(edit self, edit queue: Queue, slot: Slot, urgency: Urgency) {
  spec name = (old self).home(slot) else never

  proved require @is_in(queue, slot)
  claim never panics
  claim terminates
  claim @home(slot) == name and @urgency_of(slot) == urgency
  claim queue.first == @first(name) and @moved_only(old self, name, slot)
  claim if (old self).urgency_of(slot) == urgency {
    identical(self, old self)
  } else {
    @is_newest(slot)
  }

  claim if urgency >= (old self).urgency_of(slot) {
    @top_of(name) == max((old self).top_of(name), urgency)
  }

  if @links[slot].urgency == urgency { return }
  @remove(edit queue, slot)
  @push(edit queue, proof_only(name), slot, urgency)
}

pub fn Links.urgency(self, slot: Slot) -> Urgency { @links[slot].urgency }

fn Links.if_in_run(self, neighbor: Slot?, urgency: Urgency) -> Slot? {
  slot = try neighbor
  if @links[slot].urgency == urgency { slot } else { none }
}

// The claims above are written in these terms, which are never compiled.

// The queue that a slot is in.
pub spec fn Links.home(self, slot: Slot) -> Name? { @homes.get(slot) }

pub spec fn Links.first(self, name: Name) -> Slot? { @firsts.get(name) }

pub spec fn Links.is_in(self, queue: Queue, slot: Slot) -> Bool {
  @home(slot) is some(name) and queue.first == @first(name)
}

// The urgency of a queue's first member, or 0 if it's empty.
pub spec fn Links.top_of(self, name: Name) -> Urgency {
  if @first(name) is some(first) { @urgency_of(first) } else { 0 }
}

pub spec fn Links.member_count(self) -> Int { @homes.size() }

pub spec fn Links.urgency_of(self, slot: Slot) -> Urgency {
  if slot < @links.size { @links[slot].urgency } else { 0 }
}

spec fn Links.arrival(self, slot: Slot) -> Int {
  if slot < @links.size { @links[slot].arrival.number } else { 0 }
}

// The order that a queue promises.
pub spec fn Links.is_ahead(self, a: Slot, b: Slot) -> Bool {
  @urgency_of(a) > @urgency_of(b)
    or (@urgency_of(a) == @urgency_of(b) and @arrival(a) < @arrival(b))
}

pub spec fn Links.is_newest(self, slot: Slot) -> Bool {
  every other: Slot {
    if other != slot and @home(other) is not none { @arrival(other) < @arrival(slot) }
  }
}

// Whether every other slot and every other queue is as it was.
pub spec fn Links.moved_only(self, before: Links<Name>, name: Name, slot: Slot) -> Bool {
  (every other: Slot {
    if other != slot { @home(other) == before.home(other) }
  })
    and (every other: Slot {
      if other != slot and before.home(other) is not none {
        @urgency_of(other) == before.urgency_of(other) and @arrival(other) == before.arrival(other)
      }
    })
    and every other: Name {
      if other != name {
        @first(other) == before.first(other) and @top_of(other) == before.top_of(other)
      }
    }
}

spec fn Links.next(self, slot: Slot) -> Slot? {
  if slot < @links.size { @links[slot].next } else { none }
}

spec fn Links.previous(self, slot: Slot) -> Slot? {
  if slot < @links.size { @links[slot].previous } else { none }
}

spec fn Links.other_end(self, slot: Slot) -> Slot {
  if slot < @links.size { @links[slot].other_end } else { 0 }
}

// Members that are neighbors point at each other, and only a queue's first has nothing before it.
spec fn Links.is_linked(self) -> Bool {
  (every slot: Slot {
    if @home(slot) is not none { slot < @links.size and @arrival(slot) < @next_arrival.number }
  })
    and (every slot: Slot {
      if @home(slot) is some(name) and @next(slot) is some(next) {
        @home(next) == name and @previous(next) == slot and @is_ahead(slot, next)
      }
    })
    and (every slot: Slot {
      if @home(slot) is some(name) and @previous(slot) is some(previous) {
        @home(previous) == name and @next(previous) == slot
      }
    })
    and (every name: Name {
      if @first(name) is some(first) { @home(first) == name }
    })
    and (every slot: Slot {
      if @home(slot) is some(name) { (@previous(slot) is none) == (@first(name) == slot) }
    })
}

// Following a queue's links from its first member passes over nobody.
spec fn Links.is_in_order(self) -> Bool {
  (every slot: Slot {
    if @home(slot) is some(name) {
      @first(name) is some(first) and (first == slot or @is_ahead(first, slot))
    }
  })
    and every a: Slot {
      every b: Slot {
        if a != b and @home(a) is not none and @home(a) == @home(b) and not @is_ahead(b, a) {
          @next(a) is some(next) and (next == b or @is_ahead(next, b))
        }
      }
    }
}

spec fn Links.starts_run(self, slot: Slot) -> Bool {
  if @previous(slot) is some(previous) { @urgency_of(previous) != @urgency_of(slot) } else { true }
}

spec fn Links.ends_run(self, slot: Slot) -> Bool {
  if @next(slot) is some(next) { @urgency_of(next) != @urgency_of(slot) } else { true }
}

spec fn Links.is_run(self, start: Slot, end: Slot) -> Bool {
  @home(start) == @home(end)
    and @urgency_of(start) == @urgency_of(end)
    and @starts_run(start)
    and @ends_run(end)
    and @other_end(start) == end
    and @other_end(end) == start
}

// The two ends of each run point at each other.
spec fn Links.has_runs(self) -> Bool {
  (every slot: Slot {
    if @home(slot) is not none and @starts_run(slot) { @is_run(slot, @other_end(slot)) }
  })
    and every slot: Slot {
      if @home(slot) is not none and @ends_run(slot) { @is_run(@other_end(slot), slot) }
    }
}
