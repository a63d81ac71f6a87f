// Queues of a pool's slots, most urgent first, and in order of arrival among equals.
//
// A queue is a doubly linked list. Members of equal urgency form a run, whose two ends point at
// each other. So a push takes one step for each run that it passes, which is at most 256 however
// long the queue is, and a removal takes constant time.

import ./pool { Slot }

// A higher number is more urgent.
pub type Urgency = u8

pub type Queue { pub readonly first: Slot? }

pub fn Queue.new() -> Queue { Queue { first: none } }

// `other_end` is only kept up to date at the ends of a run.
type Link { previous: Slot?, next: Slot?, other_end: Slot, urgency: Urgency }

// The links of any number of queues. A slot can be in one of those queues at a time.
pub type Links { links: List<Link> }

pub fn Links.new() -> Links { Links { links: [] } }

// The urgency of a queue's first member, or 0 if it's empty.
pub fn Links.top_urgency(self, queue: Queue) -> Urgency {
  if queue.first is some(first) { @links[first].urgency } else { 0 }
}

// Puts a slot behind every member that's at least as urgent.
pub fn Links.push(edit self, edit queue: Queue, slot: Slot, urgency: Urgency) {
  var link = Link { previous: none, next: queue.first, other_end: slot, urgency }
  if slot >= @links.size { @links.grow_to(Int(slot) + 1, link) }

  while link.next is some(run_start) and @links[run_start].urgency >= urgency {
    run_end = @links[run_start].other_end
    link.previous = run_end
    link.next = @links[run_end].next
    if @links[run_start].urgency == urgency {
      link.other_end = run_start
      @links[run_start].other_end = slot
      break
    }
  }

  @links[slot] = link
  if link.previous is some(previous) { @links[previous].next = slot } else { queue.first = slot }
  if link.next is some(next) { @links[next].previous = slot }
}

// The slot has to be in this queue.
pub fn Links.remove(edit self, edit queue: Queue, slot: Slot) {
  link = @links[slot]
  match (@if_in_run(link.previous, link.urgency), @if_in_run(link.next, link.urgency)) {
    (none, some(new_end)) | (some(new_end), none) => {
      @links[new_end].other_end = link.other_end
      @links[link.other_end].other_end = new_end
    }
    (none, none) | (some(_), some(_)) => {}
  }

  if link.previous is some(previous) {
    @links[previous].next = link.next
  } else {
    queue.first = link.next
  }

  if link.next is some(next) { @links[next].previous = link.previous }
}

pub fn Links.pop(edit self, edit queue: Queue) -> Slot? {
  first = try queue.first
  @remove(edit queue, first)
  first
}

// Gives a member a new urgency, as if it had just arrived. It keeps its place if that's the urgency
// that it already has.
pub fn Links.change_urgency(edit self, edit queue: Queue, slot: Slot, urgency: Urgency) {
  if @links[slot].urgency == urgency { return }
  @remove(edit queue, slot)
  @push(edit queue, slot, urgency)
}

pub fn Links.urgency(self, slot: Slot) -> Urgency { @links[slot].urgency }

fn Links.if_in_run(self, neighbor: Slot?, urgency: Urgency) -> Slot? {
  slot = try neighbor
  if @links[slot].urgency == urgency { slot } else { none }
}
