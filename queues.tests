fn Links.members(self, queue: Queue) -> List<(Slot, Urgency)> {
  var members = List<(Slot, Urgency)>(), at = queue.first
  while at is some(slot) {
    members.push((slot, @urgency(slot)))
    at = @links[slot].next
  }

  members
}

test "the most urgent leave first, and equals leave in order of arrival" {
  var links = Links<Int>.new(), queue = Queue.new(), order = List<Slot>()
  for slot, urgency in [u8(5), 255, 5, 0, 255, 5] {
    links.push(edit queue, proof_only(0), Slot(slot), urgency)
  }

  expect links.top_urgency(queue) == 255
  while links.pop(edit queue) is some(slot) { order.push(slot) }
  expect order == [1, 4, 0, 2, 5, 3]
  expect links.top_urgency(queue) == 0
}

type FewSlots = u32 where it < 12
type FewUrgencies = u8 where it < 3

// `place` pushes a slot, or changes its urgency if it's already queued.
type Step = place(FewSlots, FewUrgencies) | remove(FewSlots) | pop

test "a queue agrees with a list that's sorted after each step" (steps: List<Step>) {
  var links = Links<Int>.new(), queue = Queue.new(), model = List<(Slot, Urgency)>()
  for step in steps {
    match step {
      :place(slot, urgency) => if model.find_where(member => member.0 == slot) is some(at) {
        links.change_urgency(edit queue, slot, urgency)
        if model[at].1 != urgency {
          _ = model.remove(at)
          model.push((slot, urgency))
        }
      } else {
        links.push(edit queue, proof_only(0), slot, urgency)
        model.push((slot, urgency))
      }
      :remove(slot) => if model.find_where(member => member.0 == slot) is some(at) {
        links.remove(edit queue, slot)
        _ = model.remove(at)
      }
      :pop => expect links.pop(edit queue)
        == if model.is_empty() { none } else { model.remove(0).0 }
    }

    model.sort_by(member => -Int(member.1))
    expect links.members(queue) == model
  }
}

test "making room for a slot leaves the queues as they were" {
  var links = Links<Int>.new(), queue = Queue.new()
  links.push(edit queue, proof_only(0), 3, 5)
  links.make_room(each(Slot(0), 3, 4, 100))
  links.push(edit queue, proof_only(0), 4, 5)
  expect links.members(queue) == [(3, 5), (4, 5)]
}
