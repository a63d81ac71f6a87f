import pagefault { Event, FaultError, Misuse, ThreadId, Wait }
import ./scene { Scene }

// The scan has tiles at 100, 104, 108 and 112. The deputy's urgency is 2, to tell it from the
// decoder's.
fn handover_scene() -> Scene {
  var s = Scene.new(start: 100, end: 116, tile_size: 4)
  s.set_urgency(s.deputy, 2)
  s.events.clear()
  s
}

// Whether the only events are these changes of urgency, in any order.
fn only_changed(events: [Event], changes: [(ThreadId, u8)]) -> Bool {
  events.size == changes.size
    and changes.all(((thread, urgency)) => events.has(:urgency_changed(thread, urgency)))
}

test "a region that's handed over keeps its pages and tiles, and outlives its old helper" {
  var s = handover_scene()
  _ = s.fault(s.ann, 101)
  first = s.receive(s.decoder, 100, 4)
  expect s.supply(s.decoder, first, [40, 41, 42, 43]) == :accepted([])
  s.events.clear()
  expect s.hand_over(s.deputy) == 0
  s.kernel.remove_thread(s.decoder, edit s.events)
  expect s.events == []

  expect s.fault(s.ann, 101) == :present(41)
  expect s.fault(s.ann, 106) == :asked(s.deputy)
  second = s.receive(s.deputy, 104, 4)
  expect (second.region, second.offset, second.page_count) == (s.scan, 4, 4)
}

test "a request that was received moves with its waiters and their urgency" {
  var s = handover_scene()
  _ = s.fault(s.ann, 106)
  _ = s.fault(s.bob, 104)
  late = s.receive(s.decoder, 104, 4)
  s.events.clear()
  expect s.hand_over(s.deputy) == 1
  expect only_changed(s.events, [(s.decoder, 1), (s.deputy, 9)])
  expect s.kernel.request_count() == 1
  expect s.kernel.chain(s.ann)
    == [Wait { thread: s.ann, region: s.scan, page: 106, helper: s.deputy }]

  answerer = each(s.decoder, s.deputy)
  expect s.supply(answerer, late, [40, 41, 42, 43]) == :outdated
  request = s.receive(s.deputy, 104, 4)
  s.events.clear()
  expect s.supply(answerer, late, [40, 41, 42, 43]) == :outdated
  expect s.kernel.refuse(answerer, late, edit s.events) == :outdated and s.events == []
  expect s.supply(s.deputy, request, [50, 51, 52, 53]) == :accepted([])
  expect s.events == [:woke(s.bob, 50), :woke(s.ann, 52), :urgency_changed(s.deputy, 2)]
}

test "reading ahead moves as reading ahead, unless it has been received or joined" {
  var s = handover_scene()
  _ = s.kernel.read_ahead(s.scan, 100, 116)
  late = s.receive(s.decoder, 100, 4)
  expect s.fault(s.ann, 109) == :joined(s.decoder)
  expect s.hand_over(s.deputy) == 3 and s.kernel.request_count() == 3
  expect s.kernel.receive(s.decoder) is none
  expect s.supply(s.decoder, late, [40, 41, 42, 43]) == :outdated
  _ = s.receive(s.deputy, 108, 4)
  _ = s.receive(s.deputy, 104, 4)
  expect s.kernel.cancel_read_ahead(s.scan) == 1
}

test "requests that move are queued as if they were new, lowest page first" {
  var s = handover_scene()
  _ = s.serve(s.deputy, 1, 200, 204)
  xia = s.kernel.add_thread(1, 5)
  yan = s.kernel.add_thread(1, 5)
  for (thread, page) in [(s.ann, 112), (xia, 100), (yan, 200), (s.bob, 108)] {
    _ = s.fault(thread, page)
  }

  expect s.hand_over(s.deputy) == 3
  expect s.receive_all(s.deputy) == [(108, 4), (200, 1), (100, 4), (112, 4)]
}

test "naming the same helper changes nothing, but handing a region back outdates its answers" {
  var s = handover_scene()
  _ = s.fault(s.ann, 100)
  late = s.receive(s.decoder, 100, 4)
  s.events.clear()
  expect s.hand_over(s.decoder) == 0 and s.events == [] and s.kernel.is_outstanding(late)
  expect s.hand_over(s.deputy) == 1
  expect s.hand_over(s.decoder) == 1
  expect s.supply(s.decoder, late, [40, 41, 42, 43]) == :outdated
    and s.kernel.chain(s.ann).size == 1

  request = s.receive(s.decoder, 100, 4)
  expect s.supply(s.decoder, late, [40, 41, 42, 43]) == :outdated
  s.events.clear()
  expect s.supply(s.decoder, request, [60, 61, 62, 63]) == :accepted([])
  expect s.events == [:woke(s.ann, 60), :urgency_changed(s.decoder, 1)]
}

test "a new helper that the old one waits on keeps its urgency" {
  var s = handover_scene()
  _ = s.serve(s.deputy, 2, 0, 4)
  _ = s.fault(s.bob, 100)
  _ = s.fault(s.decoder, 0)
  expect s.kernel.urgency(s.decoder) == 9 and s.kernel.urgency(s.deputy) == 9
  s.events.clear()
  expect s.hand_over(s.deputy) == 1 and only_changed(s.events, [(s.decoder, 1)])
  expect s.receive_all(s.deputy) == [(100, 4), (0, 1)]
}

test "a new helper that's parked passes the urgency on" {
  var s = handover_scene()
  disk = s.kernel.add_thread(3, 0)
  file = s.serve(disk, 2, 0, 4)
  _ = s.fault(s.deputy, 0)
  _ = s.fault(s.bob, 100)
  s.events.clear()
  expect s.hand_over(s.deputy) == 1
  expect only_changed(s.events, [(s.decoder, 1), (s.deputy, 9), (disk, 9)])
  expect s.kernel.chain(s.bob) == [
    Wait { thread: s.bob, region: s.scan, page: 100, helper: s.deputy },
    Wait { thread: s.deputy, region: file, page: 0, helper: disk },
  ]
}

test "an unknown region is a misuse, and after that an unknown thread" {
  var s = handover_scene()
  s.kernel.remove_thread(s.deputy, edit s.events)
  _ = s.fault(s.ann, 100)
  s.events.clear()
  expect s.hand_over(s.deputy) fails Misuse.unknown_thread
  expect s.events == []
  _ = s.receive(s.decoder, 100, 4)
  s.kernel.remove_region(s.scan, edit s.events)
  expect s.hand_over(each(s.decoder, s.deputy)) fails Misuse.unknown_region
}

test "a thread that holds both helpers up gets no event, and keeps its place" {
  var s = handover_scene()
  disk = s.kernel.add_thread(3, 0)
  bus = s.kernel.add_thread(4, 0)
  _ = s.serve(disk, 2, 0, 4)
  _ = s.serve(bus, 3, 0, 4)
  for (thread, page) in [(s.bob, 100), (s.decoder, 0), (s.deputy, each(0, 1)), (disk, 0)] {
    _ = s.fault(thread, page)
  }

  // These are as urgent as the disk driver, but came later.
  joiner = s.kernel.add_thread(3, 9)
  _ = s.fault(joiner, 0)
  _ = s.fault(s.kernel.add_thread(3, 9), 1)

  s.events.clear()
  expect s.hand_over(s.deputy) == 1 and only_changed(s.events, [(s.decoder, 1), (s.deputy, 9)])
  request = s.receive(bus, 0)
  s.events.clear()
  _ = s.supply(bus, request, [40])
  expect s.events == [:woke(disk, 40), :woke(joiner, 40)]
}

test "the old helper keeps its other regions, even one that the new helper waits on" {
  var s = handover_scene()
  _ = s.serve(s.decoder, 2, 0, 4)
  _ = s.fault(s.deputy, 0)
  other = s.receive(s.decoder, 0)
  _ = s.fault(s.bob, 100)
  s.events.clear()
  expect s.hand_over(s.deputy) == 1 and only_changed(s.events, [(s.deputy, 9)])
  s.events.clear()
  expect s.supply(s.decoder, other, [40]) == :accepted([])
  expect s.events == [:woke(s.deputy, 40), :urgency_changed(s.decoder, 1)]
}

test "a request that has moved is withdrawn with its last waiter, though it had been received" {
  var s = handover_scene()
  _ = s.fault(s.ann, 100)
  _ = s.receive(s.decoder, 100, 4)
  expect s.hand_over(s.deputy) == 1
  s.kernel.interrupt(s.ann, edit s.events)
  expect s.kernel.request_count() == 0 and s.kernel.receive(s.deputy) is none
}

test "a region that's handed over goes with its new helper" {
  var s = handover_scene()
  _ = s.fault(s.ann, 100)
  _ = s.hand_over(s.deputy)
  s.events.clear()
  s.kernel.remove_thread(s.deputy, edit s.events)
  expect s.events == [:failed(s.ann, :helper_removed)] and s.kernel.region_at(1, 100) is none
}

test "a region can't go to one of its own waiters, until that wait ends" {
  var s = handover_scene()
  _ = s.fault(s.ann, 101)
  request = s.receive(s.decoder, 100, 4)
  circle: List<Wait> = [Wait { thread: s.ann, region: s.scan, page: 101, helper: s.ann }]
  s.events.clear()
  expect s.hand_over(s.ann) fails FaultError.circle(circle)
  expect s.events == [] and s.kernel.is_outstanding(request)

  expect s.supply(s.decoder, request, [40, 41, 42, 43]) == :accepted([])
  expect s.hand_over(s.ann) == 0
}

test "a region can't go to an indirect waiter, and that circle leaves out the old helper" {
  var s = handover_scene()
  bobs = s.serve(s.bob, 2, 0, 4)
  anns = s.serve(s.ann, 1, 0, 4)
  _ = s.serve(s.kernel.add_thread(3, 0), 2, 4, 8)
  for (thread, page) in [(s.deputy, 2), (s.bob, 3), (s.ann, 110), (s.decoder, 4)] {
    _ = s.fault(thread, page)
  }

  before = s.kernel.chain(s.deputy)
  circle: List<Wait> = [
    Wait { thread: s.ann, region: s.scan, page: 110, helper: s.deputy },
    Wait { thread: s.deputy, region: bobs, page: 2, helper: s.bob },
    Wait { thread: s.bob, region: anns, page: 3, helper: s.ann },
  ]

  s.events.clear()
  expect s.hand_over(s.deputy) fails FaultError.circle(circle)
  expect s.events == [] and s.kernel.chain(s.deputy) == before
}

test "after a handover, it's the new helper whose fault on the region is a circle" {
  var s = handover_scene()
  own = s.serve(s.decoder, 2, 0, 4)
  _ = s.kernel.hand_over_region(own, s.deputy, edit s.events)
  circle: List<Wait> = [Wait { thread: s.deputy, region: own, page: 0, helper: s.deputy }]
  expect s.fault(s.deputy, 0) fails FaultError.circle(circle)
  expect s.fault(s.decoder, 0) == :asked(s.deputy)
}

test "a handover that fails with a circle of seven names it, and outdates no answer" {
  var s = Scene.new()
  threads = List.filled_by(7, _ => s.kernel.add_thread(1, 0))
  var circle: List<Wait> = [
    Wait { thread: threads[6], region: s.scan, page: 3, helper: threads[0] },
  ]
  for i in 1..=6 {
    page = 20_000 + i
    region = s.serve(threads[i], 1, page, page + 1)
    _ = s.fault(threads[i - 1], page)
    circle.push(Wait { thread: threads[i - 1], region, page, helper: threads[i] })
  }

  request = s.ask(threads[6], 3)
  s.events.clear()
  expect s.hand_over(threads[0]) fails FaultError.circle(circle)
  expect s.events == []
  expect s.kernel.supply(s.decoder, request, 40, edit s.events) == :accepted
  expect s.events == [:woke(threads[6], 40)]
}

test "a request whose urgency a handover lowers goes behind its equals that moved" {
  var s = Scene.new()
  s.set_urgency(s.decoder, 5)
  _ = s.serve(s.deputy, 2, 50, 51)
  for (thread, page) in [(s.ann, 1), (s.bob, 2), (s.decoder, 50)] { _ = s.fault(thread, page) }

  s.events.clear()
  expect s.hand_over(s.deputy) == 2
  expect s.events == [:urgency_changed(s.decoder, 5)]
  expect s.receive_all(s.deputy) == [(2, 1), (1, 1), (50, 1)]
}

test "an interrupt doesn't resend a lost request, but handing its region over and back does" {
  var s = Scene.new()
  lost = s.ask(s.ann, 3)
  s.kernel.interrupt(s.ann, edit s.events)
  expect s.fault(s.ann, 3) == :joined(s.decoder)
  expect s.kernel.receive(s.decoder) is none

  expect s.hand_over(s.deputy) == 1
  expect s.hand_over(s.decoder) == 1
  resent = s.receive(s.decoder, 3)
  s.events.clear()
  expect s.kernel.supply(s.decoder, lost, 40, edit s.events) == :outdated
  expect s.kernel.supply(s.decoder, resent, 41, edit s.events) == :accepted
  expect s.events == [:woke(s.ann, 41), :urgency_changed(s.decoder, 1)]
}
