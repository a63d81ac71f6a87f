import pagefault {
  Dispatcher, Event, Extent, FaultError, Misuse, Outcome, RegionId, Request, ThreadId, TileAnswer,
  Wait,
}

// Ann and Bob are readers in space 1, with urgencies 5 and 9. The decoder and its successor are in
// space 2, with urgencies 1 and 2. The decoder's scan has tiles at 100, 104, 108 and 112.
data Scene {
  kernel: Dispatcher,
  events: List<Event> = [],
  ann: ThreadId,
  bob: ThreadId,
  decoder: ThreadId,
  successor: ThreadId,
  scan: RegionId,
}

fn Scene.new() -> Scene {
  var kernel = Dispatcher.new()
  ann = kernel.add_thread(1, 5)
  bob = kernel.add_thread(1, 9)
  decoder = kernel.add_thread(2, 1)
  successor = kernel.add_thread(2, 2)
  scan = kernel.add_region(Extent { space: 1, start: 100, end: 116 }, decoder, tile_size: 4)
  Scene { kernel, ann, bob, decoder, successor, scan }
}

// Adds a region of four pages, which are a tile each.
fn Scene.serve(edit self, helper: ThreadId, space: u32, start: Size) -> RegionId {
  @kernel.add_region(Extent { space, start, end: start + 4 }, helper)
}

fn Scene.fault(edit self, thread: ThreadId, page: Size) -> Outcome {
  @kernel.fault(thread, page, edit @events)
}

// Has a helper receive a request, which has to be for this tile.
fn Scene.receive(edit self, helper: ThreadId, page: Size) -> Request {
  request = @kernel.receive(helper) else panic("the helper should have a message")
  expect request.page == page
  request
}

// Answers with consecutive frames. This and `hand_over` leave only their own events in the list.
fn Scene.supply(edit self, helper: ThreadId, request: Request, first_frame: u64) -> TileAnswer {
  @events.clear()
  frames = List.filled_by(request.page_count, i => first_frame + u64(i))
  @kernel.supply_tile(helper, request, frames, edit @events)
}

fn Scene.hand_over(edit self, helper: ThreadId) -> Size {
  @events.clear()
  @kernel.hand_over_region(@scan, helper, edit @events)
}

// Whether the only events are these changes of urgency, in any order.
fn Scene.only_changed(self, changes: [(ThreadId, u8)]) -> Bool {
  @events.size == changes.size
    and changes.all(((thread, urgency)) => @events.has(:urgency_changed(thread, urgency)))
}

test "a region that's handed over keeps its pages and tiles, and outlives its old helper" {
  var s = Scene.new()
  _ = s.fault(s.ann, 101)
  first = s.receive(s.decoder, 100)
  expect s.supply(s.decoder, first, 40) == :accepted([])
  expect s.hand_over(s.successor) == 0
  s.kernel.remove_thread(s.decoder, edit s.events)
  expect s.events == []

  expect s.fault(s.ann, 101) == :present(41)
  expect s.fault(s.ann, 106) == :asked(s.successor)
  second = s.receive(s.successor, 104)
  expect (second.region, second.offset, second.page_count) == (s.scan, 4, 4)
}

test "a request that was received moves with its waiters and their urgency" {
  var s = Scene.new()
  _ = s.fault(s.ann, 106)
  _ = s.fault(s.bob, 104)
  late = s.receive(s.decoder, 104)
  expect s.hand_over(s.successor) == 1
  expect s.only_changed([(s.decoder, 1), (s.successor, 9)])
  expect s.kernel.request_count() == 1
  expect s.kernel.chain(s.ann)
    == [Wait { thread: s.ann, region: s.scan, page: 106, helper: s.successor }]

  answerer = each(s.decoder, s.successor)
  expect s.supply(answerer, late, 40) == :outdated
  request = s.receive(s.successor, 104)
  expect s.supply(answerer, late, 40) == :outdated
  expect s.kernel.refuse(answerer, late, edit s.events) == :outdated and s.events == []
  expect s.supply(s.successor, request, 50) == :accepted([])
  expect s.events == [:woke(s.bob, 50), :woke(s.ann, 52), :urgency_changed(s.successor, 2)]
}

test "reading ahead moves as reading ahead, unless it has been received or joined" {
  var s = Scene.new()
  _ = s.kernel.read_ahead(s.scan, 100, 116)
  late = s.receive(s.decoder, 100)
  expect s.fault(s.ann, 109) == :joined(s.decoder)
  expect s.hand_over(s.successor) == 3 and s.kernel.request_count() == 3
  expect s.kernel.receive(s.decoder) is none
  expect s.supply(s.decoder, late, 40) == :outdated
  _ = s.receive(s.successor, 108)
  _ = s.receive(s.successor, 104)
  expect s.kernel.cancel_read_ahead(s.scan) == 1
}

test "requests that move are queued as if they were new, lowest page first" {
  var s = Scene.new()
  _ = s.serve(s.successor, 1, 200)
  xia = s.kernel.add_thread(1, 5)
  yan = s.kernel.add_thread(1, 5)
  for (thread, page) in [(s.ann, 112), (xia, 100), (yan, 200), (s.bob, 108)] {
    _ = s.fault(thread, page)
  }

  expect s.hand_over(s.successor) == 3
  for page in [108, 200, 100, 112] { _ = s.receive(s.successor, page) }
}

test "naming the same helper changes nothing, but handing a region back outdates its answers" {
  var s = Scene.new()
  _ = s.fault(s.ann, 100)
  late = s.receive(s.decoder, 100)
  expect s.hand_over(s.decoder) == 0 and s.events == [] and s.kernel.is_outstanding(late)
  expect s.hand_over(s.successor) == 1
  expect s.hand_over(s.decoder) == 1
  expect s.supply(s.decoder, late, 40) == :outdated and s.kernel.chain(s.ann).size == 1

  request = s.receive(s.decoder, 100)
  expect s.supply(s.decoder, late, 40) == :outdated
  expect s.supply(s.decoder, request, 60) == :accepted([])
  expect s.events == [:woke(s.ann, 60), :urgency_changed(s.decoder, 1)]
}

test "a new helper that the old one waits on keeps its urgency" {
  var s = Scene.new()
  _ = s.serve(s.successor, 2, 0)
  _ = s.fault(s.bob, 100)
  _ = s.fault(s.decoder, 0)
  expect s.kernel.urgency(s.decoder) == 9 and s.kernel.urgency(s.successor) == 9
  expect s.hand_over(s.successor) == 1 and s.only_changed([(s.decoder, 1)])
  for page in [100, 0] { _ = s.receive(s.successor, page) }
}

test "a new helper that's parked passes the urgency on" {
  var s = Scene.new()
  disk = s.kernel.add_thread(3, 0)
  file = s.serve(disk, 2, 0)
  _ = s.fault(s.successor, 0)
  _ = s.fault(s.bob, 100)
  expect s.hand_over(s.successor) == 1
  expect s.only_changed([(s.decoder, 1), (s.successor, 9), (disk, 9)])
  expect s.kernel.chain(s.bob) == [
    Wait { thread: s.bob, region: s.scan, page: 100, helper: s.successor },
    Wait { thread: s.successor, region: file, page: 0, helper: disk },
  ]
}

test "an unknown region is a misuse, and after that an unknown thread" {
  var s = Scene.new()
  s.kernel.remove_thread(s.successor, edit s.events)
  _ = s.fault(s.ann, 100)
  expect s.hand_over(s.successor) fails Misuse.unknown_thread
  expect s.events == []
  _ = s.receive(s.decoder, 100)
  s.kernel.remove_region(s.scan, edit s.events)
  expect s.hand_over(each(s.decoder, s.successor)) fails Misuse.unknown_region
}

test "a thread that holds both helpers up gets no event, and keeps its place" {
  var s = Scene.new()
  disk = s.kernel.add_thread(3, 0)
  bus = s.kernel.add_thread(4, 0)
  _ = s.serve(disk, 2, 0)
  _ = s.serve(bus, 3, 0)
  for (thread, page) in [(s.bob, 100), (s.decoder, 0), (s.successor, each(0, 1)), (disk, 0)] {
    _ = s.fault(thread, page)
  }

  // These are as urgent as the disk driver, but came later.
  joiner = s.kernel.add_thread(3, 9)
  _ = s.fault(joiner, 0)
  _ = s.fault(s.kernel.add_thread(3, 9), 1)

  expect s.hand_over(s.successor) == 1 and s.only_changed([(s.decoder, 1), (s.successor, 9)])
  request = s.receive(bus, 0)
  _ = s.supply(bus, request, 40)
  expect s.events == [:woke(disk, 40), :woke(joiner, 40)]
}

test "the old helper keeps its other regions, even one that the new helper waits on" {
  var s = Scene.new()
  _ = s.serve(s.decoder, 2, 0)
  _ = s.fault(s.successor, 0)
  other = s.receive(s.decoder, 0)
  _ = s.fault(s.bob, 100)
  expect s.hand_over(s.successor) == 1 and s.only_changed([(s.successor, 9)])
  expect s.supply(s.decoder, other, 40) == :accepted([])
  expect s.events == [:woke(s.successor, 40), :urgency_changed(s.decoder, 1)]
}

test "a request that has moved is withdrawn with its last waiter, though it had been received" {
  var s = Scene.new()
  _ = s.fault(s.ann, 100)
  _ = s.receive(s.decoder, 100)
  expect s.hand_over(s.successor) == 1
  s.kernel.interrupt(s.ann, edit s.events)
  expect s.kernel.request_count() == 0 and s.kernel.receive(s.successor) is none
}

test "a region that's handed over goes with its new helper" {
  var s = Scene.new()
  _ = s.fault(s.ann, 100)
  _ = s.hand_over(s.successor)
  s.events.clear()
  s.kernel.remove_thread(s.successor, edit s.events)
  expect s.events == [:failed(s.ann, :helper_removed)] and s.kernel.region_at(1, 100) is none
}

test "a region can't go to one of its own waiters, until that wait ends" {
  var s = Scene.new()
  _ = s.fault(s.ann, 101)
  request = s.receive(s.decoder, 100)
  circle: List<Wait> = [Wait { thread: s.ann, region: s.scan, page: 101, helper: s.ann }]
  expect s.hand_over(s.ann) fails FaultError.circle(circle)
  expect s.events == [] and s.kernel.is_outstanding(request)

  expect s.supply(s.decoder, request, 40) == :accepted([])
  expect s.hand_over(s.ann) == 0
}

test "nor to a helper that waits on it through others, and the circle leaves out the old helper" {
  var s = Scene.new()
  bobs = s.serve(s.bob, 2, 0)
  anns = s.serve(s.ann, 1, 0)
  _ = s.serve(s.kernel.add_thread(3, 0), 2, 4)
  for (thread, page) in [(s.successor, 2), (s.bob, 3), (s.ann, 110), (s.decoder, 4)] {
    _ = s.fault(thread, page)
  }

  before = s.kernel.chain(s.successor)
  circle: List<Wait> = [
    Wait { thread: s.ann, region: s.scan, page: 110, helper: s.successor },
    Wait { thread: s.successor, region: bobs, page: 2, helper: s.bob },
    Wait { thread: s.bob, region: anns, page: 3, helper: s.ann },
  ]

  expect s.hand_over(s.successor) fails FaultError.circle(circle)
  expect s.events == [] and s.kernel.chain(s.successor) == before
}

test "after a handover, it's the new helper whose fault on the region is a circle" {
  var s = Scene.new()
  own = s.serve(s.decoder, 2, 0)
  _ = s.kernel.hand_over_region(own, s.successor, edit s.events)
  circle: List<Wait> = [Wait { thread: s.successor, region: own, page: 0, helper: s.successor }]
  expect s.fault(s.successor, 0) fails FaultError.circle(circle)
  expect s.fault(s.decoder, 0) == :asked(s.successor)
}
