// The starting point of the examples. It isn't a .tests file, since test/memory.stet uses it too.

import pagefault {
  Dispatcher, Event, Extent, Outcome, Page, RegionId, Request, Space, ThreadId, TileAnswer,
  TileSize, Urgency,
}

// A scan of 16 GB, in pages of 4 KB.
pub const whole_scan = 1 << 22

// Ann and Bob read a scan, whose pages the decoder supplies. The deputy is a second helper, which
// has no region yet. Events pile up until a test takes or clears them.
pub data Scene {
  kernel: Dispatcher,
  events: List<Event>,
  ann: ThreadId,
  bob: ThreadId,
  decoder: ThreadId,
  deputy: ThreadId,
  scan: RegionId,
}

// Ann and Bob are in space 1, with urgencies 5 and 9, and so is the scan. The helpers are in space
// 2, with urgency 1.
pub fn Scene.new(start: Page = 0, end: Page = 10_000, tile_size: TileSize = 1) -> Scene {
  var kernel = Dispatcher.new()
  ann = kernel.add_thread(1, 5)
  bob = kernel.add_thread(1, 9)
  decoder = kernel.add_thread(2, 1)
  deputy = kernel.add_thread(2, 1)
  scan = kernel.add_region(Extent { space: 1, start, end }, decoder, tile_size)
  Scene { kernel, events: [], ann, bob, decoder, deputy, scan }
}

// Everyone is in space 0 with urgency 0, so the helpers can touch the scan too, and no urgency is
// lent until a test sets one. The scan has pages 100 to 199, in tiles of one page.
pub fn Scene.among_equals() -> Scene {
  var kernel = Dispatcher.new()
  ann = kernel.add_thread(0, 0)
  bob = kernel.add_thread(0, 0)
  decoder = kernel.add_thread(0, 0)
  deputy = kernel.add_thread(0, 0)
  scan = kernel.add_region(Extent { space: 0, start: 100, end: 200 }, decoder)
  Scene { kernel, events: [], ann, bob, decoder, deputy, scan }
}

// Adds a region whose tiles have one page.
pub fn Scene.serve(edit self, helper: ThreadId, space: Space, start: Page, end: Page) -> RegionId {
  @kernel.add_region(Extent { space, start, end }, helper)
}

pub fn Scene.set_urgency(edit self, thread: ThreadId, urgency: Urgency) {
  @kernel.set_urgency(thread, urgency, edit @events)
}

pub fn Scene.fault(edit self, thread: ThreadId, page: Page) -> Outcome {
  @kernel.fault(thread, page, edit @events)
}

// Has a thread fault on a page that nobody has asked for, and its helper receive the request.
pub fn Scene.ask(edit self, thread: ThreadId, page: Page) -> Request {
  :asked(helper) = @fault(thread, page) else panic("the page should be missing")
  @kernel.receive(helper) else panic("the helper should have a message")
}

// Has a helper receive a request, which has to be for this tile.
pub fn Scene.receive(edit self, helper: ThreadId, page: Page, page_count: Int = 1) -> Request {
  request = @kernel.receive(helper) else panic("the helper should have a message")
  if (request.page, request.page_count) != (page, page_count) {
    panic("the helper received {request.page_count} pages from page {request.page}")
  }

  request
}

// Has a helper receive all that it can, and lists each tile's first page and number of pages.
pub fn Scene.receive_all(edit self, helper: ThreadId) -> List<(Int, Int)> {
  var tiles = List<(Int, Int)>()
  while @kernel.receive(helper) is some(request) { tiles.push((request.page, request.page_count)) }
  tiles
}

pub fn Scene.supply(edit self, helper: ThreadId, request: Request, frames: [u64]) -> TileAnswer {
  @kernel.supply_tile(helper, request, frames, edit @events)
}

// Hands the scan over.
pub fn Scene.hand_over(edit self, helper: ThreadId) -> Size {
  @kernel.hand_over_region(@scan, helper, edit @events)
}

pub fn Scene.take_events(edit self) -> List<Event> { replace(edit @events, []) }
