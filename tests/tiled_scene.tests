// The starting point for the examples of tiles and reading ahead.

import pagefault { Dispatcher, Event, Extent, Outcome, RegionId, Request, ThreadId, TileAnswer }

// Ann, Bob and Zoe are readers in space 1, with urgencies 5, 9 and 0. The decoder is in space 2,
// with urgency 1. Its scan has tiles at 100 and 104, and a short one at 108.
pub data TiledScene {
  kernel: Dispatcher,
  events: List<Event>,
  ann: ThreadId,
  bob: ThreadId,
  zoe: ThreadId,
  decoder: ThreadId,
  scan: RegionId,
}

pub fn TiledScene.new() -> TiledScene {
  var kernel = Dispatcher.new()
  ann = kernel.add_thread(1, 5)
  bob = kernel.add_thread(1, 9)
  zoe = kernel.add_thread(1, 0)
  decoder = kernel.add_thread(2, 1)
  scan = kernel.add_region(Extent { space: 1, start: 100, end: 110 }, decoder, tile_size: 4)
  TiledScene { kernel, events: [], ann, bob, zoe, decoder, scan }
}

pub fn TiledScene.fault(edit self, thread: ThreadId, page: Size) -> Outcome {
  @kernel.fault(thread, page, edit @events)
}

// Has the decoder receive a request, which has to be for this tile.
pub fn TiledScene.receive(edit self, page: Size, page_count: Int) -> Request {
  request = @kernel.receive(@decoder) else panic("the decoder should have a message")
  expect (request.page, request.page_count) == (page, page_count)
  request
}

pub fn TiledScene.supply(edit self, request: Request, frames: [u64]) -> TileAnswer {
  @kernel.supply_tile(@decoder, request, frames, edit @events)
}

pub fn TiledScene.take_events(edit self) -> List<Event> { replace(edit @events, []) }
