// The starting point for the examples of a whole scan.

import pagefault { Dispatcher, Event, Extent, RegionId, ThreadId, TileSize }

// A scan of 16 GB, in pages of 4 KB.
pub const scan_pages = 1 << 22

// Ann is a reader in space 1, with urgency 5. The decoder and its deputy are in space 2, with
// urgency 1. The decoder serves the scan, which starts at page 0 of Ann's space.
pub data ScanScene {
  kernel: Dispatcher,
  events: List<Event>,
  ann: ThreadId,
  decoder: ThreadId,
  deputy: ThreadId,
  scan: RegionId,
}

pub fn ScanScene.new(tile_size: TileSize) -> ScanScene {
  var kernel = Dispatcher.new()
  ann = kernel.add_thread(1, 5)
  decoder = kernel.add_thread(2, 1)
  deputy = kernel.add_thread(2, 1)
  scan = kernel.add_region(Extent { space: 1, start: 0, end: scan_pages }, decoder, tile_size)
  ScanScene { kernel, events: [], ann, decoder, deputy, scan }
}

// Has the decoder receive all that it can, and lists each tile's first page and number of pages.
pub fn ScanScene.receive_all(edit self) -> List<(Int, Int)> {
  var tiles = List<(Int, Int)>()
  while @kernel.receive(@decoder) is some(request) {
    tiles.push((request.page, request.page_count))
  }

  tiles
}
