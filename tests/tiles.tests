import pagefault { Extent, TileSize }
import ./scene { Scene }

test "threads that fault on one tile share a request, and each wakes with its own page's frame" {
  var s = Scene.new(start: 100, end: 110, tile_size: 4)
  expect s.fault(s.ann, 106) == :asked(s.decoder)
  expect s.fault(s.bob, 104) == :joined(s.decoder)
  expect s.kernel.request_count() == 1 and s.kernel.urgency(s.decoder) == 9
  expect s.kernel.chain(s.ann).map(wait => wait.page) == [106]
  request = s.receive(s.decoder, 104, 4)
  expect request.offset == 4

  s.events.clear()
  expect s.supply(s.decoder, request, [40, 41, 42, 43]) == :accepted([])
  expect s.events == [:woke(s.bob, 40), :woke(s.ann, 42), :urgency_changed(s.decoder, 1)]
  expect s.kernel.frame_at(1, 107) == 43
  expect s.kernel.frame_at(1, 103) is none and s.kernel.frame_at(1, 108) is none
}

test "an answer fills the pages that are missing by then, and its other frames are spare" {
  var s = Scene.new(start: 100, end: 110, tile_size: 4)
  _ = s.fault(s.ann, 106)
  _ = s.fault(s.bob, 104)
  first = s.receive(s.decoder, 104, 4)
  _ = s.supply(s.decoder, first, [40, 41, 42, 43])

  expect s.kernel.evict(1, 105) == 41
  expect s.fault(s.ann, 105) == :asked(s.decoder)
  second = s.receive(s.decoder, 104, 4)
  expect s.fault(s.bob, 104) == :present(40)
  expect s.kernel.evict(1, 107) == 43

  s.events.clear()
  expect s.supply(s.decoder, second, [50, 51, 52, 53]) == :accepted([50, 52])
  expect s.take_events() == [:woke(s.ann, 51), :urgency_changed(s.decoder, 1)]

  s.kernel.remove_region(s.scan, edit s.events)
  expect s.events.size == 4
  for i, frame in [u64(40), 51, 42, 53] { expect s.events.has(:released(1, 104 + i, frame)) }
}

test "a wrong number of frames is a misuse, but only once the other checks pass" {
  var s = Scene.new(start: 100, end: 110, tile_size: 4)
  _ = s.fault(s.ann, 109)
  request = s.receive(s.decoder, 108, 2)
  expect request.offset == 8

  s.events.clear()
  expect s.supply(s.decoder, request, []) fails :wrong_frame_count
  expect s.supply(s.decoder, request, [40]) fails :wrong_frame_count
  expect s.kernel.supply(s.decoder, request, 40, edit s.events) fails :wrong_frame_count
  expect s.supply(s.decoder, request, [40, 41, 42, 43]) fails :wrong_frame_count
  expect s.kernel.supply_tile(s.bob, request, [40, 41, 42, 43], edit s.events) fails :not_the_helper
  expect s.events == [] and s.kernel.chain(s.ann).size == 1

  _ = s.kernel.replace_region(s.scan, s.decoder, edit s.events)
  expect s.take_events() == [:retry(s.ann), :urgency_changed(s.decoder, 1)]
  expect s.supply(s.decoder, request, [40, 41]) == :outdated
  expect s.supply(s.decoder, request, [40, 41, 42, 43]) == :outdated
  expect s.events == []

  // The replacement has the same tiles.
  expect s.fault(s.ann, 109) == :asked(s.decoder)
  _ = s.receive(s.decoder, 108, 2)
}

test "a tile has from 1 to 4,096 pages" {
  expect TileSize.of(0) is none and TileSize.of(4097) is none
  expect TileSize.of(1) == 1 and TileSize.of(4096) == 4096
}

test "the largest tile can end at the last page" {
  var s = Scene.new(start: 100, end: 110, tile_size: 4)
  reader = s.kernel.add_thread(3, 0)
  _ = s.kernel.add_region(Extent { space: 3, start: 0, end: 1 << 56 }, s.decoder, tile_size: 4096)
  _ = s.fault(reader, (1 << 56) - 1)
  request = s.receive(s.decoder, (1 << 56) - 4096, 4096)
  expect s.supply(s.decoder, request, List.filled_by(4096, i => u64(i))) == :accepted([])
  expect s.events == [:woke(reader, 4095)]
}

test "one frame can serve two pages of a tile, and is handed back for each" {
  var s = Scene.new(tile_size: 2)
  _ = s.fault(s.ann, 1)
  request = s.receive(s.decoder, 0, 2)
  s.events.clear()
  expect s.supply(s.decoder, request, [7, 7]) == :accepted([])
  expect s.take_events() == [:woke(s.ann, 7), :urgency_changed(s.decoder, 1)]

  expect s.kernel.evict(1, 0) == 7
  expect s.kernel.frame_at(1, 1) == 7
  s.kernel.remove_region(s.scan, edit s.events)
  expect s.events == [:released(1, 1, 7)]
}

test "when the largest tile has lost one page, all of an answer's other frames are spare" {
  var s = Scene.new(tile_size: 4096)
  _ = s.fault(s.ann, 0)
  first = s.receive(s.decoder, 0, 4096)
  expect s.supply(s.decoder, first, List.filled_by(4096, i => u64(10_000 + i))) == :accepted([])
  expect s.kernel.evict(1, 4000) == 14_000

  _ = s.fault(s.ann, 4000)
  second = s.receive(s.decoder, 0, 4096)
  frames = List.filled_by(4096, i => u64(20_000 + i))
  s.events.clear()
  expect s.supply(s.decoder, second, frames) == :accepted(frames.filter(frame => frame != 24_000))
  expect s.events == [:woke(s.ann, 24_000), :urgency_changed(s.decoder, 1)]
  expect s.kernel.frame_at(1, 4095) == 14_095
}

test "a replacement keeps the largest tile size, and its last tile is still short" {
  var s = Scene.new(tile_size: 4096)
  _ = s.kernel.replace_region(s.scan, s.deputy, edit s.events)
  expect s.fault(s.ann, 9000) == :asked(s.deputy)
  expect s.receive(s.deputy, 8192, 1808).offset == 8192
}
