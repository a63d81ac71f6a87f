// Reading ahead over ranges whose ends aren't pages.

import pagefault { Extent, Page }
import ./scene { Scene, whole_scan }

test "a viewer can read a margin around a page that's near the top of its scan" {
  var s = Scene.new(end: whole_scan, tile_size: 64)
  page = each(128, 127)
  expect s.kernel.read_ahead(s.scan, page - 128, page + 128).count == 4
  expect s.receive_all(s.decoder) == [(0, 64), (64, 64), (128, 64), (192, 64)]
}

test "a range that's below page 0, or goes backward past it, asks for nothing" {
  var s = Scene.new(end: whole_scan, tile_size: 64)
  (start, end) = each((-500, 0), (5, -4), (Int.max_value(), Int.min_value()))
  expect s.kernel.read_ahead(s.scan, start, end).count == 0
  expect s.kernel.request_count() == 0
}

test "only the region's own tiles count toward the limit" {
  var s = Scene.new(end: whole_scan, tile_size: 64)
  expect s.kernel.read_ahead(s.scan, Int.min_value(), Int.max_value()).count == 65_536

  s = Scene.new(end: whole_scan, tile_size: 1)
  expect s.kernel.read_ahead(s.scan, Int.min_value(), Int.max_value()) fails :too_many_tiles
  expect s.kernel.request_count() == 0
}

test "an unknown region is a misuse, wherever the range starts" {
  var s = Scene.new(end: whole_scan, tile_size: 64)
  s.kernel.remove_region(s.scan, edit s.events)
  expect s.kernel.read_ahead(s.scan, -4, 6) fails :unknown_region
}

test "a range can run past the last page that there is" {
  var s = Scene.new(end: whole_scan, tile_size: 64)
  top = 1 << 56
  last = s.kernel.add_region(Extent { space: 3, start: top - 10, end: top }, s.decoder, 4)
  expect s.kernel.read_ahead(last, top - 3, top + 101).count == 2
  expect s.receive_all(s.decoder) == [(top - 6, 4), (top - 2, 2)]
}

// One end of a range, which may be any number, or close to the region's start.
type End = anywhere(Int) | near(i8)

fn End.number(self, first_page: Page) -> Int {
  match self {
    :anywhere(number) => number
    :near(distance) => first_page + distance
  }
}

type Few = Int where 1 <= it <= 20

test "any range asks for just the tiles that have one of its pages" (
  from: End,
  to: End,
  page_count: Few,
  tile_size: Few,
) {
  var s = Scene.new(end: whole_scan, tile_size: 64)
  first = each(0, 5, 1 << 32, (1 << 56) - page_count)
  extent = Extent { space: 3, start: first, end: first + page_count }
  region = s.kernel.add_region(extent, s.decoder, tile_size)
  (start, end) = (from.number(first), to.number(first))

  var touched = List<(Int, Int)>()
  for tile in List.filled_by(page_count, i => first + i).chunks(tile_size) {
    if tile.any(page => start <= page < end) { touched.push((tile[0], tile.size)) }
  }

  expect s.kernel.read_ahead(region, start, end).count == touched.size
  expect s.receive_all(s.decoder) == touched
}
