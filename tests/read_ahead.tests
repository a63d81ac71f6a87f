import pagefault { Extent, FaultError, Page, ReadAhead, Wait }
import ./scene { Scene, whole_scan }

test "reading ahead asks once for each tile that has a missing page, and is received last" {
  var s = Scene.new(start: 100, end: 110, tile_size: 4)
  zoe = s.kernel.add_thread(1, 0)
  expect s.kernel.read_ahead(s.scan, 103, 501) == ReadAhead { count: 3, helper: s.decoder }
  expect s.kernel.read_ahead(s.scan, 103, 501).count == 0
  expect s.kernel.request_count() == 3 and s.kernel.urgency(s.decoder) == 1
  expect s.fault(zoe, 109) == :joined(s.decoder)
  _ = s.receive(s.decoder, 108, 2)
  first = s.receive(s.decoder, 100, 4)
  second = s.receive(s.decoder, 104, 4)

  expect s.kernel.refuse(s.decoder, first, edit s.events) == :accepted
  expect s.supply(s.decoder, second, [40, 41, 42, 43]) == :accepted([])
  expect s.events == []
  expect s.kernel.read_ahead(s.scan, 100, 110).count == 1
  _ = s.receive(s.decoder, 100, 4)

  // The missing page needn't be in the range.
  _ = s.kernel.evict(1, 107)
  expect s.kernel.read_ahead(s.scan, 104, 105).count == 1
}

test "a range that's empty, backward or outside the region asks for nothing" {
  var s = Scene.new(start: 100, end: 110, tile_size: 4)
  from_zero = s.kernel.add_region(Extent { space: 3, start: 0, end: whole_scan }, s.decoder, 64)
  (region, start, end) = each(
    (s.scan, 105, 105),
    (s.scan, 106, 105),
    (s.scan, 0, 100),
    (s.scan, 110, 1 << 56),
    (from_zero, -500, 0),
    (from_zero, 5, -4),
    (from_zero, Int.max_value(), Int.min_value()),
  )

  expect s.kernel.read_ahead(region, start, end) == ReadAhead { count: 0, helper: s.decoder }
  expect s.kernel.request_count() == 0
  expect s.kernel.read_ahead(s.scan, 0, 1 << 56).count == 3
}

test "a viewer can read a margin around a page that's near the top of its scan" {
  var s = Scene.new(end: whole_scan, tile_size: 64)
  page = each(128, 127)
  expect s.kernel.read_ahead(s.scan, page - 128, page + 128).count == 4
  expect s.receive_all(s.decoder) == [(0, 64), (64, 64), (128, 64), (192, 64)]
}

test "a range can run past the last page that there is" {
  var s = Scene.new(end: whole_scan, tile_size: 64)
  top = 1 << 56
  last = s.kernel.add_region(Extent { space: 3, start: top - 10, end: top }, s.decoder, 4)
  expect s.kernel.read_ahead(last, top - 3, top + 101).count == 2
  expect s.receive_all(s.decoder) == [(top - 6, 4), (top - 2, 2)]
}

// One end of a range, which may be any number, or close to the region's start.
type End = anywhere(Int) | near(i8)

fn End.number(self, first_page: Page) -> Int {
  match self {
    :anywhere(number) => number
    :near(distance) => first_page + distance
  }
}

type Few = Int where 1 <= it <= 20

test "any range asks for just the tiles that have one of its pages" (
  from: End,
  to: End,
  page_count: Few,
  tile_size: Few,
) {
  var s = Scene.new(end: whole_scan, tile_size: 64)
  first = each(0, 5, 1 << 32, (1 << 56) - page_count)
  extent = Extent { space: 3, start: first, end: first + page_count }
  region = s.kernel.add_region(extent, s.decoder, tile_size)
  (start, end) = (from.number(first), to.number(first))

  var touched = List<(Int, Int)>()
  for tile in List.filled_by(page_count, i => first + i).chunks(tile_size) {
    if tile.any(page => start <= page < end) { touched.push((tile[0], tile.size)) }
  }

  expect s.kernel.read_ahead(region, start, end).count == touched.size
  expect s.receive_all(s.decoder) == touched
}

test "one call reads at most 65,536 tiles ahead" {
  var s = Scene.new(start: 100, end: 110, tile_size: 4)
  vast = s.kernel.add_region(Extent { space: 3, start: 0, end: 1 << 56 }, s.decoder, 4096)
  expect s.kernel.read_ahead(vast, 0, (1 << 28) + 1) fails :too_many_tiles
  expect s.kernel.read_ahead(vast, 4095, (1 << 28) + 1) fails :too_many_tiles
  expect s.kernel.read_ahead(vast, 0, 1 << 56) fails :too_many_tiles
  expect s.kernel.request_count() == 0
  expect s.kernel.read_ahead(vast, 0, 1 << 28).count == 65_536

  // The limit counts tiles that need no request too.
  expect s.kernel.read_ahead(vast, 0, (1 << 28) + 1) fails :too_many_tiles

  reader = s.kernel.add_thread(3, 0)
  _ = s.fault(reader, (1 << 56) - 1)
  _ = s.receive(s.decoder, (1 << 56) - 4096, 4096)
  _ = s.receive(s.decoder, 0, 4096)
}

test "only the region's own tiles count toward the limit on reading ahead" {
  var s = Scene.new(end: whole_scan, tile_size: 64)
  expect s.kernel.read_ahead(s.scan, Int.min_value(), Int.max_value()).count == 65_536

  s = Scene.new(end: whole_scan, tile_size: 1)
  expect s.kernel.read_ahead(s.scan, Int.min_value(), Int.max_value()) fails :too_many_tiles
  expect s.kernel.request_count() == 0
}

test "reading ahead goes oldest first, and one that's joined queues as a new request" {
  var s = Scene.new(start: 100, end: 110, tile_size: 4)
  zoe = s.kernel.add_thread(1, 0)
  late = s.kernel.add_thread(1, 0)
  other = s.serve(s.decoder, 1, 0, 10)
  _ = s.kernel.read_ahead(s.scan, 104, 110)
  _ = s.kernel.read_ahead(other, 3, 4)
  _ = s.kernel.read_ahead(s.scan, 100, 110)
  expect s.fault(zoe, 7) == :asked(s.decoder)
  expect s.fault(late, 105) == :joined(s.decoder)
  for (page, page_count) in [(7, 1), (104, 4), (108, 2), (3, 1), (100, 4)] {
    _ = s.receive(s.decoder, page, page_count)
  }
}

test "a parked helper can be asked ahead, and a fault that fails with a circle joins nothing" {
  var s = Scene.new(start: 100, end: 110, tile_size: 4)
  anns = s.kernel.add_region(Extent { space: 2, start: 0, end: 8 }, s.ann, tile_size: 4)
  _ = s.fault(s.ann, 106)
  expect s.kernel.read_ahead(anns, 0, 8) == ReadAhead { count: 2, helper: s.ann }

  var circle = List<Wait>()
  _ = s.fault(s.decoder, 3) catch FaultError.circle(waits) { circle = waits }
  expect circle == [
    Wait { thread: s.decoder, region: anns, page: 3, helper: s.ann },
    Wait { thread: s.ann, region: s.scan, page: 106, helper: s.decoder },
  ]

  expect s.kernel.cancel_read_ahead(anns) == 2
}

test "canceling leaves the requests that have been received or joined" {
  var s = Scene.new(start: 100, end: 110, tile_size: 4)
  _ = s.kernel.read_ahead(s.scan, 100, 110)
  request = s.receive(s.decoder, 100, 4)
  expect s.fault(s.ann, 105) == :joined(s.decoder)
  expect s.kernel.urgency(s.decoder) == 5
  expect s.kernel.cancel_read_ahead(s.scan) == 1
  expect s.kernel.request_count() == 2

  // The one that Ann joined is now like any other, so it goes when she does.
  s.kernel.interrupt(s.ann, edit s.events)
  expect s.kernel.request_count() == 1 and s.kernel.urgency(s.decoder) == 1
  expect s.kernel.receive(s.decoder) is none
  expect s.supply(s.decoder, request, [40, 41, 42, 43]) == :accepted([])
}

test "canceling leaves the helper's other regions alone" {
  var s = Scene.new(start: 100, end: 110, tile_size: 4)
  other = s.serve(s.decoder, 3, 100, 110)
  _ = s.kernel.read_ahead(s.scan, 100, 110)
  _ = s.kernel.read_ahead(other, 100, 110)
  expect s.kernel.cancel_read_ahead(s.scan) == 3
  expect s.kernel.cancel_read_ahead(s.scan) == 0
  expect s.kernel.request_count() == 10
  _ = s.receive(s.decoder, 100, 1)
}

test "reading ahead ends with its region, and is then a misuse whatever the range" {
  var s = Scene.new(start: 100, end: 110, tile_size: 4)
  _ = s.kernel.read_ahead(s.scan, 100, 110)
  request = s.receive(s.decoder, 100, 4)
  match each(0..3) {
    0 => s.kernel.remove_region(s.scan, edit s.events)
    1 => _ = s.kernel.replace_region(s.scan, s.decoder, edit s.events)
    else => s.kernel.remove_thread(s.decoder, edit s.events)
  }

  expect s.supply(s.decoder, request, [40, 41, 42, 43]) == :outdated
  expect s.kernel.request_count() == 0 and s.events == []
  (start, end) = each((100, 100), (100, 110), (-4, 6))
  expect s.kernel.read_ahead(s.scan, start, end) fails :unknown_region
  expect s.kernel.cancel_read_ahead(s.scan) fails :unknown_region
}

fn answer_all(edit s: Scene) {
  while s.kernel.receive(s.decoder) is some(request) {
    frames = List.filled_by(request.page_count, i => u64(request.page + i))
    expect s.supply(s.decoder, request, frames) == :accepted([])
  }
}

// Has Ann touch some pages in order, and counts the times that she's parked.
fn count_parks(edit s: Scene, start: Size, end: Size) -> Int {
  var parks = 0
  for page in start..end {
    if s.fault(s.ann, page) != :present(u64(page)) { parks += 1 }
    answer_all(edit s)
  }

  parks
}

test "a screenful of 128 tiles parks its reader 128 times, or never if it's read ahead" {
  var s = Scene.new(start: 100, end: 110, tile_size: 4)
  large = s.kernel.add_region(Extent { space: 1, start: 1000, end: 17_384 }, s.decoder, 64)
  expect count_parks(edit s, 1000, 9192) == 128
  expect s.kernel.read_ahead(large, 9192, 17_384).count == 128
  answer_all(edit s)
  expect count_parks(edit s, 9192, 17_384) == 0
}
