import pagefault { Dispatcher, Extent, ThreadId }
import sim
import ./scene { Scene }

// The bytes in a copy, whose hash tables are as large as the original's.
fn footprint(kernel: Dispatcher) -> Int {
  var copies = List<Dispatcher>()
  sim.bytes_allocated(() => copies.push(kernel))
}

fn page_in(edit s: Scene, page: Size) {
  request = s.ask(s.ann, page)
  _ = s.kernel.supply(s.decoder, request, u64(page), edit s.events)
}

test "evicting a scan's pages gives back the memory that tracked them" {
  var s = Scene.among_equals()
  _ = s.serve(s.decoder, 0, 1000, 1 << 22)
  page_in(edit s, 1000)
  before = footprint(s.kernel)

  for page in 1001..11_000 { page_in(edit s, page) }
  for page in 1001..11_000 { _ = s.kernel.evict(0, page) }
  expect footprint(s.kernel) <= before + 1000
  expect s.kernel.frame_at(0, 1000) == 1000
}

test "canceling gives back the memory that a region used for reading ahead" {
  var s = Scene.among_equals(), footprints = List<Int>()
  for space in u32(1)..=3 {
    region = s.kernel.add_region(Extent { space, start: 0, end: 10_000 }, s.decoder)
    _ = s.kernel.read_ahead(region, 0, 10_000)
    expect s.kernel.cancel_read_ahead(region) == 10_000
    footprints.push(footprint(s.kernel))
  }

  expect footprints[2] <= footprints[0] + 2000
}

test "a burst of reading ahead leaves little behind, and a larger one leaves nothing" {
  var s = Scene.among_equals()
  region = s.serve(s.decoder, 1, 0, 1 << 22)
  before = footprint(s.kernel)
  (count, allowed) = each((65_536, 2_000_000), (131_072, 1000))
  for start in 0..count by 65_536 { _ = s.kernel.read_ahead(region, start, start + 65_536) }
  expect s.kernel.cancel_read_ahead(region) == count
  expect footprint(s.kernel) <= before + allowed
}

test "ordinary paging allocates nothing once it has started, however many regions there are" {
  var s = Scene.among_equals()
  for page in 0..each(0, 5000) { _ = s.serve(s.decoder, 1, page, page + 1) }

  pages = [1000, 2000]
  for start in pages {
    _ = s.kernel.add_region(Extent { space: 0, start, end: start + 1 }, s.decoder)
  }

  for page in pages { pass_through(edit s, [s.ann], page, :withdrawn) }
  allocated = sim.bytes_allocated(
    () => for page in pages {
      _ = s.fault(s.ann, page)
      s.kernel.interrupt(s.ann, edit s.events)
      s.events.clear()
    }
  )

  expect allocated == 0
}

// The ways that a page stops being in use while its region stays.
type Fate = evicted | refused | withdrawn

type Few = Int where 0 <= it < 8

// In a region of its own, `kept` pages stay present while `passing` others come and go together.
data Burst { kept: Few, passing: u8, fate: Fate }

fn pass_through(edit s: Scene, crowd: [ThreadId], first_page: Size, fate: Fate) {
  for i, thread in crowd { _ = s.fault(thread, first_page + i) }
  match fate {
    :evicted => while s.kernel.receive(s.decoder) is some(request) {
      _ = s.kernel.supply(s.decoder, request, 55, edit s.events)
    }
    :refused => while s.kernel.receive(s.decoder) is some(request) {
      _ = s.kernel.refuse(s.decoder, request, edit s.events)
    }
    :withdrawn => for thread in crowd { s.kernel.interrupt(thread, edit s.events) }
  }

  for i in 0..crowd.size { _ = s.kernel.evict(0, first_page + i) }
  s.events.clear()
}

test "memory follows the pages in use, however the others went" (bursts: List<Burst>) {
  var s = Scene.among_equals()
  crowd = List.filled_by(255, _ => s.kernel.add_thread(0, 0))

  // The room for this few requests is shared by all regions, and is kept, so it's counted from the
  // start.
  warm_up = s.serve(s.decoder, 0, 1000, 2000)
  pass_through(edit s, crowd, 1000, :refused)
  s.kernel.remove_region(warm_up, edit s.events)

  var allowed = footprint(s.kernel)
  for i, burst in bursts {
    start = 1000 * (i + 1)
    _ = s.kernel.add_region(Extent { space: 0, start, end: start + 1000 }, s.decoder)
    for page in start..start + burst.kept { page_in(edit s, page) }
    pass_through(edit s, crowd[..burst.passing], start + burst.kept, burst.fate)

    allowed += 1000 + 200 * burst.kept
    expect footprint(s.kernel) <= allowed
  }
}
