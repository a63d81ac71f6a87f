import pagefault { Dispatcher, Extent }
import sim
import ./scene { Scene }

// The bytes in a copy, whose hash tables are as large as the original's.
fn footprint(kernel: Dispatcher) -> Int {
  var copies = List<Dispatcher>()
  sim.bytes_allocated(() => copies.push(kernel))
}

fn page_in(edit s: Scene, page: Size) {
  request = s.ask(s.ann, page)
  _ = s.kernel.supply(s.decoder, request, u64(page), edit s.events)
}

test "evicting a scan's pages gives back the memory that tracked them" {
  var s = Scene.new()
  _ = s.kernel.add_region(Extent { space: 0, start: 1000, end: 1 << 22 }, s.decoder)
  page_in(edit s, 1000)
  before = footprint(s.kernel)

  for page in 1001..11_000 { page_in(edit s, page) }
  for page in 1001..11_000 { _ = s.kernel.evict(0, page) }
  expect footprint(s.kernel) <= before + 1000
  expect s.kernel.frame_at(0, 1000) == 1000
}
