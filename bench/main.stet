// Times the dispatcher at full size. Each load also checks that it got the right answers.

import pagefault {
  Dispatcher, Event, Extent, FaultError, Misuse, ThreadId, TileSize, max_tiles_ahead,
}
import random

// A scan of 16 GB, in pages of 4 KB.
const scan_pages = 1 << 22
const crowd_size = 1_000_000

fn timed(what: Str, count: Int, work: fn() fails FaultError | Misuse) {
  start = Clock.monotonic()
  work()
  nanoseconds = (Clock.monotonic() - start).float_seconds() * 1e9 / F64(count)
  Console.print("{nanoseconds.to_fixed(0).pad_start(6)} ns each: {count.with_commas()} {what}")
}

fn check(is_right: Bool) {
  if not is_right { panic("the dispatcher gave a wrong answer") }
}

fn supply_next(edit kernel: Dispatcher, helper: ThreadId, edit events: List<Event>) {
  request = kernel.receive(helper) else panic("the helper has been asked")
  check(kernel.supply(helper, request, u64(request.page), edit events) == :accepted)
}

// One reader pages in a scan that's split into equal regions and touches it at random, and then
// it's all evicted.
fn page_in(region_count: Int) {
  require region_count > 0

  var kernel = Dispatcher.new(), events = List<Event>(), rng = random.new(1)
  reader = kernel.add_thread(0, 9)
  helper = kernel.add_thread(1, 0)
  size = scan_pages / region_count
  for start in 0..scan_pages by size {
    _ = kernel.add_region(Extent { space: 0, start, end: start + size }, helper)
  }

  place = "in {region_count.with_noun("region", "regions")}"
  timed("pages faulted, received and supplied, {place}", scan_pages, () => {
    for page in 0..scan_pages {
      check(kernel.fault(reader, page, edit events) == :asked(helper))
      supply_next(edit kernel, helper, edit events)
      events.clear()
    }
  })

  timed("random touches of present pages, {place}", scan_pages, () => {
    for _ in 0..scan_pages {
      page = rng.below(scan_pages)
      check(kernel.fault(reader, page, edit events) == :present(u64(page)))
    }
  })

  timed("pages evicted until none is left, {place}", scan_pages, () => {
    for page in 0..scan_pages { check(kernel.evict(0, page) == u64(page)) }
  })
}

// The same, with only the latest 1,024 pages kept in memory.
fn scroll() {
  var kernel = Dispatcher.new(), events = List<Event>()
  reader = kernel.add_thread(0, 9)
  helper = kernel.add_thread(1, 0)
  _ = kernel.add_region(Extent { space: 0, start: 0, end: scan_pages }, helper)
  timed("pages faulted, received, supplied and evicted", scan_pages, () => {
    for page in 0..scan_pages {
      check(kernel.fault(reader, page, edit events) == :asked(helper))
      supply_next(edit kernel, helper, edit events)
      events.clear()
      if page >= 1024 { check(kernel.evict(0, page - 1024) == u64(page - 1024)) }
    }
  })
}

// Answers all of a helper's requests, and counts the frames that are spare.
fn supply_tiles(edit kernel: Dispatcher, helper: ThreadId, edit events: List<Event>) -> Int {
  var spare_count = 0
  while kernel.receive(helper) is some(request) {
    frames = List.filled_by(request.page_count, i => u64(request.page + i))
    :accepted(spare) =
      kernel.supply_tile(helper, request, frames, edit events) else panic("the answer is in time")
    spare_count += spare.size
    events.clear()
  }

  spare_count
}

// One reader pages in a scan of tiles, by faults or by reading ahead. Then each tile loses a page,
// and is asked for again.
fn page_in_tiles(tile_size: TileSize, reads_ahead: Bool) {
  var kernel = Dispatcher.new(), events = List<Event>()
  reader = kernel.add_thread(0, 9)
  helper = kernel.add_thread(1, 0)
  scan = kernel.add_region(Extent { space: 0, start: 0, end: scan_pages }, helper, tile_size)
  tile_count = scan_pages / tile_size
  how = if reads_ahead { "read ahead" } else { "faulted" }

  for (state, expected_spare) in [("new", 0), ("nearly full", scan_pages - tile_count)] {
    what = "pages {how}, supplied and touched, in {state} tiles of {tile_size.with_commas()}"
    timed(what, scan_pages, () => {
      if reads_ahead {
        check(kernel.read_ahead(scan, 0, scan_pages).count == tile_count)
      }

      var spare = supply_tiles(edit kernel, helper, edit events), parks = 0
      for page in 0..scan_pages {
        if kernel.fault(reader, page, edit events) != :present(u64(page)) {
          parks += 1
          spare += supply_tiles(edit kernel, helper, edit events)
        }
      }

      check(spare == expected_spare and parks == if reads_ahead { 0 } else { tile_count })
    })

    for page in tile_size - 1..scan_pages by tile_size { check(kernel.evict(0, page) == u64(page)) }
  }
}

// A viewer keeps reading as far ahead as one call can, and then jumping elsewhere.
fn jump_about() {
  var kernel = Dispatcher.new()
  helper = kernel.add_thread(1, 0)
  scan = kernel.add_region(Extent { space: 0, start: 0, end: 1 << 56 }, helper, tile_size: 4096)
  span = max_tiles_ahead * 4096
  jumps = 64
  timed("tiles read ahead and canceled", jumps * max_tiles_ahead, () => {
    for start in 0..jumps * span by span {
      check(kernel.read_ahead(scan, start, start + span).count == max_tiles_ahead)
      check(kernel.cancel_read_ahead(scan) == max_tiles_ahead)
    }
  })
}

// A crowd of threads with random urgencies all wait on one page, and then each on its own.
fn crowd(urgency_count: Int) {
  var kernel = Dispatcher.new(), events = List<Event>(), rng = random.new(2)
  helper = kernel.add_thread(1, 0)
  scan = kernel.add_region(Extent { space: 0, start: 0, end: scan_pages }, helper)
  threads = List.filled_by(crowd_size, _ => kernel.add_thread(0, u8(rng.below(urgency_count))))

  timed("threads of {urgency_count} urgencies parked on one page and woken", crowd_size, () => {
    for thread in threads { _ = kernel.fault(thread, 0, edit events) }
    check(kernel.request_count() == 1)
    supply_next(edit kernel, helper, edit events)
  })

  check(events.count(event => event is :woke(_, _)) == crowd_size)
  events.clear()
  timed("of those parked on their own pages, and the region removed", crowd_size, () => {
    for i, thread in threads { _ = kernel.fault(thread, i + 1, edit events) }
    check(kernel.request_count() == crowd_size)
    kernel.remove_region(scan, edit events)
  })

  check(events.count(event => event is :failed(_, _)) == crowd_size)
}

// A crowd of threads wait on scattered pages of a region, which two helpers pass back and forth.
fn swap_helpers(urgency_count: Int) {
  var kernel = Dispatcher.new(), events = List<Event>(), rng = random.new(3)
  first = kernel.add_thread(1, 0)
  second = kernel.add_thread(1, 0)
  scan = kernel.add_region(Extent { space: 0, start: 0, end: crowd_size }, first)
  var pages = List.filled_by(crowd_size, page => page)
  rng.shuffle(edit pages)
  for page in pages {
    _ = kernel.fault(kernel.add_thread(0, u8(rng.below(urgency_count))), page, edit events)
  }

  late = kernel.receive(first) else panic("the helper has been asked")
  events.clear()
  timed("requests of {urgency_count} urgencies handed over", 2 * crowd_size, () => {
    for helper in [second, first] {
      check(kernel.hand_over_region(scan, helper, edit events) == crowd_size)
    }
  })

  check(events.size == 4 and kernel.supply(first, late, 0, edit events) == :outdated)
}

// Helper i supplies page i, and waits for page i - 1.
fn long_chain() {
  var kernel = Dispatcher.new(), events = List<Event>()
  helpers = List.filled_by(crowd_size, _ => kernel.add_thread(0, 0))
  timed("regions added, and their helpers parked in one chain", crowd_size, () => {
    for page, helper in helpers {
      _ = kernel.add_region(Extent { space: 0, start: page, end: page + 1 }, helper)
      if page > 0 { _ = kernel.fault(helper, page - 1, edit events) }
    }
  })

  timed("helpers lent urgency down that chain", crowd_size, () => {
    kernel.set_urgency(helpers[crowd_size - 1], 9, edit events)
    check(kernel.urgency(helpers[0]) == 9)
  })

  timed("helpers named in a circle", crowd_size, () => {
    var named = 0
    _ = kernel.fault(helpers[0], crowd_size - 1, edit events) catch FaultError.circle(waits) {
      named = waits.size
    }

    check(named == crowd_size)
  })

  spare = kernel.add_thread(1, 0)
  scan = kernel.add_region(Extent { space: 2, start: 0, end: 1 }, spare)
  _ = kernel.fault(kernel.add_thread(2, 10), 0, edit events)
  timed("helpers lent urgency by a handover to the top of that chain", crowd_size, () => {
    check(kernel.hand_over_region(scan, helpers[crowd_size - 1], edit events) == 1)
    check(kernel.urgency(helpers[0]) == 10)
  })
}

fn main() { run_loads() }

pub fn run_loads() fails FaultError | Misuse {
  page_in(1)
  page_in(1 << 16)
  scroll()
  for reads_ahead in [false, true] {
    page_in_tiles(64, reads_ahead)
    page_in_tiles(4096, reads_ahead)
  }

  jump_about()
  crowd(4)
  crowd(256)
  swap_helpers(4)
  swap_helpers(256)
  long_chain()
}
