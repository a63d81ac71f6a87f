// Checks that the memory for requests comes back, at full size. It asks the runtime what the heap
// holds, so unlike tests/memory.tests it sees a list's spare room too.

import pagefault { Dispatcher, Event, Extent, RegionId, Request, ThreadId, max_tiles_ahead }
import runtime
import tasks

const scan_pages = 1 << 22
const allowed_bytes = 5_000_000

// A reader in space 1, and two helpers in space 2. The decoder serves a scan with tiles of one
// page.
data Kernel {
  dispatcher: Dispatcher,
  reader: ThreadId,
  decoder: ThreadId,
  deputy: ThreadId,
  scan: RegionId,
}

fn Kernel.new() -> Kernel {
  var dispatcher = Dispatcher.new()
  reader = dispatcher.add_thread(1, 5)
  decoder = dispatcher.add_thread(2, 1)
  deputy = dispatcher.add_thread(2, 1)
  scan = dispatcher.add_region(Extent { space: 1, start: 0, end: scan_pages }, decoder)
  Kernel { dispatcher, reader, decoder, deputy, scan }
}

fn Kernel.read_whole_scan(edit self) {
  for start in 0..scan_pages by max_tiles_ahead {
    check(@dispatcher.read_ahead(@scan, start, start + max_tiles_ahead).count == max_tiles_ahead)
  }
}

fn Kernel.receive(edit self, page: Int) -> Request {
  request = @dispatcher.receive(@decoder) else panic("the decoder has been asked")
  check(request.page == page)
  request
}

fn check(is_right: Bool) {
  if not is_right { panic("the dispatcher gave a wrong answer") }
}

// The runtime's count can be 10 ms old, so this waits for a new one.
fn heap_bytes() -> Int {
  _ = tasks.sleep(50ms)
  runtime.read(:memory) else panic("a native build counts its memory")
}

// The count includes large blocks for a second or two after they're freed.
fn settled_heap_bytes() -> Int {
  _ = tasks.sleep(3s)
  heap_bytes()
}

// It only waits for the count to settle if it has to.
fn check_memory_is_back(what: Str, dispatcher: Dispatcher, before: Int) {
  var kept = heap_bytes() - before
  for _ in 0..100 {
    if kept > allowed_bytes { kept = heap_bytes() - before }
  }

  Console.print("{kept.with_commas().pad_start(12)} bytes kept: {what}")
  check(dispatcher.request_count() == 0)
  if kept > allowed_bytes { panic("the memory for requests didn't come back") }
}

type ScanEnding = canceled | region_removed | region_replaced | helper_removed | all_refused

fn end_all_at_once(ending: ScanEnding) {
  var k = Kernel.new(), events = List<Event>()
  before = heap_bytes()
  k.read_whole_scan()
  match ending {
    :canceled => check(k.dispatcher.cancel_read_ahead(k.scan) == scan_pages)
    :region_removed => k.dispatcher.remove_region(k.scan, edit events)
    :region_replaced => _ = k.dispatcher.replace_region(k.scan, k.decoder, edit events)
    :helper_removed => k.dispatcher.remove_thread(k.decoder, edit events)
    :all_refused => for page in 0..scan_pages {
      check(k.dispatcher.refuse(k.decoder, k.receive(page), edit events) == :accepted)
    }
  }

  check_memory_is_back("a scan read ahead, {ending.name}", k.dispatcher, before)
}

type WaitEnding = supplied | interrupted | reader_removed

fn end_with_a_wait(ending: WaitEnding) {
  var k = Kernel.new(), events = List<Event>()
  before = heap_bytes()
  k.read_whole_scan()
  check(k.dispatcher.fault(k.reader, scan_pages - 1, edit events) == :joined(k.decoder))
  check(k.dispatcher.cancel_read_ahead(k.scan) == scan_pages - 1)
  check(k.dispatcher.request_count() == 1)
  match ending {
    :supplied => {
      check(k.dispatcher.supply(k.decoder, k.receive(scan_pages - 1), 40, edit events) == :accepted)
      check(events.has(:woke(k.reader, 40)))
    }
    :interrupted => k.dispatcher.interrupt(k.reader, edit events)
    :reader_removed => k.dispatcher.remove_thread(k.reader, edit events)
  }

  check_memory_is_back("a scan read ahead, its last page {ending.name}", k.dispatcher, before)
}

// The answer that the handover outdates has to stay outdated, though its slot is used again.
fn end_with_a_handover() {
  var k = Kernel.new(), events = List<Event>()
  before = heap_bytes()
  k.read_whole_scan()
  first = k.receive(0)
  check(k.dispatcher.cancel_read_ahead(k.scan) == scan_pages - 1)
  check(k.dispatcher.hand_over_region(k.scan, k.deputy, edit events) == 0)
  check_memory_is_back("a scan read ahead, and handed over", k.dispatcher, before)

  check(k.dispatcher.hand_over_region(k.scan, k.decoder, edit events) == 0)
  check(k.dispatcher.fault(k.reader, 0, edit events) == :asked(k.decoder))
  second = k.receive(0)
  events.clear()
  check(k.dispatcher.supply(k.decoder, first, 40, edit events) == :outdated)
  check(events.is_empty() and k.dispatcher.chain(k.reader).size == 1)
  check(k.dispatcher.supply(k.decoder, second, 41, edit events) == :accepted)
  check(events.has(:woke(k.reader, 41)))
}

// Regions of equal size, which follow each other from page 0 of space 3, with a thread for each
// page.
data Shelf { regions: List<RegionId>, pages_each: Int, readers: List<ThreadId> }

fn Kernel.add_shelf(edit self, page_count: Int, pages_each: Int) -> Shelf {
  regions = List.filled_by(page_count / pages_each, i => {
    extent = Extent { space: 3, start: i * pages_each, end: (i + 1) * pages_each }
    @dispatcher.add_region(extent, @decoder)
  })

  Shelf {
    regions,
    pages_each,
    readers: List.filled_by(page_count, _ => @dispatcher.add_thread(3, 5)),
  }
}

type Source = faults | reading_ahead

// Makes a request for each page of one of the regions.
fn Kernel.ask(edit self, shelf: Shelf, position: Int, source: Source) {
  var events = List<Event>()
  (start, end) = (position * shelf.pages_each, (position + 1) * shelf.pages_each)
  match source {
    :faults => for page in start..end {
      _ = @dispatcher.fault(shelf.readers[page], page, edit events)
    }
    :reading_ahead => for from in start..end by max_tiles_ahead {
      _ = @dispatcher.read_ahead(shelf.regions[position], from, from + max_tiles_ahead)
    }
  }
}

// None of these leaves a page, so all that can be left is the memory for requests.
type Fate = refused | withdrawn | dropped_by_handover | replaced

// Ends the requests of the regions from `first` up to `end`, which are the only ones that have any.
fn Kernel.end_requests(edit self, edit shelf: Shelf, first: Int, end: Int, fate: Fate) {
  var events = List<Event>()
  if fate is :refused | :dropped_by_handover {
    while @dispatcher.receive(@decoder) is some(request) {
      if fate is :refused { _ = @dispatcher.refuse(@decoder, request, edit events) }
    }
  }

  if fate is :withdrawn | :dropped_by_handover {
    for reader in shelf.readers[first * shelf.pages_each..end * shelf.pages_each] {
      @dispatcher.interrupt(reader, edit events)
    }
  }

  for edit region in shelf.regions[first..end] {
    match fate {
      :refused => {}
      :withdrawn => _ = @dispatcher.cancel_read_ahead(region)
      :dropped_by_handover => for helper in [@deputy, @decoder] {
        _ = @dispatcher.hand_over_region(region, helper, edit events)
      }
      :replaced => region = @dispatcher.replace_region(region, @decoder, edit events)
    }
  }
}

// Asks for every page of a shelf, with this many regions' requests outstanding at a time.
fn Kernel.pass_through(edit self, edit shelf: Shelf, at_once: Int, source: Source, fate: Fate) {
  for first in 0..shelf.regions.size by at_once {
    for position in first..first + at_once { @ask(shelf, position, source) }
    check(@dispatcher.request_count() == at_once * shelf.pages_each)
    @end_requests(edit shelf, first, first + at_once, fate)
  }
}

// One dispatcher has every kind of burst in turn, so what's left of them can't add up either.
fn end_in_every_way(pages_each: Int) {
  var k = Kernel.new(), shelf = k.add_shelf(300_000, pages_each)

  // The regions themselves take a little more room once they've been replaced.
  k.end_requests(edit shelf, 0, shelf.regions.size, :replaced)
  before = settled_heap_bytes()
  for fate in Fate.all {
    for source in Source.all {
      for at_once in Set.of([1, shelf.regions.size]) {
        k.pass_through(edit shelf, at_once, source, fate)
        what = "{source.name} in {at_once} of {shelf.regions.size} regions at once, {fate.name}"
        check_memory_is_back(what, k.dispatcher, before)
      }
    }
  }
}

// The most is kept after as many requests as one call can make, if they're in many regions.
fn keep_the_most() {
  var k = Kernel.new(), shelf = k.add_shelf(max_tiles_ahead - 1, pages_each: 3)
  before = settled_heap_bytes()
  k.pass_through(edit shelf, shelf.regions.size, :faults, :refused)
  check_memory_is_back("{shelf.readers.size} faults in regions of 3 pages", k.dispatcher, before)
}

// A copy's lists have no room to spare, so one more request makes each of them double.
fn roll_back_to_a_copy() {
  var k = Kernel.new()
  before = settled_heap_bytes()
  _ = k.dispatcher.read_ahead(k.scan, 1, max_tiles_ahead)
  saved = copy k
  check(k.dispatcher.cancel_read_ahead(k.scan) == max_tiles_ahead - 1)

  k = saved
  _ = k.dispatcher.read_ahead(k.scan, 0, 1)
  check(k.dispatcher.cancel_read_ahead(k.scan) == max_tiles_ahead)
  check_memory_is_back("a copy that grew by one request", k.dispatcher, before)
}

fn main() {
  // These two come closest to the limit, so they go first, while the heap is clean.
  roll_back_to_a_copy()
  keep_the_most()

  for ending in ScanEnding.all { end_all_at_once(ending) }
  for ending in WaitEnding.all { end_with_a_wait(ending) }
  end_with_a_handover()
  for pages_each in [1, 3, 300_000] { end_in_every_way(pages_each) }
}
