// Checks that the memory for requests comes back, at full size. It asks the runtime what the heap
// holds, so unlike tests/memory.tests it sees a list's spare room too.

import pagefault { Dispatcher, RegionId, ThreadId, max_tiles_ahead }
import runtime
import tasks
import ../tests/scene { Scene, whole_scan }

const allowed_bytes = 5_000_000

fn read_whole_scan(edit s: Scene) {
  for start in 0..whole_scan by max_tiles_ahead {
    check(s.kernel.read_ahead(s.scan, start, start + max_tiles_ahead).count == max_tiles_ahead)
  }
}

fn check(is_right: Bool) {
  if not is_right { panic("the dispatcher gave a wrong answer") }
}

// The runtime's count can be 10 ms old, so this waits for a new one.
fn heap_bytes() -> Int {
  _ = tasks.sleep(50ms)
  runtime.read(:memory) else panic("a native build counts its memory")
}

// The count includes large blocks for a second or two after they're freed.
fn settled_heap_bytes() -> Int {
  _ = tasks.sleep(3s)
  heap_bytes()
}

// It only waits for the count to settle if it has to.
fn check_memory_is_back(what: Str, kernel: Dispatcher, before: Int) {
  var kept = heap_bytes() - before
  for _ in 0..100 {
    if kept > allowed_bytes { kept = heap_bytes() - before }
  }

  Console.print("{kept.with_commas().pad_start(12)} bytes kept: {what}")
  check(kernel.request_count() == 0)
  if kept > allowed_bytes { panic("the memory for requests didn't come back") }
}

type ScanEnding = canceled | region_removed | region_replaced | helper_removed | all_refused

fn end_all_at_once(ending: ScanEnding) {
  var s = Scene.new(end: whole_scan)
  before = heap_bytes()
  read_whole_scan(edit s)
  match ending {
    :canceled => check(s.kernel.cancel_read_ahead(s.scan) == whole_scan)
    :region_removed => s.kernel.remove_region(s.scan, edit s.events)
    :region_replaced => _ = s.kernel.replace_region(s.scan, s.decoder, edit s.events)
    :helper_removed => s.kernel.remove_thread(s.decoder, edit s.events)
    :all_refused => for page in 0..whole_scan {
      request = s.receive(s.decoder, page)
      check(s.kernel.refuse(s.decoder, request, edit s.events) == :accepted)
    }
  }

  check_memory_is_back("a scan read ahead, {ending.name}", s.kernel, before)
}

type WaitEnding = supplied | interrupted | reader_removed

fn end_with_a_wait(ending: WaitEnding) {
  var s = Scene.new(end: whole_scan)
  before = heap_bytes()
  read_whole_scan(edit s)
  check(s.fault(s.ann, whole_scan - 1) == :joined(s.decoder))
  check(s.kernel.cancel_read_ahead(s.scan) == whole_scan - 1)
  check(s.kernel.request_count() == 1)
  match ending {
    :supplied => {
      request = s.receive(s.decoder, whole_scan - 1)
      check(s.kernel.supply(s.decoder, request, 40, edit s.events) == :accepted)
      check(s.events.has(:woke(s.ann, 40)))
    }
    :interrupted => s.kernel.interrupt(s.ann, edit s.events)
    :reader_removed => s.kernel.remove_thread(s.ann, edit s.events)
  }

  check_memory_is_back("a scan read ahead, its last page {ending.name}", s.kernel, before)
}

// The answer that the handover outdates has to stay outdated, though its slot is used again.
fn end_with_a_handover() {
  var s = Scene.new(end: whole_scan)
  before = heap_bytes()
  read_whole_scan(edit s)
  first = s.receive(s.decoder, 0)
  check(s.kernel.cancel_read_ahead(s.scan) == whole_scan - 1)
  check(s.hand_over(s.deputy) == 0)
  check_memory_is_back("a scan read ahead, and handed over", s.kernel, before)

  check(s.hand_over(s.decoder) == 0)
  check(s.fault(s.ann, 0) == :asked(s.decoder))
  second = s.receive(s.decoder, 0)
  s.events.clear()
  check(s.kernel.supply(s.decoder, first, 40, edit s.events) == :outdated)
  check(s.events.is_empty() and s.kernel.chain(s.ann).size == 1)
  check(s.kernel.supply(s.decoder, second, 41, edit s.events) == :accepted)
  check(s.events.has(:woke(s.ann, 41)))
}

// Regions of equal size, which follow each other from page 0 of space 3, with a thread for each
// page.
data Shelf { regions: List<RegionId>, pages_each: Int, readers: List<ThreadId> }

fn add_shelf(edit s: Scene, page_count: Int, pages_each: Int) -> Shelf {
  regions = List.filled_by(
    page_count / pages_each,
    i => s.serve(s.decoder, 3, i * pages_each, (i + 1) * pages_each),
  )

  Shelf { regions, pages_each, readers: List.filled_by(page_count, _ => s.kernel.add_thread(3, 5)) }
}

type Source = faults | reading_ahead

// Makes a request for each page of one of the regions.
fn ask(edit s: Scene, shelf: Shelf, position: Int, source: Source) {
  (start, end) = (position * shelf.pages_each, (position + 1) * shelf.pages_each)
  match source {
    :faults => for page in start..end { _ = s.fault(shelf.readers[page], page) }
    :reading_ahead => for from in start..end by max_tiles_ahead {
      _ = s.kernel.read_ahead(shelf.regions[position], from, from + max_tiles_ahead)
    }
  }
}

// None of these leaves a page, so all that can be left is the memory for requests.
type Fate = refused | withdrawn | dropped_by_handover | replaced

// Ends the requests of the regions from `first` up to `end`, which are the only ones that have any.
fn end_requests(edit s: Scene, edit shelf: Shelf, first: Int, end: Int, fate: Fate) {
  if fate is :refused | :dropped_by_handover {
    while s.kernel.receive(s.decoder) is some(request) {
      if fate is :refused { _ = s.kernel.refuse(s.decoder, request, edit s.events) }
    }
  }

  if fate is :withdrawn | :dropped_by_handover {
    for reader in shelf.readers[first * shelf.pages_each..end * shelf.pages_each] {
      s.kernel.interrupt(reader, edit s.events)
    }
  }

  for edit region in shelf.regions[first..end] {
    match fate {
      :refused => {}
      :withdrawn => _ = s.kernel.cancel_read_ahead(region)
      :dropped_by_handover => for helper in [s.deputy, s.decoder] {
        _ = s.kernel.hand_over_region(region, helper, edit s.events)
      }
      :replaced => region = s.kernel.replace_region(region, s.decoder, edit s.events)
    }
  }

  // The list's room would count as memory that was kept, so clearing it isn't enough.
  _ = s.take_events()
}

// Asks for every page of a shelf, with this many regions' requests outstanding at a time.
fn pass_through(edit s: Scene, edit shelf: Shelf, at_once: Int, source: Source, fate: Fate) {
  for first in 0..shelf.regions.size by at_once {
    for position in first..first + at_once { ask(edit s, shelf, position, source) }
    check(s.kernel.request_count() == at_once * shelf.pages_each)
    end_requests(edit s, edit shelf, first, first + at_once, fate)
  }
}

// One dispatcher has every kind of burst in turn, so what's left of them can't add up either.
fn end_in_every_way(pages_each: Int) {
  var s = Scene.new(end: whole_scan), shelf = add_shelf(edit s, 300_000, pages_each)

  // The regions themselves take a little more room once they've been replaced.
  end_requests(edit s, edit shelf, 0, shelf.regions.size, :replaced)
  before = settled_heap_bytes()
  for fate in Fate.all {
    for source in Source.all {
      for at_once in Set.of([1, shelf.regions.size]) {
        pass_through(edit s, edit shelf, at_once, source, fate)
        what = "{source.name} in {at_once} of {shelf.regions.size} regions at once, {fate.name}"
        check_memory_is_back(what, s.kernel, before)
      }
    }
  }
}

// The most is kept after as many requests as one call can make, if they're in many regions.
fn keep_the_most() {
  var s = Scene.new(end: whole_scan), shelf = add_shelf(edit s, max_tiles_ahead - 1, pages_each: 3)
  before = settled_heap_bytes()
  pass_through(edit s, edit shelf, shelf.regions.size, :faults, :refused)
  check_memory_is_back("{shelf.readers.size} faults in regions of 3 pages", s.kernel, before)
}

// A copy's lists have no room to spare, so one more request makes each of them double.
fn roll_back_to_a_copy() {
  var s = Scene.new(end: whole_scan)
  before = settled_heap_bytes()
  _ = s.kernel.read_ahead(s.scan, 1, max_tiles_ahead)
  saved = copy s
  check(s.kernel.cancel_read_ahead(s.scan) == max_tiles_ahead - 1)

  s = saved
  _ = s.kernel.read_ahead(s.scan, 0, 1)
  check(s.kernel.cancel_read_ahead(s.scan) == max_tiles_ahead)
  check_memory_is_back("a copy that grew by one request", s.kernel, before)
}

fn main() {
  // These two come closest to the limit, so they go first, while the heap is clean.
  roll_back_to_a_copy()
  keep_the_most()

  for ending in ScanEnding.all { end_all_at_once(ending) }
  for ending in WaitEnding.all { end_with_a_wait(ending) }
  end_with_a_handover()
  for pages_each in [1, 3, 300_000] { end_in_every_way(pages_each) }
}
