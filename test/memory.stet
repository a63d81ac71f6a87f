// Checks that the memory for requests comes back, at full size. It asks the runtime what the heap
// holds, so unlike tests/memory.tests it sees a list's spare room too.

import pagefault { Dispatcher, Event, Extent, RegionId, Request, ThreadId, max_tiles_ahead }
import runtime
import tasks

const scan_pages = 1 << 22
const allowed_bytes = 5_000_000

// A reader in space 1, and two helpers in space 2. The decoder serves a scan with tiles of one
// page.
data Kernel {
  dispatcher: Dispatcher,
  reader: ThreadId,
  decoder: ThreadId,
  deputy: ThreadId,
  scan: RegionId,
}

fn Kernel.new() -> Kernel {
  var dispatcher = Dispatcher.new()
  reader = dispatcher.add_thread(1, 5)
  decoder = dispatcher.add_thread(2, 1)
  deputy = dispatcher.add_thread(2, 1)
  scan = dispatcher.add_region(Extent { space: 1, start: 0, end: scan_pages }, decoder)
  Kernel { dispatcher, reader, decoder, deputy, scan }
}

fn Kernel.read_whole_scan(edit self) {
  for start in 0..scan_pages by max_tiles_ahead {
    check(@dispatcher.read_ahead(@scan, start, start + max_tiles_ahead).count == max_tiles_ahead)
  }
}

fn Kernel.receive(edit self, page: Int) -> Request {
  request = @dispatcher.receive(@decoder) else panic("the decoder has been asked")
  check(request.page == page)
  request
}

fn check(is_right: Bool) {
  if not is_right { panic("the dispatcher gave a wrong answer") }
}

// The runtime's count can be 10 ms old, so this waits for a new one.
fn heap_bytes() -> Int {
  _ = tasks.sleep(50ms)
  runtime.read(:memory) else panic("a native build counts its memory")
}

// The count includes a block that the runtime only lets go of a second or two after it's freed.
fn check_memory_is_back(what: Str, dispatcher: Dispatcher, before: Int) {
  var kept = heap_bytes() - before
  for _ in 0..100 {
    if kept > allowed_bytes { kept = heap_bytes() - before }
  }

  Console.print("{kept.with_commas().pad_start(12)} bytes kept: {what}")
  check(dispatcher.request_count() == 0)
  if kept > allowed_bytes { panic("the memory for requests didn't come back") }
}

type ScanEnding = canceled | region_removed | region_replaced | helper_removed | all_refused

fn end_all_at_once(ending: ScanEnding) {
  var k = Kernel.new(), events = List<Event>()
  before = heap_bytes()
  k.read_whole_scan()
  match ending {
    :canceled => check(k.dispatcher.cancel_read_ahead(k.scan) == scan_pages)
    :region_removed => k.dispatcher.remove_region(k.scan, edit events)
    :region_replaced => _ = k.dispatcher.replace_region(k.scan, k.decoder, edit events)
    :helper_removed => k.dispatcher.remove_thread(k.decoder, edit events)
    :all_refused => for page in 0..scan_pages {
      check(k.dispatcher.refuse(k.decoder, k.receive(page), edit events) == :accepted)
    }
  }

  check_memory_is_back("a scan read ahead, {ending.name}", k.dispatcher, before)
}

type WaitEnding = supplied | interrupted | reader_removed

fn end_with_a_wait(ending: WaitEnding) {
  var k = Kernel.new(), events = List<Event>()
  before = heap_bytes()
  k.read_whole_scan()
  check(k.dispatcher.fault(k.reader, scan_pages - 1, edit events) == :joined(k.decoder))
  check(k.dispatcher.cancel_read_ahead(k.scan) == scan_pages - 1)
  check(k.dispatcher.request_count() == 1)
  match ending {
    :supplied => {
      check(k.dispatcher.supply(k.decoder, k.receive(scan_pages - 1), 40, edit events) == :accepted)
      check(events.has(:woke(k.reader, 40)))
    }
    :interrupted => k.dispatcher.interrupt(k.reader, edit events)
    :reader_removed => k.dispatcher.remove_thread(k.reader, edit events)
  }

  check_memory_is_back("a scan read ahead, its last page {ending.name}", k.dispatcher, before)
}

// The answer that the handover outdates has to stay outdated, though its slot is used again.
fn end_with_a_handover() {
  var k = Kernel.new(), events = List<Event>()
  before = heap_bytes()
  k.read_whole_scan()
  first = k.receive(0)
  check(k.dispatcher.cancel_read_ahead(k.scan) == scan_pages - 1)
  check(k.dispatcher.hand_over_region(k.scan, k.deputy, edit events) == 0)
  check_memory_is_back("a scan read ahead, and handed over", k.dispatcher, before)

  check(k.dispatcher.hand_over_region(k.scan, k.decoder, edit events) == 0)
  check(k.dispatcher.fault(k.reader, 0, edit events) == :asked(k.decoder))
  second = k.receive(0)
  events.clear()
  check(k.dispatcher.supply(k.decoder, first, 40, edit events) == :outdated)
  check(events.is_empty() and k.dispatcher.chain(k.reader).size == 1)
  check(k.dispatcher.supply(k.decoder, second, 41, edit events) == :accepted)
  check(events.has(:woke(k.reader, 41)))
}

fn main() {
  for ending in ScanEnding.all { end_all_at_once(ending) }
  for ending in WaitEnding.all { end_with_a_wait(ending) }
  end_with_a_handover()
}
