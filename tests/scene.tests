// The starting point that most examples share.

import pagefault { Dispatcher, Event, Extent, Outcome, RegionId, Request, ThreadId }

pub const scan_extent = Extent { space: 0, start: 100, end: 200 }
pub const file_extent = Extent { space: 0, start: 200, end: 300 }

// Two readers, and a decoder that supplies the pages of a scan. A disk driver supplies the pages of
// the file that the decoder reads.
pub data Scene {
  kernel: Dispatcher,
  events: List<Event>,
  ann: ThreadId,
  bob: ThreadId,
  decoder: ThreadId,
  disk: ThreadId,
  scan: RegionId,
  file: RegionId,
}

pub fn Scene.new() -> Scene {
  var kernel = Dispatcher.new()
  ann = kernel.add_thread(0, 0)
  bob = kernel.add_thread(0, 0)
  decoder = kernel.add_thread(0, 0)
  disk = kernel.add_thread(0, 0)
  scan = kernel.add_region(scan_extent, decoder)
  file = kernel.add_region(file_extent, disk)
  Scene { kernel, events: [], ann, bob, decoder, disk, scan, file }
}

pub fn Scene.fault(edit self, thread: ThreadId, page: Size) -> Outcome {
  @kernel.fault(thread, page, edit @events)
}

pub fn Scene.set_urgency(edit self, thread: ThreadId, urgency: u8) {
  @kernel.set_urgency(thread, urgency, edit @events)
}

// Has a thread fault on a page that nobody has asked for, and its helper receive the request.
pub fn Scene.ask(edit self, thread: ThreadId, page: Size) -> Request {
  :asked(helper) = @fault(thread, page) else panic("the page should be missing")
  @kernel.receive(helper) else panic("the helper should have a message")
}

pub fn Scene.take_events(edit self) -> List<Event> { replace(edit @events, []) }
