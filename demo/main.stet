// A manuscript viewer in miniature. A decoder supplies the pages of a huge scan, and reads them
// from a compressed file, whose pages a disk driver supplies.

import pagefault { Dispatcher, Event, Extent, FaultError, RegionId, Request, ThreadId, Wait }

const viewer_space = 1
const helper_space = 2

type Machine {
  kernel: Dispatcher,
  events: List<Event> = [],
  names: Map<ThreadId, Text> = Map(),
  next_frame: u64 = 0,
}

fn Machine.start(edit self, name: Str, space: u32, urgency: u8) -> ThreadId {
  thread = @kernel.add_thread(space, urgency)
  @names[thread] = name
  thread
}

// What a kernel's trap handler would do.
fn Machine.touch(edit self, thread: ThreadId, page: Size) {
  Console.print("{@names[thread]} touches page {page}")
  outcome = @kernel.fault(thread, page, edit @events) catch FaultError(problem) {
    match problem {
      :unmapped => Console.print("  that fails: no region has the page")
      :circle(waits) => Console.print("  that would be a circle: {@describe(waits)}")
    }

    return
  }

  match outcome {
    :present(frame) => Console.print("  it's in frame {frame}")
    :asked(helper) => Console.print("  parked, and {@names[helper]} is asked for it")
    :joined(helper) => Console.print("  parked, and {@names[helper]} has been asked already")
  }

  @handle_events()
}

fn pages_of(request: Request) -> Text {
  last = request.page + request.page_count - 1
  if last == request.page { "page {last}" } else { "pages {request.page} to {last}" }
}

fn Machine.receive(edit self, helper: ThreadId) -> Request {
  request = @kernel.receive(helper) else panic("the story has just asked this helper")
  Console.print("{@names[helper]} starts on {pages_of(request)}")
  request
}

fn Machine.supply(edit self, helper: ThreadId, request: Request) {
  Console.print("{@names[helper]} supplies page {request.page}")
  match @kernel.supply(helper, request, @next_frame, edit @events) {
    :accepted => @next_frame += 1
    :outdated => Console.print("  too late, so frame {@next_frame} stays free")
  }

  @handle_events()
}

fn Machine.supply_tile(edit self, helper: ThreadId, request: Request) {
  Console.print("{@names[helper]} supplies {pages_of(request)}")
  frames = List.filled_by(request.page_count, i => @next_frame + u64(i))
  match @kernel.supply_tile(helper, request, frames, edit @events) {
    :accepted(spare) => {
      @next_frame += u64(frames.size)
      for frame in spare { Console.print("  frame {frame} is spare, and can be freed") }
    }
    :outdated => Console.print("  too late, so its frames stay free")
  }

  @handle_events()
}

fn Machine.hand_over(edit self, region: RegionId, helper: ThreadId) {
  Console.print("the region is handed to {@names[helper]}")
  moved = @kernel.hand_over_region(region, helper, edit @events) catch FaultError.circle(waits) {
    Console.print("  that would be a circle: {@describe(waits)}")
    return
  }

  if moved > 0 {
    Console.print("  {@names[helper]} has {moved.with_noun("message", "messages")}")
  }

  @handle_events()
}

// A kernel would update its run queue and its page tables here.
fn Machine.handle_events(edit self) {
  for event in @events {
    Console.print(match event {
      :woke(thread, frame) => "  {@names[thread]} wakes with frame {frame}"
      :failed(thread, reason) => "  {@names[thread]} fails: {reason}"
      :retry(thread) => "  {@names[thread]} has to try again"
      :released(_, page, frame) => "  page {page} gives up frame {frame}"
      :urgency_changed(thread, urgency) => "  {@names[thread]} now has urgency {urgency}"
    })
  }

  @events.clear()
}

fn Machine.describe(self, waits: [Wait]) -> Text {
  waits.map(wait => "{@names[wait.thread]} waits on {@names[wait.helper]}").join(", ")
}

fn main() {
  var machine = Machine { kernel: Dispatcher.new() }
  screen = machine.start("screen", viewer_space, 9)
  thumbnails = machine.start("thumbnails", viewer_space, 3)
  decoder = machine.start("decoder", helper_space, 1)
  disk = machine.start("disk", helper_space, 1)

  // The scan has 16 GB of pages. Nothing is stored for those that nobody touches.
  scan = machine.kernel.add_region(Extent { space: viewer_space, start: 0, end: 1 << 22 }, decoder)
  _ = machine.kernel.add_region(Extent { space: helper_space, start: 0, end: 1000 }, disk)
  _ = machine.kernel.add_region(Extent { space: helper_space, start: 1000, end: 2000 }, decoder)

  Console.print("== Two threads want the same page")
  machine.touch(thumbnails, 70_000)
  machine.touch(screen, 70_000)
  picture = machine.receive(decoder)

  Console.print("\n== The decoder faults too")
  machine.touch(decoder, 17)
  Console.print("  the chain is: {machine.describe(machine.kernel.chain(screen))}")
  block = machine.receive(disk)

  Console.print("\n== The disk driver strays into the decoder's region")
  machine.touch(disk, 1500)

  Console.print("\n== The answers come back")
  machine.supply(disk, block)
  machine.supply(decoder, picture)
  machine.touch(screen, 70_000)

  Console.print("\n== The reader opens another manuscript while a page is being decoded")
  machine.touch(screen, 70_001)
  late = machine.receive(decoder)
  Console.print("the scan is replaced")
  _ = machine.kernel.replace_region(scan, decoder, edit machine.events)
  machine.handle_events()
  machine.touch(screen, 70_001)
  machine.supply(decoder, late)
  fresh = machine.receive(decoder)
  machine.supply(decoder, fresh)

  show_tiles(edit machine, screen, thumbnails, decoder)
  show_handover(edit machine, screen, decoder)
}

fn show_tiles(edit machine: Machine, screen: ThreadId, thumbnails: ThreadId, decoder: ThreadId) {
  extent = Extent { space: viewer_space, start: 5_000_000, end: 6_000_000 }
  atlas = machine.kernel.add_region(extent, decoder, tile_size: 4)

  Console.print("\n== An atlas is decoded in tiles of four pages")
  machine.touch(thumbnails, 5_000_002)
  machine.touch(screen, 5_000_000)
  tile = machine.receive(decoder)
  machine.supply_tile(decoder, tile)
  machine.touch(screen, 5_000_003)

  Console.print("\n== One page of that tile is evicted, and then wanted again")
  _ = machine.kernel.evict(viewer_space, 5_000_001)
  machine.touch(screen, 5_000_001)
  again = machine.receive(decoder)
  machine.supply_tile(decoder, again)

  Console.print("\n== The viewer reads ahead, and then jumps elsewhere")
  ahead = machine.kernel.read_ahead(atlas, 5_000_000, 5_000_020)
  Console.print("{machine.names[ahead.helper]} is asked for {ahead.count} more tiles")
  next = machine.receive(decoder)
  machine.supply_tile(decoder, next)
  machine.touch(screen, 5_000_004)
  machine.touch(screen, 5_900_001)
  elsewhere = machine.receive(decoder)
  Console.print("the viewer cancels {machine.kernel.cancel_read_ahead(atlas)} tiles")
  machine.supply_tile(decoder, elsewhere)
}

fn show_handover(edit machine: Machine, screen: ThreadId, decoder: ThreadId) {
  extent = Extent { space: viewer_space, start: 7_000_000, end: 8_000_000 }
  psalter = machine.kernel.add_region(extent, decoder, tile_size: 4)

  Console.print("\n== The decoder hangs on the second of a psalter's three tiles")
  ahead = machine.kernel.read_ahead(psalter, 7_000_000, 7_000_012)
  Console.print("{machine.names[ahead.helper]} is asked for {ahead.count} tiles")
  first = machine.receive(decoder)
  machine.supply_tile(decoder, first)
  machine.touch(screen, 7_000_005)
  late = machine.receive(decoder)

  Console.print("\n== Another helper takes over, though not one that's waiting on the psalter")
  standby = machine.start("standby", helper_space, 1)
  machine.hand_over(psalter, screen)
  machine.hand_over(psalter, standby)
  machine.supply_tile(decoder, late)
  again = machine.receive(standby)
  machine.supply_tile(standby, again)

  Console.print("\n== What the first decoder had finished is still there")
  machine.touch(screen, 7_000_000)
}
