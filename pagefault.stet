// A kernel's fault dispatcher. It parks threads on missing pages, and asks ordinary threads, called
// helpers, to supply them a tile at a time.
//
// It only keeps the books. The caller runs the threads, owns the memory, and makes one call at a
// time. A call that fails changes nothing.

pub module

part books, changes, invariant, laws, terms
part steps/answers, steps/chains, steps/faults, steps/handover, steps/memory, steps/read_ahead
part steps/regions, steps/requests, steps/urgency
part proofs/handover, proofs/lemmas

import ./layout { Layout }
import ./page_table { PageTable, SpareRoom }
import ./pool { Id, Pool, Slot }
import ./queues { Links, Queue }
import ./tiles { Tiling }

pub type Space = layout.Space
pub type Page = layout.Page
pub type Extent = layout.Extent
pub type TileSize = tiles.TileSize
pub type Urgency = queues.Urgency

// An id is never reused, but it only has a meaning for the dispatcher that gave it out.
pub type ThreadId = Id<Thread>
pub type RegionId = Id<Region>

// The caller's number for a piece of physical memory. The dispatcher never looks at it.
pub type Frame = u64

// The most tiles that one call can read ahead.
pub const max_tiles_ahead = 65_536

pub type Dispatcher { books: Books }
  // The rules in laws.stet follow from this, such as one request for each tile, and no circles.
  claim @books.is_sound()

  // A request that hasn't been received is withdrawn when its last waiter leaves.
  claim @books.requests_are_wanted()

  // With no request outstanding, the slots that are kept for them don't depend on how many there
  // have been. This is README.md's number, and not `max_idle_slots`, so that raising that constant
  // fails the proof.
  claim if @books.requests.size() == 0 { @books.requests.slot_count() <= 4096 }

  // A region that has been removed or replaced never comes back.
  claim every pub method {
    every id: RegionId {
      if (old self).has_retired(id) { @has_retired(id) }
    }
  }

  // Nor does a request that has been answered, or that a handover has outdated.
  claim every pub method {
    every id: Id<Outstanding> {
      if (old @books.requests).has_retired(id) { @books.requests.has_retired(id) }
    }
  }

  // Nor does a thread that has been removed.
  claim every pub method {
    every id: ThreadId {
      if (old @books.threads).has_retired(id) { @books.threads.has_retired(id) }
    }
  }

  // A request that `receive` gave out goes on naming the region and tile that it's for.
  claim every pub method {
    every request: Request {
      if (old self).gave_out(request) { @gave_out(request) }
    }
  }

  // It stays outstanding until it's answered, or its region is gone or handed over.
  claim every pub method except [supply, supply_tile, refuse, hand_over_region] {
    every request: Request {
      if (old self).is_in_progress(request) { @is_pending(request) or @has_retired(request.region) }
    }
  }

  // No other call takes a request out of an inbox.
  claim every pub method except [receive] {
    every request: Request {
      if @is_in_progress(request) { (old self).is_in_progress(request) }
    }
  }

  // Only `read_ahead` reads ahead. Once a request has been joined or received, it never goes back.
  // A handover renews requests, so it has a claim of its own for this and the next.
  claim every pub method except [read_ahead, hand_over_region] {
    @books.adds_no_reading_ahead(old @books)
  }

  // Only these calls end a request's reading ahead, unless its region is gone.
  claim every pub method except [fault, receive, cancel_read_ahead, hand_over_region] {
    @books.keeps_reading_ahead(old @books)
  }

  // A thread keeps its address space and its own urgency.
  claim every pub method except [set_urgency, remove_thread] {
    every thread: ThreadId { @keeps_thread(old self, thread) }
  }

  // Only `add_thread` adds a thread.
  claim every pub method except [add_thread] {
    every thread: ThreadId {
      if @has_thread(thread) { (old self).has_thread(thread) }
    }
  }

  // Only these calls add, remove or hand over a region. None changes its extent or tile size.
  claim every pub method except [
    add_region,
    remove_region,
    replace_region,
    remove_thread,
    hand_over_region,
  ] {
    every region: RegionId { @keeps_region(old self, region) }
  }

  // A page only gets a frame from an answer, and only loses it to `evict` or with its region.
  claim every pub method except [supply, supply_tile, evict] { @keeps_frames(old self) }

  // Only these calls start or end a wait, unless its region is gone.
  claim every pub method except [fault, supply, supply_tile, refuse, interrupt, remove_thread] {
    every thread: ThreadId { @keeps_wait(old self, thread) }
  }

  // A call that fails changes nothing.
  claim every pub method {
    if fails { identical(self, old self) }
  }

// The message that asks a helper for a tile. The helper gives it back with its answer.
pub type Request {
  pub readonly region: RegionId,
  pub readonly page: Page,    // The tile's first page.
  pub readonly offset: Page,  // The number of pages from the region's start.
  pub readonly page_count: TileSize,
  id: Id<Outstanding>,
}

Request is Equal

pub type Outcome =
  // The page is already there, and the thread carries on.
  | present(Frame)
  // The thread is parked, and this helper has a new message to receive.
  | asked(ThreadId)
  // The thread is parked on a request that this helper had already been sent.
  | joined(ThreadId)

// How many requests reading ahead made. If there are any, this helper has new messages to receive.
pub data ReadAhead { count: Size, helper: ThreadId }

// What became of a helper's answer. One that's outdated changes nothing.
pub type Answer = accepted | outdated

// The same, for a whole tile.
pub type TileAnswer =
  // These frames are spare, since their pages were already present. They're in page order. They
  // were never mapped, so the caller only has to free them.
  | accepted(List<Frame>)
  | outdated

// Something that the caller has to act on. Calls append these to a list that it passes in.
pub type Event =
  // The thread's page is in this frame, and it can run again.
  | woke(ThreadId, Frame)
  // The thread is no longer parked, but won't get its page.
  | failed(ThreadId, Reason)
  // The thread's region was replaced. It can run again, and should touch its page once more.
  | retry(ThreadId)
  // This page is gone with its region, so the caller should unmap it and can free its frame.
  | released(Space, Page, Frame)
  // The thread should be scheduled at this urgency from now on.
  | urgency_changed(ThreadId, Urgency)

pub type Reason = refused | region_removed | helper_removed | interrupted

// One link in a chain: a thread needs a page, which this helper has to supply.
pub data Wait { thread: ThreadId, region: RegionId, page: Page, helper: ThreadId }

// A fault that fails at once, and leaves its thread running. A handover can fail with a circle too.
pub type FaultError =
  | unmapped
  // The first wait is the one that was refused. Each wait's helper is the thread of the next, and
  // the last one's is the thread of the first.
  | circle(List<Wait>)

FaultError is Shown {
  fn text(self) -> Text {
    match self {
      :unmapped => "no region has that page"
      :circle(waits) => {
        links = waits.map(wait => "{wait.thread} needs page {wait.page} from {wait.helper}")
        "helpers would wait in a circle: {links.join(", ")}"
      }
    }
  }
}

// A call that the caller, or the thread that it acts for, shouldn't have made.
pub type Misuse =
  | unknown_thread
  | unknown_region
  | thread_is_parked
  | not_the_helper
  | empty_region
  | overlaps(RegionId)
  | wrong_frame_count
  | too_many_tiles

Misuse is Shown {
  fn text(self) -> Text {
    match self {
      :unknown_thread => "there's no such thread"
      :unknown_region => "there's no such region"
      :thread_is_parked => "a parked thread can't fault, receive or answer"
      :not_the_helper => "the request was sent to another helper"
      :empty_region => "a region needs at least one page"
      :overlaps(region) => "the pages overlap region {region}"
      :wrong_frame_count => "an answer needs one frame for each page of its tile"
      :too_many_tiles => "one call can read at most {max_tiles_ahead.with_commas()} tiles ahead"
    }
  }
}

pub fn Dispatcher.new() -> Dispatcher {
  claim never panics
  claim terminates
  claim result.request_count() == 0 and every thread: ThreadId { not result.has_thread(thread) }
  claim every region: RegionId { result.extent_of(region) is none }

  Dispatcher { books: Books.new() }
}

// Adds a running thread. Any thread can be a helper, for its own address space or another.
pub fn Dispatcher.add_thread(edit self, space: Space, urgency: Urgency) -> ThreadId {
  claim never panics except [pool.is_full]
  claim terminates
  claim @is_running(result) and @space_of(result) == space and @own_urgency(result) == urgency
  claim every thread: ThreadId {
    (thread == result) == (@has_thread(thread) and not (old self).has_thread(thread))
  }

  added = @books.threads.add(Thread { space, own_urgency: urgency, urgency })

  // Its room in a queue of waiters comes now, or else a burst of faults would leave that behind.
  @books.waiter_links.make_room(added.slot)
  added
}

// Removes a thread, running or parked, along with every region that it's the helper of. There's no
// event for the thread itself.
pub fn Dispatcher.remove_thread(edit self, thread: ThreadId, edit events: List<Event>)
    fails Misuse {
  claim never panics
  claim terminates
  claim succeeds == (old self).has_thread(thread) and not @has_thread(thread)
  claim succeeds or fails Misuse.unknown_thread
  claim if succeeds { @books.threads.has_retired(thread) }
  claim every other: ThreadId { other == thread or @keeps_thread(old self, other) }

  // The regions that it served are gone for good, and no others are.
  claim every region: RegionId {
    if (old self).helper_of(region) == thread {
      @has_retired(region)
    } else {
      @keeps_region(old self, region)
    }
  }

  claim @books.reports(old @books, Ending.failed(:helper_removed), old events, events)
  claim (old @books).tells_in_order((old events).size, events)
  claim every other: ThreadId { other == thread or @keeps_wait(old self, other) }

  slot = @books.slot_of(thread)
  if @books.threads.at(slot).parked_on is some(request) {
    @books.stop_waiting(slot, request, edit events)
  }

  prove @books.requests_are_wanted()
  prove every request: Slot {
    if (old @books).stage_of(request) == :ahead { @books.keeps_request(old @books, request) }
  }

  spec stopped = @books
  spec told_from = events.size
  prove every other: Slot {
    if other != slot {
      @books.parked_on(other) == (old @books).parked_on(other)
        and @books.waits_for(other) == (old @books).waits_for(other)
    }
  }

  prove every other: Slot {
    if @books.waits_on(other) == slot { @books.urgency_of(other) == (old @books).urgency_of(other) }
  }

  @books.close_regions_of(slot, edit events)
  prove every i in told_from..events.size {
    if told(events[i]) is some(waiter) { stopped.waits_on(waiter) == slot }
  }

  prove @books.keeps_reading_ahead(old @books)
  @books.remove_thread(slot)
  proof the_rest_stay_wanted(stopped, @books)
}

// Ends a thread's wait early, as for a signal or a time limit. Does nothing if it's running.
pub fn Dispatcher.interrupt(edit self, thread: ThreadId, edit events: List<Event>) fails Misuse {
  claim never panics
  claim terminates
  claim succeeds == (old self).has_thread(thread) and succeeds == @is_running(thread)
  claim succeeds or fails Misuse.unknown_thread
  claim @books.reports(old @books, Ending.failed(:interrupted), old events, events)
  claim every other: ThreadId { other == thread or @keeps_wait(old self, other) }

  slot = @books.slot_of(thread)
  request = @books.threads.at(slot).parked_on else return
  events.push(:failed(thread, :interrupted))
  @books.stop_waiting(slot, request, edit events)
}

// The urgency to schedule a thread at, counting what it has been lent.
pub fn Dispatcher.urgency(self, thread: ThreadId) -> Urgency fails Misuse {
  claim never panics
  claim terminates
  claim succeeds == @has_thread(thread)
  claim succeeds or fails Misuse.unknown_thread

  @books.threads.at(@books.slot_of(thread)).urgency
}

// Changes a thread's own urgency, even while it's parked.
pub fn Dispatcher.set_urgency(
  edit self,
  thread: ThreadId,
  urgency: Urgency,
  edit events: List<Event>,
) fails Misuse {
  claim never panics
  claim terminates
  claim succeeds == (old self).has_thread(thread)
  claim succeeds or fails Misuse.unknown_thread
  claim if succeeds {
    @own_urgency(thread) == urgency and @space_of(thread) == (old self).space_of(thread)
  }

  claim every other: ThreadId { other == thread or @keeps_thread(old self, other) }
  claim @books.reports(old @books, none, old events, events)

  slot = @books.slot_of(thread)
  @books.threads.at(slot).own_urgency = urgency
  @books.update_urgencies(slot, edit events)
}

// Adds a region whose pages are all missing, and are to be supplied by `helper`. Its tiles are
// counted from its start, and the last may be short.
pub fn Dispatcher.add_region(
  edit self,
  extent: Extent,
  helper: ThreadId,
  tile_size: TileSize = 1,
) -> RegionId fails Misuse {
  claim terminates
  claim succeeds
    == ((old self).has_thread(helper) and extent.start < extent.end and every other: RegionId {
      not ((old self).extent_of(other) is some(taken) and taken.overlaps(extent))
    })

  claim if fails Misuse(problem) {
    match problem {
      :unknown_thread => not @has_thread(helper)
      :empty_region => extent.end <= extent.start
      :overlaps(other) => @extent_of(other) is some(taken) and taken.overlaps(extent)
      else => false
    }
  }

  claim if succeeds {
    (old self).extent_of(result) is none
      and @extent_of(result) == extent
      and @tile_size_of(result) == tile_size
      and @helper_of(result) == helper
  }

  claim if succeeds {
    every other: RegionId { other == result or @keeps_region(old self, other) }
  }

  helper_slot = @books.slot_of(helper)
  if extent.end <= extent.start { fail Misuse.empty_region }
  if @books.layout.overlapping(extent) is some(other) {
    prove @extent_of(@books.regions.id_at(other)) is some(taken) and taken.overlaps(extent)
    fail Misuse.overlaps(@books.regions.id_at(other))
  }

  @books.open_region(extent, tile_size, helper_slot)
}

// Fails the threads that wait on a region and releases its frames. Any answer that's still to come
// will be outdated.
pub fn Dispatcher.remove_region(edit self, region: RegionId, edit events: List<Event>)
    fails Misuse {
  claim never panics
  claim terminates
  claim succeeds == (old @books.regions).has(region)
  claim succeeds or fails Misuse.unknown_region
  claim if succeeds { @has_retired(region) }
  claim every other: RegionId { other == region or @keeps_region(old self, other) }
  claim @books.reports(old @books, Ending.failed(:region_removed), old events, events)
  claim (old @books).tells_in_order((old events).size, events)

  if not @books.regions.has(region) { fail Misuse.unknown_region }

  closed = @books.close_region(region.slot, :failed(:region_removed), edit events)
  @books.update_urgencies(closed.helper, edit events)
  proof the_rest_stay_wanted(old @books, @books)
}

// Swaps a region for an empty one with the same extent and tile size, and a new id. The helper may
// be the same one. This is like removing the region, except that its waiters are told to retry.
pub fn Dispatcher.replace_region(
  edit self,
  region: RegionId,
  helper: ThreadId,
  edit events: List<Event>,
) -> RegionId fails Misuse {
  claim terminates
  claim succeeds == ((old @books.regions).has(region) and (old @books.threads).has(helper))
  claim if fails Misuse(problem) {
    problem == if @extent_of(region) is none { Misuse.unknown_region } else { :unknown_thread }
  }

  claim if succeeds { @has_retired(region) }
  claim if succeeds {
    (old self).extent_of(result) is none
      and @extent_of(result) == (old self).extent_of(region)
      and @tile_size_of(result) == (old self).tile_size_of(region)
      and @helper_of(result) == helper
  }

  claim if succeeds {
    every other: RegionId {
      other == region or other == result or @keeps_region(old self, other)
    }
  }

  claim @books.reports(old @books, Ending.replaced, old events, events)
  claim (old @books).tells_in_order((old events).size, events)

  if not @books.regions.has(region) { fail Misuse.unknown_region }
  helper_slot = @books.slot_of(helper)

  proof layout_finds_regions(@books)
  closed = @books.close_region(region.slot, :replaced, edit events)
  @books.update_urgencies(closed.helper, edit events)
  replacement = @books.open_region(closed.extent, closed.tile_size, helper_slot)
  proof the_rest_stay_wanted(old @books, @books)
  prove @books.only_dropped_frames(old @books)
  replacement
}

// Gives a region to another helper, running or parked, and returns how many requests that helper
// has been sent. The region keeps its id and its pages, and its waiters stay parked. Any answer
// that's still to come will be outdated. Does nothing if that's already the region's helper.
//
// It fails with a circle if the new helper waits on the region, directly or through others.
pub fn Dispatcher.hand_over_region(
  edit self,
  region: RegionId,
  helper: ThreadId,
  edit events: List<Event>,
) -> Size fails FaultError | Misuse {
  spec is_known = (old self).extent_of(region) is not none and (old self).has_thread(helper)
  spec is_new = (old self).helper_of(region) != helper

  claim never panics except [pool.is_full]
  claim terminates
  claim (fails Misuse) != is_known
  claim if fails Misuse(problem) {
    problem == if @extent_of(region) is none { Misuse.unknown_region } else { :unknown_thread }
  }

  // Otherwise it fails exactly when it would complete a circle, and then it names that circle.
  claim if fails FaultError(problem) {
    problem is :circle(waits) and (old self).is_handover_circle(region, helper, waits)
  }

  claim every waits: List<Wait> {
    if is_known and (old self).is_handover_circle(region, helper, waits) {
      fails FaultError.circle(_)
    }
  }

  claim if fails or not is_new { identical(self, old self) and events == old events }
  claim if succeeds {
    @helper_of(region) == helper
      and @extent_of(region) == (old self).extent_of(region)
      and @tile_size_of(region) == (old self).tile_size_of(region)
  }

  claim every other: RegionId { other == region or @keeps_region(old self, other) }

  // It never releases a page or changes its frame, and its only events are changes of urgency.
  claim every space: Space {
    every page: Page { @frame_at(space, page) == (old self).frame_at(space, page) }
  }

  claim @books.reports(old @books, none, old events, events)

  // Every answer to a request that the region's helper has received is now too late, for good.
  // Those for other regions are as welcome as they were.
  claim every request: Request {
    if succeeds and is_new and request.region == region {
      if (old self).gave_out(request) { @is_too_late(request) }
    } else {
      @is_in_progress(request) == (old self).is_in_progress(request)
    }
  }

  // The region's requests move or are dropped, and every other request stays.
  claim every each: RegionId {
    every page: Page {
      if succeeds and is_new and each == region {
        @has_handed_over(old self, region, page)
      } else {
        @keeps_request(old self, each, page)
      }
    }
  }

  claim if succeeds {
    result == if is_new { @request_count_in(region) } else { 0 }
  }

  claim @request_count() - @request_count_in(region)
    == (old self).request_count() - (old self).request_count_in(region)

  prove every waits: List<Wait> {
    if @is_handover_circle(region, helper, waits) {
      not @books.chain_avoids(helper.slot, region.slot) and is_new
    }
  } by {
    chain_leads_to_last(@books, helper, waits[1..], waits[0].thread)
    chain_is_closed(@books, helper.slot)
  }

  if not @books.regions.has(region) { fail Misuse.unknown_region }
  helper_slot = @books.slot_of(helper)
  if @books.regions.at(region.slot).helper == helper_slot { return 0 }
  if @books.circle_if_handed_over(region, helper_slot) is some(waits) {
    fail FaultError.circle(waits)
  }

  count = @books.hand_over(region.slot, helper_slot, edit events)
  proof handover_keeps_waiters(old @books, @books, region.slot, helper_slot)
  prove every each: RegionId {
    every page: Page {
      if each == region {
        @has_handed_over(old self, each, page)
      } else {
        @keeps_request(old self, each, page)
      }
    }
  } by {
    handover_moves_request(old self, self, region, helper_slot, each, page)
  }

  count
}

pub fn Dispatcher.region_at(self, space: Space, page: Page) -> RegionId? {
  claim never panics
  claim terminates
  claim every region: RegionId {
    (result == region)
      == (@extent_of(region) is some(extent)
        and extent.space == space
        and extent.start <= page < extent.end)
  }

  claim result == @books.layout.region_at(space, page).map(slot => @books.regions.id_at(slot))

  @books.regions.id_at(try @books.layout.region_at(space, page))
}

pub fn Dispatcher.frame_at(self, space: Space, page: Page) -> Frame? {
  claim never panics
  claim terminates
  claim result == @books.frame_at(space, page)

  @books.regions.at(try @books.layout.region_at(space, page)).frames.get(page)
}

// Counts the requests that haven't been answered, whether or not they've been received.
pub fn Dispatcher.request_count(self) -> Int {
  claim never panics
  claim terminates
  claim result == @books.requests.record_count()

  @books.requests.size()
}

// Handles a running thread's touch of a page in its address space.
pub fn Dispatcher.fault(
  edit self,
  thread: ThreadId,
  page: Page,
  edit events: List<Event>,
) -> Outcome fails FaultError | Misuse {
  claim never panics except [pool.is_full]
  claim terminates
  claim if fails { events == old events }
  claim (fails Misuse) != (old self).is_running(thread)
  claim if fails Misuse(problem) { @why_not_running(thread) == problem }

  // A page that's in no region fails, and one that's present gives its frame and changes nothing.
  claim if (old self).is_running(thread) and (old self).space_of(thread) is some(space) {
    (fails FaultError.unmapped) == ((old self).region_at(space, page) is none)
      and (old self).frame_at(space, page)
        == if succeeds and result is :present(frame) { some(frame) } else { none }
  }

  claim if succeeds and result is :present(_) { identical(self, old self) }

  // It fails with a circle exactly when it would complete one, and then it names that circle.
  claim if fails FaultError.circle(waits) { (old self).is_circle(thread, page, waits) }
  claim every waits: List<Wait> {
    if (old self).is_circle(thread, page, waits) { fails FaultError.circle(_) }
  }

  // Otherwise the thread is parked. It makes a request if the tile has none, and only then.
  claim if succeeds and result is :asked(helper) | :joined(helper) {
    (old self).space_of(thread) is some(space)
      and (old self).region_at(space, page) is some(region)
      and @is_waiting(Wait { thread, region, page, helper })
      and (result is :asked(_)) == ((old self).request_for(region, page) is none)
  }

  // The only request that it changes is the one that the thread now waits on.
  claim every request: Slot {
    @books.parked_on(thread.slot) == request or @books.keeps_request(old @books, request)
  }

  claim @request_count()
    == (old self).request_count() + if succeeds and result is :asked(_) { 1 } else { 0 }
  claim every other: ThreadId { other == thread or @keeps_wait(old self, other) }
  claim @books.reports(old @books, none, old events, events)

  prove every waits: List<Wait> {
    if @is_circle(thread, page, waits) { @books.end_of_chain(waits[0].helper.slot) == thread.slot }
  } by {
    follow_chain(@books, waits[0].helper, waits[1..], thread)
  }

  slot = @books.running_slot_of(thread)
  region = @books.find_region(@books.threads.at(slot), page) else fail FaultError.unmapped
  if @books.regions.at(region).frames.get(page) is some(frame) { return :present(frame) }
  tile = @books.regions.at(region).tiling().first_page(page)
  joined = @books.regions.at(region).requests.get(tile)

  // Joining a request can complete a circle just as opening one can.
  helper = @books.regions.at(region).helper
  if @books.depends_on(helper, slot) {
    fail FaultError.circle([@books.wait(slot, region, page)] + @books.chain_from(helper))
  }

  @books.wait_for(slot, region, page, tile, joined, edit events)
  helper_id = @books.threads.id_at(helper)
  if joined is none { :asked(helper_id) } else { :joined(helper_id) }
}

// Returns what a thread waits for, then what its helper waits for, and so on. The last helper is
// running, and is the one that holds them all up. A running thread's chain is empty.
pub fn Dispatcher.chain(self, thread: ThreadId) -> List<Wait> fails Misuse {
  claim never panics
  claim terminates
  claim succeeds == @has_thread(thread)
  claim succeeds or fails Misuse.unknown_thread
  claim if succeeds {
    last = result.last()?.helper else thread
    @is_chain(thread, result, last) and @is_running(last)
  }

  @books.chain_from(@books.slot_of(thread))
}

// Asks for each tile that has one of a region's pages from `start` up to, but not including, `end`,
// unless it's all present or already has a request. Nobody waits on these, so they lend no urgency.
// Either end can be any number, since whatever is outside the region is ignored.
pub fn Dispatcher.read_ahead(edit self, region: RegionId, start: Int, end: Int) -> ReadAhead
    fails Misuse {
  claim never panics except [pool.is_full]
  claim terminates

  // This is README.md's number, and not `max_tiles_ahead`, so that changing that fails the proof.
  claim succeeds
    == (@extent_of(region) is not none and @tiles_touched(region, start, end) <= 65_536)
  claim if fails Misuse(problem) {
    problem == if @extent_of(region) is none { Misuse.unknown_region } else { :too_many_tiles }
  }

  // Just the tiles in the range that need a request get one, and every other request stays.
  claim if succeeds {
    every each: RegionId {
      every tile: Page {
        if @tile_of(each, tile) == tile {
          if each == region
              and @is_touched(region, tile, start, end)
              and (old self).needs_request(region, tile) {
            @is_reading_ahead(region, tile)
          } else {
            @keeps_request(old self, each, tile)
          }
        }
      }
    }
  }

  claim if succeeds {
    @request_count() == (old self).request_count() + result.count
      and @helper_of(region) == result.helper
  }

  claim @keeps_urgencies(old self)

  if not @books.regions.has(region) { fail Misuse.unknown_region }
  tiling = @books.regions.at(region.slot).tiling()
  helper = @books.threads.id_at(@books.regions.at(region.slot).helper)

  (from, to) = (max(start, tiling.start), min(end, tiling.end))
  if to <= from { return ReadAhead { count: 0, helper } }
  if tiling.count_touched(from, to) > max_tiles_ahead { fail Misuse.too_many_tiles }
  ReadAhead { count: @books.read_ahead(region.slot, tiling.first_page(from), to), helper }
}

// Withdraws the requests that `read_ahead` made in a region, apart from those that have been
// received or joined. Returns how many it withdrew.
pub fn Dispatcher.cancel_read_ahead(edit self, region: RegionId) -> Size fails Misuse {
  claim never panics
  claim terminates
  claim succeeds == (@extent_of(region) is not none)
  claim succeeds or fails Misuse.unknown_region
  claim every each: RegionId {
    every page: Page {
      if each == region and (old self).is_reading_ahead(region, page) {
        @request_for(region, page) is none
      } else {
        @keeps_request(old self, each, page)
      }
    }
  }

  claim if succeeds { @request_count() == (old self).request_count() - result }
  claim @keeps_urgencies(old self)

  if not @books.regions.has(region) { fail Misuse.unknown_region }
  @books.cancel_read_ahead(region.slot)
}

// Takes a running helper's most urgent message, or if no thread waits on any, the oldest that reads
// ahead. Each request is received only once, and a helper can have any number in progress.
pub fn Dispatcher.receive(edit self, helper: ThreadId) -> Request? fails Misuse {
  claim never panics
  claim terminates
  claim succeeds == (old self).is_running(helper)
  claim if fails Misuse(problem) { @why_not_running(helper) == problem }

  // It gives the request for a tile of one of this helper's regions, which nobody has had before.
  claim if succeeds and result is some(request) {
    (old self).request_for(request.region, request.page) == request
      and @helper_of(request.region) == helper
      and not (old self).gave_out(request)
      and @is_in_progress(request)
      and every other: Request {
        other == request or @gave_out(other) == (old self).gave_out(other)
      }
  }

  claim if succeeds and result is some(request) {
    @books.only_moved_request(old @books, request.id.slot)
  } else {
    identical(self, old self)
  }

  // Nobody whose request is still in the inbox is more urgent than all of this one's waiters.
  claim if succeeds and result is some(request) {
    every wait: Wait {
      if (old self).is_waiting(wait)
          and wait.helper == helper
          and (old self).is_in_inbox(wait.region, wait.page) {
        (old self).urgency(wait.thread) <= (old self).top_urgency(request)
      }
    }
  }

  // It only reads ahead if the helper has had every request that a thread waits on.
  claim if succeeds and result is some(request) and not (old self).has_waiter(request) {
    every wait: Wait {
      if (old self).is_waiting(wait) and wait.helper == helper {
        not (old self).is_in_inbox(wait.region, wait.page)
      }
    }
  }

  // It only gives none if the helper has had them all.
  claim if succeeds and result is none {
    every region: RegionId {
      every page: Page {
        if @helper_of(region) == helper { not (old self).is_in_inbox(region, page) }
      }
    }
  }

  slot = try @books.start_request(@books.running_slot_of(helper))
  @books.message_for(slot)
}

// Answers a request with a frame for each page of its tile, in order, and wakes the threads that
// wait for them. Unless the answer is accepted, the frames are still the caller's to free. Once it
// has been, the caller mustn't pass them again, since the repeat would be outdated while they're in
// use.
pub fn Dispatcher.supply_tile(
  edit self,
  helper: ThreadId,
  request: Request,
  frames: [Frame],
  edit events: List<Event>,
) -> TileAnswer fails Misuse {
  claim never panics
  claim terminates
  claim if (old self).is_too_late(request) { succeeds and result is :outdated }
  claim (succeeds and result is :outdated) != (old self).is_in_progress(request)
  claim (succeeds and result is :accepted(_))
    == ((old self).can_answer(helper, request) and frames.size == request.page_count)
  claim if fails Misuse(problem) { problem == @why_not_accepted(helper, request) }
  claim if succeeds and result is :accepted(_) { @is_too_late(request) }
  claim if fails or result is :outdated { identical(self, old self) and events == old events }
  claim every other: Request {
    other.id == request.id or @is_pending(other) == (old self).is_pending(other)
  }

  // Each missing page of the tile gets its own frame, and every other page stays as it was.
  claim if succeeds and result is :accepted(_) {
    every space: Space {
      every page: Page {
        is_asked = (old self).region_at(space, page) == request.region and request.covers(page)
        if is_asked and (old self).frame_at(space, page) is none {
          @frame_at(space, page) == frames.get(page - request.page)
        } else {
          @frame_at(space, page) == (old self).frame_at(space, page)
        }
      }
    }
  }

  // The rest of the frames are handed back.
  claim if succeeds and result is :accepted(spare) {
    spare == (old self).spare_frames(request, frames)
  }

  // It wakes the threads that waited for those pages, each with its page's frame, and no others.
  claim @books.reports(old @books, Ending.supplied(request.page, frames), old events, events)
  claim (old @books).tells_in_order((old events).size, events)
  claim if succeeds and result is :accepted(_) { @freed_waiters(old self, request) }

  if not @is_outstanding(request) { return :outdated }
  @books.check_answerer(helper, request)
  if frames.size != request.page_count { fail Misuse.wrong_frame_count }

  proof waiters_need_its_pages(self, request)
  @books.answer(request.id.slot, :supplied(request.page, frames), edit events)
  proof the_rest_stay_wanted(old @books, @books)
  proof page_table.same_surplus(
    (old @books).regions.at(request.region.slot).frames,
    @books.regions.at(request.region.slot).frames,
    request.page,
    frames,
  )
  :accepted(@books.install(request.region.slot, request.page, frames))
}

// The same, for a tile of one page. That page is always missing, so its frame is never spare.
pub fn Dispatcher.supply(
  edit self,
  helper: ThreadId,
  request: Request,
  frame: Frame,
  edit events: List<Event>,
) -> Answer fails Misuse {
  claim never panics
  claim terminates
  claim if (old self).is_too_late(request) { succeeds and result == :outdated }
  claim (succeeds and result == :outdated) != (old self).is_in_progress(request)
  claim (succeeds and result == :accepted)
    == ((old self).can_answer(helper, request) and request.page_count == 1)
  claim if fails Misuse(problem) { problem == @why_not_accepted(helper, request) }
  claim if succeeds and result == :accepted { @is_too_late(request) }
  claim if fails or result == :outdated { identical(self, old self) and events == old events }
  claim every other: Request {
    other.id == request.id or @is_pending(other) == (old self).is_pending(other)
  }

  // It installs this frame as the page that was asked for, which had none, and touches no other.
  claim every space: Space {
    every page: Page {
      if succeeds and result == :accepted {
        if (old self).region_at(space, page) == request.region and page == request.page {
          (old self).frame_at(space, page) is none and @frame_at(space, page) == frame
        } else {
          @frame_at(space, page) == (old self).frame_at(space, page)
        }
      }
    }
  }

  // It wakes the threads that waited for that page, with this frame, and no others.
  claim @books.reports(old @books, Ending.supplied(request.page, [frame]), old events, events)
  claim (old @books).tells_in_order((old events).size, events)
  claim if succeeds and result == :accepted { @freed_waiters(old self, request) }

  match @supply_tile(helper, request, [frame], edit events) {
    :accepted(_) => :accepted
    :outdated => :outdated
  }
}

// Fails the threads that wait for the requested tile. The next fault on it asks again.
pub fn Dispatcher.refuse(
  edit self,
  helper: ThreadId,
  request: Request,
  edit events: List<Event>,
) -> Answer fails Misuse {
  claim never panics
  claim terminates
  claim if (old self).is_too_late(request) { succeeds and result == :outdated }
  claim (succeeds and result == :outdated) != (old self).is_in_progress(request)
  claim (succeeds and result == :accepted) == (old self).can_answer(helper, request)
  claim if fails Misuse(problem) { problem == (@why_not_running(helper) else :not_the_helper) }
  claim if succeeds and result == :accepted { @is_too_late(request) }
  claim if fails or result == :outdated { identical(self, old self) and events == old events }
  claim every other: Request {
    other.id == request.id or @is_pending(other) == (old self).is_pending(other)
  }

  claim @books.reports(old @books, Ending.failed(:refused), old events, events)
  claim (old @books).tells_in_order((old events).size, events)
  claim if succeeds and result == :accepted { @freed_waiters(old self, request) }

  if not @is_outstanding(request) { return :outdated }
  @books.check_answerer(helper, request)

  proof waiters_need_its_pages(self, request)
  @books.answer(request.id.slot, :failed(:refused), edit events)
  proof the_rest_stay_wanted(old @books, @books)
  :accepted
}

// Whether a request that has been received still wants an answer. A helper can ask before it starts
// on a slow tile. Those that have yet to be received are outstanding too, and `request_count`
// includes them, but this is never true of one.
pub fn Dispatcher.is_outstanding(self, request: Request) -> Bool {
  claim never panics
  claim terminates
  claim result == @is_in_progress(request)
  claim if @gave_out(request) { result != @is_too_late(request) }

  // The id isn't enough, since another dispatcher, or a copy of this one, uses the same numbers.
  @books.requests.get(request.id.slot) is some(asked)
    and asked.stage is :in_progress
    and @books.message_for(request.id.slot) == request
}

// Makes a page missing again, and returns its frame. Does nothing if the page isn't present.
pub fn Dispatcher.evict(edit self, space: Space, page: Page) -> Frame? {
  claim never panics
  claim terminates
  claim result == (old self).frame_at(space, page) and @frame_at(space, page) is none
  claim every other_space: Space {
    every other: Page {
      if other_space != space or other != page {
        @frame_at(other_space, other) == (old self).frame_at(other_space, other)
      }
    }
  }

  proof layout_finds_regions(@books)
  region = try @books.layout.region_at(space, page)
  @books.regions.at(region).frames.remove(page)
}
