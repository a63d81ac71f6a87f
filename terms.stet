// The words that the claims in pagefault.stet use. Nothing here is compiled.

part of pagefault

pub spec fn Dispatcher.has_retired(self, region: RegionId) -> Bool {
  @books.regions.has_retired(region)
}

pub spec fn Dispatcher.is_too_late(self, request: Request) -> Bool {
  @has_retired(request.region) or @books.requests.has_retired(request.id)
}

// Whether the books still have this request and its region.
pub spec fn Dispatcher.is_pending(self, request: Request) -> Bool {
  @books.regions.id_of(request.region.slot) == request.region
    and @books.requests.id_of(request.id.slot) == request.id
}

// The message that asks for this page's tile, if that has an outstanding request.
pub spec fn Dispatcher.request_for(self, region: RegionId, page: Page) -> Request? {
  tiling = try @tiling_of(region)
  tile = try tiling.tile_of(page)
  Request {
    region,
    page: tile,
    offset: tile - tiling.start,
    page_count: min(tiling.size, tiling.end - tile),
    id: try @books.requests.id_of(try @books.request_for_tile(region.slot, tile)),
  }
}

pub spec fn Request.covers(self, page: Page) -> Bool { @page <= page < @page + @page_count }

// Whether a request came from this dispatcher's `receive`. While it's outstanding, it names the
// very region and tile that its answer would be for.
pub spec fn Dispatcher.gave_out(self, request: Request) -> Bool {
  @books.requests.has_retired(request.id)
    or (@request_for(request.region, request.page) == request
      and @books.stage_of(request.id.slot) == :in_progress)
}

// Whether this page's tile has a request that its helper has yet to receive. That includes one
// that's only reading ahead.
pub spec fn Dispatcher.is_in_inbox(self, region: RegionId, page: Page) -> Bool {
  @request_for(region, page) is some(request) and not @gave_out(request)
}

// Whether this page's tile has a request that `read_ahead` made, which has been neither joined nor
// received.
pub spec fn Dispatcher.is_reading_ahead(self, region: RegionId, page: Page) -> Bool {
  @request_for(region, page) is some(request) and @books.stage_of(request.id.slot) == :ahead
}

pub spec fn Dispatcher.keeps_request(
  self,
  before: Dispatcher,
  region: RegionId,
  page: Page,
) -> Bool {
  @request_for(region, page) == before.request_for(region, page)
    and @is_reading_ahead(region, page) == before.is_reading_ahead(region, page)
}

// Whether this page's request is there to be received if it had waiters or was reading ahead, and
// otherwise the page has none. It's only reading ahead if it was before.
pub spec fn Dispatcher.has_handed_over(
  self,
  before: Dispatcher,
  region: RegionId,
  page: Page,
) -> Bool {
  was_reading_ahead = before.is_reading_ahead(region, page)
  if before.request_for(region, page) is some(request)
      and (before.has_waiter(request) or was_reading_ahead) {
    @is_in_inbox(region, page) and @is_reading_ahead(region, page) == was_reading_ahead
  } else {
    @request_for(region, page) is none
  }
}

// Counts a region's outstanding requests.
pub spec fn Dispatcher.request_count_in(self, region: RegionId) -> Int {
  if @books.regions.has(region) { @books.request_count_in(region.slot) } else { 0 }
}

// Whether any thread is parked on a pending request.
pub spec fn Dispatcher.has_waiter(self, request: Request) -> Bool {
  any thread: Slot { @books.parked_on(thread) == request.id.slot }
}

// The urgency of the thread that a pending request would wake first, or 0 if it has no waiters.
pub spec fn Dispatcher.top_urgency(self, request: Request) -> Urgency {
  if @books.first_waiter(request.id.slot) is some(first) {
    @books.urgency_of(first) else 0
  } else {
    0
  }
}

// Whether a helper has received this request, and has yet to answer it.
pub spec fn Dispatcher.is_in_progress(self, request: Request) -> Bool {
  @gave_out(request) and @is_pending(request)
}

// Whether a request is in progress, and this is its helper, and the helper is running.
pub spec fn Dispatcher.can_answer(self, helper: ThreadId, request: Request) -> Bool {
  @is_in_progress(request)
    and @books.threads.has(helper)
    and @books.threads.at(helper.slot).parked_on is none
    and @books.requests.at(request.id.slot).helper == helper.slot
}

pub spec fn Dispatcher.extent_of(self, region: RegionId) -> Extent? {
  if @books.regions.has(region) { @books.extent_of(region.slot) } else { none }
}

spec fn Dispatcher.tiling_of(self, region: RegionId) -> Tiling? {
  if @books.regions.has(region) { @books.tiling_of(region.slot) } else { none }
}

pub spec fn Dispatcher.tile_size_of(self, region: RegionId) -> TileSize? {
  @tiling_of(region)?.size
}

// The first page of the region's tile that has this page.
pub spec fn Dispatcher.tile_of(self, region: RegionId, page: Page) -> Page? {
  (try @tiling_of(region)).tile_of(page)
}

// Counts the region's tiles that have a page from `start` up to `end`.
pub spec fn Dispatcher.tiles_touched(self, region: RegionId, start: Int, end: Int) -> Int {
  tiling = @tiling_of(region) else return 0
  first = max(start, tiling.start)
  last = min(end, tiling.end) - 1
  if first <= last { tiling.number_of(last) - tiling.number_of(first) + 1 } else { 0 }
}

// Whether one of the region's tiles has a page from `start` up to `end`.
pub spec fn Dispatcher.is_touched(
  self,
  region: RegionId,
  tile: Page,
  start: Int,
  end: Int,
) -> Bool {
  @tiling_of(region) is some(tiling)
    and max(start, tile) < min(end, min(tile + tiling.size, tiling.end))
}

pub spec fn Dispatcher.needs_request(self, region: RegionId, tile: Page) -> Bool {
  @books.regions.has(region) and @books.needs_request(region.slot, tile)
}

pub spec fn Dispatcher.keeps_urgencies(self, before: Dispatcher) -> Bool {
  every thread: ThreadId {
    if @has_thread(thread) and before.has_thread(thread) {
      @urgency(thread) == before.urgency(thread)
    }
  }
}

pub spec fn Dispatcher.helper_of(self, region: RegionId) -> ThreadId? {
  if @books.regions.has(region) {
    @books.threads.id_of(try @books.helper_of(region.slot))
  } else {
    none
  }
}

pub spec fn Dispatcher.keeps_region(self, before: Dispatcher, region: RegionId) -> Bool {
  @extent_of(region) == before.extent_of(region)
    and @tile_size_of(region) == before.tile_size_of(region)
    and @helper_of(region) == before.helper_of(region)
}

// Whether each page has the frame that it had, or else has none since its region is gone.
pub spec fn Dispatcher.keeps_frames(self, before: Dispatcher) -> Bool {
  every space: Space {
    every page: Page { @frame_at(space, page) == @frame_kept(before, space, page) }
  }
}

pub spec fn Dispatcher.frame_kept(self, before: Dispatcher, space: Space, page: Page) -> Frame? {
  if @has_retired(try before.region_at(space, page)) { none } else { before.frame_at(space, page) }
}

// Those of an answer's frames whose pages are already present, in page order.
pub spec fn Dispatcher.spare_frames(self, request: Request, frames: [Frame]) -> [Frame] {
  region = @books.regions.get(request.region.slot) else return []
  region.frames.surplus(request.page, frames)
}

pub spec fn Dispatcher.has_thread(self, thread: ThreadId) -> Bool { @books.threads.has(thread) }

pub spec fn Dispatcher.space_of(self, thread: ThreadId) -> Space? {
  if @has_thread(thread) { @books.space_of(thread.slot) } else { none }
}

pub spec fn Dispatcher.own_urgency(self, thread: ThreadId) -> Urgency? {
  if @has_thread(thread) { @books.own_urgency(thread.slot) } else { none }
}

pub spec fn Dispatcher.keeps_thread(self, before: Dispatcher, thread: ThreadId) -> Bool {
  not before.has_thread(thread)
    or (@space_of(thread) == before.space_of(thread)
      and @own_urgency(thread) == before.own_urgency(thread))
}

pub spec fn Dispatcher.is_running(self, thread: ThreadId) -> Bool {
  @books.threads.has(thread) and @books.parked_on(thread.slot) is none
}

pub spec fn Dispatcher.why_not_running(self, thread: ThreadId) -> Misuse? {
  if not @has_thread(thread) { return :unknown_thread }
  if @is_running(thread) { none } else { :thread_is_parked }
}

// What's wrong with some frames that were supplied for a request in progress, if they're rejected.
pub spec fn Dispatcher.why_not_accepted(self, helper: ThreadId, request: Request) -> Misuse {
  if @can_answer(helper, request) { return :wrong_frame_count }
  @why_not_running(helper) else :not_the_helper
}

// The page that a thread is parked on.
pub spec fn Dispatcher.waits_for(self, thread: ThreadId) -> (RegionId, Page)? {
  if @has_thread(thread) { @books.waits_for(thread.slot) } else { none }
}

// Whether each thread waits as it did, unless its region is gone, and then it doesn't wait.
pub spec fn Dispatcher.keeps_wait(self, before: Dispatcher, thread: ThreadId) -> Bool {
  @waits_for(thread)
    == if before.waits_for(thread) is some((region, _)) and @has_retired(region) {
      none
    } else {
      before.waits_for(thread)
    }
}

// Whether an answer freed just the threads that waited for its pages.
pub spec fn Dispatcher.freed_waiters(self, before: Dispatcher, request: Request) -> Bool {
  every thread: ThreadId {
    @waits_for(thread)
      == if before.waits_for(thread) is some((region, page))
          and region == request.region
          and request.covers(page) {
            none
          } else {
            before.waits_for(thread)
          }
  }
}

// Whether a thread is parked on this page of this region, and this is the region's helper.
pub spec fn Dispatcher.is_waiting(self, wait: Wait) -> Bool { @books.is_waiting(wait) }

// Whether these are the waits that lead from one thread to another. There may be none.
pub spec fn Dispatcher.is_chain(self, first: ThreadId, waits: [Wait], last: ThreadId) -> Bool {
  @books.is_chain(first, waits, last)
}

// Whether a running thread needs a missing page, from a helper that is that thread or waits on it,
// and these are the waits that would make the circle.
pub spec fn Dispatcher.is_circle(self, thread: ThreadId, page: Page, waits: [Wait]) -> Bool {
  waits.first() is some(refused)
    and refused.thread == thread
    and refused.page == page
    and @is_running(thread)
    and @books.would_wait(refused)
    and @is_chain(refused.helper, waits[1..], thread)
}

// Whether a thread waits on this region, and the helper is that thread or waits on it, and these
// are the waits that would make a circle if the region were handed to that helper.
pub spec fn Dispatcher.is_handover_circle(
  self,
  region: RegionId,
  helper: ThreadId,
  waits: [Wait],
) -> Bool {
  @books.is_handover_circle(region, helper, waits)
}

spec fn Books.is_handover_circle(self, region: RegionId, helper: ThreadId, waits: [Wait]) -> Bool {
  waits.first() is some(refused)
    and refused.region == region
    and refused.helper == helper
    and @threads.has(refused.thread)
    and @waits_for(refused.thread.slot) == (region, refused.page)
    and @is_chain(helper, waits[1..], refused.thread)
}

// Whether a call kept the events that were unread, and added each one that it owes, once, and no
// others. `ending` says what a thread is told if its wait has ended.
spec fn Books.reports(
  self,
  before: Books,
  ending: Ending?,
  unread: [Event],
  events: [Event],
) -> Bool {
  unread.is_prefix_of(events) and every event: Event {
    events.count_of(event)
      == unread.count_of(event) + if @owes(before, ending, event) { 1 } else { 0 }
  }
}

spec fn Books.owes(self, before: Books, ending: Ending?, event: Event) -> Bool {
  match event {
    :woke(thread, frame) => @has_freed(before, thread)
      and ending is some(:supplied(tile, frames))
      and frames.get(before.touched(thread.slot) - tile) == frame
    :failed(thread, reason) => @has_freed(before, thread) and ending == :failed(reason)
    :retry(thread) => @has_freed(before, thread) and ending == :replaced
    :released(space, page, frame) =>
      before.frame_at(space, page) == frame and @frame_at(space, page) is none
    :urgency_changed(thread, urgency) => @threads.id_of(thread.slot) == thread
      and @urgency_of(thread.slot) == urgency
      and before.urgency_of(thread.slot) != urgency
  }
}

// Whether, from this position on, the waiters of any one request are told most urgent first.
spec fn Books.tells_in_order(self, start: Size, events: [Event]) -> Bool {
  every j in start..events.size {
    every i in start..j {
      if told(events[i]) is some(early)
          and told(events[j]) is some(late)
          and @parked_on(early) == @parked_on(late) {
        (@urgency_of(early) else 0) >= (@urgency_of(late) else 0)
      }
    }
  }
}

// The thread whose wait an event ends.
spec fn told(event: Event) -> Slot? {
  match event {
    :woke(thread, _) | :failed(thread, _) | :retry(thread) => thread.slot
    :released(_, _, _) | :urgency_changed(_, _) => none
  }
}

spec fn Books.has_freed(self, before: Books, thread: ThreadId) -> Bool {
  @threads.id_of(thread.slot) == thread
    and before.parked_on(thread.slot) is not none
    and @parked_on(thread.slot) is none
}

spec fn Books.is_waiting(self, wait: Wait) -> Bool {
  @would_wait(wait)
    and @parked_on(wait.thread.slot) is some(request)
    and @requests.get(request)?.region == wait.region.slot
    and @touched(wait.thread.slot) == wait.page
}

// Whether the page is missing from this region of the thread's address space, and this is the
// region's helper.
spec fn Books.would_wait(self, wait: Wait) -> Bool {
  @threads.has(wait.thread)
    and @regions.has(wait.region)
    and @threads.has(wait.helper)
    and @space_of(wait.thread.slot) is some(space)
    and @maps(wait.region.slot, space, wait.page)
    and @frame_in(wait.region.slot, wait.page) is none
    and @helper_of(wait.region.slot) == wait.helper.slot
}

spec fn Books.is_chain(self, first: ThreadId, waits: [Wait], last: ThreadId) -> Bool {
  (every i in 0..waits.size {
    @is_waiting(waits[i]) and waits[i].thread == if i == 0 { first } else { waits[i - 1].helper }
  }) and last == if waits.size == 0 { first } else { waits[waits.size - 1].helper }
}

spec fn Books.maps(self, region: Slot, space: Space, page: Page) -> Bool {
  @extent_of(region) is some(extent) and extent.space == space and extent.start <= page < extent.end
}
