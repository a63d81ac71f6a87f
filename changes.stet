// The words for what a step changes and what it leaves alone. Most compare the books with how they
// were `before`. Nothing here is compiled.
//
// A `keeps_…` word says that what it names is as it was, and an `only_…` word names the one way in
// which something has changed. Where a name adds to another, as `keeps_parking_and_helpers` does to
// `keeps_parking`, it says more.

part of pagefault

// The threads.

// Whether there are the same threads, each with the address space and urgency that it was given.
spec fn Books.keeps_thread_settings(self, before: Books) -> Bool {
  @threads.next_serial == before.threads.next_serial and every thread: Slot {
    @threads.id_of(thread) == before.threads.id_of(thread)
      and @space_of(thread) == before.space_of(thread)
      and @own_urgency(thread) == before.own_urgency(thread)
  }
}

// The same, and each has the same rank and last touched the same page.
spec fn Books.keeps_threads_and_ranks(self, before: Books) -> Bool {
  @keeps_thread_settings(before)
    and identical(@ranks, before.ranks)
    and every thread: Slot { @touched(thread) == before.touched(thread) }
}

// Whether each thread is parked on the request that it was, whichever helper has that now.
spec fn Books.keeps_parking(self, before: Books) -> Bool {
  every thread: Slot { @parked_on(thread) == before.parked_on(thread) }
}

// The same, and that request is still with the same helper.
spec fn Books.keeps_parking_and_helpers(self, before: Books) -> Bool {
  every thread: Slot {
    @parked_on(thread) == before.parked_on(thread) and @waits_on(thread) == before.waits_on(thread)
  }
}

// Urgencies, and the order of the queues.

spec fn Books.keeps_urgencies(self, before: Books) -> Bool {
  every thread: Slot { @urgency_of(thread) == before.urgency_of(thread) }
}

// Whether the queues of waiters and of requests are just as they were.
spec fn Books.keeps_queues(self, before: Books) -> Bool {
  identical(@waiter_links, before.waiter_links) and identical(@request_links, before.request_links)
}

// Whether only urgencies and the order of queues have changed.
spec fn Books.only_changed_urgencies(self, before: Books) -> Bool {
  @keeps_threads_and_ranks(before)
    and @keeps_parking_and_helpers(before)
    and @keeps_requests(before)
    and @keeps_regions_and_tables(before)
}

// Whether a thread is now up to date, as are all that were, and only its chain has changed. Only a
// handover needs this much, so it's opaque to keep it out of the other proofs.
spec fn Books.only_updated_chain(self, before: Books, first: Slot) -> Bool {
  opaque

  (every thread: Slot {
    if thread == first or before.is_up_to_date(thread) { @is_up_to_date(thread) }
  })
    and every thread: Slot {
      if @urgency_of(thread) != before.urgency_of(thread) {
        not before.is_up_to_date(first)
          and before.leads_to(first, thread)
          and if before.is_rising(first) {
            (before.urgency_of(thread) else 0) < before.due_to(first)
          }
      }
    }
}

// The requests.

// Whether a slot is still vacant, or else its request has the same id, tile, helper and stage.
spec fn Books.keeps_request(self, before: Books, request: Slot) -> Bool {
  @requests.id_of(request) == before.requests.id_of(request)
    and @requested_tile(request) == before.requested_tile(request)
    and @tray_of(request) == before.tray_of(request)
}

spec fn Books.keeps_requests(self, before: Books) -> Bool {
  @requests.next_serial == before.requests.next_serial
    and @requests.size() == before.requests.size()
    and every request: Slot { @keeps_request(before, request) }
}

spec fn Books.keeps_other_requests(self, before: Books, request: Slot) -> Bool {
  every other: Slot {
    if other != request { @keeps_request(before, other) }
  }
}

spec fn Books.is_new_request(self, before: Books, request: Slot, stage: Stage) -> Bool {
  before.requests.get(request) is none
    and @requests.id_of(request)?.serial == before.requests.next_serial
    and @requests.next_serial == before.requests.next_serial + 1
    and @requests.size() == before.requests.size() + 1
    and @stage_of(request) == stage
}

// Whether the requests are as they were, apart from this one's tray.
spec fn Books.only_moved_request(self, before: Books, request: Slot) -> Bool {
  @requests.next_serial == before.requests.next_serial
    and @requests.size() == before.requests.size()
    and @requests.id_of(request) == before.requests.id_of(request)
    and @requested_tile(request) == before.requested_tile(request)
    and @keeps_other_requests(before, request)
}

// Whether the requests are as they were, except that this one has gone.
spec fn Books.only_removed_request(self, before: Books, request: Slot) -> Bool {
  @requests.next_serial == before.requests.next_serial
    and @requests.size() == before.requests.size() - 1
    and @requests.get(request) is none
    and @keeps_other_requests(before, request)
}

// Whether the only change to the requests is that some are new.
spec fn Books.only_added_requests(self, before: Books) -> Bool {
  @requests.next_serial >= before.requests.next_serial and every request: Slot {
    @keeps_request(before, request)
      or (before.requests.get(request) is none
        and @requests.id_of(request) is some(id)
        and id.serial >= before.requests.next_serial)
  }
}

// Whether the only change to the requests is that some have ended, and freed their waiters.
spec fn Books.only_ended_requests(self, before: Books) -> Bool {
  @requests.next_serial == before.requests.next_serial
    and (every request: Slot {
      @requests.get(request) is none or @keeps_request(before, request)
    })
    and every thread: Slot {
      @parked_on(thread)
        == if before.parked_on(thread) is some(request) and @requests.get(request) is not none {
          some(request)
        } else {
          none
        }
    }
}

// Whether each region and request is one that was there before, and is as it was.
spec fn Books.adds_no_region_or_request(self, before: Books) -> Bool {
  @requests.next_serial == before.requests.next_serial
    and @regions.next_serial == before.regions.next_serial
    and (every request: Slot {
      @requests.get(request) is none or @keeps_request(before, request)
    })
    and every region: Slot {
      @regions.get(region) is none or @keeps_settings_of(before, region)
    }
}

// The regions, and their wait queues.

// Whether a slot is still vacant, or else its region has the same id, extent, tile size and helper.
spec fn Books.keeps_settings_of(self, before: Books, region: Slot) -> Bool {
  @regions.id_of(region) == before.regions.id_of(region)
    and @extent_of(region) == before.extent_of(region)
    and @tiling_of(region) == before.tiling_of(region)
    and @helper_of(region) == before.helper_of(region)
}

// The same for every region, though what's in their tables may have changed.
spec fn Books.keeps_region_settings(self, before: Books) -> Bool {
  @regions.next_serial == before.regions.next_serial
    and identical(@layout, before.layout)
    and every region: Slot { @keeps_settings_of(before, region) }
}

// Whether the regions are just as they were, down to their frames and wait queues.
spec fn Books.keeps_regions_and_tables(self, before: Books) -> Bool {
  identical(@regions, before.regions) and identical(@layout, before.layout)
}

// Whether the regions are as they were, apart from one entry in a wait queue.
spec fn Books.keeps_other_entries(self, before: Books, region: Slot, tile: Page) -> Bool {
  @keeps_region_settings(before) and @keeps_frames_by_region(before) and every each: Slot {
    every other: Page {
      if each != region or other != tile {
        @request_for_tile(each, other) == before.request_for_tile(each, other)
      }
    }
  }
}

// Whether the wait queues are as they were, apart from the entries of requests that have gone.
spec fn Books.keeps_live_entries(self, before: Books) -> Bool {
  every region: Slot {
    every tile: Page {
      @request_for_tile(region, tile)
        == if before.request_for_tile(region, tile) is some(request)
            and @requests.get(request) is not none {
              some(request)
            } else {
              none
            }
    }
  }
}

// The frames.

// Whether each region's table has the same frames, which is what a step can easily show.
spec fn Books.keeps_frames_by_region(self, before: Books) -> Bool {
  every region: Slot {
    every page: Page { @frame_in(region, page) == before.frame_in(region, page) }
  }
}

// Whether each page of each address space has the same frame, which is what a caller sees.
spec fn Books.keeps_frames_by_address(self, before: Books) -> Bool {
  every space: Space {
    every page: Page { @frame_at(space, page) == before.frame_at(space, page) }
  }
}

// Whether the frames that are gone are just those of the regions that are gone.
spec fn Books.only_dropped_frames(self, before: Books) -> Bool {
  every space: Space {
    every page: Page {
      @frame_at(space, page)
        == if before.layout.region_at(space, page) is some(region)
            and @regions.id_of(region) == before.regions.id_of(region) {
              before.frame_at(space, page)
            } else {
              none
            }
    }
  }
}

spec fn Books.only_changed_frames(self, before: Books) -> Bool {
  identical(self, Books { ..before, regions: @regions })
    and @keeps_region_settings(before)
    and every region: Slot {
      every tile: Page {
        @request_for_tile(region, tile) == before.request_for_tile(region, tile)
      }
    }
}

// Reading ahead.

spec fn Books.adds_no_reading_ahead(self, before: Books) -> Bool {
  every request: Slot {
    if @stage_of(request) == :ahead { @keeps_request(before, request) }
  }
}

spec fn Books.keeps_reading_ahead(self, before: Books) -> Bool {
  every request: Slot {
    if before.requests.get(request) is some(was) and was.stage == :ahead {
      @keeps_request(before, request)
        or @regions.id_of(was.region) != before.regions.id_of(was.region)
    }
  }
}

// Whether the only change is that requests to read ahead in this region have come or gone.
spec fn Books.only_changed_reading_ahead(self, before: Books, region: Slot) -> Bool {
  @keeps_threads_and_ranks(before)
    and @keeps_parking_and_helpers(before)
    and @keeps_urgencies(before)
    and @keeps_region_settings(before)
    and @keeps_frames_by_region(before)
    and (every other: Slot {
      every tile: Page {
        other == region or @request_for_tile(other, tile) == before.request_for_tile(other, tile)
      }
    })
    and every request: Slot {
      @keeps_request(before, request)
        or (@stage_of(request) is none | some(:ahead)
          and before.stage_of(request) is none | some(:ahead))
    }
}

// A handover.

// Whether a request has gone to this helper under a new id, for it to receive.
spec fn Books.has_resent(self, before: Books, request: Slot, helper: Slot) -> Bool {
  stage: Stage = if before.stage_of(request) == :ahead { :ahead } else { :demanded }
  @tray_of(request) == Tray { helper, stage }
    and @requested_tile(request) == before.requested_tile(request)
    and @requests.id_of(request) is some(id)
    and id.serial >= before.requests.next_serial
}

// The same, except that it has been dropped if it was received and had no waiters.
spec fn Books.has_handed_over(self, before: Books, request: Slot, helper: Slot) -> Bool {
  if before.stage_of(request) == :in_progress and before.first_waiter(request) is none {
    @requests.get(request) is none
  } else {
    @has_resent(before, request, helper)
  }
}

// Whether a region and its requests have gone to this helper, and the rest are as they were.
spec fn Books.only_handed_over(self, before: Books, region: Slot, helper: Slot) -> Bool {
  @keeps_thread_settings(before)
    and @keeps_parking(before)
    and (every thread: Slot { @touched(thread) == before.touched(thread) })
    and @keeps_frames_by_region(before)
    and @keeps_live_entries(before)
    and identical(@layout, before.layout)
    and @regions.next_serial == before.regions.next_serial
    and (every each: Slot {
      @regions.id_of(each) == before.regions.id_of(each)
        and @extent_of(each) == before.extent_of(each)
        and @tiling_of(each) == before.tiling_of(each)
        and @helper_of(each) == if each == region { some(helper) } else { before.helper_of(each) }
    })
    and @requests.next_serial >= before.requests.next_serial
    and @requests.size() - @request_count_in(region)
      == before.requests.size() - before.request_count_in(region)
    and every request: Slot {
      if before.requests.get(request)?.region == region {
        @has_handed_over(before, request, helper)
      } else {
        @keeps_request(before, request)
      }
    }
}

// The events.

// Whether the events from this position on only tell threads whose requests have ended.
spec fn Books.only_tells_ended(self, before: Books, start: Size, events: [Event]) -> Bool {
  every i in start..events.size {
    if told(events[i]) is some(thread) {
      before.parked_on(thread) is some(request) and @requests.get(request) is none
    }
  }
}

spec fn tells_nobody(start: Size, events: [Event]) -> Bool {
  every i in start..events.size { told(events[i]) is none }
}
