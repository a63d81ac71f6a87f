// A kernel's fault dispatcher. It parks threads on missing pages, and asks ordinary threads, called
// helpers, to supply them.
//
// It only keeps the books. The caller runs the threads, owns the memory, and makes one call at a
// time. A call that fails changes nothing.

pub module

import ./layout { Layout }
import ./pool { Id, Pool, Slot }

pub type Space = layout.Space
pub type Page = layout.Page
pub type Extent = layout.Extent

// An id is never reused, but it only has a meaning for the dispatcher that gave it out.
pub type ThreadId = Id<Thread>
pub type RegionId = Id<Region>

pub type Thread { space: Space }
pub type Region { extent: Extent, helper: Slot }

pub type Dispatcher { threads: Pool<Thread>, regions: Pool<Region>, layout: Layout }

// A call that the caller, or the thread that it acts for, shouldn't have made.
pub type Misuse = unknown_thread | empty_region | overlaps(RegionId)

Misuse is Shown {
  fn text(self) -> Text {
    match self {
      :unknown_thread => "there's no such thread"
      :empty_region => "a region needs at least one page"
      :overlaps(region) => "the pages overlap region {region}"
    }
  }
}

pub fn Dispatcher.new() -> Dispatcher {
  Dispatcher { threads: Pool.new(), regions: Pool.new(), layout: Layout.new() }
}

// Adds a running thread. Any thread can be a helper, for its own address space or another.
pub fn Dispatcher.add_thread(edit self, space: Space) -> ThreadId { @threads.add(Thread { space }) }

// Adds a region whose pages are all missing, and are to be supplied by `helper`.
pub fn Dispatcher.add_region(edit self, extent: Extent, helper: ThreadId) -> RegionId fails Misuse {
  helper_slot = @slot_of(helper)
  if extent.end <= extent.start { fail Misuse.empty_region }
  if @layout.overlapping(extent) is some(other) { fail Misuse.overlaps(@regions.id_at(other)) }

  region = @regions.add(Region { extent, helper: helper_slot })
  @layout.add(extent, region.slot)
  region
}

pub fn Dispatcher.region_at(self, space: Space, page: Page) -> RegionId? {
  @regions.id_at(try @layout.region_at(space, page))
}

fn Dispatcher.slot_of(self, thread: ThreadId) -> Slot {
  if not @threads.has(thread) { fail Misuse.unknown_thread }
  thread.slot
}
