// Says which region has each page of each address space.

import sorted { SortedMap }
import ./pool { Slot }

// The caller's number for an address space.
pub type Space = u32

// A virtual page's number, which is an address divided by the caller's page size.
pub type Page = Size

// The pages from `start` up to, but not including, `end`.
pub data Extent { space: Space, start: Page, end: Page }

pub fn Extent.has(self, space: Space, page: Page) -> Bool {
  space == @space and @start <= page < @end
}

type Placed { start: Page, region: Slot }

// Extents never overlap, and are keyed by where they end. So the only one that can hold a page is
// the first that ends after it.
pub type Layout { extents: SortedMap<(Space, Page), Placed> }

pub fn Layout.new() -> Layout { Layout { extents: SortedMap.new() } }

pub fn Layout.region_at(self, space: Space, page: Page) -> Slot? {
  placed = try @first_ending_after(space, page)
  if placed.start <= page { placed.region } else { none }
}

// Returns the lowest region that shares a page with the extent.
pub fn Layout.overlapping(self, extent: Extent) -> Slot? {
  placed = try @first_ending_after(extent.space, extent.start)
  if placed.start < extent.end { placed.region } else { none }
}

// The extent mustn't be empty or overlap another.
pub fn Layout.add(edit self, extent: Extent, region: Slot) {
  _ = @extents.put((extent.space, extent.end), Placed { start: extent.start, region })
}

pub fn Layout.remove(edit self, extent: Extent) { _ = @extents.remove((extent.space, extent.end)) }

fn Layout.first_ending_after(self, space: Space, page: Page) -> Placed? {
  var later = @extents.iter().greater_than((space, page))
  entry = try later.next()
  if entry.key.0 == space { entry.value } else { none }
}
