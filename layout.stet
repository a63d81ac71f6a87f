// Says which region has each page of each address space.

import sorted { SortedMap }
import ./pool { Slot }

// The caller's number for an address space.
pub type Space = u32

// A virtual page's number, which is an address divided by the caller's page size.
pub type Page = Size

// The pages from `start` up to, but not including, `end`.
pub data Extent { space: Space, start: Page, end: Page }

pub fn Extent.has(self, space: Space, page: Page) -> Bool {
  space == @space and @start <= page < @end
}

type Placed { start: Page, region: Slot }

// Extents never overlap, and are keyed by where they end. So the only one that can hold a page is
// the first that ends after it.
pub type Layout { extents: SortedMap<(Space, Page), Placed> }
  claim @extents.is_valid()
  claim @has_no_overlaps()

pub fn Layout.new() -> Layout {
  claim every extent: Extent { result.region_of(extent) is none }

  Layout { extents: SortedMap.new() }
}

pub fn Layout.region_at(self, space: Space, page: Page) -> Slot? {
  claim never panics
  claim terminates
  claim every extent: Extent {
    if @region_of(extent) is some(region) and extent.has(space, page) { result == region }
  }

  claim if result is some(region) {
    any extent: Extent { @region_of(extent) == region and extent.has(space, page) }
  }

  placed = try @first_ending_after(space, page)
  if placed.start <= page { placed.region } else { none }
}

// Returns the lowest region that shares a page with the extent.
pub fn Layout.overlapping(self, extent: Extent) -> Slot? {
  claim never panics
  claim terminates
  claim if result is none { @has_room_for(extent) }
  claim if result is some(region) {
    any other: Extent { @region_of(other) == region and other.overlaps(extent) }
  }

  placed = try @first_ending_after(extent.space, extent.start)
  if placed.start < extent.end { placed.region } else { none }
}

pub fn Layout.add(edit self, extent: Extent, region: Slot) {
  proved require extent.start < extent.end and @has_room_for(extent)
  claim every other: Extent {
    @region_of(other) == if other == extent { some(region) } else { (old self).region_of(other) }
  }

  claim terminates

  _ = @extents.put((extent.space, extent.end), Placed { start: extent.start, region })
}

pub fn Layout.remove(edit self, extent: Extent) {
  proved require @region_of(extent) is not none
  claim every other: Extent {
    @region_of(other) == if other == extent { none } else { (old self).region_of(other) }
  }

  claim @has_room_for(extent)
  claim never panics
  claim terminates

  _ = @extents.remove((extent.space, extent.end))
}

fn Layout.first_ending_after(self, space: Space, page: Page) -> Placed? {
  claim every extent: Extent {
    if @region_of(extent) is not none and extent.space == space and page < extent.end {
      result is some(placed)
        and placed.start <= extent.start
        and (extent.start > page or placed.region == @region_of(extent))
    }
  }

  claim if result is some(placed) {
    any extent: Extent {
      @region_of(extent) == placed.region
        and extent.space == space
        and extent.start == placed.start
        and page < extent.end
    }
  }

  var later = @extents.iter().greater_than((space, page))
  entry = try later.next()
  spec found = Extent { space: entry.key.0, start: entry.value.start, end: entry.key.1 }
  prove @region_of(found) == entry.value.region
  if entry.key.0 == space { entry.value } else { none }
}

// The region that has exactly this extent.
pub spec fn Layout.region_of(self, extent: Extent) -> Slot? {
  placed = try @extents.get((extent.space, extent.end))
  if placed.start == extent.start { placed.region } else { none }
}

pub spec fn Extent.overlaps(self, other: Extent) -> Bool {
  @space == other.space and @start < other.end and other.start < @end
}

pub spec fn Layout.has_room_for(self, extent: Extent) -> Bool {
  every other: Extent {
    if @region_of(other) is not none { not other.overlaps(extent) }
  }
}

// No extent is empty, and no two share a page.
spec fn Layout.has_no_overlaps(self) -> Bool {
  every a: Extent {
    if @region_of(a) is not none {
      a.start < a.end and every b: Extent {
        if @region_of(b) is not none and a.overlaps(b) { a == b }
      }
    }
  }
}
