// Divides a region into tiles. A tile is named by its first page.

import ./layout { Page }

// A number of pages.
pub type TileSize = Int where 1 <= it <= 4096

// The pages from `start` up to `end`, in tiles that are counted from `start`. The last may be
// short.
pub data Tiling { start: Page, end: Page, size: TileSize }

// The first page of the tile that has this page.
pub fn Tiling.first_page(self, page: Page) -> Page {
  proved require @start <= page < @end
  claim never panics
  claim @tile_of(page) == result and @tile_of(result) == result

  page - (page - @start) % @size
}

pub fn Tiling.page_count(self, tile: Page) -> TileSize {
  proved require tile < @end

  min(@size, @end - tile)
}

// The page after a tile's last.
pub fn Tiling.end_of(self, tile: Page) -> Page {
  proved require @tile_of(tile) == tile
  claim never panics
  claim result == tile + @page_count(tile) and (result == @end or @tile_of(result) == result)

  tile + @page_count(tile)
}

// Counts the tiles that have a page from `start` up to `end`.
pub fn Tiling.count_touched(self, start: Page, end: Page) -> Int {
  proved require @start <= start < end <= @end
  claim never panics
  claim result == @number_of(end - 1) - @number_of(start) + 1

  (end - @first_page(start)).ceil_div(@size)
}

// How many tiles come before the one that has this page.
pub spec fn Tiling.number_of(self, page: Int) -> Int {
  opaque

  (page - @start) / @size
}

// The tile that has a page, if any does. It's opaque to keep division out of the other proofs.
pub spec fn Tiling.tile_of(self, page: Page) -> Page? {
  opaque

  claim (result is not none) == (@start <= page < @end)
  claim if result is some(tile) { @start <= tile <= page < tile + @size }

  if @start <= page < @end { @start + (page - @start) / @size * @size } else { none }
}

// A tile's pages are in that tile, and no other pages are.
pub proof fn tile_has_its_pages(tiling: Tiling, tile: Page) {
  require tiling.tile_of(tile) == tile
  claim every page: Page {
    (tiling.tile_of(page) == tile) == (tile <= page < tile + tiling.page_count(tile))
  }
}
