test "tiles follow each other from the start, and the last may be short" {
  start = each(0, 7, (1 << 56) - 10)
  tiling = Tiling { start, end: start + 10, size: each(1, 3, 5, 10, 4096) }
  for tile in List.filled_by(10, i => start + i).chunks(tiling.size) {
    expect tiling.page_count(tile[0]) == tile.size
    expect tile.all(page => tiling.first_page(page) == tile[0])
  }
}
