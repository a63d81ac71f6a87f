test "a page keeps its entry until that's removed" {
  var frames = PageTable<u64>.new()
  expect frames.add(7, 40)
  expect not frames.add(7, 50) and frames.get(7) == 40
  expect frames.remove(7) == 40
  expect frames.remove(7) is none and frames.get(7) is none
}

test "pages are listed lowest first, however they were added" (pages: List<Page>) {
  var frames = PageTable<u64>.new()
  for page in pages { _ = frames.add(page, 40) }
  expect frames.pages() == Set.of(pages).keys().sorted()
}
