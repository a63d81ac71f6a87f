test "a page keeps its entry until that's removed" {
  var frames = PageTable<u64>.new()
  expect frames.add(7, 40)
  expect not frames.add(7, 50) and frames.get(7) == 40
  expect frames.remove(7) == 40
  expect frames.remove(7) is none and frames.get(7) is none
}

test "pages are listed lowest first, however they were added" (pages: List<Page>) {
  var frames = PageTable<u64>.new()
  for page in pages { _ = frames.add(page, 40) }
  expect frames.pages() == Set.of(pages).keys().sorted()
}

test "only an empty table gives up its room or takes another's" {
  var room = SpareRoom<u64>.new(), used = PageTable<u64>.new(), full = PageTable<u64>.new()
  _ = used.add(7, 40)
  _ = used.remove(7)
  _ = full.add(8, 50)
  room.take_from(edit used, max_spares: 2)
  room.take_from(edit full, max_spares: 2)
  room.give_to(edit full)
  expect full.get(8) == 50 and used.peak_size == 0 and room.spares.size == 1

  room.give_to(edit used)
  expect used.get(7) is none and used.peak_size == 1 and room.spares.is_empty()
}
