import pagefault { Dispatcher, Extent }

test "a region has exactly its own pages, in its own address space" {
  var kernel = Dispatcher.new()
  helper = kernel.add_thread(0, 0)
  scan = kernel.add_region(Extent { space: 1, start: 10, end: 20 }, helper)
  expect kernel.region_at(1, 10) == scan and kernel.region_at(1, 19) == scan
  expect kernel.region_at(1, 9) is none and kernel.region_at(1, 20) is none
  expect kernel.region_at(0, 15) is none and kernel.region_at(2, 15) is none
}

test "regions may touch, but not overlap" {
  var kernel = Dispatcher.new()
  helper = kernel.add_thread(0, 0)
  scan = kernel.add_region(Extent { space: 1, start: 3, end: 6 }, helper)
  extent = Extent { space: 1, start: each(0..9), end: each(0..9) }
  if extent.end <= extent.start {
    expect kernel.add_region(extent, helper) fails :empty_region
  } else if extent.end <= 3 or extent.start >= 6 {
    added = kernel.add_region(extent, helper)
    expect kernel.region_at(1, extent.start) == added
  } else {
    expect kernel.add_region(extent, helper) fails :overlaps(scan)
  }
}

test "one region can cover a whole 64-bit address space of 4 KB pages" {
  var kernel = Dispatcher.new()
  helper = kernel.add_thread(0, 0)
  scan = kernel.add_region(Extent { space: 0xffff_ffff, start: 0, end: 1 << 52 }, helper)
  expect kernel.region_at(0xffff_ffff, (1 << 52) - 1) == scan
}
