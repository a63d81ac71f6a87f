import pagefault { Extent }
import ./scene { Scene }

test "threads that fault on one page share a request, and wake together" {
  var s = Scene.among_equals()
  expect s.fault(s.ann, 107) == :asked(s.decoder)
  expect s.fault(s.bob, 107) == :joined(s.decoder)
  request = s.kernel.receive(s.decoder) else panic("no message")
  expect request.region == s.scan and request.page == 107 and request.offset == 7
  expect s.kernel.receive(s.decoder) is none and s.kernel.request_count() == 1

  expect s.kernel.supply(s.decoder, request, 55, edit s.events) == :accepted
  expect s.events == [:woke(s.ann, 55), :woke(s.bob, 55)]
  expect s.fault(s.ann, 107) == :present(55) and s.kernel.request_count() == 0
}

test "a fault joins a request that the helper is already working on" {
  var s = Scene.among_equals()
  _ = s.ask(s.ann, 107)
  expect s.fault(s.bob, 107) == :joined(s.decoder)
  expect s.kernel.receive(s.decoder) is none
}

test "the same page number in another address space is another page" {
  var s = Scene.among_equals()
  stranger = s.kernel.add_thread(1, 0)
  expect s.fault(stranger, 107) fails :unmapped
  _ = s.serve(s.decoder, 1, 100, 200)
  _ = s.ask(s.ann, 107)
  expect s.fault(stranger, 107) == :asked(s.decoder)
}

test "a refusal fails every waiter, and the next fault asks again" {
  var s = Scene.among_equals()
  request = s.ask(s.ann, 107)
  _ = s.fault(s.bob, 107)
  expect s.kernel.refuse(s.decoder, request, edit s.events) == :accepted
  expect s.events == [:failed(s.ann, :refused), :failed(s.bob, :refused)]
  expect s.fault(s.ann, 107) == :asked(s.decoder)
}

test "a second answer is outdated, even once the page has been asked for again" {
  var s = Scene.among_equals()
  first = s.ask(s.ann, 107)
  _ = s.kernel.supply(s.decoder, first, 55, edit s.events)
  _ = s.take_events()
  expect s.kernel.supply(s.decoder, first, 66, edit s.events) == :outdated
  expect s.kernel.evict(0, 107) == 55

  second = s.ask(s.ann, 107)
  expect s.kernel.supply(s.decoder, first, 66, edit s.events) == :outdated
  expect s.kernel.refuse(s.decoder, first, edit s.events) == :outdated
  expect s.events == [] and s.kernel.frame_at(0, 107) is none and s.kernel.is_outstanding(second)
}

test "an answer that's repeated is outdated, and leaves its frame in the page" {
  var s = Scene.among_equals()
  request = s.ask(s.ann, 107)
  expect s.kernel.supply(s.decoder, request, 55, edit s.events) == :accepted
  expect s.kernel.supply(s.decoder, request, 55, edit s.events) == :outdated
  expect s.kernel.frame_at(0, 107) == 55 and s.events == [:woke(s.ann, 55)]
}

test "evicting a page that's only requested leaves its request alone" {
  var s = Scene.among_equals()
  _ = s.ask(s.ann, 107)
  expect s.kernel.evict(0, each(107, 108, 5)) is none
  expect s.fault(s.bob, 107) == :joined(s.decoder)
}

test "only the region's helper can answer" {
  var s = Scene.among_equals()
  request = s.ask(s.ann, 107)
  expect s.kernel.supply(s.bob, request, 55, edit s.events) fails :not_the_helper
  expect s.kernel.refuse(s.bob, request, edit s.events) fails :not_the_helper
  expect s.events == [] and s.kernel.is_outstanding(request)
}

test "a parked thread can't act" {
  var s = Scene.among_equals()
  _ = s.ask(s.ann, 107)
  expect s.fault(s.ann, 108) fails :thread_is_parked
  expect s.kernel.receive(s.ann) fails :thread_is_parked
}

test "every bit of a frame and of an offset is kept" {
  var s = Scene.among_equals()
  reader = s.kernel.add_thread(7, 0)
  vast = s.serve(s.decoder, 7, 3, 1 << 56)
  page = (1 << 56) - 1
  frame = u64.max_value()
  request = s.ask(reader, page)
  expect request.page == page and request.offset == page - 3

  _ = s.kernel.supply(s.decoder, request, frame, edit s.events)
  expect s.fault(reader, page) == :present(frame)
  s.kernel.remove_region(vast, edit s.events)
  expect s.events == [:woke(reader, frame), :released(7, page, frame)]
}
