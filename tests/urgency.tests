import ./scene { Scene }

// Ann has urgency 9 and Bob has 5. The helpers have none of their own.
fn urgent_scene() -> Scene {
  var s = Scene.among_equals()
  s.set_urgency(s.ann, 9)
  s.set_urgency(s.bob, 5)
  s.events.clear()
  s
}

test "a helper borrows from its most urgent waiter, until that one is answered" {
  var s = urgent_scene()
  for_bob = s.ask(s.bob, 101)
  for_ann = s.ask(s.ann, 102)
  expect s.take_events() == [:urgency_changed(s.decoder, 5), :urgency_changed(s.decoder, 9)]

  _ = s.kernel.supply(s.decoder, for_ann, 55, edit s.events)
  expect s.take_events() == [:woke(s.ann, 55), :urgency_changed(s.decoder, 5)]
  _ = s.kernel.refuse(s.decoder, for_bob, edit s.events)
  expect s.take_events() == [:failed(s.bob, :refused), :urgency_changed(s.decoder, 0)]
}

test "urgency passes down a chain, and follows a parked thread's changes" {
  var s = urgent_scene()
  _ = s.serve(s.deputy, 0, 200, 300)
  _ = s.ask(s.decoder, 203)
  _ = s.fault(s.ann, 107)
  expect s.take_events() == [:urgency_changed(s.decoder, 9), :urgency_changed(s.deputy, 9)]

  s.set_urgency(s.deputy, 4)
  expect s.take_events() == []
  s.set_urgency(s.ann, 2)
  expect [s.ann, s.decoder, s.deputy].map(thread => s.kernel.urgency(thread)) == [2, 2, 4]
}

test "an urgent thread that joins a request moves it up the inbox, and wakes first" {
  var s = urgent_scene()
  idler = s.kernel.add_thread(0, 1)
  _ = s.fault(s.bob, 101)
  _ = s.fault(idler, 102)
  _ = s.fault(s.ann, 102)
  request = s.kernel.receive(s.decoder) else panic("no message")
  expect request.page == 102

  s.events.clear()
  _ = s.kernel.supply(s.decoder, request, 55, edit s.events)
  expect s.events == [:woke(s.ann, 55), :woke(idler, 55), :urgency_changed(s.decoder, 5)]
}

test "equals wake in the order that they faulted, and a change of urgency starts the wait again" {
  var s = Scene.among_equals()
  first = s.kernel.add_thread(0, 5)
  second = s.kernel.add_thread(0, 5)
  request = s.ask(second, 107)
  _ = s.fault(first, 107)
  meanwhile = each(u8(4), 5, 6)
  s.set_urgency(second, meanwhile)
  s.set_urgency(second, 5)

  s.events.clear()
  _ = s.kernel.supply(s.decoder, request, 55, edit s.events)
  (early, late) = if meanwhile == 5 { (second, first) } else { (first, second) }
  expect s.events == [:woke(early, 55), :woke(late, 55), :urgency_changed(s.decoder, 0)]
}
