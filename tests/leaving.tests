import ./scene { Scene }

test "an interrupted thread takes back its urgency, and the others keep waiting" {
  var s = Scene.among_equals()
  s.set_urgency(s.ann, 9)
  request = s.ask(s.ann, 107)
  _ = s.fault(s.bob, 107)
  s.events.clear()

  s.kernel.interrupt(s.ann, edit s.events)
  s.kernel.interrupt(s.ann, edit s.events)
  expect s.take_events() == [:failed(s.ann, :interrupted), :urgency_changed(s.decoder, 0)]
  _ = s.kernel.supply(s.decoder, request, 55, edit s.events)
  expect s.events == [:woke(s.bob, 55)]
}

test "a request that nobody wants is withdrawn from the inbox" {
  var s = Scene.among_equals()
  _ = s.fault(s.ann, 107)
  s.kernel.interrupt(s.ann, edit s.events)
  expect s.kernel.receive(s.decoder) is none
  expect s.fault(s.bob, 107) == :asked(s.decoder)
}

test "a request that's in progress outlives its waiters" {
  var s = Scene.among_equals()
  request = s.ask(s.ann, 107)
  s.kernel.remove_thread(s.ann, edit s.events)
  newcomer = s.kernel.add_thread(0, 0)
  expect s.fault(s.ann, 107) fails :unknown_thread
  expect s.fault(s.bob, 107) == :joined(s.decoder)
  _ = s.kernel.supply(s.decoder, request, 55, edit s.events)
  expect s.events == [:woke(s.bob, 55)] and s.kernel.chain(newcomer) == []
}

test "removing a helper from the middle of a chain frees both sides" {
  var s = Scene.among_equals()
  _ = s.serve(s.deputy, 0, 200, 300)
  s.set_urgency(s.ann, 9)
  outer = s.ask(s.ann, 107)
  inner = s.ask(s.decoder, 203)
  s.events.clear()

  s.kernel.remove_thread(s.decoder, edit s.events)
  expect s.take_events() == [:urgency_changed(s.deputy, 0), :failed(s.ann, :helper_removed)]
  expect s.kernel.region_at(0, 107) is none
  expect s.kernel.supply(s.decoder, outer, 55, edit s.events) == :outdated
  expect s.kernel.supply(s.deputy, inner, 44, edit s.events) == :accepted and s.events == []
}

test "a region and its pages outlive the threads of their address space" {
  var s = Scene.new()
  request = s.ask(s.ann, 3)
  expect s.kernel.supply(s.decoder, request, 40, edit s.events) == :accepted
  for thread in [s.ann, s.bob] { s.kernel.remove_thread(thread, edit s.events) }
  newcomer = s.kernel.add_thread(1, 0)
  expect s.fault(newcomer, 3) == :present(40)
}
