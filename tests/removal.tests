import pagefault { Event }
import ./scene { Scene }

test "removing a region releases its frames, fails its waiters and takes back their urgency" {
  var s = Scene.among_equals()
  s.set_urgency(s.bob, 5)
  done = s.ask(s.ann, 101)
  _ = s.kernel.supply(s.decoder, done, 55, edit s.events)
  _ = s.ask(s.ann, 102)
  _ = s.fault(s.bob, 103)
  s.events.clear()

  s.kernel.remove_region(s.scan, edit s.events)
  expect s.events == [
    :released(0, 101, 55),
    :failed(s.ann, :region_removed),
    :failed(s.bob, :region_removed),
    :urgency_changed(s.decoder, 0),
  ]

  expect s.kernel.receive(s.decoder) is none and s.kernel.request_count() == 0
  expect s.fault(s.ann, 101) fails :unmapped
  expect s.kernel.remove_region(s.scan, edit s.events) fails :unknown_region
}

test "a late answer installs nothing, though the same helper is asked for the same page again" {
  var s = Scene.among_equals()
  late = s.ask(s.ann, 107)
  if each(true, false) {
    _ = s.kernel.replace_region(s.scan, s.decoder, edit s.events)
    expect s.take_events() == [:retry(s.ann)]
  } else {
    s.kernel.remove_region(s.scan, edit s.events)
    expect s.kernel.supply(s.decoder, late, 55, edit s.events) == :outdated
    _ = s.serve(s.decoder, 0, 100, 200)
    expect s.take_events() == [:failed(s.ann, :region_removed)]
  }

  fresh = s.ask(s.ann, 107)
  expect s.kernel.supply(s.decoder, late, 55, edit s.events) == :outdated
  expect s.kernel.refuse(s.decoder, late, edit s.events) == :outdated
  expect s.events == [] and s.kernel.frame_at(0, 107) is none
  expect s.kernel.supply(s.decoder, fresh, 66, edit s.events) == :accepted
  expect s.events == [:woke(s.ann, 66)]
}

test "a replacement starts empty, and can have another helper" {
  var s = Scene.among_equals()
  request = s.ask(s.ann, 107)
  _ = s.kernel.supply(s.decoder, request, 55, edit s.events)
  s.events.clear()
  replacement = s.kernel.replace_region(s.scan, s.bob, edit s.events)
  expect s.events == [:released(0, 107, 55)] and s.kernel.region_at(0, 107) == replacement
  expect s.fault(s.ann, 107) == :asked(s.bob)
  expect s.kernel.replace_region(s.scan, s.bob, edit s.events) fails :unknown_region
}

type Loss = removed | replaced | helper_removed

test "one request's waiters are told most urgent first, however their region goes" {
  var s = Scene.among_equals()
  late = s.kernel.add_thread(0, 0)
  s.set_urgency(s.bob, 5)
  s.set_urgency(s.decoder, 5)
  for thread in [s.ann, s.bob, late] { _ = s.fault(thread, 107) }
  s.events.clear()

  order = [s.bob, s.ann, late]
  match each(Loss.all) {
    :removed => {
      s.kernel.remove_region(s.scan, edit s.events)
      expect s.events == order.map(thread => Event.failed(thread, :region_removed))
    }
    :replaced => {
      _ = s.kernel.replace_region(s.scan, s.deputy, edit s.events)
      expect s.events == order.map(thread => Event.retry(thread))
    }
    :helper_removed => {
      s.kernel.remove_thread(s.decoder, edit s.events)
      expect s.events == order.map(thread => Event.failed(thread, :helper_removed))
    }
  }
}

test "a wakeup that the caller hasn't read yet is kept by later calls" {
  var s = Scene.among_equals()
  request = s.ask(s.ann, 107)
  _ = s.kernel.supply(s.decoder, request, 55, edit s.events)
  s.kernel.remove_region(s.scan, edit s.events)
  s.set_urgency(s.bob, 3)
  expect s.events == [:woke(s.ann, 55), :released(0, 107, 55), :urgency_changed(s.bob, 3)]
}
