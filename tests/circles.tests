import pagefault { Wait }
import ./scene { Scene }

test "a helper can fault in its turn, and the chain unwinds from its far end" {
  var s = Scene.new()
  outer = s.ask(s.ann, 107)
  inner = s.ask(s.decoder, 203)
  expect s.kernel.chain(s.ann) == [
    Wait { thread: s.ann, region: s.scan, page: 107, helper: s.decoder },
    Wait { thread: s.decoder, region: s.file, page: 203, helper: s.disk },
  ]

  expect s.kernel.supply(s.decoder, outer, 55, edit s.events) fails :thread_is_parked
  _ = s.kernel.supply(s.disk, inner, 44, edit s.events)
  expect s.kernel.chain(s.ann).size == 1
  _ = s.kernel.supply(s.decoder, outer, 55, edit s.events)
  expect s.events == [:woke(s.decoder, 44), :woke(s.ann, 55)] and s.kernel.chain(s.ann) == []
}

test "a helper that faults on its own region is a circle of one" {
  var s = Scene.new()
  circle: List<Wait> = [Wait { thread: s.decoder, region: s.scan, page: 107, helper: s.decoder }]
  expect s.fault(s.decoder, 107) fails :circle(circle)
  expect s.kernel.request_count() == 0
}

test "a helper can touch a page of its own region that's present" {
  var s = Scene.new()
  request = s.ask(s.ann, 107)
  _ = s.kernel.supply(s.decoder, request, 55, edit s.events)
  expect s.fault(s.decoder, 107) == :present(55)
}

test "a circle is named, whether the fault would open a request or join one" {
  var s = Scene.new()
  _ = s.ask(s.ann, 107)
  inner = s.ask(s.decoder, 203)
  page = each(107, 108)
  circle: List<Wait> = [
    Wait { thread: s.disk, region: s.scan, page, helper: s.decoder },
    Wait { thread: s.decoder, region: s.file, page: 203, helper: s.disk },
  ]

  expect s.fault(s.disk, page) fails :circle(circle)
  expect s.kernel.request_count() == 2

  // The helper whose fault failed is still running, so it can release the others.
  expect s.kernel.refuse(s.disk, inner, edit s.events) == :accepted
  expect s.fault(s.disk, 109) == :asked(s.decoder)
}

test "a circle is found before its requests have been received" {
  var s = Scene.new()
  _ = s.fault(s.decoder, 203)
  _ = s.fault(s.disk, 107) catch e {
    expect "{e}"
      == "helpers would wait in a circle: #3 needs page 107 from #2, #2 needs page 203 from #3"
    return
  }

  expect false
}
