import pagefault { Wait }
import ./scene { Scene }

test "a helper can fault in its turn, and the chain unwinds from its far end" {
  var s = Scene.among_equals()
  file = s.serve(s.deputy, 0, 200, 300)
  outer = s.ask(s.ann, 107)
  inner = s.ask(s.decoder, 203)
  expect s.kernel.chain(s.ann) == [
    Wait { thread: s.ann, region: s.scan, page: 107, helper: s.decoder },
    Wait { thread: s.decoder, region: file, page: 203, helper: s.deputy },
  ]

  expect s.kernel.supply(s.decoder, outer, 55, edit s.events) fails :thread_is_parked
  _ = s.kernel.supply(s.deputy, inner, 44, edit s.events)
  expect s.kernel.chain(s.ann).size == 1
  _ = s.kernel.supply(s.decoder, outer, 55, edit s.events)
  expect s.events == [:woke(s.decoder, 44), :woke(s.ann, 55)] and s.kernel.chain(s.ann) == []
}

test "a helper that faults on its own region is a circle of one" {
  var s = Scene.among_equals()
  circle: List<Wait> = [Wait { thread: s.decoder, region: s.scan, page: 107, helper: s.decoder }]
  expect s.fault(s.decoder, 107) fails :circle(circle)
  expect s.kernel.request_count() == 0
}

test "a helper can touch a page of its own region that's present" {
  var s = Scene.among_equals()
  request = s.ask(s.ann, 107)
  _ = s.kernel.supply(s.decoder, request, 55, edit s.events)
  expect s.fault(s.decoder, 107) == :present(55)
}

test "a circle is named, whether the fault would open a request or join one" {
  var s = Scene.among_equals()
  file = s.serve(s.deputy, 0, 200, 300)
  _ = s.ask(s.ann, 107)
  inner = s.ask(s.decoder, 203)
  page = each(107, 108)
  circle: List<Wait> = [
    Wait { thread: s.deputy, region: s.scan, page, helper: s.decoder },
    Wait { thread: s.decoder, region: file, page: 203, helper: s.deputy },
  ]

  expect s.fault(s.deputy, page) fails :circle(circle)
  expect s.kernel.request_count() == 2

  // The helper whose fault failed is still running, so it can release the others.
  expect s.kernel.refuse(s.deputy, inner, edit s.events) == :accepted
  expect s.fault(s.deputy, 109) == :asked(s.decoder)
}

test "a circle is found before its requests have been received" {
  var s = Scene.among_equals()
  _ = s.serve(s.deputy, 0, 200, 300)
  _ = s.fault(s.decoder, 203)
  _ = s.fault(s.deputy, 107) catch e {
    expect "{e}"
      == "helpers would wait in a circle: #3 needs page 107 from #2, #2 needs page 203 from #3"
    return
  }

  expect false
}
