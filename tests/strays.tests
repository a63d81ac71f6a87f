// Requests that this dispatcher never gave out, though their ids match ones that it has.

import ./scene { Scene }

test "an answer to another dispatcher's request installs nothing" {
  var s = Scene.among_equals(), other = Scene.among_equals()
  stray = other.ask(other.ann, 107)
  own = s.ask(s.ann, 155)

  expect s.kernel.supply(s.decoder, stray, 55, edit s.events) == :outdated
  expect s.kernel.refuse(s.decoder, stray, edit s.events) == :outdated
  expect s.events == [] and s.kernel.frame_at(0, 155) is none
  expect s.kernel.is_outstanding(own) and not s.kernel.is_outstanding(stray)
}

test "after a rollback to a copy, an old answer is outdated until its match is received" {
  var s = Scene.among_equals()
  _ = s.serve(s.deputy, 0, 200, 300)
  saved = copy s.kernel
  stray = s.ask(s.ann, 107)
  s.kernel = saved

  // The request that now has its id may even be for the same page, but it hasn't been received.
  (page, helper) = each((107, s.decoder), (155, s.decoder), (203, s.deputy))
  _ = s.fault(s.bob, page)
  expect s.kernel.supply(helper, stray, 55, edit s.events) == :outdated
  expect s.events == [] and s.kernel.receive(helper)?.page == page
}
