// Runs that did nothing would meet the claims too, so these show that the steps are really taken.

test "a run records what was posted and delivered of one kind" {
  var events = EventLoop<Int>.new(), tokens = List<Token>()
  held: List<Step> = [:mask(Mask.of([0])), :post(0, 10), :post(1, 20), :post(0, 30), :next, :next]
  history = follow_kind(edit events, edit tokens, 0, held + [Step.restore(0), :next])
  expect history == KindHistory { posted: [10, 30], delivered: [10] }
  for _token in take tokens { panic("the section has ended") }
}

test "a section's run delivers the other kinds, and restores once the inner section has ended" {
  (ending, is_restored) = each((Step.restore(0), true), (Step.abandon(0), true), (Step.next, false))
  var events = EventLoop<Int>.new(), others = List<Token>()
  steps: List<Step> = [:post(0, 10), :post(1, 20), :next, :mask(Mask.all()), ending]
  history = run_section(edit events, edit others, Mask.of([0]), steps)
  expect history == SectionHistory { delivered: [Event { kind: 1, payload: 20 }], is_restored }
  for token in take others {
    :abandoned = events.abandon(token) else panic("the token is ours")
  }
}
