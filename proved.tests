// Runs that did nothing would meet the claims too, so these show that the steps are really taken.

test "a run records what was posted and delivered of one kind" {
  var events = EventLoop<Int>.new(), tokens = List<Token>()
  held: List<Step> = [:mask(Mask.of([0])), :post(0, 10), :post(1, 20), :post(0, 30), :next, :next]
  history = follow_kind(edit events, edit tokens, 0, held + [Step.restore(0), :next])
  expect history == KindHistory { posted: [10, 30], delivered: [10], handed_back: [] }
  for _token in take tokens { panic("the section has ended") }
}

test "a run records what each way hands back" {
  (when_full, kept, handed_back) =
    each((WhenFull.refuse, 10, 30), (WhenFull.push_out, 20, 10), (WhenFull.merge, 10, 20))
  var events = EventLoop<Int>.new(), tokens = List<Token>()
  filled: List<Step> = [:set_limit(0, 2, when_full), :post(0, 10), :post(0, 20), :post(0, 30)]
  history =
    follow_kind(edit events, edit tokens, 0, filled + [Step.remove_limit(0), :post(0, 40), :next])
  expect history
    == KindHistory { posted: [10, 20, 30, 40], delivered: [kept], handed_back: [handed_back] }
  for _token in take tokens { panic("no section was begun") }
}

test "a run records the counts that leave the loop, and the posts that were refused" {
  var events = EventLoop<Int>.new(), tokens = List<Token>()
  merging: List<Step> = [:set_limit(0, 1, :merge), :post(0, 10), :post(0, 20)]
  pushing: List<Step> = [:set_limit(0, 1, :push_out), :post(0, 30)]
  refusing: List<Step> = [:set_limit(0, 1, :refuse), :post(0, 40), :post(1, 50), :next, :next]
  history = follow_counts(edit events, edit tokens, 0, merging + pushing + refusing)
  expect history.refused == 1
  expect history.left.map(event => (event.payload, event.count)) == [(20, 2), (30, 1)]
  for _token in take tokens { panic("no section was begun") }
}

test "a wait counts the deliveries before its kind's, and ends if the kind is masked" {
  (middle, misses) = each((Step.post(1, 40), 2), (Step.mask(Mask.of([0])), 1))
  var events = EventLoop<Int>.new(), tokens = List<Token>()
  for kind in [1, 63, 0] { expect events.post(kind, 10) == :added }
  steps: List<Step> = [:next, middle, :next, :next, :next]
  expect wait_for_kind(edit events, edit tokens, 0, steps) == misses
  for token in take tokens { discard(token) }
}

test "a section's run delivers the other kinds, and restores once the inner section has ended" {
  (ending, is_restored) = each((Step.restore(0), true), (Step.abandon(0), true), (Step.next, false))
  var events = EventLoop<Int>.new(), others = List<Token>()
  steps: List<Step> = [:post(0, 10), :post(1, 20), :next, :mask(Mask.all()), ending]
  history = run_section(edit events, edit others, Mask.of([0]), steps)
  expect history == SectionHistory { delivered: [Event { kind: 1, payload: 20 }], is_restored }
  for token in take others {
    :abandoned = events.abandon(token) else panic("the token is ours")
  }
}

test "a section's run unmasks an abandoned section's kinds, and not its own" {
  var events = EventLoop<Int>.new(), others = List<Token>()
  held: List<Step> = [:mask(Mask.all()), :post(0, 10), :post(1, 20), :abandon(0)]
  steps = held + [Step.unmask(Mask.all()), :next, :next]
  history = run_section(edit events, edit others, Mask.of([0]), steps)
  expect history.delivered == [Event { kind: 1, payload: 20 }] and history.is_restored
  for _token in take others { panic("the inner section has ended") }
}

test "a token that another loop refused after each step is abandoned on its own" {
  var events = EventLoop<Int>.new(), elsewhere = EventLoop<Int>.new(), others = List<Token>()
  steps: List<Step> = [:post(0, 10), :mask(Mask.of([1])), :discard(0)]
  expect abandon_section(edit events, edit elsewhere, edit others, Mask.of([0]), steps)
  expect events.current_mask() == Mask.of([0, 1]) and events.pending(0) == 1
  for _token in take others { panic("the inner token was discarded") }
}

test "a run uses up the loop's own tokens, and keeps another loop's" {
  var events = EventLoop<Int>.new(), elsewhere = EventLoop<Int>.new(), tokens = List<Token>()
  tokens.push(elsewhere.mask(Mask.empty()))
  steps: List<Step> = [:mask(Mask.of([0])), :abandon(1), :abandon(0), :restore(0)]
  follow_tokens(edit events, edit tokens, steps)
  expect tokens.size == 1 and events.current_mask() == Mask.of([0])
  for token in take tokens {
    :restored = elsewhere.restore(token) else panic("it's the other loop's only token")
  }
}
