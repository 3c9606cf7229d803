// Runs generated steps on two loops, each beside a plain model that was written from the spec.

import eventmask {
  Event, EventLoop, Kind, Limit, LimitRefusal, Mask, PostOutcome, Token, WhenFull, discard,
}

// With only four kinds, steps often name the same one.
table Source | kind: Kind {
  lowest     | 0
  second     | 1
  middle     | 32
  highest    | 63
}

// Small limits often fill up, and are often refused.
type SmallSize = Int where -1 <= it <= 3

// A u8 picks one of the loop's open sections. The last two hand its token to the other loop.
type Step =
  | post(Source)
  | set_limit(Source, SmallSize, WhenFull)
  | remove_limit(Source)
  | next
  | mask(List<Source>)
  | unmask(List<Source>)
  | restore_innermost
  | restore(u8)
  | abandon(u8)
  | discard(u8)
  | restore_foreign
  | restore_on_other(u8)
  | abandon_on_other(u8)

type Side = left | right

type Model {
  masked: Set<Kind> = Set(),
  earlier: List<Set<Kind>> = [],  // This has the mask from before each open section.
  asked: List<List<Kind>> = [],   // This has the kinds that each open section asked for.
  pending: List<Event<Int>> = [],
  limits: Map<Kind, Limit> = Map(),
}

fn Model.count(self, kind: Kind) -> Int { @pending.count(event => event.kind == kind) }

fn Model.set_limit(edit self, kind: Kind, size: Int, when_full: WhenFull) -> LimitRefusal? {
  if size <= 0 { return :under_one }
  if @count(kind) > size { return :under_pending }
  @limits[kind] = Limit { size, when_full }
  none
}

fn Model.post(edit self, kind: Kind, payload: Int) -> PostOutcome<Int> {
  if @limits.get(kind)?.size != @count(kind) {
    @pending.push(Event { kind, payload })
    return :added
  }

  match @limits[kind].when_full {
    :refuse => :refused(payload)
    :push_out => {
      oldest = @pending.find_where(event => event.kind == kind) else panic("the kind is full")
      @pending.push(Event { kind, payload })
      behind = @pending[oldest + 1..].find_where(event => event.kind == kind)
        else panic("the new event remains")
      moving_up = @pending.remove(oldest + 1 + behind)
      :pushed_out(replace(edit @pending[oldest], moving_up))
    }
    :merge => {
      newest = @pending.find_last_where(event => event.kind == kind) else panic("the kind is full")
      before = @pending[newest]
      @pending[newest] = Event { kind, payload, count: before.count + 1 }
      :merged(before.payload)
    }
  }
}

fn Model.next(edit self) -> Event<Int>? {
  @pending.remove(try @pending.find_where(event => not @masked.has(event.kind)))
}

fn Model.unmask(edit self, kinds: [Kind]) -> List<Kind> {
  var unmasked = List<Kind>()
  for kind in kinds.sorted() {
    if @masked.has(kind) and not @asked.any(asked => asked.has(kind)) {
      _ = @masked.swap_remove(kind)
      unmasked.push(kind)
    }
  }

  unmasked
}

fn try_limit(
  edit events: EventLoop<Int>,
  kind: Kind,
  size: Int,
  when_full: WhenFull,
) -> LimitRefusal? {
  events.set_limit(kind, size, when_full) catch why { return why }
  none
}

// The package's loop and the tokens of its open sections, outermost first, beside the model. A
// section has no token if that was discarded.
unique type Pair { events: EventLoop<Int>, tokens: List<Token?>, model: Model }

fn Pair.new() -> Pair {
  Pair { events: EventLoop.new(), tokens: [], model: Model {} }
}

fn Pair.put_back(edit self, at: Int, take token: Token) {
  @forget(at)
  @tokens.insert(at, token)
}

fn Pair.forget(edit self, at: Int) {
  if @tokens.remove(at) is some(_token) { panic("the token was taken out") }
}

fn Pair.restore(edit self, at: Int) {
  is_innermost = at == @tokens.size - 1
  token = @tokens[at].take() else return
  match @events.restore(token) {
    :restored => {
      if not is_innermost { panic("an outer token was restored") }
      @model.masked = @model.earlier.remove(at)
      _ = @model.asked.remove(at)
      @forget(at)
    }
    :refused(returned, why) => {
      if is_innermost or why != :not_innermost { panic("a token was wrongly refused: {why}") }
      @put_back(at, returned)
    }
  }
}

fn Pair.take_step(edit self, step: Step, payload: Int, edit other: EventLoop<Int>) {
  open = @tokens.size
  match step {
    :post(source) => {
      expect @events.post(source.kind, payload) == @model.post(source.kind, payload)
    }
    :set_limit(source, size, when_full) => {
      expected = @model.set_limit(source.kind, size, when_full)
      expect try_limit(edit @events, source.kind, size, when_full) == expected
    }
    :remove_limit(source) => {
      @events.remove_limit(source.kind)
      _ = @model.limits.swap_remove(source.kind)
    }
    :next => if @events.next() != @model.next() { panic("the wrong event was delivered") }
    :mask(sources) => {
      kinds = sources.map(source => source.kind)
      @tokens.push(@events.mask(Mask.of(kinds)))
      @model.earlier.push(@model.masked)
      @model.masked.extend(kinds)
      @model.asked.push(kinds)
    }
    :unmask(sources) => {
      kinds = sources.map(source => source.kind)
      expect @events.unmask(Mask.of(kinds)).kinds() == @model.unmask(kinds)
    }
    :restore_innermost => if open > 0 { @restore(open - 1) }
    :restore(pick) => if open > 0 { @restore(Int(pick) % open) }
    :abandon(pick) => if open > 0 {
      at = Int(pick) % open
      token = @tokens[at].take() else return
      :abandoned = @events.abandon(token) else panic("the token is ours")
      _ = @model.earlier.remove(at)
      _ = @model.asked.remove(at)
      @forget(at)
    }
    :discard(pick) => if open > 0 {
      token = @tokens[Int(pick) % open].take() else return
      discard(token)
    }
    :restore_foreign => {
      var fresh = EventLoop<Int>.new()
      foreign = fresh.mask(Mask.empty())
      :refused(token, :wrong_loop) = @events.restore(foreign) else panic("the token isn't ours")
      :restored = fresh.restore(token) else panic("a refused token still works on its own loop")
    }
    :restore_on_other(pick) => if open > 0 {
      at = Int(pick) % open
      token = @tokens[at].take() else return
      :refused(returned, :wrong_loop) = other.restore(token) else panic("the token isn't theirs")
      @put_back(at, returned)
    }
    :abandon_on_other(pick) => if open > 0 {
      at = Int(pick) % open
      token = @tokens[at].take() else return
      :refused(returned, :wrong_loop) = other.abandon(token) else panic("the token isn't theirs")
      @put_back(at, returned)
    }
  }
}

fn Pair.expect_agreement(self) {
  expect @events.current_mask().kinds() == @model.masked.keys().sorted()
  for source in Source.all {
    expect @events.pending(source.kind) == @model.count(source.kind)
    expect @events.limit(source.kind) == @model.limits.get(source.kind)
  }
}

// Only a section with no token can have kept the ones outside it from being restored.
fn Pair.abandon_the_rest(take self) {
  var events = take @events, tokens = take @tokens
  if tokens.pop() is some(some(_token)) { panic("the innermost section should have ended") }
  for slot in take tokens {
    token = take slot else continue
    :abandoned = events.abandon(token) else panic("the token is ours")
  }
}

fn expect_agreement_on(steps: [(Side, Step)]) {
  var left = Pair.new(), right = Pair.new()

  // Every run ends by unwinding its sections, and taking all that they held back.
  ending = List.filled(steps.size, Step.restore_innermost) + List.filled(steps.size + 1, Step.next)
  endings = ending.flat_map(step => [(Side.left, step), (Side.right, step)])
  for at, (side, step) in steps + endings {
    match side {
      :left => left.take_step(step, at, edit right.events)
      :right => right.take_step(step, at, edit left.events)
    }

    left.expect_agreement()
    right.expect_agreement()
  }

  left.abandon_the_rest()
  right.abandon_the_rest()
}

test "two loops agree with a plain model" (steps: List<(Side, Step)>) { expect_agreement_on(steps) }

// Among all the other steps a kind seldom fills up, so here each one is followed by some posts.
test "a busy loop with limits agrees with the model" (
  limits: [(SmallSize, WhenFull); 4],
  rounds: List<(Step, [Source; 3])>,
) {
  var steps = List<Step>()
  for at, (size, when_full) in limits { steps.push(:set_limit(Source.all[at], size, when_full)) }
  for (step, sources) in rounds {
    steps.push(step)
    for source in sources { steps.push(:post(source)) }
  }

  expect_agreement_on(steps.map(step => (Side.left, step)))
}

// Among all the other steps an unmask seldom follows an abandon, so here it always does.
test "a loop that abandons and unmasks agrees with the model" (
  rounds: List<(Step, [Source; 3], u8, List<Source>)>,
) {
  var steps = List<Step>()
  for (step, [outer, inner, posted], pick, named) in rounds {
    steps.append([
      :mask([outer]),
      :mask([inner]),
      :post(posted),
      :abandon(pick),
      :unmask(named),
      step,
    ])
  }

  expect_agreement_on(steps.map(step => (Side.left, step)))
}
