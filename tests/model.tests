// Runs generated steps on two loops, each beside a plain model, and compares every answer. The
// model's rules are all in plain_loop.tests.

import eventmask { EventLoop, Kind, LimitRefusal, Mask, Token, WhenFull, discard }
import ./plain_loop { PlainLoop }

// With only four kinds, steps often name the same one.
table Source | kind: Kind {
  lowest     | 0
  second     | 1
  middle     | 32
  highest    | 63
}

// Small limits often fill up, and are often refused.
type SmallSize = Int where -1 <= it <= 3

// A u8 picks one of the tokens that are held for the loop. The last two hand it to the other loop.
type Step =
  | post(Source)
  | set_limit(Source, SmallSize, WhenFull)
  | remove_limit(Source)
  | next
  | mask(List<Source>)
  | unmask(List<Source>)
  | restore_innermost
  | restore(u8)
  | abandon(u8)
  | discard(u8)
  | restore_foreign
  | restore_on_other(u8)
  | abandon_on_other(u8)

type Side = left | right

// A token, and the model's name for its section.
unique type Held { name: Int, token: Token }

// The package's loop beside the model, with the tokens that it issued, outermost first.
unique type Pair { events: EventLoop<Int>, model: PlainLoop, held: List<Held> }

fn Pair.new() -> Pair {
  Pair { events: EventLoop.new(), model: PlainLoop.new(), held: [] }
}

// `number` is different for each step, so it serves as a payload or as a section's name.
fn Pair.take_step(edit self, step: Step, number: Int, edit other: Pair) {
  match step {
    :post(source) => expect @events.post(source.kind, number) == @model.post(source.kind, number)
    :set_limit(source, size, when_full) => @set_limit(source.kind, size, when_full)
    :remove_limit(source) => @remove_limit(source.kind)
    :next => expect @events.next() == @model.next()
    :mask(sources) => @mask(number, sources.map(source => source.kind))
    :unmask(sources) => @unmask(sources.map(source => source.kind))
    :restore_innermost => @spend(@held.size - 1, (pair, held) => pair.restore(held))
    :restore(pick) => @spend(Int(pick), (pair, held) => pair.restore(held))
    :abandon(pick) => @spend(Int(pick), (pair, held) => pair.abandon(held))
    :discard(pick) => @spend(Int(pick), (_, held) => held.discard())
    :restore_on_other(pick) => @spend(Int(pick), (_, held) => other.restore(held))
    :abandon_on_other(pick) => @spend(Int(pick), (_, held) => other.abandon(held))
    :restore_foreign => @restore_foreign(number)
  }
}

// Gives `call` one of the tokens, if there are any, and puts it back if it's refused.
fn Pair.spend(edit self, pick: Int, call: fn(edit Pair, take Held) -> Held?) {
  if @held.is_empty() { return }
  at = pick % @held.size
  held = @held.remove(at)
  if call(edit self, held) is some(refused) { @held.insert(at, refused) }
}

fn Pair.set_limit(edit self, kind: Kind, size: Int, when_full: WhenFull) {
  var refusal: LimitRefusal? = none
  @events.set_limit(kind, size, when_full) catch why { refusal = why }
  expect refusal == @model.set_limit(kind, size, when_full)
}

fn Pair.remove_limit(edit self, kind: Kind) {
  @events.remove_limit(kind)
  @model.remove_limit(kind)
}

fn Pair.mask(edit self, name: Int, kinds: [Kind]) {
  @held.push(Held { name, token: @events.mask(Mask.of(kinds)) })
  @model.mask(name, kinds)
}

fn Pair.unmask(edit self, kinds: [Kind]) {
  expect @events.unmask(Mask.of(kinds)).kinds() == @model.unmask(kinds)
}

// Returns the token if it's refused.
fn Pair.restore(edit self, take held: Held) -> Held? {
  Held { name, token } = take held
  refusal = @model.restore(name)
  match @events.restore(token) {
    :restored => {
      expect refusal is none
      none
    }
    :refused(returned, why) => {
      expect refusal == why
      Held { name, token: returned }
    }
  }
}

// Returns the token if it's refused.
fn Pair.abandon(edit self, take held: Held) -> Held? {
  Held { name, token } = take held
  refusal = @model.abandon(name)
  match @events.abandon(token) {
    :abandoned => {
      expect refusal is none
      none
    }
    :refused(returned, why) => {
      expect refusal == why
      Held { name, token: returned }
    }
  }
}

// The model isn't told, since discarding changes no loop.
fn Held.discard(take self) -> Held? {
  discard(take @token)
  none
}

// Tries a new loop's first token here, and then on its own loop.
fn Pair.restore_foreign(edit self, name: Int) {
  var fresh = Pair.new()
  fresh.mask(name, [])
  fresh.spend(0, (_, held) => @restore(held))
  fresh.spend(0, (pair, held) => pair.restore(held))
  fresh.abandon_the_rest()
}

fn Pair.expect_agreement(self) {
  expect @events.current_mask().kinds() == @model.current_mask()
  for source in Source.all {
    expect @events.pending(source.kind) == @model.pending(source.kind)
    expect @events.limit(source.kind) == @model.limit(source.kind)
  }
}

// Only a section with no token can have kept the ones outside it from being restored.
fn Pair.abandon_the_rest(take self) {
  var pair = self
  expect pair.held.all(held => held.name != pair.model.innermost())
  for _ in 0..pair.held.size { pair.spend(0, (own, held) => own.abandon(held)) }
  for _held in take pair.held { panic("a token can always be abandoned on its own loop") }
}

fn expect_agreement_on(steps: [(Side, Step)]) {
  var left = Pair.new(), right = Pair.new()

  // Every run ends by unwinding its sections, and taking all that they held back.
  ending = List.filled(steps.size, Step.restore_innermost) + List.filled(steps.size + 1, Step.next)
  endings = ending.flat_map(step => [(Side.left, step), (Side.right, step)])
  for at, (side, step) in steps + endings {
    match side {
      :left => left.take_step(step, at, edit right)
      :right => right.take_step(step, at, edit left)
    }

    left.expect_agreement()
    right.expect_agreement()
  }

  left.abandon_the_rest()
  right.abandon_the_rest()
}

test "two loops agree with a plain model" (steps: List<(Side, Step)>) { expect_agreement_on(steps) }

// Among all the other steps a kind seldom fills up, so here each one is followed by some posts.
test "a busy loop with limits agrees with the model" (
  limits: [(SmallSize, WhenFull); 4],
  rounds: List<(Step, [Source; 3])>,
) {
  var steps = List<Step>()
  for at, (size, when_full) in limits { steps.push(:set_limit(Source.all[at], size, when_full)) }
  for (step, sources) in rounds {
    steps.push(step)
    for source in sources { steps.push(:post(source)) }
  }

  expect_agreement_on(steps.map(step => (Side.left, step)))
}

// Among all the other steps an unmask seldom follows an abandon, so here it always does.
test "a loop that abandons and unmasks agrees with the model" (
  rounds: List<(Step, [Source; 3], u8, List<Source>)>,
) {
  var steps = List<Step>()
  for (step, [outer, inner, posted], pick, named) in rounds {
    steps.append([
      :mask([outer]),
      :mask([inner]),
      :post(posted),
      :abandon(pick),
      :unmask(named),
      step,
    ])
  }

  expect_agreement_on(steps.map(step => (Side.left, step)))
}
