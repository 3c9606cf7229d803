// Runs generated steps on the package and on a plain model that was written from the spec.

import eventmask { Event, EventLoop, Kind, Mask, Token }

// With only four kinds, steps often name the same one.
table Source | kind: Kind {
  timer      | 0
  child_exit | 1
  signal     | 32
  input      | 63
}

// A number picks one of the outstanding tokens.
type Step =
  | post(Source)
  | next
  | mask(List<Source>)
  | restore_innermost
  | restore(u8)
  | abandon(u8)
  | restore_foreign

type Model {
  masked: Set<Kind> = Set(),
  earlier: List<Set<Kind>> = [],  // This has the mask from before each outstanding token.
  pending: List<Event<Int>> = [],
}

fn Model.next(edit self) -> Event<Int>? {
  @pending.remove(try @pending.find_where(event => not @masked.has(event.kind)))
}

// The package's loop and its outstanding tokens, outermost first, beside the model.
unique type Pair { events: EventLoop<Int>, tokens: List<Token>, model: Model }

fn Pair.restore(edit self, at: Int) {
  is_innermost = at == @tokens.size - 1
  match @events.restore(@tokens.remove(at)) {
    :restored => {
      if not is_innermost { panic("an outer token was restored") }
      @model.masked = @model.earlier.remove(at)
    }
    :refused(token, why) => {
      if is_innermost or why != :not_innermost { panic("a token was wrongly refused: {why}") }
      @tokens.insert(at, token)
    }
  }
}

fn Pair.take_step(edit self, step: Step, payload: Int) {
  open = @tokens.size
  match step {
    :post(source) => {
      @events.post(source.kind, payload)
      @model.pending.push(Event { kind: source.kind, payload })
    }
    :next => if @events.next() != @model.next() { panic("the wrong event was delivered") }
    :mask(sources) => {
      kinds = sources.map(source => source.kind)
      @tokens.push(@events.mask(Mask.of(kinds)))
      @model.earlier.push(@model.masked)
      @model.masked.extend(kinds)
    }
    :restore_innermost => if open > 0 { @restore(open - 1) }
    :restore(pick) => if open > 0 { @restore(Int(pick) % open) }
    :abandon(pick) => if open > 0 {
      @events.abandon(@tokens.remove(Int(pick) % open)) catch _ { panic("the token is ours") }
      _ = @model.earlier.remove(Int(pick) % open)
    }
    :restore_foreign => {
      var other = EventLoop<Int>.new()
      foreign = other.mask(Mask.empty())
      :refused(token, :wrong_loop) = @events.restore(foreign) else panic("the token isn't ours")
      :restored = other.restore(token) else panic("a refused token still works on its own loop")
    }
  }
}

test "the loop agrees with a plain model" (steps: List<Step>) {
  var pair = Pair { events: EventLoop.new(), tokens: [], model: Model {} }

  // Every run ends by unwinding its sections, and taking all that they held back.
  ending = List.filled(steps.size, Step.restore_innermost) + List.filled(steps.size + 1, Step.next)
  for at, step in steps + ending {
    pair.take_step(step, at)
    expect pair.events.current_mask().kinds() == pair.model.masked.keys().sorted()
    for source in Source.all {
      expected = pair.model.pending.count(event => event.kind == source.kind)
      expect pair.events.pending(source.kind) == expected
    }
  }

  for _token in take pair.tokens { panic("every section has ended") }
}
