// A slow, plain event loop that was written from the rules. model.tests compares the package with
// it, so it uses only the package's types, and none of its code.

import eventmask { Event, Kind, Limit, LimitRefusal, PostOutcome, Refusal, WhenFull }

// A plain loop has no tokens. Its caller gives each section a name, which no other loop's has.
type OpenSection { name: Int, asked: List<Kind>, earlier: Set<Kind> }

// `sections` is outermost first, and `line` has the pending events of all kinds.
pub type PlainLoop {
  masked: Set<Kind> = Set(),
  sections: List<OpenSection> = [],
  line: List<Event<Int>> = [],
  limits: Map<Kind, Limit> = Map(),
}

pub fn PlainLoop.new() -> PlainLoop { PlainLoop {} }

pub fn PlainLoop.current_mask(self) -> List<Kind> { @masked.keys().sorted() }

pub fn PlainLoop.pending(self, kind: Kind) -> Int { @line.count(event => event.kind == kind) }

pub fn PlainLoop.limit(self, kind: Kind) -> Limit? { @limits.get(kind) }

pub fn PlainLoop.innermost(self) -> Int? { @sections.last()?.name }

pub fn PlainLoop.set_limit(edit self, kind: Kind, size: Int, when_full: WhenFull) -> LimitRefusal? {
  if size <= 0 { return :under_one }
  if @pending(kind) > size { return :under_pending }
  @limits[kind] = Limit { size, when_full }
  none
}

pub fn PlainLoop.remove_limit(edit self, kind: Kind) { _ = @limits.swap_remove(kind) }

pub fn PlainLoop.post(edit self, kind: Kind, payload: Int) -> PostOutcome<Int> {
  if @limit(kind)?.size != @pending(kind) {
    @line.push(Event { kind, payload })
    return :added
  }

  match @limits[kind].when_full {
    :refuse => :refused(payload)
    :push_out => {
      // The new event joins the back. The oldest leaves, and the next oldest takes its place.
      @line.push(Event { kind, payload })
      place = @oldest(kind)
      pushed_out = @line.remove(place)
      moving_up = @line.remove(@oldest(kind))
      @line.insert(place, moving_up)
      :pushed_out(pushed_out)
    }
    :merge => {
      place = @newest(kind)
      before = @line[place]
      @line[place] = Event { kind, payload, count: before.count + 1 }
      :merged(before.payload)
    }
  }
}

fn PlainLoop.oldest(self, kind: Kind) -> Int {
  @line.find_where(event => event.kind == kind) else panic("the kind has an event")
}

fn PlainLoop.newest(self, kind: Kind) -> Int {
  @line.find_last_where(event => event.kind == kind) else panic("the kind has an event")
}

pub fn PlainLoop.next(edit self) -> Event<Int>? {
  @line.remove(try @line.find_where(event => not @masked.has(event.kind)))
}

pub fn PlainLoop.mask(edit self, name: Int, kinds: [Kind]) {
  @sections.push(OpenSection { name, asked: kinds, earlier: @masked })
  @masked.extend(kinds)
}

// Ends any section that's open on this loop, and unmasks nothing.
pub fn PlainLoop.abandon(edit self, name: Int) -> Refusal? {
  at = @sections.find_where(section => section.name == name) else return :wrong_loop
  _ = @sections.remove(at)
  none
}

// Ends only the innermost section, and brings back the mask from before it.
pub fn PlainLoop.restore(edit self, name: Int) -> Refusal? {
  at = @sections.find_where(section => section.name == name) else return :wrong_loop
  if @innermost() != name { return :not_innermost }
  @masked = @sections.remove(at).earlier
  none
}

pub fn PlainLoop.unmask(edit self, kinds: [Kind]) -> List<Kind> {
  var unmasked = List<Kind>()
  for kind in kinds.sorted() {
    if @masked.has(kind) and not @sections.any(section => section.asked.has(kind)) {
      _ = @masked.swap_remove(kind)
      unmasked.push(kind)
    }
  }

  unmasked
}
