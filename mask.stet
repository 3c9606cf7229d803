// Kinds of event, and sets of them.

import masks

pub const kind_count = 64

// The program chooses what each number stands for.
pub type Kind = Int where 0 <= it < kind_count

// A set of kinds, with one bit for each.
pub type Mask { bits: u64 }

pub Mask is Equal

pub Mask is Shown {
  fn text(self) -> Text { "{@kinds()}" }
}

pub fn Mask.empty() -> Mask {
  claim every kind: Kind { not result.has(kind) }

  Mask { bits: 0 }
}

pub fn Mask.all() -> Mask {
  claim every kind: Kind { result.has(kind) }

  Mask { bits: u64.max_value() }
}

// The kinds may be in any order, and may repeat.
pub fn Mask.of(kinds: [Kind]) -> Mask {
  claim every kind: Kind { result.has(kind) == kinds.has(kind) }

  var mask = Mask.empty()
  for added in kinds { mask = mask.including(added) }

  mask
}

pub fn Mask.has(self, kind: Kind) -> Bool { (@bits >> kind) & 1 == 1 }

pub fn Mask.including(self, added: Kind) -> Mask {
  claim every kind: Kind { result.has(kind) == (@has(kind) or kind == added) }

  Mask { bits: @bits | (u64(1) << added) }
}

pub fn Mask.excluding(self, removed: Kind) -> Mask {
  claim every kind: Kind { result.has(kind) == (@has(kind) and kind != removed) }

  Mask { bits: @bits & ~(u64(1) << removed) }
}

pub fn Mask.union(self, other: Mask) -> Mask {
  claim every kind: Kind { result.has(kind) == (@has(kind) or other.has(kind)) }

  Mask { bits: @bits | other.bits }
}

pub fn Mask.difference(self, other: Mask) -> Mask {
  claim every kind: Kind { result.has(kind) == (@has(kind) and not other.has(kind)) }

  Mask { bits: @bits & ~other.bits }
}

// Returns the lowest kind in the set, or none if it's empty.
pub fn Mask.first(self) -> Kind? {
  claim if result is some(first) { @has(first) }
  claim every kind: Kind {
    if @has(kind) { result is some(first) and first <= kind }
  }

  Kind.of(masks.first_set_bit(@bits))
}

// Leaves out the lowest kind. In a loop this is faster than `excluding`, which waits for `first`.
fn Mask.without_first(self) -> Mask {
  claim every kind: Kind { result.has(kind) == (@has(kind) and @first() != kind) }

  Mask { bits: masks.clear_first_set_bit(@bits) }
}

// Visits the kinds in ascending order, and takes no time for those that aren't in the set.
//
// `visit` takes an Int and not a Kind so that its invariant can name it, to say that the kinds
// under it are done. Once they all are, it stands for 64.
internal inline fn Mask.for_each(self, visit: fn(Int)) {
  var rest = self

  // This isn't a `while`, because a user's release has to see that it ends without Mask's claims.
  for round in 0..kind_count {
    invariant masks.first_set_bit(rest.bits) >= round
    invariant every kind: Kind {
      rest.has(kind) == (@has(kind) and kind >= masks.first_set_bit(rest.bits))
    }

    if rest.first() is none { break }
    visit(masks.first_set_bit(rest.bits))
    rest = rest.without_first()
  }
}

// Lists the kinds in ascending order.
pub fn Mask.kinds(self) -> List<Kind> {
  claim every kind: Kind { result.has(kind) == @has(kind) }
  claim every i in 1..result.size { result[i - 1] < result[i] }

  var kinds = List<Kind>()
  for kind in 0..kind_count {
    if @has(kind) { kinds.push(kind) }
  }

  kinds
}

// The other claims say which kinds a mask has, and this says that there's nothing more to a mask.
pub proof fn equal_by_kinds(a: Mask, b: Mask) {
  claim (a == b) == every kind: Kind { a.has(kind) == b.has(kind) }
}
