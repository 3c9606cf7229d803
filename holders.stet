// Which kinds the open sections asked for. It counts them, since sections can end in any order.

import ./counter
import ./mask { Kind, Mask, kind_count }

// `extra` counts each kind's holders beyond the first, and `repeated` has the kinds with any. So a
// section takes time only for the kinds that it shares with another.
pub type Holders { pub readonly held: Mask, repeated: Mask, extra: [Int; kind_count] }
  claim every kind: Kind {
    if @repeated.has(kind) { @held.has(kind) and @extra[kind] > 0 } else { @extra[kind] == 0 }
  }

// How many open sections asked for a kind.
pub spec fn Holders.holding(self, kind: Kind) -> Int {
  if @held.has(kind) { 1 + @extra[kind] } else { 0 }
}

pub fn Holders.new() -> Holders {
  claim every kind: Kind { result.holding(kind) == 0 }

  Holders { held: Mask.empty(), repeated: Mask.empty(), extra: [0; kind_count] }
}

// Gives each of the kinds one more holder.
pub fn Holders.add(edit self, kinds: Mask) {
  claim every kind: Kind {
    @holding(kind) == (old self).holding(kind) + if kinds.has(kind) { 1 } else { 0 }
  }

  first_held = kinds.difference(@held)
  @held = @held.union(first_held)

  shared_kinds = kinds.difference(first_held)
  @repeated = @repeated.union(shared_kinds)
  shared_kinds.for_each(kind => {
    invariant every other: Kind {
      @extra[other]
        == (old @extra)[other] + if other < kind and shared_kinds.has(other) { 1 } else { 0 }
    }

    @extra[kind] = counter.next(@extra[kind])
  })
}

// Takes one holder from each of the kinds.
pub fn Holders.remove(edit self, kinds: Mask) {
  proved require every kind: Kind {
    if kinds.has(kind) { @holding(kind) > 0 }
  }

  claim every kind: Kind {
    @holding(kind) == (old self).holding(kind) - if kinds.has(kind) { 1 } else { 0 }
  }

  last_held = kinds.difference(@repeated)
  @held = @held.difference(last_held)

  shared_kinds = kinds.difference(last_held)
  shared_kinds.for_each(kind => {
    invariant every other: Kind {
      @extra[other]
        == (old @extra)[other] - if other < kind and shared_kinds.has(other) { 1 } else { 0 }
    }

    // Without this test, the subtraction would keep the package's only unproved guard. It takes the
    // claims to see that it can't fail, and they prove that no call on a loop reaches this panic.
    if @extra[kind] < 1 { panic("a repeated kind has an extra holder") }
    @extra[kind] -= 1
    if @extra[kind] == 0 { @repeated = @repeated.excluding(kind) }
  })
}
