// Which kinds the open sections asked for. It counts them, since sections can end in any order.

import ./counter
import ./mask { Kind, Mask, kind_count }

// `extra` counts each kind's holders beyond the first, and `repeated` has the kinds with any. So a
// section takes time only for the kinds that it shares with another.
pub type Holders { pub readonly held: Mask, repeated: Mask, extra: [Int; kind_count] }

pub fn Holders.new() -> Holders {
  Holders { held: Mask.empty(), repeated: Mask.empty(), extra: [0; kind_count] }
}

// Gives each of the kinds one more holder.
pub fn Holders.add(edit self, kinds: Mask) {
  first_held = kinds.difference(@held)
  @held = @held.union(first_held)

  var rest = kinds.difference(first_held)
  @repeated = @repeated.union(rest)
  for _ in 0..kind_count {
    kind = rest.first() else break
    @extra[kind] = counter.next(@extra[kind])
    rest = rest.without_first()
  }
}

// Takes one holder from each of the kinds.
pub fn Holders.remove(edit self, kinds: Mask) {
  last_held = kinds.difference(@repeated)
  @held = @held.difference(last_held)

  var rest = kinds.difference(last_held)
  for _ in 0..kind_count {
    kind = rest.first() else break
    if @extra[kind] < 1 { panic("a repeated kind has an extra holder") }
    @extra[kind] -= 1
    if @extra[kind] == 0 { @repeated = @repeated.excluding(kind) }
    rest = rest.without_first()
  }
}
