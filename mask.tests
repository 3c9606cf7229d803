expect Mask.empty().kinds() == []
expect Mask.all().kinds().size == 64
expect Mask.of([63, 0, 5, 0]).kinds() == [0, 5, 63]
expect "{Mask.of([2, 0])}" == "[0, 2]"
expect Mask.empty().first() is none
expect Mask.of([63]).first() == 63
expect Kind.of(-1) is none and Kind.of(64) is none

test "each kind has a bit of its own" {
  kind = each(0..kind_count)
  expect Mask.of([kind]).kinds() == [kind]
  expect Mask.all().excluding(kind).kinds().size == 63
  expect not Mask.all().excluding(kind).has(kind)
}

test "a mask agrees with a Set" (left: List<Kind>, right: List<Kind>) {
  a = Mask.of(left)
  b = Mask.of(right)
  expect a.union(b).kinds() == Set.of(left + right).keys().sorted()
  expect a.difference(b).kinds() == Set.of(left).difference(Set.of(right)).keys().sorted()
  expect a.first() == left.min()
  expect a.without_first() == Mask.of(left.filter(kind => kind != left.min()))
  expect (a == b) == (Set.of(left) == Set.of(right))
}

test "a walk visits each of a mask's kinds once, in ascending order" (some_kinds: Mask) {
  for mask in [some_kinds, Mask.empty(), Mask.all()] {
    var visited = List<Kind>()
    mask.for_each(kind => visited.push(kind))
    expect visited == mask.kinds()
  }
}
