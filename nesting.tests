test "restoring brings back each earlier mask, even where sections overlap" {
  var nesting = Nesting.new(1)
  outer = nesting.enter(Mask.of([0, 1]))
  inner = nesting.enter(Mask.of([1, 63]))
  expect nesting.mask.kinds() == [0, 1, 63]
  :restored = nesting.restore(inner) else panic("inner is innermost")
  expect nesting.mask.kinds() == [0, 1]
  :restored = nesting.restore(outer) else panic("outer is innermost")
  expect nesting.mask.kinds() == []
}

test "an early restore is refused, even if the sections have the same masks" {
  kinds = each(Mask.empty(), Mask.of([3]))
  var nesting = Nesting.new(1)
  outer = nesting.enter(kinds)
  inner = nesting.enter(kinds)
  before = nesting.mask
  :refused(returned, why) = nesting.restore(outer) else panic("inner is still open")
  expect why == :not_innermost and nesting.mask == before
  :restored = nesting.restore(inner) else panic("inner is innermost")
  :restored = nesting.restore(returned) else panic("outer is innermost")
  expect nesting.mask == Mask.empty()
}

test "a token from another loop is refused, even if the two have the same history" {
  var ours = Nesting.new(1), theirs = Nesting.new(2)
  our_token = ours.enter(Mask.of([3]))
  their_token = theirs.enter(Mask.of([3]))
  before = ours.mask
  :refused(returned, why) = ours.restore(their_token) else panic("the token isn't ours")
  expect why == :wrong_loop and ours.mask == before
  :restored = ours.restore(our_token) else panic("our token is innermost")
  :restored = theirs.restore(returned) else panic("their token is innermost")
}

test "a loop with the same id hands back a token whose section it doesn't have" {
  var ours = Nesting.new(1), twin = Nesting.new(1)
  :refused(returned, why) = twin.abandon(ours.enter(Mask.of([3]))) else panic("nothing is open")
  expect why == :wrong_loop
  :restored = ours.restore(returned) else panic("our token is innermost")
}
