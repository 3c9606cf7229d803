// What it means for a list to keep another's order, for the claims in proved.stet.

// Whether `part` is what's left of `whole` once some of its items are taken out.
pub spec fn is_subsequence(part: [Int], whole: [Int]) -> Bool {
  if part.size == 0 { return true }
  last = whole.last() else return false
  earlier = whole[..whole.size - 1]
  is_subsequence(part, earlier)
    or (part[part.size - 1] == last and is_subsequence(part[..part.size - 1], earlier))
}

pub proof fn of_itself(whole: [Int]) { claim is_subsequence(whole, whole) }

pub proof fn without_item(part: [Int], whole: [Int], at: Int) {
  require is_subsequence(part, whole), 0 <= at < part.size
  claim is_subsequence(part[..at] + part[at + 1..], whole)

  if whole.size > 0 {
    earlier = whole[..whole.size - 1]
    if is_subsequence(part, earlier) {
      without_item(part, earlier, at)
    } else if at < part.size - 1 {
      without_item(part[..part.size - 1], earlier, at)
    }
  }
}
