// The lemmas that show why `matches` only has to go back to the latest wildcard.
part of wildcards

proof fn only_wildcards_fit_nothing<P: Exact, T: Exact>(
  pattern: [P],
  items: [T],
  is_wild: fn(P) -> Bool,
  accepts: fn(P, T) -> Bool,
  p: Int,
) {
  require 0 <= p <= pattern.size
  claim fits(pattern, items, is_wild, accepts, p, items.size)
    == every k in p..pattern.size { is_wild(pattern[k]) }
  decreases pattern.size - p

  if p < pattern.size {
    only_wildcards_fit_nothing(pattern, items, is_wild, accepts, p + 1)
  }
}

pub proof fn wildcard_can_start_earlier<P: Exact, T: Exact>(
  pattern: [P],
  items: [T],
  is_wild: fn(P) -> Bool,
  accepts: fn(P, T) -> Bool,
  p: Int,
  i: Int,
  later: Int,
) {
  require 0 <= p < pattern.size, is_wild(pattern[p]), 0 <= i <= later
  claim if fits(pattern, items, is_wild, accepts, p, later) {
    fits(pattern, items, is_wild, accepts, p, i)
  }

  decreases later - i

  if i < later {
    wildcard_can_start_earlier(pattern, items, is_wild, accepts, p, i + 1, later)
  }
}

pub proof fn plain_pieces_take_one_each<P: Exact, T: Exact>(
  pattern: [P],
  items: [T],
  is_wild: fn(P) -> Bool,
  accepts: fn(P, T) -> Bool,
  p: Int,
  end: Int,
  i: Int,
) {
  require 0 <= p <= end <= pattern.size, every k in p..end { not is_wild(pattern[k]) }
  claim if fits(pattern, items, is_wild, accepts, p, i) {
    fits(pattern, items, is_wild, accepts, end, i + end - p)
  }

  decreases end - p

  if p < end {
    plain_pieces_take_one_each(pattern, items, is_wild, accepts, p + 1, end, i + 1)
  }
}

// Going back to the wildcard at `wild` would reach the piece at `p` later than item `i`. That's no
// use if the items end at `i`, and if that piece is a wildcard, it can take those items itself.
proof fn retry_adds_nothing<P: Exact, T: Exact>(
  pattern: [P],
  items: [T],
  is_wild: fn(P) -> Bool,
  accepts: fn(P, T) -> Bool,
  wild: Int,
  p: Int,
  from: Int,
  i: Int,
) {
  require 0 <= wild < p <= pattern.size, is_wild(pattern[wild])
  require every k in wild + 1..p { not is_wild(pattern[k]) }
  require 0 <= from, 0 <= i < from + p - wild - 1
  claim if fits(pattern, items, is_wild, accepts, wild, from) {
    i < items.size
      and (if p < pattern.size and is_wild(pattern[p]) {
        fits(pattern, items, is_wild, accepts, p, i)
      })
  }

  decreases items.size - from

  plain_pieces_take_one_each(pattern, items, is_wild, accepts, wild + 1, p, from)
  if p < pattern.size and is_wild(pattern[p]) {
    wildcard_can_start_earlier(pattern, items, is_wild, accepts, p, i, from + p - wild - 1)
  }

  if from < items.size {
    retry_adds_nothing(pattern, items, is_wild, accepts, wild, p, from + 1, i)
  }
}
