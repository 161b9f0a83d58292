// Matches a sequence against a pattern that has wildcards. A filter needs that at two levels: a
// segment is a sequence of bytes, and a path is a sequence of segments.
part proofs/wildcards

// Whether `pattern[p..]` matches all of `items[i..]`. A wildcard stands for any number of items,
// including none. Any other piece of the pattern stands for one item that it accepts.
pub spec fn fits<P: Exact, T: Exact>(
  pattern: [P],
  items: [T],
  is_wild: fn(P) -> Bool,
  accepts: fn(P, T) -> Bool,
  p: Int,
  i: Int,
) -> Bool {
  decreases (pattern.size - p, items.size - i)

  if p < 0 or i < 0 or p > pattern.size or i > items.size { return false }
  if p == pattern.size { return i == items.size }
  if is_wild(pattern[p]) {
    return fits(pattern, items, is_wild, accepts, p + 1, i)
      or (i < items.size and fits(pattern, items, is_wild, accepts, p, i + 1))
  }

  i < items.size
    and accepts(pattern[p], items[i])
    and fits(pattern, items, is_wild, accepts, p + 1, i + 1)
}

// After a mismatch, only the latest wildcard is made to take one more item. So the work is at most
// the product of the two sizes, however many wildcards there are.
pub fn matches<P, T>(
  pattern: [P],
  items: [T],
  is_wild: pure fn(P) -> Bool,
  accepts: pure fn(P, T) -> Bool,
) -> Bool {
  claim result == fits(pattern, items, is_wild, accepts, 0, 0)

  var p = 0, i = 0
  var wild = -1   // the position of the latest wildcard, if there has been one
  var resume = 0  // the first item after those that it has taken
  while i < items.size {
    decreases (items.size - resume, pattern.size - p)
    invariant 0 <= resume <= i
    invariant if wild >= 0 {
      is_wild(pattern[wild]) and 0 <= resume and p - wild - 1 == i - resume
    }

    // Only two ways to a match are left: to go on from here, or to go back to the latest wildcard.
    invariant fits(pattern, items, is_wild, accepts, 0, 0)
      == (fits(pattern, items, is_wild, accepts, p, i)
        or (wild >= 0 and fits(pattern, items, is_wild, accepts, wild, resume + 1)))

    if p < pattern.size and is_wild(pattern[p]) {
      proof if wild >= 0 {
        retry_adds_nothing(pattern, items, is_wild, accepts, wild, p, resume + 1, i)
      }

      wild = p
      resume = i
      p += 1
    } else if p < pattern.size and accepts(pattern[p], items[i]) {
      p += 1
      i += 1
    } else if wild >= 0 {
      resume += 1
      p = wild + 1
      i = resume
    } else {
      return false
    }
  }

  proof if wild >= 0 {
    retry_adds_nothing(pattern, items, is_wild, accepts, wild, p, resume + 1, i)
  }

  proof only_wildcards_fit_nothing(pattern, items, is_wild, accepts, p)
  pattern[p..].all(is_wild)
}
