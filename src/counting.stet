// Works out which changed paths count for a value.
import bitset { BitSet }
import ./matrix { Filter, Value }
import ./paths { Split }

pub spec fn matches_any(patterns: Filter?, path: Str) -> Bool {
  listed = patterns else return false
  any pattern in listed { paths.path_fits(pattern, path) }
}

pub spec fn counts_for(path: Str, owner: Value) -> Bool {
  matches_any(owner.filter, path) and not matches_any(owner.ignore, path)
}

// Returns the positions of the paths that count for `owner`.
pub fn counted_paths(owner: Value, batch: [Split]) -> BitSet {
  claim every i: Int {
    result.has(i) == (0 <= i < batch.size and counts_for(batch[i].text, owner))
  }

  var counted = BitSet.new()
  if owner.filter is some(filter) { add_matches(edit counted, filter, batch) }
  if owner.ignore is some(ignore) { remove_matches(edit counted, ignore, batch) }
  counted
}

fn add_matches(edit positions: BitSet, patterns: Filter, batch: [Split]) {
  claim every i: Int {
    positions.has(i)
      == ((old positions).has(i) or (0 <= i < batch.size and matches_any(patterns, batch[i].text)))
  }

  for text in patterns {
    pattern = Split(text)
    for i, path in batch {
      if not positions.has(i) and paths.matches(pattern, path) { positions.add(i) }
    }
  }
}

fn remove_matches(edit positions: BitSet, patterns: Filter, batch: [Split]) {
  claim every i: Int {
    positions.has(i)
      == ((old positions).has(i) and not (i < batch.size and matches_any(patterns, batch[i].text)))
  }

  for text in patterns {
    pattern = Split(text)
    for i in positions.list() {
      if paths.matches(pattern, batch[i]) { positions.remove(i) }
    }
  }
}
