// The lemmas that show why one pass over the groups gives what `counts_for` defines.
part of counting

// Whether `positions` has just the paths in `batch` that count for `owner`.
spec fn is_counted(positions: BitSet, owner: Value, usable: [Group], batch: [Split]) -> Bool {
  every i: Int {
    positions.has(i) == (0 <= i < batch.size and counts_for(batch[i].text, owner, usable))
  }
}

// Whether each entry is for one of `groups`, and is right. A group may have no entry.
spec fn are_counted(by_group: Map<Label, BitSet>, groups: [Group], batch: [Split]) -> Bool {
  (every name, _ in by_group {
    any group in groups { group.name == name }
  })
    and every g, group in groups {
      if by_group.get(group.name) is some(positions) {
        is_counted(positions, group, groups[..g], batch)
      }
    }
}

// What `counted_paths` claims of its result.
spec fn follows_from(
  positions: BitSet,
  owner: Value,
  by_group: Map<Label, BitSet>,
  batch: [Split],
) -> Bool {
  (every name in owner.used_groups() { by_group.has(name) }) and every i: Int {
    is_included = is_in_any(owner.used_groups(), by_group, i) or matches_at(owner.filter, batch, i)
    positions.has(i) == (is_included and not matches_at(owner.ignore, batch, i))
  }
}

spec fn is_in_any(names: [Label], by_group: Map<Label, BitSet>, i: Int) -> Bool {
  any name in names { by_group.get(name) is some(positions) and positions.has(i) }
}

spec fn matches_at(patterns: Filter?, batch: [Split], i: Int) -> Bool {
  0 <= i < batch.size and matches_any(patterns, batch[i].text)
}

proof fn right_entries_give_right_paths(
  positions: BitSet,
  owner: Value,
  by_group: Map<Label, BitSet>,
  usable: [Group],
  batch: [Split],
) {
  require are_counted(by_group, usable, batch), follows_from(positions, owner, by_group, batch)
  claim is_counted(positions, owner, usable, batch)
}
