// Works out which changed paths count for a value or a group.
import bitset { BitSet }
import ./matrix { Filter, Group, Groups, Label, Value }
import ./paths { Split }

pub spec fn matches_any(patterns: Filter?, path: Str) -> Bool {
  listed = patterns else return false
  any pattern in listed { paths.path_fits(pattern, path) }
}

// Whether a path counts for a value or a group that may use the groups in `usable`.
pub spec fn counts_for(path: Str, owner: Value, usable: [Group]) -> Bool {
  decreases usable.size

  is_included = matches_any(owner.filter, path) or any g, group in usable {
    owner.used_groups().has(group.name) and counts_for(path, group, usable[..g])
  }

  is_included and not matches_any(owner.ignore, path)
}

// Each group keeps a bit for each path in a batch. Thousands of groups would run out of memory if
// they did that for all of a million paths.
const batch_size = 4_096

// Returns those of `values` that no changed path counts for.
pub fn unreached(take values: List<Value>, groups: [Group], changed: [Split]) -> List<Value> {
  claim every value: Value {
    result.has(value)
      == ((old values).has(value)
        and every path in changed { not counts_for(path.text, value, groups) })
  }

  for start in 0..changed.size by batch_size {
    if values.is_empty() { break }
    batch = changed[start..].first_items(batch_size)
    by_group = paths_by_group(groups, groups_behind(values, groups), batch)
    values.retain(value => counted_paths(value, by_group, batch).is_empty())
  }

  values
}

// Returns the names of the groups that these values use, directly or through other groups.
fn groups_behind(values: [Value], groups: [Group]) -> Set<Label> {
  var names = Set<Label>()
  for value in values { names.extend(value.used_groups()) }
  for group in reverse groups {
    if names.has(group.name) { names.extend(group.used_groups()) }
  }

  names
}

// Each group only uses earlier ones, so one pass works each of them out once, with no recursion.
fn paths_by_group(groups: [Group], wanted: Set<Label>, batch: [Split]) -> Map<Label, BitSet> {
  var by_group = Map<Label, BitSet>()
  for group in groups {
    if wanted.has(group.name) { by_group[group.name] = counted_paths(group, by_group, batch) }
  }

  by_group
}

// Returns the positions of the paths that count for `owner`, given those for the groups it uses.
fn counted_paths(owner: Value, by_group: Map<Label, BitSet>, batch: [Split]) -> BitSet {
  var counted = BitSet.new()
  for name in owner.used_groups() {
    counted.add_all(by_group.get(name) else panic("a saved matrix only uses earlier groups"))
  }

  if owner.filter is some(filter) { add_matches(edit counted, filter, batch) }
  if owner.ignore is some(ignore) { remove_matches(edit counted, ignore, batch) }
  counted
}

fn add_matches(edit positions: BitSet, patterns: Filter, batch: [Split]) {
  claim every i: Int {
    positions.has(i)
      == ((old positions).has(i) or (0 <= i < batch.size and matches_any(patterns, batch[i].text)))
  }

  for text in patterns {
    pattern = Split(text)
    for i, path in batch {
      if not positions.has(i) and paths.matches(pattern, path) { positions.add(i) }
    }
  }
}

fn remove_matches(edit positions: BitSet, patterns: Filter, batch: [Split]) {
  claim every i: Int {
    positions.has(i)
      == ((old positions).has(i) and not (i < batch.size and matches_any(patterns, batch[i].text)))
  }

  for text in patterns {
    pattern = Split(text)
    for i in positions.list() {
      if paths.matches(pattern, batch[i]) { positions.remove(i) }
    }
  }
}
