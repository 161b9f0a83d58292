// Works out which changed paths count for a value or a group.
part proofs/counting

import bitset { BitSet }
import ./matrix { Filter, Group, Label, Value }
import ./paths { Split }

pub spec fn matches_any(patterns: Filter?, path: Str) -> Bool {
  listed = patterns else return false
  any pattern in listed { paths.path_fits(pattern, path) }
}

// Whether a path counts for a value or a group that may use the groups in `usable`.
pub spec fn counts_for(path: Str, owner: Value, usable: [Group]) -> Bool {
  decreases usable.size

  is_included = matches_any(owner.filter, path) or any g, group in usable {
    owner.used_groups().has(group.name) and counts_for(path, group, usable[..g])
  }

  is_included and not matches_any(owner.ignore, path)
}

pub spec fn any_counts_for(changed: [Split], value: Value, groups: [Group]) -> Bool {
  any path in changed { counts_for(path.text, value, groups) }
}

// Each group keeps a bit for each path in a batch. Thousands of groups would run out of memory if
// they did that for all of a million paths.
const batch_size = 4_096

// Says for each of `values` whether it passes because a changed path counts for it.
pub fn which_pass(values: [Value], groups: [Group], changed: [Split]) -> List<Bool> {
  proved require matrix.have_distinct_names(groups)
  claim result.size == values.size
  claim every i, value in values { result[i] == any_counts_for(changed, value, groups) }

  var passed = List.filled(values.size, false), start = 0
  while start < changed.size and passed.has(false) {
    // A value has passed if a path in an earlier batch counts for it.
    invariant every i, value in values {
      passed[i] == any_counts_for(changed[..start], value, groups)
    }

    batch = changed[start..].first_items(batch_size)
    by_group = paths_by_group(groups, groups_behind(values, passed, groups), batch)
    spec before = passed
    for i, value in values {
      invariant every k in 0..values.size {
        passed[k] == (before[k] or (k < i and any_counts_for(batch, values[k], groups)))
      }

      if not passed[i] { passed[i] = passes_in(batch, value, by_group, groups) }
    }

    start += batch.size
  }

  passed
}

// Only the claims need `groups`, which says what the entries in `by_group` mean.
fn passes_in(batch: [Split], value: Value, by_group: Map<Label, BitSet>, groups: [Group]) -> Bool {
  proved require are_counted(by_group, groups, batch)
  claim result == any_counts_for(batch, value, groups)

  counted = counted_paths(value, by_group, batch)
  counted.first_from(0) is not none
}

// Returns the names of the groups that are used, directly or through other groups, by the values
// that haven't passed yet.
fn groups_behind(values: [Value], passed: [Bool], groups: [Group]) -> Set<Label> {
  var names = Set<Label>()
  for i, value in values {
    if not passed[i] { names.extend(value.used_groups()) }
  }

  for group in reverse groups {
    if names.has(group.name) { names.extend(group.used_groups()) }
  }

  names
}

// Each group only uses earlier ones, so one pass works each of them out once, with no recursion.
fn paths_by_group(groups: [Group], wanted: Set<Label>, batch: [Split]) -> Map<Label, BitSet> {
  proved require matrix.have_distinct_names(groups)
  claim are_counted(result, groups, batch)

  var by_group = Map<Label, BitSet>()
  for g, group in groups {
    invariant are_counted(by_group, groups[..g], batch)

    if not wanted.has(group.name) { continue }
    counted = counted_paths(group, by_group, batch)
    proof right_entries_give_right_paths(counted, group, by_group, groups[..g], batch)
    by_group[group.name] = counted
  }

  by_group
}

// Returns the positions of the paths that count for `owner`, given those for the groups it uses.
fn counted_paths(owner: Value, by_group: Map<Label, BitSet>, batch: [Split]) -> BitSet {
  claim follows_from(result, owner, by_group, batch)

  var counted = BitSet.new()
  names = owner.used_groups()
  for n, name in names {
    invariant every i: Int { counted.has(i) == is_in_any(names[..n], by_group, i) }

    counted.add_all(by_group.get(name) else panic("a saved matrix only uses earlier groups"))
  }

  if owner.filter is some(filter) { add_matches(edit counted, filter, batch) }
  if owner.ignore is some(ignore) { remove_matches(edit counted, ignore, batch) }
  counted
}

fn add_matches(edit positions: BitSet, patterns: Filter, batch: [Split]) {
  claim every i: Int {
    positions.has(i) == ((old positions).has(i) or matches_at(patterns, batch, i))
  }

  for text in patterns {
    pattern = Split(text)
    for i, path in batch {
      if not positions.has(i) and paths.matches(pattern, path) { positions.add(i) }
    }
  }
}

fn remove_matches(edit positions: BitSet, patterns: Filter, batch: [Split]) {
  claim every i: Int {
    positions.has(i) == ((old positions).has(i) and not matches_at(patterns, batch, i))
  }

  for text in patterns {
    pattern = Split(text)
    spec before = positions
    listed = positions.list()
    for done, i in listed {
      invariant every k: Int {
        positions.has(k)
          == (before.has(k)
            and not (listed[..done].has(k)
              and 0 <= k < batch.size
              and paths.path_fits(text, batch[k].text)))
      }

      if paths.matches(pattern, batch[i]) { positions.remove(i) }
    }
  }
}
