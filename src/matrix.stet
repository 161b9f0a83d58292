// A build matrix, as an engineer writes it, and the reasons to refuse one. Its types refuse most
// faults as it's read, whether from a request or from the store. `Matrix.check` refuses the rest
// when it's saved.
import error
import json { Json }
import ./paths

// The name of an axis, a value or a group. Every job repeats the first two, and JSON spends six
// bytes on a control character, so names full of those could make an answer too large to send.
pub type Label = Text
  where 1 <= it.size <= 100, "must be 1 to 100 bytes",
    not it.has_controls(), "can't have a control character"

// What makes a pattern well formed.
type PatternRule = short_enough | plain_segments | whole_double_stars

fn PatternRule.allows(self, pattern: Str) -> Bool {
  match self {
    :short_enough => pattern.size <= 4_096
    :plain_segments => paths.has_plain_segments(pattern)
    :whole_double_stars =>
      pattern.split('/').all(segment => segment == "**" or not segment.contains("**"))
  }
}

// The first condition refuses nothing that the others accept. It's there so that whoever sends
// `!**/*.md` is told about the `!`, and not about the stars. A `!` before a well-formed pattern is
// left to `Matrix.check`, since a stored matrix may have one and still has to open.
pub type Pattern = Text
  where not it.starts_with("!") or PatternRule.all.all(rule => rule.allows(it)),
    "can't begin with !, since only * and ** are wildcards. To leave paths out, put them in ignore",
    PatternRule.short_enough.allows(it), "can't be over 4,096 bytes",
    PatternRule.plain_segments.allows(it), "can't have a segment that's empty, . or ..",
    PatternRule.whole_double_stars.allows(it), "can only have ** as a whole segment"

// An empty filter is refused, since it could mean either "always" or "never".
pub type Filter = List<Pattern> where not it.is_empty(), "must have a pattern, or be left out"

pub type GroupNames = List<Label> where not it.is_empty(), "must name a group, or be left out"

pub data Value {
  name: Label,
  filter: Filter? = none,
  groups: GroupNames? = none,
  ignore: Filter? = none,
}
  where ignore is none or filter is not none or groups is not none,
    "can't have ignore without filter or groups"

// A group has the same fields as a value, and paths count for it in the same way.
pub type Group = Value
  where it.filter is not none or it.groups is not none, "must have filter or groups"

pub type Groups = List<Group>
  where are_distinct(it.map(group => group.name)), "can't have two groups with the same name"

pub type Values = List<Value>
  where not it.is_empty(), "must have a value",
    are_distinct(it.map(value => value.name)), "can't have two values with the same name"

pub data Axis { name: Label, values: Values }

const max_combinations = 10_000

pub type Axes = List<Axis>
  where 1 <= it.size <= 16, "must have 1 to 16 axes",
    are_distinct(it.map(axis => axis.name)), "can't have two axes with the same name",
    has_few_combinations(it), "can't have more than 10,000 combinations"

// Maps the names of some axes to a value each, and drops every job that has all of those values. An
// empty one is refused, since it would drop them all.
pub type Exclusion = Map<Label, Label> where not it.is_empty(), "must name an axis"

// `groups` is optional, so that an empty list is shown only if it was sent.
pub data Matrix { groups: Groups? = none, axes: Axes, exclusions: List<Exclusion> = [] }
pub Matrix is Json

pub spec fn have_distinct_names(groups: [Group]) -> Bool {
  every j in 0..groups.size {
    every i in 0..j { groups[i].name != groups[j].name }
  }
}

// The code and its claims both read groups through this and `used_groups`, so each has its own
// claim.
pub fn Matrix.listed_groups(self) -> [Group] {
  claim if @groups is some(groups) { result == groups } else { result.is_empty() }
  claim have_distinct_names(result)

  if @groups is some(groups) { groups } else { [] }
}

pub fn Value.used_groups(self) -> [Label] {
  claim if @groups is some(names) { result == names } else { result.is_empty() }

  if @groups is some(names) { names } else { [] }
}

pub spec fn Matrix.can_be_saved(self) -> Bool {
  @has_known_exclusions() and @has_known_groups() and @has_no_foreign_patterns()
}

const foreign_pattern_message = "only * and ** are wildcards, so it can't begin with !, or have ?, [, \{, a backslash, NUL, CR or LF. To leave paths out, put them in ignore"

// Fails with 400 unless the matrix can be saved.
pub fn Matrix.check(self) {
  claim succeeds == @can_be_saved()

  refuse_if(@unknown_exclusion(), "must name one of the matrix's axes and one of its values")
  refuse_if(
    @unknown_group(),
    "must name one of the matrix's groups. A group can only use earlier ones",
  )
  refuse_if(@foreign_pattern(), foreign_pattern_message)
}

fn refuse_if(bad_field: Text?, message: error.Sentence) {
  if bad_field is some(field) { fail error.with_field(error.bad_request(message), field) }
}

spec fn Matrix.has_value(self, axis_name: Str, value_name: Str) -> Bool {
  any axis in @axes {
    axis.name == axis_name and any value in axis.values { value.name == value_name }
  }
}

// Whether each exclusion names only the matrix's axes, and a value that each of those has.
spec fn Matrix.has_known_exclusions(self) -> Bool {
  every exclusion in @exclusions {
    every axis, value in exclusion { @has_value(axis, value) }
  }
}

// Returns the place of the first exclusion's entry whose axis or value isn't in the matrix. That's
// a slip, which would leave the combination that it was meant for running.
fn Matrix.unknown_exclusion(self) -> Text? {
  claim (result is none) == @has_known_exclusions()

  known = Set.of(@axes.flat_map(axis => axis.values.map(value => (axis.name, value.name))))
  prove every pair: (Label, Label) { known.has(pair) == @has_value(pair.0, pair.1) }

  for i, exclusion in @exclusions {
    invariant every earlier in @exclusions[..i] {
      every axis, value in earlier { @has_value(axis, value) }
    }

    for axis, value in exclusion {
      if not known.has((axis, value)) { return "exclusions[{i}].{axis}" }
    }
  }

  none
}

spec fn Value.uses_only(self, groups: [Group]) -> Bool {
  every name in @used_groups() {
    any group in groups { group.name == name }
  }
}

// Whether values only use the matrix's groups, and each group only those that are listed before it.
spec fn Matrix.has_known_groups(self) -> Bool {
  groups = @listed_groups()
  (every g, group in groups { group.uses_only(groups[..g]) }) and every axis in @axes {
    every value in axis.values { value.uses_only(groups) }
  }
}

// Returns the place of the first name of a group that its owner can't use.
fn Matrix.unknown_group(self) -> Text? {
  claim (result is none) == @has_known_groups()

  groups = @listed_groups()
  var known = Set<Label>()
  for g, group in groups {
    invariant every name: Label {
      known.has(name) == any earlier in groups[..g] { earlier.name == name }
    }

    if group.used_groups().find_where(name => not known.has(name)) is some(n) {
      return "groups[{g}].groups[{n}]"
    }

    known.add(group.name)
  }

  for a, axis in @axes {
    for v, value in axis.values {
      if value.used_groups().find_where(name => not known.has(name)) is some(n) {
        return "axes[{a}].values[{v}].groups[{n}]"
      }
    }
  }

  none
}

// Whether a pattern looks like another tool's, as `*.[ch]` and `!docs/**` do. It would only match a
// file with just that name, so its jobs would be skipped without a word. This can't be a rule of
// Pattern's, because matrices that were stored with such patterns still have to open.
spec fn has_foreign_syntax(pattern: Str) -> Bool {
  pattern.bytes.first() == '!'
    or any byte in pattern.bytes { byte is '?' | '[' | '{' | '\\' | '\0' | '\r' | '\n' }
}

spec fn has_none_foreign(patterns: Filter?) -> Bool {
  listed = patterns else return true
  every pattern in listed { not has_foreign_syntax(pattern) }
}

spec fn Value.has_no_foreign_patterns(self) -> Bool {
  has_none_foreign(@filter) and has_none_foreign(@ignore)
}

spec fn Matrix.has_no_foreign_patterns(self) -> Bool {
  (every group in @listed_groups() { group.has_no_foreign_patterns() }) and every axis in @axes {
    every value in axis.values { value.has_no_foreign_patterns() }
  }
}

// Returns the place of the first pattern that looks like another tool's.
fn Matrix.foreign_pattern(self) -> Text? {
  claim (result is none) == @has_no_foreign_patterns()

  for g, group in @listed_groups() {
    if group.foreign_pattern() is some(place) { return "groups[{g}].{place}" }
  }

  for a, axis in @axes {
    for v, value in axis.values {
      if value.foreign_pattern() is some(place) { return "axes[{a}].values[{v}].{place}" }
    }
  }

  none
}

fn Value.foreign_pattern(self) -> Text? {
  claim (result is none) == @has_no_foreign_patterns()

  if find_foreign(@filter) is some(p) { return "filter[{p}]" }
  if find_foreign(@ignore) is some(p) { return "ignore[{p}]" }
  none
}

fn find_foreign(patterns: Filter?) -> Int? {
  claim (result is none) == has_none_foreign(patterns)

  (try patterns).find_where(pattern => is_foreign(pattern))
}

const foreign_bytes = ascii_set("?[\{\\\0\r\n")

fn is_foreign(pattern: Str) -> Bool {
  claim result == has_foreign_syntax(pattern)

  pattern.starts_with("!") or pattern.find_in(foreign_bytes) is not none
}

fn are_distinct(names: [Label]) -> Bool { Set.of(names).size == names.size }

fn has_few_combinations(axes: [Axis]) -> Bool {
  var count = 1
  for axis in axes {
    count = count.checked_mul(axis.values.size) else return false
  }

  count <= max_combinations
}
