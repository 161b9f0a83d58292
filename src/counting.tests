import ./matrix { Groups }

// A small world of patterns and paths. Each row says by hand which paths its pattern matches.
table File | path: Str {
  readme   | "README.md"
  guide    | "docs/guide.md"
  main     | "src/main.c"
  notes    | "src/notes.md"
}

table Glob   | pattern: Str | matched: [File] {
  everything | "**"         | [:readme, :guide, :main, :notes]
  markdown   | "**/*.md"    | [:readme, :guide, :notes]
  docs       | "docs/**"    | [:guide]
  source     | "src/*"      | [:main, :notes]
  c          | "**/*.c"     | [:main]
}

// An empty list stands for a field that's left out. A link's remainder picks a usable group.
type Globs = List<Glob> where it.size <= 2
type Links = List<u8> where it.size <= 3
data Draft { filter: Globs, links: Links, ignore: Globs }
type Drafts = List<Draft> where it.size <= 6

fn Draft.targets(self, usable: Int) -> List<Int> {
  if usable == 0 { [] } else { @links.map(link => Int(link) % usable) }
}

// A draft that has nothing to ignore from is given a filter that matches no file.
fn Draft.value(self, name: Str, usable: Int) -> Value {
  groups = matrix.GroupNames.of(@targets(usable).map(g => "g{g}"))
  filter = Filter.of(@filter.map(glob => copy glob.pattern))
  Value {
    name,
    filter: if filter is none and groups is none { ["nothing"] } else { filter },
    groups,
    ignore: Filter.of(@ignore.map(glob => copy glob.pattern)),
  }
}

// A plain version, which follows every route for each path by itself.
fn model_counts(file: File, draft: Draft, usable: [Draft]) -> Bool {
  if draft.ignore.any(glob => glob.matched.has(file)) { return false }
  if draft.filter.any(glob => glob.matched.has(file)) { return true }
  draft.targets(usable.size).any(g => model_counts(file, usable[g], usable[..g]))
}

test "the same values pass as in the plain version" (
  group_drafts: Drafts,
  value_drafts: Drafts,
  changed: List<File>,
) {
  groups: Groups = List.filled_by(group_drafts.size, g => group_drafts[g].value("g{g}", g))
  values = List.filled_by(value_drafts.size, v => value_drafts[v].value("v{v}", groups.size))
  passed = which_pass(values, groups, changed.map(file => Split(file.path)))
  for v, draft in value_drafts {
    expect passed[v] == changed.any(file => model_counts(file, draft, group_drafts))
  }
}

test "one path counts wherever it falls among the batches, and for no other batch" {
  groups: Groups = [Value { name: "c", filter: ["*.c"] }]
  values: List<Value> = [
    Value { name: "counted", groups: ["c"] },
    Value { name: "ignored", groups: ["c"], ignore: ["a.c"] },
  ]

  var changed = List.filled_by(2 * batch_size + 1, _ => Split("a.md"))
  changed[each(0, 63, 64, batch_size - 1, batch_size, 2 * batch_size)] = Split("a.c")
  expect which_pass(values, groups, changed) == [true, false]
}

test "a group that no value needs costs nothing" {
  // These patterns and paths would take minutes to match.
  slow: Filter = List.filled_by(100, i => "*{"a".repeat(2_000)}b{i}")
  changed = List.filled_by(1_000, i => "{"a".repeat(4_000)}{i}")
  groups: Groups = [
    Value { name: "slow", filter: slow },
    Value { name: "unused", groups: ["slow"] },
    Value { name: "used", filter: ["b"] },
  ]

  values: List<Value> = [Value { name: "v", groups: ["used"] }]
  expect which_pass(values, groups, changed.map(path => Split(path))) == [false]
}
