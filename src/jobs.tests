import ./matrix { Axis, Matrix, Value }

// A small world of filters and paths. Each row says by hand which paths its pattern matches.
table File | path: Str {
  readme   | "README.md"
  guide    | "docs/guide.md"
  main     | "src/main.c"
  windows  | "src/win/ui.c"
}

table Glob     | pattern: Str | matched: [File] {
  top_markdown | "*.md"       | [:readme]
  markdown     | "**/*.md"    | [:readme, :guide]
  top_source   | "src/*"      | [:main]
  source       | "src/**"     | [:main, :windows]
  windows      | "**/win/**"  | [:windows]
}

// The values' names are the same on each axis, and aren't in alphabetical order.
type Color = red | green | blue
type Globs = List<Glob> where it.size <= 2  // Empty stands for no filter.
type Shape = List<[Globs; 3]> where 1 <= it.size <= 3
type Ban = [Color?; 3]  // a value, or none, for each axis

fn axis_name(number: Int) -> Text { "axis{9 - number}" }

fn matrix_of(shape: Shape, bans: [Ban]) -> Matrix {
  axes = List.filled_by(shape.size, a => Axis {
    name: axis_name(a),
    values: Color.all.map(color => Value {
      name: color.name,
      filter: matrix.Filter.of(shape[a][Int(color)].map(glob => copy glob.pattern)),
    }),
  })

  var exclusions = List<matrix.Exclusion>()
  for ban in bans {
    var names = Map<matrix.Label, matrix.Label>()
    for a in reverse 0..shape.size {
      if ban[a] is some(color) { names[axis_name(a)] = color.name }
    }

    if not names.is_empty() { exclusions.push(names) }
  }

  Matrix { axes, exclusions }
}

// A plain version, which tries every combination.
fn model_jobs(shape: Shape, bans: [Ban], run: Run<File>) -> List<Map<Text, Text>> {
  var jobs = List<Map<Text, Text>>()
  for number in 0..3.pow(shape.size) {
    digits = List.filled_by(shape.size, a => number / 3.pow(shape.size - 1 - a) % 3)
    var job = Map<Text, Text>(), runs = true
    for a, digit in digits {
      job[axis_name(a)] = Color.all[digit].name
      globs = shape[a][digit]
      if run is :commit(changed)
          and not globs.is_empty()
          and not globs.any(glob => glob.matched.any(file => changed.has(file))) {
        runs = false
      }
    }

    for ban in bans {
      var named = 0, same = 0
      for a, digit in digits {
        if ban[a] is not none { named += 1 }
        if ban[a] == Color.all[digit] { same += 1 }
      }

      if named > 0 and same == named { runs = false }
    }

    if runs { jobs.push(job) }
  }

  jobs
}

test "an answer has the same jobs as the plain version, in the same order" (
  shape: Shape,
  bans: List<Ban>,
  changed: List<File>,
) {
  var tx = saved_state.fake_tx("ann", Moment.epoch())
  saved = Saved(edit tx, matrix_of(shape, bans))
  answer = answer_for(saved, :commit(changed.map(file => copy file.path)))
  expect json.encode(answer.jobs) == json.encode(model_jobs(shape, bans, :commit(changed)))

  full = answer_for(saved, :full)
  expect json.encode(full.jobs) == json.encode(model_jobs(shape, bans, :full))
  expect answer.jobs.all(job => full.jobs.has(job))
}

// Returns what's sent if the matrix is edited during each of the first `edits` answers. Here an
// answer is just the number of edits that came before its revision.
fn answer_with_edits(edits: Int) -> Int? {
  var tx = saved_state.fake_tx("ann", Moment.epoch()), versions = List<Saved>(), loads = 0
  for _ in 0..=edits { versions.push(Saved(edit tx, matrix_of([[[], [], []]], []))) }
  for_latest(
    () => {
      loads += 1
      copy versions[min(loads / 2, edits)]
    },
    saved => versions.find_where(version => version.revision == saved.revision),
  )
}

test "an answer that an edit overtook is never sent" {
  edits = each(0..max_tries)
  expect answer_with_edits(edits) == edits
  expect answer_with_edits(max_tries) fails error.Error { status: 503, .. }
}
