// Value number `v` of each axis is filtered by the folder "dir{v % 3}".
fn axes_with(sizes: [Int]) -> List<Axis> {
  List.filled_by(sizes.size, a => Axis {
    name: "a{a}",
    values: List.filled_by(sizes[a], v => Value { name: "a{a}v{v}", filter: ["dir{v % 3}/**"] }),
  })
}

// A plain version for a commit that doesn't touch dir1. It counts through every combination.
fn model_jobs(sizes: [Int]) -> List<List<(Text, Text)>> {
  var jobs = List<List<(Text, Text)>>(), digits = List.filled(sizes.size, 0)
  loop {
    if digits.all(v => v % 3 != 1) {
      jobs.push(List.filled_by(sizes.size, a => ("a{a}", "a{a}v{digits[a]}")))
    }

    var a = sizes.size - 1
    while digits[a] == sizes[a] - 1 {
      if a == 0 { return jobs }
      digits[a] = 0
      a -= 1
    }

    digits[a] += 1
  }
}

test "jobs have the right names on the widest and the longest matrices" {
  sizes = each<List<Int>>([3, 1, 4, 1, 1, 3, 1, 1, 2, 1, 1, 1, 5, 1, 1, 3], [1_000], [12, 300])
  jobs = select(Matrix { axes: axes_with(sizes) }, :commit(["dir0/a", "dir2/b"]))
  expect jobs.map(job => job.map((axis, value) => (axis, value))) == model_jobs(sizes)
}
