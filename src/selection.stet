// Works out which of a matrix's jobs a commit's changed paths select, or a full run has.
import ./counting
import ./matrix { Axis, Exclusion, Group, Matrix, Value }
import ./paths { Split }

// A job, as the position of its value on each axis. `named.Job` has their names instead.
pub type JobPositions = List<Int>

// What jobs are asked for: the whole matrix, or a commit that changed these paths.
pub type Run<P> = full | commit(List<P>)

// Whether a value has neither a filter nor groups, or a changed path counts for it.
pub spec fn passes(value: Value, groups: [Group], changed: [Split]) -> Bool {
  (value.filter is none and value.groups is none) or counting.any_counts_for(changed, value, groups)
}

// Whether `job` has a value from each axis, and for a commit, all of them pass.
pub spec fn is_needed(job: [Int], axes: [Axis], groups: [Group], run: Run<Split>) -> Bool {
  job.size == axes.size and every i, axis in axes {
    0 <= job[i] < axis.values.size
      and if run is :commit(changed) { passes(axis.values[job[i]], groups, changed) }
  }
}

// Whether `job` has every value that `exclusion` names.
pub spec fn is_dropped_by(job: [Int], axes: [Axis], exclusion: Exclusion) -> Bool {
  every axis_name, value_name in exclusion {
    any i, axis in axes {
      axis.name == axis_name and i < job.size and axis.values.get(job[i])?.name == value_name
    }
  }
}

pub spec fn is_excluded(job: [Int], matrix: Matrix) -> Bool {
  any exclusion in matrix.exclusions { is_dropped_by(job, matrix.axes, exclusion) }
}

// Jobs are ordered as words are in a dictionary: by the first axis, then the second, and so on.
pub spec fn comes_before(a: [Int], b: [Int]) -> Bool {
  claim if result { a != b }  // So no job is in an ordered list twice.

  if a.is_empty() or a.size != b.size { return false }
  last = a.size - 1
  if a[..last] == b[..last] { a[last] < b[last] } else { comes_before(a[..last], b[..last]) }
}

pub spec fn is_in_order(jobs: [JobPositions]) -> Bool {
  every j in 0..jobs.size {
    every i in 0..j { comes_before(jobs[i], jobs[j]) }
  }
}

pub fn select(matrix: Matrix, run: Run<Split>) -> List<JobPositions> {
  claim every job: JobPositions {
    result.has(job)
      == (is_needed(job, matrix.axes, matrix.listed_groups(), run) and not is_excluded(job, matrix))
  }

  claim is_in_order(result)

  needed = needed_jobs(matrix.axes, matrix.listed_groups(), run)
  var jobs = List<JobPositions>()
  for done, job in needed {
    invariant every x: JobPositions {
      jobs.has(x) == (needed[..done].has(x) and not is_excluded(x, matrix))
    }

    if not matrix.exclusions.any(exclusion => drops(exclusion, job, matrix.axes)) { jobs.push(job) }
  }

  jobs
}

// Touching more files never loses a job. It follows that the paths' order and repeats don't matter.
pub proof fn more_paths_never_lose_a_job(matrix: Matrix, few: List<Split>, more: List<Split>) {
  require every path in few {
    any other in more { other.text == path.text }
  }

  claim if select(matrix, :commit(few)) returns with_few
      and select(matrix, :commit(more)) returns with_more {
    every job in with_few { with_more.has(job) }
  }
}

fn drops(exclusion: Exclusion, job: JobPositions, axes: [Axis]) -> Bool {
  proved require job.size == axes.size, every i, axis in axes { 0 <= job[i] < axis.values.size }
  claim result == is_dropped_by(job, axes, exclusion)

  exclusion.all((axis_name, value_name) => {
    for i, axis in axes {
      if axis.name == axis_name and axis.values[job[i]].name == value_name { return true }
    }

    false
  })
}

fn needed_jobs(axes: [Axis], groups: [Group], run: Run<Split>) -> List<JobPositions> {
  proved require matrix.have_distinct_names(groups)
  claim every job: JobPositions { result.has(job) == is_needed(job, axes, groups, run) }
  claim is_in_order(result)

  var jobs: List<JobPositions> = [[]]
  for positions in passing_positions(axes, groups, run) { jobs = extended(jobs, positions) }
  jobs
}

spec fn is_rising(positions: [Int]) -> Bool {
  every j in 0..positions.size {
    every i in 0..j { positions[i] < positions[j] }
  }
}

// Whether `positions` has just those of the axis's values that pass, in order.
spec fn are_passing(positions: [Int], axis: Axis, groups: [Group], run: Run<Split>) -> Bool {
  is_rising(positions) and every p: Int {
    positions.has(p)
      == (0 <= p < axis.values.size
        and if run is :commit(changed) { passes(axis.values[p], groups, changed) })
  }
}

// Returns the positions of the values that pass, for each axis.
fn passing_positions(axes: [Axis], groups: [Group], run: Run<Split>) -> List<List<Int>> {
  proved require matrix.have_distinct_names(groups)
  claim result.size == axes.size
  claim every i, axis in axes { are_passing(result[i], axis, groups, run) }

  :commit(changed) = run else return axes.map(axis => List.filled_by(axis.values.size, p => p))

  // There are two routes here, for speed. A plain value is settled by its first match, while
  // `counting` finds every match, so that an ignore can take some away. It's given the other values
  // of all the axes at once, so that they share the work on groups.
  others = axes.flat_map(axis => axis.values.filter(value => not is_plain(value)))
  others_passed = counting.which_pass(others, groups, changed)
  var by_axis = List<List<Int>>(), next_other = 0
  for a, axis in axes {
    invariant next_other <= others.size and others[next_other..] == others_from(axes[a..], 0)

    var positions = List<Int>()
    for position, value in axis.values {
      invariant next_other <= others.size
        and others[next_other..] == others_from(axes[a..], position)

      is_passing = if is_plain(value) {
        passes_by_filter(value, changed)
      } else {
        prove others[next_other] == value
        next_other += 1
        others_passed[next_other - 1]
      }

      prove is_passing == passes(value, groups, changed)
      if is_passing { positions.push(position) }
    }

    by_axis.push(positions)
  }

  by_axis
}

// The values that aren't plain, from this position on the first of the axes.
spec fn others_from(axes: [Axis], position: Int) -> [Value] {
  if axes.is_empty() or not (0 <= position <= axes[0].values.size) { return [] }
  axes[0].values[position..].filter(value => not is_plain(value))
    + axes[1..].flat_map(axis => axis.values.filter(value => not is_plain(value)))
}

fn is_plain(value: Value) -> Bool { value.groups is none and value.ignore is none }

fn passes_by_filter(value: Value, changed: [Split]) -> Bool {
  claim result
    == (value.filter is none
      or any path in changed { counting.matches_any(value.filter, path.text) })

  filter = value.filter else return true
  filter.any(text => {
    pattern = Split(text)
    changed.any(path => paths.matches(pattern, path))
  })
}

// Returns each job with each of these positions on one more axis.
fn extended(jobs: [JobPositions], positions: [Int]) -> List<JobPositions> {
  proved require is_in_order(jobs), is_rising(positions)
  claim every job: JobPositions {
    result.has(job)
      == (job.size > 0 and jobs.has(job[..job.size - 1]) and positions.has(job[job.size - 1]))
  }

  claim is_in_order(result)

  var longer = List<JobPositions>()
  for j, job in jobs {
    for p, position in positions {
      invariant every x: JobPositions {
        longer.has(x)
          == (x.size > 0
            and ((jobs[..j].has(x[..x.size - 1]) and positions.has(x[x.size - 1]))
              or (x[..x.size - 1] == job and positions[..p].has(x[x.size - 1]))))
      }

      invariant is_in_order(longer)

      longer.push(job + [position])
    }
  }

  longer
}
