// Works out which of a matrix's jobs a commit's changed paths select, or a full run has.
import ./counting
import ./matrix { Axis, Exclusion, Group, Matrix, Value }
import ./paths { Split }

// The position of one value on each axis.
pub type Job = List<Int>

// What jobs are wanted for: the whole matrix, or a commit that changed these paths.
pub type Run<P> = full | commit(List<P>)

// Whether a value has neither a filter nor groups, or a changed path counts for it.
pub spec fn is_triggered(value: Value, groups: [Group], changed: [Split]) -> Bool {
  (value.filter is none and value.groups is none)
    or any path in changed { counting.counts_for(path.text, value, groups) }
}

// Whether `job` has a value from each axis, and for a commit, all of them are triggered.
pub spec fn is_wanted(job: [Int], axes: [Axis], groups: [Group], run: Run<Split>) -> Bool {
  job.size == axes.size and every i, axis in axes {
    0 <= job[i] < axis.values.size
      and if run is :commit(changed) { is_triggered(axis.values[job[i]], groups, changed) }
  }
}

// Whether `job` has every value that `exclusion` names.
pub spec fn is_dropped_by(job: [Int], axes: [Axis], exclusion: Exclusion) -> Bool {
  every axis_name, value_name in exclusion {
    any i, axis in axes {
      axis.name == axis_name and i < job.size and axis.values.get(job[i])?.name == value_name
    }
  }
}

pub spec fn is_excluded(job: [Int], matrix: Matrix) -> Bool {
  any exclusion in matrix.exclusions { is_dropped_by(job, matrix.axes, exclusion) }
}

// Jobs are ordered as words are in a dictionary: by the first axis, then the second, and so on.
pub spec fn comes_before(a: [Int], b: [Int]) -> Bool {
  claim if result { a != b }  // So no job is in an ordered list twice.

  if a.is_empty() or a.size != b.size { return false }
  last = a.size - 1
  if a[..last] == b[..last] { a[last] < b[last] } else { comes_before(a[..last], b[..last]) }
}

pub spec fn is_in_order(jobs: [Job]) -> Bool {
  every j in 0..jobs.size {
    every i in 0..j { comes_before(jobs[i], jobs[j]) }
  }
}

pub fn select(matrix: Matrix, run: Run<Split>) -> List<Job> {
  claim every job: Job {
    result.has(job)
      == (is_wanted(job, matrix.axes, matrix.listed_groups(), run) and not is_excluded(job, matrix))
  }

  claim is_in_order(result)

  wanted = wanted_jobs(matrix.axes, matrix.listed_groups(), run)
  var jobs = List<Job>()
  for done, job in wanted {
    invariant every x: Job {
      jobs.has(x) == (wanted[..done].has(x) and not is_excluded(x, matrix))
    }

    if not matrix.exclusions.any(exclusion => drops(exclusion, job, matrix.axes)) { jobs.push(job) }
  }

  jobs
}

// Touching more files never loses a job. It follows that the paths' order and repeats don't matter.
pub proof fn more_paths_never_lose_a_job(matrix: Matrix, few: List<Split>, more: List<Split>) {
  require every path in few {
    any other in more { other.text == path.text }
  }

  claim if select(matrix, :commit(few)) returns with_few
      and select(matrix, :commit(more)) returns with_more {
    every job in with_few { with_more.has(job) }
  }
}

pub proof fn no_job_runs_twice(matrix: Matrix, run: Run<Split>) {
  spec jobs = select(matrix, run)
  claim every j in 0..jobs.size {
    every i in 0..j { jobs[i] != jobs[j] }
  }
}

fn drops(exclusion: Exclusion, job: Job, axes: [Axis]) -> Bool {
  proved require job.size == axes.size, every i, axis in axes { 0 <= job[i] < axis.values.size }
  claim result == is_dropped_by(job, axes, exclusion)

  exclusion.all((axis_name, value_name) => {
    for i, axis in axes {
      if axis.name == axis_name and axis.values[job[i]].name == value_name { return true }
    }

    false
  })
}

fn wanted_jobs(axes: [Axis], groups: [Group], run: Run<Split>) -> List<Job> {
  proved require matrix.have_distinct_names(groups)
  claim every job: Job { result.has(job) == is_wanted(job, axes, groups, run) }
  claim is_in_order(result)

  :commit(changed) = run else return all_combinations(axes)
  unreached = unreached_values(axes, groups, changed)
  var jobs: List<Job> = [[]]
  for axis in axes {
    jobs = extended(jobs, triggered_positions(axis, groups, changed, unreached))
  }

  jobs
}

spec fn is_combination(job: [Int], axes: [Axis]) -> Bool {
  job.size == axes.size and every i, axis in axes { 0 <= job[i] < axis.values.size }
}

fn all_combinations(axes: [Axis]) -> List<Job> {
  claim every job: Job { result.has(job) == is_combination(job, axes) }
  claim is_in_order(result)

  var jobs: List<Job> = [[]]
  for axis in axes { jobs = extended(jobs, all_positions(axis)) }
  jobs
}

fn all_positions(axis: Axis) -> List<Int> {
  claim every p: Int { result.has(p) == (0 <= p < axis.values.size) }
  claim is_rising(result)

  List.filled_by(axis.values.size, position => position)
}

spec fn is_rising(positions: [Int]) -> Bool {
  every j in 0..positions.size {
    every i in 0..j { positions[i] < positions[j] }
  }
}

fn is_compound(value: Value) -> Bool { value.groups is not none or value.ignore is not none }

// Whether `unreached` has just those of the axis's compound values that aren't triggered.
spec fn is_judged(axis: Axis, groups: [Group], changed: [Split], unreached: Set<Value>) -> Bool {
  every value in axis.values {
    if is_compound(value) { unreached.has(value) != is_triggered(value, groups, changed) }
  }
}

// The compound values of all the axes are judged together, so that they share the work on groups.
fn unreached_values(axes: [Axis], groups: [Group], changed: [Split]) -> Set<Value> {
  proved require matrix.have_distinct_names(groups)
  claim every axis in axes { is_judged(axis, groups, changed, result) }

  compound = axes.flat_map(axis => axis.values.filter(value => is_compound(value)))
  Set.of(counting.unreached(compound, groups, changed))
}

fn triggered_positions(
  axis: Axis,
  groups: [Group],
  changed: [Split],
  unreached: Set<Value>,
) -> List<Int> {
  proved require is_judged(axis, groups, changed, unreached)
  claim every p: Int {
    result.has(p) == (0 <= p < axis.values.size and is_triggered(axis.values[p], groups, changed))
  }

  claim is_rising(result)

  var positions = List<Int>()
  for position, value in axis.values {
    passes = if is_compound(value) {
      not unreached.has(value)
    } else {
      passes_by_filter(value, changed)
    }

    if passes { positions.push(position) }
  }

  positions
}

// A value that has at most a filter is settled by its first match, so it needn't try the rest.
fn passes_by_filter(value: Value, changed: [Split]) -> Bool {
  claim result
    == (value.filter is none
      or any path in changed { counting.matches_any(value.filter, path.text) })

  filter = value.filter else return true
  filter.any(text => {
    pattern = Split(text)
    changed.any(path => paths.matches(pattern, path))
  })
}

// Returns each job with each of these positions on one more axis.
fn extended(jobs: [Job], positions: [Int]) -> List<Job> {
  proved require is_in_order(jobs), is_rising(positions)
  claim every job: Job {
    result.has(job)
      == (job.size > 0 and jobs.has(job[..job.size - 1]) and positions.has(job[job.size - 1]))
  }

  claim is_in_order(result)

  var longer = List<Job>()
  for j, job in jobs {
    for p, position in positions {
      invariant every x: Job {
        longer.has(x)
          == (x.size > 0
            and ((jobs[..j].has(x[..x.size - 1]) and positions.has(x[x.size - 1]))
              or (x[..x.size - 1] == job and positions[..p].has(x[x.size - 1]))))
      }

      invariant is_in_order(longer)

      longer.push(job + [position])
    }
  }

  longer
}
