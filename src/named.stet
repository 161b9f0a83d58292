// The jobs as a runner is sent them, by name. selection.stet works with positions on the axes, so
// the rules are stated again here, in the words of the matrix and the commit.
part proofs/named

import ./counting
import ./matrix { Axis, Exclusion, Group, Matrix, Value }
import ./paths { ChangedPath, Split }
import ./selection { Run }

// Maps the name of every axis to the name of one of its values.
pub type Job = Map<Text, Text>

// Whether a value has neither a filter nor groups, or a changed path counts for it.
pub spec fn passes(value: Value, groups: [Group], changed: [ChangedPath]) -> Bool {
  (value.filter is none and value.groups is none)
    or any path in changed { counting.counts_for(path, value, groups) }
}

// A value that was stored before there were groups and ignores passes by the rule of that time.
pub proof fn an_older_value_passes_as_it_did(
  value: Value,
  groups: [Group],
  changed: [ChangedPath],
) {
  require value.groups is none, value.ignore is none
  claim passes(value, groups, changed)
    == (value.filter is none
      or (value.filter is some(filter) and any pattern in filter {
        any path in changed { paths.path_fits(pattern, path) }
      }))
}

spec fn names_only_axes(job: Job, axes: [Axis]) -> Bool {
  every name, _ in job {
    any axis in axes { axis.name == name }
  }
}

// Whether `job` gives each axis a value that passes, and has nothing else. In a full run, any of
// the axis's values will do.
pub spec fn is_needed(job: Job, matrix: Matrix, run: Run<ChangedPath>) -> Bool {
  names_only_axes(job, matrix.axes) and every axis in matrix.axes {
    any value in axis.values {
      job.get(axis.name) == value.name
        and if run is :commit(changed) { passes(value, matrix.listed_groups(), changed) }
    }
  }
}

pub spec fn has_all_of(job: Job, exclusion: Exclusion) -> Bool {
  every axis_name, value_name in exclusion { job.get(axis_name) == value_name }
}

pub spec fn is_excluded(job: Job, matrix: Matrix) -> Bool {
  any exclusion in matrix.exclusions { has_all_of(job, exclusion) }
}

// Where each of the job's values is listed on its axis.
pub spec fn positions_of(job: Job, axes: [Axis]) -> [Int] {
  axes.map(axis => axis.values.find_where(value => job.get(axis.name) == value.name) else -1)
}

pub fn select(matrix: Matrix, run: Run<ChangedPath>) -> List<Job> {
  // Every job in the answer has only values that pass, and isn't excluded.
  claim every job in result { is_needed(job, matrix, run) and not is_excluded(job, matrix) }

  // No such job is skipped.
  claim every job: Job {
    if is_needed(job, matrix, run) and not is_excluded(job, matrix) { result.has(job) }
  }

  // Each is listed once, in the order of the matrix's values.
  claim every j in 0..result.size {
    every i in 0..j { result[i] != result[j] }
  }

  claim selection.is_in_order(result.map(job => positions_of(job, matrix.axes)))

  // Each path is split into its segments once, and not for each pattern.
  prepared_run: Run<Split> = match run {
    :full => :full
    :commit(changed) => :commit(changed.map(path => Split(path)))
  }

  selected = selection.select(matrix, prepared_run)
  jobs = selected.map(positions => by_name(positions, matrix.axes))
  proof {
    none_is_wrong(jobs, selected, matrix, prepared_run, run)
    none_is_skipped(jobs, selected, matrix, prepared_run, run)
    order_is_kept(jobs, selected, matrix.axes)
  }

  jobs
}

// A nightly build never misses a job that some commit would have run.
pub proof fn a_full_run_has_every_commits_jobs(matrix: Matrix, changed: List<ChangedPath>) {
  claim if select(matrix, :commit(changed)) returns some_jobs
      and select(matrix, :full) returns all_jobs {
    every job in some_jobs { all_jobs.has(job) }
  }
}

// Whether `job` has the names of the values at these positions, and nothing else.
spec fn stands_for(job: Job, positions: [Int], axes: [Axis]) -> Bool {
  positions.size == axes.size and names_only_axes(job, axes) and every i, axis in axes {
    0 <= positions[i] < axis.values.size and job.get(axis.name) == axis.values[positions[i]].name
  }
}

fn by_name(positions: selection.JobPositions, axes: matrix.Axes) -> Job {
  proved require positions.size == axes.size,
    every i, axis in axes { 0 <= positions[i] < axis.values.size }
  claim stands_for(result, positions, axes)

  var job = Job()
  for i, axis in axes {
    invariant names_only_axes(job, axes)
    invariant every k in 0..i { job.get(axes[k].name) == axes[k].values[positions[k]].name }

    job[axis.name] = axis.values[positions[i]].name
  }

  job
}
