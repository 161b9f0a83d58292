// The lemmas that show why a job's names and its positions say the same thing.
part of named

// Whether both are full runs, or both are commits with the same paths.
spec fn is_same_run(prepared_run: Run<Split>, run: Run<ChangedPath>) -> Bool {
  :commit(changed) = run else return prepared_run is :full
  prepared_run is :commit(parts)
    and parts.size == changed.size
    and every i in 0..parts.size { parts[i].text == changed[i] }
}

// This and the lemmas below hold because no two axes, or values of one axis, have the same name.
proof fn same_values_pass(
  job: Job,
  positions: [Int],
  matrix: Matrix,
  prepared_run: Run<Split>,
  run: Run<ChangedPath>,
) {
  require stands_for(job, positions, matrix.axes), is_same_run(prepared_run, run)
  claim is_needed(job, matrix, run)
    == selection.is_needed(positions, matrix.axes, matrix.listed_groups(), prepared_run)
}

proof fn same_exclusions(job: Job, positions: [Int], matrix: Matrix) {
  require stands_for(job, positions, matrix.axes)
  claim is_excluded(job, matrix) == selection.is_excluded(positions, matrix)
}

proof fn same_job(a: Job, at_a: [Int], b: Job, at_b: [Int], axes: [Axis]) {
  require stands_for(a, at_a, axes), stands_for(b, at_b, axes)
  claim (a == b) == (at_a == at_b)

  if a == b { prove stands_for(a, at_b, axes) }
}

spec fn all_stand_for(jobs: [Job], selected: [selection.JobPositions], axes: [Axis]) -> Bool {
  jobs.size == selected.size and every k in 0..jobs.size { stands_for(jobs[k], selected[k], axes) }
}

// What `selection.select` claims of its result.
spec fn is_selection(
  selected: [selection.JobPositions],
  matrix: Matrix,
  prepared_run: Run<Split>,
) -> Bool {
  every positions: selection.JobPositions {
    selected.has(positions)
      == (selection.is_needed(positions, matrix.axes, matrix.listed_groups(), prepared_run)
        and not selection.is_excluded(positions, matrix))
  }
}

proof fn none_is_wrong(
  jobs: [Job],
  selected: [selection.JobPositions],
  matrix: Matrix,
  prepared_run: Run<Split>,
  run: Run<ChangedPath>,
) {
  require all_stand_for(jobs, selected, matrix.axes), is_selection(selected, matrix, prepared_run)
  require is_same_run(prepared_run, run)
  claim every k, job in jobs { is_needed(job, matrix, run) and not is_excluded(job, matrix) } by {
    same_values_pass(job, selected[k], matrix, prepared_run, run)
    same_exclusions(job, selected[k], matrix)
  }
}

proof fn none_is_skipped(
  jobs: [Job],
  selected: [selection.JobPositions],
  matrix: Matrix,
  prepared_run: Run<Split>,
  run: Run<ChangedPath>,
) {
  require all_stand_for(jobs, selected, matrix.axes), is_selection(selected, matrix, prepared_run)
  require is_same_run(prepared_run, run)
  claim every job: Job {
    if is_needed(job, matrix, run) and not is_excluded(job, matrix) { jobs.has(job) }
  } by {
    spec positions = positions_of(job, matrix.axes)
    same_values_pass(job, positions, matrix, prepared_run, run)
    if selected.find(positions) is some(k) {
      same_job(jobs[k], selected[k], job, positions, matrix.axes)
    }
  }
}

proof fn order_is_kept(jobs: [Job], selected: [selection.JobPositions], axes: [Axis]) {
  require all_stand_for(jobs, selected, axes), selection.is_in_order(selected)
  claim every j in 0..jobs.size {
    every i in 0..j { jobs[i] != jobs[j] }
  } by {
    same_job(jobs[i], selected[i], jobs[j], selected[j], axes)
  }

  claim jobs.map(job => positions_of(job, axes)) == selected
}
