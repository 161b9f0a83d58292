import json

const example = json.decode<Matrix>(`
  {"axes": [
    {"name": "platform", "values": [
      {"name": "windows", "filter": ["src/win/**", "src/shared/**"]},
      {"name": "linux"}]},
    {"name": "compiler", "values": [
      {"name": "new", "filter": ["src/**"]},
      {"name": "old", "filter": ["src/*/*.c"]}]}]}
  `)

fn jobs_for(matrix: Matrix, changed: [Str]) -> List<JobPositions> {
  select(matrix, :commit(changed.map(path => Split(path))))
}

test "a job needs every one of its values to pass" {
  expect jobs_for(example, ["src/shared/a.c"]) == [[0, 0], [0, 1], [1, 0], [1, 1]]
  expect jobs_for(example, ["src/win/ui/a.c"]) == [[0, 0], [1, 0]]
  expect jobs_for(example, ["src/unix/a.c"]) == [[1, 0], [1, 1]]
  expect jobs_for(example, ["docs/a.md"]).is_empty()
}

test "a job's values may pass by different paths" {
  expect jobs_for(example, ["src/win/a.h", "src/unix/a.c"]).has([0, 1])
}

test "with no changed paths, only the values that have no filter run" {
  values: List<Value> = [Value { name: "a", filter: ["**"] }, Value { name: "b" }]
  expect jobs_for(Matrix { axes: [Axis { name: "x", values }] }, []) == [[1]]
}

fn excluding(exclusions: Str) -> Matrix {
  Matrix { ..example, exclusions: json.decode<List<Exclusion>>(exclusions) }
}

test "an exclusion drops every job that has all of its values, whatever the filters match" {
  changed = ["src/shared/a.c"]
  expect jobs_for(excluding(`[{"platform":"windows","compiler":"old"}]`), changed)
    == [[0, 0], [1, 0], [1, 1]]
  expect jobs_for(excluding(`[{"compiler":"old"}]`), changed) == [[0, 0], [1, 0]]
  expect jobs_for(excluding(`[{"compiler":"old"},{"platform":"linux"}]`), changed) == [[0, 0]]
  expect jobs_for(excluding(`[{"compiler":"old"},{"compiler":"new"}]`), changed).is_empty()
}

test "a full run has every job that isn't excluded" {
  expect select(example, :full) == [[0, 0], [0, 1], [1, 0], [1, 1]]
  expect select(excluding(`[{"platform":"windows","compiler":"old"}]`), :full)
    == [[0, 0], [1, 0], [1, 1]]
  expect select(excluding(`[{"compiler":"old"},{"compiler":"new"}]`), :full).is_empty()
}

test "an exclusion tells apart two axes whose values have the same names" {
  values: List<Value> = [Value { name: "on" }, Value { name: "off" }]
  axes: List<Axis> = [Axis { name: "tls", values }, Axis { name: "debug", values }]
  matrix = Matrix { axes, exclusions: [Map.of_pairs([("debug", "on")])] }
  expect jobs_for(matrix, []) == [[0, 1], [1, 1]]
}
