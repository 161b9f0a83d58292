fn problem_with(text: Str) -> Text {
  _ = json.decode<Matrix>(text) catch e { return "{e}" }
  "none"
}

// Returns the JSON of a matrix whose axes have these numbers of values.
fn with_sizes(sizes: [Int]) -> Text {
  var axes = List<Text>()
  for number, size in sizes {
    values = List.filled_by(size, i => "\{\"name\":\"v{i}\"}").join(",")
    axes.push("\{\"name\":\"a{number}\",\"values\":[{values}]}")
  }

  "\{\"axes\":[{axes.join(",")}]}"
}

test "a matrix has 1 to 16 axes, and each has a value" {
  expect problem_with(with_sizes([1; 16])) == "none"
  expect problem_with(with_sizes([1; 17])).contains("1 to 16 axes")
  expect problem_with(with_sizes([])).contains("1 to 16 axes")
  expect problem_with(with_sizes([2, 0])).contains("must have a value")
}

test "a matrix has at most 10,000 combinations" {
  expect problem_with(with_sizes([100, 100])) == "none"
  expect problem_with(with_sizes([73, 137])).contains("10,000 combinations")

  // 2^64 would wrap to 0.
  expect problem_with(with_sizes([16; 16])).contains("10,000 combinations")
}

test "a name can't be empty, have a control character or be used twice" {
  expect problem_with(with_sizes([2]).replace("v1", `v\u0001`)).contains("control character")
  expect problem_with(with_sizes([2]).replace("v1", "")).contains("1 to 100 bytes")
  expect problem_with(with_sizes([2]).replace("v1", "v0")).contains("two values")
  expect problem_with(with_sizes([2, 2]).replace("a1", "a0")).contains("two axes")
}

test "a filter needs a pattern, and each has to be valid" {
  with_filter = with_sizes([1]).replace(`"v0"`, `"v0","filter":FILTER`)
  expect problem_with(with_filter.replace("FILTER", `["src/**"]`)) == "none"
  expect problem_with(with_filter.replace("FILTER", "[]")).contains("must have a pattern")
  expect problem_with(with_filter.replace("FILTER", `["a","**.md"]`)).contains("filter[1]")
}

test "an ignore needs a filter beside it, and follows a filter's rules" {
  with_ignore = with_sizes([1]).replace(`"v0"`, `"v0","filter":["a"],"ignore":IGNORE`)
  expect problem_with(with_ignore.replace("IGNORE", `["**"]`)) == "none"
  expect problem_with(with_ignore.replace("IGNORE", "[]")).contains("must have a pattern")
  expect problem_with(with_ignore.replace("IGNORE", `["a","**.md"]`)).contains("ignore[1]")
  expect json.decode<Matrix>(with_ignore.replace("IGNORE", `["a","b?"]`)).foreign_pattern()
    == "axes[0].values[0].ignore[1]"

  alone = with_sizes([1]).replace(`"v0"`, `"v0","ignore":["a"]`)
  expect problem_with(alone).contains("can't have ignore without")
}

test "the first foreign pattern is found, whichever axis and value have it" {
  text = with_sizes([1, 1, 4])
    .replace(`"v1"`, `"v1","filter":["a"]`)
    .replace(`"v3"`, `"v3","filter":["a","b?","!c"]`)
  expect json.decode<Matrix>(text).foreign_pattern() == "axes[2].values[3].filter[1]"
  expect json.decode<Matrix>(text.replace("?", "").replace("!", "")).foreign_pattern() is none
}

test "a pattern is foreign if it begins with ! or has one of seven characters anywhere" {
  for code in 0..256 {
    char = Char(u8(code))
    is_listed = [0, 10, 13, 63, 91, 92, 123].has(code)
    expect is_foreign("{char}a") == (is_listed or char == '!')
    for pattern in ["a{char}b", "a/{char}b", "a/b{char}"] {
      expect is_foreign(pattern) == is_listed
    }
  }
}

test "a malformed pattern's message is about its first flaw, unless it begins with !" {
  with_filter = with_sizes([1]).replace(`"v0"`, `"v0","filter":["PATTERN"]`)
  for (pattern, message) in [
    ("a".repeat(4_097) + "//**b", "over 4,096 bytes"),
    ("a//**b", "a segment that's empty"),
    ("a/**b", "** as a whole segment"),
  ] {
    expect problem_with(with_filter.replace("PATTERN", pattern)).contains(message)
    expect problem_with(with_filter.replace("PATTERN", "!{pattern}")).contains("begin with !")
  }
}
