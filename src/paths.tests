import ./matrix { Pattern }

fn is_match(pattern: Str, path: Str) -> Bool { matches(Split(pattern), Split(path)) }

test "a single star stays inside one segment" {
  expect is_match("src/*.c", each("src/main.c", "src/.c", "src/a.c.c", "src/é.c"))
  expect not is_match("src/*.c", each("src/win/main.c", "main.c", "src/main.cc", "lib/src/a.c"))
  expect not is_match("a*b", "a/b")
  expect is_match("*", ".gitignore") and not is_match("*", "docs/index.md")
}

test "a double star matches any number of whole segments" {
  expect is_match("src/**/test.c", each("src/test.c", "src/a/test.c", "src/a/.b/c/test.c"))
  expect not is_match("src/**/test.c", each("src/a/my_test.c", "srcs/test.c", "src/test.c/a"))
  expect is_match("docs/**", each("docs", "docs/a/b.md")) and not is_match("docs/**", "docs2/a")
  expect is_match("**/a/b/**/a/c", "a/a/b/a/b/a/c")
}

test "every other character stands for itself" {
  special = each("app/[id]/page.tsx", "a?.c", "!a", `{a,b}`, `a\b`)
  expect is_match(special, special)
  expect not is_match("a?.c", "ab.c") and not is_match("[ab]", "a") and not is_match("A", "a")
}

test "a pattern full of stars doesn't take exponential time" {
  expect not is_match("*a".repeat(100) + "b", "a".repeat(1_000))
  expect not is_match("**/a/".repeat(100) + "b", "a/".repeat(1_000) + "a")
}

test "a path or a pattern that could never match as it was meant to is refused" {
  bad = each("", "/src", "src/", "a//b", "./a", "a/../b", "a".repeat(4_097))
  expect ChangedPath.of(bad) is none and Pattern.of(bad) is none
  expect Pattern.of(each("**.md", "a**", "a/***/b")) is none
  expect ChangedPath.of(each("a**", "...", "a".repeat(4_096))) is not none
}

test "a leading ! doesn't change whether a stored pattern can be read" {
  for rest in all_texts(["a", ".", "*", "/"], 5) + ["a".repeat(4_095), "a".repeat(4_096)] {
    expect (Pattern.of("!{rest}") is none) == (Pattern.of("a{rest}") is none)
  }
}

test "a path is mangled if it begins with a quote or has NUL, CR or LF anywhere" {
  for code in 0..256 {
    char = Char(u8(code))
    is_listed = [0, 10, 13].has(code)
    expect (ChangedPath.of("{char}a") is none) == (is_listed or char is '"' | '/')
    for path in ["a{char}b", "a/{char}b", "a/b{char}"] {
      expect (ChangedPath.of(path) is none) == (is_listed or (char == '/' and path != "a/b"))
    }
  }
}

// A plain version, which reads the whole pattern a byte at a time and never splits it. It's given
// a slash after each segment, including the last.
fn model_matches(pattern: Str, path: Str, starts_segment: Bool) -> Bool {
  if starts_segment and pattern.strip_prefix("**/") is some(rest) {
    return model_matches(rest, path, true)
      or (path.cut('/').1 is some(deeper) and model_matches(pattern, deeper, true))
  }

  if pattern.is_empty() or path.is_empty() { return pattern == path }
  if pattern[0] == '*' {
    return model_matches(pattern[1..], path, false)
      or (path[0] != '/' and model_matches(pattern, path[1..], false))
  }

  pattern[0] == path[0] and model_matches(pattern[1..], path[1..], path[0] == '/')
}

fn all_texts(alphabet: [Str], longest: Int) -> List<Text> {
  if longest == 0 { return [""] }
  [""] + all_texts(alphabet, longest - 1).flat_map(text => alphabet.map(last => "{text}{last}"))
}

test "every short pattern and path agree with the plain version" {
  paths = all_texts(["a", "b", "/"], 5).filter(path => ChangedPath.of(path) is not none)
  for pattern in all_texts(["a", "b", "*", "/"], 6) {
    if Pattern.of(pattern) is none { continue }
    for path in paths {
      expect is_match(pattern, path) == model_matches("{pattern}/", "{path}/", true)
    }
  }
}
