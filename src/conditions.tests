test "a list may have any spacing, empty items, weak tags, and commas inside a tag" {
  expect parse(`"a"`) == :tags([`"a"`])
  expect parse(`"*",""`) == :tags([`"*"`, `""`])
  expect parse(", \"a\"\t,, W/\"b\" ,\"c,é\",") == :tags([`"a"`, `W/"b"`, `"c,é"`])
}

test "a condition with any part that can't be read is refused" {
  bad_tags: List<Text> = ["a", `"`, `"a`, `a"`, `'a'`, `"a"b`, `"a b"`, `w/"a"`, `W/W/"a"`, "W/*"]
  bad_lists: List<Text> = ["", ",", `"a""b"`, `"a"; "b"`, `"a, "b"`, "**", "*,", "*, *", `*, "a"`]
  for tag in bad_tags {
    for header in [tag, "{tag}, \"c\"", "\"c\", {tag}"] { expect parse(header) is none }
  }

  for header in bad_lists { expect parse(header) is none }
}

test "the current tag is found at the end of a long list" {
  listed = parse(List.filled_by(900, i => etag(i.zero_pad(32))).join(", "))
  expect allows(listed, none, 899.zero_pad(32)) and not allows(listed, none, 900.zero_pad(32))
}
