// The headers If-Match and If-None-Match, with which an edit says what it expects to replace.
//
// The library's `check_preconditions` isn't used, since it skips what it can't read in a list that
// also has a tag. It would also begin to refuse some edits for their If-Unmodified-Since.
import error
import server/http { Request }

// The tags are as they were sent, with their quotes and any W/.
type Condition = star | tags(List<Text>)

pub fn etag(revision: Str) -> Text { "\"{revision}\"" }

// Fails unless the request may edit a matrix that has this revision, which is none if there's no
// such matrix. Call it inside the change, so that no other edit can come in between.
pub fn check(request: Request, revision: Text?) {
  claim if succeeds {
    last allows(_, _, judged) returned true and judged == revision
  }

  (if_match, if_none_match) = (sent(request, "if-match"), sent(request, "if-none-match"))
  if not allows(if_match, if_none_match, revision) {
    fail error.new(412, "the matrix isn't as If-Match or If-None-Match expects")
  }
}

fn allows(if_match: Condition?, if_none_match: Condition?, revision: Text?) -> Bool {
  // An edit on condition of one revision goes ahead for that one, and no other.
  claim every expected: Text {
    if if_match is some(:tags([only])) and only == etag(expected) and if_none_match is none {
      result == (revision == expected)
    }
  }

  claim if result and if_match is some(:tags(wanted)) {
    revision is some(current) and wanted.has(etag(current))
  }

  claim if result and if_match is some(:star) { revision is not none }
  claim if result and if_none_match is some(:star) { revision is none }
  claim if if_match is none and if_none_match is none { result }

  tag = etag(revision else return if_match is none)
  if if_match is some(:tags(wanted)) and not wanted.has(tag) { return false }

  // As in HTTP, a weak tag only counts here.
  match if_none_match {
    none => true
    some(:star) => false
    some(:tags(unwanted)) => not unwanted.has(tag) and not unwanted.has("W/{tag}")
  }
}

fn sent(request: Request, header: http.HeaderToRead) -> Condition? {
  // A header that's there is never taken for one that isn't.
  claim if succeeds {
    last Request.header(_, name) returned text
      and identical(name, header)
      and (result is none) == (text is none)
  }

  text = try request.header(header)
  parse(text) else fail error.bad_request("a condition must be * or revisions in double quotes")
}

const separators = ascii_set(", \t")

// A list may have empty items, but needs at least one tag. A tag may have a comma in it.
fn parse(header: Str) -> Condition? {
  if header == "*" { return :star }
  var tags = List<Text>(), rest = header.trim_chars(separators)
  loop {
    (inside, after_quote) = (try rest.trim_prefix("W/").strip_prefix(`"`)).cut('"')
    after = try after_quote
    if inside.bytes.any(byte => byte <= ' ') { return none }
    tags.push(rest[..rest.size - after.size])
    if after.is_empty() { return :tags(tags) }
    rest = (try after.trim_start().strip_prefix(",")).trim_chars(separators)
  }
}
