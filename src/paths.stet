// Changed paths, and the patterns that filters match them with.
part proofs/paths

import ./wildcards

// A path that has one of these is most likely a list of paths that wasn't split properly.
const list_separators = ascii_set("\0\r\n")

// A path from the top of the repository, as `git diff -z` prints it. Any other spelling, such as
// ./a or /a, is refused, since it would miss its filters and a job would be skipped without a word.
// Quoting a path or joining several can also make it too long, so those are reported first.
pub type ChangedPath = Text
  where not it.starts_with(`"`),
    "can't begin with a quote. Give git -z, so that it doesn't add one",
    it.find_in(list_separators) is none, "can't have NUL, CR or LF. Send each path by itself",
    it.size <= 4_096, "can't be over 4,096 bytes",
    has_plain_segments(it), "can't have a segment that's empty, . or .."

// The first rule only chooses the message for a malformed exception, such as `!**/*.md`. One that's
// well formed is refused by `is_foreign`.
pub type Pattern = Text
  where not it.starts_with("!") or is_well_formed(it),
    "can't begin with !, since only * and ** are wildcards. To leave paths out, put them in ignore",
    it.size <= 4_096, "can't be over 4,096 bytes",
    has_plain_segments(it), "can't have a segment that's empty, . or ..",
    has_whole_double_stars(it), "can only have ** as a whole segment"

fn is_well_formed(pattern: Str) -> Bool {
  pattern.size <= 4_096 and has_plain_segments(pattern) and has_whole_double_stars(pattern)
}

fn has_whole_double_stars(pattern: Str) -> Bool {
  pattern.split('/').all(segment => segment == "**" or not segment.contains("**"))
}

fn has_plain_segments(path: Str) -> Bool {
  path.split('/').all(segment => segment is not "" | "." | "..")
}

// Whether a pattern looks like another tool's, as `*.[ch]` and `!docs/**` do. It would only match a
// file with just that name, so its jobs would be skipped without a word. This can't be a rule of
// Pattern's, because matrices that were stored with such patterns still have to open.
pub spec fn has_foreign_syntax(pattern: Str) -> Bool {
  pattern.bytes.first() == '!'
    or any byte in pattern.bytes { byte is '?' | '[' | '{' | '\\' | '\0' | '\r' | '\n' }
}

const foreign_bytes = ascii_set("?[\{\\\0\r\n")

pub fn is_foreign(pattern: Str) -> Bool {
  claim result == has_foreign_syntax(pattern)

  pattern.starts_with("!") or pattern.find_in(foreign_bytes) is not none
}

data Segment { bytes: [u8] }

spec fn segments_of(text: Str) -> [Segment] { text.parts('/').map(bytes => Segment { bytes }) }

fn is_star(byte: u8) -> Bool { byte == '*' }
fn is_same(a: u8, b: u8) -> Bool { a == b }
fn is_double_star(segment: Segment) -> Bool { segment.bytes == "**" }

// In a segment, a star stands for any number of bytes, and any other byte stands for itself.
fn segment_matches(pattern: Segment, segment: Segment) -> Bool {
  claim result == wildcards.fits(pattern.bytes, segment.bytes, is_star, is_same, 0, 0)

  wildcards.matches(pattern.bytes, segment.bytes, is_star, is_same)
}

// In a path, a double star stands for any number of segments, and anything else for just one.
pub spec fn path_fits(pattern: Str, path: Str) -> Bool {
  wildcards.fits(segments_of(pattern), segments_of(path), is_double_star, segment_matches, 0, 0)
}

// A path or a pattern that's split once, to be matched many times.
pub type Split { pub readonly text: Str, segments: List<Segment> }
  claim @segments == segments_of(@text)

pub fn Split.new(text: Str) -> Split {
  claim result.text == text

  Split { text, segments: text.bytes.split('/').list().map(bytes => Segment { bytes }) }
}

pub fn matches(pattern: Split, path: Split) -> Bool {
  claim result == path_fits(pattern.text, path.text)

  wildcards.matches(pattern.segments, path.segments, is_double_star, segment_matches)
}

// A single star never matches across a slash, so a pattern that has no double star only matches
// paths that are exactly as deep as it is.
pub proof fn single_stars_keep_the_depth(pattern: Str, path: Str) {
  require not pattern.parts('/').has("**"), path_fits(pattern, path)
  claim pattern.parts('/').size == path.parts('/').size

  (pieces, items) = (segments_of(pattern), segments_of(path))
  wildcards.plain_pieces_take_one_each(
    pieces,
    items,
    is_double_star,
    segment_matches,
    0,
    pieces.size,
    0,
  )
}
