// Changed paths, and how a pattern matches one. matrix.stet says which patterns are allowed.
part proofs/paths

import ./wildcards

// A path that has one of these is most likely a list of paths that wasn't split properly.
const list_separators = ascii_set("\0\r\n")

// A path from the top of the repository, as `git diff -z` prints it. Any other spelling, such as
// ./a or /a, is refused, since it would miss its filters and a job would be skipped without a word.
// Quoting a path or joining several can also make it too long, so those are reported first.
pub type ChangedPath = Text
  where not it.starts_with(`"`),
    "can't begin with a quote. Give git -z, so that it doesn't add one",
    it.find_in(list_separators) is none, "can't have NUL, CR or LF. Send each path by itself",
    it.size <= 4_096, "can't be over 4,096 bytes",
    has_plain_segments(it), "can't have a segment that's empty, . or .."

pub fn has_plain_segments(path: Str) -> Bool {
  path.split('/').all(segment => segment is not "" | "." | "..")
}

data Segment { bytes: [u8] }

spec fn segments_of(text: Str) -> [Segment] { text.parts('/').map(bytes => Segment { bytes }) }

fn is_star(byte: u8) -> Bool { byte == '*' }
fn is_same(a: u8, b: u8) -> Bool { a == b }
fn is_double_star(segment: Segment) -> Bool { segment.bytes == "**" }

// In a segment, a star stands for any number of bytes, and any other byte stands for itself.
fn segment_matches(pattern: Segment, segment: Segment) -> Bool {
  claim result == wildcards.fits(pattern.bytes, segment.bytes, is_star, is_same, 0, 0)

  wildcards.matches(pattern.bytes, segment.bytes, is_star, is_same)
}

// In a path, a double star stands for any number of segments, and anything else for just one.
pub spec fn path_fits(pattern: Str, path: Str) -> Bool {
  wildcards.fits(segments_of(pattern), segments_of(path), is_double_star, segment_matches, 0, 0)
}

// A path or a pattern that's split once, to be matched many times.
pub type Split { pub readonly text: Str, segments: List<Segment> }
  claim @segments == segments_of(@text)

pub fn Split.new(text: Str) -> Split {
  claim result.text == text

  Split { text, segments: text.bytes.split('/').list().map(bytes => Segment { bytes }) }
}

pub fn matches(pattern: Split, path: Split) -> Bool {
  claim result == path_fits(pattern.text, path.text)

  wildcards.matches(pattern.segments, path.segments, is_double_star, segment_matches)
}

// A single star never matches across a slash, so a pattern that has no double star only matches
// paths that are exactly as deep as it is.
pub proof fn single_stars_keep_the_depth(pattern: Str, path: Str) {
  require not pattern.parts('/').has("**"), path_fits(pattern, path)
  claim pattern.parts('/').size == path.parts('/').size

  (pieces, items) = (segments_of(pattern), segments_of(path))
  wildcards.plain_pieces_take_one_each(
    pieces,
    items,
    is_double_star,
    segment_matches,
    0,
    pieces.size,
    0,
  )
}
