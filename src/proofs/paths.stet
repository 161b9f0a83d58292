// The matcher and its definition share `is_star`, `is_same` and `is_double_star`, so a slip in one
// would change both. These lemmas and `single_stars_keep_the_depth` say what each has to mean.
part of paths

pub proof fn a_segment_without_stars_matches_only_itself(pattern: Segment, segment: Segment) {
  require not pattern.bytes.has('*')
  claim segment_matches(pattern, segment) == (pattern.bytes == segment.bytes)

  plain_bytes_fit_themselves(pattern.bytes, segment.bytes, 0)
}

proof fn plain_bytes_fit_themselves(pattern: [u8], bytes: [u8], at: Int) {
  require not pattern.has('*'), 0 <= at <= pattern.size, at <= bytes.size
  claim wildcards.fits(pattern, bytes, is_star, is_same, at, at) == (pattern[at..] == bytes[at..])
  decreases pattern.size - at

  if at < pattern.size and at < bytes.size { plain_bytes_fit_themselves(pattern, bytes, at + 1) }
}

pub proof fn a_star_matches_every_segment(star: Segment, segment: Segment) {
  require star.bytes == "*"
  claim segment_matches(star, segment)

  wildcards.wildcard_can_start_earlier(
    star.bytes,
    segment.bytes,
    is_star,
    is_same,
    0,
    0,
    segment.bytes.size,
  )
}

pub proof fn a_double_star_matches_every_path(path: Str) {
  claim path_fits("**", path)

  (pieces, items) = (segments_of("**"), segments_of(path))
  wildcards.wildcard_can_start_earlier(
    pieces,
    items,
    is_double_star,
    segment_matches,
    0,
    0,
    items.size,
  )
}
