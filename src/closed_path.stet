// The corners of a closed path, whose last segment goes from its last corner back to its first.

// Returns the index of the corner at which segment i ends.
pub fn next_corner(i: Size, count: Size) -> Size {
  require i < count
  claim result == (i + 1) % count

  if i + 1 < count { i + 1 } else { 0 }
}
