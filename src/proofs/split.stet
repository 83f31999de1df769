// Why testing a piece's nearest point to the apex covers all of it, however the floats round.
part of split

proof fn nearest_point_decides(segment: Segment, from: Size, to: Size, tolerance: Tolerance) {
  require from < to <= segment.ticks

  spec start = segment.distance(from)
  spec end = segment.distance(to)
  spec length = end - start
  spec from_closest = max(max(start - segment.closest_at, segment.closest_at - end), 0.0)
  spec nearest = (segment.miss * segment.miss + from_closest * from_closest).sqrt()
  spec cube = nearest * nearest * nearest
  spec bend = segment.tightness * segment.miss * segment.miss

  require not (length / 2.0 <= tolerance - 2e-6)
  require bend * length * length <= 8.0 * (tolerance - 2e-6) * cube

  claim segment.is_within(from, to, tolerance)

  prove 0.0 <= start <= 4e6 and 0.0 <= end <= 4e6
  prove every along: F64 {
    if start <= along <= end and segment.to_apex(along) >= 1e-6 {
      segment.curvature(along) * length * length / 8.0 <= tolerance - 1.6e-6
    }
  } by {
    if start <= along <= end and segment.to_apex(along) >= 1e-6 {
      s = segment.to_apex(along)
      gap_is_least(start, end, segment.closest_at, along)
      nearest_is_least(segment.miss, from_closest, along - segment.closest_at)
      cube_is_less(nearest, s)
      sag_is_small(bend, length, cube, s * s * s, tolerance)
    }
  }
}

proof fn tick_is_short(length: F64, from: F64, to: F64, ticks: F64) {
  require 0.0 <= length <= 3e6, 1.0 <= ticks <= 3e14, length <= 2e-6 * ticks
  require 0.0 <= from <= ticks, 0.0 <= to <= ticks, to - from <= 1.5
  claim length * (to / ticks) - length * (from / ticks) <= 4e-6
}

proof fn gap_is_least(start: F64, end: F64, closest_at: F64, along: F64) {
  require 0.0 <= start <= along <= end <= 4e6, closest_at.abs() <= 2e12
  claim 0.0
    <= max(max(start - closest_at, closest_at - end), 0.0)
    <= (along - closest_at).abs() * (1.0 + 1e-15) + 1e-30
  claim (along - closest_at).abs() <= 3e12
}

proof fn nearest_is_least(miss: F64, least: F64, gap: F64) {
  require 0.0 <= miss <= 2e12, gap.abs() <= 3e12, 0.0 <= least <= gap.abs() * (1.0 + 1e-15) + 1e-30
  require (miss * miss + gap * gap).sqrt() >= 1e-6
  claim 0.0
    <= (miss * miss + least * least).sqrt()
    <= (miss * miss + gap * gap).sqrt() * (1.0 + 1e-14)
  claim (miss * miss + gap * gap).sqrt() <= 4e12

  square_is_less(least, gap)
}

proof fn square_is_less(a: F64, b: F64) {
  require b.abs() <= 3e12, 0.0 <= a <= b.abs() * (1.0 + 1e-15) + 1e-30
  claim a * a <= b * b * (1.0 + 6e-15) + 1e-29
}

proof fn cube_is_less(a: F64, b: F64) {
  require 1e-6 <= b <= 4e12, 0.0 <= a <= b * (1.0 + 1e-14)
  claim 0.0 <= a * a * a <= b * b * b * (1.0 + 5e-14)
  claim 9e-19 <= b * b * b <= 1e38

  prove a * a <= b * b * (1.0 + 3e-14)
}

proof fn sag_is_small(bend: F64, length: F64, least_cube: F64, cube: F64, tolerance: F64) {
  require 0.0 <= bend <= 1e31, 1e-5 <= length <= 4e6, 1e-5 <= tolerance <= 1e6
  require 9e-19 <= cube <= 1e38, 0.0 <= least_cube <= cube * (1.0 + 5e-14)
  require bend * length * length <= 8.0 * (tolerance - 2e-6) * least_cube
  claim bend / cube * length * length / 8.0 <= tolerance - 1.6e-6

  prove bend * length * length <= 8.0 * (tolerance - 1.9e-6) * cube

  quotient_is_small(bend, length, cube, tolerance - 1.9e-6)
}

proof fn quotient_is_small(bend: F64, length: F64, cube: F64, allowed: F64) {
  require 0.0 <= bend <= 1e31, 1e-5 <= length <= 4e6, 1e-6 <= allowed <= 1e6, 9e-19 <= cube <= 1e38
  require bend * length * length <= 8.0 * allowed * cube
  claim bend / cube * length * length / 8.0 <= allowed + 1e-7
}
