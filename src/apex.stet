// Whether an outline keeps clear of the apex. It's cleared only by tests on whole numbers, which
// don't round.
import math { pi }
import ./angles { Span }

pub const max_offset = 2_000_000_000_000_000_000

pub type Component = Int where -max_offset <= it <= max_offset

// A point of the drawing relative to the apex, in millionths, or a direction from the apex.
pub data Offset { x: Component, y: Component }

// The apex counts as a square that reaches this far each way. The apex and the corners were each
// rounded to a millionth, which mustn't turn a hit into a miss.
const margin = 2

pub type Verdict =
  | clear(way_out: Offset)  // A ray from the apex in this direction never meets the outline.
  | touches(segment: Size)  // This covers crossing, too.
  | encloses

pub fn judge(corners: [Offset]) -> Verdict {
  require corners.size > 0

  // It's said to touch exactly when some point of it does, whether or not that's a corner.
  claim (result is :touches(_)) == not clear_of_apex(corners)
  claim if result is :touches(i) {
    i < corners.size and not misses_apex(corners[i], corners[following(i, corners.size)])
  }

  // An outline that's cleared doesn't enclose the apex, since there's a straight way out.
  claim if result is :clear(way_out) { clear_of_ray(corners, way_out) }

  for i, corner in corners {
    invariant every j in 0..i { misses_apex(corners[j], corners[following(j, corners.size)]) }

    if touches(corner, corners[following(i, corners.size)]) { return :touches(i) }
  }

  way_out = likely_way_out(corners)
  for i, corner in corners {
    if not avoids(corner, corners[following(i, corners.size)], way_out) { return :encloses }
  }

  :clear(way_out)
}

// Returns the index of the corner at which segment i ends.
pub fn following(i: Size, count: Size) -> Size {
  require i < count
  claim result == (i + 1) % count

  if i + 1 < count { i + 1 } else { 0 }
}

// Returns the direction opposite the middle of the angles that the outline covers. If any direction
// is open, this one is.
fn likely_way_out(corners: [Offset]) -> Offset {
  require corners.size > 0

  swept = angles.unwrap(corners.map(corner => F64(corner.y).atan2(F64(corner.x))))
  opposite = Span.of(swept).middle() + pi
  Offset { x: direction_component(opposite.cos()), y: direction_component(opposite.sin()) }
}

fn direction_component(unit: F64) -> Component {
  (unit * 1e15).round().to_int(-max_offset, max_offset) else panic("a sine is from -1 to 1")
}

fn touches(a: Offset, b: Offset) -> Bool {
  claim result == not misses_apex(a, b)

  // A segment misses the square only if it's wholly beyond one side, or its line misses it.
  if min(a.x, b.x) > margin or max(a.x, b.x) < -margin { return false }
  if min(a.y, b.y) > margin or max(a.y, b.y) < -margin { return false }
  reach = margin * (i128((b.x - a.x).abs()) + i128((b.y - a.y).abs()))
  is_line_near = -reach <= cross(a, b) <= reach
  proof if is_line_near { meets_square(a, b) }
  prove every w: Weights {
    if is_at_apex(a, b, w) { is_line_near }
  } by {
    if is_at_apex(a, b, w) { line_is_near(a, b, w) }
  }

  is_line_near
}

fn avoids(a: Offset, b: Offset, ray: Offset) -> Bool {
  claim if result { misses_ray(a, b, ray) }

  a_side = cross(ray, a)
  b_side = cross(ray, b)
  if (a_side > 0 and b_side > 0) or (a_side < 0 and b_side < 0) { return true }
  if a_side == b_side { return dot(ray, a) < 0 and dot(ray, b) < 0 }

  // The segment meets the ray's line at one point, which has to be behind the apex.
  is_behind = if a_side < b_side { cross(a, b) < 0 } else { cross(a, b) > 0 }
  prove every w: Weights {
    if is_on_ray(a, b, w, ray) { not is_behind }
  } by {
    if is_on_ray(a, b, w, ray) { meets_ray(a, b, w, ray) }
  }

  is_behind
}

fn cross(a: Offset, b: Offset) -> i128 { i128(a.x) * i128(b.y) - i128(a.y) * i128(b.x) }

fn dot(a: Offset, b: Offset) -> i128 { i128(a.x) * i128(b.x) + i128(a.y) * i128(b.y) }

// What the claims mean.

// This names the point (p a + q b) / (p + q) of the segment from a to b. The weights have no upper
// limit, since those of the point where a segment crosses a ray may not fit in 64 bits.
spec data Weights { p: Int, q: Int }

pub spec fn clear_of_apex(corners: [Offset]) -> Bool {
  every i in 0..corners.size { misses_apex(corners[i], corners[following(i, corners.size)]) }
}

pub spec fn clear_of_ray(corners: [Offset], ray: Offset) -> Bool {
  every i in 0..corners.size {
    misses_ray(corners[i], corners[following(i, corners.size)], ray)
  }
}

spec fn misses_apex(a: Offset, b: Offset) -> Bool {
  every w: Weights { not is_at_apex(a, b, w) }
}

spec fn misses_ray(a: Offset, b: Offset, ray: Offset) -> Bool {
  every w: Weights { not is_on_ray(a, b, w, ray) }
}

spec fn are_weights(w: Weights) -> Bool { w.p >= 0 and w.q >= 0 and w.p + w.q > 0 }

spec fn is_at_apex(a: Offset, b: Offset, w: Weights) -> Bool {
  x = w.p * a.x + w.q * b.x
  y = w.p * a.y + w.q * b.y
  are_weights(w) and x.abs() <= 2 * (w.p + w.q) and y.abs() <= 2 * (w.p + w.q)
}

spec fn is_on_ray(a: Offset, b: Offset, w: Weights, ray: Offset) -> Bool {
  x = w.p * a.x + w.q * b.x
  y = w.p * a.y + w.q * b.y
  are_weights(w) and ray.x * y == ray.y * x and ray.x * x + ray.y * y >= 0
}

// The point that's deepest in the square is an end of the segment, or on one of the diagonals.
proof fn meets_square(a: Offset, b: Offset) {
  require min(a.x, b.x) <= 2, max(a.x, b.x) >= -2, min(a.y, b.y) <= 2, max(a.y, b.y) >= -2
  require (a.x * b.y - a.y * b.x).abs() <= 2 * ((b.x - a.x).abs() + (b.y - a.y).abs())
  claim not misses_apex(a, b)

  prove is_at_apex(a, b, Weights { p: 1, q: 0 })
    or is_at_apex(a, b, Weights { p: 0, q: 1 })
    or is_at_apex(a, b, Weights { p: (b.x - b.y).abs(), q: (a.x - a.y).abs() })
    or is_at_apex(a, b, Weights { p: (b.x + b.y).abs(), q: (a.x + a.y).abs() })
}

// A line through a point of the square can't be further off than the square's own corners allow.
proof fn line_is_near(a: Offset, b: Offset, w: Weights) {
  require is_at_apex(a, b, w)
  claim (a.x * b.y - a.y * b.x).abs() <= 2 * ((b.x - a.x).abs() + (b.y - a.y).abs())

  x = w.p * a.x + w.q * b.x
  y = w.p * a.y + w.q * b.y

  // The cross product can be worked out from any point of the line.
  prove (w.p + w.q) * (a.x * b.y - a.y * b.x) == x * (b.y - a.y) - y * (b.x - a.x)
  cross_is_bounded(w.p + w.q, a.x * b.y - a.y * b.x, x, y, b.x - a.x, b.y - a.y)
}

proof fn cross_is_bounded(scale: Int, area: Int, x: Int, y: Int, dx: Int, dy: Int) {
  require scale > 0, x.abs() <= 2 * scale, y.abs() <= 2 * scale, scale * area == x * dy - y * dx
  claim area.abs() <= 2 * (dx.abs() + dy.abs())

  prove (x * dy).abs() <= 2 * scale * dy.abs()
}

// A segment that meets the ray turns about the apex in the same direction as it crosses the ray.
proof fn meets_ray(a: Offset, b: Offset, w: Weights, ray: Offset) {
  require is_on_ray(a, b, w, ray), cross(ray, a) != cross(ray, b)
  claim if cross(ray, a) < cross(ray, b) { cross(a, b) >= 0 } else { cross(a, b) <= 0 }

  along = ray.x * (w.p * a.x + w.q * b.x) + ray.y * (w.p * a.y + w.q * b.y)
  aside = ray.x * (w.p * a.y + w.q * b.y) - ray.y * (w.p * a.x + w.q * b.x)
  crossing = ray.x * (b.y - a.y) - ray.y * (b.x - a.x)
  advance = ray.x * (b.x - a.x) + ray.y * (b.y - a.y)
  squared = ray.x * ray.x + ray.y * ray.y
  area = a.x * b.y - a.y * b.x

  // This is the same cross product, measured along the ray and across it.
  prove (w.p + w.q) * squared * area == along * crossing - aside * advance
  signs_agree(w.p + w.q, squared, area, along, crossing, aside, advance)
}

proof fn signs_agree(
  scale: Int,
  squared: Int,
  area: Int,
  along: Int,
  crossing: Int,
  aside: Int,
  advance: Int,
) {
  require scale > 0, squared > 0, along >= 0, aside == 0
  require scale * squared * area == along * crossing - aside * advance
  claim if crossing > 0 { area >= 0 } else { area <= 0 }
}
