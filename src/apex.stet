// Whether an outline keeps clear of the apex. It's decided only by tests on whole numbers, which
// don't round.
import ./bearings { Bearing, Direction, Sweep, is_open, place, side }
import ./closed_path { next_corner }

pub const max_offset = 2_000_000_000_000_000_000

pub type Component = Int where -max_offset <= it <= max_offset

// A point of the drawing relative to the apex, in millionths.
pub data Offset { x: Component, y: Component }

// The apex counts as a square that reaches this far each way. The apex and the corners were each
// rounded to a millionth, which mustn't turn a hit into a miss.
const margin = 2

pub type Verdict =
  | clear
  | touches(segment: Size)  // This covers crossing, too.
  | encloses

pub fn judge(corners: [Offset]) -> Verdict {
  require corners.size > 0

  // It's said to touch exactly when some point of it does, whether or not that's a corner.
  claim (result is :touches(_)) == not clear_of_apex(corners)
  claim if result is :touches(i) {
    i < corners.size and not misses_apex(corners[i], corners[next_corner(i, corners.size)])
  }

  // Otherwise it's cleared if there's a straight way out from the apex, however narrow, and is
  // said to enclose the apex if it's in the way in every direction.
  claim (result is :clear) == (clear_of_apex(corners) and has_way_out(corners))
  claim (result is :encloses) == (clear_of_apex(corners) and not has_way_out(corners))

  for i, corner in corners {
    if touches(corner, corners[next_corner(i, corners.size)]) { return :touches(i) }
  }

  if encloses(corners) { :encloses } else { :clear }
}

fn encloses(corners: [Offset]) -> Bool {
  require corners.size > 0
  proved require clear_of_apex(corners)
  claim result == not has_way_out(corners)

  swept = sweep(corners)
  bearings.spans_a_turn(swept.low, swept.high)
}

// Follows the outline with a pointer from the apex.
pub fn sweep(corners: [Offset]) -> Sweep {
  require corners.size > 0
  proved require clear_of_apex(corners)
  claim result.is_proper()
  claim every ray: Direction {
    if ray.is_proper() { result.misses(ray) == is_way_out(corners, ray) }
  }

  var bearing = Bearing { turns: 0, toward: corners[0] }, low = bearing, high = bearing
  proof ends_are_not_opposite(corners[0], corners[next_corner(0, corners.size)])
  for i in 0..corners.size {
    invariant bearing.toward == corners[if i < corners.size { i } else { 0 }]
    invariant every ray: Direction {
      if ray.is_proper() { place(low, ray) <= place(bearing, ray) <= place(high, ray) }
    }

    invariant every ray: Direction {
      if ray.is_proper() and i > 0 { is_open(low, high, ray) == clear_so_far(corners, i, ray) }
    }

    invariant if i == 0 { low == bearing and high == bearing }

    next = bearing.swung_to(corners[next_corner(i, corners.size)])
    proof swing_meets_rays(bearing, next)
    bearing = next
    if bearing.is_before(low) { low = bearing }
    if high.is_before(bearing) { high = bearing }
  }

  Sweep { low, high }
}

fn touches(a: Offset, b: Offset) -> Bool {
  claim result == not misses_apex(a, b)

  // A segment misses the square only if it's wholly beyond one side, or its line misses it.
  if min(a.x, b.x) > margin or max(a.x, b.x) < -margin { return false }
  if min(a.y, b.y) > margin or max(a.y, b.y) < -margin { return false }
  reach = margin * (i128((b.x - a.x).abs()) + i128((b.y - a.y).abs()))
  is_line_near = -reach <= cross(a, b) <= reach
  proof if is_line_near { meets_square(a, b) }
  prove every w: Weights {
    if is_at_apex(a, b, w) { is_line_near }
  } by {
    if is_at_apex(a, b, w) { line_is_near(a, b, w) }
  }

  is_line_near
}

pub fn cross(a: Offset, b: Offset) -> i128 { i128(a.x) * i128(b.y) - i128(a.y) * i128(b.x) }

// What the claims mean.

// This names the point (p a + q b) / (p + q) of the segment from a to b. The weights have no upper
// limit, since those of the point where a segment crosses a ray may not fit in 64 bits.
spec data Weights { p: Int, q: Int }

pub spec fn clear_of_apex(corners: [Offset]) -> Bool {
  every i in 0..corners.size {
    misses_apex(corners[i], corners[next_corner(i, corners.size)])
  }
}

// Some ray from the apex meets no point of the outline.
pub spec fn has_way_out(corners: [Offset]) -> Bool {
  any ray: Direction { ray.is_proper() and is_way_out(corners, ray) }
}

pub spec fn is_way_out(corners: [Offset], ray: Direction) -> Bool {
  clear_so_far(corners, corners.size, ray)
}

// The ray meets none of the first `count` segments.
spec fn clear_so_far(corners: [Offset], count: Int, ray: Direction) -> Bool {
  every i in 0..corners.size {
    if i < count {
      misses_ray(corners[i], corners[next_corner(i, corners.size)], ray)
    }
  }
}

pub spec fn misses_apex(a: Offset, b: Offset) -> Bool {
  every w: Weights { not is_at_apex(a, b, w) }
}

spec fn misses_ray(a: Offset, b: Offset, ray: Direction) -> Bool {
  every w: Weights { not is_on_ray(a, b, w, ray) }
}

spec fn are_weights(w: Weights) -> Bool { w.p >= 0 and w.q >= 0 and w.p + w.q > 0 }

spec fn is_at_apex(a: Offset, b: Offset, w: Weights) -> Bool {
  x = w.p * a.x + w.q * b.x
  y = w.p * a.y + w.q * b.y
  are_weights(w) and x.abs() <= 2 * (w.p + w.q) and y.abs() <= 2 * (w.p + w.q)
}

spec fn is_on_ray(a: Offset, b: Offset, w: Weights, ray: Direction) -> Bool {
  x = w.p * a.x + w.q * b.x
  y = w.p * a.y + w.q * b.y
  are_weights(w) and ray.x * y == ray.y * x and ray.x * x + ray.y * y >= 0
}

// The point that's deepest in the square is an end of the segment, or on one of the diagonals.
proof fn meets_square(a: Offset, b: Offset) {
  require min(a.x, b.x) <= 2, max(a.x, b.x) >= -2, min(a.y, b.y) <= 2, max(a.y, b.y) >= -2
  require (a.x * b.y - a.y * b.x).abs() <= 2 * ((b.x - a.x).abs() + (b.y - a.y).abs())
  claim not misses_apex(a, b)

  prove is_at_apex(a, b, Weights { p: 1, q: 0 })
    or is_at_apex(a, b, Weights { p: 0, q: 1 })
    or is_at_apex(a, b, Weights { p: (b.x - b.y).abs(), q: (a.x - a.y).abs() })
    or is_at_apex(a, b, Weights { p: (b.x + b.y).abs(), q: (a.x + a.y).abs() })
}

// A line through a point of the square can't be further off than the square's own corners allow.
proof fn line_is_near(a: Offset, b: Offset, w: Weights) {
  require is_at_apex(a, b, w)
  claim (a.x * b.y - a.y * b.x).abs() <= 2 * ((b.x - a.x).abs() + (b.y - a.y).abs())

  x = w.p * a.x + w.q * b.x
  y = w.p * a.y + w.q * b.y

  // The cross product can be worked out from any point of the line.
  prove (w.p + w.q) * (a.x * b.y - a.y * b.x) == x * (b.y - a.y) - y * (b.x - a.x)
  cross_is_bounded(w.p + w.q, a.x * b.y - a.y * b.x, x, y, b.x - a.x, b.y - a.y)
}

proof fn cross_is_bounded(scale: Int, area: Int, x: Int, y: Int, dx: Int, dy: Int) {
  require scale > 0, x.abs() <= 2 * scale, y.abs() <= 2 * scale, scale * area == x * dy - y * dx
  claim area.abs() <= 2 * (dx.abs() + dy.abs())

  prove (x * dy).abs() <= 2 * scale * dy.abs()
}

// A segment meets just those rays that a pointer passes as it swings from one end to the other.
proof fn swing_meets_rays(from: Bearing, to: Bearing) {
  require misses_apex(from.toward, to.toward), bearings.is_swing(from, to)
  claim from.is_proper() and to.is_proper()
  claim every ray: Direction {
    if ray.is_proper() {
      misses_ray(from.toward, to.toward, ray) == is_open(from, to, ray)
    }
  } by {
    if ray.is_proper() {
      meets_rays_between(from.toward, to.toward, ray)
      bearings.passes_rays_between(from, to, ray)
    }
  }

  ends_are_not_opposite(from.toward, to.toward)
}

proof fn ends_are_not_opposite(a: Offset, b: Offset) {
  require misses_apex(a, b)
  claim bearings.is_under_half_turn(Direction.of(a), Direction.of(b))

  prove not is_at_apex(a, b, Weights { p: 1, q: 0 })
  prove not is_at_apex(a, b, Weights { p: b.x.abs() + b.y.abs(), q: a.x.abs() + a.y.abs() })
}

proof fn meets_rays_between(a: Offset, b: Offset, ray: Direction) {
  require bearings.is_under_half_turn(Direction.of(a), Direction.of(b)), ray.is_proper()
  claim misses_ray(a, b, ray) == not bearings.is_between(Direction.of(a), Direction.of(b), ray)

  start = Direction.of(a)
  end = Direction.of(b)
  if not bearings.is_between(start, end, ray) {
    prove every w: Weights { not is_on_ray(a, b, w, ray) } by {
      if is_on_ray(a, b, w, ray) { point_is_between(a, b, w, ray) }
    }
  } else if side(start, end) == 0 {
    prove is_on_ray(a, b, Weights { p: 1, q: 0 }, ray)
  } else {
    // These are the weights of the point where the segment crosses the ray.
    w = Weights { p: side(ray, end).abs(), q: side(start, ray).abs() }
    is_on_own_ray(a, b, w, ray, side(start, end).abs())
  }
}

proof fn is_on_own_ray(a: Offset, b: Offset, w: Weights, ray: Direction, scale: Int) {
  require w.p >= 0, w.q >= 0, scale > 0, ray.is_proper()
  require w.p * a.x + w.q * b.x == scale * ray.x, w.p * a.y + w.q * b.y == scale * ray.y
  claim is_on_ray(a, b, w, ray)

  prove ray.x * (w.p * a.x + w.q * b.x) == scale * ray.x * ray.x
  prove ray.y * (w.p * a.y + w.q * b.y) == scale * ray.y * ray.y
}

proof fn point_is_between(a: Offset, b: Offset, w: Weights, ray: Direction) {
  require bearings.is_under_half_turn(Direction.of(a), Direction.of(b)), ray.is_proper()
  require is_on_ray(a, b, w, ray)
  claim bearings.is_between(Direction.of(a), Direction.of(b), ray)

  start = Direction.of(a)
  end = Direction.of(b)
  x = w.p * a.x + w.q * b.x
  y = w.p * a.y + w.q * b.y
  along = ray.x * x + ray.y * y
  squared = ray.x * ray.x + ray.y * ray.y
  signs_agree(squared, x, along, ray.x)
  signs_agree(squared, y, along, ray.y)
  if side(start, end) == 0 {
    prove a.x.sign() == b.x.sign() and a.y.sign() == b.y.sign()
    prove y.sign() == a.y.sign()
  }

  signs_agree(squared, w.q * side(start, end), along, side(start, ray))
  signs_agree(squared, w.p * side(start, end), along, side(ray, end))
}

proof fn signs_agree(left_scale: Int, left: Int, right_scale: Int, right: Int) {
  require left_scale > 0, right_scale >= 0, left_scale * left == right_scale * right
  claim left.sign() == if right_scale > 0 { right.sign() } else { 0 }
}
