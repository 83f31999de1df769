// Which level letters would meet on the wall.
//
// Unrolling the wall makes every true curve a straight segment again, so two outlines are compared
// in the fan of one of them, and the tolerance plays no part. The other is in that fan once for
// each lap of the wall.
import math { pi }
import vectors { Vec2, vec2 }
import ./angles { Span }
import ./closed_path { next_corner }
import ./contour { Capsule, Contour, Motion }
import ./drawing { Outline }
import ./overlaps { Bounds }
import ./split { segment_of }
import ./wall { FanPoint, Wall }

// Letters that are further apart than this stay apart when their points are rounded to millionths.
const clearance = 4e-6

// No wall's slope is this long.
const off_the_wall = 2e6

// An outline, where its letter stands.
pub type Standing {
  pub readonly letter: Size,
  wall: Wall,
  corners: List<FanPoint>,
  angles: List<F64>,
  contour: Contour,
  bounds: Bounds,  // x is in turns around the wall, and y is along its slope
}

pub fn Standing.new(letter: Size, wall: Wall, outline: Outline, corner_angles: [F64]) -> Standing {
  corners = outline.corners.map(corner => wall.to_fan(corner.point()))
  Standing {
    letter,
    wall,
    contour: Contour(corners),
    corners,
    angles: corner_angles,
    bounds: bounds_of(wall, outline, Span.of(corner_angles)),
  }
}

// These take in the clearance.
fn bounds_of(wall: Wall, outline: Outline, span: Span) -> Bounds {
  var low = F64.infinity(), high = -F64.infinity(), to_apex = F64.infinity()
  for i in 0..outline.corners.size {
    segment = segment_of(wall, outline, i)
    for point in [segment.point(0.0), segment.nearest_to_apex()] {
      low = min(low, wall.past_top(point))
      high = max(high, wall.past_top(point))
      to_apex = min(to_apex, (point - wall.apex()).length())
    }
  }

  Bounds {
    low: vec2(wall.turns_at(span.low - clearance / to_apex), low - clearance),
    high: vec2(wall.turns_at(span.high + clearance / to_apex), high + clearance),
  }
}

// Returns, for each letter, whether it collides with another.
pub fn find(outlines: [Standing], letter_count: Size) -> List<Bool> {
  // The wall is cut open at the azimuth, and an outline that crosses the cut is on both sides.
  var pieces = List<Bounds>(), owners = List<Size>()
  for i, outline in outlines {
    first_lap = outline.bounds.shifted(vec2(-outline.bounds.low.x.floor(), 0.0))
    pieces.push(first_lap)
    if first_lap.high.x >= 1.0 { pieces.push(first_lap.shifted(vec2(-1.0, 0.0))) }
    owners.grow_to(pieces.size, i)
  }

  var collides = List.filled(letter_count, false)
  overlaps.each_pair(pieces, (i, j) => {
    a = outlines[owners[i]]
    b = outlines[owners[j]]
    if a.letter != b.letter and not (collides[a.letter] and collides[b.letter]) and a.meets(b) {
      collides[a.letter] = true
      collides[b.letter] = true
    }
  })

  collides
}

fn Standing.meets(self, other: Standing) -> Bool {
  var laps = (@bounds.low.x - other.bounds.high.x).ceil()
  while laps <= @bounds.high.x - other.bounds.low.x {
    angle = (other.wall.turns_at(0.0) - @wall.turns_at(0.0) + laps) * @wall.fan_angle()
    if @touches(other, angle) or @surrounds(other, angle) or other.surrounds(self, -angle) {
      return true
    }

    laps += 1.0
  }

  false
}

// Here and below, `angle` is about the apex, from this outline's foot to the other's.
fn Standing.touches(self, other: Standing, angle: F64) -> Bool {
  @contour.any_near(other.contour, @motion_from(other, angle), clearance, (i, j) => {
    @is_on_sheet(i, other.middle_angle(j) + angle)
  })
}

// If they don't touch, one corner decides. This counts the segments that are crossed on the way
// from there to the wall's edge, straight away from the apex.
fn Standing.surrounds(self, other: Standing, angle: F64) -> Bool {
  start = @motion_from(other, angle).apply(other.corners[0])
  heading = other.angles[0] + angle
  outward = vec2(heading.sin(), -heading.cos())
  way_out = Capsule { start, end: start + outward * off_the_wall, radius: clearance / 2.0 }
  crossings = @contour.count_near(way_out, i => {
    starts_left = outward.cross(@corners[i] - start) > 0.0
    ends_left = outward.cross(@corners[next_corner(i, @corners.size)] - start) > 0.0
    starts_left != ends_left and @is_on_sheet(i, heading)
  })

  crossings % 2 == 1
}

// Takes the other's fan to this one's.
fn Standing.motion_from(self, other: Standing, angle: F64) -> Motion {
  Motion { turn: vec2(angle.cos(), angle.sin()), shift: @wall.origin_of(other.wall, angle) }
}

// Angles that are a whole circle apart are at one place in the fan, but not on the wall. A segment
// sweeps less than half a circle, so its middle tells which of them it's at.
fn Standing.is_on_sheet(self, segment: Size, angle: F64) -> Bool {
  (@middle_angle(segment) - angle).abs() < pi
}

fn Standing.middle_angle(self, segment: Size) -> F64 {
  (@angles[segment] + @angles[next_corner(segment, @angles.size)]) / 2.0
}
