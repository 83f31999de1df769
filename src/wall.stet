// The wall, and where each point of the drawing lands on it.
//
// The cone's axis is the z axis, and its base is at z = 0. A point goes from the drawing to the
// fan, which is the wall unrolled, and from there to the wall. Neither step stretches anything.
import math { tau }
import vectors { Vec2, Vec3, vec2, vec3 }
import ./angles { nearest_turn }

// Within these ranges, the rounding of floats stays far below the millionths that are written out.
pub type Distance = F64 where 0.0 <= it <= 1e6, "has to be from 0 to 1000000"
pub type Height = F64 where 1e-6 <= it <= 1e6, "has to be from 0.000001 to 1000000"
pub type Degrees = F64 where -360.0 <= it <= 360.0, "has to be from -360 to 360"

// An outline or a baseline may be one millionth past an edge, but not two. A drawing is often right
// at one of those, so the limit is halfway between, where the rounding of floats doesn't decide it.
pub const edge_allowance = 1.5e-6

pub data Cone { base_radius: Distance, top_radius: Distance, height: Height }

pub data Placement {
  height: Distance,         // of the drawing's origin, straight up from the base
  azimuth: Degrees = 0.0,   // of the drawing's origin, from the x axis toward the y axis
  rotation: Degrees = 0.0,  // of the drawing about its origin, counterclockwise to its reader
  is_inside: Bool = false,
}

pub table Mistake | message: Str {
  cylinder        | "the radii have to differ by a millionth of the height or more, or it isn't a cone"
  above_top       | "the placement is above the top of the wall"
}

// Why no letter can stand on a baseline.
pub table BaselineFault | message: Str {
  past_top              | "past the top of the wall"
  past_base             | "past the base of the wall"
  at_apex               | "at the apex"
}

// A point of the fan. x is to the right of the drawing's origin, and y is from there toward the
// apex. Measuring from the apex instead would lose precision on a wall that's nearly a cylinder.
pub type FanPoint = Vec2<F64>

pub type Wall {
  height: Height,
  azimuth: F64,  // the placement's, in radians
  is_inside: Bool,
  origin: Vec2<F64>,  // the point that counts as the drawing's origin: (0, 0), or a letter's foot
  origin_height: F64,
  origin_turns: F64,            // around the wall from the azimuth, to the reader's right
  pub readonly apex_side: F64,  // 1 if the apex is above the base, and -1 if the wall widens upward
  sine: F64,                    // of the angle between the wall and its axis
  cosine: F64,
  apex_distance: F64,   // along the wall, from the drawing's origin
  rotation: Vec2<F64>,  // the cosine and sine of the placement's rotation
}
  where apex_side.abs() == 1.0
    and 9e-7 <= sine <= 1.001
    and 0.0 <= cosine <= 1.001
    and 0.0 <= apex_distance <= 1.2e12
    and (rotation.length_squared() - 1.0).abs() <= 1e-12

// Lengths that were given to millionths are compared exactly. As floats, 1000 and 999.999 differ by
// less than 0.001.
fn Cone.is_too_upright(self) -> Bool {
  match (whole_millionths(@base_radius), whole_millionths(@top_radius), whole_millionths(@height)) {
    (some(base), some(top), some(height)) => (base - top).abs() * 1_000_000 < height
    else => (@base_radius - @top_radius).abs() < @height * 1e-6
  }
}

// Returns none for a length that was given more finely.
fn whole_millionths(length: Distance) -> Int? {
  count = (length * 1e6).round()
  if count / 1e6 == length { count.to_int() } else { none }
}

pub fn Wall.new(cone: Cone, placement: Placement) -> Wall {
  if cone.is_too_upright() { fail Mistake.cylinder }
  if placement.height > cone.height { fail Mistake.above_top }

  narrowing = cone.base_radius - cone.top_radius
  slant = cone.height.hypot(narrowing)
  sine = narrowing.abs() / slant
  share = placement.height / cone.height
  radius = cone.base_radius * (1.0 - share) + cone.top_radius * share
  rotation = placement.rotation.to_radians()
  Wall {
    height: cone.height,
    azimuth: placement.azimuth.to_radians(),
    is_inside: placement.is_inside,
    origin: vec2(0.0, 0.0),
    origin_height: placement.height,
    origin_turns: 0.0,
    apex_side: narrowing.sign(),
    sine,
    cosine: cone.height / slant,
    apex_distance: radius / sine,
    rotation: vec2(rotation.cos(), rotation.sin()),
  }
}

// Judges the level circle that's this far up the slope from the origin.
pub fn Wall.baseline_fault(self, climb: F64) -> BaselineFault? {
  if climb - @climb_to_top() > edge_allowance { return :past_top }
  if @climb_to_base() - climb > edge_allowance { return :past_base }

  // A baseline can be given right at this limit, and the rounding of floats mustn't decide that.
  slack = 1e-15 * @height / @cosine
  if @apex_distance - @apex_side * climb <= 2e-6 + slack { return :at_apex }
  none
}

// Returns the wall as it is for a level letter, whose origin is at its foot. This wall's origin
// has to be (0, 0).
pub fn Wall.at_foot(self, foot: Vec2<F64>) -> Wall {
  require @baseline_fault(foot.y) is none

  apex_distance = @apex_distance - @apex_side * foot.y
  Wall {
    ..self,
    origin: foot,
    origin_height: @origin_height + foot.y * @cosine,
    origin_turns: foot.x / (apex_distance * @fan_angle()),
    apex_distance,
  }
}

pub fn Wall.to_fan(self, drawn: Vec2<F64>) -> FanPoint {
  upright = (drawn - @origin).rotate(@rotation)
  vec2(upright.x, upright.y * @apex_side)
}

pub fn Wall.apex(self) -> FanPoint { vec2(0.0, @apex_distance) }

pub fn Wall.apex_in_drawing(self) -> Vec2<F64> {
  @origin + vec2(@rotation.y, @rotation.x) * (@apex_distance * @apex_side)
}

// Returns the wall's curvature across its slope, at a distance of 1 from the apex.
pub fn Wall.tightness(self) -> F64 { @cosine / @sine }

// Returns the point's angle about the apex, from -pi to pi. The drawing's origin is at 0.
pub fn Wall.angle(self, point: FanPoint) -> F64 { point.x.atan2(@apex_distance - point.y) }

// Returns the angle about the apex that goes once around the wall.
pub fn Wall.fan_angle(self) -> F64 { tau * @sine }

// Returns the angle about the apex from the azimuth to the origin, with any whole turns.
pub fn Wall.origin_angle(self) -> F64 { @origin_turns * @fan_angle() }

// A foot can go around so often that a letter's own angles would be lost in the sum.
fn Wall.origin_part_turn(self) -> F64 { @origin_turns - @origin_turns.round() }

// Returns how many turns around the wall this angle about the apex is from the azimuth, leaving out
// the origin's whole turns.
pub fn Wall.turns_at(self, angle: F64) -> F64 { @origin_part_turn() + angle / @fan_angle() }

// Returns where another letter's foot is in this fan, given its angle about the apex. Like `climb`,
// this avoids subtracting two distances from the apex.
pub fn Wall.origin_of(self, other: Wall, angle: F64) -> FanPoint {
  nearer = @apex_side * (other.origin_height - @origin_height) / @cosine
  vec2(0.0, nearer) + vec2(angle.sin(), 2.0 * (angle / 2.0).sin().powi(2)) * other.apex_distance
}

// Returns how far up the wall's slope the point is from the drawing's origin.
fn Wall.climb(self, point: FanPoint) -> F64 {
  // This is the difference of two distances from the apex, by way of the difference of their
  // squares, because both can be huge.
  squares = 2.0 * point.y * @apex_distance - point.length_squared()
  @apex_side * squares / (@apex_distance + (point - @apex()).length())
}

fn Wall.climb_to_top(self) -> F64 { (@height - @origin_height) / @cosine }

fn Wall.climb_to_base(self) -> F64 { -@origin_height / @cosine }

// These two measure along the slope, and are negative for a point that's on the wall.
pub fn Wall.past_top(self, point: FanPoint) -> F64 { @climb(point) - @climb_to_top() }

pub fn Wall.past_base(self, point: FanPoint) -> F64 { @climb_to_base() - @climb(point) }

// Rolls a point other than the apex onto the wall. A whole turn about the apex isn't a whole turn
// about the wall, so the caller says which is meant: the point's angle is within pi of
// `near_angle`.
pub fn Wall.roll(self, point: FanPoint, near_angle: F64) -> Vec3<F64> {
  around = tau * @origin_part_turn() + nearest_turn(@angle(point), near_angle) / @sine
  azimuth = @azimuth + if @is_inside { -around } else { around }
  radius = (point - @apex()).length() * @sine
  vec3(radius * azimuth.cos(), radius * azimuth.sin(), @origin_height + @climb(point) * @cosine)
}
