// Generated walls and placements, for the tests of several modules, and a plain model of them.
// The model works from the cone's dimensions, and calls none of the code that it checks.
import math { tau }
import vectors { Vec2, Vec3, vec2, vec3 }
import ./wall { Cone, Placement, Wall }

pub table Shape   | base_radius: F64 | top_radius: F64 | height: F64 {
  pointed         | 300.0            | 0.0             | 400.0
  chimney         | 500.0            | 400.0           | 1000.0
  hopper          | 0.0              | 600.0           | 500.0
  flared          | 200.0            | 450.0           | 700.0
  spire           | 10.0             | 0.0             | 900.0
  nearly_flat     | 900.0            | 0.0             | 20.0
  nearly_cylinder | 100.0            | 99.998          | 1000.0
}

pub type Percent = Int where 0 <= it <= 100
pub type WholeDegrees = Int where -360 <= it <= 360

pub data Site {
  shape: Shape,
  percent_up: Percent,
  azimuth: WholeDegrees,
  rotation: WholeDegrees,
  is_inside: Bool,
}

pub fn Site.cone(self) -> Cone {
  Cone { base_radius: @shape.base_radius, top_radius: @shape.top_radius, height: @shape.height }
}

pub fn Site.placement(self) -> Placement {
  Placement {
    height: @shape.height * F64(@percent_up) / 100.0,
    azimuth: F64(@azimuth),
    rotation: F64(@rotation),
    is_inside: @is_inside,
  }
}

pub fn Site.wall(self) -> Wall { Wall(@cone(), @placement()) }

pub fn Site.radius_at(self, z: F64) -> F64 {
  @shape.base_radius + (@shape.top_radius - @shape.base_radius) * z / @shape.height
}

pub fn Site.slant(self) -> F64 { @shape.height.hypot(@shape.base_radius - @shape.top_radius) }

// Returns how far along the wall the apex is from the circle at this height.
pub fn Site.reach_at(self, z: F64) -> F64 {
  @radius_at(z) * @slant() / (@shape.base_radius - @shape.top_radius).abs()
}

pub fn Site.narrows(self) -> Bool { @shape.top_radius < @shape.base_radius }

// Returns where the apex is in the drawing.
pub fn Site.apex(self) -> Vec2<F64> {
  heading = F64((if @narrows() { 90 } else { -90 }) - @rotation).to_radians()
  vec2(heading.cos(), heading.sin()) * @reach_at(@placement().height)
}

// Returns the way from the apex that's at this angle to the way to the origin, toward its right.
pub fn Site.heading(self, angle: F64) -> Vec2<F64> {
  heading =
    (if @narrows() { angle - tau / 4.0 } else { tau / 4.0 - angle }) - F64(@rotation).to_radians()
  vec2(heading.cos(), heading.sin())
}

// Returns the angle about the apex that goes once around the wall.
pub fn Site.fan_angle(self) -> F64 {
  tau * (@shape.base_radius - @shape.top_radius).abs() / @slant()
}

// Returns where a point of the drawing lands, if its angle is within half a turn of `near`.
pub fn Site.land(self, flat: Vec2<F64>, near: F64) -> Vec3<F64> {
  from_apex = flat - @apex()
  angle = near + from_apex.dot(@heading(near + tau / 4.0)).atan2(from_apex.dot(@heading(near)))
  @land_polar(from_apex.length(), angle)
}

pub fn Site.land_polar(self, reach: F64, angle: F64) -> Vec3<F64> {
  around = tau * angle / @fan_angle()
  azimuth = F64(@azimuth).to_radians() + if @is_inside { -around } else { around }
  z = (reach - @reach_at(0.0)).abs() * @shape.height / @slant()
  vec3(@radius_at(z) * azimuth.cos(), @radius_at(z) * azimuth.sin(), z)
}

// Returns how far a point of a level letter is from the apex, and its angle from the azimuth. The
// point has to be less than half a turn from the foot.
pub fn Site.level_polar(self, flat: Vec2<F64>, foot: Vec2<F64>) -> (F64, F64) {
  toward_apex = if @narrows() { 1.0 } else { -1.0 }
  reach = @reach_at(@placement().height)
  across = flat.x - foot.x
  depth = reach - toward_apex * flat.y
  (across.hypot(depth), foot.x / (reach - toward_apex * foot.y) + across.atan2(depth))
}

// How an outline lies on a site. The last two are negative if it stops short of that edge.
pub data Survey { to_apex: F64, turns_around_apex: F64, past_top: F64, past_base: F64 }

pub fn Site.survey(self, corners: [Vec2<F64>]) -> Survey {
  var nearest = F64.infinity(), furthest = 0.0, angle = 0.0, low = 0.0, high = 0.0
  for i, corner in corners {
    start = corner - @apex()
    end = corners[(i + 1) % corners.size] - @apex()
    nearest = min(nearest, distance_to_chord(Vec3.zero(), Vec3.of(start, 0.0), Vec3.of(end, 0.0)))
    furthest = max(furthest, start.length())
    angle += start.cross(end).atan2(start.dot(end))
    low = min(low, angle)
    high = max(high, angle)
  }

  top = @reach_at(@shape.height)
  base = @reach_at(0.0)
  Survey {
    to_apex: nearest,
    turns_around_apex: (high - low) / tau,
    past_top: if @narrows() { top - nearest } else { furthest - top },
    past_base: if @narrows() { furthest - base } else { base - nearest },
  }
}

// Only within a few millionths of a limit do both of these hold, and either answer will do.
pub fn Survey.may_be_accepted(self) -> Bool {
  @to_apex > 1e-6 and @turns_around_apex < 1.0 - 1e-14 and max(@past_top, @past_base) < 1.9e-6
}

pub fn Survey.may_be_rejected(self) -> Bool {
  @to_apex < 4e-6 or @turns_around_apex > 1.0 - 1e-14 or max(@past_top, @past_base) > 1.1e-6
}

pub fn outline_text(name: Str, corners: [Vec2<F64>]) -> Text {
  "outline {name}\n{corners.map(corner => "{corner.x} {corner.y}\n").join("")}"
}

pub fn distance_to_chord(point: Vec3<F64>, start: Vec3<F64>, end: Vec3<F64>) -> F64 {
  chord = end - start
  if chord.length_squared() == 0.0 { return (point - start).length() }
  share = ((point - start).dot(chord) / chord.length_squared()).clamp(0.0, 1.0)
  (point - start.mix(end, share)).length()
}
