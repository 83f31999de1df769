// Generated walls and placements, for the tests of several modules.
import vectors { Vec3 }
import ./wall { Cone, Placement, Wall }

pub table Shape   | base_radius: F64 | top_radius: F64 | height: F64 {
  pointed         | 300.0            | 0.0             | 400.0
  tower           | 500.0            | 400.0           | 1000.0
  funnel          | 0.0              | 600.0           | 500.0
  flared          | 200.0            | 450.0           | 700.0
  spire           | 10.0             | 0.0             | 900.0
  roof            | 900.0            | 0.0             | 20.0
  nearly_cylinder | 100.0            | 99.998          | 1000.0
}

pub type Percent = Int where 0 <= it <= 100
pub type WholeDegrees = Int where -360 <= it <= 360

pub data Site {
  shape: Shape,
  percent_up: Percent,
  azimuth: WholeDegrees,
  rotation: WholeDegrees,
  is_inside: Bool,
}

pub fn Site.cone(self) -> Cone {
  Cone { base_radius: @shape.base_radius, top_radius: @shape.top_radius, height: @shape.height }
}

pub fn Site.placement(self) -> Placement {
  Placement {
    height: @shape.height * F64(@percent_up) / 100.0,
    azimuth: F64(@azimuth),
    rotation: F64(@rotation),
    is_inside: @is_inside,
  }
}

pub fn Site.wall(self) -> Wall { Wall(@cone(), @placement()) }

pub fn Site.radius_at(self, z: F64) -> F64 {
  @shape.base_radius + (@shape.top_radius - @shape.base_radius) * z / @shape.height
}

pub fn distance_to_chord(point: Vec3<F64>, start: Vec3<F64>, end: Vec3<F64>) -> F64 {
  chord = end - start
  if chord.length_squared() == 0.0 { return (point - start).length() }
  share = ((point - start).dot(chord) / chord.length_squared()).clamp(0.0, 1.0)
  (point - start.mix(end, share)).length()
}
