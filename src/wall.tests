import ./sample_walls { cut_short, funnel, pointed }
import ./sites { Site }

fn Wall.land(self, x: F64, y: F64) -> Vec3<F64> { @roll(@to_fan(vec2(x, y)), 0.0) }

fn is_at(point: Vec3<F64>, x: F64, y: F64, z: F64) -> Bool {
  (point - vec3(x, y, z)).length() < 1e-9
}

test "the origin lands at the placement, and y goes up the slope" {
  upright = Wall(pointed, Placement { height: 200.0, azimuth: 90.0 })
  expect is_at(upright.land(0.0, 0.0), 0.0, 150.0, 200.0)
  expect is_at(upright.land(0.0, 50.0), 0.0, 120.0, 240.0)
  expect is_at(Wall(funnel, Placement { height: 200.0 }).land(0.0, 50.0), 180.0, 0.0, 240.0)
}

test "a quarter turn counterclockwise sends x up the slope" {
  turned = Wall(pointed, Placement { height: 200.0, rotation: 90.0, is_inside: each(false, true) })
  expect is_at(turned.land(50.0, 0.0), 120.0, 0.0, 240.0)
}

test "a quarter of the fan's rim goes a quarter of the way around" {
  angle = (54.0).to_radians()
  rim = Wall(pointed, Placement { height: 0.0 })
  expect is_at(rim.land(500.0 * angle.sin(), 500.0 - 500.0 * angle.cos()), 0.0, 300.0, 0.0)
}

test "a cylinder, and a placement above the wall, are refused" {
  cylinder = Cone { base_radius: 5.0, top_radius: 5.0, height: 9.0 }
  expect Wall(cylinder, Placement { height: 1.0 }) fails :cylinder
  expect Wall(pointed, Placement { height: 400.001 }) fails :above_top
}

// These are in millionths.
type Radius = Int where 0 <= it <= 999_999_000_000
type Difference = Int where 0 <= it <= 1_000_000

fn typed(millionths: Int) -> F64 {
  "{millionths / 1_000_000}.{(millionths % 1_000_000).zero_pad(6)}".to_float()
    else panic("it's a number")
}

test "a wall is accepted just if its radii differ by a millionth of its height or more" (
  radius: Radius,
  difference: Difference,
  widens: Bool,
) {
  excess = each(-1, 0, 1)
  height = difference * 1_000_000 + excess
  if height < 1 or height > 1_000_000_000_000 { return }  // The option's own limits refuse it.
  (base, top) = if widens { (radius, radius + difference) } else { (radius + difference, radius) }
  cone = Cone { base_radius: typed(base), top_radius: typed(top), height: typed(height) }
  halfway = Placement { height: cone.height / 2.0 }
  if excess > 0 {
    expect Wall(cone, halfway) fails :cylinder
  } else {
    origin = Wall(cone, halfway).land(0.0, 0.0)
    expect is_at(origin, (cone.base_radius + cone.top_radius) / 2.0, 0.0, halfway.height)
  }
}

test "lengths that are finer than millionths aren't rounded to them" {
  origin = Placement { height: 0.0 }
  tiny = Cone { base_radius: 1.0, top_radius: 0.9999999, height: 0.01 }
  expect is_at(Wall(tiny, origin).land(0.0, 0.0), 1.0, 0.0, 0.0)
  expect Wall(
    Cone { base_radius: 1.0000006, top_radius: 1.0000004, height: 1.0 },
    origin,
  ) fails :cylinder
}

test "points land on the cone, neither stretched nor mirrored" (site: Site, x: i8, y: i8) {
  placed = site.wall()
  drawn = vec2(F64(x) + 0.5, F64(y) + 0.25)
  angle = placed.angle(placed.to_fan(drawn))
  step = 1e-5
  here = placed.roll(placed.to_fan(drawn), angle)
  right = (placed.roll(placed.to_fan(drawn + vec2(step, 0.0)), angle) - here).scale(1.0 / step)
  up = (placed.roll(placed.to_fan(drawn + vec2(0.0, step)), angle) - here).scale(1.0 / step)

  expect here.xy().length().is_near(site.radius_at(here.z), 1e-9)
  expect right.length().is_near(1.0, 1e-5) and up.length().is_near(1.0, 1e-5)
  expect right.dot(up).is_near(0.0, 1e-2)
  is_read_from_outside = right.cross(up).xy().dot(here.xy()) > 0.0
  expect is_read_from_outside != site.is_inside
}

test "the apex is in the same place in the drawing as in the fan" (site: Site) {
  placed = site.wall()
  expect (placed.to_fan(placed.apex_in_drawing()) - placed.apex()).length() < 1e-7
}

test "a baseline may be a millionth past an edge, but not two millionths from the apex" {
  fifths = each(0..=100)
  placement = Placement { height: 4.0 * F64(fifths) }

  // These are in millionths up the slope from the base.
  cases: List<(Cone, Int, BaselineFault?)> = [
    (cut_short, -2, :past_base),
    (cut_short, -1, none),
    (cut_short, 500_000_001, none),
    (cut_short, 500_000_002, :past_top),
    (pointed, 499_999_997, none),
    (pointed, 499_999_998, :at_apex),
    (pointed, 500_000_001, :at_apex),
    (pointed, 600_000_000, :past_top),
    (funnel, 3, none),
    (funnel, 2, :at_apex),
    (funnel, -3, :past_base),
  ]
  for (cone, from_base, fault) in cases {
    expect Wall(cone, placement).baseline_fault(F64(from_base - 5_000_000 * fifths) / 1e6) == fault
  }
}
