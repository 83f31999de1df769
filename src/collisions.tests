import math { tau }
import ./layout { Layout }
import ./sample_walls { roof }
import ./sites { Shape, Site, outline_text }
import ./wall { Cone, Placement }

const rim = tau * 400.0

fn colliding(placed: Wall, file: Str) -> List<Text> {
  _ = Layout.level(placed, drawing.parse(file)) catch :collision(names) { return names }
  []
}

fn upright(name: Str, x: F64, from: F64, to: F64) -> Text {
  outline_text(name, [vec2(x, from), vec2(x, to)])
}

test "a letter collides by lying inside another, whichever comes first and on any lap" {
  large = "outline large\n-100 50\n100 50\n0 300\n"
  small = upright("small", rim * each(-2.0, 1.0, 300.0), 100.0, 120.0)
  expect colliding(roof(), large + small) == ["large", "small"]
  expect colliding(roof(), small + large) == ["small", "large"]
}

test "a letter may stand in the middle of a star that crosses itself" {
  star = "outline star\n0 300\n59 119\n-95 231\n95 231\n-59 119\n"
  expect colliding(roof(), star + upright("I", rim, 195.0, 205.0)).is_empty()
}

test "letters that touch collide, and ones that are 0.00001 apart don't, on any wall" {
  shape = each(Shape.all)
  site = Site { shape, percent_up: 50, azimuth: 0, rotation: 0, is_inside: false }
  x = each(0.0, 123.456, -98765.4321)
  lap = tau * site.radius_at(shape.height / 2.0) * each(-1.0, 1.0, 7.0)
  bar = outline_text("bar", [vec2(x - 1.0, 9.0), vec2(x + 1.0, 9.0)])
  expect colliding(site.wall(), bar + upright("I", x + lap, 0.0, 9.0)) == ["bar", "I"]
  expect colliding(site.wall(), bar + upright("I", x + lap, 0.0, 8.99999)).is_empty()

  stem = upright("stem", x, 0.0, 1.0)
  expect colliding(site.wall(), stem + upright("I", x + lap, 0.0, 1.0)) == ["stem", "I"]
  for miss in [-1.1e-5, 1.1e-5] {
    expect colliding(site.wall(), stem + upright("I", x + lap + miss, 0.0, 1.0)).is_empty()
  }
}

test "a letter that laps itself doesn't collide, nor does one that winds between its laps" {
  pole =
    Wall(Cone { base_radius: 10.0, top_radius: 9.9, height: 900.0 }, Placement { height: 450.0 })
  belt = "outline belt\n-100 0\n100 0\n100 20\n-100 20\noutline hole\n-90 10\n90 10\n"
  expect colliding(pole, belt).is_empty()
  helix = "outline a\n-200 0\n200 300\n"
  expect colliding(pole, "{helix}outline b\n-170 0\n230 300").is_empty()
  expect colliding(pole, "{helix}outline b\n-170 0\n270 300") == ["a", "b"]
}

// Returns a band about the roof's apex, whose letter's foot is `foot_degrees` around the fan.
fn band(letter: Size, foot_degrees: F64, path: [(F64, F64)], width: F64) -> Standing {
  foot = vec2(500.0 * foot_degrees.to_radians(), 0.0)
  polar = path.map(((reach, degrees)) => (reach - width, degrees.to_radians()))
    + path.reversed().map(((reach, degrees)) => (reach + width, degrees.to_radians()))
  corners =
    polar.map(((reach, angle)) => foot + vec2(reach * angle.sin(), 500.0 - reach * angle.cos()))
  outline = drawing.parse(outline_text("band", corners))[0]
  Standing(letter, roof().at_foot(foot), outline, polar.map(corner => corner.1))
}

test "outlines that are a whole circle apart about the apex don't collide" {
  first = band(0, 0.0, List.filled_by(35, i => (400.0 - 5.0 * F64(i), F64(10 * i - 170))), 3.0)

  // The first one's point at -160 degrees comes again at 200 in the fan, but at 128 on the wall.
  path = [(385.0, 20.0), (450.0, 19.0)]
  expect find([first, band(1, 180.0, path, 1.0)], 2) == [false, false]
  expect find([first, band(1, 108.0, path, 1.0)], 2) == [true, true]
}

// A triangle, which stands on one of several rows.
data Triangle { across: i8, row: i8, corners: [(i8, i8); 3] }

// Returns the nearest and furthest reach of a triangle at this angle, from its corners' own.
fn reaches_at(corners: [(F64, F64)], angle: F64) -> Span {
  var reaches = List<F64>()
  for i, (r, a) in corners {
    (s, b) = corners[(i + 1) % 3]
    if min(a, b) <= angle <= max(a, b) {
      reaches.push(r * s * (b - a).sin() / (r * (angle - a).sin() + s * (b - angle).sin()))
    }
  }

  Span.of(reaches)
}

// Two triangles are apart if one is nearer to the apex at every corner's angle that they share.
fn triangles_meet(first: [(F64, F64)], second: [(F64, F64)]) -> Bool {
  spans = [Span.of(first.map(corner => corner.1)), Span.of(second.map(corner => corner.1))]
  shared = (first + second)
    .map(corner => corner.1)
    .filter(angle => spans.all(span => span.low <= angle <= span.high))
    .map(angle => (reaches_at(first, angle), reaches_at(second, angle)))
  not shared.all(((a, b)) => a.high < b.low) and not shared.all(((a, b)) => b.high < a.low)
}

test "the letters that collide are those that a plain model finds" (
  shape: Shape,
  triangles: [Triangle; 4],
) {
  site = Site { shape, percent_up: 50, azimuth: 0, rotation: 0, is_inside: false }
  var file = "", landed = List<List<(F64, F64)>>()
  for i, triangle in triangles {
    // They're far apart in the drawing, and the odd fractions keep them from only just touching.
    corners = List.filled_by(3, j => {
      (x, y) = triangle.corners[j]
      vec2(
        3e4 * F64(i) + 50.0 * F64(triangle.across) + F64(x) + 0.31 * F64(j * j),
        F64(y) + 0.17 * F64(i),
      )
    })

    foot = vec2(Span.of(corners.map(corner => corner.x)).middle(), F64(triangle.row))
    file += "baseline {foot.y}\n{outline_text("{i}", corners)}"
    landed.push(corners.map(corner => site.level_polar(corner, foot)))
  }

  expected = [0, 1, 2, 3].filter(i => [0, 1, 2, 3].any(j => {
    apart = ((landed[i][0].1 - landed[j][0].1) / site.fan_angle()).round()
    i != j and List.filled_by(61, lap => (apart + F64(lap - 30)) * site.fan_angle()).any(by => {
      triangles_meet(landed[i], landed[j].map(((reach, angle)) => (reach, angle + by)))
    })
  }))

  expect colliding(site.wall(), file) == expected.map(i => "{i}")
}
