import vectors { Vec2, vec2 }
import ./sample_walls { cut_short, funnel, pointed }
import ./sites { Site, outline_text }
import ./wall { Cone, Placement }

fn messages(cone: Cone, file: Str) -> List<Text> {
  placed = Wall(cone, Placement { height: 200.0 })
  outlines = drawing.parse(file)
  rejections(placed, outlines, outlines.map(_ => none)).map(rejection => rejection.message())
}

test "every outline that's at fault is named, and no other" {
  file = "outline A\n-50 250\n50 250\n0 100\n"
    + "outline B\n0 0\n50 0\n0 50\n"
    + "outline C\n-50 200\n50 200\n0 300\n"
  expect messages(pointed, file) == [
    "outline \"A\" touches or crosses the apex, on its segment from (-50, 250) to (50, 250)",
    "outline \"C\" encloses the apex",
  ]
}

test "a funnel's apex is below the lettering" {
  expect messages(funnel, "outline A\n-50 -200\n50 -200\n0 -300")
    == ["outline \"A\" encloses the apex"]
  expect messages(funnel, "outline A\n0 0\n0 260")
    == ["outline \"A\" runs 10 past the top of the wall"]
}

test "the apex is reported even where the wall stops short of it" {
  expect messages(cut_short, "outline A\n-600 0\n600 0\n0 999")
    == ["outline \"A\" encloses the apex"]
}

test "a segment can run past the top between corners that are on the wall" {
  expect messages(cut_short, "outline A\n-200 260.5\n200 260.5")
    == ["outline \"A\" runs 10.5 past the top of the wall"]
}

test "an outline may reach the wall's edges, but not pass them" {
  expect messages(cut_short, "outline A\n-200 250\n200 250\n0 -250").is_empty()
  expect messages(cut_short, "outline A\n0 0\n0 -250.00001")
    == ["outline \"A\" runs 0.00001 past the base of the wall"]
}

test "rounding never hides a crossing of the apex" (site: Site, heading: u16, length: u8) {
  // This one's apex is further off than a drawing can reach.
  if site.shape is :nearly_cylinder { return }
  placed = site.wall()
  along = vec2(F64(heading).cos(), F64(heading).sin()) * (F64(length) + 1.0)
  start = placed.apex_in_drawing() - along
  end = placed.apex_in_drawing() + along * 0.37
  outlines = drawing.parse("outline A\n{start.x} {start.y}\n{end.x} {end.y}")
  expect objection_to(placed, outlines[0]) is some(:touches_apex(_, _))
}

// Where an outline is drawn, and how large.
type Spot = at_origin | across_wall | around_apex

test "an outline is accepted or rejected as a plain model says" (
  site: Site,
  spot: Spot,
  points: [(i8, i8); 5],
) {
  // This one's apex is further off than a drawing can reach.
  center = if spot is :around_apex and site.shape is not :nearly_cylinder {
    site.apex().map(coordinate => coordinate.round())
  } else {
    vec2(0.0, 0.0)
  }

  scale = if spot is :across_wall { 8.0 } else { 0.125 }
  corners = List.filled_by(5, i => {
    center + vec2(F64(points[i].0) + 0.2 * F64(i), F64(points[i].1)) * scale
  })

  survey = site.survey(corners)
  match objection_to(site.wall(), drawing.parse(outline_text("A", corners))[0]) {
    none => expect survey.may_be_accepted()
    some(:baseline(_)) => panic("only level lettering has baselines")
    some(:touches_apex(_, _)) => expect survey.to_apex < 4e-6
    some(:encloses_apex) => expect survey.turns_around_apex > 1.0 - 1e-14
    some(:past_top(distance)) => expect distance > 1e-6 and distance.is_near(survey.past_top, 1e-7)
    some(:past_base(distance)) =>
      expect distance > 1e-6 and distance.is_near(survey.past_base, 1e-7)
  }
}

// On these slopes, lengths that are whole millionths across and up are whole along the wall too.
table Slope      | across: Int | up: Int   | along: Int {
  steep          | 3           | 4         | 5
  shallow        | 24          | 7         | 25
  nearly_upright | 2001        | 2_002_000 | 2_002_001
  nearly_flat    | 2_002_000   | 2001      | 2_002_001
}

type Exponent = Int where 1 <= it <= 11
type Mantissa = Int where 0 <= it < 1_000_000_000_000

// A length in millionths, of any order of size up to half the limit.
data Length { digits: Mantissa, exponent: Exponent }

fn Length.millionths(self) -> Int { 10 + @digits * 7919 % (5 * (10).pow(@exponent) - 10) }

fn units(count: Int) -> F64 { F64(count) / 1e6 }

test "on any wall, a millionth past an edge is allowed and two millionths aren't" (
  slope: Slope,
  slant: Length,
  least_radius: Length,
  placing: Mantissa,
  widens: Bool,
  is_turned: Bool,
) {
  steps = slant.millionths().ceil_div(slope.along)
  steps_up = placing % (steps + 1)
  narrow = units(least_radius.millionths())
  wide = units(least_radius.millionths() + slope.across * steps)
  (base_radius, top_radius) = if widens { (narrow, wide) } else { (wide, narrow) }
  cone = Cone { base_radius, top_radius, height: units(slope.up * steps) }
  height = units(slope.up * steps_up)
  upright = Wall(cone, Placement { height })
  placed = Wall(cone, Placement { height, rotation: if is_turned { 90.0 } else { 0.0 } })

  top = slope.along * (steps - steps_up)
  base = -slope.along * steps_up
  middle = (top + base) / 2
  for (edge, outward, name) in [(top, 1, "top"), (base, -1, "base")] {
    for past in [-1, 0, 1, 2, 3] {
      y = edge + outward * past
      stroke = stroke_between(middle, y, is_turned: false)
      on_middle = vec2(0.0, units(middle))
      objections = [
        objection_to(placed, stroke_between(middle, y, is_turned)),
        objection_at(upright, stroke, on_middle),
        objection_at(upright, stroke_between(middle, middle + 1, false), vec2(0.0, units(y))),
      ]
      for objection in objections {
        expect (objection is none) == (past <= 1)
        if objection is some(found) {
          expect Rejection { name: "I", objection: found }.message().contains("past the {name}")
        }
      }
    }
  }
}

// It goes straight up the slope, once the drawing is turned a quarter counterclockwise or not at
// all.
fn stroke_between(from: Int, to: Int, is_turned: Bool) -> Outline {
  ends: List<Int> = [from, to]
  corners = ends.map(at => if is_turned { Corner { x: at, y: 0 } } else { Corner { x: 0, y: at } })
  Outline { name: "I", corners }
}
