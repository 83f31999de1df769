import math { pi }
import vectors { vec2 }
import ./drawing { Corner }
import ./sample_walls { roof, roof_stroke }
import ./sites { Site, WholeDegrees, outline_text }
import ./wall { Cone, Placement }

fn on_roof(file: Str) -> Layout { Layout(roof(), drawing.parse(file)) }

fn Layout.points(self, name: Str, tolerance: Tolerance) -> List<Point> {
  var points = List<Point>()
  @trace(tolerance, (outline, point) => {
    if outline == name { points.push(point) }
  })

  points
}

fn length_of(points: [Point]) -> F64 {
  var length = 0.0
  for i in 1..points.size {
    length += (points[i].position - points[i - 1].position).length()
  }

  length
}

test "an outline has each of its corners, and closes" {
  points = on_roof("outline A\n0 100\n120 100\n0 190").points("A", 1000.0)
  expect points.map(point => (point.flat.x, point.flat.y, point.distance))
    == [(0.0, 100.0, 0.0), (120.0, 100.0, 120.0), (0.0, 190.0, 270.0), (0.0, 100.0, 360.0)]
  expect points[0].position == points[3].position
}

test "one rejected outline stops the whole drawing" {
  expect on_roof("outline A\n0 100\n0 200\noutline B\n0 400\n0 600") fails :rejected(_)
}

test "an outline that passes behind the apex keeps its length" {
  points = on_roof("outline A\n-90 550\n90 550\n90 650\n-90 650").points("A", 1e-4)
  expect length_of(points).is_near(560.0, 1e-3)
}

test "letters on both sides of the line behind the apex stay together" {
  way = each(1, -1)
  layout = on_roof(
    roof_stroke("A", 0, 100 * way)
      + roof_stroke("B", 100 * way, 179 * way)
      + roof_stroke("C", 181 * way, 250 * way)
  )
  gap = layout.points("B", 1000.0)[1].position - layout.points("C", 1000.0)[0].position
  expect gap.length().is_near(300.0 * (2.0).to_radians(), 0.01)
  expect not layout.goes_past_a_full_turn()
}

test "a letter behind the apex keeps its hole, wherever each begins" {
  layout = on_roof(roof_stroke("letter", 170, 190) + roof_stroke("hole", 190, 175))
  gap = layout.points("letter", 1000.0)[1].position - layout.points("hole", 1000.0)[0].position
  expect gap.length() < 1e-9
}

fn Layout.middles_in_degrees(self) -> List<F64> {
  @outlines.map(placed => Span.of(placed.angles).middle().to_degrees().round())
}

test "an outline only goes the long way if the short way wouldn't fit" {
  short = on_roof(roof_stroke("A", -85, -79) + roof_stroke("B", 140, 150))
  expect short.middles_in_degrees() == [-82.0, 145.0] and not short.goes_past_a_full_turn()
  long = on_roof(roof_stroke("A", 0, 170) + roof_stroke("B", 190, 250))
  expect long.middles_in_degrees() == [85.0, 220.0] and not long.goes_past_a_full_turn()
}

test "neither way is the long one for a letter that's straight behind the apex" {
  half_width = each(1..=40)
  way = each(1, -1)
  letter = roof_stroke("A", 180 - way * half_width, 180 + way * half_width)
  expect not on_roof(letter).goes_past_a_full_turn()

  // So it goes, with its hole, to the side on which the drawing fits.
  side = each(1, -1)
  hole = roof_stroke("hole", 180 + way, 180 - way)
  logos = roof_stroke("B", -60 * side, -50 * side) + roof_stroke("C", 130 * side, 140 * side)
  expect on_roof(letter + hole + logos).middles_in_degrees()
    == [180, 180, -55, 135].map(degrees => F64(degrees * side))
}

test "a drawing that's wider than the fan is noticed" {
  expect not on_roof(roof_stroke("A", 0, 143) + roof_stroke("B", 0, -144)).goes_past_a_full_turn()
  expect on_roof(roof_stroke("A", 0, 145) + roof_stroke("B", 0, -144)).goes_past_a_full_turn()
}

test "the points of any outline add up to its flat length" (site: Site, points: [(i8, i8); 4]) {
  var file = "outline A\n", flat_length = 0.0
  corners = List.filled_by(4, i => vec2(F64(points[i].0) + 0.1 * F64(i), F64(points[i].1)))
  for i, corner in corners {
    file += "{corner.x} {corner.y}\n"
    flat_length += (corners[(i + 1) % 4] - corner).length()
  }

  layout = Layout(site.wall(), drawing.parse(file)) catch :rejected(_) {
    expect site.survey(corners).may_be_rejected()
    return
  }

  expect site.survey(corners).may_be_accepted()
  traced = layout.points("A", 1e-3)

  // Each chord is a little shorter than its arc.
  shortfall = flat_length - length_of(traced)
  expect -1e-6 <= shortfall <= 2e-3 * F64(traced.size)
  expect traced[traced.size - 1].distance.is_near(flat_length, 1e-6)
  expect traced.all(point => -1e-6 <= point.position.z <= site.shape.height + 1e-6)
}

type Digits = Int where 1 <= it <= 11

// How the last stroke of a chain around the apex lies to its first.
table Closing | overshoot: Int {
  just_open   | -1
  in_line     | 0
  just_past   | 1
}

// Its first and last strokes point at the apex. With 7 digits or more, the angle between them is
// too small to be told from rounding.
fn chain_around(wall: Wall, digits: Digits, closing: Closing) -> List<Outline> {
  far = 2 * (10).pow(digits)
  end = far + closing.overshoot
  tip = [wall.apex_in_drawing().x, wall.apex_in_drawing().y].map(
    x => (x * 1e6).round().to_int() else panic("the apex is in range")
  )
  corners = [
    (2 * far, 2 * far - 2),
    (far, far - 1),
    (-far, far),
    (-far, -far),
    (far, -far),
    (end, end - 1),
    (2 * end, 2 * end - 2),
  ].map(((x, y)) => Corner { x: tip[0] + x, y: tip[1] + y })
  List.filled_by(6, i => Outline { name: "{i}", corners: [corners[i], corners[i + 1]] })
}

test "a chain of strokes is slit at its opening however narrow, and refused if it has none" (
  rotation: WholeDegrees,
  widens: Bool,
  digits: Digits,
  closing: Closing,
  first: u8,
) {
  (base_radius, top_radius) = if widens { (0.0, 8e5) } else { (8e5, 0.0) }
  huge = Wall(
    Cone { base_radius, top_radius, height: 6e5 },
    Placement { height: 3e5, rotation: F64(rotation) },
  )
  var strokes = chain_around(huge, digits, closing)
  strokes.swap(0, first % 6)
  layout = Layout(huge, strokes) catch :no_gap {
    expect closing is not :just_open
    return
  }

  expect closing is :just_open
  for i in 1..6 {
    gap = layout.points("{i - 1}", 1e6)[1].position - layout.points("{i}", 1e6)[0].position
    expect gap.length() < 1e-7
  }

  // What's drawn at the origin still lands there.
  whole = Span.covering(layout.outlines.map(placed => Span.of(placed.angles)))
  expect whole.middle().abs() <= pi + 1e-9
}

// Signs that go around the apex. Their angles are in quarters of a degree.
const turn = 1440

type Degree = Int where 0 <= it < 360
type Row = Int where 1 <= it <= 8

// A band about the apex. The odd quarters keep its ends apart from the origin and from other ends.
data Letter {
  from: Degree,
  width: Degree,
  is_wide: Bool,
  row: Row,
  first_corner: u8,
  is_reversed: Bool,
}

type Sign = List<Letter> where 1 <= it.size <= 8

fn Letter.start(self) -> Int { 4 * @from + 1 }

fn Letter.sweep(self) -> Int {
  4 * (if @is_wide { @width } else { @width / 8 }) + 1
}

fn radians(quarters: F64) -> F64 { (quarters / 4.0).to_radians() }

fn Letter.corners(self, site: Site) -> List<Vec2<F64>> {
  steps = @sweep().ceil_div(40)
  edge = List.filled_by(
    steps + 1,
    step => site.heading(radians(F64(@start()) + F64(@sweep() * step) / F64(steps))),
  )
  lower = site.reach_at(site.shape.height * F64(@row) / 10.0)
  upper = site.reach_at(site.shape.height * F64(@row + 1) / 10.0)
  corners = edge.map(way => site.apex() + way * lower)
    + edge.reversed().map(way => site.apex() + way * upper)
  first = Int(@first_corner) % corners.size
  from_first = corners[first..] + corners[..first]
  if @is_reversed { from_first.reversed() } else { from_first }
}

// Returns where each of the widest empty wedges begins. The origin divides the wedge that it's in.
fn widest_wedges(sign: [Letter]) -> List<Int> {
  is_empty = List.filled_by(
    turn,
    at => sign.all(letter => (at - letter.start()).floor_mod(turn) >= letter.sweep()),
  )
  var widths = List.filled(turn + 1, 0)
  for at in reverse 0..turn {
    if is_empty[at] { widths[at] = widths[at + 1] + 1 }
  }

  widest = widths.max() else 0
  List.filled_by(turn, at => at).filter(at => widest > 0 and widths[at] == widest)
}

fn fits_in_one_turn(site: Site, sign: [Letter], starts: [Int]) -> Bool {
  ends = List.filled_by(sign.size, i => starts[i] + sign[i].sweep())
  starts.all(start => ends.all(end => radians(F64(end - start)) <= site.fan_angle()))
}

// Returns each fair way to roll the sign, as the angle at which each letter starts.
fn ways_to_roll(site: Site, sign: [Letter]) -> List<List<Int>> {
  short_way = sign.map(
    letter => letter.start() - if 2 * letter.start() + letter.sweep() > turn { turn } else { 0 }
  )
  if fits_in_one_turn(site, sign, short_way) { return [short_way] }
  widest_wedges(sign)
    .map(slit => sign.map(letter => letter.start() - if letter.start() > slit { turn } else { 0 }))
}

fn Layout.is_rolled_as(self, site: Site, sign: [Letter], starts: [Int]) -> Bool {
  for i, letter in sign {
    middle = radians(F64(starts[i]) + F64(letter.sweep()) / 2.0)
    points = @points("{i}", 5.0)
    if points.size < 5 { return false }
    if not points.all(point => (point.position - site.land(point.flat, middle)).length() < 1e-7) {
      return false
    }
  }

  @goes_past_a_full_turn() == not fits_in_one_turn(site, sign, starts)
}

test "letters in front of, beside and behind the apex land together, as a plain model says" (
  site: Site,
  sign: Sign,
) {
  // This one's apex is further off than a drawing can reach.
  if site.shape is :nearly_cylinder { return }
  file = List.filled_by(sign.size, i => outline_text("{i}", sign[i].corners(site))).join("")
  if widest_wedges(sign).is_empty() {
    expect Layout(site.wall(), drawing.parse(file)) fails :no_gap
    return
  }

  layout = Layout(site.wall(), drawing.parse(file))
  expect ways_to_roll(site, sign).any(starts => layout.is_rolled_as(site, sign, starts))
}

// A triangle with a hole, whose first corner is its foot.
fn level_letter(name: Str, foot: Vec2<F64>) -> Text {
  outer = [vec2(0.0, 0.0), vec2(2.0, 9.0), vec2(-2.0, 8.0)].map(corner => foot + corner)
  hole = [vec2(0.5, 6.0), vec2(1.0, 7.0)].map(corner => foot + corner)
  "baseline {foot.y}\n" + outline_text("{name} hole", hole) + outline_text(name, outer)
}

test "each level letter lands whole, on its row's line, and as it does by itself" (
  any_site: Site,
  across: [i16; 3],
) {
  site = Site { ..any_site, rotation: 0 }
  shares_up = [0.2, 0.5, 0.8]
  feet = List.filled_by(3, i => {
    climb = site.slant() * (shares_up[i] - F64(site.percent_up) / 100.0)
    vec2(F64(across[i]), climb.round_to(6))
  })

  files = List.filled_by(3, i => level_letter("{i}", feet[i]))
  sign = Layout.level(site.wall(), drawing.parse(files.join("")))
  for i, foot in feet {
    expect sign.points("{i}", 1.0)[0].position.z.is_near(site.shape.height * shares_up[i], 1e-6)
    alone = Layout.level(site.wall(), drawing.parse(files[i]))
    for name in ["{i}", "{i} hole"] {
      points = sign.points(name, 1e-4)
      expect points == alone.points(name, 1e-4)
      expect length_of(points).is_near(points[points.size - 1].distance, 1e-3)
      for point in points {
        (reach, angle) = site.level_polar(point.flat, foot)
        expect (point.position - site.land_polar(reach, angle)).length() < 1e-7
      }
    }
  }
}
