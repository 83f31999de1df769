// A whole drawing, placed on the wall.
import vectors { Vec2, Vec3 }
import ./angles { Span }
import ./closed_path { next_corner }
import ./collisions { Standing }
import ./drawing { Outline }
import ./letters { Lettering }
import ./screening { Rejection }
import ./slit
import ./split { Segment, Tolerance, segment_of }
import ./wall { Wall }

// Only `Layout.new` and `Layout.level` can make one, so no rejected outline is ever traced.
pub type Layout { wall: Wall, outlines: List<Placed> }

// An outline, with the angle about the apex of each corner, and its letter's foot if it's set
// level.
data Placed { outline: Outline, angles: List<F64>, foot: Vec2<F64>? }
  where angles.size == outline.corners.size

// Why a drawing can't go on the wall. A letter has its first outline's name.
pub type Refusal =
  | rejected(List<Rejection>)
  | no_gap                           // The outlines together leave no empty wedge about the apex.
  | letters_without_gap(List<Text>)  // Each of these leaves no empty wedge by itself.
  | collision(List<Text>)            // Each of these letters would meet another on the wall.

pub fn Refusal.messages(self) -> List<Text> {
  match self {
    :rejected(rejections) => rejections.map(rejection => rejection.message())
    :no_gap => [
      "the drawing leaves no gap around the apex, so it would be torn; try mapping it in parts",
    ]
    :letters_without_gap(names) =>
      names.map(name => "letter \"{name}\" leaves no gap around the apex, so it would be torn")
    :collision(names) =>
      names.map(name => "letter \"{name}\" would collide with another on the wall")
  }
}

pub data Point {
  flat: Vec2<F64>,
  distance: F64,  // along the outline from its first corner, on the wall as in the drawing
  position: Vec3<F64>,
}

pub fn Layout.new(wall: Wall, outlines: [Outline]) -> Layout {
  claim (fails :rejected(_))
    == not every outline in outlines { screening.is_acceptable(wall, outline) }

  // A drawing with no gap would be torn wherever it was slit. Any gap will do, however narrow.
  claim succeeds == (not (fails :rejected(_)) and screening.leaves_a_gap(wall, outlines))

  // No outline is left out or changed.
  claim if succeeds {
    identical(result.wall, wall)
      and result.outlines.size == outlines.size
      and every i, outline in outlines { result.outlines[i].outline == outline }
      and every placed in result.outlines { placed.foot is none }
  }

  feet = List.filled<Vec2<F64>?>(outlines.size, none)
  rejections = screening.rejections(wall, outlines, feet)
  if not rejections.is_empty() { fail Refusal.rejected(rejections) }

  corner_angles = angles_about_apex(wall, outlines) else fail Refusal.no_gap
  Layout.of(wall, outlines, corner_angles, feet)
}

// Stands each letter upright on the level line of its row.
pub fn Layout.level(wall: Wall, outlines: [Outline]) -> Layout {
  // Every outline is screened, and any rejection is reported ahead of any other refusal.
  claim last screening.rejections(on, screened, _) returned found
    and identical(on, wall)
    and screened == outlines
    and (fails :rejected(_)) == not found.is_empty()

  // No outline is left out or changed, and each stands where it was judged, on its letter's foot.
  claim if succeeds {
    identical(result.wall, wall)
      and result.outlines.size == outlines.size
      and last Lettering.new returned found
      and last screening.rejections(_, _, judged) returned _
      and every i, outline in outlines {
        result.outlines[i].outline == outline
          and result.outlines[i].foot is some(foot)
          and identical(some(foot), judged[i])
          and identical(foot, found.letters[found.letter_of[i]].foot)
      }
  }

  claim if succeeds {
    last collisions.find returned collides and not collides.has(true)
  }

  lettering = Lettering(outlines)
  feet = lettering.feet().map(foot => some(foot))
  rejections = screening.rejections(wall, outlines, feet)
  if not rejections.is_empty() { fail Refusal.rejected(rejections) }

  corner_angles = angles_by_letter(wall, outlines, lettering)
  names = colliding_letters(wall, outlines, lettering, corner_angles)
  if not names.is_empty() { fail Refusal.collision(names) }
  Layout.of(wall, outlines, corner_angles, feet)
}

fn Layout.of(
  wall: Wall,
  outlines: [Outline],
  take corner_angles: List<List<F64>>,
  feet: [Vec2<F64>?],
) -> Layout {
  placed = List.filled_by(outlines.size, i => Placed {
    outline: outlines[i],
    angles: replace(edit corner_angles[i], []),
    foot: feet[i],
  })

  Layout { wall, outlines: placed }
}

// Slits a drawing that has been screened, and returns the angles of each outline's corners. Returns
// none if there's no gap to slit it in.
fn angles_about_apex(wall: Wall, outlines: [Outline]) -> List<List<F64>>? {
  proved require every outline in outlines { screening.is_acceptable(wall, outline) }
  claim (result is not none) == screening.leaves_a_gap(wall, outlines)

  gap_end = try screening.find_gap(wall, outlines)
  var corner_angles = outlines.map(outline => {
    angles.unwrap(outline.corners.map(corner => wall.angle(wall.to_fan(corner.point()))))
  })

  extents = List.filled_by(outlines.size, i => {
    slit.Extent(corner_angles[i], screening.offsets(wall, outlines[i]))
  })

  for i, shift in slit.shifts(wall, extents, gap_end) {
    for edit angle in corner_angles[i] { angle += shift }
  }

  corner_angles
}

// Slits each letter as if it were the whole drawing, and returns each outline's angles.
fn angles_by_letter(wall: Wall, outlines: [Outline], lettering: Lettering) -> List<List<F64>> {
  proved require every letter in lettering.letters {
    every i in letter.members {
      i < outlines.size and screening.can_stand(wall, outlines[i], letter.foot)
    }
  }

  var corner_angles = List.filled(outlines.size, List<F64>()), names = List<Text>()
  for letter in lettering.letters {
    own = letter.members.map(i => outlines[i])
    if angles_about_apex(wall.at_foot(letter.foot), own) is some(own_angles) {
      for at, i in letter.members { corner_angles[i] = own_angles[at] }
    } else {
      names.push(own[0].name)
    }
  }

  if not names.is_empty() { fail Refusal.letters_without_gap(names) }
  corner_angles
}

fn colliding_letters(
  wall: Wall,
  outlines: [Outline],
  lettering: Lettering,
  corner_angles: [List<F64>],
) -> List<Text> {
  standing = List.filled_by(outlines.size, i => {
    letter = lettering.letter_of[i]
    Standing(letter, wall.at_foot(lettering.letters[letter].foot), outlines[i], corner_angles[i])
  })

  var names = List<Text>()
  for letter, collides in collisions.find(standing, lettering.letters.size) {
    if collides {
      names.push(outlines[lettering.letters[letter].members[0]].name)
    }
  }

  names
}

fn Layout.wall_for(self, placed: Placed) -> Wall {
  if placed.foot is some(foot) { @wall.at_foot(foot) } else { @wall }
}

pub fn Layout.goes_past_a_full_turn(self) -> Bool {
  if @outlines.is_empty() { return false }
  spans = @outlines.map(placed => Span.of(placed.angles).shifted(@wall_for(placed).origin_angle()))
  whole = Span.covering(spans)
  whole.high - whole.low > @wall.fan_angle()
}

// Passes each outline's points to `visit` in order, with the first again at the end. They aren't
// collected, since a fine tolerance can call for more than would fit in memory.
pub fn Layout.trace<E>(self, tolerance: Tolerance, visit: fn(Str, Point) fails E) {
  // Each outline is traced once, in order.
  claim before Placed.trace(placed, wall, allowed, _) {
    Placed.trace.calls.size < @outlines.size
      and identical(placed, @outlines[Placed.trace.calls.size])
      and identical(wall, @wall_for(placed))
      and allowed == tolerance
  }

  claim if succeeds { Placed.trace.calls.size == @outlines.size }

  for placed in @outlines {
    placed.trace(@wall_for(placed), tolerance, point => visit(placed.outline.name, point))
  }
}

// A place where an outline gets a point: a tick of the segment that begins at this corner.
data Stop { corner: Size, segment: Segment, tick: Size }

fn Placed.trace<E>(self, wall: Wall, tolerance: Tolerance, visit: fn(Point) fails E) {
  // The points begin at the first corner. Each one after that ends a piece that's within the
  // tolerance and begins at the point before, so no corner is cut, until the outline has closed.
  claim before Placed.point_at(_, _, stop, _) {
    is_on(wall, @outline, stop)
      and if Placed.point_at called {
        last Placed.point_at(_, _, previous, _) returned _
          and is_piece(@outline, previous, stop, tolerance)
      } else {
        stop.corner == 0 and stop.tick == 0
      }
  }

  claim if succeeds {
    Placed.point_at.calls.size > @outline.corners.size
      and last Placed.point_at(_, _, stop, _) returned _
      and stop.corner == 0
      and stop.tick == 0
  }

  var traveled = 0.0
  for corner in 0..@outline.corners.size {
    invariant Placed.point_at.calls.size >= corner and has_reached(corner, tolerance)

    segment = segment_of(wall, @outline, corner)
    var tick: Size = 0
    while tick < segment.ticks {
      invariant if tick == 0 {
        has_reached(corner, tolerance)
      } else {
        last Placed.point_at(_, _, previous, _) returned _
          and previous.corner == corner
          and identical(previous.segment, segment)
          and previous.tick < tick
          and segment.is_within(previous.tick, tick, tolerance)
      }

      visit(@point_at(wall, Stop { corner, segment, tick }, traveled))
      tick = segment.next_stop(tick, tolerance)
    }

    traveled += segment.length
  }

  first = Stop { corner: 0, segment: segment_of(wall, @outline, 0), tick: 0 }
  visit(@point_at(wall, first, traveled))
}

// `traveled` is the length of the outline up to the stop's corner.
fn Placed.point_at(self, wall: Wall, stop: Stop, traveled: F64) -> Point {
  require stop.corner < @outline.corners.size

  corners = @outline.corners
  next = next_corner(stop.corner, corners.size)
  near_angle = (@angles[stop.corner] + @angles[next]) / 2.0
  distance = stop.segment.distance(stop.tick)
  Point {
    flat: corners[stop.corner].point().mix(corners[next].point(), distance / stop.segment.length),
    distance: traveled + distance,
    position: wall.roll(stop.segment.point(distance), near_angle),
  }
}

// What the claims mean.

spec fn is_on(wall: Wall, outline: Outline, stop: Stop) -> Bool {
  stop.corner < outline.corners.size
    and identical(stop.segment, segment_of(wall, outline, stop.corner))
    and stop.tick < stop.segment.ticks
}

// The two stops are the ends of a piece of one segment, which is within the tolerance.
spec fn is_piece(outline: Outline, from: Stop, to: Stop, tolerance: F64) -> Bool {
  if to.corner == from.corner {
    from.tick < to.tick and from.segment.is_within(from.tick, to.tick, tolerance)
  } else {
    to.corner == (from.corner + 1) % outline.corners.size
      and to.tick == 0
      and from.segment.is_within(from.tick, from.segment.ticks, tolerance)
  }
}

// The last piece so far, if there's one, ends at this corner.
spec fn has_reached(corner: Int, tolerance: F64) -> Bool {
  if corner == 0 {
    Placed.point_at never called
  } else {
    last Placed.point_at(_, _, previous, _) returned _
      and previous.corner + 1 == corner
      and previous.segment.is_within(previous.tick, previous.segment.ticks, tolerance)
  }
}
