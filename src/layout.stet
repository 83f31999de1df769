// A whole drawing, placed on the wall.
import math { pi }
import vectors { Vec2, Vec3 }
import ./angles { Span, nearest_turn }
import ./apex { following }
import ./drawing { Outline }
import ./screening { Rejection, segment_of }
import ./split { Tolerance }
import ./wall { Wall }

// Only `Layout.new` can make one, so no rejected outline is ever traced.
pub type Layout { wall: Wall, outlines: List<Placed> }

// An outline, with the angle about the apex of each corner.
data Placed { outline: Outline, angles: List<F64> } where angles.size == outline.corners.size

pub data Rejected { rejections: List<Rejection> }

pub data Point {
  flat: Vec2<F64>,
  distance: F64,  // along the outline from its first corner, on the wall as in the drawing
  position: Vec3<F64>,
}

pub fn Layout.new(wall: Wall, outlines: [Outline]) -> Layout {
  claim succeeds == every outline in outlines { screening.is_acceptable(wall, outline) }

  rejections = screening.rejections(wall, outlines)
  if not rejections.is_empty() { fail Rejected { rejections } }

  var placed = outlines.map(outline => Placed {
    outline,
    angles: angles.unwrap(outline.corners.map(corner => wall.angle(wall.to_fan(corner.point())))),
  })

  // A flat sheet has to be slit to the apex before it can be rolled. Slitting it where the drawing
  // is emptiest keeps the letters together, even those that are behind the apex.
  slit = angles.widest_gap(placed.map(one => Span.of(one.angles)))
  for edit one in placed {
    middle = Span.of(one.angles).middle()
    turns = nearest_turn(middle, slit - pi) - middle
    for edit angle in one.angles { angle += turns }
  }

  Layout { wall, outlines: placed }
}

pub fn Layout.goes_past_a_full_turn(self) -> Bool {
  if @outlines.is_empty() { return false }
  span = Span.of(@outlines.flat_map(placed => placed.angles))
  span.high - span.low > @wall.fan_angle()
}

// Passes each outline's points to `visit` in order, with the first again at the end. They aren't
// collected, since a fine tolerance can call for more than would fit in memory.
pub fn Layout.trace<E>(self, tolerance: Tolerance, visit: fn(Str, Point) fails E) {
  for placed in @outlines {
    placed.trace(@wall, tolerance, point => visit(placed.outline.name, point))
  }
}

fn Placed.trace<E>(self, wall: Wall, tolerance: Tolerance, visit: fn(Point) fails E) {
  corners = @outline.corners
  var traveled = 0.0
  for i, corner in corners {
    next = following(i, corners.size)
    segment = segment_of(wall, @outline, i)
    near_angle = (@angles[i] + @angles[next]) / 2.0
    var at: Size = 0
    while at < segment.ticks {
      distance = segment.distance(at)
      visit(Point {
        flat: corner.point().mix(corners[next].point(), distance / segment.length),
        distance: traveled + distance,
        position: wall.roll(segment.point(distance), near_angle),
      })

      at = segment.next_stop(at, tolerance)
    }

    traveled += segment.length
  }

  first = corners[0].point()
  visit(Point {
    flat: first,
    distance: traveled,
    position: wall.roll(wall.to_fan(first), @angles[0]),
  })
}
