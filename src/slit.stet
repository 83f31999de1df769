// A flat sheet has to be slit to the apex before it can be rolled. Where it's slit decides which
// way around the apex each outline goes.
import math { pi, tau }
import ./angles { Span, hairline, nearest_turn }
import ./apex { Offset }
import ./wall { Wall }

// How far a corner may be moved, in millionths, as it's read, and then by the rounding of floats.
const reading_error = 1.0
const float_error = 0.01

// Where an outline lies about the apex.
pub type Extent {
  span: Span,
  inner: Span,   // without what reading may have added, so a thin outline's ends may be reversed
  nearest: F64,  // the distance to its nearest corner, in millionths
  first_corner: Offset,
  first_angle: F64,
}

pub fn Extent.new(corner_angles: [F64], corners: [Offset]) -> Extent {
  require corner_angles.size == corners.size, corners.size > 0

  var inner = Span { low: F64.infinity(), high: -F64.infinity() }, nearest = F64.infinity()
  for i, angle in corner_angles {
    distance = F64(corners[i].x).hypot(F64(corners[i].y))
    play = reading_error / distance
    inner = Span { low: min(inner.low, angle + play), high: max(inner.high, angle - play) }
    nearest = min(nearest, distance)
  }

  Extent {
    span: Span.of(corner_angles),
    inner,
    nearest,
    first_corner: corners[0],
    first_angle: corner_angles[0],
  }
}

// Returns what to add to each outline's angles, which is some whole turns. `gap_end` is where some
// empty wedge ends, going counterclockwise in the drawing.
pub fn shifts(wall: Wall, extents: [Extent], gap_end: Offset) -> List<F64> {
  nearest = extents.map(extent => extent.nearest).min() else return []
  widest = angles.widest_gap(extents.map(extent => extent.span), hairline + float_error / nearest)

  // Both ways are short for an outline that's straight behind the apex, so the slit may pass on
  // either side of its middle. The widest gap's side comes first.
  nudge = if widest is some(gap) and gap < pi { -hairline } else { hairline }
  for behind in [pi + nudge, pi - nudge] {
    short_way = shifts_for_slit(extents, behind)
    if fits_in_a_turn(wall, extents, short_way) { return short_way }
  }

  // A slit where the drawing is emptiest keeps the letters together, even those behind the apex.
  match widest {
    some(gap) => shifts_for_slit(extents, gap)
    none => shifts_for_narrow_gap(wall, extents, gap_end)
  }
}

fn shifts_for_slit(extents: [Extent], slit: F64) -> List<F64> {
  extents.map(extent => extent.span.shift_toward(slit - pi))
}

// Floats can't tell which side of this gap an outline is on. So each is placed by its exact side of
// the gap's end, and then the drawing as a whole goes the short way.
fn shifts_for_narrow_gap(wall: Wall, extents: [Extent], gap_end: Offset) -> List<F64> {
  from_gap = extents.map(extent => wall.apex_side * angle_between(gap_end, extent.first_corner))
  gap = extents[0].first_angle - from_gap[0]
  joined = List.filled_by(extents.size, i => {
    nearest_turn(extents[i].first_angle, gap + from_gap[i]) - extents[i].first_angle
  })

  whole = Span.covering(List.filled_by(extents.size, i => extents[i].span.shifted(joined[i])))
  joined.map(shift => shift + whole.shift_toward(0.0))
}

// Counterclockwise, from 0 to tau. Its side is exact, so nearly tau is never taken for 0.
fn angle_between(from: Offset, to: Offset) -> F64 {
  side = apex.cross(from, to)
  angle = F64(side).atan2(F64(from.x) * F64(to.x) + F64(from.y) * F64(to.y))
  if side < 0 { angle + tau } else { angle }
}

fn fits_in_a_turn(wall: Wall, extents: [Extent], by: [F64]) -> Bool {
  var low = F64.infinity(), high = -F64.infinity()
  for i, extent in extents {
    low = min(low, extent.inner.low + by[i])
    high = max(high, extent.inner.high + by[i])
  }

  high - low <= wall.fan_angle()
}
