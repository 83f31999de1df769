// A flat sheet has to be slit to the apex before it can be rolled. Where it's slit decides which
// way around the apex each outline goes.
import math { pi }
import ./angles { Span, hairline }
import ./wall { Wall }

// Rounding a corner to millionths moves it by less than this.
const rounding_allowance = 1e-6

// Where an outline lies about the apex.
pub type Extent {
  pub readonly span: Span,
  inner: Span,  // without what rounding may have added, so a thin outline's ends may be reversed
}

// Takes each corner's angle about the apex, and its distance from it.
pub fn Extent.new(corner_angles: [F64], distances: [F64]) -> Extent {
  require corner_angles.size == distances.size

  var inner = Span { low: F64.infinity(), high: -F64.infinity() }
  for i, angle in corner_angles {
    play = rounding_allowance / distances[i]
    inner = Span { low: min(inner.low, angle + play), high: max(inner.high, angle - play) }
  }

  Extent { span: Span.of(corner_angles), inner }
}

// Returns what to add to each outline's angles, which is some whole turns.
pub fn shifts(wall: Wall, extents: [Extent], gap: F64) -> List<F64> {
  // Both ways are short for an outline that's straight behind the apex, so the slit may pass on
  // either side of its middle. The gap's side comes first.
  nudge = if gap < pi { -hairline } else { hairline }
  for behind in [pi + nudge, pi - nudge] {
    short_way = shifts_for_slit(extents, behind)
    if fits_in_a_turn(wall, extents, short_way) { return short_way }
  }

  // A slit where the drawing is emptiest keeps the letters together, even those behind the apex.
  shifts_for_slit(extents, gap)
}

fn shifts_for_slit(extents: [Extent], slit: F64) -> List<F64> {
  extents.map(extent => extent.span.shift_toward(slit - pi))
}

fn fits_in_a_turn(wall: Wall, extents: [Extent], by: [F64]) -> Bool {
  var low = F64.infinity(), high = -F64.infinity()
  for i, extent in extents {
    low = min(low, extent.inner.low + by[i])
    high = max(high, extent.inner.high + by[i])
  }

  high - low <= wall.fan_angle()
}
