// Angles about the apex, which go on counting past a whole turn.
import math { tau }

// Angles that differ by less than this may only differ by rounding.
pub const hairline = 1e-12

// Adds the whole turns to `angle` that bring it nearest to `target`.
pub fn nearest_turn(angle: F64, target: F64) -> F64 {
  angle + tau * ((target - angle) / tau).round()
}

// Takes the jumps of a whole turn out of the angles of an outline's corners. A segment that misses
// the apex sweeps less than half a turn, so the nearest is always the right one.
pub fn unwrap(take angles: List<F64>) -> List<F64> {
  for i in 1..angles.size { angles[i] = nearest_turn(angles[i], angles[i - 1]) }
  angles
}

pub data Span { low: F64, high: F64 }

pub fn Span.of(angles: [F64]) -> Span {
  require angles.size > 0

  var span = Span { low: angles[0], high: angles[0] }
  for angle in angles {
    span = Span { low: min(span.low, angle), high: max(span.high, angle) }
  }

  span
}

pub fn Span.covering(spans: [Span]) -> Span {
  Span.of(spans.map(span => span.low) + spans.map(span => span.high))
}

pub fn Span.middle(self) -> F64 { (@low + @high) / 2.0 }

pub fn Span.shifted(self, by: F64) -> Span { Span { low: @low + by, high: @high + by } }

// Returns the whole turns, as an angle, that bring its middle nearest to `target`.
pub fn Span.shift_toward(self, target: F64) -> F64 { nearest_turn(@middle(), target) - @middle() }

// Returns the middle of the widest range of angles from 0 to tau that no span covers, on any turn.
// Returns none unless it's wider than `blur`, the most that rounding may have opened.
pub fn widest_gap(spans: [Span], blur: F64 = hairline) -> F64? {
  var first_turn = spans.map(span => {
    low = span.low.floor_mod(tau)
    Span { low, high: low + (span.high - span.low) }
  })

  first_turn.sort_by(span => span.low)

  var covered = 0.0, widest = Span { low: 0.0, high: 0.0 }
  for span in first_turn { covered = max(covered, span.high - tau) }
  first_turn.push(Span { low: tau, high: tau })
  for span in first_turn {
    if span.low - covered > widest.high - widest.low {
      widest = Span { low: covered, high: span.low }
    }

    covered = max(covered, span.high)
  }

  if widest.high - widest.low > blur { widest.middle() } else { none }
}

test "the widest gap is found among spans that are unsorted, nested or across 0" {
  spans = [
    Span { low: 3.0, high: 4.0 },
    Span { low: -1.0, high: 1.0 },
    Span { low: 0.2, high: 0.4 },
  ]
  expect widest_gap(spans) is some(inner) and inner.is_near(2.0, 1e-12)
  expect widest_gap([Span { low: 0.5, high: 4.0 }]) is some(last)
    and last.is_near((4.0 + tau) / 2.0, 1e-12)
  expect widest_gap([Span { low: -4.0, high: 1.0 }, Span { low: 0.0, high: 3.0 }]) is none
}

test "unwrapping follows an outline across the half turn" {
  expect unwrap([3.0, -3.0, -1.0, -3.0, 3.0]) == [3.0, tau - 3.0, tau - 1.0, tau - 3.0, 3.0]
}
