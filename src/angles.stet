// Angles about the apex, which go on counting past a whole turn.
import math { tau }

// Adds the whole turns to `angle` that bring it nearest to `target`.
pub fn nearest_turn(angle: F64, target: F64) -> F64 {
  angle + tau * ((target - angle) / tau).round()
}

// Takes the jumps of a whole turn out of the angles of an outline's corners. A segment that misses
// the apex sweeps less than half a turn, so the nearest is always the right one.
pub fn unwrap(take angles: List<F64>) -> List<F64> {
  for i in 1..angles.size { angles[i] = nearest_turn(angles[i], angles[i - 1]) }
  angles
}

pub data Span { low: F64, high: F64 }

pub fn Span.of(angles: [F64]) -> Span {
  require angles.size > 0

  var span = Span { low: angles[0], high: angles[0] }
  for angle in angles {
    span = Span { low: min(span.low, angle), high: max(span.high, angle) }
  }

  span
}

pub fn Span.middle(self) -> F64 { (@low + @high) / 2.0 }

test "unwrapping follows an outline across the half turn" {
  expect unwrap([3.0, -3.0, -1.0, -3.0, 3.0]) == [3.0, tau - 3.0, tau - 1.0, tau - 3.0, 3.0]
}
