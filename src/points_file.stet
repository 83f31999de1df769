// The CSV file of points.
import csv
import ./decimals { Decimals, fixed, max_shift }
import ./layout { Layout, Point }
import ./split { Tolerance }

pub const header = "outline,x,y,z,distance,flat_x,flat_y"

// Each leaves enough for splitting, however far the decimals move a point.
pub table least_tolerance(decimals: Decimals) -> F64 {
  0 => 1.0
  1 => 0.1
  2 => 0.01
  3 => 0.001
  4 => 0.0001
  5 => 0.00002
  6 => 0.00001
}

// A chord moves no further than its ends do when they're rounded, so that much of the tolerance is
// kept back. Returns what's left for splitting the segments, or none if there are too few decimals.
pub fn tolerance_for_splitting(tolerance: Tolerance, decimals: Decimals) -> Tolerance? {
  // There's room for the most that any point can move.
  claim if result is some(left) { left <= tolerance - max_shift(decimals) }
  claim if result is some(left) { left <= tolerance }
  claim if decimals == 6 { result == tolerance }

  // These are the figures in README.md's table, and nothing else decides.
  claim (result is none)
    == (tolerance < [1.0, 0.1, 0.01, 0.001, 0.0001, 0.00002, 0.00001][decimals])

  if tolerance < least_tolerance(decimals) { return none }
  Tolerance.of(tolerance - max_shift(decimals))
}

pub fn write<E>(placed: Layout, tolerance: Tolerance, decimals: Decimals, add: fn([u8]) fails E) {
  // Each point that's traced gets one row, before the next is traced.
  claim before row(_, point, _) {
    last layout.Placed.point_at returned traced and identical(traced, point)
  }

  claim before layout.Placed.point_at(_) { row.calls.size == layout.Placed.point_at.calls.size }
  claim if succeeds { row.calls.size == layout.Placed.point_at.calls.size }

  add("{header}\n")
  placed.trace(tolerance, (name, point) => add(row(name, point, decimals)))
}

fn row(name: Str, point: Point, decimals: Decimals) -> Text {
  position = point.position
  var cells = List<Text>(), line = ""
  cells.reserve(7)
  line.reserve(128)  // Most rows then never have to grow.
  cells.push(name)
  for number in [position.x, position.y, position.z, point.distance, point.flat.x, point.flat.y] {
    cells.push(fixed(number, decimals))
  }

  csv.add_exact_row(edit line, cells, ',', line_ending: :lf)
  line
}
