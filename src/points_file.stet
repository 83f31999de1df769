// The CSV file of points.
import csv
import io
import ./decimals { Decimals, fixed, max_shift, shift }
import ./layout { Layout, Point }
import ./split { Tolerance }

const header = "outline,x,y,z,distance,flat_x,flat_y"
const byte_order_mark = "\u{feff}"

// Earlier points are known by their first line, to which a spreadsheet may have added a byte-order
// mark and a CR.
pub fn is_empty_or_points(edit reader: io.Reader) -> Bool {
  if reader.fill(byte_order_mark.size + header.size + "\r\n".size) == 0 { return true }
  text = reader.buffered().strip_prefix(byte_order_mark) else reader.buffered()
  rest = text.strip_prefix(header) else return false
  rest.is_empty() or rest.starts_with("\n") or rest.starts_with("\r\n")
}

// A chord moves no further than its ends do when they're rounded, so that much of the tolerance is
// kept back. Returns what's left for splitting the segments, or none if that's too little.
pub fn tolerance_for_splitting(
  placed: Layout,
  tolerance: Tolerance,
  decimals: Decimals,
) -> Tolerance? {
  // There's room for the most that any point can move, or for the most that these ones do.
  claim if result is some(left) {
    left <= tolerance - max_shift(decimals)
      or (last largest_shift(measured, split_for, places) returned needed
        and identical(measured, placed)
        and split_for == left
        and places == decimals
        and left <= tolerance - needed)
  }

  claim if result is some(left) { left <= tolerance }
  claim if decimals == 6 { result == tolerance }

  // A tolerance of one last place is always enough, and so is 0.00002 with five decimals.
  claim if tolerance >= [1.0, 0.1, 0.01, 0.001, 0.0001, 0.00002, 0.00001][decimals] {
    result is not none
  }

  if Tolerance.of(tolerance - max_shift(decimals)) is some(left) { return left }

  // There's no room for the worst, but these points may move less. Splitting more finely makes
  // other points, which have to be measured in turn.
  var kept_back = 0.0
  loop {
    left = try Tolerance.of(tolerance - kept_back)
    needed = largest_shift(placed, left, decimals)
    if needed <= kept_back { return left }
    kept_back = needed
  }
}

fn largest_shift(placed: Layout, tolerance: Tolerance, decimals: Decimals) -> F64 {
  var largest = 0.0
  placed.trace(tolerance, (_, point) => { largest = max(largest, shift(point.position, decimals)) })
  largest
}

pub fn write<E>(placed: Layout, tolerance: Tolerance, decimals: Decimals, add: fn([u8]) fails E) {
  // Each point that's traced gets one row, before the next is traced.
  claim before row(_, point, _) {
    last layout.Placed.point_at returned traced and identical(traced, point)
  }

  claim before layout.Placed.point_at(_) { row.calls.size == layout.Placed.point_at.calls.size }
  claim if succeeds { row.calls.size == layout.Placed.point_at.calls.size }

  add("{header}\n")
  placed.trace(tolerance, (name, point) => add(row(name, point, decimals)))
}

fn row(name: Str, point: Point, decimals: Decimals) -> Text {
  position = point.position
  var cells = List<Text>(), line = ""
  cells.reserve(7)
  line.reserve(128)  // Most rows then never have to grow.
  cells.push(name)
  for number in [position.x, position.y, position.z, point.distance, point.flat.x, point.flat.y] {
    cells.push(fixed(number, decimals))
  }

  csv.add_exact_row(edit line, cells, ',', line_ending: :lf)
  line
}
