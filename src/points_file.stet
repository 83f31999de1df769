// The CSV file of points.
import csv
import ./decimals { Decimals, fixed }
import ./layout { Layout, Point }
import ./split { Tolerance }

pub const header = "outline,x,y,z,distance,flat_x,flat_y"

pub fn write<E>(placed: Layout, tolerance: Tolerance, decimals: Decimals, add: fn([u8]) fails E) {
  // Each point that's traced gets one row, before the next is traced.
  claim before row(_, point, _) {
    last layout.Placed.point_at returned traced and identical(traced, point)
  }

  claim before layout.Placed.point_at(_) { row.calls.size == layout.Placed.point_at.calls.size }
  claim if succeeds { row.calls.size == layout.Placed.point_at.calls.size }

  add("{header}\n")
  placed.trace(tolerance, (name, point) => add(row(name, point, decimals)))
}

fn row(name: Str, point: Point, decimals: Decimals) -> Text {
  position = point.position
  var cells = List<Text>(), line = ""
  cells.reserve(7)
  line.reserve(128)  // Most rows then never have to grow.
  cells.push(name)
  for number in [position.x, position.y, position.z, point.distance, point.flat.x, point.flat.y] {
    cells.push(fixed(number, decimals))
  }

  csv.add_exact_row(edit line, cells, ',', line_ending: :lf)
  line
}
