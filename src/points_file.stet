// The CSV file of points.
import csv
import io
import system
import ./decimals { Decimals, fixed, max_shift }
import ./drawing
import ./layout { Layout, Point }
import ./split { Tolerance }

const header = "outline,x,y,z,distance,flat_x,flat_y"
const byte_order_mark = "\u{feff}"

// A file of points can be too large for memory, so this holds a line at a time.
pub fn is_empty_or_points(edit reader: io.Reader) -> Bool {
  proved require reader.position() == 0 and reader.end == system.no_limit
  claim every contents: List<u8> {
    if succeeds and io.holds(old reader.name, contents) {
      result == (contents.size == 0 or is_earlier_points(contents))
    }
  }

  if reader.fill(byte_order_mark.size + header.size + "\r\n".size) == 0 { return true }
  if not begins_with_header(reader.buffered()) { return false }
  reader.skip(buffer_line(edit reader))
  while reader.fill(1) > 0 {
    invariant reader.name == old reader.name and reader.end == system.no_limit
    invariant every contents: List<u8> {
      if io.holds(reader.name, contents) {
        0 < reader.position() <= contents.size
          and has_header(contents)
          and (reader.position() == contents.size or contents[reader.position() - 1] == '\n')
          and has_only_points_before(contents, reader.position())
      }
    }

    size = buffer_line(edit reader)
    if not is_points_line(reader.buffered()[..size]) { return false }
    reader.skip(size)
  }

  true
}

// A spreadsheet may have added a byte-order mark and a CR.
fn begins_with_header(start: [u8]) -> Bool {
  text = start.strip_prefix(byte_order_mark) else start
  rest = text.strip_prefix(header) else return false
  rest.is_empty() or rest.starts_with("\n") or rest.starts_with("\r\n")
}

// Reads until the next line is buffered, and returns its size, with any line end.
fn buffer_line(edit reader: io.Reader) -> Size {
  proved require reader.end == system.no_limit
  claim reader.name == old reader.name
    and reader.end == old reader.end
    and reader.position() == (old reader).position()
  claim if succeeds { result <= reader.buffered().size }
  claim every contents: List<u8> {
    if succeeds and io.holds(reader.name, contents) and reader.position() <= contents.size {
      reader.position() + result == end_of_line(contents, reader.position())
        and reader.buffered()[..result] == contents[reader.position()..reader.position() + result]
    }
  }

  var searched: Size = 0
  while reader.fill(searched + 1) > searched {
    invariant searched <= reader.buffered().size
      and every i in 0..searched { reader.buffered()[i] != '\n' }

    if reader.buffered()[searched..].find('\n') is some(at) { return searched + at + 1 }
    searched = reader.buffered().size
  }

  searched
}

// Whether a line, with any line end, may come after the header.
fn is_points_line(whole_line: [u8]) -> Bool {
  line = whole_line.strip_suffix("\r\n") else whole_line.strip_suffix("\n") else whole_line
  line.is_empty() or line == header.bytes or is_row(line)
}

// Whether the line is a CSV row of a name and six numbers.
fn is_row(line: [u8]) -> Bool {
  text = line.utf8() else return false
  rows = csv.rows(text, ',') catch _ { return false }
  [cells] = rows else return false
  cells.size == 7
    and drawing.is_name(cells[0])
    and cells[1..].all(cell => cell.to_float() is not none)
}

// Each leaves enough for splitting, however far the decimals move a point.
pub table least_tolerance(decimals: Decimals) -> F64 {
  0 => 1.0
  1 => 0.1
  2 => 0.01
  3 => 0.001
  4 => 0.0001
  5 => 0.00002
  6 => 0.00001
}

// A chord moves no further than its ends do when they're rounded, so that much of the tolerance is
// kept back. Returns what's left for splitting the segments, or none if there are too few decimals.
pub fn tolerance_for_splitting(tolerance: Tolerance, decimals: Decimals) -> Tolerance? {
  // There's room for the most that any point can move.
  claim if result is some(left) { left <= tolerance - max_shift(decimals) }
  claim if result is some(left) { left <= tolerance }
  claim if decimals == 6 { result == tolerance }

  // These are the figures in README.md's table, and nothing else decides.
  claim (result is none)
    == (tolerance < [1.0, 0.1, 0.01, 0.001, 0.0001, 0.00002, 0.00001][decimals])

  if tolerance < least_tolerance(decimals) { return none }
  Tolerance.of(tolerance - max_shift(decimals))
}

pub fn write<E>(placed: Layout, tolerance: Tolerance, decimals: Decimals, add: fn([u8]) fails E) {
  // Each point that's traced gets one row, before the next is traced.
  claim before row(_, point, _) {
    last layout.Placed.point_at returned traced and identical(traced, point)
  }

  claim before layout.Placed.point_at(_) { row.calls.size == layout.Placed.point_at.calls.size }
  claim if succeeds { row.calls.size == layout.Placed.point_at.calls.size }

  add("{header}\n")
  placed.trace(tolerance, (name, point) => add(row(name, point, decimals)))
}

fn row(name: Str, point: Point, decimals: Decimals) -> Text {
  position = point.position
  var cells = List<Text>(), line = ""
  cells.reserve(7)
  line.reserve(128)  // Most rows then never have to grow.
  cells.push(name)
  for number in [position.x, position.y, position.z, point.distance, point.flat.x, point.flat.y] {
    cells.push(fixed(number, decimals))
  }

  csv.add_exact_row(edit line, cells, ',', line_ending: :lf)
  line
}

// What the claims mean.

pub spec fn is_earlier_points(contents: [u8]) -> Bool {
  has_header(contents) and has_only_points_before(contents, contents.size)
}

spec fn has_header(contents: [u8]) -> Bool {
  has_first_line(contents, "outline,x,y,z,distance,flat_x,flat_y")
    or has_first_line(contents, "\u{feff}outline,x,y,z,distance,flat_x,flat_y")
}

spec fn has_first_line(contents: [u8], line: [u8]) -> Bool {
  if not line.is_prefix_of(contents) { return false }
  contents[line.size..] is [] | ['\n', ..] | ['\r', '\n', ..]
}

// This is about each line after the first that starts before `end`.
spec fn has_only_points_before(contents: [u8], end: Int) -> Bool {
  every start in 1..contents.size {
    if start < end and contents[start - 1] == '\n' {
      is_points_line(contents[start..end_of_line(contents, start)])
    }
  }
}

// Returns where the next line starts, or the file's size if there's none.
spec fn end_of_line(contents: [u8], start: Int) -> Int {
  claim if 0 <= start <= contents.size {
    start <= result <= contents.size
      and (result == contents.size or (start < result and contents[result - 1] == '\n'))
      and (start == contents.size or start < result)
      and every i in start..result - 1 { contents[i] != '\n' }
  }

  if not (0 <= start < contents.size) { return contents.size }
  if contents[start] == '\n' { start + 1 } else { end_of_line(contents, start + 1) }
}
