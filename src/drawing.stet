// The file of flat outlines. A line `outline NAME` begins each, and a line `X Y` gives each corner.
// The lines `baseline Y` and `join NAME` are for level lettering.
import vectors { Vec2, vec2 }

// Corners are kept in whole millionths, so that the tests against the apex can be exact.
pub const millionths_per_unit = 1e6

pub const max_coordinate = 1_000_000_000_000

pub type Coordinate = Int where -max_coordinate <= it <= max_coordinate
pub data Corner { x: Coordinate, y: Coordinate }

pub fn Corner.point(self) -> Vec2<F64> {
  vec2(F64(@x) / millionths_per_unit, F64(@y) / millionths_per_unit)
}

pub Corner is Shown {
  fn text(self) -> Text {
    "({@point().x.without_exponent()}, {@point().y.without_exponent()})"
  }
}

// An outline is closed: a last segment goes from its last corner back to its first. No two
// corners in a row are the same.
pub data Outline {
  name: Text,
  corners: List<Corner>,
  baseline: Coordinate = 0,
  joins: List<Size> = [],  // the earlier outlines that it names, by their places in the file
}
  where corners.size >= 2
    and corners[0] != corners[corners.size - 1]
    and every i in 1..corners.size { corners[i - 1] != corners[i] }

pub table Problem | message: Str {
  not_utf8        | "this line isn't UTF-8"
  bad_line        | "expected `outline NAME`, or a corner as two numbers with a space between them"
  out_of_range    | "a coordinate has to be from -1000000 to 1000000"
  no_outline      | "a corner has to come after a line `outline NAME`"
  bad_name        | "an outline needs a name, with no control characters in it"
  repeated_name   | "an earlier outline has this name"
  too_few_corners | "this outline needs at least two different corners"
  bad_baseline    | "expected `baseline Y`, where Y is one number"
  stray_baseline  | "`baseline` goes before `outline`, not among an outline's corners"
  early_join      | "a line `join NAME` has to come after a line `outline NAME`"
  unknown_join    | "a line `join NAME` has to name an earlier outline"
  empty           | "the file ends without any outline"
}

pub data ParseError { line: Int, problem: Problem }

type Entry = nothing | heading(Text) | corner(Corner) | baseline(Coordinate) | join(Text)

// An outline that's still being read, and the line of its heading.
data Draft {
  name: Text,
  line: Int,
  baseline: Coordinate,
  corners: List<Corner> = [],
  joins: List<Size> = [],
}

pub fn parse(file: [u8]) -> List<Outline> {
  // The last draft is the one that's being read. `places` finds a draft by its name.
  var drafts = List<Draft>(), places = Map<Text, Size>(), baseline: Coordinate = 0, line = 0

  // The first `baseline` line since the last heading. No corner may come after it.
  var baseline_line: Int? = none
  text = with_lf_line_ends(file.strip_prefix("\u{feff}") else file)
  for bytes in text.split('\n') {
    line += 1
    entry = parse_line(bytes) catch problem { fail ParseError { line, problem } }
    match entry {
      :nothing => {}
      :heading(name) => {
        if places.has(name) { fail ParseError { line, problem: :repeated_name } }
        places[name] = drafts.size
        drafts.push(Draft { name, line, baseline })
        baseline_line = none
      }
      :corner(corner) => {
        edit draft = drafts.last() else fail ParseError { line, problem: :no_outline }
        if baseline_line is some(stray) {
          fail ParseError { line: stray, problem: :stray_baseline }
        }

        draft.corners.push(corner)
      }
      :baseline(y) => {
        baseline = y
        baseline_line = baseline_line else line
      }
      :join(other) => {
        edit draft = drafts.last() else fail ParseError { line, problem: :early_join }
        earlier = places.get(other) else fail ParseError { line, problem: :unknown_join }
        if other == draft.name { fail ParseError { line, problem: :unknown_join } }
        draft.joins.push(earlier)
      }
    }
  }

  if drafts.is_empty() { fail ParseError { line, problem: :empty } }
  drafts.map(finish)
}

// LF, CR LF and a bare CR each end one line.
fn with_lf_line_ends(file: [u8]) -> List<u8> { file.replace("\r\n", "\n").replace("\r", "\n") }

fn parse_line(bytes: [u8]) -> Entry {
  line = (bytes.utf8() else fail Problem.not_utf8).trim()
  if line.is_empty() or line.starts_with("#") { return :nothing }
  match line.words().list() {
    ["outline", ..] => :heading(parse_name(line.trim_prefix("outline").trim()))
    ["join", ..] => :join(line.trim_prefix("join").trim())
    ["baseline", y] if y.to_float() is not none => :baseline(parse_coordinate(y))
    ["baseline", ..] => fail Problem.bad_baseline
    [x, y] => :corner(Corner { x: parse_coordinate(x), y: parse_coordinate(y) })
    else => fail Problem.bad_line
  }
}

fn parse_name(name: Str) -> Text {
  if not is_name(name) { fail Problem.bad_name }
  name
}

pub fn is_name(text: Str) -> Bool {
  not text.trim().is_empty() and not text.chars.any(c => c.is_unsafe_to_print())
}

fn parse_coordinate(word: Str) -> Coordinate {
  number = word.to_float() else fail Problem.bad_line
  (number * millionths_per_unit).round().to_int(-max_coordinate, max_coordinate)
    else fail Problem.out_of_range
}

// Drops the segments that have no length, such as the last if the first corner is repeated there.
fn finish(draft: Draft) -> Outline {
  var corners = copy draft.corners
  corners.dedup()
  if corners.size > 1 and corners.first() == corners.last() { _ = corners.pop() }
  if corners.size < 2 {
    fail ParseError { line: draft.line, problem: :too_few_corners }
  }

  Outline { name: draft.name, corners, baseline: draft.baseline, joins: draft.joins }
}
