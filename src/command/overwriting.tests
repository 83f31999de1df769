// Which files -o replaces, and which it keeps.
import file_details
import server/scenarios { CommandResult, read_file, read_file_bytes, run_command, write_file }
import ../decimals { Decimals }
import ../drawing
import ../main {
  header, old_points, pointed, refusal, refusal_to_overwrite, roof, stroke, stroke_points, tower,
  with_tool,
}
import ../text_files { TextFile }

// What a file that's nearly one of points can be made of.
table Scrap    | text: Str {
  mark         | "\u{feff}"
  whole_header | header
  cut_header   | "outline,x,y,z,distance,flat_x,flat_"
  cr           | "\r"
  lf           | "\n"
  space        | " "
  column       | ",notes"
}

// A plain model of a row, which doesn't use the CSV library.
fn is_row_by_hand(line: Str) -> Bool {
  // A comma is inside a cell if an odd number of quotes come before it.
  var cells = List<Text>()
  for part in line.split(',') {
    if cells.last() is some(open) and open.count("\"") % 2 == 1 {
      cells[cells.size - 1] += ",{part}"
    } else {
      cells.push(part)
    }
  }

  values = cells.filter_map(cell => unquoted(cell))
  if cells.size != 7 or values.size != 7 or values[0].trim().is_empty() { return false }
  not values[0].chars.any(c => c.is_unsafe_to_print())
    and values[1..].all(value => value.to_float() is not none)
}

// Returns none if a quote is out of place.
fn unquoted(cell: Str) -> Text? {
  if not cell.has('"') { return "{cell}" }
  inner = try (try cell.strip_prefix("\"")).strip_suffix("\"")
  if inner.replace("\"\"", "").has('"') { none } else { inner.replace("\"\"", "\"") }
}

// What may follow the header in a file of earlier points.
table PointsLine | text: Str {
  empty          | ""
  header_again   | header
  six_decimals   | "I,960.000000,-0.000001,800.000000,0.000000,0.000000,0.000000"
  other_decimals | "No. 1,2,-3.5,4.25,0,0.123456789012345678901234567890,1E-06"
  quoted_name    | "\"É, \"\"big\"\"\",1,2,3,4,5,6"
  number_as_name | "7,1,2,3,4,5,6"
  quoted_numbers | "\"I\",\"1\",\"2\",\"3\",\"4\",\"5\",\"6\""
}

table OtherLine   | text: Str {
  note            | "Drill the I with a 6 mm bit."
  note_of_seven   | "Drill,ream,tap,sand,prime,paint,mount"
  comment         | "# I"
  heading         | "outline I"
  corner          | "0 50"
  spaces          | "  "
  byte_order_mark | "\u{feff}"
  extra_column    | "I,1,2,3,4,5,6,drilled"
  extra_number    | "I,1,2,3,4,5,6,7"
  empty_column    | "I,1,2,3,4,5,6,"
  column_in_front | "drilled,I,1,2,3,4,5,6"
  missing_column  | "I,1,2,3,4,5"
  missing_number  | "I,1,2,,4,5,6"
  missing_name    | ",1,2,3,4,5,6"
  blank_name      | " ,1,2,3,4,5,6"
  note_after_row  | "I,1,2,3,4,5,6 drilled"
  note_in_row     | "I,1 mm,2,3,4,5,6"
  note_before_cr  | "drilled\rI,1,2,3,4,5,6"
  note_after_cr   | "I,1,2,3,4,5,6\rdrilled"
  note_in_name    | "\"I\ndrilled\",1,2,3,4,5,6"
  note_after_tab  | "I\tdrilled,1,2,3,4,5,6"
  stray_cr        | "I,1,2,3,4,5,6\r\r"
  not_a_number    | "I,1,2,3,nan,5,6"
  open_quote      | "\"I,1,2,3,4,5,6"
  after_quote     | "\"I\" drilled,1,2,3,4,5,6"
  longer_header   | "outline,x,y,z,distance,flat_x,flat_y,notes"
}

const tower_stroke_points = """
  outline,x,y,z,distance,flat_x,flat_y
  I,960.000000,0.000000,800.000000,0.000000,0.000000,0.000000
  I,945.632606,0.000000,847.891314,50.000000,0.000000,50.000000
  I,960.000000,0.000000,800.000000,100.000000,0.000000,0.000000

  """

test "the file of outlines isn't overwritten under another name" with scenarios {
  with_tool(() => {
    write_file("sign.txt", stroke)
    expect run_command("{tower} --tolerance 200 -o ./sign.txt sign.txt")
      == refusal(2, "the points would overwrite \"./sign.txt\", which is the file of outlines")
    expect read_file("sign.txt") == stroke
  })
}

test "a drawing isn't overwritten when it comes through standard input" with scenarios {
  long_comment = "#{"-".repeat(70_000)}\n"
  file = each("", "\u{feff}", "# A sign\r\n\r\n  ", "# One\rout\rcomment\n", long_comment) + stroke
  with_tool(() => {
    write_file("sign", file)

    // The second is what's left of the drawing after a filter.
    for input in [file, stroke] {
      expected = if input.contains("\rout\r") {
        refusal(2, "line 2: {drawing.Problem.bad_line.message}")
      } else {
        refusal_to_overwrite("sign")
      }

      expect run_command("{pointed} --tolerance 1 -o sign", input: input) == expected
      expect read_file("sign") == file
    }
  })
}

test "a drawing isn't overwritten when it had to be converted on its way in" with scenarios {
  latin_1 = concat(["# Caf", [u8(0xe9)], "\n", stroke])
  with_tool(() => {
    write_file("sign", latin_1)
    expect run_command("{pointed} --tolerance 1 -o sign", input: "# Café\n{stroke}")
      == refusal_to_overwrite("sign")
    expect read_file_bytes("sign") == latin_1
  })
}

test "a drawing or other text is kept, whatever its encoding, comments and first name" (
  file: TextFile,
  name: Text,
) with scenarios {
  with_tool(() => {
    for contents in [
      file.ending_with(["outline {name}", "0 0", "0 50"]),
      file.ending_with(["baseline 20", "outline I", "0 0", "0 50"]),
      file.ending_with(["outlines to do", "H"]),
    ] {
      write_file("work", contents)
      expect run_command("{pointed} --tolerance 1 -o work", input: stroke)
        == refusal_to_overwrite("work")
      expect read_file_bytes("work") == contents
    }
  })
}

test "artwork in another format isn't overwritten" with scenarios {
  artwork = "<svg><path d=\"M 0 0 L 0 50\"/></svg>\n"
  (file, input) = each(("", stroke), ("in", ""))
  with_tool(() => {
    write_file("sign.svg", artwork)
    run = run_command("{roof} --tolerance 50 -o sign.svg {file}", input: input)
    expect read_file("sign.svg") == artwork
    expect run.exit_code == 2 and run.stdout == ""
    expect run.stderr.contains("overwrite") and run.stderr.contains("sign.svg")
  })
}

test "a drawing that this user may not read isn't overwritten" with scenarios {
  with_tool(() => {
    file_details.chmod("in", 0x80)  // It may only be written.
    expect run_command("{pointed} --tolerance 1 -o in", input: stroke)
      == refusal(3, "couldn't write the points: \"in\": access is denied")
    expect read_file("in") == stroke
  })
}

test "notes, and a file that's nearly empty or nearly points, are kept" with scenarios {
  file = each("# notes\n", "outlines to do\n", "\n", "\u{feff}", "{header},notes\n", "{header}\rI")
  with_tool(() => {
    write_file("out", file)
    expect run_command("{pointed} --tolerance 1 -o out", input: stroke)
      == refusal_to_overwrite("out")
    expect read_file("out") == file
  })
}

test "a note or a drawing below earlier points is kept" with scenarios {
  file = tower_stroke_points + each("Drill the I with a 6 mm bit.\n", stroke)
  with_tool(() => {
    write_file("points.csv", file)
    expect run_command("{tower} --tolerance 50 -o points.csv", input: stroke)
      == refusal_to_overwrite("points.csv")
    expect read_file("points.csv") == file
  })
}

test "an empty file and earlier points are replaced, even after a spreadsheet has saved them"
    with scenarios {
  resaved = (old_points + "old,4,5,6,7,8,9\n".repeat(30)).replace("\n", "\r\n")
  with_tool(() => {
    write_file("out", each(stroke_points + old_points, "", header, resaved, "\u{feff}{resaved}"))
    expect run_command("{pointed} --tolerance 1 -o out", input: stroke) == CommandResult {}
    expect read_file("out") == stroke_points
  })
}

test "several lists of earlier points in one file are replaced" with scenarios {
  file = "{header}\n\"A, \"\"right\"\"\",878.2,388.7,798.6,0,400,0\n\n{tower_stroke_points}"
  with_tool(() => {
    write_file("points.csv", file.replace("\n", "\r\n"))
    expect run_command("{tower} --tolerance 50 -o points.csv", input: stroke) == CommandResult {}
    expect read_file("points.csv") == tower_stroke_points
  })
}

test "points with any number of decimals are earlier points" with scenarios {
  options = "{pointed} --tolerance 50 --inside --azimuth 90 --decimals {each(0..=6)} in"
  with_tool(() => {
    expect run_command("{options} -o old") == CommandResult {}
    expect read_file("old") == run_command(options).stdout
    expect run_command("{pointed} --tolerance 50 in -o old") == CommandResult {}
    expect read_file("old") == stroke_points
  })
}

test "whatever the command writes counts as earlier points" (words: Text, decimals: Decimals)
    with scenarios {
  // These are all the characters that a name may have.
  allowed = words.chars.filter(c => not c.is_unsafe_to_print()).map(c => "{c}").join("")
  names = ["{allowed}.", "\u{feff}", "\u{a0}", "\"", "#", header]
  input = names.map(name => "outline {name}\n0 0\n-50 -50\n").join("")
  with_tool(() => {
    expect run_command("{pointed} --tolerance 1 --decimals {decimals} -o out", input: input)
      == CommandResult {}
    expect run_command("{pointed} --tolerance 1 in -o out") == CommandResult {}
    expect read_file("out") == stroke_points
  })
}

test "earlier points are replaced, but not if any one line is something else" (
  points: List<(PointsLine, Bool)>,
  place: u8,
  has_mark: Bool,
  has_last_line_end: Bool,
) with scenarios {
  lines = points.map(((line, has_cr)) => if has_cr { "\r\n{line.text}" } else { "\n{line.text}" })
  start = if has_mark { "\u{feff}{header}" } else { "{header}" }
  end = if has_last_line_end { "\n" } else { "" }
  at = Int(place) % (lines.size + 1)
  with_tool(() => {
    write_file("out", start + lines.join("") + end)
    expect run_command("{pointed} --tolerance 1 in -o out") == CommandResult {}
    expect read_file("out") == stroke_points
    for other in OtherLine.all {
      file = "{start}{lines[..at].join("")}\n{other.text}{lines[at..].join("")}{end}"
      write_file("out", file)
      expect run_command("{pointed} --tolerance 1 in -o out") == refusal_to_overwrite("out")
      expect read_file("out") == file
    }
  })
}

test "a file is replaced just if it's empty, or is the header and then only points" (
  scraps: [Scrap?; 4],
  rest: List<u8>?,
) with scenarios {
  start = each("", header, "\u{feff}{header}")
  file = concat([start, scraps.map(scrap => scrap?.text else "").join(""), rest else []])
  lines = file.utf8_lossy()
    .replace("\r\n", "\n")
    .replace("\u{feff}", "<mark>")
    .split('\n')
    .map(line => "{line}")
  has_header = lines[0] == header or lines[0] == "<mark>{header}"
  has_only_points = file.utf8() is not none
    and lines[1..].all(line => line == "" or line == header or is_row_by_hand(line))
  with_tool(() => {
    write_file("art", file)
    run = run_command("{pointed} --tolerance 1 -o art", input: stroke)
    if file.is_empty() or (has_header and has_only_points) {
      expect run == CommandResult {} and read_file("art") == stroke_points
    } else {
      expect read_file_bytes("art") == file
      expect run == refusal_to_overwrite("art")
    }
  })
}
