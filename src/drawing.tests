import ./text_files { LineEnd }

const sample = "# A sign\n\noutline big A\n0 0\n1.5 -2e1\n0.0000014 3\noutline #\n1 1\n2 2\n"

test "outlines are read in order, to the nearest millionth" {
  big_a: List<Corner> = [
    Corner { x: 0, y: 0 },
    Corner { x: 1_500_000, y: -20_000_000 },
    Corner { x: 1, y: 3_000_000 },
  ]
  outlines = parse(sample)
  expect outlines.map(outline => outline.name) == ["big A", "#"]
  expect outlines[0].corners == big_a
}

test "a byte-order mark, CR LF and tabs change nothing" {
  expect parse("\u{feff}outline\ta\r\n  0\t0\r\n1 1\r\n") == parse("outline a\n0 0\n1 1")
}

// How a line ends, and the comments and empty lines that follow it.
data Spacing { end: LineEnd, fillers: List<(Filler, LineEnd)> }

type Filler = empty | comment(Text)

// Returns the file, and the number of each of the given lines in it.
fn spaced_out(lines: [Str], spacings: [Spacing]) -> (Text, List<Int>) {
  var file = "", numbers = List<Int>(), count = 0
  for i, line in lines {
    numbers.push(count + 1)
    count += 1 + spacings[i].fillers.size
    file += line + spacings[i].end.characters
    for (filler, end) in spacings[i].fillers {
      if filler is :comment(words) { file += "#{words.replace("\n", " ").replace("\r", " ")}" }

      // Without the space, this would be the CR LF of the line before.
      if file.ends_with("\r") and end is :lf { file += " " }
      file += end.characters
    }
  }

  (file, numbers)
}

test "every outline is read whole, and every line is counted, whatever the line ends" (
  spacings: [Spacing; 8],
) {
  var lines: List<Str> = ["#", "outline a", "0 0", "0 5", "baseline 7", "outline b", "1 0", "1 5"]
  a: List<Corner> = [Corner { x: 0, y: 0 }, Corner { x: 0, y: 5_000_000 }]
  b = a.map(corner => Corner { ..corner, x: 1_000_000 })
  expect parse(spaced_out(lines, spacings).0)
    == [Outline { name: "a", corners: a }, Outline { name: "b", corners: b, baseline: 7_000_000 }]

  for i in reverse 0..lines.size {
    lines[i] = "a mistake here"
    (file, numbers) = spaced_out(lines, spacings)
    number = numbers[i]
    expect parse(file) fails ParseError { line: number, problem: :bad_line }
  }
}

test "a repeated corner changes nothing" {
  expect parse("outline a\n0 0\n1 1\n1 1\n2 0\n0 0\n0 0") == parse("outline a\n0 0\n1 1\n2 0")
}

test "each mistake is reported with its line" {
  expect parse([0xff]) fails ParseError { line: 1, problem: :not_utf8 }
  expect parse(
    "outline a\n{each("1", "1 2 3", "1,5 2", "nan 0", "0 inf", "Outline b")}"
  ) fails ParseError { line: 2, problem: :bad_line }
  expect parse("outline a\n0 {each("1000000.000001", "-1e300")}") fails ParseError {
    line: 2,
    problem: :out_of_range,
  }

  expect parse("\n1 2") fails ParseError { line: 2, problem: :no_outline }
  expect parse(each("outline", "outline a\u{1b}b")) fails ParseError { line: 1, problem: :bad_name }
  expect parse("outline a\n0 0\n1 1\noutline a") fails ParseError {
    line: 4,
    problem: :repeated_name,
  }

  expect parse("outline a\n1 1\n1 1") fails ParseError { line: 1, problem: :too_few_corners }
  expect parse("# nothing") fails ParseError { line: 1, problem: :empty }
}

test "a baseline is for the outlines that begin after it" {
  file = "outline a\n0 0\n1 1\nbaseline 7\nbaseline -1.5000004\n"
    + "outline b\n0 0\n1 1\noutline c\n0 0\n1 1\nbaseline 9"
  expect parse(file).map(outline => outline.baseline) == [0, -1_500_000, -1_500_000]
}

// What may follow an outline's first two corners. Reading drops a corner that's a repeat.
table Step      | line: Str {
  first_corner  | "0 0"
  second_corner | "0 5"
  third_corner  | "5 5"
  join          | "join first"
  comment       | "# 0 0"
  empty         | ""
}

test "a baseline is in force for every corner below it, or the file is refused at its line" (
  steps: [List<Step>; 2],
) {
  var lines: List<Text> = ["outline first", "0 0", "0 5"]
  for i, more in steps {
    lines += ["outline {i}", "join first", "0 0", "0 5"]
    lines += more.map(step => "{step.line}")
  }

  for at in 0..=lines.size {
    // Only the first of two is reported.
    file = (lines[..at] + ["baseline 3", "baseline 7"] + lines[at..]).join("\n")
    next =
      lines[at..].first_where(line => line.starts_with("outline") or line.get(0) is some('0'..='9'))
    if next is some(line) and not line.starts_with("outline") {
      number = at + 1
      expect parse(file) fails ParseError { line: number, problem: :stray_baseline }
    } else {
      above = lines[..at].count(line => line.starts_with("outline"))
      expect parse(file).map(outline => outline.baseline)
        == List.filled(above, 0) + List.filled(3 - above, 7_000_000)
    }
  }
}

test "an outline can join earlier ones, anywhere among its corners" {
  file = "outline join\n0 0\n1 1\noutline big  b\n0 0\n1 1\n"
    + "outline c\njoin\tbig  b \n0 0\njoin join\n1 1\njoin big  b"
  outlines = parse(file)
  expect outlines[1].joins.is_empty() and outlines[2].joins == [1, 0, 1]
}

test "a bad baseline or join is reported with its line" {
  expect parse("\nbaseline {each("", "x", "1 2", "nan", "inf")}") fails ParseError {
    line: 2,
    problem: :bad_baseline,
  }

  expect parse("baseline 1000000.000001") fails ParseError { line: 1, problem: :out_of_range }
  expect parse("join a\noutline a\n0 0\n1 1") fails ParseError { line: 1, problem: :early_join }

  name = each("", "A", "b", "c")
  file = "outline a\n0 0\n1 1\noutline b\njoin {name}\n0 0\n1 1\noutline c\n0 0\n1 1"
  expect parse(file) fails ParseError { line: 5, problem: :unknown_join }
}

test "any corner that's written out reads back exactly" (corner: Corner) {
  point = corner.point()
  expect parse_line("{point.x.to_fixed(6)} {point.y.to_fixed(6)}") == :corner(corner)
}

test "a damaged file is read or refused, without a panic" (position: u16, new_byte: u8?) {
  var file = copy sample.bytes
  index = Int(position) % file.size
  if new_byte is some(byte) { file[index] = byte } else { file.truncate(index) }
  outlines = parse(file) catch e {
    expect 1 <= e.line <= 11
    return
  }

  expect not outlines.is_empty()
}
