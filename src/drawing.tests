const sample = "# A sign\n\noutline big A\n0 0\n1.5 -2e1\n0.0000014 3\noutline #\n1 1\n2 2\n"

test "outlines are read in order, to the nearest millionth" {
  big_a: List<Corner> = [
    Corner { x: 0, y: 0 },
    Corner { x: 1_500_000, y: -20_000_000 },
    Corner { x: 1, y: 3_000_000 },
  ]
  outlines = parse(sample)
  expect outlines.map(outline => outline.name) == ["big A", "#"]
  expect outlines[0].corners == big_a
}

test "a byte-order mark, CR LF and tabs change nothing" {
  expect parse("\u{feff}outline\ta\r\n  0\t0\r\n1 1\r\n") == parse("outline a\n0 0\n1 1")
}

test "a repeated corner changes nothing" {
  expect parse("outline a\n0 0\n1 1\n1 1\n2 0\n0 0\n0 0") == parse("outline a\n0 0\n1 1\n2 0")
}

test "each mistake is reported with its line" {
  expect parse([0xff]) fails ParseError { line: 1, problem: :not_utf8 }
  expect parse(
    "outline a\n{each("1", "1 2 3", "1,5 2", "nan 0", "0 inf", "Outline b")}"
  ) fails ParseError { line: 2, problem: :bad_line }
  expect parse("outline a\n0 {each("1000000.000001", "-1e300")}") fails ParseError {
    line: 2,
    problem: :out_of_range,
  }

  expect parse("\n1 2") fails ParseError { line: 2, problem: :no_outline }
  expect parse(each("outline", "outline a\u{1b}b")) fails ParseError { line: 1, problem: :bad_name }
  expect parse("outline a\n0 0\n1 1\noutline a") fails ParseError {
    line: 4,
    problem: :repeated_name,
  }

  expect parse("outline a\n1 1\n1 1") fails ParseError { line: 1, problem: :too_few_corners }
  expect parse("# nothing") fails ParseError { line: 1, problem: :empty }
}

test "a baseline is for the outlines that begin after it" {
  file = "outline a\n0 0\nbaseline 7\nbaseline -1.5000004\n1 1\n"
    + "outline b\n0 0\n1 1\noutline c\n0 0\n1 1\nbaseline 9"
  expect parse(file).map(outline => outline.baseline) == [0, -1_500_000, -1_500_000]
}

test "an outline can join earlier ones, anywhere among its corners" {
  file = "outline join\n0 0\n1 1\noutline big  b\n0 0\n1 1\n"
    + "outline c\njoin\tbig  b \n0 0\njoin join\n1 1\njoin big  b"
  outlines = parse(file)
  expect outlines[1].joins.is_empty() and outlines[2].joins == [1, 0, 1]
}

test "a bad baseline or join is reported with its line" {
  expect parse("\nbaseline {each("", "x", "1 2", "nan", "inf")}") fails ParseError {
    line: 2,
    problem: :bad_baseline,
  }

  expect parse("baseline 1000000.000001") fails ParseError { line: 1, problem: :out_of_range }
  expect parse("join a\noutline a\n0 0\n1 1") fails ParseError { line: 1, problem: :early_join }

  name = each("", "A", "b", "c")
  file = "outline a\n0 0\n1 1\noutline b\njoin {name}\n0 0\n1 1\noutline c\n0 0\n1 1"
  expect parse(file) fails ParseError { line: 5, problem: :unknown_join }
}

test "any corner that's written out reads back exactly" (corner: Corner) {
  point = corner.point()
  expect parse_line("{point.x.to_fixed(6)} {point.y.to_fixed(6)}") == :corner(corner)
}

test "a damaged file is read or refused, without a panic" (position: u16, new_byte: u8?) {
  var file = copy sample.bytes
  index = Int(position) % file.size
  if new_byte is some(byte) { file[index] = byte } else { file.truncate(index) }
  outlines = parse(file) catch e {
    expect 1 <= e.line <= 11
    return
  }

  expect not outlines.is_empty()
}
