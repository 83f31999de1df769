// Where the points go, and the guard that keeps them from overwriting someone's work.
//
// An ordinary file would be replaced, so it has to be empty or hold earlier points. A standard
// stream may be adding to a log, so the file behind it only mustn't be a drawing.
import csv
import io
import system
import ./decimals { Decimals }
import ./drawing
import ./layout { Layout }
import ./points_file { header }
import ./split { Tolerance }

pub type Destination =
  | standard_output
  | named_stream(Path)  // A name after -o, such as /dev/stderr.
  | file(Path)          // Any other name after -o.

// These are written where they stand and never replaced, even if the shell has sent them to a file.
const standard_streams: List<Text> = [
  "/dev/stdout", "/dev/fd/1", "/proc/self/fd/1", "/dev/stderr", "/dev/fd/2", "/proc/self/fd/2",
]

// Why the points may not go there.
pub type Refusal = is_input(Path) | may_be_input(io.Error) | holds_drawing | holds_other_work(Path)

pub fn Refusal.message(self) -> Text {
  match self {
    :is_input(path) => "the points would overwrite \"{path}\", which is the file of outlines"
    :may_be_input(error) => "{error}"
    :holds_drawing => "the points would overwrite a file of outlines"
    :holds_other_work(path) =>
      "the points would overwrite \"{path}\", which doesn't hold earlier points"
  }
}

// The destination couldn't be looked at, or couldn't be written.
pub data WriteFailed { error: io.Error }

pub fn WriteFailed.message(self) -> Text { "couldn't write the points: {@error}" }

// `out` is the name after -o.
pub fn Destination.of(out: Path?) -> Destination {
  claim identical(result.path(), out)
  claim (result is :file(_)) == (out is some(path) and not standard_streams.has(path.display()))

  path = out else return :standard_output
  if standard_streams.has(path.display()) { :named_stream(path) } else { :file(path) }
}

fn Destination.path(self) -> Path? {
  match self {
    :standard_output => none
    :named_stream(path) | :file(path) => path
  }
}

// Fails if this is the file of outlines that the command line names, under any name.
pub fn Destination.compare_with_input(self, input: Path?) {
  (some(file), some(out)) = (input, @path()) else return
  is_same = io.is_same_file(file, out) catch e { fail Refusal.may_be_input(e) }
  if is_same { fail Refusal.is_input(out) }
}

// Fails if what's there has to be kept. A drawing that comes through standard input has no name to
// compare, and after a pipe there's no telling which file it came from, so this goes by contents.
pub fn Destination.check_contents(self) {
  // It only passes once it's been looked at. Standard output also passes if we're denied a look at
  // it, but not if the disk fails.
  claim if succeeds {
    match self {
      :standard_output => last leads_to_drawing returned false
        or leads_to_drawing failed io.Error { reason: :denied, .. }
      :named_stream(path) => last leads_to_drawing(seen) returned false and identical(seen, path)
      :file(path) => last holds_work(seen) returned false and identical(seen, path)
    }
  }

  {
    match self {
      :standard_output => if leads_to_drawing("/dev/stdout") { fail Refusal.holds_drawing }
      :named_stream(path) => if leads_to_drawing(path) { fail Refusal.holds_drawing }
      :file(path) => if holds_work_once_settled(path) { fail Refusal.holds_other_work(path) }
    }
  } catch io.Error(error) {
    // Standard output may have been opened for us by another user, as under sudo.
    if self is :standard_output and error.reason is :denied { return }
    fail WriteFailed { error }
  }
}

pub fn Destination.write(self, placed: Layout, tolerance: Tolerance, decimals: Decimals) {
  io.save_or_print(@path(), add => {
    // The points take a file's place only if it was looked at after the last of them was made.
    claim if succeeds and self is :file(_) {
      after points_file.write returned _ {
        last Destination.check_contents(checked) returned _ and identical(checked, self)
      }
    }

    points_file.write(placed, tolerance, decimals, add)

    // That may have taken a while. Failing here leaves the file as it now stands.
    if self is :file(_) { @check_contents() }
  }) catch io.Error(error) {
    fail WriteFailed { error }
  }
}

// Returns none for anything but an ordinary file, since reading a pipe or a terminal could wait
// forever.
fn reader_if_ordinary(path: Path) -> io.Reader? {
  if io.stat(path)?.kind == :file { io.reader(path) } else { none }
}

// Looking at a file that would be replaced.

const byte_order_mark = "\u{feff}"

// Looking through many points takes a while, so this starts again if the file changes meanwhile.
fn holds_work_once_settled(file: Path) -> Bool {
  var seen = io.stat(file)
  loop {
    answer: Bool? = holds_work(file) catch e {
      if io.stat(file) == seen { fail e }
      none
    }

    now = io.stat(file)
    if answer is some(is_work) and (is_work or now == seen) { return is_work }

    // A file that has just been emptied or moved away is about to be written, as by a copy.
    if (seen?.size else 0) > 0 and (now?.size else 0) == 0 { return true }
    seen = now
  }
}

fn holds_work(file: Path) -> Bool {
  // An ordinary file is kept unless it's empty or holds earlier points.
  claim every contents: List<u8> {
    if succeeds and is_ordinary_file_with(file, contents) {
      result == not (contents.size == 0 or is_earlier_points(contents))
    }
  }

  claim if succeeds { io.stat(file) returned _ }
  claim never uses files except [files.read]

  var reader = reader_if_ordinary(file) else return false
  not is_empty_or_points(edit reader)
}

// A file of points can be too large for memory, so this holds a line at a time.
fn is_empty_or_points(edit reader: io.Reader) -> Bool {
  proved require reader.position() == 0 and reader.end == system.no_limit
  claim every contents: List<u8> {
    if succeeds and io.holds(old reader.name, contents) {
      result == (contents.size == 0 or is_earlier_points(contents))
    }
  }

  if reader.fill(byte_order_mark.size + header.size + "\r\n".size) == 0 { return true }
  if not begins_with_header(reader.buffered()) { return false }
  reader.skip(buffer_line(edit reader))
  while reader.fill(1) > 0 {
    invariant reader.name == old reader.name and reader.end == system.no_limit
    invariant every contents: List<u8> {
      if io.holds(reader.name, contents) {
        0 < reader.position() <= contents.size
          and has_header(contents)
          and (reader.position() == contents.size or contents[reader.position() - 1] == '\n')
          and has_only_points_before(contents, reader.position())
      }
    }

    size = buffer_line(edit reader)
    if not is_points_line(reader.buffered()[..size]) { return false }
    reader.skip(size)
  }

  true
}

// A spreadsheet may have added a byte-order mark and a CR.
fn begins_with_header(start: [u8]) -> Bool {
  text = start.strip_prefix(byte_order_mark) else start
  rest = text.strip_prefix(header) else return false
  rest.is_empty() or rest.starts_with("\n") or rest.starts_with("\r\n")
}

// Reads until the next line is buffered, and returns its size, with any line end.
fn buffer_line(edit reader: io.Reader) -> Size {
  proved require reader.end == system.no_limit
  claim reader.name == old reader.name
    and reader.end == old reader.end
    and reader.position() == (old reader).position()
  claim if succeeds { result <= reader.buffered().size }
  claim every contents: List<u8> {
    if succeeds and io.holds(reader.name, contents) and reader.position() <= contents.size {
      reader.position() + result == end_of_line(contents, reader.position())
        and reader.buffered()[..result] == contents[reader.position()..reader.position() + result]
    }
  }

  var searched: Size = 0
  while reader.fill(searched + 1) > searched {
    invariant searched <= reader.buffered().size
      and every i in 0..searched { reader.buffered()[i] != '\n' }

    if reader.buffered()[searched..].find('\n') is some(at) { return searched + at + 1 }
    searched = reader.buffered().size
  }

  searched
}

// Whether a line, with any line end, may come after the header.
fn is_points_line(whole_line: [u8]) -> Bool {
  line = whole_line.strip_suffix("\r\n") else whole_line.strip_suffix("\n") else whole_line
  line.is_empty() or line == header.bytes or is_row(line)
}

// Whether the line is a CSV row of a name and six numbers.
fn is_row(line: [u8]) -> Bool {
  text = line.utf8() else return false
  rows = csv.rows(text, ',') catch _ { return false }
  [cells] = rows else return false
  cells.size == 7
    and drawing.is_name(cells[0])
    and cells[1..].all(cell => cell.to_float() is not none)
}

// Looking at the file behind a standard stream. This asks much less than the parser does, since a
// drawing that has to be converted or mended is still a drawing.

fn leads_to_drawing(stream: Path) -> Bool {
  claim if succeeds { io.stat(stream) returned _ }
  claim never uses files except [files.read]

  var reader = reader_if_ordinary(stream) else return false
  is_drawing(edit reader)
}

// No two of these begin with the same letter.
const first_words: List<Text> = ["outline", "baseline"]

// `narrow` is UTF-8, Latin-1 or any other in which an ASCII character is one byte.
type Encoding = narrow | utf16_little | utf16_big

// Whether the file's first word, after any comments, can begin a drawing. It holds no line in
// memory.
fn is_drawing(edit reader: io.Reader) -> Bool {
  encoding = skip_byte_order_mark(edit reader)

  // `letters` counts how much of the word has been seen, and is none in the rest of a comment.
  var is_comment = false, letters: Size? = 0, word: Size = 0
  while next_character(edit reader, encoding) is some(character) {
    if letters is some(count) {
      if count == 0 and first_words.find_where(first => first[0] == character) is some(found) {
        word = found
      }

      if count == first_words[word].size and character.is_space() { return true }
      if first_words[word].get(count) == character {
        letters = count + 1
      } else if count > 0 or not character.is_space() {
        is_comment = is_comment or (count == 0 and character == '#')
        if not is_comment { return false }
        letters = none
      }
    }

    // A CR ends a line, but one that has strayed into a comment is only a mistake to be mended. So
    // a heading may follow it, but doesn't have to.
    if character is '\r' | '\n' { letters = 0 }
    if character == '\n' { is_comment = false }
  }

  false
}

fn skip_byte_order_mark(edit reader: io.Reader) -> Encoding {
  _ = reader.fill(3)
  (encoding, size) = match reader.buffered() {
    [0xef, 0xbb, 0xbf, ..] => (Encoding.narrow, 3)
    [0xff, 0xfe, ..] => (Encoding.utf16_little, 2)
    [0xfe, 0xff, ..] => (Encoding.utf16_big, 2)
    else => (Encoding.narrow, 0)
  }

  reader.skip(size)
  encoding
}

// Returns none at the end of the file. Only ASCII characters are told apart.
fn next_character(edit reader: io.Reader, encoding: Encoding) -> u8? {
  size = if encoding is :narrow { 1 } else { 2 }
  if reader.fill(size) < size { return none }
  unit: u16 = match encoding {
    :narrow => reader.buffered()[0]
    :utf16_little => try reader.buffered().le16(0)
    :utf16_big => try reader.buffered().be16(0)
  }

  reader.skip(size)
  u8.of(unit) else '?'
}

// What the claims mean.

spec fn is_ordinary_file_with(path: Path, contents: [u8]) -> Bool {
  (any io.stat(looked_at) returned some(stat) { looked_at == path and stat.kind == :file })
    and io.holds(path.display(), contents)
}

spec fn is_earlier_points(contents: [u8]) -> Bool {
  has_header(contents) and has_only_points_before(contents, contents.size)
}

spec fn has_header(contents: [u8]) -> Bool {
  has_first_line(contents, "outline,x,y,z,distance,flat_x,flat_y")
    or has_first_line(contents, "\u{feff}outline,x,y,z,distance,flat_x,flat_y")
}

spec fn has_first_line(contents: [u8], line: [u8]) -> Bool {
  if not line.is_prefix_of(contents) { return false }
  contents[line.size..] is [] | ['\n', ..] | ['\r', '\n', ..]
}

// This is about each line after the first that starts before `end`.
spec fn has_only_points_before(contents: [u8], end: Int) -> Bool {
  every start in 1..contents.size {
    if start < end and contents[start - 1] == '\n' {
      is_points_line(contents[start..end_of_line(contents, start)])
    }
  }
}

// Returns where the next line starts, or the file's size if there's none.
spec fn end_of_line(contents: [u8], start: Int) -> Int {
  claim if 0 <= start <= contents.size {
    start <= result <= contents.size
      and (result == contents.size or (start < result and contents[result - 1] == '\n'))
      and (start == contents.size or start < result)
      and every i in start..result - 1 { contents[i] != '\n' }
  }

  if not (0 <= start < contents.size) { return contents.size }
  if contents[start] == '\n' { start + 1 } else { end_of_line(contents, start + 1) }
}
