// Whether a standard stream's file is a drawing, and so mustn't get the points. This asks much less
// than the parser does, since a drawing that has to be converted or mended is still a drawing.
import io

// No two of these begin with the same letter.
const first_words: List<Text> = ["outline", "baseline"]

// `narrow` is UTF-8, Latin-1 or any other in which an ASCII character is one byte.
type Encoding = narrow | utf16_little | utf16_big

// Whether the file's first word, after any comments, can begin a drawing. It holds no line in
// memory.
pub fn is_drawing(edit reader: io.Reader) -> Bool {
  encoding = skip_byte_order_mark(edit reader)

  // `letters` counts how much of the word has been seen, and is none in the rest of a comment.
  var is_comment = false, letters: Size? = 0, word: Size = 0
  while next_character(edit reader, encoding) is some(character) {
    if letters is some(count) {
      if count == 0 and first_words.find_where(first => first[0] == character) is some(found) {
        word = found
      }

      if count == first_words[word].size and character.is_space() { return true }
      if first_words[word].get(count) == character {
        letters = count + 1
      } else if count > 0 or not character.is_space() {
        is_comment = is_comment or (count == 0 and character == '#')
        if not is_comment { return false }
        letters = none
      }
    }

    // A CR ends a line, but one that has strayed into a comment is only a mistake to be mended. So
    // a heading may follow it, but doesn't have to.
    if character is '\r' | '\n' { letters = 0 }
    if character == '\n' { is_comment = false }
  }

  false
}

fn skip_byte_order_mark(edit reader: io.Reader) -> Encoding {
  _ = reader.fill(3)
  (encoding, size) = match reader.buffered() {
    [0xef, 0xbb, 0xbf, ..] => (Encoding.narrow, 3)
    [0xff, 0xfe, ..] => (Encoding.utf16_little, 2)
    [0xfe, 0xff, ..] => (Encoding.utf16_big, 2)
    else => (Encoding.narrow, 0)
  }

  reader.skip(size)
  encoding
}

// Returns none at the end of the file. Only ASCII characters are told apart.
fn next_character(edit reader: io.Reader, encoding: Encoding) -> u8? {
  size = if encoding is :narrow { 1 } else { 2 }
  if reader.fill(size) < size { return none }
  unit: u16 = match encoding {
    :narrow => reader.buffered()[0]
    :utf16_little => try reader.buffered().le16(0)
    :utf16_big => try reader.buffered().be16(0)
  }

  reader.skip(size)
  u8.of(unit) else '?'
}
