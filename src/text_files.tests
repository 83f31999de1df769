// Generated text files, as different editors would save them.

// The ways in which editors save text.
pub type Charset = utf8 | marked_utf8 | latin_1 | utf16_little | utf16_big

pub table LineEnd | characters: Str {
  lf              | "\n"
  cr_lf           | "\r\n"
  cr              | "\r"
}

// A line that may come before the first heading. In UTF-16, č and 上 hold the bytes of CR and LF.
pub type Preface = blank | spaces | comment(Text) | foreign_comment

pub data TextFile { charset: Charset, line_end: LineEnd, preface: List<Preface> }

pub fn TextFile.ending_with(self, body: [Str]) -> List<u8> {
  lines = @preface.map(line => match line {
    :blank => ""
    :spaces => " \t"
    :comment(words) => " #{words.replace("\n", " ").replace("\r", " ")}"
    :foreign_comment => "# Café č 上 x"
  })

  text = (lines + body.map(line => "{line}")).join(@line_end.characters)
  match @charset {
    :utf8 => copy text.bytes
    :marked_utf8 => concat(["\u{feff}", text])
    :latin_1 => text.chars.map(c => u8.of(Int(c)) else '?')
    :utf16_little => "\u{feff}{text}".to_utf16().flat_map(unit => concat([unit.le_bytes()]))
    :utf16_big => "\u{feff}{text}".to_utf16().flat_map(unit => concat([unit.be_bytes()]))
  }
}
