// Splits a ticket's text or subject into lines that remember where they were.
import unicode

// `start` is the line's offset in what was split, in bytes.
pub data Line { start: Size, text: Str }

pub spec fn Line.is_in(self, text: Str) -> Bool {
  @start + @text.size <= text.size and text.bytes[@start..@start + @text.size] == @text.bytes
}

pub spec fn Line.end(self) -> Int { @start + @text.size }

pub spec fn texts(lines: [Line]) -> [Str] { lines.map(line => line.text) }

// A line ends at LF or at a lone CR. The CR of a CR LF stays in its line, where it's only a space.
pub spec fn ends_line(text: [u8], at: Int) -> Bool {
  text.get(at) == '\n' or (text.get(at) == '\r' and text.get(at + 1) != '\n')
}

pub fn split(text: Str) -> List<Line> {
  claim every line in result { line.is_in(text) }

  // Nothing is lost: the lines run from the text's start to its end, with one line end between
  // each and the next, and none inside them.
  claim result.size > 0 and result[0].start == 0 and result[result.size - 1].end() == text.size
  claim every next in 1..result.size {
    ends_line(text, result[next - 1].end()) and result[next].start == result[next - 1].end() + 1
  }

  claim every line in result {
    every at in line.start..line.end() { not ends_line(text, at) }
  }

  var lines = List<Line>(), start = 0
  for at, byte in text.bytes {
    if byte == '\n' or (byte == '\r' and text.get(at + 1) != '\n') {
      lines.push(Line { start, text: text[start..at] })
      start = at + 1
    }
  }

  lines.push(Line { start, text: text[start..] })
  lines
}

// The line as a reader sees it, with no invisible marks, and one plain space between its words.
pub fn as_shown(line: Str) -> Text {
  claim never panics

  var shown = "", follows_space = false, at = 0
  while line.bytes.decode_char(at) is some((char, size)) {
    invariant 0 <= at <= line.size and shown.size + (if follows_space { 1 } else { 0 }) <= at
    decreases line.size - at

    at += size
    if unicode.is_default_ignorable(char) { continue }
    if not char.is_space() {
      if follows_space and not shown.is_empty() { shown.push(' ') }
      shown.push_char(char)
    }

    follows_space = char.is_space()
  }

  shown
}

const decoration = ascii_set("-* ")

// Mail programs put hyphens or asterisks around their headings.
pub fn undecorated(shown: Str) -> Str { shown.trim_chars(decoration) }

expect split("é\r\n\nb\rc").map(line => "{line.start}:{line.text}") == ["0:é\r", "4:", "5:b", "7:c"]
expect split("") == [Line { start: 0, text: "" }]
