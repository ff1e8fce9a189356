// Splits a ticket into lines that remember where they were, and shows them as a reader sees them.
import unicode

// `start` is the line's offset in the ticket, in bytes.
pub data Line { start: Size, text: Str }

pub spec fn Line.is_in(self, ticket: Str) -> Bool {
  @start + @text.size <= ticket.size and ticket.bytes[@start..@start + @text.size] == @text.bytes
}

pub spec fn Line.end(self) -> Int { @start + @text.size }

pub spec fn texts(lines: [Line]) -> [Str] { lines.map(line => line.text) }

// A line ends at LF or at a lone CR. The CR of a CR LF stays in its line, where it's only a space.
pub spec fn ends_line(ticket: [u8], at: Int) -> Bool {
  ticket.get(at) == '\n' or (ticket.get(at) == '\r' and ticket.get(at + 1) != '\n')
}

pub fn split(ticket: Str) -> List<Line> {
  claim every line in result { line.is_in(ticket) }

  // Nothing is lost: the lines run from the ticket's start to its end, with one line end between
  // each and the next, and none inside them.
  claim result.size > 0 and result[0].start == 0 and result[result.size - 1].end() == ticket.size
  claim every next in 1..result.size {
    ends_line(ticket, result[next - 1].end()) and result[next].start == result[next - 1].end() + 1
  }

  claim every line in result {
    every at in line.start..line.end() { not ends_line(ticket, at) }
  }

  var lines = List<Line>(), start = 0
  for at, byte in ticket.bytes {
    if byte == '\n' or (byte == '\r' and ticket.get(at + 1) != '\n') {
      lines.push(Line { start, text: ticket[start..at] })
      start = at + 1
    }
  }

  lines.push(Line { start, text: ticket[start..] })
  lines
}

// The line as a reader sees it, with no invisible marks, and one plain space between its words.
pub fn as_shown(line: Str) -> Text {
  claim never panics

  var shown = "", follows_space = false, at = 0
  while line.bytes.decode_char(at) is some((char, size)) {
    invariant 0 <= at <= line.size and shown.size + (if follows_space { 1 } else { 0 }) <= at
    decreases line.size - at

    at += size
    if unicode.is_default_ignorable(char) { continue }
    if not char.is_space() {
      if follows_space and not shown.is_empty() { shown.push(' ') }
      shown.push_char(char)
    }

    follows_space = char.is_space()
  }

  shown
}

const decoration = ascii_set("-* ")

// Mail programs put hyphens or asterisks around their headings.
pub fn undecorated(shown: Str) -> Str { shown.trim_chars(decoration) }

expect split("é\r\n\nb\rc").map(line => "{line.start}:{line.text}") == ["0:é\r", "4:", "5:b", "7:c"]
expect split("") == [Line { start: 0, text: "" }]
