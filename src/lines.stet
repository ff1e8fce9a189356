// Splits a ticket into lines that remember where they were.

// `start` is the line's offset in the ticket, in bytes.
pub data Line { start: Size, text: Str }

pub spec fn Line.is_in(self, ticket: Str) -> Bool {
  @start + @text.size <= ticket.size and ticket.bytes[@start..@start + @text.size] == @text.bytes
}

// A line ends at LF or at a lone CR. The CR of a CR LF stays in its line, where it's only a space.
pub fn split(ticket: Str) -> List<Line> {
  claim every line in result { line.is_in(ticket) }

  var lines = List<Line>(), start = 0
  for at, byte in ticket.bytes {
    if byte == '\n' or (byte == '\r' and ticket.get(at + 1) != '\n') {
      lines.push(Line { start, text: ticket[start..at] })
      start = at + 1
    }
  }

  lines.push(Line { start, text: ticket[start..] })
  lines
}

expect split("é\r\n\nb\rc").map(line => "{line.start}:{line.text}") == ["0:é\r", "4:", "5:b", "7:c"]
expect split("") == [Line { start: 0, text: "" }]
