import ./score { score_of }

// Every character that's a space, is invisible or can't be printed, apart from the line ends.
fn odd_chars() -> List<Char> {
  var odd = List<Char>()
  for code in u32(0)..=0x10ffff {
    char = Char.of(code) else continue
    is_odd = char.is_space() or unicode.is_default_ignorable(char) or char.is_unsafe_to_print()
    if is_odd and char is not '\n' | '\r' { odd.push(char) }
  }

  odd
}

test "whatever spaces a phrase's words is shown legibly, at the ticket's own offsets" {
  for char in odd_chars() {
    ticket = "data {char}{char}loss"
    score = score_of(ticket)
    if score.mentions.is_empty() {
      expect not char.is_space()
      continue
    }

    gap = match char {
      '\t' | '\u{b}' | '\u{c}' | '\u{85}' | '\u{2028}'..='\u{202e}' | '\u{2066}'..='\u{2069}' => " "
      '\u{200e}' | '\u{200f}' | '\u{61c}' => ""
      else => "{char}"
    }

    row = mention_table(Ticket { id: "a", text: ticket, people_affected: 1 }, score).lines()[1]
    shown = "0..{ticket.size}  data {gap}{gap}loss "
    expect (char, row.starts_with(shown)) == (char, true)
  }
}
