fn shown(ticket: Str) -> Text {
  split(lines.split(ticket)).map(clause => clause.words.map(word => word.key).join(" ")).join("|")
}

test "a word is a whole run of letters and digits, in any script" {
  expect shown("DOWNload down2 éDown downé") == "download down2 édown downé"
  expect shown("down\u{301} down\u{ad}load") == "down\u{301} down\u{ad}load"
  expect shown("") == ""
}

test "case is ignored in any script" {
  expect shown("ÉCRAN Störung ВЗЛОМ") == "écran störung взлом"
}

test "no letter outside ASCII is read as one of a built-in phrase's" {
  for code in u32(128)..=0x10ffff {
    char = Char.of(code) else continue
    if not is_apostrophe(char) { expect not key_of("{char}").is_ascii() }
  }
}

// The claim about whole words takes these from the code.
test "of ASCII, just the letters and digits lengthen a word" {
  for byte in u8(0)..128 {
    is_in_word = byte.is_letter() or byte.is_digit()
    for ticket in ["down{Char(byte)}", "{Char(byte)}down"] {
      expect (ticket, shown(ticket) == "down") == (ticket, not is_in_word)
    }
  }
}

test "an apostrophe or an underscore counts only inside a word" {
  expect shown("Isn’t isn't error_log") == "isn't isn't error_log"
  expect shown("not 'urgent' _urgent_ *urgent* “urgent”") == "not urgent urgent urgent urgent"
  expect shown("not\u{a0}urgent\u{200b}") == "not urgent"
}

test "punctuation ends a clause, but a hyphen between words doesn't" {
  expect shown("a. b, c; d: e! f? g (h) i—j 🙂 k") == "a|b|c|d|e|f|g|h|i|j|k"
  expect shown("drop-down - a- b--c") == "drop down|a|b|c"
}

// The words on each side of it are whole, have just their own bytes, and are in separate clauses.
fn expect_to_stand_apart(emoji: Str) {
  for gap in ["", " ", "-", "'"] {
    ticket = "{emoji}no{gap}{emoji}{gap}outage{emoji}"
    spelled = split(lines.split(ticket))
      .map(clause => clause.words.map(word => copy ticket[word.start..word.end]).join(" "))
    expect (ticket, spelled.join("|")) == (ticket, "no|outage")
  }
}

test "each of Unicode's emoji stands apart from the words beside it, however it's presented" {
  selector = each("", "\u{fe0f}", "\u{fe0e}")
  ranges = unicode.property_ranges("Emoji") else panic("Unicode has this property")
  for range in ranges.chunks(2) {
    for code in range[0]..=range[1] {
      char = Char.of(u32(code)) else panic("an emoji is a character")

      // A digit, "#" or "*" is an emoji only on a keycap.
      keycap = if code < 128 { "\u{20e3}" } else { "" }
      expect_to_stand_apart("{char}{selector}{keycap}")
    }
  }
}

table Emoji | text: Str {
  plain     | "🚨"
  selected  | "⚠\u{fe0f}"
  doubled   | "⚠\u{fe0f}\u{fe0f}"
  letter    | "ℹ\u{fe0f}"
  keycap    | "1\u{fe0f}\u{20e3}"
  toned     | "👍\u{1f3fd}"
  joined    | "🤷\u{200d}♀\u{fe0f}"
  country   | "🇫🇷"
  tagged    | "🏴\u{e0067}\u{e0062}\u{e0073}\u{e0063}\u{e0074}\u{e007f}"
}

test "any run of emoji stands apart from the words beside it" (first: Emoji, rest: List<Emoji>) {
  expect_to_stand_apart(first.text + rest.map(emoji => emoji.text).join(""))
}

test "an emoji's invisible mark doesn't split a word that it strays into" {
  expect shown("down\u{fe0f}load") == "down\u{fe0f}load"
}

test "a new line ends a clause unless it looks wrapped" {
  expect shown("not\nurgent") == "not urgent"
  expect shown("not\r\n  urgent") == "not urgent"
  expect shown("No VPN\nServer down") == "no vpn|server down"
  expect shown("no vpn\n\nserver down") == "no vpn|server down"
  expect shown("no vpn\n- server down") == "no vpn|server down"
}

test "a word's span counts the ticket's bytes" {
  expect split(lines.split("é\r\n Down!"))[1].words == [Word { start: 5, end: 9, key: "down" }]
}

test "any text is split into words that are in order, and say what the ticket does" (ticket: Text) {
  var end = 0
  for word in split(lines.split(ticket)).flat_map(clause => clause.words) {
    expect word.start >= end and word.key == key_of(ticket[word.start..word.end])
    end = word.end
  }
}
