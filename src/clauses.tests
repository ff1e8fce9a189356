fn shown(ticket: Str) -> Text {
  split(lines.split(ticket)).map(clause => clause.words.map(word => word.key).join(" ")).join("|")
}

test "a word is a whole run of letters and digits, in any script" {
  expect shown("DOWNload down2 éDown downé") == "download down2 édown downé"
  expect shown("down\u{301} down\u{ad}load") == "down\u{301} down\u{ad}load"
  expect shown("") == ""
}

test "case is ignored in any script" {
  expect shown("ÉCRAN Störung ВЗЛОМ") == "écran störung взлом"
}

test "no letter outside ASCII is read as one of a built-in phrase's" {
  for code in u32(128)..=0x10ffff {
    char = Char.of(code) else continue
    if not is_apostrophe(char) { expect not key_of("{char}").is_ascii() }
  }
}

// The claim about whole words takes these from the code.
test "of ASCII, just the letters and digits lengthen a word" {
  for byte in u8(0)..128 {
    is_in_word = byte.is_letter() or byte.is_digit()
    for ticket in ["down{Char(byte)}", "{Char(byte)}down"] {
      expect (ticket, shown(ticket) == "down") == (ticket, not is_in_word)
    }
  }
}

test "an apostrophe or an underscore counts only inside a word" {
  expect shown("Isn’t isn't error_log") == "isn't isn't error_log"
  expect shown("not 'urgent' _urgent_ *urgent* “urgent”") == "not urgent urgent urgent urgent"
  expect shown("not\u{a0}urgent\u{200b}") == "not urgent"
}

test "punctuation ends a clause, but a hyphen between words doesn't" {
  expect shown("a. b, c; d: e! f? g (h) i—j 🙂 k") == "a|b|c|d|e|f|g|h|i|j|k"
  expect shown("drop-down - a- b--c") == "drop down|a|b|c"
}

test "a new line ends a clause unless it looks wrapped" {
  expect shown("not\nurgent") == "not urgent"
  expect shown("not\r\n  urgent") == "not urgent"
  expect shown("No VPN\nServer down") == "no vpn|server down"
  expect shown("no vpn\n\nserver down") == "no vpn|server down"
  expect shown("no vpn\n- server down") == "no vpn|server down"
}

test "a word's span counts the ticket's bytes" {
  expect split(lines.split("é\r\n Down!"))[1].words == [Word { start: 5, end: 9, key: "down" }]
}

test "any text is split into words that are in order, and say what the ticket does" (ticket: Text) {
  var end = 0
  for word in split(lines.split(ticket)).flat_map(clause => clause.words) {
    expect word.start >= end and word.key == key_of(ticket[word.start..word.end])
    end = word.end
  }
}
