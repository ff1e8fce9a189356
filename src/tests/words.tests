// What counts as a word, however it's ended, typeset or set beside an emoji.
import server/scenarios { CommandResult }
import ../main { run_on, ticket, triaged, with_tool }
import ../phrases { BuiltIn }
import ../score { points }
import ./drawn { DrawnLine, lines_of }

test "a keyword with a common ending keeps its priority" with scenarios {
  with_tool(() => {
    for text in [
      "We found two data breaches",
      "Someone is breaching the firewall",
      "We had two data losses",
      "One breach, then more breaches",
    ] {
      expect triaged(text, 50) == "critical critical unchanged"
    }

    expect triaged("The disk is critically low", 50) == "high high unchanged"
    expect triaged("There were no breaches", 50) == "critical normal negation (critical to normal)"
  })
}

test "explain lists each ending as a phrase of its keyword's topic" with scenarios {
  tickets = [ticket("T1", "It errored, keeps erroring, and is slower. The slowness is new.")]
  stdout = """
    low for 1 person: repeats (normal to low)

    step             points  priority
    old scorer            4  normal
    quoted mail           4  normal
    word boundaries       4  normal
    longest phrase        4  normal
    negation              4  normal
    repeats               1  low

    bytes   text      points  why
    3..10   errored        1  fault
    18..26  erroring       0  its topic scores once
    35..41  slower         0  its topic scores once
    47..55  slowness       0  its topic scores once

    """

  with_tool(() => {
    expect run_on("explain - T1", tickets) == CommandResult { stdout }
  })
}

test "an emoji hides no word beside it, and ends a clause" with scenarios {
  tickets = [
    ticket("T1", "⚠️Ransomware on the shared drive", people: 5),
    ticket("T2", "Please see to it.", people: 5, subject: "⚠️Outage⚠️"),
    ticket("T3", "✔️No outage here", people: 5),
    ticket("T4", "A new mouse, please.", people: 5, subject: "‼️URGENT‼️"),
    ticket("T5", "No wifi⚠️server down", people: 5),
    ticket("T6", "➡️Download link", people: 5),
  ]

  stdout = """
    ticket  old       new       why
    T1      critical  critical  unchanged
    T2      low       high      subject (low to high)
    T3      high      low       negation (high to low)
    T4      low       normal    subject (low to normal)
    T5      high      high      unchanged
    T6      normal    low       word boundaries (normal to low)

    """

  with_tool(() => {
    expect run_on("triage -", tickets) == CommandResult { stdout }
  })
}

test "no part of an emoji is in a span" with scenarios {
  tickets = [ticket("T1", "➡️Server down", subject: "‼️URGENT")]
  stdout = """
    high for 1 person: unchanged

    step             points  priority
    old scorer            9  high
    quoted mail           9  high
    word boundaries       9  high
    longest phrase        6  high
    negation              6  high
    repeats               6  high
    subject               9  high

    bytes          text         points  why
    subject 6..12  URGENT            3  urgency
    6..17          Server down       6  outage
    13..17         down              0  a longer phrase wins

    """

  with_tool(() => {
    expect run_on("explain - T1", tickets) == CommandResult { stdout }
  })
}

test "typography doesn't change a priority" with scenarios {
  with_tool(() => {
    expect triaged("A non\u{2011}urgent request") == "normal low longest phrase (normal to low)"
    expect triaged("I'm locked\u{2010}out") == "low normal word boundaries (low to normal)"
    for denied in ["It isn‘t urgent", "It isn´t urgent", "It's not\n\u{a0}urgent"] {
      expect triaged(denied) == "normal low negation (normal to low)"
    }
  })
}

test "typography doesn't hide a quote" with scenarios {
  start = each(
    "On\u{a0}4 Jan 2027 at 09:30, Ann wrote:\n",
    "\u{202a}On 4 Jan 2027 at 09:30, \u{202b}Ann\u{202c} wrote:\u{202c}\n",
    "\u{200b}From: Ann\nSent: Monday\n",
    "\u{feff}> ",
  )

  with_tool(() => {
    expect triaged("Thanks\n{start}The server is down") == "high low quoted mail (high to low)"
  })
}

// The proofs compare lines byte for byte, and a CR LF above a quote leaves its CR in the ticket.
test "a ticket scores the same whichever line ends it has" (rows: List<DrawnLine>) {
  ticket = lines_of(rows)
  expect points(ticket.join(each("\r\n", "\r"))) == points(ticket.join("\n"))
}

// Characters that a reader takes for a plain one, or doesn't see.
table Twin        | plain: Str | typeset: Str {
  hyphen          | "-"        | "\u{2010}"
  no_break_hyphen | "-"        | "\u{2011}"
  right_quote     | "'"        | "’"
  left_quote      | "'"        | "‘"
  modifier        | "'"        | "ʼ"
  acute           | "'"        | "´"
  grave           | "'"        | "`"
  no_break_space  | " "        | "\u{a0}"
  narrow_space    | " "        | "\u{202f}"
  two_spaces      | " "        | "  "
  marked_space    | " "        | " \u{200e}"
  indent          | "\n"       | "\n\u{a0}"
  byte_order_mark | "\n"       | "\n\u{feff}"
  embedding       | "\n"       | "\u{202c}\n\u{202a}"
}

// A divider's hyphens are always plain.
fn typeset(ticket: Str, twin: Twin) -> Text {
  ticket.split_text("--").map(part => part.replace(twin.plain, twin.typeset)).join("--")
}

fn expect_typography_to_change_nothing(ticket: Str) {
  for twin in Twin.all {
    // Between headers any indent makes a difference, so there it's compared with a plain one.
    plain = if twin == :indent and has_both_headers(ticket) {
      ticket.replace("\n", "\n ")
    } else {
      copy ticket
    }

    expect (ticket, twin, points(typeset(ticket, twin))) == (ticket, twin, points(plain))
  }
}

fn has_both_headers(ticket: Str) -> Bool {
  ticket.contains("From:") and (ticket.contains("Subject:") or ticket.contains("to:"))
}

test "a phrase scores the same however it's typeset" {
  phrase = each(BuiltIn.all).text
  for lead in ["", "it isn't ", "not\n"] {
    for spelling in [copy phrase, phrase.replace(" ", "-"), "'{phrase}'"] {
      expect_typography_to_change_nothing(lead + spelling)
    }
  }
}

test "a ticket with mail in it scores the same however it's typeset" (rows: List<DrawnLine>) {
  expect_typography_to_change_nothing(lines_of(rows.first_items(12)).join("\n"))
}
