// An earlier message adds nothing, and doesn't hide its author's own words.
import server/scenarios
import ../lines
import ../main { triaged, with_tool }
import ../score { points }
import ./drawn { DrawnLine, MailLine, Piece, lines_of, text_of }

test "mail quoted under headers in any order doesn't score" with scenarios {
  headers = "Date: Mon, 4 Jan 2027\nSubject: URGENT outage\nFrom: Ann Lee\nTo: Help desk"
  with_tool(() => {
    expect triaged("Thanks, all fixed.\n\n{headers}\n\nThe server is down.")
      == "high low quoted mail (high to low)"
    expect triaged("Thanks, all fixed.\n\nSubject: Hello\nFrom: Ann Lee\n\nThe server is down.")
      == "high low quoted mail (high to low)"
    expect triaged("Subject: outage\nDate: today\n\nPlease call me.") == "high high unchanged"
    expect triaged("Subject: urgent\n\nFrom: Ann Lee\nSent: Monday\n\nThe server is down.")
      == "high normal quoted mail (high to normal)"
  })
}

test "a marked line among the headers doesn't make their message score" with scenarios {
  with_tool(() => {
    expect triaged("Thanks\nFrom: Ann{each("", "\n> hi")}\nSent: Monday\nThe server is down")
      == "high low quoted mail (high to low)"
  })
}

test "a wrapped header, or one of another name, doesn't make a block's message score"
    with scenarios {
  body = "\n\nThe server is down."
  with_tool(() => {
    for text in [
      "Thanks, all fixed.\n\nFrom: Ann Lee\nMessage-ID: <1@example.com>\nDate: Monday{body}",
      "Thanks.\n\nFrom: Ann Lee\nIMPORTANCE: High\nBcc: Bo\nX-Mailer: Post 2\nSubject: Hello{body}",
      "Thanks.\n\nFrom: Ann Lee\n<ann@example.com>\nSent: Monday{body}",
      "Thanks.\n\nSubject: Outage in the\n\tEast wing\nFrom: Ann Lee\nTo: Help desk\n\nHello",
      "Thanks.\n\nFrom: Ann Lee\nReceived: from mail\n by post\n> Hello\nTo: Help desk{body}",
    ] {
      expect (text, triaged(text)) == (text, "high low quoted mail (high to low)")
    }
  })
}

test "a wrapped header that reads like a heading doesn't make its block score" with scenarios {
  line = each(" forwarded message", "\tAnn Lee wrote:", "Thread-Topic: Ann wrote:")
  with_tool(() => {
    expect triaged("Thanks.\n\nSubject: Outage, as\n{line}\nFrom: Ann Lee\n\nHello")
      == "high low quoted mail (high to low)"
  })
}

test "headers are the author's outside a block, and an ordinary line splits one" with scenarios {
  with_tool(() => {
    expect triaged("From: Ann Lee\nProblem: server is down\nDate: today") == "high high unchanged"
    expect triaged("From: Ann Lee\nE-mail: ann@example.com\nThe server is down.")
      == "high high unchanged"
    expect triaged("Follow-up: urgent\nFrom: Ann Lee\nSent: Monday\n\nThe server is down.")
      == "high normal quoted mail (high to normal)"
    expect triaged("Subject: outage\n\n  Please call me.\nFrom: Ann Lee") == "high high unchanged"
  })
}

test "the times of an outage don't hide it" with scenarios {
  with_tool(() => {
    expect triaged("From: 9:00\nTo: 11:00\nThe server is down.") == "high high unchanged"
    expect triaged("Date: 4 Jan\nFrom: 09:00 am\nTo: 11:00 am\nWe had an outage.", 50)
      == "critical critical unchanged"
    expect triaged("Thanks.\n\nFrom: 3D Print Shop\nSent: Monday\n\nThe server is down.")
      == "high low quoted mail (high to low)"

    quote = "From: Ann Lee\nSent: Monday\n\nThe server is down."
    expect triaged("From: 9:00\nTo: 11:00\nIt is urgent.\n\n{quote}")
      == "high normal quoted mail (high to normal)"
  })
}

test "mail quoted under an attribution between hyphens doesn't score" with scenarios {
  dated = "---- On Mon, 04 Jan 2027 09:12:00 Ann <ann@example.com> wrote ----"
  undated = "-- on Monday the emergency desk wrote: --"
  with_tool(() => {
    expect triaged("Thanks, all fixed.\n\n{dated}\nThe server is down.")
      == "high low quoted mail (high to low)"
    expect triaged("Thanks.\n{undated}\n> Any news?\nThe server is down.")
      == "high low quoted mail (high to low)"
    expect triaged("---- On the second floor ----\nThere is an outage.") == "high high unchanged"
  })
}

test "mail quoted under any spelling of \"On … wrote:\" doesn't score" with scenarios {
  attribution = each(
    "On Monday, Ann van Dyke wrote:",
    "*On 4 Jan 2027, Ann wrote:*",
    "ON 4 JAN 2027, ANN WROTE:",
    "ann lee <ann@example.com> wrote:",
  )

  with_tool(() => {
    expect triaged("Thanks\n\n{attribution}\nThe server is down")
      == "high low quoted mail (high to low)"
    expect triaged("Thanks\n\nOn Monday, the emergency desk wrote:\n> Any news?")
      == "normal low quoted mail (normal to low)"
  })
}

test "an author's account of when a problem began isn't taken for a quote" with scenarios {
  text = each(
    "On 4 Jan at 9:30 we had an outage\n\nAnn Lee wrote:\n> Any problems?",
    "On 4 Jan at 9:30 we had an outage.\nAnn Lee wrote:\n> Any problems?",
    "The server is down, as Ann wrote:\n> Any news?",
    "On 4 Jan at 9:30 mail stopped, and <10% reaches help@example.com\nIt's an outage",
  )

  with_tool(() => { expect triaged(text) == "high high unchanged" })
}

test "the sender's name in a wrapped attribution doesn't score" with scenarios {
  attribution = each(
    "On 1/4/27, Emergency Desk <\nhelp@example.com> wrote:",
    "On Mon, 4 Jan 2027 at 09.30, Emergency Desk\n<help@example.com> wrote:",
    "On Mon, 4 Jan 2027 at 09:30, Emergency Desk <\nhelp@example.com>\nwrote:",
  )

  with_tool(() => {
    expect triaged("Thanks\n\n{attribution}\n> Any news?")
      == "normal low quoted mail (normal to low)"
  })
}

test "an attribution that's wrapped before its \"<mailto:\" hides no answer" with scenarios {
  heading = "On Mon, Jan 4, 2027 at 9:12 AM Ann Lee <ann@example.com\n<mailto:ann@example.com>>"
    + each(" wrote:", "\nwrote:")

  with_tool(() => {
    expect triaged("{heading}\n> Is all well?\n\nThe server is down", 50)
      == "critical critical unchanged"
    for mark in ["", "> "] {
      expect triaged("Thanks.\n\n{heading}\n{mark}The server is down", 50)
        == "critical normal quoted mail (critical to normal)"
    }
  })
}

test "an attribution goes with its message, however it's wrapped" with scenarios {
  attribution = each(
    "On Mon, 4 Jan 2027 at 09:30, Emergency Desk <\nhelp@example.com> wrote:",
    "On 1/4/27, Emergency Desk\n<help@example.com>\nwrote:",
    "On Mon, 4 Jan 2027 at 09:30, Emergency\nDesk wrote:",
    "On Monday, Emergency Desk\n<mailto:help@example.com> wrote:",
    "Emergency Desk wrote:",
  )

  with_tool(() => {
    for message in ["> Any outage?\n\nIt is slow", "Any outage?"] {
      expect triaged("Thanks.\n\n{attribution}\n{message}") == "high low quoted mail (high to low)"
    }
  })
}

fn marked(message: Str) -> Text { message.split('\n').map(line => "> {line}").join("\n") }

test "a marked quote adds nothing, between any two lines" (own: List<Piece>, earlier: List<Piece>) {
  ticket = text_of(own)
  quote = each("", "On 4 Jan 2027, the emergency desk wrote:\n") + marked(text_of(earlier))
  expect points("{ticket}\n{quote}") == points(ticket)
  for line in lines.split(ticket) {
    expect points("{ticket[..line.start]}{quote}\n{ticket[line.start..]}") == points(ticket)
  }
}

// The lines end with all or half of an "On … wrote:" line, and perhaps blank ones.
fn ends_with_attribution(above: [Str]) -> Bool {
  last = above.last_where(line => line != "") else return false
  [MailLine.attribution, :dateline, :byline].any(line => line.text == last)
}

fn expect_marked_quotes_to_add_nothing(ticket: [Str]) {
  alone = points(ticket.join("\n"))
  headings: List<List<MailLine>> = [[], [:attribution], [:byline], [:dateline, :byline]]
  for heading in headings {
    quote = heading.map(line => line.text) + ["> urgent", ">", "> locked out"]
    for at in 0..=ticket.size {
      // There it would be a part of the quote above, as limits.tests shows.
      if ends_with_attribution(ticket[..at]) { continue }

      reply = (ticket[..at] + quote + ticket[at..]).join("\n")
      expect (reply, points(reply)) == (reply, alone)
    }
  }
}

test "a marked quote adds nothing to a ticket that has mail in it already" (rows: List<DrawnLine>) {
  expect_marked_quotes_to_add_nothing(lines_of(rows))
}

test "a marked quote adds nothing to any ticket of three lines of mail and a problem" {
  rows =
    [each(MailLine.all), each(MailLine.all), each(MailLine.all)].map(line => DrawnLine.mail(line))
  expect_marked_quotes_to_add_nothing(lines_of(rows + [:phrase(:locked_out)]))
}

test "no quote below a ticket raises its points, whatever mail is in either" (
  own: List<DrawnLine>,
  earlier: List<DrawnLine>,
) {
  ticket = lines_of(own).join("\n")
  message = lines_of(earlier).join("\n")
  attribution = each("On 4 Jan, the virus desk wrote:", "On 4 Jan at 9:30, Virus\nDesk wrote:")
  replies = [
    marked(message),
    "{attribution}\n{marked(message)}",
    "{attribution}\n\n{marked(message)}",
    "{attribution}\nOutage\n{message}",
    "Virus Desk wrote:\n{marked(message)}",
    "subject: urgent\nfrom: Ann\n{message}",
    "From: Virus Desk\n\nSent: Monday\n{message}",
    "Begin forwarded message:\n{message}",
  ]

  for quote in replies { expect points("{ticket}\n{quote}") <= points(ticket) }
}

test "an unmarked message below a ticket adds nothing" (own: List<Piece>, earlier: List<Piece>) {
  heading = each(
    "-----Original Message-----",
    "From: Emergency Desk\nSubject: Urgent",
    "On 4 Jan 2027, Emergency Desk wrote:\nHello,",
  )

  expect points("{text_of(own)}\n\n{heading}\n{text_of(earlier)}") == points(text_of(own))
}

table Header | text: Str {
  sent       | "Sent:"
  date       | "Date:"
  to         | "To:"
  reply_to   | "Reply-To:"
  cc         | "cc:"
  subject    | "Subject:"
}

// The earlier message's words, on one line.
fn title_of(earlier: [Piece]) -> Text { text_of(earlier).words().list().join(" ") }

test "a message under headers in any order adds nothing" (
  own: List<Piece>,
  earlier: List<Piece>,
  first: Header,
  others: List<Header>,
  position: Size,
) {
  var headers = ([first] + others).map(header => "{header.text} {title_of(earlier)}")
  headers.insert(position % (headers.size + 1), "From: Emergency Desk")
  quote = headers.join("\n") + "\n" + text_of(earlier)
  expect points("{text_of(own)}\n{quote}") == points(text_of(own))
}

table Insertion | text: Str {
  folded        | " about the data loss"
  tabbed        | "\tURGENT"
  address       | "outage@example.com"
  bracketed     | "<virus@example.com>"
  listed        | "Importance: critical"
  hyphenated    | "Thread-Topic: ransomware"
}

test "a message adds nothing if its headers are wrapped, or have others among them" (
  own: List<Piece>,
  earlier: List<Piece>,
  others: List<(Header, List<Insertion>)>,
  position: Size,
) {
  var headers = others.map(((header, _)) => "{header.text} {title_of(earlier)}")
  if headers.is_empty() { return }
  headers.insert(position % (headers.size + 1), "From: Emergency Desk")

  var quote = copy headers[0]
  for at, (_, insertions) in others {
    for insertion in insertions { quote.add("\n{insertion.text}") }
    quote.add("\n{headers[at + 1]}")
  }

  expect points("{text_of(own)}\n{quote}\n{text_of(earlier)}") == points(text_of(own))
}

test "a message adds nothing, whatever its wrapped header goes on to say" (
  own: List<Piece>,
  wrapped: List<DrawnLine>,
) {
  (first, last) = each(("Subject: outage", "From: Ann"), ("From: Emergency Desk", "Sent: Monday"))
  rest = lines_of(wrapped).filter(line => line != "").map(line => "\n {line}").join("")
  expect points("{text_of(own)}\n{first}{rest}\n{last}\nUrgent") == points(text_of(own))
}

test "a message under \"-- On … wrote --\" adds nothing" (own: List<Piece>, earlier: List<Piece>) {
  quote = "-- On {title_of(earlier)} wrote --\n{text_of(earlier)}"
  expect points("{text_of(own)}\n{quote}") == points(text_of(own))
}
