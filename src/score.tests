import ./phrases { BuiltIn }

fn points(ticket: Str) -> Int { Score.of(ticket).points() }

test "the spec's examples" {
  expect points("The download failed") == 0 and points("The VPN is down") == 3
  expect points("This is not urgent") == 0 and points("This is urgent") == 3
  expect points("Thanks!\n> The server is down") == 0 and points("The server is down") == 6
}

test "a topic scores once, for its strongest phrase" {
  expect points("urgent urgent, URGENT! asap") == 3
  expect points("Server down. Down, down, down") == 6
  expect points("Urgent: server down and data loss") == 3 + 6 + 6
  expect points("") == 0
}

test "an award has the spans of the first mention that earns it" {
  [award] = Score.of("> down\nÉ, not down. It's Down, down").awards else panic("one award")
  expect award.words == [Word { start: 26, end: 30, key: "down" }]
}

fn points_of_both(subject: Str, text: Str) -> Int { Score.of(text, subject: subject).points() }

test "a topic scores once, for its strongest phrase in the subject or the text" {
  expect points_of_both("Server down", "Please see to it") == 6
  expect points_of_both("Server down", "It's urgent") == 6 + 3
  expect points_of_both("Offline", "An outage") == 6 and points_of_both("An outage", "Offline") == 6
}

test "on a tie, the subject's phrase gets the points" {
  score = Score.of(each("Urgent", "Critical"), subject: "Urgent")
  expect score.mentions.map(mention => mention.source) == [:subject, :text]
  expect score.mentions.map(mention => score.awards.has(mention)) == [true, false]
}

test "no phrase, negation or quote runs from the subject into the text, or back" {
  for (first, second, expected) in [
    ("mail server", "down since noon", 3),
    ("cannot scroll", "down again", 3),
    ("no wifi", "server down", 6),
    ("From: Ann", "Sent: Monday\nAn outage", 6),
    ("Ann Lee wrote:", "An outage", 6),
    ("> outage", "urgent", 3),
  ] {
    expect (first, points_of_both(first, second)) == (first, expected)
    expect (first, points_of_both(second, first)) == (first, expected)
  }
}

// Generated text seldom has a phrase in it, so tickets are built from these.
table Filler | text: Str {
  server     | "server"
  copula     | "is"
  down       | "Down"
  download   | "download"
  accented   | "café"
  working    | "working"
  negation   | "not"
  contracted | "isn’t"
  turn       | "but"
  due        | "due"
  to         | "to"
  due_to     | "due to"
  during     | "during"
  scroll     | "scroll"
  upkeep     | "for maintenance"
  comma      | ","
  stop       | "."
  line_end   | "\n"
  paragraph  | "\r\n\r\n"
  mark       | "\n>"
}

type Piece = phrase(BuiltIn) | filler(Filler)

fn text_of(pieces: [Piece]) -> Text {
  texts = pieces.map(piece => match piece {
    :phrase(phrase) => phrase.text
    :filler(filler) => filler.text
  })

  texts.join(" ")
}

test "the spans of each award spell its phrase" (pieces: List<Piece>) {
  ticket = text_of(pieces)
  for award in Score.of(ticket).awards {
    spelled = award.spans(ticket).map(span => ticket[span.start..span.end]).join(" ")
    expect spelled.lower_ascii() == award.phrase.text()
  }
}

test "the spans of each award spell its phrase in a ticket with a subject" (
  in_subject: List<Piece>,
  in_text: List<Piece>,
) {
  (subject, text) = (text_of(in_subject), text_of(in_text))
  for award in Score.of(text, subject: subject).awards {
    source = if award.source == :subject { subject } else { text }
    spelled = award.spans(source).map(span => source[span.start..span.end]).join(" ")
    expect spelled.lower_ascii() == award.phrase.text()
  }
}

test "saying a phrase again on the spot adds nothing" (pieces: List<Piece>, times: u8) {
  ticket = text_of(pieces)
  for mention in Score.of(ticket).mentions.filter(mention => mention.standing != :overlapped) {
    end = mention.words[mention.words.size - 1].end
    again = " {mention.phrase.text()}".repeat(Int(times))
    expect points("{ticket[..end]}{again}{ticket[end..]}") <= points(ticket)
  }
}

test "saying an affirmed phrase again in a sentence of its own adds nothing" (pieces: List<Piece>) {
  ticket = text_of(pieces)
  for mention in Score.of(ticket).mentions.filter(mention => mention.standing == :affirmed) {
    expect points("{ticket}\n\n{mention.phrase.text()}!") == points(ticket)
    expect points("{mention.phrase.text()}!\n{ticket}") == points(ticket)
  }
}

// Tries each phrase that a line affirms at each of its spaces and ends.
fn expect_repeats_to_add_nothing(words: [Str]) {
  ticket = words.join(" ")
  once = Score.of(ticket)
  affirmed = once.mentions.filter(mention => mention.standing == :affirmed)
  for phrase in Set.of(affirmed.map(mention => mention.phrase.text())) {
    for gap in 0..=words.size {
      start = words[..gap].sum(word => word.size + 1)
      repeated = (words[..gap] + [phrase[..]] + words[gap..]).join(" ")
      again = Score.of(repeated)

      // The next test shows what these do.
      joins_neighbor = crosses(again, start) or crosses(again, start + phrase.size)
      splits_phrase = crosses(once, start)
      splits_denied_cause =
        words.get(gap - 1) is some("not" | "isn’t") and words.get(gap) is some("due" | "during")
      if joins_neighbor or splits_phrase or splits_denied_cause { continue }

      // Between "due" and "to", it lets a negation run on, which can only lower the points.
      splits_cause = words.get(gap - 1) is some("due") and words.get(gap) is some("to")
      if splits_cause and again.points() < once.points() { continue }

      expect (repeated, again.points()) == (repeated, once.points())
    }
  }
}

// Some phrase has words on both sides of the offset.
fn crosses(score: Score, offset: Int) -> Bool {
  score.mentions.any(mention => {
    mention.words.any(word => word.start < offset) and mention.words.any(word => word.end > offset)
  })
}

test "saying an affirmed phrase again between any two words adds nothing" (pieces: List<Piece>) {
  text = text_of(pieces.first_items(12)).replace(">", "")
  expect_repeats_to_add_nothing(text.words().list())
}

// See rule 1 in NOTES.md.
test "a repeat that changes what the words beside it say is a new statement" {
  expect points("down server") == 3 and points("down server down") == 6
  expect points("Printer down. Server") == 3 and points("Printer down. Server down") == 6
  expect points("urgent: scroll down") == 3 and points("urgent: scroll urgent down") == 6
  expect points("urgent, not due to an outage") == 3
  expect points("urgent, not urgent due to an outage") == 9
}

test "repeating a problem after its cause adds nothing" (problem: BuiltIn, times: u8) {
  cause = each("due to", "owing to", "caused by", "during")
  again = " {problem.text}".repeat(Int(times))
  for start in ["not {cause}", "nobody can print {cause}"] {
    statement = "{start} {problem.text}"
    expect points("{statement}{again}") == points(statement)
    expect points("{statement} {statement}") == points(statement)
  }
}

test "only a cause that's given again gets past its denial" {
  expect points("not due to an outage") == 0
  expect points("not due to an outage due to an outage") == 6
}

test "pasting a whole ticket twice adds nothing" (pieces: List<Piece>) {
  ticket = text_of(pieces)
  expect points("{ticket}\n\n{ticket}") == points(ticket)
}

test "a subject on its own scores as a text would" (pieces: List<Piece>) {
  ticket = text_of(pieces)
  expect points_of_both(ticket, "") == points(ticket)
}

test "pasting a ticket into its subject adds nothing" (pieces: List<Piece>) {
  ticket = text_of(pieces)
  expect points_of_both(ticket, ticket) == points(ticket)
}

test "an earlier message's subject adds nothing" (own: List<Piece>, earlier: List<Piece>) {
  subject = each("Re: ", "Fwd: ", "[External] RE: ") + text_of(earlier)
  expect points_of_both(subject, text_of(own)) == points(text_of(own))
}

test "an earlier subject adds nothing after any mark that follows the author's own" (
  own: List<Piece>,
  earlier: List<Piece>,
) {
  mark = each("Re", "FW", "Fwd", "was", "Automatic Reply", "UNDELIVERABLE")
  for lead in [" - ", " (", ": ", "] ", " *** ", "⚠\u{fe0f} "] {
    for count in ["", " ", "[2]", "(12)  "] {
      subject = "{text_of(own)}{lead}{mark}{count}: {text_of(earlier)}"
      expect (subject, points_of_both(subject, "")) == (subject, points(text_of(own)))
    }
  }
}

// This pins the limits that README.md gives.
test "a subject's quote goes by its mark, and not by the sense" {
  expect points_of_both("[Urgent] Re: outage", "") == 3
  expect points_of_both(each("Thanks Re: outage", "AW: outage"), "") == 6
  expect points_of_both("Help [desk] re: the outage", "") == 0
}

fn marked(message: Str) -> Text { message.split('\n').map(line => "> {line}").join("\n") }

test "a marked quote adds nothing, between any two lines" (own: List<Piece>, earlier: List<Piece>) {
  ticket = text_of(own)
  quote = each("", "On 4 Jan 2027, the emergency desk wrote:\n") + marked(text_of(earlier))
  expect points("{ticket}\n{quote}") == points(ticket)
  for line in lines.split(ticket) {
    expect points("{ticket[..line.start]}{quote}\n{ticket[line.start..]}") == points(ticket)
  }
}

// Lines of mail that a drawn ticket may have of its own, each with a phrase to score.
table MailLine | text: Str {
  sender       | "From: Emergency Desk"
  subject      | "Subject: outage"
  small_header | "to: whoever fixes a virus"
  folded       | " about the crash"
  other_header | "X-Priority: urgent"
  blank        | ""
  marked       | "> data loss"
  divider      | "-- On Monday the breach desk wrote --"
  attribution  | "On 4 Jan 2027, the phishing desk wrote:"
  dateline     | "on 4 Jan 2027 at 09:30, Ransomware Desk <"
  byline       | "deadline@example.com> wrote:"
}

type Row = mail(MailLine) | phrase(BuiltIn) | filler(Filler)

fn lines_of(rows: [Row]) -> List<Str> {
  rows.map(row => match row {
    :mail(line) => line.text
    :phrase(phrase) => phrase.text
    :filler(filler) => filler.text.trim()
  })
}

// The lines end with all or half of an "On … wrote:" line, and perhaps blank ones.
fn ends_with_attribution(above: [Str]) -> Bool {
  last = above.last_where(line => line != "") else return false
  [MailLine.attribution, :dateline, :byline].any(line => line.text == last)
}

fn expect_marked_quotes_to_add_nothing(ticket: [Str]) {
  alone = points(ticket.join("\n"))
  headings: List<List<MailLine>> = [[], [:attribution], [:byline], [:dateline, :byline]]
  for heading in headings {
    quote = heading.map(line => line.text) + ["> urgent", ">", "> locked out"]
    for at in 0..=ticket.size {
      // There it would be a part of the quote above, as a later test shows.
      if ends_with_attribution(ticket[..at]) { continue }

      reply = (ticket[..at] + quote + ticket[at..]).join("\n")
      expect (reply, points(reply)) == (reply, alone)
    }
  }
}

test "a marked quote adds nothing to a ticket that has mail in it already" (rows: List<Row>) {
  expect_marked_quotes_to_add_nothing(lines_of(rows))
}

test "a marked quote adds nothing to any ticket of three lines of mail and a problem" {
  rows = [each(MailLine.all), each(MailLine.all), each(MailLine.all)].map(line => Row.mail(line))
  expect_marked_quotes_to_add_nothing(lines_of(rows + [:phrase(:locked_out)]))
}

// This test and the next nine pin the limits that README.md gives.
test "a marked line inside an attribution, or straight below it, changes how it's read" {
  expect points("On 4 Jan, Ann wrote:\nThe server is down") == 0
  expect points("On 4 Jan, Ann wrote:\n> Any news?\nThe server is down") == 6
  expect points("On 4 Jan at 9:30, an outage\nAnn wrote:\n> Hello") == 0
  expect points("On 4 Jan at 9:30, an outage\n> Any news?\nAnn wrote:\n> Hello") == 6
}

test "an author's words are lost if they read as an attribution" {
  expect points("On Monday the server went down, as Ann wrote:\n> Hello") == 0
  expect points("SERVER DOWN! Ann wrote:\n> Hello") == 0
  expect points("Outlook wrote:\nPlease wait\nNow the server is down") == 0
}

test "a quote scores if its heading reads as the author's words" {
  heading = each(
    "On 4 Jan, Ann wrote: ",
    "Ann van Dyke wrote:\n",
    "On 4 Jan at 9:30, Ann\nvan Dyke wrote:\n",
    "On 4 Jan at 9:30, Ann <ann@example.com\n> wrote:\n",
    "From: Ann on behalf\nof Bo\nSent: Monday\n\n",
  )

  expect points("Thanks\n{heading}The server is down") == 6
  expect points("Thanks\nOn 4 Jan, Emergency\nDesk wrote:\n> Hello") == 4
}

test "a negation goes by its word and its clause, and not by the sense" {
  expect points("We can do nothing due to the outage") == 0
  expect points("No wifi\nserver down") == 0
  expect points("IT IS NOT\nURGENT") == 3
}

test "\"can not\" and \"could not\" deny what follows" {
  expect points("I {each("can not", "could not")} fix the outage") == 0
  expect points("I {each("cannot", "couldn't")} fix the outage") == 6
}

test "footers, links and forms score" {
  expect points("Thanks\n\nThis email has been checked for viruses") == 4
  expect points(each("https://example.com/outage", "Outage: No")) == 6
}

test "an author's words are lost below lines that read as a header block" {
  expect points("From: room 2\nTo: room 5\nThe server is down") == 0
}

test "a line separator ends no line, and a zero-width character splits a word" {
  expect points("Thanks\u{2028}> outage") == 6
  expect points("down\u{200b}load") == 3 and points("out\u{200b}age") == 0
}

test "an author's \"To:\" joins a quoted \"From:\" straight below it, even with a time" {
  times = "From: 9:00\nTo: 11:00, an outage\n"
  expect points("{times}From: Ann Lee\nSent: Monday") == 0
  expect points("{times}\nFrom: Ann Lee\nSent: Monday") == 6
}

test "a message scores if its sender's name begins with a time" {
  expect points("Thanks\nFrom: 9:00 News\nSent: Monday\n\nThe server is down") == 6
}

test "no quote below a ticket raises its points, whatever mail is in either" (
  own: List<Row>,
  earlier: List<Row>,
) {
  ticket = lines_of(own).join("\n")
  message = lines_of(earlier).join("\n")
  attribution = each("On 4 Jan, the virus desk wrote:", "On 4 Jan at 9:30, Virus\nDesk wrote:")
  replies = [
    marked(message),
    "{attribution}\n{marked(message)}",
    "{attribution}\n\n{marked(message)}",
    "{attribution}\nOutage\n{message}",
    "Virus Desk wrote:\n{marked(message)}",
    "subject: urgent\nfrom: Ann\n{message}",
    "From: Virus Desk\n\nSent: Monday\n{message}",
    "Begin forwarded message:\n{message}",
  ]

  for quote in replies { expect points("{ticket}\n{quote}") <= points(ticket) }
}

// The proofs compare lines byte for byte, and a CR LF above a quote leaves its CR in the ticket.
test "a ticket scores the same whichever line ends it has" (rows: List<Row>) {
  ticket = lines_of(rows)
  expect points(ticket.join(each("\r\n", "\r"))) == points(ticket.join("\n"))
}

test "an unmarked message below a ticket adds nothing" (own: List<Piece>, earlier: List<Piece>) {
  heading = each(
    "-----Original Message-----",
    "From: Emergency Desk\nSubject: Urgent",
    "On 4 Jan 2027, Emergency Desk wrote:\nHello,",
  )

  expect points("{text_of(own)}\n\n{heading}\n{text_of(earlier)}") == points(text_of(own))
}

table Header | text: Str {
  sent       | "Sent:"
  date       | "Date:"
  to         | "To:"
  reply_to   | "Reply-To:"
  cc         | "cc:"
  subject    | "Subject:"
}

// The earlier message's words, on one line.
fn title_of(earlier: [Piece]) -> Text { text_of(earlier).words().list().join(" ") }

test "a message under headers in any order adds nothing" (
  own: List<Piece>,
  earlier: List<Piece>,
  first: Header,
  others: List<Header>,
  position: Size,
) {
  var headers = ([first] + others).map(header => "{header.text} {title_of(earlier)}")
  headers.insert(position % (headers.size + 1), "From: Emergency Desk")
  quote = headers.join("\n") + "\n" + text_of(earlier)
  expect points("{text_of(own)}\n{quote}") == points(text_of(own))
}

table Insertion | text: Str {
  folded        | " about the data loss"
  tabbed        | "\tURGENT"
  address       | "outage@example.com"
  bracketed     | "<virus@example.com>"
  listed        | "Importance: critical"
  hyphenated    | "Thread-Topic: ransomware"
}

test "a message adds nothing if its headers are wrapped, or have others among them" (
  own: List<Piece>,
  earlier: List<Piece>,
  others: List<(Header, List<Insertion>)>,
  position: Size,
) {
  var headers = others.map(((header, _)) => "{header.text} {title_of(earlier)}")
  if headers.is_empty() { return }
  headers.insert(position % (headers.size + 1), "From: Emergency Desk")

  var quote = copy headers[0]
  for at, (_, insertions) in others {
    for insertion in insertions { quote.add("\n{insertion.text}") }
    quote.add("\n{headers[at + 1]}")
  }

  expect points("{text_of(own)}\n{quote}\n{text_of(earlier)}") == points(text_of(own))
}

test "a message adds nothing, whatever its wrapped header goes on to say" (
  own: List<Piece>,
  wrapped: List<Row>,
) {
  (first, last) = each(("Subject: outage", "From: Ann"), ("From: Emergency Desk", "Sent: Monday"))
  rest = lines_of(wrapped).filter(line => line != "").map(line => "\n {line}").join("")
  expect points("{text_of(own)}\n{first}{rest}\n{last}\nUrgent") == points(text_of(own))
}

test "a message under \"-- On … wrote --\" adds nothing" (own: List<Piece>, earlier: List<Piece>) {
  quote = "-- On {title_of(earlier)} wrote --\n{text_of(earlier)}"
  expect points("{text_of(own)}\n{quote}") == points(text_of(own))
}

// Characters that a reader takes for a plain one, or doesn't see.
table Twin        | plain: Str | typeset: Str {
  hyphen          | "-"        | "\u{2010}"
  no_break_hyphen | "-"        | "\u{2011}"
  right_quote     | "'"        | "’"
  left_quote      | "'"        | "‘"
  modifier        | "'"        | "ʼ"
  acute           | "'"        | "´"
  grave           | "'"        | "`"
  no_break_space  | " "        | "\u{a0}"
  narrow_space    | " "        | "\u{202f}"
  two_spaces      | " "        | "  "
  marked_space    | " "        | " \u{200e}"
  indent          | "\n"       | "\n\u{a0}"
  byte_order_mark | "\n"       | "\n\u{feff}"
  embedding       | "\n"       | "\u{202c}\n\u{202a}"
}

// A divider's hyphens are always plain.
fn typeset(ticket: Str, twin: Twin) -> Text {
  ticket.split_text("--").map(part => part.replace(twin.plain, twin.typeset)).join("--")
}

fn expect_typography_to_change_nothing(ticket: Str) {
  for twin in Twin.all {
    // Between headers any indent makes a difference, so there it's compared with a plain one.
    plain = if twin == :indent and has_both_headers(ticket) {
      ticket.replace("\n", "\n ")
    } else {
      copy ticket
    }

    expect (ticket, twin, points(typeset(ticket, twin))) == (ticket, twin, points(plain))
  }
}

fn has_both_headers(ticket: Str) -> Bool {
  ticket.contains("From:") and (ticket.contains("Subject:") or ticket.contains("to:"))
}

test "a phrase scores the same however it's typeset" {
  phrase = each(BuiltIn.all).text
  for lead in ["", "it isn't ", "not\n"] {
    for spelling in [copy phrase, phrase.replace(" ", "-"), "'{phrase}'"] {
      expect_typography_to_change_nothing(lead + spelling)
    }
  }
}

test "a ticket with mail in it scores the same however it's typeset" (rows: List<Row>) {
  expect_typography_to_change_nothing(lines_of(rows.first_items(12)).join("\n"))
}
