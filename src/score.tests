import ./tests/drawn { Piece, text_of }

pub fn points(ticket: Str) -> Int { Score.of(ticket).points() }

test "the spec's examples" {
  expect points("The download failed") == 0 and points("The VPN is down") == 3
  expect points("This is not urgent") == 0 and points("This is urgent") == 3
  expect points("Thanks!\n> The server is down") == 0 and points("The server is down") == 6
}

test "a topic scores once, for its strongest phrase" {
  expect points("urgent urgent, URGENT! asap") == 3
  expect points("Server down. Down, down, down") == 6
  expect points("Urgent: server down and data loss") == 3 + 6 + 6
  expect points("") == 0
}

test "an award has the spans of the first mention that earns it" {
  [award] = Score.of("> down\nÉ, not down. It's Down, down").awards else panic("one award")
  expect award.words == [Word { start: 26, end: 30, key: "down" }]
}

pub fn points_of_both(subject: Str, text: Str) -> Int { Score.of(text, subject: subject).points() }

test "a topic scores once, for its strongest phrase in the subject or the text" {
  expect points_of_both("Server down", "Please see to it") == 6
  expect points_of_both("Server down", "It's urgent") == 6 + 3
  expect points_of_both("Offline", "An outage") == 6 and points_of_both("An outage", "Offline") == 6
}

test "on a tie, the subject's phrase gets the points" {
  score = Score.of(each("Urgent", "Critical"), subject: "Urgent")
  expect score.mentions.map(mention => mention.source) == [:subject, :text]
  expect score.mentions.map(mention => score.awards.has(mention)) == [true, false]
}

test "no phrase, negation or quote runs from the subject into the text, or back" {
  for (first, second, expected) in [
    ("mail server", "down since noon", 3),
    ("cannot scroll", "down again", 3),
    ("no wifi", "server down", 6),
    ("From: Ann", "Sent: Monday\nAn outage", 6),
    ("Ann Lee wrote:", "An outage", 6),
    ("> outage", "urgent", 3),
  ] {
    expect (first, points_of_both(first, second)) == (first, expected)
    expect (first, points_of_both(second, first)) == (first, expected)
  }
}

test "the spans of each award spell its phrase" (pieces: List<Piece>) {
  ticket = text_of(pieces)
  for award in Score.of(ticket).awards {
    spelled = award.spans(ticket).map(span => ticket[span.start..span.end]).join(" ")
    expect spelled.lower_ascii() == award.phrase.text()
  }
}

test "the spans of each award spell its phrase in a ticket with a subject" (
  in_subject: List<Piece>,
  in_text: List<Piece>,
) {
  (subject, text) = (text_of(in_subject), text_of(in_text))
  for award in Score.of(text, subject: subject).awards {
    source = if award.source == :subject { subject } else { text }
    spelled = award.spans(source).map(span => source[span.start..span.end]).join(" ")
    expect spelled.lower_ascii() == award.phrase.text()
  }
}

// This test and the next nine pin the limits that README.md gives.
test "a marked line inside an attribution, or straight below it, changes how it's read" {
  expect points("On 4 Jan, Ann wrote:\nThe server is down") == 0
  expect points("On 4 Jan, Ann wrote:\n> Any news?\nThe server is down") == 6
  expect points("On 4 Jan at 9:30, an outage\nAnn wrote:\n> Hello") == 0
  expect points("On 4 Jan at 9:30, an outage\n> Any news?\nAnn wrote:\n> Hello") == 6
}

test "an author's words are lost if they read as an attribution" {
  expect points("On Monday the server went down, as Ann wrote:\n> Hello") == 0
  expect points("SERVER DOWN! Ann wrote:\n> Hello") == 0
  expect points("Outlook wrote:\nPlease wait\nNow the server is down") == 0
}

test "a quote scores if its heading reads as the author's words" {
  heading = each(
    "On 4 Jan, Ann wrote: ",
    "Ann van Dyke wrote:\n",
    "On 4 Jan at 9:30, Ann\nvan Dyke wrote:\n",
    "On 4 Jan at 9:30, Ann <ann@example.com\n> wrote:\n",
    "From: Ann on behalf\nof Bo\nSent: Monday\n\n",
  )

  expect points("Thanks\n{heading}The server is down") == 6
  expect points("Thanks\nOn 4 Jan, Emergency\nDesk wrote:\n> Hello") == 4
}

test "a negation goes by its word and its clause, and not by the sense" {
  expect points("We can do nothing due to the outage") == 0
  expect points("No wifi\nserver down") == 0
  expect points("IT IS NOT\nURGENT") == 3
}

test "\"can not\" and \"could not\" deny what follows" {
  expect points("I {each("can not", "could not")} fix the outage") == 0
  expect points("I {each("cannot", "couldn't")} fix the outage") == 6
}

test "footers, links and forms score" {
  expect points("Thanks\n\nThis email has been checked for viruses") == 4
  expect points(each("https://example.com/outage", "Outage: No")) == 6
}

test "an author's words are lost below lines that read as a header block" {
  expect points("From: room 2\nTo: room 5\nThe server is down") == 0
}

test "a line separator ends no line, and a zero-width character splits a word" {
  expect points("Thanks\u{2028}> outage") == 6
  expect points("down\u{200b}load") == 3 and points("out\u{200b}age") == 0
}

test "an author's \"To:\" joins a quoted \"From:\" straight below it, even with a time" {
  times = "From: 9:00\nTo: 11:00, an outage\n"
  expect points("{times}From: Ann Lee\nSent: Monday") == 0
  expect points("{times}\nFrom: Ann Lee\nSent: Monday") == 6
}

test "a message scores if its sender's name begins with a time" {
  expect points("Thanks\nFrom: 9:00 News\nSent: Monday\n\nThe server is down") == 6
}

// This pins the limits that README.md gives.
test "a subject's quote goes by its mark, and not by the sense" {
  expect points_of_both("[Urgent] Re: outage", "") == 3
  expect points_of_both(each("Thanks Re: outage", "AW: outage"), "") == 6
  expect points_of_both("Help [desk] re: the outage", "") == 0
}
