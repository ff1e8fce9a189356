import ./phrases { built_in }
import ./tests/drawn { Piece, text_of }

pub fn score_of(text: Str, known: [Phrase] = built_in, subject: Str? = none) -> Score {
  from known

  reading = Reading.of(text)
  Score.of(if subject is some(written) { reading.with_subject(written) } else { reading }, known)
}

pub fn points(ticket: Str) -> Int { score_of(ticket).points() }

test "the spec's examples" {
  expect points("The download failed") == 0 and points("The VPN is down") == 3
  expect points("This is not urgent") == 0 and points("This is urgent") == 3
  expect points("Thanks!\n> The server is down") == 0 and points("The server is down") == 6
}

test "a topic scores once, for its strongest phrase" {
  expect points("urgent urgent, URGENT! asap") == 3
  expect points("Server down. Down, down, down") == 6
  expect points("Urgent: server down and data loss") == 3 + 6 + 6
  expect points("") == 0
}

test "an award has the spans of the first mention that earns it" {
  [award] = score_of("> down\nÉ, not down. It's Down, down").awards else panic("one award")
  expect award.words == [Word { start: 26, end: 30, key: "down" }]
}

pub fn points_of_both(subject: Str, text: Str) -> Int { score_of(text, subject: subject).points() }

test "a topic scores once, for its strongest phrase in the subject or the text" {
  expect points_of_both("Server down", "Please see to it") == 6
  expect points_of_both("Server down", "It's urgent") == 6 + 3
  expect points_of_both("Offline", "An outage") == 6 and points_of_both("An outage", "Offline") == 6
}

test "on a tie, the subject's phrase gets the points" {
  score = score_of(each("Urgent", "Critical"), subject: "Urgent")
  expect score.mentions.map(mention => mention.source) == [:subject, :text]
  expect score.mentions.map(mention => score.awards.has(mention)) == [true, false]
}

test "no phrase, negation or quote runs from the subject into the text, or back" {
  for (first, second, expected) in [
    ("mail server", "down since noon", 3),
    ("cannot scroll", "down again", 3),
    ("no wifi", "server down", 6),
    ("From: Ann", "Sent: Monday\nAn outage", 6),
    ("Ann Lee wrote:", "An outage", 6),
    ("> outage", "urgent", 3),
  ] {
    expect (first, points_of_both(first, second)) == (first, expected)
    expect (first, points_of_both(second, first)) == (first, expected)
  }
}

test "the spans of each award spell its phrase" (pieces: List<Piece>) {
  ticket = text_of(pieces)
  for award in score_of(ticket).awards {
    spelled = award.spans(ticket).map(span => ticket[span.start..span.end]).join(" ")
    expect spelled.lower_ascii() == award.phrase.text()
  }
}

test "the spans of each award spell its phrase in a ticket with a subject" (
  in_subject: List<Piece>,
  in_text: List<Piece>,
) {
  (subject, text) = (text_of(in_subject), text_of(in_text))
  for award in score_of(text, subject: subject).awards {
    source = if award.source == :subject { subject } else { text }
    spelled = award.spans(source).map(span => source[span.start..span.end]).join(" ")
    expect spelled.lower_ascii() == award.phrase.text()
  }
}
