// Compares the scorer with a slow, plain model of README.md's rules. They share only the table of
// phrases. The model is given a ticket as a list of tokens, and the scorer as text.
import ./comparison { Comparison }
import ./old_scorer { expected_priority }
import ./phrases { BuiltIn, Points, Topic, plain_form }
import ./phrases_file
import ./score { score_of }
import ./tickets { Ticket }
import ./desks { Desk }

// The start of one phrase is often the end of another here.
table Token   | text: Str {
  server      | "server"
  copula      | "is"
  down        | "down"
  download    | "download"
  scroll      | "scroll"
  maintenance | "for maintenance"
  urgent      | "urgent"
  asap        | "asap"
  slow        | "slow"
  accented    | "été"
  working     | "working"
  negation    | "not"
  contracted  | "isn't"
  only        | "only"
  so          | "so"
  but         | "but"
  due         | "due"
  to          | "to"
  during      | "during"
  comma       | ","
  wrap        | "\n"
  quote       | "\n> not urgent, server down\n"
}

// A built-in phrase, or a row of a desk's file. It has no points if it's turned off.
data Entry { text: Text, topic: Text, points: Int?, is_desks: Bool }

const built_in_entries: List<Entry> = BuiltIn.all.map(row => Entry {
  text: row.text,
  topic: row.topic,
  points: row.points,
  is_desks: false,
})

fn model_list(rows: [Entry]) -> List<Entry> {
  built_in_entries.filter(entry => not rows.any(row => row.text == entry.text))
    + rows.filter(row => row.points is not none)
}

data Hit { phrase: Entry, first: Int, end: Int }

fn model_clauses(tokens: [Token]) -> List<List<Str>> {
  var clauses: List<List<Str>> = [[]], is_line_empty = false
  for token in tokens {
    if token is :wrap | :quote {
      if is_line_empty { clauses.push([]) }
    } else if token == :comma {
      clauses.push([])
    } else {
      clauses[clauses.size - 1].extend(token.text.words().list())
    }

    is_line_empty = token is :wrap | :quote
  }

  clauses
}

fn model_hits(words: [Str], list: [Entry]) -> List<Hit> {
  var hits = List<Hit>()
  for first in 0..words.size {
    for end in first + 1..=words.size {
      said = words[first..end].join(" ")
      hits.append(list
        .filter(phrase => phrase.text == said)
        .map(phrase => Hit { phrase, first, end }))
    }
  }

  hits
}

fn beats(rival: Hit, hit: Hit) -> Bool {
  overlaps = rival.first < hit.end and hit.first < rival.end
  overlaps
    and (rival.phrase.text.char_count(), -rival.first) > (hit.phrase.text.char_count(), -hit.first)
}

fn is_beaten(hit: Hit, hits: [Hit]) -> Bool { hits.any(rival => beats(rival, hit)) }

fn is_negative(phrase: Entry) -> Bool {
  if phrase.is_desks {
    phrase.text.words().any(word => word is "not" | "isn't")
  } else {
    phrase.text.starts_with("not ")
  }
}

fn gives_cause(words: [Str], at: Int) -> Bool {
  words[at] == "during" or (words[at] == "due" and words.get(at + 1) == "to")
}

fn is_denied(hit: Hit, hits: [Hit], words: [Str]) -> Bool {
  if is_negative(hit.phrase) { return false }

  for at in reverse 0..=hit.first {
    if gives_cause(words, at) and at > 0 and words[at - 1] is not "not" | "isn't" { return false }
    is_first_word = hits.any(other => other.first == at and not is_beaten(other, hits))
    if is_first_word and words[at] is "but" | "so" { return false }
    if hits.any(other => other.first <= at < other.end) { continue }
    if words[at] is "not" | "isn't" { return true }
    if words[at] is "but" | "so" { return false }
  }

  false
}

fn model_points(tokens: [Token], list: [Entry] = built_in_entries, subject: [Token] = []) -> Int {
  var best = Map<Topic, Int>()
  for words in model_clauses(subject) + model_clauses(tokens) {
    hits = model_hits(words, list)
    for hit in hits {
      if is_beaten(hit, hits) or is_denied(hit, hits, words) { continue }
      points = hit.phrase.points else panic("a phrase that's off isn't listed")
      best[hit.phrase.topic] = max(best.get(hit.phrase.topic) else 0, points)
    }
  }

  best.values().sum()
}

fn text_of(tokens: [Token]) -> Text { tokens.map(token => token.text).join(" ") }

fn expect_agreement(tokens: [Token]) {
  ticket = text_of(tokens)
  expect (ticket, score_of(ticket).points()) == (ticket, model_points(tokens))
}

test "the scorer agrees with the model" (tokens: List<Token>) { expect_agreement(tokens) }

test "the scorer agrees with the model on every ticket of four tokens" {
  set_time_limit(120s)
  for a in Token.all {
    for b in Token.all {
      for c in Token.all {
        for d in Token.all { expect_agreement([a, b, c, d]) }
      }
    }
  }
}

type Stretch = Int where 1 <= it <= 3
type DrawnTopic = outage | urgency | payroll | safety

// A row's phrase is a stretch of the ticket, since one that's drawn freely would seldom be said.
data DrawnRow { start: Size, size: Stretch, topic: DrawnTopic, points: Points, is_off: Bool }

// This leaves out the rows that would have the file refused.
fn rows_from(tokens: [Token], drawn: [DrawnRow]) -> List<Entry> {
  all = tokens.filter(token => token is not :comma | :wrap | :quote)
  var rows = List<Entry>()
  if all.is_empty() { return rows }

  for row in drawn {
    words = all[row.start % all.size..].first_items(row.size)
    text = text_of(words)
    is_repeat = words.size > 1 and words.all(word => word == words[0])
    if is_repeat or words.last() is some(:negation | :contracted) { continue }
    if rows.any(earlier => earlier.text == text) { continue }

    is_off = row.is_off and built_in_entries.any(entry => entry.text == text)
    topic = if row.points == 0 { "harmless" } else { row.topic.name }
    rows.push(Entry { text, topic, points: if is_off { none } else { row.points }, is_desks: true })
  }

  rows
}

fn desk_of(rows: [Entry]) -> Desk {
  var file = "phrase,topic,points\n"
  for row in rows {
    points = row.points.map(number => "{number}") else "off"
    file.add("{row.text},{row.topic},{points}\n")
  }

  phrases_file.parse(file)
}

fn points_with(desk: Desk, ticket: Str) -> Int { score_of(ticket, desk.phrases).points() }

test "the scorer agrees with the model on any desk's list, with its rows in either order" (
  tokens: List<Token>,
  drawn: List<DrawnRow>,
) {
  (ticket, rows) = (text_of(tokens), rows_from(tokens, drawn))
  expected = model_points(tokens, model_list(rows))
  expect (ticket, rows, points_with(desk_of(rows), ticket)) == (ticket, rows, expected)
  expect points_with(desk_of(rows.reversed()), ticket) == expected
}

// Drawn rows seldom overlap just where a negation ends.
test "the scorer agrees with the model on any two rows from a sentence that turns" {
  tokens = [Token.contracted, :server, each(Token.but, :so), each(Token.slow, :but), :urgent]
  stretches = every_stretch(tokens.size)
  for one in stretches {
    for other in stretches {
      rows = rows_from(tokens, [one, other])
      expect (rows, points_with(desk_of(rows), text_of(tokens)))
        == (rows, model_points(tokens, model_list(rows)))
    }
  }
}

fn every_stretch(token_count: Size) -> List<DrawnRow> {
  var rows = List<DrawnRow>()
  for start in 0..token_count {
    for size in 1..=3 {
      rows.push(DrawnRow { start, size, topic: :payroll, points: size, is_off: false })
    }
  }

  rows
}

test "the scorer agrees with the model on a ticket with a subject, for any desk's list" (
  subject: List<Token>,
  tokens: List<Token>,
  drawn: List<DrawnRow>,
) {
  // Some of these rows run from the subject into the text.
  rows = rows_from(subject + tokens, drawn)
  expect score_of(text_of(tokens), desk_of(rows).phrases, text_of(subject)).points()
    == model_points(tokens, model_list(rows), subject)
}

// With two people, the points can give any priority.
fn model_level(tokens: [Token], list: [Entry], subject: [Token]) -> Int {
  Int(expected_priority(model_points(tokens, list, subject), 2))
}

fn expect_same_impacts(subject: [Token], tokens: [Token], drawn: [DrawnRow]) {
  rows = rows_from(subject + tokens, drawn)
  list = model_list(rows)
  level = model_level(tokens, list, subject)
  ticket = Ticket {
    id: "a",
    subject: if subject.is_empty() { none } else { text_of(subject) },
    text: text_of(tokens),
    people_affected: 2,
    staff_priority: :low,
  }

  results = Comparison.of([ticket], desk_of(rows))
  expect results.desk_rows.map((keys, impact) => (plain_form(keys), impact.net))
    == rows.map(row => {
      without = model_list(rows.filter(other => other != row))
      (row.text, model_level(tokens, without, subject) - level)
    })

  for entry in list {
    net = results.phrases.get(entry.text.words().map(word => copy word))?.net else 0
    expect net == model_level(tokens, list.filter(other => other != entry), subject) - level
  }
}

test "compare agrees with the model on what each row and each phrase does" (
  tokens: [Token; 6],
  drawn: [DrawnRow; 4],
) {
  expect_same_impacts([], tokens, drawn)
}

test "compare agrees with the model on each row and each phrase, with a subject" (
  subject: [Token; 3],
  tokens: [Token; 3],
  drawn: [DrawnRow; 4],
) {
  expect_same_impacts(subject, tokens, drawn)
}
