// Reads a desk's CSV file of phrases.
import csv
import ./clauses
import ./desks { Desk, Row }
import ./lines
import ./negation_words { desk_phrase_is_never_denied, is_negating_word }
import ./phrases { Keys, Phrase, Points, Topic, built_in, harmless }

pub table Problem    | message: LogLine {
  not_utf8           | "the text isn't in UTF-8"
  no_words           | "the phrase has no words"
  line_break         | "the phrase has a line break"
  punctuation        | "the phrase has punctuation that ends a clause"
  ends_with_negation | "the phrase ends with a negating word"
  repeats_itself     | "the phrase is only the same words said two or more times"
  duplicate          | "a phrase is given for the second time"
  not_built_in       | "the phrase isn't built in, so it can't be turned off"
  bad_topic          | "the topic must be words of the letters a to z, with single spaces between them"
  harmless_points    | "the points must be 0 for the topic harmless"
  bad_points         | "the points must be a whole number from 1 to 10, or off"
}

pub data BadRow { problem: Problem, line: Size }

BadRow is Shown {
  fn text(self) -> LogLine { "{@problem.message}, on line {@line}" }
}

pub data MissingColumn { name: Text }

MissingColumn is Shown {
  fn text(self) -> LogLine { "there's no column named {@name}" }
}

data Cells { phrase: Text, topic: Text, points: Text }

Cells is csv.Csv

pub fn parse(file: [u8]) -> Desk {
  text = file.utf8() else fail BadRow { problem: :not_utf8, line: first_line_not_utf8(file) }
  var reader = csv.named_reader(text, ',')
  for name in csv.column_names<Cells>() {
    if not reader.names.has(name) { fail MissingColumn { name } }
  }

  var rows = List<Row>(), seen = Set<List<Text>>()
  while reader.next() {
    cells = reader.decode<Cells>()
    row = parse_row(cells) catch problem { fail BadRow { problem, line: reader.line } }
    if seen.has(row.keys()) { fail BadRow { problem: :duplicate, line: reader.line } }
    seen.add(row.keys())
    rows.push(row)
  }

  Desk.of(rows)
}

fn first_line_not_utf8(file: [u8]) -> Size {
  at = file.split('\n').list().find_where(line => line.utf8() is none)
  1 + (at else panic("the file isn't in UTF-8, so some line isn't"))
}

fn parse_row(cells: Cells) -> Row {
  keys = parse_keys(cells.phrase)
  if cells.points == "off" {
    if not built_in.any(phrase => phrase.keys == keys) { fail Problem.not_built_in }
    return :off(keys)
  }

  topic = parse_topic(cells.topic)
  points = parse_points(cells.points, topic)
  :add(Phrase(keys, topic, points, is_never_denied: desk_phrase_is_never_denied(keys)))
}

fn parse_keys(phrase: Str) -> Keys {
  if phrase.has('\n') or phrase.has('\r') { fail Problem.line_break }

  // With a word on each side, punctuation makes a second clause even if it comes first or last.
  [clause] = clauses.split(lines.split("a {phrase} z")) else fail Problem.punctuation
  words = clause.words[1..clause.words.size - 1]
  keys = Keys.of(words.map(word => word.key)) else fail Problem.no_words

  // "Is not" would make "it is not urgent" score, and "urgent urgent" would make a repeat score.
  if is_negating_word(keys[keys.size - 1]) { fail Problem.ends_with_negation }
  if repeats_itself(keys) { fail Problem.repeats_itself }
  keys
}

fn repeats_itself(keys: [Text]) -> Bool {
  any size in 1..keys.size {
    keys.size % size == 0 and keys[size..] == keys[..keys.size - size]
  }
}

fn parse_topic(cell: Str) -> Topic {
  is_words = cell.split(' ').all(word => word != "" and word.bytes.all(byte => byte.is_letter()))
  if not is_words { fail Problem.bad_topic }
  cell.lower_ascii()
}

fn parse_points(cell: Str, topic: Topic) -> Points {
  problem = if topic == harmless { Problem.harmless_points } else { Problem.bad_points }
  number = cell.parse_digits(10) else fail problem
  points = Points.of(number) else fail problem
  if (points == 0) != (topic == harmless) { fail problem }
  points
}
