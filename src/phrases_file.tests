const header = "phrase,topic,points\n"

fn phrase_of(row: Str) -> Phrase {
  [:add(phrase)] = parse(header + row).rows else panic("the row adds a phrase")
  phrase
}

// What's wrong with a row that comes below a good one.
fn problem_of(row: Str) -> Problem? {
  _ = parse("{header}log-in page,access,2\n{row}\n") catch BadRow(bad) {
    expect bad.line == 3
    return bad.problem
  }

  none
}

test "a phrase is read as a ticket's words are, and a topic in any case" {
  expect phrase_of("Pay-Day,Fire SAFETY,10")
    == Phrase(keys: ["pay", "day"], topic: "fire safety", points: 10, is_never_denied: false)
  expect phrase_of(" *WON’T*\t\u{a0}“start” ,fault,1").text() == "won't start"
  expect phrase_of("ÉCRAN  noir,Harmless,0").text() == "écran noir"
  expect phrase_of("ÉCRAN  noir,Harmless,0").length == 10
}

test "a row adds, replaces or removes just its own phrase" {
  listed = parse("{header}hacked,security,6\nCRITICAL,fault,1\nShut-Down,?!,off\n").phrases
  added = listed.filter(phrase => not built_in.has(phrase))
  expect added.map(phrase => "{phrase.text()} {phrase.topic}")
    == ["hacked security", "critical fault"]
  lost = built_in.filter(phrase => not listed.has(phrase))
  expect lost.map(phrase => phrase.text()) == ["critical", "shut down"]
}

test "a phrase is negative if any of its words is" {
  for word in ["no", "not", "without", "doesnt", "isn’t", "can't", "cannot", "won't"] {
    expect phrase_of("{word} print,fault,1").is_never_denied
    expect phrase_of("it {word} print,fault,1").is_never_denied
  }

  expect phrase_of("it won't,fault,1").is_never_denied
  expect not phrase_of("{each("non", "notable", "wont", "couldn't")} print,fault,1").is_never_denied
}

test "the three columns may be in any order, among others, and have no rows" {
  expect parse("\u{feff}points,note,topic,phrase\r\noff,why,,down\r\n").rows == [:off(["down"])]
  expect parse(header).phrases.size == built_in.size
  expect parse("") fails MissingColumn { name: "phrase" }
  expect parse("phrase,points\n") fails MissingColumn { name: "topic" }
  expect parse("phrase,topic\ndown,outage\n") fails MissingColumn { name: "points" }
}

test "a phrase has to be the words of one clause, on one line" {
  for phrase in ["", " ", "*/'"] { expect problem_of("{phrase},fault,1") == :no_words }
  for phrase in ["a\nb", "a\rb", "a\r\n"] {
    expect problem_of("\"{phrase}\",fault,1") == :line_break
  }

  for phrase in ["a, b", "a!", "(a", "-a", "a-", "a - b", "a--b", "R&D", "?"] {
    expect problem_of("\"{phrase}\",fault,1") == :punctuation
  }

  expect problem_of(",,") == :no_words
  expect problem_of("down.,,off") == :punctuation
}

test "a phrase can't end with a negating word, or only repeat itself" {
  for phrase in ["is not", "No", "it ISN’T"] {
    expect problem_of("{phrase},harmless,0") == :ends_with_negation
  }

  for phrase in ["urgent urgent", "Go-go GO", "a b a b", "a b a a b a"] {
    expect problem_of("{phrase},fault,1") == :repeats_itself
  }

  for phrase in ["a b a", "a a b", "a b a b a", "murmur"] {
    expect problem_of("{phrase},fault,1") is none
  }
}

test "a phrase has one row at most, and only a built-in one can be turned off" {
  expect problem_of("Log In Page,fault,3") == :duplicate
  expect parse("{header}down,,off\nDOWN,{each(",off", "fault,1")}") fails BadRow {
    problem: :duplicate,
    line: 3,
  }

  expect problem_of("hacked,security,off") == :not_built_in
}

test "a topic is plain words, and the points have to suit it" {
  for topic in ["", " a", "a ", "a  b", "lost_data", "a-b", "tier 1", "sécurité", "a\tb"] {
    expect problem_of("hacked,{topic},1") == :bad_topic
  }

  for points in ["", "0", "11", "-1", "+1", "1.5", " 1", "six", "OFF", "99999999999999999999"] {
    expect problem_of("down,fault,{points}") == :bad_points
  }

  for points in ["", "1"] {
    expect problem_of("down,HARMLESS,{points}") == :harmless_points
  }
}

test "a row's line counts blank lines, and those inside a cell" {
  expect parse("phrase,topic,points,note\n\na,b,1,\"c\nd\"\n,b,1,\n") fails BadRow { line: 5, .. }
}

test "any phrase is refused, or has a plain form that reads as it does" (text: Text) {
  phrase = phrase_of("\"{text.replace("\"", "\"\"")}\",fault,1") catch BadRow(_) { return }
  expect phrase_of("{phrase.text()},fault,1") == phrase
  expect phrase.length == phrase.text().char_count()
}
