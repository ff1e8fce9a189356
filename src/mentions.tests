import ./phrases { BuiltIn, built_in }
import ./quotes

fn affirmed(ticket: Str) -> Text {
  clauses.split(lines.split(ticket))
    .flat_map(clause => in_clause(clause, :text, built_in))
    .filter(mention => mention.standing == :affirmed and mention.phrase.points > 0)
    .map(mention => mention.phrase.text())
    .join(", ")
}

test "a negation denies the rest of its clause" {
  ticket = each(
    "not urgent",
    "It isn’t URGENT",
    "it isnt urgent",
    "this is not\nurgent",
    "I don't think that this is at all urgent or critical",
    "no longer down",
    "nothing is broken",
    "neither slow nor broken",
    "non-urgent",
    "not so urgent",
    "not urgent not urgent",
    "not urgent urgent urgent urgent urgent urgent urgent",
  )

  expect affirmed(ticket) == ""
}

test "a scope ends where the sentence turns" {
  expect affirmed("not urgent but the server is down") == "server is down"
  expect affirmed("No, the server is down") == "server is down"
  expect affirmed("I don't know why it crashed") == "crashed"
  expect affirmed("Mail isn't down. The VPN is down.") == "down"
  expect affirmed("urgent not broken") == "urgent"
}

pub const turning_words: Str =
  "and but however although though except because since so why when while until after then"

// The claims take these two lists from the code, so only this test pins them.
test "each negating word opens a scope, and each turning word closes it" {
  plain = "no not never neither nor without none nothing nobody ain't"
  contracted = "isn't aren't wasn't weren't don't doesn't didn't hasn't haven't hadn't shouldn't"
  for negating in "{plain} {contracted} {contracted.replace("'", "")}".words() {
    expect (negating, affirmed("{negating} an outage")) == (negating, "")
    for turn in turning_words.words() {
      expect (turn, affirmed("{negating} today {turn} an outage")) == (turn, "outage")
    }
  }
}

test "a contraction denies what its long form does" (problem: BuiltIn) {
  for verb in "is are was were do does did has have had should".words() {
    in_full = affirmed("it {verb} not be {problem.text}")
    for ending in ["n't", "n’t", "nt", "N'T"] {
      ticket = "it {verb}{ending} be {problem.text}"
      expect (ticket, affirmed(ticket)) == (ticket, in_full)
    }
  }
}

test "contractions such as \"can't\" and \"won't\" deny nothing" (problem: BuiltIn) {
  contracted = "can't couldn't won't wouldn't shan't mustn't mightn't needn't"
  for word in "{contracted} {contracted.replace("'", "")}".words() {
    expect (word, affirmed("it {word} be {problem.text}")) == (word, affirmed(problem.text))
  }
}

test "only a phrase that's negative already stands after a negation" {
  phrase = each(BuiltIn.all)
  is_negative = phrase is :not_working | :cant_log_in | :cannot_log_in | :cant_work | :cannot_work
  expect affirmed("never {phrase.text}") == if is_negative { phrase.text } else { "" }
}

test "some negative words deny nothing" {
  expect affirmed("not working since the outage") == "not working, outage"
  expect affirmed("mail is not working the server is down") == "not working, server is down"
  expect affirmed("not only slow") == "slow"
  expect affirmed("I can't fix the outage") == "outage"
  expect affirmed("without the VPN I can't work") == "can't work"
  expect affirmed("a notable outage") == "outage"
  expect affirmed("non-technical staff are locked out") == "locked out"
}

// The claims and the model take the phrases from the code, so these are listed again here.
test "a harmless phrase's negating word denies no problem, and ends no denial" {
  idiom = each("no idea", "no reply", "not only", "not just", "not sure")
  for spelling in [copy idiom, idiom.upper_ascii(), idiom.replace(" ", "-")] {
    for problem in BuiltIn.all {
      ticket = "{spelling} {problem.text}"
      expect (ticket, affirmed(ticket)) == (ticket, affirmed(problem.text))
      expect (ticket, affirmed("never {ticket}")) == (ticket, affirmed("never {problem.text}"))
    }
  }
}

table Cause | text: Str {
  due_to    | "due to"
  owing_to  | "owing to"
  caused_by | "caused by"
  during    | "during"
}

table Trouble | text: Str {
  no          | "we have no internet"
  nobody      | "nobody can get in"
  contracted  | "the phones don’t ring"
  without     | "we're without mail"
  twice       | "neither Ann nor Bo can print"
}

test "a problem that's given as the cause is affirmed" (trouble: Trouble, problem: BuiltIn) {
  cause = each(Cause.all).text
  spelling = each(copy cause, cause.upper_ascii(), "\n" + cause.replace(" ", "\r\n"))
  expect affirmed("{trouble.text} {spelling} the {problem.text}") == affirmed(problem.text)
}

test "a cause straight after the negating word is denied" (trouble: Trouble, cause: Cause) {
  negating = each("not", "wasn’t", "never\n")
  expect affirmed("{negating} {cause.text} an outage") == ""
  expect affirmed("{trouble.text} {negating} {cause.text} an outage") == ""
}

test "only the whole words that give a cause end a negation" (trouble: Trouble) {
  words =
    each("due", "owing", "to", "caused", "by", "due by", "overdue to", "due today", "enduring")
  expect affirmed("{trouble.text} {words} the outage") == ""
}

// What may come between two words of a phrase.
table Gap  | text: Str        | is_line_end: Bool {
  space    | " "              | false
  wide     | " \t\u{a0}"      | false
  hyphen   | "-"              | false
  emphasis | "* “"            | false
  wrap     | "\n"             | true
  windows  | " \r\n  "        | true
  lone_cr  | "\r"             | true
  quote    | "\n> é outage\n" | true
}

test "the spans are a phrase's words, and what's between them on a line" (
  before: Text,
  gaps: [Gap; 2],
) {
  for phrase in built_in {
    var ticket = "a{before.replace("\n", "").replace("\r", "")}. ", expected = List<Span>()
    for at, word in phrase.keys {
      if at > 0 { ticket.add(gaps[at - 1].text) }
      if at == 0 or gaps[at - 1].is_line_end { expected.push(Span { start: ticket.size, end: 0 }) }
      ticket.add(word)
      expected[expected.size - 1].end = ticket.size
    }

    ticket.add(" today")
    own = quotes.own_lines(lines.split(ticket))
    known = [phrase]
    found = clauses.split(own).flat_map(clause => in_clause(clause, :text, known))
    expect found.last()?.spans(ticket) == expected
  }
}
