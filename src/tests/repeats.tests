// Saying a phrase again adds nothing.
import server/scenarios
import ../main { triaged, with_tool }
import ../phrases { BuiltIn }
import ../score { Score, points, score_of }
import ./drawn { Piece, text_of }

test "a repeat raises the priority only by making a new phrase" with scenarios {
  with_tool(() => {
    expect triaged("down server") == "normal normal unchanged"
    expect triaged("down down server") == "high normal repeats (high to normal)"
    expect triaged("down server down") == "high high unchanged"
  })
}

test "saying a phrase again on the spot adds nothing" (pieces: List<Piece>, times: u8) {
  ticket = text_of(pieces)
  for mention in score_of(ticket).mentions.filter(mention => mention.standing != :overlapped) {
    end = mention.words[mention.words.size - 1].end
    again = " {mention.phrase.text()}".repeat(Int(times))
    expect points("{ticket[..end]}{again}{ticket[end..]}") <= points(ticket)
  }
}

test "saying an affirmed phrase again in a sentence of its own adds nothing" (pieces: List<Piece>) {
  ticket = text_of(pieces)
  for mention in score_of(ticket).mentions.filter(mention => mention.standing == :affirmed) {
    expect points("{ticket}\n\n{mention.phrase.text()}!") == points(ticket)
    expect points("{mention.phrase.text()}!\n{ticket}") == points(ticket)
  }
}

// Tries each phrase that a line affirms at each of its spaces and ends.
fn expect_repeats_to_add_nothing(words: [Str]) {
  ticket = words.join(" ")
  once = score_of(ticket)
  affirmed = once.mentions.filter(mention => mention.standing == :affirmed)
  for phrase in Set.of(affirmed.map(mention => mention.phrase.text())) {
    for gap in 0..=words.size {
      start = words[..gap].sum(word => word.size + 1)
      repeated = (words[..gap] + [phrase[..]] + words[gap..]).join(" ")
      again = score_of(repeated)

      // limits.tests shows what these do.
      joins_neighbor = crosses(again, start) or crosses(again, start + phrase.size)
      splits_phrase = crosses(once, start)
      splits_denied_cause =
        words.get(gap - 1) is some("not" | "isn’t") and words.get(gap) is some("due" | "during")
      if joins_neighbor or splits_phrase or splits_denied_cause { continue }

      // Between "due" and "to", it lets a negation run on, which can only lower the points.
      splits_cause = words.get(gap - 1) is some("due") and words.get(gap) is some("to")
      if splits_cause and again.points() < once.points() { continue }

      expect (repeated, again.points()) == (repeated, once.points())
    }
  }
}

// Some phrase has words on both sides of the offset.
fn crosses(score: Score, offset: Int) -> Bool {
  score.mentions.any(mention => {
    mention.words.any(word => word.start < offset) and mention.words.any(word => word.end > offset)
  })
}

test "saying an affirmed phrase again between any two words adds nothing" (pieces: List<Piece>) {
  text = text_of(pieces.first_items(12)).replace(">", "")
  expect_repeats_to_add_nothing(text.words().list())
}

test "repeating a problem after its cause adds nothing" (problem: BuiltIn, times: u8) {
  cause = each("due to", "owing to", "caused by", "during")
  again = " {problem.text}".repeat(Int(times))
  for start in ["not {cause}", "nobody can print {cause}"] {
    statement = "{start} {problem.text}"
    expect points("{statement}{again}") == points(statement)
    expect points("{statement} {statement}") == points(statement)
  }
}

test "pasting a whole ticket twice adds nothing" (pieces: List<Piece>) {
  ticket = text_of(pieces)
  expect points("{ticket}\n\n{ticket}") == points(ticket)
}
