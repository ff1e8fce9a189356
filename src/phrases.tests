import ./old_scorer { OldScorer }
import ./score { score_of }

test "every old keyword keeps its points" {
  for keyword, points in OldScorer.keywords() {
    expect BuiltIn.all.filter(phrase => phrase.text == keyword).map(phrase => phrase.points)
      == [points]
  }
}

test "a phrase that's new is harmless, or has the points that the old scorer gave it" {
  phrase = each(BuiltIn.all)
  expect (phrase.topic == harmless) == (phrase.points == 0)
  if phrase.topic != harmless and not OldScorer.keywords().has(phrase.text) {
    expect phrase.points == OldScorer.score_text(phrase.text)
  }
}

// The endings that leave a keyword's sense as it is, and so score.
table endings_of(keyword: Str) -> Str {
  "outage" or "deadline" => "s"
  "urgent" or "critical" => "ly"
  "virus" or "data loss" => "es"
  "crash" or "breach"    => "es ed ing"
  "error"                => "s ed ing"
  "slow"                 => "er ly ness"
  else                   => ""
}

fn awarded(ticket: Str) -> List<(Topic, Points)> {
  score_of(ticket).awards.map(award => (award.phrase.topic, award.phrase.points))
}

test "a keyword has its topic and points with each of its endings, and none with any other" {
  ending = each("s", "es", "ed", "ing", "er", "est", "ly", "ness")
  for keyword, _ in OldScorer.keywords() {
    expected = if endings_of(keyword).words().has(ending) { awarded(keyword) } else { [] }
    expect (keyword + ending, awarded(keyword + ending)) == (keyword + ending, expected)
  }
}
