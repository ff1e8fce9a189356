import ./old_scorer { OldScorer }

test "every old keyword keeps its points" {
  for keyword, points in OldScorer.keywords() {
    expect BuiltIn.all.filter(phrase => phrase.text == keyword).map(phrase => phrase.points)
      == [points]
  }
}

test "a phrase that's new is harmless, or has the points that the old scorer gave it" {
  phrase = each(BuiltIn.all)
  expect (phrase.topic == harmless) == (phrase.points == 0)
  if phrase.topic != harmless and not OldScorer.keywords().has(phrase.text) {
    expect phrase.points == OldScorer.score_text(phrase.text)
  }
}
