// These tests call the real Python.

test "the old scorer has the faults that the new one corrects" {
  expect OldScorer.score_text("The VPN is DOWN") == 3
  expect OldScorer.score_text("a download") == 3
  expect OldScorer.score_text("not urgent") == 3
  expect OldScorer.score_text("> urgent") == 3
  expect OldScorer.score_text("urgent urgent") == 6
  expect OldScorer.score_text("server down") == 9
  expect OldScorer.score_text("") == 0
}

test "the combining table, at both edges of every cell" {
  rows: List<(List<Count>, Text)> = [
    ([0, 2], "low low normal normal"),
    ([3, 5], "normal normal high high"),
    ([6, 9], "high high high critical"),
    ([10, Int.max_value()], "high critical critical critical"),
  ]

  (scores, expected) = rows[each(0..4)]
  score = scores[each(0, 1)]
  columns: [Count; 4] = each([0, 2, 10, 50], [1, 9, 49, Int.max_value()])
  expect columns.map(people => OldScorer.combine(score, people).name).join(" ") == expected
}

// Otherwise some ticket would stop the program.
test "the Python agrees with the table that it's checked against" {
  for score in 0..=100 {
    for people in 0..=100 {
      expect OldScorer.combine(score, people) == expected_priority(score, people)
    }
  }
}

test "fewer points never give a higher priority" (a: Count, b: Count, people: Count) {
  expect Int(OldScorer.combine(min(a, b), people)) <= Int(OldScorer.combine(max(a, b), people))
}
