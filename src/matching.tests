import ./lines
import ./phrases { BuiltIn, built_in }

// Shows the matches, with brackets around those that lose to a longer one.
fn shown(clause: Str) -> Text {
  words = clauses.split(lines.split(clause))[0].words
  matches = find(words, built_in)
  longest = Longest.of(matches, words.size)
  matches
    .map(found => if longest.has(found) { found.phrase.text() } else { "[{found.phrase.text()}]" })
    .join(", ")
}

test "only whole words match" {
  expect shown("download the terror countdown") == ""
  expect shown("it is DOWN down") == "down, down"
  expect shown("I can’t  log-in") == "can't log in"
  expect shown("I cannot log") == ""
}

test "the longest of overlapping phrases wins" {
  expect shown("the server is down") == "server is down, [down]"
  expect shown("the drop-down is broken") == "drop down, [down], broken"
  expect shown("server is down for maintenance") == "[server is down], [down], down for maintenance"
}

test "every phrase in the table can be matched" {
  phrase = each(BuiltIn.all)
  expect shown(phrase.text).split_text(", ").has(phrase.text)
}
