import ./mentions { turning_words }
import ./phrases { BuiltIn }
import ./phrases_file
import ./score { score_of }

pub fn points_with(rows: Str, ticket: Str) -> Int {
  desk = phrases_file.parse("phrase,topic,points\n{rows}")
  score_of(ticket, desk.phrases).points()
}

test "the longer phrase wins, in characters, and then the earlier, whoever gave it" {
  expect points_with("down été,season,1", "server down été") == 6
  expect points_with("down éééééé,season,1", "server down éééééé") == 6
  expect points_with("down ééééééé,season,1", "server down ééééééé") == 1
  expect points_with("mail server,kit,1", "mail server down") == 1
}

test "a topic scores once, whether it's built in or the desk's" {
  expect points_with("wiped,Lost Data,7", "wiped, data loss") == 7
  expect points_with("wiped,disks,7\nfull,DISKS,2", "full, wiped, data loss") == 7 + 6
}

test "a cause ends a negation even if a desk's phrase has its words" {
  expect points_with("payment due,billing,1", "No payment due to the outage") == 6
  expect points_with("due to snow,weather,4", "No buses due to snow") == 4
  expect points_with("due to snow,weather,4", "It's not due to snow") == 0
}

test "a row that begins where a negation ends adds its points, and hides none" (problem: BuiltIn) {
  for turn in turning_words.words() {
    for phrase in [copy turn, "{turn} today", "{turn} the big update"] {
      ticket = "We have no files {phrase} we see {problem.text}"
      expect (ticket, points_with("{phrase},own,3", ticket))
        == (ticket, 3 + points_with("", problem.text))
    }
  }
}

test "repeating a desk's phrase doesn't get it past a negation" {
  phrase = each("hacked", "smoke and fire", "payment due", "due date", "too hot")
  repeated = " {phrase}".repeat(each(1, 2, 5))
  expect points_with("{phrase},own,5", "not{repeated}") == 0
  expect points_with("{phrase},own,5", repeated) == 5
}

test "repeating a desk's phrase that ends a negation adds nothing" {
  phrase = each("so hot", "since noon", "and so on", "then")
  repeated = " {phrase}".repeat(each(1, 2, 5))
  expect points_with("{phrase},own,5", "not{repeated}") == 5
}

test "the built-in \"no reply\" can be denied, but a desk's can't" {
  desk = phrases_file.parse("phrase,topic,points\nno reply,harmless,0")
  expect score_of("never no reply").mentions.map(mention => mention.standing) == [:negated]
  expect score_of("never no reply", desk.phrases).mentions.map(mention => mention.standing)
    == [:affirmed]
}
