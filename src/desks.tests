import ./mentions { turning_words }
import ./phrases { BuiltIn }
import ./phrases_file
import ./score { Score }

fn points(rows: Str, ticket: Str) -> Int {
  desk = phrases_file.parse("phrase,topic,points\n{rows}")
  Score.of(ticket, desk.phrases).points()
}

test "the longer phrase wins, in characters, and then the earlier, whoever gave it" {
  expect points("down été,season,1", "server down été") == 6
  expect points("down éééééé,season,1", "server down éééééé") == 6
  expect points("down ééééééé,season,1", "server down ééééééé") == 1
  expect points("mail server,kit,1", "mail server down") == 1
}

test "a topic scores once, whether it's built in or the desk's" {
  expect points("wiped,Lost Data,7", "wiped, data loss") == 7
  expect points("wiped,disks,7\nfull,DISKS,2", "full, wiped, data loss") == 7 + 6
}

test "a cause ends a negation even if a desk's phrase has its words" {
  expect points("payment due,billing,1", "No payment due to the outage") == 6
  expect points("due to snow,weather,4", "No buses due to snow") == 4
  expect points("due to snow,weather,4", "It's not due to snow") == 0
}

test "a row that begins where a negation ends adds its points, and hides none" (problem: BuiltIn) {
  for turn in turning_words.words() {
    for phrase in [copy turn, "{turn} today", "{turn} the big update"] {
      ticket = "We have no files {phrase} we see {problem.text}"
      expect (ticket, points("{phrase},own,3", ticket)) == (ticket, 3 + points("", problem.text))
    }
  }
}

test "repeating a desk's phrase doesn't get it past a negation" {
  phrase = each("hacked", "smoke and fire", "payment due", "due date", "too hot")
  repeated = " {phrase}".repeat(each(1, 2, 5))
  expect points("{phrase},own,5", "not{repeated}") == 0
  expect points("{phrase},own,5", repeated) == 5
}

test "repeating a desk's phrase that ends a negation adds nothing" {
  phrase = each("so hot", "since noon", "and so on", "then")
  repeated = " {phrase}".repeat(each(1, 2, 5))
  expect points("{phrase},own,5", "not{repeated}") == 5
}

// This test and the next two pin the limits that README.md gives.
test "a word ends no negation later in a phrase, or if a longer one overlaps its phrase" {
  expect points("backup and restore,storage,3", "No backup and restore outage") == 0
  expect points("so urgent,tone,5", "It's not so urgent") == 0
  expect points("since the,tone,1\nthe big update,fault,3", "No mail since the big update") == 0
}

test "a word in Hindi, Bengali or Tamil is cut in the middle" {
  word = each("खराब", "সমস্যা", "வேலை")
  expect points("{word},fault,3", word) fails phrases_file.BadRow { problem: :punctuation, .. }
  expect points("बंद,outage,6", "बंदी") == 6
}

test "Greek's final sigma doesn't match a capital one" {
  expect points("φως,fault,3", "Φως") == 3 and points("φως,fault,3", "ΦΩΣ") == 0
}

// See rule 1 in NOTES.md.
test "a repeat is a new statement if its first word ends a negation" {
  expect points("since noon,time,1", "Since noon, no outage") == 1
  expect points("since noon,time,1", "Since noon, no since noon outage") == 1 + 6
}

test "a repeat is a new statement if it makes a longer phrase, or gives a second cause" {
  expect points("very,tone,1\nvery very slow,fault,5", "very slow") == 2
  expect points("very,tone,1\nvery very slow,fault,5", "very very slow") == 5
  expect points("late due to snow,weather,4", "not late due to snow") == 0
  expect points("late due to snow,weather,4", "not late due to snow late due to snow") == 4
}
