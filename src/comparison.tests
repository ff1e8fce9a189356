import ./phrases_file

fn judged(id: Id, text: Str, staff: Priority) -> Ticket {
  Ticket { id, text, people_affected: 1, staff_priority: staff }
}

test "a correction helps one ticket and harms another" {
  comparison =
    Comparison.of([judged("a", "not urgent", :low), judged("b", "no end to the outage", :high)])

  expect comparison.corrections[:negation] == Impact { helped: 1, harmed: ["b"], net: -1 }
  expect comparison.corrections[:quotes] == Impact {}
  expect comparison.old_scorer == Agreement { same: 1, too_high: 1, levels_off: 1 }
  expect comparison.new_scorer == Agreement { same: 1, too_low: 1, levels_off: 2 }
  expect comparison.misses == [Miss { id: "b", given: :low, staff: :high }]
}

test "a change that jumps over the staff's priority neither helps nor harms" {
  expect Comparison.of([judged("a", "no outage", :normal)]).corrections[:negation] == Impact {}
}

test "a phrase is judged by what happens without it, once for each ticket" {
  comparison = Comparison.of([
    judged("a", "urgent urgent", :low),
    judged("b", "scroll down", :low),
    judged("c", "outage", :high),
  ])

  expect comparison.phrases[["urgent"]] == Impact { harmed: ["a"], net: -1 }
  expect comparison.phrases[["scroll", "down"]] == Impact { helped: 1, net: 1 }
  expect comparison.phrases[["down"]] == Impact {}
  expect comparison.phrases[["outage"]] == Impact { helped: 1, net: 2 }
}

test "without its row, a built-in phrase comes back in a subject too" {
  desk = phrases_file.parse("phrase,topic,points\ndeleted,,off")
  ticket = Ticket { ..judged("a", "Hello", :low), subject: "Deleted a draft" }
  expect Comparison.of([ticket], desk).desk_rows[["deleted"]] == Impact { helped: 1, net: 1 }
}

test "tickets that were set by hand or not judged are only counted" {
  ticket = judged("a", "outage", :low)
  all = [Ticket { ..ticket, manual_priority: :high }, Ticket { ..ticket, staff_priority: none }]
  expect Comparison.of(all) == Comparison { set_by_hand: 1, unjudged: 1 }
}

table Sentence | text: Str {
  quoted       | "> outage"
  partial      | "Download"
  nested       | "Server down"
  denied       | "Not urgent"
  plain        | "Urgent"
}

test "the corrections account for the whole difference between the scorers" (
  cases: List<(Sentence?, List<Sentence>, u8, Priority)>,
) {
  comparison = Comparison.of(cases.map(((in_subject, sentences, people, staff)) => {
    text = sentences.map(sentence => sentence.text).join("\n")
    subject = in_subject.map(sentence => copy sentence.text)
    Ticket { ..judged("a", text, staff), subject, people_affected: Int(people) }
  }))

  expect comparison.corrections.values().sum(impact => impact.net)
    == comparison.old_scorer.levels_off - comparison.new_scorer.levels_off
}
