import sim
import tasks

fn ticket_of(text: Str, people_affected: Count = 1) -> Ticket {
  Ticket { id: "a", text, people_affected }
}

fn changes(text: Str, people_affected: Count = 1) -> Text {
  Triage.of(ticket_of(text, people_affected)).steps
    .filter(step => step.is_change())
    .map(step => "{step.before.priority} to {step.after.priority} by {step.correction}")
    .join(", ")
}

test "each correction is named for the change that it makes" {
  expect changes("Thanks\n> urgent") == "normal to low by quotes"
  expect changes("a download") == "normal to low by boundaries"
  expect changes("scroll down") == "normal to low by longest"
  expect changes("not urgent") == "normal to low by negation"
  expect changes("urgent urgent") == "high to normal by repeats"
}

test "word boundaries can also find a phrase that the old scorer missed" {
  expect changes("I can’t log\nin") == "low to normal by boundaries"
}

test "several corrections can each change one ticket" {
  expect changes("The download is not urgent")
    == "high to normal by boundaries, normal to low by negation"
}

test "a correction that only changes the points isn't named" {
  expect changes("server down") == ""
  expect changes("server down", 50) == ""
}

test "each step has the points that are left after it" {
  ticket = ticket_of("Server down, down! Download not urgent.\n> outage")
  triage = Triage.of(ticket)
  expect triage.was.points == 24
  expect triage.steps.map(step => step.after.points) == [18, 15, 12, 9, 6]
}

test "only the last step sees a subject" {
  ticket = ticket_of("Server down, down! Download not urgent.\n> outage")
  alone = Triage.of(ticket)
  with_subject = Triage.of(Ticket { ..ticket, subject: "Virus" })
  after = Rating { points: 10, priority: :high }
  expect with_subject.was == alone.was
  expect with_subject.steps
    == alone.steps + [Step { correction: :subject, before: alone.now, after }]
}

test "the new priority comes from Python's table" {
  ticket = ticket_of("hello", 7)
  expect rate(ticket, 3).priority == :normal
  expect OldScorer.combine.calls.size == 1 and OldScorer.combine.calls[0].args.score == 3
  expect OldScorer.combine.calls[0].args.people_affected == 7
  expect Triage.of(ticket_of("server down", 50)).now == Rating { points: 6, priority: :critical }
}

test "an answer that the table has never given is refused" {
  ticket = ticket_of("hello", 7)
  sim.allow_panics(1)
  OldScorer.combine.answer_next(:critical)
  expect tasks.isolated(() => rate(ticket, 2)) fails tasks.StopReport { .. }
}

test "a priority set by hand is preserved" {
  manual = each(Priority.all)
  ticket = Ticket {
    ..ticket_of(each("", "not urgent", "ransomware outage"), 99),
    subject: each(none, "Outage"),
    manual_priority: manual,
  }

  expect Triage.of(ticket).now.priority == manual
}
