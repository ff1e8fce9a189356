// Takes a ticket from its old priority to its new one, a correction at a time.
import ./lines
import ./old_scorer { Count, OldScorer, expected_priority }
import ./phrases { built_in }
import ./priority { Priority }
import ./quotes
import ./score { Score }
import ./tickets { Ticket }

// In the order in which they're applied. Each keeps all of those before it.
pub table Correction | label: Str {
  quotes             | "quoted mail"
  boundaries         | "word boundaries"
  longest            | "longest phrase"
  negation           | "negation"
  repeats            | "repeats"
}

pub data Rating { points: Count, priority: Priority }
pub data Step { correction: Correction, before: Rating, after: Rating }

pub fn Step.is_change(self) -> Bool { @before.priority != @after.priority }

pub data Triage { ticket: read Ticket, score: Score, was: Rating, steps: List<Step>, now: Rating }

pub fn Triage.of(ticket: Ticket) -> Triage {
  // A priority that was set by hand is preserved, whatever the text or the Python says.
  claim if ticket.manual_priority is some(manual) {
    result.was.priority == manual
      and result.now.priority == manual
      and every step in result.steps { not step.is_change() }
  }

  // A priority never changes without a correction to name.
  claim if result.was.priority != result.now.priority {
    any step in result.steps { step.is_change() }
  }

  // The steps lead from the old rating to the new, one for each correction, with no gap.
  claim result.steps.size == Correction.all.size and result.steps.last()?.after == result.now
  claim every at, step in result.steps {
    step.correction == Correction.all[at]
      and step.before == if at == 0 { result.was } else { result.steps[at - 1].after }
  }

  // The new priority is rated on the awarded points, and no others.
  claim result.score == Score.of(ticket.text) and result.now.points == result.score.points()
  claim result.now.priority == new_priority(ticket, ticket.text)

  score = Score.of(ticket.text)
  was = rate(ticket, OldScorer.score_text(ticket.text))

  var steps = List<Step>(), now = was
  for correction in Correction.all {
    after = rate(ticket, points_after(correction, ticket.text, score))
    steps.push(Step { correction, before: now, after })
    now = after
  }

  Triage { ticket, score, was, steps, now }
}

// The new priority that the ticket would have with this text.
pub spec fn new_priority(ticket: Ticket, text: Str) -> Priority {
  points = score.points_of(score.own_clauses(text), built_in)
  ticket.manual_priority else expected_priority(points, ticket.people_affected)
}

// Every priority comes from here.
pub fn rate(ticket: Ticket, points: Count) -> Rating {
  claim result.points == points
  claim if ticket.manual_priority is some(manual) { result.priority == manual }
  claim if ticket.manual_priority is none {
    result.priority == expected_priority(points, ticket.people_affected)
  }

  priority = ticket.manual_priority else OldScorer.combine(points, ticket.people_affected)
  Rating { points, priority }
}

fn points_after(correction: Correction, text: Str, score: Score) -> Count {
  found = score.mentions
  match correction {
    :quotes => OldScorer.score_text(without_quotes(text))
    :boundaries => found.sum(mention => mention.phrase.points)
    :longest =>
      found.sum(mention => if mention.standing == :overlapped { 0 } else { mention.phrase.points })
    :negation =>
      found.sum(mention => if mention.standing == :affirmed { mention.phrase.points } else { 0 })
    :repeats => score.points()
  }
}

fn without_quotes(text: Str) -> Text {
  quotes.own_lines(lines.split(text)).map(line => line.text).join("\n")
}
