// Takes a ticket from its old priority to its new one, a correction at a time.
import ./desks { Desk }
import ./mentions { Standing }
import ./old_scorer { Count, OldScorer, expected_priority }
import ./phrases { Phrase, built_in }
import ./priority { Priority }
import ./readings { Reading, all_clauses, own_clauses }
import ./score { Score, points_of }
import ./tickets { Ticket }

// In the order in which they're applied. Each keeps all of those before it.
pub table Correction | label: Str {
  quotes             | "quoted mail"
  boundaries         | "word boundaries"
  longest            | "longest phrase"
  negation           | "negation"
  repeats            | "repeats"
  desk_phrases       | "desk phrases"
  subject            | "subject"
}

spec fn applies(correction: Correction, ticket: Ticket, desk: Desk?) -> Bool {
  match correction {
    :quotes | :boundaries | :longest | :negation | :repeats => true
    :desk_phrases => desk is not none
    :subject => ticket.subject is not none
  }
}

// The list that decides the new priority.
pub fn phrases_of(desk: Desk?) -> [Phrase] {
  if desk is some(own) { own.phrases } else { built_in }
}

pub data Rating { points: Count, priority: Priority }
pub data Step { correction: Correction, before: Rating, after: Rating }

pub fn Step.is_change(self) -> Bool { @before.priority != @after.priority }

// The steps that a ticket has taken so far, and the rating that they've led to.
data Progress { ticket: read Ticket, steps: List<Step> = [], now: Rating }

fn Progress.step(edit self, correction: Correction, points: Count) {
  after = rate(@ticket, points)
  @steps.push(Step { correction, before: @now, after })
  @now = after
}

pub data Triage {
  ticket: read Ticket,
  reading: Reading,
  score: Score,  // This decides the new priority.
  was: Rating,
  steps: List<Step>,
  built_in_priority: Priority,  // This is before any step for a desk or a subject.
  now: Rating,
}

pub fn Triage.of(ticket: Ticket, desk: Desk? = none) -> Triage {
  // A priority that was set by hand is preserved, whatever the text or the Python says.
  claim if ticket.manual_priority is some(manual) {
    result.was.priority == manual
      and result.now.priority == manual
      and every step in result.steps { not step.is_change() }
  }

  // A priority never changes without a correction to name.
  claim if result.was.priority != result.now.priority {
    any step in result.steps { step.is_change() }
  }

  // The steps lead from the old rating to the new, one for each correction, with no gap.
  claim result.steps.map(step => step.correction)
    == Correction.all.filter(correction => applies(correction, ticket, desk))
  claim result.steps.last()?.after == result.now
  claim every at, step in result.steps {
    step.before == if at == 0 { result.was } else { result.steps[at - 1].after }
  }

  // The new priority is rated on the awarded points, and no others.
  claim result.reading.text == ticket.text and result.reading.subject == ticket.subject
  claim result.score == Score.of(result.reading, phrases_of(desk))
  claim result.now.points == result.score.points()
  claim result.now.priority == new_priority(ticket, ticket.text, desk)

  // After five steps, it's the one that the ticket would have without a file or a subject.
  claim result.built_in_priority == text_priority(ticket, none)
  claim every step in result.steps {
    if step.correction == :repeats { step.after.priority == result.built_in_priority }
  }

  // A subject has the last step. Up to there, or with no subject, the text alone decides.
  claim if ticket.subject is none {
    result.now.priority == text_priority(ticket, desk)
      and every step in result.steps { step.correction != :subject }
  } else {
    result.steps.last() is some(step)
      and step.correction == :subject
      and step.before.priority == text_priority(ticket, desk)
  }

  var reading = Reading.of(ticket.text), score = Score.of(reading, built_in)
  was = rate(ticket, OldScorer.score_text(ticket.text))
  var progress = Progress { ticket, now: was }
  progress.step(:quotes, OldScorer.score_text(reading.text_without_quotes()))
  progress.step(:boundaries, points_for(score, [:affirmed, :negated, :overlapped]))
  progress.step(:longest, points_for(score, [:affirmed, :negated]))
  progress.step(:negation, points_for(score, [:affirmed]))
  progress.step(:repeats, score.points())
  built_in_priority = progress.now.priority

  if desk is some(own) {
    score = Score.of(reading, own.phrases)
    progress.step(:desk_phrases, score.points())
  }

  if ticket.subject is some(subject) {
    reading = reading.with_subject(subject)
    score = Score.of(reading, phrases_of(desk))
    progress.step(:subject, score.points())
  }

  Progress { steps, now, .. } = take progress
  Triage { ticket, reading, score, was, steps, built_in_priority, now }
}

// The new priority that the ticket would have with this text.
pub spec fn new_priority(ticket: Ticket, text: Str, desk: Desk?) -> Priority {
  points = points_of(all_clauses(text, ticket.subject), phrases_of(desk))
  ticket.manual_priority else expected_priority(points, ticket.people_affected)
}

// The priority that the ticket's text alone gives it.
pub spec fn text_priority(ticket: Ticket, desk: Desk?) -> Priority {
  points = points_of(own_clauses(ticket.text), phrases_of(desk))
  ticket.manual_priority else expected_priority(points, ticket.people_affected)
}

// Every priority comes from here.
pub fn rate(ticket: Ticket, points: Count) -> Rating {
  claim result.points == points
  claim if ticket.manual_priority is some(manual) { result.priority == manual }
  claim if ticket.manual_priority is none {
    result.priority == expected_priority(points, ticket.people_affected)
  }

  priority = ticket.manual_priority else OldScorer.combine(points, ticket.people_affected)
  Rating { points, priority }
}

// The points of every mention that has one of these standings, however often its topic comes.
fn points_for(score: Score, counted: [Standing]) -> Count {
  score.mentions.sum(mention => if counted.has(mention.standing) {
    mention.phrase.points
  } else {
    0
  })
}
