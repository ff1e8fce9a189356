// Takes a ticket from its old priority to its new one, a correction at a time.
import ./desks { Desk }
import ./lines
import ./old_scorer { Count, OldScorer, expected_priority }
import ./phrases { Phrase, built_in }
import ./priority { Priority }
import ./quotes
import ./score { Score }
import ./tickets { Ticket }

// In the order in which they're applied. Each keeps all of those before it.
pub table Correction | label: Str {
  quotes             | "quoted mail"
  boundaries         | "word boundaries"
  longest            | "longest phrase"
  negation           | "negation"
  repeats            | "repeats"
  desk_phrases       | "desk phrases"
  subject            | "subject"
}

fn corrections(ticket: Ticket, desk: Desk?) -> List<Correction> {
  var applied = copy Correction.all[..Int(Correction.desk_phrases)]
  if desk is not none { applied.push(:desk_phrases) }
  if ticket.subject is not none { applied.push(:subject) }
  applied
}

// The list that decides the new priority.
pub spec fn phrases_of(desk: Desk?) -> [Phrase] {
  if desk is some(own) { own.phrases } else { built_in }
}

pub data Rating { points: Count, priority: Priority }
pub data Step { correction: Correction, before: Rating, after: Rating }

pub fn Step.is_change(self) -> Bool { @before.priority != @after.priority }

pub data Triage {
  ticket: read Ticket,
  built_in_score: Score,
  desk_score: Score?,
  subject_score: Score?,  // This is of the subject and the text. The other two see only the text.
  was: Rating,
  steps: List<Step>,
  now: Rating,
}

// The score that decides the new priority.
pub fn Triage.score(self) -> read Score { @subject_score else @desk_score else @built_in_score }

pub fn Triage.built_in_priority(self) -> Priority { @steps[Int(Correction.repeats)].after.priority }

pub fn Triage.of(ticket: Ticket, desk: Desk? = none) -> Triage {
  // A priority that was set by hand is preserved, whatever the text or the Python says.
  claim if ticket.manual_priority is some(manual) {
    result.was.priority == manual
      and result.now.priority == manual
      and every step in result.steps { not step.is_change() }
  }

  // A priority never changes without a correction to name.
  claim if result.was.priority != result.now.priority {
    any step in result.steps { step.is_change() }
  }

  // The steps lead from the old rating to the new, one for each correction, with no gap.
  claim result.steps.size == corrections(ticket, desk).size
    and result.steps.last()?.after == result.now
  claim every at, step in result.steps {
    (step.correction == Correction.all[at]
        or (step.correction == :subject and at == result.steps.size - 1))
      and step.before == if at == 0 { result.was } else { result.steps[at - 1].after }
  }

  // The new priority is rated on the awarded points, and no others.
  claim result.score() == Score.of(ticket.text, phrases_of(desk), ticket.subject)
  claim result.now.points == result.score().points()
  claim result.now.priority == new_priority(ticket, ticket.text, desk)

  // After five steps, it's the one that the ticket would have without a file or a subject.
  claim result.built_in_priority() == text_priority(ticket, none)

  // A subject has the last step. Up to there, or with no subject, the text alone decides.
  claim if ticket.subject is none {
    result.now.priority == text_priority(ticket, desk)
      and every step in result.steps { step.correction != :subject }
  } else {
    result.steps.last() is some(step)
      and step.correction == :subject
      and step.before.priority == text_priority(ticket, desk)
  }

  built_in_score = Score.of(ticket.text)
  desk_score = if desk is some(own) { some(Score.of(ticket.text, own.phrases)) } else { none }
  known = if desk is some(own) { own.phrases[..] } else { built_in[..] }
  subject_score = if ticket.subject is none {
    none
  } else {
    some(Score.of(ticket.text, known, ticket.subject))
  }

  was = rate(ticket, OldScorer.score_text(ticket.text))

  var steps = List<Step>(), now = was
  for correction in corrections(ticket, desk) {
    points = points_after(correction, ticket.text, built_in_score, desk_score, subject_score)
    after = rate(ticket, points)
    steps.push(Step { correction, before: now, after })
    now = after
  }

  Triage { ticket, built_in_score, desk_score, subject_score, was, steps, now }
}

// The new priority that the ticket would have with this text.
pub spec fn new_priority(ticket: Ticket, text: Str, desk: Desk?) -> Priority {
  points = score.points_of(score.all_clauses(text, ticket.subject), phrases_of(desk))
  ticket.manual_priority else expected_priority(points, ticket.people_affected)
}

// The priority that the ticket's text alone gives it.
pub spec fn text_priority(ticket: Ticket, desk: Desk?) -> Priority {
  points = score.points_of(score.own_clauses(ticket.text), phrases_of(desk))
  ticket.manual_priority else expected_priority(points, ticket.people_affected)
}

// Every priority comes from here.
pub fn rate(ticket: Ticket, points: Count) -> Rating {
  claim result.points == points
  claim if ticket.manual_priority is some(manual) { result.priority == manual }
  claim if ticket.manual_priority is none {
    result.priority == expected_priority(points, ticket.people_affected)
  }

  priority = ticket.manual_priority else OldScorer.combine(points, ticket.people_affected)
  Rating { points, priority }
}

fn points_after(
  correction: Correction,
  text: Str,
  score: Score,
  desk_score: Score?,
  subject_score: Score?,
) -> Count {
  found = score.mentions
  match correction {
    :quotes => OldScorer.score_text(without_quotes(text))
    :boundaries => found.sum(mention => mention.phrase.points)
    :longest =>
      found.sum(mention => if mention.standing == :overlapped { 0 } else { mention.phrase.points })
    :negation =>
      found.sum(mention => if mention.standing == :affirmed { mention.phrase.points } else { 0 })
    :repeats => score.points()
    :desk_phrases => desk_score?.points() else panic("only a desk has this step")
    :subject => subject_score?.points() else panic("only a subject has this step")
  }
}

fn without_quotes(text: Str) -> Text {
  quotes.own_lines(lines.split(text)).map(line => line.text).join("\n")
}
