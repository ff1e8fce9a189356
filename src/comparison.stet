// Measures each scorer, correction, phrase and row of a desk's file against staff judgments.
import ./desks { Desk }
import ./phrases { Keys, Phrase }
import ./priority { Priority }
import ./score { Score }
import ./tickets { Id, Ticket }
import ./triage { Correction, Triage }

pub data Agreement { same: Int = 0, too_high: Int = 0, too_low: Int = 0, levels_off: Int = 0 }

fn Agreement.add(edit self, given: Priority, staff: Priority) {
  if given == staff {
    @same += 1
  } else if Int(given) > Int(staff) {
    @too_high += 1
  } else {
    @too_low += 1
  }

  @levels_off += distance(given, staff)
}

fn distance(a: Priority, b: Priority) -> Int { (Int(a) - Int(b)).abs() }

// What a correction, a phrase or a row did. It helped a ticket if it brought its priority closer to
// the staff's, and `net` is how many levels closer it brought them all.
pub data Impact { helped: Int = 0, harmed: List<Id> = [], net: Int = 0 }

fn Impact.add(edit self, id: Id, without: Priority, with_it: Priority, staff: Priority) {
  gain = distance(without, staff) - distance(with_it, staff)
  if gain > 0 { @helped += 1 }
  if gain < 0 { @harmed.push(id) }
  @net += gain
}

pub data Miss { id: Id, given: Priority, staff: Priority }

pub data Comparison {
  compared: Int = 0,
  set_by_hand: Int = 0,
  unjudged: Int = 0,
  old_scorer: Agreement = Agreement {},
  built_in_scorer: Agreement? = none,  // This is measured only beside a desk's list.
  new_scorer: Agreement = Agreement {},
  corrections: Map<Correction, Impact> = Map(),
  phrases: Map<Keys, Impact> = Map(),
  desk_rows: Map<Keys, Impact> = Map(),
  misses: List<Miss> = [],
}

pub fn Comparison.of(all: [Ticket], desk: Desk? = none) -> Comparison {
  var comparison = Comparison {}
  if desk is some(own) {
    comparison.built_in_scorer = Agreement {}
    comparison.desk_rows = Map.of(own.rows, row => (row.keys(), Impact {}))
  }

  for ticket in all {
    // Neither scorer decides a priority that was set by hand, so it says nothing about them.
    if ticket.manual_priority is not none {
      comparison.set_by_hand += 1
    } else if ticket.staff_priority is some(staff) {
      comparison.add(ticket, staff, desk)
    } else {
      comparison.unjudged += 1
    }
  }

  comparison
}

fn Comparison.add(edit self, ticket: Ticket, staff: Priority, desk: Desk?) {
  triaged = Triage.of(ticket, desk)
  given = triaged.now.priority
  @compared += 1
  @old_scorer.add(triaged.was.priority, staff)
  if edit @built_in_scorer is some(agreement) { agreement.add(triaged.built_in_priority, staff) }
  @new_scorer.add(given, staff)
  if given != staff { @misses.push(Miss { id: ticket.id, given, staff }) }

  for step in triaged.steps {
    edit impact = @corrections.get_or_insert(step.correction, Impact {})
    impact.add(ticket.id, step.before.priority, step.after.priority, staff)
  }

  said = triaged.score.phrases_said()
  for phrase in said {
    others = said.filter(other => other != phrase)
    edit impact = @phrases.get_or_insert(phrase.keys, Impact {})
    impact.add(ticket.id, priority_with(others, triaged), given, staff)
  }

  if desk is some(own) { @add_desk_rows(triaged, staff, own) }
}

// A row matters only to a ticket that says its words. Without it, any built-in phrase that has
// those words comes back.
fn Comparison.add_desk_rows(edit self, triaged: Triage, staff: Priority, desk: Desk) {
  said = triaged.score.phrases_said()
  displaced = Score.of(triaged.reading, desk.displaced).phrases_said()
  for keys in Set.of((said + displaced).map(phrase => phrase.keys)) {
    edit impact = @desk_rows.get(keys) else continue
    known =
      said.filter(phrase => phrase.keys != keys) + displaced.filter(phrase => phrase.keys == keys)
    impact.add(triaged.ticket.id, priority_with(known, triaged), triaged.now.priority, staff)
  }
}

// The ticket is scored again, since leaving out "scroll down" lets "down" score. A phrase that it
// doesn't say makes no difference, so `known` needn't have those.
fn priority_with(known: [Phrase], triaged: Triage) -> Priority {
  triage.rate(triaged.ticket, Score.of(triaged.reading, known).points()).priority
}
