// The rules on repeats and quotes, stated of a ticket's text and its new priority. `Triage.of` is
// proved to give `new_priority`. Nothing here is run.
import ./clauses { clauses_of, starts_clause }
import ./old_scorer
import ./phrases { Phrase }
import ./proofs/repeats
import ./score { affirms, own_clauses, own_texts, points_of }
import ./tickets { Ticket }
import ./triage { new_priority }

// With this text in place of its own, the ticket's new priority would be no higher.
spec fn is_no_higher(ticket: Ticket, text: Str) -> Bool {
  Int(new_priority(ticket, text)) <= Int(new_priority(ticket, ticket.text))
}

// A text that affirms only phrases that the ticket does, however often, has no higher priority.
pub proof fn same_phrases_never_raise(ticket: Ticket, text: Str) {
  spec (once, again) = (own_clauses(ticket.text), own_clauses(text))

  require every phrase: Phrase {
    if affirms(again, Phrase.all, phrase) { affirms(once, Phrase.all, phrase) }
  }

  claim is_no_higher(ticket, text)

  score.same_phrases_add_nothing(once, again, Phrase.all)
  old_scorer.table_never_falls(
    points_of(again, Phrase.all),
    points_of(once, Phrase.all),
    ticket.people_affected,
  )
}

// Saying a phrase twice running never raises the priority, whether it's affirmed or denied. This
// leaves out a phrase that a longer one overlaps, as in "scroll down down".
pub proof fn saying_twice_never_raises(
  ticket: Ticket,
  text: Str,
  clause: Size,
  twice: [Text],
  phrase: Phrase,
  first: Size,
) {
  spec said = own_clauses(ticket.text)

  require clause < said.size and repeats.says_twice(said[clause], twice, phrase, first)
  require own_clauses(text) == said.with_item_at(clause, twice)

  claim is_no_higher(ticket, text)

  prove every other: Phrase {
    if affirms(own_clauses(text), Phrase.all, other) { affirms(said, Phrase.all, other) }
  } by {
    repeats.twice_affirms_no_more(said[clause], twice, phrase, first, other)
  }

  same_phrases_never_raise(ticket, text)
}

// Nor does adding lines of their own, between any two clauses, that affirm only what the ticket
// does.
pub proof fn saying_again_never_raises(
  ticket: Ticket,
  text: Str,
  above: [Str],
  more: [Str],
  below: [Str],
) {
  require own_texts(ticket.text) == above + below and own_texts(text) == above + more + below
  require starts_clause(more) and starts_clause(below)
  require every phrase: Phrase {
    if affirms(clauses_of(more), Phrase.all, phrase) {
      affirms(own_clauses(ticket.text), Phrase.all, phrase)
    }
  }

  claim is_no_higher(ticket, text)

  clauses.clauses_join(above, below)
  clauses.clauses_join(above, more)
  clauses.clauses_join(above + more, below)
  score.affirms_with_more(clauses_of(above), clauses_of(below), Phrase.all)
  score.affirms_with_more(clauses_of(above), clauses_of(more), Phrase.all)
  score.affirms_with_more(clauses_of(above + more), clauses_of(below), Phrase.all)
  same_phrases_never_raise(ticket, text)
}
