// Each proof here is a promise that README.md makes, so it stays even though nothing calls it. The
// other promises are claims on the code that keeps them, chiefly `Triage.of`, which is proved to
// give `new_priority`, and `Score.of`. A proof in proofs/ is only a lemma, and may go once nothing
// uses it. Nothing here is run.
import ./clauses { clauses_of, starts_clause }
import ./desks { Desk }
import ./lines { Line, texts }
import ./matching
import ./mentions { Mention }
import ./negation
import ./old_scorer { Count, expected_priority }
import ./phrases { Phrase, built_in }
import ./proofs/lists { is_said }
import ./proofs/repeats
import ./quotes
import ./readings { Reading, all_clauses, own_clauses, own_texts }
import ./score { Score, affirms, points_of }
import ./subjects
import ./tickets { Ticket }
import ./triage { new_priority, phrases_of, text_priority }

part proofs/promises

// With this text in place of its own, the ticket's new priority would be no higher.
spec fn is_no_higher(ticket: Ticket, text: Str, desk: Desk?) -> Bool {
  opaque
  Int(new_priority(ticket, text, desk)) <= Int(new_priority(ticket, ticket.text, desk))
}

spec fn is_unchanged(ticket: Ticket, text: Str, desk: Desk?) -> Bool {
  new_priority(ticket, text, desk) == new_priority(ticket, ticket.text, desk)
}

// ---- Points and priorities

// More points never give a lower priority.
pub proof fn table_never_falls(fewer: Count, more: Count, people_affected: Count) {
  require fewer <= more
  claim Int(expected_priority(fewer, people_affected))
    <= Int(expected_priority(more, people_affected))
}

// "Not urgent" isn't "urgent", unless that "not" belongs to a phrase, as in "not so urgent". A
// desk's phrase may also end the negation with its own first word, as "since the update" does.
pub proof fn not_denies_next_phrase(keys: [Text], known: [Phrase], phrase: Phrase, first: Int) {
  require keys.get(first - 1) == "not" and not matching.is_in_phrase(keys, known, first - 1)
  require not phrase.is_never_denied
  require known == built_in or not negation.has_turning_word(keys, first)
  claim not mentions.affirms_at(keys, known, phrase, first)

  prove every listed in built_in { not negation.has_turning_word(listed.keys, 0) }
  prove negation.effect_by_rule(keys, known, first - 1) == :opens_scope
}

// A problem isn't denied unless a negating word comes before it in its clause.
pub proof fn only_a_negation_denies(keys: [Text], known: [Phrase], phrase: Phrase, first: Int) {
  require matching.is_match(keys, known, phrase, first)
  require not matching.is_overlapped(keys, known, phrase, first)
  require every at in 0..first { not negation.has_negating_word(keys, at) }
  claim mentions.affirms(keys, known, phrase)
}

// ---- Spans

// The spans of an award hold all of its words. Each begins and ends with one of them, and lies
// within one line of the author's, in the subject or the text that the award came from.
pub proof fn spans_are_exact(reading: Reading, known: [Phrase], award: Mention, source: Str) {
  spec own = score.read_part(award, source)

  require Score.of(reading, known).awards.has(award)
  require score.source_of(award, reading.text, reading.subject) == source

  claim if award.spans(source) returns spans {
    (every word in award.words { mentions.is_covered(word, spans) }) and every span in spans {
      mentions.is_bounded_by(span, award.words) and score.is_on_authors_line(own, span)
    }
  }

  if award.spans(source) returns spans {
    prove every span in spans { score.is_on_authors_line(own, span) } by {
      score.span_is_on_a_line(own, award.words, span)
    }
  }
}

// ---- Repeats

// A ticket that affirms only phrases that another does has no higher priority, however often each
// has them, and whether in its subject or its text.
pub proof fn moving_phrases_never_raises(ticket: Ticket, other: Ticket, desk: Desk?) {
  spec known = phrases_of(desk)
  spec (once, again) =
    (all_clauses(ticket.text, ticket.subject), all_clauses(other.text, other.subject))

  require other.people_affected == ticket.people_affected
  require other.manual_priority == ticket.manual_priority
  require every phrase: Phrase {
    if affirms(again, known, phrase) { affirms(once, known, phrase) }
  }

  claim Int(new_priority(other, other.text, desk)) <= Int(new_priority(ticket, ticket.text, desk))

  score.same_phrases_add_nothing(once, known, again, known)

  // This carries the rule from points to priorities.
  table_never_falls(points_of(again, known), points_of(once, known), ticket.people_affected)
}

// A text that affirms only phrases that the ticket does, however often, has no higher priority.
pub proof fn same_phrases_never_raise(ticket: Ticket, text: Str, desk: Desk?) {
  spec known = phrases_of(desk)
  spec (once, again) = (all_clauses(ticket.text, ticket.subject), all_clauses(text, ticket.subject))

  require every phrase: Phrase {
    if affirms(own_clauses(text), known, phrase) {
      affirms(own_clauses(ticket.text), known, phrase)
    }
  }

  claim is_no_higher(ticket, text, desk)

  score.same_phrases_add_nothing(once, known, again, known)
}

// Saying a phrase twice running never raises the priority, whether it's affirmed or denied. This
// leaves out a phrase that a longer one overlaps, as in "scroll down down". With a desk's list, it
// also leaves out a repeat that makes a new phrase or has a cause in it.
pub proof fn saying_twice_never_raises(
  ticket: Ticket,
  text: Str,
  desk: Desk?,
  clause: Size,
  twice: [Text],
  phrase: Phrase,
  first: Size,
) {
  spec known = phrases_of(desk)
  spec said = own_clauses(ticket.text)

  require clause < said.size and repeats.says_twice(said[clause], twice, known, phrase, first)
  require own_clauses(text) == said.with_item_at(clause, twice)
  require desk is none or repeats.says_nothing_new(twice, known, phrase, first)

  claim is_no_higher(ticket, text, desk)

  if desk is none {
    repeats.built_in_says_nothing_new(said[clause], twice, phrase, first)
  }

  prove every other: Phrase {
    if affirms(own_clauses(text), known, other) { affirms(said, known, other) }
  } by {
    repeats.twice_affirms_no_more(said[clause], twice, known, phrase, first, other)
  }

  same_phrases_never_raise(ticket, text, desk)
}

// Nor does adding lines of their own, between any two clauses, that affirm only what the ticket
// does.
pub proof fn saying_again_never_raises(
  ticket: Ticket,
  text: Str,
  desk: Desk?,
  above: [Str],
  more: [Str],
  below: [Str],
) {
  spec known = phrases_of(desk)

  require own_texts(ticket.text) == above + below and own_texts(text) == above + more + below
  require starts_clause(more) and starts_clause(below)
  require every phrase: Phrase {
    if affirms(clauses_of(more), known, phrase) { affirms(own_clauses(ticket.text), known, phrase) }
  }

  claim is_no_higher(ticket, text, desk)

  prove every phrase: Phrase {
    if affirms(own_clauses(text), known, phrase) {
      affirms(own_clauses(ticket.text), known, phrase)
    }
  } by {
    clauses.clauses_join(above, below)
    clauses.clauses_join(above + more, below)

    // Joined clauses affirm just what their parts do.
    score.affirms_with_more(clauses_of(above + more), clauses_of(below), known)
  }

  same_phrases_never_raise(ticket, text, desk)
}

// ---- Quotes

// A ">" quote anywhere in a ticket, with or without its "On … wrote:", changes nothing. Its blank
// lines count as the ticket's own. This leaves out a quote inside or straight below another
// attribution.
pub proof fn marked_quote_changes_nothing(
  ticket: Ticket,
  reply: Str,
  desk: Desk?,
  above: [Line],
  heading: [Line],
  gap: [Line],
  marked: [Line],
  below: [Line],
) {
  require quotes.is_marked_quote(heading, gap, marked)
  require not quotes.meets_attribution(above, heading + gap + marked + below)
  require not quotes.meets_attribution(above, gap + below)
  require lines.split(reply) == above + heading + gap + marked + below
  require texts(lines.split(ticket.text)) == texts(above + gap + below)
  claim is_unchanged(ticket, reply, desk)

  quotes.marked_quote_is_skipped(above, heading, gap, marked, below)
  quotes.offsets_are_ignored(lines.split(ticket.text), above + gap + below)
}

// Nor do ">" lines below any ticket, or a divider and anything at all after it. A divider that
// could be a wrapped part of the ticket's last header is held only to the rule for header blocks.
pub proof fn quote_below_changes_nothing(ticket: Ticket, reply: Str, desk: Desk?, quote: [Line]) {
  spec own = lines.split(ticket.text)

  require quotes.is_quote(quote) and lines.split(reply) == own + quote

  claim quotes.divider_joins_headers(own, quote) or is_unchanged(ticket, reply, desk)
  claim if headers_start_clauses(own) { is_no_higher(ticket, reply, desk) }

  quotes.quoting_adds_nothing(own, quote)
  if headers_start_clauses(own) { cut_at_header_never_raises(ticket, reply, desk) }
}

// Nor does an unmarked message under "On … wrote:", unless the ticket ends with an attribution.
// It has the same exception as a divider.
pub proof fn attributed_message_changes_nothing(
  ticket: Ticket,
  reply: Str,
  desk: Desk?,
  heading: [Line],
  body: [Line],
) {
  spec own = lines.split(ticket.text)

  require quotes.is_attribution(heading) and quotes.is_unmarked_message(heading, body)
  require lines.split(reply) == own + heading + body
  require not quotes.meets_attribution(own, heading + body)

  claim quotes.joins_headers(own, heading) or is_unchanged(ticket, reply, desk)
  claim if headers_start_clauses(own) { is_no_higher(ticket, reply, desk) }

  quotes.attributed_message_is_skipped(own, heading, body)
  if headers_start_clauses(own) { cut_at_header_never_raises(ticket, reply, desk) }
}

// A message under a header block never raises the priority, even if its headers are wrapped or have
// others among them. A ticket's own last headers join the block and no longer score, so this leaves
// out a ticket that has one that begins with a small letter, and so carries on a clause. It also
// leaves out one that ends with an attribution.
pub proof fn headed_message_never_raises(
  ticket: Ticket,
  reply: Str,
  desk: Desk?,
  block: [Line],
  body: [Line],
) {
  spec own = lines.split(ticket.text)

  require quotes.is_header_block(block) and lines.split(reply) == own + block + body
  require not quotes.meets_attribution(own, block + body)
  require headers_start_clauses(own)

  claim is_no_higher(ticket, reply, desk)
  claim if quotes.headers_of(own).size == 0 { is_unchanged(ticket, reply, desk) }

  quotes.headed_message_cuts_at_header(own, block, body)
  cut_at_header_never_raises(ticket, reply, desk)
}

spec fn headers_start_clauses(own: [Line]) -> Bool {
  every header in quotes.headers_of(own) { starts_clause([header.text]) }
}

// A message quoted under headers, in any order, adds nothing to the lines that are scored. It may
// take the last of them away, as when the ticket itself ends with a header.
pub proof fn headed_message_adds_nothing(ticket: [Line], block: [Line], body: [Line]) {
  require quotes.is_header_block(block)
  claim quotes.own_part(ticket + block + body).is_prefix_of(quotes.own_part(ticket))

  quotes.block_starts_quote(block, body)
  quotes.unmarked_with_header(ticket, block + body)
  quotes.branch_adds_nothing(
    quotes.unmarked_part(ticket + block + body),
    quotes.unmarked_part(ticket),
  )
}

// ---- Subjects

// A ticket affirms just what its subject does on its own, and what its text does.
pub proof fn either_affirms(text: Str, subject: Str?, known: [Phrase]) {
  claim every phrase: Phrase {
    affirms(all_clauses(text, subject), known, phrase)
      == (affirms(own_clauses(text), known, phrase)
        or (subject is some(written)
          and affirms(own_clauses(subjects.own_subject(written)), known, phrase)))
  }
}

// No subject lowers a priority, whatever it denies. One that only repeats the text, or is all an
// earlier message's, leaves the priority as it was.
pub proof fn subject_adds_only_new_phrases(ticket: Ticket, subject: Str, desk: Desk?) {
  spec known = phrases_of(desk)
  spec own = subjects.own_subject(subject)
  spec (alone, both) = (text_priority(ticket, desk), new_priority(ticket, ticket.text, desk))

  require ticket.subject == subject

  claim Int(alone) <= Int(both)
  claim if own == "" { both == alone }
  claim if (every phrase: Phrase {
    if affirms(own_clauses(own), known, phrase) { affirms(own_clauses(ticket.text), known, phrase) }
  }) {
    both == alone
  }

  spec bare = Ticket { ..ticket, subject: none }
  moving_phrases_never_raises(ticket, bare, desk)
  if own == "" { prove own_clauses(own) == [] }
  if (every phrase: Phrase {
    if affirms(own_clauses(own), known, phrase) { affirms(own_clauses(ticket.text), known, phrase) }
  }) {
    moving_phrases_never_raises(bare, ticket, desk)
  }
}

// ---- A desk's list

// A ticket that says none of a file's phrases has the priority that it has without the file.
pub proof fn unsaid_rows_change_nothing(ticket: Ticket, desk: Desk) {
  spec said = all_clauses(ticket.text, ticket.subject)

  require every row in desk.rows { not is_said(said, row.keys()) }

  claim new_priority(ticket, ticket.text, desk) == new_priority(ticket, ticket.text, none)

  lists.only_said_phrases_count(said, desk.phrases, built_in)
}

// Two files with the same rows give the same priority, in whatever order they have them.
pub proof fn row_order_changes_nothing(ticket: Ticket, one: Desk, other: Desk) {
  require is_permutation(one.rows, other.rows)
  claim new_priority(ticket, ticket.text, one) == new_priority(ticket, ticket.text, other)

  prove every row: desks.Row { one.rows.has(row) == other.rows.has(row) }

  lists.only_said_phrases_count(
    all_clauses(ticket.text, ticket.subject),
    one.phrases,
    other.phrases,
  )
}
