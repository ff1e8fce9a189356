// The rules on repeats and quotes, stated of a ticket's text and its new priority. `Triage.of` is
// proved to give `new_priority`. `known` is any list of phrases, built in or a desk's. Nothing here
// is run.
import ./clauses { clauses_of, starts_clause }
import ./lines { Line, texts }
import ./old_scorer
import ./phrases { Phrase, built_in }
import ./proofs/repeats
import ./quotes
import ./score { affirms, own_clauses, own_texts, points_of }
import ./tickets { Ticket }
import ./triage { new_priority }

// With this text in place of its own, the ticket's new priority would be no higher.
spec fn is_no_higher(ticket: Ticket, text: Str, known: [Phrase]) -> Bool {
  opaque
  Int(new_priority(ticket, text, known)) <= Int(new_priority(ticket, ticket.text, known))
}

spec fn is_unchanged(ticket: Ticket, text: Str, known: [Phrase]) -> Bool {
  new_priority(ticket, text, known) == new_priority(ticket, ticket.text, known)
}

// A text that affirms only phrases that the ticket does, however often, has no higher priority.
pub proof fn same_phrases_never_raise(ticket: Ticket, text: Str, known: [Phrase]) {
  spec (once, again) = (own_clauses(ticket.text), own_clauses(text))

  require every phrase: Phrase {
    if affirms(again, known, phrase) { affirms(once, known, phrase) }
  }

  claim is_no_higher(ticket, text, known)

  score.same_phrases_add_nothing(once, again, known)

  // This carries the rule from points to priorities.
  old_scorer.table_never_falls(
    points_of(again, known),
    points_of(once, known),
    ticket.people_affected,
  )
}

// Saying a phrase twice running never raises the priority, whether it's affirmed or denied. This
// leaves out a phrase that a longer one overlaps, as in "scroll down down".
pub proof fn saying_twice_never_raises(
  ticket: Ticket,
  text: Str,
  clause: Size,
  twice: [Text],
  phrase: Phrase,
  first: Size,
) {
  spec said = own_clauses(ticket.text)

  require clause < said.size and repeats.says_twice(said[clause], twice, phrase, first)
  require own_clauses(text) == said.with_item_at(clause, twice)

  claim is_no_higher(ticket, text, built_in)

  prove every other: Phrase {
    if affirms(own_clauses(text), built_in, other) { affirms(said, built_in, other) }
  } by {
    repeats.twice_affirms_no_more(said[clause], twice, phrase, first, other)
  }

  same_phrases_never_raise(ticket, text, built_in)
}

// Nor does adding lines of their own, between any two clauses, that affirm only what the ticket
// does.
pub proof fn saying_again_never_raises(
  ticket: Ticket,
  text: Str,
  known: [Phrase],
  above: [Str],
  more: [Str],
  below: [Str],
) {
  require own_texts(ticket.text) == above + below and own_texts(text) == above + more + below
  require starts_clause(more) and starts_clause(below)
  require every phrase: Phrase {
    if affirms(clauses_of(more), known, phrase) { affirms(own_clauses(ticket.text), known, phrase) }
  }

  claim is_no_higher(ticket, text, known)

  prove every phrase: Phrase {
    if affirms(own_clauses(text), known, phrase) {
      affirms(own_clauses(ticket.text), known, phrase)
    }
  } by {
    clauses.clauses_join(above, below)
    clauses.clauses_join(above, more)
    clauses.clauses_join(above + more, below)
    score.affirms_with_more(clauses_of(above), clauses_of(below), known)
    score.affirms_with_more(clauses_of(above), clauses_of(more), known)
    score.affirms_with_more(clauses_of(above + more), clauses_of(below), known)
  }

  same_phrases_never_raise(ticket, text, known)
}

// A ">" quote anywhere in a ticket, with or without its "On … wrote:", changes nothing. Its blank
// lines count as the ticket's own. This leaves out a quote inside or straight below another
// attribution.
pub proof fn marked_quote_changes_nothing(
  ticket: Ticket,
  reply: Str,
  known: [Phrase],
  above: [Line],
  heading: [Line],
  gap: [Line],
  marked: [Line],
  below: [Line],
) {
  require quotes.is_marked_quote(heading, gap, marked)
  require not quotes.meets_attribution(above, heading + gap + marked + below)
  require not quotes.meets_attribution(above, gap + below)
  require lines.split(reply) == above + heading + gap + marked + below
  require texts(lines.split(ticket.text)) == texts(above + gap + below)
  claim is_unchanged(ticket, reply, known)

  quotes.marked_quote_is_skipped(above, heading, gap, marked, below)
  quotes.offsets_are_ignored(lines.split(ticket.text), above + gap + below)
}

// Nor do ">" lines below any ticket, or a divider and anything at all after it. A divider that
// could be a wrapped part of the ticket's last header is held only to the rule for header blocks.
pub proof fn quote_below_changes_nothing(
  ticket: Ticket,
  reply: Str,
  known: [Phrase],
  quote: [Line],
) {
  spec own = lines.split(ticket.text)

  require quotes.is_quote(quote) and lines.split(reply) == own + quote

  claim quotes.divider_joins_headers(own, quote) or is_unchanged(ticket, reply, known)
  claim if headers_start_clauses(own) { is_no_higher(ticket, reply, known) }

  quotes.quoting_adds_nothing(own, quote)
  if headers_start_clauses(own) { cut_at_header_never_raises(ticket, reply, known) }
}

// Nor does an unmarked message under "On … wrote:", unless the ticket ends with an attribution.
// It has the same exception as a divider.
pub proof fn attributed_message_changes_nothing(
  ticket: Ticket,
  reply: Str,
  known: [Phrase],
  heading: [Line],
  body: [Line],
) {
  spec own = lines.split(ticket.text)

  require quotes.is_attribution(heading) and quotes.is_unmarked_message(body)
  require lines.split(reply) == own + heading + body
  require not quotes.meets_attribution(own, heading + body)

  claim quotes.joins_headers(own, heading) or is_unchanged(ticket, reply, known)
  claim if headers_start_clauses(own) { is_no_higher(ticket, reply, known) }

  quotes.attributed_message_is_skipped(own, heading, body)
  if headers_start_clauses(own) { cut_at_header_never_raises(ticket, reply, known) }
}

// A message under a header block never raises the priority, even if its headers are wrapped or have
// others among them. A ticket's own last headers join the block and no longer score, so this leaves
// out a ticket that has one that begins with a small letter, and so carries on a clause. It also
// leaves out one that ends with an attribution.
pub proof fn headed_message_never_raises(
  ticket: Ticket,
  reply: Str,
  known: [Phrase],
  block: [Line],
  body: [Line],
) {
  spec own = lines.split(ticket.text)

  require quotes.is_header_block(block) and lines.split(reply) == own + block + body
  require not quotes.meets_attribution(own, block + body)
  require headers_start_clauses(own)

  claim is_no_higher(ticket, reply, known)
  claim if quotes.headers_of(own).size == 0 { is_unchanged(ticket, reply, known) }

  quotes.headed_message_cuts_at_header(own, block, body)
  cut_at_header_never_raises(ticket, reply, known)
}

spec fn headers_start_clauses(own: [Line]) -> Bool {
  every header in quotes.headers_of(own) { starts_clause([header.text]) }
}

proof fn cut_at_header_never_raises(ticket: Ticket, reply: Str, known: [Phrase]) {
  spec own = lines.split(ticket.text)
  spec all = quotes.own_part(own)
  spec kept = quotes.own_part(lines.split(reply))

  require quotes.is_cut_at_header(kept, all) and headers_start_clauses(own)

  claim is_no_higher(ticket, reply, known)
  claim if quotes.headers_of(own).size == 0 { is_unchanged(ticket, reply, known) }

  spec lost = all[kept.size..]
  prove all == kept + lost and own_texts(reply) == texts(kept)
  prove own_texts(ticket.text) == texts(kept) + texts(lost)
  if lost.size > 0 {
    prove own.has(lost[0])
    quotes.header_is_listed(own, lost[0])
  }

  clauses.clauses_join(texts(kept), texts(lost))
  same_phrases_never_raise(ticket, reply, known)
}
