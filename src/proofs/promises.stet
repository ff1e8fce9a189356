// A lemma that the promises on quotes share.
part of promises

proof fn cut_at_header_never_raises(ticket: Ticket, reply: Str, desk: Desk?) {
  spec own = lines.split(ticket.text)
  spec all = quotes.own_part(own)
  spec kept = quotes.own_part(lines.split(reply))

  require quotes.is_cut_at_header(kept, all) and headers_start_clauses(own)

  claim is_no_higher(ticket, reply, desk)
  claim if quotes.headers_of(own).size == 0 { is_unchanged(ticket, reply, desk) }

  spec lost = all[kept.size..]
  prove all == kept + lost and own_texts(reply) == texts(kept)
  prove own_texts(ticket.text) == texts(kept) + texts(lost)
  if lost.size > 0 {
    prove own.has(lost[0])
    quotes.header_is_listed(own, lost[0])
  }

  clauses.clauses_join(texts(kept), texts(lost))
  same_phrases_never_raise(ticket, reply, desk)
}
