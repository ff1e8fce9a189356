// What adding a quote to a ticket does to the lines that are scored.
part of quotes

// Either every line begins with ">", or the first is a divider and the rest are anything at all.
pub spec fn is_quote(quote: [Line]) -> Bool {
  quote.size > 0 and kind_of(quote[0].text) == :divider
    or every line in quote { kind_of(line.text) == :marked }
}

// The ticket ends with a header, or with lines that fit below one, and so does the heading that's
// put there. A header further down may then make one block of them all.
pub spec fn joins_headers(ticket: [Line], heading: [Line]) -> Bool {
  ends_among_headers(unmarked_part(ticket)) and all_fit(heading)
}

spec fn ends_among_headers(all: [Line]) -> Bool {
  line = all.first() else return false
  (is_header(line) and all_fit(all[1..])) or ends_among_headers(all[1..])
}

pub spec fn divider_joins_headers(ticket: [Line], quote: [Line]) -> Bool {
  kind_at(quote, 0) == :divider and joins_headers(ticket, quote[..1])
}

// Quoting a message below a ticket leaves the lines that are scored exactly as they were, or else
// takes its last headers away.
pub proof fn quoting_adds_nothing(ticket: [Line], quote: [Line]) {
  require is_quote(quote)
  claim is_cut_at_header(own_part(ticket + quote), own_part(ticket))
  claim divider_joins_headers(ticket, quote) or own_part(ticket + quote) == own_part(ticket)

  unmarked_with_quote(ticket, quote)
  if kind_at(quote, 0) != :divider { marks_are_skipped(quote, []) }
  quote_cuts(unmarked_part(ticket), unmarked_part(quote))
}

proof fn unmarked_with_quote(ticket: [Line], quote: [Line]) {
  require is_quote(quote)
  claim unmarked_part(ticket + quote) == unmarked_part(ticket) + unmarked_part(quote)
    or unmarked_part(ticket + quote) == unmarked_part(ticket)

  if ticket.size > 0 {
    size_with_more(ticket, quote)
    unmarked_with_quote(after_first(ticket), quote)
    next_kind_with_more(after_first(ticket), quote)
  }
}

// What's left once the first line has been read, or the attribution that it begins.
spec fn after_first(all: [Line]) -> [Line] { all[min(max(attribution_size(all), 1), all.size)..] }

// Lines below change an attribution only by completing it.
proof fn size_with_more(ticket: [Line], more: [Line]) {
  require ticket.size > 0
  claim attribution_size(ticket + more) == attribution_size(ticket)
    or ((attribution_size(ticket) == 0 or kind_at(ticket, 0) == :attribution(:opening(:unclosed)))
      and attribution_size(ticket + more) > ticket.size
      and kind_at(more, 0) is :attribution(:middle(_) | :closing(_)))
}

pub spec fn is_header_block(block: [Line]) -> Bool {
  block.size > 0
    and is_header(block[0])
    and is_run(block)
    and (any line in block { kind_of(line.text) == :sender })
    and (any line in block { kind_of(line.text) == :header })
}

spec fn is_run(all: [Line]) -> Bool {
  every line in all {
    kind_of(line.text) is :sender | :header or fits_between_headers(line.text)
  }
}

spec fn is_header(line: Line) -> Bool { kind_of(line.text) is :sender | :header }

pub spec fn headers_of(all: [Line]) -> [Line] {
  line = all.first() else return []
  if is_header(line) { [line] + headers_of(all[1..]) } else { headers_of(all[1..]) }
}

pub proof fn header_is_listed(all: [Line], line: Line) {
  require all.has(line) and is_header(line)
  claim headers_of(all).has(line)

  if all[0] != line { header_is_listed(all[1..], line) }
}

// If a header block takes any of the ticket's lines away, the first of them is a header too.
pub proof fn headed_message_cuts_at_header(ticket: [Line], block: [Line], body: [Line]) {
  require is_header_block(block) and not meets_attribution(ticket, block + body)
  claim is_cut_at_header(own_part(ticket + block + body), own_part(ticket))

  block_starts_quote(block, body)
  lines_above_stay(ticket, block + body)
  quote_cuts(unmarked_part(ticket), unmarked_part(block + body))
}

pub spec fn is_cut_at_header(start: [Line], all: [Line]) -> Bool {
  start.is_prefix_of(all) and (start.size == all.size or is_header(all[start.size]))
}

proof fn lines_above_stay(ticket: [Line], below: [Line]) {
  require not meets_attribution(ticket, below)
  claim unmarked_part(ticket + below) == unmarked_part(ticket) + unmarked_part(below)
    or unmarked_part(ticket + below) == unmarked_part(ticket)

  if ticket.size > 0 {
    size_with_more(ticket, below)
    lines_above_stay(after_first(ticket), below)
    next_kind_with_more(after_first(ticket), below)
  }
}

spec fn are_blank(all: [Line]) -> Bool {
  every line in all { kind_of(line.text) == :blank }
}

pub proof fn block_starts_quote(block: [Line], body: [Line]) {
  require is_header_block(block)
  claim above_message(unmarked_part(block + body)).size == 0

  run_of_headers(block, body, :sender)  // Whatever the body is, the run has a "From:".
  run_of_headers(block, body, :header)  // It has another header too, so the quote starts here.
}

// The two have the same lines up to where `both` has only a quote left, and `alone` only blank
// lines.
spec fn branches_into_quote(both: [Line], alone: [Line]) -> Bool {
  (above_message(both).size == 0 and are_blank(alone))
    or (both.size > 0
      and alone.size > 0
      and both[0] == alone[0]
      and branches_into_quote(both[1..], alone[1..]))
}

// Either the lines below are reached, or the ticket's last quote takes them, and some blank lines.
pub proof fn unmarked_with_header(ticket: [Line], below: [Line]) {
  require kind_at(below, 0) is :sender | :header and above_message(unmarked_part(below)).size == 0
  claim branches_into_quote(unmarked_part(ticket + below), unmarked_part(ticket))

  if ticket.size > 0 {
    size_with_more(ticket, below)
    unmarked_with_header(after_first(ticket), below)
    next_kind_with_more(after_first(ticket), below)
    blanks_are_kept(after_first(ticket))
  }
}

proof fn blanks_are_kept(all: [Line]) {
  claim if first_kind(all) == :blank { are_blank(unmarked_part(all)) }

  if all.size > 0 { blanks_are_kept(all[1..]) }
}

pub proof fn branch_adds_nothing(both: [Line], alone: [Line]) {
  require branches_into_quote(both, alone)
  claim above_message(both).is_prefix_of(above_message(alone))
  claim if run_has(alone, :sender) { run_has(both, :sender) }
  claim if run_has(alone, :header) { run_has(both, :header) }
  claim if first_kind(alone) == :header { first_kind(both) == :header }

  if above_message(both).size > 0 or not are_blank(alone) {
    branch_adds_nothing(both[1..], alone[1..])
  }
}

proof fn quote_cuts(ticket: [Line], quote: [Line]) {
  require above_message(quote).size == 0
  claim is_cut_at_header(above_message(ticket + quote), above_message(ticket))
  claim if first_kind(quote) != :header and not ends_among_headers(ticket) {
    above_message(ticket + quote) == above_message(ticket)
  }

  if ticket.size > 0 {
    quote_cuts(ticket[1..], quote)
    next_kind_with_more(ticket[1..], quote)
    run_with_more(ticket, quote, :sender)
    run_with_more(ticket, quote, :header)
  }
}

proof fn next_kind_with_more(ticket: [Line], more: [Line]) {
  claim first_kind(ticket + more)
    == if first_kind(ticket) == :blank { first_kind(more) } else { first_kind(ticket) }

  if ticket.size > 0 { next_kind_with_more(ticket[1..], more) }
}

proof fn run_with_more(ticket: [Line], more: [Line], wanted: Kind) {
  claim if run_has(ticket, wanted) { run_has(ticket + more, wanted) }
  claim if run_has(ticket + more, wanted) {
    run_has(ticket, wanted) or all_fit(ticket) or ends_among_headers(ticket)
  }

  if ticket.size > 0 { run_with_more(ticket[1..], more, wanted) }
}

proof fn run_of_headers(run: [Line], body: [Line], wanted: Kind) {
  require is_run(run) and wanted is :sender | :header
  require any line in run { kind_of(line.text) == wanted }
  claim run_has(unmarked_part(run + body), wanted)

  if kind_of(run[0].text) != wanted {
    size_with_more(run, body)
    run_of_headers(after_first(run), body, wanted)
  }
}

// The lines meet inside an "On … wrote:", or straight below one, leaving aside blank lines. What
// follows decides how that's read, so a quote that's put there becomes a part of the same one.
pub spec fn meets_attribution(above: [Line], below: [Line]) -> Bool {
  if above.size == 0 { return false }
  attribution_size(above + below) > above.size
    or (attribution_size(above) > 0 and first_kind(after_first(above)) == :blank)
    or meets_attribution(after_first(above), below)
}

// "On … wrote:" on one line or wrapped, or just "Ann wrote:".
pub spec fn is_attribution(heading: [Line]) -> Bool {
  heading.size > 0 and attribution_size(heading) == heading.size
}

// Lines that begin with ">", perhaps under an attribution and some blank lines.
pub spec fn is_marked_quote(heading: [Line], gap: [Line], marked: [Line]) -> Bool {
  (heading.size == 0 or is_attribution(heading))
    and are_blank(gap)
    and marked.size > 0
    and every line in marked { unicode.trim(line.text).starts_with(">") }
}

// Only the quote's blank lines are left, wherever it's put.
pub proof fn marked_quote_is_skipped(
  above: [Line],
  heading: [Line],
  gap: [Line],
  marked: [Line],
  below: [Line],
) {
  require is_marked_quote(heading, gap, marked)
  require not meets_attribution(above, heading + gap + marked + below)
  require not meets_attribution(above, gap + below)
  claim own_part(above + heading + gap + marked + below) == own_part(above + gap + below)

  spec rest = gap + (marked + below)
  marks_are_skipped(marked, below)
  blanks_are_passed(gap, marked + below)
  blanks_are_passed(gap, below)
  if heading.size > 0 { size_with_more(heading, rest) }

  same_below(above, heading + rest, gap + below)
}

// The message isn't empty, and doesn't begin with a quote of its own, or with the rest of a heading
// that's wrapped before its "<mailto:".
pub spec fn is_unmarked_message(heading: [Line], body: [Line]) -> Bool {
  begins_message(first_kind(body)) and attribution_size(heading + body) <= heading.size
}

pub proof fn attributed_message_is_skipped(ticket: [Line], heading: [Line], body: [Line]) {
  require is_attribution(heading)
    and is_unmarked_message(heading, body)
    and not meets_attribution(ticket, heading + body)
  claim is_cut_at_header(own_part(ticket + heading + body), own_part(ticket))
  claim joins_headers(ticket, heading) or own_part(ticket + heading + body) == own_part(ticket)

  attribution_is_removed(heading, body)
  lines_above_stay(ticket, heading + body)
  quote_cuts(unmarked_part(ticket), unmarked_part(heading + body))
}

proof fn marks_are_skipped(marked: [Line], below: [Line]) {
  require every line in marked { kind_of(line.text) == :marked }
  claim unmarked_part(marked + below) == unmarked_part(below)

  if marked.size > 0 { marks_are_skipped(marked[1..], below) }
}

proof fn blanks_are_passed(gap: [Line], below: [Line]) {
  require are_blank(gap)
  claim unmarked_part(gap + below) == gap + unmarked_part(below)
  claim first_kind(gap + below) == first_kind(below)

  if gap.size > 0 { blanks_are_passed(gap[1..], below) }
}

proof fn attribution_is_removed(heading: [Line], rest: [Line]) {
  require is_attribution(heading) and attribution_size(heading + rest) <= heading.size
  claim unmarked_part(heading + rest)
    == if not begins_message(first_kind(rest)) {
      unmarked_part(rest)
    } else if all_fit(heading) {
      [heading[heading.size - 1]] + unmarked_part(rest)
    } else {
      []
    }
}

proof fn same_below(above: [Line], one: [Line], other: [Line]) {
  require not meets_attribution(above, one) and not meets_attribution(above, other)
  require unmarked_part(one) == unmarked_part(other)
  claim unmarked_part(above + one) == unmarked_part(above + other)

  if above.size > 0 {
    size_with_more(above, one)
    size_with_more(above, other)
    same_below(after_first(above), one, other)
    next_kind_with_more(after_first(above), one)
    next_kind_with_more(after_first(above), other)
  }
}
