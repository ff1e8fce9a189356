// Tells the lines that a ticket's author wrote from the earlier mail that they quoted.
import unicode
import ./lines { Line }

type Kind =
  | blank
  | marked       // > The printer is down
  | divider      // -----Original Message-----, or ---- On Monday, Ann Lee wrote ----
  | sender       // From: Ann Lee
  | header       // Sent: Monday
  | attribution  // On 4 Jan 2027, Ann Lee wrote:
  | dateline     // On 4 Jan 2027 at 09:30, Ann
  | byline       // Lee <ann@example.com> wrote:
  | prose

const decoration = ascii_set("-* ")
const dividers: List<Text> = ["original message", "forwarded message", "begin forwarded message:"]
const headers: List<Text> = ["sent:", "date:", "to:", "reply-to:", "cc:", "subject:"]

fn kind_of(line: Str) -> Kind {
  claim (result is :marked) == unicode.trim(line).starts_with(">")

  text = unicode.trim(line)
  if text.starts_with(">") { return :marked }
  if text.is_empty() { return :blank }

  bare = text.trim_chars(decoration).lower_ascii()
  if dividers.has(bare) or (is_between_hyphens(text) and says_who_wrote(bare)) { return :divider }
  if bare.starts_with("from:") { return :sender }
  if headers.any(header => bare.starts_with(header)) { return :header }

  is_dated = bare.starts_with("on ") and text.bytes.any(byte => byte.is_digit())
  if text.strip_suffix("wrote:") is some(author) {
    if is_dated { return :attribution }
    if is_name_or_address(author) { return :byline }
  }

  if not (is_dated and has_time_of_day(text)) { return :prose }

  // If it's wrapped just before the address's ">", its second line passes for a marked one.
  if text.cut('<').1 is some(address) and address.has('@') and not address.has('>') {
    return :attribution
  }

  :dateline
}

fn is_between_hyphens(text: Str) -> Bool { text.starts_with("--") and text.ends_with("--") }

fn says_who_wrote(bare: Str) -> Bool {
  words = unicode.words(bare)
  words.first() is some("on") and words.last() is some("wrote" | "wrote:")
}

fn has_time_of_day(text: [u8]) -> Bool {
  for at in 1..text.size - 1 {
    if text[at - 1].is_digit() and text[at] == ':' and text[at + 1].is_digit() { return true }
  }

  false
}

// This keeps a sentence such as "The server is down, as Ann wrote:" for its author.
fn is_name_or_address(text: Str) -> Bool {
  text.words().all(word => word.has('@') or word[0] is not 'a'..='z')
}

type Role =
  | own
  | quoted
  | starts_history  // This line and all below it are quoted.

// `next` is the kind of the next line that isn't blank, or :blank if there's none.
table role(kind: Kind, next: Kind) -> Role {
  :marked                 | _                             => :quoted
  :divider                | _                             => :starts_history
  :sender                 | :header                       => :starts_history
  :attribution or :byline | :blank or :marked or :divider => :quoted
  :attribution or :byline | _                             => :starts_history
  :dateline               | :byline                       => :quoted
  _                       | _                             => :own
}

fn next_kind(below: [Line]) -> Kind {
  claim result == first_kind(below)

  for line in below {
    kind = kind_of(line.text)
    if kind != :blank { return kind }
  }

  :blank
}

// A header block is a run of header lines, in any order, that has a "From:" and one other.
fn starts_with_header_block(all: [Line]) -> Bool {
  claim result == (run_has(all, :sender) and run_has(all, :header))

  var has_sender = false, has_other = false
  for at, line in all {
    invariant run_has(all, :sender) == (has_sender or run_has(all[at..], :sender))
    invariant run_has(all, :header) == (has_other or run_has(all[at..], :header))

    match kind_of(line.text) {
      :sender => has_sender = true
      :header => has_other = true
      else => break
    }
  }

  has_sender and has_other
}

pub fn own_lines(all: [Line]) -> List<Line> {
  claim result == own_part(all)
  claim every line in result {
    all.has(line) and not unicode.trim(line.text).starts_with(">")
  }

  var own = List<Line>(), follows_header = false
  for at, line in all {
    invariant own + own_part(all[at..]) == own_part(all)
    invariant if follows_header {
      not (run_has(all[at..], :sender) and run_has(all[at..], :header))
    }

    kind = kind_of(line.text)

    // Each run of headers is tried just once, from its first line.
    is_header = kind is :sender | :header
    if is_header and not follows_header and starts_with_header_block(all[at..]) { break }
    follows_header = is_header

    // Looking ahead from each of many blank lines would take quadratic time.
    next = if kind == :blank { Kind.blank } else { next_kind(all[at + 1..]) }
    match role(kind, next) {
      :own => own.push(line)
      :quoted => {}
      :starts_history => break
    }
  }

  own
}

spec fn first_kind(all: [Line]) -> Kind {
  line = all.first() else return :blank
  if kind_of(line.text) == :blank { first_kind(all[1..]) } else { kind_of(line.text) }
}

// The lines begin with a run of headers, and one of those is of this kind.
spec fn run_has(all: [Line], wanted: Kind) -> Bool {
  line = all.first() else return false
  kind = kind_of(line.text)
  kind is :sender | :header and (kind == wanted or run_has(all[1..], wanted))
}

pub spec fn own_part(all: [Line]) -> [Line] {
  line = all.first() else return []
  if run_has(all, :sender) and run_has(all, :header) { return [] }

  match role(kind_of(line.text), first_kind(all[1..])) {
    :own => [line] + own_part(all[1..])
    :quoted => own_part(all[1..])
    :starts_history => []
  }
}

// Either every line begins with ">", or the first is a divider and the rest are anything at all.
pub spec fn is_quote(quote: [Line]) -> Bool {
  quote.size > 0 and kind_of(quote[0].text) == :divider
    or every line in quote { kind_of(line.text) == :marked }
}

// Quoting a message below a ticket leaves the lines that are scored exactly as they were.
pub proof fn quoting_adds_nothing(ticket: [Line], quote: [Line]) {
  require is_quote(quote)
  claim own_part(ticket + quote) == own_part(ticket)

  run_with_more(ticket, quote, :sender)
  run_with_more(ticket, quote, :header)
  if ticket.size > 0 {
    quoting_adds_nothing(ticket[1..], quote)
    next_kind_with_more(ticket[1..], quote)
  } else if quote.size > 0 and kind_of(quote[0].text) == :marked {
    quoting_adds_nothing(ticket, quote[1..])
  }
}

pub spec fn is_header_block(block: [Line]) -> Bool {
  (every line in block { kind_of(line.text) is :sender | :header })
    and (any line in block { kind_of(line.text) == :sender })
    and (any line in block { kind_of(line.text) == :header })
}

// A message quoted under headers, in any order, adds nothing to the lines that are scored. It may
// take the last of them away, as when the ticket itself ends with a header.
pub proof fn headed_message_adds_nothing(ticket: [Line], block: [Line], body: [Line]) {
  require is_header_block(block)
  claim is_start_of(own_part(ticket + block + body), own_part(ticket))

  if ticket.size > 0 {
    headed_message_adds_nothing(ticket[1..], block, body)
    next_kind_with_more(ticket[1..], block + body)
    run_with_more(ticket, block + body, :sender)
    run_with_more(ticket, block + body, :header)
  } else {
    run_of_headers(block, body, :sender)  // Whatever the body is, the run has a "From:".
    run_of_headers(block, body, :header)  // It has another header too, so the quote starts here.
  }
}

spec fn is_start_of(start: [Line], all: [Line]) -> Bool {
  start.size <= all.size and start == all[..start.size]
}

proof fn next_kind_with_more(ticket: [Line], more: [Line]) {
  claim first_kind(ticket + more)
    == if first_kind(ticket) == :blank { first_kind(more) } else { first_kind(ticket) }

  if ticket.size > 0 { next_kind_with_more(ticket[1..], more) }
}

proof fn run_with_more(ticket: [Line], more: [Line], wanted: Kind) {
  claim if run_has(ticket, wanted) { run_has(ticket + more, wanted) }
  claim if run_has(ticket + more, wanted) { run_has(ticket, wanted) or run_has(more, wanted) }

  if ticket.size > 0 { run_with_more(ticket[1..], more, wanted) }
}

proof fn run_of_headers(run: [Line], body: [Line], wanted: Kind) {
  require every line in run { kind_of(line.text) is :sender | :header }
  require any line in run { kind_of(line.text) == wanted }
  claim run_has(run + body, wanted)

  if kind_of(run[0].text) != wanted { run_of_headers(run[1..], body, wanted) }
}
