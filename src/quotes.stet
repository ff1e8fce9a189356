// Tells the lines that a ticket's author wrote from the earlier mail that they quoted.
import unicode
import ./attributions { Part }
import ./headers { fits_between_headers }
import ./lines { Line, as_shown, undecorated }

part proofs/moved_lines, proofs/quotes

type Kind =
  | blank
  | marked             // > The printer is down
  | divider            // -----Original Message-----, or ---- On Monday, Ann Lee wrote ----
  | sender             // From: Ann Lee
  | header             // Sent: Monday
  | attribution(Part)  // On 4 Jan 2027, Ann Lee wrote:, or what could be a line of a wrapped one
  | prose

// A line that fits two kinds, as "Subject: Ann wrote:" does, has the earlier.
fn kind_of(line: Str) -> Kind {
  claim (result is :marked)
    == (unicode.trim(line).starts_with(">") or as_shown(line).starts_with(">"))
  claim if fits_between_headers(line) { result != :blank }

  // Most of a long thread is plainly marked, and needn't be copied.
  if unicode.trim(line).starts_with(">") { return :marked }

  shown = as_shown(line)
  if shown.is_empty() { return :blank }
  if shown.starts_with(">") { return :marked }

  bare = undecorated(shown).lower_ascii()
  if is_divider(shown, bare) { return :divider }
  if bare.strip_prefix("from:") is some(value) {
    return if headers.is_sender(value) { :sender } else { :prose }
  }

  if headers.makes_block_with_sender(bare) { return :header }
  if attributions.part_of(line, shown) is some(part) { :attribution(part) } else { :prose }
}

const dividers: List<Text> = ["original message", "forwarded message", "begin forwarded message:"]

fn is_divider(shown: Str, bare: Str) -> Bool {
  dividers.has(bare) or (shown.starts_with("--") and shown.ends_with("--") and says_who_wrote(bare))
}

fn says_who_wrote(bare: Str) -> Bool {
  words = bare.words().list()
  words.first() is some("on") and words.last() is some("wrote" | "wrote:")
}

fn Kind.part(self) -> Part? {
  if self is :attribution(part) { part } else { none }
}

pub fn own_lines(all: [Line]) -> List<Line> {
  claim result == own_part(all)
  claim every line in result {
    all.has(line) and not unicode.trim(line.text).starts_with(">")
  }

  // Headers are looked for last, so that a marked quote between two of them can't hide their block.
  var unmarked = Unmarked.of(all)
  unmarked.lines.truncate(count_above_headers(unmarked.lines, unmarked.above_heading))
  unmarked.lines
}

// A ticket's lines without its ">" quotes and their attributions. A divider, or an attribution over
// an unmarked message, is a heading, and only the first `above_heading` lines come before any. The
// rest are never the author's, but may complete a header block that begins above them.
data Unmarked { lines: List<Line>, above_heading: Size }

fn Unmarked.of(all: [Line]) -> Unmarked {
  claim result.lines == unmarked_part(all) and is_first_heading(result.lines, result.above_heading)
  claim every line in result.lines { all.has(line) and kind_of(line.text) != :marked }

  kinds = all.map(line => kind_of(line.text))
  var kept = List<Line>(), heading: Size? = none, at = 0
  while at < all.size {
    invariant at <= all.size and kept + unmarked_part(all[at..]) == unmarked_part(all)
    invariant is_first_heading(kept, heading else kept.size)
    invariant if heading is some(first) { first < kept.size }

    size = attributions.line_count(
      kinds[at].part(),
      kinds.get(at + 1)?.part(),
      kinds.get(at + 2)?.part(),
    )

    end = at + max(size, 1)
    if kinds[at] == :divider or (size > 0 and begins_message(next_kind(all[end..]))) {
      // A block can carry on only through a heading that could be a wrapped header.
      if not all[at..end].all(line => fits_between_headers(line.text)) { break }
      heading = heading else kept.size
      kept.push(all[end - 1])
    } else if size == 0 and kinds[at] != :marked {
      kept.push(all[at])
    }

    at = end
  }

  above_heading = heading else kept.size
  Unmarked { lines: kept, above_heading }
}

// Below an attribution, such a line begins an earlier message that runs to the ticket's end.
fn begins_message(kind: Kind) -> Bool { kind is not :blank | :marked | :divider }

// The kind of the first line that isn't blank, or :blank if there's none.
fn next_kind(below: [Line]) -> Kind {
  claim result == first_kind(below)

  for line in below {
    kind = kind_of(line.text)
    if kind != :blank { return kind }
  }

  :blank
}

// How many of the first `limit` lines come before any headers that start a quote.
fn count_above_headers(all: [Line], limit: Size) -> Size {
  proved require is_first_heading(all, limit)
  claim result <= all.size and all[..result] == above_message(all)

  var follows_header = false
  for at, line in all[..limit] {
    invariant all[..at] + above_message(all[at..]) == above_message(all)
    invariant if follows_header {
      not (run_has(all[at..], :sender) and run_has(all[at..], :header))
    }

    kind = kind_of(line.text)
    if kind == :sender and next_kind(all[at + 1..]) == :header { return at }

    // Each run of headers is tried just once, from its first line.
    is_header = kind is :sender | :header
    if is_header and not follows_header and starts_with_header_block(all[at..]) { return at }
    follows_header = is_header or (follows_header and fits_between_headers(line.text))
  }

  limit
}

// A header block is a run of header lines, in any order, that has a "From:" and one other. The
// first of these lines is a header.
fn starts_with_header_block(all: [Line]) -> Bool {
  claim result == (run_has(all, :sender) and run_has(all, :header))

  var has_sender = false, has_other = false
  for at, line in all {
    invariant run_has(all, :sender) == (has_sender or run_has(all[at..], :sender))
    invariant run_has(all, :header) == (has_other or run_has(all[at..], :header))

    match kind_of(line.text) {
      :sender => has_sender = true
      :header => has_other = true
      else => if not fits_between_headers(line.text) { break }
    }
  }

  has_sender and has_other
}

spec fn first_kind(all: [Line]) -> Kind {
  line = all.first() else return :blank
  if kind_of(line.text) == :blank { first_kind(all[1..]) } else { kind_of(line.text) }
}

spec fn kind_at(all: [Line], at: Size) -> Kind {
  if at < all.size { kind_of(all[at].text) } else { :blank }
}

spec fn attribution_size(all: [Line]) -> Size {
  claim result <= all.size

  attributions.line_count(kind_at(all, 0).part(), kind_at(all, 1).part(), kind_at(all, 2).part())
}

// The lines begin with a run of headers and what fits between them, and one is of this kind.
spec fn run_has(all: [Line], wanted: Kind) -> Bool {
  line = all.first() else return false
  kind = kind_of(line.text)
  (kind is :sender | :header or fits_between_headers(line.text))
    and (kind == wanted or run_has(all[1..], wanted))
}

pub spec fn own_part(all: [Line]) -> [Line] { above_message(unmarked_part(all)) }

pub spec fn unmarked_part(all: [Line]) -> [Line] {
  claim every line in result { all.has(line) }

  line = all.first() else return []
  size = attribution_size(all)
  end = max(size, 1)
  rest = unmarked_part(all[end..])
  if kind_of(line.text) == :divider or (size > 0 and begins_message(first_kind(all[end..]))) {
    return if all_fit(all[..end]) { [all[end - 1]] + rest } else { [] }
  }

  if size == 0 and kind_of(line.text) != :marked { [line] + rest } else { rest }
}

spec fn all_fit(all: [Line]) -> Bool {
  every line in all { fits_between_headers(line.text) }
}

// The lines above the first heading or header block, where an earlier message begins.
spec fn above_message(all: [Line]) -> [Line] {
  claim result.is_prefix_of(all)

  line = all.first() else return []
  kind = kind_of(line.text)
  if ends_heading(kind) { return [] }
  if kind is :sender | :header and run_has(all, :sender) and run_has(all, :header) { return [] }
  if kind == :sender and first_kind(all[1..]) == :header { return [] }
  [line] + above_message(all[1..])
}

// It's a divider, or the last line of an attribution that's known without those above it.
spec fn ends_heading(kind: Kind) -> Bool {
  kind == :divider or (kind is :attribution(part) and attributions.stands_alone(part))
}

// `at` is the first line that ends a heading, or the number of lines if none does.
spec fn is_first_heading(all: [Line], at: Size) -> Bool {
  at <= all.size
    and (at == all.size or ends_heading(kind_of(all[at].text)))
    and every line in all[..at] { not ends_heading(kind_of(line.text)) }
}
