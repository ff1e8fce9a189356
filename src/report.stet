// The text that each command prints.
import unicode
import ./comparison { Agreement, Comparison, Impact, Miss }
import ./desks { Desk }
import ./mentions { Mention }
import ./phrases { harmless, plain_form }
import ./score { Score, source_of }
import ./tickets { Ticket }
import ./triage { Triage }

// A row for each ticket, with the corrections that changed its priority.
pub fn priorities(all: [Ticket], desk: Desk?) -> Text {
  var rows: List<List<Text>> = [["ticket", "old", "new", "why"]]
  for ticket in all {
    triaged = Triage.of(ticket, desk)
    rows.push([ticket.id, triaged.was.priority.name, triaged.now.priority.name, why(triaged)])
  }

  unicode.format_table(rows, [])
}

fn why(triaged: Triage) -> Text {
  if triaged.ticket.manual_priority is not none { return "set by hand" }

  changes = triaged.steps.filter(step => step.is_change())
  if changes.is_empty() { return "unchanged" }

  changes
    .map(step => "{step.correction.label} ({step.before.priority} to {step.after.priority})")
    .join(", ")
}

// The points and the priority after each correction, and then what became of each phrase.
pub fn explanation(ticket: Ticket, desk: Desk?) -> Text {
  triaged = Triage.of(ticket, desk)
  people = ticket.people_affected.with_noun("person", "people")
  heading = "{triaged.now.priority} for {people}: {why(triaged)}\n"
  [heading, step_table(triaged), mention_table(ticket, triaged.score)].join("\n")
}

fn step_table(triaged: Triage) -> Text {
  var rows: List<List<Text>> = [["step", "points", "priority"]]
  rows.push(["old scorer", "{triaged.was.points}", triaged.was.priority.name])
  for step in triaged.steps {
    rows.push([step.correction.label, "{step.after.points}", step.after.priority.name])
  }

  unicode.format_table(rows, [:left, :right])
}

fn mention_table(ticket: Ticket, score: Score) -> Text {
  if score.mentions.is_empty() { return "No phrase was found outside quoted mail.\n" }

  var rows: List<List<Text>> = [["bytes", "text", "points", "why"]]
  for mention in score.mentions {
    text = source_of(mention, ticket.text, ticket.subject) else panic("a mention has a source")
    spans = mention.spans(text)
    label = if mention.source == :subject { "subject " } else { "" }
    is_awarded = score.awards.has(mention)
    rows.push([
      label + spans.map(span => "{span.start}..{span.end}").join(" "),
      spans.map(span => printable(text[span.start..span.end])).join(" "),
      if is_awarded { "{mention.phrase.points}" } else { "0" },
      if is_awarded { mention.phrase.topic } else { why_not_awarded(mention) },
    ])
  }

  unicode.format_table(rows, [:left, :left, :right])
}

// A control character in a span only spaces its words, but a table would show it as U+FFFD.
fn printable(span: Str) -> Text {
  var shown = ""
  for char in span.chars {
    is_dropped_by_table = char is '\u{200e}' | '\u{200f}' | '\u{61c}'
    shown.push_char(if char.is_unsafe_to_print() and not is_dropped_by_table { ' ' } else { char })
  }

  shown
}

fn why_not_awarded(mention: Mention) -> Str {
  match mention.standing {
    :overlapped => "a longer phrase wins"
    :negated => "negated"
    :affirmed if mention.phrase.topic == harmless => "harmless"
    :affirmed => "its topic scores once"
  }
}

// How well each scorer agrees with staff, and which corrections and phrases help or harm.
pub fn findings(results: Comparison) -> Text {
  compared = results.compared.with_noun("ticket", "tickets")
  left_out = "{results.set_by_hand} set by hand, {results.unjudged} not judged"
  corrections = results.corrections.map((correction, impact) => (copy correction.label, impact))

  // The most harmful come first, as they're the ones to act on.
  phrases = results.phrases
    .map((keys, impact) => (plain_form(keys), impact))
    .filter(((_, impact)) => impact.helped > 0 or not impact.harmed.is_empty())
    .sorted_by(((text, impact)) => (impact.net, text))

  desk_rows = results.desk_rows.map((keys, impact) => (plain_form(keys), impact))

  var sections: List<Text> = [
    "Compared {compared} with staff judgments. Left out: {left_out}.\n",
    agreement_table(results),
    impact_table("correction", corrections),
  ]

  if not phrases.is_empty() { sections.push(impact_table("phrase", phrases)) }
  if not desk_rows.is_empty() { sections.push(impact_table("desk row", desk_rows)) }
  if not results.misses.is_empty() { sections.push(miss_table(results.misses)) }
  sections.join("\n")
}

fn agreement_table(results: Comparison) -> Text {
  var scorers: List<(Str, Agreement)> = [("old", results.old_scorer), ("new", results.new_scorer)]
  if results.built_in_scorer is some(counts) { scorers.insert(1, ("built in", counts)) }

  var rows: List<List<Text>> = [["scorer", "agrees", "too high", "too low", "levels off"]]
  for (name, counts) in scorers {
    rows.push([
      name,
      "{counts.same}",
      "{counts.too_high}",
      "{counts.too_low}",
      "{counts.levels_off}",
    ])
  }

  unicode.format_table(rows, [:left, :right, :right, :right, :right])
}

fn impact_table(heading: Str, impacts: [(Text, Impact)]) -> Text {
  var rows: List<List<Text>> = [[heading, "helped", "harmed", "net levels", "verdict"]]
  for (name, impact) in impacts {
    rows.push([name, "{impact.helped}", "{impact.harmed.size}", "{impact.net}", verdict(impact)])
  }

  unicode.format_table(rows, [:left, :right, :right, :right])
}

fn verdict(impact: Impact) -> Text {
  harmed = impact.harmed.join(", ")
  match (impact.helped > 0, not impact.harmed.is_empty()) {
    (false, false) => "no effect"
    (true, false) => "helps"
    (false, true) => "harms {harmed}"
    (true, true) => "mixed: harms {harmed}"
  }
}

fn miss_table(misses: [Miss]) -> Text {
  var rows: List<List<Text>> = [["still differs", "new", "staff"]]
  for miss in misses { rows.push([miss.id, miss.given.name, miss.staff.name]) }
  unicode.format_table(rows, [])
}
