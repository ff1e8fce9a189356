// The text that each command prints.
import unicode
import ./mentions { Mention }
import ./score { Score }
import ./tickets { Ticket }
import ./triage { Triage }

// A row for each ticket, with the corrections that changed its priority.
pub fn priorities(all: [Ticket]) -> Text {
  var rows: List<List<Text>> = [["ticket", "old", "new", "why"]]
  for ticket in all {
    triaged = Triage.of(ticket)
    rows.push([ticket.id, triaged.was.priority.name, triaged.now.priority.name, why(triaged)])
  }

  unicode.format_table(rows, [])
}

fn why(triaged: Triage) -> Text {
  if triaged.ticket.manual_priority is not none { return "set by hand" }

  changes = triaged.steps.filter(step => step.is_change())
  if changes.is_empty() { return "unchanged" }

  changes
    .map(step => "{step.correction.label} ({step.before.priority} to {step.after.priority})")
    .join(", ")
}

// The points and the priority after each correction, and then what became of each phrase.
pub fn explanation(ticket: Ticket) -> Text {
  triaged = Triage.of(ticket)
  people = ticket.people_affected.with_noun("person", "people")
  heading = "{triaged.now.priority} for {people}: {why(triaged)}\n"
  [heading, step_table(triaged), mention_table(ticket.text, triaged.score)].join("\n")
}

fn step_table(triaged: Triage) -> Text {
  var rows: List<List<Text>> = [["step", "points", "priority"]]
  rows.push(["old scorer", "{triaged.was.points}", triaged.was.priority.name])
  for step in triaged.steps {
    rows.push([step.correction.label, "{step.after.points}", step.after.priority.name])
  }

  unicode.format_table(rows, [:left, :right])
}

fn mention_table(text: Str, score: Score) -> Text {
  if score.mentions.is_empty() { return "No phrase was found outside quoted mail.\n" }

  var rows: List<List<Text>> = [["bytes", "text", "points", "why"]]
  for mention in score.mentions {
    spans = mention.spans(text)
    is_awarded = score.awards.has(mention)
    rows.push([
      spans.map(span => "{span.start}..{span.end}").join(" "),
      spans.map(span => text[span.start..span.end]).join(" "),
      if is_awarded { "{mention.phrase.points}" } else { "0" },
      if is_awarded {
        mention.phrase.topic.name.replace("_", " ")
      } else {
        why_not_awarded(mention)
      },
    ])
  }

  unicode.format_table(rows, [:left, :left, :right])
}

fn why_not_awarded(mention: Mention) -> Str {
  match mention.standing {
    :overlapped => "a longer phrase wins"
    :negated => "negated"
    :affirmed if mention.phrase.topic == :harmless => "harmless"
    :affirmed => "its topic scores once"
  }
}
