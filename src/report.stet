// The text that each command prints.
import unicode
import ./tickets { Ticket }
import ./triage { Triage }

// A row for each ticket, with the corrections that changed its priority.
pub fn priorities(all: [Ticket]) -> Text {
  var rows: List<List<Text>> = [["ticket", "old", "new", "why"]]
  for ticket in all {
    triaged = Triage.of(ticket)
    rows.push([ticket.id, triaged.was.priority.name, triaged.now.priority.name, why(triaged)])
  }

  unicode.format_table(rows, [])
}

fn why(triaged: Triage) -> Text {
  if triaged.ticket.manual_priority is not none { return "set by hand" }

  changes = triaged.steps.filter(step => step.is_change())
  if changes.is_empty() { return "unchanged" }

  changes
    .map(step => "{step.correction.label} ({step.before.priority} to {step.after.priority})")
    .join(", ")
}
