// Reads a help desk's export of its tickets.
import csv
import ./old_scorer { Count }
import ./priority { Priority }

pub type Id = Text where not it.is_blank(), "can't be blank"

pub data Ticket {
  id: Id,
  subject: Text? = none,
  text: Text,
  people_affected: Count,
  manual_priority: Priority? = none,  // Someone set this by hand, so it stays.
  staff_priority: Priority? = none,  // What staff think it should be. This only judges the scorers.
}

Ticket is csv.Csv

pub data DuplicateId { id: Text }

DuplicateId is Shown {
  fn text(self) -> LogLine { "two tickets have the id {@id}" }
}

pub fn parse(export: Str) -> List<Ticket> {
  // If manual_priority could be left out too, a slip in its heading would discard those priorities.
  options = csv.RecordOptions { allow_missing: ["subject", "staff_priority"] }
  tickets = csv.decode<Ticket>(export, ',', options)

  var ids = Set<Text>()
  for ticket in tickets {
    if ids.has(ticket.id) { fail DuplicateId { id: ticket.id } }
    ids.add(ticket.id)
  }

  tickets
}
