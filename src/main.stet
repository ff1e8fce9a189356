// Reads a CSV file of tickets, and prints a report on their old and new priorities.
import cli
import error
import io
import system
import ./comparison { Comparison }
import ./report
import ./tickets { Ticket }

// Works out help desk tickets' priorities from their words.
type Command =
  | triage(file: cli.FileOrDash)  // list old and new priorities, and the corrections between them
  // show each step for one ticket, and the span of each point
  | explain(file: cli.FileOrDash, id: Text)
  | compare(file: cli.FileOrDash)  // show what helps or harms, going by staff judgments

Command is cli.Cli

fn read_tickets(file: cli.FileOrDash) -> List<Ticket> {
  bytes = io.reader_or_stdin(file.path()).read_all()
  tickets.parse(bytes.utf8() else fail error.other("the tickets aren't in UTF-8"))
}

fn run(command: Command) -> Text {
  match command {
    :triage(file) => report.priorities(read_tickets(file))
    :explain(file, id) => {
      all = read_tickets(file)
      ticket =
        all.first_where(other => other.id == id) else fail error.other("no ticket has the id {id}")
      report.explanation(ticket)
    }
    :compare(file) => {
      results = Comparison.of(read_tickets(file))
      if results.compared == 0 {
        fail error.other(
          "no ticket has a staff_priority and no manual_priority, so there's nothing to compare"
        )
      }

      report.findings(results)
    }
  }
}

fn main() -> u8 {
  command = cli.read<Command>("ticket-priority") catch e { return cli.report(e) }
  output = run(command) catch e {
    return io.report(2, "ticket-priority: {system.unquoted_line("{e}")}")
  }

  io.with_stdout(add => add(output)) catch e {
    return io.report(3, "ticket-priority: the output is incomplete: {e}")
  }

  0
}
