// Reads a CSV file of tickets, and prints a report on their old and new priorities.
import cli
import error
import io
import system
import ./comparison { Comparison }
import ./desks { Desk }
import ./phrases_file
import ./report
import ./tickets { Ticket }

// Works out help desk tickets' priorities from their words.
data Options {
  phrases: cli.File?,  // the desk's own phrases, as CSV with the columns phrase, topic and points
  command: Command,
}

type Command =
  | triage(file: cli.FileOrDash)  // list old and new priorities, and the corrections between them
  // show each step for one ticket, and the span of each point
  | explain(file: cli.FileOrDash, id: Text)
  | compare(file: cli.FileOrDash)  // show what helps or harms, going by staff judgments

Options is cli.Cli { phrases as "--phrases FILE", command as "COMMAND" }

fn read_tickets(file: cli.FileOrDash) -> List<Ticket> {
  bytes = io.reader_or_stdin(file.path()).read_all()
  tickets.parse(bytes.utf8() else fail error.other("the tickets aren't in UTF-8"))
}

fn read_desk(file: cli.File) -> Desk {
  phrases_file.parse(io.read(file.path())) catch e {
    fail error.other("the phrases file: {system.unquoted_line("{e}")}")
  }
}

fn run(options: Options) -> Text {
  desk = options.phrases.map(file => read_desk(file))
  match options.command {
    :triage(file) => report.priorities(read_tickets(file), desk)
    :explain(file, id) => {
      all = read_tickets(file)
      ticket =
        all.first_where(other => other.id == id) else fail error.other("no ticket has the id {id}")
      report.explanation(ticket, desk)
    }
    :compare(file) => {
      results = Comparison.of(read_tickets(file), desk)
      if results.compared == 0 {
        fail error.other(
          "no ticket has a staff_priority and no manual_priority, so there's nothing to compare"
        )
      }

      report.findings(results)
    }
  }
}

fn main() -> u8 {
  options = cli.read<Options>("ticket-priority") catch e { return cli.report(e) }
  output = run(options) catch e {
    return io.report(2, "ticket-priority: {system.unquoted_line("{e}")}")
  }

  io.with_stdout(add => add(output)) catch e {
    return io.report(3, "ticket-priority: the output is incomplete: {e}")
  }

  0
}
