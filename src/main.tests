// These tests run the real main, and the real Python, on a simulated machine. They cover what each
// command prints and refuses. The files in tests/ use the same helpers, each for one kind of rule.
import server/scenarios { CommandResult, run_command, write_file }
import ./priority { Priority }

pub fn with_tool(scene: fn()) { scenarios.run(main, autostart: false, scene) }

pub data Row {
  id: Text,
  text: Text,
  people: Int,
  manual: Priority?,
  staff: Priority?,
  subject: Text?,
}

pub fn ticket(
  id: Str,
  text: Str,
  people: Int = 1,
  manual: Priority? = none,
  staff: Priority? = none,
  subject: Str? = none,
) -> Row {
  Row { id, text, people, manual, staff, subject }
}

// It has the column of subjects only if some ticket has one, even an empty one.
pub fn csv_of(tickets: [Row]) -> Text {
  has_subjects = tickets.any(row => row.subject is not none)
  var file = "id,text,people_affected,manual_priority,staff_priority"
  file.add(if has_subjects { ",subject\n" } else { "\n" })
  for row in tickets {
    (manual, staff) = (row.manual?.name else "", row.staff?.name else "")
    file.add("{row.id},{cell(row.text)},{row.people},{manual},{staff}")
    file.add(if has_subjects { ",{cell(row.subject else "")}\n" } else { "\n" })
  }

  file
}

fn cell(text: Str) -> Text {
  is_plain = text.bytes.all(byte => byte is not ',' | '"' | '\n' | '\r')
  if is_plain { text } else { "\"{text.replace("\"", "\"\"")}\"" }
}

// Runs a command with the tickets as its standard input, and any rows of a phrases file.
pub fn run_on(command: Str, tickets: [Row], desk: Str? = none) -> CommandResult {
  rows = desk else return run_command(command, input: csv_of(tickets))
  write_file("desk.csv", "phrase,topic,points\n{rows}")
  run_command("{command} --phrases desk.csv", input: csv_of(tickets))
}

// What triage prints for one ticket, after its id.
pub fn triaged(text: Str, people: Int = 1, manual: Priority? = none) -> Text {
  outcome = run_on("triage -", [ticket("a", text, people, manual)])
  expect outcome.exit_code == 0
  outcome.stdout.lines()[1].words().list()[1..].join(" ")
}

pub fn refusal(message: Str) -> CommandResult {
  CommandResult { exit_code: 2, stderr: "ticket-priority: {message}\n" }
}

pub const five_tickets: List<Row> = [
  ticket("a", "The download is not urgent", staff: :low),
  ticket("b", "Server\ndown!", people: 60, staff: :critical),
  ticket("c", "Hello", manual: :high, staff: :low),
  ticket("d", "Broken, broken", staff: :normal),
  ticket("e", "It crashed", staff: :normal),
]

test "triage names the corrections that changed each priority" with scenarios {
  stdout = """
    ticket  old     new       why
    a       high    low       word boundaries (high to normal), negation (normal to low)
    b       high    critical  word boundaries (high to critical)
    c       high    high      set by hand
    d       normal  low       repeats (normal to low)
    e       normal  normal    unchanged

    """

  with_tool(() => {
    write_file("in", csv_of(five_tickets))
    expect run_command("triage in") == CommandResult { stdout }
    expect run_on("triage -", five_tickets) == CommandResult { stdout }
    expect run_on("triage -", []).stdout == "ticket  old  new  why\n"
  })
}

test "triage goes by the table, on each side of its edges" with scenarios {
  tickets = [
    ticket("T1", "It is broken", people: 0),
    ticket("T2", "It is broken", people: 9),
    ticket("T3", "It is broken", people: 10),
    ticket("T4", "It is urgent", people: 9),
    ticket("T5", "It is urgent", people: 10),
    ticket("T6", "Broken and urgent", people: 50),
    ticket("T7", "An outage", people: 49),
    ticket("T8", "An outage", people: 50),
    ticket("T9", "An urgent outage", people: 2),
    ticket("T10", "Ransomware"),
    ticket("T11", "Ransomware", people: 2),
  ]

  stdout = """
    ticket  old       new       why
    T1      low       low       unchanged
    T2      low       low       unchanged
    T3      normal    normal    unchanged
    T4      normal    normal    unchanged
    T5      high      high      unchanged
    T6      high      high      unchanged
    T7      high      high      unchanged
    T8      critical  critical  unchanged
    T9      high      high      unchanged
    T10     high      high      unchanged
    T11     critical  critical  unchanged

    """

  with_tool(() => {
    expect run_on("triage -", tickets) == CommandResult { stdout }
  })
}

table Sentence | text: Str {
  quoted       | "> outage"
  partial      | "Download"
  wrapped      | "I can’t\nwork"
  nested       | "Scroll down"
  denied       | "No virus"
  plain        | "Urgent"
}

// The claims stop short of what's printed.
test "triage prints a priority set by hand, or else each change from the old to the new" (
  sentences: List<Sentence>,
  people: u8,
  manual: Priority?,
) with scenarios {
  text = sentences.map(sentence => sentence.text).join("\n")
  with_tool(() => {
    row = triaged(text, Int(people), manual).words().list()
    (was, now, why) = (row[0], row[1], row[2..].join(" "))
    if manual is some(priority) {
      expect was == priority.name and now == priority.name and why == "set by hand"
      return
    }

    var reached = copy was
    changes = if why == "unchanged" { List<Str>() } else { why.split_text(", ") }
    for change in changes {
      (from, some(to)) = change.cut_text(" to ") else panic("a change has two priorities")
      expect from.ends_with(" ({reached}") and to != "{reached})"
      reached = to.trim_suffix(")")
    }

    expect reached == now
  })
}

test "explain shows each step, and the span of each point" with scenarios {
  text = "Café Server\n> outage\ndown, DOWN. Not urgent: scroll down to see the data  loss"
  stdout = """
    critical for 2 people: unchanged

    step             points  priority
    old scorer           18  critical
    quoted mail          12  critical
    word boundaries      24  critical
    longest phrase       18  critical
    negation             15  critical
    repeats              12  critical

    bytes         text         points  why
    6..12 22..26  Server down       6  outage
    22..26        down              0  a longer phrase wins
    28..32        DOWN              0  its topic scores once
    38..44        urgent            0  negated
    46..57        scroll down       0  harmless
    53..57        down              0  a longer phrase wins
    69..79        data  loss        6  lost data

    """

  with_tool(() => {
    expect run_on("explain - a", [ticket("a", text, people: 2)]) == CommandResult { stdout }

    write_file("in", csv_of(five_tickets))
    expect run_command("explain in c").stdout.starts_with("high for 1 person: set by hand\n")
    expect run_command("explain in c").stdout
      .ends_with("No phrase was found outside quoted mail.\n")
    expect run_command("explain in z") == refusal("no ticket has the id z")
  })
}

test "explain shows even a harmless phrase as negated" with scenarios {
  tickets = [
    ticket(
      "T1",
      "Café server\n> outage\ndown. Not urgent: scroll down. No virus, not no idea",
      people: 2,
    ),
  ]
  stdout = """
    high for 2 people: negation (critical to high)

    step             points  priority
    old scorer           19  critical
    quoted mail          13  critical
    word boundaries      19  critical
    longest phrase       13  critical
    negation              6  high
    repeats               6  high

    bytes         text         points  why
    6..12 22..26  server down       6  outage
    22..26        down              0  a longer phrase wins
    32..38        urgent            0  negated
    40..51        scroll down       0  harmless
    47..51        down              0  a longer phrase wins
    56..61        virus             0  negated
    67..74        no idea           0  negated

    """

  with_tool(() => {
    expect run_on("explain - T1", tickets) == CommandResult { stdout }
  })
}

test "explain shows the points of a ticket that was set by hand" with scenarios {
  tickets = [ticket("T1", "Thanks.\n> The server is down", people: 60, manual: :low)]
  stdout = """
    low for 60 people: set by hand

    step             points  priority
    old scorer            9  low
    quoted mail           0  low
    word boundaries       0  low
    longest phrase        0  low
    negation              0  low
    repeats               0  low

    No phrase was found outside quoted mail.

    """

  with_tool(() => {
    expect run_on("explain - T1", tickets) == CommandResult { stdout }
  })
}

test "explain shows a tab inside a phrase as a space" with scenarios {
  stdout = """
    high for 1 person: word boundaries (normal to high)

    step             points  priority
    old scorer            3  normal
    quoted mail           3  normal
    word boundaries       9  high
    longest phrase        6  high
    negation              6  high
    repeats               6  high

    bytes  text         points  why
    0..11  server down       6  outage
    7..11  down              0  a longer phrase wins

    """

  with_tool(() => {
    expect run_on("explain - a", [ticket("a", "server\tdown")]) == CommandResult { stdout }
  })
}

test "compare reports which corrections and phrases help or harm" with scenarios {
  tickets = five_tickets + [
    ticket("f", "Critical path", staff: :low),
    ticket("g", "Hello"),
    ticket("h", "No end to the outage", staff: :high),
  ]

  stdout = """
    Compared 6 tickets with staff judgments. Left out: 1 set by hand, 1 not judged.

    scorer  agrees  too high  too low  levels off
    old          3         2        1           4
    new          3         1        2           4

    correction       helped  harmed  net levels  verdict
    quoted mail           0       0           0  no effect
    word boundaries       2       0           2  helps
    longest phrase        0       0           0  no effect
    negation              1       1          -1  mixed: harms h
    repeats               0       1          -1  harms d

    phrase       helped  harmed  net levels  verdict
    critical          0       1          -1  harms f
    crashed           1       0           1  helps
    server down       1       0           1  helps

    still differs  new     staff
    d              low     normal
    f              normal  low
    h              low     high

    """

  with_tool(() => {
    expect run_on("compare -", tickets) == CommandResult { stdout }
    expect run_on("compare -", [ticket("a", "Hello")]) == refusal(
      "no ticket has a staff_priority and no manual_priority, so there's nothing to compare"
    )
  })
}

test "compare credits each correction, and a harmless phrase" with scenarios {
  tickets = [
    ticket("T1", "The download is not urgent", staff: :low),
    ticket("T2", "No end to the outage", staff: :high),
    ticket("T3", "Critical path", staff: :low),
    ticket("T4", "Please scroll down", staff: :low),
    ticket("T5", "Broken, broken", staff: :normal),
    ticket("T6", "Thanks\n> outage", staff: :low),
    ticket("T7", "Outage", manual: :low, staff: :high),
    ticket("T8", "Hello"),
  ]

  stdout = """
    Compared 6 tickets with staff judgments. Left out: 1 set by hand, 1 not judged.

    scorer  agrees  too high  too low  levels off
    old          2         4        0           6
    new          3         1        2           4

    correction       helped  harmed  net levels  verdict
    quoted mail           1       0           2  helps
    word boundaries       1       0           1  helps
    longest phrase        1       0           1  helps
    negation              1       1          -1  mixed: harms T2
    repeats               0       1          -1  harms T5

    phrase       helped  harmed  net levels  verdict
    critical          0       1          -1  harms T3
    scroll down       1       0           1  helps

    still differs  new     staff
    T2             low     high
    T3             normal  low
    T5             low     normal

    """

  with_tool(() => {
    expect run_on("compare -", tickets) == CommandResult { stdout }
  })
}

test "bad input is refused before anything is printed" with scenarios {
  with_tool(() => {
    expect run_command("triage x") == refusal("\"x\": no such file or folder")
    expect run_on("triage -", five_tickets + [ticket("a", "")])
      == refusal("two tickets have the id a")
    expect run_on("triage -", five_tickets + [ticket("f", "", people: -1)])
      == refusal("people_affected: must be at least 0, on line 8")
    expect run_command("triage -", input: "id,text,people_affected\nT1,Outage,1\n")
      == refusal("manual_priority: there's no column with this name, on line 1")
    expect run_command("triage -", input: "")
      == refusal("id: there's no column with this name, on line 1")
    write_file("latin", [0xe9])
    expect run_command("triage latin") == refusal("the tickets aren't in UTF-8")
    expect run_command("").exit_code == 2
  })
}
