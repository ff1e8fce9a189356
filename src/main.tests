// These tests run the real main, and the real Python, on a simulated machine.
import server/scenarios { CommandResult, run_command, write_file }
import ./priority { Priority }

fn with_tool(scene: fn()) { scenarios.run(main, autostart: false, scene) }

data Row { id: Text, text: Text, people: Int, manual: Priority?, staff: Priority?, subject: Text? }

fn ticket(
  id: Str,
  text: Str,
  people: Int = 1,
  manual: Priority? = none,
  staff: Priority? = none,
  subject: Str? = none,
) -> Row {
  Row { id, text, people, manual, staff, subject }
}

// It has the column of subjects only if some ticket has one, even an empty one.
fn csv_of(tickets: [Row]) -> Text {
  has_subjects = tickets.any(row => row.subject is not none)
  var file = "id,text,people_affected,manual_priority,staff_priority"
  file.add(if has_subjects { ",subject\n" } else { "\n" })
  for row in tickets {
    (manual, staff) = (row.manual?.name else "", row.staff?.name else "")
    file.add("{row.id},{cell(row.text)},{row.people},{manual},{staff}")
    file.add(if has_subjects { ",{cell(row.subject else "")}\n" } else { "\n" })
  }

  file
}

fn cell(text: Str) -> Text {
  is_plain = text.bytes.all(byte => byte is not ',' | '"' | '\n' | '\r')
  if is_plain { text } else { "\"{text.replace("\"", "\"\"")}\"" }
}

// Runs a command with the tickets as its standard input, and any rows of a phrases file.
fn run_on(command: Str, tickets: [Row], desk: Str? = none) -> CommandResult {
  rows = desk else return run_command(command, input: csv_of(tickets))
  write_file("desk.csv", "phrase,topic,points\n{rows}")
  run_command("{command} --phrases desk.csv", input: csv_of(tickets))
}

// What triage prints for one ticket, after its id.
fn triaged(text: Str, people: Int = 1, manual: Priority? = none) -> Text {
  outcome = run_on("triage -", [ticket("a", text, people, manual)])
  expect outcome.exit_code == 0
  outcome.stdout.lines()[1].words().list()[1..].join(" ")
}

fn refusal(message: Str) -> CommandResult {
  CommandResult { exit_code: 2, stderr: "ticket-priority: {message}\n" }
}

const five_tickets: List<Row> = [
  ticket("a", "The download is not urgent", staff: :low),
  ticket("b", "Server\ndown!", people: 60, staff: :critical),
  ticket("c", "Hello", manual: :high, staff: :low),
  ticket("d", "Broken, broken", staff: :normal),
  ticket("e", "It crashed", staff: :normal),
]

test "triage names the corrections that changed each priority" with scenarios {
  stdout = """
    ticket  old     new       why
    a       high    low       word boundaries (high to normal), negation (normal to low)
    b       high    critical  word boundaries (high to critical)
    c       high    high      set by hand
    d       normal  low       repeats (normal to low)
    e       normal  normal    unchanged

    """

  with_tool(() => {
    write_file("in", csv_of(five_tickets))
    expect run_command("triage in") == CommandResult { stdout }
    expect run_on("triage -", five_tickets) == CommandResult { stdout }
    expect run_on("triage -", []).stdout == "ticket  old  new  why\n"
  })
}

test "a problem that's given as the cause keeps its priority" with scenarios {
  with_tool(() => {
    expect triaged("Nobody can get in due to the outage", 80) == "critical critical unchanged"
    expect triaged("We have no internet due to an outage") == "high high unchanged"
    expect triaged("No phones OWING TO the outage") == "high high unchanged"
    expect triaged("We haven't fixed the mess caused by the ransomware", 2)
      == "critical critical unchanged"
    expect triaged("Nobody can print during the outage") == "high high unchanged"
    expect triaged("We have no internet due\nto an outage") == "high high unchanged"
    expect triaged("Not urgent due to the outage") == "high high unchanged"
  })
}

test "a cause that's denied doesn't score" with scenarios {
  with_tool(() => {
    expect triaged("It is not due to an outage") == "high low negation (high to low)"
    expect triaged("It wasn't caused by a virus") == "normal low negation (normal to low)"
    expect triaged("We were not hit by the outage") == "high low negation (high to low)"
    expect triaged("No calls during the night with no outage") == "high low negation (high to low)"
  })
}

test "\"no reply\" denies nothing" with scenarios {
  with_tool(() => {
    expect triaged("The no-reply mail server is down") == "high high unchanged"
    expect triaged("No reply about the outage") == "high high unchanged"
    expect triaged("No reply and no outage") == "high low negation (high to low)"
  })
}

test "\"shouldn't\" negates, and \"won't\" doesn't" with scenarios {
  with_tool(() => {
    expect triaged("It shouldn't be urgent") == "normal low negation (normal to low)"
    expect triaged("It SHOULDNT be urgent") == "normal low negation (normal to low)"
    expect triaged("It shouldn’t be urgent but the server is down") == "high high unchanged"
    expect triaged("It won't start with this virus") == "normal normal unchanged"
  })
}

test "a repeat raises the priority only by making a new phrase" with scenarios {
  with_tool(() => {
    expect triaged("down server") == "normal normal unchanged"
    expect triaged("down down server") == "high normal repeats (high to normal)"
    expect triaged("down server down") == "high high unchanged"
  })
}

test "mail quoted under headers in any order doesn't score" with scenarios {
  headers = "Date: Mon, 4 Jan 2027\nSubject: URGENT outage\nFrom: Ann Lee\nTo: Help desk"
  with_tool(() => {
    expect triaged("Thanks, all fixed.\n\n{headers}\n\nThe server is down.")
      == "high low quoted mail (high to low)"
    expect triaged("Thanks, all fixed.\n\nSubject: Hello\nFrom: Ann Lee\n\nThe server is down.")
      == "high low quoted mail (high to low)"
    expect triaged("Subject: outage\nDate: today\n\nPlease call me.") == "high high unchanged"
    expect triaged("Subject: urgent\n\nFrom: Ann Lee\nSent: Monday\n\nThe server is down.")
      == "high normal quoted mail (high to normal)"
  })
}

test "a marked line among the headers doesn't make their message score" with scenarios {
  with_tool(() => {
    expect triaged("Thanks\nFrom: Ann{each("", "\n> hi")}\nSent: Monday\nThe server is down")
      == "high low quoted mail (high to low)"
  })
}

test "a wrapped header, or one of another name, doesn't make a block's message score"
    with scenarios {
  body = "\n\nThe server is down."
  with_tool(() => {
    for text in [
      "Thanks, all fixed.\n\nFrom: Ann Lee\nMessage-ID: <1@example.com>\nDate: Monday{body}",
      "Thanks.\n\nFrom: Ann Lee\nIMPORTANCE: High\nBcc: Bo\nX-Mailer: Post 2\nSubject: Hello{body}",
      "Thanks.\n\nFrom: Ann Lee\n<ann@example.com>\nSent: Monday{body}",
      "Thanks.\n\nSubject: Outage in the\n\tEast wing\nFrom: Ann Lee\nTo: Help desk\n\nHello",
      "Thanks.\n\nFrom: Ann Lee\nReceived: from mail\n by post\n> Hello\nTo: Help desk{body}",
    ] {
      expect (text, triaged(text)) == (text, "high low quoted mail (high to low)")
    }
  })
}

test "a wrapped header that reads like a heading doesn't make its block score" with scenarios {
  line = each(" forwarded message", "\tAnn Lee wrote:", "Thread-Topic: Ann wrote:")
  with_tool(() => {
    expect triaged("Thanks.\n\nSubject: Outage, as\n{line}\nFrom: Ann Lee\n\nHello")
      == "high low quoted mail (high to low)"
  })
}

test "headers are the author's outside a block, and an ordinary line splits one" with scenarios {
  with_tool(() => {
    expect triaged("From: Ann Lee\nProblem: server is down\nDate: today") == "high high unchanged"
    expect triaged("From: Ann Lee\nE-mail: ann@example.com\nThe server is down.")
      == "high high unchanged"
    expect triaged("Follow-up: urgent\nFrom: Ann Lee\nSent: Monday\n\nThe server is down.")
      == "high normal quoted mail (high to normal)"
    expect triaged("Subject: outage\n\n  Please call me.\nFrom: Ann Lee") == "high high unchanged"
  })
}

test "the times of an outage don't hide it" with scenarios {
  with_tool(() => {
    expect triaged("From: 9:00\nTo: 11:00\nThe server is down.") == "high high unchanged"
    expect triaged("Date: 4 Jan\nFrom: 09:00 am\nTo: 11:00 am\nWe had an outage.", 50)
      == "critical critical unchanged"
    expect triaged("Thanks.\n\nFrom: 3D Print Shop\nSent: Monday\n\nThe server is down.")
      == "high low quoted mail (high to low)"

    quote = "From: Ann Lee\nSent: Monday\n\nThe server is down."
    expect triaged("From: 9:00\nTo: 11:00\nIt is urgent.\n\n{quote}")
      == "high normal quoted mail (high to normal)"
  })
}

test "mail quoted under an attribution between hyphens doesn't score" with scenarios {
  dated = "---- On Mon, 04 Jan 2027 09:12:00 Ann <ann@example.com> wrote ----"
  undated = "-- on Monday the emergency desk wrote: --"
  with_tool(() => {
    expect triaged("Thanks, all fixed.\n\n{dated}\nThe server is down.")
      == "high low quoted mail (high to low)"
    expect triaged("Thanks.\n{undated}\n> Any news?\nThe server is down.")
      == "high low quoted mail (high to low)"
    expect triaged("---- On the second floor ----\nThere is an outage.") == "high high unchanged"
  })
}

test "mail quoted under any spelling of \"On … wrote:\" doesn't score" with scenarios {
  attribution = each(
    "On Monday, Ann van Dyke wrote:",
    "*On 4 Jan 2027, Ann wrote:*",
    "ON 4 JAN 2027, ANN WROTE:",
    "ann lee <ann@example.com> wrote:",
  )

  with_tool(() => {
    expect triaged("Thanks\n\n{attribution}\nThe server is down")
      == "high low quoted mail (high to low)"
    expect triaged("Thanks\n\nOn Monday, the emergency desk wrote:\n> Any news?")
      == "normal low quoted mail (normal to low)"
  })
}

test "typography doesn't change a priority" with scenarios {
  with_tool(() => {
    expect triaged("A non\u{2011}urgent request") == "normal low longest phrase (normal to low)"
    expect triaged("I'm locked\u{2010}out") == "low normal word boundaries (low to normal)"
    for denied in ["It isn‘t urgent", "It isn´t urgent", "It's not\n\u{a0}urgent"] {
      expect triaged(denied) == "normal low negation (normal to low)"
    }
  })
}

test "typography doesn't hide a quote" with scenarios {
  start = each(
    "On\u{a0}4 Jan 2027 at 09:30, Ann wrote:\n",
    "\u{202a}On 4 Jan 2027 at 09:30, \u{202b}Ann\u{202c} wrote:\u{202c}\n",
    "\u{200b}From: Ann\nSent: Monday\n",
    "\u{feff}> ",
  )

  with_tool(() => {
    expect triaged("Thanks\n{start}The server is down") == "high low quoted mail (high to low)"
  })
}

test "an author's account of when a problem began isn't taken for a quote" with scenarios {
  text = each(
    "On 4 Jan at 9:30 we had an outage\n\nAnn Lee wrote:\n> Any problems?",
    "On 4 Jan at 9:30 we had an outage.\nAnn Lee wrote:\n> Any problems?",
    "On 4 Jan at 9:30 mail stopped, and <10% reaches help@example.com\nIt's an outage",
  )

  with_tool(() => { expect triaged(text) == "high high unchanged" })
}

test "the sender's name in a wrapped attribution doesn't score" with scenarios {
  attribution = each(
    "On 1/4/27, Emergency Desk <\nhelp@example.com> wrote:",
    "On Mon, 4 Jan 2027 at 09.30, Emergency Desk\n<help@example.com> wrote:",
    "On Mon, 4 Jan 2027 at 09:30, Emergency Desk <\nhelp@example.com>\nwrote:",
  )

  with_tool(() => {
    expect triaged("Thanks\n\n{attribution}\n> Any news?")
      == "normal low quoted mail (normal to low)"
  })
}

table Sentence | text: Str {
  quoted       | "> outage"
  partial      | "Download"
  wrapped      | "I can’t\nwork"
  nested       | "Scroll down"
  denied       | "No virus"
  plain        | "Urgent"
}

// The claims stop short of what's printed.
test "triage prints a priority set by hand, or else each change from the old to the new" (
  sentences: List<Sentence>,
  people: u8,
  manual: Priority?,
) with scenarios {
  text = sentences.map(sentence => sentence.text).join("\n")
  with_tool(() => {
    row = triaged(text, Int(people), manual).words().list()
    (was, now, why) = (row[0], row[1], row[2..].join(" "))
    if manual is some(priority) {
      expect was == priority.name and now == priority.name and why == "set by hand"
      return
    }

    var reached = copy was
    changes = if why == "unchanged" { List<Str>() } else { why.split_text(", ") }
    for change in changes {
      (from, some(to)) = change.cut_text(" to ") else panic("a change has two priorities")
      expect from.ends_with(" ({reached}") and to != "{reached})"
      reached = to.trim_suffix(")")
    }

    expect reached == now
  })
}

test "explain shows each step, and the span of each point" with scenarios {
  text = "Café Server\n> outage\ndown, DOWN. Not urgent: scroll down to see the data  loss"
  stdout = """
    critical for 2 people: unchanged

    step             points  priority
    old scorer           18  critical
    quoted mail          12  critical
    word boundaries      24  critical
    longest phrase       18  critical
    negation             15  critical
    repeats              12  critical

    bytes         text         points  why
    6..12 22..26  Server down       6  outage
    22..26        down              0  a longer phrase wins
    28..32        DOWN              0  its topic scores once
    38..44        urgent            0  negated
    46..57        scroll down       0  harmless
    53..57        down              0  a longer phrase wins
    69..79        data  loss        6  lost data

    """

  with_tool(() => {
    expect run_on("explain - a", [ticket("a", text, people: 2)]) == CommandResult { stdout }

    write_file("in", csv_of(five_tickets))
    expect run_command("explain in c").stdout.starts_with("high for 1 person: set by hand\n")
    expect run_command("explain in c").stdout
      .ends_with("No phrase was found outside quoted mail.\n")
    expect run_command("explain in z") == refusal("no ticket has the id z")
  })
}

test "explain shows a tab inside a phrase as a space" with scenarios {
  stdout = """
    high for 1 person: word boundaries (normal to high)

    step             points  priority
    old scorer            3  normal
    quoted mail           3  normal
    word boundaries       9  high
    longest phrase        6  high
    negation              6  high
    repeats               6  high

    bytes  text         points  why
    0..11  server down       6  outage
    7..11  down              0  a longer phrase wins

    """

  with_tool(() => {
    expect run_on("explain - a", [ticket("a", "server\tdown")]) == CommandResult { stdout }
  })
}

test "compare reports which corrections and phrases help or harm" with scenarios {
  tickets = five_tickets + [
    ticket("f", "Critical path", staff: :low),
    ticket("g", "Hello"),
    ticket("h", "No end to the outage", staff: :high),
  ]

  stdout = """
    Compared 6 tickets with staff judgments. Left out: 1 set by hand, 1 not judged.

    scorer  agrees  too high  too low  levels off
    old          3         2        1           4
    new          3         1        2           4

    correction       helped  harmed  net levels  verdict
    quoted mail           0       0           0  no effect
    word boundaries       2       0           2  helps
    longest phrase        0       0           0  no effect
    negation              1       1          -1  mixed: harms h
    repeats               0       1          -1  harms d

    phrase       helped  harmed  net levels  verdict
    critical          0       1          -1  harms f
    crashed           1       0           1  helps
    server down       1       0           1  helps

    still differs  new     staff
    d              low     normal
    f              normal  low
    h              low     high

    """

  with_tool(() => {
    expect run_on("compare -", tickets) == CommandResult { stdout }
    expect run_on("compare -", [ticket("a", "Hello")]) == refusal(
      "no ticket has a staff_priority and no manual_priority, so there's nothing to compare"
    )
  })
}

const samples: [u8] = embed "../samples/tickets.csv"

test "the samples give the figures that README.md quotes" with scenarios {
  with_tool(() => {
    write_file("samples", samples)
    printed =
      run_command("compare samples").stdout.lines().map(line => line.words().list().join(" "))
    expect printed[0].starts_with("Compared 34 tickets")
    expect printed[3] == "old 13 18 3 28" and printed[4] == "new 24 3 7 12"
  })
}

test "bad input is refused before anything is printed" with scenarios {
  with_tool(() => {
    expect run_command("triage x") == refusal("\"x\": no such file or folder")
    expect run_on("triage -", five_tickets + [ticket("a", "")])
      == refusal("two tickets have the id a")
    expect run_on("triage -", five_tickets + [ticket("f", "", people: -1)])
      == refusal("people_affected: must be at least 0, on line 8")
    expect run_command("triage -", input: "")
      == refusal("id: there's no column with this name, on line 1")
    write_file("latin", [0xe9])
    expect run_command("triage latin") == refusal("the tickets aren't in UTF-8")
    expect run_command("").exit_code == 2
  })
}

test "a desk adds, replaces and removes phrases" with scenarios {
  desk = """
    hacked,security,6
    downtime,outage,3
    critical,urgency,1
    deleted,,off
    shut down,,off
    calm down,harmless,0
    """

  tickets = [
    ticket("T1", "My account was HACKED"),
    ticket("T2", "Two hours of downtime"),
    ticket("T3", "A critical update is ready"),
    ticket("T4", "I deleted my draft"),
    ticket("T5", "The plant shut down"),
    ticket("T6", "Please calm down"),
    ticket("T7", "Thanks\n> I was hacked"),
    ticket("T8", "I was hacked", manual: :low),
    ticket("T9", "The server is down"),
  ]

  stdout = """
    ticket  old     new     why
    T1      low     high    desk phrases (low to high)
    T2      normal  normal  word boundaries (normal to low), desk phrases (low to normal)
    T3      normal  low     desk phrases (normal to low)
    T4      normal  low     desk phrases (normal to low)
    T5      normal  normal  longest phrase (normal to low), desk phrases (low to normal)
    T6      normal  low     desk phrases (normal to low)
    T7      low     low     unchanged
    T8      low     low     set by hand
    T9      high    high    unchanged

    """

  with_tool(() => {
    expect run_on("triage -", tickets, desk) == CommandResult { stdout }
  })
}

test "a desk's phrase is denied unless it's negative already" with scenarios {
  desk = """
    doesn't work,fault,3
    won’t start,fault,3
    no internet,outage,6
    hacked,security,6
    printer not printing,fault,3
    """

  tickets = [
    ticket("T1", "Email doesn’t work"),
    ticket("T2", "Without the cable it won't start"),
    ticket("T3", "No internet is an emergency"),
    ticket("T4", "I was not hacked"),
    ticket("T5", "No mail during the hacked session"),
    ticket("T6", "No toner printer not printing"),
  ]

  stdout = """
    ticket  old     new     why
    T1      low     normal  desk phrases (low to normal)
    T2      low     normal  desk phrases (low to normal)
    T3      normal  high    negation (normal to low), desk phrases (low to high)
    T4      low     low     unchanged
    T5      low     high    desk phrases (low to high)
    T6      low     normal  desk phrases (low to normal)

    """

  with_tool(() => {
    expect run_on("triage -", tickets, desk) == CommandResult { stdout }
  })
}

test "explain lists the phrases that the desk's list finds" with scenarios {
  desk = """
    Smoke,Fire Safety,8
    sparks,fire safety,5
    smoke-test,harmless,0
    ups down,outage,4
    urgent,,off
    """

  tickets = [ticket("T1", "Urgent: sparks, smoke, more smoke. UPS down after the smoke test.")]
  stdout = """
    high for 1 person: unchanged

    step             points  priority
    old scorer            6  high
    quoted mail           6  high
    word boundaries       6  high
    longest phrase        6  high
    negation              6  high
    repeats               6  high
    desk phrases         12  high

    bytes   text        points  why
    8..14   sparks           0  its topic scores once
    16..21  smoke            8  fire safety
    28..33  smoke            0  its topic scores once
    35..43  UPS down         4  outage
    39..43  down             0  a longer phrase wins
    54..59  smoke            0  a longer phrase wins
    54..64  smoke test       0  harmless

    """

  with_tool(() => {
    expect run_on("explain - T1", tickets, desk) == CommandResult { stdout }
  })
}

test "a phrases file with no rows still has its step" with scenarios {
  desk = ""
  tickets = [ticket("T1", "Not urgent")]
  stdout = """
    low for 1 person: negation (normal to low)

    step             points  priority
    old scorer            3  normal
    quoted mail           3  normal
    word boundaries       3  normal
    longest phrase        3  normal
    negation              0  low
    repeats               0  low
    desk phrases          0  low

    bytes  text    points  why
    4..10  urgent       0  negated

    """

  with_tool(() => {
    expect run_on("explain - T1", tickets, desk) == CommandResult { stdout }
  })
}

test "explain lists the shorter of two phrases that start together first" with scenarios {
  desk = "server is down again,outage,9\nserver,kit,1"
  with_tool(() => {
    printed = run_on("explain - T1", [ticket("T1", "Server is down again")], desk).stdout
    expect printed.lines().last_items(4).map(line => line.cut(' ').0)
      == ["0..6", "0..14", "0..20", "10..14"]
  })
}

test "compare measures the built-in list, and each of the desk's rows" with scenarios {
  desk = """
    hacked,security,6
    deleted,,off
    Pay-Day,payroll,3
    critical,urgency,1
    flood,safety,10
    """

  tickets = [
    ticket("T1", "I was hacked", staff: :high),
    ticket("T2", "I deleted my draft", staff: :low),
    ticket("T3", "All my files were deleted", staff: :high),
    ticket("T4", "When is pay day?", staff: :low),
    ticket("T5", "A critical update is ready", staff: :low),
    ticket("T6", "Not urgent", staff: :low),
    ticket("T7", "Flood", manual: :low, staff: :high),
  ]

  stdout = """
    Compared 6 tickets with staff judgments. Left out: 1 set by hand, 0 not judged.

    scorer    agrees  too high  too low  levels off
    old            1         3        2           6
    built in       2         2        2           5
    new            4         1        1           3

    correction       helped  harmed  net levels  verdict
    quoted mail           0       0           0  no effect
    word boundaries       0       0           0  no effect
    longest phrase        0       0           0  no effect
    negation              1       0           1  helps
    repeats               0       0           0  no effect
    desk phrases          3       2           2  mixed: harms T3, T4

    phrase   helped  harmed  net levels  verdict
    pay day       0       1          -1  harms T4
    hacked        1       0           2  helps

    desk row  helped  harmed  net levels  verdict
    hacked         1       0           2  helps
    deleted        1       1           0  mixed: harms T3
    pay day        0       1          -1  harms T4
    critical       1       0           1  helps
    flood          0       0           0  no effect

    still differs  new     staff
    T3             low     high
    T4             normal  low

    """

  with_tool(() => {
    expect run_on("compare -", tickets, desk) == CommandResult { stdout }
  })
}

test "compare has a step and a scorer, but no table, for a desk with no rows" with scenarios {
  with_tool(() => {
    printed = run_on("compare -", [ticket("T1", "Urgent", staff: :low)], desk: "").stdout
    expect printed.contains("\nbuilt in ") and printed.contains("\ndesk phrases ")
    expect not printed.contains("desk row")
  })
}

test "a bad phrases file is refused before anything is printed" with scenarios {
  command = each("triage -", "explain - T1", "compare -")
  with_tool(() => {
    for (desk, message) in [
      (
        "log-in page,access,2\nLog In Page,fault,3",
        "a phrase is given for the second time, on line 3",
      ),
      ("hacked,security,6\nis not,harmless,0", "the phrase ends with a negating word, on line 3"),
      (
        "urgent urgent,urgency,8",
        "the phrase is only the same words said two or more times, on line 2",
      ),
      ("hacked,security", "a row has a different number of cells than the header, on line 2"),
    ] {
      expect run_on(command, [ticket("T1", "Hello", staff: :low)], desk)
        == refusal("the phrases file: {message}")
    }
  })
}

test "a phrases file is refused if it can't be read, or lacks a column" with scenarios {
  with_tool(() => {
    write_file("in", csv_of(five_tickets))
    write_file("latin", concat(["phrase,topic,points\ncaf", [0xe9], ",food,1\n"]))
    for (name, message) in [
      ("x", "\"x\": no such file or folder"),
      ("latin", "the text isn't in UTF-8, on line 2"),
      ("in", "there's no column named phrase"),
    ] {
      expect run_command("triage in --phrases {name}") == refusal("the phrases file: {message}")
    }
  })
}

test "a subject's phrases score, in a step of their own" with scenarios {
  tickets = [
    ticket("T1", "Please see to it.", subject: "Server down"),
    ticket("T2", "A new mouse, please.", subject: "Not urgent"),
    ticket("T3", "Where is it?", subject: "Download link"),
    ticket("T4", "It is urgent"),
    ticket("T5", "It is urgent", subject: "Urgent"),
    ticket("T6", "It is slow too", subject: "Printer broken"),
    ticket("T7", "", subject: "Ransomware"),
    ticket("T8", "Please call", manual: :low, subject: "Outage"),
    ticket("T9", "The download page won't open", subject: "Locked out"),
  ]

  stdout = """
    ticket  old     new     why
    T1      low     high    subject (low to high)
    T2      low     low     unchanged
    T3      low     low     unchanged
    T4      normal  normal  unchanged
    T5      normal  normal  unchanged
    T6      low     low     unchanged
    T7      low     high    subject (low to high)
    T8      low     low     set by hand
    T9      normal  normal  word boundaries (normal to low), subject (low to normal)

    """

  with_tool(() => {
    expect run_on("triage -", tickets) == CommandResult { stdout }
  })
}

test "a subject and a text are each read on their own" with scenarios {
  tickets = [
    ticket("T1", "server down since noon", subject: "No wifi"),
    ticket("T2", "down since noon", subject: "Mail server"),
    ticket("T3", "down again", subject: "Cannot scroll"),
    ticket("T4", "It is urgent now", subject: "Not urgent"),
    ticket("T5", "It is not urgent", subject: "Urgent"),
  ]

  stdout = """
    ticket  old     new     why
    T1      high    high    unchanged
    T2      normal  normal  unchanged
    T3      normal  normal  unchanged
    T4      normal  normal  unchanged
    T5      normal  normal  negation (normal to low), subject (low to normal)

    """

  with_tool(() => {
    expect run_on("triage -", tickets) == CommandResult { stdout }
  })
}

test "explain lists a subject's phrases first, and they win a tie" with scenarios {
  tickets = [
    ticket("T1", "It is urgent. The server is down.", subject: "Café till offline, URGENT"),
  ]
  stdout = """
    high for 1 person: unchanged

    step             points  priority
    old scorer           12  high
    quoted mail          12  high
    word boundaries      12  high
    longest phrase        9  high
    negation              9  high
    repeats               9  high
    subject               9  high

    bytes           text            points  why
    subject 11..18  offline              0  its topic scores once
    subject 20..26  URGENT               3  urgency
    6..12           urgent               0  its topic scores once
    18..32          server is down       6  outage
    28..32          down                 0  a longer phrase wins

    """

  with_tool(() => {
    expect run_on("explain - T1", tickets) == CommandResult { stdout }
  })
}

test "a subject is scored with the desk's list, after its step" with scenarios {
  tickets = [ticket("T1", "Please call me.", subject: "Hacked, mail deleted")]
  stdout = """
    high for 1 person: subject (low to high)

    step             points  priority
    old scorer            0  low
    quoted mail           0  low
    word boundaries       0  low
    longest phrase        0  low
    negation              0  low
    repeats               0  low
    desk phrases          0  low
    subject               6  high

    bytes         text    points  why
    subject 0..6  Hacked       6  security

    """

  with_tool(() => {
    desk = "hacked,security,6\ndeleted,,off\n"
    expect run_on("explain - T1", tickets, desk) == CommandResult { stdout }
  })
}

test "a ticket with an empty subject has no step for it" with scenarios {
  tickets = [ticket("T1", "Not urgent", subject: "")]
  stdout = """
    low for 1 person: negation (normal to low)

    step             points  priority
    old scorer            3  normal
    quoted mail           3  normal
    word boundaries       3  normal
    longest phrase        3  normal
    negation              0  low
    repeats               0  low

    bytes  text    points  why
    4..10  urgent       0  negated

    """

  with_tool(() => {
    expect run_on("explain - T1", tickets) == CommandResult { stdout }
  })
}

test "a phrase at the same bytes of the subject and the text is shown to score once"
    with scenarios {
  tickets = [ticket("T1", "Data\nloss", subject: "Data\nloss")]
  with_tool(() => {
    expect run_on("explain - T1", tickets).stdout.lines().last_items(2) == [
      "subject 0..4 5..9  Data loss       6  lost data",
      "0..4 5..9          Data loss       0  its topic scores once",
    ]
  })
}

// See rule 2 in NOTES.md.
test "a reply isn't raised by the subject of the message that it quotes" with scenarios {
  tickets = [
    ticket("T1", "Thanks, all fixed.\n> The server is down", subject: "Re: Server down"),
    ticket("T2", "Please see below.", subject: "[Urgent] Fwd: Server down"),
  ]

  stdout = """
    ticket  old   new     why
    T1      high  low     quoted mail (high to low)
    T2      low   normal  subject (low to normal)

    """

  with_tool(() => {
    expect run_on("triage -", tickets) == CommandResult { stdout }
  })
}

test "compare counts subjects everywhere but in the old and built-in scorers" with scenarios {
  tickets = [
    ticket("T1", "Please call me.", staff: :high, subject: "Hacked"),
    ticket("T2", "Since noon.", staff: :high, subject: "Outage"),
    ticket("T3", "A new mouse, please.", staff: :low, subject: "Urgent"),
    ticket("T4", "When is it due?", staff: :low, subject: "Critical update"),
    ticket("T5", "I was hacked", staff: :high),
    ticket("T6", "There is an outage.", staff: :high, subject: "Outage"),
  ]

  stdout = """
    Compared 6 tickets with staff judgments. Left out: 0 set by hand, 0 not judged.

    scorer    agrees  too high  too low  levels off
    old            3         0        3           6
    built in       3         0        3           6
    new            5         1        0           1

    correction       helped  harmed  net levels  verdict
    quoted mail           0       0           0  no effect
    word boundaries       0       0           0  no effect
    longest phrase        0       0           0  no effect
    negation              0       0           0  no effect
    repeats               0       0           0  no effect
    desk phrases          1       0           2  helps
    subject               2       1           3  mixed: harms T3

    phrase  helped  harmed  net levels  verdict
    urgent       0       1          -1  harms T3
    hacked       2       0           4  helps
    outage       2       0           4  helps

    desk row  helped  harmed  net levels  verdict
    hacked         2       0           4  helps
    critical       1       0           1  helps

    still differs  new     staff
    T3             normal  low

    """

  with_tool(() => {
    desk = "hacked,security,6\ncritical,urgency,1\n"
    expect run_on("compare -", tickets, desk) == CommandResult { stdout }
  })
}

test "compare has a row for the subject only if a compared ticket has one" with scenarios {
  tickets = [
    ticket("T1", "Hello", staff: :low),
    ticket("T2", "Hello", manual: :low, staff: :low, subject: "Outage"),
    ticket("T3", "Hello", subject: "Outage"),
  ]

  with_tool(() => {
    expect not run_on("compare -", tickets).stdout.contains("subject")
    expect run_on("compare -", tickets + [ticket("T4", "Hello", staff: :low, subject: "Hi")]).stdout
      .ends_with("\nsubject               0       0           0  no effect\n")
  })
}

test "a keyword with a common ending keeps its priority" with scenarios {
  with_tool(() => {
    for text in [
      "We found two data breaches",
      "Someone is breaching the firewall",
      "We had two data losses",
      "One breach, then more breaches",
    ] {
      expect triaged(text, 50) == "critical critical unchanged"
    }

    expect triaged("The disk is critically low", 50) == "high high unchanged"
    expect triaged("There were no breaches", 50) == "critical normal negation (critical to normal)"
  })
}

test "explain lists each ending as a phrase of its keyword's topic" with scenarios {
  tickets = [ticket("T1", "It errored, keeps erroring, and is slower. The slowness is new.")]
  stdout = """
    low for 1 person: repeats (normal to low)

    step             points  priority
    old scorer            4  normal
    quoted mail           4  normal
    word boundaries       4  normal
    longest phrase        4  normal
    negation              4  normal
    repeats               1  low

    bytes   text      points  why
    3..10   errored        1  fault
    18..26  erroring       0  its topic scores once
    35..41  slower         0  its topic scores once
    47..55  slowness       0  its topic scores once

    """

  with_tool(() => {
    expect run_on("explain - T1", tickets) == CommandResult { stdout }
  })
}

test "an emoji hides no word beside it, and ends a clause" with scenarios {
  tickets = [
    ticket("T1", "⚠️Ransomware on the shared drive", people: 5),
    ticket("T2", "Please see to it.", people: 5, subject: "⚠️Outage⚠️"),
    ticket("T3", "✔️No outage here", people: 5),
    ticket("T4", "A new mouse, please.", people: 5, subject: "‼️URGENT‼️"),
    ticket("T5", "No wifi⚠️server down", people: 5),
    ticket("T6", "➡️Download link", people: 5),
  ]

  stdout = """
    ticket  old       new       why
    T1      critical  critical  unchanged
    T2      low       high      subject (low to high)
    T3      high      low       negation (high to low)
    T4      low       normal    subject (low to normal)
    T5      high      high      unchanged
    T6      normal    low       word boundaries (normal to low)

    """

  with_tool(() => {
    expect run_on("triage -", tickets) == CommandResult { stdout }
  })
}

test "no part of an emoji is in a span" with scenarios {
  tickets = [ticket("T1", "➡️Server down", subject: "‼️URGENT")]
  stdout = """
    high for 1 person: unchanged

    step             points  priority
    old scorer            9  high
    quoted mail           9  high
    word boundaries       9  high
    longest phrase        6  high
    negation              6  high
    repeats               6  high
    subject               9  high

    bytes          text         points  why
    subject 6..12  URGENT            3  urgency
    6..17          Server down       6  outage
    13..17         down              0  a longer phrase wins

    """

  with_tool(() => {
    expect run_on("explain - T1", tickets) == CommandResult { stdout }
  })
}

test "a subject that's quoted after any mark raises no priority" with scenarios {
  tickets = [
    ticket("T1", "Thanks, all fine", subject: "Re[2]: Server down"),
    ticket("T2", "Thanks, all fine", subject: "RE(3) : outage"),
    ticket("T3", "Thanks, all fine", subject: "[EXTERNAL]: Re: Server down"),
    ticket("T4", "Thanks, all fine", subject: "*** SPAM *** Fwd: outage"),
    ticket("T5", "Thanks, all fine", subject: "Automatic reply: Server down"),
    ticket("T6", "Thanks, all fine", subject: "Undeliverable: Server down"),
    ticket("T7", "Thanks, all fine", subject: "New mouse (was: outage)"),
    ticket("T8", "Thanks, all fine", subject: "URGENT - Re: outage"),
    ticket("T9", "Thanks, all fine", subject: "Question re: the outage"),
    ticket("T10", "Thanks, all fine", subject: "Hardware: server down"),
    ticket("T11", "Thanks, all fine", subject: "Reset: server down"),
    ticket("T12", "Thanks, all fine", subject: "The error was: server down"),
  ]

  stdout = """
    ticket  old  new     why
    T1      low  low     unchanged
    T2      low  low     unchanged
    T3      low  low     unchanged
    T4      low  low     unchanged
    T5      low  low     unchanged
    T6      low  low     unchanged
    T7      low  low     unchanged
    T8      low  normal  subject (low to normal)
    T9      low  high    subject (low to high)
    T10     low  high    subject (low to high)
    T11     low  high    subject (low to high)
    T12     low  high    subject (low to high)

    """

  with_tool(() => {
    expect run_on("triage -", tickets) == CommandResult { stdout }
  })
}

test "a word that ends a negation still does as a desk's phrase's first word" with scenarios {
  desk = "since the update,fault,3\nand now,urgency,1\nbackup and restore,storage,3"
  tickets = [
    ticket("T1", "We have had no files since the update installed ransomware"),
    ticket("T2", "No email since the update"),
    ticket("T3", "Nothing works and now the server is down"),
    ticket("T4", "No backup and restore outage"),
    ticket("T5", "Not backup and restore backup and restore"),
    ticket("T6", "No email since the update but no outage"),
    ticket("T7", "We have had no files since the update installed ransomware", people: 5),
  ]

  stdout = """
    ticket  old       new       why
    T1      high      high      unchanged
    T2      low       normal    desk phrases (low to normal)
    T3      high      high      unchanged
    T4      high      low       desk phrases (high to low)
    T5      low       low       unchanged
    T6      high      normal    negation (high to low), desk phrases (low to normal)
    T7      critical  critical  unchanged

    """

  with_tool(() => {
    expect run_on("triage -", tickets, desk) == CommandResult { stdout }
  })
}

test "an attribution that's wrapped before its \"<mailto:\" hides no answer" with scenarios {
  heading = "On Mon, Jan 4, 2027 at 9:12 AM Ann Lee <ann@example.com\n<mailto:ann@example.com>>"
    + each(" wrote:", "\nwrote:")

  with_tool(() => {
    expect triaged("{heading}\n> Is all well?\n\nThe server is down", 50)
      == "critical critical unchanged"
    for mark in ["", "> "] {
      expect triaged("Thanks.\n\n{heading}\n{mark}The server is down", 50)
        == "critical normal quoted mail (critical to normal)"
    }
  })
}
