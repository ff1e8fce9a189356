// The commands with a desk's own file of phrases.
import server/scenarios { CommandResult, run_command, write_file }
import ../main { csv_of, five_tickets, refusal, run_on, ticket, with_tool }

test "a desk adds, replaces and removes phrases" with scenarios {
  desk = """
    hacked,security,6
    downtime,outage,3
    critical,urgency,1
    deleted,,off
    shut down,,off
    calm down,harmless,0
    """

  tickets = [
    ticket("T1", "My account was HACKED"),
    ticket("T2", "Two hours of downtime"),
    ticket("T3", "A critical update is ready"),
    ticket("T4", "I deleted my draft"),
    ticket("T5", "The plant shut down"),
    ticket("T6", "Please calm down"),
    ticket("T7", "Thanks\n> I was hacked"),
    ticket("T8", "I was hacked", manual: :low),
    ticket("T9", "The server is down"),
  ]

  stdout = """
    ticket  old     new     why
    T1      low     high    desk phrases (low to high)
    T2      normal  normal  word boundaries (normal to low), desk phrases (low to normal)
    T3      normal  low     desk phrases (normal to low)
    T4      normal  low     desk phrases (normal to low)
    T5      normal  normal  longest phrase (normal to low), desk phrases (low to normal)
    T6      normal  low     desk phrases (normal to low)
    T7      low     low     unchanged
    T8      low     low     set by hand
    T9      high    high    unchanged

    """

  with_tool(() => {
    expect run_on("triage -", tickets, desk) == CommandResult { stdout }
  })
}

test "a desk's phrase is denied unless it's negative already" with scenarios {
  desk = """
    doesn't work,fault,3
    won’t start,fault,3
    no internet,outage,6
    hacked,security,6
    printer not printing,fault,3
    """

  tickets = [
    ticket("T1", "Email doesn’t work"),
    ticket("T2", "Without the cable it won't start"),
    ticket("T3", "No internet is an emergency"),
    ticket("T4", "I was not hacked"),
    ticket("T5", "No mail during the hacked session"),
    ticket("T6", "No toner printer not printing"),
  ]

  stdout = """
    ticket  old     new     why
    T1      low     normal  desk phrases (low to normal)
    T2      low     normal  desk phrases (low to normal)
    T3      normal  high    negation (normal to low), desk phrases (low to high)
    T4      low     low     unchanged
    T5      low     high    desk phrases (low to high)
    T6      low     normal  desk phrases (low to normal)

    """

  with_tool(() => {
    expect run_on("triage -", tickets, desk) == CommandResult { stdout }
  })
}

test "a word that ends a negation still does as a desk's phrase's first word" with scenarios {
  desk = "since the update,fault,3\nand now,urgency,1\nbackup and restore,storage,3"
  tickets = [
    ticket("T1", "We have had no files since the update installed ransomware"),
    ticket("T2", "No email since the update"),
    ticket("T3", "Nothing works and now the server is down"),
    ticket("T4", "No backup and restore outage"),
    ticket("T5", "Not backup and restore backup and restore"),
    ticket("T6", "No email since the update but no outage"),
    ticket("T7", "We have had no files since the update installed ransomware", people: 5),
  ]

  stdout = """
    ticket  old       new       why
    T1      high      high      unchanged
    T2      low       normal    desk phrases (low to normal)
    T3      high      high      unchanged
    T4      high      low       desk phrases (high to low)
    T5      low       low       unchanged
    T6      high      normal    negation (high to low), desk phrases (low to normal)
    T7      critical  critical  unchanged

    """

  with_tool(() => {
    expect run_on("triage -", tickets, desk) == CommandResult { stdout }
  })
}

test "explain lists the phrases that the desk's list finds" with scenarios {
  desk = """
    Smoke,Fire Safety,8
    sparks,fire safety,5
    smoke-test,harmless,0
    ups down,outage,4
    urgent,,off
    """

  tickets = [ticket("T1", "Urgent: sparks, smoke, more smoke. UPS down after the smoke test.")]
  stdout = """
    high for 1 person: unchanged

    step             points  priority
    old scorer            6  high
    quoted mail           6  high
    word boundaries       6  high
    longest phrase        6  high
    negation              6  high
    repeats               6  high
    desk phrases         12  high

    bytes   text        points  why
    8..14   sparks           0  its topic scores once
    16..21  smoke            8  fire safety
    28..33  smoke            0  its topic scores once
    35..43  UPS down         4  outage
    39..43  down             0  a longer phrase wins
    54..59  smoke            0  a longer phrase wins
    54..64  smoke test       0  harmless

    """

  with_tool(() => {
    expect run_on("explain - T1", tickets, desk) == CommandResult { stdout }
  })
}

test "a phrases file with no rows still has its step" with scenarios {
  desk = ""
  tickets = [ticket("T1", "Not urgent")]
  stdout = """
    low for 1 person: negation (normal to low)

    step             points  priority
    old scorer            3  normal
    quoted mail           3  normal
    word boundaries       3  normal
    longest phrase        3  normal
    negation              0  low
    repeats               0  low
    desk phrases          0  low

    bytes  text    points  why
    4..10  urgent       0  negated

    """

  with_tool(() => {
    expect run_on("explain - T1", tickets, desk) == CommandResult { stdout }
  })
}

test "explain lists the shorter of two phrases that start together first" with scenarios {
  desk = "server is down again,outage,9\nserver,kit,1"
  with_tool(() => {
    printed = run_on("explain - T1", [ticket("T1", "Server is down again")], desk).stdout
    expect printed.lines().last_items(4).map(line => line.cut(' ').0)
      == ["0..6", "0..14", "0..20", "10..14"]
  })
}

test "compare measures the built-in list, and each of the desk's rows" with scenarios {
  desk = """
    hacked,security,6
    deleted,,off
    Pay-Day,payroll,3
    critical,urgency,1
    flood,safety,10
    """

  tickets = [
    ticket("T1", "I was hacked", staff: :high),
    ticket("T2", "I deleted my draft", staff: :low),
    ticket("T3", "All my files were deleted", staff: :high),
    ticket("T4", "When is pay day?", staff: :low),
    ticket("T5", "A critical update is ready", staff: :low),
    ticket("T6", "Not urgent", staff: :low),
    ticket("T7", "Flood", manual: :low, staff: :high),
  ]

  stdout = """
    Compared 6 tickets with staff judgments. Left out: 1 set by hand, 0 not judged.

    scorer    agrees  too high  too low  levels off
    old            1         3        2           6
    built in       2         2        2           5
    new            4         1        1           3

    correction       helped  harmed  net levels  verdict
    quoted mail           0       0           0  no effect
    word boundaries       0       0           0  no effect
    longest phrase        0       0           0  no effect
    negation              1       0           1  helps
    repeats               0       0           0  no effect
    desk phrases          3       2           2  mixed: harms T3, T4

    phrase   helped  harmed  net levels  verdict
    pay day       0       1          -1  harms T4
    hacked        1       0           2  helps

    desk row  helped  harmed  net levels  verdict
    hacked         1       0           2  helps
    deleted        1       1           0  mixed: harms T3
    pay day        0       1          -1  harms T4
    critical       1       0           1  helps
    flood          0       0           0  no effect

    still differs  new     staff
    T3             low     high
    T4             normal  low

    """

  with_tool(() => {
    expect run_on("compare -", tickets, desk) == CommandResult { stdout }
  })
}

test "compare has a step and a scorer, but no table, for a desk with no rows" with scenarios {
  with_tool(() => {
    printed = run_on("compare -", [ticket("T1", "Urgent", staff: :low)], desk: "").stdout
    expect printed.contains("\nbuilt in ") and printed.contains("\ndesk phrases ")
    expect not printed.contains("desk row")
  })
}

test "a bad phrases file is refused before anything is printed" with scenarios {
  command = each("triage -", "explain - T1", "compare -")
  with_tool(() => {
    for (desk, message) in [
      (
        "log-in page,access,2\nLog In Page,fault,3",
        "a phrase is given for the second time, on line 3",
      ),
      ("hacked,security,6\nis not,harmless,0", "the phrase ends with a negating word, on line 3"),
      (
        "urgent urgent,urgency,8",
        "the phrase is only the same words said two or more times, on line 2",
      ),
      ("hacked,security", "a row has a different number of cells than the header, on line 2"),
    ] {
      expect run_on(command, [ticket("T1", "Hello", staff: :low)], desk)
        == refusal("the phrases file: {message}")
    }
  })
}

test "a phrases file is refused if it can't be read, or lacks a column" with scenarios {
  with_tool(() => {
    write_file("in", csv_of(five_tickets))
    write_file("latin", concat(["phrase,topic,points\ncaf", [0xe9], ",food,1\n"]))
    for (name, message) in [
      ("x", "\"x\": no such file or folder"),
      ("latin", "the text isn't in UTF-8, on line 2"),
      ("in", "there's no column named phrase"),
    ] {
      expect run_command("triage in --phrases {name}") == refusal("the phrases file: {message}")
    }
  })
}
