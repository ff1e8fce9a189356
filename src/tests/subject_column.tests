// A ticket's subject scores along with its text.
import server/scenarios { CommandResult }
import ../main { run_on, ticket, with_tool }
import ../score { points, points_of_both }
import ./drawn { Piece, text_of }

test "a subject's phrases score, in a step of their own" with scenarios {
  tickets = [
    ticket("T1", "Please see to it.", subject: "Server down"),
    ticket("T2", "A new mouse, please.", subject: "Not urgent"),
    ticket("T3", "Where is it?", subject: "Download link"),
    ticket("T4", "It is urgent"),
    ticket("T5", "It is urgent", subject: "Urgent"),
    ticket("T6", "It is slow too", subject: "Printer broken"),
    ticket("T7", "", subject: "Ransomware"),
    ticket("T8", "Please call", manual: :low, subject: "Outage"),
    ticket("T9", "The download page won't open", subject: "Locked out"),
  ]

  stdout = """
    ticket  old     new     why
    T1      low     high    subject (low to high)
    T2      low     low     unchanged
    T3      low     low     unchanged
    T4      normal  normal  unchanged
    T5      normal  normal  unchanged
    T6      low     low     unchanged
    T7      low     high    subject (low to high)
    T8      low     low     set by hand
    T9      normal  normal  word boundaries (normal to low), subject (low to normal)

    """

  with_tool(() => {
    expect run_on("triage -", tickets) == CommandResult { stdout }
  })
}

test "a subject and a text are each read on their own" with scenarios {
  tickets = [
    ticket("T1", "server down since noon", subject: "No wifi"),
    ticket("T2", "down since noon", subject: "Mail server"),
    ticket("T3", "down again", subject: "Cannot scroll"),
    ticket("T4", "It is urgent now", subject: "Not urgent"),
    ticket("T5", "It is not urgent", subject: "Urgent"),
  ]

  stdout = """
    ticket  old     new     why
    T1      high    high    unchanged
    T2      normal  normal  unchanged
    T3      normal  normal  unchanged
    T4      normal  normal  unchanged
    T5      normal  normal  negation (normal to low), subject (low to normal)

    """

  with_tool(() => {
    expect run_on("triage -", tickets) == CommandResult { stdout }
  })
}

// See rule 2 in NOTES.md.
test "a reply isn't raised by the subject of the message that it quotes" with scenarios {
  tickets = [
    ticket("T1", "Thanks, all fixed.\n> The server is down", subject: "Re: Server down"),
    ticket("T2", "Please see below.", subject: "[Urgent] Fwd: Server down"),
  ]

  stdout = """
    ticket  old   new     why
    T1      high  low     quoted mail (high to low)
    T2      low   normal  subject (low to normal)

    """

  with_tool(() => {
    expect run_on("triage -", tickets) == CommandResult { stdout }
  })
}

test "a subject that's quoted after any mark raises no priority" with scenarios {
  tickets = [
    ticket("T1", "Thanks, all fine", subject: "Re[2]: Server down"),
    ticket("T2", "Thanks, all fine", subject: "RE(3) : outage"),
    ticket("T3", "Thanks, all fine", subject: "[EXTERNAL]: Re: Server down"),
    ticket("T4", "Thanks, all fine", subject: "*** SPAM *** Fwd: outage"),
    ticket("T5", "Thanks, all fine", subject: "Automatic reply: Server down"),
    ticket("T6", "Thanks, all fine", subject: "Undeliverable: Server down"),
    ticket("T7", "Thanks, all fine", subject: "New mouse (was: outage)"),
    ticket("T8", "Thanks, all fine", subject: "URGENT - Re: outage"),
    ticket("T9", "Thanks, all fine", subject: "Question re: the outage"),
    ticket("T10", "Thanks, all fine", subject: "Hardware: server down"),
    ticket("T11", "Thanks, all fine", subject: "Reset: server down"),
    ticket("T12", "Thanks, all fine", subject: "The error was: server down"),
  ]

  stdout = """
    ticket  old  new     why
    T1      low  low     unchanged
    T2      low  low     unchanged
    T3      low  low     unchanged
    T4      low  low     unchanged
    T5      low  low     unchanged
    T6      low  low     unchanged
    T7      low  low     unchanged
    T8      low  normal  subject (low to normal)
    T9      low  high    subject (low to high)
    T10     low  high    subject (low to high)
    T11     low  high    subject (low to high)
    T12     low  high    subject (low to high)

    """

  with_tool(() => {
    expect run_on("triage -", tickets) == CommandResult { stdout }
  })
}

test "explain lists a subject's phrases first, and they win a tie" with scenarios {
  tickets = [
    ticket("T1", "It is urgent. The server is down.", subject: "Café till offline, URGENT"),
  ]
  stdout = """
    high for 1 person: unchanged

    step             points  priority
    old scorer           12  high
    quoted mail          12  high
    word boundaries      12  high
    longest phrase        9  high
    negation              9  high
    repeats               9  high
    subject               9  high

    bytes           text            points  why
    subject 11..18  offline              0  its topic scores once
    subject 20..26  URGENT               3  urgency
    6..12           urgent               0  its topic scores once
    18..32          server is down       6  outage
    28..32          down                 0  a longer phrase wins

    """

  with_tool(() => {
    expect run_on("explain - T1", tickets) == CommandResult { stdout }
  })
}

test "a subject is scored with the desk's list, after its step" with scenarios {
  tickets = [ticket("T1", "Please call me.", subject: "Hacked, mail deleted")]
  stdout = """
    high for 1 person: subject (low to high)

    step             points  priority
    old scorer            0  low
    quoted mail           0  low
    word boundaries       0  low
    longest phrase        0  low
    negation              0  low
    repeats               0  low
    desk phrases          0  low
    subject               6  high

    bytes         text    points  why
    subject 0..6  Hacked       6  security

    """

  with_tool(() => {
    desk = "hacked,security,6\ndeleted,,off\n"
    expect run_on("explain - T1", tickets, desk) == CommandResult { stdout }
  })
}

test "a ticket with an empty subject has no step for it" with scenarios {
  tickets = [ticket("T1", "Not urgent", subject: "")]
  stdout = """
    low for 1 person: negation (normal to low)

    step             points  priority
    old scorer            3  normal
    quoted mail           3  normal
    word boundaries       3  normal
    longest phrase        3  normal
    negation              0  low
    repeats               0  low

    bytes  text    points  why
    4..10  urgent       0  negated

    """

  with_tool(() => {
    expect run_on("explain - T1", tickets) == CommandResult { stdout }
  })
}

test "a phrase at the same bytes of the subject and the text is shown to score once"
    with scenarios {
  tickets = [ticket("T1", "Data\nloss", subject: "Data\nloss")]
  with_tool(() => {
    expect run_on("explain - T1", tickets).stdout.lines().last_items(2) == [
      "subject 0..4 5..9  Data loss       6  lost data",
      "0..4 5..9          Data loss       0  its topic scores once",
    ]
  })
}

test "compare counts subjects everywhere but in the old and built-in scorers" with scenarios {
  tickets = [
    ticket("T1", "Please call me.", staff: :high, subject: "Hacked"),
    ticket("T2", "Since noon.", staff: :high, subject: "Outage"),
    ticket("T3", "A new mouse, please.", staff: :low, subject: "Urgent"),
    ticket("T4", "When is it due?", staff: :low, subject: "Critical update"),
    ticket("T5", "I was hacked", staff: :high),
    ticket("T6", "There is an outage.", staff: :high, subject: "Outage"),
  ]

  stdout = """
    Compared 6 tickets with staff judgments. Left out: 0 set by hand, 0 not judged.

    scorer    agrees  too high  too low  levels off
    old            3         0        3           6
    built in       3         0        3           6
    new            5         1        0           1

    correction       helped  harmed  net levels  verdict
    quoted mail           0       0           0  no effect
    word boundaries       0       0           0  no effect
    longest phrase        0       0           0  no effect
    negation              0       0           0  no effect
    repeats               0       0           0  no effect
    desk phrases          1       0           2  helps
    subject               2       1           3  mixed: harms T3

    phrase  helped  harmed  net levels  verdict
    urgent       0       1          -1  harms T3
    hacked       2       0           4  helps
    outage       2       0           4  helps

    desk row  helped  harmed  net levels  verdict
    hacked         2       0           4  helps
    critical       1       0           1  helps

    still differs  new     staff
    T3             normal  low

    """

  with_tool(() => {
    desk = "hacked,security,6\ncritical,urgency,1\n"
    expect run_on("compare -", tickets, desk) == CommandResult { stdout }
  })
}

test "compare has a row for the subject only if a compared ticket has one" with scenarios {
  tickets = [
    ticket("T1", "Hello", staff: :low),
    ticket("T2", "Hello", manual: :low, staff: :low, subject: "Outage"),
    ticket("T3", "Hello", subject: "Outage"),
  ]

  with_tool(() => {
    expect not run_on("compare -", tickets).stdout.contains("subject")
    expect run_on("compare -", tickets + [ticket("T4", "Hello", staff: :low, subject: "Hi")]).stdout
      .ends_with("\nsubject               0       0           0  no effect\n")
  })
}

test "a subject on its own scores as a text would" (pieces: List<Piece>) {
  ticket = text_of(pieces)
  expect points_of_both(ticket, "") == points(ticket)
}

test "pasting a ticket into its subject adds nothing" (pieces: List<Piece>) {
  ticket = text_of(pieces)
  expect points_of_both(ticket, ticket) == points(ticket)
}

test "an earlier message's subject adds nothing" (own: List<Piece>, earlier: List<Piece>) {
  subject = each("Re: ", "Fwd: ", "[External] RE: ") + text_of(earlier)
  expect points_of_both(subject, text_of(own)) == points(text_of(own))
}

test "an earlier subject adds nothing after any mark that follows the author's own" (
  own: List<Piece>,
  earlier: List<Piece>,
) {
  mark = each("Re", "FW", "Fwd", "was", "Automatic Reply", "UNDELIVERABLE")
  for lead in [" - ", " (", ": ", "] ", " *** ", "⚠\u{fe0f} "] {
    for count in ["", " ", "[2]", "(12)  "] {
      subject = "{text_of(own)}{lead}{mark}{count}: {text_of(earlier)}"
      expect (subject, points_of_both(subject, "")) == (subject, points(text_of(own)))
    }
  }
}
