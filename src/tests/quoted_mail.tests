// An earlier message adds nothing, and doesn't hide its author's own words.
import server/scenarios
import ../main { triaged, with_tool }

test "mail quoted under headers in any order doesn't score" with scenarios {
  headers = "Date: Mon, 4 Jan 2027\nSubject: URGENT outage\nFrom: Ann Lee\nTo: Help desk"
  with_tool(() => {
    expect triaged("Thanks, all fixed.\n\n{headers}\n\nThe server is down.")
      == "high low quoted mail (high to low)"
    expect triaged("Thanks, all fixed.\n\nSubject: Hello\nFrom: Ann Lee\n\nThe server is down.")
      == "high low quoted mail (high to low)"
    expect triaged("Subject: outage\nDate: today\n\nPlease call me.") == "high high unchanged"
    expect triaged("Subject: urgent\n\nFrom: Ann Lee\nSent: Monday\n\nThe server is down.")
      == "high normal quoted mail (high to normal)"
  })
}

test "a marked line among the headers doesn't make their message score" with scenarios {
  with_tool(() => {
    expect triaged("Thanks\nFrom: Ann{each("", "\n> hi")}\nSent: Monday\nThe server is down")
      == "high low quoted mail (high to low)"
  })
}

test "a wrapped header, or one of another name, doesn't make a block's message score"
    with scenarios {
  body = "\n\nThe server is down."
  with_tool(() => {
    for text in [
      "Thanks, all fixed.\n\nFrom: Ann Lee\nMessage-ID: <1@example.com>\nDate: Monday{body}",
      "Thanks.\n\nFrom: Ann Lee\nIMPORTANCE: High\nBcc: Bo\nX-Mailer: Post 2\nSubject: Hello{body}",
      "Thanks.\n\nFrom: Ann Lee\n<ann@example.com>\nSent: Monday{body}",
      "Thanks.\n\nSubject: Outage in the\n\tEast wing\nFrom: Ann Lee\nTo: Help desk\n\nHello",
      "Thanks.\n\nFrom: Ann Lee\nReceived: from mail\n by post\n> Hello\nTo: Help desk{body}",
    ] {
      expect (text, triaged(text)) == (text, "high low quoted mail (high to low)")
    }
  })
}

test "a wrapped header that reads like a heading doesn't make its block score" with scenarios {
  line = each(" forwarded message", "\tAnn Lee wrote:", "Thread-Topic: Ann wrote:")
  with_tool(() => {
    expect triaged("Thanks.\n\nSubject: Outage, as\n{line}\nFrom: Ann Lee\n\nHello")
      == "high low quoted mail (high to low)"
  })
}

test "headers are the author's outside a block, and an ordinary line splits one" with scenarios {
  with_tool(() => {
    expect triaged("From: Ann Lee\nProblem: server is down\nDate: today") == "high high unchanged"
    expect triaged("From: Ann Lee\nE-mail: ann@example.com\nThe server is down.")
      == "high high unchanged"
    expect triaged("Follow-up: urgent\nFrom: Ann Lee\nSent: Monday\n\nThe server is down.")
      == "high normal quoted mail (high to normal)"
    expect triaged("Subject: outage\n\n  Please call me.\nFrom: Ann Lee") == "high high unchanged"
  })
}

test "the times of an outage don't hide it" with scenarios {
  with_tool(() => {
    expect triaged("From: 9:00\nTo: 11:00\nThe server is down.") == "high high unchanged"
    expect triaged("Date: 4 Jan\nFrom: 09:00 am\nTo: 11:00 am\nWe had an outage.", 50)
      == "critical critical unchanged"
    expect triaged("Thanks.\n\nFrom: 3D Print Shop\nSent: Monday\n\nThe server is down.")
      == "high low quoted mail (high to low)"

    quote = "From: Ann Lee\nSent: Monday\n\nThe server is down."
    expect triaged("From: 9:00\nTo: 11:00\nIt is urgent.\n\n{quote}")
      == "high normal quoted mail (high to normal)"
  })
}

test "mail quoted under an attribution between hyphens doesn't score" with scenarios {
  dated = "---- On Mon, 04 Jan 2027 09:12:00 Ann <ann@example.com> wrote ----"
  undated = "-- on Monday the emergency desk wrote: --"
  with_tool(() => {
    expect triaged("Thanks, all fixed.\n\n{dated}\nThe server is down.")
      == "high low quoted mail (high to low)"
    expect triaged("Thanks.\n{undated}\n> Any news?\nThe server is down.")
      == "high low quoted mail (high to low)"
    expect triaged("---- On the second floor ----\nThere is an outage.") == "high high unchanged"
  })
}

test "mail quoted under any spelling of \"On … wrote:\" doesn't score" with scenarios {
  attribution = each(
    "On Monday, Ann van Dyke wrote:",
    "*On 4 Jan 2027, Ann wrote:*",
    "ON 4 JAN 2027, ANN WROTE:",
    "ann lee <ann@example.com> wrote:",
  )

  with_tool(() => {
    expect triaged("Thanks\n\n{attribution}\nThe server is down")
      == "high low quoted mail (high to low)"
    expect triaged("Thanks\n\nOn Monday, the emergency desk wrote:\n> Any news?")
      == "normal low quoted mail (normal to low)"
  })
}

test "an author's account of when a problem began isn't taken for a quote" with scenarios {
  text = each(
    "On 4 Jan at 9:30 we had an outage\n\nAnn Lee wrote:\n> Any problems?",
    "On 4 Jan at 9:30 we had an outage.\nAnn Lee wrote:\n> Any problems?",
    "On 4 Jan at 9:30 mail stopped, and <10% reaches help@example.com\nIt's an outage",
  )

  with_tool(() => { expect triaged(text) == "high high unchanged" })
}

test "the sender's name in a wrapped attribution doesn't score" with scenarios {
  attribution = each(
    "On 1/4/27, Emergency Desk <\nhelp@example.com> wrote:",
    "On Mon, 4 Jan 2027 at 09.30, Emergency Desk\n<help@example.com> wrote:",
    "On Mon, 4 Jan 2027 at 09:30, Emergency Desk <\nhelp@example.com>\nwrote:",
  )

  with_tool(() => {
    expect triaged("Thanks\n\n{attribution}\n> Any news?")
      == "normal low quoted mail (normal to low)"
  })
}

test "an attribution that's wrapped before its \"<mailto:\" hides no answer" with scenarios {
  heading = "On Mon, Jan 4, 2027 at 9:12 AM Ann Lee <ann@example.com\n<mailto:ann@example.com>>"
    + each(" wrote:", "\nwrote:")

  with_tool(() => {
    expect triaged("{heading}\n> Is all well?\n\nThe server is down", 50)
      == "critical critical unchanged"
    for mark in ["", "> "] {
      expect triaged("Thanks.\n\n{heading}\n{mark}The server is down", 50)
        == "critical normal quoted mail (critical to normal)"
    }
  })
}
