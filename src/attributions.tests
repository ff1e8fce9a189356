import ./quotes { on_one_line, own }

test "an attribution is removed with its quote" {
  attribution = each(
    "On Mon, 4 Jan 2027 at 09:30, the emergency desk wrote:",
    "On Mon, 4 Jan 2027 at 09:30, Emergency Desk <\nhelp@example.com> wrote:",
    "On Mon, 4 Jan 2027 at 09:30, Emergency Desk <help@example.com>\nwrote:",
    "On Mon, 4 Jan 2027 at 09:30, Emergency Desk <help@example.com\n> wrote:",
    "Emergency Desk wrote:",
    "emergency@example.com wrote:",
  )

  expect own("a\n{attribution}\n\n> b\nc") == "a||c"
}

test "a whole attribution doesn't take the line above it" {
  expect own("On floor 3: an outage\n\nOn 4 Jan, Ann wrote:\n> b") == "On floor 3: an outage|"
  expect own("On floor 3: an outage\nAnn wrote:\n> b") == "On floor 3: an outage"
  expect own("On 4 Jan at 9:30, an outage\nOn 4 Jan, Ann wrote:") == "On 4 Jan at 9:30, an outage"
}

// An attribution goes with its quote, and takes an unmarked message but not the answers to a marked
// one.
fn expect_attribution(heading: Str) {
  expect (heading, own("a\n{heading}\n> b\nc")) == (heading, "a|c")
  expect (heading, own("a\n{heading}\nb\nc")) == (heading, "a")
}

test "any \"On … wrote:\" line is an attribution" (who: Text) {
  (on, wrote) = each(("On", "wrote:"), ("ON", "WROTE:"), ("on 4 Jan,", "Wrote:"))
  emphasis = each("", "*", "**")
  expect_attribution("{emphasis}{on} {on_one_line(who)} {wrote}{emphasis}")
}

table NamePart | text: Str {
  capital      | "Emergency"
  small        | "van"
  accented     | "émile"
  joined       | "o'brien-lee"
  aside        | "(support)"
}

fn name_of(parts: [NamePart]) -> Text { parts.map(part => part.text).join(" ") }

test "any name with its address and \"wrote:\" is an attribution" (name: List<NamePart>) {
  expect_attribution("{name_of(name)} <ann@example.com> wrote:")
}

test "an attribution may be wrapped anywhere around its address" (name: List<NamePart>) {
  dates = ["Mon, 4 Jan 2027 at 09:30,", "Mon, 4 Jan 2027 at 09.30", "1/4/27,", "January 4,"]
  line_end = each("\n", "\r\n")
  for date in dates {
    for opening in [" <", "\n<", " <\n"] {
      for closing in ["> ", ">\n"] {
        heading = "On {date} {name_of(name)}{opening}help@example.com{closing}wrote:"
        expect_attribution(heading.replace("\n", line_end))
      }
    }

    expect own("a\nOn {date} {name_of(name)} <help@example.com{line_end}> wrote:\n> b\nc") == "a|c"
  }
}

// How mail programs write a sender's link. Each "|" is just before a "<mailto:".
table Link  | text: Str {
  nested    | "<ann@example.com |<mailto:ann@example.com>>"
  tight     | "<ann@example.com|<mailto:ann@example.com>>"
  spaced    | "<ann@example.com |<mailto:ann@example.com> >"
  bare      | "ann@example.com |<mailto:ann@example.com>"
  only      | "|<mailto:ann@example.com>"
  as_name   | "\"ann@example.com |<mailto:ann@example.com>\" <ann@example.com>"
  on_behalf | "<list@example.com |<mailto:list@example.com>> on behalf of Bo, the outage desk"
}

test "an attribution that's wrapped before its \"<mailto:\" reads as it does unwrapped" (
  name: List<NamePart>,
  link: Link,
) {
  (line_end, emphasis) = each(("\n", ""), ("\r\n", ""), ("\n", "*"))
  for date in ["Mon, Jan 4, 2027 at 9:12 AM", "1/4/27,", "Monday,"] {
    for (first_gap, second_gap) in [("", " "), (line_end, " "), (line_end, line_end)] {
      sender = link.text.replace("|", first_gap)
      heading = "{emphasis}On {date} {name_of(name)} {sender}{second_gap}wrote:{emphasis}"
      expect_attribution(heading)
      expect_attribution(heading.upper_ascii())
    }
  }
}

test "a \"<mailto:\" makes no attribution of an author's own lines" {
  ticket = each(
    "On Monday I told help@example.com\n<mailto:help@example.com> of the outage",
    "On 4 Jan I told help@example.com\n<mailto:help@example.com>\nof the outage",
    "I told help@example.com\n<mailto:help@example.com> of the outage, and Ann wrote:",
    "On floor 3 we had an outage\nWrote:",
  )

  expect own("{ticket}\nb") == "{ticket}\nb".replace("\n", "|")
}

// What an author might say after "On 4 Jan at 9:30".
table Remark | text: Str {
  problem    | "we had an outage"
  few        | "<10% of it"
  many       | "for >50 people"
  address    | "to help@example.com"
  bracketed  | "from <ann@example.com>"
  reported   | "as Ann wrote: it"
}

test "an author's dated sentence is kept, whatever is below it" (remarks: List<Remark>) {
  said = remarks.map(remark => " {remark.text}").join("")
  for ending in [" today.\n", " TODAY!\n", "?\n", "\n\n", "\nb\n"] {
    ticket = "On 4 Jan at 9:30{said}{ending}"
    for quote in [
      "> c",
      "Ann wrote:\n> c",
      "Ann <a@example.com> wrote:\nc",
      "On 4 Jan, Ann wrote:",
    ] {
      expect own(ticket + quote) + "|" == ticket.replace("\n", "|")
    }
  }
}
