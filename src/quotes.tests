import ./lines

fn own(ticket: Str) -> Text {
  own_lines(lines.split(ticket)).map(line => line.text).join("|")
}

test "marked lines are removed, and the answers between them are kept" {
  expect own("a\n> b\nc\n  >> d\n\u{a0}>e\nf > g") == "a|c|f > g"
  expect own("a\r\n> b\r\nc") == "a\r|c"
}

test "an attribution is removed with its quote" {
  attribution = each(
    "On Mon, 4 Jan 2027 at 09:30, the emergency desk wrote:",
    "On Mon, 4 Jan 2027 at 09:30, Emergency Desk <\nhelp@example.com> wrote:",
    "On Mon, 4 Jan 2027 at 09:30, Emergency Desk <help@example.com>\nwrote:",
    "On Mon, 4 Jan 2027 at 09:30, Emergency Desk <help@example.com\n> wrote:",
    "Emergency Desk wrote:",
    "emergency@example.com wrote:",
  )

  expect own("a\n{attribution}\n\n> b\nc") == "a||c"
}

test "everything below the start of an unmarked message is removed" {
  start = each(
    "-----Original Message-----",
    "---------- Forwarded message ---------",
    "Begin forwarded message:",
    "From: Ann Lee\nSent: Monday",
    "From: Ann Lee\nReply-To: ann@example.com",
    "*From:* Ann Lee\r\n*To:* Help desk",
    "On 4 Jan 2027, Ann Lee wrote:",
  )

  expect own("a\n{start}\n\nb\n> c\nd") == "a"
}

test "an author's own words are kept when they only resemble a quote" {
  line = each(
    "The server is down, as Ann wrote:",
    "The server is down. On 4 Jan, Ann <ann@example.com> wrote:",
    "on the page about the outage where Ann wrote:",
    "From: 9 until noon, the server was down",
    "On floor 3: the server is down",
    "The original message was lost",
    "Subject: server down",
    "-----",
  )

  expect own("{line}\nb") == "{line}|b"
  expect own("{line}\n> b") == line
}

test "a whole attribution doesn't take the line above it" {
  expect own("On floor 3: an outage\n\nOn 4 Jan, Ann wrote:\n> b") == "On floor 3: an outage|"
  expect own("On floor 3: an outage\nAnn wrote:\n> b") == "On floor 3: an outage"
  expect own("On 4 Jan at 9:30, an outage\nOn 4 Jan, Ann wrote:") == "On 4 Jan at 9:30, an outage"
}

test "a marked quote doesn't split a header block" {
  quote = each("> hi", "On 4 Jan 2027, Bo wrote:\n> hi", "Bo wrote:\n> hi\n> there")
  expect own("a\nFrom: Ann\n{quote}\nSent: Monday\nb") == "a"
  expect own("a\nFrom: Ann\n\n{quote}\n\nSent: Monday\nb") == "a"
  expect own("a\nSubject: outage\n{quote}\nFrom: Ann\nb") == "a"
}

test "an address that's wrapped just before its end doesn't split a header block" {
  expect own("a\nFrom: Ann <ann@example.com\n>\nSubject: outage\nb") == "a"
}

table Sample | text: Str {
  sender     | "From: Ann Lee"
  time       | "From: 9:00"
  subject    | "Subject: outage"
  date       | "*DATE:* Monday"
  folded     | " in the East wing"
  address    | "<ann@example.com>"
  extra      | "X-Mailer: Post"
  divider    | " Original message"
  blank      | ""
  marked     | "> b"
  prose      | "Problem: a"
}

// A plain model of where headers start a quote.
fn starts_quote(samples: [Sample]) -> Bool {
  if samples[0] is not :sender | :subject | :date { return samples[0] == :divider }

  for end in 1..=samples.size {
    run = samples[..end]
    others = run.count(sample => sample is :subject | :date)
    senders = run.count(sample => sample == :sender)
    between = run.count(sample => sample is :folded | :address | :extra | :divider)
    if senders > 0 and others > 0 and senders + others + between == run.size { return true }
  }

  samples[0] == :sender
    and samples[1..].first_where(sample => sample != :blank) is some(:subject | :date)
}

test "headers quote just the lines that the model says" (samples: List<Sample>) {
  unmarked = samples.filter(sample => sample != :marked)
  var expected: List<Str> = ["a"]
  for at, sample in unmarked {
    if starts_quote(unmarked[at..]) { break }
    expected.push(sample.text)
  }

  expect own("a" + samples.map(sample => "\n{sample.text}").join("")) == expected.join("|")
}

// The line doesn't split a block, but it doesn't begin one or count as one of its headers either.
fn expect_to_fit_between_headers(line: Str) {
  for block in ["From: Ann\n{line}\nSent: Monday", "Subject: b\r\n{line}\r\n{line}\r\nFrom: Ann"] {
    expect (block, own("a\n{block}\nc")) == (block, "a")
  }

  expect own("{line}\nFrom: Ann\nSent: Monday\nb") == line
  for ticket in ["From: Ann\n{line}\nb", "Sent: Monday\n{line}\nb"] {
    expect own(ticket) == ticket.replace("\n", "|")
  }
}

test "any indented line may come between headers" (text: Text) {
  indent = each(" ", "\t", "   ", "\u{a0}", "\u{feff} ")
  expect_to_fit_between_headers("{indent}a{on_one_line(text)}.")
}

test "a lone address may come between headers" {
  address =
    each("ann@example.com", "Ann.O'Lee+2@mail-1.example.com", "émile@é.example", "root@post")
  expect_to_fit_between_headers("{each("", "<")}{address}{each("", ">", "> ")}")
}

test "a header with another name may come between headers" (value: Text) {
  listed = "Bcc Importance Attachments Received References Sender"
  for name in "{listed} Message-ID In-Reply-To X-MS-Has-Attach 1-2 X-Priorität X\u{2011}Mailer".words() {
    for label in ["{name}:", "{name.upper_ascii()}:", "{name.lower_ascii()}: ", "*{name}:* "] {
      expect_to_fit_between_headers("{label}{on_one_line(value)}.")
    }
  }
}

test "a heading that fits between headers still starts a quote outside a block" {
  heading =
    each(" Original message", "X-Note: Bo wrote:", " On 4 Jan, Bo\n<bo@example.com>\n wrote:")
  expect own("a\nSubject: b\n{heading}\nFrom: Ann\nc") == "a"
  expect own("a\nSubject: b\n{heading}\nc\nFrom: Ann") == "a|Subject: b"
  expect own("a\n{heading}\nFrom: Ann\nc") == "a"
}

test "a heading splits headers if any of its lines doesn't fit between them" {
  heading = each("Original message", "On 4 Jan, Bo\n wrote:", " On 4 Jan, Bo\nwrote:")
  expect own("Subject: a\n{heading}\nFrom: Ann\nb") == "Subject: a"
}

test "a line that isn't indented, an address or a header splits a header block" {
  line = each(
    "",
    " \t",
    "\u{feff}of Bo",
    "Problem: follow-up: down",
    "The e-mail: down",
    "Senders: 2",
    "Bcc",
    "X-Mailer",
    "X-Mailer : Post",
    "X-: down",
    "Urgent--note: down",
    "Ask ann@example.com",
    "ann@example.com bo@example.com",
    "Contact:ann@example.com",
    "@ann",
    "ann@",
    "down@noon!",
    "<none>",
  )

  expect own("Subject: a\n{line}\nFrom: Ann\nb") == "Subject: a|{line}|From: Ann|b"
}

type Hour = Int where 0 <= it <= 99
type Minute = Int where 0 <= it <= 99

test "a \"From:\" that begins with a time is the author's" (
  hour: Hour,
  minute: Minute,
  rest: Text,
) {
  for label in ["From: ", "from:", " FROM:\t", "*From:* ", "**From:** *", "- From:\u{a0}\u{200e}"] {
    for ending in [on_one_line(rest), "am", " Ann wrote:"] {
      for digits in 1..=2 {
        from = "{label}{hour.zero_pad(digits)}:{minute.zero_pad(2)}{ending}"
        for ticket in ["{from}\nTo: 11:00\nb", "{from}\n\nTo: noon\nb", "Date: today\n{from}\nb"] {
          expect own(ticket) == ticket.replace("\n", "|")
        }
      }
    }
  }
}

test "a \"From:\" that doesn't begin with a time is a sender's" {
  value = each("", "9", "9:", "9:0", "9:0a", "9: 00", "9.00", ":00", "123:00", "a9:00", "Ann 9:00")
  expect own("a\nFrom: {value}\nTo: 11:00\nb") == "a"
}

type Hyphens = Int where 2 <= it <= 12

test "any \"On … wrote\" between hyphens is a divider" (left: Hyphens, right: Hyphens, who: Text) {
  (on, wrote) = each(("On ", " wrote"), ("on\t", " wrote:"), ("ON\u{a0}", "\u{a0}WROTE:"))
  gap = each("", " ")
  words = on + on_one_line(who) + wrote
  divider = "-".repeat(left) + gap + words + gap + "-".repeat(right)
  expect own("a\n{gap}{divider}\r\n> b\nc") == "a"
}

test "a line that only resembles \"-- On … wrote --\" is the author's" {
  line = each(
    "---- On the second floor ----",
    "- On Monday Ann wrote --",
    "-- On Monday Ann wrote -",
    "-- Online support wrote --",
    "-- On Monday Ann rewrote --",
    "-- On Monday Ann wrote this --",
    "-- On --",
    "--",
  )

  expect own("{line}\nb") == "{line}|b"
}

// An attribution goes with its quote, and takes an unmarked message but not the answers to a marked
// one.
fn expect_attribution(heading: Str) {
  expect (heading, own("a\n{heading}\n> b\nc")) == (heading, "a|c")
  expect (heading, own("a\n{heading}\nb\nc")) == (heading, "a")
}

fn on_one_line(text: Str) -> Text { text.replace("\n", " ").replace("\r", " ") }

test "any \"On … wrote:\" line is an attribution" (who: Text) {
  (on, wrote) = each(("On", "wrote:"), ("ON", "WROTE:"), ("on 4 Jan,", "Wrote:"))
  emphasis = each("", "*", "**")
  expect_attribution("{emphasis}{on} {on_one_line(who)} {wrote}{emphasis}")
}

table NamePart | text: Str {
  capital      | "Emergency"
  small        | "van"
  accented     | "émile"
  joined       | "o'brien-lee"
  aside        | "(support)"
}

fn name_of(parts: [NamePart]) -> Text { parts.map(part => part.text).join(" ") }

test "any name with its address and \"wrote:\" is an attribution" (name: List<NamePart>) {
  expect_attribution("{name_of(name)} <ann@example.com> wrote:")
}

test "an attribution may be wrapped anywhere around its address" (name: List<NamePart>) {
  dates = ["Mon, 4 Jan 2027 at 09:30,", "Mon, 4 Jan 2027 at 09.30", "1/4/27,", "January 4,"]
  line_end = each("\n", "\r\n")
  for date in dates {
    for opening in [" <", "\n<", " <\n"] {
      for closing in ["> ", ">\n"] {
        heading = "On {date} {name_of(name)}{opening}help@example.com{closing}wrote:"
        expect_attribution(heading.replace("\n", line_end))
      }
    }

    expect own("a\nOn {date} {name_of(name)} <help@example.com{line_end}> wrote:\n> b\nc") == "a|c"
  }
}

// How mail programs write a sender's link. Each "|" is just before a "<mailto:".
table Link  | text: Str {
  nested    | "<ann@example.com |<mailto:ann@example.com>>"
  tight     | "<ann@example.com|<mailto:ann@example.com>>"
  spaced    | "<ann@example.com |<mailto:ann@example.com> >"
  bare      | "ann@example.com |<mailto:ann@example.com>"
  only      | "|<mailto:ann@example.com>"
  as_name   | "\"ann@example.com |<mailto:ann@example.com>\" <ann@example.com>"
  on_behalf | "<list@example.com |<mailto:list@example.com>> on behalf of Bo, the outage desk"
}

test "an attribution that's wrapped before its \"<mailto:\" reads as it does unwrapped" (
  name: List<NamePart>,
  link: Link,
) {
  (line_end, emphasis) = each(("\n", ""), ("\r\n", ""), ("\n", "*"))
  for date in ["Mon, Jan 4, 2027 at 9:12 AM", "1/4/27,", "Monday,"] {
    for (first_gap, second_gap) in [("", " "), (line_end, " "), (line_end, line_end)] {
      sender = link.text.replace("|", first_gap)
      heading = "{emphasis}On {date} {name_of(name)} {sender}{second_gap}wrote:{emphasis}"
      expect_attribution(heading)
      expect_attribution(heading.upper_ascii())
    }
  }
}

test "a \"<mailto:\" makes no attribution of an author's own lines" {
  ticket = each(
    "On Monday I told help@example.com\n<mailto:help@example.com> of the outage",
    "On 4 Jan I told help@example.com\n<mailto:help@example.com>\nof the outage",
    "I told help@example.com\n<mailto:help@example.com> of the outage, and Ann wrote:",
    "On floor 3 we had an outage\nWrote:",
  )

  expect own("{ticket}\nb") == "{ticket}\nb".replace("\n", "|")
}

// What an author might say after "On 4 Jan at 9:30".
table Remark | text: Str {
  problem    | "we had an outage"
  few        | "<10% of it"
  many       | "for >50 people"
  address    | "to help@example.com"
  bracketed  | "from <ann@example.com>"
  reported   | "as Ann wrote: it"
}

test "an author's dated sentence is kept, whatever is below it" (remarks: List<Remark>) {
  said = remarks.map(remark => " {remark.text}").join("")
  for ending in [" today.\n", " TODAY!\n", "?\n", "\n\n", "\nb\n"] {
    ticket = "On 4 Jan at 9:30{said}{ending}"
    for quote in [
      "> c",
      "Ann wrote:\n> c",
      "Ann <a@example.com> wrote:\nc",
      "On 4 Jan, Ann wrote:",
    ] {
      expect own(ticket + quote) + "|" == ticket.replace("\n", "|")
    }
  }
}
