import ./quotes { on_one_line, own }

test "a marked quote doesn't split a header block" {
  quote = each("> hi", "On 4 Jan 2027, Bo wrote:\n> hi", "Bo wrote:\n> hi\n> there")
  expect own("a\nFrom: Ann\n{quote}\nSent: Monday\nb") == "a"
  expect own("a\nFrom: Ann\n\n{quote}\n\nSent: Monday\nb") == "a"
  expect own("a\nSubject: outage\n{quote}\nFrom: Ann\nb") == "a"
}

test "an address that's wrapped just before its end doesn't split a header block" {
  expect own("a\nFrom: Ann <ann@example.com\n>\nSubject: outage\nb") == "a"
}

table Sample | text: Str {
  sender     | "From: Ann Lee"
  time       | "From: 9:00"
  subject    | "Subject: outage"
  date       | "*DATE:* Monday"
  folded     | " in the East wing"
  address    | "<ann@example.com>"
  extra      | "X-Mailer: Post"
  divider    | " Original message"
  blank      | ""
  marked     | "> b"
  prose      | "Problem: a"
}

// A plain model of where headers start a quote.
fn starts_quote(samples: [Sample]) -> Bool {
  if samples[0] is not :sender | :subject | :date { return samples[0] == :divider }

  for end in 1..=samples.size {
    run = samples[..end]
    others = run.count(sample => sample is :subject | :date)
    senders = run.count(sample => sample == :sender)
    between = run.count(sample => sample is :folded | :address | :extra | :divider)
    if senders > 0 and others > 0 and senders + others + between == run.size { return true }
  }

  samples[0] == :sender
    and samples[1..].first_where(sample => sample != :blank) is some(:subject | :date)
}

test "headers quote just the lines that the model says" (samples: List<Sample>) {
  unmarked = samples.filter(sample => sample != :marked)
  var expected: List<Str> = ["a"]
  for at, sample in unmarked {
    if starts_quote(unmarked[at..]) { break }
    expected.push(sample.text)
  }

  expect own("a" + samples.map(sample => "\n{sample.text}").join("")) == expected.join("|")
}

// The line doesn't split a block, but it doesn't begin one or count as one of its headers either.
fn expect_to_fit_between_headers(line: Str) {
  for block in ["From: Ann\n{line}\nSent: Monday", "Subject: b\r\n{line}\r\n{line}\r\nFrom: Ann"] {
    expect (block, own("a\n{block}\nc")) == (block, "a")
  }

  expect own("{line}\nFrom: Ann\nSent: Monday\nb") == line
  for ticket in ["From: Ann\n{line}\nb", "Sent: Monday\n{line}\nb"] {
    expect own(ticket) == ticket.replace("\n", "|")
  }
}

test "any indented line may come between headers" (text: Text) {
  indent = each(" ", "\t", "   ", "\u{a0}", "\u{feff} ")
  expect_to_fit_between_headers("{indent}a{on_one_line(text)}.")
}

test "a lone address may come between headers" {
  address =
    each("ann@example.com", "Ann.O'Lee+2@mail-1.example.com", "émile@é.example", "root@post")
  expect_to_fit_between_headers("{each("", "<")}{address}{each("", ">", "> ")}")
}

test "a header with another name may come between headers" (value: Text) {
  listed = "Bcc Importance Attachments Received References Sender"
  for name in "{listed} Message-ID In-Reply-To X-MS-Has-Attach 1-2 X-Priorität X\u{2011}Mailer".words() {
    for label in ["{name}:", "{name.upper_ascii()}:", "{name.lower_ascii()}: ", "*{name}:* "] {
      expect_to_fit_between_headers("{label}{on_one_line(value)}.")
    }
  }
}

test "a heading that fits between headers still starts a quote outside a block" {
  heading =
    each(" Original message", "X-Note: Bo wrote:", " On 4 Jan, Bo\n<bo@example.com>\n wrote:")
  expect own("a\nSubject: b\n{heading}\nFrom: Ann\nc") == "a"
  expect own("a\nSubject: b\n{heading}\nc\nFrom: Ann") == "a|Subject: b"
  expect own("a\n{heading}\nFrom: Ann\nc") == "a"
}

test "a heading splits headers if any of its lines doesn't fit between them" {
  heading = each("Original message", "On 4 Jan, Bo\n wrote:", " On 4 Jan, Bo\nwrote:")
  expect own("Subject: a\n{heading}\nFrom: Ann\nb") == "Subject: a"
}

test "a line that isn't indented, an address or a header splits a header block" {
  line = each(
    "",
    " \t",
    "\u{feff}of Bo",
    "Problem: follow-up: down",
    "The e-mail: down",
    "Senders: 2",
    "Bcc",
    "X-Mailer",
    "X-Mailer : Post",
    "X-: down",
    "Urgent--note: down",
    "Ask ann@example.com",
    "ann@example.com bo@example.com",
    "Contact:ann@example.com",
    "@ann",
    "ann@",
    "down@noon!",
    "<none>",
  )

  expect own("Subject: a\n{line}\nFrom: Ann\nb") == "Subject: a|{line}|From: Ann|b"
}

type Hour = Int where 0 <= it <= 99
type Minute = Int where 0 <= it <= 99

test "a \"From:\" that begins with a time is the author's" (
  hour: Hour,
  minute: Minute,
  rest: Text,
) {
  for label in ["From: ", "from:", " FROM:\t", "*From:* ", "**From:** *", "- From:\u{a0}\u{200e}"] {
    for ending in [on_one_line(rest), "am", " Ann wrote:"] {
      for digits in 1..=2 {
        from = "{label}{hour.zero_pad(digits)}:{minute.zero_pad(2)}{ending}"
        for ticket in ["{from}\nTo: 11:00\nb", "{from}\n\nTo: noon\nb", "Date: today\n{from}\nb"] {
          expect own(ticket) == ticket.replace("\n", "|")
        }
      }
    }
  }
}

test "a \"From:\" that doesn't begin with a time is a sender's" {
  value = each("", "9", "9:", "9:0", "9:0a", "9: 00", "9.00", ":00", "123:00", "a9:00", "Ann 9:00")
  expect own("a\nFrom: {value}\nTo: 11:00\nb") == "a"
}
