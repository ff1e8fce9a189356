import ./lines

fn own(ticket: Str) -> Text {
  own_lines(lines.split(ticket)).map(line => line.text).join("|")
}

test "marked lines are removed, and the answers between them are kept" {
  expect own("a\n> b\nc\n  >> d\n\u{a0}>e\nf > g") == "a|c|f > g"
  expect own("a\r\n> b\r\nc") == "a\r|c"
}

test "an attribution is removed with its quote" {
  attribution = each(
    "On Mon, 4 Jan 2027 at 09:30, the emergency desk wrote:",
    "On Mon, 4 Jan 2027 at 09:30, Emergency Desk <\nhelp@example.com> wrote:",
    "On Mon, 4 Jan 2027 at 09:30, Emergency Desk <help@example.com>\nwrote:",
    "On Mon, 4 Jan 2027 at 09:30, Emergency Desk <help@example.com\n> wrote:",
    "Emergency Desk wrote:",
    "emergency@example.com wrote:",
  )

  expect own("a\n{attribution}\n\n> b\nc") == "a||c"
}

test "everything below the start of an unmarked message is removed" {
  start = each(
    "-----Original Message-----",
    "---------- Forwarded message ---------",
    "Begin forwarded message:",
    "From: Ann Lee\nSent: Monday",
    "From: Ann Lee\nReply-To: ann@example.com",
    "*From:* Ann Lee\r\n*To:* Help desk",
    "On 4 Jan 2027, Ann Lee wrote:",
  )

  expect own("a\n{start}\n\nb\n> c\nd") == "a"
}

test "an author's own words are kept when they only resemble a quote" {
  line = each(
    "The server is down, as Ann wrote:",
    "From: 9 until noon, the server was down",
    "On floor 3: the server is down",
    "The original message was lost",
    "Subject: server down",
    "-----",
  )

  expect own("{line}\nb") == "{line}|b"
  expect own("{line}\n> b") == line
}

test "a whole attribution doesn't take the line above it" {
  expect own("On floor 3: an outage\n\nOn 4 Jan, Ann wrote:\n> b") == "On floor 3: an outage|"
  expect own("On floor 3: an outage\nAnn wrote:\n> b") == "On floor 3: an outage"
  expect own("On 4 Jan at 9:30, an outage\nOn 4 Jan, Ann wrote:") == "On 4 Jan at 9:30, an outage"
}
