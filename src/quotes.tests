import ./lines

pub fn own(ticket: Str) -> Text {
  own_lines(lines.split(ticket)).map(line => line.text).join("|")
}

pub fn on_one_line(text: Str) -> Text { text.replace("\n", " ").replace("\r", " ") }

test "marked lines are removed, and the answers between them are kept" {
  expect own("a\n> b\nc\n  >> d\n\u{a0}>e\nf > g") == "a|c|f > g"
  expect own("a\r\n> b\r\nc") == "a\r|c"
}

test "everything below the start of an unmarked message is removed" {
  start = each(
    "-----Original Message-----",
    "---------- Forwarded message ---------",
    "Begin forwarded message:",
    "From: Ann Lee\nSent: Monday",
    "From: Ann Lee\nReply-To: ann@example.com",
    "*From:* Ann Lee\r\n*To:* Help desk",
    "On 4 Jan 2027, Ann Lee wrote:",
  )

  expect own("a\n{start}\n\nb\n> c\nd") == "a"
}

test "an author's own words are kept when they only resemble a quote" {
  line = each(
    "The server is down, as Ann wrote:",
    "The server is down. On 4 Jan, Ann <ann@example.com> wrote:",
    "on the page about the outage where Ann wrote:",
    "From: 9 until noon, the server was down",
    "On floor 3: the server is down",
    "The original message was lost",
    "Subject: server down",
    "-----",
  )

  expect own("{line}\nb") == "{line}|b"
  expect own("{line}\n> b") == line
}

type Hyphens = Int where 2 <= it <= 12

test "any \"On … wrote\" between hyphens is a divider" (left: Hyphens, right: Hyphens, who: Text) {
  (on, wrote) = each(("On ", " wrote"), ("on\t", " wrote:"), ("ON\u{a0}", "\u{a0}WROTE:"))
  gap = each("", " ")
  words = on + on_one_line(who) + wrote
  divider = "-".repeat(left) + gap + words + gap + "-".repeat(right)
  expect own("a\n{gap}{divider}\r\n> b\nc") == "a"
}

test "a line that only resembles \"-- On … wrote --\" is the author's" {
  line = each(
    "---- On the second floor ----",
    "- On Monday Ann wrote --",
    "-- On Monday Ann wrote -",
    "-- Online support wrote --",
    "-- On Monday Ann rewrote --",
    "-- On Monday Ann wrote this --",
    "-- On --",
    "--",
  )

  expect own("{line}\nb") == "{line}|b"
}
