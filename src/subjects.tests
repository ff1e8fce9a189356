test "a subject is quoted from its \"Re:\" or \"Fwd:\" on" {
  tags = each("", "[External]", " [Urgent] [#12]")
  lead = each("", " ", "\u{feff}\u{a0}", "[")
  mark = each("Re:", "RE: Re:", "Fw:", "FWD:", "re:")
  expect own_subject("{tags}{lead}{mark} [Outage] Server down") == tags + lead
}

test "invisible marks and the kind of space don't hide a mark, or make one" {
  mark = each("R\u{200b}e\u{200e}:", "Re[2]\u{202f}\t:", "Automatic\u{a0} reply:", "\u{34f} Re:")
  expect own_subject("{mark} outage") == ""

  sentence = "Question\u{a0}\u{200e}\t{mark} outage"
  expect own_subject(sentence) == sentence
}

test "a mark may begin a new line of a subject, unless that looks wrapped" {
  expect own_subject("Thanks\r\nRe: outage") == "Thanks\r\n"
  expect own_subject("Question\r\n re: the outage") == "Question\r\n re: the outage"
}

test "any text may come before a mark, or after it" (before: Text, after: Text) {
  expect own_subject("{before} - Re:{after}").size <= "{before} - ".size
}

test "a subject with no mark, or with a word just before it, is the author's" {
  subject = each(
    "",
    "]",
    "[Urgent",
    "[Urgent]",
    "Restart: outage",
    "Fire: urgent",
    "Question re: the outage",
    "Café re: the outage",
    "They’re: down",
    "Soft_re: down",
    "Hardwa\u{ad}re: down",
    "Re outage",
    "Reply: outage",
    "Re [2]: outage",
    "Re[]: outage",
    "Re[2): outage",
    "Re(a): outage",
    "Re[2][3]: outage",
  )

  expect own_subject(subject) == subject
}

// What a subject may be made of. Each piece begins and ends with a whole word, or with no word.
table Part    | text: Str         | role: Role {
  reply       | "Re"              | :name
  forward     | "FW"              | :name
  forward_too | "fwd"             | :name
  was         | "was"             | :name
  automatic   | "Automatic reply" | :name
  bounced     | "Undeliverable"   | :name
  word        | "outage"          | :word
  number      | "12"              | :word
  square      | "[2]"             | :count
  round       | "(13)"            | :count
  space       | " "               | :space
  colon       | ":"               | :colon
  dash        | "-"               | :other
  bracket     | "]"               | :other
  emoji       | "⚠\u{fe0f}"       | :other
}

type Role = name | word | count | space | colon | other

// A plain model of README.md's rule.
fn mark_begins_quote(parts: [Part], at: Int) -> Bool {
  if parts[at].role != :name { return false }
  if parts[..at].last_where(part => part != :space)?.role is some(:name | :word) { return false }

  after_count = if parts.get(at + 1)?.role == :count { at + 2 } else { at + 1 }
  parts[after_count..].first_where(part => part != :space) == :colon
}

fn expect_model_of_marks(parts: [Part]) {
  var subject = "", start: Size? = none
  for at, part in parts {
    if at > 0 and parts[at - 1].role is :name | :word and part.role is :name | :word {
      subject.add(" ")
    }

    if start is none and mark_begins_quote(parts, at) { start = subject.size }
    subject.add(part.text)
  }

  expect (subject, own_subject(subject)) == (subject, subject[..start else subject.size])
}

test "a subject's quote begins where the model says" (parts: List<Part>) {
  expect_model_of_marks(parts)
}

test "the quote begins where the model says in every subject of four parts and a colon" {
  for a in Part.all {
    for b in Part.all {
      for c in Part.all {
        for d in Part.all { expect_model_of_marks([a, b, c, d, :colon]) }
      }
    }
  }
}
