import ./lines

fn affirmed(ticket: Str) -> Text {
  clauses.split(lines.split(ticket))
    .flat_map(clause => in_clause(clause, Phrase.all))
    .filter(mention => mention.standing == :affirmed and mention.phrase.points > 0)
    .map(mention => mention.phrase.text)
    .join(", ")
}

test "a negation denies the rest of its clause" {
  ticket = each(
    "not urgent",
    "It isn’t URGENT",
    "it isnt urgent",
    "this is not\nurgent",
    "I don't think that this is at all urgent or critical",
    "no longer down",
    "nothing is broken",
    "neither slow nor broken",
    "non-urgent",
    "not so urgent",
    "not urgent not urgent",
    "not urgent urgent urgent urgent urgent urgent urgent",
  )

  expect affirmed(ticket) == ""
}

test "a scope ends where the sentence turns" {
  expect affirmed("not urgent but the server is down") == "server is down"
  expect affirmed("No, the server is down") == "server is down"
  expect affirmed("I don't know why it crashed") == "crashed"
  expect affirmed("Mail isn't down. The VPN is down.") == "down"
  expect affirmed("urgent not broken") == "urgent"
}

test "some negative words deny nothing" {
  expect affirmed("not working since the outage") == "not working, outage"
  expect affirmed("mail is not working the server is down") == "not working, server is down"
  expect affirmed("not only slow") == "slow"
  expect affirmed("I can't fix the outage") == "outage"
  expect affirmed("without the VPN I can't work") == "can't work"
  expect affirmed("a notable outage") == "outage"
  expect affirmed("non-technical staff are locked out") == "locked out"
}
