// Pins each of the known limits in README.md, in its order. If one of these answers changes, so
// must that list.
import server/scenarios { CommandResult }
import ../desks { points_with }
import ../main { csv_of, run_on, ticket, with_tool }
import ../phrases_file
import ../score { points, points_of_both }
import ../tickets { parse }

test "a marked line inside an attribution, or straight below it, changes how it's read" {
  expect points("On 4 Jan, Ann wrote:\nThe server is down") == 0
  expect points("On 4 Jan, Ann wrote:\n> Any news?\nThe server is down") == 6
  expect points("On 4 Jan at 9:30, an outage\nAnn wrote:\n> Hello") == 0
  expect points("On 4 Jan at 9:30, an outage\n> Any news?\nAnn wrote:\n> Hello") == 6
}

test "an author's words are lost if they read as an attribution" {
  expect points("On Monday the server went down, as Ann wrote:\n> Hello") == 0
  expect points("SERVER DOWN! Ann wrote:\n> Hello") == 0
  expect points("Outlook wrote:\nPlease wait\nNow the server is down") == 0
}

test "a quote scores if its heading reads as the author's words" {
  heading = each(
    "On 4 Jan, Ann wrote: ",
    "Ann van Dyke wrote:\n",
    "On 4 Jan at 9:30, Ann\nvan Dyke wrote:\n",
    "On 4 Jan at 9:30, Ann <ann@example.com\n> wrote:\n",
    "From: Ann on behalf\nof Bo\nSent: Monday\n\n",
  )

  expect points("Thanks\n{heading}The server is down") == 6
  expect points("Thanks\nOn 4 Jan, Emergency\nDesk wrote:\n> Hello") == 4
}

test "an author's words are lost below lines that read as a header block" {
  expect points("From: room 2\nTo: room 5\nThe server is down") == 0
}

test "a \"From:\" is a sender's if its time has no colon, or comes after a date" {
  times = each("From: 9am\nTo: 11am", "From: 2027-01-04 09:00\nTo: 2027-01-04 11:00")
  expect points("{times}\nThe server is down") == 0
}

test "an author's \"To:\" joins a quoted \"From:\" straight below it, even with a time" {
  times = "From: 9:00\nTo: 11:00, an outage\n"
  expect points("{times}From: Ann Lee\nSent: Monday") == 0
  expect points("{times}\nFrom: Ann Lee\nSent: Monday") == 6
}

test "a message scores if its sender's name begins with a time" {
  expect points("Thanks\nFrom: 9:00 News\nSent: Monday\n\nThe server is down") == 6
}

test "a subject's quote goes by its mark, and not by the sense" {
  expect points_of_both("[Urgent] Re: outage", "") == 3
  expect points_of_both(each("Thanks Re: outage", "AW: outage"), "") == 6
  expect points_of_both("Help [desk] re: the outage", "") == 0
}

test "a negation can reach too far, or stop too soon" {
  expect points("no end in sight to the outage") == 0
  expect points("I don't think it's due to an outage") == 6
}

test "a negation goes by its word and its clause, and not by the sense" {
  expect points("We can do nothing due to the outage") == 0
  expect points("No wifi\nserver down") == 0
  expect points("IT IS NOT\nURGENT") == 3
}

test "\"can not\" and \"could not\" deny what follows" {
  expect points("I {each("can not", "could not")} fix the outage") == 0
  expect points("I {each("cannot", "couldn't")} fix the outage") == 6
}

test "\"so\" ends a negation even straight after \"not\"" with scenarios {
  desk = "so hot,heat,3\ntoo cold,cold,3\nso noisy,noise,3\nnot so noisy,harmless,0"
  tickets = [
    ticket("T1", "It is not so hot"),
    ticket("T2", "It is not too cold"),
    ticket("T3", "It is not so noisy"),
    ticket("T4", "It is not so critical"),
    ticket("T5", "It is not so urgent"),
  ]

  stdout = """
    ticket  old     new     why
    T1      low     normal  desk phrases (low to normal)
    T2      low     low     unchanged
    T3      low     low     unchanged
    T4      normal  normal  unchanged
    T5      normal  low     longest phrase (normal to low)

    """

  with_tool(() => {
    expect run_on("triage -", tickets, desk) == CommandResult { stdout }
  })
}

test "a word ends no negation later in a phrase, or if a longer one overlaps its phrase" {
  expect points_with("backup and restore,storage,3", "No backup and restore outage") == 0
  expect points_with("so urgent,tone,5", "It's not so urgent") == 0
  expect points_with("since the,tone,1\nthe big update,fault,3", "No mail since the big update")
    == 0
}

test "a harmless phrase can hide real trouble" {
  expect points(each("The server shut down", "I deleted items from the shared drive")) == 0
}

test "footers, links and forms score" {
  expect points("Thanks\n\nThis email has been checked for viruses") == 4
  expect points(each("https://example.com/outage", "Outage: No")) == 6
}

test "a line separator ends no line, and a zero-width character splits a word" {
  expect points("Thanks\u{2028}> outage") == 6
  expect points("down\u{200b}load") == 3 and points("out\u{200b}age") == 0
}

test "a word in Hindi, Bengali or Tamil is cut in the middle" {
  word = each("खराब", "সমস্যা", "வேலை")
  expect points_with("{word},fault,3", word) fails phrases_file.BadRow { problem: :punctuation, .. }
  expect points_with("बंद,outage,6", "बंदी") == 6
}

test "a desk's phrase isn't found inside text that has no spaces" {
  expect points_with("宕机,outage,6", "宕机") == 6
  expect points_with("宕机,outage,6", "服务器宕机了") == 0
}

test "Greek's final sigma doesn't match a capital one" {
  expect points_with("φως,fault,3", "Φως") == 3 and points_with("φως,fault,3", "ΦΩΣ") == 0
}

test "a column headed \"Subject\" is ignored" {
  file = csv_of([ticket("a", "", subject: "Outage")])
  expect parse(file.replace("subject", "Subject"))[0].subject is none
}

// See rule 1 in NOTES.md.
test "a repeat that changes what the words beside it say is a new statement" {
  expect points("down server") == 3 and points("down server down") == 6
  expect points("Printer down. Server") == 3 and points("Printer down. Server down") == 6
  expect points("urgent: scroll down") == 3 and points("urgent: scroll urgent down") == 6
  expect points("urgent, not due to an outage") == 3
  expect points("urgent, not urgent due to an outage") == 9
}

test "only a cause that's given again gets past its denial" {
  expect points("not due to an outage") == 0
  expect points("not due to an outage due to an outage") == 6
}

test "a repeat is a new statement if it makes a longer phrase, or gives a second cause" {
  expect points_with("very,tone,1\nvery very slow,fault,5", "very slow") == 2
  expect points_with("very,tone,1\nvery very slow,fault,5", "very very slow") == 5
  expect points_with("late due to snow,weather,4", "not late due to snow") == 0
  expect points_with("late due to snow,weather,4", "not late due to snow late due to snow") == 4
}

// See rule 1 in NOTES.md.
test "a repeat is a new statement if its first word ends a negation" {
  expect points_with("since noon,time,1", "Since noon, no outage") == 1
  expect points_with("since noon,time,1", "Since noon, no since noon outage") == 1 + 6
}
