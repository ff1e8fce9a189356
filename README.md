# Ticket priority from words

A help desk's Python scorer reads "download" as "down" and "not urgent" as "urgent". This command
scores tickets again with five corrections, and says which of them changed each priority. It calls
the old module, legacy/ticket_scorer.py, for the old score and for the table that combines a score
with the number of people affected. A ticket's subject scores too, and a desk can give its own phrases.

## Running it
Build it with `stet build`, which needs Python 3.11 and a C compiler. Keep tmp/main.foreign beside
the program.

    tmp/main triage samples/tickets.csv       # old and new priorities, and the corrections between
    tmp/main explain samples/tickets.csv T18  # one ticket's steps, and the span of each point
    tmp/main compare samples/tickets.csv      # what helps or harms, going by staff judgments

Part of what `triage` prints:

    ticket  old       new       why
    T01     normal    low       word boundaries (normal to low)
    T04     high      low       quoted mail (high to low)
    T12     high      low       word boundaries (high to normal), negation (normal to low)
    T35     critical  critical  set by hand

The file, or `-` for standard input, is CSV in UTF-8 with the columns `id`, `text`,
`people_affected`, `manual_priority` and, for `compare`, `staff_priority`. It may also have `subject`.
A priority is `low`, `normal`, `high` or `critical`, or empty if there's none. Spans are byte offsets
into `text` or `subject`, from 0, and leave out their end. Bad input exits with 2, and output that
couldn't be written with 3.

## The corrections
They're applied in this order, and each is named if the priority moves at its step.

1. **Quoted mail** is removed: lines that begin with `>`, "On … wrote:" and "Ann wrote:" lines, and
   everything from a divider, a header block or an unmarked message under such a line to the
   ticket's end. A divider is a line such as "Original Message" or "---- On … wrote ----". A header
   block is header lines that follow each other, in any order: "From:", and at least one of "Sent:",
   "Date:", "To:", "Reply-To:", "Cc:" or "Subject:". A "From:" that begins with a time, as in
   "From: 9:00", is the author's. These may come between two headers, but don't begin or make a block:
   - a `>` quote, an indented line, or a line that's only a mail address;
   - "Bcc:", "Importance:", "Attachments:", "Received:", "References:", "Sender:", or a header with
     hyphens in its name, such as "Message-ID:".
2. **Word boundaries.** A phrase has to be whole words within one clause.
3. **Longest phrase.** A phrase doesn't score if it overlaps a longer one, as "down" does in
   "server down" or in the harmless "scroll down".
4. **Negation.** "Not", "no", "isn't" and the like deny the rest of their clause, up to a word such
   as "but" or "because". "Due to", "owing to", "caused by" and "during" end a negation too, except
   straight after the negating word, as in "not due to an outage".
5. **Repeats.** Each topic, such as urgency or an outage, scores once, for its strongest phrase.

No rule reads every sentence rightly. A negation can still reach too far, as in "no end in sight to
the outage", which scores nothing, or stop too soon, as in "I don't think it's due to an outage",
which scores for the outage.

The built-in phrases, with their topics and points, are in src/phrases.stet.

In `compare`, a correction helps a ticket if its step brings the priority closer to the staff's. A
phrase helps if the new priority is closer with it in the list than without it. On the samples, the
old scorer agrees with staff on 13 of 34 tickets, and the new one on 24. Those tickets and judgments
are made up, mostly to show the old scorer's faults, so they don't predict a real desk's results.

## A desk's own phrases
All three commands take `--phrases FILE`, as in `tmp/main compare tickets.csv --phrases desk.csv`. The
file is CSV in UTF-8 with the columns `phrase`, `topic` and `points`. Others are ignored.

    phrase,topic,points,note
    hacked,security,6,a new phrase
    doesn't work,fault,3,never denied
    Pay-Day,payroll,3,a topic of our own
    calm down,harmless,0,keeps its down from scoring
    critical,urgency,1,replaces the built-in phrase
    deleted,,off,removes the built-in phrase

- **A phrase** is read as a ticket's words are, so "Pay-Day" is "pay day". It's never denied if any of
  its words negates, or is "can't", "cannot" or "won't".
- **A topic** is words of the letters a to z, in any case, with single spaces. The built-in ones are
  outage, urgency, fault, access, lost data, security and harmless. Any other also scores once.
- **Points** are 0 for harmless, and otherwise 1 to 10. `off` removes a built-in phrase, and its topic
  is ignored. Removing "shut down" lets its "down" score.

A file that breaks those forms is refused, with the line of the bad row. So is one with two rows for a
phrase, or `off` for one that isn't built in. A phrase has to have words, and no line break or
punctuation that ends a clause. It can't end with a negating word, as "is not" does, or only say the
same words again, as "urgent urgent" does.

The five steps still use the built-in list. A sixth, "desk phrases", applies all five corrections to the
desk's list, and decides the new priority of a ticket with no subject. `explain` lists the phrases that
were found with that list. `compare` adds the scorer "built in", for the priority after five steps, and
a table of every "desk row". That measures the file against the file without the row, so a replaced or
removed phrase comes back.

## A ticket's subject
The column `subject` is optional, and an empty cell means that the ticket has none.

    id,subject,text,people_affected,manual_priority
    T1,Server down,Please see to it.,1,

The subject's phrases score along with the text's, using the desk's list if there is one. Each of the
two is read on its own, with all five corrections, so no phrase or negation runs from one into the
other. A topic scores once, for its strongest phrase in either, and the subject's wins a tie.

What follows "Re:", "Fw:" or "Fwd:" at a subject's start is an earlier message's subject. That's a quote,
so "Re: Server down" scores nothing. Tags such as "[External]" may come before the mark.

The old scorer and the other steps see only the text. A ticket with a subject has a last step,
"subject", which gives the points for both and decides the new priority, so T1 is `high`.
- `explain` lists the subject's phrases first, with spans such as "subject 0..11".
- `compare` has a row for the step if any compared ticket has a subject. "Built in" is still the priority
  after five steps. "New", "phrase", "desk row" and "still differs" all count subjects.

## What's proved
The rules on repeats, quotes, subjects and a desk's file are stated in src/rules.stet, from a ticket's
words to its priority. Everything here is proved for the built-in list and for any desk's, and with or
without a subject, except where it says so.

**A subject.** Reading the column, and recognizing "Re:" and "Fwd:", are only tested.
- A ticket with no subject has no step for one, and has the priority that its text alone gives it. One
  with a subject has that priority just before its last step.
- A ticket affirms just the phrases that its subject and its text each affirm on their own.
- A subject never lowers a priority. One that affirms only what the text does leaves it as it was, and
  so does one that's all an earlier message's.

**A desk's list,** given the file's rows. Reading and refusing those is only tested.
- It has just the phrases that the rows add, and the built-in ones whose words no row has.
- A ticket whose own lines, in its subject and its text, say none of the rows' phrases has the priority
  that it has without the file.
- The order of the rows changes no priority.
- The priority after five steps is the one that the ticket has without the file or a subject.

**Points and priorities**
- A priority set by hand is the ticket's new priority, whatever its text or the Python says.
- Any other ticket's is the table's, for exactly the points that the corrections above give its subject
  and text. No line, word or match is lost on the way, and more points never give a lower priority.
- A phrase straight after "not" in its clause is denied, unless it's negative already, as "can't work"
  is, or that "not" belongs to a phrase. A phrase with no negating word before it in its clause is
  affirmed, unless a longer one overlaps it.
- A phrase that follows "due to", "owing to", "caused by" or "during" in its clause isn't denied,
  unless a negating word comes straight before those words, or between them and the phrase.
- The corrections' steps lead from the old priority to the new, so if those differ, a step changed it.

**Spans**
- The new score is the sum of its awards. The subject or the text spells each word of an awarded phrase
  at the place recorded for it, with no letter or digit touching it, so "download" is never "down".
- An award's spans hold all of its words. Each begins and ends with one of them, and lies within one
  line that wasn't removed as a quote.

**Repeats** don't raise the priority in these cases, of which the first two are proved only of the text:
- A phrase, affirmed or denied, is said again straight after itself in its clause, and no longer
  phrase overlapped it. With a desk's list, no phrase may reach from the first saying into the second,
  and no "due to" or the like may begin in either. The built-in list is proved never to do that.
- Lines that affirm only what the ticket does are added to it. The first of them, and the line after
  them, mustn't begin with a small letter, and the same lines as before have to be quotes.
- The subject and the text are changed in any other way that affirms no new phrase.

**Quotes.** No line that begins with `>` is scored. The quotes below, in a ticket's text, leave the
priority exactly as it was, once their "On … wrote:", divider or headers are recognized.
Recognizing those is only tested.
- `>` lines below any ticket, or a divider followed by anything at all.
- `>` lines above, inside or below a ticket, with or without an "On … wrote:" over them. A blank line
  that comes with them counts as the ticket's own, and so ends a clause.
- "On … wrote:" and an unmarked message below a ticket.
- A header block, in any order and followed by anything at all, below a ticket that has no header
  line of its own. If it has some, and none begins with a small letter, the priority doesn't rise.
  Any number of indented lines, addresses and other headers may come between the block's headers.

The last three leave out a quote that's put inside another "On … wrote:", or straight below one.
A header block adds no line to those that are scored even there.

A divider or an attribution that could come between headers, such as an indented one, can join a header
at the ticket's end to its message's. There it's proved only that the priority doesn't rise, if none of
the ticket's headers begins with a small letter.

## Where the rules stop
A repeat that changes what the words beside it say, as in "down server down", is a new statement, and
can raise the priority. So is a second "due to", as in "not due to a virus or due to an outage".
A desk's phrases can make more of both. If it lists "very" and "very very slow", a second "very" makes a
new phrase. If it lists "late due to snow", "not late due to snow late due to snow" scores.

These are the known limits, which tests pin. Here " / " is a new line.
- A `>` line inside or straight below an attribution changes how it's read. The last line of
  "Ann wrote: / > Hi / The server is down" scores, as an answer to the quote.
- Some lines could be an attribution or the author's. "Outlook wrote:" hides what's below it, and a
  message below "Ann van Dyke wrote:" scores.
- "We can do nothing due to the outage" scores 0, since "due to" is straight after a negating word.
- A new line's first letter decides whether a negation carries on. "No wifi / server down" scores 0,
  and "NOT / URGENT" scores as urgent.
- "From: room 2 / To: room 5" is a header block, and hides what's below it.
- "To: 11:00" joins a quoted "From:" straight below it, so "From: 9:00 / To: 11:00, an outage / From:
  Ann Lee" scores 0. Indented lines between the two are lost too. A blank or ordinary one prevents it.
- A sender whose name begins with a time, as in "From: 9:00 News", is read as the author, so the message
  below it scores.
- Any other line splits headers, so the message below "From: Ann on behalf / of Bo / Sent: Monday"
  scores.
- A subject with other words before its "Re:", as in "Thanks - Re: outage", scores as the author's. So
  does one with a mark in another language, such as "AW:". An author's own "Re:" hides the subject.
- U+2028 ends no line, so the quote in `Thanks<U+2028>> outage` scores.
- A zero-width character splits a word, so `down<U+200B>load` scores as "down".

## What's checked at run time
Each priority from the Python has to match the copy of its table in src/old_scorer.stet, which is what
the proofs are about. Each old score mustn't be negative. Otherwise the program stops with 101 and
prints no report, so to change the table, change both.

## What's only tested
The tests use examples, generated tickets and a separate plain model.
- What the proofs take from the code: which lines are blank, dividers, headers, attributions or
  wrapped, and which may come between headers; how much an attribution quotes; which characters make a
  word, join two or end a clause; how case is ignored; which words negate or turn a sentence; which
  phrases are negative already; and the built-in phrases and their points.
- That a subject's phrase wins a tie, and that a subject on its own scores as a text would.
- That a "From:" with a time after it starts no quote.
- That a repeat of an affirmed phrase between any two words adds nothing, outside the cases above.
- That a quote below a ticket doesn't raise its points in the cases that the proofs leave out, such as
  a "From:" with blank lines before its next header.
- That typeset hyphens, apostrophes and spaces score as plain ones do.
- That CR LF scores as LF does. The proofs compare lines byte for byte, so they leave out the CR that
  a ticket's last line gains when a quote is added after a CR LF.
- That a span has only spacing or a hyphen between its words, and the spans of phrases that don't score.
- The old scorer, that the Python always matches the copy of its table, and the points after each of
  the first four corrections, which decide which of them is named.
- Reading both CSV files, the comparison with staff, including each desk row's effect, and what's printed.
