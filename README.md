# Ticket priority from words

A help desk's Python scorer reads "download" as "down" and "not urgent" as "urgent". This command
scores tickets again with five corrections, and says which of them changed each priority. It calls
the old module, legacy/ticket_scorer.py, for the old score and for the table that combines a score
with the number of people affected.

## Running it
Build it with `stet build`, which needs Python 3.11 and a C compiler. Keep tmp/main.foreign beside
the program.

    tmp/main triage samples/tickets.csv       # old and new priorities, and the corrections between
    tmp/main explain samples/tickets.csv T18  # one ticket's steps, and the span of each point
    tmp/main compare samples/tickets.csv      # what helps or harms, going by staff judgments

Part of what `triage` prints:

    ticket  old       new       why
    T01     normal    low       word boundaries (normal to low)
    T04     high      low       quoted mail (high to low)
    T12     high      low       word boundaries (high to normal), negation (normal to low)
    T35     critical  critical  set by hand

The file, or `-` for standard input, is CSV in UTF-8 with the columns `id`, `text`,
`people_affected`, `manual_priority` and, for `compare`, `staff_priority`. A priority is `low`,
`normal`, `high` or `critical`, or empty if there's none. Spans are byte offsets into `text`, from 0,
and leave out their end. Bad input exits with 2, and output that couldn't be written with 3.

## The corrections
They're applied in this order, and each is named if the priority moves at its step.

1. **Quoted mail** is removed: lines that begin with `>`, "On … wrote:" lines, and everything from
   a divider or a header block to the ticket's end. A divider is a line such as "Original Message"
   or "---- On … wrote ----". A header block is header lines that directly follow each other, in
   any order: "From:", and at least one of "Sent:", "Date:", "To:", "Reply-To:", "Cc:" or "Subject:".
   A `>` quote between two of them doesn't split the block.
2. **Word boundaries.** A phrase has to be whole words within one clause.
3. **Longest phrase.** A phrase doesn't score if it overlaps a longer one, as "down" does in
   "server down" or in the harmless "scroll down".
4. **Negation.** "Not", "no", "isn't" and the like deny the rest of their clause, up to a word such
   as "but" or "because". "Due to", "owing to", "caused by" and "during" end a negation too, except
   straight after the negating word, as in "not due to an outage".
5. **Repeats.** Each topic, such as urgency or an outage, scores once, for its strongest phrase.

No rule reads every sentence rightly. A negation can still reach too far, as in "no end in sight to
the outage", which scores nothing, or stop too soon, as in "I don't think it's due to an outage",
which scores for the outage.

The phrases, with their topics and points, are in src/phrases.stet.

In `compare`, a correction helps a ticket if its step brings the priority closer to the staff's. A
phrase helps if the new priority is closer with it in the table than without it. On the samples, the
old scorer agrees with staff on 13 of 34 tickets, and the new one on 24. Those tickets and judgments
are made up, mostly to show the old scorer's faults, so they don't predict a real desk's results.

## What's proved
- A priority set by hand is the ticket's new priority, whatever its text or the Python says.
- The new score is the sum of its awards, and the ticket spells each word of an awarded phrase at
  the span recorded for it, on a line that wasn't removed as a quote.
- A ticket that affirms only phrases that another does, however often, has no more points than it.
- A phrase that follows "due to", "owing to", "caused by" or "during" in its clause isn't denied,
  unless a negating word comes straight before those words, or between them and the phrase.
- No line that begins with `>` is scored. Adding such lines below a ticket, or a divider followed by
  anything at all, leaves its points exactly as they were.
- Adding a header block below a ticket, in any order and followed by anything at all, adds no line
  to those that are scored.
- If the old and new priorities differ, at least one correction's step changes the priority.

## What's only tested
- Splitting clauses, finding the phrases, and the rest of deciding which are affirmed. So it's tests
  that show that "not due to an outage" is denied, and that repeating a phrase affirms nothing new.
  They use examples, generated tickets and a separate plain model.
- Recognizing dividers and mail headers, and that a quote above or inside a ticket adds nothing.
- That a header block leaves the author's lines above it, and their points, as they were.
- All of the Python, including that fewer points never give a higher priority. Its answers are
  checked at run time to be a priority, or a score that isn't negative.
- Reading the CSV, the comparison with staff, and what's printed.
