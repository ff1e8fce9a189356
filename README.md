# Ticket priority from words

This command works out a help desk ticket's priority from its words and the number of people affected.
The desk's old Python scorer counts keywords wherever they appear, so it reads "download" as "down" and
"not urgent" as "urgent", and it scores quoted mail too. This command scores each ticket again with five
corrections, and says which of them changed its priority. It can also compare both scorers with the
staff's own judgments. It still calls the old module, legacy/ticket_scorer.py, for the old score and for
the table that turns points and people into a priority.

## Running it
Build it with `stet build`, which needs Python 3.11 and a C compiler. That writes the program, tmp/main,
and tmp/main.foreign, which has to stay beside it.

Its main job is `triage`, which lists each ticket's old and new priority, and the corrections between
them. These are some of the rows that it prints for the sample tickets:

    $ tmp/main triage samples/tickets.csv
    ticket  old       new       why
    T01     normal    low       word boundaries (normal to low)
    T04     high      low       quoted mail (high to low)
    T12     high      low       word boundaries (high to normal), negation (normal to low)
    T35     critical  critical  set by hand

The file, or `-` for standard input, is CSV in UTF-8 with the columns `id`, `text`, `people_affected`
and `manual_priority`. It may also have `subject`. A priority is `low`, `normal`, `high` or `critical`,
or is empty if there's none. Bad input exits with 2, and output that couldn't be written exits with 3.

`explain` shows one ticket's points after each correction, and then the bytes of each phrase that was
found. For "Mail is not down but the phones are down", it ends like this:

    $ tmp/main explain samples/tickets.csv T18
    bytes   text  points  why
    12..16  down       0  negated
    36..40  down       3  outage

`compare` needs the column `staff_priority` too. It shows how well each scorer agrees with the staff, and
then which corrections and phrases help or harm.

    $ tmp/main compare samples/tickets.csv
    Compared 34 tickets with staff judgments. Left out: 2 set by hand, 1 not judged.
    scorer  agrees  too high  too low  levels off
    old         13        18        3          28
    new         24         3        7          12

The samples and their judgments are made up, mostly to show the old scorer's faults, so they don't
predict a real desk's results. All three commands also take a desk's own phrases, with `--phrases FILE`.

## What's proved, and what's only tested
These are proved, with the built-in phrases or a desk's own, and with or without a subject:
- A priority that was set by hand is always kept.
- Every point is for a phrase that the ticket spells out in whole words, outside any quote, and the spans
  for that point hold those words.
- Repeating a phrase doesn't raise the priority if it's said again straight after itself, or on lines of
  its own. Nor does quoting an earlier message with `>` marks, or below a divider, an "On … wrote:" or a
  block of headers. Both proofs leave out some cases, which "The proofs in detail" lists.
- If a priority changes, some step is named as changing it.

Three jobs are only tested, and all those rules depend on them:
- Reading the files and printing the reports is only tested.
- Telling quotes from the author's words is only tested, and so is finding a mark such as "Re:" in a
  subject. No proof says that every quote is recognized, or that an author's words are never taken for one.
- Telling where words and clauses end, and which words negate, is only tested. No proof says that the
  program sees the same words as a reader does, and "Known limits" has cases where it doesn't.

The old scorer and the comparison with staff are only tested too. Each priority that the Python gives is
checked on every call, against a copy of its table.

The rest of this page has the fine points, and NOTES.md has the smallest of them.

## The corrections
They're applied in this order, and each is named if the priority moves at its step.

1. **Quoted mail** is removed: lines that begin with `>`, "On … wrote:" and "Ann wrote:" lines, and
   everything from a divider, a header block or an unmarked message under such a line to the
   ticket's end. An "On … wrote:" may be wrapped before its "<mailto:", and again before "wrote:".
   A divider is a line such as "Original Message" or "---- On … wrote ----". A header block is
   header lines that follow each other, in any order: "From:", and at least one of "Sent:",
   "Date:", "To:", "Reply-To:", "Cc:" or "Subject:". A "From:" that begins with a time, as in
   "From: 9:00", is the author's. These may come between two headers, but don't begin or make a block:
   - a `>` quote, an indented line, or a line that's only a mail address;
   - "Bcc:", "Importance:", "Attachments:", "Received:", "References:", "Sender:", or a header with
     hyphens in its name, such as "Message-ID:".
2. **Word boundaries.** A phrase has to be whole words within one clause. An emoji ends a clause, as
   punctuation does. With its invisible marks, it's never a part of a word or of that word's span.
3. **Longest phrase.** A phrase doesn't score if it overlaps a longer one, as "down" does in
   "server down" or in the harmless "scroll down".
4. **Negation.** "Not", "no", "isn't" and the like deny the rest of their clause, up to a word such
   as "but" or "because". "Due to", "owing to", "caused by" and "during" end a negation too, except
   straight after the negating word, as in "not due to an outage".
5. **Repeats.** Each topic, such as urgency or an outage, scores once, for its strongest phrase.

The built-in phrases, with their topics and points, are in src/phrases.stet. A span is a pair of byte
offsets into `text` or `subject`, which count from 0 and leave out the end.

In `compare`, a correction helps a ticket if its step brings the priority closer to the staff's. A
phrase helps if the new priority is closer with it in the list than without it.

## A desk's own phrases
A file of phrases is CSV in UTF-8 with the columns `phrase`, `topic` and `points`. Others are ignored.
This one is samples/phrases.csv:

    phrase,topic,points,note
    hacked,security,6,a new phrase
    downtime,outage,6,another new phrase
    doesn't work,fault,3,never denied
    Pay-Day,payroll,3,a topic of our own
    calm down,harmless,0,keeps its down from scoring
    critical,urgency,1,replaces the built-in phrase
    deleted,,off,removes the built-in phrase

It changes the priority of three of the sample tickets:

    $ tmp/main triage samples/tickets.csv --phrases samples/phrases.csv
    T23     high      high      word boundaries (high to normal), desk phrases (normal to high)
    T26     normal    low       desk phrases (normal to low)
    T32     normal    low       desk phrases (normal to low)

- **A phrase** is read as a ticket's words are, so "Pay-Day" is "pay day". It's never denied if any of
  its words negates, or is "can't", "cannot" or "won't". A word that ends a negation, such as "since" or
  "and", still does as a phrase's first word, unless a longer phrase overlaps that phrase. So "No email
  since the update" scores for the row "since the update".
- **A topic** is words of the letters a to z, in any case, with single spaces. The built-in ones are
  outage, urgency, fault, access, lost data, security and harmless. Any other also scores once.
- **Points** are 0 for harmless, and otherwise 1 to 10. `off` removes a built-in phrase, and its topic
  is ignored. Removing "shut down" lets its "down" score.

A file that breaks those forms is refused, with the line of the bad row. So is one with two rows for a
phrase, or `off` for one that isn't built in. A phrase has to have words, and no line break or
punctuation that ends a clause. It can't end with a negating word, as "is not" does, or only say the
same words again, as "urgent urgent" does.

The five steps still use the built-in list. A sixth, "desk phrases", applies all five corrections to the
desk's list, and decides the new priority of a ticket with no subject. `explain` lists the phrases that
were found with that list. `compare` adds the scorer "built in", for the priority after five steps, and
a table of every "desk row". That measures the file against the file without the row, so a replaced or
removed phrase comes back.

## A ticket's subject
The column `subject` is optional, and an empty cell means that the ticket has none. These tickets are in
samples/subjects.csv:

    id,subject,text,people_affected,manual_priority
    S1,Server down,Please see to it.,1,
    S2,Re: Server down,"Thanks, all fixed.",1,
    S3,,The printer is not working.,1,

Only the first is raised by its subject:

    $ tmp/main triage samples/subjects.csv
    ticket  old     new     why
    S1      low     high    subject (low to high)
    S2      low     low     unchanged
    S3      normal  normal  unchanged

The subject's phrases score along with the text's, using the desk's list if there is one. Each of the
two is read on its own, with all five corrections, so no phrase or negation runs from one into the
other. A topic scores once, for its strongest phrase in either, and the subject's wins a tie.

An earlier message's subject is a quote, so "Re: Server down" scores nothing.
- A *mark* is "Re", "Fw", "Fwd", "Was", "Automatic reply" or "Undeliverable", as whole words in any case,
  and then a colon. A count such as "[2]" or "(2)", and then spaces, may come before the colon.
- A mark begins a quote wherever it stands, unless a word comes before it with only spaces between. The
  quote runs to the subject's end, and what's before it is the author's.

So "URGENT - Re: outage" scores only as urgent, and "Question re: the outage" scores for the outage.

The old scorer and the other steps see only the text. A ticket with a subject has a last step,
"subject", which gives the points for both and decides the new priority.
- `explain` lists the subject's phrases first, with spans such as "subject 0..11".
- `compare` has a row for the step if any compared ticket has a subject. "Built in" is still the priority
  after five steps. "New", "phrase", "desk row" and "still differs" all count subjects.

## Known limits
No rule reads every sentence rightly. These are the known limits, which tests pin. In their examples,
" / " stands for a new line.

**Quotes**
- A `>` line inside or straight below an attribution changes how it's read. The last line of
  "Ann wrote: / > Hi / The server is down" scores, as an answer to the quote.
- Some lines could be an attribution or the author's. "Outlook wrote:" hides what's below it, and a
  message below "Ann van Dyke wrote:" scores.
- A wrapped header that isn't indented splits its block, so the message below "From: Ann on behalf /
  of Bo / Sent: Monday" scores.
- "From: room 2 / To: room 5" is a header block, and hides what's below it.
- "From: 9am / To: 11am" hides what's below it too, and so does a date before the time.
- "To: 11:00" joins a quoted "From:" straight below it, so "From: 9:00 / To: 11:00, an outage / From:
  Ann Lee" scores 0. Indented lines between the two are lost too. A blank or ordinary one prevents it.
- A sender whose name begins with a time, as in "From: 9:00 News", is read as the author, so the message
  below it scores.
- A subject with a word just before its mark, as in "Thanks Re: outage", scores as the author's. So does
  one with any other mark, such as "AW:". An author's own "Re:", for "regarding", hides what follows it.

**Negation**
- A negation can reach too far, as in "no end in sight to the outage", which scores nothing. It can also
  stop too soon, as in "I don't think it's due to an outage", which scores for the outage.
- "We can do nothing due to the outage" scores 0, since "due to" is straight after a negating word.
- A new line's first letter decides whether a negation carries on. "No wifi / server down" scores 0,
  and "NOT / URGENT" scores as urgent.
- "Can not" and "could not" deny what follows, so "I can not fix the outage" scores 0. With "cannot" or
  "couldn't", it scores.
- "Not so critical" scores, since "so" ends a negation even straight after "not". So does "not so hot"
  for a desk's "so hot", unless the desk adds the harmless row "not so hot".
- A word such as "and" ends no negation later in a phrase. If a desk lists "backup and restore", "No backup
  and restore outage" scores 0. Nor does it as the first word of a phrase that a longer one overlaps.

**Words and phrases**
- A harmless phrase can hide real trouble, as "shut down" does in "The server shut down".
- Footers, links and forms score as the author's words do, as in "checked for viruses",
  "example.com/outage" and "Outage: No".
- U+2028 ends no line, so the quote in `Thanks<U+2028>> outage` scores.
- A zero-width character splits a word, so `down<U+200B>load` scores as "down".
- Words in Hindi, Bengali or Tamil are cut in the middle, at some of their vowel signs. So a desk's "खराब"
  is refused for its punctuation, and its "बंद" scores inside "बंदी".
- A desk's phrase isn't found inside text that has no spaces, such as Chinese.
- Greek's final "ς" doesn't match "Σ", so a desk's "φως" misses "ΦΩΣ".
- A column headed "Subject" is ignored, with no warning. Its name has to be `subject`.

**Repeats**
- A repeat that changes what the words beside it say, as in "down server down", is a new statement, and
  can raise the priority. So is a second "due to", as in "not due to a virus or due to an outage".
- A desk's phrases can make more of both. If it lists "very" and "very very slow", a second "very" makes a
  new phrase. If it lists "late due to snow", "not late due to snow late due to snow" scores.
- A repeat is also a new statement if it puts a phrase's first word, such as "since", between a negation
  and what that denied.

## The proofs in detail
These rules are proved for the built-in list and for any desk's, with or without a subject, except where
it says so. They all depend on the three jobs above that are only tested. A phrase is *affirmed* if it's
said outside a quote, and is neither denied nor overlapped by a longer one.

**Points and priorities**
- A priority set by hand is the ticket's new priority, whatever its text or the Python says.
- Any other ticket gets exactly the points that the corrections above give the words found in its subject
  and text. That the Python gives the table's priority for those points is checked on every call.
- More points never give a lower priority.
- A phrase straight after "not" in its clause is denied, unless it's negative already, as "can't work"
  is, or that "not" belongs to a phrase, or it's a desk's phrase that begins with a word such as "since".
- A phrase with no negating word before it in its clause is affirmed, unless a longer one overlaps it.
- A phrase that follows "due to", "owing to", "caused by" or "during" in its clause isn't denied,
  unless a negating word comes straight before those words, or between them and the phrase.
- If the priority changes, some step is shown as changing it. That it's the right one of the five
  corrections is only tested.

**Spans**
- The new score is the sum of the points for each phrase that scores, and each of those has spans.
- The spans hold all the phrase's words, as the subject or the text spells them. No letter or digit
  touches those words, other than in an emoji, so "download" is never "down".
- Each span begins and ends with one of the words, and lies within one line that isn't a quote.

It's only tested that the words stand together, and that the spans pick the right place when a phrase is
said more than once, as in "not urgent then, urgent now".

**Repeats** don't raise the priority in these cases:
- In the text, a phrase is said again straight after itself in its clause, whether it's affirmed or
  denied. This leaves out a phrase that a longer one overlaps, as in "scroll down down". With a desk's
  list, it also leaves out a repeat that makes another phrase across the join, or in which "due to" or
  the like begins.
- Lines are added to the text that affirm only what it already does. They mustn't change which lines are
  quotes, and neither the first of them nor the line after them may begin with a small letter.
- The subject and the text are changed in any other way that affirms no new phrase.

**Quotes.** No line that begins with `>` is scored. Adding any of these to a ticket's text leaves its
priority exactly as it was:
- `>` lines above, inside or below it, with or without an "On … wrote:" over them. A blank line that
  comes with them counts as the ticket's own, and so ends a clause.
- A divider below it, followed by anything at all.
- "On … wrote:" below it, followed by a message with no `>` marks. A first line that completes a wrapped
  "On … wrote:" isn't a part of the message.
- A header block below it, followed by anything at all. The headers may be in any order, with indented
  lines, addresses and other headers between them.

The proofs on quotes say less in three cases:
- **The ticket has header lines of its own,** such as "Subject: outage". A header block can swallow
  those, and so can a divider or an "On … wrote:" that could pass for a wrapped header, as an indented one
  can. Then it's proved only that the priority doesn't rise, and only if none of the ticket's headers
  begins with a small letter.
- **The quote is put inside another "On … wrote:", or straight below one.** Then the rule is proved only
  for a divider, and for `>` lines that end the ticket. A header block adds no line to those that score.
- **The quote is added after a CR LF,** so that the ticket's last line gains a CR. That's only tested.

**A subject**
- A ticket with no subject has no step for one, and has the priority that its text alone gives it. One
  with a subject has that priority just before its last step.
- No phrase or negation runs from the subject into the text, or back.
- A subject never lowers a priority. It leaves it as it was if it affirms only what the text does, or if
  it's all a quote.

**A desk's list**
- It has the phrases that the rows add, and the built-in ones that no row replaces or removes.
- A ticket that says none of the rows' phrases outside a quote has the priority that it has without
  the file.
- The order of the rows changes no priority.
- The priority after five steps is the one that the ticket has without the file or a subject.

### What's checked at run time
Each priority from the Python has to match the copy of its table in src/old_scorer.stet, which is what
the proofs are about. Each old score mustn't be negative. Otherwise the program stops with 101 and
prints no report, so to change the table, change both.

### What else is only tested
The tests use examples, generated tickets and a separate plain model. Besides the gaps that are named
above, these are only tested:
- How case is ignored, which words end a negation, which phrases are negative already, and the built-in
  phrases and their points.
- That an emoji ends a clause, and hides no word beside it.
- That a subject's phrase wins a tie, and that a subject on its own scores as a text would.
- That a "From:" with a time after it starts no quote.
- That a repeat of an affirmed phrase between any two words adds nothing, outside the cases above.
- That a quote below a ticket doesn't raise its points in the cases that the proofs leave out, such as
  a "From:" with blank lines before its next header.
- That typeset hyphens, apostrophes and spaces score as plain ones do.
- That CR LF scores as LF does.
- The spans of phrases that don't score.
- The old scorer, and that the Python always matches the copy of its table.
- The comparison with staff, including each desk row's effect.

## Finding your way in the code
- src/triage.stet takes a ticket through its steps, and is the place to start. It has readings.stet find
  the author's own words, and score.stet award their points.
- src/promises.stet has the proofs that this page promises, other than those that are claims on the code
  itself. The proofs in src/proofs/ are only lemmas.
- A module's tests are beside it. Those that span modules are in src/tests/, where limits.tests pins the
  known limits. The scripts in test/ run the built program.

Check a change with `stet prove --thorough`, and then `stet test --thorough --scripts`.
