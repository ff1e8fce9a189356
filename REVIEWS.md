# Reviews

## 2027-01-08, of f6b3d03
I ran the built program on about 150 hand-written tickets, subjects and files: mail as various programs
quote it, negations, emoji, other scripts, and CSV that's cut short, ragged, doubled or has a BOM.
On 4,000 random tickets with subjects and a desk's file, each "phrase" and "desk row" in `compare`
matched running `triage` again without it, and every priority set by hand was kept. About 500 spans
from `explain` matched their bytes. A 5 MB ticket took about 5 s with 500 desk rows, and 50,000 tickets
14 to 25 s. Nothing panicked. I found two bugs.

### Bug 1: the word straight after an emoji such as ⚠️ is lost
Give this to `triage`. "⚠️" is U+26A0 U+FE0F, and "✔️" is U+2714 U+FE0F, as they're usually typed.

    id,subject,text,people_affected,manual_priority
    A,,⚠️Ransomware on the shared drive,5,
    B,⚠️Outage⚠️,Please see to it.,5,
    C,,✔️No outage here,5,

| Ticket | Right answer | What it printed |
|-|-|-|
| A | `critical`, unchanged | `low`, "word boundaries (critical to low)" |
| B | `high`, "subject (low to high)" | `low`, "unchanged" |
| C | `low`, "negation (high to low)" | `high`, "unchanged" |

"Ransomware", "Outage" and "No" are whole words, with no letter or digit touching them, so the first two
should score and the third should deny. With "🚨" or "✅" in those places, the program gives the right
answers, as it does for A with a space after the emoji. `explain` says of A that "No phrase was found",
though the old scorer had it right. "‼️URGENT‼️", "➡️Server down" and a desk's "⚠️Hacked" go wrong too.

### Bug 2: Hindi, Bengali and Tamil words are cut in the middle
README.md says that a phrase has to be whole words, and NOTES.md allows for a desk's phrases in any script.
- The phrases row `खराब,fault,3` ("broken") should be accepted, since it's one word with no punctuation.
  The file is refused with 2: "the phrase has punctuation that ends a clause, on line 2". So is one with
  `সমস্যা` or `வேலை`.
- With the row `बंद,outage,6` ("shut"), the text `बंदी` ("prisoner") for one person should stay `low`,
  since it's another word, as "download" isn't "down". It comes out `high`, and `explain` gives 6 points
  to bytes 0..9 of the 12-byte word. `कम` scores inside `कमाल` in the same way.

### For the owner to decide
Each of these follows the rules that README.md or NOTES.md gives, but could hurt a user. I saw them all,
for one person affected. " / " is a new line, and a * marks a case that those files don't spell out.

**Real trouble comes out `low`, with no warning.**
1. The subject "Fwd: Server down" or "Re: Server down", over "Please see to it". The ticket on subjects
   makes no such exception, and this is NOTES.md's open question. A forwarded alert in the text is lost too.
2. A column headed "Subject", or " subject", is ignored, so no subject scores.*
3. A web form's text that begins "From: Ann / Subject: Outage" is all taken for a quote.
4. "From: 9am / To: 11am / The server is down", and the same with "09.00" or "Monday".* NOTES.md's rule 9
   protects only times written as "9:00". "From: room 2 / To: room 5" also hides what's below it, and
   "To: 11:00, an outage" is lost above a quoted "From:".
5. "I wrote:"* or "Outlook wrote:" hides what's below it. "URGENT! Server Down! Ann wrote:"* is dropped
   as a name, and ">50 users offline" as a quote, even in a subject.
6. A negation reaches too far in "I have no access as the server is down",* "Room No 5 server down",*
   "No wifi / server down", "We can do nothing due to the outage" and "no end in sight to the outage".

**An earlier message raises the priority to `high`,** which SPEC.md says never happens.

7. The subjects "[EXTERNAL]: Re: Server down",* "Re[2]: Server down",* "Automatic reply: Server down",*
   "AW: outage" and "Thanks - Re: outage".
8. An unmarked "Server down" below "Ann Lee wrote on 04/01/2027 09:12:",* "Original message:",*
   "----- Forwarded message from Ann <a@b.c> -----",* "Ann van Dyke wrote:", or headers written as
   `**From**: Ann`.*
9. A message whose headers are split by "Organization:"* or an unindented wrap, or whose sender is
   "9:00 News".
10. A word that a mailer wrapped out of a `>` line,* the last line of "Ann wrote: / > Hi / The server is
    down", and a `>` after U+2028.

**Other tickets come out too high.**

11. A form's "Urgent: No / Outage: No / Data loss: No"* and "I don't think it's due to an outage" are
    `high`. "It is not so critical",* "NOT / URGENT" and `down<U+200B>load` are `normal`.
12. The repeats "down server down" and "not due to a virus or due to an outage" are `high`. So is a denied
    desk phrase with "due to" in it, once it's said twice.

**Speed.** `compare` took 37 s on one 60 KB ticket that says all 500 of a desk's phrases four times, where
`triage` took 0.2 s.* A real ticket is unlikely to say so many.

## 2027-01-08, of 9d5d110
I looked where the review above didn't: desk phrases that contain the rules' own words, the keywords'
endings, case in other scripts, and eight forms of "On … wrote:" wrapped around the name and address, with
LF, CR LF and CR. I also tried odd numbers, ids and columns, pipes, links, a moved program and eight runs at
once, and found no fault there. An 80 MB ticket took 7 s. Nothing panicked. I found four more bugs, and
the two above aren't mended yet.

### Bug 3: a negation runs on past "since", "after" or "and" if a desk's phrase has that word
Give this to `triage`, with a phrases file whose one row is `since the update,fault,3`.

    id,text,people_affected,manual_priority
    A,We have had no files since the update installed ransomware,5,
    B,No email since the update,1,

| Ticket | Right answer | What it printed |
|-|-|-|
| A | `critical`, as it is without the file | `low`, "desk phrases (critical to low)" |
| B | `normal`, for the row's 3 points | `low`, "unchanged" |

README.md says that a negation reaches only "up to a word such as 'but' or 'because'", and "since" is one.
Its being in a phrase is no exception there or in NOTES.md. So a row that should add points hides
ransomware, and `explain` calls both phrases "negated". With the row `the update,fault,3`, both are right.
The row `and now,urgency,1` likewise drops "Nothing works and now the server is down" from `high` to `low`.

### Bug 4: an answer below a quote is lost if "On … wrote:" is wrapped before `<mailto:`
Give `triage` this text, for 50 people. The first line is broken where wrapping at 72 columns breaks it.

    On Mon, Jan 4, 2027 at 9:12 AM Ann Lee <ann@example.com
    <mailto:ann@example.com>> wrote:
    > Is all well?

    The server is down

It should be `critical`, as it is with the first two lines joined. NOTES.md says that such a line may be
wrapped around its address, and that if a `>` follows it, the unmarked lines further down are the author's.
It printed `normal`, "quoted mail (critical to normal)", and `explain` says that "No phrase was found".

### Bug 5: "breaches" scores nothing
"We found two data breaches", for 50 people, should be `critical`, as "We found a data breach" is. The old
scorer had it right, and NOTES.md says that the list adds the keywords' common endings, as it does in
"outages", "viruses" and "breached". It printed `normal`, "word boundaries (critical to normal)".
"We had two data losses" and "Someone is breaching the firewall" also score 0, where they scored 6.

### Bug 6: case isn't ignored in a Greek word that ends in "ς"
With the row `φως,fault,3` ("light"), the text `ΦΩΣ` for one person should be `normal`, as `φως` is.
NOTES.md says that case is ignored in any script, and excepts only "İ" and the Kelvin sign. It printed
`low`, and `explain` finds no phrase. A row `ΛΑΘΟΣ` misses the text `λαθος` in the same way.

### For the owner to decide
These carry on the list above, with the same marks. I saw them all, for one person affected.

**Real trouble comes out `low`, with no warning.**

13. "On Monday at 09:30 we had an outage in Leeds. / Ann Lee wrote: / > Hi". The author's sentence is taken
    for part of the attribution, because it ends in a capitalized word. With "in town." it scores.
14. "From: 2027-01-04 09:00 / To: 2027-01-04 11:00 / The server is down",* despite NOTES.md's rule 9.
15. "I can not fix the outage"* and "I could not fix the outage",* though it's `high` with "cannot".
    Also "No matter what I try the server is down"* and "No doubt it is ransomware".*
16. A harmless phrase hides "The server shut down" and "I deleted items from the shared drive".*
17. Marks that an export leaves in: `Server down_x000D_`,* `I can&#39;t work`,* and a soft hyphen inside
    "Ransomware".*
18. A desk's `宕机` isn't found in `服务器宕机了`,* since Chinese has no spaces. Its `arıza` misses `ARIZA`,* and
    its `écran` misses the same word with the accent as a separate character.*

**An earlier message raises the priority to `high`.**

19. An unmarked "The server is down" below "On 4 Jan, Ann <ann@example.com / > wrote:", below
    "##- Please type your reply above this line -##",* below "——— Original Message ———",* or below headers
    that are all on one line.* The same goes for a quote marked `&gt;`.*
20. The subjects "Re : Server down",* "*** SPAM *** Re: Server down",* "Undeliverable: Server down"* and
    "Printer (was: Server down)".*

**Other tickets come out too high.**

21. Footers and links score. "This email has been checked for viruses"* and the signature "Head of
    Emergency Medicine"* are `normal`, and a link that ends in "/outage"* is `high`.
22. Punctuation inside a name ends a negation, so "There is no AT&T outage" and "It is not a Windows 8.1
    outage" are `high`. "I can't work out how to print"* and "I'm not working on Friday"* are `normal`.

**A tickets file is refused** if two columns that it would ignore have one name, as in `note,note`.*
NOTES.md says so only of a phrases file.

**Speed.** On 20,000 tickets of 150 words, `triage` took 6 s, and 87 s with 3,000 desk rows.* That's six
times the 500 rows that were asked for.
