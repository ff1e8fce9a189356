# Reviews

## 2027-01-08, of f6b3d03
I ran the built program on about 150 hand-written tickets, subjects and files: mail as various programs
quote it, negations, emoji, other scripts, and CSV that's cut short, ragged, doubled or has a BOM.
On 4,000 random tickets with subjects and a desk's file, each "phrase" and "desk row" in `compare`
matched running `triage` again without it, and every priority set by hand was kept. About 500 spans
from `explain` matched their bytes. A 5 MB ticket took about 5 s with 500 desk rows, and 50,000 tickets
14 to 25 s. Nothing panicked. I found two bugs.

### Bug 1: the word straight after an emoji such as ⚠️ is lost
Give this to `triage`. "⚠️" is U+26A0 U+FE0F, and "✔️" is U+2714 U+FE0F, as they're usually typed.

    id,subject,text,people_affected,manual_priority
    A,,⚠️Ransomware on the shared drive,5,
    B,⚠️Outage⚠️,Please see to it.,5,
    C,,✔️No outage here,5,

| Ticket | Right answer | What it printed |
|-|-|-|
| A | `critical`, unchanged | `low`, "word boundaries (critical to low)" |
| B | `high`, "subject (low to high)" | `low`, "unchanged" |
| C | `low`, "negation (high to low)" | `high`, "unchanged" |

"Ransomware", "Outage" and "No" are whole words, with no letter or digit touching them, so the first two
should score and the third should deny. With "🚨" or "✅" in those places, the program gives the right
answers, as it does for A with a space after the emoji. `explain` says of A that "No phrase was found",
though the old scorer had it right. "‼️URGENT‼️", "➡️Server down" and a desk's "⚠️Hacked" go wrong too.

### Bug 2: Hindi, Bengali and Tamil words are cut in the middle
README.md says that a phrase has to be whole words, and NOTES.md allows for a desk's phrases in any script.
- The phrases row `खराब,fault,3` ("broken") should be accepted, since it's one word with no punctuation.
  The file is refused with 2: "the phrase has punctuation that ends a clause, on line 2". So is one with
  `সমস্যা` or `வேலை`.
- With the row `बंद,outage,6` ("shut"), the text `बंदी` ("prisoner") for one person should stay `low`,
  since it's another word, as "download" isn't "down". It comes out `high`, and `explain` gives 6 points
  to bytes 0..9 of the 12-byte word. `कम` scores inside `कमाल` in the same way.

### For the owner to decide
Each of these follows the rules that README.md or NOTES.md gives, but could hurt a user. I saw them all,
for one person affected. " / " is a new line, and a * marks a case that those files don't spell out.

**Real trouble comes out `low`, with no warning.**
1. The subject "Fwd: Server down" or "Re: Server down", over "Please see to it". The ticket on subjects
   makes no such exception, and this is NOTES.md's open question. A forwarded alert in the text is lost too.
2. A column headed "Subject", or " subject", is ignored, so no subject scores.*
3. A web form's text that begins "From: Ann / Subject: Outage" is all taken for a quote.
4. "From: 9am / To: 11am / The server is down", and the same with "09.00" or "Monday".* NOTES.md's rule 9
   protects only times written as "9:00". "From: room 2 / To: room 5" also hides what's below it, and
   "To: 11:00, an outage" is lost above a quoted "From:".
5. "I wrote:"* or "Outlook wrote:" hides what's below it. "URGENT! Server Down! Ann wrote:"* is dropped
   as a name, and ">50 users offline" as a quote, even in a subject.
6. A negation reaches too far in "I have no access as the server is down",* "Room No 5 server down",*
   "No wifi / server down", "We can do nothing due to the outage" and "no end in sight to the outage".

**An earlier message raises the priority to `high`,** which SPEC.md says never happens.

7. The subjects "[EXTERNAL]: Re: Server down",* "Re[2]: Server down",* "Automatic reply: Server down",*
   "AW: outage" and "Thanks - Re: outage".
8. An unmarked "Server down" below "Ann Lee wrote on 04/01/2027 09:12:",* "Original message:",*
   "----- Forwarded message from Ann <a@b.c> -----",* "Ann van Dyke wrote:", or headers written as
   `**From**: Ann`.*
9. A message whose headers are split by "Organization:"* or an unindented wrap, or whose sender is
   "9:00 News".
10. A word that a mailer wrapped out of a `>` line,* the last line of "Ann wrote: / > Hi / The server is
    down", and a `>` after U+2028.

**Other tickets come out too high.**

11. A form's "Urgent: No / Outage: No / Data loss: No"* and "I don't think it's due to an outage" are
    `high`. "It is not so critical",* "NOT / URGENT" and `down<U+200B>load` are `normal`.
12. The repeats "down server down" and "not due to a virus or due to an outage" are `high`. So is a denied
    desk phrase with "due to" in it, once it's said twice.

**Speed.** `compare` took 37 s on one 60 KB ticket that says all 500 of a desk's phrases four times, where
`triage` took 0.2 s.* A real ticket is unlikely to say so many.
