# Notes

## Rules that must always hold
These hold with the built-in phrases and with my own. README.md gives their limits.

1. Repeating a phrase never raises my ticket's new priority. A repeat that changes what the words beside
   it say is a new statement, but a phrase that's said again straight after itself is held to this rule
   even if it begins with a word such as "since".
2. Quoting an earlier message never raises my ticket's new priority, whatever its subject or body says,
   even if its headers are wrapped or have other headers among them. Nor does quoting its subject in
   mine, after a mark such as "Re:".
3. Every point is tied to an exact span of the ticket's subject or text, and that span says the phrase.
4. A priority that someone set by hand is always preserved.
5. Only whole words score, so "download" isn't "down". An emoji beside a word never hides that word.
6. "Not urgent" isn't "urgent". But a problem that I give as the cause of my trouble, with "due to",
   "owing to", "caused by" or "during", isn't denied by a negation earlier in my sentence, unless those
   words come straight after the negating word.
7. The times that I give after "From:" and "To:" don't turn my own words into a quote.
8. The desk's own table turns a score and a number of people into a priority.
9. When a ticket's priority changes, I'm told which correction changed it.
10. My file of phrases changes the priority only of a ticket that says one of them, and the order of its
    rows changes none.

## Other rules
### Quotes
- A line that begins with `>` is always a quote, even ">50 people are offline".
- Forwarded mail is a quote, so a ticket that only forwards an alert scores 0.
- A quote with no mark, divider or English heading can't be recognized, and scores as the author's.
- Quoted lines are skipped as if they weren't there, so a clause or a header block can carry on across
  one. So answers that begin "From:" and "Date:", with only a quote between them, start a quote too.
- Invisible marks and the kind or number of spaces make no difference to whether a line is a quote, or
  to a subject's mark. Between headers it matters whether a line is indented at all, and a no-break
  space indents it too.
- A line with two or more hyphens at each end is a divider if the words between them begin with "On"
  and end with "wrote" or "wrote:", in either case. Unmarked answers below it don't score.

### Attributions
- An "On … wrote:" line may be in any case or between asterisks, but with a small "on" it needs a digit.
  "Ann Lee wrote:" counts as one too, if each word is capitalized or the name has an address after it.
- One with a digit may be wrapped around its address, over two or three lines with no blank one
  between. It may be wrapped inside the name if its first line has a time of day and doesn't end a
  sentence. A full stop after a capitalized word, as in "Acme Inc.", isn't taken to end one.
- One that's wrapped before its "<mailto:" needs no digit. If its last line is indented, that has to end
  with "wrote:" in small letters, and have only a name or an address before that.
- If the line after an attribution has a `>`, the unmarked lines further down are the author's answers.

### Headers
- A ticket's text is the message's body. If it begins with a header block, it's all a quote.
- A "From:" line also starts a quote if only blank lines come between it and a different header below.
  Any other header line outside a block, such as a lone "Subject:", is the author's, and scores.
- A time after "From:" is one or two digits, a colon and two digits, whatever follows. It may be in bold.
- A lone address between headers may have just one of its brackets, but no comma or full stop after it.
  Another header's name may be in bold or in any script, but "Urgent--note:" isn't one.
- An indented line or another header doesn't split a block even if it reads like a divider or an
  attribution. Outside a block it still starts a quote.

### Subjects
- "> outage" is a quote in a subject too. A quote in the subject or the text hides nothing in the other.
- A mark's count is digits in a matching pair of brackets, straight after its name, so "Re [2]:" is no
  mark.
- Before a mark, a number is a word, so "Ticket 12 Re: outage" scores. A hyphen isn't a space there, and
  nor is a line break that ends a clause.
- A subject that's only spaces, or is all a quote, still has its step.

### Words and phrases
- A new line ends a clause unless it begins with a small letter, which is taken for wrapped mail. A
  blank line always ends one, and so does punctuation, so a negation doesn't reach past a comma.
- A hyphen between words reads as a space, even a no-break one. A curly apostrophe, or an accent that's
  typed for one, reads as a straight one. "Outage's" is a word of its own, and doesn't score.
- "ℹ️" and a keycap such as "1️⃣" are emoji, and not a letter and a digit. An emoji's invisible mark that
  has strayed from it belongs to a word only in its middle.
- Case is ignored in any script, a letter at a time, so "ÉCRAN" is "écran". "İ" and the Kelvin sign stay
  as they are, and accents count.
- A phrase's length is counted in characters, and on a tie the earlier phrase wins.
- A keyword's common endings, such as "crashed" and "breaches", have its topic and points. A form that
  isn't listed, such as "slowed" or "emergencies", doesn't score.

### Negation and repeats
- "Shouldn't" negates as "isn't" does, with or without its apostrophe. "Can't" and "won't" don't.
- A second negation doesn't cancel the first. One inside a phrase, as in "not working", "not only" or
  "no-reply", denies nothing.
- A built-in phrase is negative already, and so never denied, only if it begins with "not", "can't" or
  "cannot". So "no reply" can be denied, though a desk's row with the same words can't.
- The words that give a cause are read as phrases are, but earn no points, and no report lists them.
  "Due", "to", "caused" or "by" alone ends no negation.
- "Urgent" affirmed after "not urgent" is a new statement, not a repeat, and so is "down" after
  "scroll down". Saying "not urgent" or "scroll down" again adds nothing.

### Reports
- A ticket set by hand shows that priority as its old one too, and `compare` leaves it out.
- `explain` shows each tab or other control character between a phrase's words as one space. That
  includes U+2028, U+2029, and the embeddings, overrides and isolates that set the text's direction.
- If a subject's phrase is wrapped, `explain` puts "subject" once, in front of all its spans.
- `compare` lists only the phrases that helped or harmed some ticket. If either of two phrases would
  give a ticket its priority alone, neither gets the credit. It refuses a file with nothing to compare.

### Files
- A file of tickets is refused whole if a row is bad, two tickets share an id, or the `manual_priority`
  column is missing. Other columns are ignored, and a ticket may affect 0 people.
- Either file is refused if two of its columns have one name.
- In a phrases file, points are plain digits or `off` in small letters, with no spaces around them. A
  blank line is skipped, but a row of empty cells is refused.
- Whatever would end a clause in a ticket is refused anywhere in a phrase, as in "hacked!" or "R&D".
  That includes an emoji.
