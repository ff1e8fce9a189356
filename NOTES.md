# Notes

## Open questions
- **Should "not so hot" score for a desk's phrase "so hot"?** It does, since a word that ends a negation
  does so as a phrase's first word, even straight after "not". Without the row, "not so critical" scores
  in the same way. A desk can prevent it with the harmless row "not so hot".

## Rules that must always hold
1. Repeating a phrase never raises my ticket's new priority. A repeat that changes what the words beside
   it say, as in "down server down", is a new statement, and so is a second "due to". So is one that
   puts a first word such as "since" between a negation and what it denied. Saying a phrase again
   straight after itself is held to this rule even if it begins with such a word.
2. Quoting an earlier message never raises my ticket's new priority, whatever its subject or body says,
   even if its headers are wrapped or have other headers among them. Nor does quoting its subject in
   mine, after a mark such as "Re:".
3. Every point is tied to an exact span of the ticket, and that span says the phrase.
4. A priority that someone set by hand is always preserved.
5. "Download" isn't "down", and "not urgent" isn't "urgent".
6. A score and a number of people give the same priority as they always did.
7. When a ticket's priority changes, I'm told which correction changed it.
8. A problem that I give as the cause of my trouble, with "due to", "owing to", "caused by" or
   "during", isn't denied by a negation earlier in my sentence, unless those words come straight
   after the negating word.
9. The times that I give after "From:" and "To:" don't turn my own words into a quote.
10. A ticket that says none of my file's phrases has the priority that it has without the file, and the
    order of my rows changes no priority.
11. Rules 1 to 4 hold with my own phrases too.
12. A ticket with no subject has the priority that its text alone gives it.
13. Every point for a subject is tied to an exact span of it.
14. An emoji beside a word never hides that word.

README.md gives the limits of these rules.

## Other rules
- "Urgent" affirmed after "not urgent" is a new statement, not a repeat, and so is "down" after
  "scroll down". Saying "not urgent" or "scroll down" again adds nothing.
- Forwarded mail is a quote, so a ticket that only forwards an alert scores 0.
- When two corrections would each have changed a priority, their fixed order decides which gets the
  credit.
- The words that give a cause are read as phrases are, but earn no points, and no report lists them.
  "Due", "to", "caused" or "by" alone ends no negation.
- A new line ends a clause unless it begins with a small letter, which is taken for wrapped mail. A
  blank line always ends one, and so does punctuation, so a negation doesn't reach past a comma.
- Quoted lines are skipped as if they weren't there, so a clause or a header block can carry on across
  one. So answers that begin "From:" and "Date:", with only a quote between them, start a quote too.
- A line that begins with `>` is always a quote, even ">50 people are offline".
- Invisible marks and the kind or number of spaces make no difference to whether a line is a quote.
  Between headers it matters whether a line is indented at all, and a no-break space indents it too.
- A lone address between headers may have just one of its brackets, but no comma or full stop after it.
  Another header's name may be in bold or in any script, but "Urgent--note:" isn't one.
- An "On … wrote:" line may be in any case or between asterisks, but with a small "on" it needs a digit.
  "Ann Lee wrote:" counts as one too, if each word is capitalized or the name has an address after it.
- One with a digit may be wrapped around its address, over two or three lines with no blank one
  between. It may be wrapped inside the name if its first line has a time of day and doesn't end a
  sentence. A full stop after a capitalized word, as in "Acme Inc.", isn't taken to end one.
- With or without a digit, one that's wrapped before its "<mailto:", and perhaps again before "wrote:",
  reads as it does unwrapped. An indented last line has to end with "wrote:" in small letters, and have
  only a name or an address before that.
- After an "On … wrote:" line, text without `>` is the earlier message, to the end of the ticket. If
  the next line has a `>`, the unmarked lines further down are the author's answers.
- A quote with no mark, divider or English heading can't be recognized, and scores as the author's.
- A "From:" line also starts a quote if only blank lines come between it and a different header below.
  Any other header line outside a block, such as a lone "Subject:", is the author's, and scores.
- An indented line or another header doesn't split a block even if it reads like a divider or an
  attribution. Outside a block it still starts a quote.
- A time after "From:" is one or two digits, a colon and two digits, whatever follows. It may be in bold.
- A line with two or more hyphens at each end is a divider if the words between them begin with "On"
  and end with "wrote" or "wrote:", in either case. Unmarked answers below it don't score.
- A ticket's text is the message's body. If it begins with a header block, it's all a quote.
- A subject is read as a text is, so "> outage" is a quote there too. A quote in one hides nothing in
  the other.
- A mark's count is digits in a matching pair of brackets, straight after its name, so "Re [2]:" is no
  mark. "Re :" is one. Invisible marks and the kind of space make no difference.
- Before a mark, a number is a word, so "Ticket 12 Re: outage" scores. A hyphen isn't a space there, and
  nor is a line break that ends a clause.
- A subject that's only spaces, or is all a quote, still has its step.
- If a subject's phrase is wrapped, `explain` puts "subject" once, in front of all its spans.
- A hyphen between words reads as a space, even a no-break one. A curly apostrophe, or an accent that's
  typed for one, reads as a straight one. "Outage's" is a word of its own, and doesn't score.
- "ℹ️" and a keycap such as "1️⃣" are emoji, and not a letter and a digit. An emoji's invisible mark that
  has strayed from it belongs to a word only in its middle.
- Case is ignored in any script, a letter at a time, so "ÉCRAN" is "écran". "İ" and the Kelvin sign stay
  as they are, as does Greek's final "ς", and accents count.
- A phrase's length is counted in characters, and on a tie the earlier phrase wins.
- "Shouldn't" negates as "isn't" does, with or without its apostrophe. "Can't" and "won't" don't.
- A second negation doesn't cancel the first. One inside a phrase, as in "not working", "not only" or
  "no-reply", denies nothing, and a phrase that's negative already, such as "can't work", isn't denied.
- The built-in list keeps the old keywords' points. It adds only their common endings, such as
  "crashed" and "breaches", each with its keyword's topic and points, and harmless phrases that are worth
  nothing. A form that isn't listed, such as "slowed" or "emergencies", doesn't score.
- A ticket set by hand shows that priority as its old one too, and `compare` leaves it out.
- `explain` shows each tab or other control character between a phrase's words as one space. That
  includes U+2028, U+2029, and the embeddings, overrides and isolates that set the text's direction.
- `compare` lists only the phrases that helped or harmed some ticket. If either of two phrases would
  give a ticket its priority alone, neither gets the credit. It refuses a file with nothing to compare.
- A file is refused whole if a row is bad, two tickets share an id, or the `manual_priority` column
  is missing. Other columns are ignored, and a ticket may affect 0 people.
- In a phrases file, points are plain digits or `off` in small letters, with no spaces around them. A
  blank line is skipped, but a row of empty cells is refused, and so are two columns with one name.
- Whatever would end a clause in a ticket is refused anywhere in a phrase, as in "hacked!" or "R&D".
  That includes an emoji.
