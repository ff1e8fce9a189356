// The words that a ticket's author wrote, outside any quote. They're read once, and can then be
// scored with any list of phrases.
import ./clauses { Clause, Word, keys_of }
import ./lines { Line }
import ./quotes
import ./subjects { own_subject }

pub type Reading {
  pub readonly text: Str,
  pub readonly text_lines: List<Line>,
  pub readonly text_clauses: List<Clause>,
  pub readonly subject: Str? = none,
  pub readonly subject_clauses: List<Clause> = [],
}
  claim are_clauses_of(@text_clauses, @text)
  claim if @subject is some(written) { are_clauses_of(@subject_clauses, own_subject(written)) }

pub fn Reading.of(text: Str) -> Reading {
  claim result.text == text and result.subject is none

  text_lines = own_lines(text)
  text_clauses = clauses.split(text_lines)
  Reading { text, text_lines, text_clauses }
}

pub fn Reading.with_subject(take self, subject: Str) -> Reading {
  claim result.text == old @text and result.subject == subject

  Reading { ..self, subject, subject_clauses: clauses.split(own_lines(own_subject(subject))) }
}

pub fn Reading.text_without_quotes(self) -> Text { @text_lines.map(line => line.text).join("\n") }

fn own_lines(text: Str) -> List<Line> { quotes.own_lines(lines.split(text)) }

// They have just the words that the text has outside any quote, each at its place there.
pub spec fn are_clauses_of(all: [Clause], text: Str) -> Bool {
  all.map(clause => keys_of(clause.words)) == own_clauses(text) and every clause in all {
    every word in clause.words { is_authors_word(text, word) }
  }
}

// Each of the two is split on its own, so no phrase or negation runs from one into the other.
pub spec fn all_clauses(text: Str, subject: Str?) -> [[Text]] {
  if subject is some(written) {
    own_clauses(own_subject(written)) + own_clauses(text)
  } else {
    own_clauses(text)
  }
}

// The clauses outside any quote, each as the keys of its words.
pub spec fn own_clauses(text: Str) -> [[Text]] { clauses.clauses_of(own_texts(text)) }

pub spec fn own_texts(text: Str) -> [Str] { lines.texts(quotes.own_part(lines.split(text))) }

pub spec fn is_authors_word(text: Str, word: Word) -> Bool {
  any line in quotes.own_part(lines.split(text)) { line.is_in(text) and word.is_on(line) }
}
