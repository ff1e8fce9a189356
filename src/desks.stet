// A desk's own phrases, and the list that they make with the built-in ones.
import ./phrases { Keys, Phrase, built_in }

pub type Row =
  | add(Phrase)  // This replaces any built-in phrase with the same words.
  | off(Keys)

pub fn Row.keys(self) -> read Keys {
  match self {
    :add(phrase) => phrase.keys
    :off(keys) => keys
  }
}

// `rows` is in the file's order. `phrases` has the shortest first, which is the order in which
// those that start together are then found.
pub type Desk { pub readonly rows: List<Row>, pub readonly phrases: List<Phrase> }
  claim every phrase: Phrase { @phrases.has(phrase) == is_listed(@rows, phrase) }

pub spec fn is_listed(rows: [Row], phrase: Phrase) -> Bool {
  rows.has(:add(phrase))
    or (built_in.has(phrase) and every row in rows { row.keys() != phrase.keys })
}

pub fn Desk.of(rows: [Row]) -> Desk {
  claim result.rows == rows

  var phrases = built_in.filter(phrase => rows.all(row => row.keys() != phrase.keys))
  for row in rows {
    if row is :add(phrase) { phrases.push(phrase) }
  }

  Desk { rows, phrases: phrases.sorted_by(phrase => phrase.length()) }
}
