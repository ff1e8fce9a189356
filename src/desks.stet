// A desk's own phrases, and the list that they make with the built-in ones.
import ./phrases { Keys, Phrase, built_in }

pub type Row =
  | add(Phrase)  // This replaces any built-in phrase with the same words.
  | off(Keys)

pub fn Row.keys(self) -> read Keys {
  match self {
    :add(phrase) => phrase.keys
    :off(keys) => keys
  }
}

// `rows` is in the file's order. `phrases` has the shortest first, which is the order in which
// those that start together are then found.
pub type Desk {
  pub readonly rows: List<Row>,
  pub readonly phrases: List<Phrase>,
  // These are the built-in ones that a row replaces or removes.
  pub readonly displaced: List<Phrase>,
}
  claim every phrase: Phrase { @phrases.has(phrase) == is_listed(built_in, @rows, phrase) }

// A row adds the phrase, or else it's in `base` and no row has its words.
pub spec fn is_listed(base: [Phrase], rows: [Row], phrase: Phrase) -> Bool {
  rows.has(:add(phrase)) or (base.has(phrase) and every row in rows { row.keys() != phrase.keys })
}

pub fn Desk.of(rows: [Row]) -> Desk {
  claim result.rows == rows

  displaced = built_in.filter(phrase => rows.any(row => row.keys() == phrase.keys))
  Desk { rows, phrases: apply(built_in, rows), displaced }
}

fn apply(base: [Phrase], rows: [Row]) -> List<Phrase> {
  claim every phrase: Phrase { result.has(phrase) == is_listed(base, rows, phrase) }

  var phrases = base.filter(phrase => rows.all(row => row.keys() != phrase.keys))
  spec kept = phrases

  for at, row in rows {
    invariant every phrase: Phrase {
      phrases.has(phrase) == (kept.has(phrase) or rows[..at].has(:add(phrase)))
    }

    if row is :add(phrase) { phrases.push(phrase) }
  }

  phrases.sorted_by(phrase => phrase.length)
}
