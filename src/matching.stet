// Finds the phrases in a clause, and which of them lose to a longer one.
import ./clauses { Word, keys_of }
import ./phrases { Phrase }

// The phrase is said by the clause's words first..end.
pub data Match { phrase: Phrase, first: Size, end: Size }

pub spec fn says(words: [Word], phrase: Phrase) -> Bool {
  words.size > 0
    and words.size == phrase.keys().size
    and every at, word in words { word.key == phrase.keys()[at] }
}

pub spec fn is_match(keys: [Text], known: [Phrase], phrase: Phrase, first: Int) -> Bool {
  known.has(phrase)
    and 0 <= first <= keys.size - phrase.keys().size
    and every at, key in phrase.keys() { keys[first + at] == key }
}

// Returns every match, including those that overlap, in the order in which they start.
pub fn find(words: [Word], known: [Phrase]) -> List<Match> {
  claim every found in result {
    found.first < found.end <= words.size and says(words[found.first..found.end], found.phrase)
  }

  // It finds each known phrase wherever it's said, and nothing else.
  claim every found in result { is_match(keys_of(words), known, found.phrase, found.first) }
  claim every first in 0..words.size {
    every phrase in known {
      if is_match(keys_of(words), known, phrase, first) {
        any found in result { found.phrase == phrase and found.first == first }
      }
    }
  }

  var matches = List<Match>()
  for first in 0..words.size {
    for phrase in known {
      if starts_with(words[first..], phrase.keys()) {
        matches.push(Match { phrase, first, end: first + phrase.keys().size })
      }
    }
  }

  matches
}

pub fn starts_with(words: [Word], keys: [Text]) -> Bool {
  words.size >= keys.size and every at, key in keys { words[at].key == key }
}

// For each of a clause's words, the longest match that includes it.
pub type Longest { by_word: List<Match?> }

// Length is counted in characters. On a tie, the match that starts first is kept.
pub fn Longest.of(matches: [Match], word_count: Size) -> Longest {
  var by_word = List.filled<Match?>(word_count, none)
  for found in matches {
    for edit longest in by_word[found.first..found.end] {
      if longest is some(rival) and rival.phrase.text.size >= found.phrase.text.size { continue }
      longest = found
    }
  }

  Longest { by_word }
}

pub fn Longest.has(self, found: Match) -> Bool {
  @by_word[found.first..found.end].all(longest => longest == found)
}

pub fn Longest.words_in_phrases(self) -> List<Bool> { @by_word.map(longest => longest is not none) }
