// Finds the phrases in a clause, and which of them lose to a longer one.
import ./clauses { Word, keys_of }
import ./phrases { Phrase }

part proofs/matching

// The phrase is said by the clause's words first..end.
pub data Match { phrase: read Phrase, first: Size, end: Size }

pub spec fn says(words: [Word], phrase: Phrase) -> Bool {
  words.size > 0
    and words.size == phrase.keys.size
    and every at, word in words { word.key == phrase.keys[at] }
}

pub spec fn is_match(keys: [Text], known: [Phrase], phrase: Phrase, first: Int) -> Bool {
  known.has(phrase)
    and 0 <= first <= keys.size - phrase.keys.size
    and every at, key in phrase.keys { keys[first + at] == key }
}

// Returns every match, including those that overlap, in the order in which they start.
pub fn find(words: [Word], known: [Phrase]) -> List<Match> {
  from known

  claim every found in result {
    found.first < found.end <= words.size and says(words[found.first..found.end], found.phrase)
  }

  // It finds each known phrase wherever it's said, and nothing else.
  claim are_all_matches(result, keys_of(words), known)

  var matches = List<Match>()
  for first in 0..words.size {
    // Every match that starts at an earlier word has been found.
    invariant has_matches_before(matches, keys_of(words), known, first)

    for phrase in known {
      if starts_with(words[first..], phrase.keys) {
        matches.push(Match { phrase, first, end: first + phrase.keys.size })
      }
    }
  }

  matches
}

pub fn starts_with(words: [Word], keys: [Text]) -> Bool {
  words.size >= keys.size and every at, key in keys { words[at].key == key }
}

// Length is counted in characters. On a tie, the match that starts first wins.
fn Match.beats(self, rival: Match) -> Bool {
  (length, rival_length) = (@phrase.length, rival.phrase.length)
  length > rival_length or (length == rival_length and @first < rival.first)
}

// For each of a clause's words, the longest match that includes it.
pub type Longest { by_word: List<Match?> }

pub spec fn Longest.is_of(self, matches: [Match]) -> Bool {
  every at, longest in @by_word { is_longest_at(longest, matches, at) }
}

spec fn is_longest_at(longest: Match?, matches: [Match], at: Int) -> Bool {
  (if longest is some(best) { matches.has(best) and best.first <= at < best.end })
    and every found in matches {
      if found.first <= at < found.end { longest is some(best) and not found.beats(best) }
    }
}

pub fn Longest.of(matches: [Match], word_count: Size) -> Longest {
  claim result.by_word.size == word_count and result.is_of(matches)

  var by_word = List.filled<Match?>(word_count, none)
  for found in matches {
    for word in found.first..found.end {
      if by_word[word] is some(rival) and not found.beats(rival) { continue }
      by_word[word] = found
    }
  }

  Longest { by_word }
}

pub fn Longest.has(self, found: Match) -> Bool {
  @by_word[found.first..found.end].all(longest => longest is some(best) and not best.beats(found))
}

// Where a word stands among its clause's phrases.
pub type Place =
  | outside
  | leading  // It's the first word of a phrase that no longer one overlaps.
  | inside   // It's any other word of a phrase.

pub fn Longest.places(self, matches: [Match]) -> List<Place> {
  claim @has_places(matches, result)

  var places = @by_word.map(longest => if longest is none { Place.outside } else { Place.inside })
  for found in matches {
    if @has(found) { places[found.first] = :leading }
  }

  places
}

pub spec fn Longest.has_places(self, matches: [Match], places: [Place]) -> Bool {
  places.size == @by_word.size and every at, place in places {
    (place == :leading) == (any found in matches { found.first == at and @has(found) })
      and (place == :leading or (place == :outside) == (@by_word[at] is none))
  }
}

pub spec fn place_by_rule(keys: [Text], known: [Phrase], at: Int) -> Place {
  if leads_phrase(keys, known, at) { return :leading }
  if is_in_phrase(keys, known, at) { :inside } else { :outside }
}

// The word at `at` is the first of a phrase that no longer one overlaps.
pub spec fn leads_phrase(keys: [Text], known: [Phrase], at: Int) -> Bool {
  any phrase in known {
    is_match(keys, known, phrase, at) and not is_overlapped(keys, known, phrase, at)
  }
}

// The word at `at` is a part of some phrase.
pub spec fn is_in_phrase(keys: [Text], known: [Phrase], at: Int) -> Bool {
  any phrase in known {
    any first in 0..=at {
      is_match(keys, known, phrase, first) and at < first + phrase.keys.size
    }
  }
}

// The phrase shares a word with a longer one, or with one that's as long and starts earlier.
pub spec fn is_overlapped(keys: [Text], known: [Phrase], phrase: Phrase, first: Int) -> Bool {
  any rival in known {
    any start in 0..first + phrase.keys.size {
      is_match(keys, known, rival, start)
        and first < start + rival.keys.size
        and (rival.length, -start) > (phrase.length, -first)
    }
  }
}

pub spec fn are_all_matches(matches: [Match], keys: [Text], known: [Phrase]) -> Bool {
  (every found in matches {
    is_match(keys, known, found.phrase, found.first)
      and found.end == found.first + found.phrase.keys.size
  }) and has_matches_before(matches, keys, known, keys.size)
}

spec fn has_matches_before(matches: [Match], keys: [Text], known: [Phrase], end: Int) -> Bool {
  every first in 0..end {
    every phrase in known {
      if is_match(keys, known, phrase, first) { has_match(matches, phrase, first) }
    }
  }
}

spec fn has_match(matches: [Match], phrase: Phrase, first: Int) -> Bool {
  any found in matches { found.phrase == phrase and found.first == first }
}
