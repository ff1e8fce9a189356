// A ticket's points depend only on which of the phrases that it says are in the list.
import ../matching { is_in_phrase, is_match, leads_phrase }
import ../mentions
import ../negation { is_denied }
import ../phrases { Phrase }
import ../score { points_of }

// One of the clauses has these words in a row.
pub spec fn is_said(said: [[Text]], words: [Text]) -> Bool {
  any keys in said { is_in_clause(keys, words) }
}

spec fn is_in_clause(keys: [Text], words: [Text]) -> Bool {
  any first in 0..=keys.size - words.size {
    every at, word in words { keys[first + at] == word }
  }
}

pub proof fn only_said_phrases_count(said: [[Text]], one: [Phrase], other: [Phrase]) {
  require every phrase: Phrase {
    if is_said(said, phrase.keys) { one.has(phrase) == other.has(phrase) }
  }

  claim points_of(said, one) == points_of(said, other)

  prove every keys in said {
    every phrase: Phrase {
      mentions.affirms(keys, one, phrase) == mentions.affirms(keys, other, phrase)
    }
  } by {
    clause_affirms_the_same(keys, one, other, phrase)
  }

  score.same_phrases_add_nothing(said, one, said, other)
  score.same_phrases_add_nothing(said, other, said, one)
}

proof fn clause_affirms_the_same(keys: [Text], one: [Phrase], other: [Phrase], phrase: Phrase) {
  require every rival: Phrase {
    if is_in_clause(keys, rival.keys) { one.has(rival) == other.has(rival) }
  }

  claim mentions.affirms(keys, one, phrase) == mentions.affirms(keys, other, phrase)

  prove every rival: Phrase {
    every first in 0..keys.size {
      is_match(keys, one, rival, first) == is_match(keys, other, rival, first)
    }
  }

  prove every at in 0..keys.size { is_in_phrase(keys, one, at) == is_in_phrase(keys, other, at) }
  prove every at in 0..keys.size { leads_phrase(keys, one, at) == leads_phrase(keys, other, at) }
  prove every at in 0..keys.size { is_denied(keys, one, at) == is_denied(keys, other, at) }
}
