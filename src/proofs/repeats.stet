// Saying a phrase twice running affirms nothing new in its clause.
import ../matching { is_in_phrase, is_match, is_overlapped }
import ../mentions { affirms, affirms_at }
import ../negation { effect_by_rule, is_denied }
import ../phrases { Phrase, built_in, length_of }

// The phrase is said at `first`, and no longer one overlaps it. It may be denied.
pub spec fn stands_at(keys: [Text], phrase: Phrase, first: Int) -> Bool {
  is_match(keys, built_in, phrase, first) and not is_overlapped(keys, built_in, phrase, first)
}

// `twice` is `once`, with the phrase at `first` said again straight after itself.
pub spec fn says_twice(once: [Text], twice: [Text], phrase: Phrase, first: Int) -> Bool {
  stands_at(once, phrase, first) and twice == once[..first + phrase.keys.size] + once[first..]
}

pub proof fn twice_affirms_no_more(
  once: [Text],
  twice: [Text],
  phrase: Phrase,
  first: Int,
  other: Phrase,
) {
  require says_twice(once, twice, phrase, first) and affirms(twice, built_in, other)
  claim affirms(once, built_in, other)

  spec size = phrase.keys.size
  prove every at in 0..twice.size {
    if affirms_at(twice, built_in, other, at) {
      affirms_at(once, built_in, other, if at < first + size { at } else { at - size })
    }
  } by {
    match_in_twice(once, twice, phrase, first, other, at)
    overlap_stays(once, twice, phrase, first, other, at)
    denial_stays(once, twice, phrase, first, at)
  }
}

// A match lies on one side of the place where the phrase meets its repeat.
proof fn match_in_twice(
  once: [Text],
  twice: [Text],
  phrase: Phrase,
  first: Int,
  other: Phrase,
  at: Int,
) {
  require says_twice(once, twice, phrase, first)

  spec size = phrase.keys.size
  claim is_match(twice, built_in, other, at)
    == if at < first + size {
      at + other.keys.size <= first + size and is_match(once, built_in, other, at)
    } else {
      is_match(once, built_in, other, at - size)
    }

  never_joins_itself(phrase, other)
}

// No match reaches past both ends of a phrase that stands.
proof fn nothing_surrounds(keys: [Text], phrase: Phrase, first: Int, other: Phrase, at: Int) {
  require stands_at(keys, phrase, first) and is_match(keys, built_in, other, at)
  claim first <= at or at + other.keys.size <= first + phrase.keys.size

  spec size = phrase.keys.size
  holder_is_longer(phrase, other)
  if at < first and first + size < at + other.keys.size {
    prove other.keys[first - at] == keys[first] and keys[first] == phrase.keys[0]
    prove other.keys[first - at + size - 1] == keys[first + size - 1]
      and keys[first + size - 1] == phrase.keys[size - 1]
  }
}

proof fn overlap_stays(
  once: [Text],
  twice: [Text],
  phrase: Phrase,
  first: Int,
  other: Phrase,
  at: Int,
) {
  require says_twice(once, twice, phrase, first) and is_match(twice, built_in, other, at)

  spec size = phrase.keys.size
  spec was = if at < first + size { at } else { at - size }
  claim if is_overlapped(once, built_in, other, was) { is_overlapped(twice, built_in, other, at) }

  match_in_twice(once, twice, phrase, first, other, at)
  match_in_twice(once, twice, phrase, first, phrase, first)
  match_in_twice(once, twice, phrase, first, phrase, first + size)
  prove every rival in built_in {
    every start in 0..was + other.keys.size {
      if is_match(once, built_in, rival, start)
          and was < start + rival.keys.size
          and (length_of(rival.keys), -start) > (length_of(other.keys), -was) {
        is_overlapped(twice, built_in, other, at)
      }
    }
  } by {
    nothing_surrounds(once, phrase, first, rival, start)
    match_in_twice(once, twice, phrase, first, rival, start)
    match_in_twice(once, twice, phrase, first, rival, start + size)
  }
}

proof fn denial_stays(once: [Text], twice: [Text], phrase: Phrase, first: Int, at: Int) {
  require says_twice(once, twice, phrase, first)

  spec size = phrase.keys.size
  spec was = if at < first + size { at } else { at - size }
  claim if is_denied(once, built_in, was) { is_denied(twice, built_in, at) }

  prove every word in 0..=at {
    effect_by_rule(twice, built_in, word)
      == effect_by_rule(once, built_in, if word < first + size { word } else { word - size })
  } by {
    effect_stays(once, twice, phrase, first, word)
  }

  prove every word in first..first + size { effect_by_rule(once, built_in, word) == :neither } by {
    phrase_has_no_effect(once, phrase, first, word)
  }

  prove every cue in 0..=was {
    if effect_by_rule(once, built_in, cue) == :opens_scope
        and every later in cue..=was { effect_by_rule(once, built_in, later) != :closes_scope } {
      is_denied(twice, built_in, at)
    }
  } by {
    spec moved = if cue < first { cue } else { cue + size }
    prove effect_by_rule(twice, built_in, moved) == :opens_scope
  }
}

proof fn effect_stays(once: [Text], twice: [Text], phrase: Phrase, first: Int, at: Int) {
  require says_twice(once, twice, phrase, first)

  spec size = phrase.keys.size
  spec was = if at < first + size { at } else { at - size }
  claim effect_by_rule(twice, built_in, at) == effect_by_rule(once, built_in, was)

  if first <= was < first + size {
    phrase_has_no_effect(once, phrase, first, was)
    match_in_twice(once, twice, phrase, first, phrase, first + at - was)
  } else {
    prove every other in built_in {
      every start in 0..=at {
        if is_match(twice, built_in, other, start) and at < start + other.keys.size {
          is_in_phrase(once, built_in, was)
        }
      }
    } by {
      match_in_twice(once, twice, phrase, first, other, start)
    }

    prove every other in built_in {
      every start in 0..=was {
        if is_match(once, built_in, other, start) and was < start + other.keys.size {
          is_in_phrase(twice, built_in, at)
        }
      }
    } by {
      nothing_surrounds(once, phrase, first, other, start)
      match_in_twice(once, twice, phrase, first, other, start + at - was)
    }
  }
}

proof fn phrase_has_no_effect(keys: [Text], phrase: Phrase, first: Int, at: Int) {
  require is_match(keys, built_in, phrase, first) and first <= at < first + phrase.keys.size
  claim effect_by_rule(keys, built_in, at) == :neither

  gives_no_cause(phrase)  // Only a cause ends a negation from inside a phrase.
  prove keys[at] == phrase.keys[at - first] and is_in_phrase(keys, built_in, at)
}

// The rest are facts about the table of phrases. A new phrase that breaks one could make a repeat
// score, as "down down" would.
proof fn never_joins_itself(phrase: Phrase, other: Phrase) {
  claim every at in 1..other.keys.size {
    other.keys[at - 1] != phrase.keys[phrase.keys.size - 1] or other.keys[at] != phrase.keys[0]
  }
}

proof fn holder_is_longer(phrase: Phrase, other: Phrase) {
  claim every at in 1..other.keys.size - phrase.keys.size {
    if other.keys[at] == phrase.keys[0]
        and other.keys[at + phrase.keys.size - 1] == phrase.keys[phrase.keys.size - 1] {
      length_of(other.keys) >= length_of(phrase.keys)
    }
  }
}

proof fn gives_no_cause(phrase: Phrase) {
  claim every key in phrase.keys {
    key != "due" and key != "owing" and key != "caused" and key != "during"
  }
}
