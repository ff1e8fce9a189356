// Saying a phrase twice running affirms nothing new in its clause.
import ../matching { is_in_phrase, is_match, is_overlapped, leads_phrase }
import ../mentions { affirms, affirms_at }
import ../negation { effect_by_rule, gives_cause, is_denied }
import ../negation_words { Effect }
import ../phrases { Phrase, built_in }

// The phrase is said at `first`, and no longer one overlaps it. It may be denied.
pub spec fn stands_at(keys: [Text], known: [Phrase], phrase: Phrase, first: Int) -> Bool {
  is_match(keys, known, phrase, first) and not is_overlapped(keys, known, phrase, first)
}

// `twice` is `once`, with the phrase at `first` said again straight after itself.
pub spec fn says_twice(
  once: [Text],
  twice: [Text],
  known: [Phrase],
  phrase: Phrase,
  first: Int,
) -> Bool {
  stands_at(once, known, phrase, first)
    and twice == once[..first + phrase.keys.size] + once[first..]
}

// No phrase reaches from the first saying into the second, and no cause begins in either.
pub spec fn says_nothing_new(twice: [Text], known: [Phrase], phrase: Phrase, first: Int) -> Bool {
  second = first + phrase.keys.size
  (every other in known {
    every at in 0..second {
      if is_match(twice, known, other, at) { at + other.keys.size <= second }
    }
  }) and every at in first..second + phrase.keys.size { not gives_cause(twice, at) }
}

spec fn only_repeats(
  once: [Text],
  twice: [Text],
  known: [Phrase],
  phrase: Phrase,
  first: Int,
) -> Bool {
  says_twice(once, twice, known, phrase, first) and says_nothing_new(twice, known, phrase, first)
}

pub proof fn twice_affirms_no_more(
  once: [Text],
  twice: [Text],
  known: [Phrase],
  phrase: Phrase,
  first: Int,
  other: Phrase,
) {
  require only_repeats(once, twice, known, phrase, first) and affirms(twice, known, other)
  claim affirms(once, known, other)

  spec size = phrase.keys.size
  prove every at in 0..twice.size {
    if affirms_at(twice, known, other, at) {
      affirms_at(once, known, other, if at < first + size { at } else { at - size })
    }
  } by {
    overlap_stays(once, twice, known, phrase, first, other, at)
    denial_stays(once, twice, known, phrase, first, at)
  }
}

// A match lies on one side of the place where the phrase meets its repeat.
proof fn match_in_twice(
  once: [Text],
  twice: [Text],
  known: [Phrase],
  phrase: Phrase,
  first: Int,
  other: Phrase,
  at: Int,
) {
  require only_repeats(once, twice, known, phrase, first)

  spec size = phrase.keys.size
  claim is_match(twice, known, other, at)
    == if at < first + size {
      at + other.keys.size <= first + size and is_match(once, known, other, at)
    } else {
      is_match(once, known, other, at - size)
    }
}

// No match reaches past both ends of a phrase that stands.
proof fn nothing_surrounds(
  keys: [Text],
  known: [Phrase],
  phrase: Phrase,
  first: Int,
  other: Phrase,
  at: Int,
) {
  require stands_at(keys, known, phrase, first) and is_match(keys, known, other, at)
  claim first <= at or at + other.keys.size <= first + phrase.keys.size

  spec size = phrase.keys.size
  if at < first and first + size < at + other.keys.size {
    prove other.keys[first - at..first - at + size] == phrase.keys
  }
}

proof fn overlap_stays(
  once: [Text],
  twice: [Text],
  known: [Phrase],
  phrase: Phrase,
  first: Int,
  other: Phrase,
  at: Int,
) {
  require only_repeats(once, twice, known, phrase, first) and is_match(twice, known, other, at)

  spec size = phrase.keys.size
  spec was = if at < first + size { at } else { at - size }
  claim if is_overlapped(once, known, other, was) { is_overlapped(twice, known, other, at) }

  match_in_twice(once, twice, known, phrase, first, phrase, first)
  match_in_twice(once, twice, known, phrase, first, phrase, first + size)
  prove every rival in known {
    every start in 0..was + other.keys.size {
      if is_match(once, known, rival, start)
          and was < start + rival.keys.size
          and (rival.length, -start) > (other.length, -was) {
        is_overlapped(twice, known, other, at)
      }
    }
  } by {
    nothing_surrounds(once, known, phrase, first, rival, start)
    match_in_twice(once, twice, known, phrase, first, rival, start + size)
  }
}

proof fn denial_stays(
  once: [Text],
  twice: [Text],
  known: [Phrase],
  phrase: Phrase,
  first: Int,
  at: Int,
) {
  require only_repeats(once, twice, known, phrase, first)

  spec size = phrase.keys.size
  spec was = if at < first + size { at } else { at - size }
  claim if is_denied(once, known, was) { is_denied(twice, known, at) }

  prove every word in 0..=at {
    negates_as_far(
      effect_by_rule(twice, known, word),
      effect_by_rule(once, known, if word < first + size { word } else { word - size }),
    )
  } by {
    effect_stays(once, twice, known, phrase, first, word)
  }

  // A word inside the phrase leads no other, and so closes no scope.
  prove every word in first + 1..first + size {
    effect_by_rule(twice, known, word) != :closes_scope
  } by {
    prove not leads_phrase(twice, known, word)
  }

  prove every cue in 0..=was {
    if effect_by_rule(once, known, cue) == :opens_scope
        and every later in cue..=was { effect_by_rule(once, known, later) != :closes_scope } {
      is_denied(twice, known, at)
    }
  } by {
    spec moved = if cue < first { cue } else { cue + size }
    prove effect_by_rule(twice, known, moved) == :opens_scope
  }
}

// The word opens a scope just if it did before, and closes none that it didn't.
spec fn negates_as_far(now: Effect, before: Effect) -> Bool {
  (now == :opens_scope) == (before == :opens_scope)
    and if now == :closes_scope { before == :closes_scope }
}

proof fn effect_stays(
  once: [Text],
  twice: [Text],
  known: [Phrase],
  phrase: Phrase,
  first: Int,
  at: Int,
) {
  require only_repeats(once, twice, known, phrase, first)

  spec size = phrase.keys.size
  spec was = if at < first + size { at } else { at - size }
  claim negates_as_far(effect_by_rule(twice, known, at), effect_by_rule(once, known, was))

  prove every other in known {
    if stands_at(twice, known, other, at) { stands_at(once, known, other, was) }
  } by {
    overlap_stays(once, twice, known, phrase, first, other, at)
  }

  if first <= was < first + size {
    match_in_twice(once, twice, known, phrase, first, phrase, first + at - was)
  } else {
    prove every other in known {
      every start in 0..=at {
        if is_match(twice, known, other, start) and at < start + other.keys.size {
          is_in_phrase(once, known, was)
        }
      }
    } by {
      match_in_twice(once, twice, known, phrase, first, other, start)
    }

    prove every other in known {
      every start in 0..=was {
        if is_match(once, known, other, start) and was < start + other.keys.size {
          is_in_phrase(twice, known, at)
        }
      }
    } by {
      nothing_surrounds(once, known, phrase, first, other, start)
      match_in_twice(once, twice, known, phrase, first, other, start + at - was)
    }
  }
}

// The rest are facts about the built-in phrases. A new phrase that breaks one could make a repeat
// score, as "down down" would.
pub proof fn built_in_says_nothing_new(once: [Text], twice: [Text], phrase: Phrase, first: Int) {
  require says_twice(once, twice, built_in, phrase, first)
  claim says_nothing_new(twice, built_in, phrase, first)

  spec size = phrase.keys.size
  prove every at in 0..size {
    twice[first + at] == phrase.keys[at] and twice[first + size + at] == phrase.keys[at]
  }

  gives_no_cause(phrase)
  prove every other in built_in {
    every at in 0..first + size {
      if is_match(twice, built_in, other, at) { at + other.keys.size <= first + size }
    }
  } by {
    never_joins_itself(phrase, other)
  }
}

proof fn never_joins_itself(phrase: Phrase, other: Phrase) {
  require built_in.has(phrase) and built_in.has(other)
  claim every at in 1..other.keys.size {
    other.keys[at - 1] != phrase.keys[phrase.keys.size - 1] or other.keys[at] != phrase.keys[0]
  }
}

proof fn gives_no_cause(phrase: Phrase) {
  require built_in.has(phrase)
  claim every key in phrase.keys {
    key != "due" and key != "owing" and key != "caused" and key != "during"
  }
}
