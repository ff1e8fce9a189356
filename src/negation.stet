// Finds the words of a clause that a negation applies to.
//
// A scope runs until the clause ends, turns or gives a cause, and a second negation doesn't cancel
// the first. If it were a fixed number of words, or could be canceled, repeating a phrase would get
// it out of scope.
import ./clauses { Word, keys_of }
import ./matching { Place }
import ./negation_words { Effect, effect_of, is_negating_word }
import ./phrases { Phrase }

part proofs/negation

const causes: List<List<Text>> = [["due", "to"], ["owing", "to"], ["caused", "by"], ["during"]]

// Says of each word whether it's in a negation's scope.
pub fn denied_words(words: [Word], places: [Place]) -> List<Bool> {
  require places.size == words.size
  claim are_scopes(result, keys_of(words), places)

  scopes(List.filled_by(words.size, at => effect_at(words, at, places[at])))
}

fn effect_at(words: [Word], at: Size, place: Place) -> Effect {
  claim if at < words.size { result == effect_in(keys_of(words), at, place) }

  if causes.any(cause => matching.starts_with(words[at..], cause)) {
    // In "not due to an outage", it's the cause that is denied.
    is_denied = at > 0 and is_negating_word(words[at - 1].key)
    return if is_denied { :neither } else { :closes_scope }
  }

  effect = effect_of(words[at].key)
  match place {
    :outside => effect
    // The sentence turns at "since the update", even if that's a phrase.
    :leading if effect == :closes_scope => effect
    // The "not" of "not working" and the "and" of "trial and error" belong to their phrases.
    :leading | :inside => :neither
  }
}

fn scopes(effects: [Effect]) -> List<Bool> {
  claim result.size == effects.size
  claim every at, is_in_scope in result { is_in_scope == is_open_after(effects, at + 1) }

  var in_scope = List<Bool>(), is_open = false
  for effect in effects {
    match effect {
      :opens_scope => is_open = true
      :closes_scope => is_open = false
      :neither => {}
    }

    in_scope.push(is_open)
  }

  in_scope
}

pub spec fn are_scopes(in_scope: [Bool], keys: [Text], places: [Place]) -> Bool {
  in_scope.size == keys.size and every at, is_in_scope in in_scope {
    is_in_scope == is_open_after(effects_in(keys, places), at + 1)
  }
}

spec fn effects_in(keys: [Text], places: [Place]) -> [Effect] {
  range_list(0, places.size).map(at => effect_in(keys, at, places[at]))
}

// One of the first `count` words opens a scope, and none after it closes that.
spec fn is_open_after(effects: [Effect], count: Int) -> Bool {
  any cue in 0..count {
    effects.get(cue) == :opens_scope and every at in cue..count { effects.get(at) != :closes_scope }
  }
}

// A negating word comes before the one at `at`, and nothing up to that one ends its scope.
pub spec fn is_denied(keys: [Text], known: [Phrase], at: Int) -> Bool {
  any cue in 0..=at {
    effect_by_rule(keys, known, cue) == :opens_scope
      and every later in cue..=at { effect_by_rule(keys, known, later) != :closes_scope }
  }
}

pub spec fn effect_by_rule(keys: [Text], known: [Phrase], at: Int) -> Effect {
  effect_in(keys, at, matching.place_by_rule(keys, known, at))
}

spec fn effect_in(keys: [Text], at: Int, place: Place) -> Effect {
  key = keys.get(at) else return :neither
  if gives_cause(keys, at) {
    return if has_negating_word(keys, at - 1) { :neither } else { :closes_scope }
  }

  if place == :leading and has_turning_word(keys, at) { return :closes_scope }
  if place == :outside { effect_of_any(key) } else { :neither }
}

// In a proof, a word may be longer than any that code could hold.
spec fn effect_of_any(key: Text) -> Effect {
  if key.size <= Size.max_items() { effect_of(key) } else { :neither }
}

pub spec fn has_negating_word(keys: [Text], at: Int) -> Bool {
  keys.get(at) is some(key) and effect_of_any(key) == :opens_scope
}

pub spec fn has_turning_word(keys: [Text], at: Int) -> Bool {
  keys.get(at) is some(key) and effect_of_any(key) == :closes_scope
}

// The word at `problem` comes after the words that give a cause, with no negating word between
// them or straight before.
pub spec fn is_given_as_cause(keys: [Text], problem: Int) -> Bool {
  any cause in 0..=problem {
    gives_cause(keys, cause) and every at in cause - 1..=problem { not has_negating_word(keys, at) }
  }
}

pub spec fn gives_cause(keys: [Text], at: Int) -> Bool {
  first = keys.get(at) else return false
  if first == "during" { return true }
  second = keys.get(at + 1) else return false
  ((first == "due" or first == "owing") and second == "to")
    or (first == "caused" and second == "by")
}
