// The scopes that `denied_words` finds are those that the rules say.
part of negation

pub proof fn scopes_follow_rule(in_scope: [Bool], keys: [Text], places: [Place], known: [Phrase]) {
  require are_scopes(in_scope, keys, places) and places.size == keys.size
  require every at, place in places { place == matching.place_by_rule(keys, known, at) }
  claim every at, is_in_scope in in_scope { is_in_scope == is_denied(keys, known, at) }

  prove every at in 0..keys.size {
    effects_in(keys, places)[at] == effect_by_rule(keys, known, at)
  }
}

pub proof fn cause_is_not_denied(keys: [Text], known: [Phrase], problem: Int) {
  require is_given_as_cause(keys, problem)
  claim not is_denied(keys, known, problem)
}
