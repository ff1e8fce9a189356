// Each stage of `in_clause` follows its rule, so each mention has the standing that the rules say.
part of mentions

proof fn standings_follow_rules(
  all: [Mention],
  keys: [Text],
  known: [Phrase],
  matches: [Match],
  longest: Longest,
  places: [Place],
  is_in_scope: [Bool],
) {
  require matching.are_all_matches(matches, keys, known) and longest.is_of(matches)
  require longest.has_places(matches, places) and places.size == keys.size
  require negation.are_scopes(is_in_scope, keys, places)
  require all.size == matches.size and every at, found in matches {
    all[at].phrase == found.phrase
      and all[at].standing
        == standing(longest.has(found), is_in_scope[found.first], found.phrase.is_never_denied)
  }

  claim every phrase: Phrase { has_affirmed(all, phrase) == affirms(keys, known, phrase) }
  claim every at, found in matches {
    if negation.is_given_as_cause(keys, found.first) { all[at].standing != :negated }
  } by {
    // The words that give a cause have closed any scope.
    negation.cause_is_not_denied(keys, known, found.first)
  }

  prove every found in matches {
    longest.has(found) == not matching.is_overlapped(keys, known, found.phrase, found.first)
  } by {
    matching.longest_follows_rule(longest, matches, keys, known, found)
  }

  // The scopes go by the places, so those have to be right first.
  prove every at, place in places { place == matching.place_by_rule(keys, known, at) } by {
    matching.place_follows_rule(longest, matches, places, keys, known, at)
  }

  negation.scopes_follow_rule(is_in_scope, keys, places, known)
  prove every at, found in matches {
    (all[at].standing == :affirmed) == affirms_at(keys, known, found.phrase, found.first)
  }
}
