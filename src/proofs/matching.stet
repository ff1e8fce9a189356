// What `Longest` answers, given all of a clause's matches, is what the rules say.
part of matching

pub proof fn longest_follows_rule(
  longest: Longest,
  matches: [Match],
  keys: [Text],
  known: [Phrase],
  found: Match,
) {
  require are_all_matches(matches, keys, known) and matches.has(found)
  require longest.by_word.size == keys.size and longest.is_of(matches)
  claim longest.has(found) == not is_overlapped(keys, known, found.phrase, found.first)

  prove every rival in matches {
    if rival.first < found.end and found.first < rival.end and rival.beats(found) {
      longest.by_word[max(rival.first, found.first)] is some(best) and best.beats(found)
    }
  }
}

pub proof fn place_follows_rule(
  longest: Longest,
  matches: [Match],
  places: [Place],
  keys: [Text],
  known: [Phrase],
  at: Int,
) {
  require are_all_matches(matches, keys, known) and 0 <= at < keys.size
  require longest.is_of(matches)
    and longest.has_places(matches, places)
    and places.size == keys.size
  claim places[at] == place_by_rule(keys, known, at)

  prove every found in matches {
    longest.has(found) == not is_overlapped(keys, known, found.phrase, found.first)
  } by {
    longest_follows_rule(longest, matches, keys, known, found)
  }

  prove (places[at] == :leading) == leads_phrase(keys, known, at)
}
