// The words that begin or end a negation, and those that make a phrase negative already.

pub type Effect = opens_scope | closes_scope | neither

// "Can't" and "won't" aren't here, since "I can't fix the outage" doesn't deny the outage.
pub table effect_of(key: Str) -> Effect {
  "no" or "not" or "never" or "neither" or "nor" or "without" => :opens_scope
  "none" or "nothing" or "nobody"          => :opens_scope
  "isn't" or "aren't" or "wasn't" or "weren't" or "ain't" => :opens_scope
  "isnt" or "arent" or "wasnt" or "werent" => :opens_scope
  "don't" or "doesn't" or "didn't" or "hasn't" or "haven't" or "hadn't" => :opens_scope
  "dont" or "doesnt" or "didnt" or "hasnt" or "havent" or "hadnt" => :opens_scope
  "shouldn't" or "shouldnt"                => :opens_scope
  "and" or "but" or "however" or "although" or "though" or "except" => :closes_scope
  "because" or "since" or "so" or "why" or "when" or "while" => :closes_scope
  "until" or "after" or "then"             => :closes_scope
  else                                     => :neither
}

pub fn is_negating_word(key: Str) -> Bool { effect_of(key) == :opens_scope }

// A phrase that's negative already is never denied. The built-in ones that report a problem all say
// so in their first word, as "not working" does. This leaves out the harmless "no reply" and "no
// idea", so `explain` shows those as negated in a negation's scope.
pub fn built_in_is_never_denied(keys: [Text]) -> Bool {
  keys.first() is some("not" | "can't" | "cannot")
}

// A desk may word a problem in any way, as in "printer not printing" or "no internet", so any of
// its words counts. The two rules differ, as for "no reply", and neither can stand in for the
// other.
pub fn desk_phrase_is_never_denied(keys: [Text]) -> Bool {
  keys.any(key => is_negating_word(key) or key is "can't" | "cannot" | "won't")
}
