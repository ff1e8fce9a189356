// What a phrase is, and the ones that are built in.
import ./negation_words { built_in_is_never_denied }

// The keys of the words that say a phrase, in order.
pub type Keys = List<Text> where it.size > 0

// Phrases of one topic are ways of saying the same thing. This is its name, in small letters.
pub type Topic = Text

pub const harmless: Str = "harmless"

pub type Points = Int where 0 <= it <= 10

pub type Phrase {
  pub readonly keys: Keys,
  pub readonly length: Int,  // The number of characters in its plain form.
  pub readonly topic: Topic,
  pub readonly points: Points,
  pub readonly is_never_denied: Bool,  // It's negative already, as "can't work" is.
}
  claim @length == length_of(@keys)

pub fn Phrase.new(take keys: Keys, topic: Str, points: Points, is_never_denied: Bool) -> Phrase {
  length = keys.sum(key => key.char_count() + 1) - 1
  Phrase { keys, length, topic, points, is_never_denied }
}

pub fn plain_form(keys: [Text]) -> Text { keys.join(" ") }

pub fn Phrase.text(self) -> Text { plain_form(@keys) }

pub spec fn length_of(keys: [Text]) -> Int { keys.sum(key => key.char_count() + 1) - 1 }

// This keeps the old scorer's keywords and points, so that a change of priority is always due to a
// correction, and never to a new weight.
pub table BuiltIn      | text: Str              | topic: Str  | points: Points {
  down                 | "down"                 | "outage"    | 3
  server_down          | "server down"          | "outage"    | 6
  server_is_down       | "server is down"       | "outage"    | 6
  network_is_down      | "network is down"      | "outage"    | 6
  outage               | "outage"               | "outage"    | 6
  offline              | "offline"              | "outage"    | 3
  urgent               | "urgent"               | "urgency"   | 3
  asap                 | "asap"                 | "urgency"   | 2
  critical             | "critical"             | "urgency"   | 3
  emergency            | "emergency"            | "urgency"   | 4
  deadline             | "deadline"             | "urgency"   | 2
  error                | "error"                | "fault"     | 1
  broken               | "broken"               | "fault"     | 2
  crash                | "crash"                | "fault"     | 3
  not_working          | "not working"          | "fault"     | 3
  slow                 | "slow"                 | "fault"     | 1
  locked_out           | "locked out"           | "access"    | 3
  cant_log_in          | "can't log in"         | "access"    | 3
  cannot_log_in        | "cannot log in"        | "access"    | 3
  cant_work            | "can't work"           | "access"    | 4
  cannot_work          | "cannot work"          | "access"    | 4
  data_loss            | "data loss"            | "lost data" | 6
  deleted              | "deleted"              | "lost data" | 3
  virus                | "virus"                | "security"  | 4
  phishing             | "phishing"             | "security"  | 4
  breach               | "breach"               | "security"  | 6
  ransomware           | "ransomware"           | "security"  | 10

  // The old scorer found a keyword inside these, and was right to.
  outages              | "outages"              | "outage"    | 6
  urgently             | "urgently"             | "urgency"   | 3
  critically           | "critically"           | "urgency"   | 3
  deadlines            | "deadlines"            | "urgency"   | 2
  errors               | "errors"               | "fault"     | 1
  errored              | "errored"              | "fault"     | 1
  erroring             | "erroring"             | "fault"     | 1
  crashes              | "crashes"              | "fault"     | 3
  crashed              | "crashed"              | "fault"     | 3
  crashing             | "crashing"             | "fault"     | 3
  slowly               | "slowly"               | "fault"     | 1
  slower               | "slower"               | "fault"     | 1
  slowness             | "slowness"             | "fault"     | 1
  data_losses          | "data losses"          | "lost data" | 6
  viruses              | "viruses"              | "security"  | 4
  breaches             | "breaches"             | "security"  | 6
  breached             | "breached"             | "security"  | 6
  breaching            | "breaching"            | "security"  | 6

  // As the longer match, each of these keeps the keyword inside it from scoring.
  scroll_down          | "scroll down"          | "harmless"  | 0
  drop_down            | "drop down"            | "harmless"  | 0
  shut_down            | "shut down"            | "harmless"  | 0
  write_down           | "write down"           | "harmless"  | 0
  down_for_maintenance | "down for maintenance" | "harmless"  | 0
  non_urgent           | "non urgent"           | "harmless"  | 0
  non_critical         | "non critical"         | "harmless"  | 0
  emergency_contact    | "emergency contact"    | "harmless"  | 0
  trial_and_error      | "trial and error"      | "harmless"  | 0
  deleted_items        | "deleted items"        | "harmless"  | 0
  anti_virus           | "anti virus"           | "harmless"  | 0
  phishing_training    | "phishing training"    | "harmless"  | 0

  // A negation inside a phrase has no scope, and most of these don't deny what follows them.
  not_only             | "not only"             | "harmless"  | 0
  not_just             | "not just"             | "harmless"  | 0
  not_sure             | "not sure"             | "harmless"  | 0
  no_idea              | "no idea"              | "harmless"  | 0
  no_reply             | "no reply"             | "harmless"  | 0
  not_so_urgent        | "not so urgent"        | "harmless"  | 0
}

pub const built_in: List<Phrase> = BuiltIn.all.map(row => {
  keys = row.text.words().map(word => copy word)
  Phrase(keys, row.topic, row.points, is_never_denied: built_in_is_never_denied(keys))
})
