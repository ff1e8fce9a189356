// The new text score. Each topic is awarded once, for the strongest phrase that the author affirms.
import ./clauses { Word }
import ./lines { Line }
import ./matching
import ./mentions { Mention, has_affirmed }
import ./phrases { Phrase, Topic }
import ./quotes

part proofs/score

// `mentions` has every phrase in the author's own lines, in order. `awards` has those that score.
pub type Score { pub readonly mentions: List<Mention>, pub readonly awards: List<Mention> }

pub fn Score.points(self) -> Int { @awards.sum(award => award.phrase.points) }

pub fn Score.of(ticket: Str, known: [Phrase] = Phrase.all) -> Score {
  // Every point is for a phrase that the ticket spells out, at the spans given, outside any quote.
  claim every award in result.awards {
    award.standing == :affirmed
      and matching.says(award.words, award.phrase)
      and every word in award.words { is_authors_word(ticket, word) }
  }

  claim result.points() == worth(result.mentions)

  // The points are exactly those that the rules give the text.
  claim result.points() == points_of(own_clauses(ticket), known)

  own = quotes.own_lines(lines.split(ticket))
  prove every line in own { line.is_in(ticket) }
  found = mentions_in(own, known)
  proof worth_follows_rules(found, own_clauses(ticket), known)
  Score { awards: awards_for(found), mentions: found }
}

// The clauses outside any quote, each as the keys of its words.
pub spec fn own_clauses(ticket: Str) -> [[Text]] { clauses.clauses_of(own_texts(ticket)) }

pub spec fn own_texts(ticket: Str) -> [Str] { lines.texts(quotes.own_part(lines.split(ticket))) }

pub spec fn affirms(said: [[Text]], known: [Phrase], phrase: Phrase) -> Bool {
  any keys in said { mentions.affirms(keys, known, phrase) }
}

// Each topic is worth as much as the strongest of its phrases that's affirmed.
pub spec fn points_of(said: [[Text]], known: [Phrase]) -> Int {
  claim 0 <= result <= 10 * Topic.all.size

  Topic.all.sum(topic => topic_points(said, known, topic, known))
}

spec fn topic_points(said: [[Text]], known: [Phrase], topic: Topic, among: [Phrase]) -> Int {
  claim 0 <= result <= 10 and every phrase in among { earns(said, known, topic, phrase) <= result }
  claim result == 0 or any phrase in among { earns(said, known, topic, phrase) == result }

  phrase = among.first() else return 0
  max(earns(said, known, topic, phrase), topic_points(said, known, topic, among[1..]))
}

spec fn earns(said: [[Text]], known: [Phrase], topic: Topic, phrase: Phrase) -> Int {
  if phrase.topic == topic and affirms(said, known, phrase) { phrase.points } else { 0 }
}

pub spec fn is_authors_word(ticket: Str, word: Word) -> Bool {
  any line in quotes.own_part(lines.split(ticket)) { line.is_in(ticket) and word.is_on(line) }
}

fn mentions_in(own: [Line], known: [Phrase]) -> List<Mention> {
  claim every mention in result {
    matching.says(mention.words, mention.phrase) and clauses.all_on(mention.words, own)
  }

  claim every phrase: Phrase {
    has_affirmed(result, phrase) == affirms(clauses.clauses_of(lines.texts(own)), known, phrase)
  }

  all = clauses.split(own)
  spec said = clauses.clauses_of(lines.texts(own))
  var found = List<Mention>()
  for at, clause in all {
    invariant every phrase: Phrase {
      has_affirmed(found, phrase) == affirms(said[..at], known, phrase)
    }

    more = mentions.in_clause(clause, known)
    proof affirmed_in_either(found, more)
    found.append(more)
  }

  found
}

fn awards_for(found: [Mention]) -> List<Mention> {
  claim every award in result { found.has(award) and award.standing == :affirmed }
  claim result.sum(award => award.phrase.points) == worth(found)

  var awards = List<Mention>()
  for at, topic in Topic.all {
    invariant awards.sum(award => award.phrase.points)
      == Topic.all[..at].sum(done => best(found, done))

    if strongest(found, topic) is some(award) { awards.push(award) }
  }

  awards
}

// Returns the first of the topic's affirmed mentions that has the most points, if any has points.
fn strongest(found: [Mention], topic: Topic) -> Mention? {
  claim match result {
    some(award) =>
      found.has(award) and award.standing == :affirmed and award.phrase.points == best(found, topic)
    none => best(found, topic) == 0
  }

  var leader: Mention? = none
  for mention in found {
    if mention.standing != :affirmed or mention.phrase.topic != topic { continue }
    if mention.phrase.points > (leader?.phrase.points else 0) { leader = mention }
  }

  leader
}

spec fn offers(mention: Mention, topic: Topic) -> Int {
  if mention.standing == :affirmed and mention.phrase.topic == topic {
    mention.phrase.points
  } else {
    0
  }
}

spec fn best(found: [Mention], topic: Topic) -> Int {
  claim result >= 0 and every mention in found { offers(mention, topic) <= result }
  claim result == 0 or any mention in found { offers(mention, topic) == result }

  last = found.last() else return 0
  max(best(found[..found.size - 1], topic), offers(last, topic))
}

spec fn worth(found: [Mention]) -> Int { Topic.all.sum(topic => best(found, topic)) }
