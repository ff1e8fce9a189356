// The new text score. Each topic is awarded once, for the strongest phrase that the author affirms.
import ./clauses { Clause, Word, keys_of }
import ./lines
import ./matching
import ./mentions { Mention, Source, has_affirmed }
import ./phrases { Phrase, Topic }
import ./quotes
import ./readings { Reading, all_clauses, is_authors_word, own_clauses }
import ./subjects

part proofs/score

// `mentions` has every phrase in the author's own lines, in order, with the subject's first.
// `awards` has those that score.
pub type Score { pub readonly mentions: List<Mention>, pub readonly awards: List<Mention> }

pub fn Score.points(self) -> Int { @awards.sum(award => award.phrase.points) }

// Each phrase that was found, once, whether or not it's affirmed.
pub fn Score.phrases_said(self) -> List<Phrase> {
  var said = List<Phrase>()
  for mention in @mentions {
    if not said.has(mention.phrase) { said.push(mention.phrase) }
  }

  said
}

pub fn Score.of(reading: Reading, known: [Phrase]) -> Score {
  from known

  spec text = reading.text
  spec subject = reading.subject

  // Every point is for a phrase that the ticket spells out, at the spans given, outside any quote.
  claim every award in result.awards {
    award.standing == :affirmed
      and matching.says(award.words, award.phrase)
      and source_of(award, text, subject) is some(source)
      and every word in award.words { is_authors_word(read_part(award, source), word) }
  }

  claim result.points() == worth(result.mentions)

  // The points are exactly those that the rules give the subject and the text.
  claim result.points() == points_of(all_clauses(text, subject), known)

  var found = mentions_in(reading.text_clauses, :text, known)
  if reading.subject is not none {
    found = mentions_in(reading.subject_clauses, :subject, known) + found
  }

  proof worth_follows_rules(found, all_clauses(text, subject), known)
  Score.of_mentions(found)
}

// What the mention's offsets count from.
pub fn source_of(mention: Mention, text: Str, subject: Str?) -> Str? {
  match mention.source {
    :subject => subject
    :text => text
  }
}

// A subject is read only as far as an earlier message's.
pub spec fn read_part(mention: Mention, source: Str) -> Str {
  if mention.source == :subject { subjects.own_subject(source) } else { source }
}

pub spec fn affirms(said: [[Text]], known: [Phrase], phrase: Phrase) -> Bool {
  any keys in said { mentions.affirms(keys, known, phrase) }
}

// Each topic is worth as much as the strongest of its phrases that's affirmed.
pub spec fn points_of(said: [[Text]], known: [Phrase]) -> Int {
  claim 0 <= result <= 10 * known.size

  distinct(known.map(phrase => phrase.topic)).sum(topic => topic_points(said, known, topic, known))
}

// Each topic once, in the order in which they first come.
spec fn distinct(topics: [Topic]) -> [Topic] {
  claim result.size <= topics.size and are_distinct(result)
  claim every topic: Topic { result.has(topic) == topics.has(topic) }

  last = topics.last() else return []
  earlier = distinct(topics[..topics.size - 1])
  if earlier.has(last) { earlier } else { earlier + [last] }
}

spec fn are_distinct(topics: [Topic]) -> Bool {
  every later in 0..topics.size {
    every at in 0..later { topics[at] != topics[later] }
  }
}

spec fn topic_points(said: [[Text]], known: [Phrase], topic: Topic, among: [Phrase]) -> Int {
  claim 0 <= result <= 10 and every phrase in among { earns(said, known, topic, phrase) <= result }
  claim result == 0 or any phrase in among { earns(said, known, topic, phrase) == result }

  phrase = among.first() else return 0
  max(earns(said, known, topic, phrase), topic_points(said, known, topic, among[1..]))
}

spec fn earns(said: [[Text]], known: [Phrase], topic: Topic, phrase: Phrase) -> Int {
  if phrase.topic == topic and affirms(said, known, phrase) { phrase.points } else { 0 }
}

fn mentions_in(all: [Clause], source: Source, known: [Phrase]) -> List<Mention> {
  from known

  spec said = all.map(clause => keys_of(clause.words))

  claim every mention in result {
    mention.source == source
      and matching.says(mention.words, mention.phrase)
      and every word in mention.words {
        any clause in all { clause.words.has(word) }
      }
  }

  claim every phrase: Phrase { has_affirmed(result, phrase) == affirms(said, known, phrase) }

  var found = List<Mention>()
  for clause in all { found.append(mentions.in_clause(clause, source, known)) }

  found
}

fn Score.of_mentions(take found: List<Mention>) -> Score {
  claim result.mentions == old found and result.points() == worth(old found)
  claim every award in result.awards { (old found).has(award) and award.standing == :affirmed }

  topics = topics_of(found)
  var awards = List<Mention>()
  for at, topic in topics {
    invariant awards.sum(award => award.phrase.points)
      == topics[..at].sum(done => best(found, done))

    if strongest(found, topic) is some(winner) { awards.push(found[winner]) }
  }

  Score { mentions: found, awards }
}

fn topics_of(found: [Mention]) -> List<Topic> {
  claim result == distinct(found.map(mention => mention.phrase.topic))

  var topics = List<Topic>()
  for mention in found {
    if not topics.has(mention.phrase.topic) { topics.push(mention.phrase.topic) }
  }

  topics
}

// Finds the first of the topic's affirmed mentions that has the most points, if any has points.
fn strongest(found: [Mention], topic: Topic) -> Size? {
  claim match result {
    some(at) => at < found.size
      and found[at].standing == :affirmed
      and found[at].phrase.points == best(found, topic)
    none => best(found, topic) == 0
  }

  var leader: Size? = none, most = 0
  for at, mention in found {
    invariant most == best(found[..at], topic)

    if mention.standing != :affirmed or mention.phrase.topic != topic { continue }
    if mention.phrase.points > most {
      leader = at
      most = mention.phrase.points
    }
  }

  leader
}

spec fn offers(mention: Mention, topic: Topic) -> Int {
  if mention.standing == :affirmed and mention.phrase.topic == topic {
    mention.phrase.points
  } else {
    0
  }
}

spec fn best(found: [Mention], topic: Topic) -> Int {
  claim result >= 0 and every mention in found { offers(mention, topic) <= result }
  claim result == 0 or any mention in found { offers(mention, topic) == result }

  last = found.last() else return 0
  max(best(found[..found.size - 1], topic), offers(last, topic))
}

spec fn worth(found: [Mention]) -> Int {
  distinct(found.map(mention => mention.phrase.topic)).sum(topic => best(found, topic))
}
