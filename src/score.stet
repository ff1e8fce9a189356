// The new text score. Each topic is awarded once, for the strongest phrase that the author affirms.
import ./clauses { Word }
import ./lines { Line }
import ./matching
import ./mentions { Mention }
import ./phrases { Phrase, Topic }
import ./quotes

// `mentions` has every phrase in the author's own lines, in order. `awards` has those that score.
pub type Score { pub readonly mentions: List<Mention>, pub readonly awards: List<Mention> }

pub fn Score.points(self) -> Int { @awards.sum(award => award.phrase.points) }

pub fn Score.of(ticket: Str, known: [Phrase] = Phrase.all) -> Score {
  // Every point is for a phrase that the ticket spells out, at the spans given, outside any quote.
  claim every award in result.awards {
    award.standing == :affirmed
      and matching.says(award.words, award.phrase)
      and every word in award.words { is_authors_word(ticket, word) }
  }

  claim result.points() == worth(result.mentions)

  own = quotes.own_lines(lines.split(ticket))
  prove every line in own { line.is_in(ticket) }
  found = mentions_in(own, known)
  Score { awards: awards_for(found), mentions: found }
}

spec fn is_authors_word(ticket: Str, word: Word) -> Bool {
  any line in quotes.own_part(lines.split(ticket)) { line.is_in(ticket) and word.is_on(line) }
}

fn mentions_in(own: [Line], known: [Phrase]) -> List<Mention> {
  claim every mention in result {
    matching.says(mention.words, mention.phrase) and clauses.all_on(mention.words, own)
  }

  clauses.split(own).flat_map(clause => mentions.in_clause(clause, known))
}

fn awards_for(found: [Mention]) -> List<Mention> {
  claim every award in result { found.has(award) and award.standing == :affirmed }
  claim result.sum(award => award.phrase.points) == worth(found)

  var awards = List<Mention>()
  for at, topic in Topic.all {
    invariant awards.sum(award => award.phrase.points)
      == Topic.all[..at].sum(done => best(found, done))

    if strongest(found, topic) is some(award) { awards.push(award) }
  }

  awards
}

// Returns the first of the topic's affirmed mentions that has the most points, if any has points.
fn strongest(found: [Mention], topic: Topic) -> Mention? {
  claim match result {
    some(award) =>
      found.has(award) and award.standing == :affirmed and award.phrase.points == best(found, topic)
    none => best(found, topic) == 0
  }

  var leader: Mention? = none
  for mention in found {
    if mention.standing != :affirmed or mention.phrase.topic != topic { continue }
    if mention.phrase.points > (leader?.phrase.points else 0) { leader = mention }
  }

  leader
}

spec fn offers(mention: Mention, topic: Topic) -> Int {
  if mention.standing == :affirmed and mention.phrase.topic == topic {
    mention.phrase.points
  } else {
    0
  }
}

spec fn best(found: [Mention], topic: Topic) -> Int {
  claim result >= 0 and every mention in found { offers(mention, topic) <= result }
  claim result == 0 or any mention in found { offers(mention, topic) == result }

  last = found.last() else return 0
  max(best(found[..found.size - 1], topic), offers(last, topic))
}

spec fn worth(found: [Mention]) -> Int { Topic.all.sum(topic => best(found, topic)) }

spec fn affirms(found: [Mention], phrase: Phrase) -> Bool {
  any mention in found { mention.standing == :affirmed and mention.phrase == phrase }
}

// A ticket that affirms only phrases that another does, however often, is worth no more than it.
pub proof fn repeating_adds_nothing(once: [Mention], repeated: [Mention]) {
  require every again in repeated { again.standing != :affirmed or affirms(once, again.phrase) }
  claim worth(repeated) <= worth(once)
}

// A ticket scores exactly the same with a quote below it.
pub proof fn quoting_adds_nothing(ticket: Str, reply: Str, quote: [Line], known: [Phrase]) {
  require quotes.is_quote(quote) and lines.split(reply) == lines.split(ticket) + quote
  claim if Score.of(ticket, known) returns alone and Score.of(reply, known) returns with_quote {
    with_quote.points() == alone.points()
  }

  quotes.quoting_adds_nothing(lines.split(ticket), quote)
}
