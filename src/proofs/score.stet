// Lemmas about points, and the spans that earn them.
part of score

import ../subjects

proof fn worth_follows_rules(found: [Mention], said: [[Text]], known: [Phrase]) {
  require every phrase: Phrase { has_affirmed(found, phrase) == affirms(said, known, phrase) }
  claim worth(found) == points_of(said, known)

  prove every topic: Topic {
    best(found, topic) == topic_points(said, known, topic, known)
  } by {
    best_follows_rules(found, said, known, topic)
  }

  spec mentioned = distinct(found.map(mention => mention.phrase.topic))
  spec listed = distinct(known.map(phrase => phrase.topic))
  topics_add_up(
    mentioned,
    topic => best(found, topic),
    listed,
    topic => topic_points(said, known, topic, known),
  )
  topics_add_up(
    listed,
    topic => topic_points(said, known, topic, known),
    mentioned,
    topic => best(found, topic),
  )
}

proof fn best_follows_rules(found: [Mention], said: [[Text]], known: [Phrase], topic: Topic) {
  require every phrase: Phrase { has_affirmed(found, phrase) == affirms(said, known, phrase) }
  claim best(found, topic) == topic_points(said, known, topic, known)

  prove every mention in found {
    offers(mention, topic) <= topic_points(said, known, topic, known)
  } by {
    prove if mention.standing == :affirmed {
      has_affirmed(found, mention.phrase) and known.has(mention.phrase)
    }
  }
}

pub proof fn affirms_with_more(said: [[Text]], more: [[Text]], known: [Phrase]) {
  claim every phrase: Phrase {
    affirms(said + more, known, phrase)
      == (affirms(said, known, phrase) or affirms(more, known, phrase))
  }
}

pub proof fn same_phrases_add_nothing(
  once: [[Text]],
  known: [Phrase],
  again: [[Text]],
  known_again: [Phrase],
) {
  require every phrase: Phrase {
    if affirms(again, known_again, phrase) { affirms(once, known, phrase) }
  }

  claim points_of(again, known_again) <= points_of(once, known)

  prove every topic: Topic {
    topic_points(again, known_again, topic, known_again) <= topic_points(once, known, topic, known)
  }

  topics_add_up(
    distinct(known_again.map(phrase => phrase.topic)),
    topic => topic_points(again, known_again, topic, known_again),
    distinct(known.map(phrase => phrase.topic)),
    topic => topic_points(once, known, topic, known),
  )
}

// If each topic that has points is among the others, with as many, then their total is no less.
proof fn topics_add_up(
  topics: [Topic],
  points: fn(Topic) -> Int,
  others: [Topic],
  other_points: fn(Topic) -> Int,
) {
  require are_distinct(topics) and every topic in others { other_points(topic) >= 0 }
  require every topic in topics {
    points(topic) == 0 or (others.has(topic) and points(topic) <= other_points(topic))
  }

  claim topics.sum(points) <= others.sum(other_points)
  decreases topics.size

  if topics.last() is some(last) {
    spec earlier = topics[..topics.size - 1]
    if others.find(last) is some(at) {
      topics_add_up(earlier, points, others.without(at), other_points)
    } else {
      topics_add_up(earlier, points, others, other_points)
    }
  }
}

pub spec fn is_on_authors_line(text: Str, span: mentions.Span) -> Bool {
  any line in quotes.own_part(lines.split(text)) {
    line.start <= span.start and span.end <= line.end()
  }
}

pub proof fn span_is_on_a_line(text: Str, words: [Word], span: mentions.Span) {
  require every word in words { is_authors_word(text, word) }
  require mentions.is_bounded_by(span, words) and mentions.stays_on_line(span, words, text)
  claim is_on_authors_line(text, span)

  spec all = lines.split(text)
  prove every line in quotes.own_part(all) { all.has(line) }
  prove every word in words {
    word.end <= text.size and every at in word.start..word.end { not lines.ends_line(text, at) }
  }
}
