// Finds each place where a ticket's author says a phrase, and whether they mean it.
import ./clauses { Clause, Word, keys_of }
import ./lines
import ./matching { Longest, Match, Place }
import ./negation
import ./phrases { Phrase }

part proofs/mentions

pub type Standing =
  | affirmed
  | overlapped  // A longer phrase has one of its words.
  | negated

// The part of a ticket that a mention's offsets count from.
pub type Source = subject | text

pub data Mention { phrase: read Phrase, source: Source, words: List<Word>, standing: Standing }

pub data Span { start: Size, end: Size }

// A phrase that's wrapped has a span on each of its lines, since a quote may lie between them.
pub fn Mention.spans(self, text: Str) -> List<Span> {
  // Each span begins and ends with one of the words, and every word is in a span.
  claim every span in result { is_bounded_by(span, @words) }
  claim if are_forward(@words) {
    every word in @words { is_covered(word, result) }
  }

  // No span crosses a line end between the words, so none takes in a quote.
  claim every span in result { stays_on_line(span, @words, text) }

  var spans = List<Span>()
  for done, word in @words {
    invariant if are_forward(@words) {
      (every span in spans { span.start <= span.end })
        and every earlier in @words[..done] { is_covered(earlier, spans) }
    }

    if edit spans.last() is some(span) and not has_line_end(text[span.end..word.start]) {
      span.end = word.end
    } else {
      spans.push(Span { start: word.start, end: word.end })
    }
  }

  spans
}

spec fn are_forward(words: [Word]) -> Bool {
  every word in words { word.start <= word.end }
}

pub spec fn is_bounded_by(span: Span, words: [Word]) -> Bool {
  (any word in words { word.start == span.start }) and any word in words { word.end == span.end }
}

pub spec fn is_covered(word: Word, spans: [Span]) -> Bool {
  any span in spans { span.start <= word.start and word.end <= span.end }
}

pub spec fn stays_on_line(span: Span, words: [Word], text: [u8]) -> Bool {
  every at in span.start..span.end {
    if lines.ends_line(text, at) {
      any word in words { word.start <= at < word.end }
    }
  }
}

fn has_line_end(text: Str) -> Bool { text.has('\n') or text.has('\r') }

pub fn in_clause(clause: Clause, source: Source, known: [Phrase]) -> List<Mention> {
  from known

  claim every mention in result {
    mention.source == source
      and matching.says(mention.words, mention.phrase)
      and every word in mention.words { clause.words.has(word) }
  }

  // Its affirmed phrases are just those that the rules say, which go by the words alone.
  claim every phrase: Phrase {
    has_affirmed(result, phrase) == affirms(keys_of(clause.words), known, phrase)
  }

  // A problem that's given as a cause isn't denied by a negation earlier in the clause.
  claim every at, found in matching.find(clause.words, known) {
    if negation.is_given_as_cause(keys_of(clause.words), found.first) {
      result[at].standing != :negated
    }
  }

  words = clause.words
  matches = matching.find(words, known)
  longest = Longest.of(matches, words.size)
  places = longest.places(matches)
  is_in_scope = negation.denied_words(words, places)
  all = matches.map(found => Mention {
    phrase: found.phrase,
    source,
    words: copy words[found.first..found.end],
    standing: standing(longest.has(found), is_in_scope[found.first], found.phrase.is_never_denied),
  })

  proof standings_follow_rules(all, keys_of(words), known, matches, longest, places, is_in_scope)
  all
}

table standing(is_longest: Bool, is_in_scope: Bool, is_never_denied: Bool) -> Standing {
  false | _    | _     => :overlapped
  true  | true | false => :negated
  true  | _    | _     => :affirmed
}

pub spec fn has_affirmed(found: [Mention], phrase: Phrase) -> Bool {
  any mention in found { mention.standing == :affirmed and mention.phrase == phrase }
}

// Somewhere, a clause of these words says the phrase, and it's neither overlapped nor denied.
pub spec fn affirms(keys: [Text], known: [Phrase], phrase: Phrase) -> Bool {
  any first in 0..keys.size { affirms_at(keys, known, phrase, first) }
}

pub spec fn affirms_at(keys: [Text], known: [Phrase], phrase: Phrase, first: Int) -> Bool {
  matching.is_match(keys, known, phrase, first)
    and not matching.is_overlapped(keys, known, phrase, first)
    and (phrase.is_never_denied or not negation.is_denied(keys, known, first))
}
