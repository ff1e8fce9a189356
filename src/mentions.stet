// Finds each place where a ticket's author says a phrase, and whether they mean it.
import ./clauses { Clause, Word }
import ./matching { Longest }
import ./negation
import ./phrases { Phrase }

pub type Standing =
  | affirmed
  | overlapped  // A longer phrase has one of its words.
  | negated

pub data Mention { phrase: Phrase, words: List<Word>, standing: Standing }

pub data Span { start: Size, end: Size }

// A phrase that's wrapped has a span on each of its lines, since a quote may lie between them.
pub fn Mention.spans(self, ticket: Str) -> List<Span> {
  var spans = List<Span>()
  for word in @words {
    if edit spans.last() is some(span) and not has_line_end(ticket[span.end..word.start]) {
      span.end = word.end
    } else {
      spans.push(Span { start: word.start, end: word.end })
    }
  }

  spans
}

fn has_line_end(text: Str) -> Bool { text.has('\n') or text.has('\r') }

pub fn in_clause(clause: Clause, known: [Phrase]) -> List<Mention> {
  claim every mention in result {
    matching.says(mention.words, mention.phrase)
      and every word in mention.words { clause.words.has(word) }
  }

  // A problem that's given as a cause isn't denied by a negation earlier in the clause.
  claim every at, found in matching.find(clause.words, known) {
    if negation.is_given_as_cause(clause.words, found.first) { result[at].standing != :negated }
  }

  words = clause.words
  matches = matching.find(words, known)
  longest = Longest.of(matches, words.size)

  is_in_phrase = longest.words_in_phrases()
  is_in_scope = negation.scopes(List.filled_by(words.size, at => {
    negation.effect_at(words, at, is_in_phrase[at])
  }))

  matches.map(found => Mention {
    phrase: found.phrase,
    words: copy words[found.first..found.end],
    standing: standing(
      longest.has(found),
      is_in_scope[found.first] and negation.applies_to(found.phrase),
    ),
  })
}

table standing(is_longest: Bool, is_denied: Bool) -> Standing {
  false | _     => :overlapped
  true  | true  => :negated
  true  | false => :affirmed
}
