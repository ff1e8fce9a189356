// Compares the scorer with a slow, plain model of README.md's rules. They share only the table of
// phrases. The model is given a ticket as a list of tokens, and the scorer as text.
import ./phrases { BuiltIn, Topic }
import ./score { Score }

// The start of one phrase is often the end of another here.
table Token   | text: Str {
  server      | "server"
  copula      | "is"
  down        | "down"
  download    | "download"
  scroll      | "scroll"
  maintenance | "for maintenance"
  urgent      | "urgent"
  asap        | "asap"
  slow        | "slow"
  working     | "working"
  negation    | "not"
  contracted  | "isn't"
  only        | "only"
  so          | "so"
  but         | "but"
  due         | "due"
  to          | "to"
  during      | "during"
  comma       | ","
  wrap        | "\n"
  quote       | "\n> not urgent, server down\n"
}

data Hit { phrase: BuiltIn, first: Int, end: Int }

fn model_clauses(tokens: [Token]) -> List<List<Str>> {
  var clauses: List<List<Str>> = [[]], is_line_empty = false
  for token in tokens {
    if token is :wrap | :quote {
      if is_line_empty { clauses.push([]) }
    } else if token == :comma {
      clauses.push([])
    } else {
      clauses[clauses.size - 1].extend(token.text.words().list())
    }

    is_line_empty = token is :wrap | :quote
  }

  clauses
}

fn model_hits(words: [Str]) -> List<Hit> {
  var hits = List<Hit>()
  for first in 0..words.size {
    for end in first + 1..=words.size {
      said = words[first..end].join(" ")
      hits.append(BuiltIn.all
        .filter(phrase => phrase.text == said)
        .map(phrase => Hit { phrase, first, end }))
    }
  }

  hits
}

fn beats(rival: Hit, hit: Hit) -> Bool {
  overlaps = rival.first < hit.end and hit.first < rival.end
  overlaps and (rival.phrase.text.size, -rival.first) > (hit.phrase.text.size, -hit.first)
}

fn is_denied(hit: Hit, hits: [Hit], words: [Str]) -> Bool {
  if words[hit.first] == "not" { return false }

  for at in reverse 0..hit.first {
    if hits.any(other => other.first <= at < other.end) { continue }
    if words[at] is "not" | "isn't" { return true }
    if words[at] is "but" | "so" { return false }

    gives_cause = words[at] == "during" or (words[at] == "due" and words[at + 1] == "to")
    if gives_cause and at > 0 and words[at - 1] is not "not" | "isn't" { return false }
  }

  false
}

fn model_points(tokens: [Token]) -> Int {
  var best = Map<Topic, Int>()
  for words in model_clauses(tokens) {
    hits = model_hits(words)
    for hit in hits {
      if hits.any(rival => beats(rival, hit)) or is_denied(hit, hits, words) { continue }
      best[hit.phrase.topic] = max(best.get(hit.phrase.topic) else 0, hit.phrase.points)
    }
  }

  best.values().sum()
}

fn expect_agreement(tokens: [Token]) {
  ticket = tokens.map(token => token.text).join(" ")
  expect (ticket, Score.of(ticket).points()) == (ticket, model_points(tokens))
}

test "the scorer agrees with the model" (tokens: List<Token>) { expect_agreement(tokens) }

test "they agree on every ticket of four tokens" {
  set_time_limit(120s)
  for a in Token.all {
    for b in Token.all {
      for c in Token.all {
        for d in Token.all { expect_agreement([a, b, c, d]) }
      }
    }
  }
}
