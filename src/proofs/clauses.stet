// How the clauses of some lines are put together.
part of clauses

// The clauses that there will be once the rest of the tokens have been read.
spec fn finished(clauses: [Clause], words: [Word], rest: [Token]) -> [[Text]] {
  clauses.map(clause => keys_of(clause.words)) + grouped(keys_of(words), rest)
}

// The lines don't carry on a clause from above.
pub spec fn starts_clause(texts: [Str]) -> Bool { texts.size == 0 or not is_wrapped(texts[0]) }

pub proof fn clauses_join(above: [Str], below: [Str]) {
  require starts_clause(below)
  claim clauses_of(above + below) == clauses_of(above) + clauses_of(below)

  tokens_join(above, below)
  if below.size > 0 { groups_join([], tokens_of(above), tokens_of(below)) }
}

proof fn tokens_join(above: [Str], below: [Str]) {
  claim tokens_of(above + below) == tokens_of(above) + tokens_of(below)

  if above.size > 0 { tokens_join(above[1..], below) }
}

proof fn groups_join(open: [Text], above: [Token], below: [Token]) {
  require below.first() is some(:stop)
  claim grouped(open, above + below) == grouped(open, above) + grouped([], below)
  decreases above.size

  match above.first() {
    some(:word(key)) => groups_join(open + [key], above[1..], below)
    some(:stop) => groups_join([], above[1..], below)
    none => {}
  }
}
