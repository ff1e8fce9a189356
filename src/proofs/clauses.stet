// How the clauses of some lines are put together.
part of clauses

// The clauses that there will be once the rest of the tokens have been read.
spec fn finished(clauses: [Clause], words: [Word], rest: [Token]) -> [[Text]] {
  clauses.map(clause => keys_of(clause.words)) + grouped(keys_of(words), rest)
}
