// Which lines are quoted depends on what they say, and not on their offsets.
part of quotes

pub proof fn offsets_are_ignored(one: [Line], other: [Line]) {
  require lines.texts(one) == lines.texts(other)
  claim lines.texts(own_part(one)) == lines.texts(own_part(other))

  same_unmarked_part(one, other)
  same_above_message(unmarked_part(one), unmarked_part(other))
}

spec fn say_the_same(one: [Line], other: [Line]) -> Bool {
  one.size == other.size and every at in 0..one.size { one[at].text == other[at].text }
}

proof fn same_unmarked_part(one: [Line], other: [Line]) {
  require say_the_same(one, other)
  claim say_the_same(unmarked_part(one), unmarked_part(other))

  if one.size > 0 {
    same_unmarked_part(after_first(one), after_first(other))
    same_kinds(after_first(one), after_first(other))
  }
}

proof fn same_above_message(one: [Line], other: [Line]) {
  require say_the_same(one, other)
  claim say_the_same(above_message(one), above_message(other))

  if one.size > 0 {
    same_above_message(one[1..], other[1..])
    same_kinds(one[1..], other[1..])
  }
}

proof fn same_kinds(one: [Line], other: [Line]) {
  require say_the_same(one, other)
  claim first_kind(one) == first_kind(other)
  claim run_has(one, :sender) == run_has(other, :sender)
  claim run_has(one, :header) == run_has(other, :header)

  if one.size > 0 { same_kinds(one[1..], other[1..]) }
}
