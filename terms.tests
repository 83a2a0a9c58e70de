fn look_up(index: Index, terms: [Term], text: Str) -> Override? {
  index.find(terms, "{text}{"|".repeat(row_size)}", 0, text.size)?.meaning
}

// A miss would still parse correctly, so only this test would show that the index had stopped
// working.
test "the index finds each of a schema's worth of terms, and nothing else" {
  names = List.filled_by(60, number => "{number}".pad_start(1 + number % row_size, 'n'))
  terms = [blank] + List.filled_by(60, number => Term(names[number], Override(set: u64(number))))
  index = Index(terms)
  for number, name in names {
    expect look_up(index, terms, name) == Override(set: u64(number))
    expect look_up(index, terms, "{name}\u{0}") is none
  }
}

test "a term is blank if it's too long or isn't ASCII" {
  expect Term("n".repeat(row_size), Override()).size == row_size
  expect Term(each("n".repeat(row_size + 1), "größe"), Override()).size == 0
}
