fn spans(pairs: [(Size, Size)]) -> List<Span> { pairs.map(((start, end)) => Span { start, end }) }

fn is_excused(permitted: [(Size, Size)]) -> Bool {
  unexcused(spans([(4, 8)]), spans(permitted)).is_empty()
}

test "one permitted occurrence has to cover all of a blocked one" {
  expect is_excused([(4, 8)]) and is_excused([(0, 8)]) and is_excused([(4, 9)])
  expect not is_excused([])
  expect not is_excused([(5, 9)]) and not is_excused([(3, 7)]) and not is_excused([(5, 7)])
  expect not is_excused([(0, 4), (8, 12)])
}

test "two permitted occurrences can't share the job" { expect not is_excused([(0, 7), (5, 12)]) }

test "a long excuse counts even if shorter ones end before it" {
  expect is_excused([(7, 8), (8, 9), (0, 20)])
}
