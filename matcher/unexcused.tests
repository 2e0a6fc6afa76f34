import ./code { blocked_tag }

// Takes occurrences as their starts and ends, and chains those with the same end, shortest first.
fn kept(blocked: [(Size, Size)], permitted: [(Size, Size)]) -> List<(Size, Size)> {
  var builder = chains.Builder.new(), endings = List.filled(20, u32(chains.empty_chain))
  var excuses = List.filled(20, u32(0))
  for end in 1..=endings.size {
    for start in reverse 0..end {
      edit chain = endings[end - 1]
      if blocked.has((start, end)) { chain = builder.extend(chain, u32(end - start), blocked_tag) }

      if permitted.has((start, end)) { excuses[end - 1] = u32(end - start) }
    }
  }

  finished = builder.finish(edit endings)
  occurrences(finished, endings, Places(), excuses).map(span => (span.start, span.end))
}

fn is_excused(permitted: [(Size, Size)]) -> Bool { kept([(4, 8)], permitted).is_empty() }

test "one permitted occurrence has to cover all of a blocked one" {
  expect is_excused([(4, 8)]) and is_excused([(0, 8)]) and is_excused([(4, 9)])
  expect not is_excused([])
  expect not is_excused([(5, 9)]) and not is_excused([(3, 7)]) and not is_excused([(5, 7)])
  expect not is_excused([(0, 4), (8, 12)])
}

test "two permitted occurrences can't share the job" { expect not is_excused([(0, 7), (5, 12)]) }

test "a long excuse counts even if shorter ones end before it" {
  expect is_excused([(7, 8), (8, 9), (0, 20)])
}

test "of the occurrences with one end, those that are longer than the excuse are kept" {
  expect kept([(1, 8), (2, 8), (4, 8), (6, 8), (2, 3)], [(4, 8)]) == [(1, 8), (2, 8), (2, 3)]
}
