fn values_at(reports: Reports, state: Size) -> List<Int> {
  var values = List<Int>()
  reports.each_at(state, value => values.push(value))
  values
}

test "a state lists the phrases that its text ends with, longest first" {
  // The states are "", "a", "ba", "cba", "dcba", "ea", "b" and "cb". Three of them are phrases.
  suffix_ends: List<u32> = [8, 6, 5, 5, 5, 6, 8, 8]
  endings = [(1, 10), (3, 30), (7, 70)].map(((state, value)) => Ending { state: u32(state), value })
  reports = Reports(endings, suffix_ends)
  expected: List<List<Int>> = [[], [10], [10], [30, 10], [30, 10], [10], [], [70]]
  expect List.filled_by(8, state => values_at(reports, state)) == expected
}

expect values_at(Reports([], [1]), 0).is_empty()
