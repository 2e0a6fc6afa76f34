fn links_at(built: (Reports, List<u64>), state: Int) -> List<(Int, Bool, Bool)> {
  (reports, reporting) = built
  var links = List<(Int, Bool, Bool)>()
  if (reporting[state / 64] >> (state % 64)) & 1 == 1 {
    var chain = reports.chain_at(reports.locate(u32(state)))
    while chain != empty_chain {
      link = reports.chains.links[chain]
      links.push((link.length, link.is_blocked, link.is_permitted))
      chain = link.rest
    }
  }

  links
}

test "a state lists the phrases that its text ends with, longest first" {
  // The states are "", "a", "ba", "cba", "dcba", "ea", "b" and "cb". "a" is blocked, "cba" is on
  // both lists, and "cb" is permitted. Their edges don't matter here.
  tokens: List<Token> = [
    Token.blank().placed(0, true),
    Token.ending(0, false).placed(0, true),
    Token.blank().placed(0, true),
    Token.edge(5).placed(0, true),
    Token.ending(2, false),
    Token.ending(2, true),
    Token.blank().placed(0, true),
    Token.blank().placed(2, false),
    Token.blank().placed(1, true),
    Token.blank().placed(2, true),
    Token.ending(1, true).placed(0, true),
  ]
  reports =
    build(Outline { tokens: tokens.map(token => token.bits), lengths: [1, 2, 3], state_count: 8 })
  a = (1, true, false)
  cba = (3, true, true)
  cb = (2, false, true)
  expected: List<List<(Int, Bool, Bool)>> = [[], [a], [a], [cba, a], [cba, a], [a], [], [cb]]
  expect List.filled_by(8, state => links_at(reports, state)) == expected
}

expect links_at(
  build(Outline { tokens: [Token.blank().placed(0, true).bits], lengths: [], state_count: 1 }),
  0,
).is_empty()
