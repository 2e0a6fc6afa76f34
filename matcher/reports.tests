import ./code
import ./helpers { read_back }

// Returns the lengths of the state's blocked phrases, and of its longest permitted one.
fn lengths_at(built: (Reports, List<u64>), state: Int) -> (List<Int>, Int) {
  (reports, reporting) = built
  if (reporting[state / 64] >> (state % 64)) & 1 == 0 { return ([], 0) }
  (chains, chain) = (reports.chains, reports.chain_at(reports.locate(u32(state))))
  blocked = read_back(chains.sets, chains.blocked(chain, :anywhere)).flatten()
  (blocked, chains.permitted(chain, :anywhere))
}

test "a state lists the phrases that its text ends with, longest first" {
  // The states are "", "a", "ba", "cba", "dcba", "ea", "b" and "cb". "a" is blocked, "cba" is on
  // both lists, and "cb" is permitted. Their transitions don't matter here.
  tokens: List<Token> = [
    Token.blank().placed(0, true),
    Token.ending(0, code.blocked_tag).placed(0, true),
    Token.blank().placed(0, true),
    Token.transition(5).placed(0, true),
    Token.ending(2, code.blocked_tag),
    Token.ending(2, code.permitted_tag),
    Token.blank().placed(0, true),
    Token.blank().placed(2, false),
    Token.blank().placed(1, true),
    Token.blank().placed(2, true),
    Token.ending(1, code.permitted_tag).placed(0, true),
  ]
  reports =
    build(Outline { tokens: tokens.map(token => token.bits), lengths: [1, 2, 3], state_count: 8 })
  expected: List<(List<Int>, Int)> = [
    ([], 0),
    ([1], 0),
    ([1], 0),
    ([3, 1], 3),
    ([3, 1], 3),
    ([1], 0),
    ([], 0),
    ([], 2),
  ]
  expect List.filled_by(8, state => lengths_at(reports, state)) == expected
}

expect lengths_at(
  build(Outline { tokens: [Token.blank().placed(0, true).bits], lengths: [], state_count: 1 }),
  0,
) == ([], 0)
