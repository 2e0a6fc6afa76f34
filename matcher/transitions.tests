import random
import ./code

// Takes the symbols of each state's transitions, and checks some states against counting them all.
fn expect_plain_steps(
  states: [List<u32>],
  symbol_end: Size,
  is_roomy: Bool,
  stride: Size,
) -> Transitions {
  var tokens = List<Token>(), counts = List.filled(symbol_end, u32(0))
  for symbols in states {
    if symbols.is_empty() {
      tokens.push(Token.ending(0, code.blocked_tag).placed(0, true))
    }

    for i, symbol in symbols {
      tokens.push(Token.transition(symbol).placed(0, i == 0))
      counts[symbol] += 1
    }
  }

  // Each transition leads to a state of its own, so there may have to be more, which have no
  // transitions.
  state_count = max(states.size, 1 + Int(counts.sum()))
  tokens.grow_by(state_count - states.size, Token.ending(0, code.blocked_tag).placed(0, true))

  transitions = build(
    Outline { tokens: tokens.map(token => token.bits), lengths: [1], state_count },
    symbol_end,
    is_roomy,
  ).join()

  var next = List.filled_by(symbol_end, symbol => 1 + counts[..symbol].sum())
  for i, symbols in states {
    if i % stride == 0 {
      state = u32(i)
      for symbol in u32(1)..u32(symbol_end) {
        expect i > 0
          or transitions.step_from_start(symbol)
            == if symbols.has(symbol) { next[symbol] } else { 0 }
        block = transitions.block(transitions.locate(state, symbol), state, symbol)
        expect ((block.bits >> (i % 16)) & 1 == 1) == symbols.has(symbol)
        expect not symbols.has(symbol) or follow(block, i % 16) == next[symbol]
      }
    }

    for symbol in symbols { next[symbol] += 1 }
  }

  transitions
}

fn random_states(edit rng: random.Rng, count: Size, symbols: Size) -> List<List<u32>> {
  List.filled_by(count, _ => {
    first = u32(1 + rng.below(symbols))
    match rng.below(8) {
      0 => []
      1 => [first, u32(symbols + 1)]
      else => [first]
    }
  })
}

test "transitions lead where counting says" (seed: u32, is_roomy: Bool) {
  var rng = random.new(seed)
  symbols = each(1, 4, 30)
  _ = expect_plain_steps(
    random_states(edit rng, 1 + rng.below(150), symbols),
    symbols + 2,
    is_roomy,
    1,
  )
}

test "a section with a table and one with lists can be neighbors" {
  var rng = random.new(1)
  states = random_states(edit rng, section_size, 4)
    + random_states(edit rng, section_size, 60)
    + random_states(edit rng, 3000, 3)
  transitions = expect_plain_steps(states, 62, each(false, true), 127)
  expect transitions.lists.map(own => own is none) == [true, false, true]
}

test "the check of the slots refuses a transition that leads beyond the last state, or to the first" {
  mask = count_mask_for(5)
  expect all_lead_to_states([0, 0, 0, 0, 0, 0b101, 0, 7, 0, 0, 0, 0, 0], 5, mask, 9)
  expect not all_lead_to_states([0, 0, 0, 0, 0, 0b101, 0, 7, 0, 0, 0, 0, 0], 5, mask, 8)
  expect not all_lead_to_states([0, 0, 0, 0, 0, 0b101, 0, 0, 0, 0, 0, 0, 0], 5, mask, 9)
}
