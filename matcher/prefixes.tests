import random
import ./trie { Trie }
import ./words { Placement }

// A state's closing parentheses, its transitions' symbols, and its phrases' lengths and tags.
type State { closes: Size, symbols: List<u32> = [], endings: List<(u32, u32)> = [] }

fn states_of(written: Outline) -> List<State> {
  var states = List<State>(), closes: Size = 0
  for bits in written.tokens {
    token = Token(bits)
    closes += token.closes()
    if token.opens() { states.push(State { closes: replace(edit closes, 0) }) }
    edit state = states[states.size - 1]
    if token.symbol() != 0 { state.symbols.push(token.symbol()) }
    if token.is_ending() {
      state.endings.push_unique((written.lengths[token.length_place()], token.tag()))
    }
  }

  expect states.size == written.state_count
  states.map(state => State {
    ..state,
    symbols: state.symbols.sorted(),
    endings: state.endings.sorted(),
  })
}

fn expect_same_as_trie(blocked: [Text], permitted: [Text]) {
  var rng = random.new(1)
  mixed = List.filled_by(blocked.size + permitted.size, _ => Placement.all[rng.below(4)])
  placements = if each(false, true) { mixed } else { [] }
  phrases = Phrases(
    blocked.map(text => text[..]),
    permitted.map(text => text[..]),
    :collapsed,
    1 << 30,
    placements,
  )
  expect states_of(outline_of(phrases)) == states_of(Trie(phrases).outline())
}

fn ideograph(number: Int) -> Text { "{Char.of(u32(0x4e00 + number)) else '?'}" }

test "phrases that share a lot have the trie's outline" (seed: u32) {
  var rng = random.new(seed)
  letters = 1 + rng.below(3)
  phrases = List.filled_by(2 + rng.below(30), _ => {
    List.filled_by(1 + rng.below(20), _ => ideograph(rng.below(letters))).join("")
  })

  expect_same_as_trie(phrases[..phrases.size / 2 + 1], phrases[phrases.size / 3..])
}

test "symbols of two and three bytes have the trie's outline" {
  var rng = random.new(1)
  letters = each(600, 13_000)
  var phrases = List.filled_by(letters, ideograph)
  for _ in 0..3000 {
    // With 182 first bytes, these are often the same but for their trails.
    phrases.push(
      List
        .filled_by(
          1 + rng.below(5),
          _ => ideograph(rng.below(3) * 182 + rng.below(rng.below(400) + 1)),
        )
        .join("")
    )
  }

  expect_same_as_trie(phrases, phrases[letters + 2000..])
}

test "real phrases have the trie's outline" {
  blocked: List<Text> = [
    "he", "she", "hers", "go away", "Scheiße", "дурак", "ばか", "바보", "मूर्ख", "💩", "he",
  ]
  expect_same_as_trie(blocked, ["she", "ushers", "ばかり", "go a way"])
}

test "the longest phrases that are sorted can all close at once" {
  run = "a".repeat(longest_phrase)
  expect_same_as_trie([run, "b", "ab".repeat(longest_phrase / 2)], [run, run[1..] + "b"])
  expect not can_outline(Phrases([run + "a"], [], :ignored, 1 << 30))
}
