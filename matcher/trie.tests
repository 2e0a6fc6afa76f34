import random
import ./folding
import ./letters { bare }

fn folded(texts: [Text]) -> Phrases { Phrases(texts.map(text => text[..]), [], :ignored, 1 << 30) }

// A phrase is also kept as it reads after ե, if that's different.
fn bare_texts(phrase: Str) -> List<List<u32>> {
  own = folding.fold_message(phrase, :ignored).chars.map(letter => bare(letter))
  if own[0] is 'ւ' | 'վ' { [own, [u32('և')] + own[1..]] } else { [own] }
}

fn expect_plain_states(any_texts: [Text]) {
  visible = any_texts.filter(text => not folding.fold_message(text, :ignored).chars.is_empty())
  phrases = folded(visible)
  kept = visible.flat_map(text => bare_texts(text))
  spelled = kept.map(text => text.map(char => phrases.chars.find(char) else -1))

  // These are the states' texts, written backward.
  var prefixes = Set<List<Int>>.of([[]])
  for symbols in spelled {
    for size in 1..=symbols.size { prefixes.add(symbols[..size].reversed()) }
  }

  texts = prefixes.keys().sorted()
  trie = Trie(phrases)
  expect trie.parents.size == texts.size
  expect trie.endings.map(ending => texts[ending.state].reversed()).sorted() == spelled.sorted()
  expect trie.endings.all(ending => ending.length == texts[ending.state].size)

  for state, text in texts {
    sharing = texts[state..].partition_point(later => later.first_items(text.size) == text)
    expect trie.suffix_ends[state] == state + sharing
    symbol = text.first() else continue
    expect texts[trie.parents[state]] == text[1..]
    expect trie.first_states[symbol] <= state < trie.first_states[symbol + 1]
  }
}

test "states are numbered by their reversed text, worked by hand" {
  // The symbols are e, h, s and r, so the states are "", "he", "she", "h", "sh", "s", "hers",
  // "her".
  trie = Trie(folded(["he", "she", "hers"]))
  expect trie.endings.map(ending => ending.state).sorted() == [1, 2, 6]
  expect trie.parents == [0, 3, 4, 0, 5, 0, 7, 1]
  expect trie.suffix_ends == [8, 3, 3, 5, 5, 7, 7, 8]
}

type Letter = a | b | c

test "states agree with sorting, for phrases that share a lot" (phrases: List<List<Letter>>) {
  expect_plain_states(phrases.map(letters => letters.map(letter => letter.name).join("")))
}

type Texts = List<Text> where it.size <= 64

test "states agree with sorting, for any text" (phrases: Texts) {
  set_time_limit(120s)
  expect_plain_states(phrases)
}

// Stet's 200 draws of lists this long take a minute and a half, so this makes 100 of its own.
test "states agree with sorting, for up to 300 phrases of any text" {
  set_time_limit(120s)
  (size, longest) = (each(65, 128, 200, 299, 300), each(8, 60))
  var rng = random.new(size + 1000 * each(0..10)), phrases = List<Text>()
  while phrases.size < size {
    // Some phrases go on from earlier ones, so that they share states.
    var text = if rng.chance(0.3) { rng.choice(phrases) else "" } else { "" }
    for _ in 0..1 + rng.below(longest) {
      code_end = 0x11_0000 >> rng.below(15)
      if Char.of(u32(rng.below(code_end))) is some(c) { text.push_char(c) }
    }

    phrases.push(text)
  }

  expect_plain_states(phrases)
}

test "long repeats are told apart" {
  expect_plain_states(["a".repeat(70), "b" + "a".repeat(70), "ab".repeat(40), "a".repeat(70)])
}
