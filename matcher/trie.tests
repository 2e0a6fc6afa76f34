fn expect_plain_states(phrases: [Text]) {
  // These are the states' texts, written backward.
  var prefixes = Set<List<Char>>.of([[]])
  for phrase in phrases {
    chars = phrase.char_list()
    for size in 1..=chars.size { prefixes.add(chars[..size].reversed()) }
  }

  texts = prefixes.keys().sorted()
  trie = Trie(phrases)
  expect trie.parents.size == texts.size
  for i, phrase in phrases {
    expect texts[trie.phrase_states[i]] == phrase.char_list().reversed()
  }

  for state, text in texts {
    other = texts[state..].find_where(later => later.first_items(text.size) != text)
    expect trie.suffix_ends[state] == state + (other else texts.size - state)
    last = text.first() else continue
    expect texts[trie.parents[state]] == text[1..]
    symbol = trie.alphabet.index_of(Int(last)) else panic("{last} isn't in the alphabet")
    expect trie.first_states[symbol] <= state < trie.first_states[symbol + 1]
  }
}

test "states are numbered by their reversed text, worked by hand" {
  // The states are "", "he", "she", "h", "sh", "her", "s" and "hers".
  trie = Trie(["he", "she", "hers"])
  expect trie.phrase_states == [1, 2, 7]
  expect trie.parents == [0, 3, 4, 0, 6, 1, 0, 5]
  expect trie.suffix_ends == [8, 3, 3, 5, 5, 6, 8, 8]
}

type Letter = a | b | c

test "states agree with sorting, for phrases that share a lot" (phrases: List<List<Letter>>) {
  expect_plain_states(phrases.map(letters => letters.map(letter => letter.name).join("")))
}

test "states agree with sorting, for any text" (phrases: List<Text>) {
  expect_plain_states(phrases)
}

test "long repeats are told apart" {
  expect_plain_states(["a".repeat(70), "b" + "a".repeat(70), "ab".repeat(40), "a".repeat(70)])
}
