import random

fn ones_of(words: [u64]) -> List<Int> {
  List.filled_by(64 * words.size, at => at).filter(at => (words[at / 64] >> (at % 64)) & 1 == 1)
}

fn expect_plain_answers(words: List<u64>) {
  ones = ones_of(words)
  ranked = Ranked(words)
  var from = 0
  for index, at in ones {
    expect ranked.index_of(at) == index
    for zero in from..at { expect ranked.index_of(zero) is none }
    from = at + 1
  }

  for zero in from..64 * words.size + 70 { expect ranked.index_of(zero) is none }
}

test "rank agrees with a list of the ones" (words: List<u64>) { expect_plain_answers(words) }

test "rank works on long rows, from empty to full" {
  density = each(0.0, 0.002, 0.1, 0.5, 0.95, 1.0)
  var rng = random.new(1), words = zeros(5000)
  for at in 0..5000 {
    if rng.chance(density) { set(edit words, at) }
  }

  expect_plain_answers(words)
}

test "select agrees with a list of the ones" (any_word: u32) {
  word = each(any_word, ~any_word)
  for index, at in ones_of([word]) { expect select(word, index) == at }
}
