import random

fn ones_of(words: [u64]) -> List<Int> {
  List.filled_by(64 * words.size, at => at).filter(at => (words[at / 64] >> (at % 64)) & 1 == 1)
}

fn expect_plain_answers(words: List<u64>) {
  ones = ones_of(words)
  ranked = Ranked(words)
  selectable = Selectable(words)
  var from = 0
  for index, at in ones {
    expect ranked.index_of(at) == index
    expect selectable.select(index) == at
    for zero in from..at {
      expect ranked.index_of(zero) is none and selectable.next_one(zero) == at
    }

    expect selectable.next_one(at) == at
    from = at + 1
  }

  for zero in from..64 * words.size + 70 { expect ranked.index_of(zero) is none }
}

test "rank and select agree with a list of the ones" (words: List<u64>) {
  expect_plain_answers(words)
}

test "rank and select work on long rows, from empty to full" {
  density = each(0.0, 0.002, 0.1, 0.5, 0.95, 1.0)
  var rng = random.new(1), words = zeros(5000)
  for at in 0..5000 {
    if rng.chance(density) { set(edit words, at) }
  }

  expect_plain_answers(words)
}
