import random

fn expect_plain_counts(digits: [Digit]) {
  row = Digits(digits)
  var counts = [0; 16]
  for at in 0..=digits.size {
    for digit in u8(0)..16 { expect row.rank(digit, at) == counts[digit] }
    if at < digits.size { counts[digits[at]] += 1 }
  }
}

test "rank agrees with counting" (digits: List<Digit>) { expect_plain_counts(digits) }

test "rank works at the edges of blocks and sections" {
  var rng = random.new(2)
  size = each(63, 64, 127, 128, 129, section_size, section_size + 200)
  expect_plain_counts(List<Digit>.filled_by(size, _ => u8(rng.below(16))))
}

test "one digit can fill a section without overflowing its count" {
  expect_plain_counts(List<Digit>.filled(section_size + 200, each(u8(0), u8(15))))
}
