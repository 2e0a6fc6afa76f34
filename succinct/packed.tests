test "numbers of every width read back" (numbers: List<u64>) {
  for width in 0..=56 {
    cut = List<Size>.filled_by(numbers.size, i => Int(numbers[i] % (u64(1) << width)))
    packed = Packed(cut)
    for i, number in cut { expect packed.get(i) == number }
  }
}

test "a number that straddles two words keeps all its bits" {
  largest = (1 << each(1, 7, 33, 56)) - 1
  packed = Packed(List<Size>.filled_by(130, i => i % 3 * largest / 2))
  for i in 0..130 { expect packed.get(i) == i % 3 * largest / 2 }
}
