test "numbers of every width read back" (numbers: List<u64>) {
  for width in 0..=32 {
    cut = List.filled_by(numbers.size, i => u32(numbers[i] % (u64(1) << width)))
    packed = Packed(cut)
    for i, number in cut { expect packed.get(i) == number }
  }
}

test "a number that straddles bytes keeps all its bits" {
  largest = (1 << each(1, 7, 25, 31, 32)) - 1
  packed = Packed(List.filled_by(130, i => u32(i % 3 * largest / 2)))
  for i in 0..130 { expect packed.get(i) == i % 3 * largest / 2 }
}
