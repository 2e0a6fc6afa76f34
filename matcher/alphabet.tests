test "each character has its own symbol, and any other has 0" (extra: List<u32>) {
  extremes: List<u32> = [first_sparse_char, 'a', first_sparse_char - 1, 0x10_ffff, 0x4e00]
  used = Set.of(extremes[..each(0..=5)].list() + extra.map(char => 0x20 + char % 0x3000)).keys()
  chars = List.filled_by(first_symbol, tag => u32(tag)) + used
  alphabet = Alphabet(chars)
  for char in extremes + used + used.map(char => char + 1) {
    expect alphabet.symbol_of(char) == (chars.find(char) else 0)
  }
}
