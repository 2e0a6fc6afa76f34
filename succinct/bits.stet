// Rows of bits that answer "how many ones come before here?" (rank), and words that answer "where
// is the nth one?" (select). Bit 0 is the lowest bit of the first word.

pub type Bit = Int where 0 <= it < 64

const each_byte: u32 = 0x0101_0101

// Returns the bits of the word that are lower than `bit`.
inline fn below(word: u64, bit: Bit) -> u64 { word & ((u64(1) << bit) - 1) }

// Returns `size` clear bits, and at least one more, so that the end is a position too.
pub fn zeros(size: Size) -> List<u64> { List.filled(size / 64 + 1, u64(0)) }

pub inline fn set(edit words: [u64], at: Size) { words[at / 64] |= u64(1) << (at % 64) }

inline fn is_set(words: [u64], at: Size) -> Bool { (words[at / 64] >> (at % 64)) & 1 == 1 }

pub spec fn has_bit(word: u64, bit: Int) -> Bool { 0 <= bit < 64 and (word >> bit) & 1 == 1 }

pub proof fn clears_lowest_bit(word: u64) {
  require word != 0

  claim has_bit(word, word.trailing_zeros()) and word & (word - 1) < word
  claim every bit in 0..64 {
    has_bit(word & (word - 1), bit) == (has_bit(word, bit) and bit != word.trailing_zeros())
  }
}

// A row that counts its ones in constant time, for half a bit more per bit.
pub type Ranked { words: List<u64>, ones_before: List<u32>, pub readonly ones: u32 }
  claim @ones_before.size == @words.size
  claim every i, word in @words { @ones_before[i] + word.count_ones() <= @ones }

pub fn Ranked.new(take words: List<u64>) -> Ranked {
  var ones_before = List.filled(words.size, u32(0)), ones = u32(0)
  for i, word in words {
    ones_before[i] = ones
    ones += u32(word.count_ones())
  }

  Ranked { words, ones_before, ones }
}

// If the bit is a one, returns how many ones come before it. Bits past the end are zeros.
pub inline fn Ranked.index_of(self, at: Size) -> Size? {
  claim never panics
  claim if result is some(index) { index < @ones }

  if at / 64 >= @words.size or not is_set(@words, at) { return none }
  proof fewer_ones_below_a_one(@words[at / 64], at % 64)
  Int(@ones_before[at / 64]) + below(@words[at / 64], at % 64).count_ones()
}

proof fn fewer_ones_below_a_one(word: u64, bit: Bit) {
  require (word >> bit) & 1 == 1

  claim below(word, bit).count_ones() < word.count_ones() by bits
}

pub fn Ranked.size_in_bytes(self) -> Int { 8 * @words.size + 4 * @ones_before.size }

// Finds the one that has `index` ones below it, without a branch.
pub inline fn select(word: u32, index: Bit) -> Int {
  require index < word.count_ones()

  claim never panics
  claim 0 <= result < 32 and (word >> result) & 1 == 1
  claim (word & ((1 << result) - 1)).count_ones() == index

  pairs = word -% ((word >> 1) & (0x55 * each_byte))
  nibbles = (pairs & (0x33 * each_byte)) +% ((pairs >> 2) & (0x33 * each_byte))
  bytes = (nibbles +% (nibbles >> 4)) & (0x0f * each_byte)

  // Each byte of `totals` counts the ones up to its own end. The subtraction compares all four
  // with the index, and leaves a byte's top bit set if the wanted one is beyond that byte.
  totals = bytes *% each_byte
  passed = (((u32(index) | 0x80) *% each_byte) -% totals) & (0x80 * each_byte)
  shift = 8 * passed.count_ones()
  left = index - Int(((totals <<% 8) >> shift) & 0xff)
  byte = u8.wrap(word >> shift)
  prove shift <= 24 and 0 <= left < byte.count_ones() by bits
  prove below(word, shift).count_ones() == index - left by bits
  bit = byte_ones.positions[8 * Int(byte) + left]
  prove is_nth_one(byte, bit, left)
  proof counts_add_up(word, shift, bit)
  shift + bit
}

fn is_nth_one(byte: u8, bit: u8, index: Int) -> Bool {
  bit < 8 and (byte >> bit) & 1 == 1 and below(byte, bit).count_ones() == index
}

proof fn counts_add_up(word: u32, shift: Int, bit: Int) {
  require shift is 0 | 8 | 16 | 24, 0 <= bit < 8

  claim below(word, shift + bit).count_ones()
    == below(word, shift).count_ones() + below(u8.wrap(word >> shift), bit).count_ones() by bits
  claim (word >> (shift + bit)) & 1 == (u8.wrap(word >> shift) >> bit) & 1 by bits
}

// The position of a byte's nth one is at 8 * byte + n.
type ByteOnes { positions: List<u8> }
  where positions.size == 256 * 8 and every byte in 0..256 {
    every n in 0..u8(byte).count_ones() { is_nth_one(u8(byte), positions[8 * byte + n], n) }
  }

const byte_ones = ByteOnes { positions: list_ones_of_bytes() }

fn list_ones_of_bytes() -> List<u8> {
  var positions = List.filled(256 * 8, u8(0))
  for byte in 0..256 {
    var found = 0
    for bit in 0..8 {
      if (byte >> bit) & 1 == 0 { continue }
      positions[8 * byte + found] = u8(bit)
      found += 1
    }
  }

  positions
}
