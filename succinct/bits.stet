// Rows of bits, with the small indexes that answer "how many ones come before here?" (rank) and
// "where is the nth one?" (select). Bit 0 is the lowest bit of the first word.

pub type Bit = Int where 0 <= it < 64

const each_byte: u64 = 0x0101_0101_0101_0101

// Returns the bits of the word that are lower than `bit`.
pub inline fn below(word: u64, bit: Bit) -> u64 { word & ((u64(1) << bit) - 1) }

// Returns `size` clear bits, and at least one more, so that the end is a position too.
pub fn zeros(size: Size) -> List<u64> { List.filled(size / 64 + 1, u64(0)) }

pub inline fn set(edit words: [u64], at: Size) { words[at / 64] |= u64(1) << (at % 64) }

pub inline fn is_set(words: [u64], at: Size) -> Bool { (words[at / 64] >> (at % 64)) & 1 == 1 }

// A row that counts its ones in constant time, for half a bit more per bit.
pub type Ranked { words: List<u64>, ones_before: List<u32> }

pub fn Ranked.new(take words: List<u64>) -> Ranked {
  var ones_before = List.filled(words.size, u32(0))
  for i in 1..words.size {
    ones_before[i] = ones_before[i - 1] + u32(words[i - 1].count_ones())
  }

  Ranked { words, ones_before }
}

// If the bit is a one, returns how many ones come before it. Bits past the end are zeros.
pub inline fn Ranked.index_of(self, at: Size) -> Size? {
  if at / 64 >= @words.size or not is_set(@words, at) { return none }
  Int(@ones_before[at / 64]) + below(@words[at / 64], at % 64).count_ones()
}

pub fn Ranked.size_in_bytes(self) -> Int { 8 * @words.size + 4 * @ones_before.size }

// A row that finds its nth one, by counting on from a sample of every 64th one. That takes a word
// or two where about half of the bits are ones, and a word more for every 64 zeros in between.
pub type Selectable { pub readonly words: List<u64>, samples: List<u32> }

pub fn Selectable.new(take words: List<u64>) -> Selectable {
  var samples = List.filled(words.sum(word => word.count_ones()).ceil_div(64), u32(0))
  var ones = 0
  for i, word in words {
    next = ones.round_up(64)
    if next < ones + word.count_ones() {
      samples[next / 64] = u32(64 * i + select_in_word(word, next - ones))
    }

    ones += word.count_ones()
  }

  Selectable { words, samples }
}

// Returns the position of the one that has `index` ones before it. There has to be such a one.
pub inline fn Selectable.select(self, index: Size) -> Size {
  sample = Int(@samples[index / 64])
  var at = sample / 64
  var left = index % 64 + below(@words[at], sample % 64).count_ones()
  while left >= @words[at].count_ones() {
    left -= @words[at].count_ones()
    at += 1
  }

  64 * at + select_in_word(@words[at], left)
}

// Guesses `select` without reading the row itself, as if every other bit were a one.
pub inline fn Selectable.estimate(self, index: Size) -> Size {
  Int(@samples[index / 64]) + 2 * (index % 64)
}

// Returns the position of the first one at or after `from`. There has to be such a one.
pub inline fn Selectable.next_one(self, from: Size) -> Size {
  var at = from / 64
  var word = @words[at] ^ below(@words[at], from % 64)
  while word == 0 {
    at += 1
    word = @words[at]
  }

  64 * at + word.trailing_zeros()
}

pub fn Selectable.size_in_bytes(self) -> Int { 8 * @words.size + 4 * @samples.size }

// Finds the one that has `index` ones below it, without a branch.
inline fn select_in_word(word: u64, index: Bit) -> Int {
  require index < word.count_ones()

  pairs = word -% ((word >> 1) & (0x55 * each_byte))
  nibbles = (pairs & (0x33 * each_byte)) +% ((pairs >> 2) & (0x33 * each_byte))
  bytes = (nibbles +% (nibbles >> 4)) & (0x0f * each_byte)

  // Each byte of `totals` counts the ones up to its own end. The subtraction compares all eight
  // with the index, and leaves a byte's top bit set if the wanted one is beyond that byte.
  totals = bytes *% each_byte
  passed = (((u64(index) | 0x80) *% each_byte) -% totals) & (0x80 * each_byte)
  shift = 8 * passed.count_ones()
  left = index - Int(((totals <<% 8) >> shift) & 0xff)
  shift + select_in_byte[8 * Int((word >> shift) & 0xff) + left]
}

// The position of a byte's nth one is at 8 * byte + n.
const select_in_byte: List<u8> = list_ones_of_bytes()

fn list_ones_of_bytes() -> List<u8> {
  var positions = List.filled(256 * 8, u8(0))
  for byte in 0..256 {
    var found = 0
    for bit in 0..8 {
      if (byte >> bit) & 1 == 0 { continue }
      positions[8 * byte + found] = u8(bit)
      found += 1
    }
  }

  positions
}
