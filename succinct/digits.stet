// A row of base-16 digits that counts any digit's occurrences in constant time, in six bits each.
//
// A block holds 128 digits in twelve words:
//
//   words 0 to 3    the first 64 digits, with one of the four bits of each digit in each word
//   words 4 to 7    sixteen 16-bit counts: each digit's occurrences before the block's middle
//   words 8 to 11   the other 64 digits
//
// With the counts in the middle, a query reads 64 adjacent bytes and counts the bits of one word.
// Those counts start again in each section of 65,536 digits, and the section has the full ones.

import ./bits

pub type Digit = u8 where it < 16

const block_size = 128
const section_size = 1 << 16

type Block = [u64; 12]

pub type Digits { blocks: List<Block>, before_section: List<[Size; 16]> }

pub fn Digits.new(digits: [Digit]) -> Digits {
  var blocks = List.filled(digits.size / block_size + 1, [u64(0); 12])
  for at, digit in digits {
    edit block = blocks[at / block_size]
    for plane in 0..4 {
      block[8 * half_of(at) + plane] |= u64((digit >> plane) & 1) << (at % 64)
    }
  }

  var before_section = List<[Size; 16]>.filled(digits.size / section_size + 1, [0; 16])
  var totals: [Size; 16] = [0; 16]
  for i, edit block in blocks {
    section = i * block_size / section_size
    if i * block_size % section_size == 0 { before_section[section] = totals }
    for digit in u8(0)..16 {
      totals[digit] += matching(block, 0, digit).count_ones()
      count = u16(totals[digit] - before_section[section][digit])
      block[4 + digit / 4] |= u64(count) << (16 * (digit % 4))
      totals[digit] += matching(block, 1, digit).count_ones()
    }
  }

  Digits { blocks, before_section }
}

// Returns how often the digit occurs before `at`, which may be the end of the row.
pub inline fn Digits.rank(self, digit: Digit, at: Size) -> Int {
  block = @blocks[at / block_size]
  half = half_of(at)
  found = matching(block, half, digit)
  count = u16.wrap(block[4 + digit / 4] >> (16 * (digit % 4)))
  before_middle = Int(@before_section[at / section_size][digit]) + count
  before_middle - (1 - half) * found.count_ones() + bits.below(found, at % 64).count_ones()
}

pub inline fn Digits.prefetch(self, at: Size) { @blocks.prefetch(at / block_size) }

pub fn Digits.size_in_bytes(self) -> Int { 96 * @blocks.size + 128 * @before_section.size }

type Half = Int where 0 <= it <= 1

inline fn half_of(at: Size) -> Half { at / 64 % 2 }

// Returns a bit for each of the 64 digits in one half of a block, set where it equals `digit`.
inline fn matching(block: Block, half: Half, digit: Digit) -> u64 {
  flips = plane_flips[digit]
  at = 8 * half
  (block[at] ^ flips[0])
    & (block[at + 1] ^ flips[1])
    & (block[at + 2] ^ flips[2])
    & (block[at + 3] ^ flips[3])
}

// For each digit, a word of ones for each of its bits that is clear.
const plane_flips: List<[u64; 4]> = List.filled_by(16, digit => flips_of(digit))

fn flips_of(digit: Size) -> [u64; 4] {
  var flips = [u64(0); 4]
  for plane in 0..4 { flips[plane] = u64((digit >> plane) & 1) -% 1 }
  flips
}
