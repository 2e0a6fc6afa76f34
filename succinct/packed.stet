// A list of numbers that each take only as many bits as the largest needs.

import ./bits

pub type Packed { words: List<u64>, width: bits.Bit }

pub fn Packed.new(numbers: [Size]) -> Packed {
  width = u64(numbers.max() else 0).bit_width()

  // With a spare word at the end, every number can be written to two words and read from two.
  var words = bits.zeros(numbers.size * width + 64)
  for i, number in numbers {
    at = i * width
    words[at / 64] |= u64(number) <<% (at % 64)
    words[at / 64 + 1] |= (u64(number) >> 1) >> (63 - at % 64)
  }

  Packed { words, width }
}

pub inline fn Packed.get(self, index: Size) -> Size {
  at = index * @width
  low = @words[at / 64] >> (at % 64)
  high = (@words[at / 64 + 1] <<% 1) <<% (63 - at % 64)
  Int(bits.below(low | high, @width))
}

pub fn Packed.size_in_bytes(self) -> Int { 8 * @words.size }
