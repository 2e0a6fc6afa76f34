// A list of numbers that each take only as many bits as the largest needs.

pub type Packed { bytes: List<u8>, width: Int where 0 <= it <= 32, pub readonly size: Size }
  where bytes.size == size * width / 8 + 8

pub simd fn Packed.new(numbers: [u32]) -> Packed {
  width = (numbers.max() else 0).bit_width()

  // With eight spare bytes at the end, every number can be written and read as one word.
  var bytes = List.filled(numbers.size * width / 8 + 8, u8(0)), word = u64(0)
  for i, number in numbers {
    at = i * width
    word |= u64(number) << (at % 8)
    bytes.store_le64(at / 8, word)
    word >>= (at % 8 + width) / 8 * 8
  }

  Packed { bytes, width, size: numbers.size }
}

pub inline fn Packed.get(self, index: Size) -> u32 {
  require index < @size

  claim never panics

  at = index * @width
  u32((@bytes.load_le64(at / 8) >> (at % 8)) & ((u64(1) << @width) - 1))
}

pub inline fn Packed.prefetch(self, index: Size) { @bytes.prefetch(index * @width / 8) }

pub fn Packed.size_in_bytes(self) -> Int { @bytes.size }
