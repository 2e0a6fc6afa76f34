// A set of places in a text, with a bit for each, which can be read 64 places at a time.

import ./bits { has_bit }

pub type Places { words: List<u64> }

pub fn Places.new() -> Places {
  claim every at: Int { not result.has(at) }

  Places { words: [] }
}

pub spec fn Places.has(self, at: Int) -> Bool {
  0 <= at < 64 * @words.size and has_bit(@words[at / 64], at % 64)
}

pub inline fn Places.includes(self, at: Size) -> Bool {
  claim never panics
  claim result == @has(at)

  (@word(at / 64) >> (at % 64)) & 1 == 1
}

pub inline fn Places.add(edit self, at: Size) {
  claim never panics
  claim every other: Int { @has(other) == (other == at or (old self).has(other)) }

  @words.grow_to(at / 64 + 1, 0)
  @words[at / 64] |= u64(1) << (at % 64)
}

// Returns a bit for each of the 64 places from `first` on.
pub inline fn Places.from(self, first: Size) -> u64 {
  claim never panics
  claim every bit in 0..64 { has_bit(result, bit) == @has(first + bit) }

  (@word(first / 64) >> (first % 64)) | ((@word(first / 64 + 1) <<% 1) <<% (63 - first % 64))
}

// The words stop at the last place that's in the set.
inline fn Places.word(self, index: Int) -> u64 { @words.get(index) else 0 }
