// Finds a character's symbol.

import ../succinct/bits { Ranked }
import ./code { first_symbol }

// Most alphabets come before this, and the scripts with thousands of characters come after it.
const first_sparse_char = 0x1100

// The early characters have a place each in `direct`. The others have a bit in `used` if a phrase
// has them, and its rank is their place in `ranked`.
pub type Alphabet {
  direct: List<u32>,
  used: Ranked,
  ranked: List<u32>,
  pub readonly symbol_end: Size,
}
  where symbol_end > 0
    and ranked.size == used.ones
    and (every symbol in direct { symbol < symbol_end })
    and (every symbol in ranked { symbol < symbol_end })

// Takes the character that each symbol stands for.
pub fn Alphabet.new(chars: [u32]) -> Alphabet {
  highest = Int(chars.max() else 0)
  var direct = List.filled(min(highest + 1, first_sparse_char), u32(0))
  var words = bits.zeros(highest), later = List<u32>()
  for symbol in first_symbol..chars.size {
    if chars[symbol] < direct.size {
      direct[chars[symbol]] = u32(symbol)
    } else {
      bits.set(edit words, chars[symbol])
      later.push(u32(symbol))
    }
  }

  later.sort_by_int(symbol => Int(chars[symbol]))

  // allow(slow-guard): the symbols are checked once, here, so that no review has to.
  Alphabet { direct, used: Ranked(words), ranked: later, symbol_end: chars.size }
}

// Returns 0 for a character that no phrase has.
pub inline fn Alphabet.symbol_of(self, char: u32) -> u32 {
  claim never panics
  claim result < @symbol_end

  @direct.get(char) else @ranked[@used.index_of(char) else return 0]
}

pub fn Alphabet.size_in_bytes(self) -> Int {
  4 * (@direct.size + @ranked.size) + @used.size_in_bytes()
}
