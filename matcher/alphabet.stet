// Finds a character's symbol.

import ../succinct/bits { Ranked }
import ./code

// `used` has a bit for each character that a phrase has, and its rank is its place in `symbols`.
pub type Alphabet { used: Ranked, symbols: List<u32> }

// Takes the character that each symbol stands for.
pub fn Alphabet.new(chars: [u32]) -> Alphabet {
  var words = bits.zeros(chars.max() else 0)
  for char in chars[code.first_symbol..] { bits.set(edit words, char) }
  used = Ranked(words)

  var symbols = List.filled(chars.size - code.first_symbol, u32(0))
  for symbol in code.first_symbol..chars.size {
    symbols[used.index_of(chars[symbol]) else panic("every character was added")] = u32(symbol)
  }

  Alphabet { used, symbols }
}

pub inline fn Alphabet.symbol_of(self, char: u32) -> u32? { @symbols[try @used.index_of(char)] }

pub fn Alphabet.size_in_bytes(self) -> Int { @used.size_in_bytes() + 4 * @symbols.size }
