// Finds a character's letter.

import ../succinct/bits { Ranked }
import ./code
import ./edges { Letter }

// `used` has a bit for each character that a phrase has, and its rank is its place in `letters`.
pub type Alphabet { used: Ranked, letters: List<Letter> }

// Takes the character that each symbol stands for, and its letter.
pub fn Alphabet.new(chars: [u32], by_symbol: [Letter]) -> Alphabet {
  var words = bits.zeros(chars.max() else 0)
  for char in chars[code.first_symbol..] { bits.set(edit words, char) }
  used = Ranked(words)

  var letters = copy by_symbol[code.first_symbol..]
  for symbol in code.first_symbol..chars.size {
    letters[used.index_of(chars[symbol]) else panic("every character was added")] =
      by_symbol[symbol]
  }

  Alphabet { used, letters }
}

pub inline fn Alphabet.letter_of(self, char: u32) -> Letter {
  if @used.index_of(char) is some(place) { @letters[place] } else { Letter {} }
}

pub fn Alphabet.size_in_bytes(self) -> Int { @used.size_in_bytes() + 16 * @letters.size }
