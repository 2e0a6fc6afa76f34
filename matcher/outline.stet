// The automaton as one row of tokens, which is the only thing that its tables are built from.
//
// The states are in the order of their numbers. Each has a token for every transition that leaves
// it and for every phrase that is its whole text, and the first of those *opens* the state.
// That is its opening parenthesis in the tree of fallbacks, and a token also counts the closing
// ones that come just before it.

import parallel
import ./code { first_symbol }

// The low 21 bits are a label: 0 for nothing, a symbol, or from `first_ending` on, a phrase's end.
pub data Token { bits: u32 }

const label_bits = 21
const first_ending = 0x12_0000
const opens_flag: u32 = 1 << label_bits

// Phrases of more different lengths than this would have over 2^31 characters.
const most_lengths = 1 << 16

pub const most_closes = (1 << (31 - label_bits)) - 1

// The tokens are kept as their bits, so that a list of other numbers can be turned into them where
// it is. An ending's token has the place of its phrase's length, in characters, in `lengths`.
pub data Outline { tokens: List<u32>, lengths: List<u32>, state_count: Size }

pub inline fn Token.new(bits: u32) -> Token { Token { bits } }

pub inline fn Token.transition(symbol: u32) -> Token { Token { bits: symbol } }

pub inline fn Token.ending(length_place: Size, tag: u32) -> Token {
  require length_place < most_lengths and tag < first_symbol

  Token { bits: u32(first_ending + most_lengths * tag + length_place) }
}

// This is for a state that has nothing else, and for more closes than one token can count.
pub inline fn Token.blank() -> Token { Token { bits: 0 } }

pub inline fn Token.placed(self, closes: Size, opens: Bool) -> Token {
  require closes <= most_closes

  Token { bits: @bits | (u32(opens) << label_bits) | (u32(closes) << (label_bits + 1)) }
}

pub inline fn Token.opens(self) -> Bool { @bits & opens_flag != 0 }
pub inline fn Token.closes(self) -> Size { @bits >> (label_bits + 1) }

// Returns 0 if it isn't a transition.
pub inline fn Token.symbol(self) -> u32 { @label() * u32(not @is_ending()) }

pub inline fn Token.is_ending(self) -> Bool { @label() >= first_ending }
pub inline fn Token.tag(self) -> u32 { (@label() - first_ending) / most_lengths }
pub inline fn Token.length_place(self) -> Size { (@label() - first_ending) % most_lengths }

inline fn Token.label(self) -> u32 { @bits & (opens_flag - 1) }

// Divides the states into groups of one size, of which the last may be short. The ith group's
// tokens are from the ith bound up to the next.
pub fn Outline.group_bounds(self, size: Size) -> List<Size> {
  piece_size = min(size, 4096)
  pieces = @tokens.chunks(piece_size).list()
  var bounds = List<Size>(), state_count: Size = 0
  for i, count in parallel.map(pieces, count_states) {
    var left = state_count.round_up(size) - state_count
    if left < count {
      for at, bits in pieces[i] {
        left -= Int(Token(bits).opens())
        if left >= 0 { continue }
        bounds.push(i * piece_size + at)
        break
      }
    }

    state_count += count
  }

  bounds.push(@tokens.size)
  bounds
}

simd fn count_states(tokens: [u32]) -> Size { tokens.count(bits => Token(bits).opens()) }
