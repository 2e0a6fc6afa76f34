// Spells symbols in bytes, so that phrases can be sorted eight bytes at a time.
//
// A *symbol* is a character's number, and the commonest characters have the lowest. Those below
// `first_trail` are one byte, and the others are such a byte followed by a fixed number of trail
// bytes, whose last is the most significant. So comparing bytes backward compares symbols backward.

// Each of a phrase's texts (forms.stet) is followed by one of these *tags*, and then a zero. The
// first two have the number of the phrase's placement added to them.
pub const blocked_tag = 1
pub const permitted_tag = 5
pub const possible_tag = 9
pub const first_symbol = 10
pub const first_trail = 192

const lead_count = first_trail - first_symbol
const trail_bits = 6

pub type Code { trail_count: Int where 1 <= it <= 3 }

// Up to four bytes, with the first one lowest.
pub data Spelling { bytes: u32, size: u8 }

// Returns the shortest code for the symbols below `symbol_end`.
pub fn Code.new(symbol_end: Size) -> Code {
  require symbol_end <= 1 << 21

  trail_values = (symbol_end - first_trail).ceil_div(lead_count)
  Code {
    trail_count: if trail_values <= 1 << 6 { 1 } else if trail_values <= 1 << 12 { 2 } else { 3 },
  }
}

pub fn Code.spell(self, symbol: Size) -> Spelling {
  if symbol < first_trail { return Spelling { bytes: u32(symbol), size: 1 } }
  rare = symbol - first_trail
  var bytes = first_symbol + rare % lead_count
  for i in 0..@trail_count {
    digit = ((rare / lead_count) >> (trail_bits * i)) & 63
    bytes |= (first_trail + digit) << (8 * (i + 1))
  }

  Spelling { bytes: u32(bytes), size: u8(1 + @trail_count) }
}

// Returns the symbol or the tag that starts at `at`. The text has to have three more bytes.
pub inline fn Code.symbol_at(self, text: [u8], at: Size) -> u32 { @symbol_in(text.load_le32(at)) }

// The same, from four bytes with the first one lowest.
pub inline fn Code.symbol_in(self, bytes: u32) -> u32 {
  lead = bytes & 0xff
  digits = ((bytes >> 8) & 0x3f) | ((bytes >> 10) & 0xfc0) | ((bytes >> 12) & 0x3_f000)
  trails = digits & ((1 << (trail_bits * @trail_count)) - 1)
  if (bytes >> 8) & 0xff >= first_trail { lead + lead_count * (trails + 1) } else { lead }
}

pub inline fn is_trail(byte: u8) -> Bool { byte >= first_trail }
