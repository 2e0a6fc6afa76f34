// For each symbol, a sorted list of 16-bit positions. It takes a little over two bytes for each,
// however many symbols there are and however they're scattered.

import ./bits { Ranked }

pub type Lists {
  // A bit for each symbol that has a list. Its rank is the list's place.
  symbols: Ranked,

  // A list is cut into 2^cut_bits parts by its positions' top bits, so that a search is short.
  cut_bits: Int where 0 <= it <= 12,
  part_starts: List<u32>,
  positions: List<u16>,

  // Added to a position's place in `positions`, this makes its number. The sum is meant to wrap.
  offsets: List<u32>,

  // The numbers are all above 0, and below this.
  pub readonly number_end: u32,
}
  where offsets.size == symbols.ones
    and part_starts.size == (offsets.size << cut_bits) + 1
    and every part in 0..part_starts.size - 1 {
      part_starts[part] <= part_starts[part + 1] <= positions.size
        and are_numbers(
          offsets[part >> cut_bits] +% part_starts[part],
          Int(part_starts[part + 1]) - part_starts[part],
          number_end,
        )
    }

// Whether this many numbers from `first` on are all above 0 and below `end`.
pub inline fn are_numbers(first: u32, count: Int, end: Size) -> Bool {
  (count == 0) | ((first > 0) & (count <= end - first))
}

// A symbol's positions are numbered in order from `first`, which is above 0.
pub data Tally { symbol: u32, count: u32, first: u32 }

// A bit for each of 16 positions in a row that a symbol has, and the number of the first of them.
pub data Block { bits: u16, first: u32 }

// A symbol's block, which covers the positions from 16 * index on.
pub data Entry { symbol: u32, index: u16, bits: u16 }

// The tallies are in the order of their symbols, and the entries in the order of their indexes.
pub fn Lists.new(tallies: [Tally], entries: [Entry]) -> Lists {
  var words = bits.zeros(tallies.last()?.symbol else 0)
  for tally in tallies { bits.set(edit words, tally.symbol) }
  symbols = Ranked(words)

  total = tallies.sum(tally => Int(tally.count))
  cut_bits = min(12, u64(total / max(1, 32 * tallies.size)).bit_width())
  var offsets = List<u32>(), free = List<u32>(), placed = u32(0)
  for tally in tallies {
    offsets.push(tally.first -% placed)
    free.push(placed)
    placed += tally.count
  }

  var positions = List.filled(total, u16(0))
  var part_starts = List.filled((tallies.size << cut_bits) + 1, u32(0))
  for entry in entries {
    list = symbols.index_of(entry.symbol) else panic("every symbol has a tally")
    part_starts[part_of(list, entry.index, cut_bits) + 1] += u32(entry.bits.count_ones())
    var left = entry.bits
    while left != 0 {
      positions[free[list]] = 16 * entry.index + u16(left.trailing_zeros())
      free[list] += 1
      left &= left - 1
    }
  }

  for part in 1..part_starts.size { part_starts[part] += part_starts[part - 1] }
  number_end = tallies.map(tally => tally.first + tally.count).max() else 0

  // allow(slow-guard): the parts are checked once, here, so that no search has to.
  Lists { symbols, cut_bits, part_starts, positions, offsets, number_end }
}

// Returns the symbol's block for the positions from 16 * index on.
pub inline fn Lists.block(self, symbol: u32, index: u16) -> Block {
  require index < 1 << 12

  claim never panics
  claim terminates
  claim are_numbers(result.first, result.bits.count_ones(), @number_end)

  list = @symbols.index_of(symbol) else return Block { bits: 0, first: 0 }
  part = part_of(list, index, @cut_bits)
  prove part >> @cut_bits == list and part < @offsets.size << @cut_bits
  start = @part_starts[part]
  near = @positions[start..@part_starts[part + 1]]
  skipped = near.partition_point(position => position / 16 < index)
  var found = u16(0)
  for i, position in near[skipped..] {
    invariant found.count_ones() <= i

    if position / 16 != index { break }
    found |= u16(1) << (position % 16)
  }

  Block { bits: found, first: @offsets[list] +% (start + u32(skipped)) }
}

pub fn Lists.size_in_bytes(self) -> Int {
  @symbols.size_in_bytes() + 4 * (@part_starts.size + @offsets.size) + 2 * @positions.size
}

inline fn part_of(list: Size, index: u16, cut_bits: Int) -> Size {
  (list << cut_bits) + (Int(index) >> (12 - cut_bits))
}
