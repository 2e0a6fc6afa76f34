// Fits the rows of a sparse table into one list, by shifting each until its entries fall in gaps.
// This is Tarjan and Yao's row displacement, from "Storing a sparse table" (1979).

import ./bits

// A row's entry for a column goes at its shift plus that column. No two rows have the same shift,
// so an entry that knows its column can't be taken for another row's. Every shift is below `size`.
pub data Fit { shifts: List<u16>, size: Size }

// Row i has the columns from `bounds[i]` up to `bounds[i + 1]`. Returns none if they'd take more
// than `room` places.
pub simd fn fit(columns: [u32], bounds: [u32], room: Size) -> Fit? {
  require room <= 1 << 16

  if (columns.max() else 0) >= room { return none }
  var taken = bits.zeros(2 * room + 64 * (stride + 1)), taken_shifts = copy taken
  var shifts = List.filled(bounds.size - 1, u16(0)), size: Size = 0
  var from: Size = 0, last_difficulty = -1
  for (difficulty, row) in hardest_first(columns, bounds) {
    own = columns[bounds[row]..bounds[row + 1]]
    if difficulty != last_difficulty { (from, last_difficulty) = (0, difficulty) }
    shift = try first_fit(own, taken, taken_shifts, from, room)
    bits.set(edit taken_shifts, shift)
    size = max(size, shift + 1)
    for column in own {
      bits.set(edit taken, shift + column)
      size = max(size, shift + column + 1)
    }

    if size > room { return none }
    shifts[row] = u16(shift)

    // The next row is unlikely to fit much earlier, but one unlucky row shouldn't skip many gaps.
    from += (shift / 64 - from) / 20
  }

  Fit { shifts, size }
}

// The words of bits that are searched at once, with 64 shifts in each.
const stride = 8

// Long rows need an empty list, and wide ones would make it longer if they came near its end.
inline fn hardest_first(columns: [u32], bounds: [u32]) -> List<(Int, u32)> {
  var rows = List.filled_by(bounds.size - 1, row => {
    own = columns[bounds[row]..bounds[row + 1]]
    (own.size + if own.any(column => column > 512) { 128 } else { 0 }, u32(row))
  })

  rows.sort_by_int(((difficulty, _)) => -difficulty)
  rows
}

// Returns the first shift that fits, from word `from` of the bits on, if it's below `end`.
inline fn first_fit(
  columns: [u32],
  taken: [u64],
  taken_shifts: [u64],
  from: Size,
  end: Size,
) -> Size? {
  for at in from..end.ceil_div(64) by stride {
    var clashes = [u64(0); stride]
    own = taken_shifts[at..][..stride]
    for k in 0..stride { clashes[k] = own[k] }
    for column in columns {
      near = taken[at + column / 64..][..stride + 1]
      (low, high) = (near[..stride], near[1..])
      for k in 0..stride {
        clashes[k] |= (low[k] >> (column % 64)) | ((high[k] <<% 1) <<% (63 - column % 64))
      }
    }

    var open = u32(0)
    for k in 0..stride { open |= u32(clashes[k] != ~u64(0)) << k }
    if open != 0 {
      word = open.trailing_zeros()
      shift = 64 * (at + word) + (~clashes[word]).trailing_zeros()
      return if shift < end { shift } else { none }
    }
  }

  none
}
