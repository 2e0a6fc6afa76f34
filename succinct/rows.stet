// Fits the rows of a sparse table into one list, by shifting each until its entries fall in gaps.
// This is Tarjan and Yao's row displacement, from "Storing a sparse table" (1979).

// A row's entry for a column goes at its shift plus that column. No two rows have the same shift,
// so an entry that knows its column can't be taken for another row's. Every shift is below `size`.
pub data Fit { shifts: List<u16>, size: Size }

// Row i has the columns from `bounds[i]` up to `bounds[i + 1]`. Returns none if they'd take more
// than `room` places.
pub simd fn fit(columns: [u32], bounds: [u32], room: Size) -> Fit? {
  require room <= 1 << 16

  var taken = List.filled(2 * room / 8 + 2 * stride, u8(0))
  var taken_shifts = copy taken
  var shifts = List.filled(bounds.size - 1, u16(0)), size: Size = 0
  var from: Size = 0, last_rank = -1
  for (rank, row) in hardest_first(columns, bounds) {
    own = columns[bounds[row]..bounds[row + 1]]
    widest = Int(own.max() else 0)
    if widest >= room { return none }

    // A row that's as hard as the last one is unlikely to fit much earlier.
    from = if rank == last_rank { max(0, from - look_back) } else { 0 }
    shift = try first_fit(own, taken, taken_shifts, from, room - widest)
    for column in own { set(edit taken, shift + column) }
    set(edit taken_shifts, shift)
    shifts[row] = u16(shift)
    size = max(size, shift + widest + 1)
    (from, last_rank) = (shift / 8, rank)
  }

  Fit { shifts, size }
}

const look_back = 64

// The bytes of bits that are searched at once.
const stride = 64

// Long rows need an empty list, and wide ones would make it longer if they came at its end.
fn hardest_first(columns: [u32], bounds: [u32]) -> List<(Int, Size)> {
  var rows = List<(Int, Size)>.filled_by(bounds.size - 1, row => {
    own = columns[bounds[row]..bounds[row + 1]]
    is_wide = (own.max() else 0) >= 1024
    (2 * own.size + Int(is_wide), row)
  })

  rows.sort_by_int(((rank, _)) => -rank)
  rows
}

// Returns the first shift that fits, from byte `from` of the bits on, if it's below `end`.
inline fn first_fit(
  columns: [u32],
  taken: [u8],
  taken_shifts: [u8],
  from: Size,
  end: Size,
) -> Size? {
  var at = from
  while 8 * at < end {
    var clashes = [u64(0); 8]
    own = taken_shifts[at..at + stride]
    for k in 0..8 { clashes[k] = own.load_le64(8 * k) }
    for column in columns {
      near = taken[at + column / 8..][..stride + 8]
      for k in 0..8 {
        clashes[k] |= (near.load_le64(8 * k) >> (column % 8))
          | (near.load_le64(8 * k + 1) <<% (8 - column % 8))
      }
    }

    var open = u32(0)
    for k in 0..8 { open |= u32(clashes[k] != ~u64(0)) << k }
    if open != 0 {
      word = open.trailing_zeros()
      shift = 8 * at + 64 * word + (~clashes[word]).trailing_zeros()
      return if shift < end { shift } else { none }
    }

    at += stride
  }

  none
}

inline fn set(edit bits: [u8], at: Size) { bits[at / 8] |= u8(1) << (at % 8) }
