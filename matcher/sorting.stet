// Sorts places in a text by the string that starts or ends at each, which runs up to a zero.
//
// The places are first dealt into *buckets* by their nearest two bytes. Then each bucket, which
// fits in a core's cache, is sorted as numbers that hold its strings' next few bytes.

import masks
import parallel
import sorted/numbers

// Which way a string is read from its place. Backward, its first byte is the one before the place.
pub type Direction = forward | backward

// How a string differs from the one before it in sorted order.
pub type Gap { bits: u16 }

pub inline fn Gap.of(shared: Size, extends: Bool) -> Gap {
  Gap { bits: u16(2 * shared + Int(extends)) }
}

// Equal strings count as sharing more than any others.
pub const no_gap = Gap { bits: 0xfffe }

// How many bytes the two begin with in common, and whether that's all of the earlier one.
pub inline fn Gap.shared(self) -> Size { @bits / 2 }
pub inline fn Gap.extends(self) -> Bool { @bits % 2 == 1 }

// Bucket 256 * a + b has the strings that begin with a and b. The empty ones are in `empty_bucket`.
pub data Buckets { places: List<u32>, starts: List<u32> }

const bucket_count = 1 << 16
const empty_bucket = 255

// Each dealer reads the whole text, so there are only enough to keep a few cores busy.
const dealer_count = 4

// Takes a bit for each chosen place. The text has to have 64 zeros at each end, and a multiple of
// 64 bytes, which are fewer than 2^32.
pub fn Buckets.new(text: [u8], chosen: [u64], direction: Direction) -> Buckets {
  share = chosen.size.ceil_div(dealer_count)
  counts = parallel.filled_by(dealer_count, i => {
    count(text, chosen, min(i * share, chosen.size), min((i + 1) * share, chosen.size), direction)
  })

  var starts = List.filled(bucket_count + 1, u32(0))
  for bucket in 0..bucket_count {
    starts[bucket + 1] = starts[bucket] + u32(counts.sum(part => part[bucket]))
  }

  // A dealer has the strings whose first bytes are in one range.
  total = Int(starts[bucket_count])
  var first_bytes: List<Int> = [0]
  for byte in 1..256 {
    middle = (Int(starts[256 * byte]) + starts[256 * (byte + 1)]) / 2
    if middle * dealer_count > first_bytes.size * total { first_bytes.push(byte) }
  }

  first_bytes.push(256)
  var places = List.filled(total, u32(0))
  parallel.parts(edit places, first_bytes.map(byte => Int(starts[256 * byte])), (i, edit own) => {
    deal(text, chosen, direction, first_bytes[i], first_bytes[i + 1], starts, edit own)
  })

  Buckets { places, starts }
}

// Returns where the strings with each first byte begin, and where the last of them end.
pub fn Buckets.by_first_byte(self) -> List<Int> {
  List.filled_by(257, byte => Int(@starts[256 * byte]))
}

simd fn count(text: [u8], chosen: [u64], from: Size, to: Size, direction: Direction) -> List<u32> {
  var counts = List.filled(bucket_count, u32(0))
  for word in from..to {
    var left = chosen[word]
    while left != 0 {
      counts[bucket_of(text, 64 * word + left.trailing_zeros(), direction)] += 1
      left &= left - 1
    }
  }

  counts
}

simd fn deal(
  text: [u8],
  chosen: [u64],
  direction: Direction,
  from_byte: Size,
  to_byte: Size,
  starts: [u32],
  edit places: [u32],
) {
  var free = starts[..bucket_count].map(start => start -% starts[256 * from_byte])
  (lowest, range) = (u8(from_byte), u8(to_byte - from_byte - 1))
  for word in 1..chosen.size {
    firsts = text[64 * word - Int(direction is :backward)..][..64]
    var left = chosen[word] & masks.bitmask_x64(k => firsts[k] -% lowest <= range)
    while left != 0 {
      place = 64 * word + left.trailing_zeros()
      bucket = bucket_of(text, place, direction)
      places[free[bucket]] = u32(place)
      free[bucket] += 1
      left &= left - 1
    }
  }
}

inline fn bucket_of(text: [u8], place: Size, direction: Direction) -> u16 {
  pair = if direction is :forward { text.load_be16(place) } else { text.load_le16(place - 2) }
  max(pair, empty_bucket)
}

// Sorts buckets one at a time, and keeps its lists to use again.
pub type Sorter {
  // For the last bucket, each string's gap from the one before it.
  pub readonly gaps: List<Gap> = [],

  // The indexes of the strings that can't yet be told from a neighbor.
  tied: List<u32> = [],
  keys: List<u64> = [],
  unsorted: List<u32> = [],
}

pub fn Sorter.new() -> Sorter { Sorter {} }

// Ties are mostly between two or three strings, so this many are sorted together.
const batch_size = 256

// The strings may be up to 30,000 bytes long. `first_gap` is the gap before the bucket.
pub simd fn Sorter.sort(
  edit self,
  text: [u8],
  direction: Direction,
  bucket: u16,
  first_gap: Gap,
  edit places: [u32],
) {
  require not places.is_empty()

  @gaps.clear()
  @gaps.grow_to(places.size, no_gap)
  @gaps[0] = first_gap
  if places.size == 1 or bucket % 256 == 0 or bucket == empty_bucket { return }

  @keys.grow_to(places.size + 1, 0)
  @unsorted.grow_to(places.size, 0)
  @tied.grow_to(places.size, 0)
  edit tied = @tied[..places.size]
  edit gaps = @gaps[..]
  for i, edit index in tied { index = u32(i) }

  // A key has this many bytes of a string, which leaves room for its index in its batch.
  width = if places.size <= 1 << 16 { 6 } else { 4 }
  var tied_count = places.size, depth = 2
  while tied_count > 0 {
    var start = 0, kept = 0
    while start < tied_count {
      end = start + batch_end(tied[start..tied_count], gaps)
      index_bits = u64(end - start - 1).bit_width()
      edit keys = @keys[..end - start + 1]
      edit unsorted = @unsorted[..end - start]
      batch = tied[start..end]
      for i, index in batch { unsorted[i] = places[index] }

      var tie = u64(0)
      for i, index in batch {
        if depth == 2 and i + 24 < unsorted.size { text.prefetch(Int(unsorted[i + 24]) - 4) }
        tie += u64((i > 0) & (gaps[index] != no_gap))
        bytes = window(text, unsorted[i], depth, direction) >> (64 - 8 * width)
        keys[i] = (((tie <<% (8 * width)) | bytes) <<% index_bits) | u64(i)
      }

      numbers.sort_u64s(edit keys[..end - start])
      keys[end - start] = ~keys[end - start - 1]

      var before = ~keys[0] >> index_bits
      for i in 0..end - start {
        index = tied[start + i]
        key = keys[i] >> index_bits
        places[index] = unsorted[keys[i] & ((u64(1) << index_bits) - 1)]
        if_differs = gap_between(before <<% (64 - 8 * width), key <<% (64 - 8 * width), depth)
        is_new = (key != before) & (gaps[index] == no_gap)
        gaps[index] = if is_new { if_differs } else { gaps[index] }
        is_tied = (key == before) | (key == keys[i + 1] >> index_bits)
        tied[kept] = index
        kept += Int(is_tied & (key & 0xff != 0))
        before = key
      }

      start = end
    }

    tied_count = kept
    depth += width
  }
}

// Returns how many of the tied strings to sort next: as many whole ties as fit a batch, or else
// one.
inline fn batch_end(tied: [u32], gaps: [Gap]) -> Size {
  if tied.size <= batch_size { return tied.size }
  for end in reverse 1..=batch_size {
    if gaps[tied[end]] != no_gap { return end }
  }

  batch_size
    + (tied[batch_size..].find_where(index => gaps[index] != no_gap) else tied.size - batch_size)
}

// Returns eight bytes of a string from `depth` on, with the first one highest and zeros past its
// end.
inline fn window(text: [u8], place: u32, depth: Size, direction: Direction) -> u64 {
  bytes = if direction is :forward {
    text.load_be64(place + depth)
  } else {
    text.load_le64(place - depth - 8)
  }

  low_bits: u64 = 0x7f7f_7f7f_7f7f_7f7f
  zeros = ~(((bytes & low_bits) +% low_bits) | bytes | low_bits)
  bytes & (u64.max_value() <<% ((zeros | 1).bit_width() - 1))
}

inline fn gap_between(before: u64, after: u64, depth: Size) -> Gap {
  same = ((before ^ after) | 1).leading_zeros() / 8
  Gap.of(depth + same, before <<% (8 * same) == 0)
}
