// Sorts places in a text by the string that starts or ends at each, which runs up to a zero.
//
// The places are first dealt into *buckets* by their nearest two bytes. Then each bucket, which
// fits in a core's cache, is sorted as numbers that hold its strings' next few bytes.

import masks
import parallel
import sorted/numbers

// Which way a string is read from its place. Backward, its first byte is the one before the place.
pub type Direction = forward | backward

// How a string differs from the one before it in sorted order.
pub type Gap { bits: u16 }

pub inline fn Gap.of(shared: Size, extends: Bool) -> Gap {
  Gap { bits: u16(2 * shared + Int(extends)) }
}

// Equal strings count as sharing more than any others.
pub const no_gap = Gap { bits: 0xfffe }

// How many bytes the two begin with in common, and whether that's all of the earlier one.
pub inline fn Gap.shared(self) -> Size { @bits / 2 }
pub inline fn Gap.extends(self) -> Bool { @bits % 2 == 1 }

// Bucket 256 * a + b has the strings that begin with a and b. The empty ones are in `empty_bucket`.
pub data Buckets { places: List<u32>, starts: List<u32> }

const bucket_count = 1 << 16
const empty_bucket = 255

// Each dealer reads the whole text, so there are only enough to keep a few cores busy.
const dealer_count = 4

// Takes a bit for each chosen place. The text has to have 64 zeros at each end, and a multiple of
// 64 bytes, which are fewer than 2^32.
pub fn Buckets.new(text: [u8], chosen: [u64], direction: Direction) -> Buckets {
  share = chosen.size.ceil_div(dealer_count)
  counts = parallel.filled_by(dealer_count, i => {
    count(text, chosen, min(i * share, chosen.size), min((i + 1) * share, chosen.size), direction)
  })

  var starts = List.filled(bucket_count + 1, u32(0))
  for bucket in 0..bucket_count {
    starts[bucket + 1] = starts[bucket] + u32(counts.sum(part => part[bucket]))
  }

  // A dealer has the strings whose first bytes are in one range.
  total = Int(starts[bucket_count])
  var first_bytes: List<Int> = [0]
  for byte in 1..256 {
    middle = (Int(starts[256 * byte]) + starts[256 * (byte + 1)]) / 2
    if middle * dealer_count > first_bytes.size * total { first_bytes.push(byte) }
  }

  first_bytes.push(256)
  var places = List.filled(total, u32(0))
  parallel.parts(edit places, first_bytes.map(byte => Int(starts[256 * byte])), (i, edit own) => {
    deal(text, chosen, direction, first_bytes[i], first_bytes[i + 1], starts, edit own)
  })

  Buckets { places, starts }
}

// Returns where the strings with each first byte begin, and where the last of them end.
pub fn Buckets.by_first_byte(self) -> List<Int> {
  List.filled_by(257, byte => Int(@starts[256 * byte]))
}

simd fn count(text: [u8], chosen: [u64], from: Size, to: Size, direction: Direction) -> List<u32> {
  var counts = List.filled(bucket_count, u32(0))
  for word in from..to {
    var left = chosen[word]
    while left != 0 {
      counts[bucket_of(text, 64 * word + left.trailing_zeros(), direction)] += 1
      left &= left - 1
    }
  }

  counts
}

simd fn deal(
  text: [u8],
  chosen: [u64],
  direction: Direction,
  from_byte: Size,
  to_byte: Size,
  starts: [u32],
  edit places: [u32],
) {
  var free = List.filled(bucket_count, u32(0))
  for bucket in 256 * from_byte..256 * to_byte {
    free[bucket] = starts[bucket] - starts[256 * from_byte]
  }

  (lowest, range) = (u8(from_byte), u8(to_byte - from_byte - 1))
  for word in 1..chosen.size {
    firsts = text[64 * word - Int(direction is :backward)..][..64]
    var left = chosen[word] & masks.bitmask_x64(k => firsts[k] -% lowest <= range)
    while left != 0 {
      place = 64 * word + left.trailing_zeros()
      bucket = bucket_of(text, place, direction)
      places[free[bucket]] = u32(place)
      free[bucket] += 1
      left &= left - 1
    }
  }
}

inline fn bucket_of(text: [u8], place: Size, direction: Direction) -> u16 {
  pair = if direction is :forward { text.load_be16(place) } else { text.load_le16(place - 2) }
  max(pair, empty_bucket)
}

// Sorts buckets one at a time, and keeps its lists to use again.
pub type Sorter {
  // For the last bucket, each string's gap from the one before it. There are spare ones at the end.
  pub readonly gaps: List<Gap> = [],

  // The indexes of the strings that can't yet be told from a neighbor.
  tied: List<u32> = [],
  keys: List<u64> = [],
  unsorted: List<u32> = [],
}

pub fn Sorter.new() -> Sorter { Sorter {} }

// The two strings are the same as far as they've been read.
const unknown_gap = Gap { bits: 0xffff }

// Ties are mostly between two or three strings, so this many are sorted together.
const batch_size = 256

// The strings may be up to 30,000 bytes long. `first_gap` is the gap before the bucket.
pub simd fn Sorter.sort(
  edit self,
  text: [u8],
  direction: Direction,
  bucket: u16,
  first_gap: Gap,
  edit places: [u32],
) {
  require not places.is_empty()

  @gaps.clear()
  @gaps.grow_to(places.size + 33, no_gap)
  @gaps[0] = first_gap
  if places.size == 1 or bucket % 256 == 0 or bucket == empty_bucket { return }

  @keys.grow_to(places.size, 0)
  @unsorted.grow_to(places.size, 0)
  @tied.grow_to(places.size, 0)

  // A key has this many bytes of a string, which leaves room for its index.
  width = if places.size <= 1 << 16 { 6 } else { 4 }
  edit keys = @keys[..places.size]
  edit unsorted = @unsorted[..places.size]
  unsorted.copy_from(places)
  make_keys(text, unsorted, direction, 2, width, 0, edit keys)
  numbers.sort_u64s(edit keys)
  index_mask = u64.max_value() >> (8 * width)
  for i, edit place in places { place = unsorted[keys[i] & index_mask] }
  find_gaps(keys, 2, width, edit @gaps[..places.size])

  var depth = 2 + width
  loop {
    tied_count = list_ties(@gaps, places.size, edit @tied)
    if tied_count == 0 { return }
    var start = 0
    while start < tied_count {
      end = start + batch_end(@tied[start..tied_count], @gaps)
      @sort_ties(text, direction, depth, width, start, end, edit places)
      start = end
    }

    depth += width
  }
}

// Sorts some whole ties by their next bytes. If there are several, each key's top byte is its
// tie's.
inline fn Sorter.sort_ties(
  edit self,
  text: [u8],
  direction: Direction,
  depth: Depth,
  width: Width,
  start: Size,
  end: Size,
  edit places: [u32],
) {
  batch = @tied[start..end]
  edit gaps = @gaps[..]
  edit keys = @keys[..batch.size]
  edit unsorted = @unsorted[..batch.size]
  for i, index in batch { unsorted[i] = places[index] }
  tie_bits = if batch.size <= batch_size { 8 } else { 0 }
  make_keys(text, unsorted, direction, depth, width, tie_bits, edit keys)
  var tie = u64(0)
  for i in 1..batch.size {
    tie += u64(gaps[batch[i]] != unknown_gap)
    keys[i] |= tie << 56
  }

  numbers.sort_u64s(edit keys)
  index_mask = u64.max_value() >> (8 * width + tie_bits)
  var before = u64(0)
  for i, index in batch {
    places[index] = unsorted[keys[i] & index_mask]
    bytes = (keys[i] & ~index_mask) <<% tie_bits
    gap = gap_between(before, bytes, depth, width)
    gaps[index] = if gaps[index] == unknown_gap { gap } else { gaps[index] }
    before = bytes
  }
}

type Depth = Int where 0 <= it < 30_016
type Width = Int where 4 <= it <= 6
type TieBits = Int where 0 <= it <= 8

// Below its `tie_bits`, a key has its string's bytes from `depth` on, with the first one highest
// and zeros past the end, and then its index.
inline fn make_keys(
  text: [u8],
  places: [u32],
  direction: Direction,
  depth: Depth,
  width: Width,
  tie_bits: TieBits,
  edit keys: [u64],
) {
  require keys.size == places.size

  // These loops do nothing else, so that many of their reads are under way at once.
  if direction is :forward {
    for i, place in places { keys[i] = text.load_be64(place + depth) }
  } else {
    for i, place in places { keys[i] = text.load_le64(place - depth - 8) }
  }

  kept = string_mask(width)
  for i, edit key in keys { key = ((up_to_zero(key) & kept) >> tie_bits) | u64(i) }
}

// The top `width` bytes, which is where a key with no tie has its string.
inline fn string_mask(width: Width) -> u64 { ~(u64.max_value() >> (8 * width)) }

// Clears every byte below the highest zero byte, since those belong to another string. It tests all
// eight at once and has no branch, so that a loop over keys can use vectors.
inline fn up_to_zero(bytes: u64) -> u64 {
  // Adding 0x7f to a byte's low bits carries into its top bit, unless they're all 0. So this leaves
  // 0x80 in each zero byte, and 0 in the others.
  low_bits: u64 = 0x7f7f_7f7f_7f7f_7f7f
  var ended = ~(((bytes & low_bits) +% low_bits) | bytes | low_bits)

  // Each 0x80 is copied to all the bytes below it, and then made 0xff.
  ended |= ended >> 8
  ended |= ended >> 16
  ended |= ended >> 32
  bytes & ~(ended | (ended -% (ended >> 7)))
}

inline fn find_gaps(keys: [u64], depth: Depth, width: Width, edit gaps: [Gap]) {
  require gaps.size == keys.size

  kept = string_mask(width)
  for i in 1..keys.size {
    gaps[i] = gap_between(keys[i - 1] & kept, keys[i] & kept, depth, width)
  }
}

// Takes `width` bytes of two strings from `depth` on, with the first one highest. It works out both
// answers as a gap's 16 bits and then picks one, so that a loop over keys can use vectors.
inline fn gap_between(before: u64, after: u64, depth: Depth, width: Width) -> Gap {
  // The 1 keeps the count below 64, and the mask rounds it down to whole bytes.
  same_bits = ((before ^ after) | 1).leading_zeros() & 56

  // This is `Gap.of`: twice the shared bytes, and one more if the earlier string has no others.
  has_ended = before <<% same_bits == 0
  apart = u16(2 * depth) + u16(same_bits / 4) + u16(has_ended)

  // Unless their last byte is a zero, both strings may go on. That bit makes it `unknown_gap`.
  may_go_on = after <<% (8 * width - 8) != 0
  alike = no_gap.bits | u16(may_go_on)
  Gap { bits: if before == after { alike } else { apart } }
}

// Lists the indexes of the strings with an unknown gap on either side, and returns how many.
inline fn list_ties(gaps: [Gap], size: Size, edit tied: [u32]) -> Size {
  var count: Size = 0
  for first in 0..size by 32 {
    near = gaps[first..][..33]
    var left = masks.bitmask_x32(k => near[k].bits == unknown_gap.bits)
    left |= (left >> 1) | (u32(near[32] == unknown_gap) << 31)
    while left != 0 {
      tied[count] = u32(first + left.trailing_zeros())
      count += 1
      left &= left - 1
    }
  }

  count
}

// Returns how many of the tied strings to sort next: as many whole ties as fit a batch, or else
// one.
inline fn batch_end(tied: [u32], gaps: [Gap]) -> Size {
  if tied.size <= batch_size { return tied.size }
  for end in reverse 1..=batch_size {
    if gaps[tied[end]] != unknown_gap { return end }
  }

  rest = tied[batch_size..]
  batch_size + (rest.find_where(index => gaps[index] != unknown_gap) else rest.size)
}
