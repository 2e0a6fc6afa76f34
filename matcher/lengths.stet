// Sets of phrases' lengths, which share their shorter parts.
//
// A set is a row of *windows*, longest first, each with a bit for 64 lengths. Of the phrases that
// end at one place, a window's start at 64 places in a row, so one step tests them all against the
// word edges there. A set's number is the place of its first window.

import ../succinct/bits { has_bit }

// Bit n is for the length `longest - n`, so bit 0 is always set. The shorter lengths are in set
// `rest`.
pub data Window { bits: u64 = 0, longest: u32 = 0, rest: u32 = 0 }

pub const empty_set = 0

pub type Sets { pub readonly windows: List<Window> }
  where windows.size > 0 and windows[empty_set].longest == 0 and every set in 1..windows.size {
    windows[set].bits & 1 == 1 and leads_to_shorter(windows, set)
  }

fn leads_to_shorter(windows: [Window], set: Size) -> Bool {
  require set < windows.size

  window = windows[set]
  window.rest < set and windows[window.rest].longest + window.bits.bit_width() <= window.longest
}

pub spec fn Sets.has(self, set: Int, length: Int) -> Bool {
  claim if result { 0 < length <= @longest(set) }
  decreases max(set, 0)

  if not (empty_set < set < @windows.size) { return false }
  window = @windows[set]
  has_bit(window.bits, window.longest - length) or @has(window.rest, length)
}

pub spec fn Sets.longest(self, set: Int) -> Int {
  if 0 <= set < @windows.size { @windows[set].longest } else { 1 << 32 }
}

pub fn Sets.size_in_bytes(self) -> Int { 16 * @windows.size }

pub type Builder { windows: List<Window>, known: Map<Window, u32> = Map() }

pub fn Builder.new() -> Builder { Builder { windows: [Window {}] } }

// Returns the set with one more length, which is at least as long as those that it has.
pub inline fn Builder.extend(edit self, set: u32, length: u32) -> u32 {
  edit windows = @windows
  first = windows[set]
  gain = length - first.longest
  window = if gain < 64 and gain <= first.bits.leading_zeros() {
    Window { bits: (first.bits << gain) | 1, longest: length, rest: first.rest }
  } else {
    Window { bits: 1, longest: length, rest: set }
  }

  @known.get_or_insert_by(window, () => {
    windows.push(window)
    u32(windows.size - 1)
  })
}

// allow(slow-guard): the windows are checked once, here, so that no review has to.
pub fn Builder.finish(take self) -> Sets { Sets { windows: take @windows } }
