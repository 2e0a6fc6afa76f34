// Writes the automaton's outline by sorting the phrases' prefixes, on every core and with no trie.
//
// A symbol or a tag in the text is *new* if no phrase that sorts earlier is the same up to and
// including it. Each new one becomes a token of the state whose text comes just before it, so
// sorting their places by that text, read backward, puts the tokens in order.

import masks
import parallel
import ./code { Code, first_symbol, is_trail }
import ./outline { Outline, Token }
import ./phrases { Phrases }
import ./sorting { Buckets, Gap, Sorter, no_gap }

// A token has to be able to count the parentheses that close at once, which is at most one more.
const longest_phrase = 1000

pub fn can_outline(phrases: Phrases) -> Bool {
  0 < phrases.totals.longest <= longest_phrase and phrases.text.size < 1 << 32
}

pub fn outline_of(phrases: Phrases) -> Outline {
  require can_outline(phrases)

  buckets = Buckets(phrases.text, new_places(phrases.text), :backward)
  bounds = buckets.by_first_byte()
  var tokens = take buckets.places
  parts = parallel.map_parts(edit tokens, bounds, (byte, edit own) => {
    write_tokens(phrases, byte, buckets.starts, edit own)
  })

  // Whatever is open at the end of one part closes at the start of the next.
  var still_open: Size = 0
  for byte, part in parts {
    if part.state_count == 0 { continue }
    tokens[bounds[byte]] = Token(tokens[bounds[byte]]).placed(still_open, true).bits
    still_open = part.still_open
  }

  lengths = List.filled_by(phrases.totals.longest + 1, length => u32(length))
  Outline { tokens, lengths, state_count: parts.sum(part => part.state_count) }
}

// Returns a bit for each place where a new symbol or tag begins.
fn new_places(text: [u8]) -> List<u64> {
  var chosen = List.filled(text.size / 64, u64(0))
  chosen.parallel_chunks(4096, (first, edit words) => find_starts(text, first, edit words))
  var buckets = Buckets(text, chosen, :forward)
  bounds = buckets.by_first_byte()
  repeats = parallel.map_parts(edit buckets.places, bounds, (byte, edit own) => {
    count_repeats(text, byte, buckets.starts, edit own)
  })

  chosen.parallel_chunks(4096, (first, edit words) => find_symbols(text, first, edit words))
  for byte, sizes in repeats {
    for i, size in sizes { clear(edit chosen, buckets.places[bounds[byte] + i], size) }
  }

  chosen
}

simd fn find_starts(text: [u8], first: Size, edit words: [u64]) {
  for i in Int(first == 0)..words.size {
    bytes = text[64 * (first + i) - 1..][..65]
    words[i] = masks.bitmask_x64(k => bytes[k] == 0) & masks.bitmask_x64(k => bytes[k + 1] != 0)
  }
}

simd fn find_symbols(text: [u8], first: Size, edit words: [u64]) {
  for i, edit word in words {
    bytes = text[64 * (first + i)..][..64]
    word = masks.bitmask_x64(k => (bytes[k] != 0) & (not is_trail(bytes[k])))
  }
}

inline fn clear(edit words: [u64], start: Size, size: Size) {
  var at = start, left = size
  while at % 64 + left >= 64 {
    words[at / 64] &= ~(u64.max_value() <<% (at % 64))
    left -= 64 - at % 64
    at += 64 - at % 64
  }

  words[at / 64] &= ~(((u64(1) << left) - 1) << (at % 64))
}

// Calls `visit` with each bucket's places in order, and the gaps before them. The strings all begin
// with one byte, and the first is taken to extend the empty one.
inline fn each_bucket(
  text: [u8],
  direction: sorting.Direction,
  byte: Size,
  starts: [u32],
  edit places: [u32],
  visit: fn(edit [u32], [Gap]),
) {
  var sorter = Sorter.new(), gap = Gap.of(0, true)
  own = starts[256 * byte..][..257]
  for second in 0..256 {
    edit bucket = places[own[second] - own[0]..own[second + 1] - own[0]]
    if bucket.is_empty() { continue }
    sorter.sort(text, direction, u16(256 * byte + second), gap, edit bucket)
    visit(edit bucket, sorter.gaps[..bucket.size])
    gap = Gap.of(1, second == 0)
  }
}

// Sorts the phrases that begin with one byte, and returns how many bytes of each aren't new.
fn count_repeats(text: [u8], byte: Size, starts: [u32], edit places: [u32]) -> List<u16> {
  var repeats = List<u16>()
  repeats.reserve_exact(places.size)
  each_bucket(text, :forward, byte, starts, edit places, (edit bucket, gaps) => {
    for i, place in bucket {
      var size = if gaps[i] == no_gap { text[place..].find_or_end(0) } else { gaps[i].shared() }
      while is_trail(text[place + size]) { size -= 1 }
      repeats.push(u16(size))
    }
  })

  repeats
}

// `still_open` counts the parentheses that have to close after the part, which isn't the root's.
type Part { state_count: Size, still_open: Size }

// Sorts the places that come after one byte, and puts each one's token where it was.
fn write_tokens(phrases: Phrases, byte: Size, starts: [u32], edit places: [u32]) -> Part {
  if places.is_empty() { return Part { state_count: 0, still_open: 0 } }
  text = phrases.text[..]

  // These are the sizes of the open states that others end with, from the start state on.
  var sizes = [u16(0); longest_phrase + 3], depth: Size = 0, state_count: Size = 0
  var labels = List<u32>()
  each_bucket(text, :backward, byte, starts, edit places, (edit bucket, gaps) => {
    labels.grow_to(bucket.size, 0)
    label_tokens(text, phrases.code, edit bucket, edit labels[..bucket.size])
    state_count += place_tokens(gaps, edit sizes, edit depth, edit bucket)
  })

  Part { state_count, still_open: if byte == 0 { 0 } else { depth } }
}

// Turns each place into the token for the symbol or tag that's there.
simd fn label_tokens(text: [u8], code: Code, edit places: [u32], edit labels: [u32]) {
  require labels.size == places.size

  for i, place in places { labels[i] = text.load_le32(place) }
  for edit label in labels { label = code.symbol_in(label) }
  for first in 0..labels.size by 32 {
    own = labels[first..].first_items(32)
    var tags = u32(0)
    if own.size == 32 {
      tags = masks.bitmask_x32(k => own[k] < first_symbol)
    } else {
      for k, label in own { tags |= u32(label < first_symbol) << k }
    }

    while tags != 0 {
      i = first + tags.trailing_zeros()
      labels[i] = Token.ending(symbols_before(text, places[i]), labels[i]).bits
      tags &= tags - 1
    }
  }

  places.copy_from(labels)
}

// Adds the parentheses to the tokens, and returns how many states they open.
simd fn place_tokens(
  gaps: [Gap],
  edit sizes: [u16],
  edit open_count: Size,
  edit tokens: [u32],
) -> Size {
  require gaps.size == tokens.size

  var depth = open_count, state_count: Size = 0
  for i, gap in gaps {
    opens = gap != no_gap
    var closes = Int(opens & (not gap.extends()))
    while sizes[depth] > gap.shared() {
      depth -= 1
      closes += 1
    }

    sizes[depth + 1] = u16(gap.shared())
    depth += Int(gap.extends())
    state_count += Int(opens)
    tokens[i] = Token(tokens[i]).placed(closes, opens).bits
  }

  open_count = depth
  state_count
}

inline fn symbols_before(text: [u8], place: Size) -> Size {
  var end = place, count = 0
  loop {
    bytes = text[end - 32..][..32]
    own = masks.bitmask_x32(k => bytes[k] == 0).leading_zeros()
    leads = masks.bitmask_x32(k => not is_trail(bytes[k]))
    count += (u64(leads) >> (32 - own)).count_ones()
    if own < 32 { return count }
    end -= 32
  }
}
