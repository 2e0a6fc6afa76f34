// An Aho-Corasick automaton that works out the links between its states instead of storing them,
// after Belazzougui's "Succinct dictionary matching with no slowdown" (2010).
//
// Both kinds of link follow from numbering the states by their reversed text (prefixes.stet):
// - The nth edge with a symbol leads to the nth state that ends in it, so a forward step only has
//   to count the edges before its own (edges.stet).
// - A state's fallback is its longest proper suffix that is a state too. The numbers are a preorder
//   of the tree that those links make, so its shape, as parentheses, is all that has to be kept,
//   with a sample or two for each block of them (parens.stet).

import parallel
import ../succinct/parens { Tree }
import ./alphabet { Alphabet }
import ./chains { Chains, empty_chain }
import ./edges { Edges }
import ./folding { Folded }
import ./outline { Outline, Token }
import ./phrases { Phrases }
import ./prefixes
import ./reports { Reports }
import ./span { Span }
import ./trie { Trie }

// The most characters that the phrases can have in all. A state's number has to fit in 31 bits.
pub const max_chars = (1 << 31) - 2

const start_state = 0

pub type Automaton {
  pub readonly state_count: Size,
  alphabet: Alphabet,
  edges: Edges,
  fallbacks: Tree,
  reports: Reports,
}

// The phrases may have `max_chars` characters in all.
pub fn Automaton.new(take phrases: Phrases) -> Automaton {
  alphabet = Alphabet(phrases.chars)
  symbol_end = phrases.chars.size

  // The text and then the outline are large, so each is handed on to be dropped once it's been
  // used.
  outline = outline_of(take phrases)
  state_count = outline.state_count
  (unjoined, fallbacks, reports) = tables_of(take outline, symbol_end)
  Automaton { state_count, alphabet, edges: unjoined.join(), fallbacks, reports }
}

fn tables_of(take outline: Outline, symbol_end: Size) -> (edges.Unjoined, Tree, Reports) {
  (unjoined, (fallbacks, endings)) = parallel.both_complete(
    () => edges.build(outline, symbol_end),
    () => parallel.both_complete(() => fallbacks_of(outline), () => reports.build(outline)),
  )

  var marked = take fallbacks
  marked.mark(endings.1)
  (unjoined, marked, take endings.0)
}

// Returns the chain of the phrases that end with each of the text's characters.
pub fn Automaton.endings(self, text: Folded) -> List<u32> {
  claim result.size == text.chars.size

  size = text.chars.size
  var symbols = List.filled(size + 1, u32(0)), reached = List.filled(size + 1, u32(0))
  for at, char in text.chars { symbols[at] = @alphabet.symbol_of(char) }
  reached[size] = u32.max_value()
  @walk(symbols, edit reached, text.origins)
  reached.truncate(size)
  @find_chains(edit reached)
  reached
}

pub fn Automaton.chains(self) -> read Chains { @reports.chains }

pub fn Automaton.size_in_bytes(self) -> Int {
  links = @edges.size_in_bytes() + @fallbacks.size_in_bytes()
  @alphabet.size_in_bytes() + links + @reports.size_in_bytes()
}

// A walk through the text, which is about to try the edge at `slot` for the character at `at`.
type Lane { at: Size, slot: Size, state: u32, symbol: u32 }

const most_lanes = 16

// A lane starts at least this many characters after the last, and looks this far on for a word.
const least_lane_gap = 3
const word_search = 6

// Finds the state after each character, and leaves one more than that in `reached`. Both lists have
// an extra place at the end, which stops every lane.
//
// Each step of a large automaton waits for memory, so several lanes start at different places in
// the text, and take turns. One that starts late only knows a suffix of the true state's text, and
// a suffix has a lower number. So the highest state at each place is the true one, and a lane can
// stop where another has been with a state as high as its own.
//
// It's `simd` so that it gets a version with the processor's own instruction for counting bits.
simd fn Automaton.walk(self, symbols: [u32], edit reached: [u32], origins: [Span]) {
  var lanes = [Lane { at: 0, slot: 0, state: 0, symbol: 0 }; most_lanes], live: Size = 0
  least_gap = max(least_lane_gap, origins.size.ceil_div(most_lanes))
  var start: Size = 0
  while start < origins.size {
    if @restart(symbols, edit reached, start) is some(lane) {
      lanes[live] = lane
      live += 1
    }

    // A phrase most often starts with a word, and so a lane that does wastes the fewest steps.
    latest = min(start + least_gap + word_search, origins.size)
    start += least_gap
    while start < latest and origins[start].start <= origins[start - 1].end { start += 1 }
  }

  while live > 0 {
    var k = live
    while k > 0 {
      k -= 1
      if @take_turn(symbols, edit reached, lanes[k]) is some(lane) {
        lanes[k] = lane
      } else {
        live -= 1
        lanes[k] = lanes[live]
      }
    }
  }
}

// Follows the edge from the lane's state or its nearest fallback in the same block, or else falls
// back to an earlier block. Returns none if the lane stops.
inline fn Automaton.take_turn(self, symbols: [u32], edit reached: [u32], lane: Lane) -> Lane? {
  block = @edges.block(lane.slot, lane.state, lane.symbol)
  var place = Int(lane.state % 16)
  if (u32(block.bits) >> place) & 1 == 0 {
    earlier = block.bits & ((1 << place) - 1)
    near = if earlier == 0 { earlier } else { earlier & @fallbacks.near_ancestors(lane.state) }
    if near == 0 {
      far = @fallbacks.far_ancestor(lane.state)
      if far == start_state { return @restart(symbols, edit reached, lane.at) }
      @fallbacks.prefetch(far)
      return @lane_at(lane.at, far, lane.symbol)
    }

    place = near.bit_width() - 1
  }

  state = edges.follow(block, place)
  if not @record(edit reached[lane.at], state) { return none }
  symbol = symbols[lane.at + 1]
  if symbol == 0 {
    @restart(symbols, edit reached, lane.at + 1)
  } else {
    @lane_at(lane.at + 1, state, symbol)
  }
}

// Goes on from the start state, whose steps needn't wait.
inline fn Automaton.restart(self, symbols: [u32], edit reached: [u32], from: Size) -> Lane? {
  var at = from
  loop {
    state = @edges.step_from_start(symbols[at])
    if not @record(edit reached[at], state) { return none }
    at += 1
    symbol = symbols[at]
    if state != start_state and symbol != 0 { return @lane_at(at, state, symbol) }
  }
}

// Returns false if another lane has been here with a state as high.
inline fn Automaton.record(self, edit reached: u32, state: u32) -> Bool {
  if reached > state { return false }
  reached = state + 1
  @fallbacks.prefetch(state)  // If there turns out to be no edge, this has loaded meanwhile.
  @reports.prefetch(state)
  true
}

inline fn Automaton.lane_at(self, at: Size, state: u32, symbol: u32) -> Lane {
  Lane { at, slot: @edges.locate(state, symbol), state, symbol }
}

// Replaces what the walk left at each place with that state's chain.
//
// It takes 64 places at a time, and starts to load all their chains before it reads any. In
// between, a place holds where its chain is.
simd fn Automaton.find_chains(self, edit places: [u32]) {
  for first in 0..places.size by 64 {
    edit near = places[first..].first_items(64)
    var ending = u64(0)
    for i, edit place in near {
      is_marked = @fallbacks.is_marked(place - 1)
      ending |= u64(is_marked) << i
      place = if is_marked { place } else { empty_chain }
    }

    var left = ending
    while left != 0 {
      edit place = near[left.trailing_zeros()]
      place = @reports.locate(place - 1)
      left &= left - 1
    }

    while ending != 0 {
      edit place = near[ending.trailing_zeros()]
      place = @reports.chain_at(place)
      ending &= ending - 1
    }
  }
}

// Sorting has tables to set up, which a few phrases aren't worth. Its time also grows with the
// square of a repetitive phrase's length, and the trie's doesn't.
fn outline_of(take phrases: Phrases) -> Outline {
  lengths = phrases.lengths
  is_worth_sorting = lengths.total > 8000 and lengths.total_of_squares <= 200 * lengths.total
  if is_worth_sorting and prefixes.can_outline(phrases) { return prefixes.outline_of(phrases) }
  Trie(phrases).outline()
}

// Hands the tree 16 states at a time, as the parentheses that close before each.
simd fn fallbacks_of(outline: Outline) -> Tree {
  tokens = outline.tokens[..]
  var builder = parens.Builder(outline.state_count), closes = [u32(0); 16], at: Size = 0
  while at < tokens.size {
    var count = 0, pending = u32(0)
    while at < tokens.size and count < 16 {
      token = Token(tokens[at])
      pending += u32(token.closes())
      closes[count] = pending
      count += Int(token.opens())
      pending *= u32(not token.opens())
      at += 1
    }

    if count > 0 { builder.add_block(closes[..count]) }
  }

  builder.finish()
}
