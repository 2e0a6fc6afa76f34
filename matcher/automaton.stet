// An Aho-Corasick automaton that stores no links between its states, after Belazzougui's "Succinct
// dictionary matching with no slowdown" (2010).
//
// Both kinds of link follow from numbering the states by their reversed text (trie.stet):
// - The nth edge with a symbol leads to the nth state that ends in it, so a forward step only has
//   to count the edges before its own (edges.stet).
// - A state's fallback is its longest proper suffix that is a state too. The numbers are a preorder
//   of the tree that those links make, so its shape, as parentheses, is all that has to be kept.

import parallel
import ../succinct/parens { Tree }
import ./alphabet { Alphabet }
import ./edges { Edges, Letter }
import ./outline { Outline, Token }
import ./phrases { Phrases }
import ./prefixes
import ./reports { Reports }
import ./span { Span }
import ./trie { Trie }

// The most characters that the phrases can have in all. A state's number has to fit in 31 bits.
pub const max_chars = (1 << 31) - 2

const start_state = 0

pub type Automaton {
  pub readonly state_count: Size,
  alphabet: Alphabet,
  edges: Edges,
  fallbacks: Tree,
  reports: Reports,
}

// Every occurrence, in characters. Each list is in the order of their ends, and then their starts.
pub data Matches { blocked: List<Span> = [], permitted: List<Span> = [] }

// The phrases may have `max_chars` characters in all.
pub fn Automaton.new(phrases: Phrases) -> Automaton {
  outline = outline_of(phrases)
  ((table, letters), (fallbacks, reports)) = parallel.both_complete(
    () => edges.build(outline, phrases.chars.size),
    () => parallel.both_complete(() => fallbacks_of(outline), () => Reports(outline)),
  )

  alphabet = Alphabet(phrases.chars, letters)
  Automaton { state_count: outline.state_count, alphabet, edges: table, fallbacks, reports }
}

// It's `simd` so that it gets a version with the processor's own instruction for counting bits.
pub simd fn Automaton.find_all(self, text: [u32]) -> Matches {
  var steps = List.filled_by(text.size + 1, at => {
    if at == text.size { return Step { letter: Letter {}, reached: u32.max_value() } }
    Step { letter: @alphabet.letter_of(text[at]), reached: 0 }
  })

  @walk(edit steps)

  var ends = List<(Size, Size)>()
  ends.reserve(text.size)
  for at in 0..text.size {
    if @reports.locate(steps[at].reached - 1) is some(place) { ends.push((at + 1, place)) }
  }

  var matches = Matches {}
  for (end, place) in ends {
    @reports.each_at(place, link => {
      found = Span { start: end - link.length, end }
      if link.is_blocked { matches.blocked.push(found) }
      if link.is_permitted { matches.permitted.push(found) }
    })
  }

  matches
}

pub fn Automaton.size_in_bytes(self) -> Int {
  links = @edges.size_in_bytes() + @fallbacks.size_in_bytes()
  @alphabet.size_in_bytes() + links + @reports.size_in_bytes()
}

// A character of the text, and one more than the highest state that a lane has had after it.
type Step { letter: Letter, reached: u32 }

// A walk through the text, which is about to try the edge at `slot` for the character at `at`.
type Lane { at: Size, state: u32, slot: Size }

const most_lanes = 16
const lane_spacing = 6

// Finds the state after each character. The last step only marks the end, and stops every lane.
//
// Each step of a large automaton waits for memory, so several lanes start at different places in
// the text, and take turns. One that starts late only knows a suffix of the true state's text, and
// a suffix has a lower number. So the highest state at each place is the true one, and a lane can
// stop where another has been with a state as high as its own.
inline fn Automaton.walk(self, edit steps: [Step]) {
  size = steps.size - 1
  lane_count = min(size.ceil_div(lane_spacing), most_lanes)
  var lanes = [Lane { at: 0, state: 0, slot: 0 }; most_lanes], live = 0
  for k in reverse 0..lane_count {
    at = k * size / lane_count
    lanes[live] = @arrive(edit steps, at, steps[at].letter.from_start) else continue
    live += 1
  }

  while live > 0 {
    count = replace(edit live, 0)
    for k in 0..count {
      lanes[live] = @take_turn(edit steps, lanes[k]) else continue
      live += 1
    }
  }
}

// Follows the edge from the lane's state or its nearest fallback in the same block, or else falls
// back to an earlier block. Returns none if the lane stops.
inline fn Automaton.take_turn(self, edit steps: [Step], lane: Lane) -> Lane? {
  letter = steps[lane.at].letter
  block = @edges.block(lane.slot, lane.state, letter)
  var place = Int(lane.state % 16)
  if (block.bits >> place) & 1 == 0 {
    earlier = block.bits & ((1 << place) - 1)
    near = if earlier == 0 { earlier } else { earlier & @fallbacks.near_ancestors(lane.state) }
    if near == 0 {
      far = @fallbacks.far_ancestor(lane.state)
      if far == start_state { return @arrive(edit steps, lane.at, letter.from_start) }
      return @lane_at(lane.at, far, letter)
    }

    place = near.bit_width() - 1
  }

  @arrive(edit steps, lane.at, edges.follow(block, place))
}

// Records the state after the character at `from`, and takes any steps after it that needn't wait.
inline fn Automaton.arrive(self, edit steps: [Step], from: Size, reached: u32) -> Lane? {
  var at = from, state = reached
  while steps[at].reached <= state {
    steps[at].reached = state + 1
    @reports.prefetch(state)
    at += 1
    letter = steps[at].letter
    if (state != start_state) & (letter.symbol != 0) { return @lane_at(at, state, letter) }
    state = letter.from_start
  }

  none
}

inline fn Automaton.lane_at(self, at: Size, state: u32, letter: Letter) -> Lane {
  @fallbacks.prefetch(state)  // If there turns out to be no edge, this has loaded meanwhile.
  Lane { at, state, slot: @edges.locate(state, letter.symbol) }
}

// Sorting has tables to set up, which a few phrases aren't worth.
fn outline_of(phrases: Phrases) -> Outline {
  is_worth_sorting = phrases.text.size > 8192 and prefixes.can_outline(phrases)
  if is_worth_sorting { prefixes.outline_of(phrases) } else { Trie(phrases).outline() }
}

simd fn fallbacks_of(outline: Outline) -> Tree {
  tokens = outline.tokens[..]
  var builder = parens.Builder(outline.state_count), closes = [u32(0); 16], at: Size = 0
  while at < tokens.size {
    var count = 0, pending = u32(0)
    while at < tokens.size and count < 16 {
      token = Token(tokens[at])
      pending += u32(token.closes())
      closes[count] = pending
      count += Int(token.opens())
      pending *= u32(not token.opens())
      at += 1
    }

    if count > 0 { builder.add_block(closes[..count]) }
  }

  builder.finish()
}
