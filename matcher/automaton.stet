// An Aho-Corasick automaton that stores no links between its states, after Belazzougui's "Succinct
// dictionary matching with no slowdown" (2010).
//
// Both kinds of link follow from numbering the states by their reversed text (trie.stet):
// - The nth edge with a symbol leads to the nth state that ends in it, so a forward step only has
//   to count the edges before its own (edges.stet).
// - A state's fallback is its longest proper suffix that is a state too. The numbers are a preorder
//   of the tree that those links make, so its shape, as parentheses, is all that has to be kept.

import ../succinct/parens { Tree }
import ./alphabet { Alphabet }
import ./code
import ./edges { Edges, Letter }
import ./phrases { Phrases }
import ./reports { Ending, Reports }
import ./span { Span }
import ./trie { Trie }

// The most characters that the phrases can have in all. A position in a row with two bits for each
// state has to fit in 32 bits.
pub const max_chars = (1 << 31) - 2

const start_state = 0

// A phrase's value in `Reports` is its length, above a flag for each list that has it.
const blocked_flag = code.blocked_mark
const permitted_flag = code.permitted_mark
const flag_bits = 2

pub type Automaton {
  pub readonly state_count: Size,
  alphabet: Alphabet,
  edges: Edges,
  fallbacks: Tree,
  reports: Reports,
}

// Every occurrence, in characters. Each list is in the order of their ends, and then their starts.
pub data Matches { blocked: List<Span> = [], permitted: List<Span> = [] }

// The phrases may have `max_chars` characters in all.
pub fn Automaton.new(phrases: Phrases) -> Automaton {
  states = Trie(phrases)
  reports = Reports(endings_of(states), states.suffix_ends)
  fallbacks = Tree(fallback_depths(states.suffix_ends))
  (table, letters) = edges.build(states.outline(), phrases.chars.size)
  alphabet = Alphabet(phrases.chars, letters)
  Automaton { state_count: table.state_count, alphabet, edges: table, fallbacks, reports }
}

// It's `simd` so that it gets a version with the processor's own instruction for counting bits.
pub simd fn Automaton.find_all(self, text: [u32]) -> Matches {
  var matches = Matches {}, state: Size = start_state
  for at, c in text {
    state = if @alphabet.letter_of(c) is some(letter) {
      @advance(state, letter)
    } else {
      start_state
    }

    @reports.each_at(state, value => {
      found = Span { start: at + 1 - (value >> flag_bits), end: at + 1 }
      if value & blocked_flag != 0 { matches.blocked.push(found) }
      if value & permitted_flag != 0 { matches.permitted.push(found) }
    })
  }

  matches
}

pub fn Automaton.size_in_bytes(self) -> Int {
  links = @edges.size_in_bytes() + @fallbacks.size_in_bytes()
  @alphabet.size_in_bytes() + links + @reports.size_in_bytes()
}

// Follows the letter's edge from the state, or else from the first of its fallbacks that has one.
inline fn Automaton.advance(self, state: Size, letter: Letter) -> Size {
  @fallbacks.prefetch(state)  // If there turns out to be no edge, this has loaded meanwhile.
  if @child(u32(state), letter) is some(next) { return next }
  var node = @fallbacks.node(state)
  while node.depth > 0 {
    node = @fallbacks.parent(node)
    if @child(u32(node.index), letter) is some(next) { return next }
  }

  start_state
}

inline fn Automaton.child(self, state: u32, letter: Letter) -> u32? {
  block = @edges.block(@edges.locate(state, letter.symbol), state, letter)
  if (block.bits >> (state % 16)) & 1 == 1 { edges.follow(block, state % 16) } else { none }
}

// A state's depth among the fallbacks is the number of earlier states that its text ends with.
fn fallback_depths(suffix_ends: [u32]) -> List<u32> {
  var depths = List.filled(suffix_ends.size, u32(0)), open_until = List<u32>()
  for state, suffix_end in suffix_ends {
    while open_until.last() is some(end) and end <= state { _ = open_until.pop() }
    depths[state] = u32(open_until.size)
    open_until.push(suffix_end)
  }

  depths
}

// Returns one ending for each different phrase, in the order of their states.
fn endings_of(states: Trie) -> List<Ending> {
  var all = states.endings.map(ending => {
    Ending { state: ending.state, value: (Int(ending.length) << flag_bits) | ending.mark }
  })

  all.sort_by_int(ending => Int(ending.state))
  var merged = List<Ending>()
  for ending in all {
    if edit merged.last() is some(last) and last.state == ending.state {
      last.value |= ending.value
    } else {
      merged.push(ending)
    }
  }

  merged
}
