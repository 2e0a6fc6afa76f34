// An Aho-Corasick automaton that stores no links between its states, after Belazzougui's "Succinct
// dictionary matching with no slowdown" (2010).
//
// Both kinds of link follow from numbering the states by their reversed text (trie.stet):
// - List the edges by the state that they leave, and sort them stably by symbol. The nth edge then
//   leads to state n + 1, so a forward step only has to count the edges that sort before its own.
// - A state's fallback is its longest proper suffix that is a state too. The numbers are a preorder
//   of the tree that those links make, so its shape, as parentheses, is all that has to be kept.

import ../succinct/bits { Selectable }
import ../succinct/parens { Tree }
import ../succinct/wavelet { Wavelet }
import ./alphabet { Alphabet }
import ./code
import ./phrases { Phrases }
import ./reports { Ending, Reports }
import ./span { Span }
import ./trie { Trie }

// The most characters that the phrases can have in all. A position in a row with two bits for each
// state has to fit in 32 bits.
pub const max_chars = (1 << 31) - 2

const start_state = 0

// A phrase's value in `Reports` is its length, above a flag for each list that has it.
const blocked_flag = code.blocked_mark
const permitted_flag = code.permitted_mark
const flag_bits = 2

pub type Automaton {
  pub readonly state_count: Size,
  alphabet: Alphabet,

  // Each state is a one and then a zero for each of its edges, and a last one ends the row.
  degrees: Selectable,
  labels: Wavelet,
  fallbacks: Tree,
  reports: Reports,

  // The start state is by far the busiest, so its step by each symbol is counted in advance.
  from_start: List<u32>,
}

// Every occurrence, in characters. Each list is in the order of their ends, and then their starts.
pub data Matches { blocked: List<Span> = [], permitted: List<Span> = [] }

// The phrases may have `max_chars` characters in all.
pub fn Automaton.new(phrases: Phrases) -> Automaton {
  states = Trie(phrases)
  reports = Reports(endings_of(states), states.suffix_ends)
  fallbacks = Tree(fallback_depths(states.suffix_ends))
  (degrees, labels) = pack_edges(states)

  // A text of one symbol comes before all the others that end in it.
  from_start = states.first_states[code.first_symbol..states.symbol_count()].map(
    first => if states.parents[first] == start_state { first } else { u32(start_state) }
  )

  state_count = states.parents.size
  alphabet = Alphabet(phrases.chars)
  Automaton { state_count, alphabet, degrees, labels, fallbacks, reports, from_start }
}

// It's `simd` so that it gets a version with the processor's own instruction for counting bits.
pub simd fn Automaton.find_all(self, text: [u32]) -> Matches {
  var matches = Matches {}, state: Size = start_state
  for at, c in text {
    state = if @alphabet.symbol_of(c) is some(symbol) {
      @advance(state, symbol - code.first_symbol)
    } else {
      start_state
    }

    @reports.each_at(state, value => {
      found = Span { start: at + 1 - (value >> flag_bits), end: at + 1 }
      if value & blocked_flag != 0 { matches.blocked.push(found) }
      if value & permitted_flag != 0 { matches.permitted.push(found) }
    })
  }

  matches
}

pub fn Automaton.size_in_bytes(self) -> Int {
  symbols = @alphabet.size_in_bytes() + 4 * @from_start.size
  edges = @degrees.size_in_bytes() + @labels.size_in_bytes()
  symbols + edges + @fallbacks.size_in_bytes() + @reports.size_in_bytes()
}

// Follows the symbol's edge from the state, or else from the first of its fallbacks that has one.
inline fn Automaton.advance(self, state: Size, symbol: Size) -> Size {
  if state != start_state {
    @fallbacks.prefetch(state)  // If there turns out to be no edge, this has loaded meanwhile.
    if @child(state, symbol) is some(next) { return next }
    var node = @fallbacks.node(state)
    while node.depth > 1 {
      node = @fallbacks.parent(node)
      if @child(node.index, symbol) is some(next) { return next }
    }
  }

  @from_start[symbol]
}

inline fn Automaton.child(self, state: Size, symbol: Size) -> Size? {
  // A large automaton mostly waits for memory, so the labels are fetched along with the degrees.
  @labels.prefetch(@degrees.estimate(state) - state)
  opening = @degrees.select(state)
  degree = @degrees.next_one(opening + 1) - opening - 1
  first_edge = opening - state
  1 + (try @labels.sorted_position(symbol, first_edge, first_edge + degree))
}

fn pack_edges(states: Trie) -> (Selectable, Wavelet) {
  count = states.parents.size
  var free = List.filled(count + 1, u32(0))  // This becomes each state's next place for an edge.
  for parent in states.parents[1..] { free[parent + 1] += 1 }

  var degrees = bits.zeros(2 * count)
  for state in 0..=count {
    if state > 0 { free[state] += free[state - 1] }
    bits.set(edit degrees, state + free[state])
  }

  var labels = List.filled(count - 1, u32(0))
  for symbol in 0..states.symbol_count() {
    for parent in states.parents[states.first_states[symbol]..states.first_states[symbol + 1]] {
      labels[free[parent]] = u32(symbol - code.first_symbol)
      free[parent] += 1
    }
  }

  (Selectable(degrees), Wavelet(labels, states.symbol_count() - code.first_symbol))
}

// A state's depth among the fallbacks is the number of earlier states that its text ends with.
fn fallback_depths(suffix_ends: [u32]) -> List<u32> {
  var depths = List.filled(suffix_ends.size, u32(0)), open_until = List<u32>()
  for state, suffix_end in suffix_ends {
    while open_until.last() is some(end) and end <= state { _ = open_until.pop() }
    depths[state] = u32(open_until.size)
    open_until.push(suffix_end)
  }

  depths
}

// Returns one ending for each different phrase, in the order of their states.
fn endings_of(states: Trie) -> List<Ending> {
  var all = states.endings.map(ending => {
    Ending { state: ending.state, value: (Int(ending.length) << flag_bits) | ending.mark }
  })

  all.sort_by_int(ending => Int(ending.state))
  var merged = List<Ending>()
  for ending in all {
    if edit merged.last() is some(last) and last.state == ending.state {
      last.value |= ending.value
    } else {
      merged.push(ending)
    }
  }

  merged
}
