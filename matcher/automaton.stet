// An Aho-Corasick automaton that stores no links between its states, after Belazzougui's "Succinct
// dictionary matching with no slowdown" (2010).
//
// Both kinds of link follow from numbering the states by their reversed text (trie.stet):
// - The nth edge with a symbol leads to the nth state that ends in it, so a forward step only has
//   to count the edges before its own (edges.stet).
// - A state's fallback is its longest proper suffix that is a state too. The numbers are a preorder
//   of the tree that those links make, so its shape, as parentheses, is all that has to be kept.

import parallel
import ../succinct/parens { Tree }
import ./alphabet { Alphabet }
import ./edges { Edges, Letter }
import ./outline { Outline }
import ./phrases { Phrases }
import ./reports { Reports }
import ./span { Span }
import ./trie { Trie }

// The most characters that the phrases can have in all. A state's number has to fit in 31 bits.
pub const max_chars = (1 << 31) - 2

const start_state = 0

pub type Automaton {
  pub readonly state_count: Size,
  alphabet: Alphabet,
  edges: Edges,
  fallbacks: Tree,
  reports: Reports,
}

// Every occurrence, in characters. Each list is in the order of their ends, and then their starts.
pub data Matches { blocked: List<Span> = [], permitted: List<Span> = [] }

// The phrases may have `max_chars` characters in all.
pub fn Automaton.new(phrases: Phrases) -> Automaton {
  outline = Trie(phrases).outline()
  ((table, letters), (fallbacks, reports)) = parallel.both_complete(
    () => edges.build(outline, phrases.chars.size),
    () => parallel.both_complete(() => fallbacks_of(outline), () => Reports(outline)),
  )

  alphabet = Alphabet(phrases.chars, letters)
  Automaton { state_count: outline.state_count, alphabet, edges: table, fallbacks, reports }
}

// It's `simd` so that it gets a version with the processor's own instruction for counting bits.
pub simd fn Automaton.find_all(self, text: [u32]) -> Matches {
  var matches = Matches {}, state = u32(start_state)
  for at, c in text {
    state = if @alphabet.letter_of(c) is some(letter) {
      @advance(state, letter)
    } else {
      start_state
    }

    place = @reports.locate(state) else continue
    @reports.each_at(place, link => {
      found = Span { start: at + 1 - link.length, end: at + 1 }
      if link.is_blocked { matches.blocked.push(found) }
      if link.is_permitted { matches.permitted.push(found) }
    })
  }

  matches
}

pub fn Automaton.size_in_bytes(self) -> Int {
  links = @edges.size_in_bytes() + @fallbacks.size_in_bytes()
  @alphabet.size_in_bytes() + links + @reports.size_in_bytes()
}

// Follows the letter's edge from the state, or else from the first of its fallbacks that has one.
inline fn Automaton.advance(self, from: u32, letter: Letter) -> u32 {
  var state = from
  loop {
    @fallbacks.prefetch(state)  // If there turns out to be no edge, this has loaded meanwhile.
    block = @edges.block(@edges.locate(state, letter.symbol), state, letter)
    if (block.bits >> (state % 16)) & 1 == 1 { return edges.follow(block, state % 16) }
    near = block.bits & @fallbacks.near_ancestors(state)
    if near != 0 { return edges.follow(block, near.bit_width() - 1) }
    if state < 16 { return start_state }
    state = @fallbacks.far_ancestor(state)
  }
}

simd fn fallbacks_of(outline: Outline) -> Tree {
  tokens = outline.tokens[..]
  var builder = parens.Builder(outline.state_count), closes = [u32(0); 16], at: Size = 0
  while at < tokens.size {
    var count = 0, pending = u32(0)
    while at < tokens.size and count < 16 {
      token = tokens[at]
      pending += u32(token.closes())
      closes[count] = pending
      count += Int(token.opens())
      pending *= u32(not token.opens())
      at += 1
    }

    if count > 0 { builder.add_block(closes[..count]) }
  }

  builder.finish()
}
