// An Aho-Corasick automaton that works out the links between its states instead of storing them,
// after Belazzougui's "Succinct dictionary matching with no slowdown" (2010).
//
// Both kinds of link follow from numbering the states by their reversed text (prefixes.stet):
// - The nth transition with a symbol leads to the nth state that ends in it, so a forward step only
//   has to count the transitions before its own (transitions.stet).
// - A state's fallback is its longest proper suffix that is a state too. The numbers are a preorder
//   of the tree that those links make, so its shape, as parentheses, is all that has to be kept,
//   with a sample or two for each block of them (parens.stet).

part lanes, meaning

import parallel
import ../succinct/bits { clears_lowest_bit, has_bit }
import ../succinct/parens { Tree }
import ./alphabet { Alphabet }
import ./chains { Chains, empty_chain }
import ./transitions { Transitions }
import ./lengths { Sets }
import ./letters { Spacing, bare, bare_of, bared, exact_of, is_spaced }
import ./outline { Outline, Token }
import ./phrases { Phrases }
import ./prefixes
import ./reports { Reports }
import ./span { Span }
import ./trie { Trie }
import ./words { Placement, fits }

// The most characters that the phrases can have in all. A state's number has to fit in 31 bits.
pub const max_chars = (1 << 31) - 2

const start_state = 0

pub type Automaton {
  pub readonly state_count: Size,
  alphabet: Alphabet,
  transitions: Transitions,
  fallbacks: Tree,
  reports: Reports,
}
  where 0 < state_count <= max_chars + 1
    and transitions.state_count == state_count
    and fallbacks.node_count == state_count
    and reports.state_count == state_count
    and transitions.symbol_end == alphabet.symbol_end

// The phrases may have `max_chars` characters in all.
pub fn Automaton.new(take phrases: Phrases) -> Automaton {
  alphabet = Alphabet(phrases.chars)
  symbol_end = phrases.chars.size

  // The text and then the outline are large, so each is handed on to be dropped once it's been
  // used.
  outline = outline_of(take phrases)
  state_count = outline.state_count
  (unjoined, fallbacks, reports) = tables_of(take outline, symbol_end)
  Automaton { state_count, alphabet, transitions: unjoined.join(), fallbacks, reports }
}

fn tables_of(take outline: Outline, symbol_end: Size) -> (transitions.Unjoined, Tree, Reports) {
  (unjoined, (fallbacks, endings)) = parallel.both_complete(
    () => transitions.build(outline, symbol_end),
    () => parallel.both_complete(() => fallbacks_of(outline), () => reports.build(outline)),
  )

  // A state's bit in the tree says whether any phrase ends there.
  var tree = take fallbacks
  tree.set_node_bits(endings.1)
  (unjoined, tree, take endings.0)
}

// Whether a text is letters that are to be read bare, or is an exact text already.
pub type Reading = bare | exact

// Returns the chain of the phrases that end with each of the text's characters.
pub fn Automaton.endings(self, text: [u32], reading: Reading) -> List<u32> {
  spec chars = if reading is :bare { bare_of(text) } else { text }

  claim never panics
  claim terminates
  claim result.size == text.size
  claim every chain in result { chain < @chains().count }
  claim every meaning: Meaning {
    if @is_right_for(meaning) { meaning.are_endings(@chains(), chars, result) }
  }

  size = text.size
  var symbols = List.filled(size + 1, u32(0)), reached = List.filled(size + 1, u32(0))
  for at, char in text {
    symbols[at] = @alphabet.symbol_of(if reading is :bare { bare(char) } else { char })
  }

  reached[size] = u32.max_value()
  @walk(symbols, edit reached, text)
  spec walked = reached
  reached.truncate(size)
  @find_chains(edit reached)
  prove every meaning: Meaning {
    if @is_right_for(meaning) { meaning.are_endings(@chains(), chars, reached) }
  } by {
    finds_phrases(self, meaning, chars, symbols, walked, reached)
  }

  reached
}

pub fn Automaton.chains(self) -> read Chains { @reports.chains }

pub fn Automaton.size_in_bytes(self) -> Int {
  links = @transitions.size_in_bytes() + @fallbacks.size_in_bytes()
  @alphabet.size_in_bytes() + links + @reports.size_in_bytes()
}

// Replaces what the walk left at each place with that state's chain.
//
// It takes 64 places at a time, and starts to load all their chains before it reads any. In
// between, a place holds where its chain is.
simd fn Automaton.find_chains(self, edit places: [u32]) {
  proved require every place in places { 0 < place <= @state_count }
  claim never panics
  claim terminates
  claim every i, place in old places { places[i] == @chain_of(place - 1) }

  var first: Size = 0
  while first < places.size {
    end = min(first + 64, places.size)
    @find_near_chains(edit places[first..end])
    first = end
  }
}

inline fn Automaton.find_near_chains(self, edit near: [u32]) {
  proved require near.size <= 64 and every place in near { 0 < place <= @state_count }
  claim never panics
  claim terminates
  claim every i, place in old near { near[i] == @chain_of(place - 1) }

  var ending = u64(0)
  for i, edit place in near {
    invariant every k in 0..64 {
      has_bit(ending, k) == (k < i and @fallbacks.node_bit((old near)[k] - 1))
    }

    has_phrases = @fallbacks.node_bit(place - 1)
    ending |= u64(has_phrases) << i
    place = if has_phrases { place } else { empty_chain }
  }

  var left = ending
  while left != 0 {
    invariant every k in 0..64 { has_bit(ending, k) or not has_bit(left, k) }
    invariant every k, was in old near {
      near[k]
        == if has_bit(left, k) {
          was
        } else if has_bit(ending, k) {
          @reports.locate(was - 1)
        } else {
          empty_chain
        }
    }

    decreases left

    // Each pass takes one place out of `left`, and leaves the others in.
    proof clears_lowest_bit(left)
    edit place = near[left.trailing_zeros()]
    place = @reports.locate(place - 1)
    left &= left - 1
  }

  left = ending
  while left != 0 {
    invariant every k, was in old near {
      near[k] == if has_bit(left, k) { @reports.locate(was - 1) } else { @chain_of(was - 1) }
    }

    decreases left

    proof clears_lowest_bit(left)
    edit place = near[left.trailing_zeros()]
    place = @reports.chain_at(place)
    left &= left - 1
  }
}

// The chain of the phrases that end at a state.
spec fn Automaton.chain_of(self, state: u32) -> u32 {
  claim result < @chains().count

  has_phrases = state < @state_count and @fallbacks.node_bit(state)
  if has_phrases { @reports.chain_at(@reports.locate(state)) } else { empty_chain }
}

// Sorting has tables to set up, which a few phrases aren't worth. Its time also grows with the
// square of a repetitive phrase's length, and the trie's doesn't.
fn outline_of(take phrases: Phrases) -> Outline {
  totals = phrases.totals
  is_worth_sorting = totals.total > 8000 and totals.total_of_squares <= 200 * totals.total
  if is_worth_sorting and prefixes.can_outline(phrases) { return prefixes.outline_of(phrases) }
  Trie(phrases).outline()
}

// Hands the tree 16 states at a time, as the parentheses that close before each.
simd fn fallbacks_of(outline: Outline) -> Tree {
  tokens = outline.tokens[..]
  var builder = parens.Builder(outline.state_count), closes = [u32(0); 16], at: Size = 0
  while at < tokens.size {
    var count = 0, pending = u32(0)
    while at < tokens.size and count < 16 {
      token = Token(tokens[at])
      pending += u32(token.closes())
      closes[count] = pending
      count += Int(token.opens())
      pending *= u32(not token.opens())
      at += 1
    }

    if count > 0 { builder.add_block(closes[..count]) }
  }

  builder.finish()
}
