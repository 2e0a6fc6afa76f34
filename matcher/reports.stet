// Says which phrases end at a state: the one that is its whole text, and any that are suffixes.
//
// Most states have none, which one bit tells. The others each have a chain (chains.stet). States
// that end alike are neighbors, so a chain's number is kept only where it differs from the last
// state's.

import masks
import ../succinct/bits { Bit }
import ../succinct/packed { Packed }
import ./chains { Chains, empty_chain }
import ./outline { Outline, Token }

pub type Reports {
  blocks: List<Block>,
  numbers: Packed,  // The empty chain, and then the chain at each change.
  pub readonly chains: Chains,
  pub readonly state_count: Size,
}
  where state_count <= 64 * blocks.size
    and numbers.size <= 1 << 32
    and (every block in blocks {
      block.changes_before + block.all_changes().count_ones() < numbers.size
    })
    and (every place in 0..numbers.size { numbers.get(place) < chains.count })

// For 64 states, a bit for each whose chain is new. In halves, they need no padding.
type Block { changes: [u32; 2], changes_before: u32 }

inline fn Block.all_changes(self) -> u64 { (u64(@changes[1]) << 32) | @changes[0] }

// Also returns a bit for each state at which any phrase ends.
pub simd fn build(outline: Outline) -> (Reports, List<u64>) {
  var blocks = List<Block>(), numbers: List<u32> = [empty_chain]
  var reporting = List<u64>(), builder = chains.Builder.new()
  blocks.reserve_exact(outline.state_count.ceil_div(64))

  // These are the chains of the fallbacks that are open, and of the block's states, after the one
  // before them.
  var open = List<u32>(), depth = 0, own = [u32(empty_chain); 65]
  tokens = outline.tokens[..]
  var at: Size = 0
  while at < tokens.size {
    open.grow_to(depth + 65, empty_chain)
    var count = 0, last = u32(empty_chain)
    own[0] = own[64]
    while at < tokens.size and count + Int(Token(tokens[at]).opens()) <= 64 {
      token = Token(tokens[at])
      depth -= token.closes()
      var chain = open[depth]
      if token.is_ending() {
        length = outline.lengths[token.length_place()]
        chain = builder.extend(chain, length, token.tag())
      }

      depth += Int(token.opens())
      count += Int(token.opens())
      open[depth] = chain
      last = if token.opens() | token.is_ending() { chain } else { last }
      own[count] = last
      at += 1
    }

    own[count + 1..].fill(empty_chain)
    reporting.push(masks.bitmask_x64(k => own[k + 1] != empty_chain))
    changes = reporting[blocks.size] & masks.bitmask_x64(k => own[k + 1] != own[k])
    blocks.push(Block {
      changes: [u32.wrap(changes), u32(changes >> 32)],
      changes_before: u32(numbers.size - 1),
    })

    var left = changes
    while left != 0 {
      numbers.push(own[left.trailing_zeros() + 1])
      left &= left - 1
    }
  }

  finished = builder.finish(edit numbers)

  // allow(slow-guard): the places are checked once, here, so that no review has to.
  built = Reports {
    blocks,
    numbers: Packed(numbers),
    chains: finished,
    state_count: outline.state_count,
  }

  (built, reporting)
}

// For a state that has any phrase, returns what to give `chain_at`, and starts to load what it
// needs.
pub inline fn Reports.locate(self, state: u32) -> u32 {
  require state < @state_count

  claim never panics
  claim @is_place(result)

  block = @blocks[state / 64]
  proof shifting_adds_no_ones(block.all_changes(), 63 - state % 64)
  place = block.changes_before + u32((block.all_changes() <<% (63 - state % 64)).count_ones())
  @numbers.prefetch(place)
  place
}

proof fn shifting_adds_no_ones(word: u64, shift: Bit) {
  claim (word <<% shift).count_ones() <= word.count_ones() by bits
}

pub inline fn Reports.is_place(self, place: Size) -> Bool { place < @numbers.size }

pub inline fn Reports.chain_at(self, place: Size) -> u32 {
  require @is_place(place)

  claim never panics
  claim result < @chains.count

  @numbers.get(place)
}

pub inline fn Reports.prefetch(self, state: u32) { @blocks.prefetch(state / 64) }

pub fn Reports.size_in_bytes(self) -> Int {
  12 * @blocks.size + @numbers.size_in_bytes() + @chains.size_in_bytes()
}
