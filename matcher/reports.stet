// Says which phrases end at a state: the one that is its whole text, and any that are suffixes.
//
// Most states have none, which one bit tells. The others only need the phrases' lengths and lists,
// and even a million phrases make only a few thousand different *chains* of those. States that end
// alike are neighbors, so a chain's number is kept only where it differs from the last state's.

import masks
import ../succinct/packed { Packed }
import ./outline { Outline, Token }

// A phrase of this length is on one list or both, and the shorter ones are in chain `rest`.
pub data Link { length: u32, is_blocked: Bool, is_permitted: Bool, rest: u32 }

const empty_chain = 0

pub type Reports {
  blocks: List<Block>,
  chains: Packed,  // The empty chain, and then the chain at each change.
  links: List<Link>,
}

// For 64 states, a bit for each whose chain is new. In halves, they need no padding.
type Block { changes: [u32; 2], changes_before: u32 }

// Also returns a bit for each state at which any phrase ends.
pub simd fn build(outline: Outline) -> (Reports, List<u64>) {
  var blocks = List<Block>(), chains: List<u32> = [empty_chain]
  var links: List<Link> = [Link { length: 0, is_blocked: false, is_permitted: false, rest: 0 }]
  var reporting = List<u64>(), known = Map<u64, u32>()
  blocks.reserve_exact(outline.state_count.ceil_div(64))

  // These are the chains of the fallbacks that are open, and of the block's states, after the one
  // before them.
  var open = List<u32>(), depth = 0, own = [u32(empty_chain); 65]
  tokens = outline.tokens[..]
  var at: Size = 0
  while at < tokens.size {
    open.grow_to(depth + 65, empty_chain)
    var count = 0, last = u32(empty_chain)
    own[0] = own[64]
    while at < tokens.size and count + Int(Token(tokens[at]).opens()) <= 64 {
      token = Token(tokens[at])
      depth -= token.closes()
      var chain = open[depth]
      if token.is_ending() {
        length = outline.lengths[token.length_place()]
        chain = extended(chain, length, token.is_permitted(), edit links, edit known)
      }

      depth += Int(token.opens())
      count += Int(token.opens())
      open[depth] = chain
      last = if token.opens() | token.is_ending() { chain } else { last }
      own[count] = last
      at += 1
    }

    own[count + 1..].fill(empty_chain)
    reporting.push(masks.bitmask_x64(k => own[k + 1] != empty_chain))
    changes = reporting[blocks.size] & masks.bitmask_x64(k => own[k + 1] != own[k])
    blocks.push(Block {
      changes: [u32.wrap(changes), u32(changes >> 32)],
      changes_before: u32(chains.size - 1),
    })

    var left = changes
    while left != 0 {
      chains.push(own[left.trailing_zeros() + 1])
      left &= left - 1
    }
  }

  (Reports { blocks, chains: Packed(chains), links }, reporting)
}

// For a state that has any phrase, returns what to give `each_at`, and starts to load what it
// needs.
pub inline fn Reports.locate(self, state: u32) -> u32 {
  block = @blocks[state / 64]
  changes = (u64(block.changes[1]) << 32) | block.changes[0]
  place = block.changes_before + u32((changes <<% (63 - state % 64)).count_ones())
  @chains.prefetch(place)
  place
}

// Calls `visit` for each length of phrase that ends there, longest first.
pub inline fn Reports.each_at(self, place: Size, visit: fn(Link)) {
  var chain = @chains.get(place)
  while chain != empty_chain {
    link = @links[chain]
    visit(link)
    chain = link.rest
  }
}

pub inline fn Reports.prefetch(self, state: u32) { @blocks.prefetch(state / 64) }

pub fn Reports.size_in_bytes(self) -> Int {
  12 * @blocks.size + @chains.size_in_bytes() + 12 * @links.size
}

// Returns the chain with one more phrase, which is at least as long as those that it has.
inline fn extended(
  chain: u32,
  length: u32,
  is_permitted: Bool,
  edit links: List<Link>,
  edit known: Map<u64, u32>,
) -> u32 {
  key = (u64(chain) << 32) | (u64(length) << 1) | u64(is_permitted)
  known.get_or_insert_by(key, () => {
    var link = links[chain]
    if link.length != length {
      link = Link { length, is_blocked: false, is_permitted: false, rest: chain }
    }

    if is_permitted { link.is_permitted = true } else { link.is_blocked = true }
    if link == links[chain] { return chain }  // The phrase is a repeat.
    links.push(link)
    u32(links.size - 1)
  })
}
