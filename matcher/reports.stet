// Says which phrases end at a state: the one that is its whole text, and any that are suffixes.
//
// Most states have none, which one bit tells. The others are the nodes of a tree, where a node's
// parent is the longest phrase that is a proper suffix of it. So listing a state's phrases takes a
// step for each, however many fallbacks lie between them.

import ../succinct/bits { Ranked }
import ../succinct/packed { Packed }
import ../succinct/parens { Tree }

// A phrase's last state, with a number that is handed back whenever the phrase is found.
pub data Ending { state: u32, value: Size }

pub type Reports {
  // A bit for each state at which any phrase ends. Its node is its rank plus 1, for the root.
  reporting: Ranked,
  suffixes: Tree,

  // A bit for each node whose whole text is a phrase. Its rank is its place in `values`.
  whole: Ranked,
  values: Packed,
}

// The endings have to be in the order of their states, with none repeated or at the start state.
pub fn Reports.new(endings: [Ending], suffix_ends: [u32]) -> Reports {
  var reporting = bits.zeros(suffix_ends.size), whole = bits.zeros(suffix_ends.size)
  var depths: List<u32> = [0]
  var open_until = List<u32>(), next = 0
  for state, suffix_end in suffix_ends {
    while open_until.last() is some(end) and end <= state { _ = open_until.pop() }
    is_phrase = next < endings.size and endings[next].state == state
    if open_until.is_empty() and not is_phrase { continue }

    node = depths.size
    bits.set(edit reporting, state)
    depths.push(u32(open_until.size + 1))
    if is_phrase {
      bits.set(edit whole, node)
      open_until.push(suffix_end)
      next += 1
    }
  }

  Reports {
    reporting: Ranked(reporting),
    suffixes: Tree(depths),
    whole: Ranked(copy whole[..depths.size / 64 + 1]),
    values: Packed(List<Size>.filled_by(endings.size, i => endings[i].value)),
  }
}

// Calls `visit` with the value of each phrase that ends at the state, longest first.
pub inline fn Reports.each_at(self, state: Size, visit: fn(Size)) {
  rank = @reporting.index_of(state) else return
  var node = @suffixes.node(rank + 1)
  while node.depth > 0 {
    if @whole.index_of(node.index) is some(place) { visit(@values.get(place)) }
    node = @suffixes.parent(node)
  }
}

pub fn Reports.size_in_bytes(self) -> Int {
  rows = @reporting.size_in_bytes() + @whole.size_in_bytes()
  rows + @suffixes.size_in_bytes() + @values.size_in_bytes()
}
