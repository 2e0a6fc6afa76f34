// A tree that is stored as balanced parentheses, and finds any node's parent, in under four bits
// for each node.
//
// Nodes are numbered in preorder. Each is written as a one, then its children, then a zero. The
// *level* at a position is the number of ones before it less the number of zeros, so a node opens
// at the level of its depth, and at position 2 * index - depth. Its parent opens at the nearest
// earlier position whose level is one less.

import masks
import ./bits { Selectable }

// A node carries its depth, so that climbing several steps needs only one select.
pub data Node { index: Size, depth: Size }

type Row = [u32; 16]

pub type Tree {
  parens: Selectable,

  // The first tier has the lowest level in each word, including the level at its end. Each later
  // tier has the lowest of each row of the tier before, and the last has a single row.
  lowest: List<List<Row>>,

  // How far each word ends above its lowest level.
  rises: List<u8>,
}

// Takes each node's depth, in preorder. Only the root has depth 0.
pub fn Tree.new(depths: [u32]) -> Tree {
  require 0 < depths.size < 1 << 31

  size = 2 * depths.size
  var words = bits.zeros(size)
  for index, depth in depths { bits.set(edit words, 2 * index - depth) }

  var lows = List.filled(words.size, u32(0)), rises = List.filled(words.size, u8(0)), level = 0
  for i, word in words {
    var low = level
    for bit in 0..min(64, size - 64 * i) {
      level += 2 * Int((word >> bit) & 1) - 1
      low = min(low, level)
    }

    lows[i] = u32(low)
    rises[i] = u8(level - low)
  }

  var lowest: List<List<Row>> = [in_rows(lows)]
  while lows.size > 16 {
    lows = lowest[lowest.size - 1].map(row => row.min() else panic("a row has 16 items"))
    lowest.push(in_rows(lows))
  }

  Tree { parens: Selectable(words), lowest, rises }
}

pub inline fn Tree.node(self, index: Size) -> Node {
  Node { index, depth: 2 * index - @parens.select(index) }
}

// Starts to load what finding the node and its parent will read first.
pub inline fn Tree.prefetch(self, index: Size) {
  word = @parens.estimate(index) / 64
  @parens.words.prefetch(word)
  @lowest[0].prefetch(word / 16)
}

pub inline fn Tree.parent(self, node: Node) -> Node {
  require node.depth > 0

  depth = node.depth - 1
  if depth == 0 { return Node { index: 0, depth } }
  open = @last_at_level(depth, 2 * node.index - node.depth)
  Node { index: (open + depth) / 2, depth }
}

pub fn Tree.size_in_bytes(self) -> Int {
  @parens.size_in_bytes() + @lowest.sum(tier => 64 * tier.size) + @rises.size
}

// Returns the last position before `end` that is at `level`. The level at `end` is one more.
inline fn Tree.last_at_level(self, level: Size, end: Size) -> Size {
  near = end / 64
  if @lowest[0][near / 16][near % 16] <= level {
    // The shift brings in zeros, which only lead upward.
    unread = 64 - end % 64
    if steps_back((@parens.words[near] <<% 1) <<% (unread - 1), 1) is some(steps) {
      return end - steps
    }
  }

  far = @last_word_reaching(level, near)
  drop = Int(@lowest[0][far / 16][far % 16]) + @rises[far] - level
  64 * far + 64 - (steps_back(@parens.words[far], drop) else panic("this word reaches the level"))
}

// Returns the last word before `end` that goes as low as `level`. The first word always does.
inline fn Tree.last_word_reaching(self, level: Size, end: Size) -> Size {
  var tier = 0, at = end
  var reaching = bits.below(at_most(@lowest[0][at / 16], u32(level)), at % 16)
  while reaching == 0 {
    tier += 1
    at /= 16
    reaching = bits.below(at_most(@lowest[tier][at / 16], u32(level)), at % 16)
  }

  at = at / 16 * 16 + reaching.bit_width() - 1
  for lower in reverse 0..tier {
    at = 16 * at + at_most(@lowest[lower][at], u32(level)).bit_width() - 1
  }

  at
}

inline fn at_most(row: Row, level: u32) -> u64 { masks.bitmask_x16(k => row[k] <= level) }

// The last row is padded with a level that is too high to be looked for.
fn in_rows(levels: [u32]) -> List<Row> {
  var rows = List.filled(levels.size.ceil_div(16), [u32.max_value(); 16])
  for i, level in levels { rows[i / 16][i % 16] = level }
  rows
}

// Returns how many bits must be read, from the top of the word, for the level to fall by `drop`.
inline fn steps_back(word: u64, drop: Int) -> Size? {
  require drop > 0

  var left = drop
  for i in 0..8 {
    byte = u8.wrap(word >> (56 - 8 * i))
    if left <= byte_drops[byte].deepest { return 8 * i + byte_drops[byte].steps[left - 1] }
    left -= 2 * byte.count_ones() - 8
  }

  none
}

// Read from its top, a byte first falls by n + 1 after steps[n] bits, and never by more than
// `deepest`.
type ByteDrops { deepest: u8, steps: [u8; 8] }

const byte_drops: List<ByteDrops> = List.filled_by(256, byte => drops_of(u8(byte)))

fn drops_of(byte: u8) -> ByteDrops {
  var drops = ByteDrops { deepest: 0, steps: [0; 8] }, drop = 0
  for step in 1..=8 {
    drop += 2 * Int((byte >> (8 - step)) & 1) - 1
    if drop > drops.deepest {
      drops.steps[drops.deepest] = u8(step)
      drops.deepest += 1
    }
  }

  drops
}
