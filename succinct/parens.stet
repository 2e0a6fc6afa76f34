// A tree that is stored as balanced parentheses, and finds a node's ancestors with one read.
//
// Nodes are numbered in preorder. Each is written as a one, then its children, then a zero. The row
// is cut into blocks of 16 nodes, and a block keeps only the parentheses of its own nodes, so it's
// a small forest. Its roots have their parents in earlier blocks, and nearly all share one or two.
// As in Jacobson's "Space-efficient static trees and graphs" (1989), a root whose parent differs
// from the last root's is a *pioneer*, and only the pioneers' parents are sampled.

import masks { Lane16, Lane32 }
import ./bits

pub type Tree { blocks: List<Block>, more_parents: List<u32>, pub readonly node_count: Size }
  where node_count <= 16 * blocks.size
    and every i, block in blocks { block.is_sound(16 * i, node_count, more_parents) }

// If there are over two pioneers, `parents[1]` is where the later ones' are in `more_parents`.
// `node_bits` has a bit for each node, for the caller to use, in what would be padding.
type Block { parens: u32, pioneers: u16, node_bits: u16 = 0, parents: [u32; 2] }

// The block has a one for each of its nodes, and its roots' parents come before them.
inline fn Block.is_sound(self, first_node: Int, node_count: Size, more_parents: [u32]) -> Bool {
  pioneer_count = @pioneers.count_ones()
  end = max(first_node, 1)
  @parens.count_ones() == min(node_count - first_node, 16)
    and @pioneers & 1 == 1
    and @parents[0] < end
    and if pioneer_count <= 2 {
      pioneer_count == 1 or @parents[1] < end
    } else {
      Int(@parents[1]) + pioneer_count - 1 <= more_parents.size
        and more_parents[@parents[1]..][..pioneer_count - 1].all(parent => parent < end)
    }
}

// Returns a bit for each of the node's ancestors that is in its own block.
pub inline fn Tree.near_ancestors(self, node: u32) -> u16 {
  require node < @node_count

  claim never panics
  claim result < 1 << (node % 16)

  open_nodes(parens_before(@blocks[node / 16].parens, node % 16), node % 16)
}

// Returns the parentheses before the nth node's, as the highest bits. The rest are zeros.
inline fn parens_before(parens: u32, index: Lane16) -> u32 {
  require index < parens.count_ones()

  claim never panics
  claim result.count_ones() == index

  opening = bits.select(parens, index)
  proof shifting_keeps_low_ones(parens, opening)
  u32.wrap(u64(parens) <<% (32 - opening))
}

proof fn shifting_keeps_low_ones(word: u32, low: Lane32) {
  claim u32.wrap(u64(word) <<% (32 - low)).count_ones() == (word & ((1 << low) - 1)).count_ones()
}

// Reads the parentheses backward, a byte at a time, and returns a bit for each node that is open.
inline fn open_nodes(parens: u32, node_count: Lane16) -> u16 {
  proved require parens.count_ones() == node_count
  claim never panics
  claim result < 1 << node_count

  var open = u32(0), index = Int(node_count), unmatched = 0
  for i in 0..4 {
    invariant index == (u64(parens) & (0xffff_ffff >> (8 * i))).count_ones()

    byte = u8.wrap(parens >> (24 - 8 * i))
    shape = byte_shapes.of_byte[byte]
    prove index - byte.count_ones() == (u64(parens) & (0xffff_ffff >> (8 * i + 8))).count_ones()

    index -= byte.count_ones()
    nodes = shape.still_open[min(unmatched, 8)]
    proof stays_below(open, nodes, byte.count_ones(), index, node_count)
    open |= u32(nodes) << index
    unmatched = max(unmatched - shape.opens, 0) + shape.closes
  }

  u16(open)
}

proof fn stays_below(open: u32, nodes: u8, width: Lane16, shift: Lane16, end: Lane16) {
  require open < 1 << end, Int(nodes) >> width == 0, shift + width <= end

  claim Int(nodes) << shift < 1 << end by bits
  claim open | (u32(nodes) <<% shift) < 1 << end by bits
}

// Returns the node's nearest ancestor in an earlier block. In the first block, it returns the root.
pub inline fn Tree.far_ancestor(self, node: u32) -> u32 {
  require node < @node_count

  claim never panics
  claim result == 0 or result < node

  block = @blocks[node / 16]
  later = (u32(block.pioneers) & ((u32(2) << (node % 16)) - 2)).count_ones()
  prove later < block.pioneers.count_ones() by bits
  if (later > 0) & (block.pioneers.count_ones() > 2) {
    return @more_parents[Int(block.parents[1]) + later - 1]
  }

  block.parents[later]
}

// Takes a bit for each node, which can then be read along with its parentheses.
pub fn Tree.set_node_bits(edit self, words: [u64]) {
  for i, edit block in @blocks { block.node_bits = u16.wrap(words[i / 4] >> (16 * (i % 4))) }
}

pub inline fn Tree.node_bit(self, node: u32) -> Bool {
  require node < @node_count

  claim never panics

  (u32(@blocks[node / 16].node_bits) >> (node % 16)) & 1 == 1
}

pub inline fn Tree.prefetch(self, node: u32) { @blocks.prefetch(node / 16) }

pub fn Tree.size_in_bytes(self) -> Int { 16 * @blocks.size + 4 * @more_parents.size }

// Takes the nodes a block at a time, and knows which earlier ones are still open.
pub type Builder {
  node_count: Size,
  blocks: List<Block> = [],
  more_parents: List<u32> = [],
  open: List<u32> = [],
  depth: Size = 0,
}

pub fn Builder.new(node_count: Size) -> Builder {
  var builder = Builder { node_count }
  builder.blocks.reserve_exact(node_count.ceil_div(16))
  builder
}

// Takes how many parentheses close before each node opens. Only the last block may be short, and
// the root is never closed.
pub inline fn Builder.add_block(edit self, closes: [u32]) {
  require 0 < closes.size <= 16

  // The parent of a node at depth d is `open[d]`, and the root is its own.
  @open.grow_to(@depth + 17, 0)
  edit open = @open[..]
  first = u32(16 * @blocks.size)
  var parents = [u32(0); 17], parens = u32(0), pioneers = u32(0), pioneer_count = 0

  // The nodes that are open down to the lowest depth so far are those of earlier blocks.
  var depth: Int = @depth, lowest = depth + 1
  for i, count in closes {
    depth -= count
    is_pioneer = depth < lowest
    lowest = min(lowest, depth)
    parens |= u32(1) << (2 * i - (depth - lowest))
    pioneers |= u32(is_pioneer) << i
    parents[pioneer_count] = open[depth]
    pioneer_count += Int(is_pioneer)
    depth += 1
    open[depth] = first + u32(i)
  }

  @depth = depth
  var second = parents[1]
  if pioneer_count > 2 {
    second = u32(@more_parents.size)
    @more_parents.extend(parents[1..pioneer_count])
  }

  @blocks.push(Block { parens, pioneers: u16(pioneers), parents: [parents[0], second] })
}

pub simd fn Builder.finish(take self) -> Tree {
  // allow(slow-guard): the blocks are checked once, here, so that no search has to.
  Tree { blocks: take @blocks, more_parents: take @more_parents, node_count: @node_count }
}

// A byte of parentheses leaves `opens` of its own unmatched, and `closes` earlier ones. With n more
// closes after it, `still_open[n]` has a bit for each of its nodes that is open.
type ByteShape { opens: u8, closes: u8, still_open: [u8; 9] }

type ByteShapes { of_byte: List<ByteShape> }
  where of_byte.size == 256 and every byte in 0..256 {
    every nodes in of_byte[byte].still_open { Int(nodes) >> u8(byte).count_ones() == 0 }
  }

const byte_shapes = ByteShapes { of_byte: List.filled_by(256, byte => shape_of(u8(byte))) }

fn shape_of(byte: u8) -> ByteShape {
  var open = List<Int>(), nodes = 0, closes = u8(0)
  for bit in 0..8 {
    if (byte >> bit) & 1 == 1 {
      open.push(nodes)
      nodes += 1
    } else if open.pop() is none {
      closes += 1
    }
  }

  var still_open = [u8(0); 9]
  for n in 0..open.size {
    still_open[n] = u8(open[..open.size - n].sum(node => 1 << node))
  }

  ByteShape { opens: u8(open.size), closes, still_open }
}
