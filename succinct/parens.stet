// A tree that is stored as balanced parentheses, and finds a node's ancestors with one read.
//
// Nodes are numbered in preorder. Each is written as a one, then its children, then a zero. The row
// is cut into blocks of 16 nodes, and a block keeps only the parentheses of its own nodes, so it's
// a small forest. Its roots have their parents in earlier blocks, and nearly all share one or two.
// As in Jacobson's "Space-efficient static trees and graphs" (1989), a root whose parent differs
// from the last root's is a *pioneer*, and only the pioneers' parents are sampled.

import ./bits

pub type Tree { blocks: List<Block>, more_parents: List<u32> }

// If there are over two pioneers, `parents[1]` is where the later ones' are in `more_parents`.
// The marks fill what would be padding.
type Block { parens: u32, pioneers: u16, marks: u16 = 0, parents: [u32; 2] }

// Returns a bit for each of the node's ancestors that is in its own block.
pub inline fn Tree.near_ancestors(self, node: u32) -> u16 {
  parens = @blocks[node / 16].parens

  // This reads backward from the node, a byte at a time. The shift brings in only zeros.
  before = u64(parens) <<% (32 - bits.select(parens, node % 16))
  var ancestors = u32(0), index = Int(node % 16), unmatched = 0
  for i in 0..4 {
    byte = u8.wrap(before >> (24 - 8 * i))
    shape = byte_shapes[byte]
    index -= byte.count_ones()
    ancestors |= u32(shape.still_open[min(unmatched, 8)]) << index
    unmatched = max(unmatched - shape.opens, 0) + shape.closes
  }

  u16(ancestors)
}

// Returns the node's nearest ancestor in an earlier block. In the first block, it returns the root.
pub inline fn Tree.far_ancestor(self, node: u32) -> u32 {
  block = @blocks[node / 16]
  later = (u32(block.pioneers) & ((u32(2) << (node % 16)) - 2)).count_ones()
  if (later > 0) & (block.pioneers.count_ones() > 2) {
    return @more_parents[Int(block.parents[1]) + later - 1]
  }

  block.parents[later]
}

// Takes a bit for each node, which can then be read along with its parentheses.
pub fn Tree.mark(edit self, marks: [u64]) {
  for i, edit block in @blocks { block.marks = u16.wrap(marks[i / 4] >> (16 * (i % 4))) }
}

pub inline fn Tree.is_marked(self, node: u32) -> Bool {
  (u32(@blocks[node / 16].marks) >> (node % 16)) & 1 == 1
}

pub inline fn Tree.prefetch(self, node: u32) { @blocks.prefetch(node / 16) }

pub fn Tree.size_in_bytes(self) -> Int { 16 * @blocks.size + 4 * @more_parents.size }

// Takes the nodes a block at a time, and knows which earlier ones are still open.
pub type Builder { tree: Tree, open: List<u32> = [], depth: Size = 0 }

pub fn Builder.new(node_count: Size) -> Builder {
  var tree = Tree { blocks: [], more_parents: [] }
  tree.blocks.reserve_exact(node_count.ceil_div(16))
  Builder { tree }
}

// Takes how many parentheses close before each node opens. Only the last block may be short, and
// the root is never closed.
pub inline fn Builder.add_block(edit self, closes: [u32]) {
  require 0 < closes.size <= 16

  // The parent of a node at depth d is `open[d]`, and the root is its own.
  @open.grow_to(@depth + 17, 0)
  edit open = @open[..]
  first = u32(16 * @tree.blocks.size)
  var parents = [u32(0); 17], parens = u32(0), pioneers = u32(0), pioneer_count = 0

  // The nodes that are open down to the lowest depth so far are those of earlier blocks.
  var depth: Int = @depth, lowest = depth + 1
  for i, count in closes {
    depth -= count
    is_pioneer = depth < lowest
    lowest = min(lowest, depth)
    parens |= u32(1) << (2 * i - (depth - lowest))
    pioneers |= u32(is_pioneer) << i
    parents[pioneer_count] = open[depth]
    pioneer_count += Int(is_pioneer)
    depth += 1
    open[depth] = first + u32(i)
  }

  @depth = depth
  var second = parents[1]
  if pioneer_count > 2 {
    second = u32(@tree.more_parents.size)
    @tree.more_parents.extend(parents[1..pioneer_count])
  }

  @tree.blocks.push(Block { parens, pioneers: u16(pioneers), parents: [parents[0], second] })
}

pub fn Builder.finish(take self) -> Tree { take @tree }

// A byte of parentheses leaves `opens` of its own unmatched, and `closes` earlier ones. With n more
// closes after it, `still_open[n]` has a bit for each of its nodes that is open.
type ByteShape { opens: u8, closes: u8, still_open: [u8; 9] }

const byte_shapes: List<ByteShape> = List.filled_by(256, byte => shape_of(u8(byte)))

fn shape_of(byte: u8) -> ByteShape {
  var open = List<Int>(), nodes = 0, closes = u8(0)
  for bit in 0..8 {
    if (byte >> bit) & 1 == 1 {
      open.push(nodes)
      nodes += 1
    } else if open.pop() is none {
      closes += 1
    }
  }

  var still_open = [u8(0); 9]
  for n in 0..open.size {
    still_open[n] = u8(open[..open.size - n].sum(node => 1 << node))
  }

  ByteShape { opens: u8(open.size), closes, still_open }
}
