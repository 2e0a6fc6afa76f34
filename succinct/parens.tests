import random

fn expect_plain_parents(depths: [u32]) {
  closes =
    List.filled_by(depths.size, i => if i == 0 { u32(0) } else { depths[i - 1] + 1 - depths[i] })
  var builder = Builder(depths.size), path = List<u32>()
  for block in closes.chunks(16) { builder.add_block(block) }
  tree = builder.finish()
  for index, depth in depths {
    path.truncate(depth)
    far = path.partition_point(ancestor => ancestor / 16 < index / 16)
    expect tree.far_ancestor(u32(index)) == (path[..far].last() else 0)
    expect tree.near_ancestors(u32(index)) == path[far..].sum(ancestor => u16(1) << (ancestor % 16))
    path.push(u32(index))
  }
}

// Each node is placed `climb` levels above being a child of the one before, but below the root.
fn depths_from(climbs: [Int]) -> List<u32> {
  var depths: List<u32> = [0]
  for i, climb in climbs { depths.push(u32(max(1, Int(depths[i]) + 1 - climb))) }
  depths
}

test "parents agree with a stack" (climbs: List<u8>) {
  expect_plain_parents(depths_from(climbs.map(climb => Int(climb % 4))))
}

test "parents are found across the blocks of a large tree" {
  var rng = random.new(5)
  size = each(511, 512, 8192, 20_000)
  expect_plain_parents(depths_from(List.filled_by(size, _ => rng.below(3))))
}

test "a chain, a comb and a wide fan" {
  expect_plain_parents([0])
  expect_plain_parents(depths_from(List.filled(3000, 0)))
  expect_plain_parents(depths_from(List.filled(3000, 0) + List.filled(2999, 2)))
  expect_plain_parents(depths_from(List.filled(40, 0) + List.filled(20_000, 1) + [20]))
}

test "each node keeps its own bit" (words: [u64; 2]) {
  var builder = Builder(100)
  for block in List.filled(100, u32(0)).chunks(16) { builder.add_block(block) }
  var tree = builder.finish()
  tree.set_node_bits(words)
  for node in 0..100 {
    expect tree.node_bit(u32(node)) == ((words[node / 64] >> (node % 64)) & 1 == 1)
  }
}
