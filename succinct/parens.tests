import random

fn expect_plain_parents(depths: [u32]) {
  tree = Tree(depths)
  var path = List<Int>()
  for index, depth in depths {
    path.truncate(depth)
    node = tree.node(index)
    expect node == Node { index, depth }
    if path.last() is some(parent) {
      expect tree.parent(node) == Node { index: parent, depth: depth - 1 }
    }

    path.push(index)
  }
}

// Each node is placed `climb` levels above being a child of the one before, but below the root.
fn depths_from(climbs: [Int]) -> List<u32> {
  var depths: List<u32> = [0]
  for i, climb in climbs { depths.push(u32(max(1, Int(depths[i]) + 1 - climb))) }
  depths
}

test "parents agree with a stack" (climbs: List<u8>) {
  expect_plain_parents(depths_from(climbs.map(climb => Int(climb % 4))))
}

test "parents are found across every tier of a large tree" {
  var rng = random.new(5)
  size = each(511, 512, 8192, 20_000)
  expect_plain_parents(depths_from(List.filled_by(size, _ => rng.below(3))))
}

test "a chain, a comb and a wide fan" {
  expect_plain_parents([0])
  expect_plain_parents(depths_from(List.filled(3000, 0)))
  expect_plain_parents(depths_from(List.filled(3000, 0) + List.filled(2999, 2)))
  expect_plain_parents(depths_from(List.filled(40, 0) + List.filled(20_000, 1) + [20]))
}
