// A row of symbols that says where any of them would go if the row were sorted. It's a wavelet tree
// in the shape of a base-16 Huffman code, so a common symbol takes one digit and one count, and an
// alphabet of thousands only makes its own rare symbols cost more.
//
// The root holds the first digit of every symbol's code. The node below its branch d holds the
// second digit of those that began with d, and so on. All the nodes share one row of digits.

import ./digits { Digit, Digits }

// A position that is followed down a branch becomes its digit's rank plus `offset`. That's a
// position in the node `child`, or in the sorted row if the code ends here.
type Branch { offset: Int, child: u32 }

// No branch leads to the root, so this also marks the end of a code.
const root = 0

pub type Wavelet {
  digits: Digits,
  nodes: List<[Branch; 16]>,
  codes: List<u64>,  // Each symbol's digits, with the first one lowest.
}

// Each symbol below `alphabet_size` has to occur. With fewer than 2^31 symbols in the row, that
// keeps a Huffman code to 14 digits, which fit in a word.
pub fn Wavelet.new(symbols: [u32], alphabet_size: Size) -> Wavelet {
  require symbols.size < 1 << 31

  var counts = List.filled(alphabet_size, 0)
  for symbol in symbols { counts[symbol] += 1 }
  sorted_starts = running_totals(counts)
  tree = huffman_tree(counts)
  node_starts = running_totals(tree.map(children => children.sum(child => child.weight)))

  var nodes = List.filled(tree.size, [Branch { offset: 0, child: root }; 16])
  var codes = List.filled(alphabet_size, u64(0))
  var prefixes = List.filled(tree.size, (u64(0), 0))
  var ranks = [0; 16]  // These count each digit in the nodes before this one.
  for node, children in tree {
    (prefix, prefix_bits) = prefixes[node]
    for digit, child in children {
      code = prefix | (u64(digit) << prefix_bits)
      match child.top {
        :leaf(symbol) => {
          codes[symbol] = code
          nodes[node][digit].offset = sorted_starts[symbol] - ranks[digit]
        }
        :node(below) => {
          prefixes[below] = (code, prefix_bits + 4)
          nodes[node][digit] = Branch {
            offset: node_starts[below] - ranks[digit],
            child: u32(below),
          }
        }
      }

      ranks[digit] += child.weight
    }
  }

  Wavelet { digits: spell(symbols, codes, nodes, node_starts), nodes, codes }
}

// Finds the first `symbol` from `start` up to `end`, and returns its position in the stably sorted
// row: the number of smaller symbols, plus the number of equal ones before it.
pub inline fn Wavelet.sorted_position(self, symbol: Size, start: Size, end: Size) -> Size? {
  var code = @codes[symbol], node: Size = root, low = start, high = end
  loop {
    digit: Digit = u8(code & 15)
    low_rank = @digits.rank(digit, low)
    high_rank = @digits.rank(digit, high)
    if low_rank == high_rank { return none }
    branch = @nodes[node][digit]
    low = low_rank + branch.offset
    if branch.child == root { return low }
    high = high_rank + branch.offset
    node = branch.child
    code >>= 4
  }
}

// Starts to load what a search from `at` will read first.
pub inline fn Wavelet.prefetch(self, at: Size) { @digits.prefetch(at) }

pub fn Wavelet.size_in_bytes(self) -> Int {
  branch_bytes = 12
  @digits.size_in_bytes() + 16 * branch_bytes * @nodes.size + 8 * @codes.size
}

// Writes each digit of each symbol's code at the next free place in its node.
fn spell(symbols: [u32], codes: [u64], nodes: [[Branch; 16]], node_starts: [Int]) -> Digits {
  var row = List<Digit>.filled(node_starts[nodes.size], 0), free = copy node_starts
  for symbol in symbols {
    var code = codes[symbol], node = root
    loop {
      row[free[node]] = u8(code & 15)
      free[node] += 1
      node = nodes[node][code & 15].child
      if node == root { break }
      code >>= 4
    }
  }

  Digits(row)
}

// Returns the sum of the sizes before each one, and then the sum of them all.
fn running_totals(sizes: [Int]) -> List<Int> {
  var totals = List.filled(sizes.size + 1, 0)
  for i, size in sizes { totals[i + 1] = totals[i] + size }
  totals
}

type Top = leaf(Size) | node(Size)
type Subtree { weight: Int, top: Top }

// Returns the children of each node. The root is first, and a node comes before those below it.
fn huffman_tree(counts: [Int]) -> List<List<Subtree>> {
  leaves =
    List.filled_by(counts.size, symbol => Subtree { weight: counts[symbol], top: :leaf(symbol) })
  var waiting = Heap.of(leaves, is_lighter)
  var tree = List.filled(max(1, (counts.size - 1).ceil_div(15)), List<Subtree>())

  // Every node is full except the one with the rarest symbols, which is made first.
  var width = counts.size - 15 * (tree.size - 1)
  for node in reverse 0..tree.size {
    for _ in 0..width {
      tree[node].push(waiting.pop(is_lighter) else panic("the widths add up to the subtrees"))
    }

    weight = tree[node].sum(child => child.weight)
    waiting.push(Subtree { weight, top: :node(node) }, is_lighter)
    width = 16
  }

  tree
}

fn is_lighter(a: Subtree, b: Subtree) -> Bool { a.weight < b.weight }
