fn Builder.set_of(edit self, lengths: [Int]) -> u32 {
  var set = u32(empty_set)
  for length in lengths { set = @extend(set, u32(length)) }
  set
}

// Returns the lengths of each window, longest first.
fn Sets.read_back(self, set: u32) -> List<List<Int>> {
  var found = List<List<Int>>(), left = set
  while left != empty_set {
    window = @windows[left]
    bits = List.filled_by(64, bit => bit).filter(bit => (window.bits >> bit) & 1 == 1)
    found.push(bits.map(bit => window.longest - bit))
    left = window.rest
  }

  found
}

test "a window holds 64 lengths in a row" {
  var builder = Builder()
  set = builder.set_of([1, 2, 2, 64, 65, 128, 129, 1000])
  expect builder.finish().read_back(set) == [[1000], [129], [128, 65], [64, 2, 1]]
}

test "a set reads back, has one number, and takes a window for 64 lengths" (numbers: List<u8>) {
  lengths = numbers.map(number => Int(number) + 1).sorted()
  unique = Set.of(lengths).keys().sorted()
  var builder = Builder()
  set = builder.set_of(lengths)
  expect builder.set_of(unique) == set
  windows = builder.finish().read_back(set)
  expect windows.flatten() == unique.reversed()
  expect windows.size <= (unique.last() else 0).ceil_div(64)
}
