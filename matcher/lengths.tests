import ./helpers { read_back }

fn Builder.set_of(edit self, lengths: [Int]) -> u32 {
  var set = u32(empty_set)
  for length in lengths { set = @extend(set, u32(length)) }
  set
}

test "a window holds 64 lengths in a row" {
  var builder = Builder()
  set = builder.set_of([1, 2, 2, 64, 65, 128, 129, 1000])
  expect read_back(builder.finish(), set) == [[1000], [129], [128, 65], [64, 2, 1]]
}

test "a set reads back, has one number, and takes a window for 64 lengths" (numbers: List<u8>) {
  lengths = numbers.map(number => Int(number) + 1).sorted()
  unique = Set.of(lengths).keys().sorted()
  var builder = Builder()
  set = builder.set_of(lengths)
  expect builder.set_of(unique) == set
  windows = read_back(builder.finish(), set)
  expect windows.flatten() == unique.reversed()
  expect windows.size <= (unique.last() else 0).ceil_div(64)
}
