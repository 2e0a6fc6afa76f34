import random

fn plain_sorted_position(row: [u32], symbol: Int, start: Int, end: Int) -> Int? {
  if not row[start..end].any(other => other == symbol) { return none }
  row.count(other => other < symbol) + row[..start].count(other => other == symbol)
}

// Every symbol occurs, and the low ones are the most common.
fn skewed_row(edit rng: random.Rng, alphabet_size: Size) -> List<u32> {
  var row = List<u32>()
  for symbol in 0..alphabet_size { row.grow_by(1 + 300 / (symbol + 1), u32(symbol)) }
  rng.shuffle(edit row)
  row
}

test "symbols are found where a stable sort would put them" (seed: u32) {
  var rng = random.new(seed)
  alphabet_size = each(1, 2, 16, 17, 31, 32, 300)
  row = skewed_row(edit rng, alphabet_size)
  wavelet = Wavelet(row, alphabet_size)
  for _ in 0..20 {
    start = rng.below(row.size + 1)
    end = min(row.size, start + rng.below(150))
    symbol = rng.below(rng.below(alphabet_size) + 1)
    found = wavelet.sorted_position(symbol, start, end)
    expect found == plain_sorted_position(row, symbol, start, end)
  }
}

test "every symbol of a large alphabet has its own place" {
  var rng = random.new(3)
  row = skewed_row(edit rng, 5000)
  wavelet = Wavelet(row, 5000)
  for place, at in List.filled_by(row.size, i => i).sorted_by(i => row[i]) {
    expect wavelet.sorted_position(row[at], at, at + 1) == place
  }
}

test "the commonest symbols have one digit" {
  var rng = random.new(4)
  wavelet = Wavelet(skewed_row(edit rng, 300), 300)
  for symbol in 0..2 {
    expect wavelet.nodes[root][wavelet.codes[symbol]].child == root
  }
}

expect Wavelet([], 0).codes.is_empty()
