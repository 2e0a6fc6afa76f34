import random

test "each block is found with the number of its first position" {
  var rng = random.new(1)
  chance = each(0.0, 0.003, 0.3)
  symbols: List<u32> = [3, 64, 70_000]
  var entries = List<Entry>()
  for index in u16(0)..4096 {
    for symbol in symbols {
      if rng.chance(chance) {
        entries.push(Entry { symbol, index, bits: u16(1 + rng.below(0xffff)) })
      }
    }
  }

  tallies = symbols.map(symbol => {
    count = entries.sum(entry => if entry.symbol == symbol { entry.bits.count_ones() } else { 0 })
    Tally { symbol, count: u32(count), first: 100_000 - symbol }
  })

  lists = Lists(tallies, entries)
  bits_of = Map.of(entries, entry => ((entry.symbol, entry.index), entry.bits))
  for tally in tallies {
    var first = tally.first
    for index in u16(0)..4096 {
      expected = Block { bits: bits_of.get((tally.symbol, index)) else 0, first }
      expect lists.block(tally.symbol, index) == expected
      expect lists.block(tally.symbol + 1, index).bits == 0
      first += u32(expected.bits.count_ones())
    }
  }
}
