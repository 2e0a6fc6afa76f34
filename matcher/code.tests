fn spelled(code: Code, symbol: Size) -> List<u8> {
  spelling = code.spell(symbol)
  copy spelling.bytes.le_bytes()[..spelling.size]
}

test "symbols read back, and sort backward in the order of their numbers" {
  symbol_end =
    each(16, 193, 11_840, 11_841, 12_288, 12_289, 745_664, 745_665, 774_336, 774_337, 0x11_0000)
  code = Code(symbol_end)
  for symbol in first_symbol..symbol_end - 1 {
    if symbol > 700 and symbol % 997 != 0 and symbol < symbol_end - 200 { continue }
    next = spelled(code, symbol + 1)
    expect code.symbol_at(next + [first_symbol, 255, 255], 0) == symbol + 1
    expect spelled(code, symbol).reversed() < next.reversed()
  }
}
