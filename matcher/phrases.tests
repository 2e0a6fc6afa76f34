// Returns each phrase's text, followed by + if it's permitted, or ? if it's only possible.
fn read_back(phrases: Phrases) -> List<Text> {
  var texts = List<Text>(), text = ""
  for at, byte in phrases.text {
    if byte == 0 or code.is_trail(byte) { continue }
    symbol = phrases.code.symbol_at(phrases.text, at)
    if symbol >= code.first_symbol {
      text.push_char(Char.of(phrases.chars[symbol]) else panic("{symbol} has no character"))
    } else {
      suffix = match symbol {
        code.permitted_tag => "+"
        code.possible_tag => "?"
        else => ""
      }

      texts.push(replace(edit text, "") + suffix)
    }
  }

  texts
}

test "phrases are folded and tagged, and the commonest character has the first symbol" {
  phrases = Phrases(["B a D", "💩\u{20001}"], ["Aß a", " a "], :ignored, 99)
  expect read_back(phrases) == ["bad", "💩\u{20001}", "ass a+", "assa?", "a+"]
  expect phrases.chars[code.first_symbol] == u32('a')
  expect phrases.totals == LengthTotals { count: 5, longest: 5, total: 15, total_of_squares: 55 }
}

test "several batches and a large alphabet read back in order" {
  texts = List.filled_by(batch_size + 9, i => "{Char.of(u32(0x2_0000 + i % 13_000)) else '?'}")
  expect read_back(Phrases(texts.map(text => text[..]), [], :ignored, 1 << 30)) == texts
}

test "each phrase's tag has its placement, in every batch" {
  (blocked, permitted) =
    (List<Str>.filled(batch_size + 2, "a"), List<Str>.filled(batch_size + 3, "b"))
  placements = List.filled_by(blocked.size + permitted.size, i => Placement.all[i % 7 % 4])
  tags = Phrases(blocked, permitted, :ignored, 1 << 30, placements).text
    .filter(byte => 0 < byte < first_symbol)
  expect tags.size == placements.size
  for i, tag in tags {
    expect tag - Int(placements[i])
      == if i < blocked.size { blocked_tag } else { code.permitted_tag }
  }
}

test "the first problem is the one that's reported" {
  var list = List<Str>.filled(batch_size + 2, "a")
  list[batch_size + 1] = " "
  expect Phrases(list, [""], :ignored, 1 << 30) fails :blank(:blocked, batch_size + 1)
  expect Phrases(["ab"], ["", "c"], :ignored, 2) fails :blank(:permitted, 0)
  expect Phrases(["ab"], ["c", ""], :ignored, 2) fails :too_large
  expect Phrases(["\u{fdfa}"], [], :collapsed, 17) fails :too_large
}
