test "an ending keeps its tag and its length's place, up to the last that any list can need" {
  (place, tag) = (each(0, 1, most_lengths - 1), u32(each(1..first_symbol)))
  token = Token.ending(place, tag).placed(each(0, most_closes), each(false, true))
  expect token.is_ending() and token.symbol() == 0
  expect token.length_place() == place and token.tag() == tag
}
