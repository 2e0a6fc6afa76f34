fn unspaced(text: Str) -> Text { fold_phrase(text, :ignored) }

test unspaced {
  "Bad Word"                         => "badword"
  " b\ta\r\nd\u{a0}\u{3000}\u{2800}" => "bad"
  "b\u{200b}a\u{ad}d\u{0}\u{fe0f}"   => "bad"
  "ＢＡＤ 𝐛𝐚𝐝 ⓑⓐⓓ"                   => "badbadbad"
  "Straße STRASSE"                   => "strassestrasse"
  "ΚΑΚΌΣ κακός"                      => "κακόσκακόσ"
  "ПЛОХО"                            => "плохо"
  "IŞIK ışık İPEK"                   => "işikişikipek"
  "CAFE\u{301} e\u{200b}\u{301}"     => "caf\u{e9}\u{e9}"
  "a\u{302}\u{323} a\u{323}\u{302}"  => "\u{1ead}\u{1ead}"
  "\u{1107}\u{1161}\u{11af}"         => "\u{bc1c}"
  "ﾊﾞｶ"                              => "バカ"
  "b.a-d 1"                          => "b.a-d1"
}

test "collapsed spacing is one space between words, and none at the ends" {
  expect fold_phrase(" \tA\r\n\u{200b} b\u{a0}c\u{200b}d  ", :collapsed) == "a b cd"
  expect fold_phrase(" \u{3000}", :collapsed) == ""
}

test "each character remembers the bytes of its piece" {
  folded = fold_message(" Aß\u{3000}e\u{301}!", :ignored)
  expect folded.chars == "ass\u{e9}!".char_list()
  origins = folded.origins.map(origin => (origin.start, origin.end))
  expect origins == [(1, 2), (2, 4), (2, 4), (7, 10), (10, 11)]
  expect folded.origin_of(Span { start: 2, end: 4 }) == Span { start: 2, end: 10 }
}

fn chars_of_block(block: Int) -> List<Char> {
  List.filled_by(0x2000, i => u32(0x2000 * block + i)).filter_map(code => Char.of(code))
}

test "the quick way gives the same answer as the slow one, for every character" {
  for c in chars_of_block(each(0..8)).filter(is_simple) {
    expect not combines(c) and not is_invisible(c)
    expect is_spacing(c) or fold_piece("{c}") == "{c.lower_ascii()}"
  }
}

// No character from 0x3_0000 on has a case or a decomposition.
test "every character folds like its other cases and its decomposed form" {
  for c in chars_of_block(each(0..24)) {
    text = "{c}"
    for other in [unicode.upper(text), unicode.lower(text), unicode.nfd(text)] {
      expect other == text or unspaced(other) == unspaced(text)
    }
  }
}

test "origins are whole characters, and never go backward" (message: Text) {
  folded = fold_message(message, :ignored)
  expect folded.chars == unspaced(message).char_list()
  for i, origin in folded.origins {
    piece = message.bytes[origin.start..origin.end].utf8() else panic("a character was cut")
    expect unspaced(piece).char_list().has(folded.chars[i])
    expect i == 0 or folded.origins[i - 1] == origin or folded.origins[i - 1].end <= origin.start
  }
}
