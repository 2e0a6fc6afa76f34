import random
import unicode
import ./letters { bare, exact, is_spaced }

fn fold_phrase(text: Str, spacing: Spacing) -> Text {
  var folded = ""
  for c in as_chars(fold_message(text, spacing).chars) { folded.push_char(c) }
  folded
}

fn as_chars(codes: [u32]) -> List<Char> {
  codes.map(code => Char.of(exact(code)) else panic("{code} isn't a character"))
}

fn unspaced(text: Str) -> Text { fold_phrase(text, :ignored) }

fn bare_codes(text: Str) -> List<u32> {
  fold_message(text, :ignored).chars.map(letter => bare(letter))
}

test unspaced {
  "Bad Word"                         => "badword"
  " b\ta\r\nd\u{a0}\u{3000}\u{2800}" => "bad"
  "b\u{200b}a\u{ad}d\u{0}\u{fe0f}"   => "bad"
  "ＢＡＤ 𝐛𝐚𝐝 ⓑⓐⓓ"                   => "badbadbad"
  "Straße STRASSE"                   => "strassestrasse"
  "ΚΑΚΌΣ κακός"                      => "κακόσκακόσ"
  "ПЛОХО"                            => "плохо"
  "IŞIK ışık İPEK"                   => "işikIşIkipek"
  "CAFE\u{301} e\u{200b}\u{301}"     => "caf\u{e9}\u{e9}"
  "a\u{302}\u{323} a\u{323}\u{302}"  => "\u{1ead}\u{1ead}"
  "\u{1107}\u{1161}\u{11af}"         => "\u{bc1c}"
  "ﾊﾞｶ"                              => "バカ"
  "ﾊ ﾞ ｶ e \u{200b}\n\u{301}"        => "バカ\u{e9}"
  "a≠b e‗\u{301}"                    => "a=be\u{301}"
  "b.a-d 1"                          => "b.a-d1"
}

test "collapsed spacing is one space between words, and none at the ends" {
  expect fold_phrase(" \tA\r\n\u{200b} b\u{a0}c\u{200b}d  ", :collapsed) == "a b cd"
  expect fold_phrase(" \u{3000}", :collapsed) == ""
}

test "collapsed spacing keeps a mark from the letter before it" {
  expect fold_phrase("e \u{301} ﾊ ﾞ", :collapsed) == "e \u{301} ハ \u{3099}"
}

test "a piece has the spacing before its mark, and none after it" {
  folded = fold_message("q \u{301} \u{200b}a \u{fe0f} b", :ignored)
  origins = folded.origins.map(origin => (origin.start, origin.end))
  expect origins == [(0, 4), (0, 4), (8, 9), (14, 15)]
}

test "a letter remembers the spacing before it, unless it's a mark that joined a letter" {
  folded = fold_message("a b\u{200b}c \u{200b}d \u{301}e\u{301}\nß", :ignored)
  expect as_chars(folded.chars) == "abcd\u{301}\u{e9}ss".char_list()
  expect as_chars(folded.chars.filter(letter => is_spaced(letter))) == ['b', 'd', 's']
}

test "each character remembers the bytes of its piece" {
  folded = fold_message(" Aß\u{3000}e\u{301}!", :ignored)
  expect as_chars(folded.chars) == "ass\u{e9}!".char_list()
  origins = folded.origins.map(origin => (origin.start, origin.end))
  expect origins == [(1, 2), (2, 4), (2, 4), (7, 10), (10, 11)]
  expect origin_of(folded.origins, Span { start: 2, end: 4 }) == Span { start: 2, end: 10 }
}

fn chars_of_block(block: Int) -> List<Char> {
  List.filled_by(0x2000, i => u32(0x2000 * block + i)).filter_map(code => Char.of(code))
}

// Folds every piece by the rule itself, with no shortcuts. Each character comes with its origin,
// and whether spacing was dropped between it and the one before.
fn plain_fold(text: Str, spacing: Spacing) -> List<(Char, Span, Bool)> {
  var origins = List<Span>()
  for (at, c) in unicode.char_indices(text) {
    if spacing is :ignored and characters.attaches(c) and not characters.is_invisible(c) {
      // A mark reaches back over spacing.
      while origins.size > 1
          and characters.is_spacing(text[origins[origins.size - 1].start..].char_list()[0]) {
        _ = origins.pop()
      }
    }

    if edit origins.last() is some(last) and characters.attaches(c) {
      last.end = at + c.utf8_size()
    } else {
      origins.push(Span { start: at, end: at + c.utf8_size() })
    }
  }

  // An emoji's piece takes in that of its skin tone.
  for at in reverse 1..origins.size {
    (before, own) = (origins[at - 1], origins[at])
    if characters.is_skin_tone(u32(text[own.start..own.end].char_list()[0]))
        and pieces.fold_piece(text[before.start..before.end]).char_list() is [emoji]
        and characters.has_skin(u32(emoji)) {
      origins[at - 1].end = origins.remove(at).end
    }
  }

  var folded = List<(Char, Span, Bool)>(), owes_space = false
  for origin in origins {
    for c in pieces.fold_piece(text[origin.start..origin.end]).chars {
      if characters.is_spacing(c) {
        owes_space = not folded.is_empty()
        continue
      }

      if owes_space and spacing is :collapsed { folded.push((' ', origin, false)) }
      follows_yech = folded.last()?.0 == 'ե' and c is 'ւ' | 'վ'
      letter = if not follows_yech { c } else if owes_space { unicode.upper_char(c) } else { 'և' }
      folded.push((letter, origin, owes_space and spacing is :ignored))
      owes_space = false
    }
  }

  folded
}

// No match starts or ends with a space, so a space's origin doesn't matter.
fn expect_plain_fold(text: Str, spacing: Spacing) {
  folded = fold_message(text, spacing)
  plain = plain_fold(text, spacing)
  expect as_chars(folded.chars) == plain.map(((c, _, _)) => c)
  for i, (c, origin, follows_spacing) in plain {
    expect c == ' ' or folded.origins[i] == origin
    expect i == 0 or is_spaced(folded.chars[i]) == follows_spacing
  }
}

test "the quick way gives the same answer as the slow one, for every character" {
  for c in chars_of_block(each(0..16)) { expect_plain_fold("{c}-{c}", :collapsed) }
}

test "the quick way agrees where marks follow their own script, or one another" (seed: u32) {
  var rng = random.new(seed)
  first = each(0x300, 0x590, 0x600, 0x900, 0x980, 0xb00, 0xb80, 0xc80, 0xd00, 0xe00, 0xf40, 0x3040)
  var text = ""
  for _ in 0..60 {
    code = if rng.chance(0.15) { rng.below(0x180) } else { first + rng.below(0x80) }
    if rng.chance(0.1) { text.add(" ") }
    text.push_char(Char.of(u32(code)) else panic("none of these is a surrogate"))
  }

  expect_plain_fold(text, each(Spacing.all))
}

test "the quick way agrees where a mark follows a sign that is spelled with a line" {
  expect_plain_fold("e" + each("‗", "≠", "\u{2adc}") + each("", " ") + "\u{301}", each(Spacing.all))
}

test "the quick way agrees where skin tones follow anything" (seed: u32) {
  var rng = random.new(seed)
  choices = "👍☝🏽🏿💩™ \u{fe0f}\u{301}".char_list()
  text = List.filled_by(20, _ => "{choices[rng.below(choices.size)]}").join("")
  expect_plain_fold(text, each(Spacing.all))
}

test "the quick way agrees on any text" (text: Text, spacing: Spacing) {
  expect_plain_fold(text, spacing)
}

// No character from 0x3_0000 on has a case or a decomposition.
test "every character folds like its other cases and its decomposed form" {
  for c in chars_of_block(each(0..24)) {
    text = "{c}"
    expect fold_message(text, :collapsed).chars.size <= most_chars_per_byte * text.size
    for other in [unicode.upper(text), unicode.lower(text), unicode.nfd(text)] {
      expect other == text or bare_codes(other) == bare_codes(text)
      expect other == text or c == 'ı' or unspaced(other) == unspaced(text)
    }
  }
}

test "ı is found as i with any one or two marks" {
  marks = List.filled_by(0x70, i => "{Char.of(u32(0x300 + i)) else '?'}")
  for first in marks {
    for second in marks + [""] {
      (dotless, dotted) = ("ı" + first + second, "i" + first + second)
      expect bare_codes(dotless) == bare_codes(dotted) and unspaced(dotless) != unspaced(dotted)
    }
  }
}

test "no character is found as another, apart from ı and Greek's accented vowels" {
  for c in chars_of_block(each(0..16)) {
    for code in fold_message("{c}", :ignored).chars {
      is_own = bare(code) == exact(code)
      expect is_own or c is 'ı' | '𝚤' or "άέήίόύώϊϋΐΰ".char_list().has(as_chars([code])[0])
    }
  }
}

test "origins are whole characters, and never go backward" (message: Text) {
  folded = fold_message(message, :ignored)
  expect as_chars(folded.chars) == unspaced(message).char_list()
  for i, origin in folded.origins {
    piece = message.bytes[origin.start..origin.end].utf8() else panic("a character was cut")
    expect unspaced(piece).char_list().has(as_chars(folded.chars)[i])
    expect i == 0 or folded.origins[i - 1] == origin or folded.origins[i - 1].end <= origin.start
  }
}
