// What makes a word edge, as a caller sees it. placements.tests has how phrases use the edges.

import unicode
import wordscreen { Spacing, compile, compile_placed }
import ./helpers { anywhere, chars_with, placed_screen, spans, whole }

test "digits make words of their own, and scripts without spaces have an edge everywhere" {
  screen = placed_screen([whole("69"), whole("笨蛋"), whole("ass")])
  expect spans(screen, "in 1969").is_empty()
  expect spans(screen, "x69") == [(1, 3)]
  expect spans(screen, "你是笨蛋吗") == [(6, 12)]
  expect spans(screen, "你是ass吗") == [(6, 9)]
}

test "edges are judged on the folded text, and a mark is a part of its word" {
  screen = placed_screen([whole("mas"), whole("कम")])
  expect spans(screen, each("Maß", "कमी")).is_empty()
  expect spans(screen, "ＭＡＳ") == [(0, 9)]
  expect spans(screen, "कम है") == [(0, 6)]
}

test "™ and ℹ have an edge on each side, and still count as their letters" {
  screen = placed_screen([whole("ass")])
  expect spans(screen, each("you ass™", "you assℹ\u{fe0f}")) == [(4, 7)]
  expect screen.star_out("you ass™") == "you ***™"
  expect spans(screen, "ℹ\u{fe0f}ass") == [(6, 9)]
  expect spans(screen, each("class™", "ⓒⓛⓐⓢⓢ", "ⓂⒶⓈⓈ")).is_empty()
  expect spans(placed_screen([anywhere("atm")]), "a™") == [(0, 4)]
}

test "the edges of ™ and ℹ are no word breaks, and there's none inside ™" {
  expect spans(placed_screen([anywhere("at")], [whole("atmi")]), "a™ℹ").is_empty()
  expect spans(placed_screen([anywhere("at")], [whole("a™ℹ")]), "atmi").is_empty()
  expect spans(placed_screen([anywhere("a")], [whole("a tm")]), "a™") == [(0, 1)]
  expect spans(placed_screen([whole("t"), whole("m")]), "a™a").is_empty()
}

test "every emoji has a word edge on each side, apart from Ⓜ, which is a styled letter" {
  screen = placed_screen([whole("ass")])
  style = each("", "\u{fe0f}", "\u{fe0f}\u{20e3}")
  for c in chars_with("Emoji") {
    emoji = "{c}{style}"
    expect screen.review("x{emoji}ass{emoji}x").size == Int(c != 'Ⓜ')
  }
}

test "a mark after spacing has an edge on each side" {
  (joined, apart) =
    (compile_placed([whole("ass")], []), compile_placed([whole("ass")], [], :collapsed))
  expect spans(joined, "you ass \u{ff9f}･✿") == [(4, 11)]
  expect spans(apart, "you ass \u{ff9f}･✿") == [(4, 7)]
  expect spans(placed_screen([whole("ass")]), "you \u{ff9f}ass") == [(7, 10)]
  expect spans(compile_placed([whole("バカ")], []), "ﾊ ﾞ ｶ") == [(0, 11)]
}

test "the edges of a mark after ignored spacing place an exception, and break none of its words" {
  screen = compile_placed([anywhere("rat")], [whole("pirate"), whole("rat\u{20e0}s")])
  expect spans(screen, each("pirate \u{ff9f}", "a \u{ff9f}pirate", "rat \u{20e0}s")).is_empty()
  expect spans(screen, "rat \u{20e0} s") == [(0, 7)]
}

test "no mark beyond spacing hides a whole word, unless Unicode joins it to the last letter" {
  spacing = each(Spacing.all)
  screen = compile_placed([whole("rat")], [], spacing)
  gap = each(" ", "\u{200b}\n \u{332}")
  for mark in chars_with("Mark") + "\u{ff9e}\u{ff9f}\u{fe77}".char_list() {
    is_joined = spacing is :ignored and not unicode.nfc("t{mark}").starts_with("t")
    expect screen.review("you rat{gap}{mark}x").size == Int(not is_joined)

    // U+0345 is the letter ι without its case.
    expect screen.review("you{gap}{mark}rat").size == Int(mark != '\u{345}')
  }
}

test "a loose mark that joins a word's last letter leaves an edge after it" {
  expect spans(placed_screen([whole("café")]), "cafés").is_empty()
  (joined, message) = (compile_placed([whole("café")], []), "cafe \u{301}s")
  expect spans(joined, message) == [(0, 7)]
  expect joined.star_out(message) == "**** s"
  expect spans(compile_placed([whole("café")], [], :collapsed), message).is_empty()
}

test "a loose mark that joins a word's last letter, or sorts into its marks, respells it" {
  message = each("rat \u{307}", "โง่ \u{ff9f}")
  expect spans(compile(["rat", "โง่"], []), message).is_empty()
  expect spans(compile(["rat", "โง่"], [], :collapsed), message).size == 1
}

test "the dot of İ is a mark of its word's own, which a loose mark may sort ahead of" {
  expect spans(placed_screen([whole("ali")]), "ALI \u{ff9f}").size == 1
  expect spans(compile_placed([whole("ali")], []), "ALİ \u{ff9f}").is_empty()
  expect spans(compile_placed([whole("ali")], [], :collapsed), "ALİ \u{ff9f}") == [(0, 4)]
}
