// Starring out a message, as a caller sees it.

import wordscreen { Span, compile }
import ./helpers { anywhere, end, placed_screen, screen_of, start, whole }

test "only a span is starred out" {
  expect screen_of(["rat"], ["pirate"]).star_out("A pirate, a RAT!") == "A pirate, a ***!"
}

test "a message with no spans comes back as it was typed" {
  message = each(" A  Pirate\n", "", "\u{200b}ﬁ e\u{301}\u{336}\r\n*")
  expect screen_of(["rat"], ["pirate"]).star_out(message) == message
}

test "stars follow the placements" {
  screen = placed_screen([whole("big ass"), whole("ass")])
  expect screen.star_out("a big ass.") == "a *** ***."
  expect screen.star_out("class") == "class"
}

test "a character gives one star, however many spans hold it" {
  screen = screen_of(["aba"])
  expect screen.star_out("xababax") == "x*****x"
  expect screen.star_out("aba, aba") == "***, ***"
}

test "a span inside a longer one doesn't cut its stars short" {
  expect screen_of(["ushers", "she"]).star_out("ushers!") == "******!"
}

test "spacing in a span stays as it was typed" {
  expect compile(["rat"], []).star_out("r  a\nt!") == "*  *\n*!"
  expect compile(["rat"], [], :collapsed).star_out("r  a\nt!") == "r  a\nt!"
  expect screen_of(["go away"]).star_out("go\r\n\u{3000}\u{2800}away")
    == "**\r\n\u{3000}\u{2800}****"
}

test "a character gives one star, however many bytes or letters it has" {
  screen = screen_of(["дурак", "笨蛋", "as", "🖕"])
  expect screen.star_out("ты ДУРАК") == "ты *****"
  expect screen.star_out("你是笨蛋吗") == "你是**吗"
  expect screen.star_out("Maß") == "M**"
  expect screen.star_out("hi 🖕") == "hi *"
}

test "marks and invisible characters are dropped, but only in a span" {
  screen = screen_of(["rat", "café"])
  expect screen.star_out(each("r\u{336}a\u{336}t\u{336}", "r\u{200b}at")) == "***"
  expect screen.star_out("cafe\u{301} ole\u{301}") == "**** ole\u{301}"
  expect screen.star_out("\u{200b}rat\u{301} \u{200b}!") == "\u{200b}*** \u{200b}!"
}

test "a syllable or a kana gives one star, even if it's typed in parts" {
  screen = screen_of(["바보", "バカ"])
  expect screen.star_out(each("바보", "\u{1107}\u{1161}\u{1107}\u{1169}", "ﾊﾞｶ")) == "**"
}

test "a stand-alone accent gives a star, and a span of marks gives none" {
  expect screen_of(["\u{301}"]).star_out("he´s") == "he*s"
  expect screen_of(["\u{301}"]).star_out("\u{301}hi") == "hi"
}

test "a phrase that stars put at a word edge is starred out too" {
  screen = placed_screen([start("dumb"), whole("ass"), end("hole")])
  expect screen.star_out("You dumbass, in class") == "You *******, in class"
  expect screen.star_out("asshole!") == "*******!"
  expect screen.star_out("dumbassist") == "****assist"
}

test "a phrase whose exception the stars break is starred out too" {
  screen = screen_of(["rat", "eek"], ["pirate"])
  expect screen.star_out("A pirate, pirateek") == "A pirate, pi******"
}

test "a phrase that the stars complete is starred out too" {
  expect screen_of(["f**k", "oo"]).star_out("a fook, a book") == "a ****, a b**k"
}

test "with spacing ignored, a blocked spelling that has stars takes innocent letters with it" {
  (blocked, message) = (["shit", "s***"], "this is shit")
  expect screen_of(blocked).review(message) == [Span { start: 8, end: 12 }]
  expect compile(blocked, []).star_out(message) == "this i* ****"
  expect compile(blocked, [], :collapsed).star_out(message) == "this is ****"
}

test "stars that uncover one phrase after another go as far as they have to, and no further" {
  screen = placed_screen([start("ass"), end("tit")], [anywhere("rat")])
  expect screen.star_out("class " + "ass".repeat(100) + "rat") == "class " + "*".repeat(300) + "rat"
  expect screen.star_out("rat" + "tit".repeat(100) + " title") == "rat" + "*".repeat(300) + " title"
}

test "stars are shown even if they are blocked" {
  screen = screen_of(["rat", each("*", "***")])
  expect screen.star_out("a rat, * ***") == "a ***, * ***"
  expect screen.star_out("＊**\u{301}") == "***"
}

test "a message of 1,000 characters gets no more stars than it needs, even one in each round" {
  screen = placed_screen([start("я")], [start("яб")])
  expect screen.star_out("я".repeat(999) + "б") == "*".repeat(998) + "яб"
}
