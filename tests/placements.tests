// Whole words, word starts and word ends, as a caller sees them.

import sim
import wordscreen { compile_placed }
import ./helpers { anywhere, end, placed_screen, spans, start, whole }

test "a whole word needs an edge at each end" {
  screen = placed_screen([whole("ass")])
  expect spans(screen, each("ass", "ass1")) == [(0, 3)]
  expect spans(screen, "You ASS!") == [(4, 7)]
  expect spans(screen, each("class", "assist", "It was so good", "cl\u{200b}ass")).is_empty()
  expect spans(screen, each("asses", "youass")).is_empty()
}

test "only an occurrence's two ends are tested" {
  expect spans(compile_placed([whole("ass")], []), "you a s s") == [(4, 9)]
  expect spans(compile_placed([whole("ass")], [], :collapsed), "you a s s").is_empty()
}

test "one screen can mix placements" {
  screen = placed_screen([start("fuck"), end("shit"), anywhere("nazi")])
  expect spans(screen, "fucking bullshit") == [(0, 4), (12, 16)]
  expect spans(screen, "neonazis") == [(3, 7)]
  expect spans(screen, "shitake").is_empty()
}

test "a phrase with several placements counts where any one fits, and gives one span" {
  screen = placed_screen([start("tit"), end("tit")])
  expect spans(screen, each("tit", "title")) == [(0, 3)]
  expect spans(screen, "petit") == [(2, 5)]
  expect spans(screen, "entity").is_empty()
}

test "an occurrence in the wrong place doesn't hide one that shares an end with it" {
  screen = placed_screen([whole("big ass"), whole("ass")])
  expect spans(screen, "big ass") == [(0, 7), (4, 7)]
  expect spans(screen, "abig ass") == [(5, 8)]
  expect spans(placed_screen([whole("as"), whole("ass"), whole("ss")]), "ass") == [(0, 3)]
}

test "digits make words of their own, and scripts without spaces have an edge everywhere" {
  screen = placed_screen([whole("69"), whole("笨蛋"), whole("ass")])
  expect spans(screen, "in 1969").is_empty()
  expect spans(screen, "x69") == [(1, 3)]
  expect spans(screen, "你是笨蛋吗") == [(6, 12)]
  expect spans(screen, "你是ass吗") == [(6, 9)]
}

test "edges are judged on the folded text, and a mark is a part of its word" {
  screen = placed_screen([whole("mas"), whole("कम")])
  expect spans(screen, each("Maß", "कमी")).is_empty()
  expect spans(screen, "ＭＡＳ") == [(0, 9)]
  expect spans(screen, "कम है") == [(0, 6)]
}

test "™ and ℹ have an edge on each side, and still count as their letters" {
  screen = placed_screen([whole("ass")])
  expect spans(screen, each("you ass™", "you assℹ\u{fe0f}")) == [(4, 7)]
  expect screen.star_out("you ass™") == "you ***™"
  expect spans(screen, "ℹ\u{fe0f}ass") == [(6, 9)]
  expect spans(screen, each("class™", "ⓒⓛⓐⓢⓢ", "ⓂⒶⓈⓈ")).is_empty()
  expect spans(placed_screen([anywhere("atm")]), "a™") == [(0, 4)]
}

test "the edges of ™ and ℹ are no word breaks, and there's none inside ™" {
  expect spans(placed_screen([anywhere("at")], [whole("atmi")]), "a™ℹ").is_empty()
  expect spans(placed_screen([anywhere("at")], [whole("a™ℹ")]), "atmi").is_empty()
  expect spans(placed_screen([anywhere("a")], [whole("a tm")]), "a™") == [(0, 1)]
  expect spans(placed_screen([whole("t"), whole("m")]), "a™a").is_empty()
}

test "a mark after spacing has an edge on each side" {
  (joined, apart) =
    (compile_placed([whole("ass")], []), compile_placed([whole("ass")], [], :collapsed))
  expect spans(joined, "you ass \u{ff9f}･✿") == [(4, 11)]
  expect spans(apart, "you ass \u{ff9f}･✿") == [(4, 7)]
  expect spans(placed_screen([whole("ass")]), "you \u{ff9f}ass") == [(7, 10)]
  expect spans(compile_placed([whole("バカ")], []), "ﾊ ﾞ ｶ") == [(0, 11)]
}

test "a loose mark that joins a word's last letter leaves an edge after it" {
  expect spans(placed_screen([whole("café")]), "cafés").is_empty()
  (joined, message) = (compile_placed([whole("café")], []), "cafe \u{301}s")
  expect spans(joined, message) == [(0, 7)]
  expect joined.star_out(message) == "**** s"
  expect spans(compile_placed([whole("café")], [], :collapsed), message).is_empty()
}

test "the dot of İ is a mark of its word's own, which a loose mark may sort ahead of" {
  expect spans(placed_screen([whole("ali")]), "ALI \u{ff9f}").size == 1
  expect spans(compile_placed([whole("ali")], []), "ALİ \u{ff9f}").is_empty()
  expect spans(compile_placed([whole("ali")], [], :collapsed), "ALİ \u{ff9f}") == [(0, 4)]
}

test "the edges of a mark after ignored spacing place an exception, and break none of its words" {
  screen = compile_placed([anywhere("rat")], [whole("pirate"), whole("rat\u{20e0}s")])
  expect spans(screen, each("pirate \u{ff9f}", "a \u{ff9f}pirate", "rat \u{20e0}s")).is_empty()
  expect spans(screen, "rat \u{20e0} s") == [(0, 7)]
}

test "an exception in the wrong place excuses nothing" {
  screen = placed_screen([start("tit")], [whole("blue tit"), start("title")])
  expect spans(screen, each("a blue tit.", "titles")).is_empty()
  expect spans(screen, "blue titties") == [(5, 8)]
  expect spans(screen, "skyblue tit") == [(8, 11)]
}

test "an exception in the wrong place doesn't spoil one that shares an end with it" {
  screen = placed_screen([start("tit")], [whole("blue tit"), start("title"), whole("tit")])
  expect spans(screen, "skyblue tit").is_empty()
  joined = placed_screen([anywhere("rat")], [whole("x.pirate"), start("pirate"), whole("pirates")])
  expect spans(joined, "ax.piratesque").is_empty()
}

test "an exception in the right place still needs its own word breaks and letters, and to cover" {
  screen = placed_screen(
    [anywhere("tit"), anywhere("sik"), anywhere("tit s")],
    [whole("blue tit"), end("sık")],
  )
  expect spans(screen, "bluetit") == [(4, 7)]
  expect spans(screen, "blue tit sık") == [(5, 10)]
  expect spans(screen, "sik") == [(0, 3)]
}

test "the edges around an exception are the message's, even where it's walked again" {
  screen = placed_screen([anywhere("b")], [whole("a b c"), start("\u{301}b c")])
  before = "a b c, ".repeat(each(0, 1, 30))
  expect spans(screen, before + "1a b c1 .\u{301}b c").is_empty()
  expect spans(screen, before + each("xa b c", "a b cx", "q\u{301}b c")).size == 1
}

test "no character of a phrase is special, and a blank one is refused" {
  expect spans(placed_screen([whole("*a$"), start("^b")]), "a b x*a$x^b") == [(5, 8), (9, 11)]
  expect compile_placed([whole("a"), end(" ")], []) fails :blank_phrase(:blocked, 1)
  expect compile_placed([whole("a")], [start("\u{200b}")]) fails :blank_phrase(:permitted, 0)
}

test "occurrences in the wrong place take no memory, however many there are" {
  runs = List.filled_by(50, i => "a".repeat(i + 1))
  screen = placed_screen(runs.map(run => whole(run)) + runs.map(run => start(run)))
  message = "b" + "a".repeat(10_000)
  expect screen.review(message).is_empty()
  expect sim.bytes_allocated(() => { _ = screen.review(message) }) < 30 * message.size
}
