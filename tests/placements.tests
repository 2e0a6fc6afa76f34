// Whole words, word starts and word ends, as a caller sees them.

import wordscreen { compile_placed }
import ./helpers { anywhere, end, placed_screen, spans, start, whole }

test "a whole word needs an edge at each end" {
  screen = placed_screen([whole("ass")])
  expect spans(screen, each("ass", "ass1")) == [(0, 3)]
  expect spans(screen, "You ASS!") == [(4, 7)]
  expect spans(screen, each("class", "assist", "It was so good", "cl\u{200b}ass")).is_empty()
  expect spans(screen, each("asses", "youass")).is_empty()
}

test "only an occurrence's two ends are tested" {
  expect spans(compile_placed([whole("ass")], []), "you a s s") == [(4, 9)]
  expect spans(compile_placed([whole("ass")], [], :collapsed), "you a s s").is_empty()
}

test "one screen can mix placements" {
  screen = placed_screen([start("fuck"), end("shit"), anywhere("nazi")])
  expect spans(screen, "fucking bullshit") == [(0, 4), (12, 16)]
  expect spans(screen, "neonazis") == [(3, 7)]
  expect spans(screen, "shitake").is_empty()
}

test "a phrase with several placements counts where any one fits, and gives one span" {
  screen = placed_screen([start("tit"), end("tit")])
  expect spans(screen, each("tit", "title")) == [(0, 3)]
  expect spans(screen, "petit") == [(2, 5)]
  expect spans(screen, "entity").is_empty()
}

test "an occurrence in the wrong place doesn't hide one that shares an end with it" {
  screen = placed_screen([whole("big ass"), whole("ass")])
  expect spans(screen, "big ass") == [(0, 7), (4, 7)]
  expect spans(screen, "abig ass") == [(5, 8)]
  expect spans(placed_screen([whole("as"), whole("ass"), whole("ss")]), "ass") == [(0, 3)]
}

test "an exception in the wrong place excuses nothing" {
  screen = placed_screen([start("tit")], [whole("blue tit"), start("title")])
  expect spans(screen, each("a blue tit.", "titles")).is_empty()
  expect spans(screen, "blue titties") == [(5, 8)]
  expect spans(screen, "skyblue tit") == [(8, 11)]
}

test "an exception in the wrong place doesn't spoil one that shares an end with it" {
  screen = placed_screen([start("tit")], [whole("blue tit"), start("title"), whole("tit")])
  expect spans(screen, "skyblue tit").is_empty()
  joined = placed_screen([anywhere("rat")], [whole("x.pirate"), start("pirate"), whole("pirates")])
  expect spans(joined, "ax.piratesque").is_empty()
}

test "an exception in the right place still needs its own word breaks and letters, and to cover" {
  screen = placed_screen(
    [anywhere("tit"), anywhere("sik"), anywhere("tit s")],
    [whole("blue tit"), end("sık")],
  )
  expect spans(screen, "bluetit") == [(4, 7)]
  expect spans(screen, "blue tit sık") == [(5, 10)]
  expect spans(screen, "sik") == [(0, 3)]
}

test "the edges around an exception are the message's, even where it's walked again" {
  screen = placed_screen([anywhere("b")], [whole("a b c"), start("\u{301}b c")])
  before = "a b c, ".repeat(each(0, 1, 30))
  expect spans(screen, before + "1a b c1 .\u{301}b c").is_empty()
  expect spans(screen, before + each("xa b c", "a b cx", "q\u{301}b c")).size == 1
}

test "no character of a phrase is special, and a blank one is refused" {
  expect spans(placed_screen([whole("*a$"), start("^b")]), "a b x*a$x^b") == [(5, 8), (9, 11)]
  expect compile_placed([whole("a"), end(" ")], []) fails :blank_phrase(:blocked, 1)
  expect compile_placed([whole("a")], [start("\u{200b}")]) fails :blank_phrase(:permitted, 0)
}
