// The spellings of Armenian's և, as a caller sees them.

import random
import unicode
import wordscreen { Placement, Spacing, Span, compile }
import ./helpers { placed_screen, random_text, screen_of, spans, split_screen, start, whole }

const letters = "եեւվոս "

// Types the same words another way: with any spelling of each և, in any case.
fn respelled(edit rng: random.Rng, text: Str) -> Text {
  spellings = ["և", "եւ", "եվ", "ե\u{200b}վ", "ե\u{332}ւ"]
  var spelled = "", typed = ""
  for i, part in text.replace("եվ", "եւ").split_text("եւ").list() {
    if i > 0 { spelled.add(spellings[rng.below(spellings.size)]) }
    spelled.add(part)
  }

  for c in spelled.chars {
    typed.add(if rng.chance(0.5) { unicode.upper("{c}") } else { "{c}" })
  }

  typed
}

test "Armenian capitals hide no phrase that has և" {
  spacing = each(Spacing.all)
  message = each("ԲԱՐԵՎ", "ԲԱՐԵՒ", "բարեվ")
  expect spans(compile(["բարև"], [], spacing), message) == [(0, 10)]
  expect compile(["բարև"], [], spacing).star_out(message) == "*****"
  expect spans(compile(["բարև"], []), "ԲԱՐԵ Վ") == [(0, 11)]
  expect spans(compile(["ԲԱՐԵՎ"], [], spacing), "բարև") == [(0, 8)]
  expect compile(["ԲԱՐԵՎ"], [], spacing).star_out("բարև") == "****"
}

test "an exception has every spelling of և, and elsewhere ւ and վ are different letters" {
  screen = screen_of(["արև", "կով", "ւս"], ["բարև"])
  expect screen.review(each("ԲԱՐԵՎ", "կու")).is_empty()
  expect screen.review("ԱՐԵՎ") == [Span { start: 0, end: 8 }]
  expect screen.review("եւս") == [Span { start: 2, end: 6 }]
}

test "any part of a message is found in it, however each of them spells և" (seed: u32) {
  var rng = random.new(seed)
  (before, after) =
    (random_text(edit rng, rng.below(3), letters), random_text(edit rng, rng.below(3), letters))
  phrase = random_text(edit rng, rng.between(1, 5), letters)
  if phrase.is_blank() { return }
  screen = screen_of([respelled(edit rng, phrase)])
  expect not screen.review(respelled(edit rng, before + phrase + after)).is_empty()
}

test "no spelling of և changes how often a phrase is flagged, in a message or a list" (seed: u32) {
  var rng = random.new(seed)
  spacing = each(Spacing.all)
  message = random_text(edit rng, 60, letters)
  texts = List
    .filled_by(6, _ => random_text(edit rng, rng.between(1, 3), letters))
    .filter(text => not text.is_blank())
  placements = texts.map(_ => if rng.chance(0.5) { Placement.all[rng.below(4)] } else { :anywhere })
  if texts.is_empty() { return }
  other = split_screen(texts.map(text => respelled(edit rng, text)), placements, 1, spacing)
  expect other.review(respelled(edit rng, message)).size
    == split_screen(texts, placements, 1, spacing).review(message).size
}

test "a phrase that starts with ւ or վ has the other only after ե" {
  (own, other) = each(("ւ", "վ"), ("վ", "ւ"))
  screen = screen_of(["{own}ս"])
  expect screen.review(each("ո{own}ս", "ե {own}ս", "ե{own}ս", "ե{other}ս", "ևս")).size == 1
  expect screen.review(each("{other}ս", "ո{other}ս", "ե.{other}ս", "ե\u{301}{other}ս")).is_empty()
}

test "a phrase that starts with վ keeps its placement after ե" {
  screen = placed_screen([start("վատ")], [whole("վատիկան")])
  expect screen.review(each("ԵՎԱՏ", "եթե Վատիկան")).is_empty()
  expect spans(screen, each("եթե վատ", "եթե Վատիկանը")) == [(7, 13)]
}

test "across a word break, ւ and վ are found as each other after ե, but not excused" {
  (own, other) = each(("ւ", "վ"), ("վ", "ւ"))
  screen = compile(["ե{own}ս"], ["ե {own}ս"])
  expect screen.review("ե {own}ս").is_empty()
  expect screen.review("ե {other}ս").size == 1

  inside = screen_of(["ս"], ["{own}ս"])
  expect inside.review(each("ե {own}ս", "ե{other}ս")).is_empty()
  expect inside.review("ե {other}ս").size == 1
}
