// Spacing in a blocked phrase and in a message. exceptions.tests has the word breaks of exceptions.

import random
import unicode
import wordscreen { Span, compile }
import ./helpers {
  chars_with, flagged, gaps, invisibles, marks, parts, random_text, screen_of, without_gaps,
}

test "ignored spacing joins words, but only to find a blocked phrase" {
  expect flagged(["rat"], [], "for a time") == ["r a t"]
  expect flagged(["rat"], ["pirate"], "the pi rate") == ["rat"]
}

test "collapsed spacing keeps words apart, in both lists" {
  screen = compile(["rat", " go  away "], ["pirate"], :collapsed)
  expect screen.review("for a time, pirate, goaway").is_empty()
  expect screen.review("the pi rate") == [Span { start: 7, end: 10 }]
  expect screen.review("  GO\n\taway ") == [Span { start: 2, end: 10 }]
  expect compile([" "], [], :collapsed) fails :blank_phrase(:blocked, 0)
}

test "no kind of spacing hides a phrase" {
  (joined, apart) = (compile(["rat"], []), compile(["go away"], [], :collapsed))
  for c in chars_with("White_Space") {
    expect joined.review("r{c}a{c}{c}t") == [Span { start: 0, end: 3 + 3 * c.utf8_size() }]
    expect apart.review("go{c}{c}away") == [Span { start: 0, end: 6 + 2 * c.utf8_size() }]
  }
}

test "‗ counts as a space, and gives a star" {
  screen = screen_of(["go away"])
  expect screen.review("go‗away") == [Span { start: 0, end: 9 }]
  expect screen.star_out("go‗away") == "*******"
}

test "spacing between a letter and its mark doesn't hide a phrase" {
  expect flagged(["ﾊﾞｶ"], [], "ﾊ ﾞ ｶ") == ["ﾊ ﾞ ｶ"]
  expect flagged(["バカ"], [], "ﾊ ﾞｶ") == ["ﾊ ﾞｶ"]
  expect flagged(["é"], [], "e \u{301} !") == ["e \u{301}"]
  expect flagged(["바"], [], "\u{1107}\n\u{1161}") == ["\u{1107}\n\u{1161}"]
}

test "every character that has parts is found when they're spaced out" {
  chars = List.filled_by(0x3_0000, code => u32(code)).filter_map(code => Char.of(code))
  wholes = chars.map(c => "{c}").filter(text => unicode.nfd(text).char_count() > 1)
  screen = compile(wholes.map(text => text[..]), [])
  for whole in wholes {
    message = unicode.nfd(whole).char_list().map(part => "{part}").join(" ")

    // A slash is invisible, so a span doesn't reach over spacing for it.
    end = message.trim_suffix(" \u{338}").size
    expect screen.review(message).has(Span { start: 0, end })
  }
}

fn with_gaps(edit rng: random.Rng, text: Str) -> Text {
  var spaced = random_text(edit rng, rng.below(3), gaps)
  for c in text.chars {
    spaced.add("{c}" + random_text(edit rng, rng.below(4), gaps))
  }

  spaced
}

test "spacing and invisible characters change nothing that's found, wherever they are" (seed: u32) {
  var rng = random.new(seed)
  words = List.filled_by(6, _ => random_text(edit rng, rng.between(1, 3), parts))
  message = words.join("")
  blocked = words + [message]
  expected = flagged(blocked.map(text => text[..]), [], message)
  expect expected.has(message)

  spaced = blocked.map(text => with_gaps(edit rng, text))
  found = flagged(spaced.map(text => text[..]), [], with_gaps(edit rng, message))
  expect found.map(text => without_gaps(text)) == expected
}

// Puts spacing only where it breaks no word: at the ends, and before marks.
fn with_harmless_gaps(edit rng: random.Rng, text: Str) -> Text {
  var spaced = random_text(edit rng, rng.below(3), gaps)
  for c in text.chars {
    choices = if marks.char_list().has(c) { gaps } else { invisibles }
    spaced.add(random_text(edit rng, rng.below(4), choices) + "{c}")
  }

  spaced + random_text(edit rng, rng.below(3), gaps)
}

test "invisible characters, and spacing that breaks no word, change nothing that's excused" (
  seed: u32,
) {
  var rng = random.new(seed)
  words = List.filled_by(6, _ => random_text(edit rng, rng.between(1, 3), parts))
  (message, permitted) = (words.join(""), words[2] + words[3])
  blocked = words.map(text => text[..])
  found = flagged(
    blocked,
    [with_harmless_gaps(edit rng, permitted)],
    with_harmless_gaps(edit rng, message),
  )
  expect found.map(text => without_gaps(text)) == flagged(blocked, [permitted], message)
}
