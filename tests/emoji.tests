// Emoji that have parts: skin tones and flags.

import wordscreen { Spacing, Span, compile, compile_placed }
import ./helpers { anywhere, chars_with, flagged, placed_screen, screen_of, whole }

test "a span takes an emoji and its skin tone, and they give one star" {
  screen = screen_of(["🖕"])
  expect screen.review("hi 🖕🏽!") == [Span { start: 3, end: 11 }]
  expect screen.star_out("hi 🖕🏽!") == "hi *!"
  expect screen.star_out("👍🏽") == "👍🏽"
}

test "a skin tone still counts in a phrase, and hides no word" {
  screen = placed_screen([anywhere("👍🏿"), whole("ass")])
  expect screen.review("👍🏿") == [Span { start: 0, end: 8 }]
  expect screen.star_out("👍🏿") == "*"
  expect screen.review(each("👍", "👍🏽")).is_empty()
  expect screen.review("ass🏽").map(span => span.start) == [0]
}

test "a skin tone, an accent that doesn't compose and a phrase's outer spacing hide nothing" {
  expect flagged(["👎", "rat"], [], "👎🏽 rat\u{301}") == ["👎🏽", "rat\u{301}"]
  expect compile([" rat "], [], :collapsed).review("pirate") == [Span { start: 2, end: 5 }]
}

const skin_tones = "🏻🏼🏽🏾🏿"

test "whichever part of a colored emoji is blocked, its span and its one star take all of it" {
  (tone, spacing) = (each(skin_tones.char_list()), each(Spacing.all))
  emoji = chars_with("Emoji_Modifier_Base")
  phrases = each(emoji.map(c => "{c}"), emoji.map(c => "{c}{tone}"), ["{tone}"])
  screen = compile(phrases.map(text => text[..]), [], spacing)
  for c in emoji {
    for colored in ["{c}{tone}", "{c}\u{fe0f}{tone}\u{200d}", "{c}\u{332}{tone}\u{20e0}"] {
      expect screen.review("a{colored}!") == [Span { start: 1, end: 1 + colored.size }]
      expect screen.star_out("a{colored}{colored} b") == "a** b"
    }
  }
}

test "a skin tone that colors nothing is a character of its own" {
  (tone, before) = (each(skin_tones.char_list()), each("", "a", "👍 ", "👍🏽", "💩", "™"))
  message = "{before}{tone}ass"
  spacing = each(Spacing.all)
  expect compile_placed([whole("ass")], [], spacing).star_out(message) == "{before}{tone}***"
  expect compile(["{tone}a"], [], spacing).star_out(message) == "{before}**ss"
}

test "one flag can be found across two others" {
  screen = screen_of(["🇮🇸"])
  expect screen.review("🇫🇮🇸🇪") == [Span { start: 4, end: 12 }]
  expect screen.star_out("🇫🇮🇸🇪") == "🇫**🇪"
}
