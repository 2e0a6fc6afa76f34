// What the tests of the package's calls share.

import random
import unicode
import wordscreen { Phrase, Placement, Screen, Spacing, compile, compile_placed }

pub fn anywhere(text: Str) -> Phrase { Phrase { text, placement: :anywhere } }
pub fn start(text: Str) -> Phrase { Phrase { text, placement: :word_start } }
pub fn end(text: Str) -> Phrase { Phrase { text, placement: :word_end } }
pub fn whole(text: Str) -> Phrase { Phrase { text, placement: :whole_word } }

// A test that calls either of these is run with each kind of spacing.
pub fn screen_of(blocked: [Str], permitted: [Str] = []) -> Screen {
  compile(blocked, permitted, each(Spacing.all))
}

pub fn placed_screen(blocked: [Phrase], permitted: [Phrase] = []) -> Screen {
  compile_placed(blocked, permitted, each(Spacing.all))
}

// Blocks the first few texts and permits the rest, each with its own placement.
pub fn split_screen(
  texts: [Text],
  placements: [Placement],
  blocked_count: Size,
  spacing: Spacing,
) -> Screen {
  phrases = List.filled_by(texts.size, i => Phrase { text: texts[i], placement: placements[i] })
  compile_placed(phrases[..blocked_count], phrases[blocked_count..], spacing)
}

pub fn spans(screen: Screen, message: Str) -> List<(Int, Int)> {
  screen.review(message).map(span => (span.start, span.end))
}

// Returns the text of each span, with spacing ignored.
pub fn flagged(blocked: [Str], permitted: [Str], message: Str) -> List<Text> {
  compile(blocked, permitted).review(message).map(span => "{message[span.start..span.end]}")
}

pub fn random_text(edit rng: random.Rng, size: Size, choices: Str) -> Text {
  chars = choices.char_list()
  List.filled_by(size, _ => "{chars[rng.below(chars.size)]}").join("")
}

pub fn chars_with(property: Str) -> List<Char> {
  ranges = unicode.property_ranges(property) else panic("Unicode has this property")
  var chars = List<Char>()
  for i in 0..ranges.size by 2 {
    for code in ranges[i]..=ranges[i + 1] {
      chars.push(Char.of(u32(code)) else panic("{code} is a surrogate"))
    }
  }

  chars
}

// Some of the characters that are invisible, though Unicode doesn't call them ignorable.
pub const lines = "\u{332}\u{333}\u{334}\u{335}\u{336}\u{337}\u{338}"
pub const placeholders = "\u{fff9}\u{fffa}\u{fffb}\u{fffc}"

// These letters and marks compose, change places or fold to something else when they meet.
pub const marks = "\u{1161}\u{11af}\u{bc6}\u{bbe}\u{64e}\u{651}\u{301}\u{307}\u{323}\u{345}"
  + "\u{ff9e}\u{3099}\u{110ba}"

pub const parts = "aI<≮ßﾊハカ바\u{1107}\u{b95}\u{628}\u{a8}\u{11099}💩" + marks

pub const invisibles = "\u{200b}\u{fe0f}\u{1160}\u{e0061}\u{640}" + lines + placeholders
pub const gaps = " \n\u{3000}\u{2800}" + invisibles

pub fn without_gaps(text: Str) -> Text {
  text.char_list().filter(c => not gaps.char_list().has(c)).map(c => "{c}").join("")
}
