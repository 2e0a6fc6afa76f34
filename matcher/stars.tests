// The rounds that only a long message needs, on short ones. tests/stars.tests has the rest.

import random
import unicode
import ../tests/helpers { gaps, parts, random_text, split_screen, without_gaps }
import ./automaton { Automaton, max_chars }
import ./letters { Spacing }
import ./phrases { Phrases }
import ./words { Placement }

fn matcher_of(
  blocked: [Str],
  permitted: [Str],
  spacing: Spacing,
  placements: [Placement],
) -> Matcher {
  Matcher {
    automaton: Automaton(Phrases(blocked, permitted, spacing, max_chars, placements)),
    spacing,
  }
}

fn word_starts(blocked: [Str], permitted: [Str] = []) -> Matcher {
  matcher_of(blocked, permitted, each(Spacing.all), (blocked + permitted).map(_ => :word_start))
}

test "after the exact rounds, stars take the listed phrases that touch an uncovered one" {
  matcher = word_starts(["ass"], ["assist"])
  message = "A class, assassassassist, assist"
  expect star_out(matcher, message, 4) == "A class, *********assist, assist"
  expect star_out(matcher, message, 1) == "A class, ***************, assist"
}

test "listed phrases touch even if they share only a typed character" {
  expect star_out(word_starts(["as"]), "aßaßaßaßaß! Hi", 1) == "**********! Hi"
}

test "stars that complete one phrase after another reach farther, and take whole characters" {
  message = "e\u{301}".repeat(100) + "aaaaarat"

  // The third round finds the fourth a. The 100 bytes before that have three a's and touch 33 é's.
  expect star_out(matcher_of(["rat", "a**"], [], :ignored, []), message, 1)
    == "e\u{301}".repeat(67) + "*".repeat(41)
}

test "however few rounds are exact, no span is shown, and none is left but of stars" (seed: u32) {
  var rng = random.new(seed)
  choices = each("as ", "as*", "sß* \u{301}\u{200b}", parts + gaps + "*")
  texts = List
    .filled_by(8, _ => random_text(edit rng, rng.between(1, 3), choices))
    .filter(text => not without_gaps(text).is_empty())
  placements = texts.map(_ => Placement.all[rng.below(4)])
  (phrases, split, spacing) = (texts.map(text => text[..]), 2 * texts.size / 3, each(Spacing.all))
  screen = split_screen(texts, placements, split, spacing)
  matcher = matcher_of(phrases[..split], phrases[split..], spacing, placements)
  message = random_text(edit rng, 80, choices)
  shown = star_out(matcher, message, rng.below(3))
  expect screen.review(shown).all(span => readable(shown[span.start..span.end], []).is_empty())

  // What can be read is some of what was outside the spans, in the same order.
  outside = readable(message, screen.review(message))
  var at = 0
  for c in readable(shown, []) {
    expect outside[at..].has(c)
    at += (outside[at..].find(c) else 0) + 1
  }

  expect spacing_of(shown) == spacing_of(message)
}

// Returns the characters outside the spans, apart from stars and spacing.
fn readable(text: Str, hidden: [Span]) -> List<Char> {
  unicode.char_indices(text).filter_map(((at, c)) => {
    is_hidden = hidden.any(span => span.start <= at < span.end)
    if is_hidden or c == '*' or c.is_space() or c == '\u{2800}' { none } else { c }
  })
}

fn spacing_of(text: Str) -> List<Char> {
  text.char_list().filter(c => c.is_space() or c == '\u{2800}')
}
