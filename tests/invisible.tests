// Invisible characters, and the stretches, lines and slashes that count as invisible.

import random
import unicode
import wordscreen { Placement, Screen, Spacing, Span, compile }
import ./helpers {
  chars_with, flagged, invisibles, lines, marks, parts, placeholders, random_text, screen_of, spans,
  split_screen, without_gaps,
}

test "stretching or striking through hides no phrase, and spoils no exception" {
  screen = screen_of(["كلب", "rat"], ["pirate"])
  expect screen.review("كـلـب") == [Span { start: 0, end: 10 }]
  expect screen.review("r\u{336}a\u{336}t\u{336}") == [Span { start: 0, end: 9 }]
  expect screen.review("p\u{336}i\u{336}r\u{336}a\u{336}t\u{336}e\u{336}").is_empty()
  expect screen.review("rát").is_empty()
}

test "stretching and striking through are ignored in both lists" {
  expect flagged(["كـلب", "r\u{335}at"], ["pi\u{336}rate"], "كلب pirate rat") == ["كلب", "rat"]
  expect compile(["rat"], ["ـ\u{335}\u{336}"]) fails :blank_phrase(:permitted, 0)
}

test "underlining or slashing hides no phrase, and spoils no exception" {
  screen = screen_of(["rat", "a=b"], ["pirate"])
  line = each("\u{332}\u{333}\u{334}\u{335}\u{336}\u{337}\u{338}".char_list())
  expect screen.review("r{line}a{line}t{line}") == [Span { start: 0, end: 9 }]
  expect screen.star_out("r{line}a{line}t{line}") == "***"
  expect screen.review("p{line}i{line}r{line}a{line}t{line}e{line}").is_empty()
  expect screen.review("a≠b") == [Span { start: 0, end: 5 }]
  expect screen.review("rát").is_empty()
  expect screen_of(["{line}"]) fails :blank_phrase(:blocked, 0)
}

test "the controls for annotations and the place of a missing object hide no phrase" {
  screen = screen_of(["rat"])
  unseen = each('\u{fff9}', '\u{fffa}', '\u{fffb}', '\u{fffc}')
  expect screen.review("r{unseen}at") == [Span { start: 0, end: 6 }]
  expect screen.star_out("r{unseen}at") == "***"
  expect screen.review("r\u{fffd}at").is_empty()
  expect screen_of(["{unseen}"]) fails :blank_phrase(:blocked, 0)
}

test "Hangul's filler is invisible, so it keeps no words apart" {
  message = "go\u{3164}away"
  expect spans(compile(["go away"], []), message) == [(0, 9)]
  expect compile(["go away"], []).star_out(message) == "******"
  expect spans(compile(["go away"], [], :collapsed), message).is_empty()
}

test "text that direction controls reverse is clean, and comes back with those controls" {
  (screen, control) = (screen_of(["rat"]), each('\u{200f}', '\u{61c}'))
  message = "{control}t{control}a{control}r"
  expect screen.review(message).is_empty()
  expect screen.star_out(message) == message
}

fn all_invisibles() -> List<Char> {
  controls = chars_with("Control").filter(c => not c.is_space())
  chars_with("Default_Ignorable_Code_Point") + controls + "ـ{lines}{placeholders}".char_list()
}

test "no invisible character hides a phrase" {
  screen = screen_of(["rat"])
  for c in all_invisibles() {
    expect screen.review("{c}r{c}at") == [Span { start: c.utf8_size(), end: 3 + 2 * c.utf8_size() }]
  }
}

test "just the invisible characters are ignored, in every plane" {
  (invisible, screen) = (Set.of(all_invisibles()), compile(["11"], [], :collapsed))
  first = 0x1_0000 * each(0..17)
  chars = List.filled_by(0x1_0000, i => u32(first + i)).filter_map(code => Char.of(code))
  seen = chars.filter(c => not invisible.has(c) and not unicode.nfkd("{c}").contains("1"))
  expect screen.review(seen.map(c => "1{c}1.").join("")).is_empty()
  for c in chars.filter(c => invisible.has(c)) { expect screen.star_out("1{c}1") == "**" }
}

test "a character that Unicode spells with an invisible one counts as the rest of its spelling" {
  (invisible, spacing) = (Set.of(all_invisibles()), each(Spacing.all))
  chars = List.filled_by(0x3_0000, code => u32(code)).filter_map(code => Char.of(code))
  spelled = chars.filter(c => {
    not invisible.has(c) and unicode.nfkd("{c}").chars.any(part => invisible.has(part))
  })

  expect spelled.has('≠') and spelled.has('‗')
  for c in spelled {
    rest = unicode.nfkd("{c}").char_list().filter(part => not invisible.has(part))
    (whole, plain) = ("a{c}b", "a" + rest.map(part => "{part}").join("") + "b")
    for (phrase, message) in [(whole, plain), (plain, whole)] {
      expect spans(compile([phrase], [], spacing), message) == [(0, message.size)]
      expect spans(compile([phrase], [phrase], spacing), message).is_empty()
    }
  }
}

test "a character that Unicode spells with a stretch is found as just its marks" {
  chars = chars_with("Changes_When_NFKC_Casefolded")
  stretched = chars.filter(c => unicode.nfkd("{c}").contains("ـ"))
  expect stretched.size == 9
  for c in stretched {
    (message, plain) = ("ك\u{655}{c}ب", "ك\u{655}" + unicode.nfkd("{c}").replace("ـ", "") + "ب")
    expect flagged([plain], [], message) == [message]
    expect flagged([message], [], plain) == [plain]
  }
}

test "adding invisible characters to a message changes nothing that's flagged, however placed" (
  seed: u32,
) {
  var rng = random.new(seed)
  choices = random_text(edit rng, 6, parts + "=‗") + each("a ", "™ℹ ", "եւվև ", "👍🏽", marks + "  ")
  message = random_text(edit rng, 30, choices)
  texts = List
    .filled_by(12, _ => random_text(edit rng, rng.between(1, 2), choices))
    .filter(text => not without_gaps(text).replace("‗", "").is_empty())
  placements = texts.map(_ => Placement.all[rng.below(4)])
  screen = split_screen(texts, placements, 2 * texts.size / 3, each(Spacing.all))
  var padded = random_text(edit rng, rng.below(3), invisibles)
  for c in message.chars {
    padded.add("{c}" + random_text(edit rng, rng.below(3), invisibles))
  }

  expect visible_spans(screen, padded) == visible_spans(screen, message)
}

// Returns each span's ends, counted in visible characters.
fn visible_spans(screen: Screen, message: Str) -> List<(Int, Int)> {
  screen.review(message)
    .map(span => (visible_count(message[..span.start]), visible_count(message[..span.end])))
}

fn visible_count(text: Str) -> Int { text.char_list().count(c => not invisibles.contains("{c}")) }
