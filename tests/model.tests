// Compares the package with a model of SPEC.md that shares no code with it.

import random
import wordscreen { Placement, Screen, Spacing, Span }
import ./helpers { split_screen }

// Things that a visitor might type, and what each is without its case or style. Any kind of spacing
// means a space, and what's invisible means nothing.
table Key       | typed: Str          | meaning: Str {
  a             | "a"                 | "a"
  capital_a     | "A"                 | "a"
  s             | "s"                 | "s"
  sharp_s       | "ß"                 | "ss"
  ya            | "я"                 | "я"
  capital_ya    | "Я"                 | "я"
  accented      | "A\u{301}"          | "á"
  space         | " "                 | " "
  wide_space    | "\u{3000}"          | " "
  new_line      | "\n"                | " "
  braille_blank | "\u{2800}"          | " "
  zero_width    | "\u{200b}"          | ""
  control       | "\u{1}"             | ""
  tag           | "\u{e0061}"         | ""
  annotation    | "\u{fff9}"          | ""
  object        | "\u{fffc}"          | ""
  stretch       | "\u{640}"           | ""
  stroke        | "\u{336}"           | ""
  underline     | "\u{332}"           | ""
  slash         | "\u{338}"           | ""
  wide_a        | "Ａ"                | "a"
  bold_a        | "𝐚"                 | "a"
  composed      | "\u{e1}"            | "á"
  split_accent  | "a\u{ad}\u{301}"    | "á"
  q             | "q"                 | "q"
  accented_q    | "Q\u{301}"          | "q\u{301}"
  diaeresis     | "\u{a8}"            | " \u{308}"
  f             | "f"                 | "f"
  ligature      | "ﬁ"                 | "fi"
  dotted_i      | "İ"                 | "i"
  capital_i     | "I"                 | "i"
  dotless_i     | "ı"                 | "ı"
  styled_i      | "𝚤"                 | "ı"
  alpha         | "α"                 | "α"
  capital_alpha | "Α"                 | "α"
  tonos         | "ά"                 | "ά"
  split_tonos   | "Α\u{301}"          | "ά"
  breathing     | "ἄ"                 | "ἄ"
  iota          | "Ι"                 | "ι"
  dialytika     | "Ϊ"                 | "ϊ"
  both_accents  | "ΐ"                 | "ΐ"
  split_accents | "Ϊ\u{301}"          | "ΐ"
  yech          | "Ե"                 | "ե"
  yiwn          | "ւ"                 | "ւ"
  vew           | "Վ"                 | "վ"
  yech_yiwn     | "և"                 | "եւ"
  men_yech      | "ﬔ"                 | "մե"
  syllable      | "\u{bc14}"          | "바"
  jamo          | "\u{1107}\u{1161}"  | "바"
  long_syllable | "발"                | "발"
  kana          | "バ"                | "バ"
  narrow_kana   | "ﾊﾞ"                | "バ"
  emoji         | "💩"                | "💩"
  styled_emoji  | "💩\u{fe0f}"        | "💩"
  thumb         | "👍"                | "👍"
  tanned_thumb  | "👍🏽"                | "👍🏽"
  dark_thumb    | "👍\u{fe0f}🏿"      | "👍🏿"
  t             | "t"                 | "t"
  circled_m     | "Ⓜ"                 | "m"
  trade_mark    | "™"                 | "tm"
  information   | "ℹ\u{fe0f}"         | "i"
  ideograph     | "\u{20001}"         | "\u{20001}"
  period        | "."                 | "."
  equal         | "="                 | "="
  unequal       | "≠"                 | "="
  one           | "1"                 | "1"
  raised_two    | "²"                 | "2"
  keycap        | "1\u{fe0f}\u{20e3}" | "1\u{20e3}"
  arabic_three  | "\u{663}"           | "\u{663}"
  half          | "½"                 | "1\u{2044}2"
  hindi         | "\u{92e}\u{940}"    | "\u{92e}\u{940}"
  thai          | "\u{e01}\u{e34}"    | "\u{e01}\u{e34}"
  long_vowel    | "ｰ"                 | "ー"
  star          | "*"                 | "*"
}

// What a character counts as in finding a blocked phrase.
table bare(char: Char) -> Char {
  'ά'        => 'α'
  'ϊ' or 'ΐ' => 'ι'
  'ı'        => 'i'
  else       => char
}

type Role = letter | digit | mark | alone

// What a compared character is in a word. Those that stand alone have an edge on each side.
table role(char: Char) -> Role {
  '1' or '2' or '\u{663}'                  => :digit
  '\u{301}' or '\u{308}' or '\u{20e3}' or '\u{940}' or '\u{e34}' => :mark
  ' ' or '.' or '=' or '*' or '💩' or '\u{2044}' => :alone
  '👍' or '🏽' or '🏿'                     => :alone
  'バ' or 'ー' or '\u{20001}' or '\u{e01}' => :alone
  else                                     => :letter
}

// Generated phrases only have these few keys, so that they often occur in a generated message.
const common_keys: List<Key> = [
  :a,
  :capital_a,
  :s,
  :sharp_s,
  :ya,
  :capital_ya,
  :accented,
  :space,
  :wide_space,
]

type CommonKey = Key where common_keys.has(it)
type Phrase = List<CommonKey> where it.size <= 4
type Phrases = List<Phrase> where it.size <= 8
type Message = List<CommonKey> where it.size <= 40

fn typed(keys: [Key]) -> Text { keys.map(key => key.typed).join("") }

// A character that is compared, with the place of the key that it came from.
data Compared { char: Char, previous: Char?, key: Int, follows_spacing: Bool, is_emoji: Bool }

fn compared(keys: [Key], spacing: Spacing) -> List<Compared> {
  var chars = List<Compared>(), follows_spacing = false
  for i, key in keys {
    for char in key.meaning.chars {
      follows_word = not chars.is_empty() and not follows_spacing
      if char != ' ' or (spacing is :collapsed and follows_word) {
        is_emoji = key is :trade_mark | :information
        previous = chars.last()?.char
        chars.push(Compared { char, previous, key: i, follows_spacing, is_emoji })
      }

      follows_spacing = char == ' '
    }
  }

  if chars.last()?.char == ' ' { _ = chars.pop() }
  chars
}

// Where a message has ե and then ւ or վ, it might as well have had the other.
fn is_either_half(listed: Compared, seen: Compared) -> Bool {
  seen.previous == 'ե' and seen.char is 'ւ' | 'վ' and listed.char is 'ւ' | 'վ'
}

fn is_found_as(phrase: [Compared], text: [Compared]) -> Bool {
  if phrase.size != text.size { return false }
  for i, seen in text {
    if bare(phrase[i].char) != bare(seen.char) and not is_either_half(phrase[i], seen) {
      return false
    }
  }

  true
}

fn is_excused_by(phrase: [Compared], text: [Compared]) -> Bool {
  if phrase.size != text.size { return false }
  for i, seen in text {
    is_respelled = is_either_half(phrase[i], seen) and not seen.follows_spacing
    if phrase[i].char != seen.char and not is_respelled { return false }
    if i > 0 and phrase[i].follows_spacing != seen.follows_spacing { return false }
  }

  true
}

// A mark has the role of the character that it's on, which may be a space.
fn role_at(text: [Compared], at: Int) -> Role {
  own = role(text[at].char)
  if own is not :mark { return own }
  if at == 0 or text[at].follows_spacing { :alone } else { role_at(text, at - 1) }
}

fn is_edge(text: [Compared], at: Int) -> Bool {
  if at == 0 or at == text.size or text[at].follows_spacing { return true }
  if text[at - 1].is_emoji or text[at].is_emoji { return text[at - 1].key != text[at].key }
  (role_at(text, at - 1), role_at(text, at)) is not (:letter, :letter) | (:digit, :digit)
}

fn fits(placement: Placement, text: [Compared], start: Int, end: Int) -> Bool {
  match placement {
    :anywhere => true
    :word_start => is_edge(text, start)
    :word_end => is_edge(text, end)
    :whole_word => is_edge(text, start) and is_edge(text, end)
  }
}

data Listed { keys: List<Key>, placement: Placement }

fn occurrences(
  phrases: [Listed],
  text: [Compared],
  spacing: Spacing,
  matches: fn([Compared], [Compared]) -> Bool,
) -> List<(Int, Int)> {
  var found = List<(Int, Int)>()
  for listed in phrases {
    phrase = compared(listed.keys, spacing)
    for start in 0..text.size {
      if matches(phrase, text[start..].first_items(phrase.size))
          and fits(listed.placement, text, start, start + phrase.size) {
        found.push((start, start + phrase.size))
      }
    }
  }

  found
}

fn model_review(
  blocked: [Listed],
  permitted: [Listed],
  message: [Key],
  spacing: Spacing,
) -> List<Span> {
  text = compared(message, spacing)
  excuses = occurrences(permitted, text, spacing, is_excused_by)
  var spans = List<Span>()
  for (start, end) in occurrences(blocked, text, spacing, is_found_as) {
    if excuses.any(((from, to)) => from <= start and end <= to) { continue }

    // A span takes the invisible characters that follow it.
    var next = text[end - 1].key + 1
    while next < message.size and message[next].meaning.is_empty() { next += 1 }
    before = typed(message[..text[start].key])
    spans.push_unique(Span { start: before.size, end: typed(message[..next]).size })
  }

  spans.sorted_by(span => (span.start, span.end))
}

fn placed(edit rng: random.Rng, phrases: [List<Key>], choices: [Placement]) -> List<Listed> {
  phrases.map(keys => Listed { keys, placement: choices[rng.below(choices.size)] })
}

fn listed_screen(blocked: [Listed], permitted: [Listed], spacing: Spacing) -> Screen {
  all = blocked + permitted
  texts = all.map(listed => typed(listed.keys))
  split_screen(texts, all.map(listed => listed.placement), blocked.size, spacing)
}

fn placed_review(
  blocked: [Listed],
  permitted: [Listed],
  message: [Key],
  spacing: Spacing,
) -> List<Span> {
  listed_screen(blocked, permitted, spacing).review(typed(message))
}

// Tries the lists as they are, and then with placements. Blank phrases are left out, since they're
// refused.
fn expect_model_review(
  edit rng: random.Rng,
  any_blocked: [List<Key>],
  any_permitted: [List<Key>],
  message: [Key],
  spacing: Spacing,
) {
  blocked = any_blocked.filter(keys => not compared(keys, spacing).is_empty())
  permitted = any_permitted.filter(keys => not compared(keys, spacing).is_empty())
  (blocked_texts, permitted_texts) = (blocked.map(typed), permitted.map(typed))
  screen = wordscreen.compile(
    blocked_texts.map(text => text[..]),
    permitted_texts.map(text => text[..]),
    spacing,
  )
  expect screen.review(typed(message)) == model_review(
    placed(edit rng, blocked, [:anywhere]),
    placed(edit rng, permitted, [:anywhere]),
    message,
    spacing,
  )

  choices = if rng.chance(0.3) { Placement.all[rng.below(4)..][..1] } else { Placement.all[..] }
  (blocks, permits) =
    (placed(edit rng, blocked, choices), placed(edit rng, permitted, Placement.all))
  expect placed_review(blocks, permits, message, spacing)
    == model_review(blocks, permits, message, spacing)
}

fn random_keys(edit rng: random.Rng, size: Size, choices: [Key]) -> List<Key> {
  List.filled_by(size, _ => choices[rng.below(choices.size)])
}

// Cuts a phrase from the message, so that it's sure to occur, and types it another way.
fn retyped_part(edit rng: random.Rng, message: [Key], longest: Size) -> List<Key> {
  message[rng.below(message.size)..].first_items(1 + rng.below(longest)).map(key => {
    alike = Key.all.filter(other => other.meaning == key.meaning)
    alike[rng.below(alike.size)]
  })
}

test "review agrees with the model" (
  blocked: Phrases,
  permitted: Phrases,
  message: Message,
  seed: u32,
) {
  var rng = random.new(seed)
  expect_model_review(
    edit rng,
    blocked.map(keys => keys.map(key => key)),
    permitted.map(keys => keys.map(key => key)),
    message.map(key => key),
    each(Spacing.all),
  )
}

test "review agrees with the model where phrases crowd together" (seed: u32) {
  var rng = random.new(seed)
  choices = if each(true, false) { common_keys } else { random_keys(edit rng, 8, Key.all) }
  message = random_keys(edit rng, 24, choices)
  phrases = List.filled_by(12, _ => retyped_part(edit rng, message, 4))
  expect_model_review(edit rng, phrases[..6], phrases[6..], message, each(Spacing.all))
}

fn bare_meaning(key: Key) -> List<Char> { key.meaning.char_list().map(bare) }

// Now and then, leaves out a space, puts one in, or types a letter that is found as the same one.
fn misspelled(edit rng: random.Rng, keys: [Key]) -> List<Key> {
  keys.flat_map(key => {
    alike = Key.all.filter(other => bare_meaning(other) == bare_meaning(key))
    if rng.chance(0.2) { return random_keys(edit rng, 1, alike) }
    if rng.chance(0.8) { return [key] }
    if key.meaning == " " { List<Key>() } else { [key, Key.space] }
  })
}

test "review agrees with the model where exceptions nearly match" (seed: u32) {
  var rng = random.new(seed)
  choices = random_keys(edit rng, 1 + rng.below(4), Key.all) + [Key.space]
  message = misspelled(edit rng, random_keys(edit rng, 30, choices))
  parts = List.filled_by(14, i => retyped_part(edit rng, message, if i < 6 { 3 } else { 8 }))
  phrases = parts.map(keys => misspelled(edit rng, keys))
  expect_model_review(edit rng, phrases[..6], phrases[6..], message, each(Spacing.all))
}

test "review agrees with the model on the spellings of և" (seed: u32) {
  var rng = random.new(seed)
  choices: List<Key> = [:yech, :yiwn, :vew, :yech_yiwn, :men_yech, :s, :space, :zero_width]
  phrases = List.filled_by(10, _ => random_keys(edit rng, 1 + rng.below(3), choices))
  message = random_keys(edit rng, 40, choices)
  expect_model_review(edit rng, phrases[..4], phrases[4..], message, each(Spacing.all))
}

// A list of over 8,000 characters is sorted, unless it has a phrase of over 1,000.
test "review agrees with the model on long lists, however their states are numbered" {
  var rng = random.new(each(0..3))
  message = random_keys(edit rng, 400, Key.all)
  var phrases = List.filled_by(2400, i => {
    if i % 10 == 0 { retyped_part(edit rng, message, 6) } else { random_keys(edit rng, 8, Key.all) }
  })

  spacing = each(Spacing.all)
  expect phrases.sum(keys => compared(keys, spacing).size) > 12_000
  if each(false, true) { phrases.push(List.filled(1001, Key.a)) }
  expect_model_review(edit rng, phrases[..1800], phrases[1700..], message, spacing)
}

// Their lengths take several windows of 64.
test "review agrees with the model where long phrases end at one place" (seed: u32) {
  var rng = random.new(seed)
  breaks = each(0.02, 0.3)
  message = List.filled_by(220, _ => if rng.chance(breaks) { Key.space } else { Key.a })
  phrases = List.filled_by(10, i => {
    if i < 6 {
      List.filled(1 + rng.below(150), Key.a)
    } else {
      retyped_part(edit rng, message, 150)
    }
  })

  expect_model_review(edit rng, phrases[..7], phrases[5..], message, each(Spacing.all))
}

// Gives some of the phrases a placement that fits in fewer places.
fn narrowed(edit rng: random.Rng, phrases: [Listed]) -> List<Listed> {
  phrases.map(listed => {
    choices = Placement.all.filter(
      other => listed.placement is :anywhere or other == listed.placement or other is :whole_word
    )
    Listed { ..listed, placement: choices[rng.below(choices.size)] }
  })
}

test "narrowing a blocked phrase adds no span, and narrowing an exception removes none" (
  seed: u32,
) {
  var rng = random.new(seed)
  spacing = each(Spacing.all)
  message = random_keys(edit rng, 30, random_keys(edit rng, 3, Key.all) + [Key.a, Key.space])
  parts = List
    .filled_by(14, i => retyped_part(edit rng, message, 2 + i / 2))
    .filter(keys => not compared(keys, spacing).is_empty())
  phrases = placed(edit rng, parts, Placement.all)
  (blocked, permitted) = (phrases[..phrases.size / 2], phrases[phrases.size / 2..])
  spans = placed_review(blocked, permitted, message, spacing)
  fewer = placed_review(narrowed(edit rng, blocked), permitted, message, spacing)
  more = placed_review(blocked, narrowed(edit rng, permitted), message, spacing)
  expect fewer.all(span => spans.has(span)) and spans.all(span => more.has(span))
}

// Each key is one character, with any marks or skin tone that it has.
fn model_star_out(
  blocked: [Listed],
  permitted: [Listed],
  message: [Key],
  spacing: Spacing,
) -> List<Key> {
  spans = model_review(blocked, permitted, message, spacing)
  var shown = List<Key>(), at = 0
  for key in message {
    if key.meaning == " " or not spans.any(span => span.start <= at < span.end) {
      shown.push(key)
    } else if not key.meaning.is_empty() {
      shown.push(:star)
    }

    at += key.typed.size
  }

  if shown == message { shown } else { model_star_out(blocked, permitted, shown, spacing) }
}

test "starring out agrees with the model" (seed: u32) {
  var rng = random.new(seed)
  spacing = each(Spacing.all)
  others = each([Key.a, Key.s], [Key.a, Key.space], [Key.star, Key.space])
  message = random_keys(edit rng, 30, random_keys(edit rng, 1 + rng.below(5), Key.all) + others)
  parts = List
    .filled_by(10, i => retyped_part(edit rng, message, 2 + i / 2))
    .filter(keys => not compared(keys, spacing).is_empty())
  phrases = placed(edit rng, parts, Placement.all)
  (blocked, permitted) = (phrases[..phrases.size / 2], phrases[phrases.size / 2..])
  expect listed_screen(blocked, permitted, spacing).star_out(typed(message))
    == typed(model_star_out(blocked, permitted, message, spacing))
}
