// Compares the package with a model of SPEC.md that shares no code with it.

import random
import wordscreen { Span }

// A few things that a visitor might type, and what is left of each without case and spacing.
table Key    | typed: Str | meaning: Str {
  a          | "a"        | "a"
  capital_a  | "A"        | "a"
  s          | "s"        | "s"
  sharp_s    | "ß"        | "ss"
  ya         | "я"        | "я"
  capital_ya | "Я"        | "я"
  accented   | "A\u{301}" | "á"
  space      | " "        | ""
  wide_space | "\u{3000}" | ""
}

type Phrase = List<Key> where it.size <= 4
type Phrases = List<Phrase> where it.size <= 8
type Message = List<Key> where it.size <= 40

fn typed(keys: [Key]) -> Text { keys.map(key => key.typed).join("") }
fn meaning(keys: [Key]) -> List<Char> { keys.flat_map(key => key.meaning.char_list()) }

fn occurrences(phrases: [Phrase], text: [Char]) -> List<(Int, Int)> {
  var found = List<(Int, Int)>()
  for phrase in phrases.map(keys => meaning(keys)) {
    for start in 0..text.size {
      if text[start..].first_items(phrase.size) == phrase {
        found.push((start, start + phrase.size))
      }
    }
  }

  found
}

fn model_review(blocked: [Phrase], permitted: [Phrase], message: [Key]) -> List<Span> {
  var key_of_char = List<Int>()
  for i, key in message { key_of_char.grow_by(key.meaning.char_count(), i) }

  excuses = occurrences(permitted, meaning(message))
  var spans = List<Span>()
  for (start, end) in occurrences(blocked, meaning(message)) {
    if excuses.any(((from, to)) => from <= start and end <= to) { continue }
    before = typed(message[..key_of_char[start]])
    through = typed(message[..key_of_char[end - 1] + 1])
    spans.push_unique(Span { start: before.size, end: through.size })
  }

  spans.sorted_by(span => (span.start, span.end))
}

fn expect_model_review(blocked: [Phrase], permitted: [Phrase], message: [Key]) {
  blocked_texts = blocked.map(keys => typed(keys))
  permitted_texts = permitted.map(keys => typed(keys))
  screen =
    wordscreen.compile(blocked_texts.map(text => text[..]), permitted_texts.map(text => text[..]))
  expect screen.review(typed(message)) == model_review(blocked, permitted, message)
}

fn not_blank(phrases: [Phrase]) -> List<Phrase> {
  phrases.filter(keys => not meaning(keys).is_empty())
}

test "review agrees with the model" (blocked: Phrases, permitted: Phrases, message: Message) {
  expect_model_review(not_blank(blocked), not_blank(permitted), message)
}

// Phrases that are cut from the message are sure to occur, and often overlap.
test "review agrees with the model where phrases crowd together" (seed: u32) {
  var rng = random.new(seed)
  message = List.filled_by(24, _ => Key.all[rng.below(Key.all.size)])
  phrases =
    List<Phrase>.filled_by(12, _ => copy message[rng.below(24)..].first_items(1 + rng.below(4)))
  expect_model_review(not_blank(phrases[..6]), not_blank(phrases[6..]), message)
}
