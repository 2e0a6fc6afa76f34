// Runs a million phrases and some hostile messages through the package, and checks the answers
// against a plain set of the phrases.

import random
import wordscreen { Span }
import ./plain { check }

// Each has the first letter of a run that folding leaves alone, and the length of that run.
const scripts = [(0x61, 26), (0x430, 32), (0x5d0, 27), (0x3041, 80), (0x4e00, 3000)]
const longest_phrase = 12

fn random_word(edit rng: random.Rng, size: Size) -> Text {
  (first, letters) = scripts[rng.below(scripts.size)]
  var word = ""
  for _ in 0..size {
    letter = first + rng.below(1 + rng.below(letters))
    word.push_char(Char.of(u32(letter)) else panic("these are all letters"))
  }

  word
}

fn check_a_million_phrases() {
  var rng = random.new(1)
  blocked = List.filled_by(900_000, _ => random_word(edit rng, rng.between(4, longest_phrase - 2)))
  permitted = List.filled_by(100_000, i => random_word(edit rng, 1) + blocked[9 * i])
  screen = wordscreen.compile(blocked.map(text => text[..]), permitted.map(text => text[..]))
  Console.print("{screen.state_count()} states in {screen.size_in_bytes()} bytes")
  check(screen.size_in_bytes() < 4 * screen.state_count(), "a state takes under four bytes")

  var message = ""
  for _ in 0..5000 {
    message.add(blocked[rng.below(blocked.size)] + permitted[rng.below(permitted.size)])
    message.add(random_word(edit rng, 5))
  }

  expected = plain.review(blocked, permitted, message)
  check(screen.review(message) == expected, "the spans are those of a plain search")
}

// Each of these would take hours if its work grew with the square of its size.
fn check_hostile_messages() {
  size = 1_000_000
  run = "a".repeat(size)
  screen = wordscreen.compile(["a", run + "b"], ["aa"])
  check(screen.review(run + run).is_empty(), "every a is excused")
  check(screen.review(run + "b") == [Span { start: 0, end: size + 1 }], "a long phrase is found")

  short = wordscreen.compile(["rat"], [])
  for filler in [" ", "\u{200b}", "\u{301}\u{323}", "\u{fdfa}"] {
    check(
      short.review("x" + filler.repeat(size) + "rat").size == 1,
      "a phrase is found after {size} fillers",
    )
  }
}

fn main() {
  check_a_million_phrases()
  check_hostile_messages()
}
