// Compiles huge lists of several kinds, and checks each screen's size and its answers.

import bytes
import random
import wordscreen { Phrase, Placement }
import ./plain { check }

// Each has random phrases of `shortest` to `longest` letters, which folding leaves alone. A state
// may take `most_bytes`. The last two have over 2^24 states, and so need wider counts.
table Load | phrases: Int | first_letter: Int | letters: Int | shortest: Int | longest: Int
    | most_bytes: F64 {
  nested         | 1_000_000 | 0x61     | 2       | 12 | 40 | 2.8
  latin          | 1_000_000 | 0x61     | 26      | 4  | 12 | 4.0
  kana           | 1_000_000 | 0x3041   | 80      | 2  | 8  | 4.3
  ideographs     | 1_000_000 | 0x4e00   | 20_000  | 2  | 8  | 6.2
  unassigned     | 1_000_000 | 0x4_0000 | 600_000 | 2  | 8  | 15.0
  huge_in_tables | 800_000   | 0x61     | 4       | 24 | 40 | 3.1
  huge_in_lists  | 1_500_000 | 0x61     | 26      | 14 | 22 | 3.8
}

fn random_phrase(edit rng: random.Rng, load: Load) -> Text {
  var phrase = ""
  for _ in 0..rng.between(load.shortest, load.longest) {
    code = u32(load.first_letter + rng.below(load.letters))
    phrase.push_char(Char.of(code) else panic("none of these is a surrogate"))
  }

  phrase
}

// The bytes are counted by Stet, which rounds each list up a little, and not by the screen itself.
fn check_size(screen: wordscreen.Screen, load: Load) {
  size = F64(bytes.memory_size(screen) else panic("a screen is plain data"))
  per_state = size / F64(screen.state_count())
  Console.print("{load.name}: {screen.state_count()} states of {per_state.to_fixed(2)} bytes")
  check(per_state < load.most_bytes, "a state takes under {load.most_bytes} bytes")
  check(0.975 * size < F64(screen.size_in_bytes()) <= size, "size_in_bytes counts every table")
  if load is :huge_in_tables | :huge_in_lists {
    check(screen.state_count() > 1 << 24, "a state's number takes over three bytes")
  }
}

fn check_load(load: Load) {
  var rng = random.new(1)
  phrases = List.filled_by(load.phrases, _ => random_phrase(edit rng, load))
  (permitted, blocked) = (phrases[..load.phrases / 10], phrases[load.phrases / 10..])
  screen = wordscreen.compile(blocked.map(text => text[..]), permitted.map(text => text[..]))
  check_size(screen, load)

  message = List.filled_by(2000, _ => phrases[rng.below(phrases.size)]).join("")
  expected = plain.review(blocked, permitted, message)
  check(expected.size > 1000, "the message has plenty to find")
  check(screen.review(message) == expected, "the spans are those of a plain search")
}

fn check_bytes_per_state(name: Str, screen: wordscreen.Screen, most_bytes: F64) {
  per_state = F64(screen.size_in_bytes()) / F64(screen.state_count())
  Console.print("{name}: {screen.state_count()} states of {per_state.to_fixed(2)} bytes")
  check(per_state < most_bytes, "a state takes under {most_bytes} bytes")
}

// Each phrase is blocked as one word, and permitted as two.
fn check_spaced_exceptions() {
  var rng = random.new(1)
  permitted = List.filled_by(500_000, _ => {
    random_phrase(edit rng, :latin) + " " + random_phrase(edit rng, :latin)
  })

  blocked = permitted.map(text => text.replace(" ", ""))
  screen = wordscreen.compile(blocked.map(text => text[..]), permitted.map(text => text[..]))
  check_bytes_per_state("spaced", screen, Load.latin.most_bytes)
  for i in 0..permitted.size by 100 {
    check(screen.review(permitted[i]).is_empty(), "two words are excused")
    check(screen.review(blocked[i]).size == 1, "one word is flagged")
  }
}

fn with_any_placement(edit rng: random.Rng, texts: [Str]) -> List<Phrase> {
  texts.map(text => Phrase { text, placement: Placement.all[rng.below(4)] })
}

fn check_mixed_placements(load: Load, most_bytes: F64) {
  var rng = random.new(1)
  texts = List.filled_by(load.phrases, _ => random_phrase(edit rng, load))
  phrases = with_any_placement(edit rng, texts.map(text => text[..]))
  (permitted, blocked) = (phrases[..load.phrases / 10], phrases[load.phrases / 10..])
  screen = wordscreen.compile_placed(blocked, permitted)
  check_bytes_per_state("mixed {load.name}", screen, most_bytes)

  var message = "."
  for _ in 0..2000 {
    message.add(texts[rng.below(texts.size)] + if rng.chance(0.5) { "." } else { "" })
  }

  message.add(".")
  expected = plain.placed_review(
    blocked,
    permitted,
    message,
    at => message[at - 1] == '.' or message[at] == '.',
  )
  check(expected.size > 1000, "the message has plenty to find")
  check(screen.review(message) == expected, "the spans are those of a plain search")
}

// Each list has half of all the strings of up to 18 a's and b's, so few states share a chain.
fn check_varied_chains() {
  var rng = random.new(1)
  strings = List.filled_by((1 << 19) - 2, i => {
    (i + 2).to_radix(2, 0)[1..].replace("0", "a").replace("1", "b")
  })

  all = strings.map(text => text[..])
  screen = wordscreen.compile(all.filter(_ => rng.chance(0.5)), all.filter(_ => rng.chance(0.5)))
  check_bytes_per_state("varied", screen, 7.5)

  blocked = with_any_placement(edit rng, all.filter(_ => rng.chance(0.5)))
  permitted = with_any_placement(edit rng, all.filter(_ => rng.chance(0.5)))
  check_bytes_per_state("mixed varied", wordscreen.compile_placed(blocked, permitted), 16.5)
}

fn main() {
  for load in Load.all { check_load(load) }
  check_mixed_placements(:nested, 4.0)
  check_mixed_placements(:latin, 4.0)
  check_spaced_exceptions()
  check_varied_chains()
}
