// Runs a million phrases and some hostile messages through the package, and checks the answers
// against a plain set of the phrases.

import random
import unix { Process }
import wordscreen { Phrase, Placement, Screen, Span }
import ./plain { check }

// Each has the first letter of a run that folding leaves alone, and the length of that run.
const scripts = [(0x61, 26), (0x430, 32), (0x5d0, 27), (0x3041, 80), (0x4e00, 3000)]
const longest_phrase = 12

fn random_word(edit rng: random.Rng, size: Size) -> Text {
  (first, letters) = scripts[rng.below(scripts.size)]
  var word = ""
  for _ in 0..size {
    letter = first + rng.below(1 + rng.below(letters))
    word.push_char(Char.of(u32(letter)) else panic("these are all letters"))
  }

  word
}

fn check_a_million_phrases() {
  var rng = random.new(1)
  blocked = List.filled_by(900_000, _ => random_word(edit rng, rng.between(4, longest_phrase - 2)))
  permitted = List.filled_by(100_000, i => random_word(edit rng, 1) + blocked[9 * i])
  screen = wordscreen.compile(blocked.map(text => text[..]), permitted.map(text => text[..]))
  Console.print("{screen.state_count()} states in {screen.size_in_bytes()} bytes")
  check(screen.size_in_bytes() < 4 * screen.state_count(), "a state takes under four bytes")

  var message = ""
  for _ in 0..5000 {
    message.add(blocked[rng.below(blocked.size)] + permitted[rng.below(permitted.size)])
    message.add(random_word(edit rng, 5))
  }

  expected = plain.review(blocked, permitted, message)
  check(screen.review(message) == expected, "the spans are those of a plain search")
}

// Unlike a clock's time, this doesn't grow while other programs have the processor.
fn processor_time() -> Duration {
  :ok(user, system, _) = Process.resource_usage() else panic("the system didn't say")
  Duration.from_ms((user + system) / 1000)
}

fn in_time<T>(job: Str, message: Str, limit: Duration, run: fn() -> T) -> T {
  started = processor_time()
  answer = run()
  taken = processor_time() - started
  Console.print("{job} {message.size} bytes took {taken}")
  check(taken < limit, "{job} a hostile message takes under {limit}")
  answer
}

fn review_in_time(screen: Screen, message: Str) -> List<Span> {
  in_time("reviewing", message, 10s, () => screen.review(message))
}

fn star_out_in_time(screen: Screen, message: Str) -> Text {
  in_time("starring out", message, 5s, () => screen.star_out(message))
}

// Each of these would take hours if its work grew with the square of its size.
fn check_hostile_messages() {
  size = 1_000_000
  run = "a".repeat(size)
  screen = wordscreen.compile(["a", run + "b"], ["aa"])
  check(review_in_time(screen, run + run).is_empty(), "every a is excused")
  check(
    review_in_time(screen, run + "b") == [Span { start: 0, end: size + 1 }],
    "a long phrase is found",
  )

  runs = List.filled_by(5000, i => run[..i + 1])
  nested = wordscreen.compile(runs, [runs[4999]])
  check(review_in_time(nested, run.repeat(4)).is_empty(), "5,000 phrases are excused at each place")

  // Without their spacing, all of these are at each place, but only the shortest is as typed.
  words = "a ".repeat(size)
  spaced = wordscreen.compile(["a"], runs)
  check(review_in_time(spaced, words).is_empty(), "5,000 exceptions are spaced differently")
  sentences = wordscreen.compile(runs, List.filled_by(5000, i => words[..2 * i + 1]))
  check(review_in_time(sentences, words).is_empty(), "5,000 exceptions are spaced as typed")
  check(
    review_in_time(wordscreen.compile(["a"], [words[..size] + "b", run]), words).size == size,
    "a long exception nearly matches at each place",
  )

  short = wordscreen.compile(["rat"], [])
  for filler in [
    " ",
    "\u{200b}",
    "\u{301}\u{323}",
    "\u{fdfa}",
    " \u{200b}",
    " \u{301} \u{323}",
    "\u{640}\u{fe77}",
    "≠\u{332}\u{fffc}",
    "™",
    "և",
    "👍🏽",
    " \u{1161}",
  ] {
    check(
      review_in_time(short, "x" + filler.repeat(size) + "rat").size == 1,
      "a phrase is found after {size} fillers",
    )
  }
}

fn placed(texts: [Str], placement: Placement) -> List<Phrase> {
  texts.map(text => Phrase { text, placement })
}

// In each of these, many phrases end at each place, and nearly all are in the wrong place.
fn check_misplaced_phrases() {
  size = 1_000_000
  run = "a".repeat(size)
  runs = List.filled_by(5000, i => run[..i + 1])
  for spacing in wordscreen.Spacing.all {
    words = wordscreen.compile_placed(placed(runs[..50], :whole_word), [], spacing)
    check(review_in_time(words, run).is_empty(), "no run is a whole word")
  }

  starts = wordscreen.compile_placed(placed(runs, :word_start) + placed(runs, :word_end), [])
  check(review_in_time(starts, "b" + run + "b").is_empty(), "5,000 phrases are in mid-word")

  // Half of the places are edges, but never both ends of a phrase.
  odd = wordscreen.compile_placed(placed(runs.filter(text => text.size % 2 == 1), :whole_word), [])
  check(review_in_time(odd, "aa ".repeat(size)).is_empty(), "2,500 phrases start in mid-word")

  a = placed(["a"], :anywhere)
  excuses = wordscreen.compile_placed(a, placed(runs, :word_start))
  check(review_in_time(excuses, "b" + run).size == size, "5,000 exceptions start in mid-word")

  sentence = "a" + " ba".repeat(size)
  spaced = wordscreen.compile_placed(
    a,
    placed(List.filled_by(5000, i => sentence[..3 * i + 1]), :whole_word),
  )
  check(
    review_in_time(spaced, sentence[2..]).size == size,
    "5,000 spaced exceptions start in mid-word",
  )

  whole = wordscreen.compile_placed(placed(["rat"], :whole_word), [])
  for (filler, words) in [("\u{301}\u{323}", 1), (" \u{301}", 2), ("\u{200b}", 1)] {
    check(
      review_in_time(whole, "x" + filler.repeat(size) + "rat rat").size == words,
      "a word goes on through {size} fillers, unless they have spacing",
    )
  }
}

// The longer list has five billion spans.
fn check_crowded_stars(spacing: wordscreen.Spacing) {
  size = 1_000_000
  run = "a".repeat(size)
  for count in [3, 5000] {
    screen = wordscreen.compile(List.filled_by(count, i => run[..i + 1]), [], spacing)
    check(star_out_in_time(screen, run) == "*".repeat(size), "{count} phrases give each a one star")
  }
}

// In each of these, starring out one phrase uncovers the next.
fn check_uncovered_phrases(spacing: wordscreen.Spacing) {
  count = 333_333
  blocked = placed(["ass"], :word_start)
    + placed(["tit"], :word_end)
    + placed(["ab", "rat", "x**"], :anywhere)
  screen = wordscreen.compile_placed(blocked, placed(["b ab", "pirate"], :anywhere), spacing)
  for (part, stars) in [("ass", "***"), ("tit", "***"), ("ab ", "** ")] {
    for times in [333, count] {
      check(
        star_out_in_time(screen, "A class, " + part.repeat(times) + ", a pirate")
          == "A class, " + stars.repeat(times) + ", a pirate",
        "a row of {times} is starred out, and nothing else",
      )
    }
  }

  shown = star_out_in_time(screen, "x".repeat(3 * count) + "rat")
  check(shown == "*".repeat(3 * count + 3), "stars complete a million phrases")

  filler = "\u{fdfa}".repeat(900_000)
  check(
    star_out_in_time(screen, filler + " " + "ass".repeat(30_000))
      == filler + " " + "***".repeat(30_000),
    "text that is slow to fold is only reviewed a few times",
  )
}

fn main() {
  check_a_million_phrases()
  check_hostile_messages()
  check_misplaced_phrases()
  for spacing in wordscreen.Spacing.all {
    check_crowded_stars(spacing)
    check_uncovered_phrases(spacing)
  }
}
