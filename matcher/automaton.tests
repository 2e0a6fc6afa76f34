import random
import ./folding
import ./helpers { read_back }
import ./letters { exact_text }

// Tries every stretch of the text that is no longer than a phrase.
fn plain_find(phrases: [Text], text: [Char]) -> List<Span> {
  wanted = Set.of(phrases.map(phrase => phrase.char_list()))
  longest = phrases.map(phrase => phrase.char_count()).max() else 0
  var found = List<Span>()
  for end in 1..=text.size {
    for start in max(0, end - longest)..end {
      if wanted.has(text[start..end]) { found.push(Span { start, end }) }
    }
  }

  found
}

// Each list is in the order of their ends, and then their starts. `permitted` has only the longest
// for each end.
data Matches { blocked: List<Span> = [], permitted: List<Span> = [] }

fn Automaton.find_all(self, text: [u32]) -> Matches {
  var matches = Matches {}
  for last, chain in @endings(text, :bare) {
    (sets, end) = (@chains().sets, last + 1)
    longest = @chains().permitted(chain, :anywhere)
    if longest > 0 { matches.permitted.push(Span { start: end - longest, end }) }
    for length in read_back(sets, @chains().blocked(chain, :anywhere)).flatten() {
      matches.blocked.push(Span { start: end - length, end })
    }
  }

  matches
}

fn automaton_of(
  blocked: [Text],
  permitted: [Text],
  spacing: Spacing = :ignored,
  placements: [Placement] = [],
) -> Automaton {
  Automaton(
    Phrases(
      blocked.map(text => text[..]),
      permitted.map(text => text[..]),
      spacing,
      max_chars,
      placements,
    )
  )
}

fn folded(text: Str, spacing: Spacing = :ignored) -> List<u32> {
  folding.fold_message(text, spacing).chars
}

fn expect_plain_matches(blocked: List<Text>, permitted: List<Text>, text: Str) {
  chars = text.char_list()
  matches = automaton_of(blocked, permitted).find_all(folded(text))
  expect matches.blocked == plain_find(blocked, chars)
  var longest = plain_find(permitted, chars)
  longest.dedup_by(span => span.end)
  expect matches.permitted == longest
}

// Low letters are much the commonest, so phrases overlap even in a large alphabet.
fn random_ideographs(edit rng: random.Rng, size: Size, letters: Size) -> Text {
  var text = ""
  for _ in 0..size {
    letter = rng.below(if rng.chance(0.7) { min(letters, 3) } else { letters })
    text.push_char(Char.of(u32(0x4e00 + letter)) else panic("these are all ideographs"))
  }

  text
}

// A phrase's first letter may fold differently in a message, after ե or after that and spacing.
fn readings(phrase: Str, spacing: Spacing) -> List<List<u32>> {
  letters = folded(phrase, spacing)
  firsts = ["", "ե", "ե "].map(lead => folded(lead + phrase.trim())[Int(not lead.is_empty())])
  firsts.map(first => [first] + letters[1..])
}

// Works out what the states should stand for, from the phrases alone. They're in the order of their
// symbols, read backward.
fn meaning_of(
  automaton: Automaton,
  blocked: [Text],
  permitted: [Text],
  spacing: Spacing,
  placements: [Placement],
) -> Meaning {
  var meaning = Meaning {
    spacing,
    blocked: [[], [], [], []],
    permitted: [[], [], [], []],
    possible: [],
    texts: [],
  }

  for i, text in blocked {
    for letters in readings(text, spacing) {
      meaning.blocked[Int(placements[i])].push(letters.map(letter => bare(letter)))
    }
  }

  for i, text in permitted {
    for letters in readings(text, spacing) {
      meaning.permitted[Int(placements[blocked.size + i])].push(exact_text(letters))
      meaning.possible.push(letters.map(letter => bare(letter)))
    }
  }

  var prefixes = Set<List<u32>>.of([[]])
  for phrase in meaning.blocked.flatten() + meaning.permitted.flatten() + meaning.possible {
    for size in 1..=phrase.size { prefixes.add(copy phrase[..size]) }
  }

  meaning.texts = prefixes.keys()
    .sorted_by(text => text.reversed().map(char => automaton.alphabet.symbol_of(char)))
  meaning
}

// This is what the proof that every phrase is found has to take for granted.
fn expect_right_tables(
  edit rng: random.Rng,
  blocked: [Text],
  permitted: [Text],
  spacing: Spacing = :ignored,
) {
  choices = Placement.all.first_items(each(1, 4))
  placements = List.filled_by(blocked.size + permitted.size, _ => choices[rng.below(choices.size)])
  automaton = automaton_of(blocked, permitted, spacing, placements)
  meaning = meaning_of(automaton, blocked, permitted, spacing, placements)
  expect_right_states(automaton, meaning)

  // No phrase has the last two characters, which stand for all the others.
  for char in Set.of(meaning.texts.flatten() + ['-', 0x9fff]) {
    expect_right_steps(automaton, meaning, char)
  }
}

// Only a claim can call a spec function, so these two run the very words that the proof has.
fn expect_right_states(automaton: Automaton, meaning: Meaning) {
  tested claim automaton.has_right_states(meaning)

  expect automaton.state_count == meaning.texts.size
}

fn expect_right_steps(automaton: Automaton, meaning: Meaning, char: u32) {
  tested claim automaton.steps_rightly(meaning.texts, char)

  expect (automaton.alphabet.symbol_of(char) != 0) == meaning.texts.any(text => text.has(char))
}

test "compiling makes the tables that the proof needs" (seed: u32) {
  var rng = random.new(seed)
  letters = 1 + rng.below(4)
  phrases =
    List.filled_by(rng.below(16), _ => random_ideographs(edit rng, 1 + rng.below(6), letters))
  expect_right_tables(edit rng, phrases[phrases.size / 3..], phrases[..phrases.size / 2])
}

test "compiling makes those tables for phrases that have several texts" (seed: u32) {
  var rng = random.new(seed)
  parts = each(["a", " a", "α", "ά ", "i", "ı"], ["ե", "ե ", "ւ", "վ", " վ", "և"])
  phrases = List.filled_by(rng.below(12), _ => {
    List.filled_by(1 + rng.below(4), _ => "{parts[rng.below(parts.size)]}").join("")
  })

  expect_right_tables(
    edit rng,
    phrases[phrases.size / 2..],
    phrases[..2 * phrases.size / 3],
    each(Spacing.all),
  )
}

test "the example from Aho and Corasick's paper" {
  automaton = automaton_of(["he", "she", "hers"], ["his", "she"])
  matches = automaton.find_all(folded("ushers"))
  expect automaton.state_count == 10
  expect matches.blocked.map(span => (span.start, span.end)) == [(1, 4), (2, 4), (2, 6)]
  expect matches.permitted == [Span { start: 1, end: 4 }]
}

test "an automaton with no phrases finds nothing" {
  expect automaton_of([], []).find_all(folded("any")) == Matches {}
}

test "small automata agree with trying every stretch" (seed: u32) {
  var rng = random.new(seed)
  letters = 1 + rng.below(4)
  blocked =
    List.filled_by(rng.below(12), _ => random_ideographs(edit rng, 1 + rng.below(6), letters))
  permitted =
    List.filled_by(rng.below(6), _ => random_ideographs(edit rng, 1 + rng.below(6), letters))
  expect_plain_matches(blocked, permitted, random_ideographs(edit rng, 60, letters + rng.below(2)))
}

test "large automata agree with trying every stretch" {
  var rng = random.new(6)
  letters = each(3, 40, 2000)
  phrases = List.filled_by(4000, _ => random_ideographs(edit rng, 1 + rng.below(12), letters))
  var text = random_ideographs(edit rng, 2000, letters)
  for i in 0..phrases.size by 8 { text.add(phrases[i]) }
  expect_plain_matches(copy phrases[..3000], copy phrases[2500..], text)
}

test "a long chain of fallbacks is climbed to its end" {
  run = "a".repeat(300)
  expect_plain_matches([run + "b", "ac", "a"], [run], run + "ac" + run + "b")
}

test "a phrase is found wherever the lanes start, and whichever of them gets ahead" {
  phrase = "abcabcabdabcabcabeabcabcabdabcabcabf"
  text = "abc".repeat(each(0..12)) + phrase + "-ab".repeat(each(0, 1, 40)) + phrase
  expect_plain_matches([phrase, "cabd", "bea"], ["abcab"], text)
}

test "more fallbacks can close at once than one token counts" {
  run = "a".repeat(outline.most_closes + 30)
  automaton = automaton_of([run, "bc", "c"], ["ab"])
  matches = automaton.find_all(folded(run + "bc"))
  expect matches.blocked.map(span => span.start) == [0, run.size, run.size + 1]
  expect matches.permitted == [Span { start: run.size - 1, end: run.size + 1 }]
}
