# wordscreen
This Stet package screens the messages that visitors type at a museum kiosk, before they appear on a
wall. You give it a list of blocked phrases and a list of innocent exceptions, in any language. It
returns the parts of a message that staff should review, and a copy with those parts starred out. A
list of a million phrases is fine, and the package uses no files, clock or network.

## Screening a message
In your program's folder, run `stet add DIR museum/wordscreen`, where DIR is this folder. Then put
this in src/main.stet, and run `stet run src/main.stet`.

```stet
import museum/wordscreen

fn main() {
  screen = wordscreen.compile(["rat", "дурак"], ["pirate"])
  message = "A pirate, a R A T and a ДУРАК"
  for span in screen.review(message) {
    Console.print("{span.start}..{span.end}: {message[span.start..span.end]}")
  }

  Console.print(screen.star_out(message))
}
```
```text
12..17: R A T
24..34: ДУРАК
A pirate, a * * * and a *****
```

The "rat" in "pirate" is excused, because a permitted phrase covers it. For a longer example, run
`stet run demo/main.stet` in this folder.

| Call | What it does |
|-|-|
| `compile(blocked, permitted)` | It makes a `Screen`, using every core. For a file with a phrase on each line, pass `text.lines()`. It fails if a phrase is blank, saying which, or if the lists have over 2^31 - 2 characters. |
| `compile(blocked, permitted, :collapsed)` | It does the same, but the screen keeps words apart. |
| `compile_placed(blocked, permitted)` | It does the same, with either spacing, for phrases that count only as whole words, word starts or word ends. |
| `screen.review(message)` | It returns a span of the message's bytes for each blocked occurrence that isn't excused. Spans may overlap, and are ordered by start and then by end. It uses only the caller's core. |
| `screen.star_out(message)` | It returns the text that the wall can show until staff have reviewed the original. |
| `screen.state_count()`, `screen.size_in_bytes()` | They say how large the screen is. |

## What a kiosk's builder must know
- **Limit a message's length.** A review returns every span, and many phrases may end at one place.
  With 1 to 50 a's blocked, a million a's have 50 million spans, which take 800 MB.
- **Remove the direction controls before you show a message.** They are U+061C, U+200E, U+200F,
  U+202A to U+202E, and U+2066 to U+2069. The screen ignores them as invisible, and `star_out`
  leaves them in outside its spans. So "tar" after U+202E is clean, though a wall that obeys it
  shows "rat".
- **With spacing ignored, a blocked spelling that has stars takes innocent letters with it.** If you
  block `shit` and `s***`, then `this is shit` becomes `this i* ****`, because the s of "is" and the
  first three stars spell `s***`. With `:collapsed`, it becomes `this is ****`. With either spacing,
  a message of over 1,000 characters may get more stars than it needs, so that it can't stall the
  kiosk, and a very long one can come back as all stars.

## What matches
- With `compile`, a blocked phrase is found anywhere, even inside a word.
- Case is ignored, and so are invisible characters, lines and slashes on a letter, and the styled
  forms that Unicode counts as the same letters, such as ＢＡＤ or 𝐛𝐚𝐝.
- Spacing is ignored too, so "rat" is found in "r a t" and in "for a time". With `:collapsed`, any
  run of spacing counts as one space instead, and it is found in neither.
- Accents, punctuation and look-alikes count, so "rat" doesn't match "rát", "r.a.t" or "r4t". List
  each spelling that you want found. Only the accents that modern Greek drops in capitals, and the
  difference between Turkish ı and i, are ignored in finding a phrase.
- An occurrence is excused only if one permitted phrase covers all of it, with that phrase's own
  word breaks and letters. So "pen is" doesn't excuse "penis", nor "therapist" "the rapist". List an
  exception in each spacing, and each Greek or Turkish spelling, that it should excuse.
- With spacing ignored, a *loose mark*, such as an accent typed after a space, can hide the word
  before it. That happens if Unicode joins it to the word's last letter, as with "rat", a space and
  U+0307. It also happens if the word ends in a mark of its own and Unicode sorts the loose one
  ahead of that, as in "โง่ ﾟ". The dot of İ counts as such a mark, so a whole-word "ali" isn't
  found in "ALİ ﾟ". With `:collapsed`, all of these are found.

NOTES.md has the exact rules for rarer characters.

## Whole words, word starts and word ends
With `compile_placed`, each phrase, blocked or permitted, counts only where its *placement* fits.

```stet
import museum/wordscreen { Phrase }

fn main() {
  blocked = [
    Phrase { text: "ass", placement: :whole_word },
    Phrase { text: "tit", placement: :word_start },
    Phrase { text: "shit", placement: :word_end },
    Phrase { text: "nazi", placement: :anywhere },
  ]
  permitted = [
    Phrase { text: "blue tit", placement: :whole_word },
    Phrase { text: "title", placement: :word_start },
  ]
  screen = wordscreen.compile_placed(blocked, permitted)
  message = "A class saw a blue tit. Titles? Bullshit, you ASS! Blue titties, neonazis"
  for span in screen.review(message) {
    Console.print("{span.start}..{span.end}: {message[span.start..span.end]}")
  }
}
```
```text
36..40: shit
46..49: ASS
56..59: tit
68..72: nazi
```

| Placement | Where the occurrence must be | "ass" is found in | It isn't found in |
|-|-|-|-|
| `:anywhere` | It can be anywhere. | "password", and all those below | |
| `:word_start` | It begins at a word edge. | "ass", "asses", "assist" | "class", "youass" |
| `:word_end` | It ends at a word edge. | "ass", "youass", "class" | "assist", "asses" |
| `:whole_word` | It does both, and may have several words. | "ass", "ASS!", "ass1" | "class", "assist", "asses", "youass" |

- Every place is a *word edge*, including the message's ends, unless it's between two letters or two
  digits with no spacing there. So punctuation, emoji and a digit beside a letter each make one.
- A narrower placement sends staff less innocent text, and lets more rude text through. So list the
  other forms that you want found, or choose a wider placement and permit the innocent words.
- For an exception, narrower is safer. Permitted anywhere, "blue tit" also excuses "blue titties".
- A phrase may be listed with several placements, and counts wherever any one of them fits.
- Only an occurrence's two ends are tested. So where spacing is ignored, a whole-word "ass" is found
  in "a s s", and in "c l a s s" too.
- Chinese, Japanese, Thai, Lao, Khmer and Burmese characters have an edge on each side. Placements
  don't narrow a phrase in those scripts, so its innocent uses need exceptions.

## Starring out
Each character in a span becomes one `*`. Spacing in a span stays, marks and invisible characters
there are dropped, and an emoji and its skin tone give one star together.

The rest of the message stays as typed, unless the stars uncover a blocked phrase. They can break an
exception, put a phrase at a word edge, or complete one such as `f**k`. That phrase is starred out
too, and so on until none is left. So with "rat" and "eek" blocked and "pirate" permitted,
`pirateek` becomes `pi******`. A blocked phrase that has only stars and spacing is still shown.

## What's proved, and what's tested
**Proved, for any screen and any message** (the claims on `Screen.review` and `Screen.star_out`):
- `review` and `star_out` always end. How soon is only tested.
- Neither can crash, unless memory runs out, or wrong tables put a phrase before the message's
  start.
- A span is never empty, lies inside the message, and never cuts a character's bytes in two. Spans
  are in order, with no repeats.

**The other proofs rest on two jobs that are only tested.** A slip in either could let a blocked
phrase through, and leave every claim true.
- *Folding* reduces a message or a phrase to the letters that are compared. It sets aside case,
  style and invisible characters, and decides what counts as spacing, a letter, a digit or a mark.
  It also records where the words break, the edges around ™, ℹ and loose marks, and which typed
  character each letter came from. Respelling և and keeping a skin tone with its emoji are part of
  it.
- *Compiling* has to make the right tables, which hold just your phrases, with their placements, and
  the respellings of any that start with ւ or վ. `is_right_for`, in matcher/meaning.stet, says what
  *right* means.

**Proved, if those two are right** (the same claims, with matcher/rules.stet and
matcher/hiding.stet):
- Every occurrence of a blocked phrase gets a span, unless a single permitted phrase covers all of
  it, with its own word breaks and letters. Nothing else gets one.
- A phrase counts, to block or to excuse, exactly where one of its placements fits the word edges.
- Narrowing a blocked phrase's placement never adds a span, and narrowing an exception's never
  removes one.
- `star_out` never changes a message that has no spans.
- Nothing that was in a span can be read in the starred text. This is proved by counting: apart from
  stars and spacing, the result has no character more often than the message has it outside its
  spans.
- A review of the starred text flags nothing but stars and spacing. `star_out` checks that on every
  call, and adds stars until it's so.

The number of stars is only tested, and so is keeping a flagged message's spacing and its other
text, in their order. Starring out all of a flagged message would meet these claims.

The proofs take the claims of Stet's standard and Unicode libraries as given.

**Checked at run time, in `compile`:** no table points outside its bounds, which the proof that a
review can't crash relies on. Compiling itself isn't proved to end, or never to crash.

**Only tested:**
- The tables are right. The conditions of `is_right_for` are run on generated small lists, each
  succinct structure is compared with a plain version, and lists of up to 21 million states are
  compared with a plain search. No test has a list near the limit of 2^31 characters.
- Folding ignores what it should, and nothing else. Every character is tried in each of its cases,
  and against Unicode's categories and scripts. Spacing, invisible characters, Greek, Turkish,
  Armenian, word edges and skin tones each have tests in tests/.
- A span is over the characters that made the phrase, and each gets its star. The whole package is
  compared with a slow model that shares no code with it (tests/model.tests).
- Neither call stalls, and memory grows only with the message and the spans that are returned.
  Hostile messages of a million characters or more have time limits (test/large.stet), and memory is
  counted (tests/memory.tests, test/memory.stet).
- A state takes a few bytes. Twelve huge lists each have a limit (test/sizes.stet).

To check all of this, run `stet prove --thorough` and then `stet test --thorough --scripts`.

## Size and speed
A screen has a *state* for each different prefix of its phrases. These lists came from software
translations in many languages, and bench/README.md has more measurements.

| Phrases | Their text | States | Size | A state | Compiling | Reviewing |
|-|-|-|-|-|-|-|
| 10,000 | 0.2 MB | 129,000 | 0.7 MB | 5.2 bytes | 0.01 s | 32 ns a character |
| 1,000,000 | 23 MB | 8,700,000 | 31 MB | 3.5 bytes | 0.2 s | 84 ns a character |

A state's size grows with the alphabet. Huge lists of random phrases take 2.5 bytes a state in two
letters, 3.9 in 26, 4.0 in 80 and 6.0 in 20,000 ideographs. Contrived lists take more: 14.6 in
600,000 unassigned characters, and 6.9 when each list has a random half of all the strings of up
to 18 a's and b's. With mixed placements, that last list takes 16.0, and the random ones 3.8 in two
letters and 3.9 in 26. A small list takes more for each too, since it may spend a megabyte on
speed, and the tables for its alphabet take tens of kilobytes.

## How it works
The phrases are held in a succinct Aho-Corasick automaton, which finds them all in one pass. Its
states are numbered in the order of their reversed text, so it needs no pointers between them.
wordscreen.stet has the calls, succinct/ has general structures, and matcher/ has these steps.

| Step | Where it is in matcher/ |
|-|-|
| A phrase or a message is folded to the letters that are compared. | folding.stet, by the rules in characters.stet and pieces.stet |
| Each phrase is turned into the texts that it's kept as. | forms.stet, phrases.stet |
| The states are numbered, by sorting the phrases' prefixes. | prefixes.stet, or trie.stet for a small or unusual list |
| A step forward counts bits, and a step back climbs a tree of parentheses. | transitions.stet, automaton.stet |
| A message is walked in several lanes, which take turns while they wait for memory. | walk.stet, lanes.stet |
| Each state says which phrases end there, and the word edges say which of those count. | reports.stet, chains.stet, words.stet |
| Where an exception is possible, the text is walked again as it was typed. | excuse_lengths.stet |
| The occurrences that no exception covers become spans. | unexcused.stet |
| The spans are starred out, in rounds. | stars.stet |
