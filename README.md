# wordscreen
Screens a guestbook's messages against a huge list of blocked phrases and their innocent exceptions,
in any language. It finds them all in one pass, checks how each exception was typed, and returns the
spans that staff should review. The phrases are held in a succinct Aho-Corasick automaton, of about
four bytes a state, or six for ideographs. It uses no files, clock or network. Compiling uses every
core, and reviewing uses only the caller's.

Add it to your program with `stet add DIR museum/wordscreen`, where DIR is this folder.

```stet
import museum/wordscreen

fn main() {
  screen = wordscreen.compile(["rat", "дурак"], ["pirate"])
  message = "A pirate, a R A T and a ДУРАК"
  for span in screen.review(message) {
    Console.print("{span.start}..{span.end}: {message[span.start..span.end]}")
  }
}
```
```text
12..17: R A T
24..34: ДУРАК
```

demo/main.stet is a longer example. To build and run it: `stet build demo/main.stet -o tmp/demo && tmp/demo`.

| Call | What it does |
|-|-|
| `compile(blocked, permitted)` | Makes a `Screen`. For a file with a phrase on each line, pass `text.lines()`. It fails if a phrase is blank, saying which, or if there are over 2^31 - 2 characters in all. An exception with ignored spacing, a Greek accent or ı counts twice toward that. A phrase that starts with Armenian ւ or վ counts twice, or up to five times if it's an exception. |
| `compile(blocked, permitted, :collapsed)` | The same, but keeps words apart (see below). |
| `compile_placed(blocked, permitted)` | The same as `compile`, with either spacing, but takes lists of `Phrase`, each with its own placement (see below). |
| `screen.review(message)` | Returns a span of the message's bytes for each blocked occurrence that isn't excused. Spans may overlap, and are ordered by start and then by end. |
| `screen.star_out(message)` | Returns the message with its spans starred out, for the wall to show until staff have reviewed it (see below). |
| `screen.state_count()`, `screen.size_in_bytes()` | Say how large the automaton is. |

**The kiosk must remove controls that reverse text, such as U+202E, before it shows a message.** They
are ignored as invisible, so "tar" after one is clean, though a wall that obeys it shows "rat".

## Starring out a flagged message
`star_out` returns the text that the wall can show at once. Staff still review the original.

```stet
import museum/wordscreen

fn main() {
  screen = wordscreen.compile(["rat", "eek", "дурак"], ["pirate"])
  for message in ["A pirate, a RAT!", "ты ДУРАК, r a t", "A pirate", "pirateek"] {
    Console.print(screen.star_out(message))
  }
}
```
```text
A pirate, a ***!
ты *****, * * *
A pirate
pi******
```

- A message with no spans comes back exactly as it was typed.
- Each character in a span becomes one `*`, so ß gives one. Spacing in a span stays, and marks and
  invisible characters there are dropped. A span takes an emoji with its skin tone, and they give
  one star.
- **The rest stays as typed, unless the stars would uncover a blocked phrase.** They can break an
  exception, as "pirat\*\*\*" would above, put a phrase at a word edge, or complete one such as
  "f\*\*k". That phrase is starred out too, and so on until none is left. A blocked phrase that has
  only stars and spacing is still shown.
- A message of over 1,000 characters in which stars uncover phrases may get more stars than it needs,
  so that it can't stall the kiosk. NOTES.md says where they go.

## Whole words, word starts and word ends
With `compile_placed`, each phrase, blocked or permitted, counts only where its *placement* fits.

```stet
import museum/wordscreen { Phrase }

fn main() {
  blocked = [
    Phrase { text: "ass", placement: :whole_word },
    Phrase { text: "tit", placement: :word_start },
    Phrase { text: "shit", placement: :word_end },
    Phrase { text: "nazi", placement: :anywhere },
  ]
  permitted = [
    Phrase { text: "blue tit", placement: :whole_word },
    Phrase { text: "title", placement: :word_start },
  ]
  screen = wordscreen.compile_placed(blocked, permitted)
  message = "A class saw a blue tit. Titles? Bullshit, you ASS! Blue titties, neonazis"
  for span in screen.review(message) {
    Console.print("{span.start}..{span.end}: {message[span.start..span.end]}")
  }
}
```
```text
36..40: shit
46..49: ASS
56..59: tit
68..72: nazi
```

| Placement | The occurrence must | With "ass", it finds | It passes | Choose it for |
|-|-|-|-|-|
| `:anywhere` | Only be there | All that the others do, and "password" | Nothing | A phrase that innocent text seldom holds |
| `:word_start` | Begin at a word edge | "ass", "asses", "assist" | "class", "youass" | A stem that takes endings |
| `:word_end` | End at a word edge | "ass", "youass", "class" | "assist", "asses" | The last part of compounds |
| `:whole_word` | Do both, and may have several words | "ass", "ASS!", "ass1" | "class", "assist", "It was so good" | A short word that many innocent ones hold |

- **A whole-word "ass" misses "asses" and "youass".** A narrower placement sends staff less innocent
  text, and lets more rude text through. So list the other forms that you want found, or choose a
  wider placement and permit the innocent words.
- For an exception, narrower is safer. Permitted anywhere, "blue tit" also excuses "blue titties".
- A phrase may be listed with several placements, and counts wherever any one fits. At both a word's
  start and its end, "tit" is found in "title" and "petit", and still not in "entity".
- Only an occurrence's two ends are tested. So where spacing is ignored, a whole-word "ass" is found
  in "a s s", and in "c l a s s" too.
- Every place is a *word edge*, including the message's ends, unless it's between two letters or two
  digits with no spacing there. So punctuation, emoji and a digit beside a letter each make one.
- Edges are judged after case and styled forms are ignored, so there's none inside ß. A mark counts
  as the character that it's on. Invisible characters make no edge and hide none.
- Ignored spacing still makes an edge, even before a mark, and that mark has an edge after it too. So
  a whole-word "ass" is found in "you ass ﾟ･✿", with a span that takes the ﾟ. These edges aren't
  word breaks for exceptions.
- **With spacing ignored, a loose mark can still hide a word.** Where Unicode joins the mark and the
  letter before the spacing into one, as with t and U+0307, they are that other letter. So "rat"
  isn't found when a space and U+0307 follow it. Nor is a word that ends in a mark of its own, if
  Unicode sorts the loose one ahead of that, as in "โง่ ﾟ". The dot of İ counts as such a mark, so a
  whole-word "ali" isn't found in "ALİ ﾟ". With `:collapsed`, all of these are found.
- ™ and ℹ have an edge on each side, like other emoji, though they match as "tm" and "i". Other
  styled letters, such as Ⓜ, are just letters.
- Chinese, Japanese, Thai, Lao, Khmer and Burmese characters, and ー, have an edge on each side. So
  placements don't narrow a phrase in those scripts, and its innocent uses need exceptions.

## What matches
- With `compile`, a phrase matches anywhere, even inside a word. It's excused only if a single
  permitted phrase covers that whole occurrence, with that phrase's own word breaks and letters. So
  a phrase on both lists is excused where it is typed and placed as permitted.
- Case is ignored, so ß matches SS. So are invisible characters, and the styled forms that Unicode
  counts as the same letters, such as ＢＡＤ or 𝐛𝐚𝐝. Others, such as 🅑🅐🅓 or ʙᴀᴅ, are look-alikes.
- Arabic's stretch (U+0640) and the lines and slashes from U+0332 to U+0338 count as invisible, in
  messages and in both lists. So "كلب" is found in "كـلـب", underlining hides nothing, and a phrase
  that has nothing else is blank. ≠, which Unicode spells with a slash, counts as =.
- U+FFF9 to U+FFFC are invisible too, just like U+200B. U+FFFD can be seen, and counts.
- Spacing is ignored in finding a blocked phrase. So "rat" is found in "r a t" and in "for a time".
  With `:collapsed`, any run of spacing counts as one space instead, and neither happens.
- A permitted phrase excuses only text that has spacing in exactly the places where it does. So
  "pen is" doesn't excuse "penis", nor "therapist" "the rapist". The kind and amount of spacing don't
  matter, nor does spacing at the phrase's ends or around it. Invisible characters aren't spacing,
  and nor is ignored spacing between a letter and its mark.
- Greek drops its accents in capitals. So in finding a blocked phrase, ά έ ή ί ό ύ ώ ϊ ϋ ΐ ΰ count as
  their bare letters, and "βλάκας" is found in "ΒΛΑΚΑΣ". A permitted phrase needs its own accents, so
  "μαλακά" excuses neither "μαλάκα" nor "ΜΑΛΑΚΑ", which could be either word.
- In finding a blocked phrase, Turkish ı and İ are the same letter as i and I. For excusing, ı
  matches only ı, and the other three match each other. So "sık" excuses neither "sik" nor "SIK".
- Armenian և, եւ and եվ are the same, in any case, in messages and in both lists. So "բարև" is found
  in "ԲԱՐԵՎ". Elsewhere ւ and վ are different letters.
- **List an exception in each spacing, and each Greek or Turkish spelling, that it should excuse:**
  "blue tit" and "bluetit", or "μαλακά" and "ΜΑΛΑΚΑ". Permitting "SIK" also permits "sik".
- Other accents, punctuation and look-alikes count: "rat" doesn't match "rát", "r.a.t" or "r4t".
  List the spellings that you want found. It makes no difference whether an accent was typed
  separately.

## How it works
States are numbered in the order of their reversed text, which implies the links between them.

| To find | It uses | In |
|-|-|-|
| The states' order | A sort of the phrases' prefixes, read backward | matcher/prefixes.stet |
| Where a transition leads | A bit count, in a block of 16 states that has the count before it | matcher/transitions.stet |
| A state's fallback | The enclosing pair of parentheses, with a sample for those in earlier blocks | succinct/parens.stet |
| The phrases that end at a state | One bit, and a shared chain of lengths | matcher/reports.stet, matcher/chains.stet |
| Which of them start at a word edge | A bit for each length against a bit for each edge, 64 at a time | matcher/lengths.stet, matcher/words.stet |

A large automaton mostly waits for memory, so a message is walked in several lanes that take turns
(matcher/lanes.stet). That walk compares text as blocked phrases need, so it only shows where
an exception is possible. The automaton also has each exception with its own word breaks and letters,
and a stretch that has one to check is walked again, as typed (matcher/excuse_lengths.stet). The chains
are then read from the end, and each only as far as the first phrase that's excused
(matcher/unexcused.stet).

These were measured with bench/main.stet on four cores of a shared AMD EPYC, whose times vary by a
quarter or more. The phrases and messages came from software translations in many languages, and a
tenth of the phrases were permitted.

| Phrases | Their text | States | Size | A state | Compiling | Reviewing |
|-|-|-|-|-|-|-|
| 10,000 | 0.2 MB | 129,000 | 0.7 MB | 5.2 bytes | 0.01 s | 32 ns a character |
| 1,000,000 | 23 MB | 8,700,000 | 31 MB | 3.5 bytes | 0.2 s | 84 ns a character |

- On one core, compiling the larger list takes 0.6 s. That run peaked at 135 MB, with the
  benchmark's own copy of the lists and messages.
- With the four placements evenly mixed, lists like these took up to 6% more bytes and a fifth longer
  to review. The larger took a third longer to compile, and 32 MB more at its peak.
- Occurrences in the wrong place take no memory. At each character, a placement takes at most one
  step to pass over them for every 64 characters of the longest phrase. With 5,000 phrases in the
  wrong place at every character, a review took about 250 ns a character. With 1,000 phrases of up to
  64,000 characters, chosen to need a step each, it took 2,100 ns.
- No part of a message is walked more than twice, however many exceptions nearly match it. A message
  made wholly of exceptions that have word breaks takes two or three times as long as with one walk.
  With a list of 260 million states, it took 700 ns a character.
- A state's size grows with the alphabet. Huge lists of random phrases take 2.5 bytes a state in two
  letters, 3.9 in 26, 4.0 in 80 and 6.0 in 20,000 ideographs. Contrived lists take more: 14.6 in
  600,000 unassigned characters, and 6.9 when each list has a random half of all the strings of up
  to 18 a's and b's. With mixed placements, that list takes 16.0, and the random ones 3.8 in two
  letters and 3.9 in 26. A small list takes more for each too, since it may spend a megabyte on
  speed, and the tables for its alphabet take tens of kilobytes.
- A review takes about 30 bytes for each byte of the message, or several times that for a character
  such as ﷺ, which folds to 18. A stretch that is walked again takes about 20 more. An excused
  occurrence takes nothing for itself. Any other takes a span of 16 bytes for each placement that
  fits, and room to sort it. Many phrases may end at one place, so limit a message's length. With 1
  to 50 a's blocked, a million a's have 50 million spans, which take 800 MB.
- Starring out takes about one review for a clean message, two for most flagged ones, and one more
  for each round of phrases that the stars uncover. It keeps at most one span for each folded
  character. A million a's took under 0.1 s, with 3 or 5,000 runs of them blocked, and a million
  characters in which each phrase uncovers the next took about 0.1 s. The slowest found took 3.3 s
  with the phrases of 64,000 characters above, and 5 s and 600 MB with nearly a million excused ﷺ and
  a blocked phrase that has stars.
- If a phrase has over 1,000 characters, or most have over 200, the states are numbered on one core
  (matcher/trie.stet). A million phrases then take about 1.6 s and 265 MB.
- Random strings are reviewed two or three times as slowly as words, since their transitions are kept in
  a form that stays small.

## What's proved, and what's tested
**Proved, for any screen and any message** (the claims on `Screen.review` and `Screen.star_out`):
- `review` and `star_out` always end. How soon is only tested.
- Neither can crash, unless memory runs out, or wrong tables put a phrase before the message's start.
- A span is never empty, lies inside the message, and never cuts a character's bytes in two. Spans
  are in order, with no repeats.

**The other proofs rest on two jobs that are only tested.** A slip in either could let a blocked
phrase through, and leave every claim true.
- *Folding* reduces a message or a phrase to the letters that are compared. It sets aside case, style
  and invisible characters, and decides what counts as spacing, a letter, a digit or a mark. It also
  records where the words break, the edges around ™, ℹ and loose marks, and which typed character
  each letter came from. Respelling և and keeping a skin tone with its emoji are part of it.
- *Compiling* has to make the right tables, which hold just your phrases, with their placements, and
  the respellings of any that start with ւ or վ. `is_right_for`, in matcher/meaning.stet, says what
  *right* means.

**Proved, if those two are right** (the same claims, and matcher/rules.stet):
- Every occurrence of a blocked phrase gets a span, unless a single permitted phrase covers all of
  it, with its own word breaks and letters. Nothing else gets one.
- A phrase counts, to block or to excuse, exactly where one of its placements fits the word edges.
- Narrowing a blocked phrase's placement never adds a span, and narrowing an exception's never
  removes one.
- `star_out` never changes a message that has no spans.
- Nothing that was in a span can be read in the starred text. This is proved by counting: apart from
  stars and spacing, the result has no character more often than the message has it outside its
  spans.
- A review of the starred text flags nothing but stars and spacing. `star_out` checks that on every
  call, and adds stars until it's so.

The number of stars is only tested, and so is keeping a flagged message's spacing and its other text,
in their order. Starring out all of a flagged message would meet these claims.

The proofs take the claims of Stet's standard and Unicode libraries as given.

**Checked at run time, in `compile`:** no table points outside its bounds, which the proof that a
review can't crash relies on. Compiling itself isn't proved to end, or never to crash.

**Only tested:**

| What | How |
|-|-|
| The tables are right | `is_right_for`'s conditions are run on generated small lists. Each succinct structure is compared with a plain version, and the sort of prefixes with a trie. Lists of up to 21 million states are compared with a plain search (test/sizes.stet, test/large.stet). |
| Folding ignores case, spacing and invisible characters, and nothing else that it shouldn't | Every character is folded in each of its cases, and every kind of spacing and invisible character is typed inside a phrase. Spacing drawn between any two code points, of a message or a phrase, has to change nothing that's found, and spacing that breaks no word nothing that's excused. Nor may drawn invisible characters, lines or slashes change either, with any placements. Folding's shortcuts and word breaks are compared with its plain rule. |
| Greek accents and Turkish ı count for excusing, and not for finding | Each of those letters is tried against each other, in both cases and with its accent joined or apart. No other character may be found as a different one. |
| The spellings of և are the same | Drawn messages and lists are respelled and recased, which has to change nothing that's flagged (tests/armenian.tests). |
| Which characters make a word | Every code point is compared with Unicode's categories and scripts. Every emoji, and every mark after spacing, is tried on each side of a whole word. |
| A skin tone stays with its emoji | Every emoji that takes one is reviewed and starred out with each tone. |
| A span is over the characters that made the phrase, with their marks | The whole package is compared with a model of the spec, with both kinds of spacing, with and without placements, on short lists and on those that are sorted (tests/model.tests). |
| Starring out gives each character its star, and keeps the rest | Short messages are compared with the same model. The rounds that long ones need have examples, and are run on generated lists (wordscreen.tests). |
| Starring out doesn't stall | Messages of a million characters have a time limit, with five billion spans, or with each phrase uncovering the next (test/large.stet). |
| A review doesn't stall | Hostile messages of one to four million characters each have a time limit (test/large.stet). |
| A review's memory | Its allocations are counted, and test/memory.stet limits its peak. |
| A state's size | Twelve huge lists each have a limit, three of them with mixed placements. Stet counts the bytes of seven, and `size_in_bytes` has to agree to within 2.5% (test/sizes.stet). |

No test has a list near the limit of 2^31 characters. One at the limit was run by hand on an earlier
version: its 2 billion states took five minutes and 13 GB to compile, and gave the right spans for
2,000 messages. One of 340 million states with mixed placements took ten seconds and 4.5 GB, and
gave the right number of spans for 4,000.
