# Reviews

## 2027-01-09, at 36f7177
One small bug, and some gaps for the owner to decide.

**Tried,** through a caller that isn't committed:
- `review` and `star_out` against a new model in Python, with no difference. It had both kinds of
  spacing and all placements, on 135,000 messages of odd Unicode, and on lists of up to 375,000
  phrases from software translations. `review` also had alphabets of 1 to 780,000 characters, at
  each size where their coding changes, repeated and nested phrases, and phrases of 998 to 1,001.
- 320,000 words from 171 locales in capitals and in lower case. All were found.
- Starring out a million marks, joining letters or ligatures. The slowest took 2.8 s.
- README.md's three examples and the demo, which print what they should.

### Bug: Armenian capitals hide a phrase that has և
- **Input:** `compile(["բարև"], [])`, with either spacing, and the message `ԲԱՐԵՎ`. The word only
  means "hello", and stands for any phrase with the letter և (U+0587).
- **Right answer:** one span, 0..10, and `*****`. In Armenia's spelling, the capitals of և are ԵՎ,
  or Եվ at the start of a word. ICU 72 gives `ԲԱՐԵՎ` for this word in the locale `hy`. Rule 4 of
  NOTES.md says that capitals never keep a phrase from being found, and its only exception is for
  capitals that drop accents.
- **What it did:** no spans, and `star_out` returned `ԲԱՐԵՎ`. Blocking "ԲԱՐԵՎ" misses `բարև` too,
  and blocking "ևս" misses `Եվս`. Only the classical spelling, `ԲԱՐԵՒ`, is found.

### For the owner to decide
README.md or NOTES.md allows each of these, so none is counted as a bug. Each was run.

1. **One rude word can turn a very long message wholly into stars.** Block "rat", "a\*\*" and
   "s\*\*\*". `I saw ships. ` 76,153 times and then `That was a rat.` comes back as 761,542 stars
   and its spaces, in 0.06 s. Six stars would do, in three rounds, and the ticket says to keep the
   rest "wherever you can". With three words and nine such spellings blocked, ordinary English was
   starred exactly at 200,000 characters, got 50,969 stars for 1,332 at 300,000, and was all stars
   at 500,000. README.md says only that it "may get more stars than it needs".
2. **Starred spellings on the list eat innocent words, even in a short message.** With spacing
   ignored, that list makes `That was a rat` into `That w** * ***`. With "idiot", "s\*\*\*",
   "t\*\*\*", "a\*\*" and "f\*\*\*", `Best staff idiot` gives `Be** ***** *****`. Neither happens
   with `:collapsed`.
3. **These reach the wall with no span, and are easy to read:**

   | Blocked | Message |
   |-|-|
   | "rat" | `rat` with U+0332 (underline), U+0337 or U+0338 (slashes) after each letter |
   | "rat" | `🅡🅐🅣`, `r.a.t`, `r*a*t`, `raṭ`, or `rаt` with a Cyrillic а |
   | "rat" | `tar` after U+202E, which `star_out` leaves in for the kiosk to remove |
   | "ass" as a whole word | `you ass™` and `you assℹ️`, since those signs count as letters |
   | "ass" as a whole word | `you ass ﾟ･✿` with spacing ignored, or `ass` and then U+20E0 |
   | "ass" as a whole word | `you`, U+3164 and `ass`, though that filler often shows as a blank |
   | "go away", with `:collapsed` | `go`, U+3164 and `away` |
   | "enculé", "ἄνθρωπος" | `ENCULE`, `ΑΝΘΡΩΠΟΣ` |
   | "كلب", "바보", "バカ" | `كَلْب`, `ㅂㅏㅂㅗ`, `ハ゛カ` |
   | "amın", with "amin" permitted | `AMIN`, which in Turkish is the blocked word's capitals |

4. **Blocking "🖕" makes `🖕🏽` into `*🏽`,** so the wall shows a loose skin tone.
5. **A blocked "\*\*\*" is still shown,** as NOTES.md's open question says.
6. **`review` has no limit on its spans.** With 1 to 50 a's blocked, 20,000 a's gave a million, so
   the kiosk has to limit a message's length.

## 2027-01-09, at b2168c3
A second review of the same code, looking where the first didn't. One more small bug, and some gaps
for the owner to decide. The Armenian bug above is still there.

**Tried,** through a caller that isn't committed:
- Lopsided lists against a plain search, with no difference: three million repeats, phone numbers,
  URLs, long shared starts, middles and ends, short Chinese and Korean words, and a phrase of over
  three million letters. Also lists of 2^24 - 1 to 2^24 + 2 states, where the counts widen. Each huge
  automaton took at most 6.1 bytes a state, and the slowest took 14 s to compile, for 54 MB.
- Compiling on one core, on three, and in 16 tasks, and several threads sharing a screen. Empty
  lists, a list over the limit, and a blank phrase at indexes around 65,536. All were right.
- The rounds that `star_out` makes after its exact ones, against a model of NOTES.md, on 1,200
  messages padded to 340,000 characters or more. There was no difference.
- 18 messages of a million odd characters, such as marks of every class in reverse order, each with
  a long row of phrases to uncover. The slowest took 1.3 s.
- Cased letters with 11 kinds of accent, against ICU 72's capitals and lower case in six locales.
- Every format character, and every one that is blank in the DejaVu fonts, typed inside a phrase.

### Bug: four invisible characters hide any phrase
- **Input:** `compile(["rat"], [])`, with either spacing, and the message `"r\u{fff9}at"`. U+FFFA,
  U+FFFB and U+FFFC do the same.
- **Right answer:** one span, 0..6, and `***`, as for `"r\u{200b}at"`. README.md says that invisible
  characters are ignored, and names no exception. Drawn by Pango in DejaVu Sans or DejaVu Serif, each
  of the four messages is "rat", pixel for pixel. So a blocked phrase reaches the wall unreviewed,
  against rule 1 of NOTES.md. Unicode doesn't list these four as ignorable, and another font may
  draw a box for them.
- **What it did:** no spans, and `star_out` returned the message unchanged.

### For the owner to decide
Each was run. README.md or NOTES.md allows the first four, and hardly anyone would type the last.

1. **Removing U+202E isn't enough to stop reversed text.** With "rat" blocked,
   `"\u{200f}t\u{200f}a\u{200f}r"` has no span, and Pango draws it as "rat". U+061C does the same.
   These are the ordinary direction marks of Hebrew and Arabic text, which a kiosk may well keep.
   README.md says "controls that reverse text, such as U+202E", and doesn't list them.
2. **`star_out` can drop the control that ends a reversal, and keep the one that starts it.**
   `"\u{202e}rat\u{202c} tar"` is drawn as "tar tar". It comes back as `"\u{202e}*** tar"`, which is
   drawn as "rat \*\*\*". That only matters if the kiosk leaves such controls in.
3. **A loose dot hides a word that is typed exactly.** With spacing ignored, `"rat \u{307}"`,
   `"rat \u{323}"` and `"rat\n\n\u{307}"` have no span, since the dot counts as being on the t. With
   `:collapsed`, all three are found.
4. **The flags of England, Scotland and Wales all count as the plain black flag,** since they differ
   only in invisible characters. Blocking "🏴" and permitting the Welsh flag lets 🏴 itself through.
   Blocking the English flag stars out the Scottish one, and makes the pirate flag `*☠️`. Also,
   blocking Iceland's "🇮🇸" makes Finland's and Sweden's, `🇫🇮🇸🇪`, into `🇫**🇪`.
5. **Rule 4 fails for a few rare accents.** `"J\u{303}"` isn't found in its Lithuanian lower case,
   `"j\u{307}\u{303}"`, nor "ịx" in its Turkish capitals, `"İ\u{323}X"`.
