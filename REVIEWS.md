# Reviews

## 2027-01-09, at 36f7177
One small bug, and some gaps for the owner to decide.

**Tried,** through a caller that isn't committed:
- `review` and `star_out` against a new model in Python, with no difference. It had both kinds of
  spacing and all placements, on 135,000 messages of odd Unicode, and on lists of up to 375,000
  phrases from software translations. `review` also had alphabets of 1 to 780,000 characters, at
  each size where their coding changes, repeated and nested phrases, and phrases of 998 to 1,001.
- 320,000 words from 171 locales in capitals and in lower case. All were found.
- Starring out a million marks, joining letters or ligatures. The slowest took 2.8 s.
- README.md's three examples and the demo, which print what they should.

### Bug: Armenian capitals hide a phrase that has և
- **Input:** `compile(["բարև"], [])`, with either spacing, and the message `ԲԱՐԵՎ`. The word only
  means "hello", and stands for any phrase with the letter և (U+0587).
- **Right answer:** one span, 0..10, and `*****`. In Armenia's spelling, the capitals of և are ԵՎ,
  or Եվ at the start of a word. ICU 72 gives `ԲԱՐԵՎ` for this word in the locale `hy`. Rule 4 of
  NOTES.md says that capitals never keep a phrase from being found, and its only exception is for
  capitals that drop accents.
- **What it did:** no spans, and `star_out` returned `ԲԱՐԵՎ`. Blocking "ԲԱՐԵՎ" misses `բարև` too,
  and blocking "ևս" misses `Եվս`. Only the classical spelling, `ԲԱՐԵՒ`, is found.

### For the owner to decide
README.md or NOTES.md allows each of these, so none is counted as a bug. Each was run.

1. **One rude word can turn a very long message wholly into stars.** Block "rat", "a\*\*" and
   "s\*\*\*". `I saw ships. ` 76,153 times and then `That was a rat.` comes back as 761,542 stars
   and its spaces, in 0.06 s. Six stars would do, in three rounds, and the ticket says to keep the
   rest "wherever you can". With three words and nine such spellings blocked, ordinary English was
   starred exactly at 200,000 characters, got 50,969 stars for 1,332 at 300,000, and was all stars
   at 500,000. README.md says only that it "may get more stars than it needs".
2. **Starred spellings on the list eat innocent words, even in a short message.** With spacing
   ignored, that list makes `That was a rat` into `That w** * ***`. With "idiot", "s\*\*\*",
   "t\*\*\*", "a\*\*" and "f\*\*\*", `Best staff idiot` gives `Be** ***** *****`. Neither happens
   with `:collapsed`.
3. **These reach the wall with no span, and are easy to read:**

   | Blocked | Message |
   |-|-|
   | "rat" | `rat` with U+0332 (underline), U+0337 or U+0338 (slashes) after each letter |
   | "rat" | `🅡🅐🅣`, `r.a.t`, `r*a*t`, `raṭ`, or `rаt` with a Cyrillic а |
   | "rat" | `tar` after U+202E, which `star_out` leaves in for the kiosk to remove |
   | "ass" as a whole word | `you ass™` and `you assℹ️`, since those signs count as letters |
   | "ass" as a whole word | `you ass ﾟ･✿` with spacing ignored, or `ass` and then U+20E0 |
   | "ass" as a whole word | `you`, U+3164 and `ass`, though that filler often shows as a blank |
   | "go away", with `:collapsed` | `go`, U+3164 and `away` |
   | "enculé", "ἄνθρωπος" | `ENCULE`, `ΑΝΘΡΩΠΟΣ` |
   | "كلب", "바보", "バカ" | `كَلْب`, `ㅂㅏㅂㅗ`, `ハ゛カ` |
   | "amın", with "amin" permitted | `AMIN`, which in Turkish is the blocked word's capitals |

4. **Blocking "🖕" makes `🖕🏽` into `*🏽`,** so the wall shows a loose skin tone.
5. **A blocked "\*\*\*" is still shown,** as NOTES.md's open question says.
6. **`review` has no limit on its spans.** With 1 to 50 a's blocked, 20,000 a's gave a million, so
   the kiosk has to limit a message's length.
