# Notes

## Open questions about the spec
- May a loose mark hide a word that ends in a mark of its own? With spacing ignored, "โง่" isn't found
  in "โง่ ﾟ", since Unicode sorts the ﾟ ahead of the tone mark, just as if there were no space. It
  stays hidden for now, like a word whose last letter joins the mark, because rule 4 has a phrase's
  own marks sorted across spacing too. The other choice is to read such a message both ways.

## Rules that must always hold
1. No blocked phrase reaches the wall unreviewed: every occurrence that counts (rule 8) is found, even
   one that overlaps another or lies inside it.
2. An occurrence is excused exactly when one permitted phrase that counts covers all of it, with that
   phrase's own word breaks and letters. Touching it, covering a part of it, or appearing elsewhere
   in the message is not enough.
3. Staff aren't sent innocent text: every span holds a blocked phrase that nothing excuses.
4. Typing a blocked phrase in capitals, or in any other case, never keeps it from being found. Nor
   does changing the spacing inside it, unless the screen was compiled to keep words apart. The
   limit is the dot that Lithuanian or Turkish adds to an i or j that has another accent, which makes
   a different spelling.
5. A span points at what the visitor typed, and never cuts a character in two.
6. Nothing that a visitor types can crash or stall the kiosk.
7. A huge list takes only a few bytes for each state. The sizes in README.md count as a few, even
   those of contrived lists.
8. A phrase counts, to block or to excuse, exactly where one of its placements fits.
9. Narrowing a blocked phrase's placement never adds a span, and narrowing an exception's never
   removes one.
10. Nothing that was in a span can be read in the starred text.
11. A message with no spans is never changed.
12. Rule 1 holds for the starred text too. Stars can uncover a blocked phrase, by making a word edge,
    breaking an exception or completing a phrase that has a star. That is starred out as well, until
    a review of the text finds nothing but stars and spacing. A blocked phrase that has only stars and
    spacing is still shown.
13. Adding invisible characters, lines or slashes to a message never changes which phrases are found
    or excused.
14. An Armenian phrase is found in capitals and in lower case, in either spelling of և.

## Other rules
- Whatever attaches to the character before it gives no star. So a Korean syllable typed in parts, or
  a half-width kana with its voicing mark, gives one star. A stand-alone accent such as ´ gives one.
- A span that has only marks gives no stars at all.
- Rule 6 outranks keeping the rest as typed. Starring out is exact for its first round, and for as
  many as review a million characters in all. After that, an uncovered phrase takes with it the whole
  row of listed phrases that it touches, innocent or not. If that isn't enough, the stars reach 100
  bytes each way, and 100 times as far in each later round.
- A phrase on both lists is excused, where it is typed and placed as permitted.
- Capitals that drop other accents, as in French or polytonic Greek, are a different spelling, to be
  listed too. So "ἄνθρωπος" isn't found in "ΑΝΘΡΩΠΟΣ".
- Arabic vowel marks, look-alikes such as 🅑🅐🅓, and stand-alone letters and marks count as different
  spellings. So "كلب" isn't found in "كَلْب", "バカ" in "ハ゛カ", or "바보" in "ㅂㅏㅂㅗ".
- U+202E is invisible like any other control, so "tar" after it is clean.
- A review returns every span. With 1 to 50 a's blocked and nothing permitted, a million a's have 50
  million, which take 800 MB. So rule 6 depends on the kiosk limiting a message's length.
- An ı with a dot typed after it is found as i. It looks like one, so a permitted ı doesn't excuse
  it, and it has an ı, so nor does a permitted i.
- After ե in a message, ւ and վ are the same even to a phrase that starts there. So "ւս" and "վս" are
  each found in "եւս" and in "եվս". With ignored spacing after the ե, they're still found as each
  other, but an exception needs its own.
- An Arabic form that Unicode spells with a stretch, such as U+FE77, counts as just its vowel marks.
- Unicode spells ‗ as an underlined space, so it counts as a space. In a span it still gives a star.
- A span takes the whole of each character that it touches, with any marks and invisible characters
  that follow it. "as" is found in "Maß" as "aß".
- In finding a phrase, an emoji's parts count as separate characters. So "👎" and "🏽" are each found
  in "👎🏽", with a span that takes both, and one flag can be found across two others.
- A skin tone colors only an emoji that Unicode lets have one, with nothing but invisible characters
  between them. After anything else, it's a character of its own.
- An accent that Unicode can't compose with its letter counts as a character after it. So "rat" is
  found in "rat́", though not in "raṭ".
- Spacing at a phrase's ends is dropped, even with `:collapsed`. So " rat " is found in "pirate".
- Where spacing is ignored, a mark belongs to the character before it even across spacing, just as
  if there were none. So "ﾊ ﾞ ｶ" has "バカ", and "アホ ﾟ" has "アポ" and not "アホ".
- A character that Unicode spells with a space has that word break. So a permitted "ﷺ" has three,
  and a stand-alone accent has one before it: permitting "he´s" also excuses "he ´s".
- Covering is judged on the folded text, so permitting "as" doesn't excuse the "ss" of "aß".
- Occurrences that come from the same bytes make one span.
- Control characters are invisible, apart from those that are whitespace. The blank braille pattern
  is spacing. Hangul's fillers are invisible, so with `:collapsed` one doesn't separate words.
- A Korean syllable or a voiced kana is one character, so "바" isn't found in "발".
- The scripts without spaces are Unicode's Han, Hiragana, Katakana, Bopomofo, Thai, Lao, Khmer and
  Myanmar, with their digits. Korean has spaces, so its syllables are ordinary letters.
- A mark takes the kind of the character that it's on, whatever its own script. So a whole-word "rat"
  isn't found in "rat́", nor with a Thai tone mark on its t. A mark that is on nothing or on a space
  has an edge on each side. That goes for a stand-alone accent such as ´, and for any mark after
  spacing. If ignored spacing lets that mark join a letter, there's an edge after that letter.
- Hangul's joining vowels and finals (U+1161 to U+11FF) and Kirat Rai's two joining vowels are
  letters. Ignored spacing before one makes an edge, as before a mark, unless it joins the syllable
  before it.
