# Notes

## Rules that must always hold
1. No blocked phrase reaches the wall unreviewed: every occurrence that counts (rule 8) is found,
   even one that overlaps another or lies inside it.
2. An occurrence is excused exactly when one permitted phrase that counts covers all of it, with
   that phrase's own word breaks and letters. Touching it, covering a part of it, or appearing
   elsewhere in the message is not enough.
3. Staff aren't sent innocent text: every span holds a blocked phrase that nothing excuses.
4. Typing a blocked phrase in capitals, or in any other case, never keeps it from being found, in
   any spelling of Armenian's և. Nor does changing the spacing inside it, unless the screen was
   compiled to keep words apart. The limit is the dot that Lithuanian or Turkish adds to an i or j
   that has another accent, which makes a different spelling.
5. A span points at what the visitor typed, and never cuts a character in two.
6. Nothing that a visitor types can crash or stall the kiosk, so long as it limits a message's
   length.
7. A huge list takes only a few bytes for each state. The sizes in README.md count as a few, even
   those of contrived lists.
8. A phrase counts, to block or to excuse, exactly where one of its placements fits.
9. Narrowing a blocked phrase's placement never adds a span, and narrowing an exception's never
   removes one.
10. Nothing that was in a span can be read in the starred text.
11. A message with no spans is never changed.
12. Rule 1 holds for the starred text too. A blocked phrase that the stars uncover is starred out as
    well, until a review of the text finds nothing but stars and spacing.
13. Adding invisible characters, lines or slashes to a message never changes which phrases are found
    or excused.

## Other rules

### Spans and stars
- A span takes the whole of each character that it touches, with any marks and invisible characters
  that follow it, so "as" is found in "Maß" as "aß". Occurrences that come from the same bytes make
  one span. But covering is judged on the folded text, so permitting "as" doesn't excuse the "ss".
- In finding a phrase, an emoji's parts count as separate characters. So "👎" and "🏽" are each found
  in "👎🏽", with a span that takes both, and one flag can be found across two others. A skin tone
  colors only an emoji that Unicode lets have one, with nothing but invisible characters between
  them. After anything else, it's a character of its own.
- Whatever attaches to the character before it gives no star. So a Korean syllable typed in parts,
  or a half-width kana with its voicing mark, gives one star, and a span that has only marks gives
  none. A stand-alone accent such as ´ gives one.
- Rule 6 outranks keeping the rest of a message as typed. Starring out is exact for its first round,
  and for as many as review a million characters in all. After that, an uncovered phrase takes with
  it the whole row of listed phrases that it touches, innocent or not. If that isn't enough, the
  stars reach 100 bytes each way, and 100 times as far in each later round.

### Letters
- Other spellings include Arabic with its vowel marks, stand-alone letters and marks, and capitals
  that drop French or polytonic Greek accents. So "كلب" isn't found in "كَلْب", "バカ" in "ハ゛カ",
  "바보" in "ㅂㅏㅂㅗ", or "ἄνθρωπος" in "ΑΝΘΡΩΠΟΣ".
- What Unicode composes is one character, so "바" isn't found in "발", nor "rat" in "raṭ". An accent
  that it can't compose with its letter counts as a character after it, so "rat" is found in "rat́".
- An ı with a dot typed after it is found as i. It looks like one, so a permitted ı doesn't excuse
  it, and it has an ı, so nor does a permitted i.
- After ե in a message, ւ and վ are the same even to a phrase that starts there. So "ւս" and "վս"
  are each found in "եւս" and in "եվս". With ignored spacing after the ե, they're still found as
  each other, but an exception needs its own.

### Spacing and invisible characters
- The blank braille pattern is spacing. Control characters are invisible, apart from those that are
  whitespace. So are Hangul's fillers, and with `:collapsed` one doesn't separate words.
- A character that Unicode spells with an invisible one counts as the rest of its spelling. So an
  Arabic form such as U+FE77 is just its vowel marks, and ‗ is a space, though it gives a star.
- A character that Unicode spells with a space has that word break. So a permitted "ﷺ" has three,
  and a stand-alone accent has one before it: permitting "he´s" also excuses "he ´s".
- Spacing at a phrase's ends is dropped, even with `:collapsed`. So " rat " is found in "pirate".

### Word edges and loose marks
- The scripts without spaces are Unicode's Han, Hiragana, Katakana, Bopomofo, Thai, Lao, Khmer and
  Myanmar, with their digits. Korean has spaces, so its syllables are ordinary letters.
- A mark takes the kind of the character that it's on, whatever its own script. So a whole-word
  "rat" isn't found in "rat́", nor with a Thai tone mark on its t.
- A *loose* mark is one that follows spacing or nothing, or a stand-alone accent such as ´. It has
  an edge on each side. Where spacing is ignored, a mark still belongs to the character before that
  spacing, so "ﾊ ﾞ ｶ" has "バカ", and "アホ ﾟ" has "アポ" and not "アホ". If it joins a letter that
  way, the edge comes after the letter. Hangul's joining vowels and finals (U+1161 to U+11FF) and
  Kirat Rai's two joining vowels reach across ignored spacing too. They are letters, so that spacing
  makes an edge before one, unless it joins the syllable.
