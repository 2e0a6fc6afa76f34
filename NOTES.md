# Notes

## Rules that must always hold
1. No blocked phrase reaches the wall unreviewed: every occurrence that counts (rule 8) is found,
   even one that overlaps another or lies inside it.
2. An occurrence is excused exactly when one permitted phrase that counts covers all of it, with
   that phrase's own word breaks and letters. Touching it, covering a part of it, or appearing
   elsewhere in the message is not enough.
3. Staff aren't sent innocent text: every span holds a blocked phrase that nothing excuses.
4. Typing a blocked phrase in capitals, or in any other case, never keeps it from being found, in
   any spelling of Armenian's և. Nor does changing the spacing inside it, unless the screen was
   compiled to keep words apart. The limit is the dot that Lithuanian or Turkish adds to an i or j
   that has another accent, which makes a different spelling.
5. A span points at what the visitor typed, and never cuts a character in two.
6. Nothing that a visitor types can crash or stall the kiosk, so long as it limits a message's
   length.
7. A huge list takes only a few bytes for each state. The sizes in README.md count as a few, even
   those of contrived lists.
8. A phrase counts, to block or to excuse, exactly where one of its placements fits.
9. Narrowing a blocked phrase's placement never adds a span, and narrowing an exception's never
   removes one.
10. Nothing that was in a span can be read in the starred text.
11. A message with no spans is never changed.
12. Rule 1 holds for the starred text too. A blocked phrase that the stars uncover is starred out as
    well, until a review of the text finds nothing but stars and spacing.
13. Adding invisible characters, lines or slashes to a message never changes which phrases are found
    or excused.

## Other rules

### The lists
- A phrase is blank if it has only spacing and invisible characters, which include lines and
  slashes.
- The limit on the lists counts folded characters. An exception with ignored spacing, a Greek accent
  or ı counts twice. A phrase that starts with ւ or վ counts twice, or up to five times if it's an
  exception.
- A phrase on both lists is excused where it is typed and placed as permitted.

### Spans and stars
- A span takes the whole of each character that it touches, with any marks and invisible characters
  that follow it, so "as" is found in "Maß" as "aß". Occurrences that come from the same bytes make
  one span. But covering is judged on the folded text, so permitting "as" doesn't excuse the "ss".
- In finding a phrase, an emoji's parts count as separate characters. So "👎" and "🏽" are each found
  in "👎🏽", with a span that takes both, and one flag can be found across two others. A skin tone
  colors only an emoji that Unicode lets have one, with nothing but invisible characters between
  them. After anything else, it's a character of its own.
- Stars count typed characters, and whatever attaches to the one before it gives none. So ß, a
  Korean syllable typed in parts, or a half-width kana with its voicing mark gives one star, and a
  span that has only marks gives none. A stand-alone accent such as ´ gives one.
- Rule 6 outranks keeping the rest of a message as typed. Starring out is exact for its first round,
  and for as many as review a million characters in all. After that, an uncovered phrase takes with
  it the whole row of listed phrases that it touches, innocent or not. If that isn't enough, the
  stars reach 100 bytes each way, and 100 times as far in each later round.

### Letters
- Case is folded in full, so ß matches SS. It makes no difference whether an accent was typed
  separately. What Unicode composes is one character, so "바" isn't found in "발", nor "rat" in
  "raṭ". An accent that it can't compose counts as a character after its letter, so "rat" is found
  in "rat́".
- Other spellings include look-alikes such as 🅑🅐🅓 and ʙᴀᴅ, Arabic with its vowel marks, stand-alone
  letters and marks, and capitals that drop French or polytonic Greek accents. So "كلب" isn't found
  in "كَلْب", "バカ" in "ハ゛カ", "바보" in "ㅂㅏㅂㅗ", or "ἄνθρωπος" in "ΑΝΘΡΩΠΟΣ".
- In finding a phrase, ά έ ή ί ό ύ ώ ϊ ϋ ΐ ΰ count as their bare letters, so "βλάκας" is found in
  "ΒΛΑΚΑΣ". An exception needs its own accents, so "μαλακά" excuses neither "μαλάκα" nor "ΜΑΛΑΚΑ".
- In finding a phrase, ı, İ, i and I are one letter. For excusing, ı matches only ı, and the other
  three match each other. So "sık" excuses neither "sik" nor "SIK", and permitting "SIK" permits
  "sik". An ı with a dot typed after it is found as i, and neither a permitted ı nor i excuses it.
- Armenian և, եւ and եվ are the same, in messages and in both lists, even to a phrase that starts
  after the ե. So "ւս" and "վս" are each found in "եւս" and in "եվս". With ignored spacing after the
  ե, they're still found as each other, but an exception needs its own. Elsewhere ւ and վ differ.

### Spacing and invisible characters
- Spacing is Unicode's whitespace and the blank braille pattern. At a phrase's ends it's dropped,
  even with `:collapsed`, so " rat " is found in "pirate".
- In messages and in both lists, the invisible characters are those that Unicode calls ignorable,
  the controls that aren't whitespace, U+FFF9 to U+FFFC (but not U+FFFD), Arabic's stretch (U+0640),
  and the lines and slashes from U+0332 to U+0338. Hangul's fillers are among them, so with
  `:collapsed` one doesn't separate words.
- A character that Unicode spells with an invisible one counts as the rest of its spelling. So ≠ is
  =, an Arabic form such as U+FE77 is just its vowel marks, and ‗ is a space, though it gives a
  star.
- An exception's word breaks can be any kind and amount of spacing, and spacing around it doesn't
  matter. Invisible characters and word edges aren't breaks, and nor is ignored spacing between a
  letter and its mark. A character that Unicode spells with a space has that break. So a permitted
  "ﷺ" has three, and a stand-alone accent has one before it: permitting "he´s" excuses "he ´s".

### Word edges and loose marks
- Edges are judged after case and styled forms are ignored, so there's none inside ß. Invisible
  characters make no edge and hide none. ™ and ℹ have an edge on each side, like other emoji, though
  they match as "tm" and "i". Other styled letters, such as Ⓜ, are just letters.
- The scripts without spaces are Unicode's Han, Hiragana, Katakana, Bopomofo, Thai, Lao, Khmer and
  Myanmar, with their digits and ー. Korean has spaces, so its syllables are ordinary letters.
- A mark takes the kind of the character that it's on, whatever its own script. So a whole-word
  "rat" isn't found in "rat́", nor with a Thai tone mark on its t.
- A *loose* mark is one that follows spacing or nothing, or a stand-alone accent such as ´. It has
  an edge on each side. Where spacing is ignored, a mark still belongs to the character before that
  spacing. So a whole-word "ass" is found in "you ass ﾟ" with a span that takes the ﾟ, "ﾊ ﾞ ｶ" has
  "バカ", and "アホ ﾟ" has "アポ" and not "アホ". If the mark joins a letter that way, the edge comes after
  the letter. Hangul's joining vowels and finals (U+1161 to U+11FF) and Kirat Rai's two joining
  vowels reach across ignored spacing too. They are letters, so that spacing makes an edge before
  one, unless it joins the syllable.
