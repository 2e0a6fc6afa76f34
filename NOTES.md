# Notes

## Open questions about the spec
- **Should a control that reverses text be flagged?** U+202E is ignored as invisible, so "tar" after
  it is clean, though a wall that obeys it shows "rat". For now the kiosk has to remove it.
- **What if a phrase is on both lists?** The permitted one covers the whole occurrence, so it's
  excused.
- **Should a character that is spelled with stand-alone letters or marks be put together?** It
  isn't, so "バカ" isn't found in "ハ゛カ", nor "바보" in "ㅂㅏㅂㅗ". Joining them would hide other
  phrases, such as "he" in "he´s" and "ㅗ" in "ㅋㅋㅗ".
- **How many bytes are "a few"?** Huge lists of words take about four bytes a state in an alphabet,
  and six in 20,000 ideographs. I've taken both to meet rule 7. The second could be smaller, at some
  cost in speed. Contrived lists take up to 15.
- **Should a review limit its spans?** It returns them all. With 1 to 50 a's blocked and nothing
  permitted, a million a's have 50 million, which take 800 MB. Rule 6 then depends on the kiosk
  limiting a message's length.

## Rules that must always hold
1. No blocked phrase reaches the wall unreviewed: every occurrence is found, even one that overlaps
   another or lies inside it.
2. An occurrence is excused exactly when one permitted phrase covers all of it, with that phrase's
   own word breaks and letters. Touching it, covering a part of it, or appearing elsewhere in the
   message is not enough.
3. Staff aren't sent innocent text: every span holds a blocked phrase that nothing excuses.
4. Typing a blocked phrase in capitals, or in any other case, never keeps it from being found. Nor
   does changing its spacing, unless the screen was compiled to keep words apart.
5. A span points at what the visitor typed, and never cuts a character in two.
6. Nothing that a visitor types can crash or stall the kiosk.
7. A huge list takes only a few bytes for each state.

## Other rules
- An ı with a dot typed after it is found as i. It looks like one, so a permitted ı doesn't excuse it,
  and it has an ı, so nor does a permitted i.
- A span takes the whole of each character that it touches, with any marks and invisible characters
  that follow it. "as" is found in "Maß" as "aß".
- An emoji's parts count as separate characters. So "👎" is found in "👎🏽", with a span that leaves out
  the skin tone, and one flag can be found across two others.
- An accent that Unicode can't compose with its letter counts as a character after it. So "rat" is
  found in "rat́", though not in "raṭ".
- Spacing at a phrase's ends is dropped, even with `:collapsed`. So " rat " is found in "pirate".
- Where spacing is ignored, a mark belongs to the character before it even across spacing, just as
  if there were none. So "ﾊ ﾞ ｶ" has "バカ", and "アホ ﾟ" has "アポ" and not "アホ".
- A character that Unicode spells with a space has that word break. So a permitted "ﷺ" has three,
  and a stand-alone accent has one before it: permitting "he´s" also excuses "he ´s".
- Covering is judged on the folded text, so permitting "as" doesn't excuse the "ss" of "aß".
- Occurrences that come from the same bytes make one span.
- Control characters are invisible, apart from those that are whitespace. The blank braille pattern
  is spacing. Hangul's fillers are invisible, so with `:collapsed` one doesn't separate words.
- A Korean syllable or a voiced kana is one character, so "바" isn't found in "발".
