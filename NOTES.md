# Notes

## Open questions about the spec
- **Should a permitted phrase excuse text that is spaced differently?** By default spacing is
  ignored in both lists alike, so permitting "therapist" also excuses "the rapist". Compiling with
  `:collapsed` stops that, but then "b a d" no longer matches "bad".
- **What if a phrase is on both lists?** The permitted one covers the whole occurrence, so it's
  excused.
- **Should a character that is spelled with stand-alone letters or marks be put together?** It
  isn't, so "バカ" isn't found in "ハ゛カ", nor "바보" in "ㅂㅏㅂㅗ". Joining them would hide other
  phrases, such as "he" in "he´s" and "ㅗ" in "ㅋㅋㅗ".
- **How many bytes are "a few"?** Huge lists take under about four bytes a state in an alphabet, and
  six in 20,000 ideographs. I've taken both to meet rule 7. The second could be smaller, at some
  cost in speed.
- **Should a review limit its spans?** It returns them all. With 1 to 50 a's blocked and nothing
  permitted, a million a's have 50 million, which take 800 MB. Rule 6 then depends on the kiosk
  limiting a message's length.

## Rules that must always hold
1. No blocked phrase reaches the wall unreviewed: every occurrence is found, even one that overlaps
   another or lies inside it.
2. An occurrence is excused only when one permitted phrase covers all of it. Touching it, covering
   a part of it, or appearing elsewhere in the message is not enough.
3. Staff aren't sent innocent text: every span holds a blocked phrase that nothing excuses.
4. Changing a message's case doesn't hide a phrase, and nor does changing its spacing, unless the
   screen was compiled to keep words apart.
5. A span points at what the visitor typed, and never cuts a character in two.
6. Nothing that a visitor types can crash or stall the kiosk.
7. A huge list takes only a few bytes for each state.

## Other rules
- Turkish ı and İ both count as i, so that capitals can't hide a Turkish phrase. Words that differ
  only in those letters can't be told apart, in either list.
- A span takes the whole of each character that it touches, with any marks and invisible characters
  that follow it. "as" is found in "Maß" as "aß".
- Where spacing is ignored, a mark belongs to the character before it even across spacing, just as
  if there were none. So "ﾊ ﾞ ｶ" has "バカ", and "アホ ﾟ" has "アポ" and not "アホ".
- Covering is judged on the folded text, so permitting "as" doesn't excuse the "ss" of "aß".
- Occurrences that come from the same bytes make one span.
- Control characters are invisible, apart from those that are whitespace. The blank braille pattern
  is spacing.
- A Korean syllable or a voiced kana is one character, so "바" isn't found in "발".
