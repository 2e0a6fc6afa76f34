// The rules for folding a *piece*, which is a character with the marks and invisible characters
// that follow it.

import unicode
import ../succinct/places { Places }
import ./characters { is_invisible, is_mark, is_spacing, lettered_emoji }

// This is Unicode's NFKC_Casefold, except that Turkish İ is i, and ı has a stand-in. Spacing
// between a character and its marks is dropped.
pub fn fold_piece(piece: Str) -> Text {
  claim never panics
  claim terminates

  var visible = ""
  for c in piece.chars {
    is_inner_spacing = is_spacing(c) and not visible.is_empty()
    if characters.may_have_invisible_part(c) {
      for part in unicode.nfkd("{c}").chars {
        if not is_invisible(part) { visible.push_char(part) }
      }
    } else if not is_invisible(c) and not is_inner_spacing {
      visible.push_char(c)
    }
  }

  caseless = unicode.fold_full(unicode.nfkd(visible))
  folded = unicode.nfkc(caseless.replace("ı", "i").replace("i\u{307}", "i"))
  if caseless.starts_with("ı") {
    as_dotless(folded, caseless.starts_with("ı\u{307}"))
  } else {
    folded
  }
}

// In finding a phrase, ı is an i, which joins its accent as ı itself never does. So that excusing
// can tell them apart, the character is written as its capital, which no other folded text has.
fn as_dotless(folded: Str, has_dot: Bool) -> Text {
  var dotless = ""
  for c in folded.chars {
    capital = if has_dot and c == 'i' { 'İ' } else { unicode.upper_char(c) }
    dotless.push_char(if dotless.is_empty() { capital } else { c })
  }

  dotless
}

// Returns the word edges that a piece has as it was typed, and that its folded text doesn't show:
// around a lettered emoji, and where spacing was dropped. Place n is just before the nth character
// of that text.
pub fn edges_in(piece: Str, folded: Str) -> Places {
  claim never panics
  claim terminates

  var edges = Places()
  if piece.chars.first() is some(c) and lettered_emoji.has(c) {
    edges.add(0)
    edges.add(fold_piece("{c}").char_count())
  }

  (head, rest) = unicode.split_prefix_where(piece, c => not is_spacing(c))
  if rest.is_empty() { return edges }

  // The parts are counted back from the end, since the first may have joined the head's letter. If
  // it's a mark, its edge then comes after that letter. If it's the rest of a syllable, there's
  // none.
  size = folded.char_count()
  head_end = min(fold_piece(head).char_count(), size)
  var place = size
  for part in reverse unicode.split_where(rest, is_spacing) {
    if part.is_empty() { continue }
    own = fold_piece(part)
    place = max(place - own.char_count(), head_end)
    if place < size or own.chars.any(is_mark) { edges.add(place) }
  }

  edges
}
