// Reduces text to the characters that are compared, and remembers where each came from.
//
// Text is folded a *piece* at a time. A piece is a character with the marks and invisible
// characters that follow it, so that it folds the same way in a phrase as in any message.

import unicode
import ../succinct/bits
import ./span { Span }

// With `ignored`, "b a d" matches "bad", and so does "club admission". With `collapsed`, neither
// does: spacing separates words, and only its kind and amount are ignored.
pub type Spacing = ignored | collapsed

// Each character's origin is the bytes of its piece. One piece may make several, as ß makes ss.
pub data Folded { chars: List<Char>, origins: List<Span> }

pub fn fold_message(message: Str, spacing: Spacing) -> Folded {
  var folded = Folded { chars: [], origins: [] }
  each_folded(message, spacing, (c, origin) => {
    folded.chars.push(c)
    folded.origins.push(origin)
  })

  folded
}

pub fn fold_phrase(phrase: Str, spacing: Spacing) -> Text {
  var folded = ""
  each_folded(phrase, spacing, (c, _) => folded.push_char(c))
  folded
}

// Returns the bytes of the message that a stretch of its folded characters came from.
pub fn Folded.origin_of(self, span: Span) -> Span {
  require span.start < span.end <= @origins.size

  Span { start: @origins[span.start].start, end: @origins[span.end - 1].end }
}

// Collapsed spacing is passed on only once a word follows it, so there's none at either end. That
// also means that no match starts or ends with it, so it can borrow that word's origin.
inline fn each_folded(text: Str, spacing: Spacing, visit: fn(Char, Span)) {
  var has_begun = false, owes_space = false
  each_caseless(text, (c, origin) => {
    if is_spacing(c) {
      owes_space = has_begun and spacing is :collapsed
    } else {
      if owes_space { visit(' ', origin) }
      visit(c, origin)
      (has_begun, owes_space) = (true, false)
    }
  })
}

inline fn each_caseless(text: Str, visit: fn(Char, Span)) {
  var start: Size = 0
  while text.bytes.decode_char(start) is some((first, size)) {
    var end = start + size
    while text.bytes.decode_char(end) is some((next, next_size)) and attaches(next) {
      end += next_size
    }

    origin = Span { start, end }
    if end == start + size and is_simple(first) {
      visit(first.lower_ascii(), origin)
    } else {
      for c in fold_piece(text[start..end]).chars { visit(c, origin) }
    }

    start = end
  }
}

// This is Unicode's NFKC_Casefold, except that Turkish ı and İ are both i. Otherwise, typing a
// Turkish phrase in capitals would hide it.
fn fold_piece(piece: Str) -> Text {
  var visible = ""
  for c in piece.chars {
    if not is_invisible(c) { visible.push_char(c) }
  }

  caseless = unicode.fold_full(unicode.nfkd(visible))
  unicode.nfkc(caseless.replace("ı", "i").replace("i\u{307}", "i"))
}

// The blank braille pattern isn't whitespace to Unicode, but it looks like it on a wall.
fn is_spacing(c: Char) -> Bool { c.is_space() or c == '\u{2800}' }

fn is_invisible(c: Char) -> Bool {
  unicode.is_default_ignorable(c) or (unicode.category(c) is :control and not c.is_space())
}

// Whether the character belongs to the piece before it.
inline fn attaches(c: Char) -> Bool { not is_simple(c) and (is_invisible(c) or combines(c)) }

fn combines(c: Char) -> Bool {
  match c {
    '\u{1160}'..='\u{11ff}' => true    // Hangul's vowels and final consonants.
    '\u{ff9e}' | '\u{ff9f}' => true    // The voicing marks of half-width katakana.
    '\u{16d67}' | '\u{16d68}' => true  // Kirat Rai's vowels, which Unicode counts as letters.
    else => unicode.category(c) is :nonspacing_mark | :spacing_mark | :enclosing_mark
  }
}

// Whether the character is known to begin a piece, and to need only ASCII's change of case. Most
// text is made of these, and they're folded without allocating.
inline fn is_simple(c: Char) -> Bool { Int(c) < simple_limit and bits.is_set(simple_chars, Int(c)) }

const simple_limit = 0x1_0000
const simple_chars: List<u64> = find_simple_chars()

fn find_simple_chars() -> List<u64> {
  var simple = List.filled(simple_limit / 64, ~u64(0))
  var ranges: List<Int> = [Int('ı'), Int('ı'), 0x1160, 0x11ff]
  for property in ["Changes_When_NFKC_Casefolded", "Mark", "Control"] {
    ranges.append(unicode.property_ranges(property) else panic("Unicode has this property"))
  }

  for i in 0..ranges.size by 2 {
    for code in ranges[i]..min(ranges[i + 1] + 1, simple_limit) {
      simple[code / 64] &= ~(u64(1) << (code % 64))
    }
  }

  for code in 0..128 {
    if u8(code).is_letter() or Char(u8(code)).is_space() { bits.set(edit simple, code) }
  }

  simple
}
