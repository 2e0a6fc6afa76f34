// The rules for folding a *piece*, which is a character with the marks and invisible characters
// that follow it, and a table of shortcuts that is worked out from them as the package is built.

import unicode
import ../succinct/places { Places }

// This is Unicode's NFKC_Casefold, except that Turkish İ is i, and ı has a stand-in. Spacing
// between a character and its marks is dropped.
pub fn fold_piece(piece: Str) -> Text {
  claim never panics
  claim terminates

  var visible = ""
  for c in piece.chars {
    is_inner_spacing = is_spacing(c) and not visible.is_empty()
    if is_stretched_mark(c) or lined_signs.any(((first, last)) => first <= c <= last) {
      for part in unicode.nfkd("{c}").chars {
        if not is_invisible(part) { visible.push_char(part) }
      }
    } else if not is_invisible(c) and not is_inner_spacing {
      visible.push_char(c)
    }
  }

  caseless = unicode.fold_full(unicode.nfkd(visible))
  folded = unicode.nfkc(caseless.replace("ı", "i").replace("i\u{307}", "i"))
  if caseless.starts_with("ı") {
    as_dotless(folded, caseless.starts_with("ı\u{307}"))
  } else {
    folded
  }
}

// In finding a phrase, ı is an i, which joins its accent as ı itself never does. So that excusing
// can tell them apart, the character is written as its capital, which no other folded text has.
fn as_dotless(folded: Str, has_dot: Bool) -> Text {
  var marked = ""
  for c in folded.chars {
    capital = if has_dot and c == 'i' { 'İ' } else { unicode.upper_char(c) }
    marked.push_char(if marked.is_empty() { capital } else { c })
  }

  marked
}

// These are emoji, though they fold to letters.
const lettered_emoji = ['™', 'ℹ']

// Returns the word edges that a piece has as it was typed, and that its folded text doesn't show:
// around a lettered emoji, and where spacing was dropped. Place n is just before the nth character
// of that text.
pub fn edges_in(piece: Str, folded: Str) -> Places {
  claim never panics
  claim terminates

  var edges = Places()
  if piece.chars.first() is some(c) and lettered_emoji.has(c) {
    edges.add(0)
    edges.add(fold_piece("{c}").char_count())
  }

  (head, rest) = unicode.split_prefix_where(piece, c => not is_spacing(c))
  if rest.is_empty() { return edges }

  // The parts are counted back from the end, since the first may have joined the head's letter. If
  // it's a mark, its edge then comes after that letter. If it's the rest of a syllable, there's
  // none.
  size = folded.char_count()
  head_end = min(fold_piece(head).char_count(), size)
  var place = size
  for part in reverse unicode.split_where(rest, is_spacing) {
    if part.is_empty() { continue }
    own = fold_piece(part)
    place = max(place - own.char_count(), head_end)
    if place < size or own.chars.any(is_mark) { edges.add(place) }
  }

  edges
}

// The blank braille pattern isn't whitespace to Unicode, but it looks like it on a wall.
pub fn is_spacing(c: Char) -> Bool { c.is_space() or c == '\u{2800}' }

// Arabic's stretch, and the lines and slashes under or through a letter, do show, but the word
// still reads the same.
const decorations = [0x640, 0x332, 0x333, 0x334, 0x335, 0x336, 0x337, 0x338]

// These ranges have every sign that Unicode spells with a line or a slash, as it does ≠.
const lined_signs = [('‗', '‗'), ('↚', '⋭'), ('\u{2adc}', '\u{2adc}')]

// Unicode doesn't call these ignorable, but common fonts draw nothing for them. Three mark an
// annotation, and the last stands for a missing object.
const placeholders = [0xfff9, 0xfffa, 0xfffb, 0xfffc]

pub fn is_invisible(c: Char) -> Bool {
  unicode.is_default_ignorable(c)
    or (unicode.category(c) is :control and not c.is_space())
    or decorations.has(Int(c))
    or placeholders.has(Int(c))
}

// Unicode spells each of these as Arabic's stretch and then marks, so only the marks count.
fn is_stretched_mark(c: Char) -> Bool {
  c is '\u{fcf2}'..='\u{fcf4}' | '\u{fe71}' | '\u{fe77}' | '\u{fe79}' | '\u{fe7b}' | '\u{fe7d}'
    | '\u{fe7f}'
}

// Whether the character belongs to the piece before it.
pub fn attaches(c: Char) -> Bool {
  claim never panics
  claim terminates

  is_invisible(c) or combines(c)
}

fn combines(c: Char) -> Bool {
  match c {
    '\u{1160}'..='\u{11ff}' => true    // Hangul's vowels and final consonants.
    '\u{ff9e}' | '\u{ff9f}' => true    // The voicing marks of half-width katakana.
    '\u{16d67}' | '\u{16d68}' => true  // Kirat Rai's vowels, which Unicode counts as letters.
    _ if is_stretched_mark(c) => true
    else => is_mark(c)
  }
}

fn is_mark(c: Char) -> Bool {
  unicode.category(c) is :nonspacing_mark | :spacing_mark | :enclosing_mark
}

pub inline fn is_skin_tone(code: u32) -> Bool { code is 0x1_f3fb..=0x1_f3ff }

const emoji_with_skin: List<Int> = codes_with("Emoji_Modifier_Base", 0x11_0000)

// Whether a skin tone colors this character, if it comes next.
pub fn has_skin(code: u32) -> Bool { emoji_with_skin.has(Int(code)) }

// What is known about a character without asking Unicode's tables: its folded form in the low 21
// bits, with all spacing as ' ', and flags above that.
pub type Shortcut { bits: u32 }

// The character has no shortcut, and its piece needs `fold_piece`.
const slow_flag: u32 = 1 << 21
const attaches_flag: u32 = 1 << 22
const invisible_flag: u32 = 1 << 23

// Normalizing changes two neighbors only by reordering or composing them. Each takes a mark that
// has the flag, after a character that has it `before_shift` bits higher.
const reorders_flag: u32 = 1 << 24
const composes_flag: u32 = 1 << 25
const before_shift = 2
const before_anything = (reorders_flag | composes_flag) << before_shift

const table_size = 0x1_0000
const shortcuts: List<u32> = find_shortcuts()

pub inline fn Shortcut.of(code: u32) -> Shortcut {
  proved require code <= 0x10_ffff
  claim never panics
  claim terminates

  Shortcut { bits: if code < table_size { shortcuts[code] } else { beyond_table(code) } }
}

pub inline fn Shortcut.folded(self) -> u32 { @bits & (slow_flag - 1) }
pub inline fn Shortcut.is_plain(self) -> Bool { @bits & (slow_flag | attaches_flag) == 0 }
pub inline fn Shortcut.is_slow(self) -> Bool { @bits & slow_flag != 0 }
pub inline fn Shortcut.attaches(self) -> Bool { @bits & attaches_flag != 0 }
pub inline fn Shortcut.is_invisible(self) -> Bool { @bits & invisible_flag != 0 }

// Whether folding this character and the mark after it may differ from folding each by itself.
pub inline fn Shortcut.interacts_with(self, mark: Shortcut) -> Bool {
  (@bits >> before_shift) & mark.bits & (reorders_flag | composes_flag) != 0
}

fn beyond_table(code: u32) -> u32 {
  if code is 0x1_f300..=0x1_faff { return code | before_anything }  // Emoji fold to themselves.
  slow_shortcut(char_of(code))
}

fn slow_shortcut(c: Char) -> u32 {
  if is_invisible(c) { return slow_flag | attaches_flag | invisible_flag }
  if combines(c) { slow_flag | attaches_flag } else { slow_flag }
}

fn find_shortcuts() -> List<u32> {
  var table = List.filled_by(table_size, code => u32(code))
  for code in codes_with("Mark") {
    if can_be_reordered(char_of(code)) { table[code] |= reorders_flag * (1 + (1 << before_shift)) }
  }

  flag_decompositions(edit table)
  unusual = codes_with("Changes_When_NFKC_Casefolded") + codes_with("Control")
  exceptions = decorations[..] + placeholders + [Int('ı'), 0x2800]
  for code in unusual + codes_with("White_Space") + exceptions {
    table[code] = changed_shortcut(char_of(code))
  }

  for (first, last) in lined_signs {
    for code in Int(first)..=Int(last) { table[code] = changed_shortcut(char_of(code)) }
  }

  for code in codes_with("Mark") { table[code] |= attaches_flag }
  for code in 0x1160..0x1200 { table[code] = slow_shortcut(char_of(code)) }
  table
}

// A character that folding changes has a shortcut if it begins a piece and becomes one character.
fn changed_shortcut(c: Char) -> u32 {
  if attaches(c) or lettered_emoji.has(c) { return slow_shortcut(c) }
  [folded] = fold_piece("{c}").char_list() else return slow_flag

  // ‗ folds to a space, but it isn't spacing, so a mark after it stays on it.
  if is_spacing(folded) and not is_spacing(c) { return slow_flag }
  u32(Int(if is_spacing(folded) { ' ' } else { folded })) | before_anything
}

// Flags the characters that others are composed of, and has a composed one act as its parts do.
fn flag_decompositions(edit table: [u32]) {
  var composed = List<(Int, List<Int>)>()
  for code in codes_with("Assigned") {
    // Hangul's syllables only compose with its own letters, which are slow.
    if code is 0x3400..=0x9fff | 0xac00..=0xf8ff { continue }
    var parts = List<Int>()
    unicode.push_nfd_codes(edit parts, char_of(code))
    if parts.size < 2 { continue }
    table[parts[0]] |= composes_flag << before_shift
    for part in parts[1..] { table[part] |= composes_flag }
    composed.push((code, parts))
  }

  for (code, parts) in composed {
    table[code] |= before_anything | (table[parts[0]] & (reorders_flag | composes_flag))
  }
}

// Only a mark whose combining class isn't 0 lets the highest and lowest classes pass each other.
fn can_be_reordered(c: Char) -> Bool { not unicode.nfd("\u{345}{c}\u{334}").starts_with("\u{345}") }

fn codes_with(property: Str, end: Int = table_size) -> List<Int> {
  ranges = unicode.property_ranges(property) else panic("Unicode has this property")
  var codes = List<Int>()
  for i in 0..ranges.size by 2 {
    for code in ranges[i]..min(ranges[i + 1] + 1, end) { codes.push(code) }
  }

  codes
}

fn char_of(code: Int) -> Char { Char.of(u32(code)) else panic("{code} is a surrogate") }
