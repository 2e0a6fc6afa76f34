// A table that folds most characters with one read. It has no rules of its own, and is worked out
// from those of characters.stet and pieces.stet as the package is built.

import unicode
import ./characters { attaches, is_invisible, is_spacing, lettered_emoji }
import ./pieces { fold_piece }

// What is known about a character without asking Unicode's tables: its folded form in the low 21
// bits, with all spacing as ' ', and flags above that.
pub type Shortcut { bits: u32 }

// The character has no shortcut, and its piece needs `fold_piece`.
const slow_flag: u32 = 1 << 21
const attaches_flag: u32 = 1 << 22
const invisible_flag: u32 = 1 << 23

// Normalizing changes two neighbors only by reordering or composing them. Each takes a mark that
// has the flag, after a character that has it `before_shift` bits higher.
const reorders_flag: u32 = 1 << 24
const composes_flag: u32 = 1 << 25
const before_shift = 2
const before_anything = (reorders_flag | composes_flag) << before_shift

const table_size = 0x1_0000
const shortcuts: List<u32> = find_shortcuts()

pub inline fn Shortcut.of(code: u32) -> Shortcut {
  proved require code <= 0x10_ffff
  claim never panics
  claim terminates

  Shortcut { bits: if code < table_size { shortcuts[code] } else { beyond_table(code) } }
}

pub inline fn Shortcut.folded(self) -> u32 { @bits & (slow_flag - 1) }
pub inline fn Shortcut.is_plain(self) -> Bool { @bits & (slow_flag | attaches_flag) == 0 }
pub inline fn Shortcut.is_slow(self) -> Bool { @bits & slow_flag != 0 }
pub inline fn Shortcut.attaches(self) -> Bool { @bits & attaches_flag != 0 }
pub inline fn Shortcut.is_invisible(self) -> Bool { @bits & invisible_flag != 0 }

// Whether folding this character and the mark after it may differ from folding each by itself.
pub inline fn Shortcut.interacts_with(self, mark: Shortcut) -> Bool {
  (@bits >> before_shift) & mark.bits & (reorders_flag | composes_flag) != 0
}

fn beyond_table(code: u32) -> u32 {
  if code is 0x1_f300..=0x1_faff { return code | before_anything }  // Emoji fold to themselves.
  slow_shortcut(char_of(code))
}

fn slow_shortcut(c: Char) -> u32 {
  if is_invisible(c) { return slow_flag | attaches_flag | invisible_flag }
  if attaches(c) { slow_flag | attaches_flag } else { slow_flag }
}

fn find_shortcuts() -> List<u32> {
  var table = List.filled_by(table_size, code => u32(code))
  for code in codes_with("Mark") {
    if can_be_reordered(char_of(code)) { table[code] |= reorders_flag * (1 + (1 << before_shift)) }
  }

  flag_decompositions(edit table)
  unusual = codes_with("Changes_When_NFKC_Casefolded") + codes_with("Control")
  for code in unusual + codes_with("White_Space") + characters.singled_out() {
    table[code] = changed_shortcut(char_of(code))
  }

  for code in codes_with("Mark") { table[code] |= attaches_flag }
  table
}

// A character that folding changes has a shortcut if it begins a piece and becomes one character.
fn changed_shortcut(c: Char) -> u32 {
  if attaches(c) or lettered_emoji.has(c) { return slow_shortcut(c) }
  [folded] = fold_piece("{c}").char_list() else return slow_flag

  // ‗ folds to a space, but it isn't spacing, so a mark after it stays on it.
  if is_spacing(folded) and not is_spacing(c) { return slow_flag }
  u32(Int(if is_spacing(folded) { ' ' } else { folded })) | before_anything
}

// Flags the characters that others are composed of, and has a composed one act as its parts do.
fn flag_decompositions(edit table: [u32]) {
  var composed = List<(Int, List<Int>)>()
  for code in codes_with("Assigned") {
    // No ideograph or private character in these ranges has parts. Hangul's syllables only compose
    // with its own letters, which are slow.
    if code is 0x3400..=0x9fff | 0xac00..=0xf8ff { continue }
    var parts = List<Int>()
    unicode.push_nfd_codes(edit parts, char_of(code))
    if parts.size < 2 { continue }
    table[parts[0]] |= composes_flag << before_shift
    for part in parts[1..] { table[part] |= composes_flag }
    composed.push((code, parts))
  }

  for (code, parts) in composed {
    table[code] |= before_anything | (table[parts[0]] & (reorders_flag | composes_flag))
  }
}

// Only a mark whose combining class isn't 0 lets the highest and lowest classes pass each other.
fn can_be_reordered(c: Char) -> Bool { not unicode.nfd("\u{345}{c}\u{334}").starts_with("\u{345}") }

fn codes_with(property: Str) -> List<Int> { characters.codes_with(property, table_size) }

fn char_of(code: Int) -> Char { Char.of(u32(code)) else panic("{code} is a surrogate") }
