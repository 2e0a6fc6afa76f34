// The rules about single characters: which are spacing, which are invisible, and which belong to
// the one before them.

import unicode

// The blank braille pattern isn't whitespace to Unicode, but it looks like it on a wall.
const braille_blank = '\u{2800}'

pub fn is_spacing(c: Char) -> Bool { c.is_space() or c == braille_blank }

// Arabic's stretch, and the lines and slashes under or through a letter, do show, but the word
// still reads the same.
const decorations = [0x640, 0x332, 0x333, 0x334, 0x335, 0x336, 0x337, 0x338]

// These ranges have every sign that Unicode spells with a line or a slash, as it does ≠.
const lined_signs = [('‗', '‗'), ('↚', '⋭'), ('\u{2adc}', '\u{2adc}')]

// Unicode doesn't call these ignorable, but common fonts draw nothing for them. Three mark an
// annotation, and the last stands for a missing object.
const placeholders = [0xfff9, 0xfffa, 0xfffb, 0xfffc]

pub fn is_invisible(c: Char) -> Bool {
  unicode.is_default_ignorable(c)
    or (unicode.category(c) is :control and not c.is_space())
    or decorations.has(Int(c))
    or placeholders.has(Int(c))
}

// Whether Unicode may spell this character with an invisible one, so that only the rest counts.
pub fn may_have_invisible_part(c: Char) -> Bool {
  is_stretched_mark(c) or lined_signs.any(((first, last)) => first <= c <= last)
}

// Unicode spells each of these as Arabic's stretch and then marks, so only the marks count.
fn is_stretched_mark(c: Char) -> Bool {
  c is '\u{fcf2}'..='\u{fcf4}' | '\u{fe71}' | '\u{fe77}' | '\u{fe79}' | '\u{fe7b}' | '\u{fe7d}'
    | '\u{fe7f}'
}

// Whether the character belongs to the piece before it.
pub fn attaches(c: Char) -> Bool {
  claim never panics
  claim terminates

  is_invisible(c) or combines(c)
}

// Hangul's vowels and final consonants, which join the letters before them into a syllable.
const joining_hangul = ('\u{1160}', '\u{11ff}')

fn combines(c: Char) -> Bool {
  match c {
    _ if joining_hangul.0 <= c <= joining_hangul.1 => true
    '\u{ff9e}' | '\u{ff9f}' => true    // The voicing marks of half-width katakana.
    '\u{16d67}' | '\u{16d68}' => true  // Kirat Rai's vowels, which Unicode counts as letters.
    _ if is_stretched_mark(c) => true
    else => is_mark(c)
  }
}

pub fn is_mark(c: Char) -> Bool {
  unicode.category(c) is :nonspacing_mark | :spacing_mark | :enclosing_mark
}

// These are emoji, though they fold to letters.
pub const lettered_emoji = ['™', 'ℹ']

// Unicode's folding leaves this Turkish letter alone, but it's found as i (pieces.stet).
const dotless_i = 'ı'

pub inline fn is_skin_tone(code: u32) -> Bool { code is 0x1_f3fb..=0x1_f3ff }

const emoji_with_skin: List<Int> = codes_with("Emoji_Modifier_Base", 0x11_0000)

pub fn has_skin(code: u32) -> Bool { emoji_with_skin.has(Int(code)) }

// Whether a character is a skin tone that colors the visible one just before it.
pub inline fn colors(code: u32, before: u32) -> Bool { is_skin_tone(code) and has_skin(before) }

// Returns the code points that these rules single out, and that no property of Unicode lists for
// them. Each needs its shortcut worked out (shortcuts.stet).
pub fn singled_out() -> List<Int> {
  var codes = decorations[..] + placeholders + [Int(braille_blank), Int(dotless_i)]
  for (first, last) in lined_signs[..] + [joining_hangul] {
    for code in Int(first)..=Int(last) { codes.push(code) }
  }

  codes
}

// Returns the code points below `end` that have one of Unicode's properties.
pub fn codes_with(property: Str, end: Int) -> List<Int> {
  ranges = unicode.property_ranges(property) else panic("Unicode has this property")
  var codes = List<Int>()
  for i in 0..ranges.size by 2 {
    for code in ranges[i]..min(ranges[i + 1] + 1, end) { codes.push(code) }
  }

  codes
}
