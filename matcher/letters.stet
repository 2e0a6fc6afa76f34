// A *letter* is a folded character, with a flag if spacing was dropped just before it.
//
// Letters are read in two ways. A blocked phrase is found in their *bare* text, which has no sign
// of that spacing or of what capitals lose. A permitted phrase has to be in their *exact* text,
// which has a space for the spacing, and each character as it was folded.

pub const spaced_flag: u32 = 1 << 31

// Each of these has a bare character, and then those that count as it.
const alike = [
  // Greek drops its accents in capitals.
  "αά", "εέ", "ηή", "ιίϊΐ", "οό", "υύϋΰ", "ωώ",

  // Turkish ı has the same capital as English i. A capital stands for ı here (pieces.stet).
  "iIİ", "ìÌ", "íÍ", "îÎ", "ïÏ", "ĩĨ", "īĪ", "ĭĬ", "įĮ", "ǐǏ", "ȉȈ", "ȋȊ", "ḭḬ", "ḯḮ", "ỉỈ", "ịỊ",
]

const bare_chars: List<u32> = list_bare_chars()

pub inline fn is_spaced(letter: u32) -> Bool { letter >= spaced_flag }
pub inline fn exact(letter: u32) -> u32 { letter % spaced_flag }
pub inline fn bare(letter: u32) -> u32 { bare_chars.get(exact(letter)) else exact(letter) }

fn list_bare_chars() -> List<u32> {
  var chars = List<u32>()
  for row in alike {
    codes = row.char_list().map(c => u32(Int(c)))
    for code in codes {
      while chars.size <= code { chars.push(u32(chars.size)) }
      chars[code] = codes[0]
    }
  }

  chars
}

// Whether the letters' exact text is the same as their bare text.
pub fn reads_one_way(letters: [u32]) -> Bool {
  for i, letter in letters {
    if exact(letter) != bare(letter) or (i > 0 and is_spaced(letter)) { return false }
  }

  true
}

pub fn exact_text(letters: [u32]) -> List<u32> {
  claim result == exact_of(letters)

  var text = List<u32>()
  text.reserve_exact(letters.size + letters.count(letter => is_spaced(letter)))
  for i, letter in letters {
    if i > 0 and is_spaced(letter) { text.push(' ') }
    text.push(exact(letter))
  }

  text
}

pub spec fn bare_of(letters: [u32]) -> [u32] { letters.map(letter => bare(letter)) }

// Spacing before the first letter doesn't count.
pub spec fn exact_of(letters: [u32]) -> [u32] {
  last = letters.last() else return []
  before = exact_of(letters[..letters.size - 1])
  before + if letters.size > 1 and is_spaced(last) { [' ', exact(last)] } else { [exact(last)] }
}
