// A *letter* is a folded character, with a flag if spacing was dropped just before it. Another flag
// says that there's a word edge before it, which the characters don't show and is no word break.
//
// Letters are read in two ways. A blocked phrase is found in their *bare* text, which has no sign
// of that spacing or of what capitals lose. A permitted phrase has to be in their *exact* text,
// which has a space for the spacing, and each character as it was folded.

// With `ignored`, "b a d" matches "bad", and so does "club admission". With `collapsed`, neither
// does: spacing separates words, and only its kind and amount are ignored.
pub type Spacing = ignored | collapsed

// A letter has one flag at most. The flags are its top two bits, so that one comparison tests for
// them. Spacing makes a word edge too, so `spaced_flag` says more and has to be the higher.
pub const spaced_flag: u32 = 1 << 31
const edge_flag: u32 = 1 << 30

// Each of these has a bare character, and then those that count as it.
const alike = [
  // Greek drops its accents in capitals.
  "αά", "εέ", "ηή", "ιίϊΐ", "οό", "υύϋΰ", "ωώ",

  // Turkish ı has the same capital as English i. A capital stands for ı here (pieces.stet).
  "iIİ", "ìÌ", "íÍ", "îÎ", "ïÏ", "ĩĨ", "īĪ", "ĭĬ", "įĮ", "ǐǏ", "ȉȈ", "ȋȊ", "ḭḬ", "ḯḮ", "ỉỈ", "ịỊ",

  // These stand for ւ and վ after ե (`after_yech`).
  "ևՒՎ",
]

const bare_chars: List<u32> = list_bare_chars()

pub inline fn is_spaced(letter: u32) -> Bool { letter >= spaced_flag }
pub inline fn follows_edge(letter: u32) -> Bool { letter >= edge_flag }
pub inline fn exact(letter: u32) -> u32 { letter % edge_flag }
pub inline fn flag_of(letter: u32) -> u32 { letter - exact(letter) }
pub inline fn bare(letter: u32) -> u32 { bare_chars.get(exact(letter)) else exact(letter) }

// This fails if the flags are put in another order.
claim every letter: u32 {
  is_spaced(letter) == (letter & spaced_flag != 0)
    and follows_edge(letter) == (letter & (spaced_flag | edge_flag) != 0)
}

// Returns the flag for a letter that has a word edge before it, as well as what its flag says.
pub inline fn with_edge(flag: u32) -> u32 {
  if is_spaced(flag) { flag } else { edge_flag }
}

// Whether a folded character is left out, and becomes the next letter's flag. In a loop, this is
// one comparison with a number that doesn't change.
pub inline fn is_dropped(char: u32, spacing: Spacing) -> Bool {
  char == if spacing is :ignored { u32(' ') } else { u32.max_value() }
}

fn list_bare_chars() -> List<u32> {
  var chars = List<u32>()
  for row in alike {
    codes = row.char_list().map(c => u32(Int(c)))
    for code in codes {
      while chars.size <= code { chars.push(u32(chars.size)) }
      chars[code] = codes[0]
    }
  }

  chars
}

// Armenian's և is also spelled եւ and եվ. So after ե, which is called yech, ւ and վ have one
// stand-in, which no other folded text has. Across a word break they're only alike.
pub fn after_yech(letter: u32) -> u32 {
  claim never panics

  flag = flag_of(letter)
  match exact(letter) {
    'ւ' | 'վ' if not is_spaced(letter) => flag + 'և'
    'ւ' => flag + 'Ւ'
    'վ' => flag + 'Վ'
    else => letter
  }
}

// Whether the letters' exact text is the same as their bare text.
pub fn reads_one_way(letters: [u32]) -> Bool {
  claim never panics
  claim result == is_plain(letters)

  for i, letter in letters {
    if exact(letter) != bare(letter) or (i > 0 and is_spaced(letter)) { return false }
  }

  true
}

pub fn exact_text(letters: [u32]) -> List<u32> {
  claim never panics
  claim result == exact_of(letters)

  var text = List<u32>()
  text.reserve_exact(letters.size + letters.count(letter => is_spaced(letter)))
  add_exact_text(edit text, letters)
  text
}

pub inline fn add_exact_text(edit text: List<u32>, letters: [u32]) {
  claim never panics
  claim text == old text + exact_of(letters)

  for i, letter in letters {
    if i > 0 and is_spaced(letter) { text.push(' ') }
    text.push(exact(letter))
  }
}

// The rest of this file is only for the proof.

pub spec fn bare_of(letters: [u32]) -> [u32] { letters.map(letter => bare(letter)) }

// Spacing before the first letter doesn't count.
pub spec fn exact_of(letters: [u32]) -> [u32] {
  claim result.size >= letters.size

  last = letters.last() else return []
  before = exact_of(letters[..letters.size - 1])
  before + if letters.size > 1 and is_spaced(last) { [' ', exact(last)] } else { [exact(last)] }
}

pub spec fn is_plain(letters: [u32]) -> Bool {
  every i, letter in letters {
    exact(letter) == bare(letter) and (i == 0 or not is_spaced(letter))
  }
}

// Spacing is either a letter or a flag, and no text has both.
pub spec fn is_letter(letter: u32, spacing: Spacing) -> Bool {
  if spacing is :ignored { exact(letter) != ' ' } else { not is_spaced(letter) }
}

// The bare text that goes with an exact one.
pub spec fn bared(text: [u32], spacing: Spacing) -> [u32] {
  bare_of(text.filter(char => char != ' ' or spacing is :collapsed))
}

// The size of the exact text of the first few letters.
pub spec fn exact_size(letters: [u32], count: Int) -> Int {
  if 0 <= count <= letters.size { exact_of(letters[..count]).size } else { 0 }
}

pub proof fn plain_reads_one_way(letters: [u32]) {
  require is_plain(letters)
  claim exact_of(letters) == bare_of(letters)

  if letters.size > 0 { plain_reads_one_way(letters[..letters.size - 1]) }
}

pub proof fn exact_has_bare(letters: [u32], spacing: Spacing) {
  require every letter in letters { is_letter(letter, spacing) }
  claim bared(exact_of(letters), spacing) == bare_of(letters)

  if letters.size > 0 { exact_has_bare(letters[..letters.size - 1], spacing) }
}

pub proof fn exact_of_prefix(letters: [u32], count: Int) {
  require 0 <= count <= letters.size
  claim exact_size(letters, count) + letters.size - count <= exact_of(letters).size
  claim exact_of(letters[..count]) == exact_of(letters)[..exact_size(letters, count)]
  decreases letters.size

  if count < letters.size { exact_of_prefix(letters[..letters.size - 1], count) }
}

pub proof fn exact_of_suffix(letters: [u32], start: Int) {
  require 0 <= start < letters.size
  claim 0 < exact_size(letters, start + 1) <= exact_of(letters).size
  claim exact_of(letters[start..]) == exact_of(letters)[exact_size(letters, start + 1) - 1..]
  decreases letters.size

  if start + 1 < letters.size { exact_of_suffix(letters[..letters.size - 1], start) }
}
