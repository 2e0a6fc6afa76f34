// Finds the *word edges* of a folded text. Place n is just before its nth letter (letters.stet).

import unicode
import ../succinct/places { Places }
import ./letters { exact, follows_edge }

// Where a phrase counts: whether an occurrence has to begin at a word edge, and to end at one.
pub table Placement | needs_start: Bool | needs_end: Bool {
  anywhere          | false             | false
  word_start        | true              | false
  word_end          | false             | true
  whole_word        | true              | true
}

// Only two letters or two digits can be in one word. A mark counts as the character that it's on.
type Kind = letter | digit | mark | other

pub fn find_edges(letters: [u32]) -> Places {
  claim never panics
  claim terminates
  claim every at in 0..letters.size + 1 { result.has(at) == is_edge(letters, at) }

  var edges = Places(), before = Kind.other
  for at, letter in letters {
    invariant before == kind_at(letters, at - 1)
    invariant every place: Int {
      edges.has(place) == (0 <= place < at and is_edge(letters, place))
    }

    if follows_edge(letter) { before = :other }
    own = kind_of(exact(letter))
    kind = if own is :mark { before } else { own }
    if kind is :other or kind != before { edges.add(at) }
    before = kind
  }

  edges.add(letters.size)
  edges
}

fn kind_of(code: u32) -> Kind {
  claim never panics
  claim terminates

  c = Char.of(code) else return :other
  match unicode.category(c) {
    :nonspacing_mark | :spacing_mark | :enclosing_mark => :mark
    _ if is_written_without_spaces(c) => :other
    :decimal_number => :digit
    :uppercase_letter | :lowercase_letter | :titlecase_letter => :letter
    :modifier_letter | :other_letter => :letter
    else => :other
  }
}

// No letter or digit of these scripts comes before Thai's, so most alphabets needn't be looked up.
fn is_written_without_spaces(c: Char) -> Bool {
  if c < '\u{e00}' { return false }
  c == 'ー'
    or unicode.script(c) is :han | :hiragana | :katakana | :bopomofo | :thai | :lao | :khmer
      | :myanmar
}

// Whether a phrase with this placement counts, given which of its two ends are at word edges.
pub spec fn fits(placement: Placement, starts_at_edge: Bool, ends_at_edge: Bool) -> Bool {
  match placement {
    :anywhere => true
    :word_start => starts_at_edge
    :word_end => ends_at_edge
    :whole_word => starts_at_edge and ends_at_edge
  }
}

// Every place is an edge, unless it's between two letters or two digits, and folding flagged
// neither spacing nor an edge there.
pub spec fn is_edge(letters: [u32], at: Int) -> Bool {
  not (0 < at < letters.size
    and kind_at(letters, at) is :letter | :digit
    and kind_at(letters, at - 1) == kind_at(letters, at)
    and not follows_edge(letters[at]))
}

// A mark that has a flag is no part of the word before it.
spec fn kind_at(letters: [u32], at: Int) -> Kind {
  decreases max(at + 1, 0)

  if not (0 <= at < letters.size) { return :other }
  own = kind_of(exact(letters[at]))
  if own is not :mark {
    own
  } else if follows_edge(letters[at]) {
    :other
  } else {
    kind_at(letters, at - 1)
  }
}
