// Decides which texts a phrase is kept as. The limit on the lists and the automaton both go by it.

import ./code { blocked_tag, permitted_tag, possible_tag }
import ./letters { add_exact_text, after_yech, bare, exact, reads_one_way, spaced_flag }
import ./words { Placement }

pub type Kind = blocked | permitted

// What finding a text shows. A *possible* text is an exception's bare one, which shows only that
// the exception is worth looking for there.
type Role = blocked | permitted | possible

// What comes before the phrase in a message. After ե, a first letter of ւ or վ folds to a stand-in,
// and to another if there's ignored spacing between them. Those two have the same bare text.
type Lead = other | yech | yech_and_spacing

// A *form* is one text that a phrase of some kind may be kept as.
table Form                    | kind: Kind | role: Role | lead: Lead {
  blocked                     | :blocked   | :blocked   | :other
  blocked_after_yech          | :blocked   | :blocked   | :yech
  permitted                   | :permitted | :permitted | :other
  permitted_after_yech        | :permitted | :permitted | :yech
  permitted_after_spaced_yech | :permitted | :permitted | :yech_and_spacing
  possible                    | :permitted | :possible  | :other
  possible_after_yech         | :permitted | :possible  | :yech
}

const forms_by_kind: List<List<Form>> =
  Kind.all.map(kind => Form.all.filter(form => form.kind == kind))

// No phrase of this kind is kept as more texts than this.
pub fn most_texts(kind: Kind) -> Int { forms_by_kind[Int(kind)].size }

// Adds each text that a phrase is kept as, with its tag after it, and tells `on_text` its length.
pub inline fn add_texts(
  edit chars: List<u32>,
  kind: Kind,
  placement: Placement,
  letters: [u32],
  on_text: fn(Size),
) {
  for form in forms_by_kind[Int(kind)] {
    if not form.is_needed_for(letters) { continue }
    start = chars.size
    if form.role is :permitted {
      add_exact_text(edit chars, letters)
    } else {
      chars.extend(letters)
      for edit letter in chars[start..] { letter = bare(letter) }
    }

    chars[start] = form.lead.respell(chars[start])
    on_text(chars.size - start)
    chars.push(form.role.tag(placement))
  }
}

inline fn Form.is_needed_for(self, letters: [u32]) -> Bool {
  if @lead is not :other { return bare(letters[0]) is 'ւ' | 'վ' }

  // A permitted text counts as possible too, so the same text needn't be kept twice.
  @role is not :possible or not reads_one_way(letters)
}

inline fn Lead.respell(self, first: u32) -> u32 {
  match self {
    :other => first
    :yech => after_yech(first)
    :yech_and_spacing => exact(after_yech(first | spaced_flag))
  }
}

inline fn Role.tag(self, placement: Placement) -> u32 {
  match self {
    :blocked => u32(blocked_tag + Int(placement))
    :permitted => u32(permitted_tag + Int(placement))
    :possible => possible_tag
  }
}
