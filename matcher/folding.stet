// Reduces text to the characters that are compared, and remembers where each came from.
//
// Text is folded a *piece* at a time. A piece is a character with the marks and invisible
// characters that follow it, so that it folds the same way in a phrase as in any message.

import ./pieces { Shortcut }
import ./span { Span }

// With `ignored`, "b a d" matches "bad", and so does "club admission". With `collapsed`, neither
// does: spacing separates words, and only its kind and amount are ignored.
pub type Spacing = ignored | collapsed

// Each character's origin is the bytes of its piece. One piece may make several, as ß makes ss.
pub data Folded { chars: List<Char>, origins: List<Span> }

pub fn fold_message(message: Str, spacing: Spacing) -> Folded {
  var folded = Folded { chars: [], origins: [] }
  each_folded(message, spacing, (c, origin) => {
    folded.chars.push(c)
    folded.origins.push(origin)
  })

  folded
}

pub fn fold_phrase(phrase: Str, spacing: Spacing) -> Text {
  var folded = ""
  each_folded(phrase, spacing, (c, _) => folded.push_char(c))
  folded
}

// Returns the bytes of the message that a stretch of its folded characters came from.
pub fn Folded.origin_of(self, span: Span) -> Span {
  require span.start < span.end <= @origins.size

  Span { start: @origins[span.start].start, end: @origins[span.end - 1].end }
}

// Collapsed spacing is passed on only once a word follows it, so there's none at either end. That
// also means that no match starts or ends with it, so it can borrow that word's origin.
inline fn each_folded(text: Str, spacing: Spacing, visit: fn(Char, Span)) {
  var has_begun = false, owes_space = false
  each_caseless(text, (c, origin) => {
    if c == ' ' {
      owes_space = has_begun and spacing is :collapsed
    } else {
      if owes_space { visit(' ', origin) }
      visit(c, origin)
      (has_begun, owes_space) = (true, false)
    }
  })
}

inline fn each_caseless(text: Str, visit: fn(Char, Span)) {
  var start: Size = 0, (shortcut, end) = read_char(text, 0)
  while start < text.size {
    var (next, next_end) = read_char(text, end)
    if not (shortcut.is_slow() | next.attaches()) {
      visit(folded_char(shortcut), Span { start, end })
    } else {
      var is_slow = shortcut.is_slow()
      while next.attaches() {
        is_slow = is_slow | next.is_slow() | shortcut.interacts_with(next)
        (shortcut, end) = (next, next_end)
        (next, next_end) = read_char(text, end)
      }

      if is_slow {
        for c in pieces.fold_piece(text[start..end]).chars {
          visit(if pieces.is_spacing(c) { ' ' } else { c }, Span { start, end })
        }
      } else {
        var at = start
        while at < end {
          (shortcut, at) = read_char(text, at)
          visit(folded_char(shortcut), Span { start, end })
        }
      }
    }

    (start, shortcut, end) = (end, next, next_end)
  }
}

inline fn folded_char(shortcut: Shortcut) -> Char {
  Char.of(u32(shortcut.folded())) else panic("a shortcut is never a surrogate")
}

// Returns the shortcut for the character at `at`, and where it ends. The text's end is like a
// space.
inline fn read_char(text: [u8], at: Size) -> (Shortcut, Size) {
  if at >= text.size { return (Shortcut.of(' '), at) }
  lead = u32(text[at])
  if lead < 0x80 { return (Shortcut.of(lead), at + 1) }
  two = ((lead & 0x1f) << 6) | (text[at + 1] & 0x3f)
  if lead < 0xe0 { return (Shortcut.of(two), at + 2) }
  three = ((two & 0x3ff) << 6) | (text[at + 2] & 0x3f)
  if lead < 0xf0 { return (Shortcut.of(three), at + 3) }
  (Shortcut.of((three << 6) | (text[at + 3] & 0x3f)), at + 4)
}
