// Reduces text to the characters that are compared, and remembers where each came from.
//
// Text is folded a *piece* at a time. A piece is a character with the marks and invisible
// characters that follow it, so that it folds the same way in a phrase as in any message.

import ./pieces { Shortcut }
import ./span { Span }

// With `ignored`, "b a d" matches "bad", and so does "club admission". With `collapsed`, neither
// does: spacing separates words, and only its kind and amount are ignored.
pub type Spacing = ignored | collapsed

// No text folds to more characters than this for each of its bytes.
pub const most_chars_per_byte = 6

// Each character's origin is the bytes of its piece. One piece may make several, as ß makes ss.
pub data Folded { chars: List<u32>, origins: List<Span> }

pub fn fold_message(message: Str, spacing: Spacing) -> Folded {
  var chars = List.filled(message.size, u32(0))
  var origins = List.filled(message.size, Span { start: 0, end: 0 })
  size = fold(message, spacing, (at, char, origin) => {
    if at >= chars.size {
      chars.push(char)
      origins.push(origin)
    } else {
      (chars[at], origins[at]) = (char, origin)
    }
  })

  chars.truncate(size)
  origins.truncate(size)
  Folded { chars, origins }
}

// Returns the bytes of the message that a stretch of its folded characters came from.
pub fn Folded.origin_of(self, span: Span) -> Span {
  require span.start < span.end <= @origins.size

  Span { start: @origins[span.start].start, end: @origins[span.end - 1].end }
}

// Calls `put` with each folded character's position, code point and origin, and returns how many
// there are. A space that doesn't count is put too, since testing for it is slower. The next
// character then takes its position, unless the text has ended.
pub inline fn fold(text: Str, spacing: Spacing, put: fn(Size, u32, Span)) -> Size {
  var size: Size = 0, size_to_last_word: Size = 0, keeps_space = false
  each_caseless(text, (char, origin) => {
    put(size, char, origin)
    is_word = char != ' '
    size += Int(is_word | keeps_space)
    size_to_last_word = if is_word { size } else { size_to_last_word }
    keeps_space = is_word & (spacing is :collapsed)
  })

  size_to_last_word
}

inline fn each_caseless(text: Str, visit: fn(u32, Span)) {
  var start: Size = 0, (shortcut, end) = read_char(text, 0)
  while start < text.size {
    var (next, next_end) = read_char(text, end)
    if not (shortcut.is_slow() | next.attaches()) {
      visit(shortcut.folded(), Span { start, end })
    } else {
      var is_slow = shortcut.is_slow()
      while next.attaches() {
        is_slow = is_slow | next.is_slow() | shortcut.interacts_with(next)
        (shortcut, end) = (next, next_end)
        (next, next_end) = read_char(text, end)
      }

      if is_slow {
        for c in pieces.fold_piece(text[start..end]).chars {
          visit(if pieces.is_spacing(c) { ' ' } else { u32(Int(c)) }, Span { start, end })
        }
      } else {
        var at = start
        while at < end {
          (shortcut, at) = read_char(text, at)
          visit(shortcut.folded(), Span { start, end })
        }
      }
    }

    (start, shortcut, end) = (end, next, next_end)
  }
}

// Returns the shortcut for the character at `at`, and where it ends. The text's end is like a
// space.
inline fn read_char(text: [u8], at: Size) -> (Shortcut, Size) {
  if at >= text.size { return (Shortcut.of(' '), at) }
  lead = u32(text[at])
  if lead < 0x80 { return (Shortcut.of(lead), at + 1) }
  two = ((lead & 0x1f) << 6) | (text[at + 1] & 0x3f)
  if lead < 0xe0 { return (Shortcut.of(two), at + 2) }
  three = ((two & 0x3ff) << 6) | (text[at + 2] & 0x3f)
  if lead < 0xf0 { return (Shortcut.of(three), at + 3) }
  (Shortcut.of((three << 6) | (text[at + 3] & 0x3f)), at + 4)
}
