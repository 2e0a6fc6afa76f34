// Reduces text to the characters that are compared, and remembers where each came from.
//
// Text is folded a *piece* at a time. A piece is a character with the marks and invisible
// characters that follow it, so that it folds the same way in a phrase as in any message.

import ./pieces { Shortcut }
import ./span { Span }

// With `ignored`, "b a d" matches "bad", and so does "club admission". With `collapsed`, neither
// does: spacing separates words, and only its kind and amount are ignored.
pub type Spacing = ignored | collapsed

// No text folds to more characters than this for each of its bytes.
pub const most_chars_per_byte = 6

// Each character's origin is the bytes of its piece. One piece may make several, as ß makes ss.
pub data Folded { chars: List<u32>, origins: List<Span> }

pub fn fold_message(message: Str, spacing: Spacing) -> Folded {
  var folded = Folded {
    chars: List.filled(message.size, u32(0)),
    origins: List.filled(message.size, Span { start: 0, end: 0 }),
  }

  size = fold_onto(edit folded, 0, message, spacing, true)
  folded.chars.truncate(size)
  folded.origins.truncate(size)
  folded
}

// Returns the bytes of the message that a stretch of its folded characters came from.
pub fn Folded.origin_of(self, span: Span) -> Span {
  require span.start < span.end <= @origins.size

  Span { start: @origins[span.start].start, end: @origins[span.end - 1].end }
}

// Writes the text's folded characters, and their origins if those are wanted, over the lists from
// `first` on, and returns where they end. The lists grow if they have to.
pub inline fn fold_onto(
  edit out: Folded,
  first: Size,
  text: Str,
  spacing: Spacing,
  wants_origins: Bool,
) -> Size {
  // A character that's skipped is written too, since testing for it is slower.
  skipped = if spacing is :ignored { u32(' ') } else { u32.max_value() }
  bytes = text.bytes
  var at: Size = 0, size = first
  while at < bytes.size {
    out.make_room(size + bytes.size - at, wants_origins)
    edit chars = out.chars[..]
    edit origins = out.origins[..]
    while at < bytes.size {
      (shortcut, end) = read_char(bytes, at)
      if not shortcut.is_plain() { break }
      chars[size] = shortcut.folded()
      if wants_origins { origins[size] = Span { start: at, end } }
      size += Int(shortcut.folded() != skipped)
      at = end
    }

    if at < bytes.size {
      (at, size) = fold_unusual(edit out, text, at, size, skipped, wants_origins)
    }
  }

  if spacing is :collapsed { collapse(edit out, first, size, wants_origins) } else { size }
}

inline fn Folded.make_room(edit self, size: Size, wants_origins: Bool) {
  if size <= @chars.size { return }
  @chars.grow_to(size, 0)
  if wants_origins { @origins.grow_to(size, Span { start: 0, end: 0 }) }
}

// Folds the piece that has an unusual character at `at`, and returns its end and the new size.
fn fold_unusual(
  edit out: Folded,
  text: Str,
  at: Size,
  size_so_far: Size,
  skipped: u32,
  wants_origins: Bool,
) -> (Size, Size) {
  bytes = text.bytes
  var start = at, size = size_so_far
  if at > 0 and read_char(bytes, at).0.attaches() {
    // The piece began with the plain character before this one, which is taken back.
    start -= 1
    while bytes[start] & 0xc0 == 0x80 { start -= 1 }
    size -= Int(read_char(bytes, start).0.folded() != skipped)
  }

  var (last, end) = read_char(bytes, start), is_slow = last.is_slow()
  while end < bytes.size {
    (next, next_end) = read_char(bytes, end)
    if not next.attaches() { break }
    is_slow = is_slow | next.is_slow() | last.interacts_with(next)
    (last, end) = (next, next_end)
  }

  first = size
  if is_slow {
    folded = pieces.fold_piece(text[start..end])
    out.make_room(size + folded.size, wants_origins)
    for c in folded.chars {
      char = if pieces.is_spacing(c) { ' ' } else { u32(Int(c)) }
      out.chars[size] = char
      size += Int(char != skipped)
    }
  } else {
    var from = start
    while from < end {
      (last, from) = read_char(bytes, from)
      out.chars[size] = last.folded()
      size += Int(last.folded() != skipped)
    }
  }

  if wants_origins { out.origins[first..size].fill(Span { start, end }) }
  (end, size)
}

// Leaves one space between words, and none at either end. So no match starts or ends with one.
fn collapse(edit out: Folded, first: Size, size: Size, wants_origins: Bool) -> Size {
  var kept = first, follows_word = false
  for at in first..size {
    char = out.chars[at]
    out.chars[kept] = char
    if wants_origins { out.origins[kept] = out.origins[at] }
    kept += Int(follows_word | (char != ' '))
    follows_word = char != ' '
  }

  kept - Int(kept > first and not follows_word)
}

// Returns the shortcut for the character at `at`, and where it ends.
inline fn read_char(text: [u8], at: Size) -> (Shortcut, Size) {
  lead = u32(text[at])
  if lead < 0x80 { return (Shortcut.of(lead), at + 1) }
  two = ((lead & 0x1f) << 6) | (text[at + 1] & 0x3f)
  if lead < 0xe0 { return (Shortcut.of(two), at + 2) }
  three = ((two & 0x3ff) << 6) | (text[at + 2] & 0x3f)
  if lead < 0xf0 { return (Shortcut.of(three), at + 3) }
  (Shortcut.of((three << 6) | (text[at + 3] & 0x3f)), at + 4)
}
