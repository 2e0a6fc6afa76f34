// Reduces text to the characters that are compared, and remembers where each came from.
//
// Text is folded a *piece* at a time. A piece is a character with the marks and invisible
// characters that follow it, so that it folds the same way in a phrase as in any message. Spacing
// that is ignored doesn't keep a mark from its character, so a piece may have some inside it.

import ./characters
import ./letters {
  Spacing, after_yech, exact, flag_of, is_dropped, is_letter, is_spaced, spaced_flag, with_edge,
}
import ./pieces
import ./shortcuts { Shortcut }
import ./span { Span }

// No text folds to more characters than this for each of its bytes.
pub const most_chars_per_byte = 6

// The characters are letters (letters.stet), and each one's origin is the bytes of its piece. One
// piece may make several, as ß makes ss. An emoji and its skin tone have the bytes of both.
pub data Folded { chars: List<u32>, origins: List<Span> }

pub fn fold_message(message: Str, spacing: Spacing) -> Folded {
  claim never panics
  claim terminates
  claim result.origins.size == result.chars.size
  claim every letter in result.chars { is_letter(letter, spacing) }
  claim are_origins(message, result.origins, 0, result.origins.size, message.size)

  var folded = Folded {
    chars: List.filled(message.size, u32(0)),
    origins: List.filled(message.size, Span { start: 0, end: 0 }),
  }

  size = fold_onto(edit folded, 0, message, spacing, true)
  folded.chars.truncate(size)
  folded.origins.truncate(size)
  if folded.chars.any(letter => characters.is_skin_tone(letter)) {
    join_skin_tones(message, folded.chars, edit folded.origins)
  }

  folded
}

// Gives an emoji's piece and its skin tone's one origin, so that a span takes both or neither. A
// tone that follows spacing has a flag, and so is passed over. Only the claims use the text.
fn join_skin_tones(text: Str, letters: [u32], edit origins: [Span]) {
  proved require letters.size == origins.size
  proved require are_origins(text, origins, 0, origins.size, text.size)
  claim never panics
  claim terminates
  claim are_origins(text, origins, 0, origins.size, text.size)

  for at in 1..letters.size {
    if characters.colors(letters[at], exact(letters[at - 1])) {
      origins[at - 1].end = origins[at].end
    }

    // This goes on through any marks that the tone has.
    if origins[at].end == origins[at - 1].end { origins[at].start = origins[at - 1].start }
  }
}

// The span has one or more of the text's characters, and doesn't cut any in two.
pub spec fn is_whole(text: Str, span: Span) -> Bool {
  span.start < span.end and text.is_boundary(span.start) and text.is_boundary(span.end)
}

// The origins from `first` up to `size` are whole, start before `at`, and never go backward.
pub spec fn are_origins(text: Str, origins: [Span], first: Int, size: Int, at: Int) -> Bool {
  0 <= first <= size <= origins.size
    and (every i in first..size { is_whole(text, origins[i]) and origins[i].start < at })
    and (every j in first..size {
      every i in first..j { origins[i].start <= origins[j].start }
    })
}

// Returns the bytes of the message that a stretch of its folded characters came from.
pub fn origin_of(origins: [Span], span: Span) -> Span {
  require span.start < span.end <= origins.size

  Span { start: origins[span.start].start, end: origins[span.end - 1].end }
}

// Writes the text's folded characters, and their origins if those are wanted, over the lists from
// `first` on, and returns where they end. The lists grow if they have to.
pub inline fn fold_onto(
  edit out: Folded,
  first: Size,
  text: Str,
  spacing: Spacing,
  wants_origins: Bool,
) -> Size {
  proved require out.has_room(first, wants_origins)
  claim never panics
  claim terminates
  claim first <= result and out.has_room(result, wants_origins)
  claim are_letters(out.chars, first, result, spacing)
  claim if wants_origins { are_origins(text, out.origins, first, result, text.size) }

  bytes = text.bytes
  var at: Size = 0, size = first, flag = u32(0)  // The flag is for the next letter.
  while at < bytes.size {
    invariant text.is_boundary(at) and first <= size and out.has_room(size, wants_origins)
    invariant are_letters(out.chars, first, size, spacing) and is_flag(flag, spacing)
    invariant at == 0 or not attaches_at(text, at)

    // Each origin so far is whole, and starts before the text that's left.
    invariant if wants_origins { are_origins(text, out.origins, first, size, at) }
    decreases bytes.size - at

    // The last character that was kept, or else the first of this run.
    var last = at
    spec run_start = at
    out.make_room(size + bytes.size - at, wants_origins)
    edit chars = out.chars[..]
    edit origins = out.origins[..]
    while at < bytes.size {
      invariant text.is_boundary(at) and first <= size and size + bytes.size - at <= chars.size
      invariant are_letters(chars, first, size, spacing) and is_flag(flag, spacing)
      invariant run_start <= last <= at and text.is_boundary(last)
      invariant if wants_origins { are_origins(text, origins, first, size, last + 1) }
      invariant at == run_start
        or (last < at and (size > first or is_dropped(read_char(text, last).0.folded(), spacing)))
      decreases bytes.size - at

      (shortcut, end) = read_char(text, at)
      if not shortcut.is_plain() { break }
      if wants_origins { origins[size] = Span { start: at, end } }
      is_kept = put(edit chars[size], shortcut.folded(), edit flag, spacing)
      size += Int(is_kept)
      last = if is_kept { at } else { last }
      at = end
    }

    if at < bytes.size {
      if at > 0 and read_char(text, at).0.attaches() {
        // The piece began with a plain character, which is taken back.
        at = last
        size -= Int(not is_dropped(read_char(text, at).0.folded(), spacing))
        flag = flag_of(chars[size])
      }

      (at, size) = fold_unusual(edit out, text, at, size, edit flag, spacing, wants_origins)
    }
  }

  if spacing is :collapsed { size = collapse(edit out, text, first, size, wants_origins) }
  respell_armenian(edit out.chars[first..size])
  size
}

// Only ւ and վ fold differently because of the piece before them.
inline fn respell_armenian(edit chars: [u32]) {
  for at in 1..chars.size {
    if exact(chars[at - 1]) == 'ե' { chars[at] = after_yech(chars[at]) }
  }
}

spec fn are_letters(chars: [u32], first: Int, size: Int, spacing: Spacing) -> Bool {
  0 <= first and size <= chars.size and every i in first..size { is_letter(chars[i], spacing) }
}

spec fn is_flag(flag: u32, spacing: Spacing) -> Bool {
  exact(flag) == 0 and (not is_spaced(flag) or spacing is :ignored)
}

spec fn Folded.has_room(self, size: Int, wants_origins: Bool) -> Bool {
  size <= @chars.size and (not wants_origins or @origins.size == @chars.size)
}

inline fn Folded.make_room(edit self, size: Size, wants_origins: Bool) {
  if size <= @chars.size { return }
  @chars.grow_to(size, 0)
  if wants_origins { @origins.grow_to(size, Span { start: 0, end: 0 }) }
}

// Folds the piece at `start` onto the characters from `first` on, and passes over any ignored
// spacing after it. Returns where the text goes on, and where the characters now end.
fn fold_unusual(
  edit out: Folded,
  text: Str,
  start: Size,
  first: Size,
  edit flag: u32,
  spacing: Spacing,
  wants_origins: Bool,
) -> (Size, Size) {
  proved require start < text.size and text.is_boundary(start)
  proved require is_flag(flag, spacing)
  proved require out.has_room(first, wants_origins)
  claim never panics
  claim terminates
  claim is_whole(text, Span { start, end: result.0 }) and not attaches_at(text, result.0)
  claim first <= result.1 and out.has_room(result.1, wants_origins)
  claim are_letters(out.chars, first, result.1, spacing) and is_flag(flag, spacing)
  claim every i in 0..first { out.chars[i] == (old out).chars[i] }
  claim if wants_origins {
    (every i in 0..first { out.origins[i] == (old out).origins[i] })
      and every i in first..result.1 {
        out.origins[i].start == start
          and is_whole(text, out.origins[i])
          and out.origins[i].end <= result.0
      }
  }

  piece = find_piece(text, start, spacing)
  size = if piece.needs_rules {
    fold_by_rules(edit out, first, text[start..piece.end], edit flag, spacing, wants_origins)
  } else {
    out.make_room(first + piece.end - start, wants_origins)
    fold_by_shortcuts(edit out.chars, first, text, start, piece.end, edit flag, spacing)
  }

  if piece.next > piece.end { flag = spaced_flag }
  if wants_origins {
    out.origins[first..size].fill(Span { start, end: piece.end })
  }

  (piece.next, size)
}

// The next piece starts after any ignored spacing that follows this one's end. A piece needs the
// rules if its characters' shortcuts may not add up to it.
data Piece { end: Size, next: Size, needs_rules: Bool }

inline fn find_piece(text: Str, start: Size, spacing: Spacing) -> Piece {
  proved require start < text.size and text.is_boundary(start)
  claim never panics
  claim terminates
  claim start < result.end <= result.next and text.is_boundary(result.end)
  claim text.is_boundary(result.next) and not attaches_at(text, result.next)
  claim result.next == result.end or spacing is :ignored

  var (last, end) = read_char(text, start), needs_rules = last.is_slow()
  var at = end
  while at < text.size {
    invariant start < end <= at and text.is_boundary(end) and text.is_boundary(at)
    invariant at == end or spacing is :ignored
    decreases text.size - at

    (next, next_end) = read_char(text, at)
    if not next.attaches() and not is_dropped(next.folded(), spacing) { break }

    // After spacing, only a mark makes the piece longer, so that no span ends in a blank.
    is_apart = at > end
    if next.attaches() and not (is_apart and next.is_invisible()) {
      needs_rules = needs_rules | is_apart | next.is_slow() | last.interacts_with(next)
      (last, end) = (next, next_end)
    }

    at = next_end
  }

  Piece { end, next: at, needs_rules }
}

// Writes the piece's letters from `first` on, with its word edges, and returns where they end.
inline fn fold_by_rules(
  edit out: Folded,
  first: Size,
  piece: Str,
  edit flag: u32,
  spacing: Spacing,
  wants_origins: Bool,
) -> Size {
  proved require is_flag(flag, spacing) and out.has_room(first, wants_origins)
  claim never panics
  claim terminates
  claim first <= result and out.has_room(result, wants_origins)
  claim are_letters(out.chars, first, result, spacing) and is_flag(flag, spacing)
  claim every i in 0..first { out.chars[i] == (old out).chars[i] }
  claim if wants_origins {
    every i in 0..first { out.origins[i] == (old out).origins[i] }
  }

  folded = pieces.fold_piece(piece)
  edges = pieces.edges_in(piece, folded)
  out.make_room(first + folded.size, wants_origins)
  edit chars = out.chars[..]
  var size = first, place: Size = 0
  if edges.includes(0) { flag = with_edge(flag) }
  for c in folded.chars {
    invariant are_letters(chars, first, size, spacing) and is_flag(flag, spacing)

    char = if characters.is_spacing(c) { ' ' } else { u32(Int(c)) }
    size += Int(put(edit chars[size], char, edit flag, spacing))
    place += 1
    if edges.includes(place) { flag = with_edge(flag) }
  }

  size
}

// The same, for a piece whose characters each fold to one, whatever is beside them.
inline fn fold_by_shortcuts(
  edit chars: [u32],
  first: Size,
  text: Str,
  start: Size,
  end: Size,
  edit flag: u32,
  spacing: Spacing,
) -> Size {
  proved require start <= end and text.is_boundary(start) and text.is_boundary(end)
  proved require is_flag(flag, spacing) and first + end - start <= chars.size
  claim never panics
  claim terminates
  claim first <= result and are_letters(chars, first, result, spacing) and is_flag(flag, spacing)
  claim every i in 0..first { chars[i] == (old chars)[i] }

  var size = first, at = start
  while at < end {
    invariant text.is_boundary(at) and at <= end
    invariant are_letters(chars, first, size, spacing) and is_flag(flag, spacing)
    decreases end - at

    (shortcut, next) = read_char(text, at)
    size += Int(put(edit chars[size], shortcut.folded(), edit flag, spacing))
    at = next
  }

  size
}

// Writes a character with the flag that's waiting, leaves the flag for the next, and returns
// whether the character is kept. One that's dropped is written too, since testing for it is slower.
inline fn put(edit letter: u32, char: u32, edit flag: u32, spacing: Spacing) -> Bool {
  letter = char | flag
  is_kept = not is_dropped(char, spacing)
  flag = if is_kept { 0 } else { spaced_flag }
  is_kept
}

// Leaves one space between words, and none at either end. So no match starts or ends with one.
// Only its claims use the text.
fn collapse(edit out: Folded, text: Str, first: Size, size: Size, wants_origins: Bool) -> Size {
  proved require first <= size and out.has_room(size, wants_origins)
  proved require if wants_origins { are_origins(text, out.origins, first, size, text.size) }
  proved require are_letters(out.chars, first, size, :collapsed)
  claim never panics
  claim first <= result <= size and out.has_room(size, wants_origins)
  claim are_letters(out.chars, first, size, :collapsed)
  claim if wants_origins { are_origins(text, out.origins, first, result, text.size) }

  var kept = first, follows_word = false
  for at in first..size {
    invariant if wants_origins {
      are_origins(text, out.origins, first, kept, text.size)
        and (every i in at..size { out.origins[i] == (old out).origins[i] })
        and (at == size or every i in first..kept { out.origins[i].start <= out.origins[at].start })
    }

    char = out.chars[at]
    out.chars[kept] = char
    if wants_origins { out.origins[kept] = out.origins[at] }
    kept += Int(follows_word | (exact(char) != ' '))
    follows_word = exact(char) != ' '
  }

  kept - Int(kept > first and not follows_word)
}

spec fn attaches_at(text: Str, at: Size) -> Bool {
  at < text.size and text.is_boundary(at) and read_char(text, at).0.attaches()
}

// Returns the shortcut for the character at `at`, and where it ends.
inline fn read_char(text: Str, at: Size) -> (Shortcut, Size) {
  proved require at < text.size and text.is_boundary(at)
  claim never panics
  claim terminates
  claim is_one_char(text, at, result.1)

  bytes = text.bytes
  proof utf8_chars_cut(bytes, at)
  lead = u32(bytes[at])
  if lead < 0x80 { return (Shortcut.of(lead), at + 1) }
  two = ((lead & 0x1f) << 6) | (bytes[at + 1] & 0x3f)
  if lead < 0xe0 { return (Shortcut.of(two), at + 2) }
  three = ((two & 0x3ff) << 6) | (bytes[at + 2] & 0x3f)
  if lead < 0xf0 { return (Shortcut.of(three), at + 3) }
  (Shortcut.of((three << 6) | (bytes[at + 3] & 0x3f)), at + 4)
}

spec fn is_one_char(text: Str, start: Int, end: Int) -> Bool {
  start < end
    and text.is_boundary(start)
    and text.is_boundary(end)
    and every at in start + 1..end { not text.is_boundary(at) }
}
