// What the scripts share: a search that is slow but plainly right.

import wordscreen { Span }

pub fn check(holds: Bool, what: Str) {
  if not holds { panic("expected that {what}") }
}

// Folding has to leave the phrases and the message alone.
pub fn review(blocked: [Text], permitted: [Text], message: Str) -> List<Span> {
  excuses = occurrences(permitted, message)
  occurrences(blocked, message).filter(
    span => not excuses.any(excuse => excuse.start <= span.start and span.end <= excuse.end)
  )
}

fn occurrences(phrases: [Text], message: Str) -> List<Span> {
  wanted = Set.of(phrases)
  longest = phrases.map(phrase => phrase.char_count()).max() else 0
  var edges: List<Size> = [0], found = List<Span>()
  for i, c in message.char_list() { edges.push(edges[i] + c.utf8_size()) }
  for i, start in edges {
    for end in edges[i + 1..].first_items(longest) {
      if wanted.has(message[start..end]) { found.push(Span { start, end }) }
    }
  }

  found
}
