// What the scripts share: a search that is slow but plainly right.

import wordscreen { Phrase, Placement, Span }

pub fn check(holds: Bool, what: Str) {
  if not holds { panic("expected that {what}") }
}

// Folding has to leave the phrases and the message alone.
pub fn review(blocked: [Text], permitted: [Text], message: Str) -> List<Span> {
  uncovered(occurrences(blocked, message), occurrences(permitted, message))
}

// The same, with placements. `is_edge` takes a place in the message's bytes.
pub fn placed_review(
  blocked: [Phrase],
  permitted: [Phrase],
  message: Str,
  is_edge: fn(Size) -> Bool,
) -> List<Span> {
  uncovered(fitting(blocked, message, is_edge), fitting(permitted, message, is_edge))
}

fn uncovered(spans: [Span], excuses: [Span]) -> List<Span> {
  spans.filter(
    span => not excuses.any(excuse => excuse.start <= span.start and span.end <= excuse.end)
  )
}

fn fitting(phrases: [Phrase], message: Str, is_edge: fn(Size) -> Bool) -> List<Span> {
  var found = Set<Span>()
  for placement in Placement.all {
    texts = phrases.filter(phrase => phrase.placement == placement).map(phrase => "{phrase.text}")
    for span in occurrences(texts, message) {
      fits = match placement {
        :anywhere => true
        :word_start => is_edge(span.start)
        :word_end => is_edge(span.end)
        :whole_word => is_edge(span.start) and is_edge(span.end)
      }

      if fits { found.add(span) }
    }
  }

  found.keys().sorted_by(span => (span.start, span.end))
}

fn occurrences(phrases: [Text], message: Str) -> List<Span> {
  wanted = Set.of(phrases)
  longest = phrases.map(phrase => phrase.char_count()).max() else 0
  var boundaries: List<Size> = [0], found = List<Span>()
  for i, c in message.char_list() { boundaries.push(boundaries[i] + c.utf8_size()) }
  for i, start in boundaries {
    for end in boundaries[i + 1..].first_items(longest) {
      if wanted.has(message[start..end]) { found.push(Span { start, end }) }
    }
  }

  found
}
