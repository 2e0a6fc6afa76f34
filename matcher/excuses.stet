// Decides which occurrences of blocked phrases are excused.

import ./span { Span }

// Returns the blocked occurrences that no single permitted one covers, in linear time.
pub fn unexcused(blocked: [Span], permitted: [Span]) -> List<Span> {
  require is_in_order_of_ends(blocked), is_in_order_of_ends(permitted)

  claim result == blocked.filter(span => not is_covered(span, permitted))

  // However the permitted phrases lie, a position that is in none of them always gets reviewed.
  claim every span in blocked {
    every at in span.start..span.end {
      result.has(span) or any excuse in permitted { excuse.start <= at < excuse.end }
    }
  }

  earliest = earliest_starts(permitted)
  var kept = List<Span>(), next: Size = 0
  kept.reserve(blocked.size)
  for i, span in blocked {
    invariant next <= permitted.size
    invariant if i < blocked.size {
      every j in 0..next { permitted[j].end < blocked[i].end }
    }

    // From `next` on, the permitted occurrences reach the span's end, so only their starts matter.
    while next < permitted.size and permitted[next].end < span.end {
      invariant every j in 0..next { permitted[j].end < span.end }

      next += 1
    }

    if next == permitted.size or earliest[next] > span.start { kept.push(span) }
  }

  kept
}

spec fn is_covered(span: Span, permitted: [Span]) -> Bool {
  any excuse in permitted { excuse.start <= span.start and span.end <= excuse.end }
}

fn is_in_order_of_ends(spans: [Span]) -> Bool {
  claim result == every i in 0..spans.size {
    every j in 0..i { spans[j].end <= spans[i].end }
  }

  for i in 1..spans.size {
    if spans[i - 1].end > spans[i].end { return false }
  }

  true
}

// For each span, returns the earliest start of it and those after it.
fn earliest_starts(spans: [Span]) -> List<Int> {
  claim result.size == spans.size
  claim every i in 0..spans.size { is_earliest(result[i], spans, i) }

  var earliest = List.filled(spans.size, 0)
  for i, span in reverse spans {
    earliest[i] = if i + 1 < spans.size { min(span.start, earliest[i + 1]) } else { span.start }
  }

  earliest
}

spec fn is_earliest(start: Int, spans: [Span], from: Int) -> Bool {
  (every j in from..spans.size { start <= spans[j].start })
    and (any j in from..spans.size { start == spans[j].start })
}
