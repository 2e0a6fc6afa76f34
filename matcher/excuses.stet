// Decides which occurrences of blocked phrases are excused.

import ./chains { Chains, empty_chain }
import ./phrases { Kind }
import ./span { Span }

// Takes the chain of the phrases that end with each character. Returns the blocked occurrences that
// no single permitted one covers, from the last end to the first.
//
// It never looks at the excused ones, so however many there are, they take no time or memory.
pub fn unexcused(chains: Chains, endings: [u32]) -> List<Span> {
  proved require every chain in endings { chain < chains.links.size }
  claim never panics except [phrase_starts_before_message]
  claim terminates
  claim before phrase_starts_before_message() { not all_fit(chains, endings) }
  claim every span: Span { result.has(span) == needs_review(chains, endings, span) }

  // However the permitted phrases lie, a position that is in none of them always gets reviewed.
  claim every span: Span {
    if occurs(chains, endings, :blocked, span) {
      every at in span.start..span.end {
        result.has(span) or is_covered(chains, endings, Span { start: at, end: at + 1 })
      }
    }
  }

  // The permitted occurrences that end here or later start no sooner than `covered_from`.
  var kept = List<Span>(), covered_from = endings.size
  for last, chain in reverse endings {
    invariant is_earliest_excuse(chains, endings, last, covered_from)
    invariant every span: Span {
      kept.has(span) == (span.end > last and needs_review(chains, endings, span))
    }

    covered_from = keep_uncovered(chains, chain, last + 1, covered_from, edit kept)
  }

  kept
}

// Keeps the blocked phrases of one chain that start before every excuse, and returns where the
// earliest excuse now starts.
inline fn keep_uncovered(
  chains: Chains,
  whole: u32,
  end: Size,
  covered_from: Size,
  edit kept: List<Span>,
) -> Size {
  proved require whole < chains.links.size
  claim never panics except [phrase_starts_before_message]
  claim terminates
  claim before phrase_starts_before_message() { chains.longest(whole) > end }
  claim result == covered_from or chains.has(whole, :permitted, end - result)
  claim result <= covered_from
  claim every length: Int {
    if chains.has(whole, :permitted, length) { result <= end - length }
  }

  claim every span: Span {
    kept.has(span)
      == ((old kept).has(span) or (is_blocked(chains, whole, end, span) and span.start < result))
  }

  var chain = whole
  while chain != empty_chain {
    // The phrases that are longer than the rest of the chain are all blocked, and were all kept.
    invariant every length: Int {
      if length <= chains.longest(chain) {
        chains.has(whole, :blocked, length) == chains.has(chain, :blocked, length)
          and chains.has(whole, :permitted, length) == chains.has(chain, :permitted, length)
      } else {
        not chains.has(whole, :permitted, length)
          and (end - length < covered_from or not chains.has(whole, :blocked, length))
      }
    }

    // Nothing else was kept.
    invariant every span: Span {
      kept.has(span)
        == ((old kept).has(span)
          or (is_blocked(chains, whole, end, span) and end - span.start > chains.longest(chain)))
    }

    decreases chain

    link = chains.links[chain]
    start = Size.of(end - link.length) else phrase_starts_before_message()
    if start >= covered_from { break }
    if link.is_permitted { return start }
    kept.push(Span { start, end })
    chain = link.rest
  }

  covered_from
}

spec fn is_blocked(chains: Chains, chain: u32, end: Int, span: Span) -> Bool {
  span.end == end and chains.has(chain, :blocked, end - span.start)
}

// Only a wrong automaton could report a phrase that is longer than the text so far.
pub fn phrase_starts_before_message() -> never { panic("a phrase starts before the message") }

// No phrase is longer than the text up to its end.
pub spec fn all_fit(chains: Chains, endings: [u32]) -> Bool {
  every last, chain in endings { chains.longest(chain) <= last + 1 }
}

pub spec fn needs_review(chains: Chains, endings: [u32], span: Span) -> Bool {
  occurs(chains, endings, :blocked, span) and not is_covered(chains, endings, span)
}

pub spec fn occurs(chains: Chains, endings: [u32], kind: Kind, span: Span) -> Bool {
  0 < span.end <= endings.size and chains.has(endings[span.end - 1], kind, span.end - span.start)
}

pub spec fn is_covered(chains: Chains, endings: [u32], span: Span) -> Bool {
  any excuse: Span {
    occurs(chains, endings, :permitted, excuse)
      and excuse.start <= span.start
      and span.end <= excuse.end
  }
}

// No permitted occurrence that ends past `after` starts before `start`, and one starts there,
// unless `start` is the end of the text.
spec fn is_earliest_excuse(chains: Chains, endings: [u32], after: Int, start: Int) -> Bool {
  (every excuse: Span {
    if excuse.end > after and occurs(chains, endings, :permitted, excuse) { start <= excuse.start }
  })
    and (start == endings.size or any excuse: Span {
      excuse.end > after and occurs(chains, endings, :permitted, excuse) and start == excuse.start
    })
}
