// Decides which occurrences of blocked phrases are excused.

import ./chains { Chains }
import ./span { Span }

// For each character, takes the chain of the phrases that end with it, and the length of the
// longest
// *excuse* that does, which is a permitted occurrence, or 0. Returns the blocked occurrences that
// no single excuse covers, from the last end to the first.
//
// It never looks at the excused ones, so however many there are, they take no time or memory.
pub fn unexcused(chains: Chains, endings: [u32], excuses: [u32]) -> List<Span> {
  proved require excuses.size == endings.size
  proved require every chain in endings { chain < chains.links.size }
  claim never panics except [phrase_starts_before_message]
  claim terminates
  claim before phrase_starts_before_message() { not all_fit(chains, endings) }
  claim every span: Span {
    result.has(span) == needs_review(chains, endings, excuses, span)
  }

  // However the permitted phrases lie, a position that is in none of them always gets reviewed.
  claim every span: Span {
    if occurs(chains, endings, span) {
      every at in span.start..span.end {
        result.has(span) or is_covered(excuses, Span { start: at, end: at + 1 })
      }
    }
  }

  // The excuses that end here or later start no sooner than `covered_from`.
  var kept = List<Span>(), covered_from = Int(endings.size)
  for last, chain in reverse endings {
    invariant is_earliest_excuse(excuses, last, covered_from)
    invariant every span: Span {
      kept.has(span) == (span.end > last and needs_review(chains, endings, excuses, span))
    }

    covered_from = min(covered_from, last + 1 - excuses[last])
    keep_uncovered(chains, chain, last + 1, covered_from, edit kept)
  }

  kept
}

// Keeps the blocked phrases of one chain that start before every excuse.
inline fn keep_uncovered(
  chains: Chains,
  whole: u32,
  end: Size,
  covered_from: Int,
  edit kept: List<Span>,
) {
  proved require whole < chains.links.size
  claim never panics except [phrase_starts_before_message]
  claim terminates
  claim before phrase_starts_before_message() { chains.longest(whole) > end }
  claim every span: Span {
    kept.has(span)
      == ((old kept).has(span)
        or (is_blocked(chains, whole, end, span) and span.start < covered_from))
  }

  var chain = whole
  while chains.links[chain].blocked > 0 {
    // The phrases that are longer than the rest of the chain were all kept.
    invariant every length: Int {
      if length <= chains.longest(chain) {
        chains.has(whole, length) == chains.has(chain, length)
      } else {
        end - length < covered_from or not chains.has(whole, length)
      }
    }

    // Nothing else was kept.
    invariant every span: Span {
      kept.has(span)
        == ((old kept).has(span)
          or (is_blocked(chains, whole, end, span) and end - span.start > chains.longest(chain)))
    }

    decreases chain

    link = chains.links[chain]
    start = Size.of(end - link.blocked) else phrase_starts_before_message()
    if start >= covered_from { break }
    kept.push(Span { start, end })
    chain = link.rest
  }
}

spec fn is_blocked(chains: Chains, chain: u32, end: Int, span: Span) -> Bool {
  span.end == end and chains.has(chain, end - span.start)
}

// Only a wrong automaton could report a phrase that is longer than the text so far.
pub fn phrase_starts_before_message() -> never { panic("a phrase starts before the message") }

// No blocked phrase is longer than the text up to its end.
pub spec fn all_fit(chains: Chains, endings: [u32]) -> Bool {
  every last, chain in endings { chains.longest(chain) <= last + 1 }
}

pub spec fn needs_review(chains: Chains, endings: [u32], excuses: [u32], span: Span) -> Bool {
  occurs(chains, endings, span) and not is_covered(excuses, span)
}

pub spec fn occurs(chains: Chains, endings: [u32], span: Span) -> Bool {
  0 < span.end <= endings.size and chains.has(endings[span.end - 1], span.end - span.start)
}

pub spec fn is_covered(excuses: [u32], span: Span) -> Bool {
  any last, length in excuses { last + 1 - length <= span.start and span.end <= last + 1 }
}

// No excuse that ends past `after` starts before `start`, and one starts there, unless `start` is
// the end of the text.
spec fn is_earliest_excuse(excuses: [u32], after: Int, start: Int) -> Bool {
  0 <= after
    and (every last in after..excuses.size { start <= last + 1 - excuses[last] })
    and (start == excuses.size
      or any last in after..excuses.size { start == last + 1 - excuses[last] })
}
