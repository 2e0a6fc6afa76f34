// Decides which occurrences of blocked phrases are excused.

import ../succinct/bits { clears_lowest_bit, has_bit }
import ./chains { Chains }
import ./lengths { Sets, empty_set }
import ./span { Span }

// For each character, takes the chain of the phrases that end with it, and the length of the
// longest *excuse* that does, which is a permitted occurrence, or 0. Returns the blocked
// occurrences that no single excuse covers, from the last end to the first.
//
// It never looks at the excused ones, so however many there are, they take no time or memory.
pub fn unexcused(chains: Chains, endings: [u32], excuses: [u32]) -> List<Span> {
  proved require excuses.size == endings.size
  proved require every chain in endings { chain < chains.count }
  claim never panics except [phrase_starts_before_message]
  claim terminates
  claim before phrase_starts_before_message() { not all_fit(chains, endings) }
  claim every span: Span {
    result.has(span) == needs_review(chains, endings, excuses, span)
  }

  // However the permitted phrases lie, a position that is in none of them always gets reviewed.
  claim every span: Span {
    if occurs(chains, endings, span) {
      every at in span.start..span.end {
        result.has(span) or is_covered(excuses, Span { start: at, end: at + 1 })
      }
    }
  }

  // The excuses that end here or later start no sooner than `covered_from`.
  var kept = List<Span>(), covered_from = Int(endings.size)
  for last, chain in reverse endings {
    invariant is_earliest_excuse(excuses, last, covered_from)
    invariant every span: Span {
      kept.has(span) == (span.end > last and needs_review(chains, endings, excuses, span))
    }

    covered_from = min(covered_from, last + 1 - excuses[last])
    keep_uncovered(chains.sets, chains.blocked(chain, :anywhere), last + 1, covered_from, edit kept)
  }

  kept
}

// Keeps the phrases of one set that start before every excuse.
inline fn keep_uncovered(
  sets: Sets,
  whole: u32,
  end: Size,
  covered_from: Int,
  edit kept: List<Span>,
) {
  proved require whole < sets.windows.size
  claim never panics except [phrase_starts_before_message]
  claim terminates
  claim before phrase_starts_before_message() { sets.longest(whole) > end }
  claim every span: Span {
    kept.has(span) == ((old kept).has(span) or is_uncovered(sets, whole, end, covered_from, span))
  }

  var set = whole
  while set != empty_set {
    invariant set < sets.windows.size and sets.longest(set) <= sets.longest(whole)
    invariant every span: Span {
      (kept.has(span) or is_uncovered(sets, set, end, covered_from, span))
        == ((old kept).has(span) or is_uncovered(sets, whole, end, covered_from, span))
    }

    decreases set

    window = sets.windows[set]
    first = Size.of(end - window.longest) else phrase_starts_before_message()
    if first >= covered_from { break }
    keep_starts(window.bits, first, end, covered_from, edit kept)
    set = window.rest
  }
}

// Takes a bit for each of the 64 places from `first` on, and keeps a span from each that's set.
inline fn keep_starts(
  starts: u64,
  first: Size,
  end: Size,
  covered_from: Int,
  edit kept: List<Span>,
) {
  proved require covered_from <= 1 << 56
  claim never panics
  claim terminates
  claim every span: Span {
    kept.has(span)
      == ((old kept).has(span)
        or (span.end == end and span.start < covered_from and has_bit(starts, span.start - first)))
  }

  var left = starts
  while left != 0 {
    decreases left

    proof clears_lowest_bit(left)
    start = first + left.trailing_zeros()
    if start >= covered_from { break }
    kept.push(Span { start, end })
    left &= left - 1
  }
}

spec fn is_uncovered(sets: Sets, set: u32, end: Int, covered_from: Int, span: Span) -> Bool {
  span.end == end and span.start < covered_from and sets.has(set, end - span.start)
}

// Only a wrong automaton could report a phrase that is longer than the text so far.
pub fn phrase_starts_before_message() -> never { panic("a phrase starts before the message") }

// No blocked phrase is longer than the text up to its end.
pub spec fn all_fit(chains: Chains, endings: [u32]) -> Bool {
  every last, chain in endings {
    chain < chains.count and chains.sets.longest(chains.blocked(chain, :anywhere)) <= last + 1
  }
}

pub spec fn needs_review(chains: Chains, endings: [u32], excuses: [u32], span: Span) -> Bool {
  occurs(chains, endings, span) and not is_covered(excuses, span)
}

pub spec fn occurs(chains: Chains, endings: [u32], span: Span) -> Bool {
  0 < span.end <= endings.size
    and endings[span.end - 1] < chains.count
    and chains.sets.has(chains.blocked(endings[span.end - 1], :anywhere), span.end - span.start)
}

pub spec fn is_covered(excuses: [u32], span: Span) -> Bool {
  any last, length in excuses { last + 1 - length <= span.start and span.end <= last + 1 }
}

// No excuse that ends past `after` starts before `start`, and one starts there, unless `start` is
// the end of the text.
spec fn is_earliest_excuse(excuses: [u32], after: Int, start: Int) -> Bool {
  0 <= after
    and (every last in after..excuses.size { start <= last + 1 - excuses[last] })
    and (start == excuses.size
      or any last in after..excuses.size { start == last + 1 - excuses[last] })
}
