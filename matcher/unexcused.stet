// Lists the occurrences of blocked phrases that no excuse covers (excuse_lengths.stet).

import ../succinct/bits { clears_lowest_bit, has_bit }
import ../succinct/places { Places }
import ./chains { Chains, empty_chain }
import ./lengths { Sets, empty_set }
import ./span { Span }
import ./words { Placement, fits }

// For each character, takes the chain of the phrases that end with it, and the length of the
// longest excuse that does, or 0. Returns the blocked
// occurrences that fit the word edges and that no single excuse covers, from the last end to the
// first. One that fits in several ways is there for each.
//
// It never looks at the excused ones, so however many there are, they take no time or memory. Those
// in the wrong place take no memory either, and are passed over a window at a time.
pub fn occurrences(chains: Chains, endings: [u32], edges: Places, excuses: [u32]) -> List<Span> {
  proved require excuses.size == endings.size
  proved require every chain in endings { chain < chains.count }
  claim never panics except [phrase_starts_before_message]
  claim terminates
  claim before phrase_starts_before_message() { not all_start_in_text(chains, endings) }
  claim every span: Span {
    result.has(span) == needs_review(chains, endings, edges, excuses, span)
  }

  // However the permitted phrases lie, a position that is in none of them always gets reviewed.
  claim every span: Span {
    if occurs(chains, endings, edges, span) {
      every at in span.start..span.end {
        result.has(span) or is_covered(excuses, Span { start: at, end: at + 1 })
      }
    }
  }

  // The excuses that end here or later start no sooner than `covered_from`.
  var kept = List<Span>(), covered_from = Int(endings.size)
  for last, chain in reverse endings {
    invariant is_earliest_excuse(excuses, last, covered_from)
    invariant every span: Span {
      kept.has(span) == (span.end > last and needs_review(chains, endings, edges, excuses, span))
    }

    covered_from = min(covered_from, last + 1 - excuses[last])
    if chain == empty_chain { continue }
    spec later = kept
    for i, placement in chains.placements {
      invariant every span: Span {
        kept.has(span)
          == (later.has(span)
            or (span.end == last + 1
              and span.start < covered_from
              and any k in 0..i { is_blocked(chains, chain, chains.placements[k], edges, span) }))
      }

      keep_uncovered(chains, chain, placement, edges, last + 1, covered_from, edit kept)
    }
  }

  kept
}

// Keeps one chain's blocked phrases of one placement, if they fit and start before every excuse.
inline fn keep_uncovered(
  chains: Chains,
  chain: u32,
  placement: Placement,
  edges: Places,
  end: Size,
  covered_from: Int,
  edit kept: List<Span>,
) {
  proved require chain < chains.count and covered_from <= end
  claim never panics except [phrase_starts_before_message]
  claim terminates
  claim before phrase_starts_before_message() {
    chains.sets.longest(chains.blocked(chain, placement)) > end
  }

  claim every span: Span {
    kept.has(span)
      == ((old kept).has(span)
        or (span.end == end
          and span.start < covered_from
          and is_blocked(chains, chain, placement, edges, span)))
  }

  if placement.needs_end and not edges.includes(end) { return }
  var set = chains.blocked(chain, placement)
  while set != empty_set {
    // Each phrase that's due has been kept, or is in the rest of the set. Nothing else was kept.
    invariant every span: Span {
      is_due = span.end == end
        and span.start < covered_from
        and (edges.has(span.start) or not placement.needs_start)
      (kept.has(span) or (is_due and chains.sets.has(set, end - span.start)))
        == ((old kept).has(span)
          or (is_due and chains.sets.has(chains.blocked(chain, placement), end - span.start)))
    }

    decreases set

    window = chains.sets.windows[set]
    first = Size.of(end - window.longest) else phrase_starts_before_message()
    if first >= covered_from { break }
    starts = if placement.needs_start { window.bits & edges.from(first) } else { window.bits }
    keep_starts(starts, first, end, covered_from, edit kept)
    set = window.rest
  }
}

// Takes a bit for each of the 64 places from `first` on, and keeps a span from each that's set.
inline fn keep_starts(
  starts: u64,
  first: Size,
  end: Size,
  covered_from: Int,
  edit kept: List<Span>,
) {
  proved require covered_from <= end
  claim never panics
  claim terminates
  claim every span: Span {
    kept.has(span)
      == ((old kept).has(span)
        or (span.end == end and span.start < covered_from and has_bit(starts, span.start - first)))
  }

  var left = starts
  while left != 0 {
    decreases left

    proof clears_lowest_bit(left)
    start = first + left.trailing_zeros()
    if start >= covered_from { break }
    kept.push(Span { start, end })
    left &= left - 1
  }
}

// The same as `occurrences`, but of the occurrences with one end, keeps only the longest. Those
// cover all that the others do, and however many phrases end at each place, there's at most one for
// it.
pub fn widest(chains: Chains, endings: [u32], edges: Places, excuses: [u32]) -> List<Span> {
  proved require excuses.size == endings.size
  proved require every chain in endings { chain < chains.count }
  claim never panics except [phrase_starts_before_message]
  claim terminates
  claim before phrase_starts_before_message() { not all_start_in_text(chains, endings) }
  claim every span in result { span.start < span.end <= endings.size }
  claim every span in result { needs_review(chains, endings, edges, excuses, span) }
  claim every span: Span {
    if needs_review(chains, endings, edges, excuses, span) { is_end_of(result, span) }
  }

  var kept = List<Span>(), covered_from = Int(endings.size)
  for last, chain in reverse endings {
    invariant is_earliest_excuse(excuses, last, covered_from)
    invariant every span: Span {
      if span.end > last and needs_review(chains, endings, edges, excuses, span) {
        is_end_of(kept, span)
      }
    }

    covered_from = min(covered_from, last + 1 - excuses[last])
    if chain == empty_chain { continue }
    end = last + 1
    length = longest_blocked(chains, chain, edges, end)
    start = Size.of(end - length) else phrase_starts_before_message()
    if start < covered_from { kept.push(Span { start, end }) }
  }

  kept
}

// Returns the length of the chain's longest blocked phrase that fits, or 0.
fn longest_blocked(chains: Chains, chain: u32, edges: Places, end: Size) -> u32 {
  proved require chain < chains.count
  claim never panics except [phrase_starts_before_message]
  claim terminates
  claim before phrase_starts_before_message() {
    any placement in chains.placements {
      chains.sets.longest(chains.blocked(chain, placement)) > end
    }
  }

  claim result == 0 or any placement in chains.placements {
    chains.sets.has(chains.blocked(chain, placement), result)
      and fits(placement, edges.has(end - result), edges.has(end))
  }

  claim every placement in chains.placements {
    every length in 1..end + 1 {
      if chains.sets.has(chains.blocked(chain, placement), length)
          and fits(placement, edges.has(end - length), edges.has(end)) {
        length <= result
      }
    }
  }

  var longest = u32(0)
  for placement in chains.placements {
    if placement.needs_end and not edges.includes(end) { continue }
    set = chains.blocked(chain, placement)
    length = if placement.needs_start {
      longest_from_edge(chains.sets, set, edges, end)
    } else {
      chains.sets.windows[set].longest
    }

    longest = max(longest, length)
  }

  longest
}

// Returns the set's longest length that starts at a word edge, or 0.
pub fn longest_from_edge(sets: Sets, whole: u32, edges: Places, end: Size) -> u32 {
  proved require whole < sets.windows.size
  claim never panics except [phrase_starts_before_message]
  claim terminates
  claim before phrase_starts_before_message() { sets.longest(whole) > end }
  claim result == 0 or (sets.has(whole, result) and edges.has(end - result))
  claim every length in 1..end + 1 {
    if sets.has(whole, length) and edges.has(end - length) { length <= result }
  }

  var set = whole
  while set != empty_set {
    invariant set < sets.windows.size and sets.longest(set) <= sets.longest(whole)
    invariant every length in 1..end + 1 {
      if edges.has(end - length) { sets.has(whole, length) == sets.has(set, length) }
    }

    decreases set

    window = sets.windows[set]
    first = Size.of(end - window.longest) else phrase_starts_before_message()
    starts = window.bits & edges.from(first)
    if starts != 0 { return window.longest - u32(starts.trailing_zeros()) }
    set = window.rest
  }

  0
}

// One of the spans ends where this one does, and is at least as long.
pub spec fn is_end_of(spans: [Span], span: Span) -> Bool {
  any wide in spans { wide.start <= span.start and wide.end == span.end }
}

spec fn is_blocked(
  chains: Chains,
  chain: u32,
  placement: Placement,
  edges: Places,
  span: Span,
) -> Bool {
  chain < chains.count
    and chains.sets.has(chains.blocked(chain, placement), span.end - span.start)
    and fits(placement, edges.has(span.start), edges.has(span.end))
}

// Only a wrong automaton could report a phrase that is longer than the text so far.
pub fn phrase_starts_before_message() -> never { panic("a phrase starts before the message") }

// No blocked phrase is longer than the text up to its end.
pub spec fn all_start_in_text(chains: Chains, endings: [u32]) -> Bool {
  every last, chain in endings {
    chain < chains.count and every placement in chains.placements {
      chains.sets.longest(chains.blocked(chain, placement)) <= last + 1
    }
  }
}

pub spec fn needs_review(
  chains: Chains,
  endings: [u32],
  edges: Places,
  excuses: [u32],
  span: Span,
) -> Bool {
  occurs(chains, endings, edges, span) and not is_covered(excuses, span)
}

pub spec fn occurs(chains: Chains, endings: [u32], edges: Places, span: Span) -> Bool {
  0 < span.end <= endings.size and any placement in chains.placements {
    is_blocked(chains, endings[span.end - 1], placement, edges, span)
  }
}

pub spec fn is_covered(excuses: [u32], span: Span) -> Bool {
  any last, length in excuses { last + 1 - length <= span.start and span.end <= last + 1 }
}

// No excuse that ends past `after` starts before `start`, and one starts there, unless `start` is
// the end of the text.
spec fn is_earliest_excuse(excuses: [u32], after: Int, start: Int) -> Bool {
  0 <= after
    and (every last in after..excuses.size { start <= last + 1 - excuses[last] })
    and (start == excuses.size
      or any last in after..excuses.size { start == last + 1 - excuses[last] })
}
