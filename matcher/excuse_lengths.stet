// Measures the longest *excuse* that ends at each place. That's an occurrence of a permitted
// phrase, which has to be in the message's exact text (letters.stet).
//
// The walk through the bare text has already shown where one is *possible*. Only those stretches
// are read again, and none of them twice, so this takes one more walk at the very most.

import ../succinct/places { Places }
import ./automaton { Automaton, Meaning }
import ./chains { Chains, empty_chain }
import ./unexcused { longest_from_edge, phrase_starts_before_message }
import ./lengths { empty_set }
import ./letters {
  bare_of, exact_has_bare, exact_of, exact_of_prefix, exact_of_suffix, exact_size, exact_text,
  is_letter, is_plain, is_spaced, plain_reads_one_way, reads_one_way,
}
import ./words { Placement, fits }

// Takes the chains of the letters' bare text, and their word edges. Replaces each letter with the
// length, in letters, of the longest permitted phrase that ends with it and fits. That's 0 if
// there's none, and may be 0 if it has nothing to excuse.
pub fn measure(automaton: Automaton, endings: [u32], edges: Places, edit letters: [u32]) {
  proved require endings.size == letters.size
  proved require every chain in endings { chain < automaton.chains().count }
  claim never panics except [phrase_starts_before_message]
  claim terminates
  claim before phrase_starts_before_message() {
    every lists: Meaning { not is_walked(automaton, lists, old letters, endings) }
  }

  claim every lists: Meaning {
    if is_walked(automaton, lists, old letters, endings) {
      every last, length in letters {
        is_measured(lists, automaton.chains(), old letters, endings, edges, last + 1, length)
      }
    }
  }

  spec text = old letters
  chains = automaton.chains()
  var end = letters.size
  while end > 0 {
    invariant end <= letters.size and every at in 0..end { letters[at] == text[at] }
    invariant every lists: Meaning {
      if is_walked(automaton, lists, text, endings) {
        every last in end..letters.size {
          is_measured(lists, chains, text, endings, edges, last + 1, letters[last])
        }
      }
    }

    decreases end

    if endings[end - 1] == empty_chain or chains.possible(endings[end - 1]) == 0 {
      prove every lists: Meaning {
        if is_walked(automaton, lists, text, endings) {
          is_measured(lists, chains, text, endings, edges, end, 0)
        }
      } by {
        stays_within(automaton, lists, text, endings, edges, end, end)
      }

      end -= 1
      letters[end] = 0
      continue
    }

    start = stretch_start(chains, endings, end)
    if blocks_nothing(chains, endings, start, end) {
      letters[start..end].fill(0)  // There's nothing here to excuse.
    } else if reads_one_way(letters[start..end]) {
      // The first walk has read the exact text already.
      spec unread = letters
      for at in start..end {
        invariant every i, letter in letters { start <= i < at or letter == unread[i] }
        invariant every last in start..at {
          is_longest_in(
            chains,
            endings[last],
            chains.placements,
            edges,
            last + 1,
            edges.has(last + 1),
            letters[last],
          )
        }

        letters[at] = longest_permitted(chains, endings[at], edges, at + 1, edges.includes(at + 1))
      }
    } else {
      read_again(automaton, edges, start, edit letters[start..end])
    }

    prove every lists: Meaning {
      every last in start..end {
        if is_walked(automaton, lists, text, endings) {
          is_measured(lists, chains, text, endings, edges, last + 1, letters[last])
        }
      }
    } by {
      stretch_is_enough(automaton, lists, text, endings, edges, start, end, last + 1, letters[last])
    }

    end = start
  }
}

// Goes back until the stretch has all of each possible phrase that ends in it.
fn stretch_start(chains: Chains, endings: [u32], end: Size) -> Size {
  proved require 0 < end <= endings.size and every chain in endings { chain < chains.count }
  claim never panics except [phrase_starts_before_message]
  claim terminates
  claim before phrase_starts_before_message() {
    any last, chain in endings { chains.possible(chain) > last + 1 }
  }

  claim result < end
  claim every last in result..end { result <= last + 1 - chains.possible(endings[last]) }

  var start = end - 1, at = end
  while at > start {
    decreases at

    possible = chains.possible(endings[at - 1])
    start = min(start, Size.of(at - possible) else phrase_starts_before_message())
    at -= 1
  }

  start
}

inline fn blocks_nothing(chains: Chains, endings: [u32], start: Size, end: Size) -> Bool {
  proved require start <= end <= endings.size and every chain in endings { chain < chains.count }
  claim never panics
  claim result == ends_nothing(chains, endings, start, end)

  for at in start..end {
    for placement in chains.placements {
      if chains.blocked(endings[at], placement) != empty_set { return false }
    }
  }

  true
}

// The letters are a stretch of the message, from place `first` on.
fn read_again(automaton: Automaton, edges: Places, first: Size, edit letters: [u32]) {
  proved require first + letters.size <= 1 << 56
  claim never panics except [phrase_starts_before_message]
  claim terminates
  claim before phrase_starts_before_message() {
    every lists: Meaning { not automaton.is_right_for(lists) }
  }

  claim every lists: Meaning {
    if automaton.is_right_for(lists) {
      every last, length in letters {
        is_longest_excuse(lists, old letters, edges, first, last + 1, length)
      }
    }
  }

  spec text = old letters
  endings = automaton.endings(exact_text(letters), :exact)

  // For each character of the exact text so far, this has the number of letters before it.
  var before = List<Size>(), exact_edges = Places()
  before.reserve_exact(endings.size)
  for i, edit letter in letters {
    invariant before.size == exact_size(text, i)
    invariant every at, count in before {
      count < i
        and i - count <= before.size - at
        and exact_size(text, count) <= at < exact_size(text, count + 1)
    }

    // The word edges so far are where their letters are in the exact text.
    invariant every at: Int { at < before.size or not exact_edges.has(at) }
    invariant every count in 0..i {
      exact_size(text, count + 1) <= before.size
        and exact_edges.has(exact_size(text, count + 1) - 1) == edges.has(first + count)
    }

    // The letters so far have been replaced with their lengths.
    invariant every lists: Meaning {
      if automaton.is_right_for(lists) {
        every last in 0..i {
          is_longest_excuse(lists, text, edges, first, last + 1, letters[last])
        }
      }
    }

    proof exact_of_prefix(text, i + 1)
    if i > 0 and is_spaced(letter) { before.push(i) }
    if edges.includes(first + i) { exact_edges.add(before.size) }
    before.push(i)
    prove before.size == exact_size(text, i + 1)
    (chain, ends_at_edge) = (endings[before.size - 1], edges.includes(first + i + 1))
    length = longest_permitted(automaton.chains(), chain, exact_edges, before.size, ends_at_edge)
    prove every lists: Meaning {
      if automaton.is_right_for(lists) {
        is_longest_permitted(lists, exact_of(text[..i + 1]), exact_edges, ends_at_edge, length)
      }
    } by {
      chain_is_enough(
        lists,
        automaton.chains(),
        chain,
        exact_of(text[..i + 1]),
        exact_edges,
        ends_at_edge,
        length,
      )
    }

    start = Size.of(before.size - length) else phrase_starts_before_message()
    letter = if length == 0 { 0 } else { u32(i + 1 - before[start]) }
    prove every lists: Meaning {
      if automaton.is_right_for(lists) {
        is_longest_excuse(lists, text, edges, first, i + 1, letter)
      }
    } by {
      prove every count in 0..i + 2 { exact_size(text[..i + 1], count) == exact_size(text, count) }
      counts_in_letters(lists, text[..i + 1], edges, first, exact_edges, length, letter)
    }
  }
}

// Returns the length of the chain's longest permitted phrase that fits, or 0. The chain is for the
// text up to `end`, and `edges` has the word edges before that.
inline fn longest_permitted(
  chains: Chains,
  chain: u32,
  edges: Places,
  end: Size,
  ends_at_edge: Bool,
) -> u32 {
  proved require chain < chains.count
  claim never panics except [phrase_starts_before_message]
  claim terminates
  claim before phrase_starts_before_message() {
    any placement in chains.placements {
      placement.needs_start and chains.sets.longest(chains.permitted(chain, placement)) > end
    }
  }

  claim is_longest_in(chains, chain, chains.placements, edges, end, ends_at_edge, result)

  var longest = u32(0)
  for placement in chains.placements {
    if placement.needs_end and not ends_at_edge { continue }
    own = chains.permitted(chain, placement)
    length = if placement.needs_start {
      longest_from_edge(chains.sets, own, edges, end)
    } else {
      own
    }

    longest = max(longest, length)
  }

  longest
}

// The rest of this file is only for the proof.

// The tables are right, and these are the chains that they give for these letters.
pub spec fn is_walked(
  automaton: Automaton,
  lists: Meaning,
  letters: [u32],
  endings: [u32],
) -> Bool {
  automaton.is_right_for(lists)
    and lists.are_endings(automaton.chains(), bare_of(letters), endings)
    and every letter in letters { is_letter(letter, lists.spacing) }
}

// These letters are a permitted phrase that fits, with just its own word breaks and letters. In
// `edges`, the first letter is at place `first`.
pub spec fn is_excuse(
  lists: Meaning,
  letters: [u32],
  edges: Places,
  first: Int,
  start: Int,
  end: Int,
) -> Bool {
  0 <= start < end <= letters.size
    and lists.is_permitted(
      exact_of(letters[start..end]),
      edges.has(first + start),
      edges.has(first + end),
    )
}

// The length is 0, or that of a permitted phrase that ends here. No blocked phrase ends inside any
// longer one that does.
pub spec fn is_measured(
  lists: Meaning,
  chains: Chains,
  letters: [u32],
  endings: [u32],
  edges: Places,
  end: Int,
  length: Int,
) -> Bool {
  end <= endings.size
    and (length == 0 or is_excuse(lists, letters, edges, 0, end - length, end))
    and every start in 0..end - length {
      if is_excuse(lists, letters, edges, 0, start, end) {
        ends_nothing(chains, endings, start, end)
      }
    }
}

pub spec fn ends_nothing(chains: Chains, endings: [u32], start: Int, end: Int) -> Bool {
  0 <= start and end <= endings.size and every at in start..end {
    endings[at] < chains.count and every placement in chains.placements {
      chains.blocked(endings[at], placement) == empty_set
    }
  }
}

spec fn is_longest_excuse(
  lists: Meaning,
  letters: [u32],
  edges: Places,
  first: Int,
  end: Int,
  length: Int,
) -> Bool {
  (length == 0 or is_excuse(lists, letters, edges, first, end - length, end))
    and every start in 0..end - length { not is_excuse(lists, letters, edges, first, start, end) }
}

// The chain has a permitted phrase of this length and placement, and it fits.
spec fn has_fitting(
  chains: Chains,
  chain: u32,
  placement: Placement,
  edges: Places,
  end: Int,
  ends_at_edge: Bool,
  length: Int,
) -> Bool {
  if chain >= chains.count { return false }
  own = chains.permitted(chain, placement)
  fits(placement, edges.has(end - length), ends_at_edge)
    and if placement.needs_start { chains.sets.has(own, length) } else { length == own }
}

spec fn is_longest_in(
  chains: Chains,
  chain: u32,
  placements: [Placement],
  edges: Places,
  end: Int,
  ends_at_edge: Bool,
  length: Int,
) -> Bool {
  (length == 0 or any placement in placements {
    has_fitting(chains, chain, placement, edges, end, ends_at_edge, length)
  })
    and every placement in placements {
      every other in 1..end + 1 {
        if has_fitting(chains, chain, placement, edges, end, ends_at_edge, other) {
          other <= length
        }
      }
    }
}

// Of the permitted phrases that the text ends with and that fit, the longest has this length, which
// is 0 if there are none.
spec fn is_longest_permitted(
  lists: Meaning,
  text: [u32],
  edges: Places,
  ends_at_edge: Bool,
  length: Int,
) -> Bool {
  0 <= length <= text.size
    and (length == 0
      or lists.is_permitted(
        text[text.size - length..],
        edges.has(text.size - length),
        ends_at_edge,
      ))
    and every start in 0..text.size - length {
      not lists.is_permitted(text[start..], edges.has(start), ends_at_edge)
    }
}

// A chain that is right for a text has its longest permitted phrase that fits.
proof fn chain_is_enough(
  lists: Meaning,
  chains: Chains,
  chain: u32,
  text: [u32],
  edges: Places,
  ends_at_edge: Bool,
  length: Int,
) {
  require lists.are_lengths(chains, chain, text), lists.has_only(chains.placements), length >= 0
  require is_longest_in(chains, chain, chains.placements, edges, text.size, ends_at_edge, length)
  claim is_longest_permitted(lists, text, edges, ends_at_edge, length)
  claim length <= chains.possible(chain)

  prove every start in 0..text.size - length {
    not lists.is_permitted(text[start..], edges.has(start), ends_at_edge)
  } by {
    prove every placement in Placement.all {
      not (fits(placement, edges.has(start), ends_at_edge)
        and lists.permitted[Int(placement)].has(text[start..]))
    } by {
      prove lists.are_sets(chains, chain, placement, text)
    }
  }
}

// Wherever a permitted phrase is, the first walk saw that it was possible.
proof fn stays_within(
  automaton: Automaton,
  lists: Meaning,
  letters: [u32],
  endings: [u32],
  edges: Places,
  first: Int,
  end: Int,
) {
  require is_walked(automaton, lists, letters, endings), 0 < end <= letters.size
  require 0 <= first <= end - automaton.chains().possible(endings[end - 1])
  claim every start in 0..first { not is_excuse(lists, letters, edges, 0, start, end) }

  prove every start in 0..first { not is_excuse(lists, letters, edges, 0, start, end) } by {
    exact_has_bare(letters[start..end], lists.spacing)
    prove bare_of(letters[start..end]) == bare_of(letters)[..end][start..]
  }
}

// Each of the three ways to measure a stretch is right for the whole message.
proof fn stretch_is_enough(
  automaton: Automaton,
  lists: Meaning,
  letters: [u32],
  endings: [u32],
  edges: Places,
  first: Int,
  limit: Int,
  end: Int,
  length: Int,
) {
  require is_walked(automaton, lists, letters, endings), 0 <= first < end <= limit <= letters.size
  require first <= end - automaton.chains().possible(endings[end - 1]), length >= 0
  require (length == 0 and ends_nothing(automaton.chains(), endings, first, limit))
    or (is_plain(letters[first..limit])
      and is_longest_in(
        automaton.chains(),
        endings[end - 1],
        automaton.chains().placements,
        edges,
        end,
        edges.has(end),
        length,
      ))
    or is_longest_excuse(lists, letters[first..limit], edges, first, end - first, length)
  claim is_measured(lists, automaton.chains(), letters, endings, edges, end, length)

  stays_within(automaton, lists, letters, endings, edges, first, end)
  stretch = letters[first..limit]

  // An excuse in the stretch is one in the message, at the same place.
  prove every start in first..end {
    is_excuse(lists, letters, edges, 0, start, end)
      == is_excuse(lists, stretch, edges, first, start - first, end - first)
  }

  chains = automaton.chains()
  if is_plain(stretch)
      and is_longest_in(
        chains,
        endings[end - 1],
        chains.placements,
        edges,
        end,
        edges.has(end),
        length,
      ) {
    text = bare_of(letters)[..end]
    chain_is_enough(lists, chains, endings[end - 1], text, edges, edges.has(end), length)
    prove every start in first..end {
      is_excuse(lists, letters, edges, 0, start, end)
        == lists.is_permitted(text[start..], edges.has(start), edges.has(end))
    } by {
      plain_reads_one_way(letters[start..end])
    }
  }
}

// The longest phrase at the end of the exact text starts with a letter, and not with a space before
// one, so it's the longest in letters too.
proof fn counts_in_letters(
  lists: Meaning,
  letters: [u32],
  edges: Places,
  first: Int,
  exact_edges: Places,
  chars: Int,
  length: Int,
) {
  require lists.is_consistent()
  require is_longest_permitted(
    lists,
    exact_of(letters),
    exact_edges,
    edges.has(first + letters.size),
    chars,
  )
  require every i in 0..letters.size {
    exact_edges.has(exact_size(letters, i + 1) - 1) == edges.has(first + i)
  }

  require 0 <= length <= letters.size, (chars == 0) == (length == 0)
  require length == 0
    or exact_size(letters, letters.size - length)
      <= exact_of(letters).size - chars
      < exact_size(letters, letters.size - length + 1)
  claim is_longest_excuse(lists, letters, edges, first, letters.size, length)

  from = letters.size - length
  if length > 0 {
    exact_of_suffix(letters, from)
    exact_of_prefix(letters, from + 1)
  }

  prove every start in 0..from {
    not is_excuse(lists, letters, edges, first, start, letters.size)
  } by {
    exact_of_suffix(letters, start)
    exact_of_prefix(letters[..from], start + 1)
  }
}
