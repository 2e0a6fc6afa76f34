// Takes a message through the steps that reviewing and starring out share: folding it, finding the
// phrases that end at each place, and measuring the excuses.

import ../succinct/places { Places }
import ./automaton { Automaton, Meaning }
import ./excuse_lengths
import ./unexcused
import ./folding { Folded }
import ./letters { Spacing }
import ./rules { comes_from, is_in_order, needs_review }
import ./span { Span }
import ./words

// An automaton, and the spacing that its phrases were folded with.
pub data Matcher { automaton: Automaton, spacing: Spacing }

// For each of a message's folded characters: the bytes that it came from, the chain of the phrases
// that end with it, and the length of the longest excuse that does. Then the word edges, which are
// left out if every phrase counts anywhere.
pub data Walk { origins: List<Span>, endings: List<u32>, excuses: List<u32>, edges: Places }

pub inline fn Matcher.walk(self, message: Str) -> Walk {
  claim never panics except [unexcused.phrase_starts_before_message]
  claim terminates
  claim @is_walk_of(message, result)
  claim before unexcused.phrase_starts_before_message() {
    every lists: Meaning { not @is_right_for(lists) }
  }

  Folded { chars, origins } = folding.fold_message(message, @spacing)
  spec letters = chars
  endings = @automaton.endings(chars, :bare)
  needs_edges = @automaton.chains().placements.any(placement => placement is not :anywhere)
  edges = if needs_edges { words.find_edges(chars) } else { Places() }

  // The letters aren't needed again, so their list is reused.
  var lengths = take chars
  excuse_lengths.measure(@automaton, endings, edges, edit lengths)
  prove every lists: Meaning {
    if @is_right_for(lists) {
      every each: Span {
        unexcused.needs_review(@automaton.chains(), endings, edges, lengths, each)
          == needs_review(lists, letters, each)
      }
    }
  } by {
    rules.finds_what_needs_review(@automaton, lists, letters, endings, edges, lengths)
  }

  Walk { origins, endings, excuses: lengths, edges }
}

// Returns the occurrences as spans of the message's bytes, in order and with no repeats.
// Different occurrences can come from the same bytes, as the two of "s" in "ß" do, and one may be
// there for each of its placements.
pub fn in_message(take occurrences: List<Span>, origins: [Span]) -> List<Span> {
  proved require every each in occurrences { each.start < each.end <= origins.size }
  claim never panics
  claim is_in_order(result)
  claim every span: Span {
    result.has(span) == any each in old occurrences { comes_from(origins, each, span) }
  }

  var spans = take occurrences
  for edit each in spans { each = folding.origin_of(origins, each) }
  spans.reverse()  // They're then nearly in order.
  spans.sort_by(each => (each.start, each.end))
  spans.dedup()
  spans
}

// The rest of this file is only for the proof.

pub spec fn Matcher.is_right_for(self, lists: Meaning) -> Bool {
  @automaton.is_right_for(lists) and lists.spacing == @spacing
}

pub spec fn Matcher.is_walk_of(self, text: Str, walk: Walk) -> Bool {
  chains = @automaton.chains()
  folded = folding.fold_message(text, @spacing)
  walk.origins == folded.origins
    and folding.are_origins(text, walk.origins, 0, walk.origins.size, text.size)
    and walk.endings.size == walk.origins.size
    and walk.excuses.size == walk.origins.size
    and (every chain in walk.endings { chain < chains.count })
    and every lists: Meaning {
      if @is_right_for(lists) {
        excuse_lengths.is_walked(@automaton, lists, folded.chars, walk.endings)
          and every each: Span {
            unexcused.needs_review(chains, walk.endings, walk.edges, walk.excuses, each)
              == needs_review(lists, folded.chars, each)
          }
      }
    }
}
