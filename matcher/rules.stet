// Says which spans a review has to return, and proves that its steps add up to that. None of this
// is built.

import ../succinct/places { Places }
import ./automaton { Automaton, Meaning }
import ./excuse_lengths { ends_nothing, is_excuse, is_measured, is_walked }
import ./unexcused
import ./folding { Folded }
import ./letters { bare_of, exact_of }
import ./span { Span }
import ./words { Placement, is_edge }

// There's a span for each occurrence that needs review, and no other.
pub spec fn are_spans_for(lists: Meaning, folded: Folded, spans: [Span]) -> Bool {
  every span: Span { spans.has(span) == is_flagged(lists, folded, span) }
}

pub spec fn is_flagged(lists: Meaning, folded: Folded, span: Span) -> Bool {
  any each: Span {
    needs_review(lists, folded.chars, each) and comes_from(folded.origins, each, span)
  }
}

// These letters are a blocked phrase, and no single permitted phrase covers them all.
pub spec fn needs_review(lists: Meaning, letters: [u32], span: Span) -> Bool {
  blocks(lists, letters, span) and not any excuse: Span {
    permits(lists, letters, excuse) and excuse.start <= span.start and span.end <= excuse.end
  }
}

// These letters' bare text is a blocked phrase, with a placement that fits here.
pub spec fn blocks(lists: Meaning, letters: [u32], span: Span) -> Bool {
  span.start < span.end <= letters.size
    and lists.is_blocked(
      bare_of(letters)[span.start..span.end],
      is_edge(letters, span.start),
      is_edge(letters, span.end),
    )
}

// These letters are a permitted phrase, with just its own word breaks and letters, and a placement
// that fits here.
pub spec fn permits(lists: Meaning, letters: [u32], span: Span) -> Bool {
  span.start < span.end <= letters.size
    and lists.is_permitted(
      exact_of(letters[span.start..span.end]),
      is_edge(letters, span.start),
      is_edge(letters, span.end),
    )
}

// The span runs from the piece that made the occurrence's first character to the one that made its
// last.
pub spec fn comes_from(origins: [Span], occurrence: Span, span: Span) -> Bool {
  occurrence.start < occurrence.end <= origins.size
    and span.start == origins[occurrence.start].start
    and span.end == origins[occurrence.end - 1].end
}

pub spec fn is_in_order(spans: [Span]) -> Bool {
  every j in 0..spans.size {
    every i in 0..j {
      (spans[i].start, spans[i].end) < (spans[j].start, spans[j].end)
    }
  }
}

// Narrowing blocked phrases' placements never adds a span, and narrowing exceptions' never removes
// one. So `strict`, which has the wider blocked phrases and the narrower exceptions, has every
// span.
pub proof fn narrowing_works_one_way(
  lenient: Meaning,
  strict: Meaning,
  folded: Folded,
  few: [Span],
  many: [Span],
) {
  require is_narrower(lenient.blocked, strict.blocked),
    is_narrower(strict.permitted, lenient.permitted)
  require are_spans_for(lenient, folded, few), are_spans_for(strict, folded, many)
  claim every span: Span {
    if few.has(span) { many.has(span) }
  }

  // The strict lists block all that the lenient ones do, and permit nothing more.
  prove every each: Span {
    if blocks(lenient, folded.chars, each) { blocks(strict, folded.chars, each) }
  }

  prove every each: Span {
    if permits(strict, folded.chars, each) { permits(lenient, folded.chars, each) }
  }
}

// Each has a list for each placement. Every phrase of the first is in the second, with the same
// placement or a wider one.
spec fn is_narrower(narrow: [List<List<u32>>; 4], wide: [List<List<u32>>; 4]) -> Bool {
  every own in Placement.all {
    every phrase in narrow[Int(own)] {
      any other in Placement.all {
        wide[Int(other)].has(phrase) and (other == own or other is :anywhere or own is :whole_word)
      }
    }
  }
}

// The word edges may be left out if every phrase counts anywhere.
pub proof fn finds_what_needs_review(
  automaton: Automaton,
  lists: Meaning,
  letters: [u32],
  endings: [u32],
  edges: Places,
  lengths: [u32],
) {
  require is_walked(automaton, lists, letters, endings), lengths.size == letters.size
  require (every placement in automaton.chains().placements { placement is :anywhere })
    or every at in 0..letters.size + 1 { edges.has(at) == is_edge(letters, at) }
  require every last, length in lengths {
    is_measured(lists, automaton.chains(), letters, endings, edges, last + 1, length)
  }

  claim every span: Span {
    unexcused.needs_review(automaton.chains(), endings, edges, lengths, span)
      == needs_review(lists, letters, span)
  }

  chains = automaton.chains()
  prove every span: Span {
    unexcused.occurs(chains, endings, edges, span) == blocks(lists, letters, span)
  } by {
    if 0 < span.end <= letters.size {
      text = bare_of(letters)[..span.end]
      prove lists.are_lengths(chains, endings[span.end - 1], text)
    }
  }

  prove every span: Span {
    is_excuse(lists, letters, edges, 0, span.start, span.end) == permits(lists, letters, span)
  }

  // An excuse that has a blocked phrase in it is no longer than what was measured at its end.
  prove every span: Span {
    every excuse: Span {
      if unexcused.occurs(chains, endings, edges, span)
          and permits(lists, letters, excuse)
          and excuse.start <= span.start
          and span.end <= excuse.end {
        unexcused.is_covered(lengths, span)
      }
    }
  } by {
    prove not ends_nothing(chains, endings, excuse.start, excuse.end)
  }

  prove every last, length in lengths {
    length == 0
      or (length <= last + 1
        and permits(lists, letters, Span { start: last + 1 - length, end: last + 1 }))
  }
}
