// Writes stars over parts of a text.

import ./chains { Chains }
import ./excuses { phrase_starts_before_message }
import ./pieces
import ./span { Span }

// Takes spans in the order of their starts, and joins those that overlap or touch into *runs*.
pub fn merged(spans: [Span]) -> List<Span> {
  var runs = List<Span>()
  for span in spans {
    if edit runs.last() is some(run) and span.start <= run.end {
      run.end = max(run.end, span.end)
    } else {
      runs.push(span)
    }
  }

  runs
}

// Adds the parts that overlap a run, or are less than `reach` bytes from one.
pub fn widened(runs: [Span], parts: [Span], reach: Size) -> List<Span> {
  var spans = parts.filter(part => {
    next = runs.partition_point(run => run.end + reach <= part.start)
    runs.get(next) is some(run) and run.start < part.end + reach
  })

  spans.extend(runs)
  spans.sort_by(span => span.start)
  merged(spans)
}

// Returns the longest phrase of either list at each end, whether or not it counts there, from the
// last end to the first. Stars can only uncover a phrase through one of these, unless it has a
// star.
pub fn listed(chains: Chains, endings: [u32]) -> List<Span> {
  var spans = List<Span>()
  for last, chain in reverse endings {
    var length = chains.possible(chain)
    for placement in chains.placements {
      length = max(length, chains.sets.windows[chains.blocked(chain, placement)].longest)
    }

    start = Size.of(last + 1 - length) else phrase_starts_before_message()
    if length > 0 { spans.push(Span { start, end: last + 1 }) }
  }

  spans
}

// Stars out each run, and keeps the rest of the text as it is.
pub fn over(text: Str, runs: [Span]) -> Text {
  var shown = "", at: Size = 0
  for run in runs {
    shown.add(text[at..run.start])
    shown.add(stars_for(text[run.start..run.end]))
    at = run.end
  }

  shown.add(text[at..])
  shown
}

// A list may block stars too, but there's nothing more to hide in them.
pub fn is_hidden(text: Str) -> Bool { text.chars.all(c => c == '*' or pieces.is_spacing(c)) }

// Spacing stays, marks and invisible characters are dropped, and any other character is a star.
fn stars_for(text: Str) -> Text {
  var stars = ""
  for c in text.chars {
    if pieces.is_spacing(c) {
      stars.push_char(c)
    } else if not pieces.attaches(c) {
      stars.push('*')
    }
  }

  stars
}
