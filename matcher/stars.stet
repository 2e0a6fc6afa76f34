// Writes stars over parts of a text.

import ./pieces
import ./span { Span }

// Takes spans in the order of their starts, and joins those that overlap or touch into *runs*.
pub fn merged(spans: [Span]) -> List<Span> {
  var runs = List<Span>()
  for span in spans {
    if edit runs.last() is some(run) and span.start <= run.end {
      run.end = max(run.end, span.end)
    } else {
      runs.push(span)
    }
  }

  runs
}

// Stars out each run, and keeps the rest of the text as it is.
pub fn over(text: Str, runs: [Span]) -> Text {
  var shown = "", at: Size = 0
  for run in runs {
    shown.add(text[at..run.start])
    shown.add(stars_for(text[run.start..run.end]))
    at = run.end
  }

  shown.add(text[at..])
  shown
}

// A list may block stars too, but there's nothing more to hide in them.
pub fn is_hidden(text: Str) -> Bool { text.chars.all(c => c == '*' or pieces.is_spacing(c)) }

// Spacing stays, marks and invisible characters are dropped, and any other character is a star.
fn stars_for(text: Str) -> Text {
  var stars = ""
  for c in text.chars {
    if pieces.is_spacing(c) {
      stars.push_char(c)
    } else if not pieces.attaches(c) {
      stars.push('*')
    }
  }

  stars
}
