// Says what it means for stars to hide a message's spans, and has the lemmas that stars.stet needs
// to prove that they do. None of this is built.

import ./automaton { Meaning }
import ./characters
import ./folding { is_whole }
import ./rules { are_spans_for, is_flagged }
import ./span { Span, is_inside }

// A review of the text has no spans.
pub spec fn is_clean(lists: Meaning, text: Str) -> Bool {
  are_spans_for(lists, folding.fold_message(text, lists.spacing), [])
}

// The runs hold each of the text's spans that has anything but stars and spacing.
pub spec fn are_runs_for(lists: Meaning, text: Str, runs: [Span]) -> Bool {
  every span: Span {
    if is_flagged(lists, folding.fold_message(text, lists.spacing), span) {
      is_illegible(text, span) or is_inside(runs, span)
    }
  }
}

// All that can be read in `shown` was outside the message's spans.
pub spec fn hides_spans(lists: Meaning, message: Str, shown: Str) -> Bool {
  any runs: List<Span> {
    are_runs(message, runs) and are_runs_for(lists, message, runs) and hides(shown, message, runs)
  }
}

pub spec fn are_runs(text: Str, runs: [Span]) -> Bool {
  are_apart(runs) and every run in runs { is_whole(text, run) }
}

pub spec fn are_apart(runs: [Span]) -> Bool {
  every j in 0..runs.size {
    every i in 0..j { runs[i].end < runs[j].start }
  }
}

// The run starts where one of the spans does, and ends where one does, past that first one.
pub spec fn is_made_of(spans: [Span], run: Span) -> Bool {
  (any span in spans { span.start == run.start and span.end <= run.end })
    and any span in spans { span.end == run.end }
}

// The text's code points, apart from stars and spacing.
pub spec fn legible(text: [u8]) -> [Int] { utf8_chars(text).filter(code => is_legible(code)) }

spec fn is_legible(code: Int) -> Bool {
  not (u32.of(code) is some(n) and Char.of(n) is some(c) and (c == '*' or characters.is_spacing(c)))
}

// The same, for what's before `end` and in none of the runs.
pub spec fn legible_outside(text: [u8], runs: [Span], end: Int) -> [Int] {
  decreases runs.size

  if not (0 <= end <= text.size) { return [] }
  last = runs.last() else return legible(text[..end])
  if last.end > end { return [] }
  legible_outside(text, runs[..runs.size - 1], last.start) + legible(text[last.end..end])
}

// Nothing can be read in this part of the text.
pub spec fn is_illegible(text: [u8], span: Span) -> Bool {
  span.start <= span.end <= text.size and legible(text[span.start..span.end]).is_empty()
}

// Each legible character is in `shown` at most as often as it's in the text outside the runs.
pub spec fn hides(shown: [u8], text: [u8], runs: [Span]) -> Bool {
  every code: Int {
    legible(shown).count_of(code) <= legible_outside(text, runs, text.size).count_of(code)
  }
}

proof fn cut(text: Str, start: Int, at: Int, end: Int) {
  require start <= at <= end, text.is_boundary(start), text.is_boundary(at), text.is_boundary(end)
  claim legible(text[start..end]) == legible(text[start..at]) + legible(text[at..end])

  utf8_chars_cut(text[start..end], at - start)
}

pub proof fn part_is_illegible(text: Str, outer: Span, span: Span) {
  require is_whole(text, outer),
    is_whole(text, span),
    outer.start <= span.start,
    span.end <= outer.end
  claim if is_illegible(text, outer) { is_illegible(text, span) }

  cut(text, outer.start, span.start, outer.end)
  cut(text, span.start, span.end, outer.end)
}

// Stars add nothing to read, and leave less if a run had anything.
pub proof fn leaves_less(text: Str, runs: [Span], end: Int) {
  require are_runs(text, runs), text.is_boundary(end), every run in runs { run.end <= end }
  claim every code: Int {
    legible_outside(text, runs, end).count_of(code) <= legible(text[..end]).count_of(code)
  }

  claim legible_outside(text, runs, end).size <= legible(text[..end]).size
  claim every run in runs {
    is_illegible(text, run) or legible_outside(text, runs, end).size < legible(text[..end]).size
  }

  decreases runs.size

  if runs.last() is some(last) {
    leaves_less(text, runs[..runs.size - 1], last.start)
    cut(text, 0, last.end, end)
    cut(text, 0, last.start, last.end)
  }
}

pub proof fn stays_whole(text: Str, spans: [Span], runs: [Span]) {
  require every span in spans { is_whole(text, span) }
  require are_apart(runs), every run in runs { is_made_of(spans, run) }
  claim are_runs(text, runs)
}
