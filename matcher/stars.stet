// Writes stars over parts of a text.

import ./chains { Chains }
import ./characters
import ./excuses { all_fit, phrase_starts_before_message }
import ./folding { is_whole }
import ./span { Span, is_inside }

// Takes spans in the order of their starts, and joins those that overlap or touch into *runs*.
pub fn merged(spans: [Span]) -> List<Span> {
  proved require every j in 0..spans.size {
    every i in 0..j { spans[i].start <= spans[j].start }
  }

  claim never panics
  claim terminates
  claim are_apart(result)
  claim every span in spans { is_inside(result, span) }
  claim every run in result { is_made_of(spans, run) }

  var runs = List<Span>()
  for span in spans {
    if edit runs.last() is some(run) and span.start <= run.end {
      run.end = max(run.end, span.end)
    } else {
      runs.push(span)
    }
  }

  runs
}

// Adds the parts that overlap a run, or are less than `reach` bytes from one.
pub fn widened(runs: [Span], parts: [Span], reach: Size) -> List<Span> {
  claim never panics
  claim terminates
  claim are_apart(result)
  claim every run in runs { is_inside(result, run) }
  claim every run in result { is_made_of(runs + parts, run) }

  var spans = parts.filter(part => {
    next = runs.partition_point(run => run.end + reach <= part.start)
    runs.get(next) is some(run) and run.start < part.end + reach
  })

  spans.extend(runs)
  spans.sort_by(span => span.start)
  merged(spans)
}

// Returns the longest phrase of either list at each end, whether or not it counts there, from the
// last end to the first. Stars can only uncover a phrase through one of these, unless it has a
// star.
pub fn listed(chains: Chains, endings: [u32]) -> List<Span> {
  proved require every chain in endings { chain < chains.count }
  claim never panics except [phrase_starts_before_message]
  claim terminates
  claim before phrase_starts_before_message() {
    not all_fit(chains, endings) or any last, chain in endings { chains.possible(chain) > last + 1 }
  }

  claim every span in result { span.start < span.end <= endings.size }

  var spans = List<Span>()
  for last, chain in reverse endings {
    var length = chains.possible(chain)
    for placement in chains.placements {
      length = max(length, chains.sets.windows[chains.blocked(chain, placement)].longest)
    }

    start = Size.of(last + 1 - length) else phrase_starts_before_message()
    if length > 0 { spans.push(Span { start, end: last + 1 }) }
  }

  spans
}

// Stars out each run, and keeps the rest of the text as it is.
pub fn over(text: Str, runs: [Span]) -> Text {
  proved require are_runs(text, runs)
  claim never panics
  claim terminates
  claim legible(result) == legible_outside(text, runs, text.size)

  var shown = "", at: Size = 0
  for i, run in runs {
    invariant at == if i == 0 { 0 } else { runs[i - 1].end }
    invariant legible(shown) == legible_outside(text, runs[..i], at)

    shown.add(text[at..run.start])
    shown.add(stars_for(text[run.start..run.end]))
    at = run.end
  }

  shown.add(text[at..])
  shown
}

// A list may block stars too, but there's nothing more to hide in them.
pub fn is_hidden(text: Str) -> Bool {
  claim never panics
  claim terminates
  claim result == legible(text).is_empty()

  prove text.char_list().map(c => Int(u32(c))) == utf8_chars(text)
  text.chars.all(c => c == '*' or characters.is_spacing(c))
}

// Spacing stays, marks and invisible characters are dropped, and any other character is a star. An
// emoji's star stands for its skin tone too.
fn stars_for(text: Str) -> Text {
  claim never panics
  claim terminates
  claim legible(result).is_empty()

  var stars = "", last_visible = ' '
  for c in text.chars {
    invariant legible(stars).is_empty()

    if characters.is_invisible(c) { continue }
    is_coloring = characters.colors(u32(c), u32(last_visible))
    if characters.is_spacing(c) {
      stars.push_char(c)
    } else if not characters.attaches(c) and not is_coloring {
      stars.push('*')
    }

    last_visible = c
  }

  stars
}

// The rest of this file is only for the proof.

pub spec fn are_runs(text: Str, runs: [Span]) -> Bool {
  are_apart(runs) and every run in runs { is_whole(text, run) }
}

spec fn are_apart(runs: [Span]) -> Bool {
  every j in 0..runs.size {
    every i in 0..j { runs[i].end < runs[j].start }
  }
}

// The run starts where one of the spans does, and ends where one does, past that first one.
spec fn is_made_of(spans: [Span], run: Span) -> Bool {
  (any span in spans { span.start == run.start and span.end <= run.end })
    and any span in spans { span.end == run.end }
}

// The text's code points, apart from stars and spacing.
pub spec fn legible(text: [u8]) -> [Int] { utf8_chars(text).filter(code => is_legible(code)) }

spec fn is_legible(code: Int) -> Bool {
  not (u32.of(code) is some(n) and Char.of(n) is some(c) and (c == '*' or characters.is_spacing(c)))
}

// The same, for what's before `end` and in none of the runs.
pub spec fn legible_outside(text: [u8], runs: [Span], end: Int) -> [Int] {
  decreases runs.size

  if not (0 <= end <= text.size) { return [] }
  last = runs.last() else return legible(text[..end])
  if last.end > end { return [] }
  legible_outside(text, runs[..runs.size - 1], last.start) + legible(text[last.end..end])
}

// Nothing can be read in this part of the text.
pub spec fn is_illegible(text: [u8], span: Span) -> Bool {
  span.start <= span.end <= text.size and legible(text[span.start..span.end]).is_empty()
}

// Each legible character is in `shown` at most as often as it's in the text outside the runs.
pub spec fn hides(shown: [u8], text: [u8], runs: [Span]) -> Bool {
  every code: Int {
    legible(shown).count_of(code) <= legible_outside(text, runs, text.size).count_of(code)
  }
}

proof fn cut(text: Str, start: Int, at: Int, end: Int) {
  require start <= at <= end, text.is_boundary(start), text.is_boundary(at), text.is_boundary(end)
  claim legible(text[start..end]) == legible(text[start..at]) + legible(text[at..end])

  utf8_chars_cut(text[start..end], at - start)
}

pub proof fn part_is_illegible(text: Str, outer: Span, span: Span) {
  require is_whole(text, outer),
    is_whole(text, span),
    outer.start <= span.start,
    span.end <= outer.end
  claim if is_illegible(text, outer) { is_illegible(text, span) }

  cut(text, outer.start, span.start, outer.end)
  cut(text, span.start, span.end, outer.end)
}

// Stars add nothing to read, and leave less if a run had anything.
pub proof fn leaves_less(text: Str, runs: [Span], end: Int) {
  require are_runs(text, runs), text.is_boundary(end), every run in runs { run.end <= end }
  claim every code: Int {
    legible_outside(text, runs, end).count_of(code) <= legible(text[..end]).count_of(code)
  }

  claim legible_outside(text, runs, end).size <= legible(text[..end]).size
  claim every run in runs {
    is_illegible(text, run) or legible_outside(text, runs, end).size < legible(text[..end]).size
  }

  decreases runs.size

  if runs.last() is some(last) {
    leaves_less(text, runs[..runs.size - 1], last.start)
    cut(text, 0, last.end, end)
    cut(text, 0, last.start, last.end)
  }
}

pub proof fn stays_whole(text: Str, spans: [Span], runs: [Span]) {
  require every span in spans { is_whole(text, span) }
  require are_apart(runs), every run in runs { is_made_of(spans, run) }
  claim are_runs(text, runs)
}
