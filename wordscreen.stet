// Screens messages against a huge list of blocked phrases and their innocent exceptions.
//
//     screen = wordscreen.compile(["rat"], ["pirate"])
//     spans = screen.review("A pirate and a R A T")   // One span, over "R A T".
//     shown = screen.star_out("A pirate and a R A T") // "A pirate and a * * *"
//
// The phrases are held in a succinct Aho-Corasick automaton, which finds them all in one pass.

pub module

import ./matcher/automaton { Automaton, Meaning }
import ./matcher/excuses
import ./matcher/folding { is_whole }
import ./matcher/forms
import ./matcher/letters
import ./matcher/phrases { Phrases }
import ./matcher/rules { are_spans_for, is_flagged, is_in_order, needs_review }
import ./matcher/span { is_inside }
import ./matcher/stars { are_runs, hides, is_illegible }
import ./matcher/walk { Matcher, Walk, in_message }
import ./matcher/words

// Bytes of a message, as in `message[span.start..span.end]`.
pub type Span = span.Span

// How spacing is compared in finding a blocked phrase: `:ignored` finds "b a d", and `:collapsed`
// keeps words apart. With either, a permitted phrase needs its own word breaks.
pub type Spacing = letters.Spacing

// Where a phrase counts: `:anywhere`, or only where it begins at a word edge (`:word_start`), ends
// at one (`:word_end`) or does both (`:whole_word`). README.md says what makes an edge.
pub type Placement = words.Placement

// A phrase for `compile_placed`. No character of its text is special.
pub data Phrase { text: Str, placement: Placement }

// The two lists of phrases: `:blocked` and `:permitted`.
pub type Kind = forms.Kind

// `blank_phrase` has the list and the index of a phrase with only spacing and invisible characters.
// It would match everywhere or nowhere, and neither is likely to be what was meant.
pub type CompileError = blank_phrase(Kind, Size) | too_large

pub CompileError is Shown {
  fn text(self) -> Text {
    match self {
      :blank_phrase(kind, index) => "the {kind.name} phrase at index {index} is blank"
      :too_large => "the phrases have more than {automaton.max_chars} characters in all"
    }
  }
}

// Compiled lists. Reviewing a message doesn't change it, and it doesn't keep the phrases' text.
pub type Screen { matcher: Matcher }

// Starring out reviews this many characters, over all of its rounds, before it may take more than
// it has to. Each round hides at least one, so that's enough for any message of up to 1,000.
const exact_work = 1_000_000

// Compiles the lists, which may be in any order and have repeats. Each phrase counts anywhere.
pub fn compile(blocked: [Str], permitted: [Str], spacing: Spacing = :ignored) -> Screen
    fails CompileError {
  compile_within(automaton.max_chars, blocked, permitted, spacing)
}

// The same, but each phrase counts only where its placement fits. One that is listed with several
// counts wherever any of them does.
pub fn compile_placed(blocked: [Phrase], permitted: [Phrase], spacing: Spacing = :ignored) -> Screen
    fails CompileError {
  compile_within(
    automaton.max_chars,
    blocked.map(phrase => phrase.text),
    permitted.map(phrase => phrase.text),
    spacing,
    blocked.map(phrase => phrase.placement) + permitted.map(phrase => phrase.placement),
  )
}

// Returns the spans that need staff review, which is none if the message is clean. There's one for
// each occurrence of a blocked phrase that no permitted phrase covers, with its own word breaks and
// letters. Both count only where their placements fit. Spans may overlap, and are in the order of
// their starts and then their ends, with no repeats.
pub fn Screen.review(self, message: Str) -> List<Span> {
  claim never panics except [excuses.phrase_starts_before_message]
  claim terminates

  // A caller can always slice the message by a span, and gets something to show.
  claim every span in result {
    span.start < span.end and message.is_boundary(span.start) and message.is_boundary(span.end)
  }

  claim is_in_order(result)

  // If compiling did its job, no unexcused phrase is missed, and staff are sent nothing else.
  claim every lists: Meaning {
    if @matcher.is_right_for(lists) {
      are_spans_for(lists, folding.fold_message(message, @matcher.spacing), result)
    }
  }

  // Nor can the one panic happen then.
  claim before excuses.phrase_starts_before_message() {
    every lists: Meaning { not @matcher.is_right_for(lists) }
  }

  walk = @matcher.walk(message)
  occurrences =
    excuses.unexcused(@matcher.automaton.chains(), walk.endings, walk.edges, walk.excuses)
  in_message(occurrences, walk.origins)
}

// Returns the text for the wall to show until staff have reviewed the message. Each character in a
// span becomes a star, except that spacing stays, and marks and invisible characters are dropped.
//
// Stars can uncover a blocked phrase, as they make "ass" a whole word in "***ass". So the text is
// reviewed and starred out in *rounds*, until there's nothing left to hide.
pub fn Screen.star_out(self, message: Str) -> Text {
  claim never panics except [excuses.phrase_starts_before_message]
  claim terminates

  // If compiling did its job, a message with no spans is never changed.
  claim every lists: Meaning {
    if @matcher.is_right_for(lists) and is_clean(lists, message) { result == message }
  }

  // What was in a span can't be read, and no blocked phrase can be read in what's left.
  claim every lists: Meaning {
    if @matcher.is_right_for(lists) {
      hides_spans(lists, message, result) and are_runs_for(lists, result, [])
    }
  }

  claim before excuses.phrase_starts_before_message() {
    every lists: Meaning { not @matcher.is_right_for(lists) }
  }

  @star_out_within(max(exact_work / max(message.char_count(), 1), 1), message)
}

// The automaton has a state for each different prefix of a folded phrase, including the empty one.
// A permitted phrase is there both as a blocked one would be, and with its own word breaks and
// letters. A phrase that starts with ւ or վ is also there as it reads after ե.
pub fn Screen.state_count(self) -> Size { @matcher.automaton.state_count }

// Returns the size of all the automaton's tables.
pub fn Screen.size_in_bytes(self) -> Int { @matcher.automaton.size_in_bytes() }

fn compile_within(
  max_chars: Size,
  blocked: [Str],
  permitted: [Str],
  spacing: Spacing,
  placements: [Placement] = [],
) -> Screen fails CompileError {
  folded = Phrases(blocked, permitted, spacing, max_chars, placements) catch refusal {
    match refusal {
      :blank(kind, index) => fail CompileError.blank_phrase(kind, index)
      :too_large => fail CompileError.too_large
    }
  }

  Screen { matcher: Matcher { automaton: Automaton(folded), spacing } }
}

// A round may uncover just one more phrase, so a long message could take hours. After the exact
// rounds, each takes in the phrases that might be next, and reaches much farther than the last.
fn Screen.star_out_within(self, exact_rounds: Size, message: Str) -> Text {
  claim never panics except [excuses.phrase_starts_before_message]
  claim terminates
  claim every lists: Meaning {
    if @matcher.is_right_for(lists) {
      (result == message or not is_clean(lists, message))
        and hides_spans(lists, message, result)
        and are_runs_for(lists, result, [])
    }
  }

  claim before excuses.phrase_starts_before_message() {
    every lists: Meaning { not @matcher.is_right_for(lists) }
  }

  var shown: Text = message, rounds_left = exact_rounds, reach: Size = 0
  spec var first_runs = List<Span>()
  loop {
    invariant first_runs.size <= Size.max_items() and are_runs(message, first_runs)
    invariant hides(shown, message, first_runs) and (shown == message or not first_runs.is_empty())
    invariant every lists: Meaning {
      if @matcher.is_right_for(lists) and not first_runs.is_empty() {
        are_runs_for(lists, message, first_runs) and not is_clean(lists, message)
      }
    }

    decreases stars.legible(shown).size

    walk = @matcher.walk(shown)
    var runs = @legible_runs(shown, walk)
    if runs.is_empty() { return shown }
    spec found = runs[0]
    if rounds_left > 0 {
      rounds_left -= 1
    } else {
      runs = @widened(shown, walk, runs, reach)
      reach = min(100 * max(reach, 1), shown.size)
    }

    spec first_runs = if first_runs.is_empty() { runs } else { first_runs }
    prove every run in runs {
      if run.start <= found.start and found.end <= run.end { not is_illegible(shown, run) }
    } by {
      stars.part_is_illegible(shown, run, found)
    }

    proof stars.leaves_less(shown, runs, shown.size)
    shown = stars.over(shown, runs)
  }
}

// Returns the text's spans as runs, without those that have only stars and spacing.
fn Screen.legible_runs(self, text: Str, walk: Walk) -> List<Span> {
  proved require @matcher.is_walk_of(text, walk)
  claim never panics except [excuses.phrase_starts_before_message]
  claim terminates
  claim are_runs(text, result) and every run in result { not is_illegible(text, run) }
  claim every lists: Meaning {
    if @matcher.is_right_for(lists) {
      are_runs_for(lists, text, result) and (result.is_empty() or not is_clean(lists, text))
    }
  }

  claim before excuses.phrase_starts_before_message() {
    every lists: Meaning { not @matcher.is_right_for(lists) }
  }

  spec folded = folding.fold_message(text, @matcher.spacing)
  widest = excuses.widest(@matcher.automaton.chains(), walk.endings, walk.edges, walk.excuses)
  spec found = widest
  runs = as_runs(text, widest, walk.origins)
  prove every lists: Meaning {
    every each: Span {
      if @matcher.is_right_for(lists) and needs_review(lists, folded.chars, each) {
        excuses.is_end_of(found, each)
      }
    }
  }

  prove every lists: Meaning {
    every span: Span {
      if @matcher.is_right_for(lists) and is_flagged(lists, folded, span) {
        is_whole(text, span) and is_inside(runs, span)
      }
    }
  }

  prove every lists: Meaning {
    if @matcher.is_right_for(lists) and not found.is_empty() {
      is_flagged(lists, folded, folding.origin_of(walk.origins, found[0]))
    }
  }

  prove every run in runs {
    every span: Span {
      if is_whole(text, span)
          and run.start <= span.start
          and span.end <= run.end
          and is_illegible(text, run) {
        is_illegible(text, span)
      }
    }
  } by {
    stars.part_is_illegible(text, run, span)
  }

  runs.filter(run => not stars.is_hidden(text[run.start..run.end]))
}

// Adds each row of listed phrases that overlaps a run, and then all that's within reach.
fn Screen.widened(self, text: Str, walk: Walk, runs: [Span], reach: Size) -> List<Span> {
  proved require @matcher.is_walk_of(text, walk) and are_runs(text, runs)
  claim never panics except [excuses.phrase_starts_before_message]
  claim terminates
  claim are_runs(text, result) and every run in runs { is_inside(result, run) }
  claim before excuses.phrase_starts_before_message() {
    every lists: Meaning { not @matcher.is_right_for(lists) }
  }

  rows = as_runs(text, stars.listed(@matcher.automaton.chains(), walk.endings), walk.origins)
  with_rows = stars.widened(runs, rows, 0)
  proof stars.stays_whole(text, runs + rows, with_rows)
  wide = stars.widened(with_rows, walk.origins, reach)
  proof stars.stays_whole(text, with_rows + walk.origins, wide)
  wide
}

// Only its claims use the text.
fn as_runs(text: Str, take occurrences: List<Span>, origins: [Span]) -> List<Span> {
  proved require every each in occurrences { each.start < each.end <= origins.size }
  proved require folding.are_origins(text, origins, 0, origins.size, text.size)
  claim never panics
  claim terminates
  claim are_runs(text, result) and (result.is_empty() or not (old occurrences).is_empty())
  claim every each in old occurrences { is_inside(result, folding.origin_of(origins, each)) }

  spans = in_message(occurrences, origins)
  runs = stars.merged(spans)
  proof stars.stays_whole(text, spans, runs)
  runs
}

// A review of the text has no spans.
spec fn is_clean(lists: Meaning, text: Str) -> Bool {
  are_spans_for(lists, folding.fold_message(text, lists.spacing), [])
}

// The runs hold each of the text's spans that has anything but stars and spacing.
spec fn are_runs_for(lists: Meaning, text: Str, runs: [Span]) -> Bool {
  every span: Span {
    if is_flagged(lists, folding.fold_message(text, lists.spacing), span) {
      is_illegible(text, span) or is_inside(runs, span)
    }
  }
}

// All that can be read in `shown` was outside the message's spans.
spec fn hides_spans(lists: Meaning, message: Str, shown: Str) -> Bool {
  any runs: List<Span> {
    are_runs(message, runs) and are_runs_for(lists, message, runs) and hides(shown, message, runs)
  }
}
