// Screens messages against a huge list of blocked phrases and their innocent exceptions.
//
//     screen = wordscreen.compile(["rat"], ["pirate"])
//     spans = screen.review("A pirate and a R A T")   // One span, over "R A T".
//     shown = screen.star_out("A pirate and a R A T") // "A pirate and a * * *"
//
// The phrases are held in a succinct Aho-Corasick automaton, which finds them all in one pass.

pub module

import ./matcher/automaton { Automaton, Meaning }
import ./matcher/unexcused
import ./matcher/folding
import ./matcher/forms
import ./matcher/hiding { are_runs_for, hides_spans, is_clean }
import ./matcher/letters
import ./matcher/phrases { Phrases }
import ./matcher/rules { are_spans_for, is_in_order }
import ./matcher/span
import ./matcher/stars
import ./matcher/walk { Matcher, in_message }
import ./matcher/words

// Bytes of a message, as in `message[span.start..span.end]`.
pub type Span = span.Span

// How spacing is compared in finding a blocked phrase: `:ignored` finds "b a d", and `:collapsed`
// keeps words apart. With either, a permitted phrase needs its own word breaks.
pub type Spacing = letters.Spacing

// Where a phrase counts: `:anywhere`, or only where it begins at a word edge (`:word_start`), ends
// at one (`:word_end`) or does both (`:whole_word`). README.md says what makes an edge.
pub type Placement = words.Placement

// A phrase for `compile_placed`. No character of its text is special.
pub data Phrase { text: Str, placement: Placement }

// The two lists of phrases: `:blocked` and `:permitted`.
pub type Kind = forms.Kind

// `blank_phrase` has the list and the index of a phrase with only spacing and invisible characters.
// It would match everywhere or nowhere, and neither is likely to be what was meant.
pub type CompileError = blank_phrase(Kind, Size) | too_large

pub CompileError is Shown {
  fn text(self) -> Text {
    match self {
      :blank_phrase(kind, index) => "the {kind.name} phrase at index {index} is blank"
      :too_large => "the phrases have more than {automaton.max_chars} characters in all"
    }
  }
}

// Compiled lists. Reviewing a message doesn't change it, and it doesn't keep the phrases' text.
pub type Screen { matcher: Matcher }

// Compiles the lists, which may be in any order and have repeats. Each phrase counts anywhere.
pub fn compile(blocked: [Str], permitted: [Str], spacing: Spacing = :ignored) -> Screen
    fails CompileError {
  compile_within(automaton.max_chars, blocked, permitted, spacing)
}

// The same, but each phrase counts only where its placement fits. One that is listed with several
// counts wherever any of them does.
pub fn compile_placed(blocked: [Phrase], permitted: [Phrase], spacing: Spacing = :ignored) -> Screen
    fails CompileError {
  compile_within(
    automaton.max_chars,
    blocked.map(phrase => phrase.text),
    permitted.map(phrase => phrase.text),
    spacing,
    blocked.map(phrase => phrase.placement) + permitted.map(phrase => phrase.placement),
  )
}

// Returns the spans that need staff review, which is none if the message is clean. There's one for
// each occurrence of a blocked phrase that no permitted phrase covers, with its own word breaks and
// letters. Both count only where their placements fit. Spans may overlap, and are in the order of
// their starts and then their ends, with no repeats.
pub fn Screen.review(self, message: Str) -> List<Span> {
  claim never panics except [unexcused.phrase_starts_before_message]
  claim terminates

  // A caller can always slice the message by a span, and gets something to show.
  claim every span in result {
    span.start < span.end and message.is_boundary(span.start) and message.is_boundary(span.end)
  }

  claim is_in_order(result)

  // If compiling did its job, no unexcused phrase is missed, and staff are sent nothing else.
  claim every lists: Meaning {
    if @matcher.is_right_for(lists) {
      are_spans_for(lists, folding.fold_message(message, @matcher.spacing), result)
    }
  }

  // Nor can the one panic happen then.
  claim before unexcused.phrase_starts_before_message() {
    every lists: Meaning { not @matcher.is_right_for(lists) }
  }

  walk = @matcher.walk(message)
  occurrences =
    unexcused.occurrences(@matcher.automaton.chains(), walk.endings, walk.edges, walk.excuses)
  in_message(occurrences, walk.origins)
}

// Returns the text for the wall to show until staff have reviewed the message. Each character in a
// span becomes a star, except that spacing stays, and marks and invisible characters are dropped.
//
// Stars can uncover a blocked phrase, as they make "ass" a whole word in "***ass". So the text is
// reviewed and starred out in *rounds*, until there's nothing left to hide.
pub fn Screen.star_out(self, message: Str) -> Text {
  claim never panics except [unexcused.phrase_starts_before_message]
  claim terminates

  // If compiling did its job, a message with no spans is never changed.
  claim every lists: Meaning {
    if @matcher.is_right_for(lists) and is_clean(lists, message) { result == message }
  }

  // What was in a span can't be read, and no blocked phrase can be read in what's left.
  claim every lists: Meaning {
    if @matcher.is_right_for(lists) {
      hides_spans(lists, message, result) and are_runs_for(lists, result, [])
    }
  }

  claim before unexcused.phrase_starts_before_message() {
    every lists: Meaning { not @matcher.is_right_for(lists) }
  }

  stars.star_out(@matcher, message, stars.exact_rounds_for(message))
}

// The automaton has a state for each different prefix of a folded phrase, including the empty one.
// A permitted phrase is there both as a blocked one would be, and with its own word breaks and
// letters. A phrase that starts with ւ or վ is also there as it reads after ե.
pub fn Screen.state_count(self) -> Size { @matcher.automaton.state_count }

// Returns the size of all the automaton's tables.
pub fn Screen.size_in_bytes(self) -> Int { @matcher.automaton.size_in_bytes() }

fn compile_within(
  max_chars: Size,
  blocked: [Str],
  permitted: [Str],
  spacing: Spacing,
  placements: [Placement] = [],
) -> Screen fails CompileError {
  folded = Phrases(blocked, permitted, spacing, max_chars, placements) catch refusal {
    match refusal {
      :blank(kind, index) => fail CompileError.blank_phrase(kind, index)
      :too_large => fail CompileError.too_large
    }
  }

  Screen { matcher: Matcher { automaton: Automaton(folded), spacing } }
}
