// Screens messages against a huge list of blocked phrases and their innocent exceptions.
//
//     screen = wordscreen.compile(["rat"], ["pirate"])
//     spans = screen.review("A pirate and a R A T")   // One span, over "R A T".
//     shown = screen.star_out("A pirate and a R A T") // "A pirate and a * * *"
//
// The phrases are held in a succinct Aho-Corasick automaton, which finds them all in one pass.

pub module

import ./matcher/automaton { Automaton, Meaning }
import ./matcher/exceptions
import ./matcher/excuses
import ./matcher/folding { Folded }
import ./matcher/phrases { Phrases }
import ./matcher/rules { are_spans_for, comes_from, needs_review }
import ./matcher/span
import ./matcher/stars
import ./matcher/words
import ./succinct/places { Places }

// Bytes of a message, as in `message[span.start..span.end]`.
pub type Span = span.Span

// How spacing is compared in finding a blocked phrase: `:ignored` finds "b a d", and `:collapsed`
// keeps words apart. With either, a permitted phrase needs its own word breaks.
pub type Spacing = folding.Spacing

// Where a phrase counts: `:anywhere`, or only where it begins at a word edge (`:word_start`), ends
// at one (`:word_end`) or does both (`:whole_word`). README.md says what makes an edge.
pub type Placement = words.Placement

// A phrase for `compile_placed`. No character of its text is special.
pub data Phrase { text: Str, placement: Placement }

// The two lists of phrases: `:blocked` and `:permitted`.
pub type Kind = phrases.Kind

// `blank_phrase` has the list and the index of a phrase with only spacing and invisible characters.
// It would match everywhere or nowhere, and neither is likely to be what was meant.
pub type CompileError = blank_phrase(Kind, Size) | too_large

pub CompileError is Shown {
  fn text(self) -> Text {
    match self {
      :blank_phrase(kind, index) => "the {kind.name} phrase at index {index} is blank"
      :too_large => "the phrases have more than {automaton.max_chars} characters in all"
    }
  }
}

// Compiled lists. Reviewing a message doesn't change it, and it doesn't keep the phrases' text.
pub type Screen { automaton: Automaton, spacing: Spacing }

// Starring out reviews this many bytes, over all of its rounds, before it takes more than it has
// to. Each round hides a character, so that's enough for any message of up to 1,000.
const exact_work = 4_000_000

// Compiles the lists, which may be in any order and have repeats. Each phrase counts anywhere.
pub fn compile(blocked: [Str], permitted: [Str], spacing: Spacing = :ignored) -> Screen
    fails CompileError {
  compile_within(automaton.max_chars, blocked, permitted, spacing)
}

// The same, but each phrase counts only where its placement fits. One that is listed with several
// counts wherever any of them does.
pub fn compile_placed(blocked: [Phrase], permitted: [Phrase], spacing: Spacing = :ignored) -> Screen
    fails CompileError {
  compile_within(
    automaton.max_chars,
    blocked.map(phrase => phrase.text),
    permitted.map(phrase => phrase.text),
    spacing,
    blocked.map(phrase => phrase.placement) + permitted.map(phrase => phrase.placement),
  )
}

// Returns the spans that need staff review, which is none if the message is clean. There's one for
// each occurrence of a blocked phrase that no permitted phrase covers, with its own word breaks and
// letters. Both count only where their placements fit. Spans may overlap, and are in the order of
// their starts and then their ends, with no repeats.
pub fn Screen.review(self, message: Str) -> List<Span> {
  claim never panics except [excuses.phrase_starts_before_message]
  claim terminates

  // A caller can always slice the message by a span, and gets something to show.
  claim every span in result {
    span.start < span.end and message.is_boundary(span.start) and message.is_boundary(span.end)
  }

  claim is_in_order(result)

  // If compiling did its job, no unexcused phrase is missed, and staff are sent nothing else.
  claim every lists: Meaning {
    if @is_right_for(lists) {
      are_spans_for(lists, folding.fold_message(message, @spacing), result)
    }
  }

  // Nor can the one panic happen then.
  claim before excuses.phrase_starts_before_message() {
    every lists: Meaning { not @is_right_for(lists) }
  }

  walk = @walk(message)
  occurrences = excuses.unexcused(@automaton.chains(), walk.endings, walk.edges, walk.excuses)
  in_message(occurrences, walk.origins)
}

// Returns the text for the wall to show until staff have reviewed the message. Each character in a
// span becomes a star, except that spacing stays, and marks and invisible characters are dropped.
//
// Stars can uncover a blocked phrase, as they make "ass" a whole word in "***ass". So the text is
// reviewed and starred out in *rounds*, until there's nothing left to hide.
pub fn Screen.star_out(self, message: Str) -> Text {
  @star_out_within(max(exact_work / max(message.size, 1), 1), message)
}

// The automaton has a state for each different prefix of a folded phrase, including the empty one.
// A permitted phrase is there both as a blocked one would be, and with its own word breaks and
// letters.
pub fn Screen.state_count(self) -> Size { @automaton.state_count }

// Returns the size of all the automaton's tables.
pub fn Screen.size_in_bytes(self) -> Int { @automaton.size_in_bytes() }

fn compile_within(
  max_chars: Size,
  blocked: [Str],
  permitted: [Str],
  spacing: Spacing,
  placements: [Placement] = [],
) -> Screen fails CompileError {
  folded = Phrases(blocked, permitted, spacing, max_chars, placements) catch refusal {
    match refusal {
      :blank(kind, index) => fail CompileError.blank_phrase(kind, index)
      :too_large => fail CompileError.too_large
    }
  }

  Screen { automaton: Automaton(folded), spacing }
}

// A round may uncover just one more phrase, so a long message could take hours. After the exact
// rounds, each takes in the phrases that might be next, and reaches much farther than the last.
fn Screen.star_out_within(self, exact_rounds: Size, message: Str) -> Text {
  chains = @automaton.chains()
  var shown: Text = message, rounds_left = exact_rounds, reach: Size = 0
  loop {
    walk = @walk(shown)
    widest = excuses.widest(chains, walk.endings, walk.edges, walk.excuses)
    var runs = stars.merged(in_message(widest, walk.origins))
    runs.retain(run => not stars.is_hidden(shown[run.start..run.end]))
    if runs.is_empty() { return shown }
    if rounds_left > 0 {
      rounds_left -= 1
    } else {
      phrases = stars.merged(in_message(stars.listed(chains, walk.endings), walk.origins))
      runs = stars.widened(stars.widened(runs, phrases, 0), walk.origins, reach)
      reach = min(100 * max(reach, 1), shown.size)
    }

    shown = stars.over(shown, runs)
  }
}

// For each of a message's folded characters: the bytes that it came from, the chain of the phrases
// that end with it, and the length of the longest excuse that does. Then the word edges, which are
// left out if every phrase counts anywhere.
data Walk { origins: List<Span>, endings: List<u32>, excuses: List<u32>, edges: Places }

inline fn Screen.walk(self, message: Str) -> Walk {
  Folded { chars, origins } = folding.fold_message(message, @spacing)
  spec letters = chars
  endings = @automaton.endings(chars, :bare)
  needs_edges = @automaton.chains().placements.any(placement => placement is not :anywhere)
  edges = if needs_edges { words.find_edges(chars) } else { Places() }

  // The letters aren't needed again, so their list is reused.
  var lengths = take chars
  exceptions.measure(@automaton, endings, edges, edit lengths)
  prove every lists: Meaning {
    if @is_right_for(lists) {
      every each: Span {
        excuses.needs_review(@automaton.chains(), endings, edges, lengths, each)
          == needs_review(lists, letters, each)
      }
    }
  } by {
    rules.finds_what_needs_review(@automaton, lists, letters, endings, edges, lengths)
  }

  Walk { origins, endings, excuses: lengths, edges }
}

// Different occurrences can come from the same bytes, as the two of "s" in "ß" do, and one may be
// there for each of its placements.
fn in_message(take occurrences: List<Span>, origins: [Span]) -> List<Span> {
  proved require every each in occurrences { each.start < each.end <= origins.size }
  claim never panics
  claim is_in_order(result)
  claim every span: Span {
    result.has(span) == any each in old occurrences { comes_from(origins, each, span) }
  }

  var spans = take occurrences
  for edit each in spans { each = folding.origin_of(origins, each) }
  spans.reverse()  // They're then nearly in order.
  spans.sort_by(each => (each.start, each.end))
  spans.dedup()
  spans
}

spec fn Screen.is_right_for(self, lists: Meaning) -> Bool {
  @automaton.is_right_for(lists) and lists.spacing == @spacing
}

spec fn is_in_order(spans: [Span]) -> Bool {
  every j in 0..spans.size {
    every i in 0..j {
      (spans[i].start, spans[i].end) < (spans[j].start, spans[j].end)
    }
  }
}
