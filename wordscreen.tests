import random
import sim
import unicode
import ./tests/helpers { gaps, parts, random_text, split_screen, without_gaps }

test "a blank phrase is refused, with its place" {
  expect compile(["rat", ""], []) fails :blank_phrase(:blocked, 1)
  expect compile(["rat"], [" \t\u{200b}"]) fails :blank_phrase(:permitted, 0)
  expect "{CompileError.blank_phrase(:blocked, 1)}" == "the blocked phrase at index 1 is blank"
}

test "the limit counts the folded characters of both lists" {
  expect compile_within(5, ["я я я"], ["ß"], :ignored).state_count() == 6
  expect compile_within(4, ["я я я"], ["ß"], :ignored) fails :too_large
}

test "the limit counts both texts of a permitted phrase that has two" {
  expect compile_within(8, [], ["я я я"], :ignored).state_count() == 8
  expect compile_within(7, [], ["я я я"], :ignored) fails :too_large
  expect compile_within(32, [], ["\u{fdfa}"], :ignored) fails :too_large
}

test "the limit counts each text of a phrase that starts with ւ or վ" {
  expect compile_within(4, ["վա"], [], :ignored).state_count() == 5
  expect compile_within(3, ["վա"], [], :ignored) fails :too_large
  expect compile_within(13, [], ["ւ ա"], :ignored).state_count() == 12
  expect compile_within(12, [], ["ւ ա"], :ignored) fails :too_large
}

// This counts all that a review asks for, even what it has already freed.
fn bytes_to_review(screen: Screen, message: Str) -> Int {
  sim.bytes_allocated(() => { _ = screen.review(message) })
}

test "excused occurrences take no memory, however many there are" {
  runs = List.filled_by(50, i => "a".repeat(i + 1))
  screen = compile(runs.map(run => run[..]), [runs[49]])
  message = "a".repeat(10_000)
  expect screen.review(message).is_empty()
  expect bytes_to_review(screen, message) < 30 * message.size
}

test "reading a message again for its word breaks takes memory in proportion to it" {
  runs = List.filled_by(50, i => "a ".repeat(i + 1))
  screen = compile(runs.map(run => run[..]), [runs[49]])
  message = "a ".repeat(5000)
  expect screen.review(message).is_empty()
  expect bytes_to_review(screen, message) < 50 * message.size
}

test "a review's other memory is in proportion to the spans that it returns" {
  runs = List.filled_by(50, i => "a".repeat(i + 1))
  screen = compile(runs.map(run => run[..]), [])
  message = "a".repeat(each(100, 700, 1000))
  expect bytes_to_review(screen, message) < 30 * message.size + 100 * screen.review(message).size
}

fn word_starts(blocked: [Str], permitted: [Str] = []) -> Screen {
  compile_within(
    100,
    blocked,
    permitted,
    each(Spacing.all),
    (blocked + permitted).map(_ => :word_start),
  )
}

test "after the exact rounds, stars take the listed phrases that touch an uncovered one" {
  screen = word_starts(["ass"], ["assist"])
  message = "A class, assassassassist, assist"
  expect stars.star_out(screen.matcher, message, 4) == "A class, *********assist, assist"
  expect stars.star_out(screen.matcher, message, 1) == "A class, ***************, assist"
}

test "listed phrases touch even if they share only a typed character" {
  expect stars.star_out(word_starts(["as"]).matcher, "aßaßaßaßaß! Hi", 1) == "**********! Hi"
}

test "stars that complete one phrase after another reach farther, and take whole characters" {
  message = "e\u{301}".repeat(100) + "aaaaarat"

  // The third round finds the fourth a. The 100 bytes before that have three a's and touch 33 é's.
  expect stars.star_out(compile(["rat", "a**"], []).matcher, message, 1)
    == "e\u{301}".repeat(67) + "*".repeat(41)
}

test "however few rounds are exact, no span is shown, and none is left but of stars" (seed: u32) {
  var rng = random.new(seed)
  choices = each("as ", "as*", "sß* \u{301}\u{200b}", parts + gaps + "*")
  texts = List
    .filled_by(8, _ => random_text(edit rng, rng.between(1, 3), choices))
    .filter(text => not without_gaps(text).is_empty())
  placements = texts.map(_ => Placement.all[rng.below(4)])
  screen = split_screen(texts, placements, 2 * texts.size / 3, each(Spacing.all))
  message = random_text(edit rng, 80, choices)
  shown = stars.star_out(screen.matcher, message, rng.below(3))
  expect screen.review(shown).all(span => legible(shown[span.start..span.end], []).is_empty())

  // What can be read is some of what was outside the spans, in the same order.
  outside = legible(message, screen.review(message))
  var at = 0
  for c in legible(shown, []) {
    expect outside[at..].has(c)
    at += (outside[at..].find(c) else 0) + 1
  }

  expect spacing_of(shown) == spacing_of(message)
}

// Returns the characters outside the spans, apart from stars and spacing.
fn legible(text: Str, hidden: [Span]) -> List<Char> {
  unicode.char_indices(text).filter_map(((at, c)) => {
    is_hidden = hidden.any(span => span.start <= at < span.end)
    if is_hidden or c == '*' or c.is_space() or c == '\u{2800}' { none } else { c }
  })
}

fn spacing_of(text: Str) -> List<Char> {
  text.char_list().filter(c => c.is_space() or c == '\u{2800}')
}
