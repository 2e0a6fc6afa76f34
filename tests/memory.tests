// How much memory a review or a starring out asks for. test/memory.stet limits the peak.

import sim
import wordscreen { Screen, compile }
import ./helpers { placed_screen, screen_of, start, whole }

// This counts all that a review asks for, even what it has already freed.
fn bytes_to_review(screen: Screen, message: Str) -> Int {
  sim.bytes_allocated(() => { _ = screen.review(message) })
}

test "excused occurrences take no memory, however many there are" {
  runs = List.filled_by(50, i => "a".repeat(i + 1))
  screen = compile(runs.map(run => run[..]), [runs[49]])
  message = "a".repeat(10_000)
  expect screen.review(message).is_empty()
  expect bytes_to_review(screen, message) < 30 * message.size
}

test "reading a message again for its word breaks takes memory in proportion to it" {
  runs = List.filled_by(50, i => "a ".repeat(i + 1))
  screen = compile(runs.map(run => run[..]), [runs[49]])
  message = "a ".repeat(5000)
  expect screen.review(message).is_empty()
  expect bytes_to_review(screen, message) < 50 * message.size
}

test "a review's other memory is in proportion to the spans that it returns" {
  runs = List.filled_by(50, i => "a".repeat(i + 1))
  screen = compile(runs.map(run => run[..]), [])
  message = "a".repeat(each(100, 700, 1000))
  expect bytes_to_review(screen, message) < 30 * message.size + 100 * screen.review(message).size
}

test "occurrences in the wrong place take no memory, however many there are" {
  runs = List.filled_by(50, i => "a".repeat(i + 1))
  screen = placed_screen(runs.map(run => whole(run)) + runs.map(run => start(run)))
  message = "b" + "a".repeat(10_000)
  expect screen.review(message).is_empty()
  expect bytes_to_review(screen, message) < 30 * message.size
}

test "memory doesn't grow with the number of spans that hold each character" {
  runs = List.filled_by(200, i => "a".repeat(i + 1))
  screen = screen_of(runs.map(run => run[..]))
  message = "a".repeat(2000)
  expect screen.star_out(message) == "*".repeat(2000)
  expect sim.bytes_allocated(() => { _ = screen.star_out(message) }) < 150 * message.size
}
