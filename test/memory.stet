// Checks the peak memory of reviewing a long message in which fifty phrases end at every place.

import unix { Process }
import wordscreen
import ./plain { check }

fn main() {
  runs = List.filled_by(50, i => "a".repeat(i + 1))
  screen = wordscreen.compile(runs.map(run => run[..]), [runs[49]])
  check(screen.review("a".repeat(1_000_000)).is_empty(), "every run is excused")

  placed = runs.map(run => wordscreen.Phrase { text: run, placement: :word_start })
  message = "b" + "a".repeat(1_000_000)
  check(wordscreen.compile_placed(placed, []).review(message).is_empty(), "no run starts a word")

  :ok(_, _, peak) = Process.resource_usage() else panic("the system didn't say")
  Console.print("the peak was {peak.with_commas()} bytes")
  check(peak < 60_000_000, "each review takes under 60 MB")
}
