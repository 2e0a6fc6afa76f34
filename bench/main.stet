// Measures the package on your own lists. Each file has a phrase or a message on each line.

import io
import wordscreen

fn main() -> u8 {
  [blocked_file, permitted_file, messages_file] = Env.args() else {
    Log.line("usage: bench BLOCKED PERMITTED MESSAGES")
    return 2
  }

  blocked = io.read_text("{blocked_file}")
  permitted = io.read_text("{permitted_file}")
  messages = io.read_text("{messages_file}")

  started = Clock.monotonic()
  screen = wordscreen.compile(blocked.lines(), permitted.lines())
  Console.print(
    "compiled {screen.state_count().with_commas()} states in {Clock.monotonic() - started}"
  )
  per_state = F64(screen.size_in_bytes()) / F64(screen.state_count())
  Console.print("{screen.size_in_bytes().with_commas()} bytes, or {per_state.to_fixed(2)} a state")

  lines = messages.lines()
  compiled = Clock.monotonic()
  var spans = 0, digest = u64(0)  // Two builds that give the same answers have the same digest.
  for message in lines {
    found = screen.review(message)
    spans += found.size
    for span in found { digest = mix(mix(digest, span.start), span.end) }
    digest = mix(digest, found.size)
  }

  elapsed = Clock.monotonic() - compiled
  per_char = 1e9 * elapsed.float_seconds() / F64(messages.char_count())
  Console.print(
    "{spans} spans in {lines.size} messages in {elapsed}, or {per_char.to_fixed(1)} ns a character"
  )
  Console.print("digest {digest.hex(16)}")
  0
}

fn mix(digest: u64, number: Size) -> u64 { (digest ^ u64(number)) *% 0x100_0000_01b3 }
