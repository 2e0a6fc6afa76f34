// Screens a few guestbook messages, and shows staff the parts that they need to look at.

import wordscreen

fn main() {
  blocked: List<Str> = ["rat", "stupid", "idiot", "дурак", "Scheiße", "ばか"]
  permitted: List<Str> = ["pirate", "congratulations", "ばかり"]
  screen = wordscreen.compile(blocked, permitted)

  messages = [
    "Congratulations on the pirate ship!",
    "The pirate is a R A T",
    "stupidiot",
    "SCHEISSE, ДуРаК",
    "来たばかりです",
    "ば　か",
  ]

  for message in messages {
    spans = screen.review(message)
    Console.print("{if spans.is_empty() { "wall  " } else { "review" }}  {message}")
    for span in spans {
      Console.print("          bytes {span.start}..{span.end}: {message[span.start..span.end]}")
    }
  }
}
