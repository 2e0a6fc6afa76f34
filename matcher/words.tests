import random
import ./folding
import ./letters { Spacing }

// Returns the folded text with a bar at each edge, and without its spaces.
fn with_bars(text: Str, spacing: Spacing) -> Text {
  letters = folding.fold_message(text, spacing).chars
  edges = find_edges(letters)
  var shown = ""
  for at, letter in letters {
    if edges.includes(at) { shown.add("|") }
    shown.push_char(Char.of(exact(letter)) else panic("{letter} isn't a character"))
  }

  if edges.includes(letters.size) { shown.add("|") }
  shown.replace("| |", "|")
}

fn barred(text: Str) -> Text {
  expect with_bars(text, :ignored) == with_bars(text, :collapsed)
  with_bars(text, :ignored)
}

test barred {
  ""                              => "|"
  "It was  so\ngood"              => "|it|was|so|good|"
  "don't_stop!!💩💩x"             => "|don|'|t|_|stop|!|!|💩|💩|x|"
  "in 1969 x69y ٣3 4"             => "|in|1969|x|69|y|٣3|4|"
  "Maß ＭＡＳ x² aяα 바보야"      => "|mass|mas|x|2|aяα|바보야|"
  "कमी कम है"                      => "|कमी|कम|है|"
  "q\u{301}\u{302}a 1\u{20e3}2"   => "|q\u{301}\u{302}a|1\u{20e3}2|"
  "\u{301}a.\u{301}a"             => "|\u{301}|a|.|\u{301}|a|"
  "q\u{e48}a ก\u{301}a he´s"      => "|q\u{e48}a|ก|\u{301}|a|he|\u{301}|s|"
  "你是ass吗 ばかカナㄅㄆ"        => "|你|是|ass|吗|ば|か|カ|ナ|ㄅ|ㄆ|"
  "a™b ™™ ℹ\u{fe0f}a  ℹ  Ⓜa"      => "|a|tm|b|tm|tm|i|a|i|ma|"
  "aℹ\u{301}b™\u{20e3}c™e\u{301}" => "|a|í|b|tm|\u{20e3}|c|tm|é|"
  "aーーｰb"                       => "|a|ー|ー|ー|b|"
  "กิน๑๒ ກຂ កខ ကခ"                 => "|ก|\u{0e34}|น|๑|๒|ກ|ຂ|ក|ខ|က|ခ|"
  "cl\u{200b}a\u{336}s\u{ad}s"    => "|class|"
  "a\u{200b} \u{200b}b\u{200b}.c" => "|a|b|.|c|"
}

test "a mark that joins a letter across ignored spacing leaves its edge after that letter" {
  expect with_bars("q \u{301}a e \u{301} b", :ignored) == "|q|\u{301}|a|\u{e9}|b|"
  expect with_bars("q \u{301}a", :collapsed) == "|q|\u{301}|a|"
  expect with_bars("xe \u{302} \u{301}a e \u{301}\u{316}a", :ignored) == "|xế|a|é|\u{316}|a|"
  expect with_bars("\u{1107} \u{1161}보 \u{1107} \u{1161} \u{301}a", :ignored)
    == "|바보|바|\u{301}|a|"
}

// None of these marks and joining letters can join or change places with what comes before it.
test "ignored spacing makes the same edges as spacing that keeps words apart" (seed: u32) {
  var rng = random.new(seed)
  others = ["q", "1", "ß", "™", ".", "´\u{20e0}", "‗", "笨", " ", " ", "\n", "\u{200b}", "\u{332}"]
  marks = ["\u{ff9f}", "\u{20e0}", "\u{940}", "\u{20e0}\u{316}\u{940}", "\u{1161}", "\u{11ba}"]
  choices = others[..] + marks
  text = List.filled_by(30, _ => "{choices[rng.below(choices.size)]}").join("")
  expect with_bars(text, :ignored) == with_bars(text, :collapsed)
}

test "every character has the kind that Unicode's properties give it" {
  var kinds = List.filled(0x11_0000, Kind.other)
  scripts = ["Han", "Hiragana", "Katakana", "Bopomofo", "Thai", "Lao", "Khmer", "Myanmar"]
  spaceless = scripts.map(name => (name, Kind.other))
  for (name, kind) in [("L", Kind.letter), ("Nd", :digit)] + spaceless + [("M", :mark)] {
    ranges = unicode.property_ranges(name) else panic("Unicode has this property")
    for i in 0..ranges.size by 2 { kinds[ranges[i]..ranges[i + 1] + 1].fill(kind) }
  }

  kinds[Int('ー')] = :other
  for code, kind in kinds { expect kind_of(u32(code)) == kind }
}
