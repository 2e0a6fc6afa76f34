import random
import sim
import unicode
import ./tests/helpers {
  flagged, gaps, parts, random_text, screen_of, spans, split_screen, without_gaps,
}

test "a clean message needs no review" {
  expect flagged(["rat"], [], "Lovely museum!").is_empty()
  expect flagged(["rat"], [], "").is_empty()
  expect flagged([], [], "rat").is_empty()
  expect flagged([], ["rat"], "rat").is_empty()
}

test "overlapping and nested occurrences are all found, in order" {
  expect flagged(["he", "she", "hers", "ushers"], [], "ushers") == ["ushers", "she", "he", "hers"]
  expect compile(["aa"], []).review("aaaa").map(found => found.start) == [0, 1, 2]
}

test "a permitted phrase excuses only the occurrence that it covers" {
  expect spans(compile(["rat"], ["pirate"]), "A pirate and a R A T") == [(15, 20)]
}

test "covering part of an occurrence doesn't excuse it" {
  expect flagged(["rats"], ["pirat", "ts"], "pirats") == ["rats"]
  expect flagged(["dirty rat"], ["rat"], "dirty rat") == ["dirty rat"]
  expect flagged(["rat"], ["pirate"], "pirat") == ["rat"]
}

test "a permitted phrase doesn't excuse text that has more spacing" {
  expect spans(compile(["rapist"], ["therapist"]), "the rapist") == [(4, 10)]
  expect spans(compile(["rapist"], ["therapist"]), "my THERAPIST").is_empty()
  expect spans(compile(["rapist"], ["therapist"]), "the\u{200b}rapist").is_empty()
}

test "a permitted phrase needs its own word breaks, of any kind and amount" {
  expect spans(compile(["penis"], ["pen is"]), "penis") == [(0, 5)]
  expect spans(compile(["penis"], ["pen is"]), "pe n is") == [(0, 7)]
  expect spans(compile(["penis"], ["pen is"]), "The PEN  is nice").is_empty()
  expect spans(compile(["penis"], ["pen is"]), "pen\nis").is_empty()
  expect spans(compile(["penis"], [" pen\t is "]), "open island").is_empty()
}

test "permitted phrases that differ only in spacing each count" {
  expect spans(compile(["tit"], ["blue tit", "bluetit"]), each("blue tit", "bluetit")).is_empty()
  expect spans(compile(["tit"], ["blue tit", "bluetit"]), "blu etit") == [(5, 8)]
}

test "a stand-alone accent has a word break before it, and none after it" {
  spacing = each(Spacing.all)
  expect spans(compile(["he"], ["he´s"], spacing), each("he´s", "he ´s")).is_empty()
  expect spans(compile(["he"], ["he´s"], spacing), "he´ s") == [(0, 2)]
}

test "a short permitted phrase still counts inside a longer one that is spaced differently" {
  expect spans(compile(["rat"], ["pirate", "a pirate ship"]), "apirate ship").is_empty()
  expect spans(compile(["rat"], ["pirate", "spacepirate"]), "space pirate").is_empty()
}

test "a phrase on both lists is excused where it's typed as permitted" {
  expect spans(compile(["rat"], ["rat"]), "rat").is_empty()
  expect spans(compile(["rat"], ["rat"]), "r a t") == [(0, 5)]
  expect spans(compile(["rat"], ["R AT"]), "r at").is_empty()
  expect spans(compile(["rat"], ["R AT"]), "rat") == [(0, 3)]
}

test "a repeated phrase is reported once" {
  expect flagged(["rat", "RAT", "r a t"], [], "rat") == ["rat"]
}

test "spans point at the original text, in many languages" {
  blocked: List<Str> = ["scheisse", "дурак", "ばか", "바보", "βλάκας", "كلب", "aptal çocuk", "💩"]
  message = "ﬁ Schei ße, ДУ\u{200b}РАК! ば　か 바 보 ΒΛΑ\u{301}ΚΑΣ كلب APTALÇOCUK 💩"
  expected: List<Text> = [
    "Schei ße",
    "ДУ\u{200b}РАК",
    "ば　か",
    "바 보",
    "ΒΛΑ\u{301}ΚΑΣ",
    "كلب",
    "APTALÇOCUK",
    "💩",
  ]
  expect flagged(blocked, [], message) == expected
}

test "accents and whole syllables count" {
  expect flagged(["ma", "바"], [], "má ma\u{301} 발").is_empty()
}

test "Greek accents don't count in finding a phrase, so capitals hide none" {
  spacing = each(Spacing.all)
  expect spans(compile(["βλάκας", "γάιδαρος"], [], spacing), each("ΒΛΑΚΑΣ", "βλακας")) == [(0, 12)]
  expect spans(compile(["βλάκας", "γάιδαρος"], [], spacing), "ΓΑΪΔΑΡΟΣ") == [(0, 16)]
  expect spans(compile(["ΒΛΑΚΑΣ"], [], spacing), "βλα\u{301}κας") == [(0, 14)]
}

test "a permitted phrase needs its own Greek accents" {
  screen = screen_of(["μαλάκα"], ["μαλακά"])
  expect screen.review(each("Μαλακά", "μαλακα\u{301}")).is_empty()
  expect screen.review(each("μαλάκα", "ΜΑΛΑΚΑ")) == [Span { start: 0, end: 12 }]
}

test "permitting a Greek word's capitals too excuses them, and still not the insult" {
  expect flagged(["μαλάκα"], ["μαλακά", "ΜΑΛΑΚΑ"], "ΜΑΛΑΚΑ, μαλακά, μαλάκα") == ["μαλάκα"]
}

test "a permitted ı excuses only ı" {
  spacing = each(Spacing.all)
  expect spans(compile(["sik"], ["sık"], spacing), "Sık").is_empty()
  expect spans(compile(["sik"], ["sık"], spacing), each("sik", "SIK")) == [(0, 3)]
  expect spans(compile(["sik"], ["sık"], spacing), "SİK") == [(0, 4)]
}

test "other accents still count, on Greek letters too" {
  expect flagged(["αν", "rat", "иод"], [], "ἀν ἄν ὰν ᾶν rát йод").is_empty()
}

test "capitals that drop other accents are a different spelling" {
  (blocked, spacing) = (["enculé", "ἄνθρωπος"], each(Spacing.all))
  expect spans(compile(blocked, [], spacing), "ENCULÉ") == [(0, 7)]
  expect spans(compile(blocked, [], spacing), each("ENCULE", "ΑΝΘΡΩΠΟΣ")).is_empty()
}

test "vowel marks, look-alikes and reversed text count as other spellings" {
  expect flagged(["كلب", "bad"], [], "كَلْب 🅑🅐🅓 ʙᴀᴅ \u{202e}dab").is_empty()
}

test "a span takes the whole of a character that it matches part of" {
  expect flagged(["as"], [], "Maß") == ["aß"]
  expect flagged(["s"], [], "Maß") == ["ß"]
  expect flagged(["st"], ["sst"], "ßt").is_empty()
  expect flagged(["ss"], ["as"], "aß") == ["ß"]
}

// Each row is a bare Greek vowel, and then its accented forms.
const greek_vowels = ["αά", "εέ", "ηή", "ιίϊΐ", "οό", "υύϋΰ", "ωώ"]

fn ways_to_type(c: Char) -> List<Text> {
  ["{c}", unicode.upper("{c}")].flat_map(text => [text, unicode.nfd(text), unicode.nfc(text)])
}

test "each Greek vowel is found as its bare letter, and excused only as itself, however typed" {
  (listed, row) = (each(greek_vowels).char_list(), each(greek_vowels).char_list())
  spacing = each(Spacing.all)
  for c in listed {
    for phrase in ways_to_type(c) {
      (blocks, permits) = (compile([phrase], [], spacing), compile([phrase], [phrase], spacing))
      for other in row {
        for message in ways_to_type(other) {
          expect blocks.review(message).size == Int(row == listed)
          expect permits.review(message).size == Int(row == listed and other != c)
        }
      }
    }
  }
}

// Each row has the ways to type one letter, for excusing.
const turkish_letters = ["i I İ i\u{307} I\u{307} Ｉ", "ı 𝚤 ı\u{200b}"]

test "every i is found as any other, but excuses only its own kind, whatever its accent" {
  (listed, row) = (each(turkish_letters), each(turkish_letters))
  accent = each("", "\u{301}", "\u{302}", "\u{308}\u{301}", "\u{30a}")
  spacing = each(Spacing.all)
  for letter in listed.words() {
    phrase = "s{letter}{accent}k"
    (blocks, permits) = (compile([phrase], [], spacing), compile([phrase], [phrase], spacing))
    for other in row.words() {
      message = "s{other}{accent}k"
      expect blocks.review(message) == [Span { start: 0, end: message.size }]
      expect permits.review(message).is_empty() == (row == listed)
    }
  }
}

test "an ı with a dot typed after it is found as i, and excused as neither letter" {
  expect flagged(["sik"], ["sık", "sik"], "sı\u{307}k") == ["sı\u{307}k"]
  expect flagged(["sik"], ["sı\u{307}k"], "sı\u{307}k sık sik") == ["sık", "sik"]
}

test "a character that is spelled with stand-alone letters or marks isn't put together" {
  expect flagged(["é", "バカ", "바보"], [], "e´, ハ゛カ, ㅂㅏㅂㅗ").is_empty()
}

test "a blank phrase is refused, with its place" {
  expect compile(["rat", ""], []) fails :blank_phrase(:blocked, 1)
  expect compile(["rat"], [" \t\u{200b}"]) fails :blank_phrase(:permitted, 0)
  expect "{CompileError.blank_phrase(:blocked, 1)}" == "the blocked phrase at index 1 is blank"
}

test "the limit counts the folded characters of both lists" {
  expect compile_within(5, ["я я я"], ["ß"], :ignored).state_count() == 6
  expect compile_within(4, ["я я я"], ["ß"], :ignored) fails :too_large
}

test "the limit counts both texts of a permitted phrase that has two" {
  expect compile_within(8, [], ["я я я"], :ignored).state_count() == 8
  expect compile_within(7, [], ["я я я"], :ignored) fails :too_large
  expect compile_within(32, [], ["\u{fdfa}"], :ignored) fails :too_large
}

test "the limit counts each text of a phrase that starts with ւ or վ" {
  expect compile_within(4, ["վա"], [], :ignored).state_count() == 5
  expect compile_within(3, ["վա"], [], :ignored) fails :too_large
  expect compile_within(13, [], ["ւ ա"], :ignored).state_count() == 12
  expect compile_within(12, [], ["ւ ա"], :ignored) fails :too_large
}

test "any phrase that is typed is flagged from its first character to its last" (phrase: Text) {
  message = "<{phrase} >"
  expect flagged([message], [], "1 {message} 2") == [message]
}

// This counts all that a review asks for, even what it has already freed.
fn bytes_to_review(screen: Screen, message: Str) -> Int {
  sim.bytes_allocated(() => { _ = screen.review(message) })
}

test "excused occurrences take no memory, however many there are" {
  runs = List.filled_by(50, i => "a".repeat(i + 1))
  screen = compile(runs.map(run => run[..]), [runs[49]])
  message = "a".repeat(10_000)
  expect screen.review(message).is_empty()
  expect bytes_to_review(screen, message) < 30 * message.size
}

test "reading a message again for its word breaks takes memory in proportion to it" {
  runs = List.filled_by(50, i => "a ".repeat(i + 1))
  screen = compile(runs.map(run => run[..]), [runs[49]])
  message = "a ".repeat(5000)
  expect screen.review(message).is_empty()
  expect bytes_to_review(screen, message) < 50 * message.size
}

test "a review's other memory is in proportion to the spans that it returns" {
  runs = List.filled_by(50, i => "a".repeat(i + 1))
  screen = compile(runs.map(run => run[..]), [])
  message = "a".repeat(each(100, 700, 1000))
  expect bytes_to_review(screen, message) < 30 * message.size + 100 * screen.review(message).size
}

fn word_starts(blocked: [Str], permitted: [Str] = []) -> Screen {
  compile_within(
    100,
    blocked,
    permitted,
    each(Spacing.all),
    (blocked + permitted).map(_ => :word_start),
  )
}

test "after the exact rounds, stars take the listed phrases that touch an uncovered one" {
  screen = word_starts(["ass"], ["assist"])
  message = "A class, assassassassist, assist"
  expect stars.star_out(screen.matcher, message, 4) == "A class, *********assist, assist"
  expect stars.star_out(screen.matcher, message, 1) == "A class, ***************, assist"
}

test "listed phrases touch even if they share only a typed character" {
  expect stars.star_out(word_starts(["as"]).matcher, "aßaßaßaßaß! Hi", 1) == "**********! Hi"
}

test "stars that complete one phrase after another reach farther, and take whole characters" {
  message = "e\u{301}".repeat(100) + "aaaaarat"

  // The third round finds the fourth a. The 100 bytes before that have three a's and touch 33 é's.
  expect stars.star_out(compile(["rat", "a**"], []).matcher, message, 1)
    == "e\u{301}".repeat(67) + "*".repeat(41)
}

test "however few rounds are exact, no span is shown, and none is left but of stars" (seed: u32) {
  var rng = random.new(seed)
  choices = each("as ", "as*", "sß* \u{301}\u{200b}", parts + gaps + "*")
  texts = List
    .filled_by(8, _ => random_text(edit rng, rng.between(1, 3), choices))
    .filter(text => not without_gaps(text).is_empty())
  placements = texts.map(_ => Placement.all[rng.below(4)])
  screen = split_screen(texts, placements, 2 * texts.size / 3, each(Spacing.all))
  message = random_text(edit rng, 80, choices)
  shown = stars.star_out(screen.matcher, message, rng.below(3))
  expect screen.review(shown).all(span => legible(shown[span.start..span.end], []).is_empty())

  // What can be read is some of what was outside the spans, in the same order.
  outside = legible(message, screen.review(message))
  var at = 0
  for c in legible(shown, []) {
    expect outside[at..].has(c)
    at += (outside[at..].find(c) else 0) + 1
  }

  expect spacing_of(shown) == spacing_of(message)
}

// Returns the characters outside the spans, apart from stars and spacing.
fn legible(text: Str, hidden: [Span]) -> List<Char> {
  unicode.char_indices(text).filter_map(((at, c)) => {
    is_hidden = hidden.any(span => span.start <= at < span.end)
    if is_hidden or c == '*' or c.is_space() or c == '\u{2800}' { none } else { c }
  })
}

fn spacing_of(text: Str) -> List<Char> {
  text.char_list().filter(c => c.is_space() or c == '\u{2800}')
}
