// Which letters count as the same: accents, Greek and Turkish. armenian.tests has Armenian.

import unicode
import wordscreen { Spacing, Span, compile }
import ./helpers { flagged, screen_of, spans }

test "accents and whole syllables count" {
  expect flagged(["ma", "바"], [], "má ma\u{301} 발").is_empty()
}

test "other accents still count, on Greek letters too" {
  expect flagged(["αν", "rat", "иод"], [], "ἀν ἄν ὰν ᾶν rát йод").is_empty()
}

test "capitals that drop other accents are a different spelling" {
  (blocked, spacing) = (["enculé", "ἄνθρωπος"], each(Spacing.all))
  expect spans(compile(blocked, [], spacing), "ENCULÉ") == [(0, 7)]
  expect spans(compile(blocked, [], spacing), each("ENCULE", "ΑΝΘΡΩΠΟΣ")).is_empty()
}

test "vowel marks, look-alikes and reversed text count as other spellings" {
  expect flagged(["كلب", "bad"], [], "كَلْب 🅑🅐🅓 ʙᴀᴅ \u{202e}dab").is_empty()
}

test "a character that is spelled with stand-alone letters or marks isn't put together" {
  expect flagged(["é", "バカ", "바보"], [], "e´, ハ゛カ, ㅂㅏㅂㅗ").is_empty()
}

test "Greek accents don't count in finding a phrase, so capitals hide none" {
  spacing = each(Spacing.all)
  expect spans(compile(["βλάκας", "γάιδαρος"], [], spacing), each("ΒΛΑΚΑΣ", "βλακας")) == [(0, 12)]
  expect spans(compile(["βλάκας", "γάιδαρος"], [], spacing), "ΓΑΪΔΑΡΟΣ") == [(0, 16)]
  expect spans(compile(["ΒΛΑΚΑΣ"], [], spacing), "βλα\u{301}κας") == [(0, 14)]
}

test "a permitted phrase needs its own Greek accents" {
  screen = screen_of(["μαλάκα"], ["μαλακά"])
  expect screen.review(each("Μαλακά", "μαλακα\u{301}")).is_empty()
  expect screen.review(each("μαλάκα", "ΜΑΛΑΚΑ")) == [Span { start: 0, end: 12 }]
}

test "permitting a Greek word's capitals too excuses them, and still not the insult" {
  expect flagged(["μαλάκα"], ["μαλακά", "ΜΑΛΑΚΑ"], "ΜΑΛΑΚΑ, μαλακά, μαλάκα") == ["μαλάκα"]
}

// Each row is a bare Greek vowel, and then its accented forms.
const greek_vowels = ["αά", "εέ", "ηή", "ιίϊΐ", "οό", "υύϋΰ", "ωώ"]

fn ways_to_type(c: Char) -> List<Text> {
  ["{c}", unicode.upper("{c}")].flat_map(text => [text, unicode.nfd(text), unicode.nfc(text)])
}

test "each Greek vowel is found as its bare letter, and excused only as itself, however typed" {
  (listed, row) = (each(greek_vowels).char_list(), each(greek_vowels).char_list())
  spacing = each(Spacing.all)
  for c in listed {
    for phrase in ways_to_type(c) {
      (blocks, permits) = (compile([phrase], [], spacing), compile([phrase], [phrase], spacing))
      for other in row {
        for message in ways_to_type(other) {
          expect blocks.review(message).size == Int(row == listed)
          expect permits.review(message).size == Int(row == listed and other != c)
        }
      }
    }
  }
}

test "a permitted ı excuses only ı" {
  spacing = each(Spacing.all)
  expect spans(compile(["sik"], ["sık"], spacing), "Sık").is_empty()
  expect spans(compile(["sik"], ["sık"], spacing), each("sik", "SIK")) == [(0, 3)]
  expect spans(compile(["sik"], ["sık"], spacing), "SİK") == [(0, 4)]
}

// Each row has the ways to type one letter, for excusing.
const turkish_letters = ["i I İ i\u{307} I\u{307} Ｉ", "ı 𝚤 ı\u{200b}"]

test "every i is found as any other, but excuses only its own kind, whatever its accent" {
  (listed, row) = (each(turkish_letters), each(turkish_letters))
  accent = each("", "\u{301}", "\u{302}", "\u{308}\u{301}", "\u{30a}")
  spacing = each(Spacing.all)
  for letter in listed.words() {
    phrase = "s{letter}{accent}k"
    (blocks, permits) = (compile([phrase], [], spacing), compile([phrase], [phrase], spacing))
    for other in row.words() {
      message = "s{other}{accent}k"
      expect blocks.review(message) == [Span { start: 0, end: message.size }]
      expect permits.review(message).is_empty() == (row == listed)
    }
  }
}

test "an ı with a dot typed after it is found as i, and excused as neither letter" {
  expect flagged(["sik"], ["sık", "sik"], "sı\u{307}k") == ["sı\u{307}k"]
  expect flagged(["sik"], ["sı\u{307}k"], "sı\u{307}k sık sik") == ["sık", "sik"]
}
