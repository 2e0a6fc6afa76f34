// Which spans a review returns, and where they point.

import wordscreen { compile }
import ./helpers { flagged }

test "a clean message needs no review" {
  expect flagged(["rat"], [], "Lovely museum!").is_empty()
  expect flagged(["rat"], [], "").is_empty()
  expect flagged([], [], "rat").is_empty()
  expect flagged([], ["rat"], "rat").is_empty()
}

test "overlapping and nested occurrences are all found, in order" {
  expect flagged(["he", "she", "hers", "ushers"], [], "ushers") == ["ushers", "she", "he", "hers"]
  expect compile(["aa"], []).review("aaaa").map(found => found.start) == [0, 1, 2]
}

test "a repeated phrase is reported once" {
  expect flagged(["rat", "RAT", "r a t"], [], "rat") == ["rat"]
}

test "spans point at the original text, in many languages" {
  blocked: List<Str> = ["scheisse", "дурак", "ばか", "바보", "βλάκας", "كلب", "aptal çocuk", "💩"]
  message = "ﬁ Schei ße, ДУ\u{200b}РАК! ば　か 바 보 ΒΛΑ\u{301}ΚΑΣ كلب APTALÇOCUK 💩"
  expected: List<Text> = [
    "Schei ße",
    "ДУ\u{200b}РАК",
    "ば　か",
    "바 보",
    "ΒΛΑ\u{301}ΚΑΣ",
    "كلب",
    "APTALÇOCUK",
    "💩",
  ]
  expect flagged(blocked, [], message) == expected
}

test "a span takes the whole of a character that it matches part of" {
  expect flagged(["as"], [], "Maß") == ["aß"]
  expect flagged(["s"], [], "Maß") == ["ß"]
  expect flagged(["st"], ["sst"], "ßt").is_empty()
  expect flagged(["ss"], ["as"], "aß") == ["ß"]
}

test "any phrase that is typed is flagged from its first character to its last" (phrase: Text) {
  message = "<{phrase} >"
  expect flagged([message], [], "1 {message} 2") == [message]
}
