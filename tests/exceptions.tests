// What a permitted phrase excuses. placements.tests has those that count only in some places.

import wordscreen { Spacing, compile }
import ./helpers { flagged, spans }

test "a permitted phrase excuses only the occurrence that it covers" {
  expect spans(compile(["rat"], ["pirate"]), "A pirate and a R A T") == [(15, 20)]
}

test "covering part of an occurrence doesn't excuse it" {
  expect flagged(["rats"], ["pirat", "ts"], "pirats") == ["rats"]
  expect flagged(["dirty rat"], ["rat"], "dirty rat") == ["dirty rat"]
  expect flagged(["rat"], ["pirate"], "pirat") == ["rat"]
}

test "a permitted phrase doesn't excuse text that has more spacing" {
  expect spans(compile(["rapist"], ["therapist"]), "the rapist") == [(4, 10)]
  expect spans(compile(["rapist"], ["therapist"]), "my THERAPIST").is_empty()
  expect spans(compile(["rapist"], ["therapist"]), "the\u{200b}rapist").is_empty()
}

test "a permitted phrase needs its own word breaks, of any kind and amount" {
  expect spans(compile(["penis"], ["pen is"]), "penis") == [(0, 5)]
  expect spans(compile(["penis"], ["pen is"]), "pe n is") == [(0, 7)]
  expect spans(compile(["penis"], ["pen is"]), "The PEN  is nice").is_empty()
  expect spans(compile(["penis"], ["pen is"]), "pen\nis").is_empty()
  expect spans(compile(["penis"], [" pen\t is "]), "open island").is_empty()
}

test "permitted phrases that differ only in spacing each count" {
  expect spans(compile(["tit"], ["blue tit", "bluetit"]), each("blue tit", "bluetit")).is_empty()
  expect spans(compile(["tit"], ["blue tit", "bluetit"]), "blu etit") == [(5, 8)]
}

test "a stand-alone accent has a word break before it, and none after it" {
  spacing = each(Spacing.all)
  expect spans(compile(["he"], ["he´s"], spacing), each("he´s", "he ´s")).is_empty()
  expect spans(compile(["he"], ["he´s"], spacing), "he´ s") == [(0, 2)]
}

test "a short permitted phrase still counts inside a longer one that is spaced differently" {
  expect spans(compile(["rat"], ["pirate", "a pirate ship"]), "apirate ship").is_empty()
  expect spans(compile(["rat"], ["pirate", "spacepirate"]), "space pirate").is_empty()
}

test "a phrase on both lists is excused where it's typed as permitted" {
  expect spans(compile(["rat"], ["rat"]), "rat").is_empty()
  expect spans(compile(["rat"], ["rat"]), "r a t") == [(0, 5)]
  expect spans(compile(["rat"], ["R AT"]), "r at").is_empty()
  expect spans(compile(["rat"], ["R AT"]), "rat") == [(0, 3)]
}
