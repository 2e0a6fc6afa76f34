import random

fn string_at(text: [u8], place: Size, direction: Direction) -> List<u8> {
  if direction is :forward { return copy text[place..][..text[place..].find_or_end(0)] }
  text[(text[..place].find_last(0) else 0) + 1..place].reversed()
}

// Chooses every place that isn't a zero, and checks each bucket's order and gaps.
fn expect_plain_order(middle: [u8], direction: Direction) {
  var text = List.filled(64, u8(0)) + middle
  text.grow_to(text.size.round_up(64) + 64, 0)
  all = List.filled_by(text.size, at => u32(at)).filter(at => text[at] != 0)
  var chosen = List.filled(text.size / 64, u64(0))
  for at in all { chosen[at / 64] |= u64(1) << (at % 64) }

  var buckets = Buckets(text, chosen, direction), sorter = Sorter.new(), last = List<u8>()
  for bucket in 0..bucket_count {
    edit places = buckets.places[buckets.starts[bucket]..buckets.starts[bucket + 1]]
    if places.is_empty() { continue }
    sorter.sort(text, direction, u16(bucket), Gap.of(0, true), edit places)
    for i, place in places {
      string = string_at(text, place, direction)
      shared = last.common_prefix(string).size
      expect last <= string
      expect i == 0
        or sorter.gaps[i]
          == if last == string { no_gap } else { Gap.of(shared, shared == last.size) }
      last = string
    }
  }

  expect buckets.places.sorted() == all
}

test "strings that share a lot are sorted, either way" {
  var rng = random.new(1)
  bytes: List<u8> = [1, 128, 255]
  common = bytes[each(0..3)]
  middle = List.filled_by(3000, _ => if rng.chance(0.03) {
    u8(0)
  } else if rng.chance(0.9) {
    common
  } else {
    bytes[rng.below(3)]
  })

  expect_plain_order(middle, each(Direction.all))
}

test "a bucket may have more strings than 16 bits can count" {
  var rng = random.new(2)
  middle = List.filled_by(100_000, i => if i % 20 == 0 { u8(0) } else { 7 + u8(rng.chance(0.04)) })
  expect_plain_order(middle, each(Direction.all))
}
