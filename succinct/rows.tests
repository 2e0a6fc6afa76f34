import random

fn expect_no_clash(rows: [List<u32>], room: Size) -> Size {
  var bounds: List<u32> = [0]
  for i, row in rows { bounds.push(bounds[i] + u32(row.size)) }
  fitted = fit(rows.flatten(), bounds, room) else panic("there was room")
  expect Set.of(fitted.shifts).size == rows.size and fitted.size <= room

  var taken = Set<Int>()
  for i, row in rows {
    expect fitted.shifts[i] < fitted.size
    taken.extend(row.map(column => Int(fitted.shifts[i]) + column))
  }

  expect taken.size == bounds[rows.size] and taken.all(place => place < fitted.size)
  fitted.size
}

test "no two entries share a place, and no two rows a shift" (rows: List<List<u8>>) {
  _ = expect_no_clash(rows.map(row => Set.of(row.map(column => u32(column))).keys()), 1 << 16)
}

test "short rows leave few gaps" {
  var rng = random.new(1)
  rows =
    List.filled_by(1000, _ => Set.of(List.filled_by(rng.below(8), _ => u32(rng.below(40)))).keys())
  expect 0.85 * F64(expect_no_clash(rows, 1 << 16)) < F64(rows.sum(row => row.size))
}

test "rows that need more than the room are refused" {
  expect fit([0, 1, 0, 1], [0, 2, 4], 4)?.size == 4
  expect fit([0, 1, 0, 1], [0, 2, 4], 3) is none
  expect fit([70_000], [0, 1], 1 << 16) is none
}
