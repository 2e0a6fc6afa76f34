test "places read back, one or 64 at a time" (added: List<u8>) {
  var places = Places()
  for at in added { places.add(at) }
  listed = Set.of(added.map(at => Int(at)))
  for first in 0..330 {
    expect places.includes(first) == listed.has(first)
    var word = u64(0)
    for bit in 0..64 { word |= u64(listed.has(first + bit)) << bit }
    expect places.from(first) == word
  }
}
