import ./lengths { Sets, empty_set }

// Returns the lengths of each window, longest first.
pub fn read_back(sets: Sets, set: u32) -> List<List<Int>> {
  var found = List<List<Int>>(), left = set
  while left != empty_set {
    window = sets.windows[left]
    bits = List.filled_by(64, bit => bit).filter(bit => (window.bits >> bit) & 1 == 1)
    found.push(bits.map(bit => window.longest - bit))
    left = window.rest
  }

  found
}
