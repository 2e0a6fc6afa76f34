// Works out the automaton's states in plain lists, which are thrown away once they've been packed.
//
// There's a state for each prefix of a phrase, and states are numbered in the order of their
// reversed text. So the start state is 0, the states that end in one symbol are together and in the
// order of their parents, and the states that end with a state's whole text come right after it.

import sorted/numbers
import ../succinct/bits { Ranked }

pub data Trie {
  // A bit for each character that is used. A character's *symbol* is its rank there.
  alphabet: Ranked,

  // The states that end in symbol s are from first_states[s] up to first_states[s + 1].
  first_states: List<u32>,

  // For each state, the one whose text is a character shorter. The start state has itself.
  parents: List<u32>,

  // For each state, the first later one that doesn't end with its text.
  suffix_ends: List<u32>,

  // The state at the end of each phrase.
  phrase_states: List<u32>,
}

// The phrases may repeat, and have to have fewer than 2^31 - 1 characters in all.
pub fn Trie.new(phrases: [Text]) -> Trie {
  var nodes = insert_all(phrases)
  (alphabet, first_states) = number_symbols(edit nodes.labels)
  states = number_states(nodes, first_states)

  var parents = List.filled(states.size, u32(0))
  for node, state in states { parents[state] = states[nodes.parents[node]] }

  // A state ends with "abc" if it ends in "c" and its parent ends with "ab". A node comes after its
  // parent, so that range is already known.
  var suffix_ends = List.filled(states.size, u32(states.size))
  for node in 1..states.size {
    state = Int(states[node])
    same_symbol = parents[state..first_states[nodes.labels[node] + 1]]
    suffix_ends[state] = u32(state + count_below(same_symbol, suffix_ends[parents[state]]))
  }

  phrase_states = nodes.of_phrases.map(node => states[node])
  Trie { alphabet, first_states, parents, suffix_ends, phrase_states }
}

pub fn Trie.symbol_count(self) -> Size { @first_states.size - 1 }

// The trie in the order of its forward text. Node 0 is the root, and its label means nothing.
type Nodes { parents: List<u32>, labels: List<u32>, of_phrases: List<u32> }

// In sorted order, a phrase can only share nodes with the path of the one before it.
fn insert_all(phrases: [Text]) -> Nodes {
  var order = List.filled_by(phrases.size, i => u32(i))
  order.sort_by(i => phrases[i][..])

  var nodes = Nodes { parents: [0], labels: [0], of_phrases: List.filled(phrases.size, u32(0)) }
  var path = List<u32>()
  for i in order {
    var node = u32(0), depth = 0
    for c in phrases[i].chars {
      label = u32(Int(c))
      if depth == path.size or nodes.labels[path[depth]] != label {
        path.truncate(depth)
        path.push(u32(nodes.parents.size))
        nodes.parents.push(node)
        nodes.labels.push(label)
      }

      node = path[depth]
      depth += 1
    }

    nodes.of_phrases[i] = node
  }

  nodes
}

// Turns each label from a character into a symbol, and returns the alphabet and the first states.
fn number_symbols(edit labels: [u32]) -> (Ranked, List<u32>) {
  var used = bits.zeros(labels.max() else panic("there's always a root"))
  for label in labels[1..] { bits.set(edit used, label) }
  var first_states = List.filled(used.sum(word => word.count_ones()) + 1, u32(0))
  alphabet = Ranked(used)

  for edit label in labels[1..] {
    label = u32(alphabet.index_of(label) else panic("every label was added"))
    first_states[label + 1] += 1
  }

  first_states[0] = 1
  for symbol in 1..first_states.size { first_states[symbol] += first_states[symbol - 1] }
  (alphabet, first_states)
}

// Places in the order whose nodes can't yet be told apart.
type Tie { start: u32, end: u32 }

// Returns each node's place in the order of reversed text, by prefix doubling. When nodes are in
// order by their last n symbols, ordering each tie by the ancestors n steps up makes that 2n. So
// even a long, repetitive phrase takes few rounds.
fn number_states(nodes: Nodes, first_states: [u32]) -> List<u32> {
  size = nodes.parents.size
  var order = List.filled(size, u32(0)), free = copy first_states
  var places = List.filled(size, u32(0))  // The nodes of a tie all have its first place.
  for node in 1..size {
    symbol = nodes.labels[node]
    places[node] = first_states[symbol]
    order[free[symbol]] = u32(node)
    free[symbol] += 1
  }

  var ties =
    List.filled_by(first_states.size - 1, s => Tie { start: first_states[s], end: free[s] })
  var ancestors = copy nodes.parents, keys = List<u64>()
  while not ties.is_empty() {
    for tie in replace(edit ties, []) {
      keys.clear()
      for node in order[tie.start..tie.end] {
        keys.push((u64(places[ancestors[node]]) << 32) | node)
      }

      numbers.sort_u64s(edit keys)
      split_tie(keys, tie.start, edit order, edit places, edit ties)
    }

    for node in reverse 0..size { ancestors[node] = ancestors[ancestors[node]] }
  }

  places
}

// Puts a tie's nodes in the order of their sorted keys, and adds the smaller ties that are left.
fn split_tie(keys: [u64], start: u32, edit order: [u32], edit places: [u32], edit ties: List<Tie>) {
  var first = start
  for i, key in keys {
    node = u32.wrap(key)
    place = start + u32(i)
    order[place] = node
    places[node] = first
    if i + 1 < keys.size and keys[i + 1] >> 32 == key >> 32 { continue }
    if place > first { ties.push(Tie { start: first, end: place + 1 }) }
    first = place + 1
  }
}

// Returns how many of the sorted numbers are below the limit. It's usually very few.
fn count_below(sorted: [u32], limit: u32) -> Size {
  var reach = 1
  while reach < sorted.size and sorted[reach] < limit { reach *= 2 }
  sorted.first_items(reach).partition_point(number => number < limit)
}
