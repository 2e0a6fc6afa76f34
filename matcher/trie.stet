// Works out the automaton's states in plain lists, which are thrown away once they've been packed.
// It's slower than prefixes.stet on most lists, but takes n log n time on any, and checks it in
// tests.
//
// There's a state for each prefix of a phrase, and states are numbered in the order of their
// reversed text. So the start state is 0, the states that end in one symbol are together and in the
// order of their parents, and the states that end with a state's whole text come right after it.

import sorted/numbers
import ./code
import ./outline { Outline, Token }
import ./phrases { Phrases }

pub data Trie {
  // The states that end in symbol s are from first_states[s] up to first_states[s + 1].
  first_states: List<u32>,

  // For each state, the one whose text is a character shorter. The start state has itself.
  parents: List<u32>,

  // For each state, the first later one that doesn't end with its text.
  suffix_ends: List<u32>,

  // Where each phrase ends, in no order.
  endings: List<Ending>,
}

// `tag` says which kind of phrase it is, and `length` is in characters.
pub data Ending { state: u32, tag: u8, length: u32 }

// The phrases may repeat, and have to have fewer than 2^31 - 1 characters in all.
pub fn Trie.new(phrases: Phrases) -> Trie {
  nodes = insert_all(phrases)
  first_states = first_states_of(nodes.labels, phrases.chars.size)
  states = number_states(nodes, first_states)

  var parents = List.filled(states.size, u32(0))
  for node, state in states { parents[state] = states[nodes.parents[node]] }

  // A state ends with "abc" if it ends in "c" and its parent ends with "ab". A node comes after its
  // parent, so that range is already known.
  var suffix_ends = List.filled(states.size, u32(states.size))
  for node in 1..states.size {
    state = Int(states[node])
    same_symbol = parents[state..first_states[nodes.labels[node] + 1]]
    suffix_ends[state] = u32(state + count_below(same_symbol, suffix_ends[parents[state]]))
  }

  endings = nodes.endings.map(ending => Ending { ..ending, state: states[ending.state] })
  Trie { first_states, parents, suffix_ends, endings }
}

pub fn Trie.symbol_count(self) -> Size { @first_states.size - 1 }

pub fn Trie.outline(self) -> Outline {
  lengths = Set.of(@endings.map(ending => ending.length)).keys().sorted()
  var owned = List<(u32, Token)>()
  for symbol in 0..@symbol_count() {
    for parent in @parents[@first_states[symbol]..@first_states[symbol + 1]] {
      owned.push((parent, Token.transition(u32(symbol))))
    }
  }

  for ending in @endings {
    place = lengths.partition_point(length => length < ending.length)
    owned.push((ending.state, Token.ending(place, ending.tag)))
  }

  if owned.is_empty() { owned.push((0, Token.blank())) }
  owned.sort_by_int(((state, _)) => Int(state))

  var tokens = List<Token>(), open_until = List<u32>()
  for i, (state, token) in owned {
    opens = i == 0 or owned[i - 1].0 != state
    var closes = 0
    while open_until.last() is some(end) and end <= state {
      if closes == outline.most_closes {
        tokens.push(Token.blank().placed(replace(edit closes, 0), false))
      }

      closes += 1
      _ = open_until.pop()
    }

    if opens { open_until.push(@suffix_ends[state]) }
    tokens.push(token.placed(closes, opens))
  }

  Outline { tokens: tokens.map(token => token.bits), lengths, state_count: @parents.size }
}

// The trie in the order of its forward text. Node 0 is the root, and its label means nothing.
type Nodes { parents: List<u32>, labels: List<u32>, endings: List<Ending> }

// In sorted order, a phrase can only share nodes with the path of the one before it.
fn insert_all(phrases: Phrases) -> Nodes {
  text = phrases.text[..]
  var spelled = List<(Size, Size)>(), start: Size = 0
  for at, byte in text {
    if byte != 0 { continue }
    if start < at { spelled.push((start, at - 1)) }
    start = at + 1
  }

  spelled.sort_by(((from, tag)) => text[from..tag])
  var nodes = Nodes { parents: [0], labels: [0], endings: [] }, path = List<u32>()
  for (from, tag) in spelled {
    var node = u32(0), depth = 0
    for at in from..tag {
      if code.is_trail(text[at]) { continue }
      label = phrases.code.symbol_at(text, at)
      if depth == path.size or nodes.labels[path[depth]] != label {
        path.truncate(depth)
        path.push(u32(nodes.parents.size))
        nodes.parents.push(node)
        nodes.labels.push(label)
      }

      node = path[depth]
      depth += 1
    }

    nodes.endings.push(Ending { state: node, tag: text[tag], length: u32(depth) })
  }

  nodes
}

fn first_states_of(labels: [u32], symbol_count: Size) -> List<u32> {
  var first_states = List.filled(symbol_count + 1, u32(0))
  for label in labels[1..] { first_states[label + 1] += 1 }
  first_states[0] = 1
  for symbol in 1..first_states.size { first_states[symbol] += first_states[symbol - 1] }
  first_states
}

// Places in the order whose nodes can't yet be told apart.
type Tie { start: u32, end: u32 }

// Returns each node's place in the order of reversed text, by prefix doubling. When nodes are in
// order by their last n symbols, ordering each tie by the ancestors n steps up makes that 2n. So
// even a long, repetitive phrase takes few rounds.
fn number_states(nodes: Nodes, first_states: [u32]) -> List<u32> {
  size = nodes.parents.size
  var order = List.filled(size, u32(0)), free = copy first_states
  var places = List.filled(size, u32(0))  // The nodes of a tie all have its first place.
  for node in 1..size {
    symbol = nodes.labels[node]
    places[node] = first_states[symbol]
    order[free[symbol]] = u32(node)
    free[symbol] += 1
  }

  var ties =
    List.filled_by(first_states.size - 1, s => Tie { start: first_states[s], end: free[s] })
  var ancestors = copy nodes.parents, keys = List<u64>()
  while not ties.is_empty() {
    for tie in replace(edit ties, []) {
      keys.clear()
      for node in order[tie.start..tie.end] {
        keys.push((u64(places[ancestors[node]]) << 32) | node)
      }

      numbers.sort_u64s(edit keys)
      split_tie(keys, tie.start, edit order, edit places, edit ties)
    }

    for node in reverse 0..size { ancestors[node] = ancestors[ancestors[node]] }
  }

  places
}

// Puts a tie's nodes in the order of their sorted keys, and adds the smaller ties that are left.
fn split_tie(keys: [u64], start: u32, edit order: [u32], edit places: [u32], edit ties: List<Tie>) {
  var first = start
  for i, key in keys {
    node = u32.wrap(key)
    place = start + u32(i)
    order[place] = node
    places[node] = first
    if i + 1 < keys.size and keys[i + 1] >> 32 == key >> 32 { continue }
    if place > first { ties.push(Tie { start: first, end: place + 1 }) }
    first = place + 1
  }
}

// Returns how many of the sorted numbers are below the limit. It's usually very few.
fn count_below(sorted: [u32], limit: u32) -> Size {
  var reach = 1
  while reach < sorted.size and sorted[reach] < limit { reach *= 2 }
  sorted.first_items(reach).partition_point(number => number < limit)
}
