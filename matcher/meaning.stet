// Says what it means for the tables to be right, and proves that a walk then finds every phrase.
//
// That compiling makes them so is only tested, by running `is_right_for` in automaton.tests.

part of automaton

// The blocked phrases' bare texts, the permitted ones' exact and bare texts (letters.stet), and the
// text that each state stands for. The first two have a list for each placement.
pub data Meaning {
  spacing: Spacing,
  blocked: [List<List<u32>>; 4],
  permitted: [List<List<u32>>; 4],
  possible: List<List<u32>>,
  texts: List<List<u32>>,
}

// This bare text is a blocked phrase, with a placement that fits its two ends.
pub spec fn Meaning.is_blocked(
  self,
  text: [u32],
  starts_at_edge: Bool,
  ends_at_edge: Bool,
) -> Bool {
  any placement in Placement.all {
    fits(placement, starts_at_edge, ends_at_edge) and @blocked[Int(placement)].has(text)
  }
}

// The same for an exact text and the permitted phrases.
pub spec fn Meaning.is_permitted(
  self,
  text: [u32],
  starts_at_edge: Bool,
  ends_at_edge: Bool,
) -> Bool {
  any placement in Placement.all {
    fits(placement, starts_at_edge, ends_at_edge) and @permitted[Int(placement)].has(text)
  }
}

// No permitted phrase starts with a space, and each one's bare text is among the possible ones.
pub spec fn Meaning.is_consistent(self) -> Bool {
  every phrases in @permitted {
    every phrase in phrases {
      phrase.first() != ' ' and @possible.has(bared(phrase, @spacing))
    }
  }
}

// No phrase has any other placement.
pub spec fn Meaning.has_only(self, placements: [Placement]) -> Bool {
  every placement in Placement.all {
    placements.has(placement)
      or (@blocked[Int(placement)].is_empty() and @permitted[Int(placement)].is_empty())
  }
}

// The chain at each of the text's places has the phrases that end there.
pub spec fn Meaning.are_endings(self, chains: Chains, text: [u32], endings: [u32]) -> Bool {
  endings.size == text.size
    and every last, chain in endings { @are_lengths(chains, chain, text[..last + 1]) }
}

// The chain has the phrases that the text ends with, and misses no possible one.
pub spec fn Meaning.are_lengths(self, chains: Chains, chain: u32, text: [u32]) -> Bool {
  chain < chains.count
    and chains.possible(chain) <= text.size
    and (every start in 0..text.size - chains.possible(chain) { not @possible.has(text[start..]) })
    and every placement in Placement.all { @are_sets(chains, chain, placement, text) }
}

// Of the phrases with this placement that the text ends with, the chain has just the blocked ones,
// and the permitted ones or else the longest of those.
pub spec fn Meaning.are_sets(
  self,
  chains: Chains,
  chain: u32,
  placement: Placement,
  text: [u32],
) -> Bool {
  if chain >= chains.count { return false }
  permitted = chains.permitted(chain, placement)
  is_set_of(@blocked[Int(placement)], chains.sets, chains.blocked(chain, placement), text)
    and if placement.needs_start {
      is_set_of(@permitted[Int(placement)], chains.sets, permitted, text)
        and chains.sets.longest(permitted) <= chains.possible(chain)
    } else {
      is_longest_of(@permitted[Int(placement)], permitted, text)
        and permitted <= chains.possible(chain)
    }
}

// The set has the lengths of the phrases that the text ends with, and no others.
pub spec fn is_set_of(phrases: [List<u32>], sets: Sets, set: u32, text: [u32]) -> Bool {
  sets.longest(set) <= text.size and every start in 0..text.size {
    sets.has(set, text.size - start) == phrases.has(text[start..])
  }
}

// Of the phrases that the text ends with, the longest has this length, which is 0 if there are
// none.
pub spec fn is_longest_of(phrases: [List<u32>], length: Int, text: [u32]) -> Bool {
  0 <= length <= text.size
    and (length == 0 or phrases.has(text[text.size - length..]))
    and every start in 0..text.size - length { not phrases.has(text[start..]) }
}

// Each condition is about one state or two, and none is about a message.
pub spec fn Automaton.is_right_for(self, meaning: Meaning) -> Bool {
  @has_right_states(meaning) and every char: u32 { @steps_rightly(meaning.texts, char) }
}

spec fn Automaton.has_right_states(self, meaning: Meaning) -> Bool {
  texts = meaning.texts
  texts.size == @state_count
    and are_states(texts)
    and meaning.has_states()
    and meaning.is_consistent()
    and meaning.has_only(@chains().placements)
    and (every state, text in texts { meaning.are_lengths(@chains(), @chain_of(u32(state)), text) })
}

// Every phrase is some state's text.
spec fn Meaning.has_states(self) -> Bool {
  (every phrases in @blocked {
    every phrase in phrases { @texts.has(phrase) }
  })
    and (every phrases in @permitted {
      every phrase in phrases { @texts.has(phrase) }
    })
    and (every phrase in @possible { @texts.has(phrase) })
}

// The start state's text is empty, and every other is one character longer than some state's. A
// state comes after those that its text ends with.
spec fn are_states(texts: [List<u32>]) -> Bool {
  texts.size > 0
    and texts[start_state].is_empty()
    and (every text in texts { text.is_empty() or texts.has(text[..text.size - 1]) })
    and (every later in 0..texts.size {
      every earlier in 0..later { not ends_with(texts[earlier], texts[later]) }
    })
}

spec fn Automaton.steps_rightly(self, texts: [List<u32>], char: u32) -> Bool {
  texts.size == @state_count and every state in 0..texts.size {
    is_longest(texts, @next_state(u32(state), @alphabet.symbol_of(char)), texts[state] + [char])
  }
}

// Of the states' texts, this state's is the longest that the text ends with.
spec fn is_longest(texts: [List<u32>], state: Int, text: [u32]) -> Bool {
  0 <= state < texts.size and ends_with(text, texts[state]) and every other in 0..texts.size {
    if ends_with(text, texts[other]) { texts[other].size <= texts[state].size }
  }
}

spec fn ends_with(text: [u32], suffix: [u32]) -> Bool {
  suffix.size <= text.size and text[text.size - suffix.size..] == suffix
}

spec fn Automaton.are_symbols_of(self, chars: [u32], symbols: [u32]) -> Bool {
  chars.size < symbols.size and every at, char in chars { symbols[at] == @alphabet.symbol_of(char) }
}

// This is Aho and Corasick's argument: a walk is always in the longest state that it could be.
proof fn walk_is_longest(
  automaton: Automaton,
  meaning: Meaning,
  chars: [u32],
  symbols: [u32],
  from: Int,
  to: Int,
) {
  require automaton.is_right_for(meaning), automaton.are_symbols_of(chars, symbols)
  require 0 <= from <= to <= chars.size
  claim is_longest(meaning.texts, automaton.state_after(symbols, from, to), chars[from..to])
  decreases to

  if from < to {
    walk_is_longest(automaton, meaning, chars, symbols, from, to - 1)
    before = automaton.state_after(symbols, from, to - 1)
    longest_after_char(
      meaning.texts,
      chars[from..to - 1],
      chars[to - 1],
      before,
      automaton.state_after(symbols, from, to),
    )
  }
}

// A state that the longer text ends with is one character more than a state that the text ends
// with.
proof fn longest_after_char(texts: [List<u32>], text: [u32], char: u32, before: Int, after: Int) {
  require are_states(texts), is_longest(texts, before, text)
  require is_longest(texts, after, texts[before] + [char])
  claim is_longest(texts, after, text + [char])
}

// A walk that starts late only knows a suffix of the true state's text, which has a lower number.
proof fn late_walk_is_lower(
  automaton: Automaton,
  meaning: Meaning,
  chars: [u32],
  symbols: [u32],
  from: Int,
  to: Int,
) {
  require automaton.is_right_for(meaning), automaton.are_symbols_of(chars, symbols)
  require 0 <= from <= to <= chars.size
  claim automaton.state_after(symbols, from, to) <= automaton.state_after(symbols, 0, to)

  walk_is_longest(automaton, meaning, chars, symbols, from, to)
  walk_is_longest(automaton, meaning, chars, symbols, 0, to)
}

// So the highest state that any lane has had at a place is the one that a single walk would have.
proof fn highest_is_true(
  automaton: Automaton,
  meaning: Meaning,
  chars: [u32],
  symbols: [u32],
  reached: [u32],
  at: Int,
) {
  require automaton.is_right_for(meaning), automaton.are_symbols_of(chars, symbols)
  require automaton.is_walk(symbols, reached), automaton.is_finished(symbols, reached)
  require 0 <= at < chars.size
  claim reached[at] == automaton.state_after(symbols, 0, at + 1) + 1
  decreases at

  if at > 0 {
    highest_is_true(automaton, meaning, chars, symbols, reached, at - 1)
  }

  prove every from in 0..at + 2 {
    automaton.state_after(symbols, from, at + 1) <= automaton.state_after(symbols, 0, at + 1)
  } by {
    late_walk_is_lower(automaton, meaning, chars, symbols, from, at + 1)
  }
}

// Every phrase is a state, so one that the text ends with is at the end of the longest state too.
proof fn phrases_carry_over(texts: [List<u32>], phrases: [List<u32>], text: [u32], state: Int) {
  require is_longest(texts, state, text), every phrase in phrases { texts.has(phrase) }
  claim every start in 0..text.size - texts[state].size { not phrases.has(text[start..]) }
  claim every start in text.size - texts[state].size..text.size + 1 {
    text[start..] == texts[state][start - (text.size - texts[state].size)..]
  }
}

proof fn lengths_carry_over(meaning: Meaning, chains: Chains, chain: u32, text: [u32], state: Int) {
  require meaning.has_states(), is_longest(meaning.texts, state, text)
  require meaning.are_lengths(chains, chain, meaning.texts[state])
  claim meaning.are_lengths(chains, chain, text)

  phrases_carry_over(meaning.texts, meaning.possible, text, state)
  prove every placement in Placement.all { meaning.are_sets(chains, chain, placement, text) } by {
    phrases_carry_over(meaning.texts, meaning.blocked[Int(placement)], text, state)
    phrases_carry_over(meaning.texts, meaning.permitted[Int(placement)], text, state)
  }
}

proof fn finds_phrases(
  automaton: Automaton,
  meaning: Meaning,
  chars: [u32],
  symbols: [u32],
  reached: [u32],
  endings: [u32],
) {
  require automaton.is_right_for(meaning), automaton.are_symbols_of(chars, symbols)
  require automaton.is_walk(symbols, reached), automaton.is_finished(symbols, reached)
  require endings.size == chars.size
  require every at, chain in endings {
    reached[at] > 0 and chain == automaton.chain_of(reached[at] - 1)
  }

  claim meaning.are_endings(automaton.chains(), chars, endings)

  chains = automaton.chains()
  prove every last, chain in endings { meaning.are_lengths(chains, chain, chars[..last + 1]) } by {
    highest_is_true(automaton, meaning, chars, symbols, reached, last)
    walk_is_longest(automaton, meaning, chars, symbols, 0, last + 1)
    lengths_carry_over(meaning, chains, chain, chars[..last + 1], reached[last] - 1)
  }
}
