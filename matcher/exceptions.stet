// Finds the permitted phrases, which have to be in a message's exact text (letters.stet).
//
// The walk through the bare text has already shown where one is *possible*. Only those stretches
// are read again, and none of them twice, so this takes one more walk at the very most.

import ./automaton { Automaton }
import ./chains { Chains }
import ./excuses { phrase_starts_before_message }
import ./letters { exact_text, is_spaced, reads_one_way }

// Takes the chains of the letters' bare text. Replaces each letter with the length, in letters, of
// the longest permitted phrase that ends with it. That's 0 if there's none, and may be 0 if it has
// nothing to excuse.
pub fn measure(automaton: Automaton, endings: [u32], edit letters: [u32]) {
  chains = automaton.chains()
  var end = letters.size
  while end > 0 {
    if chains.links[endings[end - 1]].possible == 0 {
      end -= 1
      letters[end] = 0
      continue
    }

    start = stretch_start(chains, endings, end)
    if endings[start..end].all(chain => chains.links[chain].blocked == 0) {
      letters[start..end].fill(0)
    } else if reads_one_way(letters[start..end]) {
      for at in start..end { letters[at] = chains.links[endings[at]].permitted }
    } else {
      read_again(automaton, edit letters[start..end])
    }

    end = start
  }
}

// Goes back until the stretch has all of each possible phrase that ends in it.
fn stretch_start(chains: Chains, endings: [u32], end: Size) -> Size {
  var start = end - 1, at = end
  while at > start {
    possible = chains.links[endings[at - 1]].possible
    start = min(start, Size.of(at - possible) else phrase_starts_before_message())
    at -= 1
  }

  start
}

fn read_again(automaton: Automaton, edit letters: [u32]) {
  endings = automaton.endings(exact_text(letters), :exact)

  // For each character of the exact text so far, this has the number of letters before it.
  var before = List<Size>()
  before.reserve_exact(endings.size)
  for i, edit letter in letters {
    if i > 0 and is_spaced(letter) { before.push(i) }
    before.push(i)
    length = automaton.chains().links[endings[before.size - 1]].permitted
    start = Size.of(before.size - length) else phrase_starts_before_message()
    letter = if length == 0 { 0 } else { u32(i + 1 - before[start]) }
  }
}
