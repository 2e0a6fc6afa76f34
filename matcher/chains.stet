// The phrases that end at one place, as a *chain*. For each placement, it has a set of the blocked
// phrases' lengths, and one of the permitted ones' (lengths.stet). But where it doesn't matter how
// a permitted phrase starts, it has just the length of the longest, which covers all that the
// others do.
//
// Even a million phrases make few different chains, so each is kept once and has a number.

import ../succinct/packed { Packed }
import ./code { blocked_tag, first_symbol, permitted_tag, possible_tag }
import ./lengths { Sets }
import ./words { Placement }

pub const empty_chain = 0

pub type Chains {
  // For each tag, these have a number for each chain. It's a set's, or else a length.
  // They're all 0 for a tag that no phrase has, and then take no memory.
  numbers: List<Packed>,

  pub readonly sets: Sets,
  pub readonly placements: List<Placement>,  // Those that any phrase has.
  pub readonly count: Size,
}
  where count > 0
    and numbers.size == first_symbol
    and (every own in numbers { own.size == count and own.get(empty_chain) == 0 })
    and every tag in 0..first_symbol {
      every chain in 0..count {
        not has_sets(tag) or numbers[tag].get(chain) < sets.windows.size
      }
    }

inline fn has_sets(tag: Size) -> Bool {
  tag < permitted_tag or (tag < possible_tag and Placement.all[tag - permitted_tag].needs_start)
}

pub inline fn Chains.blocked(self, chain: u32, placement: Placement) -> u32 {
  require chain < @count

  claim never panics
  claim result < @sets.windows.size

  @numbers[blocked_tag + Int(placement)].get(chain)
}

// Returns a set if the placement needs a word's start, and otherwise the longest length, or 0.
pub inline fn Chains.permitted(self, chain: u32, placement: Placement) -> u32 {
  require chain < @count

  claim never panics
  claim if placement.needs_start { result < @sets.windows.size }

  @numbers[permitted_tag + Int(placement)].get(chain)
}

// Returns the length of the longest possible phrase, or 0. A permitted one counts as possible too.
pub inline fn Chains.possible(self, chain: u32) -> u32 {
  require chain < @count

  claim never panics

  @numbers[possible_tag].get(chain)
}

pub fn Chains.size_in_bytes(self) -> Int {
  @numbers.sum(own => own.size_in_bytes()) + @sets.size_in_bytes()
}

// A chain's number is its position in the map.
pub type Builder { chains: Map<[u32; first_symbol], ()>, sets: lengths.Builder }

pub fn Builder.new() -> Builder {
  Builder { chains: Map.of_pairs([([u32(0); first_symbol], ())]), sets: lengths.Builder() }
}

// Returns the chain with one more phrase, which is at least as long as those that it has.
pub inline fn Builder.extend(edit self, chain: u32, length: u32, tag: u32) -> u32 {
  var numbers = copy @chains.key_at(chain)
  if tag >= permitted_tag { numbers[possible_tag] = length }
  numbers[tag] = if has_sets(tag) { @sets.extend(numbers[tag], length) } else { length }
  u32(@chains.position_or_insert(numbers, ()))
}

// Keeps the chains that are used, and gives them new numbers. The others were only steps on the way
// to one, at a state that has several phrases.
pub fn Builder.finish(take self, edit used: [u32]) -> Chains {
  var kept: List<u32> = [empty_chain], renumbered = List.filled(@chains.size, u32(empty_chain))
  for edit chain in used {
    if chain != empty_chain and renumbered[chain] == empty_chain {
      renumbered[chain] = u32(kept.size)
      kept.push(chain)
    }

    chain = renumbered[chain]
  }

  chains = @chains
  numbers =
    List.filled_by(first_symbol, tag => Packed(kept.map(chain => chains.key_at(chain)[tag])))
  placements = Placement.all.filter(placement => {
    chains.any(
      (own, _) => own[blocked_tag + Int(placement)] | own[permitted_tag + Int(placement)] != 0
    )
  })

  // allow(slow-guard): the sets' numbers are checked once, here, so that no review has to.
  Chains { numbers, sets: @sets.finish(), placements, count: kept.size }
}
