// The phrases that end at one place, as a *chain* of the blocked ones' lengths, longest first. Of
// the permitted ones it has only the longest, which covers all that the others do.
//
// Even a million phrases make only a few thousand different chains, so they share their links. A
// chain's number is the place of its first link.

import ./code { blocked_mark, permitted_mark }

// This has the length of the longest phrase of each kind, or 0 if there's none. A permitted one
// counts as possible too. The shorter blocked ones are in chain `rest`.
pub data Link { blocked: u32 = 0, permitted: u32 = 0, possible: u32 = 0, rest: u32 = 0 }

pub const empty_chain = 0

pub type Chains { pub readonly links: List<Link> }
  where links.size > 0 and every chain in 0..links.size { leads_to_shorter(links, chain) }

fn leads_to_shorter(links: [Link], chain: Size) -> Bool {
  require chain < links.size

  link = links[chain]
  link.blocked == 0 or (link.rest < chain and links[link.rest].blocked < link.blocked)
}

// Whether the chain has a blocked phrase of this length.
pub spec fn Chains.has(self, chain: Int, length: Int) -> Bool {
  claim if result { 0 < length <= @longest(chain) }
  decreases max(chain, 0)

  if not (0 <= chain < @links.size) or @links[chain].blocked == 0 { return false }
  @links[chain].blocked == length or @has(@links[chain].rest, length)
}

pub spec fn Chains.longest(self, chain: Int) -> Int {
  if 0 <= chain < @links.size { @links[chain].blocked } else { 1 << 32 }
}

pub fn Chains.size_in_bytes(self) -> Int { 16 * @links.size }

// Only a `rest`'s blocked phrases are ever read, so `rests` has one chain for each set of them, by
// its first link's `blocked` and `rest`.
pub type Builder {
  links: List<Link>,
  known: Map<Link, u32> = Map(),
  rests: Map<(u32, u32), u32> = Map(),
}

pub fn Builder.new() -> Builder { Builder { links: [Link {}] } }

// Returns the chain with one more phrase, which is at least as long as those that it has.
pub inline fn Builder.extend(edit self, chain: u32, length: u32, mark: u32) -> u32 {
  edit links = @links
  var link = links[chain]
  if mark != blocked_mark {
    link.possible = length
    if mark == permitted_mark { link.permitted = length }
  } else if link.blocked != length {
    link.rest = @rests.get_or_insert((link.blocked, link.rest), chain)
    link.blocked = length
  }

  @known.get_or_insert_by(link, () => {
    links.push(link)
    u32(links.size - 1)
  })
}

// allow(slow-guard): the links are checked once, here, so that no review has to.
pub fn Builder.finish(take self) -> Chains { Chains { links: take @links } }
