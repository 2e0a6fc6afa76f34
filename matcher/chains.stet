// The phrases that end at one place, as a *chain* of their lengths and lists, longest first.
//
// Even a million phrases make only a few thousand different chains, so they share their links. A
// chain's number is the place of its first link.

import ./phrases { Kind }

// A phrase of this length is on one list or both, and the shorter ones are in chain `rest`.
pub data Link { length: u32, is_blocked: Bool, is_permitted: Bool, rest: u32 }

pub const empty_chain = 0

pub type Chains { pub readonly links: List<Link> }
  where links.size > 0
    and links[empty_chain].length == 0
    and every chain in 1..links.size { leads_to_shorter(links, chain) }

fn leads_to_shorter(links: [Link], chain: Size) -> Bool {
  require chain < links.size

  link = links[chain]
  link.rest < chain
    and links[link.rest].length < link.length
    and (link.is_blocked or link.is_permitted)
}

// Whether the chain has a phrase of this length from this list.
pub spec fn Chains.has(self, chain: Int, kind: Kind, length: Int) -> Bool {
  claim if result { 0 < length <= @longest(chain) }
  decreases max(chain, 0)

  if not (empty_chain < chain < @links.size) { return false }
  link = @links[chain]
  is_listed = if kind is :blocked { link.is_blocked } else { link.is_permitted }
  (is_listed and link.length == length) or @has(link.rest, kind, length)
}

pub spec fn Chains.longest(self, chain: Int) -> Int {
  if 0 <= chain < @links.size { @links[chain].length } else { 1 << 32 }
}

pub fn Chains.size_in_bytes(self) -> Int { 12 * @links.size }

pub type Builder { links: List<Link>, known: Map<u64, u32> = Map() }

pub fn Builder.new() -> Builder {
  Builder { links: [Link { length: 0, is_blocked: false, is_permitted: false, rest: 0 }] }
}

// Returns the chain with one more phrase, which is at least as long as those that it has.
pub inline fn Builder.extend(edit self, chain: u32, length: u32, is_permitted: Bool) -> u32 {
  key = (u64(chain) << 32) | (u64(length) << 1) | u64(is_permitted)
  edit links = @links
  @known.get_or_insert_by(key, () => {
    var link = links[chain]
    if link.length != length {
      link = Link { length, is_blocked: false, is_permitted: false, rest: chain }
    }

    if is_permitted { link.is_permitted = true } else { link.is_blocked = true }
    if link == links[chain] { return chain }  // The phrase is a repeat.
    links.push(link)
    u32(links.size - 1)
  })
}

// allow(slow-guard): the links are checked once, here, so that no review has to.
pub fn Builder.finish(take self) -> Chains { Chains { links: take @links } }
