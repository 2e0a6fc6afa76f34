// Says where an edge leads, by counting bits.
//
// Think of a row of bits for each symbol, with a one for each state that has such an edge. States
// are numbered by their reversed text, so the nth one in that row leads to the nth state that ends
// in the symbol. The rows are cut into *blocks* of 16 states, each with the count of all the ones
// before it, and only the blocks that have a one are kept. Neighbors end alike, and so tend to go
// on alike, which leaves few blocks.
//
// Each *section* of 65,536 states fits its blocks into a table where one read finds any of them. If
// that would be large, as it is for random text, it keeps sorted lists instead.

import masks { Lane16 }
import parallel
import ../succinct/lists { Block, Entry, Lists, Tally }
import ../succinct/rows
import ./outline { Outline, Token }

const section_size = 1 << 16

// A table may take this many bytes for every 100 edges. Lists take about 220, but are slower.
const bytes_per_hundred = 290

// The sections share this much more, so that a list that is small anyway gets tables throughout.
const spare_bytes = 1 << 20

// A slot is a block's 16 bits and then its count, which takes three bytes if it can, or else four.
type SlotSize = Int where 5 <= it <= 6

pub type Edges {
  // The states that end in symbol s are from `firsts[s]` up to `firsts[s + 1]`.
  firsts: List<u32>,

  // The start state is by far the busiest, so its step by each symbol is counted in advance.
  from_start: List<u32>,

  // A block's slot is the sum of its section's start, its states' shift and its symbol. A slot's
  // count is among its own symbol's states, which tells it from the other symbols' slots.
  section_starts: List<u32>,
  shifts: List<u16>,
  slots: List<u8>,
  slot_size: SlotSize,
  count_mask: u32,

  // A section that has lists starts at `no_table`, which is beyond every slot.
  lists: List<Lists?>,
}

const no_table = u32.max_value()

type Section = fitted(List<u16>, List<u8>) | listed(Lists)

// The edges before their sections' tables are joined, which can wait until the outline is gone.
pub type Unjoined { edges: Edges, sections: List<Section>, state_count: Size }

// `is_roomy` asks for slots that any number of states would fit.
pub fn build(outline: Outline, symbol_end: Size, is_roomy: Bool = false) -> Unjoined {
  bounds = outline.group_bounds(section_size)
  slot_size = if is_roomy or outline.state_count > 1 << 24 { 6 } else { 5 }
  parts = List.filled_by(bounds.size - 1, i => outline.tokens[bounds[i]..bounds[i + 1]])
  var tallies = parallel.map(parts, tokens => tally(tokens, symbol_end))
  firsts = number_states(edit tallies, symbol_end)
  var from_start = List.filled(symbol_end, u32(0))
  for i, bits in outline.tokens {
    token = Token(bits)
    if i > 0 and token.opens() { break }
    if token.symbol() != 0 { from_start[token.symbol()] = firsts[token.symbol()] }
  }

  spare = spare_bytes / parts.size
  sections =
    parallel.filled_by(parts.size, i => build_section(parts[i], tallies[i], slot_size, spare))
  count_mask = u32.max_value() >> (48 - 8 * slot_size)
  edges = Edges {
    firsts,
    from_start,
    section_starts: [],
    shifts: [],
    slots: [],
    slot_size,
    count_mask,
    lists: [],
  }

  Unjoined { edges, sections, state_count: outline.state_count }
}

pub fn Unjoined.join(take self) -> Edges {
  var edges = take @edges
  edges.add_sections(take @sections, @state_count)
  edges
}

// Returns the start state itself if it has no such edge, as for symbol 0.
pub inline fn Edges.step_from_start(self, symbol: u32) -> u32 { @from_start[symbol] }

// Returns where the symbol's block for this state would be, and starts to load it.
pub inline fn Edges.locate(self, state: u32, symbol: u32) -> Size {
  slot = @slot_size * (Int(@section_starts[state / section_size]) + @shifts[state / 16] + symbol)
  @slots.prefetch(slot)
  @slots.prefetch(slot + 7)
  slot
}

// Returns the symbol's block for this state, given what `locate` said.
pub inline fn Edges.block(self, slot: Size, state: u32, symbol: u32) -> Block {
  bytes = @slots.le64(slot) else return @listed_block(state, symbol)
  first = u32.wrap(bytes >> 16) & @count_mask
  own = @firsts[symbol..][..2]
  is_own = (own[0] <= first) & (first < own[1])
  Block { bits: if is_own { u16.wrap(bytes) } else { 0 }, first }
}

// Most steps don't need this, so it's kept out of their loop.
simd fn Edges.listed_block(self, state: u32, symbol: u32) -> Block {
  own = @lists[state / section_size] else return Block { bits: 0, first: 0 }
  own.block(symbol, u16.wrap(state) / 16)
}

// Returns where the edge leads from the state at this place in the block, which has to have one.
pub inline fn follow(block: Block, place: Lane16) -> u32 {
  block.first + u32((u32(block.bits) & ((u32(1) << place) - 1)).count_ones())
}

pub fn Edges.size_in_bytes(self) -> Int {
  tables =
    4 * (@firsts.size + @from_start.size + @section_starts.size) + 2 * @shifts.size + @slots.size
  tables + @lists.sum(each => each?.size_in_bytes() else 0)
}

fn tally(tokens: [u32], symbol_end: Size) -> List<Tally> {
  var counts = List.filled(symbol_end, u32(0)), tallies = List<Tally>()
  for bits in tokens { counts[Token(bits).symbol()] += 1 }
  for symbol in 1..symbol_end {
    if counts[symbol] > 0 {
      tallies.push(Tally { symbol: u32(symbol), count: counts[symbol], first: 0 })
    }
  }

  tallies
}

// Gives each tally the state that its first edge leads to, and returns each symbol's first state.
fn number_states(edit tallies: [List<Tally>], symbol_end: Size) -> List<u32> {
  var firsts = List.filled(symbol_end + 1, u32(0))
  for section in tallies {
    for each in section { firsts[each.symbol + 1] += each.count }
  }

  firsts[0] = 1
  for symbol in 1..=symbol_end { firsts[symbol] += firsts[symbol - 1] }
  var next = copy firsts
  for edit section in tallies {
    for edit each in section {
      each.first = next[each.symbol]
      next[each.symbol] += each.count
    }
  }

  firsts
}

simd fn build_section(
  tokens: [u32],
  tallies: [Tally],
  slot_size: SlotSize,
  spare: Size,
) -> Section {
  symbol_end = Int(tallies.last()?.symbol else 0) + 1
  (entries, bounds) = list_blocks(tokens, symbol_end)
  edge_count = tallies.sum(each => Int(each.count))
  room = min(1 << 16, (edge_count * bytes_per_hundred / 100 + spare) / slot_size)
  if entries.size > room { return :listed(Lists(tallies, entries)) }
  fit = rows.fit(entries.map(entry => entry.symbol), bounds, room)
    else return :listed(Lists(tallies, entries))

  var next = List.filled(symbol_end, u32(0))
  for each in tallies { next[each.symbol] = each.first }
  var slots = List.filled(fit.size * slot_size, u8(0))
  for entry in entries {
    slot = slot_size * (Int(fit.shifts[entry.index]) + entry.symbol)
    slots.store_le16(slot, entry.bits)
    slots.store_le16(slot + 2, u16.wrap(next[entry.symbol]))
    slots.store_le16(slot + slot_size - 2, u16.wrap(next[entry.symbol] >> (8 * slot_size - 32)))
    next[entry.symbol] += u32(entry.bits.count_ones())
  }

  :fitted(take fit.shifts, slots)
}

// Returns the section's blocks, and where those of each 16 states begin and end.
fn list_blocks(tokens: [u32], symbol_end: Size) -> (List<Entry>, List<u32>) {
  var entries = List<Entry>(), bounds: List<u32> = [0]
  var bits_of = List.filled(symbol_end, u16(0)), seen = List.filled(symbol_end + 1, u32(0))
  var at: Size = 0
  while at < tokens.size {
    var seen_count: Size = 0, state_bit = u32(1) << 15
    bits_of[0] = 1  // So tokens that aren't edges are never seen.
    while at < tokens.size {
      token = Token(tokens[at])
      state_bit <<%= Int(token.opens())
      if state_bit == 0 { break }
      symbol = token.symbol()
      seen[seen_count] = symbol
      seen_count += Int(bits_of[symbol] == 0)
      bits_of[symbol] |= u16(state_bit >> 16)
      at += 1
    }

    for symbol in seen[..seen_count] {
      entries.push(Entry {
        symbol,
        index: u16(bounds.size - 1),
        bits: replace(edit bits_of[symbol], 0),
      })
    }

    bounds.push(u32(entries.size))
  }

  (entries, bounds)
}

fn Edges.add_sections(edit self, take sections: List<Section>, state_count: Size) {
  size = sections.sum(each => if each is :fitted(_, slots) { slots.size } else { 0 })
  @slots.reserve_exact(size + 3)
  for i, section in take sections {
    match take section {
      :fitted(shifts, slots) => {
        @section_starts.push(u32(@slots.size / @slot_size))
        @shifts.extend(shifts)
        @slots.extend(slots)
        @lists.push(none)
      }
      :listed(own) => {
        @section_starts.push(no_table)
        @shifts.grow_to(min(state_count, (i + 1) * section_size).ceil_div(16), 0)
        @lists.push(own)
      }
    }
  }

  @slots.grow_by(3, 0)  // A slot is read as eight bytes.
}
