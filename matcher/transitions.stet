// Says where a *transition* leads, by counting bits. That's a state's forward step by one symbol.
//
// Think of a row of bits for each symbol, with a one for each state that has such a transition.
// States are numbered by their reversed text, so the nth one in that row leads to the nth state
// that ends in the symbol. The rows are cut into *blocks* of 16 states, each with the count of all
// the ones before it, and only the blocks that have a one are kept. Neighbors end alike, and so
// tend to go on alike, which leaves few blocks.
//
// Each *section* of 65,536 states fits its blocks into a table where one read finds any of them. If
// that would be large, as it is for random text, it keeps sorted lists instead.

import masks { Lane16 }
import parallel
import ../succinct/lists { Block, Entry, Lists, Tally }
import ../succinct/rows
import ./outline { Outline, Token }

const section_size = 1 << 16

// A table may take this many bytes for every 100 transitions. Lists take about 220, but are slower.
const bytes_per_hundred = 290

// The sections share this much more, so that a list that is small anyway gets tables throughout.
const spare_bytes = 1 << 20

// A slot is a block's 16 bits and then its count, which takes three bytes if it can, or else four.
type SlotSize = Int where 5 <= it <= 6

pub type Transitions {
  // The states that end in symbol s are from `firsts[s]` up to `firsts[s + 1]`.
  firsts: List<u32>,

  // The start state is by far the busiest, so its step by each symbol is counted in advance.
  from_start: List<u32>,

  // A block's slot is the sum of its section's start, its states' shift and its symbol. A slot's
  // count is among its own symbol's states, which tells it from the other symbols' slots.
  section_starts: List<u32>,
  shifts: List<u16>,
  slots: List<u8>,
  slot_size: SlotSize,
  count_mask: u32,

  // A section that has lists starts at `no_table`, which is beyond every slot.
  lists: List<Lists?>,

  pub readonly state_count: Size,
  pub readonly symbol_end: Size,
}
  where from_start.size == symbol_end
    and firsts.size == symbol_end + 1
    and state_count <= min(section_size * section_starts.size, 16 * shifts.size)
    and lists.size == section_starts.size
    and (every state in from_start { state < state_count })
    and (every own in lists { (own?.number_end else 0) <= state_count })
    and all_lead_to_states(slots, slot_size, count_mask, state_count)

const no_table = u32.max_value()

type Section = fitted(List<u16>, List<u8>) | listed(Lists)

// The transitions before their sections' tables are joined, which can wait until the outline is
// gone.
pub type Unjoined {
  firsts: List<u32>,
  from_start: List<u32>,
  sections: List<Section>,
  slot_size: SlotSize,
  state_count: Size,
}

// `is_roomy` asks for slots that any number of states would fit.
pub fn build(outline: Outline, symbol_end: Size, is_roomy: Bool = false) -> Unjoined {
  bounds = outline.group_bounds(section_size)
  slot_size = if is_roomy { 6 } else { slot_size_for(outline.state_count) }
  parts = List.filled_by(bounds.size - 1, i => outline.tokens[bounds[i]..bounds[i + 1]])
  var tallies = parallel.map(parts, tokens => tally(tokens, symbol_end))
  firsts = number_states(edit tallies, symbol_end)
  var from_start = List.filled(symbol_end, u32(0))
  for i, bits in outline.tokens {
    token = Token(bits)
    if i > 0 and token.opens() { break }
    if token.symbol() != 0 { from_start[token.symbol()] = firsts[token.symbol()] }
  }

  spare = spare_bytes / parts.size
  sections =
    parallel.filled_by(parts.size, i => build_section(parts[i], tallies[i], slot_size, spare))
  Unjoined { firsts, from_start, sections, slot_size, state_count: outline.state_count }
}

fn slot_size_for(state_count: Size) -> SlotSize {
  // A count that lost its high bits would lead to another state, and no review would notice.
  claim every state: u32 { state >= state_count or state <= count_mask_for(result) }

  if state_count > 1 << 24 { 6 } else { 5 }
}

fn count_mask_for(slot_size: SlotSize) -> u32 { u32.max_value() >> (48 - 8 * slot_size) }

pub fn Unjoined.join(take self) -> Transitions {
  var section_starts = List<u32>()
  var shifts = List<u16>()
  var slots = List<u8>()
  var listed = List<Lists?>()
  size = @sections.sum(each => if each is :fitted(_, own) { own.size } else { 0 })
  slots.reserve_exact(size + 3)
  for i, section in take @sections {
    match take section {
      :fitted(own_shifts, own_slots) => {
        section_starts.push(u32(slots.size / @slot_size))
        shifts.extend(own_shifts)
        slots.extend(own_slots)
        listed.push(none)
      }
      :listed(own) => {
        section_starts.push(no_table)
        shifts.grow_to(min(@state_count, (i + 1) * section_size).ceil_div(16), 0)
        listed.push(own)
      }
    }
  }

  slots.grow_by(3, 0)  // A slot is read as eight bytes.
  symbol_end = @from_start.size

  // allow(slow-guard): the transitions are checked once, here, so that no review has to.
  Transitions {
    firsts: take @firsts,
    from_start: take @from_start,
    section_starts,
    shifts,
    slots,
    slot_size: @slot_size,
    count_mask: count_mask_for(@slot_size),
    lists: listed,
    state_count: @state_count,
    symbol_end,
  }
}

simd fn all_lead_to_states(
  slots: [u8],
  slot_size: SlotSize,
  count_mask: u32,
  state_count: Size,
) -> Bool {
  claim if result {
    every index in 0..slots.size {
      is_sound_slot(slots, slot_size, index, count_mask, state_count)
    }
  }

  for index in 0..slots.size {
    bytes = slots.le64(slot_size * index) else break
    if not leads_to_states(block_in(bytes, count_mask), state_count) { return false }
  }

  true
}

spec fn is_sound_slot(
  slots: [u8],
  slot_size: SlotSize,
  index: Int,
  count_mask: u32,
  state_count: Size,
) -> Bool {
  at = slot_size * index
  not (0 <= at <= slots.size - 8)
    or leads_to_states(block_in(slots.load_le64(at), count_mask), state_count)
}

// Each of the block's transitions leads to a state, and none to the start state.
pub inline fn leads_to_states(block: Block, state_count: Size) -> Bool {
  lists.are_numbers(block.first, block.bits.count_ones(), state_count)
}

inline fn block_in(slot_bytes: u64, count_mask: u32) -> Block {
  Block { bits: u16.wrap(slot_bytes), first: u32.wrap(slot_bytes >> 16) & count_mask }
}

// Returns the start state itself if it has no such transition, as for symbol 0.
pub inline fn Transitions.step_from_start(self, symbol: u32) -> u32 {
  require symbol < @symbol_end

  claim never panics
  claim result < @state_count

  @from_start[symbol]
}

// Returns where the symbol's block for this state would be, and starts to load it.
pub inline fn Transitions.locate(self, state: u32, symbol: u32) -> Size {
  require state < @state_count

  claim never panics
  claim result == @slot_for(state, symbol)

  slot = @slot_size * (Int(@section_starts[state / section_size]) + @shifts[state / 16] + symbol)
  @slots.prefetch(slot)
  @slots.prefetch(slot + 7)
  slot
}

pub spec fn Transitions.slot_for(self, state: u32, symbol: u32) -> Size {
  if state >= @state_count { return 0 }
  @slot_size * (Int(@section_starts[state / section_size]) + @shifts[state / 16] + symbol)
}

// Returns the symbol's block for this state, given what `locate` said.
pub inline fn Transitions.block(self, slot: Size, state: u32, symbol: u32) -> Block {
  proved require state < @state_count and symbol < @symbol_end and slot == @slot_for(state, symbol)
  claim never panics
  claim terminates
  claim leads_to_states(result, @state_count)

  bytes = @slots.le64(slot) else return @listed_block(state, symbol)
  found = block_in(bytes, @count_mask)
  prove leads_to_states(found, @state_count) by {
    index = Int(@section_starts[state / section_size]) + @shifts[state / 16] + symbol
    prove is_sound_slot(@slots, @slot_size, index, @count_mask, @state_count)
  }

  own = @firsts[symbol..][..2]
  is_own = (own[0] <= found.first) & (found.first < own[1])
  Block { ..found, bits: if is_own { found.bits } else { 0 } }
}

// Most steps don't need this, so it's kept out of their loop.
simd fn Transitions.listed_block(self, state: u32, symbol: u32) -> Block {
  require state < @state_count

  claim never panics
  claim terminates
  claim leads_to_states(result, @state_count)

  own = @lists[state / section_size] else return Block { bits: 0, first: 0 }
  own.block(symbol, u16.wrap(state) / 16)
}

// Returns where the transition leads from the state at this place in the block, which has to have
// one.
pub inline fn follow(block: Block, place: Lane16) -> u32 {
  proved require (block.bits >> place) & 1 == 1 and leads_to_states(block, 1 << 32)
  claim never panics
  claim block.first <= result < block.first + block.bits.count_ones()

  block.first + u32((u32(block.bits) & ((u32(1) << place) - 1)).count_ones())
}

pub fn Transitions.size_in_bytes(self) -> Int {
  tables =
    4 * (@firsts.size + @from_start.size + @section_starts.size) + 2 * @shifts.size + @slots.size
  tables + @lists.sum(each => each?.size_in_bytes() else 0)
}

fn tally(tokens: [u32], symbol_end: Size) -> List<Tally> {
  var counts = List.filled(symbol_end, u32(0)), tallies = List<Tally>()
  for bits in tokens { counts[Token(bits).symbol()] += 1 }
  for symbol in 1..symbol_end {
    if counts[symbol] > 0 {
      tallies.push(Tally { symbol: u32(symbol), count: counts[symbol], first: 0 })
    }
  }

  tallies
}

// Gives each tally the state that its first transition leads to, and returns each symbol's first
// state.
fn number_states(edit tallies: [List<Tally>], symbol_end: Size) -> List<u32> {
  var firsts = List.filled(symbol_end + 1, u32(0))
  for section in tallies {
    for each in section { firsts[each.symbol + 1] += each.count }
  }

  firsts[0] = 1
  for symbol in 1..=symbol_end { firsts[symbol] += firsts[symbol - 1] }
  var next = copy firsts
  for edit section in tallies {
    for edit each in section {
      each.first = next[each.symbol]
      next[each.symbol] += each.count
    }
  }

  firsts
}

simd fn build_section(
  tokens: [u32],
  tallies: [Tally],
  slot_size: SlotSize,
  spare: Size,
) -> Section {
  symbol_end = Int(tallies.last()?.symbol else 0) + 1
  (entries, bounds) = list_blocks(tokens, symbol_end)
  transition_count = tallies.sum(each => Int(each.count))
  room = min(1 << 16, (transition_count * bytes_per_hundred / 100 + spare) / slot_size)
  if entries.size > room { return :listed(Lists(tallies, entries)) }
  fit = rows.fit(entries.map(entry => entry.symbol), bounds, room)
    else return :listed(Lists(tallies, entries))

  var next = List.filled(symbol_end, u32(0))
  for each in tallies { next[each.symbol] = each.first }
  var slots = List.filled(fit.size * slot_size, u8(0))
  for entry in entries {
    slot = slot_size * (Int(fit.shifts[entry.index]) + entry.symbol)
    store_block(edit slots, slot, slot_size, Block { bits: entry.bits, first: next[entry.symbol] })
    next[entry.symbol] += u32(entry.bits.count_ones())
  }

  :fitted(take fit.shifts, slots)
}

// A count takes three bytes or four, and one store of four could spoil the next slot. So its lowest
// two bytes and its highest two are stored apart, which suits either size with no branch. If there
// are three, both stores write the middle one.
inline fn store_block(edit slots: [u8], slot: Size, slot_size: SlotSize, block: Block) {
  count_bits = 8 * (slot_size - 2)
  slots.store_le16(slot, block.bits)
  slots.store_le16(slot + 2, u16.wrap(block.first))
  slots.store_le16(slot + slot_size - 2, u16.wrap(block.first >> (count_bits - 16)))
}

// Returns the section's blocks, and where those of each 16 states begin and end.
fn list_blocks(tokens: [u32], symbol_end: Size) -> (List<Entry>, List<u32>) {
  var entries = List<Entry>(), bounds: List<u32> = [0]
  var bits_of = List.filled(symbol_end, u16(0)), seen = List.filled(symbol_end + 1, u32(0))
  var at: Size = 0
  while at < tokens.size {
    // The top half of `state_bit` has the current state's bit in its block. It starts just below
    // there and moves up as each state opens, so the 17th shifts it out, and nothing has to count.
    var seen_count: Size = 0, state_bit = u32(1) << 15
    bits_of[0] = 1  // So tokens that aren't transitions are never seen.
    while at < tokens.size {
      token = Token(tokens[at])
      state_bit <<%= Int(token.opens())
      if state_bit == 0 { break }
      symbol = token.symbol()

      // Every symbol is written, and only a new one is counted, since a branch would often be
      // guessed wrong.
      seen[seen_count] = symbol
      seen_count += Int(bits_of[symbol] == 0)
      bits_of[symbol] |= u16(state_bit >> 16)
      at += 1
    }

    for symbol in seen[..seen_count] {
      entries.push(Entry {
        symbol,
        index: u16(bounds.size - 1),
        bits: replace(edit bits_of[symbol], 0),
      })
    }

    bounds.push(u32(entries.size))
  }

  (entries, bounds)
}
