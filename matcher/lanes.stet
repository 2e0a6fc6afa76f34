// Walks a message through the automaton, in several lanes at once.

part of automaton

// A walk through the text, which is about to try the transition at `slot` for the character at
// `at`.
type Lane { at: Size, slot: Size, state: u32, symbol: u32 }

const most_lanes = 16

// A lane starts at least this many characters after the last, and looks this far on for a word.
const least_lane_gap = 3
const word_search = 6

// Finds the state after each character, and leaves one more than that in `reached`. Both lists have
// an extra place at the end, which stops every lane.
//
// Each step of a large automaton waits for memory, so several lanes start at different places in
// the text, and take turns. One that starts late only knows a suffix of the true state's text, and
// a suffix has a lower number. So the highest state at each place is the true one, and a lane can
// stop where another has been with a state as high as its own.
//
// It's `simd` so that it gets a version with the processor's own instruction for counting bits.
simd fn Automaton.walk(self, symbols: [u32], edit reached: [u32], text: [u32]) {
  proved require @is_walk(symbols, reached) and text.size == symbols.size - 1
  proved require every at in 0..text.size { reached[at] == 0 }
  claim never panics
  claim terminates
  claim @is_walk(symbols, reached)
  claim @is_finished(symbols, reached)

  var lanes = [Lane { at: 0, slot: 0, state: 0, symbol: 0 }; most_lanes], live: Size = 0
  least_gap = max(least_lane_gap, text.size.ceil_div(most_lanes))
  var start: Size = 0
  while start < text.size {
    invariant live * least_gap <= start and live <= most_lanes and (start > 0 or live == 0)
    invariant if start == 0 {
      identical(reached, old reached)
    } else {
      @is_in_hand(symbols, reached, lanes, live)
    }

    decreases text.size - start

    if @restart(symbols, edit reached, start) is some(lane) {
      lanes[live] = lane
      live += 1
    }

    // A phrase most often starts with a word, and so a lane that does wastes the fewest steps.
    latest = min(start + least_gap + word_search, text.size)
    start += least_gap
    while start < latest and not is_spaced(text[start]) { start += 1 }
  }

  while live > 0 {
    invariant @is_walk(symbols, reached) and @are_lanes(symbols, lanes, live)

    // With no lanes left, this says that the walk is finished.
    invariant @is_in_hand(symbols, reached, lanes, live)

    // In each round, a lane stops or else the first one gets further.
    decreases (live, symbols.size - lanes[0].at, lanes[0].state)

    spec live_before = live
    spec first = lanes[0]
    var k = live
    while k > 0 {
      // Every turn keeps this, so once no lane is left, every place has what it's due.
      invariant @is_in_hand(symbols, reached, lanes, live)
      invariant 0 <= k <= live <= live_before
      invariant if k > 0 {
        lanes[0] == first
      } else {
        live < live_before or is_further(lanes[0], first)
      }

      k -= 1
      if @take_turn(symbols, edit reached, lanes[k]) is some(lane) {
        lanes[k] = lane
      } else {
        live -= 1
        lanes[k] = lanes[live]
      }
    }
  }
}

// Moves the lane on by one read of the transitions. Returns none if it stops.
inline fn Automaton.take_turn(self, symbols: [u32], edit reached: [u32], lane: Lane) -> Lane? {
  proved require @is_walk(symbols, reached) and @is_lane(symbols, lane)
  claim never panics
  claim terminates
  claim @is_walk(symbols, reached)
  claim if result is some(next) { @is_lane(symbols, next) and is_further(next, lane) }
  claim @hands_on(symbols, old reached, reached, lane.at, lane.state, result)

  match @try_transition(lane.slot, lane.state, lane.symbol) {
    :back(far) => {
      if far == start_state { return @restart(symbols, edit reached, lane.at) }
      @fallbacks.prefetch(far)
      @lane_at(lane.at, far, lane.symbol)
    }
    :forward(state) => {
      if not @record(edit reached[lane.at], state) { return none }
      symbol = symbols[lane.at + 1]
      if symbol == 0 { return @restart(symbols, edit reached, lane.at + 1) }
      proof next_is_reachable(self, symbols, lane.at + 1, state)
      @lane_at(lane.at + 1, state, symbol)
    }
  }
}

type Move = forward(u32) | back(u32)

// Follows the transition from the state or its nearest fallback in the same block, or else falls
// back to an earlier block.
inline fn Automaton.try_transition(self, slot: Size, state: u32, symbol: u32) -> Move {
  proved require start_state < state < @state_count and symbol < @transitions.symbol_end
  proved require slot == @transitions.slot_for(state, symbol)
  claim never panics
  claim terminates
  claim if result is :forward(next) { start_state < next < @state_count }
  claim if result is :back(far) { far < state }

  block = @transitions.block(slot, state, symbol)
  var place = Int(state % 16)
  if (u32(block.bits) >> place) & 1 == 0 {
    earlier = block.bits & ((1 << place) - 1)
    near = if earlier == 0 { earlier } else { earlier & @fallbacks.near_ancestors(state) }
    if near == 0 { return :back(@fallbacks.far_ancestor(state)) }
    place = near.bit_width() - 1
  }

  :forward(transitions.follow(block, place))
}

// Goes on from the start state, whose steps needn't wait.
inline fn Automaton.restart(self, symbols: [u32], edit reached: [u32], from: Size) -> Lane? {
  proved require @is_walk(symbols, reached) and from < symbols.size
  claim never panics
  claim terminates
  claim @is_walk(symbols, reached)
  claim if result is some(next) { @is_lane(symbols, next) and next.at > from }
  claim @hands_on(symbols, old reached, reached, from, start_state, result)

  var at = from
  loop {
    invariant from <= at < symbols.size and @is_walk(symbols, reached)
    invariant @hands_on(symbols, old reached, reached, from, start_state, Lane {
      at,
      slot: 0,
      state: start_state,
      symbol: 0,
    })

    decreases symbols.size - at

    state = @transitions.step_from_start(symbols[at])
    proof next_is_reachable(self, symbols, at, start_state)
    if not @record(edit reached[at], state) { return none }
    at += 1
    symbol = symbols[at]
    if state != start_state and symbol != 0 { return @lane_at(at, state, symbol) }
  }
}

// Returns false if another lane has been here with a state as high.
inline fn Automaton.record(self, edit reached: u32, state: u32) -> Bool {
  if reached > state { return false }
  reached = state + 1
  @fallbacks.prefetch(state)  // If there turns out to be no transition, this has loaded meanwhile.
  @reports.prefetch(state)
  true
}

inline fn Automaton.lane_at(self, at: Size, state: u32, symbol: u32) -> Lane {
  Lane { at, slot: @transitions.locate(state, symbol), state, symbol }
}

// The rest of this file is only for the proof, which meaning.stet finishes.

// The state after one more symbol, for a walk that has the text to itself.
spec fn Automaton.next_state(self, state: u32, symbol: u32) -> u32 {
  claim result < @state_count
  decreases state

  if state >= @state_count or symbol >= @transitions.symbol_end { return start_state }
  if state == start_state or symbol == 0 { return @transitions.step_from_start(symbol) }
  match @move_from(state, symbol) {
    some(:forward(next)) => next
    some(:back(far)) => @next_state(far, symbol)
    none => start_state
  }
}

// Only proofs call this. They read its result as none if the call wouldn't return.
fn Automaton.move_from(self, state: u32, symbol: u32) -> Move? {
  claim if result is some(:forward(next)) { next < @state_count }
  claim if result is some(:back(far)) { far < state }

  if not (start_state < state < @state_count and symbol < @transitions.symbol_end) { return none }
  @try_transition(@transitions.locate(state, symbol), state, symbol)
}

// The state after the symbols from `from` up to `to`.
spec fn Automaton.state_after(self, symbols: [u32], from: Int, to: Int) -> u32 {
  claim result < @state_count
  decreases max(to, 0)

  if not (0 <= from < to <= symbols.size) { return start_state }
  @next_state(@state_after(symbols, from, to - 1), symbols[to - 1])
}

// A walk that began somewhere in the text would have this state after the symbols up to `to`.
spec fn Automaton.is_reachable(self, symbols: [u32], to: Int, state: u32) -> Bool {
  any from in 0..to + 1 { @state_after(symbols, from, to) == state }
}

proof fn next_is_reachable(automaton: Automaton, symbols: [u32], at: Int, state: u32) {
  require 0 <= at < symbols.size, state == start_state or automaton.is_reachable(symbols, at, state)
  claim automaton.is_reachable(symbols, at + 1, automaton.next_state(state, symbols[at]))

  prove every from in 0..at + 1 {
    automaton.state_after(symbols, from, at + 1)
      == automaton.next_state(automaton.state_after(symbols, from, at), symbols[at])
  }
}

// The lists have their extra place, and each number in `reached` is for a state that some walk has
// there.
spec fn Automaton.is_walk(self, symbols: [u32], reached: [u32]) -> Bool {
  end = symbols.size - 1
  0 < symbols.size == reached.size
    and symbols[end] == 0
    and reached[end] == u32.max_value()
    and (every at in 0..end {
      reached[at] == 0 or @is_reachable(symbols, at + 1, reached[at] - 1)
    })
    and (every symbol in symbols { symbol < @transitions.symbol_end })
    and (every at in 0..end { reached[at] <= @state_count })
}

// The lane is ready for its turn, and is on its way to a state that some walk has there.
spec fn Automaton.is_lane(self, symbols: [u32], lane: Lane) -> Bool {
  lane.at < symbols.size - 1
    and lane.symbol == symbols[lane.at]
    and lane.symbol != 0
    and start_state < lane.state < @state_count
    and @is_reachable(symbols, lane.at + 1, @next_state(lane.state, lane.symbol))
    and lane.slot == @transitions.slot_for(lane.state, lane.symbol)
}

spec fn Automaton.are_lanes(self, symbols: [u32], lanes: [Lane], live: Int) -> Bool {
  0 <= live <= lanes.size and every k in 0..live { @is_lane(symbols, lanes[k]) }
}

spec fn is_further(lane: Lane, before: Lane) -> Bool {
  lane.at > before.at or (lane.at == before.at and lane.state < before.state)
}

// What a place is *due*: the number that a lane would leave there if it went on from the highest
// state at the place before. Nothing is due until a lane has been to that one.
spec fn Automaton.due(self, symbols: [u32], reached: [u32], at: Int) -> Int {
  if not (0 <= at < min(symbols.size, reached.size)) { return 0 }
  if at == 0 { return @next_state(start_state, symbols[0]) + 1 }
  if reached[at - 1] == 0 { 0 } else { @next_state(reached[at - 1] - 1, symbols[at]) + 1 }
}

spec fn Automaton.is_finished(self, symbols: [u32], reached: [u32]) -> Bool {
  every at in 0..reached.size - 1 { reached[at] >= @due(symbols, reached, at) }
}

// A lane that is at this place with this state will leave at least what's due.
spec fn Automaton.brings(self, symbols: [u32], reached: [u32], at: Int, state: u32) -> Bool {
  0 <= at < symbols.size and @next_state(state, symbols[at]) + 1 >= @due(symbols, reached, at)
}

// Every place has what it's due, or else a lane is bringing it.
spec fn Automaton.is_in_hand(
  self,
  symbols: [u32],
  reached: [u32],
  lanes: [Lane],
  live: Int,
) -> Bool {
  0 <= live <= lanes.size and every at in 0..reached.size - 1 {
    reached[at] >= @due(symbols, reached, at) or any k in 0..live {
      lanes[k].at == at and @brings(symbols, reached, at, lanes[k].state)
    }
  }
}

// A lane was at `from` with this state, and became `next`. If a place still lacks what it's due,
// and `next` isn't bringing it, then it lacked the same before, and wasn't this lane's job.
spec fn Automaton.hands_on(
  self,
  symbols: [u32],
  before: [u32],
  after: [u32],
  from: Int,
  state: u32,
  next: Lane?,
) -> Bool {
  before.size == after.size and every at in 0..after.size - 1 {
    due = @due(symbols, after, at)
    after[at] >= due
      or (next is some(lane) and lane.at == at and @brings(symbols, after, at, lane.state))
      or (before[at] < due
        and due == @due(symbols, before, at)
        and not (at == from and @brings(symbols, before, at, state)))
  }
}
