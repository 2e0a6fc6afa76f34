// Walks a message through the automaton, in several lanes at once.

part of automaton

// A walk through the text, which is about to try the edge at `slot` for the character at `at`.
type Lane { at: Size, slot: Size, state: u32, symbol: u32 }

const most_lanes = 16

// A lane starts at least this many characters after the last, and looks this far on for a word.
const least_lane_gap = 3
const word_search = 6

// Finds the state after each character, and leaves one more than that in `reached`. Both lists have
// an extra place at the end, which stops every lane.
//
// Each step of a large automaton waits for memory, so several lanes start at different places in
// the text, and take turns. One that starts late only knows a suffix of the true state's text, and
// a suffix has a lower number. So the highest state at each place is the true one, and a lane can
// stop where another has been with a state as high as its own.
//
// It's `simd` so that it gets a version with the processor's own instruction for counting bits.
simd fn Automaton.walk(self, symbols: [u32], edit reached: [u32], origins: [Span]) {
  var lanes = [Lane { at: 0, slot: 0, state: 0, symbol: 0 }; most_lanes], live: Size = 0
  least_gap = max(least_lane_gap, origins.size.ceil_div(most_lanes))
  var start: Size = 0
  while start < origins.size {
    if @restart(symbols, edit reached, start) is some(lane) {
      lanes[live] = lane
      live += 1
    }

    // A phrase most often starts with a word, and so a lane that does wastes the fewest steps.
    latest = min(start + least_gap + word_search, origins.size)
    start += least_gap
    while start < latest and origins[start].start <= origins[start - 1].end { start += 1 }
  }

  while live > 0 {
    var k = live
    while k > 0 {
      k -= 1
      if @take_turn(symbols, edit reached, lanes[k]) is some(lane) {
        lanes[k] = lane
      } else {
        live -= 1
        lanes[k] = lanes[live]
      }
    }
  }
}

// Follows the edge from the lane's state or its nearest fallback in the same block, or else falls
// back to an earlier block. Returns none if the lane stops.
inline fn Automaton.take_turn(self, symbols: [u32], edit reached: [u32], lane: Lane) -> Lane? {
  block = @edges.block(lane.slot, lane.state, lane.symbol)
  var place = Int(lane.state % 16)
  if (u32(block.bits) >> place) & 1 == 0 {
    earlier = block.bits & ((1 << place) - 1)
    near = if earlier == 0 { earlier } else { earlier & @fallbacks.near_ancestors(lane.state) }
    if near == 0 {
      far = @fallbacks.far_ancestor(lane.state)
      if far == start_state { return @restart(symbols, edit reached, lane.at) }
      @fallbacks.prefetch(far)
      return @lane_at(lane.at, far, lane.symbol)
    }

    place = near.bit_width() - 1
  }

  state = edges.follow(block, place)
  if not @record(edit reached[lane.at], state) { return none }
  symbol = symbols[lane.at + 1]
  if symbol == 0 {
    @restart(symbols, edit reached, lane.at + 1)
  } else {
    @lane_at(lane.at + 1, state, symbol)
  }
}

// Goes on from the start state, whose steps needn't wait.
inline fn Automaton.restart(self, symbols: [u32], edit reached: [u32], from: Size) -> Lane? {
  var at = from
  loop {
    state = @edges.step_from_start(symbols[at])
    if not @record(edit reached[at], state) { return none }
    at += 1
    symbol = symbols[at]
    if state != start_state and symbol != 0 { return @lane_at(at, state, symbol) }
  }
}

// Returns false if another lane has been here with a state as high.
inline fn Automaton.record(self, edit reached: u32, state: u32) -> Bool {
  if reached > state { return false }
  reached = state + 1
  @fallbacks.prefetch(state)  // If there turns out to be no edge, this has loaded meanwhile.
  @reports.prefetch(state)
  true
}

inline fn Automaton.lane_at(self, at: Size, state: u32, symbol: u32) -> Lane {
  Lane { at, slot: @edges.locate(state, symbol), state, symbol }
}
