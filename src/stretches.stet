// Measures one station's active stretches. Each list has an item for each slice.
//
// A pause is all the slices between two active ones. It ends a stretch if it lasts for more than
// `max_pause` seconds, so with 0, every pause does.
import ./states { State }

// The seconds of the inactive slices that lead up to this position.
pub spec fn pause_before(states: [State], seconds: [Int], index: Int) -> Int {
  decreases index
  claim if seconds.all(length => length >= 0) { result >= 0 }

  if not 0 < index <= min(seconds.size, states.size) or states[index - 1].is_active { return 0 }
  pause_before(states, seconds, index - 1) + seconds[index - 1]
}

// The seconds of the inactive slices that go on from this position.
pub spec fn pause_from(states: [State], seconds: [Int], index: Int) -> Int {
  decreases states.size - index
  claim if seconds.all(length => length >= 0) { result >= 0 }

  if not 0 <= index < min(seconds.size, states.size) or states[index].is_active { return 0 }
  seconds[index] + pause_from(states, seconds, index + 1)
}

// The weight of the active slices that lead up to this position without too long a pause.
pub spec fn weight_before(
  weights: [Int],
  states: [State],
  seconds: [Int],
  max_pause: Int,
  index: Int,
) -> Int {
  decreases index
  claim if weights.all(weight => weight >= 0) { result >= 0 }

  if not 0 < index <= min(weights.size, states.size) { return 0 }
  if pause_before(states, seconds, index) > max_pause { return 0 }
  own = if states[index - 1].is_active { weights[index - 1] } else { 0 }
  weight_before(weights, states, seconds, max_pause, index - 1) + own
}

// The weight of the active slices that go on from this position without too long a pause.
pub spec fn weight_from(
  weights: [Int],
  states: [State],
  seconds: [Int],
  max_pause: Int,
  index: Int,
) -> Int {
  decreases states.size - index
  claim if weights.all(weight => weight >= 0) { result >= 0 }

  if not 0 <= index < min(weights.size, states.size) { return 0 }
  if pause_from(states, seconds, index) > max_pause { return 0 }
  own = if states[index].is_active { weights[index] } else { 0 }
  own + weight_from(weights, states, seconds, max_pause, index + 1)
}

// The weight of the whole stretch that a slice is in, or 0 if the station isn't active there.
pub spec fn stretch_total(
  weights: [Int],
  states: [State],
  seconds: [Int],
  max_pause: Int,
  index: Int,
) -> Int {
  if not 0 <= index < states.size or not states[index].is_active { return 0 }
  weight_before(weights, states, seconds, max_pause, index)
    + weight_from(weights, states, seconds, max_pause, index)
}

// With the slices' seconds as the weights, this gives the length of each slice's stretch.
pub fn stretch_totals(
  weights: [Int],
  states: [State],
  seconds: [Int],
  max_pause: Size,
) -> List<Int> {
  require weights.size == states.size == seconds.size
  claim result.size == states.size
  claim every index, total in result {
    total == stretch_total(weights, states, seconds, max_pause, index)
  }

  var totals = List.filled(states.size, 0), before = 0, pause = 0
  for index, state in states {
    invariant pause == pause_before(states, seconds, index)
    invariant before == weight_before(weights, states, seconds, max_pause, index)
    invariant every done in 0..index {
      totals[done] == weight_before(weights, states, seconds, max_pause, done)
    }

    totals[index] = before
    pause = if state.is_active { 0 } else { pause + seconds[index] }
    if state.is_active { before += weights[index] } else if pause > max_pause { before = 0 }
  }

  var rest = 0
  pause = 0
  for index, state in reverse states {
    invariant pause == pause_from(states, seconds, index)
    invariant rest == weight_from(weights, states, seconds, max_pause, index)

    // The first pass left the part of each stretch before a slice, and this one adds the rest.
    invariant every done in index..states.size {
      totals[done] == stretch_total(weights, states, seconds, max_pause, done)
    }

    pause = if state.is_active { 0 } else { pause + seconds[index] }
    if state.is_active { rest += weights[index] } else if pause > max_pause { rest = 0 }
    totals[index] = if state.is_active { totals[index] + rest } else { 0 }
  }

  totals
}
