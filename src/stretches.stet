// Measures one station's unbroken active stretches. Each list has an item for each slice.
import ./states { State }

// The weight of the active slices that lead up to this position without a gap.
pub spec fn weight_before(weights: [Int], states: [State], index: Int) -> Int {
  decreases index
  claim if weights.all(weight => weight >= 0) { result >= 0 }

  if not 0 < index <= min(weights.size, states.size) or not states[index - 1].is_active { return 0 }
  weight_before(weights, states, index - 1) + weights[index - 1]
}

// The weight of the active slices that go on from this position without a gap.
pub spec fn weight_from(weights: [Int], states: [State], index: Int) -> Int {
  decreases states.size - index
  claim if weights.all(weight => weight >= 0) { result >= 0 }

  if not 0 <= index < min(weights.size, states.size) or not states[index].is_active { return 0 }
  weights[index] + weight_from(weights, states, index + 1)
}

// The weight of the whole stretch that a slice is in, or 0 if the station isn't active there.
pub spec fn stretch_total(weights: [Int], states: [State], index: Int) -> Int {
  if not 0 <= index < states.size or not states[index].is_active { return 0 }
  weight_before(weights, states, index) + weight_from(weights, states, index)
}

// With the slices' seconds as the weights, this gives the length of each slice's stretch.
pub fn stretch_totals(weights: [Int], states: [State]) -> List<Int> {
  require weights.size == states.size
  claim result.size == states.size
  claim every index, total in result { total == stretch_total(weights, states, index) }

  var totals = List.filled(states.size, 0), before = 0
  for index, state in states {
    invariant before == weight_before(weights, states, index)
    invariant every done in 0..index { totals[done] == weight_before(weights, states, done) }

    totals[index] = before
    before = if state.is_active { before + weights[index] } else { 0 }
  }

  var rest = 0
  for index, state in reverse states {
    invariant rest == weight_from(weights, states, index)

    // The first pass left the part of each stretch before a slice, and this one adds the rest.
    invariant every done in index..states.size {
      totals[done] == stretch_total(weights, states, done)
    }

    rest = if state.is_active { rest + weights[index] } else { 0 }
    totals[index] = if state.is_active { totals[index] + rest } else { 0 }
  }

  totals
}

test "every slice of a stretch gets the whole stretch's length" {
  expect stretch_totals([1, 2, 4, 8], [:working, :working, :waiting, :working]) == [3, 3, 0, 8]
}

test "a fault or a changeover doesn't break a stretch" {
  expect stretch_totals([1, 2, 4], [:working, each(:down, :changeover), :working]) == [7, 7, 7]
}

test "waiting, being blocked or being unlogged breaks a stretch" {
  gap: State = each(:waiting, :blocked, :unlogged)
  expect stretch_totals([1, 2, 4], [:working, gap, :working]) == [1, 0, 4]
}
