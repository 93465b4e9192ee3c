fn lengths(seconds: [Int], states: [State], max_pause: Size = 0) -> List<Int> {
  stretch_totals(seconds, states, seconds, max_pause)
}

test "every slice of a stretch gets the whole stretch's length" {
  expect lengths([1, 2, 4, 8], [:working, :working, :waiting, :working]) == [3, 3, 0, 8]
}

test "a fault or a changeover doesn't break a stretch" {
  expect lengths([1, 2, 4], [:working, each(:down, :changeover), :working]) == [7, 7, 7]
}

test "waiting, being blocked or being unlogged breaks a stretch" {
  gap: State = each(:waiting, :blocked, :unlogged)
  expect lengths([1, 2, 4], [:working, gap, :working]) == [1, 0, 4]
}

test "a pause within the limit doesn't end a stretch, and adds nothing to it" {
  gap: State = each(:waiting, :blocked, :unlogged)
  expect lengths([1, 2, 4], [:working, gap, :working], max_pause: 2) == [5, 0, 5]
  expect lengths([1, 3, 4], [:working, gap, :working], max_pause: 2) == [1, 0, 4]
}

test "a pause is measured whole, in any mix of states" {
  states: List<State> = [:down, :waiting, :unlogged, :blocked, :changeover]
  expect lengths([8, 1, 1, 1, 4], states, max_pause: 3) == [12, 0, 0, 0, 12]
  expect lengths([8, 1, 1, 1, 4], states, max_pause: 2) == [8, 0, 0, 0, 4]
}

test "each pause is judged on its own" {
  states: List<State> = [:working, :waiting, :working, :waiting, :working, :waiting, :working]
  expect lengths([1, 2, 2, 2, 4, 3, 8], states, max_pause: 2) == [7, 0, 7, 0, 7, 0, 8]
}

test "a pause is measured in seconds, whatever the weights" {
  states: List<State> = [:working, :waiting, :working]
  expect stretch_totals([1, 0, 0], states, [1, 3, 1], max_pause: 2) == [1, 0, 0]
  expect stretch_totals([1, 9, 0], states, [1, 2, 1], max_pause: 2) == [1, 0, 1]
}
