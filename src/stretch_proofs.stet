// Proves that a stretch is measured as the rule for pauses words it. Nothing here is built into the
// program.
import ./roles { Grid }
import ./states { State }
import ./stretches { pause_before, pause_from, weight_before, weight_from }

// The station is inactive in all the slices from `start` up to `end`, for longer than the limit.
spec fn is_long_pause(grid: Grid, row: [State], start: Int, end: Int) -> Bool {
  0 <= start < end <= min(row.size, grid.seconds.size)
    and (every slice in start..end { not row[slice].is_active })
    and grid.seconds[start..end].sum() > grid.max_pause
}

spec fn has_long_pause(grid: Grid, row: [State], from: Int, to: Int) -> Bool {
  any start in from..to {
    any end in from..=to { is_long_pause(grid, row, start, end) }
  }
}

// What another slice adds to this one's stretch.
spec fn added_by(grid: Grid, row: [State], slice: Int, other: Int) -> Int {
  if not 0 <= other < min(row.size, grid.seconds.size) or not row[other].is_active { return 0 }
  if has_long_pause(grid, row, min(slice, other), max(slice, other)) {
    0
  } else {
    grid.seconds[other]
  }
}

// A stretch's length is the number of active seconds that no long pause parts from it.
pub proof fn stretch_counts_active_seconds(grid: Grid, row: [State], slice: Int) {
  require row.size == grid.seconds.size, 0 <= slice < row.size, row[slice].is_active
  claim grid.stretch_in(row, slice)
    == range_list(0, row.size).sum(other => added_by(grid, row, slice, other))

  past_is_counted(grid, row, slice)
  rest_is_counted(grid, row, slice)
}

// Without --max-pause, a single inactive slice is a long pause.
pub proof fn every_pause_is_long_by_default(grid: Grid, row: [State], slice: Int) {
  require grid.max_pause == 0, row.size == grid.seconds.size, 0 <= slice < row.size
  claim is_long_pause(grid, row, slice, slice + 1) == not row[slice].is_active
}

spec fn pause_start(row: [State], end: Int) -> Int {
  require 0 <= end <= row.size
  decreases end
  claim 0 <= result <= end and (result == 0 or row[result - 1].is_active)
  claim every slice in result..end { not row[slice].is_active }

  if end == 0 or row[end - 1].is_active { end } else { pause_start(row, end - 1) }
}

spec fn pause_end(row: [State], start: Int) -> Int {
  require 0 <= start <= row.size
  decreases row.size - start
  claim start <= result <= row.size and (result == row.size or row[result].is_active)
  claim every slice in start..result { not row[slice].is_active }

  if start == row.size or row[start].is_active { start } else { pause_end(row, start + 1) }
}

proof fn pause_before_is_whole(grid: Grid, row: [State], end: Int) {
  require row.size == grid.seconds.size, 0 <= end <= row.size
  decreases end
  claim pause_before(row, grid.seconds, end) == grid.seconds[pause_start(row, end)..end].sum()
  claim every start in pause_start(row, end)..end {
    grid.seconds[start..end].sum() <= pause_before(row, grid.seconds, end)
  }

  if end > 0 { pause_before_is_whole(grid, row, end - 1) }
}

proof fn pause_from_is_whole(grid: Grid, row: [State], start: Int) {
  require row.size == grid.seconds.size, 0 <= start <= row.size
  decreases row.size - start
  claim pause_from(row, grid.seconds, start) == grid.seconds[start..pause_end(row, start)].sum()
  claim every end in start..=pause_end(row, start) {
    grid.seconds[start..end].sum() <= pause_from(row, grid.seconds, start)
  }

  if start < row.size { pause_from_is_whole(grid, row, start + 1) }
}

proof fn past_is_counted(grid: Grid, row: [State], slice: Int) {
  require row.size == grid.seconds.size, 0 <= slice <= row.size
  decreases slice
  claim weight_before(grid.seconds, row, grid.seconds, grid.max_pause, slice)
    == range_list(0, slice).sum(other => added_by(grid, row, slice, other))

  pause_before_is_whole(grid, row, slice)
  if pause_before(row, grid.seconds, slice) > grid.max_pause {
    // This pause cuts off every earlier slice.
    prove is_long_pause(grid, row, pause_start(row, slice), slice)
  } else if slice > 0 {
    past_is_counted(grid, row, slice - 1)
    prove every other in 0..slice {
      added_by(grid, row, slice, other) == added_by(grid, row, slice - 1, other)
    }
  }
}

proof fn rest_is_counted(grid: Grid, row: [State], slice: Int) {
  require row.size == grid.seconds.size, 0 <= slice <= row.size
  decreases row.size - slice
  claim weight_from(grid.seconds, row, grid.seconds, grid.max_pause, slice)
    == range_list(slice, row.size).sum(other => added_by(grid, row, slice, other))

  pause_from_is_whole(grid, row, slice)
  if pause_from(row, grid.seconds, slice) > grid.max_pause {
    // This pause cuts off every later slice.
    prove is_long_pause(grid, row, slice, pause_end(row, slice))
  } else if slice < row.size {
    rest_is_counted(grid, row, slice + 1)
    sum_same(
      range_list(slice + 1, row.size),
      other => added_by(grid, row, slice, other),
      other => added_by(grid, row, slice + 1, other),
    )
  }
}
