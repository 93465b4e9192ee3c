// Joins the schedule to the stations' histories, giving each station's state and role at each
// moment.
import ./roles { Grid, Role }
import ./schedule { Schedule, Slot }
import ./slices { TimeSlice, cut, is_cut_from, states_in }
import ./states { History, state_at }
import ./timeline { Timeline }

pub type Analysis {
  pub readonly periods: Timeline<Slot>,
  pub readonly slices: Timeline<Size>,
  pub readonly grid: Grid,
  pub readonly roles: List<List<Role>>,  // This is indexed as `roles[station][slice]`.
}
  claim @grid.seconds.size == @slices.spans.size and @roles.size == @grid.states.size
  claim every row in @roles { row.size == @slices.spans.size }
  claim every index, slice in @slices.spans {
    is_cut_from(slice, @periods.spans) and @grid.seconds[index] == slice.end - slice.start
  }

  // The bottleneck is the station with the longest active stretch.
  claim every station, row in @roles {
    every index, role in row { role.is_bottleneck == @grid.is_longest(station, index) }
  }

// The histories are in the line's order, from its first station to its last.
pub fn analyze(schedule: Schedule, histories: [History], max_pause: Size) -> Analysis {
  claim result.roles.size == histories.size
  claim result.grid.max_pause == max_pause

  // The slices cover the scheduled seconds and no others, each under its own shift and product.
  claim every second: Int {
    if schedule.is_scheduled(second) { result.slices.held_at(second) is not none }
  }

  claim every slice in result.slices.spans {
    every second in slice.start..slice.end {
      schedule.counts_under(second, result.periods.spans[slice.value].value)
    }
  }

  // At every second of a slice, a station's state is the one in its history.
  claim every station, history in histories {
    every index, slice in result.slices.spans {
      every second in slice.start..slice.end {
        result.grid.states[station][index] == state_at(history, second)
      }
    }
  }

  // Nobody is blamed for a break, for time that they didn't log, or for waiting on the others.
  claim every station, history in histories {
    every index, slice in result.slices.spans {
      every second in slice.start..slice.end {
        if result.roles[station][index] is not :bystander {
          schedule.breaks.held_at(second) is none
            and history.held_at(second) is some(:working | :down | :changeover)
        }
      }
    }
  }

  periods = schedule.periods()
  pieces = cut(periods, histories)
  grid = Grid(
    pieces.spans.map(slice => slice.seconds()),
    histories.map(history => states_in(pieces.spans, history)),
    max_pause,
  )
  assigned = grid.roles()
  Analysis { periods, slices: pieces, grid, roles: assigned }
}

pub fn Analysis.slot(self, slice: TimeSlice) -> read Slot { @periods.spans[slice.value].value }
