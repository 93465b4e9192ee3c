// Cuts the scheduled time into slices, within which no station changes its state. Breaks and the
// time between shifts have no slices, so nothing that's built on these can count them.
import ./schedule { Slot }
import ./states { History, State, state_at }
import ./timeline { Second, Span, Timeline }

// A slice's value is the position of the period that it was cut from.
pub type TimeSlice = Span<Size>

pub spec fn is_steady(history: History, start: Int, end: Int) -> Bool {
  every second in start..end { state_at(history, second) == state_at(history, start) }
}

fn all_steady_until(histories: [History], start: Second, limit: Second) -> Second {
  require start < limit
  claim start < result <= limit
  claim every history in histories { is_steady(history, start, result) }

  var end = limit
  for history in histories { end = history.steady_until(start, end) }
  end
}

pub spec fn is_cut_from(slice: TimeSlice, periods: [Span<Slot>]) -> Bool {
  periods.get(slice.value) is some(period)
    and period.start <= slice.start
    and slice.end <= period.end
}

pub fn cut(periods: Timeline<Slot>, histories: [History]) -> Timeline<Size> {
  claim every slice in result.spans { is_cut_from(slice, periods.spans) }
  claim every second: Int {
    if periods.held_at(second) is not none { result.held_at(second) is not none }
  }

  claim every slice in result.spans {
    every history in histories { is_steady(history, slice.start, slice.end) }
  }

  var slices = Timeline<Size>()
  for index, period in periods.spans {
    var start = period.start
    while start < period.end {
      end = all_steady_until(histories, start, period.end)
      slices.push(Span { start, end, value: index })
      start = end
    }
  }

  slices
}

// Returns a station's state in each slice.
pub fn states_in(slices: [TimeSlice], history: History) -> List<State> {
  claim result.size == slices.size
  claim every index, slice in slices { result[index] == state_at(history, slice.start) }

  slices.map(slice => history.at(slice.start) else State.unlogged)
}
