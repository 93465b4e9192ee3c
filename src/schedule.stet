// When the line was meant to run, and what it was making.
import ./timeline { Second, Span, Timeline }

// A row of shifts.csv, breaks.csv or runs.csv, apart from its times.
pub data PlanEntry { name: Text, line: Int }

pub data Schedule {
  shifts: Timeline<PlanEntry>,
  breaks: Timeline<PlanEntry>,
  runs: Timeline<PlanEntry>,
}

// What a scheduled second is counted under. Between two runs there's no product.
pub data Slot { shift: Text, product: Text? }

pub spec fn Schedule.is_scheduled(self, second: Int) -> Bool {
  @shifts.held_at(second) is not none and @breaks.held_at(second) is none
}

pub spec fn Schedule.counts_under(self, second: Int, found: Slot?) -> Bool {
  slot = found else return not @is_scheduled(second)
  @is_scheduled(second)
    and @shifts.held_at(second)?.name == slot.shift
    and @runs.held_at(second)?.name == slot.product
}

// Returns how many of the seconds from `start` up to `end` are scheduled.
pub fn Schedule.seconds_between(self, start: Second, end: Second) -> Int {
  require start <= end

  @shifts.spans_between(start, end).sum(shift => {
    (from, to) = (max(shift.start, start), min(shift.end, end))
    to - from - @breaks.seconds_between(from, to)
  })
}

pub fn Schedule.is_empty(self) -> Bool { @seconds_between(Int.min_value(), Int.max_value()) == 0 }

// Returns the scheduled time: the shifts without their breaks, cut wherever the product changes.
pub fn Schedule.periods(self) -> Timeline<Slot> {
  claim every second: Int { @counts_under(second, result.held_at(second)) }

  var periods = Timeline<Slot>()
  first = @shifts.spans.first() else return periods
  last = @shifts.spans[@shifts.spans.size - 1]
  var start = first.start
  while start < last.end {
    invariant periods.ends_by(start)
    invariant every second: Int {
      if second < start { @counts_under(second, periods.held_at(second)) }
    }

    var end = @shifts.steady_until(start, last.end)
    end = @breaks.steady_until(start, end)
    end = @runs.steady_until(start, end)
    if @shifts.at(start) is some(shift) and @breaks.at(start) is none {
      slot = Slot { shift: shift.name, product: @runs.at(start)?.name }
      periods.push(Span { start, end, value: slot })
    }

    start = end
  }

  periods
}
