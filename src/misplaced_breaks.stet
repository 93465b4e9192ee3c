// A break with a mistyped date misses its shift, or swallows another. It may also be meant, as on a
// holiday, so this is a warning.
import ./schedule { Schedule }
import ./timeline { Span, Timeline }

// The break shares no second with any shift, or has every second of one.
spec fn fits_no_shift(span: Span<Text>, shifts: Timeline<Text>) -> Bool {
  (every second in span.start..span.end { shifts.held_at(second) is none })
    or any shift in shifts.spans {
      every second in shift.start..shift.end { span.covers(second) }
    }
}

fn is_misplaced(span: Span<Text>, shifts: Timeline<Text>) -> Bool {
  claim result == fits_no_shift(span, shifts)

  touched = shifts.spans_between(span.start, span.end)
  touched.is_empty() or touched.any(shift => span.start <= shift.start and shift.end <= span.end)
}

data Misplaced { count: Int, first_line: Int }

// The positions of the breaks to warn of.
spec fn suspects(schedule: Schedule) -> [Int] {
  breaks = schedule.breaks.spans
  range_list(0, breaks.size).filter(index => fits_no_shift(breaks[index], schedule.shifts))
}

fn find(schedule: Schedule, lines: [Int]) -> Misplaced? {
  require lines.size == schedule.breaks.spans.size
  claim (result is none) == suspects(schedule).is_empty()
  claim if result is some(found) {
    found.count == suspects(schedule).size
      and (any index in suspects(schedule) { lines[index] == found.first_line })
      and every index in suspects(schedule) { found.first_line <= lines[index] }
  }

  positions = List.filled_by(lines.size, index => index)
  misplaced = positions.filter(index => is_misplaced(schedule.breaks.spans[index], schedule.shifts))
  prove positions == range_list(0, lines.size)
  proof filter_same(
    positions,
    index => is_misplaced(schedule.breaks.spans[index], schedule.shifts),
    index => fits_no_shift(schedule.breaks.spans[index], schedule.shifts),
  )
  prove misplaced == suspects(schedule)
  Misplaced { count: misplaced.size, first_line: try misplaced.map(index => lines[index]).min() }
}

// `lines` has each break's line in breaks.csv.
pub fn warning(schedule: Schedule, lines: [Int]) -> Text? {
  claim (result is none) == suspects(schedule).is_empty()

  found = try find(schedule, lines)
  "Check the dates of any break that touches no shift or covers a whole one. "
    + "breaks.csv has {found.count}, first at line {found.first_line}."
}
