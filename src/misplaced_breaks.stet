// A break with a mistyped date misses its shift, or swallows another. It may also be meant, as on a
// holiday, so this is a warning.
import ./schedule { PlanEntry, Schedule }
import ./timeline { Span, Timeline }

// The break shares no second with any shift, or has every second of one.
spec fn fits_no_shift(span: Span<PlanEntry>, shifts: Timeline<PlanEntry>) -> Bool {
  (every second in span.start..span.end { shifts.held_at(second) is none })
    or any shift in shifts.spans {
      every second in shift.start..shift.end { span.covers(second) }
    }
}

fn is_misplaced(span: Span<PlanEntry>, shifts: Timeline<PlanEntry>) -> Bool {
  claim result == fits_no_shift(span, shifts)

  touched = shifts.spans_between(span.start, span.end)
  touched.is_empty() or touched.any(shift => span.start <= shift.start and shift.end <= span.end)
}

data Misplaced { count: Int, first_line: Int }

// The breaks to warn of.
spec fn suspects(schedule: Schedule) -> [Span<PlanEntry>] {
  schedule.breaks.spans.filter(span => fits_no_shift(span, schedule.shifts))
}

fn find(schedule: Schedule) -> Misplaced? {
  claim (result is none) == suspects(schedule).is_empty()
  claim if result is some(found) {
    found.count == suspects(schedule).size
      and (any span in suspects(schedule) { span.value.line == found.first_line })
      and every span in suspects(schedule) { found.first_line <= span.value.line }
  }

  misplaced = schedule.breaks.spans.filter(span => is_misplaced(span, schedule.shifts))
  proof filter_same(
    schedule.breaks.spans,
    span => is_misplaced(span, schedule.shifts),
    span => fits_no_shift(span, schedule.shifts),
  )
  Misplaced { count: misplaced.size, first_line: try misplaced.map(span => span.value.line).min() }
}

pub fn warning(schedule: Schedule) -> Text? {
  claim (result is none) == suspects(schedule).is_empty()

  found = try find(schedule)
  "Check the dates of any break that touches no shift or covers a whole one. "
    + "breaks.csv has {found.count}, first at line {found.first_line}."
}
