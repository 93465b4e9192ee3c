// Reads and writes times as the factory's clocks show them.
import zone { Zone }
import ./timeline { Second }

// An ambiguous time comes with the way to write each of the two that it could be.
pub type TimeProblem = unreadable | ambiguous(first: Text, second: Text) | skipped

pub fn TimeProblem.message(self) -> Text {
  match self {
    :unreadable => "isn't a date and time like 2027-01-04 06:00:00"
    :ambiguous(first, second) => "came twice as the clocks went back, "
      + "so write \"{first}\" for the first or \"{second}\" for the second"
    :skipped => "was skipped as the clocks went forward"
  }
}

const exact_pattern: Str = "%F %T%.f%:z"

// Danish spreadsheets put the day first.
const day_first_patterns: List<Text> = [
  "%d-%m-%Y %H:%M:%S%.f",
  "%d-%m-%Y %H:%M",
  "%d.%m.%Y %H.%M.%S",
  "%d.%m.%Y %H.%M",
]

// Those patterns would also take one digit for the minutes or seconds, and read 14.3 as 14:03.
fn has_whole_clock(day_first: Str) -> Bool {
  runs = day_first.bytes.split_where(byte => not byte.is_digit())
  widths = runs.map(digits => digits.size).filter(width => width > 0)
  widths is [_, _, 4, _, 2] | [_, _, 4, _, 2, 2, ..]
}

fn parse_written(text: Str) -> zone.ParsedTime? {
  // A date alone is refused, since an end could mean either of that day's midnights.
  if text.has(':') and zone.parse_iso8601(text) is some(written) { return written }
  if not has_whole_clock(text) { return none }
  for pattern in day_first_patterns {
    if zone.parse(pattern, text) is some(written) { return written }
  }

  none
}

pub fn parse(text: Str, local: Zone) -> Moment {
  written = parse_written(text) else fail TimeProblem.unreadable
  match written.moment_in(local) {
    :unique(moment) => moment
    :ambiguous(first, second) => fail TimeProblem.ambiguous(
      local.format(exact_pattern, first),
      local.format(exact_pattern, second),
    )
    :skipped(_, _) => fail TimeProblem.skipped
  }
}

// Times are rounded, and never lengths, so that the lengths still add up.
pub fn second_of(moment: Moment) -> Second { moment.micros().floor_div(1_000_000) }

pub fn format(second: Second, local: Zone) -> Text {
  local.format("%F %T%:z", Moment.from_seconds(second))
}
