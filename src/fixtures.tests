// Helpers that let a test draw its input, with one item for each second from 0.
import tzdata
import zone
import ./analysis { Analysis, analyze }
import ./schedule { PlanEntry, Schedule }
import ./states { History, State }
import ./summary { Summary, summarize }
import ./timeline { Span, Timeline }

// Joins equal neighbors into one span, and leaves a gap for each none.
pub fn timeline_of<T: Equal + Copy>(seconds: [T?]) -> Timeline<T> {
  var drawn = Timeline<T>(), start = 0
  for second, held in seconds {
    end = second + 1
    if end < seconds.size and seconds[end] == held { continue }
    if held is some(value) { drawn.push(Span { start, end, value }) }
    start = end
  }

  drawn
}

// Each letter is a name, and a space is a gap.
pub fn named(picture: Str) -> Timeline<Text> {
  timeline_of<Text>(picture.char_list().map(letter => name_of(letter)))
}

fn name_of(letter: Char) -> Text? {
  if letter == ' ' { none } else { "{letter}" }
}

// The rows are numbered as in a file that has a header, and is in order of time.
fn entries(picture: Str) -> Timeline<PlanEntry> {
  var rows = Timeline<PlanEntry>()
  for index, span in named(picture).spans {
    entry = PlanEntry { name: span.value, line: index + 2 }
    rows.push(Span { start: span.start, end: span.end, value: entry })
  }

  rows
}

pub fn schedule_of(shifts: Str, breaks: Str, runs: Str = "") -> Schedule {
  Schedule { shifts: entries(shifts), breaks: entries(breaks), runs: entries(runs) }
}

table drawn_state(mark: Char) -> State? {
  '#'  => :working
  '.'  => :waiting
  '>'  => :blocked
  '!'  => :down
  'c'  => :changeover
  '?'  => :unlogged
  else => none
}

pub fn history(picture: Str) -> History {
  timeline_of<State>(picture.char_list().map(mark => drawn_state(mark)))
}

pub fn analysis_of(
  shifts: Str,
  breaks: Str,
  runs: Str,
  stations: [Str],
  max_pause: Size = 0,
) -> Analysis {
  schedule = schedule_of(shifts, breaks, runs)
  analyze(schedule, stations.map(picture => history(picture)), max_pause)
}

pub fn denmark() -> zone.Zone { tzdata.load("Europe/Copenhagen") else panic("it's built in") }

pub fn summary_of(shifts: Str, breaks: Str, stations: [Str]) -> Summary {
  analysis = analysis_of(shifts, breaks, "", stations)
  summarize(analysis, List.filled_by(analysis.slices.spans.size, slice => Size(slice)))
}
