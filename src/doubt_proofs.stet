// Proves that the rule for doubting a leader does its job. Nothing here is built into the program.
import ./analysis { Analysis }
import ./bounds { is_longest_if, least, most, stretch_if, time_if }
import ./csv_report { verdict_cell }
import ./guesses { Guess, at_best, at_worst, filled_in }
import ./roles { Grid, has_slices }
import ./sections { Section, has_sections, sections_of }
import ./states { State }
import ./stretches { pause_before, pause_from, weight_before, weight_from }
import ./verdict { verdicts_of }

// How many scheduled seconds come before a slice.
pub spec fn start_of(log: Grid, slice: Int) -> Int {
  require 0 <= slice <= log.seconds.size
  claim 0 <= result <= log.seconds.sum()

  log.seconds[..slice].sum()
}

// `truth` has a slice for each scheduled second, so a station can change state inside a dropout. It
// agrees with whatever was logged, and may have any state elsewhere. Both allow the same pauses.
pub spec fn could_be(truth: Grid, log: Grid) -> Bool {
  truth.states.size == log.states.size
    and truth.max_pause == log.max_pause
    and truth.seconds.size == log.seconds.sum()
    and (every length in truth.seconds { length == 1 })
    and every station, row in log.states {
      every slice, state in row {
        every now in start_of(log, slice)..start_of(log, slice + 1) {
          state is :unlogged or truth.states[station][now] == state
        }
      }
    }
}

spec fn true_time_in(truth: Grid, log: Grid, slice: Int, station: Int) -> Int {
  require could_be(truth, log), 0 <= station < log.states.size, 0 <= slice < log.seconds.size

  range_list(start_of(log, slice), start_of(log, slice + 1))
    .count(now => truth.is_longest(station, now))
}

// A station's real bottleneck time, in the seconds that the chosen slices of the log cover.
spec fn true_time(truth: Grid, log: Grid, chosen: [Size], station: Int) -> Int {
  require could_be(truth, log), 0 <= station < log.states.size
  require has_slices(log, chosen)

  chosen.sum(slice => true_time_in(truth, log, slice, station))
}

// A station that's named with no word of doubt would still lead alone, whatever the stations did in
// their unlogged seconds.
pub proof fn plain_leader_really_leads(
  truth: Grid,
  log: Grid,
  sections: [Section],
  index: Size,
  leader: Int,
  rival: Int,
) {
  require could_be(truth, log), index < sections.size
  require has_sections(log, sections)
  require verdicts_of(log, sections)[index] is :clear(named) and named == leader
  require 0 <= rival < log.states.size, rival != leader
  claim true_time(truth, log, sections[index].slices, leader)
    > true_time(truth, log, sections[index].slices, rival)

  // The leader had no less than its least.
  time_is_bounded(truth, log, sections[index].slices, leader)

  // The rival had no more than its most.
  time_is_bounded(truth, log, sections[index].slices, rival)
}

// So would a station that's marked `main` in CSV.
pub proof fn main_station_really_leads(
  truth: Grid,
  log: Grid,
  sections: [Section],
  index: Size,
  marked: Size,
  rival: Int,
) {
  require could_be(truth, log), index < sections.size
  require has_sections(log, sections)
  require verdict_cell(verdicts_of(log, sections)[index], marked) == "main"
  require 0 <= rival < log.states.size, rival != marked
  claim true_time(truth, log, sections[index].slices, marked)
    > true_time(truth, log, sections[index].slices, rival)

  plain_leader_really_leads(truth, log, sections, index, marked, rival)
}

proof fn time_is_bounded(truth: Grid, log: Grid, chosen: [Size], station: Int) {
  require could_be(truth, log), 0 <= station < log.states.size
  require has_slices(log, chosen)
  claim least(log, chosen, station)
    <= true_time(truth, log, chosen, station)
    <= most(log, chosen, station)

  if chosen.last() is some(slice) {
    time_is_bounded(truth, log, chosen[..chosen.size - 1], station)
    slice_is_bounded(truth, log, station, slice)
  }
}

proof fn slice_is_bounded(truth: Grid, log: Grid, station: Int, slice: Int) {
  require could_be(truth, log), 0 <= station < log.states.size, 0 <= slice < log.seconds.size
  claim 0 <= true_time_in(truth, log, slice, station) <= log.seconds[slice]
  claim if is_longest_if(log, station, slice, at_worst) {
    true_time_in(truth, log, slice, station) == log.seconds[slice]
  }

  claim if not is_longest_if(log, station, slice, at_best) {
    true_time_in(truth, log, slice, station) == 0
  }

  prove every now in start_of(log, slice)..start_of(log, slice + 1) {
    if truth.is_longest(station, now) {
      is_longest_if(log, station, slice, at_best)
    } else {
      not is_longest_if(log, station, slice, at_worst)
    }
  } by {
    role_is_bounded(truth, log, station, slice, now)
  }
}

pub spec fn is_in_slice(log: Grid, slice: Int, now: Int) -> Bool {
  0 <= slice < log.seconds.size and start_of(log, slice) <= now < start_of(log, slice + 1)
}

// The heart of the proof: a real stretch is no shorter than if every dropout had been waiting, and
// no longer than if every dropout had been working.
pub proof fn role_is_bounded(truth: Grid, log: Grid, station: Int, slice: Int, now: Int) {
  require could_be(truth, log), 0 <= station < log.states.size, is_in_slice(log, slice, now)
  claim if is_longest_if(log, station, slice, at_worst) { truth.is_longest(station, now) }
  claim if truth.is_longest(station, now) { is_longest_if(log, station, slice, at_best) }

  prove every other in 0..log.states.size {
    stretch_if(log, other, slice, :waiting)
      <= truth.stretch(other, now)
      <= stretch_if(log, other, slice, :working)
  } by {
    past_is_bounded(truth, log, other, slice, now)
    rest_is_bounded(truth, log, other, slice, now)
  }
}

// The part of a filled-in pause that has gone by at the end of this second.
spec fn past_pause_if(log: Grid, station: Int, slice: Int, now: Int, filling: State) -> Int {
  row = filled_in(log.states[station], filling)
  if row[slice].is_active { return 0 }
  pause_before(row, log.seconds, slice) + now + 1 - start_of(log, slice)
}

// The part of a filled-in stretch that has gone by then.
spec fn past_if(log: Grid, station: Int, slice: Int, now: Int, filling: State) -> Int {
  if past_pause_if(log, station, slice, now, filling) > log.max_pause { return 0 }
  row = filled_in(log.states[station], filling)
  own = if row[slice].is_active { now + 1 - start_of(log, slice) } else { 0 }
  weight_before(log.seconds, row, log.seconds, log.max_pause, slice) + own
}

// The part of a filled-in pause that's left at the start of this second.
spec fn rest_pause_if(log: Grid, station: Int, slice: Int, now: Int, filling: State) -> Int {
  row = filled_in(log.states[station], filling)
  if row[slice].is_active { return 0 }
  start_of(log, slice + 1) - now + pause_from(row, log.seconds, slice + 1)
}

// The part of a filled-in stretch that's left then.
spec fn rest_if(log: Grid, station: Int, slice: Int, now: Int, filling: State) -> Int {
  if rest_pause_if(log, station, slice, now, filling) > log.max_pause { return 0 }
  row = filled_in(log.states[station], filling)
  own = if row[slice].is_active { start_of(log, slice + 1) - now } else { 0 }
  own + weight_from(log.seconds, row, log.seconds, log.max_pause, slice + 1)
}

// More active seconds can only shorten a pause, and so can only lengthen a stretch.
proof fn past_is_bounded(truth: Grid, log: Grid, station: Int, slice: Int, now: Int) {
  require could_be(truth, log), 0 <= station < log.states.size, is_in_slice(log, slice, now)
  decreases now
  claim past_pause_if(log, station, slice, now, :working)
    <= pause_before(truth.states[station], truth.seconds, now + 1)
    <= past_pause_if(log, station, slice, now, :waiting)
  claim past_if(log, station, slice, now, :waiting)
    <= weight_before(truth.seconds, truth.states[station], truth.seconds, truth.max_pause, now + 1)
    <= past_if(log, station, slice, now, :working)

  if now > start_of(log, slice) {
    past_is_bounded(truth, log, station, slice, now - 1)
  } else if slice > 0 {
    past_is_bounded(truth, log, station, slice - 1, now - 1)
  }
}

proof fn rest_is_bounded(truth: Grid, log: Grid, station: Int, slice: Int, now: Int) {
  require could_be(truth, log), 0 <= station < log.states.size, is_in_slice(log, slice, now)
  decreases truth.seconds.size - now
  claim rest_pause_if(log, station, slice, now, :working)
    <= pause_from(truth.states[station], truth.seconds, now)
    <= rest_pause_if(log, station, slice, now, :waiting)
  claim rest_if(log, station, slice, now, :waiting)
    <= weight_from(truth.seconds, truth.states[station], truth.seconds, truth.max_pause, now)
    <= rest_if(log, station, slice, now, :working)

  if now + 1 < start_of(log, slice + 1) {
    rest_is_bounded(truth, log, station, slice, now + 1)
  } else if slice + 1 < log.seconds.size {
    rest_is_bounded(truth, log, station, slice + 1, now + 1)
  }
}

pub spec fn is_fully_logged(log: Grid) -> Bool {
  every row in log.states {
    every state in row { state is not :unlogged }
  }
}

// Where no scheduled second is unlogged, no leader is doubted.
pub proof fn full_log_leaves_no_leader_in_doubt(
  analysis: Analysis,
  sections: [Section],
  index: Size,
) {
  require is_fully_logged(analysis.grid), index < sections.size
  require sections_of(analysis) returns _, identical(sections, sections_of(analysis))
  claim if verdicts_of(analysis.grid, sections) returns verdicts {
    verdicts[index] is not :doubtful(_)
  }

  spec section = sections[index]
  prove every station, tally in section.summary.tallies {
    least(analysis.grid, section.slices, station) == tally.sole + tally.shifting
      and most(analysis.grid, section.slices, station) == tally.sole + tally.shifting
  } by {
    guesses_change_nothing(analysis, section.slices, station, at_worst)  // the least
    guesses_change_nothing(analysis, section.slices, station, at_best)   // the most
  }
}

proof fn guesses_change_nothing(analysis: Analysis, chosen: [Size], station: Int, guess: Guess) {
  require is_fully_logged(analysis.grid), 0 <= station < analysis.roles.size
  require has_slices(analysis.grid, chosen)
  claim time_if(analysis.grid, chosen, station, guess)
    == chosen.sum(slice => if analysis.roles[station][slice].is_bottleneck {
      analysis.grid.seconds[slice]
    } else {
      0
    })

  prove every row in analysis.grid.states {
    filled_in(row, guess.own) == row and filled_in(row, guess.others) == row
  }
}
