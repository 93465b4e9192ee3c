// Proves that the rule for doubting the advice of --gain does its job. Nothing here is built into
// the program.
import ./doubt_proofs { could_be, is_fully_logged, role_is_bounded, start_of }
import ./gain { Arms, estimates_of }
import ./gain_rule {
  is_limiting_if, limiting_if, saved_from, saved_if, saved_in_part_if, slack_if, slacks_if,
}
import ./guesses { Guess, as_logged, at_best, at_worst }
import ./roles { Grid, has_slices }
import ./sections { Scope, Section, has_sections, parts_in }

spec fn really_limits(truth: Grid, station: Int, now: Int) -> Bool {
  truth.is_longest(station, now) and truth.states[station][now] is :working
}

spec fn true_limiting_in(truth: Grid, log: Grid, slice: Int, station: Int) -> Int {
  require could_be(truth, log), 0 <= station < log.states.size, 0 <= slice < log.seconds.size

  range_list(start_of(log, slice), start_of(log, slice + 1))
    .count(now => really_limits(truth, station, now))
}

spec fn true_slack_in(truth: Grid, log: Grid, slice: Int, station: Int, other: Int) -> Int {
  require could_be(truth, log), 0 <= station < log.states.size, 0 <= slice < log.seconds.size
  require 0 <= other < log.states.size

  range_list(start_of(log, slice), start_of(log, slice + 1)).count(
    now => really_limits(truth, station, now) and truth.states[other][now] is :waiting | :blocked
  )
}

spec fn true_limiting(truth: Grid, log: Grid, chosen: [Size], station: Int) -> Int {
  require could_be(truth, log), has_slices(log, chosen), 0 <= station < log.states.size

  chosen.sum(slice => true_limiting_in(truth, log, slice, station))
}

spec fn true_slack(truth: Grid, log: Grid, chosen: [Size], station: Int, other: Int) -> Int {
  require could_be(truth, log), has_slices(log, chosen), 0 <= station < log.states.size
  require 0 <= other < log.states.size

  chosen.sum(slice => true_slack_in(truth, log, slice, station, other))
}

spec fn true_slacks(truth: Grid, log: Grid, chosen: [Size], station: Int) -> [Int] {
  require could_be(truth, log), has_slices(log, chosen), 0 <= station < log.states.size

  range_list(0, log.states.size).map(other => true_slack(truth, log, chosen, station, other))
}

spec fn true_saved_in_part(truth: Grid, log: Grid, chosen: [Size], station: Int, arms: Int) -> Int {
  require could_be(truth, log), has_slices(log, chosen), 0 <= station < log.states.size

  limiting = true_limiting(truth, log, chosen, station)
  saved_from(station, arms, limiting, true_slacks(truth, log, chosen, station))
}

// What Saved would have been, if all that really happened had been logged.
spec fn true_saved(
  truth: Grid,
  log: Grid,
  sections: [Section],
  scope: Scope,
  station: Int,
  arms: Int,
) -> Int {
  require could_be(truth, log), has_sections(log, sections), 0 <= station < log.states.size

  parts_in(sections, scope)
    .sum(part => true_saved_in_part(truth, log, sections[part].slices, station, arms))
}

// A station that's advised alone with no word of doubt would still save the most, alone, whatever
// happened in the unlogged seconds.
pub proof fn plain_advice_really_saves_most(
  truth: Grid,
  log: Grid,
  sections: [Section],
  arms: [Arms],
  index: Size,
  leader: Int,
  rival: Int,
) {
  require could_be(truth, log), has_sections(log, sections)
  require arms.size == log.states.size, index < sections.size
  require estimates_of(log, sections, arms)[index].advice is :clear(named) and named == leader
  require 0 <= rival < arms.size, rival != leader
  claim true_saved(truth, log, sections, sections[index].scope, leader, arms[leader])
    > true_saved(truth, log, sections, sections[index].scope, rival, arms[rival])

  // The leader would save no less than its least.
  saved_is_bounded(truth, log, sections, sections[index].scope, leader, arms[leader])

  // The rival would save no more than its most.
  saved_is_bounded(truth, log, sections, sections[index].scope, rival, arms[rival])
}

proof fn saved_is_bounded(
  truth: Grid,
  log: Grid,
  sections: [Section],
  scope: Scope,
  station: Int,
  arms: Int,
) {
  require could_be(truth, log), has_sections(log, sections), 0 <= station < log.states.size
  claim saved_if(log, sections, scope, station, arms, at_worst)
    <= true_saved(truth, log, sections, scope, station, arms)
    <= saved_if(log, sections, scope, station, arms, at_best)

  prove every part in parts_in(sections, scope) {
    saved_in_part_if(log, sections[part].slices, station, arms, at_worst)
      <= true_saved_in_part(truth, log, sections[part].slices, station, arms)
      <= saved_in_part_if(log, sections[part].slices, station, arms, at_best)
  } by {
    part_is_bounded(truth, log, sections[part].slices, station, arms)
  }

  sum_le(
    parts_in(sections, scope),
    part => saved_in_part_if(log, sections[part].slices, station, arms, at_worst),
    part => true_saved_in_part(truth, log, sections[part].slices, station, arms),
  )
}

proof fn part_is_bounded(truth: Grid, log: Grid, chosen: [Size], station: Int, arms: Int) {
  require could_be(truth, log), has_slices(log, chosen), 0 <= station < log.states.size
  claim saved_in_part_if(log, chosen, station, arms, at_worst)
    <= true_saved_in_part(truth, log, chosen, station, arms)
    <= saved_in_part_if(log, chosen, station, arms, at_best)

  limiting_is_bounded(truth, log, chosen, station)
  prove every other in 0..log.states.size {
    slack_if(log, chosen, station, other, at_worst)
      <= true_slack(truth, log, chosen, station, other)
      <= slack_if(log, chosen, station, other, at_best)
  } by {
    slack_is_bounded(truth, log, chosen, station, other)
  }

  // The prover can do without the rest, which is kept to explain why the claim holds.
  spec limiting = true_limiting(truth, log, chosen, station)
  spec slacks = true_slacks(truth, log, chosen, station)

  // The true limiting time and slacks are no less than at worst, and so nor is the true Saved.
  more_saves_no_less(
    station,
    arms,
    limiting_if(log, chosen, station, at_worst),
    slacks_if(log, chosen, station, at_worst),
    limiting,
    slacks,
  )

  // They're no more than at best, and so nor is the true Saved.
  more_saves_no_less(
    station,
    arms,
    limiting,
    slacks,
    limiting_if(log, chosen, station, at_best),
    slacks_if(log, chosen, station, at_best),
  )
}

// The heart of the proof: Saved never falls as the limiting time and the slacks grow.
proof fn more_saves_no_less(
  station: Int,
  arms: Int,
  limiting: Int,
  slacks: [Int],
  more_limiting: Int,
  more_slacks: [Int],
) {
  require 0 <= limiting <= more_limiting, slacks.size == more_slacks.size
  require every other, slack in slacks { slack <= more_slacks[other] }
  claim saved_from(station, arms, limiting, slacks)
    <= saved_from(station, arms, more_limiting, more_slacks)
}

proof fn limiting_is_bounded(truth: Grid, log: Grid, chosen: [Size], station: Int) {
  require could_be(truth, log), has_slices(log, chosen), 0 <= station < log.states.size
  claim 0
    <= limiting_if(log, chosen, station, at_worst)
    <= true_limiting(truth, log, chosen, station)
    <= limiting_if(log, chosen, station, at_best)

  if chosen.last() is some(slice) {
    limiting_is_bounded(truth, log, chosen[..chosen.size - 1], station)
    seconds_are_bounded(truth, log, station, slice)
    spec seconds = true_limiting_in(truth, log, slice, station)
    prove if is_limiting_if(log, station, slice, at_worst) { seconds == log.seconds[slice] }
  }
}

proof fn slack_is_bounded(truth: Grid, log: Grid, chosen: [Size], station: Int, other: Int) {
  require could_be(truth, log), has_slices(log, chosen), 0 <= station < log.states.size
  require 0 <= other < log.states.size
  claim slack_if(log, chosen, station, other, at_worst)
    <= true_slack(truth, log, chosen, station, other)
    <= slack_if(log, chosen, station, other, at_best)

  if chosen.last() is some(slice) {
    slack_is_bounded(truth, log, chosen[..chosen.size - 1], station, other)
    seconds_are_bounded(truth, log, station, slice)
  }
}

proof fn seconds_are_bounded(truth: Grid, log: Grid, station: Int, slice: Int) {
  require could_be(truth, log), 0 <= station < log.states.size, 0 <= slice < log.seconds.size
  claim every now in start_of(log, slice)..start_of(log, slice + 1) {
    if really_limits(truth, station, now) {
      is_limiting_if(log, station, slice, at_best)
    } else {
      not is_limiting_if(log, station, slice, at_worst)
    }
  } by {
    role_is_bounded(truth, log, station, slice, now)
  }
}

// Where no scheduled second is unlogged, no advice is doubted.
pub proof fn full_log_leaves_no_advice_in_doubt(
  log: Grid,
  sections: [Section],
  arms: [Arms],
  index: Size,
) {
  require is_fully_logged(log), has_sections(log, sections)
  require arms.size == log.states.size, index < sections.size
  claim if estimates_of(log, sections, arms) returns estimates {
    estimates[index].advice is not :doubtful(_)
  }

  spec scope = sections[index].scope
  prove every station, count in arms {
    saved_if(log, sections, scope, station, count, at_worst)
      == saved_if(log, sections, scope, station, count, as_logged)
      == saved_if(log, sections, scope, station, count, at_best)
  } by {
    guess_changes_no_total(log, sections, scope, station, count, at_worst)
    guess_changes_no_total(log, sections, scope, station, count, at_best)
  }
}

proof fn guess_changes_no_total(
  log: Grid,
  sections: [Section],
  scope: Scope,
  station: Int,
  arms: Int,
  guess: Guess,
) {
  require is_fully_logged(log), has_sections(log, sections), 0 <= station < log.states.size
  claim saved_if(log, sections, scope, station, arms, guess)
    == saved_if(log, sections, scope, station, arms, as_logged)

  prove every section in sections {
    saved_in_part_if(log, section.slices, station, arms, guess)
      == saved_in_part_if(log, section.slices, station, arms, as_logged)
  } by {
    guess_changes_no_part(log, section.slices, station, arms, guess)
  }

  sum_same(
    parts_in(sections, scope),
    part => saved_in_part_if(log, sections[part].slices, station, arms, guess),
    part => saved_in_part_if(log, sections[part].slices, station, arms, as_logged),
  )
}

proof fn guess_changes_no_part(log: Grid, chosen: [Size], station: Int, arms: Int, guess: Guess) {
  require is_fully_logged(log), has_slices(log, chosen), 0 <= station < log.states.size
  claim saved_in_part_if(log, chosen, station, arms, guess)
    == saved_in_part_if(log, chosen, station, arms, as_logged)

  prove every slice in chosen {
    is_limiting_if(log, station, slice, guess) == is_limiting_if(log, station, slice, as_logged)
  }

  prove every other in 0..log.states.size {
    slack_if(log, chosen, station, other, guess) == slack_if(log, chosen, station, other, as_logged)
  }
}
