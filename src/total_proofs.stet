// Proves that a section's totals are counts of seconds on the clock, so that nothing rests on how
// the time was cut into slices. Nothing here is built into the program.
import ./analysis { Analysis, analyze }
import ./schedule { Schedule, Slot }
import ./sections { Scope, Section, has_section, sections_of }
import ./states { History, State, state_at }

// The second is in a shift and not in a break, and has the section's shift and product.
spec fn belongs(schedule: Schedule, scope: Scope, second: Int) -> Bool {
  shift = schedule.shifts.held_at(second)?.name
  product = schedule.runs.held_at(second)?.name
  shift is not none and schedule.breaks.held_at(second) is none and match scope {
    :everything => true
    :product(wanted) => product == wanted
    :shift(wanted) => shift == wanted
    :product_in_shift(slot) => product == slot.product and shift == slot.shift
  }
}

// No scheduled second is left without a section for its shift, its product or the two together.
pub proof fn every_second_has_its_sections(
  schedule: Schedule,
  histories: [History],
  max_pause: Size,
  analysis: Analysis,
  sections: [Section],
  second: Int,
  slot: Slot,
) {
  require analyze(schedule, histories, max_pause) returns _,
    identical(analysis, analyze(schedule, histories, max_pause))
  require sections_of(analysis) returns _, identical(sections, sections_of(analysis))
  require Int.min_value() <= second <= Int.max_value(), schedule.counts_under(second, slot)
  claim has_section(sections, :everything)
    and has_section(sections, :product(slot.product))
    and has_section(sections, :shift(slot.shift))
    and has_section(sections, :product_in_shift(slot))
}

// A section counts each second that belongs in it once, in the state that the station had then, and
// no other second, whatever `max_pause` is. `from` and `to` are any two times that the shifts lie
// between.
pub proof fn totals_count_seconds(
  schedule: Schedule,
  histories: [History],
  max_pause: Size,
  analysis: Analysis,
  section: Section,
  from: Int,
  to: Int,
  station: Size,
  state: State,
) {
  require analyze(schedule, histories, max_pause) returns _,
    identical(analysis, analyze(schedule, histories, max_pause))
  require sections_of(analysis) returns _, sections_of(analysis).has(section)
  require every shift in schedule.shifts.spans { from <= shift.start and shift.end <= to }
  require station < histories.size
  claim section.summary.scheduled
    == range_list(from, to).count(second => belongs(schedule, section.scope, second))
  claim section.summary.tallies[station].seconds_in(state) == range_list(from, to).count(
    second => belongs(schedule, section.scope, second)
      and state_at(histories[station], second) == state
  )

  prove section.is_part_of(analysis)

  spec scope = section.scope
  spec history = histories[station]
  spec row = analysis.grid.states[station]
  prove every slice in analysis.slices.spans {
    schedule.shifts.held_at(slice.start) is not none
      and schedule.shifts.held_at(slice.end - 1) is not none
  }

  prove every slice in analysis.slices.spans { from <= slice.start and slice.end <= to }
  prove every index, slice in analysis.slices.spans {
    every second in slice.start..slice.end {
      belongs(schedule, scope, second) == section.slices.has(index)
    }
  }

  slices_count_seconds(
    analysis,
    section.slices,
    from,
    to,
    _ => true,
    second => belongs(schedule, scope, second),
  )
  slices_count_seconds(
    analysis,
    section.slices,
    from,
    to,
    slice => row.get(slice) == state,
    second => belongs(schedule, scope, second) and state_at(history, second) == state,
  )
  prove section.summary.tallies[station].seconds_in(state)
    == section.slices.sum(slice => if row[slice] == state {
      analysis.grid.seconds[slice]
    } else {
      0
    })

  prove section.summary.tallies[station].seconds_in(state)
    == section.slices.sum(slice => if row.get(slice) == state {
      analysis.grid.seconds[slice]
    } else {
      0
    })
}

// Adding up the lengths of some of the chosen slices is the same as counting their seconds.
proof fn slices_count_seconds(
  analysis: Analysis,
  chosen: [Size],
  from: Int,
  to: Int,
  has_slice: fn(Int) -> Bool,
  has_second: fn(Int) -> Bool,
) {
  require every later in 0..chosen.size {
    every earlier in 0..later { chosen[earlier] < chosen[later] }
  }

  require every index in chosen {
    analysis.slices.spans.get(index) is some(slice)
      and from <= slice.start
      and slice.end <= to
      and every second in slice.start..slice.end { has_second(second) == has_slice(index) }
  }

  require every second in from..to {
    if has_second(second) {
      any index in chosen { analysis.slices.spans[index].covers(second) }
    }
  }

  claim chosen.sum(index => if has_slice(index) { analysis.grid.seconds[index] } else { 0 })
    == range_list(from, to).count(has_second)

  if chosen.last() is some(index) {
    spec last = analysis.slices.spans[index]
    slices_count_seconds(
      analysis,
      chosen[..chosen.size - 1],
      from,
      last.start,
      has_slice,
      has_second,
    )
    prove range_list(last.end, to).count(has_second) == 0
    prove range_list(last.start, last.end).count(has_second)
      == if has_slice(index) { last.end - last.start } else { 0 }
  }
}
