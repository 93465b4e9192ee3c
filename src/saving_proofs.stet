// Proves that --gain never promises more than the log has room for. Nothing here is built into the
// program.
import ./analysis { Analysis }
import ./gain { Arms, estimates_of }
import ./gain_rule { is_limiting_if, limiting_if, saved_if, saved_in_part_if, slack_if, slacks_if }
import ./guesses { as_logged, filled_in }
import ./roles { has_slices }
import ./sections {
  Scope, Section, has_no_scope_twice, has_section, has_sections, parts_in, sections_of, slices_in,
  slot_at,
}
import ./schedule { Slot }

spec fn works_as_bottleneck(analysis: Analysis, station: Int, slice: Int) -> Bool {
  0 <= station < analysis.roles.size
    and 0 <= slice < analysis.grid.seconds.size
    and analysis.roles[station][slice].is_bottleneck
    and analysis.grid.states[station][slice] is :working
}

spec fn limiting_in(analysis: Analysis, station: Int, slice: Int) -> Int {
  if works_as_bottleneck(analysis, station, slice) { analysis.grid.seconds[slice] } else { 0 }
}

spec fn slack_in(analysis: Analysis, station: Int, other: Int, slice: Int) -> Int {
  row = analysis.grid.states.get(other) else return 0
  if row.get(slice) is some(:waiting | :blocked) {
    limiting_in(analysis, station, slice)
  } else {
    0
  }
}

spec fn is_within(
  analysis: Analysis,
  chosen: [Size],
  station: Int,
  other: Int,
  limiting: Int,
  saved: Int,
) -> Bool {
  limiting == chosen.sum(slice => limiting_in(analysis, station, slice))
    and 0 <= 2 * saved <= limiting
    and (other == station
      or saved <= chosen.sum(slice => slack_in(analysis, station, other, slice)))
}

// In any section, a station's Saved is never more than half the time that it spent working as the
// bottleneck, nor more than any other station was logged as waiting or blocked meanwhile.
pub proof fn saved_is_within_the_log(
  analysis: Analysis,
  sections: [Section],
  arms: [Arms],
  index: Size,
  station: Size,
  other: Size,
) {
  require sections_of(analysis) returns _, identical(sections, sections_of(analysis))
  require arms.size == analysis.roles.size, index < sections.size
  require station < arms.size, other < arms.size
  claim if estimates_of(analysis.grid, sections, arms) returns estimates {
    saving = estimates[index].savings[station]
    is_within(analysis, sections[index].slices, station, other, saving.limiting, saving.saved)
  }

  section_is_within(analysis, sections, index, station, other, arms[station])

  // That's about the rule for Limiting and Saved, which the estimate follows.
  prove if estimates_of(analysis.grid, sections, arms) returns estimates {
    saving = estimates[index].savings[station]
    saving.arms == arms[station]
      and saving.is_of(analysis.grid, sections, sections[index].scope, station, as_logged)
  }
}

proof fn section_is_within(
  analysis: Analysis,
  sections: [Section],
  index: Size,
  station: Size,
  other: Size,
  arms: Int,
) {
  require divides(sections, analysis), has_sections(analysis.grid, sections), index < sections.size
  require station < analysis.roles.size, other < analysis.roles.size

  spec parts = parts_in(sections, sections[index].scope)
  spec saved = saved_if(analysis.grid, sections, sections[index].scope, station, arms, as_logged)
  spec limiting =
    parts.sum(part => limiting_if(analysis.grid, sections[part].slices, station, as_logged))
  claim is_within(analysis, sections[index].slices, station, other, limiting, saved)

  // It holds in each section for one product and one shift.
  parts_are_within(analysis, sections, parts, station, other, arms)

  // Those sections share out the slices of a wider one.
  parts_share_slices(analysis, sections, index, slice => limiting_in(analysis, station, slice))
  parts_share_slices(analysis, sections, index, slice => slack_in(analysis, station, other, slice))
}

proof fn parts_are_within(
  analysis: Analysis,
  sections: [Section],
  parts: [Int],
  station: Size,
  other: Size,
  arms: Int,
) {
  require has_sections(analysis.grid, sections),
    station < analysis.roles.size,
    other < analysis.roles.size
  require every part in parts { 0 <= part < sections.size }

  spec saved = parts.sum(
    part => saved_in_part_if(analysis.grid, sections[part].slices, station, arms, as_logged)
  )
  spec limiting =
    parts.sum(part => limiting_if(analysis.grid, sections[part].slices, station, as_logged))
  claim limiting
    == parts.sum(part => sections[part].slices.sum(slice => limiting_in(analysis, station, slice)))
  claim 0 <= 2 * saved <= limiting
  claim other == station
    or saved <= parts.sum(
      part => sections[part].slices.sum(slice => slack_in(analysis, station, other, slice))
    )

  if parts.last() is some(part) {
    parts_are_within(analysis, sections, parts[..parts.size - 1], station, other, arms)
    part_is_within(analysis, sections[part].slices, station, other, arms)
  }
}

proof fn part_is_within(analysis: Analysis, chosen: [Size], station: Size, other: Size, arms: Int) {
  require has_slices(analysis.grid, chosen),
    station < analysis.roles.size,
    other < analysis.roles.size

  spec saved = saved_in_part_if(analysis.grid, chosen, station, arms, as_logged)
  spec limiting = limiting_if(analysis.grid, chosen, station, as_logged)
  claim is_within(analysis, chosen, station, other, limiting, saved)

  spec grid = analysis.grid
  prove every row in grid.states { filled_in(row, :unlogged) == row }
  prove every slice in chosen {
    is_limiting_if(grid, station, slice, as_logged) == works_as_bottleneck(analysis, station, slice)
  }

  prove slack_if(grid, chosen, station, other, as_logged)
    == chosen.sum(slice => slack_in(analysis, station, other, slice))
  prove slacks_if(grid, chosen, station, as_logged)[other]
    == slack_if(grid, chosen, station, other, as_logged)
  prove every slack in slacks_if(grid, chosen, station, as_logged) { slack >= 0 }
  prove limiting >= 0
}

// Each slice is in just one section for a product and a shift.
spec fn divides(sections: [Section], analysis: Analysis) -> Bool {
  has_no_scope_twice(sections)
    and (every section in sections {
      section.slices == slices_in(analysis, section.scope, analysis.slices.spans.size)
    })
    and every slice in 0..analysis.slices.spans.size {
      has_section(sections, :product_in_shift(slot_at(analysis, slice)))
    }
}

// The total of some amount over those of the first `count` slices that are in a scope.
spec fn total_in(analysis: Analysis, scope: Scope, count: Int, amount: fn(Int) -> Int) -> Int {
  require count <= analysis.slices.spans.size

  slices_in(analysis, scope, count).sum(amount)
}

proof fn parts_share_slices(
  analysis: Analysis,
  sections: [Section],
  index: Size,
  amount: fn(Int) -> Int,
) {
  require divides(sections, analysis), index < sections.size
  claim parts_in(sections, sections[index].scope)
      .sum(part => sections[part].slices.sum(slice => amount(slice)))
    == sections[index].slices.sum(slice => amount(slice))

  spec count = analysis.slices.spans.size
  parts_share_first_slices(analysis, sections, sections[index].scope, count, amount)
  prove every section in sections {
    section.slices.sum(slice => amount(slice)) == total_in(analysis, section.scope, count, amount)
  }

  sum_same(
    parts_in(sections, sections[index].scope),
    part => sections[part].slices.sum(slice => amount(slice)),
    part => total_in(analysis, sections[part].scope, count, amount),
  )
}

proof fn parts_share_first_slices(
  analysis: Analysis,
  sections: [Section],
  scope: Scope,
  count: Int,
  amount: fn(Int) -> Int,
) {
  require divides(sections, analysis), 0 <= count <= analysis.slices.spans.size
  decreases count
  claim parts_in(sections, scope)
      .sum(part => total_in(analysis, sections[part].scope, count, amount))
    == total_in(analysis, scope, count, amount)

  if count > 0 {
    parts_share_first_slices(analysis, sections, scope, count - 1, amount)
    spec slot = slot_at(analysis, count - 1)
    spec parts = parts_in(sections, scope)
    one_part_has_slot(sections, scope, slot, amount(count - 1))
    prove every wanted: Scope {
      total_in(analysis, wanted, count, amount)
        == total_in(analysis, wanted, count - 1, amount)
          + if wanted.includes(slot) { amount(count - 1) } else { 0 }
    }

    prove parts.sum(part => total_in(analysis, sections[part].scope, count, amount))
      == parts.sum(part => total_in(analysis, sections[part].scope, count - 1, amount))
        + parts.sum(part => if sections[part].scope.includes(slot) { amount(count - 1) } else { 0 })
  }
}

proof fn one_part_has_slot(sections: [Section], scope: Scope, slot: Slot, amount: Int) {
  require has_no_scope_twice(sections), has_section(sections, :product_in_shift(slot))
  claim parts_in(sections, scope)
      .sum(part => if sections[part].scope.includes(slot) { amount } else { 0 })
    == if scope.includes(slot) { amount } else { 0 }

  spec parts = parts_in(sections, scope)
  prove every part in parts {
    sections[part].scope.includes(slot) == (sections[part].scope == :product_in_shift(slot))
  }

  if parts.find_where(part => sections[part].scope == :product_in_shift(slot)) is some(at) {
    prove every place, part in parts { sections[part].scope.includes(slot) == (place == at) }
    sum_without(parts, at, part => if sections[part].scope.includes(slot) { amount } else { 0 })
  } else {
    prove not scope.includes(slot)
  }
}
