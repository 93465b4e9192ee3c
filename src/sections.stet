// Divides the scheduled time among the report's sections.
import ./analysis { Analysis }
import ./roles { Grid, has_slices }
import ./schedule { Slot }
import ./summary { Summary, summarize }

pub type Scope = everything | product(Text?) | shift(Text) | product_in_shift(Slot)

// `slices` has the positions of the slices that the summary counts.
pub data Section { scope: Scope, slices: List<Size>, summary: Summary }

// Every section's slices are in this grid.
pub spec fn has_sections(grid: Grid, sections: [Section]) -> Bool {
  every section in sections { has_slices(grid, section.slices) }
}

// A second with this shift and product belongs in the section.
pub spec fn Scope.includes(self, slot: Slot) -> Bool {
  match self {
    :everything => true
    :product(product) => slot.product == product
    :shift(shift) => slot.shift == shift
    :product_in_shift(both) => slot.product == both.product and slot.shift == both.shift
  }
}

pub spec fn slot_at(analysis: Analysis, slice: Int) -> Slot {
  require 0 <= slice < analysis.slices.spans.size

  analysis.periods.spans[analysis.slices.spans[slice].value].value
}

// Those of the first `count` slices that belong in a section.
pub spec fn slices_in(analysis: Analysis, scope: Scope, count: Int) -> [Int] {
  require count <= analysis.slices.spans.size
  claim every later in 0..result.size {
    every earlier in 0..later { result[earlier] < result[later] }
  }

  range_list(0, count).filter(slice => scope.includes(slot_at(analysis, slice)))
}

// The section has each slice of its scope once and no other, and its summary is of those slices.
pub spec fn Section.is_part_of(self, analysis: Analysis) -> Bool {
  @slices.size > 0
    and @slices == slices_in(analysis, @scope, analysis.slices.spans.size)
    and @summary.is_total_of(analysis, @slices)
}

pub spec fn has_section(sections: [Section], scope: Scope) -> Bool {
  any section in sections { section.scope == scope }
}

pub spec fn has_no_scope_twice(sections: [Section]) -> Bool {
  every later in 0..sections.size {
    every earlier in 0..later { sections[earlier].scope != sections[later].scope }
  }
}

type Grouping = whole | by_product | by_shift | by_product_and_shift

fn Grouping.scope_of(self, slot: Slot) -> Scope {
  match self {
    :whole => :everything
    :by_product => :product(slot.product)
    :by_shift => :shift(slot.shift)
    :by_product_and_shift => :product_in_shift(slot)
  }
}

spec fn Grouping.has_scope(self, scope: Scope) -> Bool {
  match self {
    :whole => scope is :everything
    :by_product => scope is :product(_)
    :by_shift => scope is :shift(_)
    :by_product_and_shift => scope is :product_in_shift(_)
  }
}

// The sections are in the order that they first appear in the schedule.
fn sections_by(analysis: Analysis, grouping: Grouping) -> List<Section> {
  claim every section in result { section.is_part_of(analysis) }
  claim every section in result { grouping.has_scope(section.scope) }
  claim has_no_scope_twice(result)
  claim every slice in 0..analysis.slices.spans.size {
    has_section(result, grouping.scope_of(slot_at(analysis, slice)))
  }

  slices = analysis.slices.spans
  positions = List.filled_by(slices.size, slice => Size(slice))
  groups = positions.group_by(slice => grouping.scope_of(analysis.slot(slices[slice])))
  var sections = List<Section>()
  for scope, chosen in groups {
    // The slices with this key are those that the scope includes.
    prove chosen
      == positions.filter(slice => grouping.scope_of(analysis.slot(slices[slice])) == scope)
    prove grouping.scope_of(slot_at(analysis, chosen[0])) == scope
    prove grouping.has_scope(scope)
    proof filter_same(
      positions,
      slice => grouping.scope_of(analysis.slot(slices[slice])) == scope,
      slice => scope.includes(slot_at(analysis, slice)),
    )
    proof positions_are_a_range(analysis, scope, positions)
    prove chosen == slices_in(analysis, scope, slices.size)
    sections.push(Section { scope, slices: chosen, summary: summarize(analysis, chosen) })
  }

  sections
}

// The first section covers everything. There are none if no time is scheduled.
pub fn sections_of(analysis: Analysis) -> List<Section> {
  claim every section in result { section.is_part_of(analysis) }
  claim if result.first() is some(first) { first.scope is :everything }

  // No section comes twice, and each slice has one of every kind to be counted in.
  claim has_no_scope_twice(result)
  claim every slice in 0..analysis.slices.spans.size {
    slot = slot_at(analysis, slice)
    has_section(result, :everything)
      and has_section(result, :product(slot.product))
      and has_section(result, :shift(slot.shift))
      and has_section(result, :product_in_shift(slot))
  }

  sections_by(analysis, :whole)
    + sections_by(analysis, :by_product)
    + sections_by(analysis, :by_shift)
    + sections_by(analysis, :by_product_and_shift)
}

// The positions of the sections for one product and one shift that a scope is made up of.
pub spec fn parts_in(sections: [Section], scope: Scope) -> [Int] {
  parts_among(sections, scope, sections.size)
}

spec fn parts_among(sections: [Section], scope: Scope, count: Int) -> [Int] {
  require count <= sections.size

  range_list(0, count)
    .filter(part => sections[part].scope is :product_in_shift(slot) and scope.includes(slot))
}

spec fn listed_under(parts: Map<Scope, List<Int>>, scope: Scope) -> [Int] {
  parts.get(scope) else []
}

fn add_part(edit parts: Map<Scope, List<Int>>, slot: Slot, part: Int) {
  claim every scope: Scope {
    listed_under(parts, scope)
      == if scope.includes(slot) {
        listed_under(old parts, scope) + [part]
      } else {
        listed_under(old parts, scope)
      }
  }

  for grouping in Grouping.all { parts.get_or_insert(grouping.scope_of(slot), []).push(part) }
}

// Returns each section's parts. A section for one product and one shift is its own only part. There
// may be thousands, if each order is a product, so they aren't compared in pairs.
pub fn parts_of(sections: [Section]) -> List<List<Int>> {
  claim result.size == sections.size
  claim every index, parts in result { parts == parts_in(sections, sections[index].scope) }

  var parts = Map<Scope, List<Int>>()
  for part, section in sections {
    invariant every scope: Scope {
      listed_under(parts, scope) == parts_among(sections, scope, part)
    }

    if section.scope is :product_in_shift(slot) { add_part(edit parts, slot, part) }
  }

  sections.map(section => parts.get(section.scope) else panic("a section has scheduled time"))
}

proof fn positions_are_a_range(analysis: Analysis, scope: Scope, positions: [Size]) {
  require positions.size <= analysis.slices.spans.size,
    every index, slice in positions { slice == index }
  claim positions.filter(slice => scope.includes(slot_at(analysis, slice)))
    == slices_in(analysis, scope, positions.size)

  if positions.size > 0 {
    positions_are_a_range(analysis, scope, positions[..positions.size - 1])
  }
}
