// Divides the scheduled time among the report's sections.
import ./analysis { Analysis }
import ./schedule { Slot }
import ./summary { Summary, summarize }

pub type Scope = everything | product(Text?) | shift(Text) | product_in_shift(Slot)

// `slices` has the positions of the slices that the summary counts.
pub data Section { scope: Scope, slices: List<Size>, summary: Summary }

type Grouping = whole | by_product | by_shift | by_product_and_shift

fn Grouping.scope_of(self, slot: Slot) -> Scope {
  match self {
    :whole => :everything
    :by_product => :product(slot.product)
    :by_shift => :shift(slot.shift)
    :by_product_and_shift => :product_in_shift(slot)
  }
}

// The sections are in the order that they first appear in the schedule.
fn sections_by(analysis: Analysis, grouping: Grouping) -> List<Section> {
  slices = analysis.slices.spans
  positions = List.filled_by(slices.size, slice => Size(slice))
  groups = positions.group_by(slice => grouping.scope_of(analysis.slot(slices[slice])))
  groups.map((scope, chosen) => Section {
    scope,
    slices: chosen,
    summary: summarize(analysis, chosen),
  })
}

// The first section covers everything. There are none if no time is scheduled.
pub fn sections_of(analysis: Analysis) -> List<Section> {
  Grouping.all.flat_map(grouping => sections_by(analysis, grouping))
}
