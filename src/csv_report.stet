// Writes the report's numbers for a spreadsheet, in seconds.
import csv
import ./sections { Scope, Section }

const header: List<Text> = [
  "scope", "product", "shift", "station", "scheduled", "bottleneck", "sole", "shifting",
  "runner_up", "working", "waiting", "blocked", "down", "changeover", "unlogged", "lost", "held_up",
]

fn scope_cells(scope: Scope) -> List<Text> {
  match scope {
    :everything => ["all", "", ""]
    :product(product) => ["product", product else "", ""]
    :shift(shift) => ["shift", "", shift]
    :product_in_shift(slot) => ["product_shift", slot.product else "", slot.shift]
  }
}

// Without the byte-order mark, Excel garbles æ, ø and å.
fn finish(take writer: csv.Writer) -> Text { "\u{feff}{writer.take_text()}" }

pub fn totals(sections: [Section], stations: [Text], separator: csv.Separator) -> Text {
  var writer = csv.Writer.for_people(separator, line_ending: :lf)
  writer.write_row(header)
  for section in sections {
    for station, tally in section.summary.tallies {
      numbers = [
        section.summary.scheduled,
        tally.bottleneck(),
        tally.sole,
        tally.shifting,
        tally.runner_up,
        tally.working,
        tally.waiting,
        tally.blocked,
        tally.down,
        tally.changeover,
        tally.unlogged,
        tally.lost(),
        tally.held_up,
      ]
      writer.write_row(
        scope_cells(section.scope) + [stations[station]] + numbers.map(number => "{number}")
      )
    }
  }

  finish(writer)
}
