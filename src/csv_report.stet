// Writes the report's numbers for a spreadsheet, in seconds.
import csv
import zone { Zone }
import ./analysis { Analysis }
import ./findings { Finding, overall }
import ./gain { Estimate }
import ./local_time
import ./sections { Scope }
import ./verdict { Verdict }
import ./wording { joined_names }

const header: List<Text> = [
  "scope", "product", "shift", "station", "scheduled", "bottleneck", "sole", "shifting",
  "runner_up", "working", "waiting", "blocked", "down", "changeover", "unlogged", "lost", "held_up",
]

const gain_header: List<Text> = ["arms", "limiting", "saved", "next_limit", "advice"]

const timeline_header: List<Text> = [
  "start", "end", "seconds", "product", "shift", "bottleneck", "runner_up",
]

fn scope_cells(scope: Scope) -> List<Text> {
  match scope {
    :everything => ["all", "", ""]
    :product(product) => ["product", product else "", ""]
    :shift(shift) => ["shift", "", shift]
    :product_in_shift(slot) => ["product_shift", slot.product else "", slot.shift]
  }
}

// The cell is empty unless the verdict names the station.
fn verdict_word(found: Verdict, station: Size, if_clear: Str) -> Text {
  match found {
    :clear(leader) if leader == station => if_clear
    :doubtful(leader) if leader == station => "doubtful"
    :tie(tied) if tied.has(station) => "tie"
    :clear(_) | :doubtful(_) | :tie(_) | :nobody => ""
  }
}

pub fn verdict_cell(found: Verdict, station: Size) -> Text {
  verdict_word(found, station, if_clear: "main")
}

fn gain_cells(estimate: Estimate, station: Size, stations: [Text]) -> List<Text> {
  saving = estimate.savings[station]
  [
    "{saving.arms}",
    "{saving.limiting}",
    "{saving.saved}",
    joined_names(saving.next_limits, stations),
    verdict_word(estimate.advice, station, if_clear: "best"),
  ]
}

// Without this, Excel garbles æ, ø and å.
const byte_order_mark: Text = "\u{feff}"

// The writer keeps any cell from running as a formula, even in a spreadsheet that's set to another
// separator. One that splits at spaces would cut Weld + Pack into pieces, of which one starts with
// a +, as a formula may. So a row with joined names has all its cells in quotes.
fn row_text(cells: [Text], separator: csv.Separator) -> Text {
  var writer = csv.Writer.for_people(separator, line_ending: :lf)
  writer.write_row(cells)
  writer.take_text()
}

pub fn totals(findings: [Finding], stations: [Text], separator: csv.Separator) -> Text {
  headings = if overall(findings).estimate is none { header } else { header + gain_header }
  var text = byte_order_mark + row_text(headings + ["verdict"], separator)
  for finding in findings {
    for station, tally in finding.summary.tallies {
      numbers = [
        finding.summary.scheduled,
        tally.bottleneck(),
        tally.sole,
        tally.shifting,
        tally.runner_up,
        tally.working,
        tally.waiting,
        tally.blocked,
        tally.down,
        tally.changeover,
        tally.unlogged,
        tally.lost(),
        tally.held_up,
      ]
      var cells =
        scope_cells(finding.scope) + [stations[station]] + numbers.map(number => "{number}")
      if finding.estimate is some(estimate) {
        cells.append(gain_cells(estimate, station, stations))
      }

      cells.push(verdict_cell(finding.verdict, station))
      text.add(row_text(cells, separator))
    }
  }

  text
}

fn continues_in_next(analysis: Analysis, slice: Size) -> Bool {
  analysis.slices.spans.get(slice + 1) is some(next)
    and next.value == analysis.slices.spans[slice].value
    and analysis.roles.all(row => row[slice + 1] == row[slice])
}

// Lists who was the bottleneck when. A row ends when a role changes, or when its period does.
pub fn timeline(
  analysis: Analysis,
  stations: [Text],
  local: Zone,
  separator: csv.Separator,
) -> Text {
  positions = List.filled_by(stations.size, station => station)
  var text = byte_order_mark + row_text(timeline_header, separator), first = 0
  for index, slice in analysis.slices.spans {
    if continues_in_next(analysis, index) { continue }
    start = analysis.slices.spans[first].start
    slot = analysis.slot(slice)
    bottlenecks = positions.filter(station => analysis.roles[station][index].is_bottleneck)
    runners_up = positions.filter(station => analysis.roles[station][index] is :runner_up)
    cells: List<Text> = [
      local_time.format(start, local),
      local_time.format(slice.end, local),
      "{slice.end - start}",
      slot.product else "",
      slot.shift,
      joined_names(bottlenecks, stations),
      joined_names(runners_up, stations),
    ]
    text.add(row_text(cells, separator))
    first = index + 1
  }

  text
}
