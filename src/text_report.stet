// Lays the sections out for a person to read.
import printf
import unicode
import ./gain { Estimate, Saving }
import ./findings { Finding, overall }
import ./sections { Scope }
import ./summary { Summary }
import ./wording { joined_names, minutes, percent }

fn product_title(product: Text?) -> Text {
  if product is some(name) { "Product {name}" } else { "Outside product runs" }
}

fn title(scope: Scope) -> Text {
  match scope {
    :everything => "All products and shifts"
    :product(product) => "{product_title(product)}, all shifts"
    :shift(shift) => "All products, shift {shift}"
    :product_in_shift(slot) => "{product_title(slot.product)}, shift {slot.shift}"
  }
}

// The first column has names, and the others have numbers.
fn station_table(rows: [List<Text>]) -> Text {
  var alignments = List.filled(rows[0].size, unicode.Align.right)
  alignments[0] = :left
  unicode.format_table(rows, alignments)
}

fn ranking_table(summary: Summary, stations: [Text]) -> Text {
  var rows: List<List<Text>> = [
    ["Station", "Rank", "Bottleneck", "Share", "Sole", "Shifting", "Runner-up"],
  ]
  for station in summary.ranking() {
    tally = summary.tallies[station]
    rows.push([
      stations[station],
      if tally.bottleneck() == 0 { "-" } else { "{summary.rank(tally)}" },
      minutes(tally.bottleneck()),
      percent(tally.bottleneck(), summary.scheduled),
      minutes(tally.sole),
      minutes(tally.shifting),
      minutes(tally.runner_up),
    ])
  }

  station_table(rows)
}

fn states_table(summary: Summary, stations: [Text]) -> Text {
  var rows: List<List<Text>> = [
    [
      "Station", "Working", "Waiting", "Blocked", "Down", "Changeover", "Unlogged", "|", "Lost",
      "Held up",
    ],
  ]
  for station, tally in summary.tallies {
    rows.push([
      stations[station],
      minutes(tally.working),
      minutes(tally.waiting),
      minutes(tally.blocked),
      minutes(tally.down),
      minutes(tally.changeover),
      minutes(tally.unlogged),
      "|",
      minutes(tally.lost()),
      minutes(tally.held_up),
    ])
  }

  station_table(rows)
}

fn names_of(chosen: [Int], stations: [Text]) -> Text {
  chosen.map(station => stations[station]).join(" and ")
}

// The same output would have taken the scheduled time less what's saved.
fn gain_percent(saving: Saving, scheduled: Int) -> Text {
  percent(saving.saved, scheduled - saving.saved)
}

fn gain_table(estimate: Estimate, scheduled: Int, stations: [Text]) -> Text {
  var rows: List<List<Text>> = [["Station", "Arms", "Limiting", "Saved", "Gain", "Next limit"]]
  for station in estimate.ranking() {
    saving = estimate.savings[station]
    rows.push([
      stations[station],
      "{saving.arms}",
      minutes(saving.limiting),
      minutes(saving.saved),
      gain_percent(saving, scheduled),
      if saving.next_limits.is_empty() { "-" } else { joined_names(saving.next_limits, stations) },
    ])
  }

  station_table(rows)
}

// With --gain, this also says how much the arm would add.
fn advice_line(finding: Finding, stations: [Text]) -> Text {
  gains = finding.estimate.map(estimate => estimate.savings.map(saving => {
    "about {gain_percent(saving, finding.summary.scheduled)} more output"
  }))

  match (finding.advice(), gains) {
    (:nobody, _) => "The log doesn't show where one more arm would help."
    (:tie(tied), none) =>
      "{names_of(tied, stations)} tie, so one more arm at just one of them may help little."
    (:tie(tied), some(gain)) => "{names_of(tied, stations)} tie, each with {gain[tied[0]]}."
    (:clear(station), none) => "One more arm should help most at {stations[station]}."
    (:clear(station), some(gain)) =>
      "One more arm should help most at {stations[station]}, for {gain[station]}."
    (:doubtful(station), none) =>
      "{stations[station]} leads, but too much is unlogged to be sure that an arm belongs there."
    (:doubtful(station), some(gain)) =>
      "{stations[station]} leads with {gain[station]}, but too much is unlogged to be sure."
  }
}

fn opening_lines(finding: Finding, stations: [Text]) -> List<Text> {
  summary = finding.summary
  limit = match finding.verdict {
    :nobody => "none, as no station was logged as active"
    :tie(tied) => "{names_of(tied, stations)}, in a tie"
    :clear(station) => "{stations[station]}"
    :doubtful(station) => "{stations[station]}, though the unlogged time could hide another"
  }

  var lines: List<Text> = ["Main bottleneck: {limit}."]
  if finding.verdict is :clear(station) | :doubtful(station)
      and summary.tallies[station].stopped > 0 {
    stopped = minutes(summary.tallies[station].stopped)
    lines.push("For {stopped} of its time as the bottleneck, it was down or being changed over.")
  }

  no_bottleneck = minutes(summary.no_bottleneck)
  lines.push("Scheduled {minutes(summary.scheduled)}, of which {no_bottleneck} had no bottleneck.")
  if summary.partly_unlogged > 0 {
    unlogged = minutes(summary.partly_unlogged)
    lines.push("For {unlogged}, at least one station was unlogged and couldn't be compared.")
  }

  lines
}

// Names come from the files, so they may have control characters.
fn printable(lines: [Text]) -> Text {
  lines.map(line => "{printf.replace_control_chars(line)}\n").join("")
}

fn section_text(finding: Finding, stations: [Text]) -> Text {
  summary = finding.summary
  heading = printable(["== {title(finding.scope)} =="] + opening_lines(finding, stations))
  var text = "{heading}\n{ranking_table(summary, stations)}\n{states_table(summary, stations)}"
  if finding.estimate is some(estimate) {
    text.add("\n{gain_table(estimate, summary.scheduled, stations)}")
    text.add(printable([advice_line(finding, stations)]))
  }

  text
}

pub fn render(findings: [Finding], stations: [Text], warnings: [Text]) -> Text {
  headline = advice_line(overall(findings), stations)
  var text = printable(["Shifting bottleneck report. Times are minutes:seconds.", headline])
  text.add(printable(warnings.map(warning => "Warning: {warning}")))
  for finding in findings { text.add("\n{section_text(finding, stations)}") }
  text
}
