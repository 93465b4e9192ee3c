// Lays the sections out for a person to read.
import printf
import unicode
import ./sections { Scope, Section }
import ./summary { Summary }

// Writes minutes and seconds, as in 450:05, so that nothing is rounded and the columns add up.
pub fn minutes(seconds: Int) -> Text { "{seconds / 60}:{(seconds % 60).zero_pad(2)}" }

pub fn percent(seconds: Int, whole: Int) -> Text {
  tenths = seconds.mul_div(1000, whole, :half_up) else panic("a section has scheduled time")
  "{tenths / 10}.{tenths % 10}%"
}

fn product_title(product: Text?) -> Text {
  if product is some(name) { "Product {name}" } else { "Outside product runs" }
}

fn title(scope: Scope) -> Text {
  match scope {
    :everything => "All products and shifts"
    :product(product) => "{product_title(product)}, all shifts"
    :shift(shift) => "All products, shift {shift}"
    :product_in_shift(slot) => "{product_title(slot.product)}, shift {slot.shift}"
  }
}

// The first column has names, and the others have numbers.
fn station_table(rows: [List<Text>]) -> Text {
  var alignments = List.filled(rows[0].size, unicode.Align.right)
  alignments[0] = :left
  unicode.format_table(rows, alignments)
}

fn ranking_table(summary: Summary, stations: [Text]) -> Text {
  var rows: List<List<Text>> = [
    ["Station", "Rank", "Bottleneck", "Share", "Sole", "Shifting", "Runner-up"],
  ]
  for station in summary.ranking() {
    tally = summary.tallies[station]
    rows.push([
      stations[station],
      if tally.bottleneck() == 0 { "-" } else { "{summary.rank(tally)}" },
      minutes(tally.bottleneck()),
      percent(tally.bottleneck(), summary.scheduled),
      minutes(tally.sole),
      minutes(tally.shifting),
      minutes(tally.runner_up),
    ])
  }

  station_table(rows)
}

fn states_table(summary: Summary, stations: [Text]) -> Text {
  var rows: List<List<Text>> = [
    [
      "Station", "Working", "Waiting", "Blocked", "Down", "Changeover", "Unlogged", "|", "Lost",
      "Held up",
    ],
  ]
  for station, tally in summary.tallies {
    rows.push([
      stations[station],
      minutes(tally.working),
      minutes(tally.waiting),
      minutes(tally.blocked),
      minutes(tally.down),
      minutes(tally.changeover),
      minutes(tally.unlogged),
      "|",
      minutes(tally.lost()),
      minutes(tally.held_up),
    ])
  }

  station_table(rows)
}

fn section_text(section: Section, stations: [Text]) -> Text {
  summary = section.summary
  """
    == {printf.replace_control_chars(title(section.scope))} ==
    Scheduled {minutes(summary.scheduled)}, of which {minutes(summary.no_bottleneck)} had no bottleneck.

    {ranking_table(summary, stations)}
    {states_table(summary, stations)}
    """
}

pub fn render(sections: [Section], stations: [Text]) -> Text {
  var text = "Shifting bottleneck report. Times are minutes:seconds.\n"
  for section in sections { text.add("\n{section_text(section, stations)}") }
  text
}

expect minutes(27_005) == "450:05"
expect percent(2, 3) == "66.7%"
