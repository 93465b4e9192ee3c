// Writes the lengths, shares and lists of names that the reports and the warnings have in common.

// Writes minutes and seconds, as in 450:05, so that nothing is rounded and the columns add up.
pub fn minutes(seconds: Int) -> Text { "{seconds / 60}:{(seconds % 60).zero_pad(2)}" }

pub fn percent(seconds: Int, whole: Int) -> Text {
  tenths = seconds.mul_div(1000, whole, :half_up) else panic("a section has scheduled time")
  "{tenths / 10}.{tenths % 10}%"
}

// Puts the chosen stations in one cell of a table, as in Weld + Pack.
pub fn joined_names(chosen: [Int], stations: [Text]) -> Text {
  chosen.map(station => stations[station][..]).join(" + ")
}
