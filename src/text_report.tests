import ./findings { findings_of }
import ./fixtures { analysis_of }

fn report_on(stations: [Str], names: [Text]) -> Text {
  render(findings_of(analysis_of("dddd", "", "", stations), none), names, [])
}

fn advice_on(stations: [Str]) -> Text { report_on(stations, ["Load", "Weld"]).lines()[1] }

test "the advice says no more than the log shows" {
  expect advice_on(["#>>>", ".###"]) == "One more arm should help most at Weld."
  expect advice_on(["    ", "####"])
    == "Weld leads, but too much is unlogged to be sure that an arm belongs there."
  expect advice_on(["####", "####"])
    == "Load and Weld tie, so one more arm at just one of them may help little."
  expect advice_on(["....", "...."]) == "The log doesn't show where one more arm would help."
}

test "a name can't send control characters to the terminal" {
  expect not report_on(["####"], ["a\u{1b}[2J"]).contains("\u{1b}")
}

test "nor can a name in the advice on gain, or as a next limit" {
  analysis = analysis_of("dddd", "", "", ["####", ".###"])
  text = render(findings_of(analysis, [1, 1]), ["a\u{1b}", "b\u{1b}"], [])
  expect not text.contains("\u{1b}")
  expect text.replace("\u{fffd}", "?").lines().last_items(3) == [
    "a?          1      0:04   0:01  33.3%          b?",
    "b?          1      0:00   0:00   0.0%           -",
    "One more arm should help most at a?, for about 33.3% more output.",
  ]
}
