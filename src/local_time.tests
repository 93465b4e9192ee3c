import ./fixtures { denmark }

fn second_at(text: Str) -> Second { second_of(parse(text, denmark())) }

test "each way of writing a time gives the same second" {
  text = each(
    "2027-01-04 06:00:00",
    "2027-01-04 06:00",
    "2027-01-04T06:00:00.999",
    "2027-01-04T05:00:00Z",
    "04-01-2027 06:00:00",
    "04-01-2027 06:00",
    "04.01.2027 06.00.00",
    "04.01.2027 06.00",
  )
  expect format(second_at(text), denmark()) == "2027-01-04 06:00:00+01:00"
}

test "anything less than a whole date and time is refused" {
  text = each("", "06:00", "2027-01-04", "2027-02-30 06:00", "01/04/2027 06:00")
  expect second_at(text) fails :unreadable
}

test "a night shift is an hour shorter in spring, and an hour longer in autumn" {
  expect second_at("2027-03-28 06:00") - second_at("2027-03-27 22:00") == 7 * 3600
  expect second_at("2027-10-31 06:00") - second_at("2027-10-30 22:00") == 9 * 3600
}

test "a time that the clocks skip or repeat isn't guessed at" {
  expect second_at("2027-03-28 02:30") fails :skipped
  expect second_at("2027-10-31 02:30") fails :ambiguous(_, _)
  expect second_at("2027-10-31 02:30+01:00") - second_at("2027-10-31 02:30+02:00") == 3600
}

test "a time with its day first can't have an offset" {
  expect second_at("31-10-2027 02:30+01:00") fails :unreadable
}

test "the earliest and latest times can be written out" {
  text = each("0000-01-01 00:00", "0000-01-01 00:00+23:00", "9999-12-31 23:59:59-23:00")
  expect not format(second_at(text), denmark()).is_empty()
}

test "minutes or seconds with one digit aren't guessed at" {
  text = each("04.01.2027 14.3", "04-01-2027 14:3", "04-01-2027 14:30:4", "04.01.2027 14.3.40")
  expect second_at(text) fails :unreadable
}

// The clocks don't change in the first 80 days of 2027.
type WinterSecond = Int where 1_798_761_600 <= it < 1_798_761_600 + 80 * 86_400

const forms: List<Text> = [
  "%F %T",
  "%FT%T",
  "%d-%m-%Y %T",
  "%d.%m.%Y %H.%M.%S",
  "%-d-%-m-%Y %-H:%M:%S",
]

test "a time that's cut off is read only if its minutes or seconds are whole" (
  second: WinterSecond,
) {
  text = denmark().format(each(forms), Moment.from_seconds(second))
  for kept in 0..=text.size {
    match text.size - kept {
      0 => { expect second_at(text) == second }
      3 => { expect second_at(text[..kept]) == second - second % 60 }
      else => { expect second_at(text[..kept]) fails :unreadable }
    }
  }
}

test "a time is refused if any digit is lost from its minutes or seconds" (second: WinterSecond) {
  text = denmark().format(each(forms), Moment.from_seconds(second))
  lost = text.size - each(1, 2, 4, 5)
  expect second_at("{text[..lost]}{text[lost + 1..]}{each("", ".25")}") fails :unreadable
}
