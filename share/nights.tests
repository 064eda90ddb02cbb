fn slot(date: Str, clock: Str) -> Text {
  found = slot_at(Date.parse(date) else never, TimeOfDay.parse(clock) else never)
  "{found.night} {hour_label(found.hour)}"
}

test "the hours after midnight belong to the night before" {
  expect slot("2027-02-28", "12:00") == "2027-02-28 12 PM"
  expect slot("2027-02-28", "23:59") == "2027-02-28 11 PM"
  expect slot("2027-03-01", "00:00") == "2027-02-28 12 AM"
  expect slot("2027-01-01", "11:59") == "2026-12-31 11 AM"
}

test "Monday to Thursday nights are weeknights, and the other three are the weekend's" {
  week = List.filled_by(7, i => kind_of(Date.parse("2027-02-{22 + i}") else never))
  expect week == [:weeknight, :weeknight, :weeknight, :weeknight, :weekend, :weekend, :weekend]
}

test "noon and midnight are both twelve" {
  labels = [clock_label(12, 5), clock_label(21, 30), clock_label(0, 0), clock_label(9, 7)]
  expect labels == ["12:05 AM", "9:30 AM", "12:00 PM", "9:07 PM"]
  expect [0, 11, 12, 13].map(hour => short_hour_label(hour)) == ["12p", "11p", "12a", "1a"]
}

expect night_label(Date.parse("2027-02-28") else never) == "Sun, Feb 28"
expect night_label(Date.parse("2027-03-01") else never) == "Mon, Mar 1"
