import ./helpers/clock { central, stretch_of }

// The time of each report that a stretch gives.
fn times(start: Str, until: Str, zone_name: Str = central) -> List<Text> {
  span = span_of(stretch_of(start, until), zone_name)
  span.last_minutes().map(it => zones.load(zone_name).format("%d %H:%M %Z", it))
}

test "each hour that a stretch touches is timed at its last minute there" {
  expect times("02-28 20:20", "22:15") == ["28 20:59 CST", "28 21:59 CST", "28 22:14 CST"]
  expect times("02-28 20:59", "21:01") == ["28 20:59 CST", "28 21:00 CST"]
  expect times("02-28 20:20", "20:21") == ["28 20:20 CST"]
  expect times("02-28 23:00", "00:00") == ["28 23:59 CST"]
  expect times("02-28 23:00", "00:30") == ["28 23:59 CST", "01 00:29 CST"]
  expect times("02-28 20:20:45", "21:15:30") == ["28 20:59 CST", "28 21:14 CST"]
}

test "its hours are the lot's own, where those don't begin when UTC's do" {
  expect times("02-28 20:20", "21:45", zone_name: "America/St_Johns")
    == ["28 20:59 NST", "28 21:44 NST"]
}

test "a stretch may be 16 hours on the clock and no more, however long they really took" {
  expect times("02-27 14:00", "06:00").size == 16 and times("02-27 14:01", "06:01").size == 17
  expect times("03-13 14:00", "06:00").size == 15 and times("11-06 14:00", "06:00").size == 16
  for day in ["02-27", "03-13", "11-06"] {
    for until in ["06:01", "13:59", "14:00", "14:00:30"] {
      expect times("{day} 14:00", until) fails e
        and e.message == "A stretch can be at most 16 hours long."
    }
  }
}

test "an hour that the clocks skip gets no report, and can't begin or end a stretch" {
  expect times("03-14 01:00", "03:00") == ["14 01:59 CST"]
  expect times("03-14 01:00", "03:01") == ["14 01:59 CST", "14 03:00 CDT"]
  for (start, until) in [("03-14 02:00", "04:00"), ("03-14 01:00", "02:00")] {
    expect times(start, until) fails e and e.message.contains("skipped")
  }

  // Here they skip from 2:45 to 3:45.
  expect times("09-26 02:00", "04:00", zone_name: "Pacific/Chatham")
    == ["26 02:44 +1245", "26 03:59 +1345"]
}

// On 7 November, Chicago's clocks show 1:00 to 1:59 twice, and the second time is standard time.
test "an hour that the clocks repeat gets one report, and a typed time in it is the first" {
  expect times("11-07 00:30", "02:30") == ["07 00:59 CDT", "07 01:59 CST", "07 02:29 CST"]
  expect times("11-07 01:30", "02:00") == ["07 01:59 CST"]
  expect times("11-07 00:30", "01:30") == ["07 00:59 CDT", "07 01:29 CDT"]
}
