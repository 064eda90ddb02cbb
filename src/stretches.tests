import time
import server/scenarios
import ./account { signed_in }
import ./helpers/clock { set_central_clock, stretch_of }
import ./helpers/reporting { report, report_stretch, reports_of }
import ./helpers/roads { close_lot, four_lots, on_monday_morning, three_lots }
import ./history
import ./main { play }
import ./reports { When }

with scenarios

test "a stretch across noon is of two nights by the lot's clock, and each counts under its kind" {
  play(() => {
    (road, pat, ann) = on_monday_morning(cedar_zone: "America/Denver")
    report_stretch(pat, road.cedar, :space, "02-26 10:30", "13:00")
    expect reports_of(pat)
      == ["Cedar 02-25 10:59 AM space", "Cedar 02-25 11:59 AM space", "Cedar 02-26 12:59 PM space"]

    evening = ann.send(Server.history.one_lot(road.cedar)).evening
    expect [22, 23, 0].map(it => (evening[it].weeknights.nights, evening[it].weekends.nights))
      == [(1, 0), (1, 0), (0, 1)]
  })
}

test "a stretch leaves other people's reports, other lots, other hours and other nights alone" {
  play(() => {
    (road, pat, ann) = on_monday_morning()
    report(ann, road.birch, :space, "02-28 21:30")
    report(pat, road.ash, :space, "02-28 21:30")
    for when in ["02-27 21:30", "02-28 20:59", "02-28 21:30", "02-28 22:00"] {
      report(pat, road.birch, :space, when)
    }

    receipt = report_stretch(pat, road.birch, :full, "02-28 21:00", "22:00")
    expect (receipt.replaced, receipt.disputed) == (1, 0)
    expect reports_of(ann) == ["Birch 02-28 9:30 PM space"]
    expect reports_of(pat) == [
      "Ash 02-28 9:30 PM space",
      "Birch 02-27 9:30 PM space",
      "Birch 02-28 8:59 PM space",
      "Birch 02-28 10:00 PM space",
      "Birch 02-28 9:59 PM full",
    ]
  })
}

test "a stretch passes over a report from a later minute, and replaces one from the same minute" {
  play(() => {
    (road, pat, _) = on_monday_morning()
    for clock in ["20:05", "22:15"] { report(pat, road.birch, :space, "02-28 {clock}") }
    receipt = report_stretch(pat, road.birch, :full, "02-28 20:20", "22:15")
    expect (receipt.ids.size, receipt.replaced, receipt.kept, receipt.disputed) == (2, 1, 1, 0)
    expect reports_of(pat)
      == ["Birch 02-28 10:15 PM space", "Birch 02-28 8:59 PM full", "Birch 02-28 9:59 PM full"]

    again = report_stretch(pat, road.birch, :full, "02-28 20:20", "22:16")
    expect (again.ids.size, again.replaced, again.kept) == (3, 3, 0)
  })
}

test "a stretch through a repeated hour replaces a report from that hour's second turn" {
  play(() => {
    (road, _, _) = three_lots()
    set_central_clock("11-07 01:10")
    pat = signed_in("pat")
    _ = pat.send(Server.reports.send(road.birch, :space, none))
    set_central_clock("11-07 07:00")
    expect report_stretch(pat, road.birch, :full, "11-07 01:00", "01:59") fails e
      and e.message.contains("1:10 AM")
    expect report_stretch(pat, road.birch, :full, "11-07 00:30", "01:59").kept == 1
    expect reports_of(pat) == ["Birch 11-06 1:10 AM space", "Birch 11-06 12:59 AM full"]
    expect report_stretch(pat, road.birch, :full, "11-07 00:30", "02:00").replaced == 2
    expect reports_of(pat) == ["Birch 11-06 12:59 AM full", "Birch 11-06 1:59 AM full"]
  })
}

test "a stretch's last minute has to have begun" {
  play(() => {
    (road, pat, _) = on_monday_morning()
    for start in ["03-01 05:00", "03-01 20:00"] {
      expect report_stretch(pat, road.ash, :full, start, "07:02") fails e
        and e.message.contains("hasn't come yet")
    }

    expect reports_of(pat).is_empty()
    report_stretch(pat, road.ash, :full, "03-01 06:30", "07:01")
    expect reports_of(pat) == ["Ash 02-28 6:59 AM full", "Ash 02-28 7:00 AM full"]
  })
}

test "a stretch starts no further back than its sender may go" {
  play(() => {
    (road, pat, ann) = three_lots()
    set_central_clock("03-01 07:30")
    for (who, day, limit) in [
      (ann, "02-28", "24 hours"),
      (pat, "01-30", "30 days"),
      (road.admin, "01-30", "30 days"),
    ] {
      expect report_stretch(who, road.ash, :full, "{day} 07:29", "09:00") fails e
        and e.message == "Your report on this lot can be at most {limit} old."
      expect reports_of(who).is_empty()
      expect report_stretch(who, road.ash, :full, "{day} 07:31", "09:00").ids.size == 2
    }
  })
}

test "a stretch with several faults is refused for its length, then a skipped time, then its date" {
  play(() => {
    (road, _, ann) = on_monday_morning()
    for (start, until, refusal) in [
      ("02-20 12:00", "05:00", "A stretch can be at most 16 hours long."),
      ("02-20 12:00", "04:00", "Your report on this lot can be at most 24 hours old."),
      ("03-14 02:30", "19:00", "A stretch can be at most 16 hours long."),
      ("03-14 02:30", "04:00", "The clocks went forward that night, and skipped that time."),
      ("03-14 03:00", "04:00", "That time hasn't come yet at this lot. Check the date."),
    ] {
      expect report_stretch(ann, road.birch, :full, start, until) fails e and e.message == refusal
      expect reports_of(ann).is_empty()
    }
  })
}

test "a stretch is refused at either end of the calendar, and at a lot that's closed or unknown" {
  play(() => {
    road = four_lots()
    usual = stretch_of("02-28 20:00", "05:00")
    for date in [time.Date.of(0, 1, 1), time.Date.of(9999, 12, 31)] {
      far_off = Stretch { ..usual, start: When { ..usual.start, date: date else never } }
      expect road.admin.send(Server.stretches.send(road.ash, :full, far_off)) fails e
        and e.kind is :invalid
    }

    close_lot(road, road.ash, "Ash")
    expect road.admin.send(Server.stretches.send(road.ash, :full, usual)) fails e
      and e.message == "Ash is closed, so it takes no reports."
    expect road.admin.send(Server.stretches.send("none", :full, usual)) fails e
      and e.kind is :not_found
  })
}

test "undoing a stretch withdraws what's left of it, and nobody else can" {
  play(() => {
    (road, pat, ann) = on_monday_morning()
    ids = report_stretch(pat, road.ash, :full, "02-28 20:00", "00:00").ids
    for other in [ann, road.admin] {
      expect other.send(Server.stretches.undo(ids)) fails e and e.kind is :not_found
    }

    pat.send(Server.reports.withdraw(ids[0]))
    report(pat, road.ash, :space, "02-28 22:59")
    anns = report(ann, road.ash, :space, "02-28 21:10").id
    pat.send(Server.stretches.undo(ids + [anns] + ids))
    expect reports_of(pat) == ["Ash 02-28 10:59 PM space"]
    expect reports_of(ann) == ["Ash 02-28 9:10 PM space"]
    expect pat.send(Server.stretches.undo(ids)) fails e
      and e.message == "Those reports have already been withdrawn or replaced."
  })
}
