// Reporting a stretch of hours, through the page.
import test_tabs { css }
import server/scenarios { TestClient, becomes_true, wait }
import ./attendants
import ./helpers/clock { monday, set_central_clock }
import ./helpers/planning { open_plan, suggested }
import ./helpers/reporting {
  fill_earlier, in_february, open_earlier, press_until, report, reports_of,
}
import ./helpers/roads { on_monday_morning }
import ./main { play }
import ./people { id_of }

with scenarios

// The figure above each of those hours in a lot's chart, which is blank if nobody reported.
fn chart(who: TestClient, lot_id: Str, hours: [Str]) -> List<Text> {
  tab = who.open_tab("/lots/{lot_id}")
  hours.map(hour => tab.texts(css("[aria-label^='{hour}:'] .count")).join(""))
}

test "one press reports a whole night, and Undo takes it all back" with test_tabs {
  play(() => {
    (road, pat, ann) = on_monday_morning()
    tab = open_earlier(pat, road.birch, date: "2027-02-28", time: "20:20")
    press_until(tab, "05:00")
    expect tab.is_visible("Thanks. Birch was full from 8:20 PM until 5:00 AM.")
    hours = ["8 PM", "9 PM", "10 PM", "11 PM", "12 AM", "1 AM", "2 AM", "3 AM", "4 AM"]
    expect tab.texts(css("tbody td:nth-child(3)")).reversed()
      == hours.map(hour => hour.replace(" ", ":59 "))
    expect tab.texts(css("tbody td:nth-child(2)")) == List<Text>.filled(9, "Sun, Feb 28")
    expect chart(ann, road.birch, hours) == List<Text>.filled(9, "0/1")
    expect chart(ann, road.birch, ["7 PM", "5 AM"]) == ["", ""]

    tab.click("Undo")
    expect reports_of(pat).is_empty()
    expect chart(ann, road.birch, hours) == List<Text>.filled(9, "")
  })
}

test "a stretch that's sent twice by a poor network doesn't replace itself, and can be undone"
    with test_tabs {
  play(() => {
    (road, pat, _) = on_monday_morning()
    tab = open_earlier(pat, road.birch, date: "2027-02-28", time: "20:20")
    tab.set_network(each(:lost_request(1), :lost_reply(1), :repeat(5s)))
    press_until(tab, "05:00")
    expect becomes_true(30s, () => tab.is_visible("Undo")) and reports_of(pat).size == 9
    tab.click("Undo")
    wait(45s)
    expect reports_of(pat).is_empty()
  })
}

test "on a phone, a stretch's fields and both buttons fit without scrolling sideways"
    with test_tabs {
  play(() => {
    (road, pat, _) = on_monday_morning()
    tab = open_earlier(pat, road.birch, date: "2027-02-28", time: "20:20")
    tab.resize(390, 844)
    tab.type("Until", "05:00")
    expect not tab.overflows_horizontally(css("html"))
    card = tab.bounding_box(css(".report"))
    for control in ["Date", "Time at the lot", "Until", "Has space", "Lot is full"] {
      box = tab.bounding_box(control)
      expect 0.0 <= card.x < box.x and box.x + box.width < card.x + card.width <= 390.0
    }
  })
}

test "a stretch that replaces reports says how many and has no Undo, and each is withdrawn alone"
    with test_tabs {
  play(() => {
    (road, pat, ann) = on_monday_morning()
    in_february(pat, road.birch, :space, "19:30", [28])
    in_february(pat, road.birch, :space, "20:05", [28])
    in_february(pat, road.birch, :space, "21:10", [28])
    tab = open_earlier(pat, road.birch, date: "2027-02-28", time: "20:20")
    press_until(tab, "22:15")
    expect tab.is_visible(
      "Thanks. Birch was full from 8:20 PM until 10:15 PM. This replaces 2 of your earlier reports."
    )
    expect not tab.is_visible("Undo")
    expect reports_of(pat) == [
      "Birch 02-28 7:30 PM space",
      "Birch 02-28 8:59 PM full",
      "Birch 02-28 9:59 PM full",
      "Birch 02-28 10:14 PM full",
    ]

    tab.click("Withdraw Birch, Sun, Feb 28, 9:59 PM")
    expect tab.texts(css("tbody td:nth-child(3)")) == ["10:14 PM", "8:59 PM", "7:30 PM"]
    expect chart(ann, road.birch, ["7 PM", "8 PM", "9 PM", "10 PM"]) == ["1/1", "0/1", "", "0/1"]
  })
}

test "a driver hears how many of their hours count the other way, and plans go by the rest"
    with test_tabs {
  play(() => {
    (road, pat, ann) = on_monday_morning()
    report(pat, road.birch, :full, "02-28 21:10")
    tab = open_earlier(ann, road.birch, date: "2027-02-28", time: "20:00")
    press_until(tab, "23:00", button: "Has space")
    expect tab.is_visible(
      "Thanks. Birch had space from 8:00 PM until 11:00 PM. Others said otherwise for 1 of those hours, and that's what counts for now."
    )
    expect tab.is_visible("Undo") and reports_of(ann).size == 3
    expect chart(ann, road.birch, ["8 PM", "9 PM", "10 PM"]) == ["1/1", "0/1", "1/1"]
    expect suggested(open_plan(ann, road.ash, "19:00", 150, entered: monday)) == ["Birch"]
    expect suggested(open_plan(ann, road.ash, "20:00", 150, entered: monday)).is_empty()
  })
}

test "a reply gives the replaced reports and then the disputed hours" with test_tabs {
  play(() => {
    (road, pat, ann) = on_monday_morning()
    for clock in ["12:10", "13:10"] { report(pat, road.birch, :full, "02-28 {clock}") }
    report(ann, road.birch, :full, "02-28 14:10")
    tab = open_earlier(ann, road.birch, date: "2027-02-28", time: "12:00")
    press_until(tab, "00:00", button: "Has space")
    expect tab.is_visible(
      "Thanks. Birch had space from 12:00 PM until 12:00 AM. This replaces 1 of your earlier reports. Others said otherwise for 2 of those hours, and that's what counts for now."
    )
    expect not tab.is_visible("Undo")
  })
}

test "a stretch leaves its sender's later report standing, and saves its other hours"
    with test_tabs {
  play(() => {
    (road, pat, ann) = on_monday_morning()
    report(pat, road.birch, :full, "02-28 20:20")
    report(pat, road.birch, :space, "03-01 05:10")
    tab = open_earlier(pat, road.birch, date: "2027-02-28", time: "20:20")
    press_until(tab, "05:10")
    expect tab.is_visible(
      "Thanks. Birch was full from 8:20 PM until 5:10 AM. This replaces 1 of your earlier reports. Your later report stands for 1 of those hours."
    )
    expect not tab.is_visible("Undo")
    hours = ["8 PM", "9 PM", "10 PM", "11 PM", "12 AM", "1 AM", "2 AM", "3 AM", "4 AM"]
    night = ["Birch 02-28 5:10 AM space"]
      + hours.map(hour => "Birch 02-28 {hour.replace(" ", ":59 ")} full")
    expect reports_of(pat) == night
    expect ann.open_tab("/lots/{road.birch}").texts(css(".latest"))
      == ["5 AM: Had space, says an attendant"]

    fill_earlier(tab, date: "2027-02-28", time: "16:00")
    press_until(tab, "20:20", button: "Has space")
    expect tab.is_visible(
      "Thanks. Birch had space from 4:00 PM until 8:20 PM. Your later report stands for 1 of those hours."
    )
    expect reports_of(pat) == night + [4, 5, 6, 7].map(it => "Birch 02-28 {it}:59 PM space")
    tab.click("Undo")
    expect reports_of(pat) == night
  })
}

test "a later report keeps its rank, though its sender has since been posted there" with test_tabs {
  play(() => {
    (road, _, ann) = on_monday_morning()
    for clock in ["03:30", "05:10"] { report(ann, road.birch, :space, "03-01 {clock}") }
    road.admin.send(Server.attendants.post(road.birch, id_of(road.admin, "ann")))
    tab = open_earlier(ann, road.birch, time: "03:00")
    press_until(tab, "05:10")
    expect tab.is_visible(
      "Thanks. Birch was full from 3:00 AM until 5:10 AM. This replaces 1 of your earlier reports. Your later report stands for 1 of those hours."
    )

    tab.visit("/lots/{road.birch}")
    expect tab.count(css(".night .full")) == 2
    for hour in ["3 AM", "4 AM"] {
      expect tab.count(css(".attended[aria-label='Sun, Feb 28, {hour}: Full, says an attendant']"))
        == 1
    }

    expect tab.texts(css(".latest")) == ["5 AM: Had space, says a driver"]
  })
}

// Pat outranks Ann at 9 PM, and at 10 PM too, where nothing of the stretch is saved.
test "a later report comes between the replaced and the disputed hours, and is neither"
    with test_tabs {
  play(() => {
    (road, pat, ann) = on_monday_morning()
    for clock in ["21:10", "22:10"] { report(pat, road.birch, :full, "02-28 {clock}") }
    for clock in ["20:10", "22:30"] { report(ann, road.birch, :full, "02-28 {clock}") }
    tab = open_earlier(ann, road.birch, date: "2027-02-28", time: "20:00")
    press_until(tab, "22:15", button: "Has space")
    expect tab.is_visible(
      "Thanks. Birch had space from 8:00 PM until 10:15 PM. This replaces 1 of your earlier reports. Your later report stands for 1 of those hours. Others said otherwise for 1 of those hours, and that's what counts for now."
    )
  })
}

test "a stretch with no hour left to save is refused, and one that reaches that minute replaces it"
    with test_tabs {
  play(() => {
    (road, pat, _) = on_monday_morning()
    report(pat, road.birch, :space, "03-01 05:10")
    tab = open_earlier(pat, road.birch, date: "2027-03-01", time: "05:00")
    press_until(tab, "05:10")
    expect tab.texts(css(".alert"))
      == ["You have a later report for that hour, at 5:10 AM. Withdraw it first."]
    expect reports_of(pat) == ["Birch 02-28 5:10 AM space"]

    press_until(tab, "05:11")
    expect tab.is_visible(
      "Thanks. Birch was full from 5:00 AM until 5:11 AM. This replaces 1 of your earlier reports."
    )
    expect reports_of(pat) == ["Birch 02-28 5:10 AM full"]
  })
}

test "a stretch of over 16 hours is refused with the limit" with test_tabs {
  play(() => {
    (road, pat, _) = on_monday_morning()
    tab = open_earlier(pat, road.birch, date: "2027-02-27", time: "14:00")
    for until in ["06:01", "14:00"] {
      press_until(tab, until)
      expect tab.texts(css(".alert")) == ["A stretch can be at most 16 hours long."]
      expect reports_of(pat).is_empty()
    }

    press_until(tab, "06:00")
    expect reports_of(pat).size == 16 and tab.count(css(".alert")) == 0
  })
}

test "on the night that the clocks go forward, a stretch passes over the skipped hour"
    with test_tabs {
  play(() => {
    (road, pat, _) = on_monday_morning()
    set_central_clock("03-14 08:00")  // That's 9 AM, by daylight time.
    tab = open_earlier(pat, road.birch, date: "2027-03-13", time: "23:00")
    press_until(tab, "02:30")
    expect tab.texts(css(".alert"))
      == ["The clocks went forward that night, and skipped that time."]
    expect reports_of(pat).is_empty()
    press_until(tab, "04:00")
    expect reports_of(pat)
      == ["11:59 PM", "12:59 AM", "1:59 AM", "3:59 AM"].map(it => "Birch 03-13 {it} full")
  })
}
