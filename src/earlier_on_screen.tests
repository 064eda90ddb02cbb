// Which time a report is for: the fields under Earlier, on the Report screen.
import calls { Edit }
import test_tabs { BrowserTab, css }
import time
import extra/data_table { Query }
import server/scenarios { becomes_true, move_clock, wait }
import ./account { joined }
import ./attendants
import ./helpers/clock { monday, set_central_clock }
import ./helpers/reporting { earlier_fields, fill_earlier, open_earlier, press_until, reports_of }
import ./helpers/roads { Road, attendant, central_road, four_lots, on_monday_morning, three_lots }
import ./highway { ListedLot }
import ./history
import ./main { play }
import ./people { id_of }
import ./report_log
import ./setup { LotDetails }
import ./state { PlaceName }

with scenarios

// What each field under Earlier holds. There are none under Right now.
fn entries(tab: BrowserTab) -> List<Text> {
  if tab.attribute("Right now", "aria-pressed") == "true" { return [] }
  earlier_fields.map(field => tab.value(field))
}

test "a lot's link to report an earlier time opens Earlier, and the menu opens Right now"
    with test_tabs {
  play(() => {
    (road, _, ann) = three_lots()
    set_central_clock(monday)
    tab = ann.open_tab("/lots/{road.birch}")
    tab.click("Report an earlier time")
    expect tab.value("Lot") == road.birch and entries(tab) == ["2027-03-01", "", ""]

    tab.click("Plan")
    tab.click("Report")
    tab.type("Lot", "Birch")
    expect entries(tab) == []
  })
}

test "a driver reports an earlier time, and is told what's wrong with one" with test_tabs {
  play(() => {
    road = four_lots()
    tab = open_earlier(joined("ann"), road.ash)
    tab.click("Has space")
    expect tab.is_visible("Enter the date and the time when you saw the lot.")
    fill_earlier(tab, time: "22:15")
    tab.click("Has space")
    expect tab.is_visible("That time hasn't come yet at this lot. Check the date.")
    fill_earlier(tab, date: "2027-02-28")
    tab.click("Has space")
    expect tab.is_visible("Thanks. Ash had space in the 10 PM hour.")
    expect tab.count(css(".alert")) == 0
  })
}

test "under Earlier, each person is told how far back they may go at that lot" with test_tabs {
  play(() => {
    (road, pat, ann) = central_road()
    for (who, lot_id, limit) in [
      (ann, road.cedar, "24 hours"),
      (pat, road.cedar, "30 days"),
      (pat, road.ash, "24 hours"),
      (road.admin, road.ash, "30 days"),
    ] {
      tab = who.open_tab("/report?lot={lot_id}")
      expect tab.count(css(".lookback")) == 0
      tab.click("Earlier")
      expect tab.texts(css(".lookback")) == ["You can go back up to {limit} at this lot."]
      fill_earlier(tab, date: "2027-01-01", time: "20:00")
      tab.click("Has space")
      expect tab.texts(css(".alert")) == ["Your report on this lot can be at most {limit} old."]
    }
  })
}

// ## The date that it offers

test "a screen that has been open past midnight offers the new day's date" with test_tabs {
  play(() => {
    road = four_lots()
    wait(14h + 50m)
    booth = attendant(road, "pat", road.ash).open_tab("/report")
    wait(20m)
    booth.click("Earlier")
    expect booth.value("Date") == "2027-03-02"
  })
}

test "Earlier offers the date at the lot, which isn't always the one in UTC" with test_tabs {
  play(() => {
    (road, pat, _) = central_road()
    set_central_clock("03-01 20:00")
    booth = open_earlier(pat, road.cedar)
    expect booth.value("Date") == "2027-03-01"
  })
}

test "pressing Earlier again keeps the date that was typed" with test_tabs {
  play(() => {
    road = four_lots()
    tab = open_earlier(joined("ann"), road.ash, date: "2027-02-28", time: "10:15")
    tab.click("Earlier")
    tab.click("Lot is full")
    expect tab.texts(css("tbody td"))[1..3] == ["Sat, Feb 27", "10:15 AM"]
  })
}

test "going Back on a later day doesn't put the old times beside that day's date" with test_tabs {
  play(() => {
    (road, pat, _) = three_lots()
    tab = pat.open_tab("/report?lot={road.birch}&earlier=true")
    fill_earlier(tab, date: "2027-03-01", time: "01:00", until: "02:00")
    move_clock(24h)
    visit_lots(tab)
    expect entries(tab) == ["2027-03-02", "", ""]
  })
}

// ## Changing the lot

test "correcting the lot keeps Earlier, the date and both times" with test_tabs {
  play(() => {
    (road, _, ann) = three_lots()
    set_central_clock(monday)
    tab = ann.open_tab("/lots/{road.birch}")
    tab.click("Report an earlier time")
    tab.click("Earlier")
    fill_earlier(tab, date: "2027-02-28", time: "21:00", until: "23:00")
    tab.type("Lot", "Cedar")
    expect entries(tab) == ["2027-02-28", "21:00", "23:00"]
    tab.click("Lot is full")
    expect reports_of(ann) == ["Cedar 02-28 9:59 PM full", "Cedar 02-28 10:59 PM full"]
    expect ann.send(Server.history.one_lot(road.cedar)).latest is none
  })
}

// At 6 PM in Chicago, it's 5 PM at Cedar.
test "the times then go by the new lot's clock and limit" with test_tabs {
  play(() => {
    (road, pat, _) = three_lots(cedar_zone: "America/Denver")
    road.admin.send(Server.attendants.take_off(road.ash, id_of(road.admin, "pat")))
    set_central_clock(monday)
    tab = open_earlier(pat, road.cedar, date: "2027-03-01", time: "17:30")
    tab.click("Lot is full")
    expect tab.texts(css(".alert")) == ["That time hasn't come yet at this lot. Check the date."]
    tab.type("Lot", "Birch")
    expect tab.count(css(".alert")) == 0
    tab.click("Lot is full")

    fill_earlier(tab, date: "2027-02-20")
    tab.type("Lot", "Ash")
    expect tab.texts(css(".lookback")) == ["You can go back up to 24 hours at this lot."]
    tab.click("Lot is full")
    expect tab.texts(css(".alert")) == ["Your report on this lot can be at most 24 hours old."]
    expect reports_of(pat) == ["Birch 03-01 5:30 PM full"]
  })
}

// ## Until

test "Until is blank each time that Earlier is opened, and then one report is sent as ever"
    with test_tabs {
  play(() => {
    (road, pat, _) = on_monday_morning()
    tab = open_earlier(pat, road.ash, date: "2027-02-27", time: "20:20")
    press_until(tab, "20:21")
    tab.click("Earlier")
    expect tab.value("Until") == "20:21"
    tab.click("Right now")
    tab.click("Earlier")
    expect tab.value("Until") == ""

    tab.type("Lot", "Birch")
    tab.click("Earlier")
    fill_earlier(tab, date: "2027-02-27", time: "20:20")
    tab.click("Lot is full")
    expect tab.is_visible("Thanks. Birch was full in the 8 PM hour.")
    expect reports_of(pat) == ["Ash 02-27 8:20 PM full", "Birch 02-27 8:20 PM full"]
  })
}

test "an Until that was cleared, or left behind, has no part in the next report" with test_tabs {
  play(() => {
    (road, pat, _) = on_monday_morning()
    tab = open_earlier(pat, road.ash, date: "2027-02-27", time: "20:20")
    fill_earlier(tab, until: "23:00")
    press_until(tab, "")
    fill_earlier(tab, until: "23:00")
    tab.click("Right now")
    tab.click("Has space")
    expect reports_of(pat) == ["Ash 02-27 8:20 PM full", "Ash 02-28 7:00 AM space"]

    tab.click("Earlier")
    fill_earlier(tab, until: "23:00")
    tab.reload()
    tab.click("Earlier")
    expect tab.value("Until") == ""
  })
}

test "an Until that's half typed isn't taken for a blank one" with test_tabs {
  play(() => {
    (road, pat, _) = on_monday_morning()
    tab = open_earlier(pat, road.ash, date: "2027-02-27", time: "20:20")
    tab.focus("Until")
    for key in ["0", "5"] { tab.press(key) }
    for _ in 0..2 {
      tab.click("Lot is full")
      expect tab.texts(css(".alert")) == ["Finish the time under Until, or clear it."]
      expect reports_of(pat).is_empty()
    }

    press_until(tab, "05:00")
    expect reports_of(pat).size == 9
  })
}

test "an Until that's half typed still sends nothing once the lot is corrected" with test_tabs {
  play(() => {
    (road, pat, _) = three_lots()
    tab = pat.open_tab("/report?lot={road.birch}&earlier=true")
    fill_earlier(tab, date: "2027-02-28", time: "21:00")
    tab.focus("Until")
    for key in ["1", "1"] { tab.press(key) }
    tab.type("Lot", "Cedar")
    tab.click("Lot is full")
    expect tab.texts(css(".alert")) == ["Finish the time under Until, or clear it."]
    expect reports_of(pat).is_empty()
  })
}

// ## Any mix of steps

type FormStep =
  | press_earlier
  | press_right_now
  | type_date
  | type_time
  | type_until
  | pick_next_lot
  | lose_lot_and_pick_next
  | let_a_day_pass
  | reload
  | leave_and_go_back

// The steps that keep to one lot and one time, so that six of them often both type and wait.
type TypingStep = FormStep
  where it is :press_earlier | :press_right_now | :type_date | :type_time | :let_a_day_pass

test "an earlier report is about the date and time that showed when its sender last typed" (
  steps: [TypingStep; 6],
) with test_tabs {
  set_time_limit(2m)
  play(() => {
    road = four_lots()
    tab = open_earlier(road.admin, road.ash)
    var meant: (Text, Text) = ("", ""), has_switched = false
    for i, step in steps {
      match step {
        :press_earlier => tab.click("Earlier")
        :press_right_now => {
          tab.click("Right now")
          has_switched = true
        }
        :let_a_day_pass => move_clock(24h)
        :type_date | :type_time => {
          if not tab.is_visible(css(".when")) { continue }
          if step is :type_date { fill_earlier(tab, date: "2027-02-2{i}") }
          if step is :type_time { fill_earlier(tab, time: "0{i}:15") }
          (meant, has_switched) = ((tab.value("Date"), tab.value("Time at the lot")), false)
        }
        else => panic("not a TypingStep")
      }
    }

    tab.click("Earlier")
    tab.click("Lot is full")
    saved = road.admin.send(Server.report_log.mine(Query {})).rows.map(
      row => ("{row.night.plus_days(1) else never}", "{(row.hour - 12).zero_pad(2)}:{row.minute}")
    )

    // The form may ask again if they've switched away since, or never typed a time.
    expect saved == [meant] or (saved.is_empty() and (has_switched or meant.1.is_empty()))
  })
}

test "only its sender's own presses and typing change which time a report is for" (
  steps: [FormStep; 6],
) with test_tabs {
  set_time_limit(2m)
  play(() => {
    road = four_lots()
    lots = road.admin.send(Server.highway.lots())
    tab = open_earlier(road.admin, road.ash)
    var entered: List<Text> = ["2027-02-20", "13:15", "13:45"], place = 0
    fill_earlier(tab, date: entered[0], time: entered[1], until: entered[2])
    for i, step in steps {
      unentered: List<Text> = ["{time.date(Clock.now())}", "", ""]
      match step {
        :press_earlier => {
          tab.click("Earlier")
          if entered.is_empty() { entered = unentered }
        }
        :press_right_now => {
          tab.click("Right now")
          entered = []
        }
        :type_date | :type_time | :type_until => if not entered.is_empty() {
          field = if step is :type_date { 0 } else if step is :type_time { 1 } else { 2 }
          entered[field] = ["2027-02-1{i}", "13:2{i}", "13:5{i}"][field]
          tab.type(earlier_fields[field], entered[field])
        }
        :pick_next_lot | :lose_lot_and_pick_next => {
          if step is :lose_lot_and_pick_next { close_for_a_moment(road, lots[place], tab) }
          place = (place + 1) % lots.size
          tab.type("Lot", lots[place].name)
        }
        :let_a_day_pass => move_clock(24h)
        :reload | :leave_and_go_back => {
          if step is :reload { tab.reload() } else { visit_lots(tab) }

          // The form asks for all three again, and doesn't keep just some or go to Right now.
          if not entered.is_empty() { entered = unentered }
        }
      }

      expect entries(tab) == entered
    }

    tab.click("Lot is full")
    expect reports_of(road.admin) == reports_for(entered, lots[place].name)
  })
}

fn close_for_a_moment(road: Road, lot: ListedLot, tab: BrowserTab) {
  open = LotDetails { name: PlaceName.of(lot.name) else never, zone: "UTC" }
  closed = LotDetails { ..open, is_closed: true }
  _ = road.admin.send(Server.setup.edit_lot(lot.id, Edit.of(open, closed)))
  expect becomes_true(5s, () => tab.value("Lot") == "")
  _ = road.admin.send(Server.setup.edit_lot(lot.id, Edit.of(closed, open)))
  wait(5s)
}

fn visit_lots(tab: BrowserTab) {
  tab.click("Lots")
  tab.back()
}

// What the test above has to save. Its typed times are all in the 1 PM hour, and now is 9 AM.
fn reports_for(entered: [Text], lot_name: Str) -> List<Text> {
  now = Clock.now()
  [date, clock, until] = entered else {
    night = "{time.date(now - 12h)}"
    return ["{lot_name} {night[5..]} 9:{time.time_of_day(now).minute.zero_pad(2)} AM full"]
  }

  if clock.is_empty() or date >= "{time.date(now)}" { return [] }
  minute = if until.is_empty() {
    clock[3..].to_int()
  } else {
    until[3..].to_int().map(it => it - 1)
  }

  ["{lot_name} {date[5..]} 1:{minute else never} PM full"]
}
