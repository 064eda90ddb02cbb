// Which departure a plan is for, through the page. In 2027, March 1 and March 8 are Mondays.
import test_tabs { BrowserTab, css }
import server/scenarios { becomes_true }
import ./like_nights { cedars_chances, suggested, three_lots }
import ./main { play }
import ./reports { set_central_clock }

with scenarios

// Unlike `type`, this doesn't empty the field first. Each character is a key, as in "800P".
fn press_keys(tab: BrowserTab, keys: Str) {
  tab.focus("Driving minutes left")
  tab.focus("Leaving at")
  for key in keys.chars { tab.press("{key}") }
}

// `when` is a time, and perhaps a day.
fn has_passed(when: Str) -> List<Text> {
  ["This plan is for leaving at {when}, which has passed. If you're still there, press Now."]
}

fn notices(tab: BrowserTab) -> List<Text> { tab.texts(css(".answer .alert")) }

test "a time that's typed over the same time is entered afresh" with test_tabs {
  play(() => {
    road = three_lots()
    road.in_february(road.cedar, :space, "22:10", [20, 21])
    road.in_february(road.cedar, :full, "22:10", [22])
    road.in_february(road.birch, :space, "21:10", [22])
    set_central_clock("03-07 18:00")
    tab = road.ann.open_tab("/")
    tab.type("Starting lot", "Ash")
    tab.type("Driving minutes left", "150")
    press_keys(tab, "800P")
    expect suggested(tab).first() == "Cedar" and notices(tab) == []

    set_central_clock("03-08 18:00")
    tab.type("Driving minutes left", "140")
    expect suggested(tab).first() == "Cedar"
    press_keys(tab, "800P")
    for _ in 0..2 {
      expect suggested(tab) == ["Birch"] and notices(tab) == []
      expect cedars_chances(tab).starts_with("Usually full on weeknights")
      tab.reload()
    }
  })
}

// It's already March 8 in UTC when she leaves, and 1 AM that day is still Sunday night.
test "a departure that has passed names its day, unless that's today at the starting lot"
    with test_tabs {
  play(() => {
    road = three_lots()
    evening = road.plan("03-07 18:00", leaving: "20:00")
    small_hours = road.plan("03-07 18:00", leaving: "01:00")
    for (now, tab, when) in [
      ("03-07 23:59", evening, "8:00 PM"),
      ("03-08 00:00", evening, "8:00 PM on Sun, Mar 7"),
      ("03-08 18:00", evening, "8:00 PM on Sun, Mar 7"),
      ("03-08 18:05", small_hours, "1:00 AM"),
      ("03-09 01:30", small_hours, "1:00 AM on Mon, Mar 8"),
      ("03-17 12:00", evening, "8:00 PM on Sun, Mar 7"),
    ] {
      set_central_clock(now)
      expect becomes_true(5s, () => notices(tab) == has_passed(when))
    }
  })
}

test "tabbing through the time, changing the minutes and reloading keep the departure"
    with test_tabs {
  play(() => {
    road = three_lots()
    set_central_clock("03-01 13:00")
    tab = road.ann.open_tab("/")
    tab.type("Starting lot", "Ash")
    tab.type("Driving minutes left", "660")
    press_keys(tab, "0100P")

    set_central_clock("03-01 20:00")
    tab.focus("Westbound")
    for _ in 0..6 {
      if not tab.is_focused("Now") { tab.press("tab") }
    }

    expect tab.is_focused("Now")
    tab.type("Driving minutes left", "600")
    tab.reload()
    expect notices(tab) == has_passed("1:00 PM")
  })
}
