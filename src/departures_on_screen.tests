// Which departure a plan is for, through the page. In 2027, March 1 and March 8 are Mondays.
import test_tabs { BrowserTab, css }
import time
import server/scenarios { becomes_true, move_clock, wait }
import ../share/nights
import ./helpers/clock { set_central_clock }
import ./helpers/planning { cedars_chances, open_plan, suggested }
import ./helpers/reporting { in_february }
import ./helpers/roads { three_lots }
import ./main { play }

with scenarios

// Unlike `type`, this doesn't empty the field first. Each character is a key, as in "800P".
fn press_keys(tab: BrowserTab, keys: Str) {
  tab.focus("Driving minutes left")
  tab.focus("Leaving at")
  for key in keys.chars { tab.press("{key}") }
}

// `when` is a time, and perhaps a day.
fn has_passed(when: Str) -> List<Text> {
  ["This plan is for leaving at {when}, which has passed. If you're still there, press Now."]
}

fn notices(tab: BrowserTab) -> List<Text> { tab.texts(css(".answer .alert")) }

test "a time that's typed over the same time is entered afresh" with test_tabs {
  play(() => {
    (road, pat, ann) = three_lots()
    in_february(pat, road.cedar, :space, "22:10", [20, 21])
    in_february(pat, road.cedar, :full, "22:10", [22])
    in_february(pat, road.birch, :space, "21:10", [22])
    set_central_clock("03-07 18:00")
    tab = ann.open_tab("/")
    tab.type("Starting lot", "Ash")
    tab.type("Driving minutes left", "150")
    press_keys(tab, "800P")
    expect suggested(tab).first() == "Cedar" and notices(tab) == []

    set_central_clock("03-08 18:00")
    tab.type("Driving minutes left", "140")
    expect suggested(tab).first() == "Cedar"
    press_keys(tab, "800P")
    for _ in 0..2 {
      expect suggested(tab) == ["Birch"] and notices(tab) == []
      expect cedars_chances(tab).starts_with("Usually full on weeknights")
      tab.reload()
    }
  })
}

// It's already March 8 in UTC when she leaves, and 1 AM that day is still Sunday night.
test "a departure that has passed names its day, unless that's today at the starting lot"
    with test_tabs {
  play(() => {
    (road, _, ann) = three_lots()
    evening = open_plan(ann, road.ash, "20:00", 150, entered: "03-07 18:00")
    small_hours = open_plan(ann, road.ash, "01:00", 150, entered: "03-07 18:00")
    for (now, tab, when) in [
      ("03-07 23:59", evening, "8:00 PM"),
      ("03-08 00:00", evening, "8:00 PM on Sun, Mar 7"),
      ("03-08 18:00", evening, "8:00 PM on Sun, Mar 7"),
      ("03-08 18:05", small_hours, "1:00 AM"),
      ("03-09 01:30", small_hours, "1:00 AM on Mon, Mar 8"),
      ("03-17 12:00", evening, "8:00 PM on Sun, Mar 7"),
    ] {
      set_central_clock(now)
      expect becomes_true(5s, () => notices(tab) == has_passed(when))
    }
  })
}

test "tabbing through the time, changing the minutes and reloading keep the departure"
    with test_tabs {
  play(() => {
    (_, _, ann) = three_lots()
    set_central_clock("03-01 13:00")
    tab = ann.open_tab("/")
    tab.type("Starting lot", "Ash")
    tab.type("Driving minutes left", "660")
    press_keys(tab, "0100P")

    set_central_clock("03-01 20:00")
    tab.focus("Westbound")
    for _ in 0..6 {
      if not tab.is_focused("Now") { tab.press("tab") }
    }

    expect tab.is_focused("Now")
    tab.type("Driving minutes left", "600")
    tab.reload()
    expect notices(tab) == has_passed("1:00 PM")
  })
}

// The first four enter a departure.
type Touch =
  | type_same_time
  | type_same_hour
  | type_next_hour
  | press_now
  | tab_through
  | use_shortcuts
  | change_minutes
  | reload
  | leave_and_go_back

table Gap | span: Duration {
  hours   | 7h
  day     | 24h
  week    | 24h * 8
}

// Arizona is seven hours behind UTC all year.
fn in_arizona(moment: Moment) -> Moment { moment - 7h }

fn hour_at(moment: Moment) -> Int { time.time_of_day(in_arizona(moment)).hour }

fn on_the_dial(hour: Int) -> Int { (hour + 11) % 12 + 1 }

fn half_of_day(hour: Int) -> Str {
  if hour < 12 { "AM" } else { "PM" }
}

// Returns the hour of the day that this entered, if any. `shown` is the one in the field.
fn touch_plan(tab: BrowserTab, touch: Touch, shown: Int) -> Int? {
  match touch {
    :type_same_time | :type_next_hour => {
      hour = if touch is :type_same_time { shown } else { (shown + 1) % 24 }

      // A 1 needs its zero, or it would start a 10.
      dial = if on_the_dial(hour) == 1 { "01" } else { "{on_the_dial(hour)}" }
      press_keys(tab, "{dial}00{half_of_day(hour)[..1]}")
      return hour
    }
    :type_same_hour => {
      press_keys(tab, "{on_the_dial(shown)}")
      return shown
    }
    :press_now => {
      tab.click("Now")
      return hour_at(Clock.now())
    }
    :tab_through => for key in ["right", "left", "tab", "shift+tab"] {
      tab.press_in("Leaving at", key)
    }
    :use_shortcuts => for key in ["ctrl+a", "alt+p", "meta+a"] { tab.press_in("Leaving at", key) }
    :change_minutes => tab.type("Driving minutes left", "{100 + hour_at(Clock.now())}")
    :reload => tab.reload()
    :leave_and_go_back => {
      tab.click("Lots")
      tab.back()
    }
  }

  none
}

test "a plan is for the departure that was last entered, whatever the field showed before" (
  steps: [(Gap, Touch); 3],
) with test_tabs {
  set_time_limit(2m)
  play(() => {
    (_, _, ann) = three_lots(cedar_zone: "America/Phoenix")
    var now = time.parse("2027-03-01T20:00:00-07:00") else never, departure = now
    move_clock(now - Clock.now())
    tab = ann.open_tab("/?minutes=60")
    tab.type("Starting lot", "Cedar")
    for (gap, touch) in steps {
      now += gap.span
      move_clock(now - Clock.now())
      if touch_plan(tab, touch, hour_at(departure)) is some(hour) {
        // It's from five hours back to 18 on. By now, six hours back is a moment too long ago.
        departure = now - 5h
        while hour_at(departure) != hour { departure += 1h }
      }

      wait(3s)
      (hour, day) = (hour_at(departure), time.date(in_arizona(departure)))
      var when = "{on_the_dial(hour)}:00 {half_of_day(hour)}"
      expect tab.texts(css(".road .time"))[0] == when
      if day != time.date(in_arizona(now)) { when.add(" on {nights.night_label(day)}") }
      expect notices(tab) == if departure < now { has_passed(when) } else { [] }
    }
  })
}
