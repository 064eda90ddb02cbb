// Which departure a plan is for, through the page. In 2027, March 1 and March 8 are Mondays.
import test_tabs { BrowserTab, css }
import time
import server/scenarios { becomes_true, move_clock, wait }
import ../share/nights
import ./account { joined }
import ./helpers/clock { set_central_clock }
import ./helpers/planning { cedars_chances, has_passed, notices, open_plan, suggested }
import ./helpers/reporting { in_february, report }
import ./helpers/roads { append_lot, four_lots, reported_road, three_lots }
import ./main { play }
import ./reports

with scenarios

// Unlike `type`, this doesn't empty the field first. Each character is a key, as in "800P".
fn press_keys(tab: BrowserTab, keys: Str) {
  tab.focus("Driving minutes left")
  tab.focus("Leaving at")
  for key in keys.chars { tab.press("{key}") }
}

test "a plan says when its departure has passed, and Now goes by the lot's clock" with test_tabs {
  play(() => {
    (road, ann) = reported_road()
    elm = append_lot(road.admin, "Elm", 30, "America/Chicago")
    tab = ann.open_tab("/?from={elm}&back=true&leaving=01:00&minutes=60")
    expect tab.texts(css(".road .time"))[..2] == ["1:00 AM", "7:30 AM UTC"]
    expect tab.has_text(css(".alert"), "This plan is for leaving at 1:00 AM, which has passed.")
    tab.click("Now")
    expect tab.value("Leaving at") == "03:00" and tab.count(css(".alert")) == 0
  })
}

test "a time that's typed over the same time is entered afresh" with test_tabs {
  play(() => {
    (road, pat, ann) = three_lots()
    in_february(pat, road.cedar, :space, "22:10", [20, 21])
    in_february(pat, road.cedar, :full, "22:10", [22])
    in_february(pat, road.birch, :space, "21:10", [22])
    set_central_clock("03-07 18:00")
    tab = ann.open_tab("/")
    tab.type("Starting lot", "Ash")
    tab.type("Driving minutes left", "150")
    press_keys(tab, "800P")
    expect suggested(tab).first() == "Cedar" and notices(tab) == []

    set_central_clock("03-08 18:00")
    tab.type("Driving minutes left", "140")
    expect suggested(tab).first() == "Cedar"
    press_keys(tab, "800P")
    for _ in 0..2 {
      expect suggested(tab) == ["Birch"] and notices(tab) == []
      expect cedars_chances(tab).starts_with("Usually full on weeknights")
      tab.reload()
    }
  })
}

// It's already March 8 in UTC when she leaves, and 1 AM that day is still Sunday night.
test "a departure that has passed names its day, unless that's today at the starting lot"
    with test_tabs {
  play(() => {
    (road, _, ann) = three_lots()
    evening = open_plan(ann, road.ash, "20:00", 150, entered: "03-07 18:00")
    small_hours = open_plan(ann, road.ash, "01:00", 150, entered: "03-07 18:00")
    for (now, tab, when) in [
      ("03-07 23:59", evening, "8:00 PM"),
      ("03-08 00:00", evening, "8:00 PM on Sun, Mar 7"),
      ("03-08 18:00", evening, "8:00 PM on Sun, Mar 7"),
      ("03-08 18:05", small_hours, "1:00 AM"),
      ("03-09 01:30", small_hours, "1:00 AM on Mon, Mar 8"),
      ("03-17 12:00", evening, "8:00 PM on Sun, Mar 7"),
    ] {
      set_central_clock(now)
      expect becomes_true(5s, () => notices(tab) == has_passed(when))
    }
  })
}

test "tabbing through the time, changing the minutes and reloading keep the departure"
    with test_tabs {
  play(() => {
    (_, _, ann) = three_lots()
    set_central_clock("03-01 13:00")
    tab = ann.open_tab("/")
    tab.type("Starting lot", "Ash")
    tab.type("Driving minutes left", "660")
    press_keys(tab, "0100P")

    set_central_clock("03-01 20:00")
    tab.focus("Westbound")
    for _ in 0..6 {
      if not tab.is_focused("Now") { tab.press("tab") }
    }

    expect tab.is_focused("Now")
    tab.type("Driving minutes left", "600")
    tab.reload()
    expect notices(tab) == has_passed("1:00 PM")
  })
}

// Elm is ten hours from Ash.
test "seven hours into a drive, the plan still warns that its lot is full tonight" with test_tabs {
  play(() => {
    (road, ann) = (four_lots(), joined("ann"))
    elm = append_lot(road.admin, "Elm", 450)
    for day in 23..28 { report(road.admin, elm, :space, "02-{day} 23:10") }
    wait(4h)
    tab = ann.open_tab("/")
    tab.type("Starting lot", "Ash")
    tab.type("Driving minutes left", "660")
    move_clock(7h)
    report(ann, elm, :full, "03-01 19:50")
    wait(5s)
    expect tab.texts(css(".target .warning")) == ["It was reported full tonight, in the 7 PM hour."]
    expect tab.has_text(css(".alert"), "This plan is for leaving at 1:00 PM, which has passed.")
  })
}

type MinuteOfDay = Int where 0 <= it < 24 * 60

// The minutes are spread out, since generated numbers are mostly small.
fn spread(drawn: MinuteOfDay) -> Duration { 1m * (drawn * 617 % (24 * 60)) }

fn night_in_utc(moment: Moment) -> time.Date { time.date(moment - 12h) }

test "a plan stays about the departure that was entered, however much later it's looked at" (
  entered: MinuteOfDay,
  leaving: MinuteOfDay,
  drive: MinuteOfDay,
  later: [MinuteOfDay; 3],
) with test_tabs {
  set_time_limit(2m)
  play(() => {
    (road, ann) = (four_lots(), joined("ann"))
    minutes = spread(drive).ms() / 60_000 + 1
    elm = append_lot(road.admin, "Elm", minutes)
    now = (time.parse("2027-03-01T10:00:00Z") else never) + spread(entered)
    departure = now - 6h + 1m + spread(leaving)
    arrival = departure + 1m * minutes
    move_clock(now - Clock.now())

    // A whole week, so that one report of full can't outweigh the nights of either kind.
    for days_ago in 3..10 {
      seen = arrival - 24h * days_ago
      when = reports.When { date: time.date(seen), time: time.time_of_day(seen) }
      _ = road.admin.send(Server.reports.send(elm, :space, when))
    }

    tab = ann.open_tab("/")
    tab.type("Starting lot", "Dune")
    tab.type("Leaving at", "{time.time_of_day(departure)}".first_bytes(5))
    tab.type("Driving minutes left", "{minutes}")
    for pause in later {
      move_clock(spread(pause))
      news = ann.send(Server.reports.send(elm, :full, none))
      tab.reload()
      expect tab.texts(css(".target h2")) == ["Elm"]
      expect (tab.count(css(".alert")) == 1) == (Clock.now() > departure + 10m)

      // Only a driver who will arrive on a later night can do without that news.
      is_wanted = night_in_utc(arrival) <= night_in_utc(Clock.now())
      expect tab.has_text(css(".target"), "It was reported full tonight") == is_wanted
      expect (tab.count(css(".road .latest")) == 1) == is_wanted
      ann.send(Server.reports.withdraw(news.id))
    }
  })
}

// The first four enter a departure.
type Touch =
  | type_same_time
  | type_same_hour
  | type_next_hour
  | press_now
  | tab_through
  | use_shortcuts
  | change_minutes
  | reload
  | leave_and_go_back

table Gap | span: Duration {
  hours   | 7h
  day     | 24h
  week    | 24h * 8
}

// Arizona is seven hours behind UTC all year.
fn in_arizona(moment: Moment) -> Moment { moment - 7h }

fn hour_at(moment: Moment) -> Int { time.time_of_day(in_arizona(moment)).hour }

fn on_the_dial(hour: Int) -> Int { (hour + 11) % 12 + 1 }

fn half_of_day(hour: Int) -> Str {
  if hour < 12 { "AM" } else { "PM" }
}

// Returns the hour of the day that this entered, if any. `shown` is the one in the field.
fn touch_plan(tab: BrowserTab, touch: Touch, shown: Int) -> Int? {
  match touch {
    :type_same_time | :type_next_hour => {
      hour = if touch is :type_same_time { shown } else { (shown + 1) % 24 }

      // A 1 needs its zero, or it would start a 10.
      dial = if on_the_dial(hour) == 1 { "01" } else { "{on_the_dial(hour)}" }
      press_keys(tab, "{dial}00{half_of_day(hour)[..1]}")
      return hour
    }
    :type_same_hour => {
      press_keys(tab, "{on_the_dial(shown)}")
      return shown
    }
    :press_now => {
      tab.click("Now")
      return hour_at(Clock.now())
    }
    :tab_through => for key in ["right", "left", "tab", "shift+tab"] {
      tab.press_in("Leaving at", key)
    }
    :use_shortcuts => for key in ["ctrl+a", "alt+p", "meta+a"] { tab.press_in("Leaving at", key) }
    :change_minutes => tab.type("Driving minutes left", "{100 + hour_at(Clock.now())}")
    :reload => tab.reload()
    :leave_and_go_back => {
      tab.click("Lots")
      tab.back()
    }
  }

  none
}

test "a plan is for the departure that was last entered, whatever the field showed before" (
  steps: [(Gap, Touch); 3],
) with test_tabs {
  set_time_limit(2m)
  play(() => {
    (_, _, ann) = three_lots(cedar_zone: "America/Phoenix")
    var now = time.parse("2027-03-01T20:00:00-07:00") else never, departure = now
    move_clock(now - Clock.now())
    tab = ann.open_tab("/?minutes=60")
    tab.type("Starting lot", "Cedar")
    for (gap, touch) in steps {
      now += gap.span
      move_clock(now - Clock.now())
      if touch_plan(tab, touch, hour_at(departure)) is some(hour) {
        // It's from five hours back to 18 on. By now, six hours back is a moment too long ago.
        departure = now - 5h
        while hour_at(departure) != hour { departure += 1h }
      }

      wait(3s)
      (hour, day) = (hour_at(departure), time.date(in_arizona(departure)))
      var when = "{on_the_dial(hour)}:00 {half_of_day(hour)}"
      expect tab.texts(css(".road .time"))[0] == when
      if day != time.date(in_arizona(now)) { when.add(" on {nights.night_label(day)}") }
      expect notices(tab) == if departure < now { has_passed(when) } else { [] }
    }
  })
}
