import calls { Edit }
import test_tabs { BrowserTab, css }
import server/scenarios { TestClient, becomes_true, move_clock, wait }
import ./account { joined, signed_in }
import ./helpers/clock { set_central_clock }
import ./helpers/planning { open_plan, signs, suggested, trip_on, type_break }
import ./helpers/reporting { report }
import ./helpers/roads {
  Road, append_lot, attendant, central_road, close_lot, four_lots, reported_road,
}
import ./main { play }
import ./state { PlaceName }
import ./setup
import ./reports

with scenarios

fn planned(
  who: TestClient,
  start_id: Str,
  leaving: Str,
  minutes_left: Int,
  is_reversed: Bool = false,
  pause: Break? = none,
) -> Plan {
  trip = Trip { start_id, is_reversed, leaving: TimeOfDay.parse(leaving), minutes_left, pause }
  who.send(Server.trips.plan(trip)) else panic("no such lot")
}

// The target's name and then the fallback's.
fn Plan.names(self) -> Text {
  [@target_id, @fallback_id]
    .map(id => Text(@ahead.first_where(stop => stop.fill.lot.id == id)?.fill.lot.name else "-"))
    .join(" ")
}

fn Plan.arrivals(self) -> List<Text> {
  @ahead.map(
    stop => "{nights.clock_label(stop.arrival.slot.hour, stop.arrival.minute)} {stop.arrival.zone}"
  )
}

test "each lot is judged by the hour when the driver would arrive, within their minutes" {
  play(() => {
    (road, ann) = reported_road()
    expect planned(ann, road.ash, "20:00", 600).names() == "Cedar Birch"
    expect planned(ann, road.ash, "20:00", 90).names() == "Cedar Birch"
    expect planned(ann, road.ash, "20:00", 89).names() == "Birch -"
    expect planned(ann, road.ash, "19:29", 600).names() == "Dune Birch"
    expect planned(ann, road.ash, "19:30", 600).names() == "Cedar Birch"
    expect planned(ann, road.birch, "20:00", 110).names() == "Dune -"
    for extreme in [Int.min_value(), 0] {
      expect planned(ann, road.ash, "20:00", extreme).names() == "- -"
    }

    expect planned(ann, road.ash, "20:00", Int.max_value()).names() == "Cedar Birch"
  })
}

// Forty lots follow Dune, 15 minutes apart. Lot 34 is 11 hours from Ash, and Lot 40 is 12.5.
test "a whole shift's drive is planned to its last minute, however many lots that passes" {
  play(() => {
    (road, ann) = (four_lots(), joined("ann"))
    ids = List.filled_by(
      40,
      i => append_lot(road.admin, PlaceName.of("Lot {i + 1}") else never, 15),
    )
    report(road.admin, ids[29], :space, "02-26 00:10")
    report(road.admin, ids[32], :space, "02-26 01:10")
    report(road.admin, ids[33], :space, "02-26 01:10")
    report(road.admin, ids[39], :space, "02-26 02:10")
    expect planned(ann, road.ash, "14:00", 659).names() == "Lot 30 -"
    expect planned(ann, road.ash, "14:00", 660).names() == "Lot 34 Lot 30"

    longest = planned(ann, road.ash, "14:00", 750)
    expect longest.names() == "Lot 40 Lot 34"
    expect longest.ahead.size == 43 and longest.arrivals().last() == "2:30 AM UTC"
  })
}

test "a driver who's going the other way gets the lots in that order" {
  play(() => {
    (road, ann) = reported_road()
    going_back = planned(ann, road.dune, "18:30", 600, is_reversed: true)
    expect going_back.arrivals() == ["7:30 PM UTC", "8:20 PM UTC", "9:00 PM UTC"]
    expect going_back.names() == "Birch -"
    expect planned(ann, road.dune, "18:30", 600).ahead.is_empty()
  })
}

test "a plan follows an attendant's word, a longer drive and a closed lot" {
  play(() => {
    (road, ann) = reported_road()
    report(attendant(road, "pat", road.dune), road.dune, :space, "02-26 22:50")
    expect planned(ann, road.ash, "20:00", 150).names() == "Dune Cedar"
    _ = road.admin.send(Server.setup.edit_drive(road.ash, road.birch, Edit.of(40, 41)))
    expect planned(ann, road.ash, "20:00", 150).names() == "Cedar Birch"
    close_lot(road, road.cedar, "Cedar")
    expect planned(ann, road.ash, "20:00", 150).names() == "Birch -"
  })
}

test "an arrival goes by the clock of the lot that's reached, past midnight too" {
  play(() => {
    (road, ann) = (four_lots(), joined("ann"))
    elm = append_lot(road.admin, "Elm", 30, "America/Chicago")
    fir = append_lot(road.admin, "Fir", 45, "America/Denver")
    gum = append_lot(road.admin, "Gum", 60, "America/Denver")
    report(road.admin, fir, :space, "02-25 23:30")
    report(road.admin, gum, :space, "02-26 00:30")
    westward = planned(ann, elm, "23:30", 200)
    expect westward.arrivals() == ["11:15 PM MST", "12:15 AM MST"]
    expect westward.names() == "Gum Fir"
  })
}

test "a break delays the lots beyond it, in either direction, and uses no driving minutes" {
  play(() => {
    (road, ann) = reported_road()
    at_birch = planned(ann, road.ash, "19:20", 90, pause: Break { length: 45, after: 40 })
    expect at_birch.arrivals() == ["8:00 PM UTC", "9:35 PM UTC", "10:35 PM UTC"]
    expect at_birch.ahead.map(stop => stop.minutes) == [40, 90, 150]
    expect at_birch.names() == "Cedar Birch"

    longest = Break { length: 600, after: 109 }
    going_back = planned(ann, road.dune, "08:30", 150, is_reversed: true, pause: longest)
    expect going_back.arrivals() == ["9:30 AM UTC", "8:20 PM UTC", "9:00 PM UTC"]
    expect going_back.names() == "Birch -"
  })
}

// A Break can't hold a number that's out of range, so these are sent as JSON.
test "the server refuses a break that's out of range, or has a part missing" {
  play(() => {
    (road, ann) = reported_road()
    for (pause, status) in [
      (`{"length":1,"after":1}`, 200),
      (`{"length":600,"after":1440}`, 200),
      (`{"length":0,"after":60}`, 400),
      (`{"length":601,"after":60}`, 400),
      (`{"length":30,"after":0}`, 400),
      (`{"length":30,"after":1441}`, 400),
      (`{"length":30}`, 400),
      (`{"after":60}`, 400),
    ] {
      trip = `{"start_id":"`
        + road.ash
        + `","is_reversed":false,"minutes_left":90,"pause":`
        + pause
        + "}"
      expect ann.post("/_calls/trips/plan", `{"trip":` + trip + "}").status() == status
    }
  })
}

fn departure(now: Str, clock: Str, pattern: Str = "%m-%d %H:%M") -> Text {
  chicago = zones.load("America/Chicago")
  moment = departure_at(TimeOfDay.parse(clock) else never, chicago, time.parse(now) else never)
  chicago.format(pattern, moment)
}

test "a departure is up to six hours ago, and otherwise still to come" {
  expect departure("2027-03-01T23:00:00-06:00", "17:00") == "03-01 17:00"
  expect departure("2027-03-01T23:00:00-06:00", "16:59") == "03-02 16:59"
  expect departure("2027-03-01T23:00:00-06:00", "00:30") == "03-02 00:30"
  expect departure("2027-03-02T00:30:00-06:00", "22:00") == "03-01 22:00"
  expect departure("2027-03-13T23:00:00-06:00", "02:30") == "03-14 03:30"
}

test "a drive through a change of the clocks ends at the hour that they then show" {
  play(() => {
    (road, ann) = (four_lots(), joined("ann"))
    elm = append_lot(road.admin, "Elm", 30, "America/Chicago")
    fir = append_lot(road.admin, "Fir", 120, "America/Chicago")
    _ = append_lot(road.admin, "Gum", 60, "America/Phoenix")
    report(road.admin, fir, :space, "02-26 03:10")
    move_clock((time.parse("2027-03-13T23:00:00-06:00") else never) - Clock.now())
    overnight = planned(signed_in("ann"), elm, "00:30", 600)
    expect overnight.arrivals() == ["3:30 AM CDT", "2:30 AM MST"] and overnight.names() == "Fir -"

    // Here the clocks change during a break.
    rested = planned(signed_in("ann"), elm, "23:50", 600, pause: Break { length: 40, after: 110 })
    expect rested.arrivals() == overnight.arrivals() and rested.names() == "Fir -"
  })
}

// On 7 November, Chicago's clocks show 1:00 to 1:59 at -05:00, and then again at -06:00.
test "a time that comes twice, when the clocks go back, is the nearer of the two" {
  expect departure("2027-11-06T22:00:00-05:00", "01:30", pattern: "%d %H:%M %Z") == "07 01:30 CDT"
  expect departure("2027-11-07T01:45:00-05:00", "01:30", pattern: "%d %H:%M %Z") == "07 01:30 CDT"
  expect departure("2027-11-07T01:10:00-06:00", "01:30", pattern: "%d %H:%M %Z") == "07 01:30 CST"
  expect departure("2027-11-07T01:30:20-06:00", "01:30", pattern: "%d %H:%M %Z") == "07 01:30 CST"
  expect departure("2027-11-07T07:00:00-06:00", "01:30", pattern: "%d %H:%M %Z") == "07 01:30 CST"
  expect departure("2027-11-07T07:31:00-06:00", "01:30", pattern: "%d %H:%M %Z") == "08 01:30 CST"
}

const zones_that_change = ["America/Chicago", "America/Santiago", "Australia/Lord_Howe"]

// The Now button sends the time on the lot's clock. Santiago's clocks change at midnight, and Lord
// Howe's by half an hour.
test "a departure that's about now is taken for that moment, around any change of the clocks" {
  lot_zone = zones.load(zones_that_change[each(0..zones_that_change.size)])
  var change = time.parse("2027-01-01T00:00:00Z") else never
  for _ in 0..2 {
    change = lot_zone.next_change(change) else never
    for step in -150..150 {
      now = change + 10m * step
      for moment in [now - 9m, now, now + 14m] {
        expect departure_at(lot_zone.to_local(moment).time, lot_zone, now) == moment
      }
    }
  }
}

test "with no change of the clocks, each time of day is the one in its 24 hours" (
  hour: time.Hour,
  minutes_on: Int,
) {
  (tokyo, now) = (zones.load("Asia/Tokyo"), Moment.from_ms(1_804_000_020_000) + 1h * hour)
  moment = now - 6h + 1m * minutes_on.floor_mod(24 * 60)
  expect departure_at(tokyo.to_local(moment).time, tokyo, now) == moment
}

test "a trip from a browser whose clock is far out is still planned" {
  play(() => {
    (road, ann) = reported_road()
    leaving = TimeOfDay.parse("20:00")
    for (entered, has_left) in [("0000-01-01T00:00:00Z", true), ("9999-12-31T23:59:59Z", false)] {
      entered_at = time.parse(entered) else never
      trip = Trip { start_id: road.ash, is_reversed: false, leaving, entered_at, minutes_left: 90 }
      plan = ann.send(Server.trips.plan(trip)) else never
      expect plan.names() == "Cedar Birch" and plan.has_left == has_left
    }
  })
}

// ## Through the page

test "a driver enters a trip, and sees the lot to aim for and its fallback" with test_tabs {
  play(() => {
    tab = reported_road().1.open_tab("/")
    tab.type("Starting lot", "Ash")
    expect tab.value("Leaving at") == "09:00" and tab.count(css(".sign")) == 0
    tab.type("Leaving at", "20:00")
    tab.type("Driving minutes left", "160")
    expect signs(tab) == "Cedar, 9:30 PM, 1 h 30 min, 1 h 10 min, Birch, 8:40 PM, 40 min, 2 h"
    expect tab.texts(css(".target .odds")) == ["Space on 2 of 3 nights in the 9 PM hour"]
    expect tab.texts(css(".fallback .odds")) == ["Space on 1 of 1 night in the 8 PM hour"]
    expect tab.name_of(css(".target .arrival")) == "9 PM: Space on 1 of 1 weeknight"

    tab.click("Report")
    tab.click("Plan")
    tab.reload()
    expect suggested(tab) == ["Cedar", "Birch"]

    tab.type("Driving time left", "85")
    expect suggested(tab) == ["Birch"]
    expect tab.has_text(css(".signs"), "There's no fallback.")
  })
}

test "starting at the far end turns a driver round, and keeps the time that they typed"
    with test_tabs {
  play(() => {
    (road, ann) = reported_road()
    tab = open_plan(ann, road.ash, "18:30", 200)
    tab.type("Starting lot", "Dune")
    expect tab.attribute("Westbound", "aria-pressed") == "true"
    expect suggested(tab) == ["Birch"]
    tab.click("Eastbound")
    expect tab.is_visible("Dune is the last lot in this direction.")
  })
}

test "a driver is told why nothing is suggested" with test_tabs {
  play(() => {
    (road, ann) = reported_road()
    tab = open_plan(ann, road.ash, "20:00", 39)
    expect tab.is_visible("No promising lot within 39 min")
    expect tab.is_visible("The next lot is 40 min away. If Ash has space, think about staying.")
    tab.type("Leaving at", "14:00")
    tab.type("Driving minutes left", "300")
    expect tab.has_text(css(".caution"), "Nobody has reported yet on the hours")
    tab.type("Leaving at", "18:30")
    tab.type("Driving minutes left", "100")
    expect tab.has_text(css(".caution"), "No lot that you can reach is known to have space")
    expect open_plan(ann, "gone", "20:00", 200).has_text(css(".empty"), "Choose your starting lot")
  })
}

test "a newcomer can't get a lot suggested by making up its past" with test_tabs {
  play(() => {
    (road, pat, ann) = central_road()
    set_central_clock("03-01 18:00")
    for day in 10..=19 { report(pat, road.cedar, :full, "02-{day} 20:10") }
    for day in [1, 2, 3, 4, 5, 6, 7, 8, 9, 20, 21] {
      expect report(ann, road.cedar, :space, "02-{day.zero_pad(2)} 20:10") fails e
        and e.message.contains("24 hours")
    }

    tab = open_plan(ann, road.ash, "19:00", 200)
    expect tab.is_visible("No promising lot within 3 h 20 min")
    expect tab.texts(css(".road a"))[1] == "Cedar"
    expect tab.texts(css(".chances .all"))[1] == "Space on 0 of 10 nights"
  })
}

test "a suggestion warns of what could go wrong, as soon as that's reported" with test_tabs {
  play(() => {
    (road, ann) = reported_road()
    for day in [23, 24] { report(road.admin, road.cedar, :space, "02-{day} 21:10") }
    wait(11h)
    tab = open_plan(ann, road.ash, "20:00", 105)
    expect tab.texts(css(".target .warning")) == []
    expect tab.texts(css(".fallback .warning"))
      == ["Few weeknights have been reported for this hour."]

    tab.type("Driving minutes left", "104")
    report(road.admin, road.cedar, :full, "02-27 22:10")
    report(ann, road.cedar, :full, "03-01 19:50")
    expect becomes_true(
      5s,
      () => tab.texts(css(".target .warning")) == [
        "It was reported full tonight, in the 7 PM hour.",
        "A short delay would use up your driving time.",
        "It's often full from 10 PM, so don't run late.",
      ],
    )
  })
}

test "a plan says when its departure has passed, and Now goes by the lot's clock" with test_tabs {
  play(() => {
    (road, ann) = reported_road()
    elm = append_lot(road.admin, "Elm", 30, "America/Chicago")
    tab = ann.open_tab("/?from={elm}&back=true&leaving=01:00&minutes=60")
    expect tab.texts(css(".road .time"))[..2] == ["1:00 AM", "7:30 AM UTC"]
    expect tab.has_text(css(".alert"), "This plan is for leaving at 1:00 AM, which has passed.")
    tab.click("Now")
    expect tab.value("Leaving at") == "03:00" and tab.count(css(".alert")) == 0
  })
}

test "the road ahead shows why each lot was chosen or passed over" with test_tabs {
  play(() => {
    (road, ann) = reported_road()
    _ = append_lot(road.admin, "Elm", 25)
    tab = open_plan(ann, road.ash, "20:00", 160)
    expect tab.texts(css(".road .time")).join("|") == "8:00 PM|8:40 PM|9:30 PM|10:30 PM||10:55 PM"
    expect tab.texts(css(".road a, .tag, .limit .place"))
      == ["Birch", "Fallback", "Cedar", "Aim for", "Dune", "Your 2 h 40 min runs out", "Elm"]
    expect tab.texts(css(".chances strong"))
      == ["Usually has space", "Usually has space", "Full half the time", "15 min too far"]
    expect tab.texts(css(".chances .all")) == [
      "Space on 1 of 1 night",
      "Space on 2 of 3 nights",
      "Space on 1 of 2 nights",
      "No nights reported",
    ]

    close_lot(road, road.cedar, "Cedar")
    tab.type("Driving minutes left", "175")
    expect tab.texts(css(".chances strong"))
      == ["Usually has space", "Closed", "Full half the time", "No reports"]
  })
}

test "the road ahead only passes on tonight's news if it bears on the arrival" with test_tabs {
  play(() => {
    (road, ann) = reported_road()
    wait(11h)
    report(ann, road.birch, :space, "03-01 19:10")
    report(ann, road.cedar, :space, "03-01 19:10")
    report(ann, road.dune, :full, "03-01 18:10")
    expect open_plan(ann, road.ash, "20:00", 200).texts(css(".road .latest"))
      == ["7 PM: Had space, says a driver", "6 PM: Full, says a driver"]
  })
}

test "with no signal, an old plan isn't passed off as the answer for fewer minutes" with test_tabs {
  play(() => {
    (road, ann) = reported_road()
    tab = open_plan(ann, road.ash, "20:00", 160)
    expect tab.count(css(".answer[aria-busy=true]")) == 0
    tab.set_network(:offline)
    tab.type("Driving minutes left", "60")
    expect tab.texts(css(".answer[aria-busy=true] .updating")) == ["Working out this trip…"]
    tab.set_network(:ok)
    expect becomes_true(10s, () => suggested(tab) == ["Birch"])
    expect tab.count(css(".answer[aria-busy=true]")) == 0
  })
}

test "a lot that's still full in the morning isn't called full for the night to come"
    with test_tabs {
  play(() => {
    (road, ann) = reported_road()
    for day in [23, 24] { report(road.admin, road.cedar, :space, "02-{day} 21:10") }
    report(ann, road.cedar, :full, "03-01 08:10")
    tab = open_plan(ann, road.ash, "20:00", 120)
    expect tab.texts(css(".target h2")) == ["Cedar"]
    expect tab.count(css(".target .warning, .road .latest")) == 0
  })
}

// Cedar had space at 12:10 AM on four nights, and Pat has seen it full at 7:10 PM tonight.
fn full_since_seven() -> (Road, TestClient) {
  (road, pat, ann) = central_road()
  set_central_clock("03-01 20:30")
  for day in 24..28 { report(pat, road.cedar, :space, "02-{day} 00:10") }
  report(pat, road.cedar, :full, "03-01 19:10")
  (road, ann)
}

// The latest word on Cedar as its own screen shows it, which the list of lots has to agree with.
fn word_on_cedar(road: Road, who: TestClient) -> List<Text> {
  // Open screens share their queries' results, which may be from before the clock was set.
  wait(2s)
  tab = who.open_tab("/lots/{road.cedar}")
  shown = tab.texts(css(".latest"))
  tab.click("Lots")
  expect tab.texts(css(".lot .latest")) == shown
  tab.close()
  shown
}

test "a lot that was last reported full stays so until 6 AM" with test_tabs {
  play(() => {
    (road, ann) = full_since_seven()
    set_central_clock("03-01 23:05")
    tab = open_plan(ann, road.ash, "23:05", 200)
    expect tab.texts(css(".target h2")) == ["Cedar"]
    expect tab.texts(css(".target .warning")) == ["It was reported full tonight, in the 7 PM hour."]
    expect tab.texts(css(".road .latest")) == ["7 PM: Full, says an attendant"]

    set_central_clock("03-02 05:59")
    expect word_on_cedar(road, ann) == ["7 PM: Full, says an attendant"]
    set_central_clock("03-02 06:00")
    expect ann.send(Server.history.one_lot(road.cedar)).latest is none
    expect word_on_cedar(road, ann) == []
  })
}

test "space that's reported later ends that, even once it has lapsed, unless it's withdrawn"
    with test_tabs {
  play(() => {
    (road, ann) = full_since_seven()
    id = report(ann, road.cedar, :space, "03-01 20:20").id
    set_central_clock("03-01 23:05")
    tab = open_plan(ann, road.ash, "23:05", 200)
    expect tab.texts(css(".target h2")) == ["Cedar"]
    expect tab.count(css(".target .warning, .road .latest")) == 0

    set_central_clock("03-02 00:30")
    expect word_on_cedar(road, ann) == []
    ann.send(Server.reports.withdraw(id))
    expect word_on_cedar(road, ann) == ["7 PM: Full, says an attendant"]
  })
}

// At 8 PM Central it's already March 2 in UTC.
test "the latest word and the night of an arrival both go by the lot's own clock" with test_tabs {
  play(() => {
    ((road, pat, ann), bo) = (central_road(), joined("bo"))
    set_central_clock("03-01 20:00")
    for day in 23..=27 { report(pat, road.cedar, :space, "02-{day} 21:10") }
    report(ann, road.cedar, :full, "03-01 19:50")
    expect nights.night_label(planned(bo, road.ash, "20:00", 200).ahead[1].arrival.slot.night)
      == "Mon, Mar 1"

    tab = open_plan(bo, road.ash, "20:00", 200)
    expect signs(tab).starts_with("Cedar, 9:30 PM,")
    expect tab.texts(css(".target .warning")) == ["It was reported full tonight, in the 7 PM hour."]

    // A full lasts all night, so it would show by UTC's clock too. Space wouldn't.
    report(ann, road.birch, :space, "03-01 19:10")
    tab.reload()
    expect tab.texts(css(".road .latest"))
      == ["7 PM: Had space, says a driver", "7 PM: Full, says a driver"]
  })
}

// Elm is ten hours from Ash.
test "seven hours into a drive, the plan still warns that its lot is full tonight" with test_tabs {
  play(() => {
    (road, ann) = (four_lots(), joined("ann"))
    elm = append_lot(road.admin, "Elm", 450)
    for day in 23..28 { report(road.admin, elm, :space, "02-{day} 23:10") }
    wait(4h)
    tab = ann.open_tab("/")
    tab.type("Starting lot", "Ash")
    tab.type("Driving minutes left", "660")
    move_clock(7h)
    report(ann, elm, :full, "03-01 19:50")
    wait(5s)
    expect tab.texts(css(".target .warning")) == ["It was reported full tonight, in the 7 PM hour."]
    expect tab.has_text(css(".alert"), "This plan is for leaving at 1:00 PM, which has passed.")
  })
}

type MinuteOfDay = Int where 0 <= it < 24 * 60

// The minutes are spread out, since generated numbers are mostly small.
fn spread(drawn: MinuteOfDay) -> Duration { 1m * (drawn * 617 % (24 * 60)) }

fn night_in_utc(moment: Moment) -> time.Date { time.date(moment - 12h) }

test "a plan stays about the departure that was entered, however much later it's looked at" (
  entered: MinuteOfDay,
  leaving: MinuteOfDay,
  drive: MinuteOfDay,
  later: [MinuteOfDay; 3],
) with test_tabs {
  set_time_limit(2m)
  play(() => {
    (road, ann) = (four_lots(), joined("ann"))
    minutes = spread(drive).ms() / 60_000 + 1
    elm = append_lot(road.admin, "Elm", minutes)
    now = (time.parse("2027-03-01T10:00:00Z") else never) + spread(entered)
    departure = now - 6h + 1m + spread(leaving)
    arrival = departure + 1m * minutes
    move_clock(now - Clock.now())

    // A whole week, so that one report of full can't outweigh the nights of either kind.
    for days_ago in 3..10 {
      seen = arrival - 24h * days_ago
      when = reports.When { date: time.date(seen), time: time.time_of_day(seen) }
      _ = road.admin.send(Server.reports.send(elm, :space, when))
    }

    tab = ann.open_tab("/")
    tab.type("Starting lot", "Dune")
    tab.type("Leaving at", "{time.time_of_day(departure)}".first_bytes(5))
    tab.type("Driving minutes left", "{minutes}")
    for pause in later {
      move_clock(spread(pause))
      news = ann.send(Server.reports.send(elm, :full, none))
      tab.reload()
      expect tab.texts(css(".target h2")) == ["Elm"]
      expect (tab.count(css(".alert")) == 1) == (Clock.now() > departure + 10m)

      // Only a driver who will arrive on a later night can do without that news.
      is_wanted = night_in_utc(arrival) <= night_in_utc(Clock.now())
      expect tab.has_text(css(".target"), "It was reported full tonight") == is_wanted
      expect (tab.count(css(".road .latest")) == 1) == is_wanted
      ann.send(Server.reports.withdraw(news.id))
    }
  })
}

test "a driver who reports on a lot and then plans from it leaves now, and not when they first did"
    with test_tabs {
  play(() => {
    tab = reported_road().1.open_tab("/")
    tab.type("Starting lot", "Ash")
    move_clock(2h)
    tab.click("Report")
    tab.click("Plan")
    tab.type("Starting lot", "Cedar")
    expect tab.value("Leaving at") == "11:00"
  })
}

type PlanStep =
  | start_at_ash
  | start_at_cedar
  | type_time
  | press_now
  | turn_round
  | type_minutes
  | add_or_remove_break
  | type_break

fn take_step(tab: BrowserTab, step: PlanStep) {
  match step {
    :start_at_ash => tab.type("Starting lot", "Ash")
    :start_at_cedar => tab.type("Starting lot", "Cedar")
    :type_time => tab.type("Leaving at", "20:00")
    :press_now => tab.click("Now")
    :turn_round => tab.click("Westbound")
    :type_minutes => tab.type("Driving minutes left", "100")
    :add_or_remove_break => tab.click(css(".trip [aria-expanded]"))
    :type_break => type_break(tab, "30", "45")
  }
}

test "a plan goes the same way, whether or not the driver leaves its screen between steps" (
  steps: [PlanStep; 5],
  reloads: [Bool; 5],
) with test_tabs {
  set_time_limit(2m)
  play(() => {
    (road, ann) = reported_road()
    address = "/?from={road.birch}&minutes=200"
    (staying, leaving) = (ann.open_tab(address), joined("bo").open_tab(address))
    for i, step in steps {
      // This is the top of an hour, so that both take the step in one minute.
      move_clock((time.parse("2027-03-01T10:00:00Z") else never) + 2h * i - Clock.now())
      if reloads[i] {
        leaving.reload()
      } else {
        leaving.click("Lots")
        leaving.click("Plan")
      }

      take_step(staying, step)
      take_step(leaving, step)
      wait(5s)
      expect trip_on(leaving) == trip_on(staying)
      expect leaving.texts(css(".trip, .answer")) == staying.texts(css(".trip, .answer"))
    }
  })
}
