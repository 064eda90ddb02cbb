// Plans as the server gives them.
import calls { Edit }
import server/scenarios { move_clock }
import ./account { joined, signed_in }
import ./helpers/planning { planned }
import ./helpers/reporting { report }
import ./helpers/roads { append_lot, attendant, close_lot, four_lots, reported_road }
import ./main { play }
import ./setup
import ./state { PlaceName }

with scenarios

// The target's name and then the fallback's.
fn Plan.names(self) -> Text {
  [@target_id, @fallback_id]
    .map(id => Text(@ahead.first_where(stop => stop.fill.lot.id == id)?.fill.lot.name else "-"))
    .join(" ")
}

fn Plan.arrivals(self) -> List<Text> {
  @ahead.map(
    stop => "{nights.clock_label(stop.arrival.slot.hour, stop.arrival.minute)} {stop.arrival.zone}"
  )
}

test "each lot is judged by the hour when the driver would arrive, within their minutes" {
  play(() => {
    (road, ann) = reported_road()
    expect planned(ann, road.ash, "20:00", 600).names() == "Cedar Birch"
    expect planned(ann, road.ash, "20:00", 90).names() == "Cedar Birch"
    expect planned(ann, road.ash, "20:00", 89).names() == "Birch -"
    expect planned(ann, road.ash, "19:29", 600).names() == "Dune Birch"
    expect planned(ann, road.ash, "19:30", 600).names() == "Cedar Birch"
    expect planned(ann, road.birch, "20:00", 110).names() == "Dune -"
    for extreme in [Int.min_value(), 0] {
      expect planned(ann, road.ash, "20:00", extreme).names() == "- -"
    }

    expect planned(ann, road.ash, "20:00", Int.max_value()).names() == "Cedar Birch"
  })
}

// Forty lots follow Dune, 15 minutes apart. Lot 34 is 11 hours from Ash, and Lot 40 is 12.5.
test "a whole shift's drive is planned to its last minute, however many lots that passes" {
  play(() => {
    (road, ann) = (four_lots(), joined("ann"))
    ids = List.filled_by(
      40,
      i => append_lot(road.admin, PlaceName.of("Lot {i + 1}") else never, 15),
    )
    report(road.admin, ids[29], :space, "02-26 00:10")
    report(road.admin, ids[32], :space, "02-26 01:10")
    report(road.admin, ids[33], :space, "02-26 01:10")
    report(road.admin, ids[39], :space, "02-26 02:10")
    expect planned(ann, road.ash, "14:00", 659).names() == "Lot 30 -"
    expect planned(ann, road.ash, "14:00", 660).names() == "Lot 34 Lot 30"

    longest = planned(ann, road.ash, "14:00", 750)
    expect longest.names() == "Lot 40 Lot 34"
    expect longest.ahead.size == 43 and longest.arrivals().last() == "2:30 AM UTC"
  })
}

test "a driver who's going the other way gets the lots in that order" {
  play(() => {
    (road, ann) = reported_road()
    going_back = planned(ann, road.dune, "18:30", 600, is_reversed: true)
    expect going_back.arrivals() == ["7:30 PM UTC", "8:20 PM UTC", "9:00 PM UTC"]
    expect going_back.names() == "Birch -"
    expect planned(ann, road.dune, "18:30", 600).ahead.is_empty()
  })
}

test "a plan follows an attendant's word, a longer drive and a closed lot" {
  play(() => {
    (road, ann) = reported_road()
    report(attendant(road, "pat", road.dune), road.dune, :space, "02-26 22:50")
    expect planned(ann, road.ash, "20:00", 150).names() == "Dune Cedar"
    _ = road.admin.send(Server.setup.edit_drive(road.ash, road.birch, Edit.of(40, 41)))
    expect planned(ann, road.ash, "20:00", 150).names() == "Cedar Birch"
    close_lot(road, road.cedar, "Cedar")
    expect planned(ann, road.ash, "20:00", 150).names() == "Birch -"
  })
}

test "an arrival goes by the clock of the lot that's reached, past midnight too" {
  play(() => {
    (road, ann) = (four_lots(), joined("ann"))
    elm = append_lot(road.admin, "Elm", 30, "America/Chicago")
    fir = append_lot(road.admin, "Fir", 45, "America/Denver")
    gum = append_lot(road.admin, "Gum", 60, "America/Denver")
    report(road.admin, fir, :space, "02-25 23:30")
    report(road.admin, gum, :space, "02-26 00:30")
    westward = planned(ann, elm, "23:30", 200)
    expect westward.arrivals() == ["11:15 PM MST", "12:15 AM MST"]
    expect westward.names() == "Gum Fir"
  })
}

test "a break delays the lots beyond it, in either direction, and uses no driving minutes" {
  play(() => {
    (road, ann) = reported_road()
    at_birch = planned(ann, road.ash, "19:20", 90, pause: Break { length: 45, after: 40 })
    expect at_birch.arrivals() == ["8:00 PM UTC", "9:35 PM UTC", "10:35 PM UTC"]
    expect at_birch.ahead.map(stop => stop.minutes) == [40, 90, 150]
    expect at_birch.names() == "Cedar Birch"

    longest = Break { length: 600, after: 109 }
    going_back = planned(ann, road.dune, "08:30", 150, is_reversed: true, pause: longest)
    expect going_back.arrivals() == ["9:30 AM UTC", "8:20 PM UTC", "9:00 PM UTC"]
    expect going_back.names() == "Birch -"
  })
}

// A Break can't hold a number that's out of range, so these are sent as JSON.
test "the server refuses a break that's out of range, or has a part missing" {
  play(() => {
    (road, ann) = reported_road()
    for (pause, status) in [
      (`{"length":1,"after":1}`, 200),
      (`{"length":600,"after":1440}`, 200),
      (`{"length":0,"after":60}`, 400),
      (`{"length":601,"after":60}`, 400),
      (`{"length":30,"after":0}`, 400),
      (`{"length":30,"after":1441}`, 400),
      (`{"length":30}`, 400),
      (`{"after":60}`, 400),
    ] {
      trip = `{"start_id":"`
        + road.ash
        + `","is_reversed":false,"minutes_left":90,"pause":`
        + pause
        + "}"
      expect ann.post("/_calls/trips/plan", `{"trip":` + trip + "}").status() == status
    }
  })
}

fn departure(entered_at: Str, clock: Str, pattern: Str = "%m-%d %H:%M") -> Text {
  chicago = zones.load("America/Chicago")
  moment =
    departure_at(TimeOfDay.parse(clock) else never, chicago, time.parse(entered_at) else never)
  chicago.format(pattern, moment)
}

test "a departure is up to six hours ago, and otherwise still to come" {
  expect departure("2027-03-01T23:00:00-06:00", "17:00") == "03-01 17:00"
  expect departure("2027-03-01T23:00:00-06:00", "16:59") == "03-02 16:59"
  expect departure("2027-03-01T23:00:00-06:00", "00:30") == "03-02 00:30"
  expect departure("2027-03-02T00:30:00-06:00", "22:00") == "03-01 22:00"
  expect departure("2027-03-13T23:00:00-06:00", "02:30") == "03-14 03:30"
}

test "a drive through a change of the clocks ends at the hour that they then show" {
  play(() => {
    (road, ann) = (four_lots(), joined("ann"))
    elm = append_lot(road.admin, "Elm", 30, "America/Chicago")
    fir = append_lot(road.admin, "Fir", 120, "America/Chicago")
    _ = append_lot(road.admin, "Gum", 60, "America/Phoenix")
    report(road.admin, fir, :space, "02-26 03:10")
    move_clock((time.parse("2027-03-13T23:00:00-06:00") else never) - Clock.now())
    overnight = planned(signed_in("ann"), elm, "00:30", 600)
    expect overnight.arrivals() == ["3:30 AM CDT", "2:30 AM MST"] and overnight.names() == "Fir -"

    // Here the clocks change during a break.
    rested = planned(signed_in("ann"), elm, "23:50", 600, pause: Break { length: 40, after: 110 })
    expect rested.arrivals() == overnight.arrivals() and rested.names() == "Fir -"
  })
}

// On 7 November, Chicago's clocks show 1:00 to 1:59 at -05:00, and then again at -06:00.
test "a time that comes twice, when the clocks go back, is the nearer of the two" {
  expect departure("2027-11-06T22:00:00-05:00", "01:30", pattern: "%d %H:%M %Z") == "07 01:30 CDT"
  expect departure("2027-11-07T01:45:00-05:00", "01:30", pattern: "%d %H:%M %Z") == "07 01:30 CDT"
  expect departure("2027-11-07T01:10:00-06:00", "01:30", pattern: "%d %H:%M %Z") == "07 01:30 CST"
  expect departure("2027-11-07T01:30:20-06:00", "01:30", pattern: "%d %H:%M %Z") == "07 01:30 CST"
  expect departure("2027-11-07T07:00:00-06:00", "01:30", pattern: "%d %H:%M %Z") == "07 01:30 CST"
  expect departure("2027-11-07T07:31:00-06:00", "01:30", pattern: "%d %H:%M %Z") == "08 01:30 CST"
}

const zones_that_change = ["America/Chicago", "America/Santiago", "Australia/Lord_Howe"]

// The Now button sends the time on the lot's clock. Santiago's clocks change at midnight, and Lord
// Howe's by half an hour.
test "a departure that's about now is taken for that moment, around any change of the clocks" {
  lot_zone = zones.load(zones_that_change[each(0..zones_that_change.size)])
  var change = time.parse("2027-01-01T00:00:00Z") else never
  for _ in 0..2 {
    change = lot_zone.next_change(change) else never
    for step in -150..150 {
      now = change + 10m * step
      for moment in [now - 9m, now, now + 14m] {
        expect departure_at(lot_zone.to_local(moment).time, lot_zone, now) == moment
      }
    }
  }
}

test "with no change of the clocks, each time of day is the one in its 24 hours" (
  hour: time.Hour,
  minutes_on: Int,
) {
  (tokyo, now) = (zones.load("Asia/Tokyo"), Moment.from_ms(1_804_000_020_000) + 1h * hour)
  moment = now - 6h + 1m * minutes_on.floor_mod(24 * 60)
  expect departure_at(tokyo.to_local(moment).time, tokyo, now) == moment
}

test "a trip from a browser whose clock is far out is still planned" {
  play(() => {
    (road, ann) = reported_road()
    leaving = TimeOfDay.parse("20:00")
    for (entered, has_left) in [("0000-01-01T00:00:00Z", true), ("9999-12-31T23:59:59Z", false)] {
      entered_at = time.parse(entered) else never
      trip = Trip { start_id: road.ash, is_reversed: false, leaving, entered_at, minutes_left: 90 }
      plan = ann.send(Server.trips.plan(trip)) else never
      expect plan.names() == "Cedar Birch" and plan.has_left == has_left
    }
  })
}
