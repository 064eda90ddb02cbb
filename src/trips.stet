// Planning a night's drive: when a driver would reach each lot, and where they should stop.
import time { TimeOfDay }
import zone { LocalTime, Zone }
import server/backend { Now, User }
import ../share/nights { Slot }
import ./highway
import ./history { LotFill }
import ./planner { Choice, Prospect }
import ./state { Lot, State }
import ./zones

// `leaving` is by the starting lot's clock, and none means now. A trip that `is_reversed` passes
// the lots from the last to the first.
pub data Trip { start_id: Text, is_reversed: Bool, leaving: TimeOfDay?, minutes_left: Int }

// A time as the clock reads at one lot. `zone` is short, such as "CST".
pub data LotTime { slot: Slot, minute: Int, zone: Text }

pub data Stop { fill: LotFill, minutes: Int, arrival: LotTime }

// `ahead` has every lot in the trip's direction, nearest first, even those that are out of reach.
pub data Plan {
  trip: Trip,
  start: Stop,
  has_left: Bool,
  ahead: List<Stop>,
  target_id: Text?,
  fallback_id: Text?,
}

// How long ago a departure may be, before its time of day is taken to mean the next one.
const longest_under_way = 6h

// Returns none if the starting lot isn't on the highway, as in a link that has grown old.
export query plan(_user: User, db: State, now: Now, trip: Trip) -> Plan? {
  start = try db.lots.get(trip.start_id)
  departure = if trip.leaving is some(clock) {
    departure_at(clock, zones.load(start.zone), now)
  } else {
    now
  }

  var ahead = List<Stop>()
  for (id, lot) in highway.lots_in_order(db) {
    minutes = minutes_to(lot, start, trip)
    if minutes > 0 { ahead.push(stop_at(db, id, lot, minutes, departure, now)) }
  }

  ahead.sort_by(stop => stop.minutes)
  Choice { target, fallback } = planner.choose(ahead.map(prospect_of), trip.minutes_left)
  Plan {
    trip,
    start: stop_at(db, trip.start_id, start, 0, departure, now),
    has_left: departure < now - 10m,
    ahead,
    target_id: target?.lot_id,
    fallback_id: fallback?.lot_id,
  }
}

fn minutes_to(lot: Lot, start: Lot, trip: Trip) -> Int {
  if trip.is_reversed { start.marker - lot.marker } else { lot.marker - start.marker }
}

fn stop_at(db: State, id: Str, lot: Lot, minutes: Int, departure: Moment, now: Moment) -> Stop {
  (lot_zone, arrives) = (zones.load(lot.zone), departure + 1m * minutes)
  local = lot_zone.to_local(arrives)
  arrival = LotTime {
    slot: nights.slot_at(local.date, local.time),
    minute: local.time.minute,
    zone: lot_zone.offset_at(arrives).name,
  }

  Stop { fill: history.fill_of(db, id, lot, now), minutes, arrival }
}

fn prospect_of(stop: Stop) -> Prospect {
  Prospect {
    lot_id: stop.fill.lot.id,
    minutes: stop.minutes,
    is_closed: stop.fill.lot.is_closed,
    tally: stop.fill.evening[stop.arrival.slot.hour],
  }
}

// The first time that the clock shows `clock`, counting from a few hours ago.
fn departure_at(clock: TimeOfDay, lot_zone: Zone, now: Moment) -> Moment {
  earliest = now - longest_under_way
  date = lot_zone.to_local(earliest).date
  same_day = moment_on(date, clock, lot_zone)
  if same_day >= earliest { return same_day }
  moment_on(date.plus_days(1) else panic("the calendar has run out"), clock, lot_zone)
}

fn moment_on(date: time.Date, clock: TimeOfDay, lot_zone: Zone) -> Moment {
  match lot_zone.to_moment(LocalTime { date, time: clock }) {
    :unique(moment) | :ambiguous(moment, _) | :skipped(_, moment) => moment
  }
}
