// Planning a night's drive: when a driver would reach each lot, and where they should stop.
import time { TimeOfDay }
import zone { LocalTime, Zone }
import server/backend { Now, User }
import ../share/nights { Slot }
import ../share/odds { Tally }
import ./history { LotFill }
import ./planner { Choice, Prospect }
import ./state { Lot, State }
import ./zones

// `leaving` is by the starting lot's clock, and none means now. A trip that `is_reversed` passes
// the lots from the last to the first.
pub data Trip { start_id: Text, is_reversed: Bool, leaving: TimeOfDay?, minutes_left: Int }

// A time as the clock reads at one lot. `zone` is short, such as "CST".
pub data LotTime { slot: Slot, minute: Int, zone: Text }

pub data Stop { fill: LotFill, minutes: Int, arrival: LotTime }

// `ahead` has every lot in the trip's direction, nearest first, even those that are out of reach.
pub data Plan {
  trip: Trip,
  start: Stop,
  has_left: Bool,
  ahead: List<Stop>,
  target_id: Text?,
  fallback_id: Text?,
}

// How long ago a departure may be, before its time of day is taken to mean the next one.
const longest_under_way = 6h

// Returns none if the starting lot isn't on the highway, as in a link that has grown old.
export query plan(_user: User, db: State, now: Now, trip: Trip) -> Plan? {
  // By the lots as they're saved, nobody is sent backward, too far, or to one that's closed.
  claim if succeeds and result?.target_id is some(id) { can_reach(db, trip, id) }
  claim if succeeds and result?.fallback_id is some(id) { can_reach(db, trip, id) }

  // And each had space on most of the nights that are saved for the arrival hour that it shows.
  claim if succeeds and result is some(found) {
    every id in [found.target_id, found.fallback_id] {
      id is none
        or any stop in found.ahead { id == stop.fill.lot.id and tally_at(db, stop).is_promising() }
    }
  }

  start = try db.lots.get(trip.start_id)
  departure = if trip.leaving is some(clock) {
    departure_at(clock, zones.load(start.zone), now)
  } else {
    now
  }

  ahead = stops_ahead(db, trip, start, departure, now)
  Choice { target, fallback } = planner.choose(ahead.map(prospect_of), trip.minutes_left)
  Plan {
    trip,
    start: stop_at(db, trip.start_id, start, 0, departure, now),
    has_left: departure < now - 10m,
    ahead,
    target_id: target?.lot_id,
    fallback_id: fallback?.lot_id,
  }
}

spec fn can_reach(db: State, trip: Trip, id: Text) -> Bool {
  (some(start), some(lot)) = (db.lots.row(trip.start_id), db.lots.row(id)) else return false
  not lot.is_closed
    and if trip.is_reversed {
      start.marker - trip.minutes_left <= lot.marker < start.marker
    } else {
      start.marker < lot.marker <= start.marker + trip.minutes_left
    }
}

spec fn tally_at(db: State, stop: Stop) -> Tally {
  history.tally(db, stop.fill.lot.id, stop.arrival.slot.hour)
}

// Whether a stop has its saved lot's distance and tally, and says truly if that's closed.
spec fn is_as_saved(stop: Stop, db: State, trip: Trip, start: Lot) -> Bool {
  db.lots.row(stop.fill.lot.id) is some(lot)
    and stop.fill.evening.get(stop.arrival.slot.hour) == tally_at(db, stop)
    and stop.fill.lot.is_closed == lot.is_closed
    and stop.minutes
      == (if trip.is_reversed { start.marker - lot.marker } else { lot.marker - start.marker })
}

fn stops_ahead(db: State, trip: Trip, start: Lot, departure: Moment, now: Moment) -> List<Stop> {
  claim every stop in result { is_as_saved(stop, db, trip, start) }

  var ahead = List<Stop>()
  for (id, lot) in db.lots.all().to_list() {
    invariant every stop in ahead { is_as_saved(stop, db, trip, start) }

    minutes = if trip.is_reversed { start.marker - lot.marker } else { lot.marker - start.marker }
    if minutes > 0 { ahead.push(stop_at(db, id, lot, minutes, departure, now)) }
  }

  ahead.sort_by(stop => stop.minutes)
  ahead
}

fn stop_at(db: State, id: Str, lot: Lot, minutes: Int, departure: Moment, now: Moment) -> Stop {
  (lot_zone, arrives) = (zones.load(lot.zone), departure + 1m * minutes)
  local = lot_zone.to_local(arrives)
  arrival = LotTime {
    slot: nights.slot_at(local.date, local.time),
    minute: local.time.minute,
    zone: lot_zone.offset_at(arrives).name,
  }

  Stop { fill: history.fill_of(db, id, lot, now), minutes, arrival }
}

fn prospect_of(stop: Stop) -> Prospect {
  Prospect {
    lot_id: stop.fill.lot.id,
    minutes: stop.minutes,
    is_closed: stop.fill.lot.is_closed,
    tally: stop.fill.evening[stop.arrival.slot.hour],
  }
}

// The first time that the clock shows `clock`, counting from a few hours ago.
fn departure_at(clock: TimeOfDay, lot_zone: Zone, now: Moment) -> Moment {
  earliest = now - longest_under_way
  date = lot_zone.to_local(earliest).date
  same_day = moment_on(date, clock, lot_zone)
  if same_day >= earliest { return same_day }
  moment_on(date.plus_days(1) else panic("the calendar has run out"), clock, lot_zone)
}

fn moment_on(date: time.Date, clock: TimeOfDay, lot_zone: Zone) -> Moment {
  match lot_zone.to_moment(LocalTime { date, time: clock }) {
    :unique(moment) | :ambiguous(moment, _) | :skipped(_, moment) => moment
  }
}
