// Planning a night's drive: when a driver would reach each lot, and where they should stop.
import time { TimeOfDay }
import tzdata
import zone { LocalTime, Zone }
import server/backend { Now, User }
import ../share/breaks { Break }
import ../share/nights { Hour, NightKind, Slot }
import ../share/odds { Tallies }
import ./history { LotFill }
import ./planner { Choice, Prospect }
import ./state { Lot, State }
import ./zones

// `leaving` is by the starting lot's clock, and none means now. Its day is settled by when it was
// entered, so that the plan doesn't move on to the next day during a long drive. A trip that
// `is_reversed` passes the lots from the last to the first.
pub data Trip {
  start_id: Text,
  is_reversed: Bool,
  leaving: TimeOfDay?,
  entered_at: Moment? = none,
  minutes_left: Int,
  pause: Break? = none,
}

// A time as the clock reads at one lot. `zone` is short, such as "CST".
pub data LotTime { slot: Slot, minute: Int, zone: Text }

// `minutes` is just the driving, while `arrival` allows for a break on the way.
pub data Stop { fill: LotFill, minutes: Int, arrival: LotTime }

// `ahead` has every lot in the trip's direction, nearest first, even those that are out of reach.
// `other_day` is the departure's date at the starting lot, unless that's today's there.
pub data Plan {
  trip: Trip,
  start: Stop,
  has_left: Bool,
  other_day: time.Date?,
  ahead: List<Stop>,
  target_id: Text?,
  fallback_id: Text?,
}

// How long ago a departure may be, before its time of day is taken to mean the next one.
const longest_under_way = 6h

// Only a wrong clock gives an earlier time. This keeps its departure within the calendar.
const earliest_entry = Moment.from_ms(0)

// Returns none if the starting lot isn't on the highway, as in a link that has grown old.
export query plan(_user: User, db: State, now: Now, trip: Trip) -> Plan? {
  claim succeeds and (result is none) == (db.lots.row(trip.start_id) is none)

  // The target is the farthest of all the saved lots that may be suggested.
  claim if succeeds and result is some(found) and route_of(db, trip, now) is some(route) {
    route.is_farthest(db, found.target_id, trip.minutes_left)
  }

  // The fallback is the last such lot before it.
  claim if succeeds and result?.target_id is none { result?.fallback_id is none }
  claim if succeeds and result is some(found) and route_of(db, trip, now) is some(route) {
    if found.target_id is some(id) {
      db.lots.row(id) is some(lot)
        and route.is_farthest(db, found.fallback_id, route.minutes_to(lot) - 1)
    }
  }

  // By the lots as they're saved, nobody is sent backward, too far, or to one that's closed.
  claim if succeeds and result?.target_id is some(id) { can_reach(db, trip, id) }
  claim if succeeds and result?.fallback_id is some(id) { can_reach(db, trip, id) }

  // Nobody is sent to a lot that the plan's own figures rule out, at the arrival that it shows.
  claim if succeeds and result is some(found) {
    shows_usable(found.ahead, found.target_id, trip.minutes_left)
      and shows_usable(found.ahead, found.fallback_id, trip.minutes_left)
  }

  // The driver is shown every lot ahead, with the drive, the arrival, the nights it's judged by and
  // its latest word. So is the starting lot.
  claim if succeeds and result is some(found) and route_of(db, trip, now) is some(route) {
    route.lists_lots_ahead(db, found.ahead, now)
      and found.start.fill.lot.id == trip.start_id
      and route.shows_truly(db, found.start, now)
  }

  // The plan says which trip it answers, and whether that left over ten minutes ago.
  claim if succeeds and result is some(found) and route_of(db, trip, now) is some(route) {
    found.trip == trip and found.has_left == (now - route.departure > 10m)
  }

  // It names the departure's day just when that isn't today, by the starting lot's calendar.
  claim if succeeds and result is some(found) and route_of(db, trip, now) is some(route) {
    day = zones.local_time(route.start.zone, route.departure).date
    today = zones.local_time(route.start.zone, now).date
    (found.other_day is none) == (day == today) and (found.other_day else today) == day
  }

  route = try route_of(db, trip, now)
  ahead = stops_ahead(db, route, now)
  Choice { target, fallback } = choose_among(ahead, trip.minutes_left)
  spec target_minutes = target?.minutes
  found = Plan {
    trip,
    start: stop_at(db, trip.start_id, route.start, 0, route, now),
    has_left: route.departure < now - 10m,
    other_day: date_unless_today(route.departure, route.start.zone, now),
    ahead,
    target_id: target?.lot_id,
    fallback_id: fallback?.lot_id,
  }

  // The proof only goes through if the lemma is given the route just as the claims name it.
  proof {
    if route_of(db, trip, now) is some(same) {
      same.judges_as_shown(db, found.ahead, now, found.target_id, trip.minutes_left)
      if found.target_id is some(id) and db.lots.row(id) is some(lot) {
        prove target_minutes == same.minutes_to(lot)
        same.judges_as_shown(db, found.ahead, now, found.fallback_id, same.minutes_to(lot) - 1)
      }
    }
  }

  found
}

// Where a trip begins, which way it goes, when, and with what break.
data Route { start: Lot, is_reversed: Bool, departure: Moment, pause: Break? }

fn route_of(db: State, trip: Trip, now: Moment) -> Route? {
  claim result?.start == db.lots.row(trip.start_id)
  claim if result is some(route) {
    route.is_reversed == trip.is_reversed and route.pause == trip.pause and match trip.leaving {
      none => route.departure == now
      some(clock) =>
        route.departure == departure_at(clock, zones.load(route.start.zone), entry_time(trip, now))
    }
  }

  start = try db.lots.get(trip.start_id)
  departure = if trip.leaving is some(clock) {
    departure_at(clock, zones.load(start.zone), entry_time(trip, now))
  } else {
    now
  }

  Route { start, is_reversed: trip.is_reversed, departure, pause: trip.pause }
}

// The browser says when a trip was entered, and its clock may be wrong.
fn entry_time(trip: Trip, now: Moment) -> Moment {
  claim result <= now

  // However old a trip grows, its departure doesn't move.
  claim if trip.entered_at is some(entered) and Moment.from_ms(0) <= entered <= now {
    result == entered
  }

  min(now, max(earliest_entry, trip.entered_at else now))
}

fn date_unless_today(moment: Moment, zone_name: Str, now: Moment) -> time.Date? {
  date = zones.local_time(zone_name, moment).date
  if date == zones.local_time(zone_name, now).date { none } else { date }
}

fn stops_ahead(db: State, route: Route, now: Moment) -> List<Stop> {
  claim route.lists_lots_ahead(db, result, now)

  var ahead = List<Stop>()
  lots = db.lots.all().to_list()
  for done, (id, lot) in lots {
    invariant every stop in ahead { stop.minutes > 0 and route.shows_truly(db, stop, now) }
    invariant every (seen_id, seen) in lots[..done] {
      if route.minutes_to(seen) > 0 {
        any stop in ahead { stop.fill.lot.id == seen_id }
      }
    }

    start = route.start
    minutes = if route.is_reversed { start.marker - lot.marker } else { lot.marker - start.marker }
    if minutes > 0 { ahead.push(stop_at(db, id, lot, minutes, route, now)) }
  }

  ahead.sort_by(stop => stop.minutes)
  ahead
}

fn stop_at(db: State, id: Str, lot: Lot, minutes: Int, route: Route, now: Moment) -> Stop {
  claim result.minutes == minutes
    and result.fill.lot.id == id
    and result.fill.lot.name == lot.name
    and result.fill.lot.is_closed == lot.is_closed
  claim is_arrival_at(lot, route.departure, route.elapsed_after(minutes), result.arrival)
  claim if db.lots.row(id) == lot { history.has_latest_word(db, result.fill, now) }
  claim result.fill.evening.get(result.arrival.slot.hour)
    == history.tallies(db, id, result.arrival.slot.hour)
  claim if db.lots.row(id) == lot and minutes == route.minutes_to(lot) {
    route.shows_truly(db, result, now)
  }

  resting = if route.pause is some(pause) and pause.after < minutes { pause.length } else { 0 }
  (lot_zone, arrives) = (zones.load(lot.zone), route.departure + 1m * (minutes + resting))
  local = lot_zone.to_local(arrives)
  arrival = LotTime {
    slot: nights.slot_at(local.date, local.time),
    minute: local.time.minute,
    zone: lot_zone.offset_at(arrives).name,
  }

  Stop { fill: history.fill_of(db, id, lot, now), minutes, arrival }
}

fn choose_among(stops: [Stop], minutes_left: Int) -> Choice {
  claim looks_farthest(stops, result.target?.lot_id, minutes_left)
  claim shows_usable(stops, result.fallback?.lot_id, minutes_left)
  claim if result.target is some(first) {
    looks_farthest(stops, result.fallback?.lot_id, first.minutes - 1) and any stop in stops {
      stop.fill.lot.id == first.lot_id and stop.minutes == first.minutes
    }
  } else {
    result.fallback is none
  }

  planner.choose(stops.map(prospect_of), minutes_left)
}

fn prospect_of(stop: Stop) -> Prospect {
  Prospect {
    lot_id: stop.fill.lot.id,
    minutes: stop.minutes,
    is_closed: stop.fill.lot.is_closed,
    tallies: stop.fill.evening[stop.arrival.slot.hour],
    kind: nights.kind_of(stop.arrival.slot.night),
  }
}

// When the clock next shows `clock`, counting from a few hours before that was entered.
fn departure_at(clock: TimeOfDay, lot_zone: Zone, entered_at: Moment) -> Moment {
  // It's the time that the driver entered, unless the clocks skip that.
  spec first_day = lot_zone.to_local(entered_at - 6h).date
  claim if first_day.plus_days(1) is some(next_day)
      and comes_on(first_day, clock, lot_zone)
      and comes_on(next_day, clock, lot_zone) {
    shown = lot_zone.to_local(result)
    shown.time == clock
      and (shown.date == next_day or (shown.date == first_day and result >= entered_at - 6h))
  }

  earliest = entered_at - longest_under_way
  date = lot_zone.to_local(earliest).date
  same_day = moment_on(date, clock, lot_zone, entered_at)
  if same_day >= earliest { return same_day }
  moment_on(date.plus_days(1) else panic("the calendar has run out"), clock, lot_zone, entered_at)
}

// When the clocks go back, a time comes twice, and the driver means the one that's nearer to when
// they entered it.
fn moment_on(date: time.Date, clock: TimeOfDay, lot_zone: Zone, entered_at: Moment) -> Moment {
  claim if comes_on(date, clock, lot_zone) {
    lot_zone.to_local(result) == (LocalTime { date, time: clock })
  }

  match lot_zone.to_moment(LocalTime { date, time: clock }) {
    :unique(moment) | :skipped(_, moment) => moment
    :ambiguous(first, second) => {
      is_first_nearer = entered_at - first <= second - entered_at
      if is_first_nearer { first } else { second }
    }
  }
}

// ## What the claims mean
// These are written apart from the code above, so that a slip in it doesn't change them too.

spec fn comes_on(date: time.Date, clock: TimeOfDay, lot_zone: Zone) -> Bool {
  zones.is_in_calendar(date)
    and any moment: Moment { lot_zone.shows(moment, LocalTime { date, time: clock }) }
}

spec fn Route.minutes_to(self, lot: Lot) -> Int {
  if @is_reversed { @start.marker - lot.marker } else { lot.marker - @start.marker }
}

// The minutes that have gone by when that many have been driven.
spec fn Route.elapsed_after(self, driven: Int) -> Int {
  pause = @pause else return driven
  if driven <= pause.after { driven } else { driven + pause.length }
}

// What a lot's own clock and calendar show, that many minutes after the departure.
spec fn local_time_after(lot: Lot, departure: Moment, minutes: Int) -> LocalTime? {
  opaque

  (try tzdata.load(lot.zone)).to_local(departure + 1m * (try Int.of(minutes)))
}

// Whether that's the night, its kind, the time and the zone's name by the lot's own clock.
spec fn is_arrival_at(lot: Lot, departure: Moment, minutes: Int, arrival: LotTime) -> Bool {
  opaque

  lot_zone = tzdata.load(lot.zone) else return false
  drive = Int.of(minutes) else return false
  arrives = departure + 1m * drive
  LocalTime { date, time: clock } = lot_zone.to_local(arrives)
  arrival.slot.night.day_number() == date.day_number() - (if clock.hour < 12 { 1 } else { 0 })
    and arrival.slot.hour == hours_since_noon(clock)
    and nights.kind_of(arrival.slot.night) == kind_at(LocalTime { date, time: clock })
    and arrival.minute == clock.minute
    and arrival.zone == lot_zone.offset_at(arrives).name
}

spec fn hours_since_noon(clock: TimeOfDay) -> Hour { (clock.hour + 12) % 24 }

// The weeknights run from noon on Monday until noon on Friday.
spec fn kind_at(local: LocalTime) -> NightKind {
  opaque

  hours_into_week = 24 * (local.date.weekday() - 1) + local.time.hour
  if 12 <= hours_into_week < 4 * 24 + 12 { :weeknight } else { :weekend }
}

// The rule in NOTES.md, for one lot.
spec fn Route.may_suggest(self, db: State, id: Text, minutes_left: Int) -> Bool {
  lot = db.lots.row(id) else return false
  0 < @minutes_to(lot) <= minutes_left
    and not lot.is_closed
    and is_promising_at(db, id, @departure, @elapsed_after(@minutes_to(lot)))
}

spec fn is_promising_at(db: State, id: Text, departure: Moment, minutes: Int) -> Bool {
  opaque

  lot = db.lots.row(id) else return false
  local = local_time_after(lot, departure, minutes) else return false
  mostly_had_space(history.tallies(db, id, hours_since_noon(local.time)), kind_at(local))
}

spec fn mostly_had_space(tallies: Tallies, kind: NightKind) -> Bool {
  opaque

  (all, like) = (tallies.all_nights(), tallies.of_kind(kind))
  2 * all.with_space > all.nights and (like.nights == 0 or 2 * like.with_space > like.nights)
}

// Whether `chosen` may be suggested and no lot beyond it may, or is none since no lot may.
spec fn Route.is_farthest(self, db: State, chosen: Text?, minutes_left: Int) -> Bool {
  chosen_id = chosen else return every id: Text { not @may_suggest(db, id, minutes_left) }
  chosen_lot = db.lots.row(chosen_id) else return false
  @may_suggest(db, chosen_id, minutes_left) and every id: Text {
    if @may_suggest(db, id, minutes_left) and db.lots.row(id) is some(lot) {
      @minutes_to(lot) <= @minutes_to(chosen_lot)
    }
  }
}

spec fn Route.lists_lots_ahead(self, db: State, stops: [Stop], now: Moment) -> Bool {
  (every stop in stops { stop.minutes > 0 and @shows_truly(db, stop, now) })
    and (every i in 1..stops.size { stops[i - 1].minutes <= stops[i].minutes })
    and every id: Text {
      if db.lots.row(id) is some(lot) and @minutes_to(lot) > 0 {
        any stop in stops { stop.fill.lot.id == id }
      }
    }
}

spec fn Route.shows_truly(self, db: State, stop: Stop, now: Moment) -> Bool {
  lot = db.lots.row(stop.fill.lot.id) else return false
  clock =
    local_time_after(lot, @departure, @elapsed_after(@minutes_to(lot)))?.time else return false
  stop.minutes == @minutes_to(lot)
    and stop.fill.lot.name == lot.name
    and stop.fill.lot.is_closed == lot.is_closed
    and is_arrival_at(lot, @departure, @elapsed_after(@minutes_to(lot)), stop.arrival)
    and history.has_latest_word(db, stop.fill, now)
    and stop.fill.evening.get(hours_since_noon(clock))
      == history.tallies(db, stop.fill.lot.id, hours_since_noon(clock))
}

// The same rule, going by just what the driver is shown.
spec fn looks_usable(stop: Stop, minutes_left: Int) -> Bool {
  opaque

  0 < stop.minutes <= minutes_left
    and not stop.fill.lot.is_closed
    and stop.fill.evening.get(stop.arrival.slot.hour) is some(tallies)
    and mostly_had_space(tallies, nights.kind_of(stop.arrival.slot.night))
}

spec fn shows_usable(stops: [Stop], chosen: Text?, minutes_left: Int) -> Bool {
  id = chosen else return true
  any stop in stops { stop.fill.lot.id == id and looks_usable(stop, minutes_left) }
}

spec fn looks_farthest(stops: [Stop], chosen: Text?, minutes_left: Int) -> Bool {
  chosen_id = chosen else return every stop in stops { not looks_usable(stop, minutes_left) }
  any stop in stops {
    stop.fill.lot.id == chosen_id and looks_usable(stop, minutes_left) and every other in stops {
      if looks_usable(other, minutes_left) { other.minutes <= stop.minutes }
    }
  }
}

// Choosing among the stops that are shown is the same as choosing among the saved lots.
proof fn Route.judges_as_shown(
  self,
  db: State,
  stops: [Stop],
  now: Moment,
  chosen: Text?,
  minutes_left: Int,
) {
  require @lists_lots_ahead(db, stops, now) and looks_farthest(stops, chosen, minutes_left)
  claim every stop in stops {
    looks_usable(stop, minutes_left) == @may_suggest(db, stop.fill.lot.id, minutes_left)
  }

  claim @is_farthest(db, chosen, minutes_left)

  prove every stop in stops {
    looks_usable(stop, minutes_left) == @may_suggest(db, stop.fill.lot.id, minutes_left)
  }

  prove every stop in stops {
    db.lots.row(stop.fill.lot.id) is some(lot) and stop.minutes == @minutes_to(lot)
  }

  prove every id: Text {
    if @may_suggest(db, id, minutes_left) {
      any stop in stops { stop.fill.lot.id == id and looks_usable(stop, minutes_left) }
    }
  }
}

spec fn can_reach(db: State, trip: Trip, id: Text) -> Bool {
  (some(start), some(lot)) = (db.lots.row(trip.start_id), db.lots.row(id)) else return false
  not lot.is_closed
    and if trip.is_reversed {
      start.marker - trip.minutes_left <= lot.marker < start.marker
    } else {
      start.marker < lot.marker <= start.marker + trip.minutes_left
    }
}
