// Reporting a stretch of hours in one go. Once it's saved, its reports are like any others.
import calls
import time { TimeOfDay }
import server/backend { Tx, User }
import ../share/nights { Slot }
import ../share/verdicts { Sighting }
import ./access
import ./ledger
import ./reports { When }
import ./state { Report, State }
import ./zones

// It runs up to but not including `until`, by the lot's clock. Seconds are ignored.
pub data Stretch { start: When, until: TimeOfDay }

// `replaced` counts the sender's earlier reports, and `disputed` the hours that count the other
// way.
pub data StretchReceipt { ids: List<Text>, lot_name: Text, replaced: Int, disputed: Int }

const most_hours = 16

// This is one change to the store, so a refusal or a crash saves none of it.
export mutation send(
  user: User,
  edit db: State,
  edit tx: Tx,
  lot_id: Text,
  sighting: Sighting,
  stretch: Stretch,
) -> StretchReceipt {
  lot = reports.open_lot(db, lot_id)
  (start, end) = bounds_of(stretch, lot.zone)
  limit = access.lookback_at(db, user, lot_id)
  reports.check_recent(start, tx.now, limit)
  reports.check_recent(end - 1m, tx.now, limit)

  made = last_minutes(lot.zone, start, end)
    .map(seen_at => reports.new_report(db, user.id, lot_id, sighting, seen_at))

  replaced = erase_earlier_says(edit db, user, made)
  ids = record_all(edit db, edit tx, user.id, made)
  disputed = made.count(report => ledger.verdict_on(db, report).sighting != sighting)
  StretchReceipt { ids, lot_name: lot.name, replaced, disputed }
}

// Returns how many there were. Fails if one is from a later minute than the report for its hour.
fn erase_earlier_says(edit db: State, user: User, made: [Report]) -> Int {
  var erased = 0
  for report in made {
    if reports.erase_earlier_say(edit db, user, report) { erased += 1 }
  }

  erased
}

fn record_all(edit db: State, edit tx: Tx, author_id: Str, made: [Report]) -> List<Text> {
  var ids = List<Text>()
  for report in made {
    id = tx.new_id()
    ledger.record(edit db, id, author_id, report)
    ids.push(id)
  }

  ids
}

// Withdraws those of a receipt's reports that still stand, and fails if there are none.
export mutation undo(user: User, edit db: State, ids: List<Text>) {
  if not ids.any(id => access.has_report(db, user, id)) {
    fail calls.not_found("Those reports have already been withdrawn or replaced.")
  }

  for id in ids {
    if access.has_report(db, user, id) {
      ledger.erase(edit db, id, access.own_report(db, user, id))
    }
  }
}

// The moments when a stretch begins and ends at a lot in that zone.
fn bounds_of(stretch: Stretch, zone_name: Str) -> (Moment, Moment) {
  (first, until) = (minute_of_day(stretch.start.time), minute_of_day(stretch.until))
  days_on = if until > first { 0 } else { 1 }
  if days_on * 24 * 60 + until - first > most_hours * 60 {
    fail calls.invalid("A stretch can be at most {most_hours} hours long.")
  }

  last_day = stretch.start.date.plus_days(days_on) else fail calls.invalid("Check the date.")
  (
    reports.moment_of(When { date: stretch.start.date, time: clock_at(first) }, zone_name),
    reports.moment_of(When { date: last_day, time: clock_at(until) }, zone_name),
  )
}

fn minute_of_day(clock: TimeOfDay) -> Int { clock.hour * 60 + clock.minute }

fn clock_at(minute_of_day: Int) -> TimeOfDay {
  TimeOfDay { hour: minute_of_day / 60, minute: minute_of_day % 60, second: 0, ms: 0 }
}

// The last minute that's spent in each hour, from `start` up to `end`. This goes through the
// minutes as they really passed, so it never meets an hour that the clocks skip, and one that they
// repeat ends with its second turn.
fn last_minutes(zone_name: Str, start: Moment, end: Moment) -> List<Moment> {
  lots_zone = zones.load(zone_name)
  var last_in = Map<Slot, Moment>(), minute = start
  while minute < end {
    local = lots_zone.to_local(minute)
    last_in[nights.slot_at(local.date, local.time)] = minute
    minute += 1m
  }

  last_in.values()
}
