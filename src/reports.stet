// Reporting whether a lot had space, and taking a report back.
import calls
import time { Date, TimeOfDay }
import zone { LocalTime }
import server/backend { Tx, User }
import ../share/nights { Hour }
import ../share/verdicts { Sighting, Verdict }
import ./access
import ./ledger
import ./state { Report, State }
import ./zones

const oldest_report_days = 30

// A date and a time, as the clock read at the lot.
pub data When { date: Date, time: TimeOfDay }

// `verdict` is what the hour counts as now, which others' reports may have settled the other way.
pub data Receipt { id: Text, lot_name: Text, hour: Hour, replaced_another: Bool, verdict: Verdict }

// With no `when`, the report is about this moment.
export mutation send(
  user: User,
  edit db: State,
  edit tx: Tx,
  lot_id: Text,
  sighting: Sighting,
  when: When?,
) -> Receipt {
  lot = access.lot(db, lot_id)
  if lot.is_closed {
    fail calls.invalid("{lot.name} is closed, so it takes no reports.")
  }

  seen_at = if when is some(earlier) { moment_of(earlier, lot.zone) } else { tx.now }
  check_recent(seen_at, tx.now)

  report = new_report(db, user.id, lot_id, sighting, seen_at)
  earlier = db.reports.find(it => it.say, report.say_key(user.id))
  if earlier is some((earlier_id, _)) {
    ledger.erase(edit db, earlier_id, access.own_report(db, user, earlier_id))
  }

  id = tx.new_id()
  ledger.record(edit db, id, user.id, report)
  verdict = ledger.verdict_on(db, report)
  Receipt {
    id,
    lot_name: lot.name,
    hour: report.slot.hour,
    replaced_another: earlier is not none,
    verdict,
  }
}

export mutation withdraw(user: User, edit db: State, id: Text) {
  ledger.erase(edit db, id, access.own_report(db, user, id))
}

// Gives a sighting its night and hour by the lot's clock, and the rank that its author has there.
pub fn new_report(
  db: State,
  author_id: Str,
  lot_id: Str,
  sighting: Sighting,
  seen_at: Moment,
) -> Report {
  claim if succeeds {
    result.lot_id == lot_id
      and result.seen_at == seen_at
      and result.sighting == sighting
      and (result.source is :attendant) == (db.posts.row((author_id, lot_id)) is not none)
  }

  local = zones.local_time(access.lot(db, lot_id).zone, seen_at)
  Report {
    lot_id,
    seen_at,
    slot: nights.slot_at(local.date, local.time),
    minute: local.time.minute,
    sighting,
    source: access.source_at(db, author_id, lot_id),
  }
}

fn moment_of(when: When, zone_name: Str) -> Moment {
  match zones.load(zone_name).to_moment(LocalTime { date: when.date, time: when.time }) {
    :unique(moment) | :ambiguous(moment, _) => moment
    :skipped(_, _) =>
      fail calls.invalid("The clocks went forward that night, and skipped that time.")
  }
}

fn check_recent(seen_at: Moment, now: Moment) {
  claim succeeds == (now - 24h * 30 <= seen_at <= now)

  if seen_at > now {
    fail calls.invalid("That time hasn't come yet at this lot. Check the date.")
  }

  if seen_at < now - 24h * oldest_report_days {
    fail calls.invalid("A report can be at most {oldest_report_days} days old.")
  }
}
