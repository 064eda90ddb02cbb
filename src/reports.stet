// Reporting whether a lot had space, and taking a report back.
import calls
import time { Date, TimeOfDay }
import zone { LocalTime }
import server/backend { Tx, User }
import ../share/lookback { Lookback }
import ../share/nights { Hour, Slot }
import ../share/verdicts { Sighting, Verdict }
import ./access
import ./ledger
import ./roles { Role }
import ./state { Lot, Report, State }
import ./zones

// A date and a time, as the clock read at the lot.
pub data When { date: Date, time: TimeOfDay }

// `verdict` is what the hour counts as now, which others' reports may have settled the other way.
pub data Receipt { id: Text, lot_name: Text, hour: Hour, replaced_another: Bool, verdict: Verdict }

// With no `when`, the report is about this moment.
export mutation send(
  user: User,
  edit db: State,
  edit tx: Tx,
  lot_id: Text,
  sighting: Sighting,
  when: When?,
) -> Receipt {
  // The lot's attendants and the operators may go back 30 days, and anyone else 24 hours.
  spec is_trusted =
    (old db).posts.row((user.id, lot_id)) is not none or user.role >= Role.operator.rank()
  spec earliest = (old tx).now - if is_trusted { 24h * 30 } else { 24h }

  // What's saved is what was sent, in the sender's name, and no older than that.
  claim if succeeds {
    db.reports.row(result.id) is some(stored)
      and stored.owner == user.id
      and state.inside(stored) is some(saved)
      and saved.lot_id == lot_id
      and saved.sighting == sighting
      and earliest <= saved.seen_at <= tx.now
      and is_about(saved, when, tx.now)
  }

  // It takes the place of their own earlier say on that lot and hour, and of no other report.
  claim if succeeds and db.report(result.id) is some(saved) {
    every id: Text {
      if id == result.id {
        not stands_beside(old db, id, user.id, saved)
      } else {
        keeps_or_replaces(db, old db, id, user.id, saved)
      }
    }
  }

  // The reply has nothing from anyone else's report but what the hour counts as.
  claim if succeeds
      and db.report(result.id) is some(saved)
      and db.lots.row(lot_id) is some(its_lot) {
    db.votes.row(saved.hour_key())?.verdict() is some(counts_as)
      and result == (Receipt {
        id: result.id,
        lot_name: its_lot.name,
        hour: saved.slot.hour,
        replaced_another: not (old db).reports
          .rows_with(it => it.say, saved.say_key(user.id))
          .is_empty(),
        verdict: counts_as,
      })
  }

  // An open lot takes a report about this moment, or about one within their limit, just when they
  // have none for that hour from a later minute.
  claim if (old db).lots.row(lot_id) is some(open) and not open.is_closed {
    match when {
      none =>
        fails == has_later_say(old db, user.id, lot_id, zones.slot_at(open.zone, tx.now), tx.now)
      some(earlier) => if moment_of(earlier, open.zone) returns moment
          and earliest <= moment <= tx.now {
        fails == has_later_say(old db, user.id, lot_id, zones.slot_at(open.zone, moment), moment)
      }
    }
  }

  lot = open_lot(db, lot_id)
  seen_at = if when is some(earlier) { moment_of(earlier, lot.zone) } else { tx.now }
  check_recent(seen_at, tx.now, access.lookback_at(db, user, lot_id))

  report = new_report(db, user.id, lot_id, sighting, seen_at)
  replaced_another = erase_earlier_say(edit db, user, report)
  id = tx.new_id()
  ledger.record(edit db, id, user.id, report)
  verdict = ledger.verdict_on(db, report)
  Receipt { id, lot_name: lot.name, hour: report.slot.hour, replaced_another, verdict }
}

// Returns whether the user had a say on that lot and hour. Fails if that's from a later minute.
pub fn erase_earlier_say(edit db: State, user: User, report: Report) -> Bool {
  claim fails == has_later_say(old db, user.id, report.lot_id, report.slot, report.seen_at)
  claim if succeeds {
    result != (old db).reports.rows_with(it => it.say, report.say_key(user.id)).is_empty()
  }

  claim if succeeds { result == has_say(old db, user.id, report) }
  claim if succeeds {
    every id: Text { keeps_or_replaces(db, old db, id, user.id, report) }
  }

  check_no_later_say(db, user, report)
  (id, _) = db.reports.find(it => it.say, report.say_key(user.id)) else return false
  ledger.erase(edit db, id, access.own_report(db, user, id))
  true
}

pub fn check_no_later_say(db: State, user: User, report: Report) {
  said = later_say(db, user, report) else return
  clock = nights.clock_label(said.slot.hour, said.minute)
  fail calls.invalid("You have a later report for that hour, at {clock}. Withdraw it first.")
}

// The user's own report for the same lot and hour, if that's from a later minute.
pub fn later_say(db: State, user: User, report: Report) -> Report? {
  claim succeeds
    and (result is none) != has_later_say(db, user.id, report.lot_id, report.slot, report.seen_at)

  (id, _) = try db.reports.find(it => it.say, report.say_key(user.id))
  said = access.own_report(db, user, id)

  // A time that's typed has no seconds. The minutes on the clock won't do, since it may go back.
  if said.seen_at.round_down(1m) > report.seen_at { said } else { none }
}

// Whether there's a report under `id` that's by someone else, or about another lot or hour.
pub spec fn stands_beside(db: State, id: Text, author_id: Text, report: Report) -> Bool {
  stored = db.reports.row(id) else return false
  earlier = state.inside(stored) else return false
  stored.owner != author_id or earlier.lot_id != report.lot_id or earlier.slot != report.slot
}

// Whether the row under `id` is as it was if it stands beside `report`, and is gone if it doesn't.
spec fn keeps_or_replaces(
  db: State,
  before: State,
  id: Text,
  author_id: Text,
  report: Report,
) -> Bool {
  if stands_beside(before, id, author_id, report) {
    identical(db.reports.row(id), before.reports.row(id))
  } else {
    db.reports.row(id) is none
  }
}

// Whether the author has a report for the same lot and hour as `report`.
pub spec fn has_say(db: State, author_id: Text, report: Report) -> Bool {
  any id: Text {
    db.report(id) is not none and not stands_beside(db, id, author_id, report)
  }
}

pub spec fn has_later_say(
  db: State,
  author_id: Text,
  lot_id: Text,
  slot: Slot,
  seen_at: Moment,
) -> Bool {
  any id: Text {
    db.reports.row(id)?.owner == author_id
      and db.report(id) is some(said)
      and said.lot_id == lot_id
      and said.slot == slot
      and said.seen_at.micros().floor_div(60_000_000) > seen_at.micros().floor_div(60_000_000)
  }
}

spec fn is_about(report: Report, when: When?, now: Moment) -> Bool {
  earlier = when else return report.seen_at == now
  if zones.is_in_calendar(earlier.date) {
    report.slot == nights.slot_at(earlier.date, earlier.time)
      and report.minute == earlier.time.minute
  }
}

export mutation withdraw(user: User, edit db: State, id: Text) {
  claim succeeds == ((old db).reports.row(id)?.owner == user.id)
  claim if succeeds {
    db.reports.row(id) is none and db.reports.differs_only_at((old db).reports, id)
  }

  ledger.erase(edit db, id, access.own_report(db, user, id))
}

// Gives a sighting its night and hour by the lot's clock, and the rank that its author has there.
pub fn new_report(
  db: State,
  author_id: Str,
  lot_id: Str,
  sighting: Sighting,
  seen_at: Moment,
) -> Report {
  claim if succeeds {
    result.lot_id == lot_id
      and result.seen_at == seen_at
      and result.sighting == sighting
      and (result.source is :attendant) == (db.posts.row((author_id, lot_id)) is not none)
  }

  claim succeeds == (db.lots.row(lot_id)?.is_closed == false)
  claim if succeeds and db.lots.row(lot_id) is some(lot) {
    local = zones.local_time(lot.zone, seen_at)
    result.slot == nights.slot_at(local.date, local.time) and result.minute == local.time.minute
  }

  local = zones.local_time(open_lot(db, lot_id).zone, seen_at)
  Report {
    lot_id,
    seen_at,
    slot: nights.slot_at(local.date, local.time),
    minute: local.time.minute,
    sighting,
    source: access.source_at(db, author_id, lot_id),
  }
}

pub fn open_lot(db: State, id: Str) -> Lot {
  lot = access.lot(db, id)
  if lot.is_closed {
    fail calls.invalid("{lot.name} is closed, so it takes no reports.")
  }

  lot
}

pub fn moment_of(when: When, zone_name: Str) -> Moment {
  claim if succeeds and zones.is_in_calendar(when.date) {
    zones.local_time(zone_name, result) == (LocalTime { date: when.date, time: when.time })
  }

  // The only times that are refused are those that the lot's clock never showed.
  claim if zones.is_in_calendar(when.date) and fails {
    every moment: Moment {
      not zones.load(zone_name).shows(moment, LocalTime { date: when.date, time: when.time })
    }
  }

  match zones.load(zone_name).to_moment(LocalTime { date: when.date, time: when.time }) {
    :unique(moment) | :ambiguous(moment, _) => moment
    :skipped(_, _) =>
      fail calls.invalid("The clocks went forward that night, and skipped that time.")
  }
}

pub fn check_recent(seen_at: Moment, now: Moment, limit: Lookback) {
  claim succeeds == (now - limit.span <= seen_at <= now)

  if seen_at > now {
    fail calls.invalid("That time hasn't come yet at this lot. Check the date.")
  }

  if seen_at < now - limit.span {
    fail calls.invalid("Your report on this lot can be at most {limit.label} old.")
  }
}
