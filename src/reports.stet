// Reporting whether a lot had space, and taking a report back.
import calls
import time { Date, TimeOfDay }
import zone { LocalTime }
import server/backend { Tx, User }
import ../share/lookback { Lookback }
import ../share/nights { Hour, Slot }
import ../share/verdicts { Sighting, Verdict }
import ./access
import ./ledger
import ./roles { Role }
import ./says
import ./state { Lot, Report, State }
import ./zones

// A date and a time, as the clock read at the lot.
pub data When { date: Date, time: TimeOfDay }

// `verdict` is what the hour counts as now, which others' reports may have settled the other way.
pub data Receipt { id: Text, lot_name: Text, hour: Hour, replaced_another: Bool, verdict: Verdict }

// With no `when`, the report is about this moment.
export mutation send(
  user: User,
  edit db: State,
  edit tx: Tx,
  lot_id: Text,
  sighting: Sighting,
  when: When?,
) -> Receipt {
  // The lot's attendants and the operators may go back 30 days, and anyone else 24 hours.
  spec is_trusted =
    (old db).posts.row((user.id, lot_id)) is not none or user.role >= Role.operator.rank()
  spec earliest = (old tx).now - if is_trusted { 24h * 30 } else { 24h }

  // What's saved is what was sent, in the sender's name, and no older than that.
  claim if succeeds {
    db.reports.row(result.id) is some(stored)
      and stored.owner == user.id
      and state.inside(stored) is some(saved)
      and saved.lot_id == lot_id
      and saved.sighting == sighting
      and earliest <= saved.seen_at <= tx.now
      and is_about(saved, when, tx.now)
  }

  // It takes the place of their own earlier say on that lot and hour, and of no other report.
  claim if succeeds and db.report(result.id) is some(saved) {
    every id: Text {
      if id == result.id {
        not says.stands_beside(old db, id, user.id, saved)
      } else {
        says.leaves_or_replaces(db, old db, id, user.id, saved)
      }
    }
  }

  // The reply has nothing from anyone else's report but what the hour counts as.
  claim if succeeds
      and db.report(result.id) is some(saved)
      and db.lots.row(lot_id) is some(its_lot) {
    db.votes.row(saved.hour_key())?.verdict() is some(counts_as)
      and result == (Receipt {
        id: result.id,
        lot_name: its_lot.name,
        hour: saved.slot.hour,
        replaced_another: not (old db).reports
          .rows_with(it => it.say, saved.say_key(user.id))
          .is_empty(),
        verdict: counts_as,
      })
  }

  // An open lot takes a report about this moment, or about one within their limit, just when they
  // have none for that hour from a later minute.
  claim if (old db).lots.row(lot_id) is some(open) and not open.is_closed {
    match when {
      none =>
        fails == says.keeps_later(old db, user.id, lot_id, zones.slot_at(open.zone, tx.now), tx.now)
      some(earlier) => if moment_of(earlier, open.zone) returns moment
          and earliest <= moment <= tx.now {
        fails == says.keeps_later(old db, user.id, lot_id, zones.slot_at(open.zone, moment), moment)
      }
    }
  }

  lot = open_lot(db, lot_id)
  seen_at = if when is some(earlier) { moment_of(earlier, lot.zone) } else { tx.now }
  check_recent(seen_at, tx.now, access.lookback_at(db, user, lot_id))

  report = new_report(db, user.id, lot_id, sighting, seen_at)
  says.refuse_if_later(db, user, report)
  replaced_another = says.erase_earlier(edit db, user, report)
  id = tx.new_id()
  ledger.record(edit db, id, user.id, report)
  verdict = ledger.verdict_on(db, report)
  Receipt { id, lot_name: lot.name, hour: report.slot.hour, replaced_another, verdict }
}

spec fn is_about(report: Report, when: When?, now: Moment) -> Bool {
  earlier = when else return report.seen_at == now
  if zones.is_in_calendar(earlier.date) {
    report.slot == nights.slot_at(earlier.date, earlier.time)
      and report.minute == earlier.time.minute
  }
}

export mutation withdraw(user: User, edit db: State, id: Text) {
  claim succeeds == ((old db).reports.row(id)?.owner == user.id)
  claim if succeeds {
    db.reports.row(id) is none and db.reports.differs_only_at((old db).reports, id)
  }

  ledger.erase(edit db, id, access.own_report(db, user, id))
}

// Gives a sighting its night and hour by the lot's clock, and the rank that its author has there.
pub fn new_report(
  db: State,
  author_id: Str,
  lot_id: Str,
  sighting: Sighting,
  seen_at: Moment,
) -> Report {
  claim if succeeds {
    result.lot_id == lot_id
      and result.seen_at == seen_at
      and result.sighting == sighting
      and (result.source is :attendant) == (db.posts.row((author_id, lot_id)) is not none)
  }

  claim succeeds == (db.lots.row(lot_id)?.is_closed == false)
  claim if succeeds and db.lots.row(lot_id) is some(lot) {
    local = zones.local_time(lot.zone, seen_at)
    result.slot == nights.slot_at(local.date, local.time) and result.minute == local.time.minute
  }

  local = zones.local_time(open_lot(db, lot_id).zone, seen_at)
  Report {
    lot_id,
    seen_at,
    slot: nights.slot_at(local.date, local.time),
    minute: local.time.minute,
    sighting,
    source: access.source_at(db, author_id, lot_id),
  }
}

pub fn open_lot(db: State, id: Str) -> Lot {
  lot = access.lot(db, id)
  if lot.is_closed {
    fail calls.invalid("{lot.name} is closed, so it takes no reports.")
  }

  lot
}

pub fn moment_of(when: When, zone_name: Str) -> Moment {
  claim if succeeds and zones.is_in_calendar(when.date) {
    zones.local_time(zone_name, result) == (LocalTime { date: when.date, time: when.time })
  }

  // The only times that are refused are those that the lot's clock never showed.
  claim if zones.is_in_calendar(when.date) and fails {
    every moment: Moment {
      not zones.load(zone_name).shows(moment, LocalTime { date: when.date, time: when.time })
    }
  }

  match zones.load(zone_name).to_moment(LocalTime { date: when.date, time: when.time }) {
    :unique(moment) | :ambiguous(moment, _) => moment
    :skipped(_, _) =>
      fail calls.invalid("The clocks went forward that night, and skipped that time.")
  }
}

pub fn check_recent(seen_at: Moment, now: Moment, limit: Lookback) {
  claim succeeds == (now - limit.span <= seen_at <= now)

  if seen_at > now {
    fail calls.invalid("That time hasn't come yet at this lot. Check the date.")
  }

  if seen_at < now - limit.span {
    fail calls.invalid("Your report on this lot can be at most {limit.label} old.")
  }
}
