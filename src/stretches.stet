// Reporting a stretch of hours in one go. Once it's saved, its reports are like any others.
//
// The claims on `send`, `reports_over` and `undo` are the promises that README.md gives. Those on
// the other functions here, and each `prove`, only carry their proofs.
import calls
import server/backend { Tx, User }
import ../share/verdicts { Sighting }
import ./access
import ./ledger
import ./reports
import ./roles { Role }
import ./says
import ./spans { Span, Stretch, hour_number, span_of }
import ./state { Report, State }
import ./zones

// `replaced` is the sender's earlier reports, and `kept` is their later ones, whose hours weren't
// saved. `disputed` is the saved hours that count the other way.
pub data StretchReceipt { ids: List<Text>, lot_name: Text, replaced: Int, kept: Int, disputed: Int }

// This is one change to the store, so a refusal or a crash saves none of it.
export mutation send(
  user: User,
  edit db: State,
  edit tx: Tx,
  lot_id: Text,
  sighting: Sighting,
  stretch: Stretch,
) -> StretchReceipt {
  spec zone_name = (old db).lots.row(lot_id)?.zone else ""

  // Nothing changes but the sender's reports at that lot, for hours that the stretch touches.
  claim if succeeds { says.changes_only_reports(db, old db) }
  claim if succeeds {
    span_of(stretch, zone_name) returns span and every id: Text {
      identical(db.reports.row(id), (old db).reports.row(id))
        or (is_free_or_covered(old db, id, user.id, lot_id, span)
          and is_free_or_covered(db, id, user.id, lot_id, span))
    }
  }

  // It saves just what `reports_over` describes, in place of the sender's own for those hours, but
  // leaves each hour where their later report is kept.
  claim if succeeds {
    reports_over(old db, user, tx.now, lot_id, sighting, stretch) returns hourly
      and says.puts_in_place(db, old db, user.id, result.ids, savable(old db, user.id, hourly))
      and result.replaced
        == savable(old db, user.id, hourly).count(it => says.has_say(old db, user.id, it))
      and result.kept == hourly.count(it => says.keeps_later_than(old db, user.id, it))
  }

  // Each that it saves is one that `State.rules` allows.
  claim if succeeds {
    every id: Text {
      if not identical(db.reports.row(id), (old db).reports.row(id))
          and db.report(id) is some(report) {
        may_be_saved(old db, user, tx.now, report)
      }
    }
  }

  // It's only refused for their later reports if those leave it no hour to save.
  claim if reports_over(old db, user, tx.now, lot_id, sighting, stretch) returns hourly {
    fails == every report in hourly { says.keeps_later_than(old db, user.id, report) }
  }

  // So no report is replaced by one that was seen in an earlier minute.
  claim if succeeds {
    every id: Text { says.gives_way_to_no_earlier(db, old db, id) }
  }

  // The reply has nothing from anyone else's report but how many hours count the other way.
  claim if succeeds
      and reports_over(old db, user, tx.now, lot_id, sighting, stretch) returns hourly {
    db.lots.row(lot_id)?.name == result.lot_name
      and result.disputed
        == hours_counting_otherwise(db, savable(old db, user.id, hourly), sighting)
  }

  hourly = reports_over(db, user, tx.now, lot_id, sighting, stretch)
  saving = without_kept_hours(db, user, hourly)
  prove every report in saving { may_be_saved(db, user, tx.now, report) }
  prove span_of(stretch, zone_name) returns span
    and every report in saving { report.lot_id == lot_id and span.touches(report.slot) }

  (ids, replaced) = says.replace_all(edit db, edit tx, user, saving)
  (kept, disputed) = (hourly.size - saving.size, count_disputed(db, saving, sighting))
  StretchReceipt { ids, lot_name: access.lot(db, lot_id).name, replaced, kept, disputed }
}

// A report for each hour of a stretch. Fails if the user may not send it.
fn reports_over(
  db: State,
  user: User,
  now: Moment,
  lot_id: Text,
  sighting: Sighting,
  stretch: Stretch,
) -> List<Report> {
  spec zone_name = db.lots.row(lot_id)?.zone else ""
  spec is_open = db.lots.row(lot_id)?.is_closed == false
  spec is_attendant = db.posts.row((user.id, lot_id)) is not none

  // The lot's attendants and the operators may go back 30 days, and anyone else 24 hours.
  spec earliest = now
    - if is_attendant or user.role >= Role.operator.rank() { 24h * 30 } else { 24h }

  // An open lot takes any span that starts within that limit, and whose every minute has begun.
  claim succeeds
    == (is_open
      and span_of(stretch, zone_name) returns span
      and earliest <= span.start <= now
      and every minute: Moment {
        if span.has(minute) { minute <= now }
      })

  // Each hour that it touches gets one report.
  claim if succeeds { says.are_for_different_hours(result) }
  claim if succeeds and span_of(stretch, zone_name) returns span {
    every minute: Moment {
      if span.has(minute) {
        any report in result { hour_number(report.slot) == span.hour_at(minute) }
      }
    }
  }

  // Each is timed at the stretch's last minute in its hour.
  claim if succeeds and span_of(stretch, zone_name) returns span {
    every report in result {
      span.ends_an_hour_at(report.seen_at)
        and hour_number(report.slot) == span.hour_at(report.seen_at)
    }
  }

  // Each is the report that would have been sent by itself for that minute.
  claim if succeeds {
    is_open and every report in result {
      report.lot_id == lot_id
        and report.sighting == sighting
        and earliest <= report.seen_at <= now
        and report.slot == zones.slot_at(zone_name, report.seen_at)
        and report.minute == zones.local_time(zone_name, report.seen_at).time.minute
        and (report.source is :attendant) == is_attendant
    }
  }

  span = span_of(stretch, reports.open_lot(db, lot_id).zone)
  limit = access.lookback_at(db, user, lot_id)
  reports.check_recent(span.start, now, limit)
  minutes = span.last_minutes()
  for minute in minutes { reports.check_recent(minute, now, limit) }

  hourly = minutes.map(seen_at => reports.new_report(db, user.id, lot_id, sighting, seen_at))
  prove every i, minute in minutes {
    hourly[i].seen_at == minute and hour_number(hourly[i].slot) == span.hour_at(minute)
  }

  hourly
}

// Leaves out each hour where the user's later report is kept. If that's all of them, it fails as
// the first would by itself.
fn without_kept_hours(db: State, user: User, hourly: [Report]) -> List<Report> {
  claim fails == every report in hourly { says.keeps_later_than(db, user.id, report) }
  claim if succeeds { identical(result[..], savable(db, user.id, hourly)) }
  claim if succeeds {
    says.keeps_no_later(db, user.id, result) and every report in result {
      any given in hourly { identical(given, report) }
    }
  }

  saving = hourly.filter(report => says.later_to_keep(db, user, report) is none)
  if saving.is_empty() { says.refuse_if_later(db, user, hourly[0]) }
  saving
}

fn count_disputed(db: State, saving: [Report], sighting: Sighting) -> Int {
  claim result == hours_counting_otherwise(db, saving, sighting)

  saving.count(report => ledger.verdict_on(db, report).sighting != sighting)
}

// Withdraws those of a receipt's reports that still stand, and fails if there are none.
export mutation undo(user: User, edit db: State, ids: List<Text>) {
  claim succeeds == any id in ids { (old db).reports.row(id)?.owner == user.id }
  claim if succeeds {
    every id: Text {
      if ids.has(id) and (old db).reports.row(id)?.owner == user.id {
        db.reports.row(id) is none
      } else {
        identical(db.reports.row(id), (old db).reports.row(id))
      }
    }
  }

  if not ids.any(id => access.has_report(db, user, id)) {
    fail calls.not_found("Those reports have already been withdrawn or replaced.")
  }

  for id in ids {
    if access.has_report(db, user, id) {
      ledger.erase(edit db, id, access.own_report(db, user, id))
    }
  }
}

// ## What the promises mean

// Those of a stretch's reports that are left once the author's later ones are kept.
spec fn savable(db: State, author_id: Text, hourly: [Report]) -> [Report] {
  hourly.filter(report => not says.keeps_later_than(db, author_id, report))
}

// Whether `id` is unused, or has the author's report at that lot for an hour that the span touches.
spec fn is_free_or_covered(db: State, id: Text, author_id: Text, lot_id: Text, span: Span) -> Bool {
  stored = db.reports.row(id) else return true
  stored.owner == author_id
    and state.inside(stored) is some(report)
    and report.lot_id == lot_id
    and span.touches(report.slot)
}

spec fn may_be_saved(db: State, user: User, now: Moment, report: Report) -> Bool {
  lot = db.lots.row(report.lot_id) else return false
  is_attendant = db.posts.row((user.id, report.lot_id)) is not none
  not lot.is_closed
    and report.slot == zones.slot_at(lot.zone, report.seen_at)
    and (report.source is :attendant) == is_attendant
    and report.seen_at <= now
    and (report.seen_at >= now - 24h or is_attendant or user.role >= Role.operator.rank())
}

spec fn hours_counting_otherwise(db: State, saving: [Report], sighting: Sighting) -> Int {
  saving.count(report => db.votes.row(report.hour_key())?.verdict()?.sighting != sighting)
}
