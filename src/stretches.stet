// Reporting a stretch of hours in one go. Once it's saved, its reports are like any others.
import calls
import time
import server/backend { Tx, User }
import ../share/verdicts { Sighting }
import ./access
import ./ledger
import ./reports
import ./roles { Role }
import ./spans { Span, Stretch, hour_number, span_of }
import ./state { Report, State }
import ./zones

// `replaced` is the sender's earlier reports, and `kept` is their later ones, whose hours weren't
// saved. `disputed` is the saved hours that count the other way.
pub data StretchReceipt { ids: List<Text>, lot_name: Text, replaced: Int, kept: Int, disputed: Int }

// This is one change to the store, so a refusal or a crash saves none of it.
export mutation send(
  user: User,
  edit db: State,
  edit tx: Tx,
  lot_id: Text,
  sighting: Sighting,
  stretch: Stretch,
) -> StretchReceipt {
  spec zone_name = (old db).lots.row(lot_id)?.zone else ""

  // Nothing changes but the sender's reports at that lot, for hours that the stretch touches.
  claim if succeeds { changes_only_reports(db, old db) }
  claim if succeeds {
    span_of(stretch, zone_name) returns span and every id: Text {
      identical(db.reports.row(id), (old db).reports.row(id))
        or (is_free_or_covered(old db, id, user.id, lot_id, span)
          and is_free_or_covered(db, id, user.id, lot_id, span))
    }
  }

  // It saves just what `reports_over` describes, in place of the sender's own for those hours, but
  // leaves each hour where they have a report from a later minute.
  claim if succeeds {
    reports_over(old db, user, tx.now, lot_id, sighting, stretch) returns wanted
      and puts_in_place(db, old db, user.id, result.ids, savable(old db, user.id, wanted))
      and result.replaced
        == savable(old db, user.id, wanted).count(it => reports.has_say(old db, user.id, it))
      and result.kept == wanted.count(it => is_superseded(old db, user.id, it))
  }

  // Each that it saves is one that `State.rules` allows.
  claim if succeeds {
    every id: Text {
      if not identical(db.reports.row(id), (old db).reports.row(id))
          and db.report(id) is some(report) {
        may_be_saved(old db, user, tx.now, report)
      }
    }
  }

  // It's only refused for their later reports if those leave it no hour to save.
  claim if reports_over(old db, user, tx.now, lot_id, sighting, stretch) returns wanted {
    fails == every report in wanted { is_superseded(old db, user.id, report) }
  }

  // So no report is replaced by one that was seen in an earlier minute.
  claim if succeeds {
    every id: Text { gives_way_to_no_earlier(db, old db, id) }
  }

  // The reply has nothing from anyone else's report but how many hours count the other way.
  claim if succeeds
      and reports_over(old db, user, tx.now, lot_id, sighting, stretch) returns wanted {
    db.lots.row(lot_id)?.name == result.lot_name
      and result.disputed
        == hours_counting_otherwise(db, savable(old db, user.id, wanted), sighting)
  }

  hourly = reports_over(db, user, tx.now, lot_id, sighting, stretch)
  made = without_superseded(db, user, hourly)
  prove every report in made { may_be_saved(db, user, tx.now, report) }
  prove span_of(stretch, zone_name) returns span
    and every report in made { report.lot_id == lot_id and span.touches(report.slot) }

  (ids, replaced) = save(edit db, edit tx, user, made)
  prove every id: Text { gives_way_to_no_earlier(db, old db, id) } by {
    look_up_replacement(db, old db, id)
  }

  (kept, disputed) = (hourly.size - made.size, count_disputed(db, made, sighting))
  StretchReceipt { ids, lot_name: access.lot(db, lot_id).name, replaced, kept, disputed }
}

// The reports that a stretch comes to. Fails if the user may not send it.
fn reports_over(
  db: State,
  user: User,
  now: Moment,
  lot_id: Text,
  sighting: Sighting,
  stretch: Stretch,
) -> List<Report> {
  spec zone_name = db.lots.row(lot_id)?.zone else ""
  spec is_open = db.lots.row(lot_id)?.is_closed == false
  spec is_attendant = db.posts.row((user.id, lot_id)) is not none

  // The lot's attendants and the operators may go back 30 days, and anyone else 24 hours.
  spec earliest = now
    - if is_attendant or user.role >= Role.operator.rank() { 24h * 30 } else { 24h }

  // An open lot takes any span that starts within that limit, and whose every minute has begun.
  claim succeeds
    == (is_open
      and span_of(stretch, zone_name) returns span
      and earliest <= span.start <= now
      and every minute: Moment {
        if span.has(minute) { minute <= now }
      })

  // Each hour that it touches gets one report.
  claim if succeeds { are_for_different_hours(result) }
  claim if succeeds and span_of(stretch, zone_name) returns span {
    every minute: Moment {
      if span.has(minute) {
        any report in result { hour_number(report.slot) == span.hour_at(minute) }
      }
    }
  }

  // Each is timed at the stretch's last minute in its hour.
  claim if succeeds and span_of(stretch, zone_name) returns span {
    every report in result {
      span.ends_an_hour_at(report.seen_at)
        and hour_number(report.slot) == span.hour_at(report.seen_at)
    }
  }

  // Each is the report that would have been sent by itself for that minute.
  claim if succeeds {
    is_open and every report in result {
      report.lot_id == lot_id
        and report.sighting == sighting
        and earliest <= report.seen_at <= now
        and report.slot == zones.slot_at(zone_name, report.seen_at)
        and report.minute == zones.local_time(zone_name, report.seen_at).time.minute
        and (report.source is :attendant) == is_attendant
    }
  }

  span = span_of(stretch, reports.open_lot(db, lot_id).zone)
  limit = access.lookback_at(db, user, lot_id)
  reports.check_recent(span.start, now, limit)
  minutes = span.last_minutes()
  for minute in minutes { reports.check_recent(minute, now, limit) }

  made = minutes.map(seen_at => reports.new_report(db, user.id, lot_id, sighting, seen_at))
  prove every i, minute in minutes {
    made[i].seen_at == minute and hour_number(made[i].slot) == span.hour_at(minute)
  }

  made
}

// Leaves out each hour where the user has a report from a later minute. If that's all of them, it
// fails as the first would by itself.
fn without_superseded(db: State, user: User, hourly: [Report]) -> List<Report> {
  claim fails == every report in hourly { is_superseded(db, user.id, report) }
  claim if succeeds { identical(result[..], savable(db, user.id, hourly)) }
  claim if succeeds {
    not has_later_says(db, user.id, result) and every report in result {
      any given in hourly { identical(given, report) }
    }
  }

  made = hourly.filter(report => reports.later_say(db, user, report) is none)
  if made.is_empty() { reports.check_no_later_say(db, user, hourly[0]) }
  made
}

// Returns the reports' ids, and how many of the user's own they replaced.
fn save(edit db: State, edit tx: Tx, user: User, made: [Report]) -> (List<Text>, Int) {
  proved require are_for_different_hours(made)
  claim fails == has_later_says(old db, user.id, made)
  claim if succeeds {
    changes_only_reports(db, old db)
      and puts_in_place(db, old db, user.id, result.0, made)
      and result.1 == made.count(it => reports.has_say(old db, user.id, it))
  }

  claim if succeeds { replaces_none_later(db, old db) }

  replaced = erase_earlier_says(edit db, user, made)
  (record_all(edit db, edit tx, user.id, made), replaced)
}

// Returns how many there were. Fails if one is from a later minute than the report for its hour.
fn erase_earlier_says(edit db: State, user: User, made: [Report]) -> Int {
  proved require are_for_different_hours(made)
  claim fails == has_later_says(old db, user.id, made)
  claim if succeeds {
    changes_only_reports(db, old db) and erases_just_says(db, old db, user.id, made)
  }

  claim if succeeds {
    result == made.count(report => reports.has_say(old db, user.id, report))
  }

  var erased = 0
  for done, report in made {
    invariant changes_only_reports(db, old db)
      and erases_just_says(db, old db, user.id, made[..done])
    invariant erased == made[..done].count(it => reports.has_say(old db, user.id, it))
    invariant every earlier in made[..done] {
      not reports.has_later_say(old db, user.id, earlier.lot_id, earlier.slot, earlier.seen_at)
    }

    prove reports.has_say(db, user.id, report) == reports.has_say(old db, user.id, report)
    if reports.erase_earlier_say(edit db, user, report) { erased += 1 }
  }

  erased
}

fn record_all(edit db: State, edit tx: Tx, author_id: Str, made: [Report]) -> List<Text> {
  claim changes_only_reports(db, old db) and adds_just(db, old db, author_id, result, made)

  var ids = List<Text>()
  for done, report in made {
    invariant changes_only_reports(db, old db)
      and adds_just(db, old db, author_id, ids, made[..done])

    id = tx.new_id()
    ledger.record(edit db, id, author_id, report)
    ids.push(id)
  }

  ids
}

fn count_disputed(db: State, made: [Report], sighting: Sighting) -> Int {
  claim result == hours_counting_otherwise(db, made, sighting)

  made.count(report => ledger.verdict_on(db, report).sighting != sighting)
}

// Withdraws those of a receipt's reports that still stand, and fails if there are none.
export mutation undo(user: User, edit db: State, ids: List<Text>) {
  claim succeeds == any id in ids { (old db).reports.row(id)?.owner == user.id }
  claim if succeeds {
    every id: Text {
      if ids.has(id) and (old db).reports.row(id)?.owner == user.id {
        db.reports.row(id) is none
      } else {
        identical(db.reports.row(id), (old db).reports.row(id))
      }
    }
  }

  if not ids.any(id => access.has_report(db, user, id)) {
    fail calls.not_found("Those reports have already been withdrawn or replaced.")
  }

  for id in ids {
    if access.has_report(db, user, id) {
      ledger.erase(edit db, id, access.own_report(db, user, id))
    }
  }
}

// ## What the claims say

// Whether `id` is unused, or has the author's report at that lot for an hour that the span touches.
spec fn is_free_or_covered(db: State, id: Text, author_id: Text, lot_id: Text, span: Span) -> Bool {
  stored = db.reports.row(id) else return true
  stored.owner == author_id
    and state.inside(stored) is some(report)
    and report.lot_id == lot_id
    and span.touches(report.slot)
}

spec fn may_be_saved(db: State, user: User, now: Moment, report: Report) -> Bool {
  lot = db.lots.row(report.lot_id) else return false
  is_attendant = db.posts.row((user.id, report.lot_id)) is not none
  not lot.is_closed
    and report.slot == zones.slot_at(lot.zone, report.seen_at)
    and (report.source is :attendant) == is_attendant
    and report.seen_at <= now
    and (report.seen_at >= now - 24h or is_attendant or user.role >= Role.operator.rank())
}

// The votes go with the reports.
spec fn changes_only_reports(db: State, before: State) -> Bool {
  identical(db, State { ..before, reports: db.reports, votes: db.votes })
    and if before.has_true_votes() { db.has_true_votes() }
}

spec fn are_for_different_hours(made: [Report]) -> Bool {
  every i in 0..made.size {
    every j in 0..i { made[i].slot != made[j].slot }
  }
}

spec fn erases_just_says(db: State, before: State, author_id: Text, made: [Report]) -> Bool {
  every id: Text {
    if every report in made { reports.stands_beside(before, id, author_id, report) } {
      identical(db.reports.row(id), before.reports.row(id))
    } else {
      db.reports.row(id) is none
    }
  }
}

spec fn adds_just(db: State, before: State, author_id: Text, ids: [Text], made: [Report]) -> Bool {
  ids.size == made.size
    and (every id: Text {
      ids.has(id) or identical(db.reports.row(id), before.reports.row(id))
    })
    and every i, id in ids {
      before.reports.row(id) is none
        and db.reports.row(id) is some(stored)
        and stored.owner == author_id
        and identical(state.inside(stored), some(made[i]))
    }
}

// Whether the author has a report for the same lot and hour, from a later minute.
spec fn is_superseded(db: State, author_id: Text, report: Report) -> Bool {
  reports.has_later_say(db, author_id, report.lot_id, report.slot, report.seen_at)
}

spec fn has_later_says(db: State, author_id: Text, made: [Report]) -> Bool {
  any report in made { is_superseded(db, author_id, report) }
}

spec fn savable(db: State, author_id: Text, wanted: [Report]) -> [Report] {
  wanted.filter(report => not is_superseded(db, author_id, report))
}

// Whether `made` stand under `ids`, the author's earlier says on their hours are gone, and the rest
// are as they were.
spec fn puts_in_place(
  db: State,
  before: State,
  author_id: Text,
  ids: [Text],
  made: [Report],
) -> Bool {
  ids.size == made.size
    and (every i, id in ids {
      db.reports.row(id) is some(stored)
        and stored.owner == author_id
        and identical(state.inside(stored), some(made[i]))
    })
    and every id: Text {
      if before.reports.row(id) is not none
          and every report in made { reports.stands_beside(before, id, author_id, report) } {
        identical(db.reports.row(id), before.reports.row(id)) and not ids.has(id)
      } else {
        db.reports.row(id) is none or ids.has(id)
      }
    }
}

// Whether each new report is from no earlier minute than its author's old one for that hour.
spec fn replaces_none_later(db: State, before: State) -> Bool {
  every id: Text {
    every earlier_id: Text {
      if db.reports.row(id) is some(stored)
          and not identical(before.reports.row(id), some(stored))
          and state.inside(stored) is some(saved)
          and before.reports.row(earlier_id) is some(replaced)
          and state.inside(replaced) is some(earlier)
          and earlier.say_key(replaced.owner) == saved.say_key(stored.owner) {
        earlier.seen_at.round_down(1m) <= saved.seen_at
      }
    }
  }
}

// The same of the old report under `id`, in the terms that `State.rules` checks it in.
spec fn gives_way_to_no_earlier(db: State, before: State, id: Text) -> Bool {
  replaced = before.reports.row(id) else return true
  earlier = state.inside(replaced) else return true
  (standing_id, standing) =
    db.reports.find(it => it.say, earlier.say_key(replaced.owner)) else return true
  before.reports.row(standing_id) == standing
    or (state.inside(standing) is some(saved) and earlier.seen_at.round_down(1m) <= saved.seen_at)
}

proof fn look_up_replacement(db: State, before: State, id: Text) {
  require replaces_none_later(db, before)
  claim gives_way_to_no_earlier(db, before, id)

  replaced = before.reports.row(id) else return
  earlier = state.inside(replaced) else return
  (standing_id, standing) =
    db.reports.find(it => it.say, earlier.say_key(replaced.owner)) else return
  prove identical(db.reports.row(standing_id), some(standing))
  prove state.inside(standing)?.say_key(standing.owner) == earlier.say_key(replaced.owner)
  prove if identical(before.reports.row(standing_id), some(standing)) {
    before.reports.row(standing_id) == standing
  }
}

spec fn hours_counting_otherwise(db: State, made: [Report], sighting: Sighting) -> Int {
  made.count(report => db.votes.row(report.hour_key())?.verdict()?.sighting != sighting)
}
