// How each lot fills through the evening. All of it comes from the anonymous votes.
import time { Date }
import tzdata
import server/backend { Now, User }
import ../share/nights { Hour, NightKind, Slot }
import ../share/odds { Tallies, Tally }
import ../share/verdicts { Verdict }
import ./access
import ./highway { ListedLot }
import ./state { HourKey, Lot, State }
import ./zones

// What was last said about a lot, if that's still news.
pub data Latest { slot: Slot, verdict: Verdict }

// `evening` has the tallies for each hour.
pub data LotFill { lot: ListedLot, evening: List<Tallies>, latest: Latest? }

// `verdicts` has an item for each hour.
pub data NightRecord { key night: Date, verdicts: List<Verdict?> }

const hours_of_news = 3
const full_until: Hour = 18  // 6 AM
const nights_shown = 14

export query all_lots(_user: User, db: State, now: Now) -> List<LotFill> {
  claim succeeds and every fill in result { is_true_chart(db, fill) }
  claim succeeds and every fill in result { has_latest_word(db, fill, now) }

  highway.lots_in_order(db).map(((id, lot)) => fill_of(db, id, lot, now))
}

export query one_lot(_user: User, db: State, now: Now, id: Text) -> LotFill {
  claim succeeds == (db.lots.row(id) is not none)
  claim if succeeds { result.lot.id == id and is_true_chart(db, result) }
  claim if succeeds { has_latest_word(db, result, now) }

  fill_of(db, id, access.lot(db, id), now)
}

// Whether it has a saved lot's name, and that lot's own nights for each hour.
spec fn is_true_chart(db: State, fill: LotFill) -> Bool {
  db.lots.row(fill.lot.id)?.name == fill.lot.name
    and every hour: Hour { fill.evening.get(hour) == tallies(db, fill.lot.id, hour) }
}

// The last nights that a lot has reports for, newest first.
export query last_nights(_user: User, db: State, id: Text) -> List<NightRecord> {
  var records = List<NightRecord>()
  for row in db.votes.all().under(id).reversed() {
    (_, night, hour) = row.key()
    if records.last()?.night != night {
      if records.size == nights_shown { break }
      records.push(NightRecord { night, verdicts: List.filled(24, none) })
    }

    records[records.size - 1].verdicts[hour] = row.value().verdict()
  }

  records
}

pub fn fill_of(db: State, id: Str, lot: Lot, now: Moment) -> LotFill {
  // A closure would take in all of `db`, and src/privacy.stet couldn't tell that no report is read.
  var evening = List<Tallies>()
  for hour in 0..24 { evening.push(tallies(db, id, hour)) }
  LotFill { lot: highway.listed(id, lot), evening, latest: latest(db, id, lot, now) }
}

pub fn tallies(db: State, lot_id: Str, hour: Hour) -> Tallies {
  claim every kind: NightKind { result.of_kind(kind) == tally(db, lot_id, hour, kind) }

  // Each night that counts is under just one kind, so their sum misses none and has none twice.
  spec weeknights = db.votes.rows_with(it => it.reported, (lot_id, hour, Int(NightKind.weeknight)))
  spec weekends = db.votes.rows_with(it => it.reported, (lot_id, hour, Int(NightKind.weekend)))
  claim every key: HourKey {
    if key.0 == lot_id and key.2 == hour and db.votes.row(key)?.verdict() is not none {
      weeknights.has(key) != weekends.has(key)
    }
  }

  Tallies {
    weeknights: tally(db, lot_id, hour, :weeknight),
    weekends: tally(db, lot_id, hour, :weekend),
  }
}

// A night has one row for an hour, so it's counted once however many people reported.
fn tally(db: State, lot_id: Str, hour: Hour, kind: NightKind) -> Tally {
  spec reported = db.votes.rows_with(it => it.reported, (lot_id, hour, Int(kind)))
  spec had_space = db.votes.rows_with(it => it.had_space, (lot_id, hour, Int(kind)))

  // The store counts no further than this, which is far more rows than it can hold.
  claim result.nights == min(reported.size(), 1 << 50)
  claim result.with_space == min(had_space.size(), 1 << 50)

  // What's counted is just this lot's nights of this kind at this hour, each by its verdict.
  claim every key: HourKey {
    is_counted = key.0 == lot_id and nights.kind_of(key.1) == kind and key.2 == hour
    verdict = if is_counted { db.votes.row(key)?.verdict() } else { none }
    reported.has(key) == (verdict is not none)
      and had_space.has(key) == (verdict?.sighting == :space)
  }

  // Which is to say, by the reports that stand for it.
  claim if db.has_true_votes() {
    every night: Date {
      word = if nights.kind_of(night) == kind { db.word_on((lot_id, night, hour)) } else { none }
      reported.has((lot_id, night, hour)) == (word is not none)
        and had_space.has((lot_id, night, hour)) == (word?.sighting == :space)
    }
  }

  prove if db.has_true_votes() {
    every key: HourKey { db.votes.row(key)?.verdict() == db.word_on(key) }
  } by {
    prove every key: HourKey { db.votes.row(key)?.verdict() == db.word_on(key) } by {
      db.votes_speak_for_reports(key)
    }
  }

  Tally {
    nights: db.votes.count_by(it => it.reported, (lot_id, hour, Int(kind))),
    with_space: db.votes.count_by(it => it.had_space, (lot_id, hour, Int(kind))),
  }
}

fn latest(db: State, id: Str, lot: Lot, now: Moment) -> Latest? {
  claim is_latest_word(db, id, lot, now, result)

  zone = zones.load(lot.zone)
  clock = zone.to_local(now)
  this_hour = nights.slot_at(clock.date, clock.time)

  // A lot that has filled stays full until the trucks leave in the morning.
  if this_hour.hour < full_until
      and last_word(db, id, this_hour.night) is some(last)
      and last.verdict.sighting is :full {
    return last
  }

  for hours_ago in 0..=hours_of_news {
    local = zone.to_local(now - 1h * hours_ago)
    slot = nights.slot_at(local.date, local.time)
    if db.votes.get((id, slot.night, slot.hour))?.verdict() is some(verdict) {
      return Latest { slot, verdict }
    }
  }

  none
}

// The last hour that was reported on one night.
fn last_word(db: State, id: Str, night: Date) -> Latest? {
  claim if result is some(last) {
    last.slot.night == night
      and db.votes.row((id, night, last.slot.hour))?.verdict() == last.verdict
  }

  claim every later: Hour {
    if later > (result?.slot.hour else -1) { db.votes.row((id, night, later))?.verdict() is none }
  }

  for hour in reverse 0..24 {
    if db.votes.get((id, night, hour))?.verdict() is some(verdict) {
      return Latest { slot: Slot { night, hour }, verdict }
    }
  }

  none
}

// ## What the latest word is
// These are written apart from the code above, so that a slip in it doesn't change them too.

pub spec fn has_latest_word(db: State, fill: LotFill, now: Moment) -> Bool {
  opaque

  db.lots.row(fill.lot.id) is some(lot) and is_latest_word(db, fill.lot.id, lot, now, fill.latest)
}

spec fn is_latest_word(db: State, id: Text, lot: Lot, now: Moment, word: Latest?) -> Bool {
  local = tzdata.load(lot.zone)?.to_local(now) else return false
  tonight = nights.slot_at(local.date, local.time).night

  // Until 6 AM, it's the night's last report if that's full, however old it is.
  if not (6 <= local.time.hour < 12) and any hour: Hour { ends_full(db, id, tonight, hour) } {
    return word is some(found)
      and found.slot.night == tonight
      and ends_full(db, id, tonight, found.slot.hour)
      and db.votes.row((id, tonight, found.slot.hour))?.verdict() == found.verdict
  }

  // Otherwise it's the newest from this hour and the three before it.
  if word_at(db, id, lot, now) is some(found) { return word == found }
  if word_at(db, id, lot, now - 1h) is some(found) { return word == found }
  if word_at(db, id, lot, now - 2h) is some(found) { return word == found }
  word == word_at(db, id, lot, now - 3h)
}

// Whether that hour counts as full, and is the last that was reported that night.
spec fn ends_full(db: State, id: Text, night: Date, hour: Int) -> Bool {
  db.votes.row((id, night, hour))?.verdict()?.sighting == :full and every later: Hour {
    if later > hour { db.votes.row((id, night, later))?.verdict() is none }
  }
}

// What's known of the hour that the lot's own clock showed at `moment`.
spec fn word_at(db: State, id: Text, lot: Lot, moment: Moment) -> Latest? {
  local = (try tzdata.load(lot.zone)).to_local(moment)
  slot = nights.slot_at(local.date, local.time)
  Latest { slot, verdict: try db.votes.row((id, slot.night, slot.hour))?.verdict() }
}
