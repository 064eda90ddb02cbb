// How each lot fills through the evening. All of it comes from the anonymous votes.
import time { Date }
import server/backend { Now, User }
import ../share/nights { Hour, Slot }
import ../share/odds { Tally }
import ../share/verdicts { Verdict }
import ./access
import ./highway { ListedLot }
import ./state { Lot, State }
import ./zones

// What was last said about a lot, in the past few hours.
pub data Latest { slot: Slot, verdict: Verdict }

// `evening` has a tally for each hour.
pub data LotFill { lot: ListedLot, evening: List<Tally>, latest: Latest? }

// `verdicts` has an item for each hour.
pub data NightRecord { key night: Date, verdicts: List<Verdict?> }

const hours_of_news = 3
const nights_shown = 14

export query all_lots(_user: User, db: State, now: Now) -> List<LotFill> {
  highway.lots_in_order(db).map(((id, lot)) => fill_of(db, id, lot, now))
}

export query one_lot(_user: User, db: State, now: Now, id: Text) -> LotFill {
  fill_of(db, id, access.lot(db, id), now)
}

// The last nights that a lot has reports for, newest first.
export query last_nights(_user: User, db: State, id: Text) -> List<NightRecord> {
  var records = List<NightRecord>()
  for row in db.votes.all().under(id).reversed() {
    (_, night, hour) = row.key()
    if records.last()?.night != night {
      if records.size == nights_shown { break }
      records.push(NightRecord { night, verdicts: List.filled(24, none) })
    }

    records[records.size - 1].verdicts[hour] = row.value().verdict()
  }

  records
}

pub fn fill_of(db: State, id: Str, lot: Lot, now: Moment) -> LotFill {
  LotFill {
    lot: highway.listed(id, lot),
    evening: List.filled_by(24, hour => tally(db, id, hour)),
    latest: latest(db, id, lot, now),
  }
}

// A night has one row for an hour, so it's counted once however many people reported.
pub fn tally(db: State, lot_id: Str, hour: Hour) -> Tally {
  Tally {
    nights: db.votes.count_by(it => it.reported, (lot_id, hour)),
    with_space: db.votes.count_by(it => it.had_space, (lot_id, hour)),
  }
}

fn latest(db: State, id: Str, lot: Lot, now: Moment) -> Latest? {
  zone = zones.load(lot.zone)
  for hours_ago in 0..=hours_of_news {
    local = zone.to_local(now - 1h * hours_ago)
    slot = nights.slot_at(local.date, local.time)
    if db.votes.get((id, slot.night, slot.hour))?.verdict() is some(verdict) {
      return Latest { slot, verdict }
    }
  }

  none
}
