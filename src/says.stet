// Someone's say is their one report on a lot in an hour of a night. It's kept if it's from a later
// minute than their new report, and is otherwise replaced. A stretch goes by this too.
import calls
import server/backend { Tx, User }
import ../share/nights { Slot }
import ./access
import ./ledger
import ./state { Report, State }

part says_proof

// The user's own report for the same lot and hour, if that's from a later minute.
pub fn later_to_keep(db: State, user: User, report: Report) -> Report? {
  claim succeeds and (result is none) != keeps_later_than(db, user.id, report)

  (id, _) = try db.reports.find(it => it.say, report.say_key(user.id))
  said = access.own_report(db, user, id)

  // A time that's typed has no seconds. The minutes on the clock won't do, since it may go back.
  if said.seen_at.round_down(1m) > report.seen_at { said } else { none }
}

pub fn refuse_if_later(db: State, user: User, report: Report) {
  claim fails == keeps_later_than(db, user.id, report)

  later = later_to_keep(db, user, report) else return
  clock = nights.clock_label(later.slot.hour, later.minute)
  fail calls.invalid("You have a later report for that hour, at {clock}. Withdraw it first.")
}

// Makes way for `report`. Returns whether the user had a say on its lot and hour.
pub fn erase_earlier(edit db: State, user: User, report: Report) -> Bool {
  proved require not keeps_later_than(db, user.id, report)
  claim succeeds
    and result != (old db).reports.rows_with(it => it.say, report.say_key(user.id)).is_empty()
  claim succeeds and result == has_say(old db, user.id, report)
  claim succeeds and every id: Text { leaves_or_replaces(db, old db, id, user.id, report) }

  (id, _) = db.reports.find(it => it.say, report.say_key(user.id)) else return false
  prove every other: Text {
    other == id or db.reports.row(other) is none or stands_beside(db, other, user.id, report)
  }

  ledger.erase(edit db, id, access.own_report(db, user, id))
  true
}

// Saves each report in place of the user's own for its hour. Returns their ids, and how many they
// replaced.
pub fn replace_all(edit db: State, edit tx: Tx, user: User, saving: [Report]) -> (List<Text>, Int) {
  proved require are_for_different_hours(saving) and keeps_no_later(db, user.id, saving)
  claim succeeds
    and changes_only_reports(db, old db)
    and puts_in_place(db, old db, user.id, result.0, saving)
    and result.1 == saving.count(it => has_say(old db, user.id, it))
  claim succeeds and every id: Text { gives_way_to_no_earlier(db, old db, id) }

  replaced = erase_all_earlier(edit db, user, saving)
  ids = record_all(edit db, edit tx, user.id, saving)
  prove replaces_none_later(db, old db)
  prove every id: Text { gives_way_to_no_earlier(db, old db, id) } by {
    look_up_replacement(db, old db, id)
  }

  (ids, replaced)
}

// Returns how many there were.
fn erase_all_earlier(edit db: State, user: User, saving: [Report]) -> Int {
  proved require are_for_different_hours(saving) and keeps_no_later(db, user.id, saving)
  claim succeeds
    and changes_only_reports(db, old db)
    and erases_just_says(db, old db, user.id, saving)
  claim succeeds and result == saving.count(report => has_say(old db, user.id, report))

  var erased = 0
  for done, report in saving {
    invariant changes_only_reports(db, old db)
      and erases_just_says(db, old db, user.id, saving[..done])
    invariant erased == saving[..done].count(it => has_say(old db, user.id, it))

    prove has_say(db, user.id, report) == has_say(old db, user.id, report)
    if erase_earlier(edit db, user, report) { erased += 1 }
  }

  erased
}

fn record_all(edit db: State, edit tx: Tx, author_id: Str, saving: [Report]) -> List<Text> {
  claim changes_only_reports(db, old db) and adds_just(db, old db, author_id, result, saving)

  var ids = List<Text>()
  for done, report in saving {
    invariant changes_only_reports(db, old db)
      and adds_just(db, old db, author_id, ids, saving[..done])

    id = tx.new_id()
    ledger.record(edit db, id, author_id, report)
    ids.push(id)
  }

  ids
}

// ## What the promises mean
// The claims of `reports.send` and `stretches.send` are made in these terms.

// Whether the author has a report for that lot and hour, from a later minute than `seen_at`.
pub spec fn keeps_later(
  db: State,
  author_id: Text,
  lot_id: Text,
  slot: Slot,
  seen_at: Moment,
) -> Bool {
  any id: Text {
    db.reports.row(id)?.owner == author_id
      and db.report(id) is some(said)
      and said.lot_id == lot_id
      and said.slot == slot
      and said.seen_at.micros().floor_div(60_000_000) > seen_at.micros().floor_div(60_000_000)
  }
}

pub spec fn keeps_later_than(db: State, author_id: Text, report: Report) -> Bool {
  keeps_later(db, author_id, report.lot_id, report.slot, report.seen_at)
}

pub spec fn keeps_no_later(db: State, author_id: Text, saving: [Report]) -> Bool {
  every report in saving { not keeps_later_than(db, author_id, report) }
}

// Whether the author has a report for the same lot and hour as `report`.
pub spec fn has_say(db: State, author_id: Text, report: Report) -> Bool {
  any id: Text {
    db.report(id) is not none and not stands_beside(db, id, author_id, report)
  }
}

// Whether there's a report under `id` that's by someone else, or about another lot or hour.
pub spec fn stands_beside(db: State, id: Text, author_id: Text, report: Report) -> Bool {
  stored = db.reports.row(id) else return false
  earlier = state.inside(stored) else return false
  stored.owner != author_id or earlier.lot_id != report.lot_id or earlier.slot != report.slot
}

// Whether the row under `id` is as it was if it stands beside `report`, and is gone if it doesn't.
pub spec fn leaves_or_replaces(
  db: State,
  before: State,
  id: Text,
  author_id: Text,
  report: Report,
) -> Bool {
  if stands_beside(before, id, author_id, report) {
    identical(db.reports.row(id), before.reports.row(id))
  } else {
    db.reports.row(id) is none
  }
}

// Whether `saving` stand under `ids`, the author's earlier says on their hours are gone, and the
// rest are as they were.
pub spec fn puts_in_place(
  db: State,
  before: State,
  author_id: Text,
  ids: [Text],
  saving: [Report],
) -> Bool {
  ids.size == saving.size
    and (every i, id in ids {
      db.reports.row(id) is some(stored)
        and stored.owner == author_id
        and identical(state.inside(stored), some(saving[i]))
    })
    and every id: Text {
      if before.reports.row(id) is not none
          and every report in saving { stands_beside(before, id, author_id, report) } {
        identical(db.reports.row(id), before.reports.row(id)) and not ids.has(id)
      } else {
        db.reports.row(id) is none or ids.has(id)
      }
    }
}

// The votes go with the reports.
pub spec fn changes_only_reports(db: State, before: State) -> Bool {
  identical(db, State { ..before, reports: db.reports, votes: db.votes })
    and if before.has_true_votes() { db.has_true_votes() }
}

pub spec fn are_for_different_hours(saving: [Report]) -> Bool {
  every i in 0..saving.size {
    every j in 0..i { saving[i].slot != saving[j].slot }
  }
}

// Whether whatever replaced the old report under `id` was seen in no earlier minute. This is in the
// terms that `State.rules` checks it in.
pub spec fn gives_way_to_no_earlier(db: State, before: State, id: Text) -> Bool {
  replaced = before.reports.row(id) else return true
  earlier = state.inside(replaced) else return true
  (standing_id, standing) =
    db.reports.find(it => it.say, earlier.say_key(replaced.owner)) else return true
  before.reports.row(standing_id) == standing
    or (state.inside(standing) is some(saved) and earlier.seen_at.round_down(1m) <= saved.seen_at)
}
