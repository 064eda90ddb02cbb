// Steps that only carry the proof of `replace_all`. Nothing here is a promise to a user.
part of says

spec fn erases_just_says(db: State, before: State, author_id: Text, saving: [Report]) -> Bool {
  every id: Text {
    if every report in saving { stands_beside(before, id, author_id, report) } {
      identical(db.reports.row(id), before.reports.row(id))
    } else {
      db.reports.row(id) is none
    }
  }
}

spec fn adds_just(
  db: State,
  before: State,
  author_id: Text,
  ids: [Text],
  saving: [Report],
) -> Bool {
  ids.size == saving.size
    and (every id: Text {
      ids.has(id) or identical(db.reports.row(id), before.reports.row(id))
    })
    and every i, id in ids {
      before.reports.row(id) is none
        and db.reports.row(id) is some(stored)
        and stored.owner == author_id
        and identical(state.inside(stored), some(saving[i]))
    }
}

// Whether each new report is from no earlier minute than its author's old one for that hour.
spec fn replaces_none_later(db: State, before: State) -> Bool {
  every id: Text {
    every earlier_id: Text {
      if db.reports.row(id) is some(stored)
          and not identical(before.reports.row(id), some(stored))
          and state.inside(stored) is some(saved)
          and before.reports.row(earlier_id) is some(replaced)
          and state.inside(replaced) is some(earlier)
          and earlier.say_key(replaced.owner) == saved.say_key(stored.owner) {
        earlier.seen_at.round_down(1m) <= saved.seen_at
      }
    }
  }
}

proof fn look_up_replacement(db: State, before: State, id: Text) {
  require replaces_none_later(db, before)
  claim gives_way_to_no_earlier(db, before, id)

  replaced = before.reports.row(id) else return
  earlier = state.inside(replaced) else return
  (standing_id, standing) =
    db.reports.find(it => it.say, earlier.say_key(replaced.owner)) else return
  prove identical(db.reports.row(standing_id), some(standing))
  prove state.inside(standing)?.say_key(standing.owner) == earlier.say_key(replaced.owner)
  prove if identical(before.reports.row(standing_id), some(standing)) {
    before.reports.row(standing_id) == standing
  }
}
