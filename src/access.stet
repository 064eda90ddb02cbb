// Who may see and do what. Everyone who is signed in may see the lots, and an export that takes
// `Staff` is for operators alone.
import calls
import server/backend { Staff, User }
import server/private_rows
import ../share/lookback { Lookback }
import ../share/verdicts { Source }
import ./roles { Role }
import ./state { Lot, Report, State }

pub fn lot(db: State, id: Str) -> Lot {
  db.lots.get(id) else fail calls.not_found("That lot is no longer on the highway.")
}

// The rank that someone's report has at a lot.
pub fn source_at(db: State, user_id: Str, lot_id: Str) -> Source {
  if db.posts.has((user_id, lot_id)) { :attendant } else { :driver }
}

pub fn lookback_at(db: State, user: User, lot_id: Str) -> Lookback {
  lookback.allowed(db.posts.has((user.id, lot_id)), user.role >= Role.operator.rank())
}

// Whether a report stands under that id in the user's name.
pub fn has_report(db: State, user: User, id: Str) -> Bool { db.reports.get(id)?.owner == user.id }

// ## Reports
// A driver's reports show where they've been. These two functions are the only way for an export to
// look inside one.

const report_is_gone = "That report has already been withdrawn or replaced."

// Someone else's report gets the same answer as one that doesn't exist.
pub fn own_report(db: State, user: User, id: Str) -> Report {
  claim if succeeds { db.reports.row(id)?.owner == user.id }

  stored = db.reports.get(id) else fail calls.not_found(report_is_gone)
  copy (stored.read(private_rows.read_as(user.id)) else fail calls.not_found(report_is_gone))
}

// Only the server makes a `Staff`, and only for an operator.
pub fn any_report(db: State, _operator: Staff, id: Str) -> Report {
  stored = db.reports.get(id) else fail calls.not_found(report_is_gone)
  copy (stored.read(private_rows.read_as(stored.owner)) else never)
}
