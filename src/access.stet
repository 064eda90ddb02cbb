// Who may see and do what. Everyone who is signed in may see the lots, and an export that takes
// `Staff` is for operators alone.
import calls
import ./state { Lot, State }

pub fn lot(db: State, id: Str) -> Lot {
  db.lots.get(id) else fail calls.not_found("That lot is no longer on the highway.")
}
