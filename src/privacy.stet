// Proves that these queries give nothing away about who reported. They have the same reply, or the
// same refusal, whatever is in the table of reports. Nothing calls this code.
import server/backend { Now, User }
import ./account
import ./attendants
import ./highway
import ./history
import ./state { State }
import ./trips { Trip }

// The queries that a driver can call and that read the store. Add a case for each new one. Only
// report_log.mine is left to src/access.tests, since it has to read the reports.
pub type Question =
  | details
  | lots
  | all_lots
  | one_lot(id: Text)
  | last_nights(id: Text)
  | plan(trip: Trip)
  | my_lots
  | my_name

pub fn no_reply_depends_on_the_reports(
  user: User,
  edit db: State,
  now: Now,
  question: Question,
  elsewhere: State,
) -> ProofOnly<Bool> fails nothing {
  claim result

  before = copy db
  db.reports = copy elsewhere.reports
  match question {
    :details => agree(before, db, it => highway.details(user, it))
    :lots => agree(before, db, it => highway.lots(user, it))
    :all_lots => agree(before, db, it => history.all_lots(user, it, now))
    :one_lot(id) => agree(before, db, it => history.one_lot(user, it, now, id))
    :last_nights(id) => agree(before, db, it => history.last_nights(user, it, id))
    :plan(trip) => agree(before, db, it => trips.plan(user, it, now, trip))
    :my_lots => agree(before, db, it => attendants.my_lots(user, it))
    :my_name => agree(before, db, it => account.my_name(user, it))
  }
}

type Outcome<T, E> = replied(T) | refused(E)

fn agree<T, E>(one: State, other: State, ask: fn(State) -> T fails E) -> ProofOnly<Bool> {
  (first, second) = (outcome(() => ask(one)), outcome(() => ask(other)))
  proof_only(identical(first, second))
}

fn outcome<T, E>(call: fn() -> T fails E) -> Outcome<T, E> {
  :replied(call() catch refusal { return :refused(refusal) })
}
