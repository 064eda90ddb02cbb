// Saves and removes reports. Each is kept twice: privately, under its author's name, and as an
// anonymous vote, which is all that charts and suggestions ever read.
import server/private_rows { Private }
import ../share/verdicts { Verdict, Votes }
import ./state { Report, State }

pub fn record(edit db: State, id: Str, author_id: Str, report: Report) {
  db.reports.insert(id, Private(author_id, report))
  count(edit db, report, 1)
}

// `report` is what's saved under `id`, which only the caller has the right to read.
pub fn erase(edit db: State, id: Str, report: Report) {
  db.reports.remove(id)
  count(edit db, report, -1)
}

// What the hour of a saved report counts as, given all the reports for it.
pub fn verdict_on(db: State, report: Report) -> Verdict {
  db.votes.get(report.hour_key())?.verdict() else panic("a saved report has a vote")
}

fn count(edit db: State, report: Report, change: Int) {
  key = report.hour_key()
  var votes = db.votes.get(key) else Votes {}
  votes.add(report.source, report.sighting, change)
  if votes == (Votes {}) { db.votes.remove(key) } else { db.votes.put(key, votes) }
}
