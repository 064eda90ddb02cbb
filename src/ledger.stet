// Saves and removes reports. Each is kept twice: privately, under its author's name, and as an
// anonymous vote, which is all that charts and suggestions ever read.
import server/private_rows { Private }
import ../share/verdicts { Verdict, Votes }
import ./state { Report, State, Vote }

pub fn record(edit db: State, id: Str, author_id: Str, report: Report) {
  claim db.reports.row(id) is some(stored)
    and stored.owner == author_id
    and identical(state.inside(stored), some(report))
  claim (old db).reports.row(id) is none and changes_one_report(db, old db, id)
  claim if (old db).has_true_votes() { db.has_true_votes() }

  db.reports.insert(id, Private(author_id, report))
  prove every vote: Vote {
    db.reports_for(vote) == (old db).reports_for(vote) + if vote == report.vote() { 1 } else { 0 }
  }

  count(edit db, report, 1)
}

// `report` is what's saved under `id`, which only the caller has the right to read.
pub fn erase(edit db: State, id: Str, report: Report) {
  proved require db.reports.row(id) is some(stored) and state.inside(stored) == report
  claim db.reports.row(id) is none and changes_one_report(db, old db, id)
  claim if (old db).has_true_votes() { db.has_true_votes() }

  db.reports.remove(id)
  prove every vote: Vote {
    db.reports_for(vote) == (old db).reports_for(vote) - if vote == report.vote() { 1 } else { 0 }
  }

  count(edit db, report, -1)
}

spec fn changes_one_report(db: State, before: State, id: Text) -> Bool {
  db.reports.differs_only_at(before.reports, id)
    and identical(db, State { ..before, reports: db.reports, votes: db.votes })
}

// What the hour of a saved report counts as, given all the reports for it.
pub fn verdict_on(db: State, report: Report) -> Verdict {
  claim if db.has_true_votes() {
    db.word_on((report.lot_id, report.slot.night, report.slot.hour)) == result
  }

  proof {
    if db.has_true_votes() { db.votes_speak_for_reports(report.hour_key()) }
  }

  db.votes.get(report.hour_key())?.verdict() else panic("a saved report has a vote")
}

fn count(edit db: State, report: Report, change: Int) {
  claim identical(db, State { ..old db, votes: db.votes })
  claim db.votes.has_same_origin((old db).votes)
  claim every vote: Vote {
    db.votes_for(vote) == (old db).votes_for(vote) + if vote == report.vote() { change } else { 0 }
  }

  key = report.hour_key()
  var votes = db.votes.get(key) else Votes {}
  votes.add(report.source, report.sighting, change)
  if votes == (Votes {}) { db.votes.remove(key) } else { db.votes.put(key, votes) }
}
