// Lists of reports: a driver's own, and everyone's for an operator, who can remove false ones.
import calls { CallError }
import fields
import text_search
import time
import extra/data_table { Query, ServerPage }
import server/backend { Staff, User }
import ../share/nights { Hour }
import ../share/verdicts { Sighting, Source }
import ./access
import ./account
import ./ledger
import ./state { Report, State }

// How a report stands against the others for its hour.
pub type Standing = counts | outranked | outvoted

pub data LoggedReport {
  key id: Text,
  lot: Text,
  night: time.Date,
  hour: Hour,
  minute: Int,
  sighting: Sighting,
  author: Text,
  source: Source,
  standing: Standing,
}

pub LoggedReport is fields.Fields

// The lists have the latest arrivals first.
export query mine(user: User, db: State, query: Query) -> ServerPage<LoggedReport> {
  ids = db.reports.all_with_key(it => it.author, user.id).reversed().keys()
  page_of(db, ids, query, id => access.own_report(db, user, id))
}

// The search is for an author's name.
export query everyones(operator: Staff, db: State, query: Query) -> ServerPage<LoggedReport> {
  var ids = db.reports.all().reversed().keys()
  lot_ids = query.filter_values("lot")
  if not lot_ids.is_empty() {
    ids.retain(id => lot_ids.has(access.any_report(db, operator, id).lot_id))
  }

  if not query.search.is_blank() {
    authors = people_named(db, query.search.trim())
    ids.retain(id => authors.has(author_id(db, id)))
  }

  page_of(db, ids, query, id => access.any_report(db, operator, id))
}

// A report never changes under its id, so the id alone says what the operator saw. One that has
// gone already is skipped.
export mutation remove(operator: Staff, edit db: State, ids: List<Text>) {
  claim succeeds
  claim every id: Text {
    if ids.has(id) {
      db.reports.row(id) is none
    } else {
      identical(db.reports.row(id), (old db).reports.row(id))
    }
  }

  for id in ids {
    if db.reports.has(id) {
      ledger.erase(edit db, id, access.any_report(db, operator, id))
    }
  }
}

fn people_named(db: State, search: Str) -> Set<Text> {
  Set.of(db.names.all().keys().filter(id => text_search.contains(account.name_of(db, id), search)))
}

fn author_id(db: State, id: Str) -> Text {
  db.reports.get(id)?.owner else panic("the id came from this table")
}

fn page_of(
  db: State,
  ids: [Text],
  query: Query,
  open: fn(Str) -> Report fails CallError,
) -> ServerPage<LoggedReport> {
  page = query.page_of(ids)
  rows = page.rows.map(id => logged(db, id, open(id)))
  ServerPage { rows, total: page.total, query: page.query }
}

fn logged(db: State, id: Str, report: Report) -> LoggedReport {
  LoggedReport {
    id,
    lot: access.lot(db, report.lot_id).name,
    night: report.slot.night,
    hour: report.slot.hour,
    minute: report.minute,
    sighting: report.sighting,
    author: account.name_of(db, author_id(db, id)),
    source: report.source,
    standing: standing_of(db, report),
  }
}

fn standing_of(db: State, report: Report) -> Standing {
  verdict = ledger.verdict_on(db, report)
  if verdict.sighting == report.sighting { return :counts }
  if verdict.source == report.source { :outvoted } else { :outranked }
}
