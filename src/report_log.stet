// Lists of reports: a driver's own, and everyone's for an operator, who can remove false ones.
import calls { CallError }
import fields
import text_search
import time
import extra/data_table { Query, ServerPage }
import server/backend { Staff, User }
import ../share/nights { Hour }
import ../share/verdicts { Sighting, Source }
import ./access
import ./account
import ./ledger
import ./state { database, Report, State }

// How a report stands against the others for its hour.
pub type Standing = counts | outranked | outvoted

pub data LoggedReport {
  key id: Text,
  lot: Text,
  night: time.Date,
  hour: Hour,
  minute: Int,
  sighting: Sighting,
  author: Text,
  address: Text = "",  // the author's, in an operator's list
  source: Source,
  standing: Standing,
}

pub LoggedReport is fields.Fields

// The lists have the latest arrivals first.
export query mine(user: User, db: State, query: Query) -> ServerPage<LoggedReport> {
  ids = db.reports.all_with_key(it => it.author, user.id).reversed().keys()
  page_of(db, ids, query, id => access.own_report(db, user, id))
}

// The search is for part of an author's name, or the whole of their address.
export query everyones(operator: Staff, query: Query) -> ServerPage<LoggedReport> {
  db = database.state()  // A query that's given the state can't look up accounts.
  var ids = db.reports.all().reversed().keys()
  lot_ids = query.filter_values("lot")
  if not lot_ids.is_empty() {
    ids.retain(id => lot_ids.has(access.any_report(db, operator, id).lot_id))
  }

  if not query.search.is_blank() {
    authors = people_found_by(db, query.search.trim())
    ids.retain(id => authors.has(author_id(db, id)))
  }

  var page = page_of(db, ids, query, id => access.any_report(db, operator, id))
  for edit row in page.rows {
    author =
      database.members().get(author_id(db, row.id)) else panic("an author keeps their account")
    row.address = author.name
  }

  page
}

// A report never changes under its id, so the id alone says what the operator saw. One that has
// gone already is skipped.
export mutation remove(operator: Staff, edit db: State, ids: List<Text>) {
  claim succeeds
  claim every id: Text {
    if ids.has(id) {
      db.reports.row(id) is none
    } else {
      identical(db.reports.row(id), (old db).reports.row(id))
    }
  }

  for id in ids {
    if db.reports.has(id) {
      ledger.erase(edit db, id, access.any_report(db, operator, id))
    }
  }
}

// An address finds just its owner, even if someone else has taken it as their name.
fn people_found_by(db: State, search: Str) -> Set<Text> {
  if database.members().by_name(search) is some(member) { return Set.of([member.id]) }
  Set.of(db.names.all().keys().filter(id => text_search.contains(account.name_of(db, id), search)))
}

fn author_id(db: State, id: Str) -> Text {
  db.reports.get(id)?.owner else panic("the id came from this table")
}

fn page_of(
  db: State,
  ids: [Text],
  query: Query,
  open: fn(Str) -> Report fails CallError,
) -> ServerPage<LoggedReport> {
  page = query.page_of(ids)
  rows = page.rows.map(id => logged(db, id, open(id)))
  ServerPage { rows, total: page.total, query: page.query }
}

fn logged(db: State, id: Str, report: Report) -> LoggedReport {
  LoggedReport {
    id,
    lot: access.lot(db, report.lot_id).name,
    night: report.slot.night,
    hour: report.slot.hour,
    minute: report.minute,
    sighting: report.sighting,
    author: account.name_of(db, author_id(db, id)),
    source: report.source,
    standing: standing_of(db, report),
  }
}

fn standing_of(db: State, report: Report) -> Standing {
  verdict = ledger.verdict_on(db, report)
  if verdict.sighting == report.sighting { return :counts }
  if verdict.source == report.source { :outvoted } else { :outranked }
}
