// These tests break each rule on purpose. The mutations never do, so nothing else would notice if a
// rule were weakened or removed.
import ./ledger

const now = Moment.from_ms(1_804_000_000_000)  // 2027-03-02 15:06:40 UTC

fn lot_at(marker: Int) -> Lot {
  Lot { name: "Ash", note: "", zone: "UTC", is_closed: false, marker }
}

const anns_report = Report {
  lot_id: "ash",
  seen_at: now,
  slot: Slot { night: time.date(now), hour: 3 },
  minute: 6,
  sighting: :full,
  source: :driver,
}

// Returns the rule that's broken if `user_id` makes this edit to a highway that has one lot, where
// Pat is the attendant and Ann has reported.
fn broken_by(user_id: Str, role: Role, make_edit: fn(edit State)) -> Text? {
  var before = State {}
  before.lots.insert("ash", lot_at(0))
  before.posts.insert(("pat", "ash"), now)
  ledger.record(edit before, "1", "ann", anns_report)
  var after = copy before, tx = saved_state.fake_tx(user_id, now, role.rank())
  make_edit(edit after)
  saved_state.run_rules(before, after, edit tx)
  (tx.broken_rule.map(error => error.text())).map(line => copy Str(line))
}

test "only an operator sets someone else's name" {
  expect broken_by("ann", :driver, db => db.names.put("ann", "Ann")) is none
  expect broken_by("bo", :operator, db => db.names.put("ann", "Ann")) is none
  expect broken_by("bo", :driver, db => db.names.put("ann", "Ann"))
    == "only an operator sets someone else's name"
}

test "only an operator changes the highway" {
  rule = "only an operator changes the highway"
  expect broken_by("bo", :operator, db => db.lots.put("elm", lot_at(5))) is none
  expect broken_by("bo", :driver, db => db.lots.put(each("ash", "elm"), lot_at(5))) == rule
  expect broken_by("bo", :driver, db => db.lots.remove("ash")) == rule
  expect broken_by("bo", :driver, db => { db.highway.heading = :west }) == rule
}

test "a lot has a place of its own, and a time zone" {
  expect broken_by("bo", :operator, db => db.lots.put("elm", lot_at(0)))
    == "no two lots are in the same place"
  expect broken_by("bo", :operator, db => db.lots.put("ash", Lot { ..lot_at(0), zone: "Mars" }))
    == "a lot's time zone exists"
}

test "only an operator posts attendants, and only at a lot that exists" {
  expect broken_by("bo", :operator, db => db.posts.put(("ann", "ash"), now)) is none
  expect broken_by("ann", :driver, db => db.posts.put(("ann", "ash"), now))
    == "only an operator posts attendants"
  expect broken_by("bo", :operator, db => db.posts.put(("ann", "elm"), now))
    == "an attendant's lot exists"
  expect broken_by("pat", :driver, db => db.posts.remove(("pat", "ash")))
    == "only an operator posts attendants"
  expect broken_by("bo", :operator, db => {
    ledger.erase(edit db, "1", anns_report)
    db.lots.remove("ash")
  }) == "an attendant's lot exists"
}

// The rule that's broken if `user_id` adds this report in `author_id`'s name.
fn broken_by_report(user_id: Str, author_id: Str, report: Report) -> Text? {
  broken_by(user_id, :operator, db => ledger.record(edit db, "2", author_id, report))
}

test "nobody makes or alters a report in another's name" {
  rule = "nobody makes or alters a report in another's name"
  expect broken_by_report("bo", "bo", anns_report) is none
  expect broken_by_report("bo", "cy", anns_report) == rule
  altered = Private(each("ann", "bo"), Report { ..anns_report, sighting: :space })
  expect broken_by("bo", :operator, db => db.reports.put("1", altered)) == rule
}

test "only its author or an operator removes a report" {
  expect broken_by("ann", :driver, db => ledger.erase(edit db, "1", anns_report)) is none
  expect broken_by("bo", :operator, db => ledger.erase(edit db, "1", anns_report)) is none
  expect broken_by("pat", :driver, db => ledger.erase(edit db, "1", anns_report))
    == "only its author or an operator removes a report"
}

test "only a lot's attendants report as attendants" {
  ranked = Report { ..anns_report, source: :attendant }
  expect broken_by_report("pat", "pat", ranked) is none
  expect broken_by_report("bo", "bo", ranked) == "only a lot's attendants report as attendants"
  expect broken_by_report("pat", "pat", anns_report)
    == "only a lot's attendants report as attendants"
}

test "a report is about the past, by the lot's clock" {
  expect broken_by_report("bo", "bo", Report { ..anns_report, seen_at: now + 1ms })
    == "nobody reports on a time that hasn't come"
  expect broken_by_report("bo", "bo", Report { ..anns_report, seen_at: now - 1h })
    == "a report is made at an open lot, by that lot's clock"
}

// The rule that's broken if someone reports on Ash as it was that long ago.
fn broken_by_old_report(user_id: Str, role: Role, source: Source, age: Duration) -> Text? {
  seen_at = now - age
  report = Report { ..anns_report, seen_at, slot: zones.slot_at("UTC", seen_at), source }
  broken_by(user_id, role, db => ledger.record(edit db, "2", user_id, report))
}

test "only a lot's attendants and the operators report over 24 hours back" {
  expect broken_by_old_report("bo", :driver, :driver, 24h) is none
  expect broken_by_old_report("bo", :driver, :driver, 24h + 1ms)
    == "only a lot's attendants and the operators report over 24 hours back"
  expect broken_by_old_report("pat", :driver, :attendant, 24h * 30) is none
  expect broken_by_old_report("bo", :operator, :driver, 24h * 30) is none
}

// Ann's report was seen 40 seconds into its minute.
fn broken_by_replacing(seen_at: Moment) -> Text? {
  broken_by("ann", :driver, db => {
    ledger.erase(edit db, "1", anns_report)
    ledger.record(edit db, each("1", "2"), "ann", Report { ..anns_report, seen_at })
  })
}

test "no report is replaced by one that was seen in an earlier minute" {
  expect broken_by_replacing(now - 40s) is none
  expect broken_by_replacing(now - 40s - 1ms)
    == "no report is replaced by one that was seen in an earlier minute"
}

test "a report's lot exists, and is open" {
  rule = "a report is made at an open lot, by that lot's clock"
  expect broken_by_report("bo", "bo", Report { ..anns_report, lot_id: "elm" }) == rule
  expect broken_by("bo", :operator, db => {
    db.lots.put("ash", Lot { ..lot_at(0), is_closed: true })
    ledger.record(edit db, "2", "bo", anns_report)
  }) == rule
}

// Whether the store would refuse this report, once Ann has made hers.
fn clashes(author_id: Str, report: Report) -> Bool {
  var db = State {}
  ledger.record(edit db, "1", "ann", anns_report)
  db.reports.has_conflict("2", Private(author_id, report))
}

test "nobody has two says on one lot and hour" {
  expect clashes("ann", Report { ..anns_report, minute: 1, sighting: :space, source: :attendant })
  expect not clashes("bo", anns_report)
  expect not clashes("ann", Report { ..anns_report, lot_id: "elm" })
  for slot in [
    Slot { night: time.date(now), hour: 4 },
    Slot { night: time.date(now - 24h), hour: 3 },
  ] {
    expect not clashes("ann", Report { ..anns_report, slot })
  }
}

test "the votes, the reports and the lots stay in step" {
  rule = "an hour's votes are just the reports that stand"
  expect broken_by("ann", :driver, db => db.reports.remove("1")) == rule
  (source, sighting) = (each(Source.driver, Source.attendant), each(Sighting.space, Sighting.full))
  expect broken_by("bo", :driver, db => {
    _ = db.votes.update(anns_report.hour_key(), votes => votes.add(source, sighting, 1))
  }) == rule

  // The number of votes is right here, but one is for the wrong hour.
  expect broken_by("bo", :driver, db => {
    db.votes.put(("ash", time.date(now), 4), db.votes.get(anns_report.hour_key()) else never)
    db.votes.remove(anns_report.hour_key())
  }) == rule

  expect broken_by("bo", :operator, db => {
    db.posts.remove(("pat", "ash"))
    db.lots.remove("ash")
  }) == "a lot's reports go with it"
}
