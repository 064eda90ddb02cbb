// These tests break each rule on purpose. The mutations never do, so nothing else would notice if a
// rule were weakened or removed.

const now = Moment.from_ms(1_804_000_000_000)  // 2027-03-02 15:06:40 UTC

fn lot_at(marker: Int) -> Lot {
  Lot { name: "Ash", note: "", zone: "UTC", is_closed: false, marker }
}

// Returns the rule that's broken if `user_id` makes this edit to a highway that has one lot.
fn broken_by(user_id: Str, role: Role, make_edit: fn(edit State)) -> Text? {
  var before = State {}
  before.lots.insert("ash", lot_at(0))
  var after = copy before, tx = saved_state.fake_tx(user_id, now, role.rank())
  make_edit(edit after)
  saved_state.run_rules(before, after, edit tx)
  (tx.broken_rule.map(error => error.text())).map(line => copy Str(line))
}

test "only an operator sets someone else's name" {
  expect broken_by("ann", :driver, db => db.names.put("ann", "Ann")) is none
  expect broken_by("bo", :operator, db => db.names.put("ann", "Ann")) is none
  expect broken_by("bo", :driver, db => db.names.put("ann", "Ann"))
    == "only an operator sets someone else's name"
}

test "only an operator changes the highway" {
  rule = "only an operator changes the highway"
  expect broken_by("bo", :operator, db => db.lots.put("elm", lot_at(5))) is none
  expect broken_by("bo", :driver, db => db.lots.put(each("ash", "elm"), lot_at(5))) == rule
  expect broken_by("bo", :driver, db => db.lots.remove("ash")) == rule
  expect broken_by("bo", :driver, db => { db.highway.heading = :west }) == rule
}

test "a lot has a place of its own, and a time zone" {
  expect broken_by("bo", :operator, db => db.lots.put("elm", lot_at(0)))
    == "no two lots are in the same place"
  expect broken_by("bo", :operator, db => db.lots.put("ash", Lot { ..lot_at(0), zone: "Mars" }))
    == "a lot's time zone exists"
}

test "only an operator posts attendants, and only at a lot that exists" {
  expect broken_by("bo", :operator, db => db.posts.put(("ann", "ash"), now)) is none
  expect broken_by("ann", :driver, db => db.posts.put(("ann", "ash"), now))
    == "only an operator posts attendants"
  expect broken_by("bo", :operator, db => db.posts.put(("ann", "elm"), now))
    == "an attendant's lot exists"
}
