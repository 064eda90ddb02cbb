// What an operator does to the highway: listing its lots, and the driving minutes between them.
import calls { Edit, Seen }
import unicode
import server/backend { Staff, Tx }
import ./access
import ./attendants { Attendant }
import ./highway { HighwayDetails }
import ./ledger
import ./state { Highway, Lot, Note, PlaceName, State }
import ./zones

// `zone` is none until one has been picked.
pub data LotDetails { name: PlaceName, note: Note = "", zone: Text?, is_closed: Bool = false }

pub data ManagedLot {
  key id: Text,
  details: LotDetails,
  zone_label: Text,
  marker: Int,
  attendants: List<Attendant>,
}

// A place for a new lot, by the lots on each side of it. At an end of the highway, one is none.
pub data Gap { previous_id: Text?, next_id: Text? }

// A lot as an operator saw it when they chose to remove it.
pub data NamedLot { key id: Text, name: Text }

const longest_drive = 24 * 60

export query lots(_: Staff, db: State) -> List<ManagedLot> {
  highway.lots_in_order(db).map(((id, lot)) => ManagedLot {
    id,
    details: details_of(lot),
    zone_label: zones.label(lot.zone),
    marker: lot.marker,
    attendants: attendants.at_lot(db, id),
  })
}

export mutation edit_highway(
  _: Staff,
  edit db: State,
  change: Edit<HighwayDetails>,
) -> HighwayDetails {
  HighwayDetails { name, heading } = change.over(highway.details_of(db))
  db.highway = Highway { name, heading }
  highway.details_of(db)
}

// Returns the new lot's id. It needs the minutes to each neighbor that it has.
export mutation add_lot(
  _: Staff,
  edit db: State,
  edit tx: Tx,
  gap: Gap,
  details: LotDetails,
  minutes_from_previous: Int?,
  minutes_to_next: Int?,
) -> Text {
  // The drives to its neighbors are the ones that were entered, and no other drive has changed.
  claim if succeeds and gap.previous_id is some(id) and is_wide(old db, gap) {
    drive_between(db, id, result) == minutes_from_previous
  }

  claim if succeeds and gap.next_id is some(id) { drive_between(db, result, id) == minutes_to_next }
  claim if succeeds { keeps_other_drives(db, old db, gap) }

  check_gap(db, gap)
  var marker = 0
  if gap.previous_id is some(previous_id) {
    marker = access.lot(db, previous_id).marker
      + checked_minutes(minutes_from_previous, "minutes_from_previous")
  }

  if gap.next_id is some(next_id) {
    move_onward(edit db, next_id, marker + checked_minutes(minutes_to_next, "minutes_to_next"))
  }

  id = tx.new_id()
  db.lots.insert(id, checked_lot(db, id, details, marker))
  id
}

export mutation edit_lot(
  _: Staff,
  edit db: State,
  id: Text,
  change: Edit<LotDetails>,
) -> LotDetails {
  // No lot moves.
  claim every other: Text {
    db.lots.row(other)?.marker == (old db).lots.row(other)?.marker
  }

  saved = access.lot(db, id)
  edited = checked_lot(db, id, change.over(details_of(saved)), saved.marker)
  db.lots.put(id, edited)
  details_of(edited)
}

// Sets the driving minutes between two neighbors.
export mutation edit_drive(
  _: Staff,
  edit db: State,
  previous_id: Text,
  next_id: Text,
  minutes: Edit<Int>,
) -> Int {
  // That drive is now the one that was entered, and no other has changed.
  spec gap = Gap { previous_id, next_id }
  claim if succeeds and is_wide(old db, gap) { drive_between(db, previous_id, next_id) == result }
  claim if succeeds and drive_between(old db, previous_id, next_id) is some(was) {
    minutes.over(Int.of(was) else 0) == result
  }

  claim if succeeds { 1 <= result <= 1440 and keeps_other_drives(db, old db, gap) }

  check_gap(db, Gap { previous_id, next_id })
  (previous, next) = (access.lot(db, previous_id), access.lot(db, next_id))
  new_minutes = checked_minutes(minutes.over(next.marker - previous.marker), "minutes")
  move_onward(edit db, next_id, previous.marker + new_minutes)
  new_minutes
}

// The other lots keep their markers, so the drives on each side of this one become a single drive.
export mutation remove_lot(operator: Staff, edit db: State, seen: Seen<NamedLot>) {
  claim if succeeds {
    db.lots.row(seen.value.id) is none and db.lots.differs_only_at((old db).lots, seen.value.id)
  }

  claim if succeeds {
    every id: Text {
      if (old db).report(id)?.lot_id != seen.value.id {
        identical(db.reports.row(id), (old db).reports.row(id))
      }
    }
  }

  id = seen.value.id
  saved = db.lots.get(id) else return
  seen.check_unchanged(NamedLot { id, name: saved.name })
  erase_reports(edit db, operator, id)
  attendants.forget_lot(edit db, id)
  db.lots.remove(id)
}

fn erase_reports(edit db: State, operator: Staff, lot_id: Str) {
  claim if succeeds {
    every id: Text {
      if (old db).report(id)?.lot_id == lot_id {
        db.reports.row(id) is none
      } else {
        identical(db.reports.row(id), (old db).reports.row(id))
      }
    }
  }

  claim if succeeds { db.reports.rows_with(it => it.lot, lot_id).is_empty() }

  ids = db.reports.all_with_key(it => it.lot, lot_id).keys()
  prove every id: Text { ids.has(id) == (db.report(id)?.lot_id == lot_id) }
  for done, id in ids {
    invariant every other: Text {
      if ids[..done].has(other) {
        db.reports.row(other) is none
      } else {
        identical(db.reports.row(other), (old db).reports.row(other))
      }
    }

    ledger.erase(edit db, id, access.any_report(db, operator, id))
  }
}

fn details_of(lot: Lot) -> LotDetails {
  LotDetails { name: lot.name, note: lot.note, zone: lot.zone, is_closed: lot.is_closed }
}

fn checked_lot(db: State, id: Str, details: LotDetails, marker: Int) -> Lot {
  zone = details.zone else ""
  if not zones.exists(zone) {
    fail calls.invalid("Choose the lot's time zone.", field: "zone")
  }

  // Drivers pick a lot by its name.
  name_key = unicode.name_key(details.name)
  for other_id, other in db.lots.all().to_map() {
    if other_id != id and unicode.name_key(other.name) == name_key {
      fail calls.invalid("Another lot has that name. Add its town or its exit.", field: "name")
    }
  }

  Lot { name: details.name, note: details.note, zone, is_closed: details.is_closed, marker }
}

fn checked_minutes(minutes: Int?, field: Str) -> Int {
  if minutes is some(given) and 1 <= given <= longest_drive { return given }
  fail calls.invalid("Enter from 1 to {longest_drive.with_commas()} minutes.", field: field)
}

// Minutes only make sense between the lots that the operator saw as neighbors.
fn check_gap(db: State, gap: Gap) {
  claim if succeeds and gap.previous_id is some(previous) and gap.next_id is some(next) {
    drive_between(db, previous, next) is some(minutes) and minutes >= 0
  }

  var previous_id: Text? = none
  for id in db.lots.all_by(it => it.marker).keys() {
    if gap == (Gap { previous_id, next_id: id }) { return }
    previous_id = id
  }

  if gap != (Gap { previous_id, next_id: none }) {
    fail calls.invalid("Someone has just changed the lots here. Close this and look again.")
  }
}

// Moves a lot to `marker`, and every lot beyond it by as much, so the drives among them don't
// change.
fn move_onward(edit db: State, first_id: Str, marker: Int) {
  claim if succeeds and (old db).lots.row(first_id) is some(first) {
    every id: Text {
      if (old db).lots.row(id) is some(was) {
        shift = if was.marker < first.marker { 0 } else { marker - first.marker }
        db.lots.row(id) is some(lot) and lot.marker == was.marker + shift
      } else {
        db.lots.row(id) is none
      }
    }
  }

  old_marker = access.lot(db, first_id).marker
  onward = db.lots.all_by(it => it.marker).from(old_marker).to_list()
  for done, (id, lot) in onward {
    invariant every other: Text {
      if (old db).lots.row(other) is some(was) {
        shift = if onward[..done].any(row => row.0 == other) { marker - old_marker } else { 0 }
        db.lots.row(other) is some(moved) and moved.marker == was.marker + shift
      } else {
        db.lots.row(other) is none
      }
    }

    db.lots.put(id, Lot { ..lot, marker: lot.marker + (marker - old_marker) })
  }
}

// ## What the claims mean

spec fn drive_between(db: State, from_id: Text, to_id: Text) -> Int? {
  (try db.lots.row(to_id)).marker - (try db.lots.row(from_id)).marker
}

// This is true of any two neighbors, since `State.invariants` keeps lots apart.
spec fn is_wide(db: State, gap: Gap) -> Bool {
  if gap.previous_id is some(previous) and gap.next_id is some(next) {
    drive_between(db, previous, next) != 0
  }
}

// Whether the drive between any two lots is as it was, unless it crosses the gap.
spec fn keeps_other_drives(db: State, before: State, gap: Gap) -> Bool {
  every one: Text {
    every other: Text {
      if drive_between(before, one, other) is some(minutes)
          and is_past(before, one, gap) == is_past(before, other, gap) {
        drive_between(db, one, other) == minutes
      }
    }
  }
}

spec fn is_past(db: State, id: Text, gap: Gap) -> Bool {
  gap.next_id is some(next) and drive_between(db, next, id) is some(minutes) and minutes >= 0
}
