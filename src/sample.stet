// A made-up highway with two weeks of reports, for an operator who wants to try the app.
import calls
import random { Rng }
import server/backend { Staff, Tx }
import ../share/nights
import ../share/verdicts { Sighting }
import ./ledger
import ./reports
import ./state { Highway, Lot, Note, PlaceName, State }
import ./zones

// `fills_at` is the hour of the night when the lot fills on an average weeknight.
data SampleLot { name: PlaceName, note: Note, marker: Int, zone: Text = central, fills_at: Int }

const central = "America/Chicago"
const mountain = "America/Denver"

const sample_lots = [
  SampleLot {
    name: "Gretna Gateway",
    note: "Exit 432, 140 spaces, showers",
    marker: 0,
    fills_at: 7,
  },
  SampleLot {
    name: "Salt Creek Plaza",
    note: "Exit 395, 60 spaces, diner",
    marker: 35,
    fills_at: 6,
  },
  SampleLot {
    name: "York Water Tower",
    note: "Exit 353, 210 spaces, repairs",
    marker: 75,
    fills_at: 11,
  },
  SampleLot {
    name: "Platte River Rest Area",
    note: "Mile 315, 18 spaces",
    marker: 110,
    fills_at: 6,
  },
  SampleLot {
    name: "Sandhill Truck Haven",
    note: "Exit 263, 180 spaces, scales",
    marker: 160,
    fills_at: 12,
  },
  SampleLot { name: "Pony Express Stop", note: "Exit 211, 45 spaces", marker: 210, fills_at: 8 },
  SampleLot {
    name: "Rail Yard Fuel",
    note: "Exit 179, 120 spaces, showers",
    marker: 240,
    fills_at: 10,
  },
  SampleLot {
    name: "Ogallala Corral",
    note: "Exit 126, 75 spaces",
    marker: 290,
    zone: mountain,
    fills_at: 8,
  },
  SampleLot {
    name: "Lodgepole Flats",
    note: "Exit 59, 250 spaces, gravel",
    marker: 355,
    zone: mountain,
    fills_at: 16,
  },
]

const sample_nights = 14
const hours_later_at_weekends = 2

export mutation load(_: Staff, edit db: State, edit tx: Tx) {
  if db.lots.size() > 0 {
    fail calls.invalid(
      "This highway has lots already, and the sample would get mixed up with them."
    )
  }

  add_sample(edit db, edit tx)
}

// A report that's still to be saved.
data Sighted { lot_id: Text, seen_at: Moment, sighting: Sighting }

// The reports are in the operator's own name, since nobody may report in another's.
fn add_sample(edit db: State, edit tx: Tx) {
  claim if succeeds { db.adds_only_true_reports(old db, tx.user_id, tx.now) }
  claim if succeeds and (old db).has_true_votes() { db.has_true_votes() }

  db.highway = Highway { name: "Sample: I-80 in Nebraska", heading: :west }
  var rng = random.new(80), made_up = List<Sighted>()
  for i, sample in sample_lots {
    SampleLot { name, note, marker, zone, .. } = copy sample
    lot_id = tx.new_id()
    db.lots.insert(lot_id, Lot { name, note, zone, is_closed: false, marker })
    if i % 2 == 0 { db.posts.put((tx.user_id, lot_id), tx.now) }
    made_up.append(sightings(edit rng, lot_id, sample, tx.now))
  }

  made_up.sort_by(sighted => sighted.seen_at)
  for sighted in made_up {
    invariant db.adds_only_true_reports(old db, tx.user_id, tx.now)

    if sighted.seen_at > tx.now { break }
    report = reports.new_report(db, tx.user_id, sighted.lot_id, sighted.sighting, sighted.seen_at)

    // When the clocks go back, one hour comes twice.
    if db.reports.find(it => it.say, report.say_key(tx.user_id)) is none {
      id = tx.new_id()

      // The proof of the invariant needs each report taken by itself.
      spec earlier = db
      ledger.record(edit db, id, tx.user_id, report)
      prove db.adds_only_true_reports(earlier, tx.user_id, tx.now)
    }
  }
}

// Most hours from 4 PM to 1 AM get a report, and each night the lot fills a little early or late.
fn sightings(edit rng: Rng, lot_id: Str, lot: SampleLot, now: Moment) -> List<Sighted> {
  midnight = zones.load(lot.zone).start_of_day(zones.local_time(lot.zone, now).date)
  var found = List<Sighted>()
  for nights_ago in 0..=sample_nights {
    noon = midnight - 24h * nights_ago + 12h
    is_weekend = nights.kind_of(zones.local_time(lot.zone, noon).date) is :weekend
    usual_hour = lot.fills_at + if is_weekend { hours_later_at_weekends } else { 0 }
    fills_at = usual_hour + rng.between(-1, 1) + rng.between(-1, 1)
    for hour in 4..=13 {
      if not rng.chance(0.85) { continue }
      seen_at = noon + 1h * hour + 1m * rng.below(60)
      found.push(Sighted {
        lot_id,
        seen_at,
        sighting: if hour < fills_at { :space } else { :full },
      })
    }
  }

  found
}
