// A trip as a driver has entered it, and how it's kept while they're on other screens.
import fields
import storage
import time { TimeOfDay }
import ../../share/breaks { After, Break, Length }
import ../../src/trips { Trip }

// These are `PlanScreen`'s parameters, under the names that people's links have for them. A part
// that's added here is kept with the rest, and won't compile until the screen gives it.
pub data EnteredTrip {
  from: Text,
  back: Bool,
  leaving: TimeOfDay?,
  entered: Moment?,
  auto: Bool,  // The page filled in the time, and the driver didn't type it.
  minutes: Int?,
  pause: Bool,  // They asked for a break, which they may not have finished entering.
  length: Int?,
  after: Int?,
}

EnteredTrip is fields.Fields { writes_null = true }

pub fn EnteredTrip.new(
  from: Str,
  back: Bool,
  leaving: TimeOfDay?,
  entered: Moment?,
  auto: Bool,
  minutes: Int?,
  pause: Bool,
  length: Int?,
  after: Int?,
) -> EnteredTrip {
  EnteredTrip { from, back, leaving, entered, auto, minutes, pause, length, after }
}

// What the server is asked to plan.
pub fn EnteredTrip.trip(self) -> Trip {
  Trip {
    start_id: @from,
    is_reversed: @back,
    leaving: @leaving,
    entered_at: @entered,
    minutes_left: @minutes else 0,
    pause: @finished_break(),
  }
}

// Returns none unless a break was asked for, and both of its fields are in range.
fn EnteredTrip.finished_break(self) -> Break? {
  if not @pause { return none }
  Break { length: try Length.of(try @length), after: try After.of(try @after) }
}

pub fn EnteredTrip.is_break_unfinished(self) -> Bool { @pause and @finished_break() is none }

pub fn EnteredTrip.is_blank(self) -> Bool {
  @from.is_empty() and not @back and @leaving is none and @minutes is none and not @pause
}

// ## The tab's trip

// So that a driver who leaves their plan to report on a lot finds it again, even after a reload.
// The area `:session` is one account's in one tab, and signing out erases it. The key stays
// "plan", since open tabs have their trips under it.
live kept_trip = storage.slot<Text>("plan", "/", area: :session, shows_notice: false)

// Leads to the Plan screen, with the trip that's kept.
pub live kept_link: Href = Href.on_this_site(@kept_trip.value) else "/"

pub fn keep(trip: EnteredTrip) {
  query = fields.values(trip).map(part => "{part.name}={part.text.percent_encode()}")
  @kept_trip.set("/?{query.join("&")}")
}
