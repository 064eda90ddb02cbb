// What a plan says of one stop: its time, its figures and its news. The signs and the road ahead
// both go by this.
import ../../share/nights { Hour, NightKind }
import ../../share/odds { Outlook, Tally }
import ../../src/history { Latest }
import ../../src/trips { Plan, Stop }

// A time names its zone only if that isn't the one where the trip starts.
pub fn time_of(stop: Stop, plan: Plan) -> Text {
  clock = nights.clock_label(stop.arrival.slot.hour, stop.arrival.minute)
  if stop.arrival.zone == plan.start.arrival.zone { clock } else { "{clock} {stop.arrival.zone}" }
}

// A lot's nights at the hour when the driver would arrive. `like` is those of that night's `kind`.
pub data Figures {
  hour: Hour,
  kind: NightKind,
  all: Tally,
  like: Tally,
  outlook: Outlook,
  fails_only_on_like: Bool,
}

pub fn figures_of(stop: Stop) -> Figures {
  (hour, kind) = (stop.arrival.slot.hour, nights.kind_of(stop.arrival.slot.night))
  tallies = stop.fill.evening[hour]
  Figures {
    hour,
    kind,
    all: tallies.all_nights(),
    like: tallies.of_kind(kind),
    outlook: tallies.outlook(kind),
    fails_only_on_like: tallies.fails_only_on(kind),
  }
}

// The latest word on a lot, if it bears on the arrival. One from an earlier night doesn't. A lot
// that's full tends to stay full, but space at five o'clock says nothing about midnight.
pub fn news_for(stop: Stop) -> Latest? {
  (latest, arrival) = (try stop.fill.latest, stop.arrival.slot)
  still_holds = latest.verdict.sighting is :full or arrival.hour <= latest.slot.hour + 1
  if arrival.night <= latest.slot.night and still_holds { latest } else { none }
}
