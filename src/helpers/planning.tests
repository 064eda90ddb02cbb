// Asking for a plan, and reading it.
import test_tabs { BrowserTab, css }
import time { TimeOfDay }
import server/scenarios { TestClient }
import ../../share/breaks { Break }
import ../trips { Plan, Trip }
import ./clock { set_central_clock }

// The server's answer, with no page.
pub fn planned(
  who: TestClient,
  start_id: Str,
  leaving: Str,
  minutes_left: Int,
  is_reversed: Bool = false,
  pause: Break? = none,
) -> Plan {
  trip = Trip { start_id, is_reversed, leaving: TimeOfDay.parse(leaving), minutes_left, pause }
  who.send(Server.trips.plan(trip)) else panic("no such lot")
}

// ## On the Plan screen

// Opens a link to a trip. With `entered`, it first sets the clock to that Central time, and the
// link says that the trip was entered then.
pub fn open_plan(
  who: TestClient,
  start_id: Str,
  leaving: Str,
  minutes: Int,
  entered: Str? = none,
) -> BrowserTab {
  link = "/?from={start_id}&leaving={leaving}&minutes={minutes}"
  now = entered else return who.open_tab(link)
  set_central_clock(now)
  who.open_tab("{link}&entered={Clock.now()}")
}

pub const length_field = "Break length in minutes"
pub const after_field = "Driving minutes before the break"

pub fn type_break(tab: BrowserTab, length: Str, after: Str) {
  if tab.is_visible("Add a break") { tab.click("Add a break") }
  tab.type(length_field, length)
  tab.type(after_field, after)
}

// What each field of the form holds, and then the direction.
pub fn trip_on(tab: BrowserTab) -> List<Text> {
  fields = ["Starting lot", "Leaving at", "Driving minutes left", length_field, after_field]
  fields.filter(it => tab.is_visible(it)).map(it => tab.value(it))
    + tab.texts(css(".trip [aria-pressed=true]"))
}

// The target's name and then the fallback's.
pub fn suggested(tab: BrowserTab) -> List<Text> { tab.texts(css(".signs h2")) }

// Each of their names, arrivals, drives and times to spare.
pub fn signs(tab: BrowserTab) -> Text { tab.texts(css(".signs h2, .signs dd")).join(", ") }

// What the road ahead says of Cedar.
pub fn cedars_chances(tab: BrowserTab) -> Text {
  tab.texts(css(".stop:last-child .chances > *")).join(" | ")
}

pub fn notices(tab: BrowserTab) -> List<Text> { tab.texts(css(".answer .alert")) }

// The notices for a departure that has passed. `when` is its time, and perhaps a day.
pub fn has_passed(when: Str) -> List<Text> {
  ["This plan is for leaving at {when}, which has passed. If you're still there, press Now."]
}
