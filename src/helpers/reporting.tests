// Sending reports, and reading back what was saved.
import test_tabs { BrowserTab }
import extra/data_table { Query }
import server/scenarios { TestClient }
import ../../share/nights
import ../../share/verdicts { Sighting }
import ../report_log
import ../reports { Receipt }
import ../stretches { StretchReceipt }
import ./clock { at, stretch_of }

pub fn report(who: TestClient, lot_id: Str, sighting: Sighting, when: Str) -> ignorable Receipt {
  who.send(Server.reports.send(lot_id, sighting, at(when)))
}

// Reports the same on each of those days. Returns the reports' ids.
pub fn in_february(
  who: TestClient,
  lot_id: Str,
  sighting: Sighting,
  clock: Str,
  days: [Int],
) -> ignorable List<Text> {
  days.map(day => report(who, lot_id, sighting, "02-{day} {clock}").id)
}

pub fn report_stretch(
  who: TestClient,
  lot_id: Str,
  sighting: Sighting,
  start: Str,
  until: Str,
) -> ignorable StretchReceipt {
  who.send(Server.stretches.send(lot_id, sighting, stretch_of(start, until)))
}

// Someone's reports in the order that they arrived, each with its night: "Ash 02-28 8:59 PM full".
pub fn reports_of(who: TestClient) -> List<Text> {
  who.send(Server.report_log.mine(Query {})).rows.reversed().map(row => {
    night = "{row.night.month.zero_pad(2)}-{row.night.day.zero_pad(2)}"
    "{row.lot} {night} {nights.clock_label(row.hour, row.minute)} {row.sighting.name}"
  })
}

// ## On the Report screen

pub const earlier_fields = ["Date", "Time at the lot", "Until"]

// Presses Earlier at a lot, and types those of its fields that are given.
pub fn open_earlier(
  who: TestClient,
  lot_id: Str,
  date: Str? = none,
  time: Str? = none,
) -> BrowserTab {
  tab = who.open_tab("/report?lot={lot_id}")
  tab.click("Earlier")
  fill_earlier(tab, date: date, time: time)
  tab
}

// Types the fields that are given, as in `time: "20:20"`, and leaves the others as they are.
pub fn fill_earlier(tab: BrowserTab, date: Str? = none, time: Str? = none, until: Str? = none) {
  for i, value in [date, time, until] {
    if value is some(text) { tab.type(earlier_fields[i], text) }
  }
}

pub fn press_until(tab: BrowserTab, until: Str, button: Str = "Lot is full") {
  fill_earlier(tab, until: until)
  tab.click(button)
}
