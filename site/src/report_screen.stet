// Where a driver or an attendant says whether a lot had space.
import calls
import locale
import time { Date, TimeOfDay }
import ../../share/lookback
import ../../share/verdicts { Sighting }
import ../../src/account
import ../../src/attendants
import ../../src/highway { ListedLot }
import ../../src/reports { When }
import ../../src/stretches { Stretch }
import ./layout { Field, NoLots, Shell }
import ./report_buttons { ReportButtons }
import ./report_tables { MyReports }

view ReportScreen(edit lot: Text = "") at "/report" in Shell {
  live lots = await Server.highway.lots()
  live my_posts = await Server.attendants.my_lots()
  live is_operator = await Server.account.is_operator()
  live open_lots = @lots.filter(it => not it.is_closed)

  // The attendant of one lot starts there. Others have to choose, so that no lot is picked by luck.
  live chosen_id = if @lot.is_empty() and @my_posts is [only] { only } else { @lot }
  live chosen = @open_lots.first_where(it => it.id == @chosen_id)

  <title>"Report"</title>
  <h1>"How's the lot?"</h1>
  if @lots.is_empty() {
    <NoLots/>
  } else {
    <div class="card stack report">
      <label>
        "Lot"
        <select value={@chosen?.id else ""} on.change={@lot = value}>
          if @chosen is none { <option value="">"Choose a lot"</option> }
          for option in @open_lots { <option value={option.id}>{option.name}</option> }
        </select>
      </label>
      if @chosen is some(chosen) {
        <ReportForm
          key={chosen.id}
          lot={chosen}
          is_attendant={@my_posts.has(chosen.id)}
          is_operator={@is_operator}
        />
      } else {
        <ReportButtons is_disabled={true} on.choose={}/>
      }
    </div>
    <section>
      <h2>"Your reports"</h2>
      <MyReports/>
    </section>
  }
}

// This isn't a <form>, where Enter in a field would press "Has space" for someone who meant "full".
view ReportForm(lot: ListedLot, is_attendant: Bool, is_operator: Bool) {
  var is_earlier = false
  var date: Date? = none
  var clock: TimeOfDay? = none
  var until: TimeOfDay? = none
  var problem: Text? = none

  fn send(sighting: Sighting) {
    @problem = none
    await save(sighting) catch error { @problem = error.message }
  }

  fn save(sighting: Sighting) {
    when = chosen_time()

    // A time that lacks a part, such as its AM, reads as none, and mustn't pass for a blank one.
    if not Window.find("#until:invalid", "id").is_empty() {
      fail calls.invalid("Finish the time under Until, or clear it.")
    }

    if (when, @until) is (some(start), some(until)) {
      stretch = Stretch { start, until }
      receipt = await Server.stretches.send(lot.id, sighting, stretch)
      report_buttons.thank_for_stretch(receipt, sighting, stretch)
    } else {
      receipt = await Server.reports.send(lot.id, sighting, when)
      report_buttons.thank(receipt, sighting)
    }
  }

  // The date is read now, since an attendant's screen may have been open since before midnight.
  // The times start blank, so that one that was typed for another date can't be sent with this one.
  fn ask_when() {
    if @is_earlier { return }
    @date = locale.local_date(Clock.now(), lot.zone)
    @clock = none
    @until = none
    @is_earlier = true
  }

  fn chosen_time() -> When? {
    if not @is_earlier { return none }
    if (@date, @clock) is (some(date), some(time)) { return When { date, time } }
    fail calls.invalid("Enter the date and the time when you saw the lot.")
  }

  <div class="segmented" role="group" aria-label="When">
    <button aria-pressed={not @is_earlier} on.click={@is_earlier = false}>"Right now"</button>
    <button aria-pressed={@is_earlier} on.click={ask_when()}>"Earlier"</button>
  </div>
  if @is_earlier {
    <div class="when">
      <div class="across"><Field label="Date" type="date" value={edit @date}/></div>
      <Field label="Time at the lot" type="time" value={edit @clock}/>
      <Field id="until" label="Until" type="time" value={edit @until}/>
      <small class="across muted">"Until is optional, and covers each hour to then."</small>
    </div>
    <p class="muted lookback">
      "You can go back up to {lookback.allowed(is_attendant, is_operator).label} at this lot."
    </p>
  }
  <ReportButtons on.choose={await send(value)}/>
  if @problem is some(problem) { <p class="alert danger" role="alert">{problem}</p> }
  <p class="muted">
    if is_attendant {
      "You're an attendant here, so your report outranks the drivers' for its hour."
    } else {
      "Other drivers never see who reported."
    }
  </p>
}
