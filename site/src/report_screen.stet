// Where a driver or an attendant says whether a lot had space.
import calls
import locale
import time { Date, TimeOfDay }
import ../../share/lookback { Lookback }
import ../../share/verdicts { Sighting }
import ../../src/account
import ../../src/attendants
import ../../src/highway { ListedLot }
import ../../src/reports { When }
import ../../src/spans { Stretch }
import ../../src/stretches
import ./layout { Field, NoLots, Shell }
import ./report_buttons { ReportButtons }
import ./report_tables { MyReports }
import ./thanks

// What's been entered under Earlier. It goes by the clock of whichever lot is chosen.
data Times {
  opened_at: Moment? = none,
  date: Date? = none,
  clock: TimeOfDay? = none,
  until: TimeOfDay? = none,
}

view ReportScreen(edit lot: Text = "", edit earlier: Bool = false) at "/report" in Shell {
  var times = Times {}

  live lots = await Server.highway.lots()
  live my_posts = await Server.attendants.my_lots()
  live is_operator = await Server.account.is_operator()
  live open_lots = @lots.filter(it => not it.is_closed)

  // The attendant of one lot starts there. Others have to choose, so that no lot is picked by luck.
  live chosen_id = if @lot.is_empty() and @my_posts is [only] { only } else { @lot }
  live chosen = @open_lots.first_where(it => it.id == @chosen_id)

  // The date is read as Earlier opens, since an attendant's screen may have been open since before
  // midnight. The times start blank, so that one that was typed for another date can't be sent with
  // this one.
  task open_earlier {
    run while @earlier

    await until @chosen is not none
    now = Clock.now()
    @times = Times { opened_at: now, date: locale.local_date(now, @chosen?.zone else never) }
  }

  <title>"Report"</title>
  <h1>"How's the lot?"</h1>
  if @lots.is_empty() {
    <NoLots/>
  } else {
    <div class="card stack report">
      <label>
        "Lot"
        <select value={@chosen?.id else ""} on.change={@lot = value}>
          if @chosen is none { <option value="">"Choose a lot"</option> }
          for option in @open_lots { <option value={option.id}>{option.name}</option> }
        </select>
      </label>
      if @chosen is some(chosen) {
        is_attendant = @my_posts.has(chosen.id)
        <WhenFields
          is_earlier={edit @earlier}
          times={edit @times}
          limit={lookback.allowed(is_attendant, @is_operator)}
        />
        <ReportForm
          key={chosen.id}
          lot={chosen}
          times={if @earlier { some(@times) } else { none }}
          is_attendant={is_attendant}
        />
      } else {
        <ReportButtons is_disabled={true} on.choose={}/>
      }
    </div>
    <section>
      <h2>"Your reports"</h2>
      <MyReports/>
    </section>
  }
}

view WhenFields(edit is_earlier: Bool, edit times: Times, limit: Lookback) {
  <div class="segmented" role="group" aria-label="When">
    <button aria-pressed={not @is_earlier} on.click={@is_earlier = false}>"Right now"</button>
    <button aria-pressed={@is_earlier} on.click={@is_earlier = true}>"Earlier"</button>
  </div>
  if @is_earlier {
    // Without the key, Back would put the old times beside a new day's date.
    <div class="when" key={@times.opened_at}>
      <div class="across"><Field label="Date" type="date" value={edit @times.date}/></div>
      <Field label="Time at the lot" type="time" value={edit @times.clock}/>
      <Field id="until" label="Until" type="time" value={edit @times.until}/>
      <small class="across muted">"Until is optional, and covers each hour to then."</small>
    </div>
    <p class="muted lookback">"You can go back up to {limit.label} at this lot."</p>
  }
}

// With no `times`, the report is about now. This isn't a <form>, where Enter in a field would press
// "Has space" for someone who meant "full".
view ReportForm(lot: ListedLot, times: Times?, is_attendant: Bool) {
  var problem: Text? = none

  fn send(sighting: Sighting) {
    @problem = none
    await save(sighting) catch error { @problem = error.message }
  }

  fn save(sighting: Sighting) {
    when = chosen_time()

    // A time that lacks a part, such as its AM, reads as none, and mustn't pass for a blank one.
    if not Window.find("#until:invalid", "id").is_empty() {
      fail calls.invalid("Finish the time under Until, or clear it.")
    }

    if (when, times?.until) is (some(start), some(until)) {
      stretch = Stretch { start, until }
      receipt = await Server.stretches.send(lot.id, sighting, stretch)
      thanks.for_stretch(receipt, sighting, stretch)
    } else {
      receipt = await Server.reports.send(lot.id, sighting, when)
      thanks.for_report(receipt, sighting)
    }
  }

  fn chosen_time() -> When? {
    entered = try times
    if (entered.date, entered.clock) is (some(date), some(time)) { return When { date, time } }
    fail calls.invalid("Enter the date and the time when you saw the lot.")
  }

  <ReportButtons on.choose={await send(value)}/>
  if @problem is some(problem) { <p class="alert danger" role="alert">{problem}</p> }
  <p class="muted">
    if is_attendant {
      "You're an attendant here, so your report outranks the drivers' for its hour."
    } else {
      "Other drivers never see who reported."
    }
  </p>
}
