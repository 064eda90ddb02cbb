// Where a driver or an attendant says whether a lot had space.
import locale
import ../../share/lookback
import ../../share/verdicts { Sighting }
import ../../src/account
import ../../src/attendants
import ../../src/highway { ListedLot }
import ../../src/reports
import ../../src/stretches
import ./layout { NoLots, Shell }
import ./report_buttons { ReportButtons }
import ./report_tables { MyReports }
import ./thanks
import ./when_fields { Times, WhenFields }

view ReportScreen(edit lot: Text = "", edit earlier: Bool = false) at "/report" in Shell {
  var times = Times {}

  live lots = await Server.highway.lots()
  live my_posts = await Server.attendants.my_lots()
  live is_operator = await Server.account.is_operator()
  live open_lots = @lots.filter(it => not it.is_closed)

  // The attendant of one lot starts there. Others have to choose, so that no lot is picked by luck.
  live chosen_id = if @lot.is_empty() and @my_posts is [only] { only } else { @lot }
  live chosen = @open_lots.first_where(it => it.id == @chosen_id)

  // The date is read as Earlier opens, since an attendant's screen may have been open since before
  // midnight. The times start blank, so that one that was typed for another date can't be sent with
  // this one.
  task open_earlier {
    run while @earlier

    await until @chosen is not none
    now = Clock.now()
    @times = Times { opened_at: now, date: locale.local_date(now, @chosen?.zone else never) }
  }

  <title>"Report"</title>
  <h1>"How's the lot?"</h1>
  if @lots.is_empty() {
    <NoLots/>
  } else {
    // This isn't a <form>, where Enter in a field would press "Has space" for someone who meant
    // "full".
    <div class="card stack report">
      <label>
        "Lot"
        <select value={@chosen?.id else ""} on.change={@lot = value}>
          if @chosen is none { <option value="">"Choose a lot"</option> }
          for option in @open_lots { <option value={option.id}>{option.name}</option> }
        </select>
      </label>
      if @chosen is some(chosen) {
        is_attendant = @my_posts.has(chosen.id)
        <WhenFields
          is_earlier={edit @earlier}
          times={edit @times}
          limit={lookback.allowed(is_attendant, @is_operator)}
        />
        <ReportSender
          key={chosen.id}
          lot={chosen}
          times={if @earlier { some(@times) } else { none }}
          is_attendant={is_attendant}
        />
      } else {
        <ReportButtons is_disabled={true} on.choose={}/>
      }
    </div>
    <section>
      <h2>"Your reports"</h2>
      <MyReports/>
    </section>
  }
}

// Sends a report at a press of either button, and says why if it can't. With no `times`, the report
// is about now.
view ReportSender(lot: ListedLot, times: Times?, is_attendant: Bool) {
  var problem: Text? = none

  fn send(sighting: Sighting) {
    @problem = none
    await save(sighting) catch error { @problem = error.message }
  }

  fn save(sighting: Sighting) {
    match when_fields.timing_of(times) {
      :once(when) => {
        receipt = await Server.reports.send(lot.id, sighting, when)
        thanks.for_report(receipt, sighting)
      }
      :stretch(stretch) => {
        receipt = await Server.stretches.send(lot.id, sighting, stretch)
        thanks.for_stretch(receipt, sighting, stretch)
      }
    }
  }

  <ReportButtons on.choose={await send(value)}/>
  if @problem is some(problem) { <p class="alert danger" role="alert">{problem}</p> }
  <p class="muted">
    if is_attendant {
      "You're an attendant here, so your report outranks the drivers' for its hour."
    } else {
      "Other drivers never see who reported."
    }
  </p>
}
