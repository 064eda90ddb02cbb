// One lot: how it fills through the evening, and the nights behind that.
import ../../share/nights { NightKind }
import ../../share/odds
import ../../share/verdicts { Sighting }
import ../../src/history
import ../../src/reports
import ./fill_chart { FillChart, LatestBadge, Legend, NightChoice, NightGrid }
import ./layout { Shell }
import ./report_buttons { ReportButtons }
import ./thanks

view LotScreen(id: Text, edit kind: NightKind? = none) at "/lots/{id}" in Shell {
  live fill = await Server.history.one_lot(id)
  live records = await Server.history.last_nights(id)
  live lot = @fill.lot
  live hours = odds.evening_with(odds.reported_hours(odds.on_nights(@fill.evening, none)))

  fn send(sighting: Sighting) {
    receipt = await Server.reports.send(id, sighting, none)
    thanks.for_report(receipt, sighting)
  }

  <title>{@lot.name}</title>
  <header>
    <hgroup>
      <h1>{@lot.name}</h1>
      <p>{@lot.note}</p>
    </hgroup>
    if @fill.latest is some(latest) { <LatestBadge latest={latest}/> }
  </header>
  if @lot.is_closed {
    <p class="alert warning">"This lot is closed for now, and won't be suggested."</p>
  }
  <NightChoice kind={edit @kind}/>
  <div class="card stack">
    <hgroup>
      <h2>{odds.headline(odds.on_nights(@fill.evening, @kind))}</h2>
      <p>"Each figure is the nights that had space, out of those reported for that hour."</p>
    </hgroup>
    <FillChart evening={@fill.evening} kind={@kind} hours={@hours} is_large={true}/>
    <Legend space="Nights with space" full="Nights full"/>
  </div>
  <div class="columns" style.align-items="start">
    if not @lot.is_closed {
      <div class="card stack">
        <h2>"Are you there now?"</h2>
        <ReportButtons on.choose={await send(value)}/>
        <a href="/report?lot={id}&earlier=true">"Report an earlier time"</a>
      </div>
    }
    if not @records.is_empty() {
      <div class="card stack wide">
        <h2>"Night by night"</h2>
        <NightGrid records={@records} hours={@hours}/>
        <Legend space="Had space" full="Full" shows_attendants={true}/>
      </div>
    }
  </div>
}
