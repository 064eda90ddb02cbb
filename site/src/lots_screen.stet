// Every lot on the highway, and how it fills.
import ../../share/nights { Hour, NightKind }
import ../../share/odds
import ../../share/wording
import ../../src/highway
import ../../src/history { LotFill }
import ./fill_chart { FillChart, LatestBadge, Legend, NightChoice }
import ./layout { NoLots, Shell }

view LotsScreen(edit kind: NightKind? = none) at "/lots" in Shell {
  live highway = await Server.highway.details()
  live fills = await Server.history.all_lots()

  // The charts share their hours, so that they can be compared down the page.
  live hours = odds.evening_with(
    @fills.flat_map(fill => odds.reported_hours(odds.on_nights(fill.evening, none)))
  )

  <title>"Lots"</title>
  <header>
    <hgroup>
      <h1>{@highway.name}</h1>
      <p>"{@highway.heading.label}, and how each lot fills by its own clock"</p>
    </hgroup>
    <Legend space="Nights with space" full="Nights full"/>
  </header>
  if @fills.is_empty() { <NoLots/> } else { <NightChoice kind={edit @kind}/> }
  <ol class="lots">
    for i, fill in @fills key fill.lot.id {
      <li>
        if i > 0 {
          <p class="drive">{wording.drive_time(fill.lot.marker - @fills[i - 1].lot.marker)}</p>
        }
        <LotCard fill={fill} hours={@hours} kind={@kind}/>
      </li>
    }
  </ol>
}

view LotCard(fill: LotFill, hours: [Hour], kind: NightKind?) {
  live lot = fill.lot
  live headline = odds.headline(odds.on_nights(fill.evening, kind))

  <div class="card lot">
    <div class="about">
      <h2><a href="/lots/{@lot.id}">{@lot.name}</a></h2>
      <p class="headline">
        if @lot.is_closed { "Closed for now" } else { {@headline} }
      </p>
      <p class="muted">{@lot.note}</p>
      if fill.latest is some(latest) { <LatestBadge latest={latest}/> }
    </div>
    <FillChart evening={fill.evening} kind={kind} hours={hours}/>
  </div>
}
