// The drawings of how a lot fills.
import ../../share/nights { Hour, NightKind }
import ../../share/odds { Tallies, Tally }
import ../../src/history { Latest, NightRecord }

// A column for each of `hours`, which fills from the bottom with the share of nights that the lot
// was full. A lot is promising while that stays under the line across the middle. It draws one
// kind of night, or with none, all nights.
pub view FillChart(
  evening: [Tallies],
  kind: NightKind?,
  hours: [Hour],
  arrival: Hour? = none,
  is_large: Bool = false,
) {
  live drawn = odds.on_nights(evening, kind)

  <div class="chart" class.large={is_large} class.has-arrival={arrival is not none}>
    for hour in hours {
      tally = @drawn[hour]
      description = "{nights.hour_label(hour)}: {tally.summary(kind: kind)}"
      <div
        class="hour"
        class.arrival={arrival == hour}
        role="img"
        aria-label={description}
        data-tip={description}
      >
        if is_large {
          <span class="count">
            if tally.nights > 0 { "{tally.with_space}/{tally.nights}" }
          </span>
        }
        <div class="column {tally.outlook().name}">
          <div class="filled" style.height="{percent_full(tally)}%"></div>
        </div>
        <span class="label">{nights.short_hour_label(hour)}</span>
      </div>
    }
  </div>
}

fn percent_full(tally: Tally) -> Int {
  if tally.nights == 0 { 0 } else { 100 * (tally.nights - tally.with_space) / tally.nights }
}

// Which nights the charts draw. None is all of them.
pub view NightChoice(edit kind: NightKind?) {
  <div class="segmented" role="group" aria-label="Nights to show">
    <button aria-pressed={@kind is none} on.click={@kind = none}>"All nights"</button>
    for choice in NightKind.all {
      <button aria-pressed={@kind == choice} on.click={@kind = choice}>{choice.label}</button>
    }
  </div>
}

// A row for each night, with a square for what each hour counted as.
pub view NightGrid(records: [NightRecord], hours: [Hour]) {
  <div class="nights">
    <div class="night" aria-hidden="true">
      <span class="date"></span>
      for hour in hours { <span class="label">{nights.short_hour_label(hour)}</span> }
    </div>
    for record in records {
      date = nights.night_label(record.night)
      <div class="night">
        <span class="date">{date}</span>
        for hour in hours {
          if record.verdicts[hour] is some(verdict) {
            description = "{date}, {nights.hour_label(hour)}: {verdict.summary()}"
            <span
              class="square {verdict.sighting.name}"
              class.attended={verdict.source is :attendant}
              role="img"
              aria-label={description}
              data-tip={description}
            ></span>
          } else {
            <span class="square"></span>
          }
        }
      </div>
    }
  </div>
}

pub view Legend(space: Str, full: Str, shows_attendants: Bool = false) {
  <ul class="legend">
    <li><span class="square space"></span> {space}</li>
    <li><span class="square full"></span> {full}</li>
    if shows_attendants {
      <li><span class="square attended"></span> "An attendant's word"</li>
    }
    <li><span class="square"></span> "No reports"</li>
  </ul>
}

pub view LatestBadge(latest: Latest) {
  live has_space = latest.verdict.sighting is :space

  <span class="badge latest" class.success={@has_space} class.danger={not @has_space}>
    "{nights.hour_label(latest.slot.hour)}: {latest.verdict.summary()}"
  </span>
}
