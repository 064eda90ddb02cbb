// Where a plan says to stop: the lot to aim for and its fallback, drawn as road signs.
import icons { Icon }
import ../../share/nights { NightKind }
import ../../share/odds
import ../../share/wording
import ../../src/trips { Plan, Stop }
import ./fill_chart { FillChart }
import ./stops { Figures, figures_of, news_for, time_of }

const few_nights = 3
const tight_minutes = 15

pub view Suggestions(plan: Plan) {
  live target = plan.ahead.first_where(stop => stop.fill.lot.id == plan.target_id)
  live fallback = plan.ahead.first_where(stop => stop.fill.lot.id == plan.fallback_id)

  if plan.has_left {
    <p class="alert">
      "This plan is for leaving at {departure_of(plan)}, which has passed. If you're still there, press Now."
    </p>
  }
  if @target is some(target) {
    <div class="signs">
      <Suggestion role="Aim for" stop={target} plan={plan} class="target"/>
      if @fallback is some(fallback) {
        <Suggestion role="Fallback" stop={fallback} plan={plan} class="fallback"/>
      } else {
        <p class="empty">
          "There's no fallback. No lot before {target.fill.lot.name} usually has space when you'd pass it."
        </p>
      }
    </div>
  } else {
    <div class="sign caution" role="status">
      <h2>"No promising lot within {wording.drive_time(plan.trip.minutes_left)}"</h2>
      <p>{why_none(plan)}</p>
    </div>
  }
}

fn departure_of(plan: Plan) -> Text {
  clock = time_of(plan.start, plan)
  if plan.other_day is some(day) { "{clock} on {nights.night_label(day)}" } else { clock }
}

fn why_none(plan: Plan) -> Text {
  start = plan.start.fill.lot
  next = plan.ahead.first() else return "{start.name} is the last lot in this direction."
  reachable = plan.ahead.filter(stop => stop.minutes <= plan.trip.minutes_left)
  reason = if next.minutes > plan.trip.minutes_left {
    "The next lot is {wording.drive_time(next.minutes)} away."
  } else if reachable.all(stop => figures_of(stop).all.nights == 0) {
    "Nobody has reported yet on the hours when you'd reach these lots."
  } else if reachable.filter_map(kind_ruling_out).first() is some(kind) {
    "No lot that you can reach is known to have space on most nights, and on most {kind.noun}s too, when you'd arrive."
  } else {
    "No lot that you can reach is known to have space on most nights when you'd arrive."
  }

  if start.is_closed { reason } else { "{reason} If {start.name} has space, think about staying." }
}

// The kind of night, if that's all that keeps a lot from being suggested.
fn kind_ruling_out(stop: Stop) -> NightKind? {
  figures = figures_of(stop)
  if figures.fails_only_on_like and not stop.fill.lot.is_closed { figures.kind } else { none }
}

view Suggestion(role: Str, stop: Stop, plan: Plan, ...article) {
  live lot = stop.fill.lot
  live figures = figures_of(stop)
  live drawn = if @figures.like.nights > 0 { some(@figures.kind) } else { none }

  <article aria-label={role} ...>
    <div class="sign">
      <p class="role">{role}</p>
      <h2><a href="/lots/{@lot.id}">{@lot.name}</a></h2>
      <p class="note">{@lot.note}</p>
      <dl>
        <div><dt>"Arrive"</dt><dd>{time_of(stop, plan)}</dd></div>
        <div><dt>"Drive"</dt><dd>{wording.drive_time(stop.minutes)}</dd></div>
        <div>
          <dt>"To spare"</dt><dd>{wording.drive_time(plan.trip.minutes_left - stop.minutes)}</dd>
        </div>
      </dl>
    </div>
    <div class="figures">
      <p class="odds">"{@figures.all.summary()} in the {nights.hour_label(@figures.hour)} hour"</p>
      if @figures.like.nights > 0 {
        <p class="like">{@figures.like.summary(kind: @figures.kind)}</p>
      }
    </div>
    <figure>
      <FillChart
        evening={stop.fill.evening}
        kind={@drawn}
        hours={odds.evening_with([@figures.hour])}
        arrival={@figures.hour}
      />
      <figcaption>"Chart of {@drawn.map(it => "{it.noun}s") else "all nights"}"</figcaption>
    </figure>
    for caution in cautions(stop, plan) {
      <p class="warning caution-line"><Icon name={icons.triangle_alert}/><span>{caution}</span></p>
    }
  </article>
}

// What a driver should weigh before trusting a suggestion.
fn cautions(stop: Stop, plan: Plan) -> List<Text> {
  var found = List<Text>()
  Figures { hour, kind, like, .. } = figures_of(stop)
  if news_for(stop) is some(latest) and latest.verdict.sighting is :full {
    found.push("It was reported full tonight, in the {nights.hour_label(latest.slot.hour)} hour.")
  }

  if plan.trip.minutes_left - stop.minutes < tight_minutes {
    found.push("A short delay would use up your driving time.")
  }

  if stop.fill.evening.get(hour + 1)?.outlook(kind) is some(:even | :poor) {
    found.push("It's often full from {nights.hour_label(hour + 1)}, so don't run late.")
  }

  if like.nights < few_nights {
    how_many = if like.nights == 0 { "No" } else { "Few" }
    found.push("{how_many} {kind.noun}s have been reported for this hour.")
  }

  found
}
