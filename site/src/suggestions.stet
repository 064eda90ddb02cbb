// Where a plan says to stop: the lot to aim for and its fallback, drawn as road signs.
import icons { Icon }
import ../../share/nights { NightKind }
import ../../share/odds
import ../../share/wording
import ../../src/history { Latest }
import ../../src/trips { Plan, Stop }
import ./fill_chart { FillChart }

const few_nights = 3
const tight_minutes = 15

pub view Suggestions(plan: Plan) {
  live target = plan.ahead.first_where(stop => stop.fill.lot.id == plan.target_id)
  live fallback = plan.ahead.first_where(stop => stop.fill.lot.id == plan.fallback_id)

  if plan.has_left {
    <p class="alert">
      "This plan is for leaving at {departure_of(plan)}, which has passed. If you're still there, press Now."
    </p>
  }
  if @target is some(target) {
    <div class="signs">
      <Suggestion role="Aim for" stop={target} plan={plan} class="target"/>
      if @fallback is some(fallback) {
        <Suggestion role="Fallback" stop={fallback} plan={plan} class="fallback"/>
      } else {
        <p class="empty">
          "There's no fallback. No lot before {target.fill.lot.name} usually has space when you'd pass it."
        </p>
      }
    </div>
  } else {
    <div class="sign caution" role="status">
      <h2>"No promising lot within {wording.drive_time(plan.trip.minutes_left)}"</h2>
      <p>{why_none(plan)}</p>
    </div>
  }
}

fn departure_of(plan: Plan) -> Text {
  clock = time_of(plan.start, plan)
  if plan.other_day is some(day) { "{clock} on {nights.night_label(day)}" } else { clock }
}

fn why_none(plan: Plan) -> Text {
  start = plan.start.fill.lot
  next = plan.ahead.first() else return "{start.name} is the last lot in this direction."
  reachable = plan.ahead.filter(stop => stop.minutes <= plan.trip.minutes_left)
  reason = if next.minutes > plan.trip.minutes_left {
    "The next lot is {wording.drive_time(next.minutes)} away."
  } else if reachable.all(is_unreported) {
    "Nobody has reported yet on the hours when you'd reach these lots."
  } else if reachable.filter_map(kind_ruling_out).first() is some(kind) {
    "No lot that you can reach is known to have space on most nights, and on most {kind.noun}s too, when you'd arrive."
  } else {
    "No lot that you can reach is known to have space on most nights when you'd arrive."
  }

  if start.is_closed { reason } else { "{reason} If {start.name} has space, think about staying." }
}

fn is_unreported(stop: Stop) -> Bool {
  stop.fill.evening[stop.arrival.slot.hour].all_nights().nights == 0
}

// The kind of night, if that's all that keeps a lot from being suggested.
fn kind_ruling_out(stop: Stop) -> NightKind? {
  (tallies, kind) =
    (stop.fill.evening[stop.arrival.slot.hour], nights.kind_of(stop.arrival.slot.night))
  if tallies.fails_only_on(kind) and not stop.fill.lot.is_closed { kind } else { none }
}

view Suggestion(role: Str, stop: Stop, plan: Plan, ...article) {
  live lot = stop.fill.lot
  live hour = stop.arrival.slot.hour
  live kind = nights.kind_of(stop.arrival.slot.night)
  live like = stop.fill.evening[@hour].of_kind(@kind)
  live drawn = if @like.nights > 0 { some(@kind) } else { none }

  <article aria-label={role} ...>
    <div class="sign">
      <p class="role">{role}</p>
      <h2><a href="/lots/{@lot.id}">{@lot.name}</a></h2>
      <p class="note">{@lot.note}</p>
      <dl>
        <div><dt>"Arrive"</dt><dd>{time_of(stop, plan)}</dd></div>
        <div><dt>"Drive"</dt><dd>{wording.drive_time(stop.minutes)}</dd></div>
        <div>
          <dt>"To spare"</dt><dd>{wording.drive_time(plan.trip.minutes_left - stop.minutes)}</dd>
        </div>
      </dl>
    </div>
    <div class="figures">
      <p class="odds">
        "{stop.fill.evening[@hour].all_nights().summary()} in the {nights.hour_label(@hour)} hour"
      </p>
      if @like.nights > 0 { <p class="like">{@like.summary(kind: @kind)}</p> }
    </div>
    <figure>
      <FillChart
        evening={stop.fill.evening}
        kind={@drawn}
        hours={odds.evening_with([@hour])}
        arrival={@hour}
      />
      <figcaption>"Chart of {@drawn.map(it => "{it.noun}s") else "all nights"}"</figcaption>
    </figure>
    for caution in cautions(stop, plan) {
      <p class="warning caution-line"><Icon name={icons.triangle_alert}/><span>{caution}</span></p>
    }
  </article>
}

// What a driver should weigh before trusting a suggestion.
fn cautions(stop: Stop, plan: Plan) -> List<Text> {
  var found = List<Text>()
  (hour, kind) = (stop.arrival.slot.hour, nights.kind_of(stop.arrival.slot.night))
  if tonights_news(stop) is some(latest) and latest.verdict.sighting is :full {
    found.push("It was reported full tonight, in the {nights.hour_label(latest.slot.hour)} hour.")
  }

  if plan.trip.minutes_left - stop.minutes < tight_minutes {
    found.push("A short delay would use up your driving time.")
  }

  if stop.fill.evening.get(hour + 1)?.outlook(kind) is some(:even | :poor) {
    found.push("It's often full from {nights.hour_label(hour + 1)}, so don't run late.")
  }

  like_nights = stop.fill.evening[hour].of_kind(kind).nights
  if like_nights < few_nights {
    how_many = if like_nights == 0 { "No" } else { "Few" }
    found.push("{how_many} {kind.noun}s have been reported for this hour.")
  }

  found
}

// The latest word on a lot, unless the driver won't be there until a later night.
pub fn tonights_news(stop: Stop) -> Latest? {
  latest = try stop.fill.latest
  if stop.arrival.slot.night <= latest.slot.night { latest } else { none }
}

// A time names its zone only if that isn't the one where the trip starts.
pub fn time_of(stop: Stop, plan: Plan) -> Text {
  clock = nights.clock_label(stop.arrival.slot.hour, stop.arrival.minute)
  if stop.arrival.zone == plan.start.arrival.zone { clock } else { "{clock} {stop.arrival.zone}" }
}
