// Every lot ahead of a driver, so that they can see why each was suggested or passed over.
import icons { Icon }
import ../../share/wording
import ../../src/trips { Plan, Stop }
import ./fill_chart { LatestBadge }
import ./stops { figures_of, news_for, time_of }

// Enough lots to show what a little more time would bring.
const shown_beyond_reach = 2

pub view RoadAhead(plan: Plan) {
  live within = plan.ahead.filter(stop => stop.minutes <= plan.trip.minutes_left)
  live beyond = plan.ahead.filter(stop => stop.minutes > plan.trip.minutes_left)
  live before_break =
    @within.count(stop => stop.minutes <= (plan.trip.pause?.after else plan.trip.minutes_left))

  <h2>"The road ahead"</h2>
  <ol class="road">
    <li class="start">
      <span class="time">{time_of(plan.start, plan)}</span>
      <span class="pin"><Icon name={icons.truck}/></span>
      <div class="place">"Leave {plan.start.fill.lot.name}"</div>
    </li>
    for stop in @within[..@before_break] key stop.fill.lot.id { <StopRow stop={stop} plan={plan}/> }
    if plan.trip.pause is some(pause) and pause.after < plan.trip.minutes_left {
      <li class="break">
        <span class="time"></span>
        <span class="pin"><Icon name={icons.coffee}/></span>
        <div class="place">
          <div>
            <strong>"{wording.drive_time(pause.length)} break"</strong>
            <small>"After {wording.drive_time(pause.after)} of driving"</small>
          </div>
        </div>
      </li>
    }
    for stop in @within[@before_break..] key stop.fill.lot.id { <StopRow stop={stop} plan={plan}/> }
    if not @beyond.is_empty() {
      <li class="limit">
        <span class="time"></span>
        <span class="pin"><Icon name={icons.clock}/></span>
        <div class="place">"Your {wording.drive_time(plan.trip.minutes_left)} runs out"</div>
      </li>
    }
    for stop in @beyond[..min(shown_beyond_reach, @beyond.size)] key stop.fill.lot.id {
      <StopRow stop={stop} plan={plan}/>
    }
  </ol>
}

view StopRow(stop: Stop, plan: Plan) {
  live lot = stop.fill.lot
  live figures = figures_of(stop)
  live minutes_over = stop.minutes - plan.trip.minutes_left
  live is_usable = @minutes_over <= 0 and not @lot.is_closed

  <li class="stop {if @is_usable { @figures.outlook.name } else { "unusable" }}">
    <span class="time">{time_of(stop, plan)}</span>
    <span class="pin"></span>
    <div class="place">
      <div>
        <a href="/lots/{@lot.id}">{@lot.name}</a>
        if @lot.id == plan.target_id { <span class="tag aim">"Aim for"</span> }
        if @lot.id == plan.fallback_id { <span class="tag">"Fallback"</span> }
        <small>"{wording.drive_time(stop.minutes)} drive"</small>
        if @is_usable and news_for(stop) is some(latest) { <LatestBadge latest={latest}/> }
      </div>
      <div class="chances">
        <strong>
          if @minutes_over > 0 {
            "{wording.drive_time(@minutes_over)} too far"
          } else if @lot.is_closed {
            "Closed"
          } else if @figures.fails_only_on_like {
            "{@figures.outlook.label} on {@figures.kind.noun}s"
          } else {
            {@figures.outlook.label}
          }
        </strong>
        <small class="all">{@figures.all.summary()}</small>
        if @figures.like.nights > 0 {
          <small>{@figures.like.summary(kind: @figures.kind)}</small>
        }
      </div>
    </div>
  </li>
}
