// The first screen: a driver says where they are and how long they can drive, and sees where to
// stop.
import icons { Icon }
import locale
import router
import time { TimeOfDay }
import ../../share/headings { Heading }
import ../../share/wording
import ../../src/highway { ListedLot }
import ../../src/trips
import ./break_fields { BreakFields }
import ./entered_trip { EnteredTrip }
import ./layout { NoLots, Shell }
import ./road_ahead { RoadAhead }
import ./suggestions { Suggestions }

// The slider ends at the 11 hours that a US driver may drive in a shift. More can be typed.
const slider_minutes = 11 * 60

// The trip is in the address, so it lasts through a reload. `EnteredTrip` explains its parts.
view PlanScreen(
  edit from: Text = "",
  edit back: Bool = false,
  edit leaving: TimeOfDay? = none,
  edit entered: Moment? = none,
  edit auto: Bool = false,
  edit minutes: Int? = none,
  edit pause: Bool = false,
  edit length: Int? = none,
  edit after: Int? = none,
) at "/" in Shell {
  live highway = await Server.highway.details()
  live lots = await Server.highway.lots()
  live form_trip =
    EnteredTrip(@from, @back, @leaving, @entered, @auto, @minutes, @pause, @length, @after)

  // An awaited query can read only the view's parameters, and so not `form_trip`.
  live plan = await Server.trips.plan(
    EnteredTrip(@from, @back, @leaving, @entered, @auto, @minutes, @pause, @length, @after).trip()
  )
  live is_break_unfinished = @form_trip.is_break_unfinished()

  // On a weak signal, the last plan stays after the driver has entered another trip.
  live is_behind =
    not @is_break_unfinished and @plan is some(plan) and plan.trip != @form_trip.trip()

  live start = @lots.first_where(lot => lot.id == @from)

  // Clearing the form ends the trip that's kept. Opening it blank, as a bookmark does, doesn't.
  task keep_trip {
    run while not @form_trip.is_blank() or router.arrival is :replaced
    restart on @form_trip

    entered_trip.keep(@form_trip)
  }

  // The time is filled in, and not left as "now", so that the plan stands still once they set off.
  fn leave_now() {
    @leaving = if @start is some(lot) { time_at(lot) } else { none }
    @entered = Clock.now()
    @auto = true
  }

  fn note_typing() {
    @entered = Clock.now()
    @auto = false
  }

  fn start_at(id: Str) {
    @from = id

    // At either end of the highway, there's only one way to go.
    if @lots.last()?.id == id { @back = true }
    if @lots.first()?.id == id { @back = false }
    if @auto or @leaving is none { leave_now() }
  }

  <title>"Plan your stop"</title>
  <hgroup>
    <h1>"Where will you park tonight?"</h1>
    <p>{@highway.name}</p>
  </hgroup>
  if @lots.is_empty() {
    <NoLots/>
  } else {
    <div class="plan">
      <div class="card stack trip">
        <label>
          "Starting lot"
          <select value={@start?.id else ""} on.change={start_at(value)}>
            if @start is none { <option value="">"Choose a lot"</option> }
            for lot in @lots { <option value={lot.id}>{lot.name}</option> }
          </select>
        </label>
        <Direction heading={@highway.heading} is_reversed={edit @back}/>
        <div class="with-extra">
          <label>
            "Leaving at"
            // The browser sends no input event for a key that leaves the time as it was.
            <input
              type="time"
              value={edit @leaving}
              on.input={note_typing()}
              on.keydown={if types_a_time(event) { note_typing() }}
            />
          </label>
          <button disabled={@start is none} on.click={leave_now()}>"Now"</button>
        </div>
        <MinutesLeft minutes={edit @minutes}/>
        <BreakFields is_wanted={edit @pause} length={edit @length} after={edit @after}/>
      </div>
      <div class="stack answer" aria-busy={@is_behind}>
        if @is_behind {
          <p class="updating" role="status">"Working out this trip…"</p>
        }
        if @plan is some(plan) and plan.trip.minutes_left > 0 and not @is_break_unfinished {
          <Suggestions plan={plan}/>
          if not plan.ahead.is_empty() { <RoadAhead plan={plan}/> }
        } else {
          <Prompt has_start={@start is not none} is_break_unfinished={@is_break_unfinished}/>
        }
      </div>
    </div>
  }
}

view Prompt(has_start: Bool, is_break_unfinished: Bool) {
  <div class="empty prompt">
    <Icon name={icons.signpost}/>
    <h2>
      if not has_start {
        "Choose your starting lot"
      } else if is_break_unfinished {
        "Finish entering your break, or remove it"
      } else {
        "Now enter your driving minutes"
      }
    </h2>
    <p>
      "You'll see the farthest lot that usually has space when you'd get there, and a fallback before it."
    </p>
    <a href="/lots">"See how each lot fills"</a>
  </div>
}

fn time_at(lot: ListedLot) -> TimeOfDay? {
  now = Clock.now()
  local = time.time_of_day(now + try locale.utc_offset(now, lot.zone))
  TimeOfDay.of(local.hour, local.minute, 0)
}

// Whether that's a digit, or the A or P of AM or PM, and not part of a shortcut.
fn types_a_time(press: KeyEvent) -> Bool {
  not (press.ctrl or press.alt or press.meta)
    and press.key.lower_ascii().bytes is ['0'..='9' | 'a' | 'p']
}

view Direction(heading: Heading, edit is_reversed: Bool) {
  <div class="segmented" role="group" aria-label="Direction">
    <button aria-pressed={not @is_reversed} on.click={@is_reversed = false}>{heading.label}</button>
    <button aria-pressed={@is_reversed} on.click={@is_reversed = true}>
      {heading.opposite().label}
    </button>
  </div>
}

view MinutesLeft(edit minutes: Int?) {
  live shown = max(0, @minutes else 0)

  <div class="with-extra">
    <label>"Driving minutes left" <input inputmode="numeric" value={edit @minutes}/></label>
    <output>
      if @shown > 0 { {wording.drive_time(@shown)} }
    </output>
  </div>
  <input
    type="range"
    aria-label="Driving time left"
    aria-valuetext={wording.drive_time(@shown)}
    min="0"
    max={slider_minutes}
    step="5"
    value={@shown}
    on.input={@minutes = value}
  />
}
