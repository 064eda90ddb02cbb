// Where someone says which time their report is for: right now, or earlier.
import calls
import time { Date, TimeOfDay }
import ../../share/lookback { Lookback }
import ../../src/reports { When }
import ../../src/spans { Stretch }
import ./layout { Field }

// What's been entered under Earlier. It goes by the clock of whichever lot is chosen.
pub data Times {
  opened_at: Moment? = none,
  date: Date? = none,
  clock: TimeOfDay? = none,
  until: TimeOfDay? = none,
}

// One report, which is about now if it has no time, or else a stretch.
pub type Timing = once(When?) | stretch(Stretch)

pub view WhenFields(edit is_earlier: Bool, edit times: Times, limit: Lookback) {
  <div class="segmented" role="group" aria-label="When">
    <button aria-pressed={not @is_earlier} on.click={@is_earlier = false}>"Right now"</button>
    <button aria-pressed={@is_earlier} on.click={@is_earlier = true}>"Earlier"</button>
  </div>
  if @is_earlier {
    // Without the key, Back would put the old times beside a new day's date.
    <div class="when" key={@times.opened_at}>
      <div class="across"><Field label="Date" type="date" value={edit @times.date}/></div>
      <Field label="Time at the lot" type="time" value={edit @times.clock}/>
      <Field id="until" label="Until" type="time" value={edit @times.until}/>
      <small class="across muted">"Until is optional, and covers each hour to then."</small>
    </div>
    <p class="muted lookback">"You can go back up to {limit.label} at this lot."</p>
  }
}

// With no `times`, the report is about now. Fails if the fields are unfinished.
pub fn timing_of(times: Times?) -> Timing {
  entered = times else return :once(none)
  (some(date), some(time)) = (entered.date, entered.clock)
    else fail calls.invalid("Enter the date and the time when you saw the lot.")

  // A time that lacks a part, such as its AM, reads as none, and mustn't pass for a blank one.
  if not Window.find("#until:invalid", "id").is_empty() {
    fail calls.invalid("Finish the time under Until, or clear it.")
  }

  start = When { date, time }
  if entered.until is some(until) { :stretch(Stretch { start, until }) } else { :once(start) }
}
