// Where a driver adds a break to their trip, or takes it off.
import icons { Icon }
import ../../share/breaks { After, Length }

pub view BreakFields(edit is_wanted: Bool, edit length: Int?, edit after: Int?) {
  fn add_or_remove() {
    @is_wanted = not @is_wanted
    @length = none
    @after = none
  }

  // One button does both, so that it keeps the keyboard's focus.
  <button class="small" aria-expanded={@is_wanted} on.click={add_or_remove()}>
    if @is_wanted {
      <Icon name={icons.x}/>
      "Remove the break"
    } else {
      <Icon name={icons.coffee}/>
      "Add a break"
    }
  </button>
  if @is_wanted {
    <MinutesField
      id="break-length"
      label="Break length in minutes"
      minutes={edit @length}
      is_valid={@length is some(length) and Length.of(length) is not none}
      prompt="Enter a break of 1 to 600 minutes."
    />
    <MinutesField
      id="break-after"
      label="Driving minutes before the break"
      minutes={edit @after}
      is_valid={@after is some(after) and After.of(after) is not none}
      prompt="Enter 1 to 1,440 minutes of driving before the break."
    />
  }
}

view MinutesField(id: Literal, label: Str, edit minutes: Int?, is_valid: Bool, prompt: Str) {
  <div>
    <label>
      {label}
      <input
        inputmode="numeric"
        value={edit @minutes}
        aria-invalid={not is_valid}
        aria-describedby="{id}-prompt"
      />
    </label>
    <small id="{id}-prompt" class="danger" role="status">
      if not is_valid { {prompt} }
    </small>
  </div>
}
