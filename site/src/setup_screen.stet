// Where an operator lists the highway's lots, and the driving minutes between them.
import icons { Icon }
import ../../share/wording
import ../../src/setup { ManagedLot }
import ./layout { Shell }
import ./lot_forms { NewLotDialog }

// The lots on each side of a place on the highway, as they were when the operator chose it.
data Neighbors { previous: ManagedLot?, next: ManagedLot? }

view SetupScreen() at "/setup" in Shell {
  live lots = await Server.setup.lots()
  var adding: Neighbors? = none

  <title>"Highway"</title>
  <header>
    <hgroup>
      <h1>"Highway"</h1>
      <p>"List the lots in the order that a driver passes them."</p>
    </hgroup>
    <button class="primary" on.click={@adding = Neighbors { previous: @lots.last(), next: none }}>
      <Icon name={icons.plus}/>
      "Add a lot"
    </button>
  </header>
  if @lots.is_empty() {
    <p class="empty">"Begin with the lot at one end of the highway."</p>
  }
  <ol class="route">
    for i, lot in @lots {
      previous = @lots.get(i - 1)
      <li>
        <Leg previous={previous} next={lot} on.add={@adding = Neighbors { previous, next: lot }}/>
        <LotCard lot={lot}/>
      </li>
    }
  </ol>
  if @adding is some(place) {
    <NewLotDialog previous={place.previous} next={place.next} on.close={@adding = none}/>
  }
}

// The stretch of road that leads to a lot.
view Leg(previous: ManagedLot?, next: ManagedLot, on.add) {
  <div class="leg row">
    if previous is some(from) {
      <span class="minutes">{wording.drive_time(next.marker - from.marker)}</span>
    }
    <button
      class="ghost small"
      aria-label="Add a lot before {next.details.name}"
      on.click={on.add()}
    >
      <Icon name={icons.plus}/>
      "Add a lot here"
    </button>
  </div>
}

view LotCard(lot: ManagedLot) {
  live details = lot.details

  <div class="card lot">
    <div class="about">
      <h2>{@details.name}</h2>
      if @details.is_closed { <span class="badge warning">"Closed"</span> }
      if not @details.note.is_blank() { <p>{@details.note}</p> }
      <p class="muted">{lot.zone_label}</p>
    </div>
  </div>
}
