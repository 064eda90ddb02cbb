// Where an operator lists the highway's lots, and the driving minutes between them.
import calls
import icons { Icon }
import widgets/dialog
import ../../share/wording
import ../../src/highway
import ../../src/people { Person }
import ../../src/sample
import ../../src/setup { ManagedLot, NamedLot }
import ./attendant_picker { AttendantPicker }
import ./layout { Shell }
import ./lot_forms { DriveDialog, HighwayDialog, LotDialog, NewLotDialog }

// The lots on each side of a place on the highway, as they were when the operator chose it.
data Neighbors { previous: ManagedLot?, next: ManagedLot? }

view SetupScreen() at "/setup" in Shell {
  live highway = await Server.highway.details()
  live lots = await Server.setup.lots()
  live people = await Server.people.list()
  var adding: Neighbors? = none
  var is_editing = false

  <title>"Highway"</title>
  <header>
    <hgroup>
      <h1>{@highway.name}</h1>
      <p>"{@highway.heading.label}, in the order that a driver passes the lots"</p>
    </hgroup>
    <button on.click={@is_editing = true}>"Edit the highway"</button>
    <button class="primary" on.click={@adding = Neighbors { previous: @lots.last(), next: none }}>
      <Icon name={icons.plus}/>
      "Add a lot"
    </button>
  </header>
  if @lots.is_empty() {
    <div class="empty">
      <p>
        "Begin with the lot at one end of the highway. Or try the app on nine made-up lots with two weeks of reports, and remove them when you're done."
      </p>
      <button on.click={await Server.sample.load()}>"Load a sample highway"</button>
    </div>
  }
  <ol class="route">
    for i, lot in @lots {
      previous = copy @lots.get(i - 1)
      <li>
        <Leg previous={previous} next={lot} on.add={@adding = Neighbors { previous, next: lot }}/>
        <LotCard lot={lot} people={@people}/>
      </li>
    }
  </ol>
  if @is_editing {
    <HighwayDialog highway={@highway} on.close={@is_editing = false}/>
  }
  if @adding is some(place) {
    <NewLotDialog previous={place.previous} next={place.next} on.close={@adding = none}/>
  }
}

// The drive that leads to a lot.
view Leg(previous: ManagedLot?, next: ManagedLot, on.add) {
  var is_editing = false

  <div class="leg row">
    if previous is some(from) {
      <button
        class="small minutes"
        aria-label="Change the drive to {next.details.name}"
        on.click={@is_editing = true}
      >
        {wording.drive_time(next.marker - from.marker)}
        <Icon name={icons.pencil}/>
      </button>
      if @is_editing {
        <DriveDialog previous={from} next={next} on.close={@is_editing = false}/>
      }
    }
    <button
      class="ghost small"
      aria-label="Add a lot before {next.details.name}"
      on.click={on.add()}
    >
      <Icon name={icons.plus}/>
      "Add a lot here"
    </button>
  </div>
}

view LotCard(lot: ManagedLot, people: [Person]) {
  live details = lot.details
  live decision = calls.deciding_on(NamedLot { id: lot.id, name: lot.details.name })
  var is_editing = false

  fn remove() {
    is_sure = await dialog.confirm(
      "Remove {@details.name}?",
      detail: "All of its reports go with it, for good. To keep them, edit it and mark it as closed.",
      accept: "Remove",
      is_destructive: true,
    )

    if is_sure { await Server.setup.remove_lot(@decision.seen) }
  }

  <div class="card lot">
    <div class="about">
      <h2>{@details.name}</h2>
      if @details.is_closed { <span class="badge warning">"Closed"</span> }
      if not @details.note.is_blank() { <p>{@details.note}</p> }
      <p class="muted">{lot.zone_label}</p>
    </div>
    <div class="attendants"><AttendantPicker lot={lot} people={people}/></div>
    <div class="row">
      <button class="ghost icon" aria-label="Edit {@details.name}" on.click={@is_editing = true}>
        <Icon name={icons.pencil}/>
      </button>
      <button class="ghost icon" aria-label="Remove {@details.name}" on.click={await remove()}>
        <Icon name={icons.trash_2}/>
      </button>
    </div>
  </div>
  if @is_editing { <LotDialog lot={lot} on.close={@is_editing = false}/> }
}
