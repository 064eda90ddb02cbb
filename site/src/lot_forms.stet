// The forms in which an operator describes the highway and its lots.
import editing { Draft }
import widgets/combobox { Option, SelectField }
import widgets/dialog { Dialog }
import ../../share/headings { Heading }
import ../../src/highway { HighwayDetails }
import ../../src/setup { Gap, LotDetails, ManagedLot }
import ../../src/zones
import ./layout { Field }

pub view HighwayDialog(highway: HighwayDetails, on.close) {
  var draft = Draft.of(highway)

  <Dialog aria-label="Edit the highway" on.close={on.close()}>
    <form
      edits={edit @draft}
      key="highway"
      on.submit={
        await Server.setup.edit_highway(form)
        on.close()
      }
    >
      <h2>"Edit the highway"</h2>
      <Field label="Name" value={edit @draft.name} required autofocus/>
      <label>
        "From the first lot to the last is"
        <select value={edit @draft.heading}>
          for heading in Heading.all { <option value={heading.name}>{heading.label}</option> }
        </select>
      </label>
      <FormButtons submit="Save" on.cancel={on.close()}/>
    </form>
  </Dialog>
}

pub view NewLotDialog(previous: ManagedLot?, next: ManagedLot?, on.close) {
  // A new lot is most likely in the same time zone as its neighbor.
  live neighbor = if previous is none { next } else { previous }
  live gap = Gap { previous_id: previous?.id, next_id: next?.id }
  var draft = Draft<LotDetails>.blank().preset((edit new) => new.zone.set(@neighbor?.details.zone))

  <Dialog aria-label="Add a lot" on.close={on.close()}>
    <form
      edits={edit @draft}
      key="{previous?.id else ""} {next?.id else ""}"
      on.submit={
        _ = await Server.setup.add_lot(@gap, form)
        on.close()
      }
    >
      <h2>"Add a lot"</h2>
      <LotFields details={edit @draft} saved_zone={@neighbor.map(zone_option)}/>
      if previous is some(lot) {
        <MinutesField label="Driving minutes from {lot.details.name}" name="minutes_from_previous"/>
      }
      if next is some(lot) {
        <MinutesField label="Driving minutes to {lot.details.name}" name="minutes_to_next"/>
      }
      <FormButtons submit="Add" on.cancel={on.close()}/>
    </form>
  </Dialog>
}

pub view LotDialog(lot: ManagedLot, on.close) {
  var draft = Draft.of(lot.details)

  <Dialog aria-label="Edit a lot" on.close={on.close()}>
    <form
      edits={edit @draft}
      key={lot.id}
      on.submit={
        await Server.setup.edit_lot(lot.id, form)
        on.close()
      }
    >
      <h2>"Edit a lot"</h2>
      <LotFields details={edit @draft} saved_zone={zone_option(lot)}/>
      <label>
        <input type="checkbox" checked={edit @draft.is_closed}/>
        "Closed for now, so never suggest it"
      </label>
      <FormButtons submit="Save" on.cancel={on.close()}/>
    </form>
  </Dialog>
}

pub view DriveDialog(previous: ManagedLot, next: ManagedLot, on.close) {
  var draft = Draft.of(next.marker - previous.marker)

  <Dialog aria-label="Change a drive" on.close={on.close()}>
    <form
      edits={edit @draft}
      key="{previous.id} {next.id}"
      on.submit={
        await Server.setup.edit_drive(previous.id, next.id, form)
        on.close()
      }
    >
      <h2>"{previous.details.name} to {next.details.name}"</h2>
      <Field label="Driving minutes" inputmode="numeric" value={edit @draft} required autofocus/>
      <FormButtons submit="Save" on.cancel={on.close()}/>
    </form>
  </Dialog>
}

view LotFields(edit details: Draft<LotDetails>, saved_zone: Option?) {
  var search = ""
  live zones = Server.zones.matching(@search)

  <Field label="Name" value={edit @details.name} required autocomplete="off" autofocus/>
  <Field
    label="Note for drivers"
    value={edit @details.note}
    placeholder="Exit 284, 90 spaces, showers"
  />
  <div class="zone">
    <label for="zone">"Time zone"</label>
    <SelectField
      id="zone"
      value={edit @details.zone}
      saved={saved_zone}
      options={@zones.map(found => found.map(zone => Option {
        value: zone.name,
        label: zone.label,
      }))}
      placeholder="Search, as for Central or Berlin"
      on.search={@search = value}
    />
  </div>
}

fn zone_option(lot: ManagedLot) -> Option {
  Option { value: lot.details.zone else "", label: lot.zone_label }
}

view MinutesField(label: Str, ...input) {
  <Field label={label} inputmode="numeric" required autocomplete="off" .../>
}

view FormButtons(submit: Str, on.cancel) {
  <footer>
    <button type="button" on.click={on.cancel()}>"Cancel"</button>
    <button class="primary">{submit}</button>
  </footer>
}
