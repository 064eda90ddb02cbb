// Where an operator chooses a lot's attendants.
import text_search
import widgets/combobox { MultiSelect, Option }
import ../../src/attendants
import ../../src/people { Person }
import ../../src/setup { ManagedLot }

const most_choices = 8

pub view AttendantPicker(lot: ManagedLot, people: [Person]) {
  var search = ""
  live chosen =
    people.filter(person => lot.attendants.any(it => it.id == person.id)).map(option_for)
  live options = people
    .filter(person => not person.is_disabled)
    .map(option_for)
    .filter(option => text_search.contains(option.label, @search))

  // This sends only what differs from the screen, so it can't undo another operator's choice.
  fn save(wanted: [Option]) {
    (old_ids, new_ids) = (@chosen.map(option => option.value), wanted.map(option => option.value))
    for id in new_ids.filter(it => not old_ids.has(it)) { Server.attendants.post(lot.id, id) }
    for id in old_ids.filter(it => not new_ids.has(it)) { Server.attendants.take_off(lot.id, id) }
  }

  <MultiSelect
    aria-label="Attendants at {lot.details.name}"
    placeholder="Add an attendant"
    chosen={@chosen}
    options={@options[..min(most_choices, @options.size)]}
    no_options="Nobody matches. Invite them from People."
    on.search={@search = value}
    on.change={save(value)}
  />
}

// Two people can have one name, so each is shown with their address.
fn option_for(person: Person) -> Option {
  Option { value: person.id, label: "{person.name} ({person.email})" }
}
