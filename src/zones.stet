// Time zones. A highway may cross several, so each lot has its own.
import text_search
import time
import tzdata
import zone { LocalTime, Zone }
import server/backend { Staff }
import ../share/nights { Slot }

pub data ZoneChoice { name: Text, label: Text }

// The zones that North American drivers know by another name. They're offered before any search.
const familiar_zones: [(Str, Str)] = [
  ("America/New_York", "Eastern"),
  ("America/Chicago", "Central"),
  ("America/Denver", "Mountain"),
  ("America/Phoenix", "Arizona"),
  ("America/Los_Angeles", "Pacific"),
]

const most_choices = 8

pub fn exists(name: Str) -> Bool { tzdata.load(name) is not none }

pub fn load(name: Str) -> Zone { tzdata.load(name) else panic("a lot's time zone exists") }

// What a clock and a calendar in that zone show at `moment`.
pub fn local_time(name: Str, moment: Moment) -> LocalTime {
  // A rule and the code that it judges both call this, so neither would notice a mistake in it.
  claim tzdata.load(name)?.to_local(moment) == result

  load(name).to_local(moment)
}

pub fn slot_at(name: Str, moment: Moment) -> Slot {
  local = local_time(name, moment)
  nights.slot_at(local.date, local.time)
}

// Stet's time zones promise nothing about the calendar's first and last years.
pub spec fn is_in_calendar(date: time.Date) -> Bool { 0 < date.year < 9999 }

pub fn label(name: Str) -> Text {
  spaced = name.replace("_", " ")
  match familiar_zones.first_where(familiar => familiar.0 == name) {
    some((_, nickname)) => "{nickname} ({spaced})"
    none => spaced
  }
}

export query matching(_: Staff, search: Text) -> List<ZoneChoice> {
  familiar = familiar_zones.map(known => Text(known.0))
  var names = copy familiar
  if not search.is_blank() {
    names.append(tzdata.names().filter(name => not familiar.has(name)))
  }

  var choices = names.map(name => ZoneChoice { name, label: label(name) })
  choices.retain(choice => text_search.contains(choice.label, search))
  choices.truncate(most_choices)
  choices
}
