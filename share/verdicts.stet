// How all the reports about one lot, in one hour of one night, come down to a single answer.

pub table Sighting | label: Str {
  space            | "Had space"
  full             | "Full"
}

pub type Source = driver | attendant

// How many people said each thing.
pub data Count { space: Size = 0, full: Size = 0 }

pub data Votes { attendants: Count = Count {}, drivers: Count = Count {} }

// What an hour counts as, and whose word that is.
pub data Verdict { sighting: Sighting, source: Source }

// Such as "Full, says an attendant".
pub fn Verdict.summary(self) -> Text {
  "{@sighting.label}, says {if @source is :attendant { "an attendant" } else { "a driver" }}"
}

// Returns none if nobody reported.
pub fn Votes.verdict(self) -> Verdict? {
  spec is_attended = @attendants.space + @attendants.full > 0
  spec deciding = if is_attended { @attendants } else { @drivers }
  claim (result is none) == (deciding.space + deciding.full == 0)
  claim if result is some(verdict) {
    (verdict.source is :attendant) == is_attended
      and (verdict.sighting is :space) == (deciding.space > deciding.full)
  }

  // No crowd of drivers can send others to a lot whose attendants only ever saw it full.
  claim if @attendants.full > 0 and @attendants.space == 0 { result?.sighting == :full }

  // An hour never counts as having space unless someone saw some.
  claim if result?.sighting == :space { @attendants.space + @drivers.space > 0 }

  if @attendants.majority() is some(sighting) { return Verdict { sighting, source: :attendant } }
  Verdict { sighting: try @drivers.majority(), source: :driver }
}

// A tie counts as full, since a wrong "space" costs a driver more than a wrong "full".
fn Count.majority(self) -> Sighting? {
  if @space > @full { :space } else if @full > 0 { :full } else { none }
}

pub proof fn drivers_never_change_an_attended_hour(attendants: Count, few: Count, many: Count) {
  claim if attendants != (Count {}) {
    Votes { attendants, drivers: few }.verdict() == Votes { attendants, drivers: many }.verdict()
  }
}

// The number of reports of one kind.
pub fn Votes.of_kind(self, source: Source, sighting: Sighting) -> Size {
  count = if source is :attendant { @attendants } else { @drivers }
  if sighting is :space { count.space } else { count.full }
}

// Counts one more report of a kind, or with -1, one fewer.
pub fn Votes.add(edit self, source: Source, sighting: Sighting, change: Int) {
  claim every other_source: Source {
    every other_sighting: Sighting {
      @of_kind(other_source, other_sighting)
        == (old self).of_kind(other_source, other_sighting)
          + if (other_source, other_sighting) == (source, sighting) { change } else { 0 }
    }
  }

  edit count = if source is :attendant { @attendants } else { @drivers }
  if sighting is :space { count.space += change } else { count.full += change }
}
