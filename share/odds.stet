// What a lot's nights say about the chance of finding space there.
import ./nights { Hour, NightKind }

// The nights that were reported for one lot at one hour, and how many of them had space.
pub data Tally { nights: Size = 0, with_space: Size = 0 }

pub table Outlook | label: Str {
  unknown         | "No reports"
  promising       | "Usually has space"
  even            | "Full half the time"
  poor            | "Usually full"
}

// Whether the lot had space on most of the nights.
pub fn Tally.is_promising(self) -> Bool {
  claim result == (2 * @with_space > @nights)

  @with_space > @nights - @with_space
}

pub fn Tally.outlook(self) -> Outlook {
  if @is_promising() { return :promising }
  if @nights == 0 { :unknown } else if 2 * @with_space == @nights { :even } else { :poor }
}

// Such as "Space on 9 of 12 nights", or for a tally of one kind, "Space on 1 of 4 weeknights".
pub fn Tally.summary(self, kind: NightKind? = none) -> Text {
  noun = kind?.noun else "night"
  if @nights == 0 { return "No {noun}s reported" }
  "Space on {@with_space} of {@nights.with_noun(noun, "{noun}s")}"
}

// One lot's nights at one hour, by their kind. Their sums have to fit in a Tally too.
pub data Tallies { weeknights: Tally = Tally {}, weekends: Tally = Tally {} }
  where weeknights.nights + weekends.nights <= 1 << 56
    and weeknights.with_space + weekends.with_space <= 1 << 56

pub fn Tallies.of_kind(self, kind: NightKind) -> Tally {
  if kind is :weeknight { @weeknights } else { @weekends }
}

pub fn Tallies.all_nights(self) -> Tally {
  claim result.nights == @of_kind(:weeknight).nights + @of_kind(:weekend).nights
  claim result.with_space == @of_kind(:weeknight).with_space + @of_kind(:weekend).with_space

  Tally {
    nights: @weeknights.nights + @weekends.nights,
    with_space: @weeknights.with_space + @weekends.with_space,
  }
}

// Whether the lot had space on most nights, but not on most of those of this kind.
pub fn Tallies.fails_only_on(self, kind: NightKind) -> Bool {
  @all_nights().is_promising() and @of_kind(kind).outlook() is :even | :poor
}

// The outlook for a driver who arrives on that kind of night.
pub fn Tallies.outlook(self, kind: NightKind) -> Outlook {
  spec all = @all_nights()
  spec like = @of_kind(kind)
  claim (result is :promising)
    == (2 * all.with_space > all.nights and (like.nights == 0 or 2 * like.with_space > like.nights))

  if @fails_only_on(kind) { @of_kind(kind).outlook() } else { @all_nights().outlook() }
}

// Each hour's tally for one kind of night, or with none, for all nights.
pub fn on_nights(evening: [Tallies], kind: NightKind?) -> List<Tally> {
  evening.map(it => if kind is some(chosen) { it.of_kind(chosen) } else { it.all_nights() })
}

// The hours from 4 PM to 1 AM, widened to take in each of `wanted`.
pub fn evening_with(wanted: [Hour]) -> List<Hour> {
  (first, last) = (min(4, wanted.min() else 4), max(13, wanted.max() else 13))
  List.filled_by(last - first + 1, i => Hour.of(first + i) else never)
}

// In what follows, `evening` has a lot's tally for each hour.
pub fn reported_hours(evening: [Tally]) -> List<Hour> {
  var hours = List<Hour>()
  for hour, tally in evening {
    if tally.nights > 0 { hours.push(hour) }
  }

  hours
}

// One line about when a lot fills, such as "Often full from 9 PM until 5 AM".
pub fn headline(evening: [Tally]) -> Text {
  if reported_hours(evening).is_empty() { return "No reports yet" }
  crunch = longest_crunch(evening) else return "Usually has space at every hour reported"
  start = "Often full from {nights.hour_label(crunch.from)}"

  // After hours that nobody reported, there's no telling when the space came back.
  if crunch.until is some(hour) and evening[hour - 1].nights > 0 {
    return "{start} until {nights.hour_label(hour)}"
  }

  start
}

// Reported hours in a row that aren't promising. `until` is the promising one that ends them.
data Crunch { from: Hour, until: Hour? = none, hours: Int = 0 }

fn longest_crunch(evening: [Tally]) -> Crunch? {
  var crunches = List<Crunch>()
  for hour in reported_hours(evening) {
    is_open = crunches.last() is some(last) and last.until is none
    if evening[hour].is_promising() {
      if is_open { crunches[crunches.size - 1].until = hour }
    } else {
      if not is_open { crunches.push(Crunch { from: hour }) }
      crunches[crunches.size - 1].hours += 1
    }
  }

  crunches.max_by(crunch => (crunch.hours, -crunch.from))
}
