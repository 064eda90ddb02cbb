// The clock arithmetic of a stretch: from the times that were entered to the minutes that it really
// covers. This knows nothing of the store.
import calls
import time { TimeOfDay }
import zone { LocalTime }
import ../share/nights { Slot }
import ./reports { When }
import ./zones

// A stretch as it was entered. It runs up to but not including `until`, by the lot's clock. Seconds
// are ignored.
pub data Stretch { start: When, until: TimeOfDay }

// When a stretch really began and ended, at a lot in that zone.
pub data Span { start: Moment, end: Moment, zone: Text }

const most_hours = 16

pub fn span_of(stretch: Stretch, zone_name: Str) -> Span {
  claim if succeeds { result.zone == zone_name }

  // It ends at the next time that the clock shows `until`, which is at most 16 hours on.
  claim if succeeds and 0 < stretch.start.date.year < 9998 {
    (begins, ends) =
      (zones.local_time(zone_name, result.start), zones.local_time(zone_name, result.end))
    begins.date == stretch.start.date
      and begins.time == (TimeOfDay { ..stretch.start.time, second: 0, ms: 0 })
      and ends.time == (TimeOfDay { ..stretch.until, second: 0, ms: 0 })
      and 0 < minutes_on_the_clock(ends) - minutes_on_the_clock(begins) <= 16 * 60
  }

  (first, until) = (minute_of_day(stretch.start.time), minute_of_day(stretch.until))
  days_on = if until > first { 0 } else { 1 }
  if days_on * 24 * 60 + until - first > most_hours * 60 {
    fail calls.invalid("A stretch can be at most {most_hours} hours long.")
  }

  last_day = stretch.start.date.plus_days(days_on) else fail calls.invalid("Check the date.")
  Span {
    start: reports.moment_of(
      When { date: stretch.start.date, time: time_of_minute(first) },
      zone_name,
    ),
    end: reports.moment_of(When { date: last_day, time: time_of_minute(until) }, zone_name),
    zone: zone_name,
  }
}

fn minute_of_day(clock: TimeOfDay) -> Int { clock.hour * 60 + clock.minute }

fn time_of_minute(minutes: Int) -> TimeOfDay {
  TimeOfDay { hour: minutes / 60, minute: minutes % 60, second: 0, ms: 0 }
}

// The last minute that it spends in each hour. This goes through the minutes as they really passed,
// so it never meets an hour that the clocks skip, and goes twice through one that they repeat.
pub fn Span.last_minutes(self) -> List<Moment> {
  claim every last in result { @ends_an_hour_at(last) }
  claim every minute: Moment {
    if @has(minute) {
      any last in result { @hour_at(last) == @hour_at(minute) }
    }
  }

  claim every i in 0..result.size {
    every j in 0..i { @hour_at(result[i]) != @hour_at(result[j]) }
  }

  lots_zone = zones.load(@zone)
  var last_in = Map<Slot, Moment>(), minute = @start
  while minute < @end {
    invariant minute >= @end or @has(minute)
    invariant every slot, last in last_in {
      @has(last) and last < minute and @hour_at(last) == hour_number(slot)
    }

    invariant every passed: Moment {
      if @has(passed) and passed < minute {
        any slot, last in last_in { hour_number(slot) == @hour_at(passed) and passed <= last }
      }
    }

    local = lots_zone.to_local(minute)
    last_in[nights.slot_at(local.date, local.time)] = minute
    minute += 1m
  }

  last_in.values()
}

// ## What the claims mean

spec fn minutes_on_the_clock(local: LocalTime) -> Int {
  (local.date.day_number() * 24 + local.time.hour) * 60 + local.time.minute
}

// Whether one of its minutes begins at that moment.
pub spec fn Span.has(self, minute: Moment) -> Bool {
  @start <= minute < @end and (minute.micros() - @start.micros()) % 60_000_000 == 0
}

// The hour that the lot's clock shows at that moment, counted from the start of 1970.
pub spec fn Span.hour_at(self, moment: Moment) -> Int {
  local = zones.local_time(@zone, moment)
  local.date.day_number() * 24 + local.time.hour
}

// The same count, for an hour of a night.
pub spec fn hour_number(slot: Slot) -> Int { slot.night.day_number() * 24 + 12 + slot.hour }

pub spec fn Span.ends_an_hour_at(self, last: Moment) -> Bool {
  @has(last) and every minute: Moment {
    if @has(minute) and minute > last { @hour_at(minute) != @hour_at(last) }
  }
}

pub spec fn Span.touches(self, slot: Slot) -> Bool {
  any minute: Moment { @has(minute) and @hour_at(minute) == hour_number(slot) }
}
