// Nights and their hours. A night runs from noon to noon, and has the date of its evening.
import time { Date, TimeOfDay }

// Counted from noon, so that an evening's hours stay in order past midnight: 9 PM is 9, midnight is
// 12 and 2 AM is 14.
pub type Hour = Int where 0 <= it < 24

// One hour of one night.
pub data Slot { night: Date, hour: Hour }

pub fn slot_at(date: Date, clock: TimeOfDay) -> Slot {
  // Nothing is lost or shifted: counting on from the night's noon gives the same date and hour.
  claim result.night.day_number() * 24 + 12 + result.hour == date.day_number() * 24 + clock.hour

  if clock.hour >= 12 { return Slot { night: date, hour: clock.hour - 12 } }
  Slot { night: Date.from_day_number(date.day_number() - 1), hour: clock.hour + 12 }
}

// `noun` is for a sentence, and `label` is for a button.
pub table NightKind | noun: Str       | label: Str {
  weeknight         | "weeknight"     | "Weeknights"
  weekend           | "weekend night" | "Weekends"
}

// Monday to Thursday nights are weeknights.
pub fn kind_of(night: Date) -> NightKind {
  // Day 4 was Monday, January 5, 1970.
  claim (result is :weeknight) == ((night.day_number() - 4).floor_mod(7) < 4)

  if night.weekday() <= 4 { :weeknight } else { :weekend }
}

const weekdays: [Str] = ["Mon", "Tue", "Wed", "Thu", "Fri", "Sat", "Sun"]

// Such as "Fri, Feb 26".
pub fn night_label(night: Date) -> Text {
  "{weekdays[night.weekday() - 1]}, {time.month_names[night.month - 1].first_bytes(3)} {night.day}"
}

// Such as "9 PM".
pub fn hour_label(hour: Hour) -> Text { "{on_the_dial(hour)} {half_of_day(hour)}" }

// Such as "9p", for a chart's axis.
pub fn short_hour_label(hour: Hour) -> Text {
  "{on_the_dial(hour)}{if hour < 12 { "p" } else { "a" }}"
}

// Such as "9:05 PM".
pub fn clock_label(hour: Hour, minute: Int) -> Text {
  "{on_the_dial(hour)}:{minute.zero_pad(2)} {half_of_day(hour)}"
}

fn on_the_dial(hour: Hour) -> Int { (hour + 11) % 12 + 1 }

fn half_of_day(hour: Hour) -> Str {
  if hour < 12 { "PM" } else { "AM" }
}
