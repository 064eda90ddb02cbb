// The date and the time. A scene starts on Monday 2027-03-01, just after 09:00 UTC.
import time { Date, TimeOfDay }
import server/scenarios { move_clock }
import ../reports { When }
import ../spans { Stretch }

pub const central = "America/Chicago"

// A weeknight's evening, for `set_central_clock`.
pub const monday = "03-01 18:00"

// Sets the clock to a time such as "03-01 20:00", in Central Standard Time.
pub fn set_central_clock(text: Str) {
  moment = time.parse("2027-{text.replace(" ", "T")}:00-06:00") else panic("not a time")
  move_clock(moment - Clock.now())
}

// Reads a time such as "02-28 21:10", in 2027.
pub fn at(text: Str) -> When {
  (day, clock) = text.cut(' ')
  When {
    date: Date.parse("2027-{day}") else panic("not a date"),
    time: TimeOfDay.parse(clock else "") else panic("not a time"),
  }
}

// Reads a start such as "02-28 20:20", in 2027, and an Until such as "05:00".
pub fn stretch_of(start: Str, until: Str) -> Stretch {
  Stretch { start: at(start), until: TimeOfDay.parse(until) else panic("not a time") }
}
