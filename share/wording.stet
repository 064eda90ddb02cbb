// How figures are written.

pub fn drive_time(minutes: Int) -> Text {
  match (minutes / 60, minutes % 60) {
    (0, rest) => "{rest} min"
    (hours, 0) => "{hours} h"
    (hours, rest) => "{hours} h {rest} min"
  }
}

expect drive_time(0) == "0 min" and drive_time(59) == "59 min"
expect drive_time(60) == "1 h" and drive_time(135) == "2 h 15 min"
