// How far back someone may report on a lot. Anyone can join, so a longer reach for everyone would
// let a newcomer make up a lot's past.

pub table Lookback | span: Duration | label: Str {
  day              | 24h            | "24 hours"
  month            | 24h * 30       | "30 days"
}

// `is_attendant` is about the lot that's reported on.
pub fn allowed(is_attendant: Bool, is_operator: Bool) -> Lookback {
  if is_attendant or is_operator { :month } else { :day }
}
