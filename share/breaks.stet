// The one break that a driver may take on a trip. `break` is a keyword, so one is named `pause`.

pub type Length = Int where 1 <= it <= 600
pub type After = Int where 1 <= it <= 1_440

// It lasts `length` minutes, and begins `after` that many minutes of driving.
pub data Break { length: Length, after: After }
