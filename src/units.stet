// The quantities that cross the library's boundary. Their ranges are far beyond any real plant's,
// and keep the arithmetic inside 64 bits.

// Cooling, up to a gigawatt.
pub type Kilowatts = Int where 0 <= it <= 1_000_000

// Electric power, up to a gigawatt.
pub type Watts = Int where 0 <= it <= 1_000_000_000

// Tenths of a degree Celsius, so 215 is 21.5 degrees.
pub type Temperature = Int where -1000 <= it <= 1000

// Electric energy, up to a gigawatt-hour.
pub type WattHours = Int where 0 <= it <= 1_000_000_000

// A length of time, up to about a century.
pub type Hours = Int where 0 <= it <= 1_000_000

// How long a machine has been running, or stopped. A request and a plan share this type, so that
// any count in a plan can begin the next one.
pub type HoursInState = Int where 0 <= it <= max_hours_in_state

// `hours_in_state` stops counting here, which is longer than any minimum time.
export const max_hours_in_state = 1_000_001
