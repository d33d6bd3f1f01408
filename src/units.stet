// Every quantity is a whole number of a small unit, so a claim settles the same on any machine.
// The ranges are wider than any real field needs. They keep the arithmetic from overflowing, and
// refuse -9999, which marks a missing reading in many weather files. They don't refuse every
// marker.

// All of something, as a Share.
export const whole = 1_000_000_000

// One percent, as a Share.
export const percent = 10_000_000

// One degree Celsius as a Temperature, and one degree-day as a Warmth.
export const degree = 100

// One millimeter, as a Depth.
export const millimeter = 1000

// A fraction, in billionths.
pub type Share = Int where 0 <= it <= whole

// Hundredths of a degree Celsius.
pub type Temperature = Int where -90 * degree <= it <= 70 * degree

// Hundredths of a degree-day.
pub type Warmth = Int where 0 <= it <= 100_000 * degree

// Micrometers of soil or of water, up to 100 meters.
pub type Depth = Int where 0 <= it <= 100_000 * millimeter

// Returns a share of a Share or of a Depth, to the nearest unit. Always rounding down would leave
// the soil a little too wet each day, which adds up over a season.
pub fn portion(amount: Int, share: Share) -> Int {
  proved require 0 <= amount <= whole
  claim 0 <= result <= amount and result <= share
  claim 2 * (result * whole - amount * share).abs() <= whole
  claim if share == whole { result == amount }

  (amount * share + whole / 2) / whole
}

pub proof fn portions_multiply(a: Share, b: Share, c: Share) {
  claim (portion(portion(a, b), c) * whole * whole - a * b * c).abs() <= whole * whole
}

// Returns the point that's `done` out of `length` along the line from `start` to `end`, rounded
// down.
pub fn between(start: Share, end: Share, done: Share, length: Share) -> Share {
  proved require done <= length and length > 0
  claim min(start, end) <= result <= max(start, end)
  claim if done == 0 { result == start }
  claim if done == length { result == end }

  (start * (length - done) + end * done) / length
}

pub proof fn between_rises(start: Share, end: Share, less: Share, more: Share, length: Share) {
  require start <= end and less <= more <= length and length > 0
  claim between(start, end, less, length) <= between(start, end, more, length)
}
