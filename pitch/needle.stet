// Steadies one note's pitch, so that the needle shows the player and not the noise.

// A stroke of the pick that goes unnoticed disturbs three frames, which a median of seven outvotes.
const span = 7

// The needle moves this share of the way to the pitch in each frame, when it's close.
const calm_gain = 0.15

// When the pitch is this far off, some 25 cents, she's sliding and the needle keeps right up.
const slide_gap = 0.015

// This is wider than the range of any note that's found.
pub type Hz = F64 where 50.0 <= it <= 1250.0

pub type Needle { pub readonly hz: Hz, recent: [Hz; span], usual_power: F64 }

pub fn Needle.new(hz: Hz, power: F64) -> Needle {
  Needle { hz, recent: [hz; span], usual_power: power }
}

// A slide that lands on a string's partials may cancel them, and is no less sure for being quiet.
pub fn Needle.trusting(self, power: F64) -> Needle { Needle { ..self, usual_power: power } }

pub fn Needle.move(edit self, hz: Hz, power: F64) {
  for at in 1..span { @recent[at - 1] = @recent[at] }
  @recent[span - 1] = hz
  target = median(@recent)
  gap = target - @hz

  // As a pair of strings beats, its pitch swings widest where it's quietest. Trusting those frames
  // less keeps the needle between the two strings.
  trust = if power < @usual_power { power / @usual_power } else { 1.0 }
  @usual_power += (power - @usual_power) * 0.1
  moved = @hz + gap * trust * (calm_gain + (gap / (@hz * slide_gap)).powi(2))

  // It stops at the pitch, and never swings past it.
  @hz = if min(@hz, target) <= moved <= max(@hz, target) { moved } else { target }
}

fn median(values: [Hz; span]) -> Hz {
  var sorted = values
  for end in 1..span {
    for at in reverse 0..end {
      if sorted[at] > sorted[at + 1] { sorted.swap(at, at + 1) }
    }
  }

  sorted[span / 2]
}
