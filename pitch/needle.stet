// Steadies one note's pitch, so that the needle shows the player and not the noise.

// A stroke of the pick that goes unnoticed disturbs three frames, which a median of seven outvotes.
const span = 7

// The needle moves this share of the way to the pitch in each frame, when it's close.
const calm_gain = 0.15

// When the pitch is this far off, some 25 cents, she's sliding and the needle keeps right up.
const slide_gap = 0.015

pub type Needle { pub readonly hz: F64, recent: [F64; span], usual_power: F64 }

pub fn Needle.new(hz: F64, power: F64) -> Needle {
  Needle { hz, recent: [hz; span], usual_power: power }
}

pub fn Needle.move(edit self, hz: F64, power: F64) {
  for at in 1..span { @recent[at - 1] = @recent[at] }
  @recent[span - 1] = hz
  gap = median(@recent) - @hz

  // As a pair of strings beats, its pitch swings widest where it's quietest. Trusting those frames
  // less keeps the needle between the two strings.
  trust = if power < @usual_power { power / @usual_power } else { 1.0 }
  @usual_power += (power - @usual_power) * 0.1
  @hz += gap * trust * min(calm_gain + (gap / (@hz * slide_gap)).powi(2), 1.0)
}

fn median(values: [F64; span]) -> F64 {
  var sorted = values
  for end in 1..span {
    for at in reverse 0..end {
      if sorted[at] > sorted[at + 1] { sorted.swap(at, at + 1) }
    }
  }

  sorted[span / 2]
}
