// Finds a note in a spectrum by the pattern of its harmonics, which keep their proportions as it
// slides. `heard` is always the whole sound, and `older` the most that other strings have of it.

import math
import ./partials { Overlaps, no_overlaps }
import ./spectrum { Powers, amplitude_at, bins, total }

const count = 8
type Amplitudes = [F64; count]

pub type Timbre {
  amplitudes: Amplitudes,
  // A harmonic that a string was canceling may turn out to be this strong, once it slides clear.
  ceilings: Amplitudes,
}

// Learns the timbre of the note at `frequency`.
pub fn Timbre.new(heard: Powers, older: Powers, frequency: F64) -> Timbre {
  // The softer the note is, the more surely a string's partial is only the string's.
  share = power_of(bands(own_powers(heard, older, 0.0), frequency)) / total(heard)
  own = own_powers(heard, older, 0.01 + least_own * min(1.5 * share, 1.0).powi(2))
  var timbre = Timbre { amplitudes: bands(own, frequency), ceilings: most(heard, older, frequency) }
  timbre.forget_highest(heard, frequency)
  timbre
}

pub fn Timbre.power(self) -> F64 { power_of(@amplitudes) }

// Returns how the strings overlap a note of this timbre.
pub fn Timbre.overlaps(self, older: Powers, frequency: F64) -> Overlaps {
  var overlaps = no_overlaps
  for n, edit overlap in overlaps {
    string = spectrum.partial(older, F64(n + 1) * frequency)
    overlap = F32(string / (@amplitudes[n].powi(2) + 1e-9))
  }

  overlaps
}

// The pitches that are tried are this share apart, which is about 9 cents.
const step = 0.005

// Returns the frequency that fits best, of those within about `cents` of `rough`.
pub fn Timbre.search(self, heard: Powers, older: Powers, rough: F64, cents: F64) -> F64 {
  own = blurred(own_powers(heard, older, least_own))
  steps = (cents / 1200.0 * (2.0).ln() / step).round().to_int_clamped(0, 24)
  var best = rough, highest = 0.0
  for n in -steps..=steps {
    frequency = rough * (1.0 + F64(n) * step)
    score = @score(own, frequency)
    if score > highest { (best, highest) = (frequency, score) }
  }

  (left, right) = (@score(own, best * (1.0 - step)), @score(own, best * (1.0 + step)))
  if not (left < highest and right < highest) { return best }
  best * (1.0 + step * (left - right) / (2.0 * (left - 2.0 * highest + right)))
}

fn Timbre.score(self, powers: Powers, frequency: F64) -> F64 {
  var sum = 0.0
  for n, weight in @amplitudes { sum += weight * amplitude_at(powers, F64(n + 1) * frequency) }
  sum
}

// `fit` is 1 if the harmonics are in the timbre's proportions and nothing else is new, and `gain`
// is their power over the timbre's.
pub type Likeness { pub readonly fit: F64, pub readonly gain: F64, amplitudes: Amplitudes }

// Compares a note that moves by `speed` cents a frame with the timbre. Where a string lies under
// one of its harmonics, the two may add or cancel, so the note has the benefit of the doubt.
pub fn Timbre.compare(self, heard: Powers, older: Powers, frequency: F64, speed: F64) -> Likeness {
  sure = spectrum.powers_beyond(heard, older)
  (low, high) = (bands(sure, frequency, speed), most(heard, older, frequency, speed))
  var found = [0.0; count], expected = [0.0; count]
  for n, amplitude in @amplitudes {
    found[n] = max(low[n], min(0.95 * amplitude, high[n]))
    expected[n] = max(amplitude, min(low[n], @ceilings[n]))
  }

  elsewhere = max(total(sure) - power_of(low), 0.0)
  Likeness {
    fit: math.dot(found, expected).powi(2) / (power_of(expected) * (power_of(found) + elsewhere)),
    gain: power_of(found) / power_of(expected),
    amplitudes: found,
  }
}

// Call this on each frame, since a note's harmonics fade unevenly, and a pair's beat.
pub fn Timbre.adapt(edit self, found: Likeness, heard: Powers, frequency: F64) {
  for n, edit amplitude in @amplitudes { amplitude += 0.25 * (found.amplitudes[n] - amplitude) }
  for edit ceiling in @ceilings { ceiling *= 0.98 }
  @forget_highest(heard, frequency)
}

// A harmonic near the top of the spectrum may slide out of it, and one of any strength may come in.
fn Timbre.forget_highest(edit self, heard: Powers, frequency: F64) {
  loudest = 2.0 * total(heard).sqrt()
  for n in 1..count {
    if F64(n + 1) * frequency > 0.92 * F64(bins) { (@amplitudes[n], @ceilings[n]) = (0.0, loudest) }
  }
}

// A string's power is often overstated, so this much of any bin may be a loud note's all the same.
const least_own = 0.4

fn own_powers(heard: Powers, older: Powers, least_share: F64) -> Powers {
  var own = heard
  for bin, edit power in own { power = max(power - older[bin], F32(least_share) * power) }
  own
}

// A sliding partial is smeared in proportion to its frequency. Smearing every partial so keeps a
// steady one from outscoring it.
fn blurred(powers: Powers) -> Powers {
  var sums: Powers = [0.0; bins]
  for bin, edit sum in sums {
    (reach, slope) = (bin / 20, 20.0 / F32(max(bin, 20)))
    for near in bin - reach..min(bin + reach + 1, bins) {
      sum += powers[near] * (1.0 - F32((near - bin).abs()) * slope)
    }
  }

  sums
}

// Returns the amplitude around each harmonic of a note that moves by `speed` cents a frame.
fn bands(powers: Powers, frequency: F64, speed: F64 = 0.0) -> Amplitudes {
  var amplitudes = [0.0; count]
  for n, edit amplitude in amplitudes {
    middle = F64(n + 1) * frequency
    reach = min(1.5 + (0.04 + 0.0005 * speed.abs()) * middle, 0.4 * frequency)
    from = (middle - reach).round().to_int(1, bins - 1) else break
    var power = 0.0
    for bin in from..=(middle + reach).round().to_int_clamped(1, bins - 1) {
      power += F64(powers[bin])
    }

    amplitude = power.sqrt()
  }

  amplitudes
}

// Returns the most that each harmonic can have, if a string is canceling up to half of it.
fn most(heard: Powers, older: Powers, frequency: F64, speed: F64 = 0.0) -> Amplitudes {
  var amplitudes = bands(heard, frequency, speed)
  for n, string in bands(older, frequency, speed) { amplitudes[n] += min(string, amplitudes[n]) }
  amplitudes
}

fn power_of(amplitudes: Amplitudes) -> F64 { math.dot(amplitudes, amplitudes) }
