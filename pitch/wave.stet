// Measures how well the latest audio repeats at each lag, by normalized autocorrelation.

import math
import ./intake { History, frame_size, history_size }

// This many of the latest samples, or 24 ms, are compared with earlier ones.
pub const window = 384

// Lags are in samples. The longest is a little under A1, the lowest that an oud is tuned to.
const min_lag = 4
const max_lag = 304

const wave_size = 2 * window

// This is a little over C6. Shorter periods are found only so that they can be refused.
pub const shortest_note = 14.0

pub type Period = F64 where 3.5 <= it <= 304.5

// How far back to look for a sound to cancel, in samples. The history has room for this much.
pub type Lag = F64 where 0.0 <= it <= 1270.0

// A period at which the wave nearly repeats. `misfit` is 0 if it repeats exactly, about 1 for
// noise, and 2 if it repeats upside down. For a note in noise, it's the noise's share of the power.
pub data Dip { period: Period, misfit: F64 }

// Returns whether two periods differ by no more than `share` of the second.
pub fn is_within(a: F64, b: F64, share: F64) -> Bool { (a - b).abs() <= b * share }

pub type Wave {
  // The mean square of the samples in the window.
  pub readonly power: F64,
  // The same for the window before it.
  earlier_power: F64,
  misfits: [F32; max_lag + 2],
}

pub fn Wave.of(history: History) -> Wave { correlate(history[history_size - wave_size..]) }

// Returns the wave as it was in the last frame.
pub fn Wave.just_before(history: History) -> Wave {
  correlate(history[history_size - frame_size - wave_size..history_size - frame_size])
}

// Subtracts the audio of one `period` earlier, which cancels every harmonic of a note that has that
// period. Any other note keeps its pitch.
pub fn Wave.without(history: History, period: Lag) -> Wave {
  var rest = [F32(0); wave_size]
  subtract_earlier(history, period, edit rest)
  correlate(rest)
}

// Fills `out` with the latest samples, less those from `lag` earlier.
pub fn subtract_earlier(history: History, lag: Lag, edit out: [F32]) {
  require out.size <= wave_size

  prove 0.0 <= lag.floor() <= 1270.0
  whole = lag.floor().to_int(0, 1270) else panic("a Lag is in range")
  fraction = F32(lag - F64(whole))
  start = history_size - out.size
  for n, edit sample in out {
    (near, far) = (history[start + n - whole], history[start + n - whole - 1])
    sample = history[start + n] - (near + fraction * (far - near))
  }
}

simd fn correlate(samples: [F32]) -> Wave {
  require samples.size == wave_size

  latest = samples[window..]
  energy = energy_of(latest)
  var misfits = [F32(0); max_lag + 2], earlier_energy = energy
  for lag in 1..=max_lag + 1 {
    earlier = samples[window - lag..wave_size - lag]
    earlier_energy += F64(earlier[0]).powi(2) - F64(samples[wave_size - lag]).powi(2)

    // Dividing by both windows' sizes lets a fading note match itself exactly. The 1 is far less
    // than any sound has, and keeps silence from dividing by zero.
    scale = (energy * earlier_energy + 1.0).sqrt()
    misfits[lag] = F32(1.0 - F64(math.dot(latest, earlier)) / scale)
  }

  Wave {
    power: energy / F64(window),
    earlier_power: energy_of(samples[..window]) / F64(window),
    misfits,
  }
}

pub fn energy_of(samples: [F32]) -> F64 { math.sum_of(samples, x => F64(x) * F64(x)) }

// A knock on the oud's body has a pitch too, but it dies far faster than a string.
pub fn Wave.is_sustained(self) -> Bool { @power >= @earlier_power * 0.3 }

// Returns whether the sound is mostly above some 2.5 kHz. Its period is then too few samples long
// to be found, though a multiple of it may be.
pub fn Wave.is_shrill(self) -> Bool { @misfits[1] > 0.45 }

// This is from -1, for a sound that has just stopped, to 1 for one that has just begun.
pub fn Wave.growth(self) -> F64 { (@power - @earlier_power) / (@power + @earlier_power + 1.0) }

// A wave that repeats at a period also repeats at its multiples, and noise decides which of them
// fits best. So a longer period has to fit better by both of these margins. The second lets the odd
// harmonics set the octave even if they have only a fiftieth of the power.
const noise_margin = 1.4
pub const overtone_margin = 0.025

// Returns the shortest period that fits about as well as any.
pub fn Wave.fundamental(self, margin: F64 = overtone_margin) -> Dip? {
  best = try @deepest(min_lag, max_lag)
  good_enough = best.misfit * noise_margin + margin
  for lag in min_lag..=max_lag {
    if @dip_at(lag) is some(dip) and dip.misfit <= good_enough {
      // Noise ripples the sides of a wide dip, so its bottom may be further on.
      return @deepest(lag, min(lag + lag / 8, max_lag))
    }
  }

  none
}

pub fn Wave.least_misfit(self) -> F64 { @deepest(min_lag, max_lag)?.misfit else 1.0 }

// Returns the best dip that's within `share` of `period`.
pub fn Wave.near(self, period: F64, share: F64) -> Dip? {
  from = (period * (1.0 - share)).floor().to_int_clamped(min_lag, max_lag)
  to = (period * (1.0 + share)).ceil().to_int_clamped(min_lag, max_lag)
  dip = try @deepest(from, to)
  if is_within(dip.period, period, share) { dip } else { none }
}

// Measures the power of a note's harmonics that aren't multiples of `harmonic`, by how much worse
// it repeats at that one's period. For the second harmonic, it's twice the power of the odd ones.
pub fn Wave.power_under(self, period: Period, harmonic: Int) -> F64 {
  require harmonic >= 1

  max(@misfit_at(period / F64(harmonic)) - @misfit_at(period), 0.0) * @power
}

// Reads the misfit between two lags, off the parabola through the nearest three.
pub fn Wave.misfit_at(self, lag: F64) -> F64 {
  nearest = lag.round().to_int_clamped(1, max_lag)
  (left, middle, right) = @around(nearest)
  shift = lag - F64(nearest)
  max(middle + shift * (right - left + shift * (left - 2.0 * middle + right)) / 2.0, 0.0)
}

// The same off the quartic through the nearest five. For a bright, high note, the parabola may be
// off by a few thousandths.
pub fn Wave.fine_misfit_at(self, lag: F64) -> F64 {
  nearest = lag.round().to_int_clamped(2, max_lag - 1)
  var misfit = 0.0
  for at in -2..=2 {
    var weight = 1.0
    for other in -2..=2 {
      if other != at { weight *= (lag - F64(nearest + other)) / F64(at - other) }
    }

    misfit += weight * F64(@misfits[nearest + at])
  }

  max(misfit, 0.0)
}

// Measures a dip's period again over as many periods as there's room for, since a short one is too
// few samples long to give a pitch to a cent.
pub fn Wave.refine(self, dip: Dip) -> Dip {
  var period = dip.period
  for count in 2..=max_lag / min_lag {
    lag = (period * F64(count)).round().to_int(min_lag + 1, max_lag - 1) else break
    multiple = @deepest(lag - 1, lag + 1) else break
    if multiple.misfit > dip.misfit + 0.1 { break }
    period = Period.of(multiple.period / F64(count)) else break
  }

  Dip { ..dip, period }
}

fn Wave.deepest(self, from: Int, to: Int) -> Dip? {
  require min_lag <= from, to <= max_lag

  var best: Dip? = none
  for lag in from..=to {
    if @dip_at(lag) is some(dip) and dip.misfit < (best?.misfit else 1.0) { best = dip }
  }

  best
}

// If `lag` fits better than its neighbors, returns the bottom of the parabola through the three.
fn Wave.dip_at(self, lag: Int) -> Dip? {
  require min_lag <= lag <= max_lag

  (left, middle, right) = @around(lag)
  if not (middle < left and middle <= right) { return none }

  shift = (left - right) / (2.0 * (left - middle + (right - middle)))
  Dip {
    period: try Period.of(F64(lag) + shift),
    misfit: max(middle - (left - right) * shift / 4.0, 0.0),
  }
}

fn Wave.around(self, lag: Int) -> (F64, F64, F64) {
  require 1 <= lag <= max_lag

  (F64(@misfits[lag - 1]), F64(@misfits[lag]), F64(@misfits[lag + 1]))
}
