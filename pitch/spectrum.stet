// Splits the latest 96 ms of audio by frequency. That's long enough to tell one string's partials
// from another's, which the correlation's short window can't.

import math { pi, tau }
import ./intake { History, frame_size, history_size }
import ./wave { is_within }

// Every other sample is enough for the band that the intake lets through.
const taken = 768

// The transform's size, which those samples are padded to with zeros.
pub const padded = 1024

// A frequency is counted in bins of 7.8 Hz, and those that are kept reach 2 kHz.
pub const bins = 256

// These convert to and from a period in samples.
pub fn frequency_of(period: F64) -> F64 { F64(2 * padded) / period }
pub fn period_of(frequency: F64) -> F64 { F64(2 * padded) / frequency }

pub data Complex { re: F32, im: F32 }

pub const zero = Complex { re: 0.0, im: 0.0 }

pub fn Complex.plus(self, z: Complex) -> Complex { Complex { re: @re + z.re, im: @im + z.im } }
pub fn Complex.minus(self, z: Complex) -> Complex { Complex { re: @re - z.re, im: @im - z.im } }
pub fn Complex.scaled(self, by: F64) -> Complex { Complex { re: @re * F32(by), im: @im * F32(by) } }
pub fn Complex.conjugate(self) -> Complex { Complex { re: @re, im: -@im } }
pub fn Complex.power(self) -> F64 { F64(@re) * F64(@re) + F64(@im) * F64(@im) }

pub fn Complex.times(self, z: Complex) -> Complex {
  Complex { re: @re * z.re - @im * z.im, im: @re * z.im + @im * z.re }
}

// Phases are those at the middle of the window, so a steady partial has one phase in all its bins.
pub type Spectrum = [Complex; bins]

// Returns the spectrum as it was this many frames ago.
pub fn of(history: History, frames_ago: Int = 0) -> Spectrum {
  require 0 <= frames_ago <= 3

  start = history_size - frames_ago * frame_size - 2 * taken
  var values = [zero; padded]
  for n, weight in hann {
    values[(n + padded - taken / 2) % padded].re = history[start + 2 * n] * weight
  }

  transform(edit values)
  var spectrum: Spectrum = [zero; bins]
  for bin, edit value in spectrum { value = values[place_of(bin)] }
  spectrum
}

// The fast Fourier transform, which leaves its answer in bit-reversed order.
pub fn transform(edit values: [Complex; padded]) {
  for stage in 0..10 {
    half = (padded / 2) >> stage
    for pair in 0..padded / 2 {
      within = pair & (half - 1)
      low = (2 * pair - within) & (padded - 1)
      high = low | half
      (a, b) = (values[low], values[high])
      values[low] = a.plus(b)
      values[high] = a.minus(b).times(roots[(within << stage) & (padded / 2 - 1)])
    }
  }
}

// Returns where the transform leaves a bin.
pub fn place_of(bin: Size) -> Int {
  claim 0 <= result < padded

  bit_reversed[bin % padded] % padded
}

const hann = hann_window()
const roots = roots_of_unity()
const bit_reversed = bit_reversed_bins()

fn hann_window() -> [F32; taken] {
  var weights = [F32(0); taken]
  for n, edit weight in weights {
    weight = F32((pi * (F64(n) + 0.5) / F64(taken)).sin().powi(2) / F64(taken))
  }

  weights
}

fn roots_of_unity() -> [Complex; padded / 2] {
  var all = [zero; padded / 2]
  for n, edit root in all {
    angle = -tau * F64(n) / F64(padded)
    root = Complex { re: F32(angle.cos()), im: F32(angle.sin()) }
  }

  all
}

fn bit_reversed_bins() -> [u16; padded] {
  var places = [u16(0); padded]
  for bin, edit place in places {
    for bit in 0..10 { place = (place << 1) | u16((bin >> bit) & 1) }
  }

  places
}

// A spectrum's power in each bin.
pub type Powers = [F32; bins]

pub fn total(powers: Powers) -> F64 { F64(math.sum(powers)) }

// Returns the same on the scale of a Wave's power.
pub fn mean_square(powers: Powers) -> F64 { 4.0 * total(powers) }

// Returns the power of a partial at `frequency`, which is nearly all in the three nearest bins.
pub fn partial(powers: Powers, frequency: F64) -> F64 {
  bin = frequency.round().to_int(1, bins - 2) else return 0.0
  F64(powers[bin - 1] + powers[bin] + powers[bin + 1])
}

// Reads an amplitude off the parabola through the nearest three bins.
pub fn amplitude_at(powers: Powers, frequency: F64) -> F64 {
  bin = frequency.round().to_int(1, bins - 2) else return 0.0
  (left, right) = (F64(powers[bin - 1]).sqrt(), F64(powers[bin + 1]).sqrt())
  (middle, shift) = (F64(powers[bin]).sqrt(), frequency - F64(bin))
  middle + shift * (right - left + shift * (left - 2.0 * middle + right)) / 2.0
}

// Returns the least power that a partial can have added to an `older` one, to make this `power`.
pub fn beyond(power: F32, older: F32) -> F32 { max(power.sqrt() - older.sqrt(), 0.0).powi(2) }

pub fn powers_beyond(heard: Powers, older: Powers) -> Powers {
  var powers = heard
  for bin, edit power in powers { power = beyond(power, older[bin]) }
  powers
}

pub const most_harmonics = 16

// Returns the power of all the harmonics of a note.
pub fn harmonics(powers: Powers, frequency: F64) -> F64 {
  var sum = 0.0
  for harmonic in 1..=most_harmonics { sum += partial(powers, frequency * F64(harmonic)) }
  sum
}

// Returns whether `upper` is `lower`, or one of its overtones.
pub fn is_harmonic(upper: F64, lower: F64) -> Bool {
  is_within(upper / lower, (upper / lower).round(), 0.02)
}

pub fn powers_of(spectrum: Spectrum) -> Powers {
  var powers: Powers = [0.0; bins]
  for bin, edit power in powers { power = F32(spectrum[bin].power()) }
  powers
}
