// Keeps the latest 0.64 s of audio, and splits it finely by frequency. The two strings of a pair
// may be only a hertz or so apart, which takes far longer to hear than a note's pitch does.

import math { pi, tau }
import ./intake { History, frame_size, history_size, rate }
import ./spectrum { Complex, padded, zero }

// The audio is kept as complex samples, with only its positive frequencies. So there need only be
// as many in a second as there are hertz in its band.
const stride = 10
const tape_rate = rate / stride

// The band is from 40 Hz to this.
pub const top_hz = 1440.0

// How much of the tape is looked at.
pub table Span | frames: Int {
  short        | 32
  long         | 64
}

// Returns how far apart a span's bins are.
pub fn Span.bin_hz(self) -> F64 { F64(rate) / F64(@frames * frame_size) }

pub type Tape { ring: [Complex; padded] = [zero; padded], oldest: Int = 0 }
  where 0 <= oldest < padded

pub fn Tape.new() -> Tape { Tape {} }

// Call this at the end of each frame.
pub simd fn Tape.record(edit self, history: History) {
  for n in reverse 0..frame_size / stride {
    samples = history[history_size - stride * n - taps..history_size - stride * n]
    @ring[@oldest] = Complex { re: math.dot(samples, band.re), im: math.dot(samples, band.im) }
    @oldest = (@oldest + 1) % padded
  }
}

// The Fourier transform of a span. It has no window, since that would blur a pair's two partials.
pub type Bins { values: [Complex; padded], pub readonly span: Span }

// Fading by a factor of e this many times a second is undone. Otherwise a span's start would count
// for the most, where the pluck may still be sharp and its echo is still building up.
pub const usual_fading = 1.0

pub fn Tape.bins(self, span: Span) -> Bins {
  size = if span is :long { padded } else { padded / 2 }

  growth = (usual_fading / F64(tape_rate)).exp()
  var values = [zero; padded], gain = growth.pow(-0.5 * F64(size)) / F64(size)
  for n in 0..size {
    values[n] = @ring[(@oldest + padded - size + n) % padded].scaled(gain)
    gain *= growth
  }

  spectrum.transform(edit values)
  Bins { values, span }
}

// A steady sine that's right on a bin has a quarter of its amplitude there, as it has in a
// Spectrum.
pub fn Bins.at(self, bin: Int) -> Complex {
  require 0 <= bin <= padded

  @values[spectrum.place_of(if @span is :long { bin } else { 2 * bin })]
}

const taps = 256

type Filter { re: [F32; taps], im: [F32; taps] }

const band = band_pass()

// This is a windowed sinc that's as wide as the tape's rate, moved up to the middle of the band.
fn band_pass() -> Filter {
  var filter = Filter { re: [0.0; taps], im: [0.0; taps] }
  for n in 0..taps {
    time = F64(n) - F64(taps - 1) / 2.0
    gain = (pi * time / F64(stride)).sin() / (tau * time) * (pi * time / F64(taps)).cos().powi(2)
    angle = -tau * (40.0 + top_hz) / 2.0 * time / F64(rate)
    (filter.re[n], filter.im[n]) = (F32(gain * angle.cos()), F32(gain * angle.sin()))
  }

  filter
}
