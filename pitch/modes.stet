// Takes the sound around one of a note's harmonics apart into modes, each a sine that fades evenly.
//
// A mode's transform is `c / (x - pole)`, where `x` is the frequency. So a few of them add up to a
// ratio of two polynomials, whose poles can be found even if they're far less than a bin apart.

import math { tau }
import ./algebra { Matrix, Number, Vector, most_unknowns, one, polynomial, zero }
import ./intake { rate }
import ./spectrum { Powers, frequency_of }
import ./tape { Bins }

// This is enough for a pair and one other sound.
const most_modes = 3
type Order = Int where 1 <= it <= most_modes

pub data Mode {
  // This is from where the harmonic was looked for.
  cents: F64,
  // How fast it fades, as a width in cents.
  fade: F64,
  whole_power: F64,
  // Its power in the second half of the span, by when a pluck has settled and its echo built up.
  power: F64,
  // The standard errors, in cents, of its distance from the main mode and of the point between
  // them.
  gap_error: F64,
  middle_error: F64,
  // Whether hum, or a string that was ringing before the pluck, could account for it.
  may_be_older: Bool = false,
}

pub data Band {
  // This is the strongest.
  main: Mode,
  others: [Mode?; most_modes - 1],
  // The power that no mode accounts for, and the most that's likely to be noise in each bin.
  misfit: F64,
  noise: F64,
  // How many cents wide a bin is here.
  bin_cents: F64,
}

// What was sounding before the pluck: the other strings' partials, and the room's mean square.
pub data Older { strings: Powers = [0.0; spectrum.bins], room: F64 = 0.0 }

// A band reaches this share of its frequency to either side, which is a semitone, and a few bins
// more.
pub const reach = 0.06
const margin = 4.0
const most_bins = 120

// Bins are counted in eights from the band's middle, which keeps their powers within bounds.
const unit = 8.0

// A small share of a frequency is this many times as many cents.
const cents_per_share = 1200.0 / F64(2).ln()

// Returns the modes around a frequency, if there are any.
pub fn near(bins: Bins, hz: F64, older: Older) -> Band? {
  middle = hz / bins.span.bin_hz()
  low = try (middle * (1.0 - reach) - margin).ceil().to_int(0, spectrum.padded - most_bins)
  size = try (middle * (1.0 + reach) + margin - F64(low - 1)).floor().to_int(1, most_bins)
  var room = [Point {}; most_bins]
  for n in 0..size {
    value = bins.at(low + n)
    room[n] = Point {
      x: (F64(low + n) - middle) / unit,
      y: Number { re: F64(value.re), im: F64(value.im) },
    }
  }

  bin_cents = cents_per_share / middle
  points = room[..size]
  var band = try (try best_fit(points, bin_cents)).band(points, bin_cents)
  band.main.compare_with(older, hz)
  for edit other in band.others {
    if edit other is some(mode) { mode.compare_with(older, hz) }
  }

  band
}

fn Mode.compare_with(edit self, older: Older, hz: F64) {
  period = F64(rate) / (hz * (@cents / 1200.0).exp2())
  bin = frequency_of(period).round().to_int(0, spectrum.bins - 1) else return

  // Hum is no louder than the room, and doesn't fade. A mode's power is an eighth of its mean
  // square.
  fading = tape.usual_fading + tau * hz * @fade / cents_per_share
  may_be_hum = fading.abs() < 1.0 and 8.0 * @power < 2.0 * older.room

  // The string may have been caught at a quiet part of its own beat.
  @may_be_older = may_be_hum or @power < 3.0 * F64(older.strings[bin])
}

type Point { x: F64 = 0.0, y: Number = zero }

// `above` has one more power of `x` than the modes need, and a sloping line is then left over.
// That's the skirts of the other harmonics.
type Ratio {
  order: Order,
  above: [Number; most_modes + 2],
  below: [Number; most_modes + 1],
  // The covariance of the coefficients, beginning with `below`'s, if each bin's noise were 1.
  covariance: Matrix,
}

// `noise` is the power of the error in each bin, and `spare` is how many bins that's known from.
type Fit { ratio: Ratio, noise: F64, spare: F64 }

// Any sound fits better with more modes, so each has to halve the error.
fn best_fit(points: [Point], bin_cents: F64) -> Fit? {
  // An error that's this small couldn't hide a string. The wider the bins are, the less that is.
  small = 0.0003 * math.sum_of(points, it => it.y.power()) * min((6.0 / bin_cents).powi(4), 1.0)
  var best: Fit? = none, last: Ratio? = none, least = F64.infinity()
  for order in 1..=most_modes {
    spare = F64(points.size - 2 * order - 2)
    if spare < 3.0 { break }

    ratio = refined(points, order, refined(points, order, last))
    noise = math.sum_of(points, it => it.y.minus(ratio.at(it.x)).power()) / spare
    last = ratio
    if noise * F64(1 << order) < least {
      (best, least) = (Fit { ratio, noise, spare }, noise * F64(1 << order))
      if noise * F64(points.size) < small { break }
    }
  }

  best
}

fn Ratio.at(self, x: F64) -> Number { polynomial(@above, Number { re: x }).over(@below_at(x)) }
fn Ratio.below_at(self, x: F64) -> Number { polynomial(@below, Number { re: x }) }

// This is a step of Sanathanan and Koerner's method. Fitting `y * below` to `above` is linear, but
// scales each bin's error by `below`. So that's divided out, as it was in the `last` step.
fn refined(points: [Point], order: Order, last: Ratio?) -> Ratio {
  // These are the weighted sums of 1, of y and of its power, times each power of x.
  var ones = [0.0; 9], values = [zero; 9], powers = [0.0; 9]
  for point in points {
    power = point.y.power()
    var weight = if last is some(it) { 1.0 / (it.below_at(point.x).power() + 1e-14) } else { power }
    for n in 0..=2 * order + 2 {
      ones[n] += weight
      values[n] = values[n].plus(point.y.scaled(weight))
      powers[n] += weight * power
      weight *= point.x
    }
  }

  // The unknowns are `below`'s coefficients, but for its highest, and then `above`'s.
  var matrix: Matrix = [[zero; most_unknowns]; most_unknowns], sides: Vector = [zero; most_unknowns]
  for row in 0..order {
    sides[row] = Number { re: -powers[row + order] }
    for column in 0..order { matrix[row][column] = Number { re: powers[row + column] } }
  }

  for row in 0..order + 2 {
    sides[order + row] = values[row + order]
    for column in 0..order + 2 { matrix[order + row][order + column].re = ones[row + column] }
    for column in 0..order {
      matrix[order + row][column] = values[row + column].scaled(-1.0)
      matrix[column][order + row] = values[row + column].scaled(-1.0).conjugate()
    }
  }

  algebra.solve(edit matrix, edit sides, 2 * order + 2)
  var above = [zero; most_modes + 2], below = [zero; most_modes + 1]
  for n in 0..order + 2 { above[n] = sides[order + n] }
  for n in 0..order { below[n] = sides[n] }
  below[order] = one
  Ratio { order, above, below, covariance: matrix }
}

// `shifts` is how far the pole moves with each of `below`'s coefficients.
type Pole { at: Number, whole_power: F64, power: F64, shifts: [Number; most_modes] }

// Leaves out any pole that's outside the band, where it only stands for a skirt.
fn Ratio.poles(self, points: [Point]) -> [Pole?; most_modes] {
  var room = [zero; most_modes], poles: [Pole?; most_modes] = [none; most_modes]
  algebra.find_roots(@below, edit room[..@order])
  roots = room[..@order]
  for n, at in roots {
    if not (points.any(it => it.x < at.re) and points.any(it => it.x > at.re)) { continue }

    slope = algebra.slope_at(roots, n)
    whole_power = polynomial(@above, at).over(slope).power()
      * math.sum_of(points, it => 1.0 / at.minus(Number { re: it.x }).power())
    power = 2.0 * whole_power / (1.0 + (tau * unit * at.im.abs()).exp())
    shift = one.over(slope).scaled(-1.0)
    shifts = [shift, shift.times(at), shift.times(at).times(at)]
    poles[n] = Pole { at, whole_power, power, shifts }
  }

  poles
}

fn Fit.band(self, points: [Point], bin_cents: F64) -> Band? {
  var poles = @ratio.poles(points)
  for n in 1..most_modes {
    if (poles[n]?.power else 0.0) > (poles[0]?.power else 0.0) { poles.swap(0, n) }
  }

  main = try poles[0]
  var others: [Mode?; most_modes - 1] = [none; most_modes - 1]
  for n, edit other in others { other = poles[n + 1].map(it => @mode(it, main, bin_cents)) }
  (misfit, noise) = (@noise * F64(points.size), @most_noise())
  Band { main: @mode(main, main, bin_cents), others, misfit, noise, bin_cents }
}

// Noise that's known from few bins may be well over what it seems.
fn Fit.most_noise(self) -> F64 { @noise * (1.0 + 4.0 / @spare) }

fn Fit.mode(self, pole: Pole, main: Pole, bin_cents: F64) -> Mode {
  scale = unit * bin_cents
  Mode {
    cents: cents_per_share * (1.0 + pole.at.re * scale / cents_per_share).ln(),
    fade: pole.at.im * scale,
    whole_power: pole.whole_power,
    power: pole.power,
    gap_error: @error_of(pole, main, -1.0) * scale,
    middle_error: @error_of(pole, main, 1.0) * scale / 2.0,
  }
}

// Returns the standard error of one pole's frequency plus `sign` times another's.
fn Fit.error_of(self, a: Pole, b: Pole, sign: F64) -> F64 {
  var variance = 0.0
  for row in 0..@ratio.order {
    for column in 0..@ratio.order {
      left = a.shifts[row].plus(b.shifts[row].scaled(sign))
      right = a.shifts[column].plus(b.shifts[column].scaled(sign))
      variance += left.times(@ratio.covariance[row][column]).times(right.conjugate()).re
    }
  }

  // Half of it is in the fading.
  (variance.abs() / 2.0 * @most_noise()).sqrt()
}
