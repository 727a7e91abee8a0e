// Carries forward two partials that are close enough to share a bin, and so beat there.
//
// Whatever their frequencies, each frame of their sum is `a` times the one before plus `b` times
// the one before that, with the same `a` and `b` in every bin that they reach. This is Prony's
// method.

import ./spectrum { Complex, Spectrum, bins, zero }

// `error` is how far off the amplitude may be. It's NaN where there was no sound.
pub data Guess { value: Complex, error: F64 }

// Returns what a bin will hold `frames` after the third of three spectra that are a frame apart.
pub fn carry_on(
  first: Spectrum,
  second: Spectrum,
  third: Spectrum,
  bin: Int,
  frames: Int,
) -> Guess {
  require 1 <= bin < bins - 1

  (a, b) = fit(first, second, third, bin)
  var slip = 0.0
  for near in bin - 1..=bin + 1 {
    slip += third[near].minus(a.times(second[near])).minus(b.times(first[near])).power() / 3.0
  }

  // A slip is made again in every frame, and each is carried on just as the partials are. The fit
  // hides about half of it.
  var value = third[bin], before = second[bin]
  var carried = Complex { re: 1.0, im: 0.0 }, carried_before = zero, gain = 0.0
  for _ in 0..frames {
    gain += carried.power().sqrt()
    (value, before) = (a.times(value).plus(b.times(before)), value)
    (carried, carried_before) = (a.times(carried).plus(b.times(carried_before)), carried)
  }

  Guess { value, error: 2.0 * gain * slip.sqrt() }
}

// A lone partial fits many pairs of `a` and `b`. Overstating the powers by this picks a small pair.
const ridge = 1.00001

// Returns the `a` and `b` that fit a bin and its neighbors best, by least squares.
fn fit(first: Spectrum, second: Spectrum, third: Spectrum, bin: Int) -> (Complex, Complex) {
  require 1 <= bin < bins - 1

  var first_power = 0.0, second_power = 0.0, shared = zero, with_first = zero, with_second = zero
  for near in bin - 1..=bin + 1 {
    first_power += ridge * first[near].power()
    second_power += ridge * second[near].power()
    shared = shared.plus(first[near].times(second[near].conjugate()))
    with_first = with_first.plus(third[near].times(first[near].conjugate()))
    with_second = with_second.plus(third[near].times(second[near].conjugate()))
  }

  scale = 1.0 / (first_power * second_power - shared.power())
  a = with_second.scaled(first_power * scale).minus(shared.scaled(scale).times(with_first))
  b = with_first.scaled(second_power * scale)
    .minus(shared.conjugate().scaled(scale).times(with_second))
  (a, b)
}
