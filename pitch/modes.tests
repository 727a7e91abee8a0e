import random
import ./tape { Span, tape_of }

fn sine(hz: F64, cents: F64, life: F64, time: F64) -> F64 {
  (-time / life).exp() * (tau * hz * (cents / 1200.0).exp2() * time).sin()
}

fn band_of(span: Span, hz: F64, wave: fn(F64) -> F64) -> Band {
  near(tape_of(wave).bins(span), hz, Older {}) else panic("there's a mode")
}

fn strongest_other(band: Band) -> Mode {
  band.others.filter_map(it => it).max_by(it => it.power) else panic("there are two modes")
}

test "a lone sine is one mode, which fades as fast as it does" {
  (hz, span) = (each(55.0, 147.0, 1300.0), each(Span.all))
  band = band_of(span, hz, time => 4000.0 * sine(hz, 30.0, 0.5, time))
  expect band.main.cents.is_near(30.0, 0.01) and band.misfit < 1e-6 * band.main.power
  expect band.others.all(it => (it?.power else 0.0) < 1e-6 * band.main.power)

  // The tape undoes half of this fading.
  expect band.main.fade.is_near(1731.0 / (tau * hz), 0.01)
}

test "two sines are told apart though they're under half a bin from each other" {
  band = band_of(:long, 165.0, time => {
    4000.0 * sine(165.0, -2.0, 1.0, time) + 2000.0 * sine(165.0, 4.0, 1.0, time + 0.001)
  })

  other = strongest_other(band)
  expect band.bin_cents > 12.0 and band.main.cents.is_near(-2.0, 0.05)
  expect other.cents.is_near(4.0, 0.05)
  expect (other.power / band.main.power).is_near(0.25, 0.02)
}

test "a third sine doesn't pull a pair" {
  band = band_of(:long, 400.0, time => {
    4000.0 * sine(400.0, 0.0, 0.7, time)
      + 3000.0 * sine(400.0, 8.0, 0.7, time)
      + 1000.0 * sine(400.0, -15.0, 2.0, time)
  })

  expect band.main.cents.is_near(0.0, 0.05)
  for cents in [8.0, -15.0] {
    expect band.others.any(it => it is some(mode) and mode.cents.is_near(cents, 0.05))
  }
}

test "in noise, the gap between two sines is off by about the error that's given" {
  var rng = random.new(1), squares = 0.0
  for _ in 0..40 {
    band = band_of(:long, 330.0, time => {
      4000.0 * sine(330.0, 0.0, 1.0, time)
        + 2000.0 * sine(330.0, 10.0, 1.0, time)
        + 100.0 * rng.normal()
    })

    other = strongest_other(band)
    squares += ((other.cents - band.main.cents - 10.0) / other.gap_error).powi(2) / 40.0
  }

  expect 0.3 < squares < 2.0
}

test "silence has no modes" {
  expect near(tape_of(_ => 0.0).bins(each(Span.all)), 147.0, Older {}) is none
}
