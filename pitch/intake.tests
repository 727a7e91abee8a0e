import math { tau }

// Returns the history after 0.4 s of a tone, which is a whole number of samples at each rate.
fn after_tone(sample_rate: SampleRate, hz: F64, offset: F64 = 0.0) -> History {
  var intake = Intake(sample_rate)
  for n in 0..sample_rate * 4 / 10 {
    wave = 10_000.0 * (tau * hz * (F64(n) + 0.5) / F64(sample_rate)).sin()
    _ = intake.push(i16((offset + wave).round().to_int() else panic("it's finite")))
  }

  intake.history()
}

fn peak(history: History) -> F32 { history.map(x => x.abs()).max() else panic("it isn't empty") }

test "a second of audio is a hundred frames at any rate" (sample_rate: SampleRate) {
  var intake = Intake(sample_rate), frames = 0
  for _ in 0..sample_rate {
    if intake.push(0) { frames += 1 }
  }

  expect frames == 100
}

test "a tone comes out the same from any rate" {
  reference = after_tone(16_000, 220.0)
  history = after_tone(each(8_000, 11_025, 22_050, 44_100, 48_000, 192_000), 220.0)
  expect peak(reference).is_near(10_000.0, 50.0)
  for n, sample in history { expect sample.is_near(reference[n], 100.0) }
}

test "hiss and the converter's offset are filtered out" {
  expect peak(after_tone(48_000, 6000.0)) < 100.0
  expect peak(after_tone(48_000, 0.0, offset: 5000.0)) < 0.01
}

test "silence after a click settles to exactly zero" {
  var intake = Intake(16_000)
  _ = intake.push(32_767)
  for _ in 0..8_000 { _ = intake.push(0) }
  expect peak(intake.history()) == 0.0
}
