import math { tau }
import random
import ./intake { rate }

// `harmonics` has the amplitude of each, starting with the fundamental.
fn tone(hz: F64, harmonics: [F64]) -> History {
  var history: History = [0.0; history_size]
  for n, edit sample in history {
    for k, amplitude in harmonics {
      phase = tau * hz * F64(k + 1) * F64(n) / F64(rate) + F64(k * k)
      sample += F32(3000.0 * amplitude * phase.sin())
    }
  }

  history
}

fn cents_off(history: History, hz: F64) -> F64 {
  wave = Wave.of(history)
  dip = wave.fundamental() else panic("a tone has a period")
  (1200.0 * (F64(rate) / wave.refine(dip).period / hz).log2()).abs()
}

test "each misfit is what the plain formula gives" (seed: u32) {
  var rng = random.new(seed), history: History = [0.0; history_size]
  for n, edit sample in history { sample = F32(rng.normal() * F64(n)) }

  wave = Wave.of(history)
  for lag in 1..=max_lag + 1 {
    var product = 0.0, now = 0.0, before = 0.0
    for n in history_size - window..history_size {
      (x, y) = (F64(history[n]), F64(history[n - lag]))
      (product, now, before) = (product + x * y, now + x * x, before + y * y)
    }

    expect F64(wave.misfits[lag]).is_near(1.0 - product / (now * before).sqrt(), 1e-5)
  }
}

test "each quarter tone from A1 to C6 is measured to half a cent" {
  for step in 0..=102 {
    hz = 55.0 * (F64(step) / 24.0).exp2()
    expect cents_off(tone(hz, [1.0]), hz) < 0.5
    expect cents_off(tone(hz, [1.0, 0.5]), hz) < 0.5
  }
}

test "the fundamental is found under a louder overtone, and when it's missing" {
  hz = each(65.4, 110.0, 196.0, 392.0)
  expect cents_off(tone(hz, [0.15, 1.0]), hz) < 0.5
  expect cents_off(tone(hz, [0.2, 0.0, 1.0]), hz) < 0.5
  expect cents_off(tone(hz, [0.0, 1.0, 0.7, 0.5]), hz) < 0.5
}

test "silence has no period" { expect Wave.of([0.0; history_size]).fundamental() is none }
