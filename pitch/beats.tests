import math { tau }
import random
import ./intake { History, frame_size, history_size, rate }

test "two partials that beat are carried forward to within a tenth of their size" (seed: u32) {
  var rng = random.new(seed)
  low = 100.0 + 1500.0 * rng.float()
  (high, phase) = (low + 8.0 + 12.0 * rng.float(), tau * rng.float())

  now = two_sines(low, high, phase, frame: 0)
  (first, second) = (spectrum.of(now, frames_ago: 2), spectrum.of(now, frames_ago: 1))
  bin = spectrum.frequency_of(F64(rate) / low).round().to_int_clamped(1, bins - 2)
  guess = carry_on(first, second, spectrum.of(now), bin, frames: 10)

  // A sine's amplitude in its bin is a quarter of its own.
  later = spectrum.of(two_sines(low, high, phase, frame: 10))
  expect guess.value.minus(later[bin]).power().sqrt() < 0.1 * 1000.0 / 4.0
}

fn two_sines(low: F64, high: F64, phase: F64, frame: Int) -> History {
  var history: History = [0.0; history_size]
  for n, edit sample in history {
    time = F64(frame * frame_size + n) / F64(rate)
    sample = F32(1000.0 * ((tau * low * time).sin() + (tau * high * time + phase).sin()))
  }

  history
}
