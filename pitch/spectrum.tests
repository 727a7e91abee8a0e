import random
import ./intake { rate }

test "each bin is what the plain formula gives" (seed: u32) {
  var rng = random.new(seed), history: History = [0.0; history_size]
  for edit sample in history { sample = F32(1000.0 * rng.normal()) }

  (frames_ago, bin) = (rng.below(4), rng.below(bins))
  middle = history_size - frames_ago * frame_size - 768
  var re = 0.0, im = 0.0
  for n in -384..384 {
    sample = F64(history[middle + 2 * n]) * (pi * (F64(n) + 0.5) / 768.0).cos().powi(2) / 768.0
    angle = tau * F64(bin * n) / 1024.0
    (re, im) = (re + sample * angle.cos(), im - sample * angle.sin())
  }

  value = of(history, frames_ago)[bin]
  expect F64(value.re).is_near(re, 0.001) and F64(value.im).is_near(im, 0.001)
}

test "nearly all of a tone's power is in the partial at its frequency" {
  hz = each(55.0, 65.4, 196.0, 1047.0, 1900.0)
  var history: History = [0.0; history_size]
  for n, edit sample in history { sample = F32((tau * hz * F64(n) / F64(rate)).sin()) }

  powers = powers_of(of(history))
  expect partial(powers, frequency_of(F64(rate) / hz)) > 0.9 * total(powers)
}
