// Notices a pluck among ringing strings, whose sound has no one period to break with. Their
// partials are steady, so each sample can still be predicted from earlier ones, until a pluck adds
// to them. A click adds nothing that lasts, so the sound after one can be predicted too.

import math
import ./intake { History, frame_size, history_size }
import ./wave { energy_of }

// Only every fourth sample is used. That aliases some partials, but leaves them just as steady.
const stride = 4
const frame = frame_size / stride
const size = 12 * frame

// A prediction is made from this many samples, each two apart, which together span 24 ms.
const order = 48

// `error` is the power of what couldn't be predicted in the last frame. That frame `is_sudden` if
// it was far harder to predict than the five before it.
pub data Prediction { error: F64 = 0.0, is_sudden: Bool = false }

pub fn is_sudden(history: History) -> Bool { predict(history).is_sudden }

pub simd fn predict(history: History) -> Prediction {
  var errors = [F32(0); size]
  for n, edit sample in errors { sample = history[history_size - stride * (size - n)] }
  power = energy_of(errors) / F64(size)

  // This is Burg's method, with each stage fitted to all but the last frame.
  var backward = copy errors
  for stage in 1..=order {
    lag = 2 * stage
    (later, earlier) = (errors[lag..size - frame], backward[..size - frame - lag])
    energy = math.dot(later, later) + math.dot(earlier, earlier)
    reflection = -2.0 * math.dot(later, earlier) / (energy + 1.0)
    for n in 0..size - lag {
      (ahead, behind) = (errors[lag + n], backward[n])
      errors[lag + n] = ahead + reflection * behind
      backward[n] = behind + reflection * ahead
    }
  }

  last = energy_of(errors[size - frame..]) / F64(frame)
  usual = energy_of(errors[size - 6 * frame..size - frame]) / F64(5 * frame)
  Prediction { error: last, is_sudden: last > 5.0 * (usual + 0.0001 * power) }
}

// The errors in the latest frames, oldest first. A pluck is a surprise for only three frames or so,
// but a slide goes on being one. There's room for a strike that's due to be judged, and for the
// four frames before it.
pub type Errors { powers: [F64; 14] = [0.0; 14] }

pub fn Errors.new() -> Errors { Errors {} }

pub fn Errors.add(edit self, error: F64) {
  for at in 1..14 { @powers[at - 1] = @powers[at] }
  @powers[13] = error
}

// Returns whether there's still some error from a strike that was noticed four frames ago.
pub fn Errors.linger(self) -> Bool { @powers[12] + @powers[13] > 0.08 * highest(@powers[9..12]) }

// Returns whether the last frame's error is small beside that of a strike a moment before.
pub fn Errors.is_aftershock(self) -> Bool { @powers[13] < 0.2 * highest(@powers[4..10]) }

// Returns how large the error was either before or after a strike that's due to be judged, as a
// share of its peak. It's about 1 in a steady sound or a slide, and near 0 for a pluck.
pub fn Errors.persistence(self) -> F64 {
  peak = highest(@powers[4..])
  if peak > 0.0 { max(typical(@powers[..4]), typical(@powers[8..])) / peak } else { 1.0 }
}

fn highest(powers: [F64]) -> F64 {
  var most = 0.0
  for power in powers { most = max(most, power) }
  most
}

// This is the geometric mean, which a click in one frame hardly moves.
fn typical(powers: [F64]) -> F64 {
  var product = 1.0
  for power in powers { product *= power }
  product.pow(1.0 / F64(powers.size))
}

// Returns whether the last frame carries on from the sound of `lag` and twice `lag` earlier, where
// `lag` is a whole number of a note's periods. A string does after a click, and so does a pair
// that's swelling as it beats. A new pluck is out of step. `noise` is the room's power.
pub fn carries_on(history: History, lag: F64, noise: F64) -> Bool {
  nearest = lag.round().to_int(frame_size, 920) else return false

  // A beating pair's period swings, so the lags around it are tried too. A pluck may fit one of
  // those by chance, so they aren't if the sound was only fading.
  fading = energy_of(frame_at(history, nearest)) / energy_of(frame_at(history, 2 * nearest))
  reach = if 0.7 < fading < 1.0 { 0 } else { nearest / 100 }
  for step in -reach..=reach {
    if carries_on_at(history, nearest + step, noise) { return true }
  }

  false
}

// Each sample is `turn` times the one before, less the one before that. It's 2 for one string, and
// less the faster a pair beats.
fn carries_on_at(history: History, lag: Int, noise: F64) -> Bool {
  require 0 <= lag <= 930

  (now, once, twice) = (frame_at(history, 0), frame_at(history, lag), frame_at(history, 2 * lag))
  fit = (math.dot(now, once) + math.dot(twice, once)) / (math.dot(once, once) + 1.0)
  turn = fit.clamp(0.0, 2.0)
  var error = 0.0
  for n in 0..frame_size { error += F64(now[n] - turn * once[n] + twice[n]).powi(2) }

  // The room is in all three frames, so some six times its power is in the error.
  energy = energy_of(now)
  error < min(0.04 * energy + 10.0 * noise * F64(frame_size), 0.3 * energy)
}

// Returns the frame's worth of samples that ended `lag` ago.
fn frame_at(history: History, lag: Int) -> [F32] {
  require 0 <= lag <= history_size - frame_size

  history[history_size - frame_size - lag..history_size - lag]
}
