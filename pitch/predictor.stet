// Notices a pluck among ringing strings, whose sound has no one period to break with. Their
// partials are steady, so each sample can still be predicted from earlier ones, until a pluck adds
// to them.

import math
import ./intake { History, frame_size, history_size }
import ./wave { energy_of }

// Only every fourth sample is used. That aliases some partials, but leaves them just as steady.
const stride = 4
const frame = frame_size / stride
const size = 12 * frame

// A prediction is made from this many samples, each two apart, which together span 24 ms.
const order = 48

// Returns whether the last frame was far harder to predict than the five before it.
pub simd fn is_sudden(history: History) -> Bool {
  var errors = [F32(0); size]
  for n, edit sample in errors { sample = history[history_size - stride * (size - n)] }
  power = energy_of(errors) / F64(size)

  // This is Burg's method, with each stage fitted to all but the last frame.
  var backward = copy errors
  for stage in 1..=order {
    lag = 2 * stage
    (later, earlier) = (errors[lag..size - frame], backward[..size - frame - lag])
    energy = math.dot(later, later) + math.dot(earlier, earlier)
    reflection = -2.0 * math.dot(later, earlier) / (energy + 1.0)
    for n in 0..size - lag {
      (ahead, behind) = (errors[lag + n], backward[n])
      errors[lag + n] = ahead + reflection * behind
      backward[n] = behind + reflection * ahead
    }
  }

  last = energy_of(errors[size - frame..]) / F64(frame)
  usual = energy_of(errors[size - 6 * frame..size - frame]) / F64(5 * frame)
  last > 5.0 * (usual + 0.0001 * power)
}
