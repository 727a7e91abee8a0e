// Turns the microphone's samples into filtered audio at one fixed rate, and keeps the latest of it.

import math { pi }

// The rate of everything after this module, in samples a second.
pub const rate = 16_000

// The pitch is worked out once for each frame of this many samples, which is 10 ms.
pub const frame_size = 160

// This is enough for two of the correlation's windows, and the longest lag that's canceled.
pub const history_size = 2040

// The latest audio, oldest first, on the scale of 16-bit samples.
pub type History = [F32; history_size]

pub const min_sample_rate = 8_000
pub const max_sample_rate = 192_000
pub type SampleRate = Int where min_sample_rate <= it <= max_sample_rate

pub type Intake {
  sample_rate: SampleRate,
  // Each sample is measured from the first. The filters would remove a converter's offset too, but
  // only after its arrival had gone through them as a thump, just as the room is being learned.
  first_sample: i16? = none,
  // Time is counted in ticks, so that it's exact: a sample from the microphone lasts `rate` ticks,
  // and one of ours lasts `sample_rate`. Ours is the mean of the microphone's over its ticks.
  ticks: Int = 0,
  area: F64 = 0.0,
  // Resampling folds high sounds down among the notes, so they're taken off first. But a slower
  // microphone's samples are steps at our rate, so then half of the low-pass is left to smooth
  // them.
  steep: Filter,
  gentle: Filter,
  high_pass: Filter = under_band,
  ring: History = [0.0; history_size],
  oldest: Int = 0,
  in_frame: Int = 0,
} where 0 <= ticks < sample_rate, 0 <= oldest < history_size, 0 <= in_frame < frame_size

pub fn Intake.new(sample_rate: SampleRate) -> Intake {
  Intake {
    sample_rate,
    steep: low_pass(top_hz, 1.3066, sample_rate),
    gentle: low_pass(top_hz, 0.5412, max(sample_rate, rate)),
  }
}

// Returns true if this sample completes a frame.
pub fn Intake.push(edit self, sample: i16) -> Bool {
  first = @first_sample else sample
  @first_sample = first
  var level = @steep.step(F64(sample) - F64(first))
  if @sample_rate >= rate { level = @gentle.step(level) }

  var left = rate, is_frame_done = false
  while @ticks + left >= @sample_rate {
    decreases left

    used = @sample_rate - @ticks
    mean = (@area + level * F64(used)) / F64(@sample_rate)
    left -= used
    (@ticks, @area) = (0, 0.0)
    if @record(mean) { is_frame_done = true }
  }

  @ticks += left
  @area += level * F64(left)
  is_frame_done
}

pub fn Intake.history(self) -> History {
  var history: History = [0.0; history_size]
  history[..history_size - @oldest].copy_from(@ring[@oldest..])
  history[history_size - @oldest..].copy_from(@ring[..@oldest])
  history
}

// Returns true if this sample completes a frame.
fn Intake.record(edit self, sample: F64) -> Bool {
  smooth = if @sample_rate < rate { @gentle.step(sample) } else { sample }
  @ring[@oldest] = F32(@high_pass.step(smooth))
  @oldest = (@oldest + 1) % history_size
  @in_frame = (@in_frame + 1) % frame_size
  @in_frame == 0
}

// These are Butterworth filters. Below the band lie rumble and the converter's offset. Above it
// lie hiss, most of a pick's click, and overtones too quick to interpolate between our samples.
const under_band = high_pass(45.0, 0.7071)
const top_hz = 2000.0

// A biquad, in transposed direct form II.
type Filter { b0: F64, b1: F64, a1: F64, a2: F64, next: F64 = 0.0, after_next: F64 = 0.0 }

fn low_pass(hz: F64, q: F64, at_rate: SampleRate) -> Filter {
  (a1, a2) = poles(hz, q, at_rate)
  b0 = (1.0 + a1 + a2) / 4.0
  Filter { b0, b1: 2.0 * b0, a1, a2 }
}

fn high_pass(hz: F64, q: F64) -> Filter {
  (a1, a2) = poles(hz, q, rate)
  b0 = (1.0 - a1 + a2) / 4.0
  Filter { b0, b1: -2.0 * b0, a1, a2 }
}

// `hz` is the corner at our own rate. At any other, the filter delays a note by just as much.
fn poles(hz: F64, q: F64, at_rate: SampleRate) -> (F64, F64) {
  k = (pi * hz / F64(rate)).tan() * F64(rate) / F64(at_rate)
  scale = 1.0 + k / q + k * k
  (2.0 * (k * k - 1.0) / scale, (1.0 - k / q + k * k) / scale)
}

fn Filter.step(edit self, input: F64) -> F64 {
  exact = @b0 * input + @next

  // In silence the output would shrink into subnormal numbers, which many processors are slow at.
  output = if exact.abs() < 1e-9 { 0.0 } else { exact }
  @next = @b1 * input - @a1 * output + @after_next
  @after_next = @b0 * input - @a2 * output
  output
}
