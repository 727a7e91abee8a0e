// Decides, frame by frame, whether a note is sounding and what its pitch is.

import ./intake { History, rate }
import ./wave { Dip, Period, Wave, is_within }

// Anything quieter than this, which is 72 dB under full scale, is silence.
const silence = 64.0

// A note has to be clear to begin, and may then get this much noisier before it's dropped.
const clear_misfit = 0.12
const faint_misfit = 0.3

// A note begins once this many frames in a row agree on it.
const frames_to_agree = 3

// This is a little over C6. A whistle above it isn't an oud.
const shortest_period = 14.0

pub data Pitch { hz: F64, confidence: F64 }

type Candidate { period: Period, frames: Int } where 1 <= frames < frames_to_agree

pub type Tracker { period: Period? = none, candidate: Candidate? = none }

pub fn Tracker.new() -> Tracker { Tracker {} }

// Call this at the end of each frame.
pub fn Tracker.step(edit self, history: History) -> Pitch? {
  wave = Wave.of(history)
  found = if wave.power > silence { wave.fundamental() } else { none }
  if found is some(dip) and @period is some(period) and is_within(dip.period, period, 0.035) {
    if dip.misfit <= faint_misfit { return @sound(wave, dip) }
  }

  @period = none
  if not @agrees(found) or not wave.is_sustained() { return none }
  @sound(wave, try found)
}

// Counts the frames in a row that have found the same clear pitch, and says if there are enough.
fn Tracker.agrees(edit self, found: Dip?) -> Bool {
  last = @candidate.take()
  dip = found else return false
  if dip.misfit > clear_misfit or dip.period < shortest_period { return false }

  frames = if last is some(it) and is_within(dip.period, it.period, 0.02) {
    it.frames + 1
  } else {
    1
  }

  @candidate = Candidate { period: dip.period, frames: min(frames, frames_to_agree - 1) }
  frames == frames_to_agree
}

fn Tracker.sound(edit self, wave: Wave, dip: Dip) -> Pitch {
  period = wave.refine(dip)
  (@period, @candidate) = (period, none)
  Pitch { hz: F64(rate) / period, confidence: 1.0 - dip.misfit / faint_misfit }
}
