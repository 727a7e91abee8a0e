// Tells a hum that's being read as a note from a string. A string fades, but a hum keeps to one
// pitch and one level, and is there again after whatever is played over it.

import ./intake { History, frame_size, history_size }
import ./wave { energy_of, is_within }

// The level is measured over 0.1 s, which is a whole number of cycles of either mains.
const frames_measured = 10
const span = frames_measured * frame_size

// A stretch is a quarter of a second in which the sound is read, and doesn't change.
const stretch_end = frames_measured + 25

// A sound at any other pitch than the mains' may be a soft reference tone, so it's given 10 s.
const mains_pitches = [50.0, 60.0, 100.0, 120.0, 150.0, 180.0]
const stretches_of_mains = 8
const stretches_of_any = 40

// Hum at 50 Hz is too deep to be read. It may be read at an overtone, whose pitch is then rough.
const wobble = 0.03

type Suspect { hz: F64, power: F64 }

pub type Drone {
  // The sound that may be a hum.
  suspect: Suspect? = none,
  // How many stretches have had its pitch and power, and how far the next one has got.
  stretches: Int = 0,
  frames: Int = 0,
} where 0 <= stretches <= stretches_of_any, 0 <= frames < stretch_end

pub fn Drone.new() -> Drone { Drone {} }

// Call this on each frame, with the pitch that's being read unless something has been struck. It
// returns the sound's power once that has stayed the same for too long to be a string's.
pub fn Drone.listen(edit self, history: History, reading: F64?) -> F64? {
  hz = reading else {
    @frames = 0
    return none
  }

  if @frames < frames_measured {
    @frames += 1
    return none
  }

  power = energy_of(history[history_size - span..]) / F64(span)
  is_same_pitch = @suspect is some(it) and is_within(hz, it.hz, wobble)
  is_same_power = @suspect is some(it) and is_within(power, it.power, 0.06)
  if not (is_same_pitch and is_same_power) {
    is_louder = @suspect is some(it) and power > it.power
    is_played_over = @stretches > 0 and not is_same_pitch and is_louder
    if not is_played_over { (@suspect, @stretches) = (Suspect { hz, power }, 0) }
    @frames = frames_measured
    return none
  }

  if @frames + 1 < stretch_end {
    @frames += 1
    return none
  }

  (@stretches, @frames) = (min(@stretches + 1, stretches_of_any), frames_measured)
  is_mains = mains_pitches.any(pitch => is_within(hz, pitch, wobble))
  needed = if is_mains { stretches_of_mains } else { stretches_of_any }
  if @stretches >= needed { power } else { none }
}
