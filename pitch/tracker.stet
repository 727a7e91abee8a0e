// Decides, frame by frame, whether a note is sounding and what its pitch is.
//
// One frame can't tell a faded note, of which only an overtone is left, from a note an octave up.
// So the tracker chooses the octave when a note is plucked, and then only follows its period.

import ./attack { Attack, Note, Onsets }
import ./intake { History, rate }
import ./wave { Dip, Wave, is_within, shortest_note }

// Anything quieter than this, which is 72 dB under full scale, is silence.
const silence = 64.0

// A note has to be clear to begin, and may then get this much noisier before it's dropped.
const clear_misfit = 0.12
const faint_misfit = 0.3

// A note begins once this many frames in a row agree on it.
const frames_to_agree = 3

// A slide may change the period by this share in a frame, which is some 60 cents.
const max_slide = 0.035

pub data Pitch { hz: F64, confidence: F64 }

type Candidate { period: F64, frames: Int } where 1 <= frames < frames_to_agree

pub type Tracker {
  // The last note. It's kept when it sinks into the noise, which it may come out of.
  note: Note? = none,
  is_sounding: Bool = false,
  last_wave: Wave = Wave.of([0.0; intake.history_size]),
  onsets: Onsets = Onsets(),
  attack: Attack? = none,
  candidate: Candidate? = none,
}

pub fn Tracker.new() -> Tracker { Tracker {} }

// Call this at the end of each frame.
pub fn Tracker.step(edit self, history: History) -> Pitch? {
  wave = Wave.of(history)
  @watch_for_attack(history)
  @last_wave = wave
  if wave.power <= silence {
    (@is_sounding, @candidate) = (false, none)
    return none
  }

  held = follow(wave, @note)
  found = if @attack is some(attack) {
    attack.identify(history, wave, held)
  } else if @is_sounding and held is not none {
    none
  } else {
    held else wave.fundamental().map(dip => Note { dip })
  }

  if @agrees(found) and wave.is_sustained() {
    (@attack, @candidate, @is_sounding) = (none, none, true)
    return @sound(wave, try found)
  }

  if @is_sounding and held is some(note) {
    pitch = @sound(wave, note)

    // Until an attack has been judged, the period can't be trusted, and the octave may be stale.
    is_same = found is some(it) and is_within(it.period(), note.period(), max_slide)
    return if @attack is none or is_same { pitch } else { none }
  }

  // A note that's plucked again is out of step with itself for a moment, and hasn't ended.
  if @attack is none { @is_sounding = false }
  none
}

fn Tracker.watch_for_attack(edit self, history: History) {
  note = @note else return
  @attack = @attack?.aged()
  if @onsets.is_struck(history, note.dip.period, @last_wave.power) {
    @attack = @attack?.renewed() else Attack(@last_wave, note)
  }
}

fn follow(wave: Wave, note: Note?) -> Note? {
  last = try note
  dip = try wave.near(last.dip.period, max_slide)
  if dip.misfit <= faint_misfit { Note { ..last, dip } } else { none }
}

// Counts the frames in a row that have found the same clear pitch, and says if there are enough.
fn Tracker.agrees(edit self, found: Note?) -> Bool {
  last = @candidate.take()
  note = found else return false
  period = note.period()
  if note.dip.misfit > clear_misfit or period < shortest_note { return false }

  frames = if last is some(it) and is_within(period, it.period, 0.02) { it.frames + 1 } else { 1 }
  @candidate = Candidate { period, frames: min(frames, frames_to_agree - 1) }
  frames == frames_to_agree
}

fn Tracker.sound(edit self, wave: Wave, note: Note) -> Pitch {
  refined = Note { ..note, dip: Dip { ..note.dip, period: wave.refine(note.dip) } }
  @note = refined
  Pitch { hz: F64(rate) / refined.period(), confidence: 1.0 - note.dip.misfit / faint_misfit }
}
