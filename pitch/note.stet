// Finds a note in the latest audio, and follows it from one frame to the next.

import ./intake { History }
import ./wave { Dip, Echo, Wave, is_within, shortest_note }

// A note has to be clear to begin, and may then get this much noisier before it's dropped.
const clear_misfit = 0.12
pub const faint_misfit = 0.3

// A slide may change the period by this share in a frame, which is some 60 cents.
pub const max_slide = 0.035

// The highest note is this harmonic of the lowest.
pub const max_harmonic = 21
pub type Harmonic = Int where 1 <= it <= max_harmonic

pub data Note {
  // If the note was played over one that it's a harmonic of, such as its lower octave, the two
  // can't be taken apart. Then `dip` is the lower one's, and this says which harmonic is the note.
  dip: Dip,
  harmonic: Harmonic = 1,
  // The period of a string that's still ringing, or of hum, which is canceled before measuring.
  ringing: Echo? = none,
}

pub fn Note.period(self) -> F64 { @dip.period / F64(@harmonic) }

// Returns whether the note, which was found in `heard`, is plain enough to begin a reading.
pub fn Note.is_clear(self, heard: Wave) -> Bool {
  @dip.misfit <= clear_misfit and @period() >= shortest_note and heard.is_sustained()
}

// Returns whether the note is `other`, or one of its overtones.
pub fn Note.is_harmonic_of(self, other: Note) -> Bool {
  ratio = other.dip.period / @period()
  is_within(ratio, ratio.round(), 0.01)
}

// Returns the note as it is now, if it's still there.
pub fn Note.follow(self, heard: Wave) -> Note? {
  Note { ..self, dip: try follow_period(heard, @dip.period) }
}

fn follow_period(heard: Wave, period: F64) -> Dip? {
  dip = try heard.near(period, max_slide)
  if dip.misfit <= faint_misfit { heard.refine(dip) } else { none }
}

// Looks for a clear note afresh. The `last` note's string may still be ringing under it, or the one
// that rang under that. Left in, it would pull the pitch, or make the pair read as one deep note.
pub fn search(history: History, whole: Wave, last: Note?) -> Note? {
  var best: Note? = none
  for string in [last?.dip.period, last?.ringing] {
    found = search_over(history, whole, string else continue) else continue
    if found.dip.misfit < (best?.dip.misfit else 1.0) { best = found }
  }

  best else clear_note(whole)
}

fn search_over(history: History, whole: Wave, ringing: Echo) -> Note? {
  rest = Wave.without(history, ringing)
  if rest.power < 0.05 * whole.power { return none }

  found = try clear_note(rest)
  if found.dip.misfit >= whole.misfit_at(found.dip.period) { return none }

  // Canceling a string that has stopped would only distort the note, and might change its octave.
  under = try follow_period(Wave.without(history, found.dip.period), ringing)
  Note { ..found, ringing: under.period }
}

fn clear_note(heard: Wave) -> Note? {
  found = Note { dip: heard.refine(try heard.fundamental()) }
  if found.is_clear(heard) { found } else { none }
}
