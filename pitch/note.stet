// Finds a note in the latest audio, and follows it from one frame to the next.

import math { tau }
import ./intake { History, history_size }
import ./partials { Overlaps }
import ./sound { Sound }
import ./spectrum { Spectrum, frequency_of, period_of }
import ./wave { Dip, Lag, Period, Wave, is_within, overtone_margin, shortest_note }

// A note has to be clear to begin, and may then get this much noisier before it's dropped.
pub const clear_misfit = 0.12
pub const faint_misfit = 0.3

// A slide may change the period by this share in a frame, which is some 60 cents.
pub const max_slide = 0.035

// The highest note is this harmonic of the lowest.
pub const max_harmonic = 21
pub type Harmonic = Int where 1 <= it <= max_harmonic

pub data Note {
  // If the note was played over one that it's a harmonic of, such as its lower octave, the two
  // can't be taken apart. Then `dip` is the lower one's, and this says which harmonic is the note.
  dip: Dip,
  harmonic: Harmonic = 1,
  // The period of a string that's still ringing, or of hum, which is canceled before measuring.
  ringing: Lag? = none,
  // If no one string can be canceled to leave the note alone, it's measured from the spectrum.
  crowd: Crowd? = none,
  // Its string has stopped, so a sound that repeats at its period is only one of its overtones.
  has_ended: Bool = false,
}

// How the strings that ring around a note overlap it, and its share of the sound when it began.
pub data Crowd { overlaps: Overlaps = partials.no_overlaps, first_share: F64 = 1.0 }

pub fn Note.period(self) -> F64 { @dip.period / F64(@harmonic) }

// This is in the spectrum's bins.
pub fn Note.frequency(self) -> F64 { frequency_of(@period()) }

// Returns whether the note, which was found in `heard`, is plain enough to begin a reading.
pub fn Note.is_clear(self, heard: Wave) -> Bool {
  @dip.misfit <= clear_misfit
    and @period() >= shortest_note
    and heard.is_sustained()
    and not heard.is_shrill()
}

// Returns whether too little else is sounding to pull the pitch. `noise` is the room's share.
pub fn Note.is_exact(self, noise: F64) -> Bool { @dip.misfit <= 0.002 + 2.0 * noise }

// Returns whether anything sounds at the note's own pitch, as nothing does at the deep one at which
// two strings repeat together. Whatever doesn't fit the note might leak there, so it isn't counted.
pub fn Note.has_fundamental(self, history: History) -> Bool {
  size = (2.0 * @period()).round().to_int(1, history_size) else return false
  samples = history[history_size - size..]
  var real = 0.0, imaginary = 0.0
  for n, sample in samples {
    angle = tau * F64(n) / @period()
    real += F64(sample) * angle.cos()
    imaginary += F64(sample) * angle.sin()
  }

  energy = 2.0 * (real * real + imaginary * imaginary) / F64(size)
  energy > (0.03 + @dip.misfit) * wave.energy_of(samples)
}

// Returns whether the note is the whole of the sound.
pub fn Note.is_alone(self, history: History, noise: F64) -> Bool {
  @harmonic == 1 and @ringing is none and @is_exact(noise) and @has_fundamental(history)
}

// Returns the note's octave or twelfth, if all that's under that could be the room. A fan that's
// pitched under a note would otherwise pass for its fundamental.
// Returns none if the note was found by canceling a string, and could be the room itself.
pub fn Note.above_room(self, sound: Sound) -> Note? {
  Sound { whole, noise, .. } = sound
  if @ringing is some(string) {
    return if whole.misfit_at(string) < 8.0 * noise { none } else { self }
  }

  for harmonic in [3, 2] {
    period = Period.of(@dip.period / F64(harmonic)) else continue
    if period >= shortest_note
        and whole.power_under(@dip.period, harmonic) < 8.0 * noise * whole.power {
      return Note { dip: Dip { period, misfit: whole.misfit_at(period) } }
    }
  }

  self
}

// Returns the note's highest overtone that has nothing under it but hum, if there's one. Any note
// nearly repeats together with hum at some deep pitch. `mains` is the hum's period.
pub fn Note.above_hum(self, sound: Sound, mains: Lag) -> Note? {
  if @ringing is not none { return none }

  Sound { history, whole, noise } = sound
  rest = Wave.without(history, mains)
  for harmonic in reverse 2..=max_harmonic {
    period = Period.of(@dip.period / F64(harmonic)) else continue
    if period < shortest_note { continue }

    // Canceling the hum may cancel some of the note too, so what's under has to be soft as well.
    unexplained = rest.misfit_at(period) * rest.power
    if unexplained < (overtone_margin + 0.5 * noise) * whole.power
        and whole.power_under(@dip.period, harmonic) < 3.0 * noise * whole.power {
      return Note { dip: Dip { period, misfit: whole.misfit_at(period) } }
    }
  }

  none
}

// Returns whether the note is `other`, or one of its overtones.
pub fn Note.is_harmonic_of(self, other: Note) -> Bool {
  ratio = other.dip.period / @period()
  is_within(ratio, ratio.round(), 0.01)
}

// Returns the note as it is now, if it's still there. `hiss` is the share of the sound that's noise
// with no pitch, which makes the period jitter from one frame to the next.
pub fn Note.follow(self, heard: Wave, hiss: F64) -> Note? {
  if @has_ended { return none }
  Note { ..self, dip: try follow_period(heard, @dip.period, max_slide + 0.15 * hiss), crowd: none }
}

fn follow_period(heard: Wave, period: F64, share: F64 = max_slide) -> Dip? {
  dip = try heard.near(period, share)
  if dip.misfit <= faint_misfit { heard.refine(dip) } else { none }
}

// Looks for a clear note afresh. The `last` note's string may still be ringing under it, or the one
// that rang under that. Left in, it would pull the pitch, or make the pair read as one deep note.
pub fn search(history: History, whole: Wave, last: Note?) -> Note? {
  var best: Note? = none
  for string in [last?.dip.period, last?.ringing] {
    found = search_over(history, whole, string else continue) else continue
    if found.dip.misfit < (best?.dip.misfit else 1.0) { best = found }
  }

  best else clear_note(whole)
}

fn search_over(history: History, whole: Wave, ringing: Lag) -> Note? {
  rest = Wave.without(history, ringing)
  if rest.power < 0.05 * whole.power { return none }

  found = try clear_note(rest)
  if found.dip.misfit >= whole.misfit_at(found.dip.period) { return none }

  // Canceling a string that has stopped would only distort the note, and might change its octave.
  under = try follow_period(Wave.without(history, found.dip.period), ringing)
  Note { ..found, ringing: under.period }
}

fn clear_note(heard: Wave) -> Note? {
  found = Note { dip: heard.refine(try heard.fundamental()) }
  if found.is_clear(heard) { found } else { none }
}

// Looks near `period` for a note that's exact, either alone or with one string canceled.
pub fn exactly_near(sound: Sound, period: F64) -> Note? {
  Sound { history, whole, noise } = sound
  if follow_period(whole, period) is some(dip) and (Note { dip }).is_exact(noise) {
    return Note { dip }
  }

  // Canceling the note shows the string's period, and canceling that shows the note's more closely.
  var found = Note { dip: Dip { period: try Period.of(period), misfit: 1.0 } }
  for _ in 0..3 {
    under = Wave.without(history, found.dip.period)
    ringing = under.refine(try under.fundamental()).period
    rest = Wave.without(history, ringing)
    if rest.power < 0.005 * whole.power { return none }
    found = Note { dip: try follow_period(rest, found.dip.period), ringing }
  }

  if found.is_exact(noise) { found } else { none }
}

// Looks near `period` for a note in a crowd of strings. It's given up once it has faded so far into
// them that what's measured might be theirs.
pub fn among(crowd: Crowd, now: Spectrum, period: F64) -> Note? {
  frequency = try partials.measure(now, frequency_of(period), crowd.overlaps)
  powers = spectrum.powers_of(now)
  share = spectrum.harmonics(powers, frequency) / spectrum.total(powers)
  if not share > 0.25 * crowd.first_share { return none }

  // With this misfit, the confidence is the note's share of the sound.
  dip = Dip { period: try Period.of(period_of(frequency)), misfit: faint_misfit * (1.0 - share) }
  if dip.period >= shortest_note { Note { dip, crowd } } else { none }
}
