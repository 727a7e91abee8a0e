// A pitch tracker for an oud tuner's firmware, which measures each note against a maqam.

must only panic explicitly

import ./maqam { Cents }
import ./pitch/course { Course }
import ./pitch/intake { Intake, SampleRate }
import ./pitch/needle { Hz }
import ./pitch/slow { SlowNeedle }
import ./pitch/tracker { Pitch, Tracker }

export const min_sample_rate = intake.min_sample_rate
export const max_sample_rate = intake.max_sample_rate

// What was wrong with a call's arguments.
pub type Problem =
  // The sample rate is outside `min_sample_rate` to `max_sample_rate`.
  | bad_sample_rate
  // The tonic isn't a number from 20 to 20,000 Hz.
  | bad_tonic
  // The table is empty.
  | no_degrees
  // The table's entry at this index isn't a number from -12,000 to 12,000 cents.
  | bad_degree(Size)

// The note that's sounding.
pub data Reading {
  // The index in the table of the nearest degree.
  degree: Size,
  // How many octaves the note is above that entry, or below it if negative.
  octave: Int,
  // How far the note is from the degree. Positive is sharp, and negative is flat.
  cents: F64,
  // The note's fundamental frequency.
  hz: F64,
  // How sure the pitch is, from 0 for a note that's barely above the noise to 1 for a clean one.
  confidence: F64,
}

// One string of a pair.
pub data StringPitch {
  // How far it is from the degree and octave that the reading names, even if it's nearer another.
  // Positive is sharp, and negative is flat.
  cents: F64,
  // Its fundamental frequency.
  hz: F64,
}

pub data Strings { lower: StringPitch, upper: StringPitch }

// How the two strings of the note that's sounding stand.
pub type Pair =
  // There's no reading.
  | no_note
  // It's too soon after the pluck, or the sound isn't clear enough.
  | cannot_tell
  // They're in tune with each other, or there's only one.
  | together
  // They're out of tune with each other.
  | apart(Strings)

// All of the tuner's state. It holds no pointers and needs no freeing, so it can be a static. It
// has to come from `Tuner.new` before it's used, since one that's all zeros isn't a tuner.
pub type Tuner {
  intake: Intake,
  tracker: Tracker = Tracker(),
  pitch: Pitch? = none,
  course: Course = Course(),
  // The slow needle runs whether or not it's shown, so that it's ready when the switch is flipped.
  slow_needle: SlowNeedle = SlowNeedle(),
  slow_pitch: Pitch? = none,
  is_slow: Bool = false,
}
  // Either needle has a reading when the other does, and is just as sure.
  claim (@slow_pitch is none) == (@pitch is none) and @slow_pitch?.confidence == @pitch?.confidence

// Makes a tuner for a microphone that gives `sample_rate` samples a second.
export fn Tuner.new(sample_rate: Int) -> Tuner fails Problem {
  claim never panics
  claim never allocates
  claim if 8_000 <= sample_rate <= 192_000 { succeeds } else { fails :bad_sample_rate }
  claim if succeeds { not result.is_slow }

  Tuner { intake: Intake(SampleRate.of(sample_rate) else fail :bad_sample_rate) }
}

// Takes the next block of mono audio, of any size. How the audio is cut up makes no difference.
export fn Tuner.listen(edit self, samples: [i16]) {
  claim never panics
  claim never allocates
  claim terminates
  claim identical(self, after_each(old self, samples))

  for sample in samples { @hear(sample) }
}

fn Tuner.hear(edit self, sample: i16) {
  if not @intake.push(sample) { return }

  history = @intake.history()
  @pitch = @tracker.step(history)
  @course.step(history, @pitch?.hz, @tracker)
  @slow_pitch = @slow_needle.step(@pitch, @tracker.has_begun, @tracker.are_ringing())
}

// Turns the slow needle on or off. While it's on, `read` gives the note's mean pitch over the last
// half second, which is the middle of a vibrato. A new note starts the mean afresh. It's off at
// first, and may be flipped at any time: the next answer is as if it had always been that way.
export fn Tuner.set_slow_needle(edit self, is_on: Bool) {
  claim never panics
  claim never allocates
  claim identical(self, with_switch(old self, is_on))

  @is_slow = is_on
}

fn Tuner.shown(self) -> Pitch? {
  if @is_slow { @slow_pitch } else { @pitch }
}

// Measures the note that's sounding against a maqam, or gives none if there's no note. `degrees`
// are in cents above the tonic, in any order, and repeat at each octave. The answer changes once in
// 10 ms of audio, and the maqam may differ from one call to the next.
export fn Tuner.read(self, tonic_hz: F64, degrees: [F64]) -> Reading? fails Problem {
  claim never panics except [cents_above]
  claim never allocates
  claim terminates

  // Every sensible maqam is accepted, and then every note that was heard gets a reading.
  claim succeeds
    == (20.0 <= tonic_hz <= 20_000.0
      and degrees.size > 0
      and every cents in degrees { -12_000.0 <= cents <= 12_000.0 })
  claim if succeeds { (result is none) == (@pitch is none) }

  // A refusal names the first thing that's wrong, so that she's sent to mend the right one.
  claim (fails :bad_tonic) == not 20.0 <= tonic_hz <= 20_000.0
  claim (fails :no_degrees) == (20.0 <= tonic_hz <= 20_000.0 and degrees.size == 0)
  claim if fails { never fails :bad_sample_rate }
  claim if fails :bad_degree(at) {
    at < degrees.size
      and not -12_000.0 <= degrees[at] <= 12_000.0
      and every cents in degrees[..at] { -12_000.0 <= cents <= 12_000.0 }
  }

  // The switch chooses which pitch is shown, and doesn't change how sure it is.
  claim if succeeds and result is some(reading) {
    reading.hz == (if @is_slow { @slow_pitch?.hz } else { @pitch?.hz })
      and reading.confidence == @pitch?.confidence
  }

  // The reading is the note's true distance from the degree that it names, and none is nearer.
  claim if succeeds and result is some(reading) and @shown() is some(pitch) {
    reading.hz == pitch.hz
      and reading.confidence == pitch.confidence
      and 0.0 <= reading.confidence <= 1.0
      and maqam.is_nearest(
        cents_above(pitch.hz, tonic_hz),
        degrees,
        reading.degree,
        reading.octave,
        reading.cents,
      )
  }

  // Of two degrees that are as near, the earlier wins.
  claim if succeeds and result is some(reading) and @shown() is some(pitch) {
    maqam.wins_any_tie(cents_above(pitch.hz, tonic_hz), degrees, reading.degree, reading.octave)
  }

  if not 20.0 <= tonic_hz <= 20_000.0 { fail :bad_tonic }
  if degrees.is_empty() { fail :no_degrees }
  if degrees.find_where(cents => not maqam.is_degree(cents)) is some(at) { fail :bad_degree(at) }

  pitch = try @shown()
  place = maqam.place(cents_above(pitch.hz, tonic_hz), degrees)
  Reading {
    degree: place.degree,
    octave: place.octave,
    cents: place.cents,
    hz: pitch.hz,
    confidence: pitch.confidence,
  }
}

// Says whether the two strings of the note that `read` gives are in tune with each other. It takes
// the same maqam, and refuses the same ones. The answer takes up to 0.8 s to come after a pluck.
export fn Tuner.read_pair(self, tonic_hz: F64, degrees: [F64]) -> Pair fails Problem {
  claim never panics except [cents_above]
  claim never allocates
  claim terminates

  // It refuses just what `read` does, in the same way.
  claim succeeds
    == (20.0 <= tonic_hz <= 20_000.0
      and degrees.size > 0
      and every cents in degrees { -12_000.0 <= cents <= 12_000.0 })
  claim (fails :bad_tonic) == not 20.0 <= tonic_hz <= 20_000.0
  claim (fails :no_degrees) == (20.0 <= tonic_hz <= 20_000.0 and degrees.size == 0)
  claim if fails { never fails :bad_sample_rate }
  claim if fails :bad_degree(at) {
    at < degrees.size
      and not -12_000.0 <= degrees[at] <= 12_000.0
      and every cents in degrees[..at] { -12_000.0 <= cents <= 12_000.0 }
  }

  // There's no note exactly when there's no reading, and otherwise the maqam doesn't sway the
  // answer.
  claim if succeeds { (result is :no_note) == (@pitch is none) }
  claim if succeeds and @pitch is some(pitch) {
    match @course.standing(pitch.hz) {
      :unclear => result is :cannot_tell
      :together => result is :together
      :apart(split) =>
        result is :apart(it) and it.lower.hz == split.lower and it.upper.hz == split.upper
    }
  }

  // Both strings are measured from the reading's degree and octave.
  claim if succeeds and result is :apart(it) {
    it.lower.hz < it.upper.hz
      and @read(tonic_hz, degrees) is some(reading)
      and is_measured_from(it.lower, tonic_hz, degrees[reading.degree], reading.octave)
      and is_measured_from(it.upper, tonic_hz, degrees[reading.degree], reading.octave)
  }

  reading = @read(tonic_hz, degrees) else return :no_note

  // A pair is judged at the pitch that's sounding now, which the slow needle may be far behind.
  sounding = @pitch else return :no_note
  match @course.standing(sounding.hz) {
    :unclear => :cannot_tell
    :together => :together
    :apart(split) => :apart(Strings {
      lower: string_pitch(split.lower, tonic_hz, degrees[reading.degree], reading.octave),
      upper: string_pitch(split.upper, tonic_hz, degrees[reading.degree], reading.octave),
    })
  }
}

fn string_pitch(hz: Hz, tonic_hz: Tonic, degree: Cents, octave: Int) -> StringPitch {
  proved require -20 <= octave <= 20

  claim result.hz == hz and is_measured_from(result, tonic_hz, degree, octave)

  StringPitch { cents: maqam.cents_from(cents_above(hz, tonic_hz), degree, octave), hz }
}

spec fn is_measured_from(string: StringPitch, tonic_hz: Tonic, degree: F64, octave: Int) -> Bool {
  hz = Hz.of(string.hz) else return false
  maqam.is_distance(cents_above(hz, tonic_hz), degree, octave, string.cents)
}

type Tonic = F64 where 20.0 <= it <= 20_000.0

fn cents_above(hz: Hz, tonic_hz: Tonic) -> Cents {
  Cents.of(1200.0 * (hz / tonic_hz).log2())
    else panic("any note is within ten octaves of any tonic")
}

// The tuner as it would be if it were given these samples one at a time.
spec fn after_each(tuner: Tuner, samples: [i16]) -> Tuner {
  last = samples.last() else return tuner
  after_one(after_each(tuner, samples[..samples.size - 1]), last)
}

fn after_one(take tuner: Tuner, sample: i16) -> Tuner {
  var after = tuner
  after.hear(sample)
  after
}

// Two blocks leave the tuner just as one that holds them both would.
pub proof fn blocks_make_no_difference(tuner: Tuner, first: [i16], second: [i16]) {
  claim identical(after_each(after_each(tuner, first), second), after_each(tuner, first + second))

  if second.size > 0 {
    blocks_make_no_difference(tuner, first, second[..second.size - 1])
  }
}

spec fn with_switch(tuner: Tuner, is_on: Bool) -> Tuner { Tuner { ..tuner, is_slow: is_on } }

// Flipping the switch after some audio leaves the tuner just as flipping it before would have.
pub proof fn switch_has_no_past(tuner: Tuner, samples: [i16], is_on: Bool) {
  claim identical(
    with_switch(after_each(tuner, samples), is_on),
    after_each(with_switch(tuner, is_on), samples),
  )

  if samples.size > 0 {
    switch_has_no_past(tuner, samples[..samples.size - 1], is_on)
  }
}
