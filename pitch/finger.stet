// Follows a note that slides among ringing strings. The correlation loses such a note where it
// meets their partials, and the forecast takes it for a new pluck.

import ./note { Crowd, Note }
import ./sound { Sound }
import ./spectrum { Powers, harmonics, period_of, total }
import ./timbre { Timbre }
import ./wave

// Anything less than this, in cents, may be only a string's pull on the note.
pub const least_move = 8.0

// This many frames are remembered, which reaches back to a strike that's due to be judged.
const span = 10

// A strike can't be taken for a slide until the note has been followed for this many frames.
const frames_to_know_slide = 6

// The spectrum's window and the needle have both caught up with a note that's still for this long.
const frames_to_rest = 15

// This is just under G2, in the spectrum's bins.
const lowest_clear = 12.0

// How far the note `moved` in a frame, in cents, and how well it `fit`, as a share of how it
// usually does. `power` is the whole sound's.
type Frame { moved: F64 = 0.0, fit: F64 = 1.0, power: F64 }

pub type Finger {
  // Where the note is, in the spectrum's bins. This trails it by some 50 ms.
  pub readonly frequency: F64,
  timbre: Timbre,
  usual_fit: F64,
  frames: [Frame; span],
  age: Int = 0,
  // Its share of the sound when it began, as a `Crowd` counts it.
  first_share: F64,
  // These are in cents from where it was first found. `smooth` leaves out the strings' beating, and
  // `stop` is where that has been for `frames_still`.
  offset: F64 = 0.0,
  farthest: F64 = 0.0,
  smooth: F64 = 0.0,
  stop: F64 = 0.0,
  frames_still: Int = 0,
} where 0 <= age <= frames_to_know_slide, 0 <= frames_still <= frames_to_rest

// Finds the note near `rough`, unless it's too faint to follow. `older` is the most that other
// strings have of what's `heard`, and `noise` is the room's share.
pub fn find(heard: Powers, older: Powers, rough: F64, crowd: Crowd?, noise: F64) -> Finger? {
  timbre = Timbre(heard, older, rough)
  if not timbre.power() > (0.07 + 30.0 * noise) * total(heard) { return none }

  // In the bass, the spectrum runs a harmonic together with a partial that's a semitone away. A
  // timbre that fits better there is the string's.
  if crowd is not none and rough < lowest_clear {
    best = timbre.search(heard, older, rough, cents: 160.0)
    if cents_over(best, rough).abs() > 70.0 { return none }
  }

  frequency = timbre.search(heard, older, rough, cents: 35.0)
  Finger {
    frequency,
    timbre,
    usual_fit: timbre.compare(heard, older, frequency, speed: 0.0).fit,
    frames: [Frame { power: total(heard) }; span],
    first_share: crowd?.first_share else harmonics(heard, rough) / total(heard),
  }
}

// Call this on each frame. It returns false once the note has been stopped, or drowned by another
// or by the room.
pub fn Finger.follow(edit self, heard: Powers, older: Powers, noise: F64) -> Bool {
  if @timbre.power() < 20.0 * noise * total(heard) { return false }

  reach = 60.0 + 2.6 * @frames[span - 1].moved.abs()
  frequency = @timbre.search(heard, older, @frequency, reach)
  found = @timbre.compare(heard, older, frequency, @speed())
  if not (found.fit > 0.62 * @usual_fit and 0.2 < found.gain < 1.9) { return false }

  moved = cents_over(frequency, @frequency)
  for at in 1..span { @frames[at - 1] = @frames[at] }
  @frames[span - 1] = Frame { moved, fit: found.fit / @usual_fit, power: total(heard) }
  @timbre.adapt(found, heard, frequency)
  @usual_fit += 0.05 * (found.fit - @usual_fit)
  (@frequency, @age) = (frequency, min(@age + 1, frames_to_know_slide))

  @offset += moved
  @farthest = max(@farthest, @offset.abs())
  @smooth += 0.3 * (@offset - @smooth)
  @frames_still = min(@frames_still + 1, frames_to_rest)
  if (@smooth - @stop).abs() > 10.0 { (@stop, @frames_still) = (@smooth, 0) }
  true
}

pub fn Finger.is_at_rest(self) -> Bool { @frames_still == frames_to_rest }

// This is in cents a frame.
fn Finger.speed(self) -> F64 { (@frames[span - 1].moved + @frames[span - 2].moved) / 2.0 }

// Returns whether the note is sliding, or has only just stopped. A pluck near it moves it too, as
// the window passes from one to the other. `persistence` is that of the predictor's errors.
pub fn Finger.is_sliding(self, persistence: F64, is_struck: Bool, is_alone: Bool) -> Bool {
  if @farthest <= least_move or @is_at_rest() or (is_struck and @age < frames_to_know_slide) {
    return false
  }

  // The correlation can be left with a note that's alone, unless it may be uncovering a string.
  if is_alone and @smooth.abs() < 30.0 { return false }
  persistence > 0.22 or @has_glided(may_be_pluck: persistence <= 0.04)
}

// Returns whether the note has gone one way, and has neither changed its timbre nor got louder.
fn Finger.has_glided(self, may_be_pluck: Bool) -> Bool {
  var net = 0.0, path = 0.0
  for frame in @frames {
    if frame.fit < 0.82 or frame.power > 1.4 * @frames[0].power { return false }
    (net, path) = (net + frame.moved, path + frame.moved.abs())
  }

  if not net.abs() > max(10.0, 0.7 * path) { return false }
  if not may_be_pluck { return true }

  // A pluck's move is all in the middle frames. A slide was already under way, or still is.
  first = min(@frames[0].moved / net, @frames[1].moved / net)
  last = min(@frames[span - 2].moved / net, @frames[span - 1].moved / net)
  net.abs() > 75.0 and max(first, last) > 0.07
}

// Returns whether a note that the correlation found is too far from this one, as it moves, to be
// it.
pub fn Finger.rules_out(self, found: Note) -> Bool {
  @speed().abs() > 3.0 and not wave.is_within(found.frequency(), @frequency, 0.2)
}

// Returns whether most of what the strings can't account for is away from `frequency`. A soft note
// that has slid away leaves their partials there, which can be followed as if they were its own.
pub fn Finger.has_left(self, frequency: F64, heard: Powers, older: Powers, noise: F64) -> Bool {
  sure = spectrum.powers_beyond(heard, older)
  elsewhere = total(sure) - harmonics(sure, frequency)
  elsewhere > max(0.45 * total(sure), 0.15 * @timbre.power())
    and elsewhere > (0.02 + 2.0 * noise) * total(heard)
}

// Returns whether the note that the correlation has `held` is this one, and is clean enough to
// read. That's the better reading, since it doesn't trail.
pub fn Finger.confirms(self, held: Note, is_alone: Bool, noise: F64) -> Bool {
  (speed, ahead) = (@speed(), cents_over(held.frequency(), @frequency))
  if held.harmonic > 1 or (ahead - 3.0 * speed).abs() > 60.0 + 3.0 * speed.abs() { return false }

  // A note doesn't repeat exactly while it moves.
  may_be_rough = is_alone or (speed.abs() > 2.0 and held.ringing is not none)
  held.is_exact(noise) or (may_be_rough and held.dip.misfit < 0.02 + noise)
}

// Measures the note afresh, if it can be made out.
pub fn Finger.measure(self, sound: Sound, older: Powers) -> Note? {
  (now, period) = (spectrum.of(sound.history), period_of(@frequency))

  // Looking for one string to cancel is slow, and can't succeed until the note is still.
  var found: Note? = none
  if @frames_still % 5 == 4 { found = note.exactly_near(sound, period) }

  // A note that's softer than the strings is too easily lost among them on a long way.
  may_be_lost = @farthest > 80.0 and @timbre.power() < 0.35 * @frames[span - 1].power
  if found is none and not may_be_lost {
    crowd = Crowd { overlaps: @timbre.overlaps(older, @frequency), first_share: @first_share }
    found = note.among(crowd, now, period)
  }

  if @has_left((try found).frequency(), spectrum.powers_of(now), older, sound.noise) {
    none
  } else {
    found
  }
}

pub fn cents_over(frequency: F64, other: F64) -> F64 { 1200.0 * (frequency / other).log2() }
