// Watches the newest note for a slide. Following one takes a spectrum on every frame, so that's
// only done from the first sign of a slide until the note is at rest.

import ./finger { Finger, cents_over, least_move }
import ./intake { rate }
import ./note { Note }
import ./predictor { Errors }
import ./sound { Sound }
import ./spectrum { frequency_of, powers_of }
import ./strikes { Strikes }
import ./strings { OlderStrings }

pub type SlideWatch {
  // There's a finger for as long as the note may be sliding. `unmoved` is the note before that.
  finger: Finger? = none,
  unmoved: Note? = none,
}

pub fn SlideWatch.new() -> SlideWatch { SlideWatch {} }

pub fn SlideWatch.start_note(edit self, found: Note) { @unmoved = found }

pub fn SlideWatch.is_following(self) -> Bool { @finger is not none }

pub fn SlideWatch.stop_following(edit self) { @finger = none }

// Call this on each frame, before `follow`. It starts to follow the `last` note if that may have
// moved. `reading` is the needle's pitch.
pub fn SlideWatch.look_for_start(
  edit self,
  sound: Sound,
  last: Note,
  reading: F64?,
  strikes: Strikes,
  strings: OlderStrings,
  errors: Errors,
  has_attack: Bool,
) {
  // The first reading of a note among others is rough, so settling from there is no move.
  if strikes.has_just_judged() and @unmoved?.crowd is not none { @unmoved = last }
  if @is_following() { return }

  unmoved = @unmoved else return
  may_have_left = if strikes.is_pending() {
    strikes.has_just_settled(is_read: not has_attack)
      and (has_moved(last, unmoved) or errors.linger())
  } else {
    reading is not none
      and not has_attack
      and (has_moved(last, unmoved) or (strings.are_ringing and fits_worse(last, unmoved)))
  }

  if not may_have_left { return }

  // The needle trails the note by about as much as this spectrum does.
  before = powers_of(spectrum.of(sound.history, frames_ago: 3))
  rough = reading.map(hz => frequency_of(F64(rate) / hz)) else unmoved.frequency()
  @finger = finger.find(before, strings.older, rough, unmoved.crowd, sound.noise)
  @unmoved = last
}

// The strings' beating shakes the pitch that's measured among them.
fn has_moved(last: Note, unmoved: Note) -> Bool {
  moved = cents_over(last.frequency(), unmoved.frequency()).abs()
  moved > least_move * if last.crowd is none { 1.0 } else { 2.0 }
}

// The reading may stay with the partials of a string, and only fit worse.
fn fits_worse(last: Note, unmoved: Note) -> Bool {
  worse_by = if last.crowd is none { 0.02 + unmoved.dip.misfit } else { 0.05 }
  last.dip.misfit > unmoved.dip.misfit + worse_by
}

pub type Motion = still | sliding

// Follows the `last` note through this frame, or stops if it's lost or has come to rest.
pub fn SlideWatch.follow(
  edit self,
  sound: Sound,
  last: Note,
  strikes: Strikes,
  strings: OlderStrings,
  errors: Errors,
) -> Motion {
  edit moving = @finger else return :still
  heard = powers_of(spectrum.of(sound.history))
  if moving.follow(heard, strings.older, sound.noise) {
    (is_struck, is_alone) = (strikes.is_pending(), not strings.are_ringing)
    if moving.is_sliding(errors.persistence(), is_struck, is_alone) { return :sliding }
    if not (is_struck or is_alone)
        and moving.has_left(moving.frequency, heard, strings.older, sound.noise) {
      return :sliding
    }

    is_over = if is_struck { strikes.is_due() } else { moving.is_at_rest() }
    if not is_over { return :still }
  }

  (@finger, @unmoved) = (none, last)
  :still
}

// Returns where a sliding note is, if it can be made out. `held` is where the correlation has
// followed it to.
pub fn SlideWatch.measure(self, sound: Sound, held: Note?, strings: OlderStrings) -> Note? {
  moving = try @finger
  if held is some(it) and moving.confirms(it, not strings.are_ringing, sound.noise) {
    held
  } else {
    moving.measure(sound, strings.older)
  }
}

// Returns whether a note that the correlation found can't be the one that's being followed.
pub fn SlideWatch.rules_out(self, found: Note) -> Bool { @finger?.rules_out(found) == true }
