// Keeps each strike from when it's noticed until it's due to be judged, 90 ms later.

import ./attack { Onset, frames_to_settle }
import ./forecast { Forecast, frames_ahead }
import ./intake { History }
import ./note { Note }
import ./predictor { is_sudden }

// Strikes that are closer together than this are most often of the same note.
pub const quick_frames = 22

// A pluck, a click or the damping of a string, which has yet to be judged.
pub type Strike {
  pub readonly forecast: Forecast,
  // The note that was being read before it.
  pub readonly earlier: Note?,
  // Whether it came before the last one could be judged.
  pub readonly is_tremolo: Bool,
  // Whether it came within `quick_frames` of the last one.
  pub readonly is_quick: Bool,
  // Whether it was faint, and the earlier note has been followed right through it.
  pub readonly is_unbroken: Bool = true,
  // Whether the earlier note went on just as it would have without it.
  pub readonly is_click: Bool = false,
  pub readonly age: Int = 0,
  // The same, but counted from the first of the strikes that came before any could be judged.
  first_age: Int,
} where 0 <= age <= frames_ahead, 0 <= first_age <= frames_ahead

fn Strike.aged(self) -> Strike? {
  if @age == frames_ahead { return none }
  Strike { ..self, age: @age + 1, first_age: min(@first_age + 1, frames_ahead) }
}

pub type Strikes {
  pub readonly pending: Strike? = none,
  pub readonly frames_since_last: Int = quick_frames,
  last_onset: Onset = :steady,
  // An onset that has been put off for a frame.
  waiting: Onset = :steady,
} where 0 <= frames_since_last <= quick_frames

pub fn Strikes.new() -> Strikes { Strikes {} }

// Call this on each frame, and pass the onset that it returns to `watch`. At ten plucks a second,
// one may be noticed just as the last is to be judged. Over ringing strings it's then put off for a
// frame, so that the verdict isn't lost.
pub fn Strikes.put_in_turn(
  edit self,
  onset: Onset,
  is_aftershock: Bool,
  are_ringing: Bool,
) -> Onset {
  // A vibrato that begins with its pluck would otherwise take that pluck's place before its
  // verdict.
  if is_aftershock and @pending is some(it) and 5 <= it.age < frames_ahead { return :steady }

  if are_ringing and @pending?.age == frames_ahead - 1 {
    @waiting = onset
    return :steady
  }

  waiting = replace(edit @waiting, :steady)
  if waiting is :struck or onset is :steady { waiting } else { onset }
}

// Call this on each frame. `sounding` is the note that's being read.
pub fn Strikes.watch(edit self, history: History, onset: Onset, sounding: Note?) {
  @pending = @pending?.aged()
  @frames_since_last = min(@frames_since_last + 1, quick_frames)

  // One pluck is often noticed in several frames running.
  is_new = replace(edit @last_onset, onset) is :steady and onset is not :steady
  if is_new and (@pending is none or is_sudden(history)) {
    @pending = Strike {
      forecast: Forecast(history),
      earlier: sounding else @pending?.earlier,
      is_tremolo: @pending is not none,
      is_quick: replace(edit @frames_since_last, 0) < quick_frames,
      first_age: @pending?.first_age else 0,
    }
  }

  if onset is :struck or sounding is none { @mark_broken() }
}

// Call this once the earlier note can't be followed through the strike.
pub fn Strikes.mark_broken(edit self) {
  if edit @pending is some(it) { it.is_unbroken = false }
}

// Call this on each frame of an attack, with whether that has turned out to be only a click.
pub fn Strikes.mark_click(edit self, is_click: Bool) {
  if edit @pending is some(it) { it.is_click = is_click }
}

// Call this if the note that was being read has turned out to be another, which is the `real` one.
pub fn Strikes.correct(edit self, real: Note) {
  if edit @pending is some(it) { it.earlier = real }
}

pub fn Strikes.is_pending(self) -> Bool { @pending is not none }

pub fn Strikes.is_due(self) -> Bool { @pending?.age == frames_ahead }

// Call this once a strike that's due has been judged, or has turned out to be only a slide.
pub fn Strikes.drop_if_due(edit self) {
  if @is_due() { @pending = none }
}

// Returns whether a faint strike has just spoiled the note, which is now `held`. Over ringing
// strings, a pluck does that, and a slide doesn't.
pub fn Strikes.has_spoiled(self, held: Note?, noise: F64) -> Bool {
  is_clean = held is some(it) and it.dip.misfit <= 0.03 + noise
  @pending?.is_unbroken == true and not is_clean
}

// Returns whether the earlier note's reading may stand in until a strike is judged. It may if the
// strike has had time to pass, and the last one was judged, so that the reading isn't stale.
pub fn Strikes.may_hold(self) -> Bool {
  @pending is some(it) and it.age >= frames_to_settle and not it.is_tremolo
}

// Returns whether a strike on a note that was being read has just had time to pass. A slide may be
// noticed again and again, so it's timed from the first, unless a note `is_read` in between.
pub fn Strikes.has_just_settled(self, is_read: Bool) -> Bool {
  strike = @pending else return false
  strike.earlier is not none
    and (strike.first_age == frames_to_settle or (is_read and strike.age == frames_to_settle))
}

// Returns whether the last strike was due to be judged a frame or two ago.
pub fn Strikes.has_just_judged(self) -> Bool {
  @pending is none and frames_ahead < @frames_since_last <= frames_ahead + 2
}
