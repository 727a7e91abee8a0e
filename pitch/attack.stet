// Notices a sudden change in the sound, and works out which note it has left sounding.

import ./intake { History, frame_size }
import ./note { Note, clear_misfit, faint_misfit, max_harmonic, max_slide }
import ./predictor { Errors, Prediction, carries_on, predict }
import ./room
import ./wave { Dip, Period, Wave, overtone_margin, shortest_note }

// Listens for the moment when a note stops repeating. Loudness won't do for that, because a pair of
// strings swells as it beats, and a leap can be softer than the note that it ends.
pub type Onsets {
  recent_surprise: F64 = 0.0,
  pub readonly errors: Errors = Errors(),
  // Whether the predictor was surprised by the last frame. A wide pair's beat may break with the
  // note's period, but it can still be predicted.
  pub readonly is_sudden: Bool = false,
}

pub fn Onsets.new() -> Onsets { Onsets {} }

pub type Onset =
  | steady
  // Something changed, which may be a soft pluck or only the start of a slide.
  | faint
  | struck

// Says whether the last frame broke suddenly with the note, whose power was `power`. While
// the note `may_be_sliding`, the predictor's error is kept for every frame.
pub fn Onsets.listen(
  edit self,
  history: History,
  last: Note,
  power: F64,
  is_sounding: Bool,
  is_ringing: Bool,
  may_be_sliding: Bool,
) -> Onset {
  // Going back at least a frame compares all of this frame with sound from before it.
  lag = whole_periods(last.dip.period, F64(frame_size))

  // Trying the lags around it as well keeps a slide from being a surprise.
  var surprise = F64.infinity(), change = [F32(0); frame_size]
  for step in -10..=10 {
    wave.subtract_earlier(history, lag * (1.0 + 0.003 * F64(step)), edit change)
    surprise = min(surprise, wave.energy_of(change) / F64(frame_size))
  }

  usual = replace(edit @recent_surprise, max(surprise, @recent_surprise * 0.7))

  // Ringing strings break with the note's period all the time, so then the predictor decides. It's
  // too slow to ask on every frame of a lone note, but a pair that beats may be far out of step
  // already when a soft pluck joins it. With no reading, what's sounding may not be the last note.
  may_have_changed = is_ringing
    or not is_sounding
    or (surprise > 2.0 * usual and surprise > 0.002 * power)
    or surprise > 0.05 * power
  latest = if may_have_changed or may_be_sliding { predict(history) } else { Prediction {} }
  @errors.add(latest.error)
  @is_sudden = may_have_changed and latest.is_sudden

  has_broken = surprise > 3.0 * usual and surprise > 0.05 * power
  if has_broken and not is_ringing {
    // A fan's swell breaks with the note too, but it's quiet and comes on gradually.
    is_abrupt = surprise > room.beyond_any_room or surprise > 8.0 * power or latest.is_sudden
    return if is_abrupt { :struck } else { :steady }
  }

  if not @is_sudden { return :steady }

  // A pluck can't break with a note that the sound had strayed from already.
  had_strayed = not is_sounding or (not is_ringing and usual > 0.05 * power)
  if has_broken or had_strayed or last.crowd is not none { :struck } else { :faint }
}

// Returns the first multiple of `period` that's at least `span`.
fn whole_periods(period: Period, span: F64) -> F64 {
  require 1.0 <= span <= 1000.0

  claim 0.0 <= result <= span + 305.0

  period * (span / period).ceil()
}

// An attack is judged once the window has passed over it, and is forgotten if no note comes of it.
pub const frames_to_settle = 4
const frames_to_forget = 15

// A pluck, or perhaps only a click, along with the sound and the note from just before it.
pub type Attack {
  before: Wave,
  pub readonly earlier: Note,
  age: Int = 0,
  // What the attack added to the sound, less what it cut off.
  change: Wave? = none,
  // Whether the sound went on just as it would have without the strike.
  pub readonly is_click: Bool = false,
} where 0 <= age <= frames_to_forget

pub fn Attack.new(before: Wave, earlier: Note) -> Attack { Attack { before, earlier } }

pub fn Attack.aged(self) -> Attack? {
  if @age < frames_to_forget { Attack { ..self, age: @age + 1 } } else { none }
}

// A second strike, such as the pluck that follows the pick's touch, is part of the same attack.
pub fn Attack.renewed(self) -> Attack { Attack { ..self, age: 0, is_click: false } }

// Call this on each frame. The change is measured as soon as it can be, before the earlier note has
// drifted out of step with itself.
pub fn Attack.measure_change(edit self, history: History) {
  if @age != frames_to_settle { return }

  // This reaches back to before the strike, even if that was noticed in two frames running.
  span = F64((frames_to_settle + 2) * frame_size)
  @change = Wave.without(history, whole_periods(@earlier.dip.period, span))
}

// Call this on each frame. A click has died away two frames after it was noticed, and the sound is
// then compared with how it was before. `noise` is the room's power.
pub fn Attack.listen_for_click(edit self, history: History, noise: F64) {
  period = @earlier.dip.period
  if @age == 2 {
    @is_click = carries_on(history, whole_periods(period, F64(4 * frame_size)), noise)
  }

  // A click can hide a pluck that comes soon after it, so the sound has to go on as smoothly.
  lag = whole_periods(period, F64(frame_size))
  has_passed = 2.0 * lag < F64(frame_size) * (F64(@age) - 1.5)
  if @is_click and has_passed { @is_click = carries_on(history, lag, noise) }
}

pub fn Attack.is_settled(self) -> Bool { @age >= frames_to_settle }

// Returns whether the attack added sound that's no harmonic of the earlier note. `held` is that
// note as it is `now`.
pub fn Attack.has_stranger(self, now: Wave, held: Note) -> Bool {
  foreign_before = @before.misfit_at(@earlier.dip.period) * @before.power
  held.dip.misfit > overtone_margin and held.dip.misfit * now.power > 2.0 * foreign_before
}

// Returns whether the earlier note is as large a part of the sound `now` as it was, give or take
// the beating of other strings. It is if it was plucked again, and isn't if it was damped.
pub fn Attack.has_kept_note(self, now: Wave) -> Bool {
  period = @earlier.dip.period
  now.misfit_at(period) < @before.misfit_at(period) + 0.25 and now.power > 0.4 * @before.power
}

// Returns whether the attack has left the sound far softer, or lastingly louder, as no click does.
pub fn Attack.has_changed_level(self, now: Wave) -> Bool {
  has_risen = now.power > 4.0 * @before.power and now.is_sustained()
  @is_settled() and (has_risen or now.power < @before.power / 16.0)
}

// Returns whether the attack has left nothing but a note that's too high to be read.
pub fn Attack.has_left_range(self, now: Wave) -> Bool {
  if not (@is_settled() and now.is_sustained()) { return false }
  if now.is_shrill() { return not @before.is_shrill() }

  // A high note's overtone may be out of range too, but that was most of the sound already.
  dip = now.fundamental() else return false
  dip.period < shortest_note
    and dip.misfit <= clear_misfit
    and (@before.near(dip.period, max_slide)?.misfit else 1.0) > faint_misfit
}

// Returns the note that's being played, given that the wave still repeats as `held` did.
pub fn Attack.choose_octave(self, now: Wave, held: Note) -> Note {
  margin = overtone_margin * now.power
  for harmonic in reverse 2..=max_harmonic {
    period = held.dip.period / F64(harmonic)
    if period < shortest_note { continue }

    was_under = @before.power_under(@earlier.dip.period, harmonic)
    is_under = now.power_under(held.dip.period, harmonic)

    // If the attack put anything new under this harmonic, it's only an overtone.
    if is_under > was_under + margin { continue }

    // She had leapt to it already, and hasn't damped it.
    goes_on = harmonic == @earlier.harmonic and now.power >= 0.5 * @before.power

    // A beating pair's overtone may be swelling, or its other harmonics dying, just as a click
    // comes.
    if @is_click and not goes_on and was_under < 0.3 * @before.power { continue }
    if is_under > margin {
      has_leapt = @only_added(now, period, was_under) and not @is_as_thin(now, was_under, is_under)
      if goes_on or has_leapt { return Note { ..held, harmonic } }
      continue
    }

    // It's alone. So is a faded note's overtone, but that was alone before, and is no louder now.
    // If the sound before wasn't the earlier note at all, it can't have been that one's overtone.
    was_alone =
      was_under < 0.06 * @before.power and @before.misfit_at(@earlier.dip.period) < faint_misfit
    if goes_on or not was_alone or now.power >= 1.25 * @before.power {
      return Note { ..held, dip: Dip { ..held.dip, period }, harmonic: 1 }
    }
  }

  Note { ..held, harmonic: 1 }
}

// Returns whether the attack added a note of this period, and left the sound under it ringing.
// Plucking the earlier note's own string again would have knocked that out of step.
fn Attack.only_added(self, now: Wave, period: F64, was_under: F64) -> Bool {
  // Damping a note changes the sound just as adding one does, but leaves it quieter.
  if now.power < 0.8 * @before.power { return false }

  change = @change else return false
  if change.power < 0.5 * @before.power or not change.is_sustained() { return false }

  // A dull bass note changes little over any short lag, but doesn't repeat there.
  if change.near(period, 0.1) is none { return false }

  // What rings on changes a little by itself, as it fades and as a pair of strings beats.
  drift = 0.25 * was_under / max(change.power, @before.power)
  change.misfit_at(period) <= drift + 2.0 * overtone_margin
}

// Returns whether a thin note has as much of its power under an overtone as it had. So little is
// there that a second pluck may seem to leave it alone, but a leap would have lessened its share.
fn Attack.is_as_thin(self, now: Wave, was_under: F64, is_under: F64) -> Bool {
  share = was_under / @before.power
  share < 0.6 and is_under / now.power > 0.75 * share
}
