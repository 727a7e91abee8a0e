// Keeps track of whether older strings ring under the newest note, and of what may be read over
// them. Most of that comes from the verdict on each strike.

import ./doubt { Doubt }
import ./forecast { frames_ahead }
import ./intake { History }
import ./note { Note }
import ./pluck
import ./sound { Sound }
import ./spectrum { Powers, period_of }
import ./strikes { Strike, quick_frames }
import ./verdict { Evidence, Verdict }
import ./wave { is_within }

// `rough` is its frequency, if it was plainly plucked, and only couldn't be measured.
type LostNote { rough: F64? = none }

pub type OlderStrings {
  pub readonly are_ringing: Bool = false,
  // The newest note, if it couldn't be made out. Anything that's found is then some other one.
  lost: LostNote? = none,
  // There's a doubt for as long as the last verdict may turn out to have been a dying sound's.
  pub readonly doubt: Doubt? = none,
  // Whether a strike was judged in the last frame, and had neither added a note nor stopped one.
  pub readonly was_click: Bool = false,
  // The most that the partials which ring under the newest note can have.
  pub readonly older: Powers = [0.0; spectrum.bins],
}

pub fn OlderStrings.new() -> OlderStrings { OlderStrings {} }

// Call this on each frame, with the strike that has yet to be judged.
pub fn OlderStrings.step(edit self, pending: Strike?) {
  (@doubt, @was_click) = (@doubt?.aged(), false)
  if pending?.age == 0 { @lost = none }

  // This is a little slower than a string fades. It stops short of the slow, subnormal numbers.
  for edit power in @older {
    power = if power > 0.001 { power * 0.98 } else { 0.0 }
  }
}

pub fn OlderStrings.fall_silent(edit self) { (@are_ringing, @lost) = (false, none) }

// Returns whether a note that the correlation found may be read, before any `pending` strike has
// been judged.
pub fn OlderStrings.admits(self, found: Note, pending: Strike?, sound: Sound) -> Bool {
  Sound { history, noise, .. } = sound
  if @lost is not none { return false }
  if not @are_ringing {
    return not (pending?.earlier is some(it) and may_be_neither(found, it, history, noise))
  }

  // With no strike to judge, the newest note has ended, and this has to be a string that's left.
  strike = pending else return found.dip.misfit <= 0.02 + noise and found.has_fundamental(history)

  // A tremolo may go on without ever leaving time for a verdict.
  if strike.is_tremolo { return found.has_fundamental(history) }

  earlier = strike.earlier else return false
  is_within(found.period(), earlier.period(), 0.01) and found.is_exact(noise)
}

// Call this with a new note. If a string had to be canceled to find it, that one is ringing.
pub fn OlderStrings.listen_under(edit self, found: Note) {
  if found.ringing is not none { @are_ringing = true }
}

// Returns whether `found` may be neither the `earlier` note nor a new one over it, but only a pitch
// at which the two repeat together. If it's real, it's read once the strike has been judged.
fn may_be_neither(found: Note, earlier: Note, history: History, noise: F64) -> Bool {
  if found.harmonic > 1 { return found.harmonic != earlier.harmonic }

  // The two may nearly repeat at a pitch that's close enough to one's partial to seem real.
  is_rough = found.ringing is none and found.dip.misfit > 0.06 + noise
  if is_rough and not is_within(found.period(), earlier.period(), 0.02) { return true }

  // A poor fit may be where the new note nearly repeats with a string that was hidden till now.
  is_under_earlier = found.period() > 1.5 * earlier.period() and earlier.is_harmonic_of(found)
  (is_under_earlier or found.dip.misfit > 0.03) and not found.has_fundamental(history)
}

// Call this in place of `judge`, on each frame in which the newest note is sliding. `found` is that
// note, if it can be made out. It isn't lost while there's a strike still to be judged.
pub fn OlderStrings.slide(edit self, found: Note?, is_strike_pending: Bool) {
  // The note may have uncovered a string that was in tune with it.
  if found?.ringing is not none or found?.crowd is not none { @are_ringing = true }
  @lost = if found is none and @are_ringing and not is_strike_pending { LostNote {} } else { none }
}

// Call this when a strike is due. `found` is the note that the correlation points to.
pub fn OlderStrings.judge(edit self, strike: Strike, sound: Sound, found: Note?) -> Verdict {
  now = spectrum.of(sound.history)
  var outcome = strike.forecast.compare(now, spectrum.of(sound.history, frames_ago: 2))
  exact = if found?.is_exact(sound.noise) == true { found } else { none }
  plucked = pluck.account_for(edit outcome, edit @older, strike, exact, sound.noise)
  evidence = Evidence { strike, sound, now, outcome, found, plucked, were_ringing: @are_ringing }
  verdict = evidence.verdict()

  @was_click = evidence.shows_click()
  @lost = if verdict is :lost(rough) { LostNote { rough } } else { none }
  @are_ringing = match verdict {
    :alone => false
    :newest(it) => evidence.shows_ringing() or it.ringing is not none
    :uncontested | :lost(_) | :left(_) | :phantom => evidence.shows_ringing()
  }

  // This strike may be only the echo of the last, whose doubt then stands.
  if verdict is :newest(it) and plucked is not none and @doubt?.is_of(it) != true {
    @doubt = Doubt(it, spectrum.powers_of(now), strike.earlier, strike.forecast.powers())
  }

  verdict
}

// Looking for one string to cancel is slow, so after its verdict a lost note is only sought this
// often. That's at 130, 170 and 210 ms. Another try would be too late, as the answer is due by 250.
const frames_between_seeks = 4

fn is_time_to_seek(frames_since_strike: Int) -> Bool {
  frames_ahead < frames_since_strike < quick_frames
    and (frames_since_strike - frames_ahead) % frames_between_seeks == 0
}

// Call this on each frame. It returns a note that couldn't be measured at its verdict, if it can be
// now that a knock or a damped note has died.
pub fn OlderStrings.seek(edit self, sound: Sound, frames_since_strike: Int) -> Note? {
  rough = try @lost?.rough
  if not is_time_to_seek(frames_since_strike) { return none }

  found = try note.exactly_near(sound, period_of(rough))
  @lost = none
  found
}
