// Keeps track of whether older strings are ringing, and picks each new note out from among them.
//
// The correlation can't be left to do that. It may stay with an older string, or find the deep
// pitch at which several repeat together. So 90 ms after each pluck, its answer is checked against
// what the pluck added to the spectrum.

import ./doubt { Doubt }
import ./forecast { Outcome }
import ./intake { History }
import ./note { Crowd, Note }
import ./partials
import ./sound { Sound }
import ./spectrum { Powers, Spectrum, is_harmonic, period_of }
import ./strikes { Strike }
import ./wave { is_within }

pub type Strings {
  pub readonly are_ringing: Bool = false,
  // The newest note couldn't be made out, so anything that's found is some other one.
  is_note_lost: Bool = false,
  // Its rough frequency, if it was plainly plucked, and only couldn't be measured.
  sought: F64? = none,
  // There's a doubt for as long as the last verdict may turn out to have been a dying sound's.
  pub readonly doubt: Doubt? = none,
  // Whether a strike was judged in the last frame, and had neither added a note nor stopped one.
  pub readonly was_click: Bool = false,
  // The most that the partials which ring under the newest note can have.
  pub readonly older: Powers = [0.0; spectrum.bins],
}

pub fn Strings.new() -> Strings { Strings {} }

// Call this on each frame, with the strike that has yet to be judged.
pub fn Strings.step(edit self, pending: Strike?) {
  (@doubt, @was_click) = (@doubt?.aged(), false)
  if pending?.age == 0 { @is_note_lost = false }

  // This is a little slower than a string fades. It stops short of the slow, subnormal numbers.
  for edit power in @older {
    power = if power > 0.001 { power * 0.98 } else { 0.0 }
  }
}

pub fn Strings.fall_silent(edit self) { (@are_ringing, @is_note_lost) = (false, false) }

// Returns whether a note that the correlation found may be read, before any `pending` strike has
// been judged.
pub fn Strings.admits(self, found: Note, pending: Strike?, sound: Sound) -> Bool {
  Sound { history, noise, .. } = sound
  if @is_note_lost { return false }
  if not @are_ringing {
    return not (pending?.earlier is some(it) and may_be_neither(found, it, history, noise))
  }

  // With no strike to judge, the newest note has ended, and this has to be a string that's left.
  strike = pending else return found.dip.misfit <= 0.02 + noise and found.has_fundamental(history)

  // A tremolo may go on without ever leaving time for a verdict.
  if strike.is_tremolo { return found.has_fundamental(history) }

  earlier = strike.earlier else return false
  is_within(found.period(), earlier.period(), 0.01) and found.is_exact(noise)
}

// Call this with a new note. If a string had to be canceled to find it, that one is ringing.
pub fn Strings.listen_under(edit self, found: Note) {
  if found.ringing is not none { @are_ringing = true }
}

// Returns whether `found` may be neither the `earlier` note nor a new one over it, but only a pitch
// at which the two repeat together. If it's real, it's read once the strike has been judged.
fn may_be_neither(found: Note, earlier: Note, history: History, noise: F64) -> Bool {
  if found.harmonic > 1 { return found.harmonic != earlier.harmonic }

  // The two may nearly repeat at a pitch that's close enough to one's partial to seem real.
  is_rough = found.ringing is none and found.dip.misfit > 0.06 + noise
  if is_rough and not is_within(found.period(), earlier.period(), 0.02) { return true }

  // A poor fit may be where the new note nearly repeats with a string that was hidden till now.
  is_under_earlier = found.period() > 1.5 * earlier.period() and earlier.is_harmonic_of(found)
  (is_under_earlier or found.dip.misfit > 0.03) and not found.has_fundamental(history)
}

// Call this in place of `judge`, on each frame in which the newest note is sliding. `found` is that
// note, if it can be made out. It isn't lost while there's a strike still to be judged.
pub fn Strings.slide(edit self, found: Note?, is_strike_pending: Bool) {
  // The note may have uncovered a string that was in tune with it.
  if found?.ringing is not none or found?.crowd is not none { @are_ringing = true }
  (@is_note_lost, @sought) = (found is none and @are_ringing and not is_strike_pending, none)
}

pub type Verdict =
  // The correlation can be left to itself.
  | uncontested
  | newest(Note)
  | no_note

// Call this when a strike is due. `found` is the note that the correlation points to.
pub fn Strings.judge(edit self, strike: Strike, sound: Sound, found: Note?) -> Verdict {
  Sound { history, noise, .. } = sound
  now = spectrum.of(history)
  var outcome = strike.forecast.compare(now, spectrum.of(history, frames_ago: 2))
  were_ringing = replace(edit @are_ringing, outcome.ringing_share() > 0.0005 + 2.0 * noise)
  earlier = strike.earlier?.frequency()
  exact = if found?.is_exact(noise) == true { found } else { none }
  plucked = @account_for_pluck(edit outcome, strike, exact, noise)
  @was_click = plucked is none and not (earlier is some(it) and outcome.has_stopped(it))
  if not were_ringing and not @are_ringing { return :uncontested }

  if not were_ringing {
    lone = if found?.is_alone(history, noise) == true { found?.frequency() } else { none }

    // A beating pair may swell more than was forecast.
    is_swell = strike.is_click and earlier is some(it) and is_harmonic(plucked else it, it)
    @are_ringing = not (is_swell or is_still_alone(outcome, earlier, plucked, lone))
    if not @are_ringing { return :uncontested }
  }

  if strike.is_unbroken and is_slide(outcome, earlier, plucked, found) { return :uncontested }

  var newest: Note? = none
  if plucked is some(frequency) {
    newest = confirmed(outcome, frequency, found, sound)
      else uncrowded(outcome, frequency, sound)
      else crowded(outcome, frequency, earlier, now)
  } else if strike.is_tremolo {
    // The forecast may have had the note in it already.
    return :uncontested
  } else if strike.earlier is some(it) and not outcome.has_stopped(it.frequency()) {
    newest = note.exactly_near(sound, it.period())
      else note.among(it.crowd else Crowd {}, now, it.period())
  } else {
    return after_damping(outcome, found, sound)
  }

  // A slide on a lone string can match a little of the forecast by chance.
  if newest is none and not were_ringing and outcome.ringing_share() < 0.05 {
    @are_ringing = false
    return :uncontested
  }

  @is_note_lost = newest is none
  is_plain = plucked is some(it) and outcome.explained_by(it) > 0.7 and outcome.new_share() > 0.05
  @sought = if is_plain { plucked } else { none }
  verdict = newest else return :no_note
  if verdict.ringing is not none { @are_ringing = true }

  // This strike may be only the echo of the last, whose doubt then stands.
  if plucked is not none and @doubt?.is_of(verdict) != true {
    @doubt = Doubt(verdict, spectrum.powers_of(now), strike.earlier, strike.forecast.powers())
  }

  :newest(verdict)
}

// Call this on each frame. It returns a note that couldn't be measured at its verdict, if it can be
// now that a knock or a damped note has died.
pub fn Strings.seek(edit self, sound: Sound, frames_since_strike: Int) -> Note? {
  is_time = frames_since_strike is 13 | 17 | 21
  if not (@is_note_lost and is_time) { return none }

  found = try note.exactly_near(sound, period_of(try @sought))
  @is_note_lost = false
  found
}

// Works out what became of the earlier note, and so what rings under the new one. Returns the new
// one's rough frequency, or none for a click or a damping. `exact` is the correlation's note, if
// that fits exactly.
fn Strings.account_for_pluck(
  edit self,
  edit outcome: Outcome,
  strike: Strike,
  exact: Note?,
  noise: F64,
) -> F64? {
  likely = exact?.frequency()
  outcome.discount_uncovered(strike.earlier?.frequency(), @older)
  earlier = strike.earlier?.frequency() else {
    first = try plucked_note(outcome, none, likely, noise)
    @older = outcome.left_ringing(none, @older)
    return first
  }

  // A stroke that falls in step with the last one seems to add next to nothing.
  has_stopped = outcome.has_stopped(earlier)
  is_in_step = strike.is_quick and not has_stopped and outcome.new_share() < 0.02
  var plucked = earlier, ended: F64? = none
  if not is_in_step { plucked = try plucked_note(outcome, earlier, likely, noise) }

  // When it adds only a little, the forecast's errors are a large part of that.
  if strike.is_quick and outcome.is_phantom_under(earlier, plucked) { plucked = earlier }

  if outcome.is_plucked_again(earlier, plucked, strike.is_quick) {
    outcome.renew(earlier, @older)
    plucked = outcome.new_note_near(earlier)
  } else if strike.is_quick and outcome.has_stopped_under(earlier, plucked) {
    // The forecast's errors may have hidden the new note's odd harmonics.
    outcome.renew(earlier, @older)
    plucked = outcome.new_note(likely)
  } else if has_stopped or (strike.is_quick and not outcome.has_rung_on(earlier, @older)) {
    // A note that's plucked beside a string spoils the forecast of the partials that they share. So
    // the string still rings if the rest of its partials do, or if the correlation had to cancel
    // it.
    is_heard = (not has_stopped and outcome.has_rung_on(earlier, @older, plucked))
      or (exact?.ringing is some(it) and is_within(it, period_of(earlier), 0.02))

    // A string whose partials are all the new note's too may only have been canceled by it.
    if not (is_heard or is_harmonic(earlier, plucked)) { ended = earlier }
  }

  @older = outcome.left_ringing(ended, @older)
  plucked
}

// Returns the rough frequency of the note that the strike seems to have added, if it added one.
fn plucked_note(outcome: Outcome, earlier: F64?, likely: F64?, noise: F64) -> F64? {
  if not outcome.new_share() > 0.003 + noise { return none }

  plucked = outcome.new_note(likely)
  own = earlier else return plucked
  has_stopped = outcome.has_stopped(own)
  if not has_stopped
      and outcome.new_share() < 0.03 + noise
      and outcome.explained_by(plucked) < 0.7 {
    return none
  }

  // Damping a note uncovers the partials that a ringing string shared with it, which seem new. So
  // does an overtone that a second pluck has made a little louder.
  least = if has_stopped { 0.2 } else { 0.02 }
  if is_harmonic(plucked, own) and outcome.new_share_of(plucked) < least { none } else { plucked }
}

// Returns whether there's still only one note, given that nothing rang under the `earlier` one. A
// pluck can match some of the forecast by chance, above all if it's of the same note. `lone` is the
// correlation's note, if that's the whole sound.
fn is_still_alone(outcome: Outcome, earlier: F64?, plucked: F64?, lone: F64?) -> Bool {
  held = if earlier is some(it) and not outcome.has_stopped(it) { it } else { none }
  frequency = plucked else return held is not none
  if earlier is some(it) and is_within(frequency, it, 0.02) { return true }

  own = lone else held else return false

  // Stopping the earlier note may have uncovered a string that rang at one of its overtones.
  was_hidden = earlier is some(it) and own > 1.5 * it and frequency > 1.5 * own
  has_rung = was_hidden or outcome.has_rung_under(own, frequency)
  is_harmonic(frequency, own) and not (has_rung and outcome.stands_out(frequency))
}

// Returns whether all that seems to have been plucked is the `earlier` note on its way to `found`.
fn is_slide(outcome: Outcome, earlier: F64?, plucked: F64?, found: Note?) -> Bool {
  from = earlier else return false
  to = found?.frequency() else return false
  frequency = plucked else return true

  // A note can't have been followed any further than this since the strike.
  if not is_within(to, from, 0.4) { return false }
  if 0.98 * min(from, to) <= frequency <= 1.02 * max(from, to) { return true }

  // A quick slide smears the spectrum.
  not is_within(to, from, 0.01) and not outcome.stands_out(frequency)
}

// Returns the correlation's note if it's the one that was plucked. Over one string, the correlation
// tells close notes apart better than the spectrum does.
fn confirmed(outcome: Outcome, plucked: F64, found: Note?, sound: Sound) -> Note? {
  exact = try found
  if not exact.is_exact(sound.noise) { return none }
  if is_within(exact.frequency(), plucked, 0.03) { return exact }

  // Canceling a string can cancel a thin note's odd harmonics too, or leave an older string.
  explained = outcome.explained_by(plucked)
  if not is_within(exact.frequency(), plucked, 0.12) and explained > 0.8 { return none }

  is_real =
    exact.harmonic == 1 and (exact.ringing is not none or exact.has_fundamental(sound.history))
  fits = outcome.explained_by(exact.frequency()) > max(0.8 * explained, 0.5)
  if is_real and fits { exact } else { none }
}

// Returns the note that was plucked, if it has no more than one string under it.
fn uncrowded(outcome: Outcome, plucked: F64, sound: Sound) -> Note? {
  if not outcome.explained_by(plucked) > 0.7 { return none }
  note.exactly_near(sound, period_of(plucked))
}

// Returns the note that was plucked, if it can be made out from the spectrum alone.
fn crowded(outcome: Outcome, plucked: F64, earlier: F64?, now: Spectrum) -> Note? {
  closer = try partials.measure(now, plucked, outcome.overlaps(plucked))
  is_again = earlier is some(it) and is_within(closer, it, 0.01) and not outcome.has_stopped(it)
  if not (is_again or outcome.stands_out(closer)) { return none }

  crowd = Crowd { overlaps: outcome.overlaps(closer), first_share: outcome.new_share_of(closer) }
  note.among(crowd, now, period_of(closer))
}

// When the newest note is damped, the reading goes back to the loudest string that's left.
fn after_damping(outcome: Outcome, found: Note?, sound: Sound) -> Verdict {
  loudest = period_of(outcome.loudest())
  if note.exactly_near(sound, loudest) is some(left) { return :newest(left) }

  // Those strings may go on repeating together at the pitch of the one that was damped.
  if found?.has_fundamental(sound.history) == false { :no_note } else { :uncontested }
}
