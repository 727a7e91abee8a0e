// Gives the verdict on a strike, which picks the newest note out from among older strings.
//
// The correlation can't be left to do that. It may stay with an older string, or find the deep
// pitch at which several repeat together. So 90 ms after each strike, its answer is checked against
// what the strike added to the spectrum.

import ./forecast { Outcome }
import ./note { Crowd, Note }
import ./partials
import ./sound { Sound }
import ./spectrum { Spectrum, is_harmonic, period_of }
import ./strikes { Strike }
import ./wave { is_within }

pub type Verdict =
  // No older string rings, so the correlation can be left to itself.
  | alone
  // The spectrum has no better answer than the correlation's.
  | uncontested
  // This note was plucked, or has gone on through a click.
  | newest(Note)
  // That note can't be measured. This is its rough frequency, if it was plainly plucked.
  | lost(F64?)
  // The newest note was damped, and this is the loudest string that's left.
  | left(Note)
  // It was damped, and the correlation has only a pitch at which the others repeat together.
  | phantom

// All that's known of a strike when it's due. Frequencies are in the spectrum's bins.
pub data Evidence {
  strike: read Strike,
  sound: Sound,
  // The sound's spectrum, and how that compares with the strike's forecast.
  now: read Spectrum,
  outcome: read Outcome,
  // The note that the correlation points to.
  found: Note?,
  // The rough frequency of the note that the strike added, if it added one.
  plucked: F64?,
  // Whether older strings were known to ring until now.
  were_ringing: Bool,
}

// Returns whether enough of the forecast came true for that to be strings that rang on.
pub fn Evidence.shows_ringing(self) -> Bool {
  @outcome.ringing_share() > 0.0005 + 2.0 * @sound.noise
}

// Returns whether the strike neither added a note nor stopped one.
pub fn Evidence.shows_click(self) -> Bool {
  @plucked is none and (@strike.earlier is none or @unstopped() is not none)
}

fn Evidence.earlier(self) -> F64? { @strike.earlier?.frequency() }

// Returns the earlier note, unless the strike stopped it.
fn Evidence.unstopped(self) -> Note? {
  if @outcome.has_stopped(try @earlier()) { none } else { @strike.earlier }
}

pub fn Evidence.verdict(self) -> Verdict {
  if not @were_ringing and @is_still_alone() { return :alone }

  // In a tremolo, the forecast may have had the note in it already.
  if @is_slide() or (@strike.is_tremolo and @plucked is none) { return :uncontested }

  if @plucked is some(frequency) {
    @after_pluck(frequency)
  } else if @unstopped() is some(same) {
    @after_click(same)
  } else {
    @after_damping()
  }
}

// Returns whether there's still only one note, given that nothing rang under the earlier one. A
// pluck can match some of the forecast by chance, above all if it's of the same note.
fn Evidence.is_still_alone(self) -> Bool {
  if not @shows_ringing() { return true }

  // A beating pair may swell more than was forecast.
  earlier = @earlier()
  if @strike.is_click and earlier is some(it) and is_harmonic(@plucked else it, it) { return true }

  frequency = @plucked else return @unstopped() is not none
  if earlier is some(it) and is_within(frequency, it, 0.02) { return true }

  lone = if @found?.is_alone(@sound.history, @sound.noise) == true { @found } else { @unstopped() }
  own = lone?.frequency() else return false

  // Stopping the earlier note may have uncovered a string that rang at one of its overtones.
  was_hidden = earlier is some(it) and own > 1.5 * it and frequency > 1.5 * own
  has_rung = was_hidden or @outcome.has_rung_under(own, frequency)
  is_harmonic(frequency, own) and not (has_rung and @outcome.stands_out(frequency))
}

// Returns whether all that seems to have been plucked is the earlier note, on its way to the one
// that the correlation found.
fn Evidence.is_slide(self) -> Bool {
  if not @strike.is_unbroken { return false }

  from = @earlier() else return false
  to = @found?.frequency() else return false
  frequency = @plucked else return true

  // A note can't have been followed any further than this since the strike.
  if not is_within(to, from, 0.4) { return false }
  if 0.98 * min(from, to) <= frequency <= 1.02 * max(from, to) { return true }

  // A quick slide smears the spectrum.
  not is_within(to, from, 0.01) and not @outcome.stands_out(frequency)
}

fn Evidence.after_pluck(self, plucked: F64) -> Verdict {
  newest = confirmed(@outcome, plucked, @found, @sound)
    else uncrowded(@outcome, plucked, @sound)
    else crowded(@outcome, plucked, @earlier(), @now)
  if newest is some(it) { return :newest(it) }

  is_plain = @outcome.explained_by(plucked) > 0.7 and @outcome.new_share() > 0.05
  @unmeasured(if is_plain { plucked } else { none })
}

fn Evidence.after_click(self, same: Note) -> Verdict {
  newest = note.exactly_near(@sound, same.period())
    else note.among(same.crowd else Crowd {}, @now, same.period())
  if newest is some(it) { :newest(it) } else { @unmeasured(none) }
}

// A note that can't be measured is lost among the strings, if there really are any. A slide on a
// lone string can match a little of the forecast by chance.
fn Evidence.unmeasured(self, rough: F64?) -> Verdict {
  if not @were_ringing and @outcome.ringing_share() < 0.05 { :alone } else { :lost(rough) }
}

// When the newest note is damped, the reading goes back to the loudest string that's left.
fn Evidence.after_damping(self) -> Verdict {
  if note.exactly_near(@sound, period_of(@outcome.loudest())) is some(it) { return :left(it) }

  // Those strings may go on repeating together at the pitch of the one that was damped.
  if @found?.has_fundamental(@sound.history) == false { :phantom } else { :uncontested }
}

// Returns the correlation's note if it's the one that was plucked. Over one string, the correlation
// tells close notes apart better than the spectrum does.
fn confirmed(outcome: Outcome, plucked: F64, found: Note?, sound: Sound) -> Note? {
  exact = try found
  if not exact.is_exact(sound.noise) { return none }
  if is_within(exact.frequency(), plucked, 0.03) { return exact }

  // Canceling a string can cancel a thin note's odd harmonics too, or leave an older string.
  explained = outcome.explained_by(plucked)
  if not is_within(exact.frequency(), plucked, 0.12) and explained > 0.8 { return none }

  is_real =
    exact.harmonic == 1 and (exact.ringing is not none or exact.has_fundamental(sound.history))
  fits = outcome.explained_by(exact.frequency()) > max(0.8 * explained, 0.5)
  if is_real and fits { exact } else { none }
}

// Returns the note that was plucked, if it has no more than one string under it.
fn uncrowded(outcome: Outcome, plucked: F64, sound: Sound) -> Note? {
  if not outcome.explained_by(plucked) > 0.7 { return none }
  note.exactly_near(sound, period_of(plucked))
}

// Returns the note that was plucked, if it can be made out from the spectrum alone.
fn crowded(outcome: Outcome, plucked: F64, earlier: F64?, now: Spectrum) -> Note? {
  closer = try partials.measure(now, plucked, outcome.overlaps(plucked))
  is_again = earlier is some(it) and is_within(closer, it, 0.01) and not outcome.has_stopped(it)
  if not (is_again or outcome.stands_out(closer)) { return none }

  crowd = Crowd { overlaps: outcome.overlaps(closer), first_share: outcome.new_share_of(closer) }
  note.among(crowd, now, period_of(closer))
}
