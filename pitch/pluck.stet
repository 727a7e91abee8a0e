// Works out which note a strike added, what became of the earlier one, and so what rings under the
// new one. Frequencies are in the spectrum's bins.

import ./forecast { Outcome }
import ./note { Note }
import ./spectrum { Powers, is_harmonic, period_of }
import ./strikes { Strike }
import ./wave { is_within }

// Returns the new note's rough frequency, or none for a click or a damping. For a new note, it
// brings the `older` partials up to date. `exact` is the correlation's note, if that fits exactly.
pub fn account_for(
  edit outcome: Outcome,
  edit older: Powers,
  strike: Strike,
  exact: Note?,
  noise: F64,
) -> F64? {
  likely = exact?.frequency()
  outcome.discount_uncovered(strike.earlier?.frequency(), older)
  earlier = strike.earlier?.frequency() else {
    first = try plucked_note(outcome, none, likely, noise)
    older = outcome.left_ringing(none, older)
    return first
  }

  // A stroke that falls in step with the last one seems to add next to nothing.
  has_stopped = outcome.has_stopped(earlier)
  is_in_step = strike.is_quick and not has_stopped and outcome.new_share() < 0.02
  var plucked = earlier, ended: F64? = none
  if not is_in_step { plucked = try plucked_note(outcome, earlier, likely, noise) }

  // When it adds only a little, the forecast's errors are a large part of that.
  if strike.is_quick and outcome.is_phantom_under(earlier, plucked) { plucked = earlier }

  if outcome.is_plucked_again(earlier, plucked, strike.is_quick) {
    outcome.renew(earlier, older)
    plucked = outcome.new_note_near(earlier)
  } else if strike.is_quick and outcome.has_stopped_under(earlier, plucked) {
    // The forecast's errors may have hidden the new note's odd harmonics.
    outcome.renew(earlier, older)
    plucked = outcome.new_note(likely)
  } else if has_stopped or (strike.is_quick and not outcome.has_rung_on(earlier, older)) {
    if not may_ring_on(outcome, older, earlier, plucked, exact) { ended = earlier }
  }

  older = outcome.left_ringing(ended, older)
  plucked
}

// Returns whether the `earlier` note may still ring, though its forecast didn't come true.
fn may_ring_on(outcome: Outcome, older: Powers, earlier: F64, plucked: F64, exact: Note?) -> Bool {
  // A note that's plucked beside a string spoils the forecast of the partials that they share. So
  // the string still rings if the rest of its partials do, or if the correlation had to cancel it.
  is_heard = (not outcome.has_stopped(earlier) and outcome.has_rung_on(earlier, older, plucked))
    or (exact?.ringing is some(it) and is_within(it, period_of(earlier), 0.02))

  // A string whose partials are all the new note's too may only have been canceled by it.
  is_heard or is_harmonic(earlier, plucked)
}

// Returns the rough frequency of the note that the strike seems to have added, if it added one.
fn plucked_note(outcome: Outcome, earlier: F64?, likely: F64?, noise: F64) -> F64? {
  if not outcome.new_share() > 0.003 + noise { return none }

  plucked = outcome.new_note(likely)
  own = earlier else return plucked
  has_stopped = outcome.has_stopped(own)
  if not has_stopped
      and outcome.new_share() < 0.03 + noise
      and outcome.explained_by(plucked) < 0.7 {
    return none
  }

  // Damping a note uncovers the partials that a ringing string shared with it, which seem new. So
  // does an overtone that a second pluck has made a little louder.
  least = if has_stopped { 0.2 } else { 0.02 }
  if is_harmonic(plucked, own) and outcome.new_share_of(plucked) < least { none } else { plucked }
}
