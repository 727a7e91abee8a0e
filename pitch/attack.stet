// Notices a sudden change in the sound, and works out which note it has left sounding.

import ./intake { History, frame_size }
import ./note { Harmonic, Note, max_harmonic }
import ./wave { Dip, Period, Wave, overtone_margin, shortest_note }

// Listens for the moment when a note stops repeating. Loudness won't do for that, because a pair of
// strings swells as it beats, and a leap can be softer than the note that it ends.
pub type Onsets { recent_surprise: F64 = 0.0 }

pub fn Onsets.new() -> Onsets { Onsets {} }

// Returns whether the last frame broke suddenly with a note of the given period and power.
pub fn Onsets.is_struck(edit self, history: History, period: Period, power: F64) -> Bool {
  // Going back at least a frame compares all of this frame with sound from before it.
  lag = period * (F64(frame_size) / period).ceil()

  // Trying the lags around it as well keeps a slide from being a surprise.
  var surprise = F64.infinity(), change = [F32(0); frame_size]
  for step in -10..=10 {
    wave.subtract_echo(history, lag * (1.0 + 0.003 * F64(step)), edit change)
    surprise = min(surprise, wave.energy_of(change) / F64(frame_size))
  }

  usual = replace(edit @recent_surprise, max(surprise, @recent_surprise * 0.7))
  surprise > 3.0 * usual and surprise > 0.05 * power
}

// An attack is judged once the window has passed over it, and is forgotten if no note comes of it.
const frames_to_settle = 4
const frames_to_forget = 15

// A part of the sound with this share of its power is plainly there.
const plain_share = 0.1

// A pluck, or perhaps only a click, along with the sound and the note from just before it.
pub type Attack { before: Wave, pub readonly earlier: Note, age: Int = 0 }
  where 0 <= age <= frames_to_forget

pub fn Attack.new(before: Wave, earlier: Note) -> Attack { Attack { before, earlier } }

pub fn Attack.aged(self) -> Attack? {
  if @age < frames_to_forget { Attack { ..self, age: @age + 1 } } else { none }
}

// A second strike, such as the pluck that follows the pick's touch, is part of the same attack.
pub fn Attack.renewed(self) -> Attack { Attack { ..self, age: 0 } }

pub fn Attack.is_settled(self) -> Bool { @age >= frames_to_settle }

// Returns whether the attack added sound that's no harmonic of the earlier note. `held` is that
// note as it is `now`.
pub fn Attack.has_stranger(self, now: Wave, held: Note) -> Bool {
  foreign_before = @before.misfit_at(@earlier.dip.period) * @before.power
  held.dip.misfit > overtone_margin and held.dip.misfit * now.power > 2.0 * foreign_before
}

// Returns the note that's being played, given that the wave still repeats as `held` did.
pub fn Attack.choose_octave(self, now: Wave, held: Note) -> Note {
  harmonic = @played_harmonic(now, held.dip.period)
  if now.power_under(held.dip.period, harmonic) <= overtone_margin * now.power {
    if Period.of(held.dip.period / F64(harmonic)) is some(period) {
      return Note { ..held, dip: Dip { ..held.dip, period }, harmonic: 1 }
    }
  }

  Note { ..held, harmonic }
}

// The wave repeats at `period` as it did before. This returns which harmonic of it is now being
// played, judging by what became of the sound under each.
fn Attack.played_harmonic(self, now: Wave, period: Period) -> Harmonic {
  rings_on = @share_left(now, period)
  for harmonic in reverse 2..=max_harmonic {
    if period / F64(harmonic) < shortest_note { continue }

    (was_under, is_under) = (@under_before(harmonic), now.power_under(period, harmonic))
    margin = overtone_margin * now.power

    // If something new is under it, it's only an overtone.
    if is_under > was_under * rings_on + margin { continue }

    was_cut_off = is_under <= margin and was_under >= plain_share * @before.power
    was_plucked = now.power >= 1.5 * @before.power
    goes_on = harmonic == @earlier.harmonic and now.power >= 0.5 * @before.power
    if was_cut_off or was_plucked or goes_on { return harmonic }
  }

  1
}

// Returns the most of the earlier note's power that can still be ringing, from 0 to 1.
fn Attack.share_left(self, now: Wave, period: Period) -> F64 {
  var share = 1.0
  for harmonic in 2..=max_harmonic {
    was_under = @under_before(harmonic)
    if was_under > plain_share * @before.power {
      share = min(share, 1.2 * now.power_under(period, harmonic) / was_under)
    }
  }

  share
}

fn Attack.under_before(self, harmonic: Harmonic) -> F64 {
  @before.power_under(@earlier.dip.period, harmonic)
}
