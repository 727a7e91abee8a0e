// Notices a sudden change in the sound, and works out which note it has left sounding.

import ./intake { History, frame_size }
import ./wave { Dip, Period, Wave, is_within, overtone_margin, shortest_note }

// A note can leap to one of its own harmonics up to this one, which is three octaves.
const max_harmonic = 8
pub type Harmonic = Int where 1 <= it <= max_harmonic

// `dip` is the period of the whole sound. If the note was played over a lower one that still rings,
// such as its own octave, that's the lower one's period, and the note is its `harmonic`.
pub data Note { dip: Dip, harmonic: Harmonic = 1 }

pub fn Note.period(self) -> F64 { @dip.period / F64(@harmonic) }

// Listens for the moment when a note stops repeating. Loudness won't do for that, because a pair of
// strings swells as it beats, and a leap can be softer than the note that it ends.
pub type Onsets { recent_surprise: F64 = 0.0 }

pub fn Onsets.new() -> Onsets { Onsets {} }

// Returns whether the last frame broke suddenly with a note of the given period and power.
pub fn Onsets.is_struck(edit self, history: History, period: Period, power: F64) -> Bool {
  // Going back at least a frame compares all of this frame with sound from before it.
  lag = period * (F64(frame_size) / period).ceil()

  // Trying the lags around it as well keeps a slide from being a surprise.
  var surprise = F64.infinity(), change = [F32(0); frame_size]
  for step in -10..=10 {
    wave.subtract_echo(history, lag * (1.0 + 0.003 * F64(step)), edit change)
    surprise = min(surprise, wave.energy_of(change) / F64(frame_size))
  }

  usual = replace(edit @recent_surprise, max(surprise, @recent_surprise * 0.7))
  surprise > 3.0 * usual and surprise > 0.05 * power
}

// An attack is judged once the window has passed over it, and is forgotten if no note comes of it.
const frames_to_settle = 4
const frames_to_forget = 15

// A part of the sound with this share of its power is plainly there.
const plain_share = 0.1

// A pluck, or perhaps only a click, along with the sound and the note from just before it.
pub type Attack { before: Wave, note: Note, age: Int = 0 } where 0 <= age <= frames_to_forget

pub fn Attack.new(before: Wave, note: Note) -> Attack { Attack { before, note } }

pub fn Attack.aged(self) -> Attack? {
  if @age < frames_to_forget { Attack { ..self, age: @age + 1 } } else { none }
}

// A second strike, such as the pluck that follows the pick's touch, is part of the same attack.
pub fn Attack.renewed(self) -> Attack { Attack { ..self, age: 0 } }

// `held` is the earlier note, if the wave still repeats at its period.
pub fn Attack.identify(self, history: History, now: Wave, held: Note?) -> Note? {
  if @age < frames_to_settle { return none }

  dip = try now.fundamental()
  whole = held?.dip else return Note { dip }
  if dip.period > whole.period * 1.1 and @has_new_misfit(now, whole) {
    // What's new may be only the tail of a knock.
    return if Wave.without(history, whole.period).is_sustained() { Note { dip } } else { none }
  }

  harmonic = @played_harmonic(now, whole.period)
  is_alone = is_within(dip.period * F64(harmonic), whole.period, 0.02)
  if is_alone { Note { dip } } else { Note { dip: whole, harmonic } }
}

// Returns whether the attack added sound that isn't part of the earlier note.
fn Attack.has_new_misfit(self, now: Wave, whole: Dip) -> Bool {
  whole.misfit * now.power > 2.0 * @before.misfit_at(@note.dip.period) * @before.power
}

// The wave repeats at `period` as it did before. This returns which harmonic of it is now being
// played, judging by what became of the sound under each.
fn Attack.played_harmonic(self, now: Wave, period: Period) -> Harmonic {
  rings_on = @share_left(now, period)
  for harmonic in reverse 2..=max_harmonic {
    if period / F64(harmonic) < shortest_note { continue }

    (was_under, is_under) = (@under_before(harmonic), now.power_under(period, harmonic))
    margin = overtone_margin * now.power

    // If something new is under it, it's only an overtone.
    if is_under > was_under * rings_on + margin { continue }

    was_cut_off = is_under <= margin and was_under >= plain_share * @before.power
    was_plucked = now.power >= 1.5 * @before.power
    goes_on = harmonic == @note.harmonic and now.power >= 0.5 * @before.power
    if was_cut_off or was_plucked or goes_on { return harmonic }
  }

  1
}

// Returns the most of the earlier note's power that can still be ringing, from 0 to 1.
fn Attack.share_left(self, now: Wave, period: Period) -> F64 {
  var share = 1.0
  for harmonic in 2..=max_harmonic {
    was_under = @under_before(harmonic)
    if was_under > plain_share * @before.power {
      share = min(share, 1.2 * now.power_under(period, harmonic) / was_under)
    }
  }

  share
}

fn Attack.under_before(self, harmonic: Harmonic) -> F64 {
  @before.power_under(@note.dip.period, harmonic)
}
