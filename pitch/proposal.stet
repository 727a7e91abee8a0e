// Proposes the clear note that one frame's correlation points to, and counts the frames that agree.
//
// `heard` is always the sound less the string or the hum that's canceled under the last note, and
// `held` is that note, if it still fits.

import ./attack { Attack }
import ./note { Note }
import ./room { Room }
import ./sound { Sound }
import ./wave { Wave, is_within }

// With no attack, the `last` note keeps its octave for as long as it fits.
pub fn without_attack(last: Note?, sound: Sound, heard: Wave, held: Note?, room: Room) -> Note? {
  same = held else return search(sound, last, room)
  if same.is_clear(heard) { same } else { none }
}

// An attack may have brought another note, or another octave of the same one.
pub fn after_attack(attack: Attack, sound: Sound, heard: Wave, held: Note?, room: Room) -> Note? {
  if not attack.is_settled() { return none }

  same = held else return search(sound, attack.earlier, room)
  if attack.has_stranger(heard, same) {
    // The stranger may be only the tail of a knock.
    if not Wave.without(sound.history, same.dip.period).is_sustained() { return none }
    if search(sound, attack.earlier, room) is some(other) and not other.is_harmonic_of(same) {
      return other
    }
  }

  chosen = attack.choose_octave(heard, same)
  if chosen.is_clear(heard) { chosen } else { none }
}

// Looks for a clear note afresh, leaving out what the room could account for.
fn search(sound: Sound, last: Note?, room: Room) -> Note? {
  found = try note.search(sound.history, sound.whole, last)
  if room.hum is some(mains) and found.above_hum(sound, mains) is some(higher) { return higher }
  if room.has_pitch() { found.above_room(sound) } else { found }
}

// A note begins once this many frames in a row agree on it.
const frames_to_agree = 3

// The period that the latest frame proposed, and how many frames in a row have done so.
pub type Agreement { period: F64, frames: Int } where 1 <= frames <= frames_to_agree

// Returns how the `last` frame's agreement stands, now that this one has `found` a note.
pub fn Agreement.new(found: Note, last: Agreement?) -> Agreement {
  period = found.period()
  frames = if last is some(it) and is_within(period, it.period, 0.02) { it.frames + 1 } else { 1 }
  Agreement { period, frames: min(frames, frames_to_agree) }
}

pub fn Agreement.is_reached(self) -> Bool { @frames == frames_to_agree }
