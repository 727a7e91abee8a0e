// Takes a second look at a note with the spectrum, if it was plucked over ringing strings.
//
// The verdict on a pluck comes while a knock, a damped note or an echo may still be dying, and
// their partials can pass for a lower note's. So those are watched, where no string hides them.

import ./forecast { frames_ahead }
import ./looks
import ./note { Crowd, Note }
import ./sound { Sound }
import ./spectrum { Powers, partial, period_of }
import ./timbre { Timbre }
import ./wave { is_within }

// The power at each of a note's first harmonics.
type Partials = [F64; 8]

pub type Doubt {
  frequency: F64,
  at_verdict: Partials,
  // These are from before the pluck, if it seemed to be of the same note again.
  before: Partials? = none,
  // The frames since the strike.
  age: Int = frames_ahead,
} where frames_ahead <= age <= looks.last_by_spectrum

pub fn Doubt.new(newest: Note, heard: Powers, earlier: Note?, before: Powers) -> Doubt {
  frequency = newest.frequency()
  var doubt = Doubt { frequency, at_verdict: partials_of(heard, frequency) }
  if earlier is some(it) and doubt.is_of(it) { doubt.before = partials_of(before, frequency) }
  doubt
}

fn partials_of(powers: Powers, frequency: F64) -> Partials {
  var partials = [0.0; 8]
  for n, edit power in partials { power = partial(powers, F64(n + 1) * frequency) }
  partials
}

pub fn Doubt.is_of(self, other: Note) -> Bool { is_within(other.frequency(), @frequency, 0.02) }

pub fn Doubt.aged(self) -> Doubt? {
  if @age < looks.last_by_spectrum { Doubt { ..self, age: @age + 1 } } else { none }
}

// Returns the note that's really sounding, if it's an overtone of the one that's `shown`. `older`
// is the most that the ringing strings can have.
pub fn Doubt.higher_note(self, sound: Sound, shown: Note, older: Powers) -> Note? {
  if not (looks.is_time_for_spectrum(@age) and @is_of(shown)) { return none }

  now = spectrum.of(sound.history)
  heard = spectrum.powers_of(now)
  sure = spectrum.powers_beyond(heard, older)
  for harmonic in reverse 2..=4 {
    if not @has_died_under(harmonic, shown.frequency(), heard, sure, older) { continue }

    higher = shown.frequency() * F64(harmonic)
    crowd = Crowd {
      overlaps: Timbre(heard, older, higher).overlaps(older, higher),
      first_share: spectrum.harmonics(sure, higher) / spectrum.total(heard),
    }

    return note.exactly_near(sound, period_of(higher))
      else note.among(crowd, now, period_of(higher))
  }

  none
}

// `sure` is the part of what's `heard` that the strings can't account for.
fn Doubt.has_died_under(
  self,
  harmonic: Int,
  frequency: F64,
  heard: Powers,
  sure: Powers,
  older: Powers,
) -> Bool {
  require harmonic >= 2

  var before = 0.0, at_verdict = 0.0, left = 0.0
  for n in 0..8 {
    if (n + 1) % harmonic == 0 { continue }
    at = F64(n + 1) * frequency
    string = partial(older, at)
    is_clear = string < 0.1 * @at_verdict[n] or (@before is some(it) and string < 0.03 * it[n])
    if is_clear {
      at_verdict += @at_verdict[n]
      if @before is some(it) { before += it[n] }
    }

    left += partial(if is_clear { heard } else { sure }, at)
  }

  // Only a knock falls further than a thin pair's beat can. A damped note or an echo is slower, but
  // it's the last note's, and had dropped already by the verdict.
  own = spectrum.harmonics(sure, F64(harmonic) * frequency)
  has_dropped = before > 0.015 * own and at_verdict < 0.4 * before and left < 0.02 * before
  left < 0.003 * own and left < at_verdict * if has_dropped { 0.15 } else { 0.003 }
}
