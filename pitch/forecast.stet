// Tells what a pluck added from what was ringing already. At the pluck, each partial is carried
// forward at its own frequency, and later the sound is compared with that forecast.

import ./beats
import ./intake { History }
import ./partials { Overlaps, no_overlaps }
import ./spectrum {
  Powers, Spectrum, amplitude_at, beyond, bins, harmonics, is_harmonic, partial, total, zero,
}
import ./wave { is_within }

// A forecast is for this many frames on, when the spectrum's window has just passed the pluck.
pub const frames_ahead = 9

pub type Forecast {
  expected: Spectrum = [zero; bins],
  // How far off each amplitude may be. Partials that share a bin beat, and are hard to foretell.
  errors: [F32; bins] = [0.0; bins],
}

// Call this on the frame in which a pluck is noticed. It leaves that frame out.
pub simd fn Forecast.new(history: History) -> Forecast {
  (last, earlier) = (spectrum.of(history, frames_ago: 1), spectrum.of(history, frames_ago: 2))
  earliest = spectrum.of(history, frames_ago: 3)
  var forecast = Forecast {}
  for bin in 1..bins - 1 {
    var turn = zero
    for near in bin - 1..=bin + 1 {
      turn = turn.plus(last[near].times(earlier[near].conjugate()))
    }

    if not turn.power() > 1e-12 { continue }

    // This is how far the phase turns in a frame.
    turn = turn.scaled(1.0 / turn.power().sqrt())
    var expected = last[bin]
    for _ in 0..=frames_ahead { expected = expected.times(turn) }
    forecast.expected[bin] = expected

    // Whatever that turn and a usual string's fading got wrong in one frame adds up over them all.
    var slip = 0.0, loudest = 0.0
    for near in bin - 1..=bin + 1 {
      slip += last[near].minus(earlier[near].times(turn).scaled(0.985)).power() / 3.0
      loudest = max(loudest, last[near].power())
    }

    error = min(F64(frames_ahead + 1) * slip.sqrt(), loudest.sqrt())
    forecast.errors[bin] = F32(error)

    // Two partials may fit better than one, but they fit too easily to be trusted in full. What's
    // expected leaves out a usual string's fading.
    two = beats.carry_on(earliest, earlier, last, bin, frames_ahead + 1)
    two_error = two.error + 0.1 * loudest.sqrt()
    if two_error < error {
      (forecast.expected[bin], forecast.errors[bin]) =
        (two.value.scaled(1.0 / 0.86), F32(two_error))
    }
  }

  forecast
}

pub fn Forecast.powers(self) -> Powers { spectrum.powers_of(@expected) }

// How the sound compares with a forecast.
pub type Outcome {
  heard: Powers,
  expected: Powers,
  // What no older string accounts for, whether it rang on or was stopped.
  added: Powers = [0.0; bins],
  // The part of that which is too large to be an error in the forecast.
  surely_added: Powers = [0.0; bins],
  // The power of the bins in which the forecast came true.
  rang_on: F64 = 0.0,
}

// `just_before` is the spectrum of two frames ago.
pub fn Forecast.compare(self, now: Spectrum, just_before: Spectrum) -> Outcome {
  var outcome = Outcome { heard: spectrum.powers_of(now), expected: spectrum.powers_of(@expected) }
  for bin, heard in now {
    // A partial that rings on keeps most of its amplitude, and one that's stopped, none.
    expected = @expected[bin]
    fit = F64(heard.times(expected.conjugate()).re) / expected.power()
    kept = if fit > 0.75 { min(fit, 0.9) } else { 0.75 }
    added = min(heard.minus(expected.scaled(kept)).power(), heard.power())

    // A click or a knock adds sound too, but by now that's dying fast. It's counted twice over,
    // since a little of it could pass for a thin note's fundamental.
    dying = 2.0 * max(just_before[bin].power().sqrt() - 1.1 * heard.power().sqrt(), 0.0)
    sure = max(added.sqrt() - F64(@errors[bin]) - dying, 0.0)
    (outcome.added[bin], outcome.surely_added[bin]) = (F32(added), F32(sure * sure))
    if added < 0.05 * heard.power() { outcome.rang_on += heard.power() }
  }

  outcome
}

// Each of these is a share of all that was heard.
pub fn Outcome.ringing_share(self) -> F64 { @rang_on / total(@heard) }
pub fn Outcome.new_share(self) -> F64 { total(@surely_added) / total(@heard) }
pub fn Outcome.new_share_of(self, note: F64) -> F64 { harmonics(@added, note) / total(@heard) }

// A new note may fill in a stopped one's overtones, so the loss of a strong fundamental counts too.
pub fn Outcome.has_stopped(self, note: F64) -> Bool {
  (expected, fundamental) = (harmonics(@expected, note), partial(@expected, note))
  harmonics(@heard, note) < 0.3 * expected
    or (fundamental > 0.1 * expected and partial(@heard, note) < 0.02 * fundamental)
}

// Stopping a note uncovers the partials that older strings shared with it, and they seem new. So
// unless it rang on, only what's beyond those `older` partials is surely new at its harmonics. If
// the note couldn't be made out, they may be anywhere.
pub fn Outcome.discount_uncovered(edit self, note: F64?, older: Powers) {
  if note is some(it) and @has_rung_on(it, older) { return }

  for bin, edit sure in @surely_added {
    if note is some(it) and not is_on(it, bin) { continue }
    sure = min(sure, beyond(@heard[bin], older[bin]))
  }
}

// Returns whether the forecast came true for a good part of the partials that are the note's own.
// Those that a note was `plucked` beside are left out, if one is given.
pub fn Outcome.has_rung_on(self, note: F64, older: Powers, plucked: F64? = none) -> Bool {
  var own = 0.0, rang_on = 0.0
  for bin, expected in @expected {
    if not is_on(note, bin) or older[bin] > 0.25 * expected { continue }
    if plucked is some(it) and is_on(it, bin) { continue }
    own += F64(expected)
    if @added[bin] < 0.05 * @heard[bin] { rang_on += F64(expected) }
  }

  rang_on > 0.3 * own
}

// Returns whether the note's string was plucked again, given that the pluck `seems` to be of some
// frequency. A second pluck may happen to change little but an overtone. If it `is_quick`, as in a
// tremolo, then the forecast is poor, and the same note is the likeliest.
pub fn Outcome.is_plucked_again(self, note: F64, seems: F64, is_quick: Bool) -> Bool {
  harmonic = (seems / note).round()
  if not is_within(seems / note, harmonic, if is_quick { 0.04 } else { 0.02 }) { return false }
  if harmonic == 1.0 { return true }

  // In a leap, the harmonics under the overtone are stopped, or else they ring on as forecast.
  heard = under(@heard, note, seems)
  (gain, changed) = (heard / under(@expected, note, seems), under(@added, note, seems) / heard)
  overtone_gain = harmonics(@heard, seems) / harmonics(@expected, seems)

  // One stroke sounds much like the last, though an older string may cancel most of what's under.
  is_alike = overtone_gain < 2.0 and likeness(@heard, @expected, seems) > 0.92
  if is_quick and is_alike and gain > 0.065 and (gain > 0.85 or changed > 0.005) { return true }

  is_sure = under(@surely_added, note, seems) > 0.04 * heard
  gain > max(0.15, overtone_gain * if is_sure { 0.1 } else { 0.6 })
    and changed > if is_quick { 0.03 } else { 0.55 }
}

// Returns whether the pluck `seems` to be of a pitch that the note is an overtone of, though next
// to none of the sound is new under the note.
pub fn Outcome.is_phantom_under(self, note: F64, seems: F64) -> Bool {
  seems < 0.75 * note
    and is_harmonic(note, seems)
    and under(@surely_added, seems, note) < 0.01 * total(@heard)
}

// Returns whether the note was stopped by a leap to one of its overtones.
pub fn Outcome.has_stopped_under(self, note: F64, overtone: F64) -> Bool {
  is_harmonic(overtone, note)
    and under(@heard, note, overtone) < 0.15 * under(@expected, note, overtone)
}

// Returns 1 if a note's harmonics are in the same proportions in two spectra, and less if not.
fn likeness(a: Powers, b: Powers, note: F64) -> F64 {
  var sum = 0.0
  for harmonic in 1..=spectrum.most_harmonics {
    sum += (partial(a, note * F64(harmonic)) * partial(b, note * F64(harmonic))).sqrt()
  }

  sum / (harmonics(a, note) * harmonics(b, note)).sqrt()
}

// Counts all that's heard at the note's harmonics as added, but for the `older` partials there.
// Call this if the pluck ended what was forecast of the note.
pub fn Outcome.renew(edit self, note: F64, older: Powers) {
  for bin, heard in @heard {
    if not is_on(note, bin) { continue }
    (@expected[bin], @added[bin]) = (older[bin], heard)
    @surely_added[bin] = beyond(heard, older[bin])
  }
}

// Returns the partials that ring under the new note. If that `ended` the last one, then at the last
// one's harmonics they're the `older` ones that rang under it.
pub fn Outcome.left_ringing(self, ended: F64?, older: Powers) -> Powers {
  var left = @expected
  note = ended else return left
  for bin, edit power in left {
    if is_on(note, bin) { power = older[bin] }
  }

  left
}

// Returns whether one of the note's partials reaches into this bin.
fn is_on(note: F64, bin: Int) -> Bool {
  (F64(bin) - note * max((F64(bin) / note).round(), 1.0)).abs() < 2.7
}

// Returns whether the note was left ringing, and all that was added is at `harmonic` of it.
pub fn Outcome.has_rung_under(self, note: F64, harmonic: F64) -> Bool {
  heard = under(@heard, note, harmonic)
  heard < 0.9 * under(@expected, note, harmonic)
    and under(@added, note, harmonic) < 0.15 * heard
    and under(@surely_added, note, harmonic) < 0.01 * total(@added)
}

// Returns the share of what was surely added that a note of this frequency accounts for.
pub fn Outcome.explained_by(self, note: F64) -> F64 {
  harmonics(@surely_added, note) / total(@surely_added)
}

// Returns whether a note is plainly the one that was plucked, with no other evidence for it. It is
// if it's nearly all that was added, or most of the sound, or mostly clear of the forecast's
// errors.
pub fn Outcome.stands_out(self, note: F64) -> Bool {
  (added, sure) = (harmonics(@added, note), harmonics(@surely_added, note))
  (share, sure_share) = (added / total(@added), @explained_by(note))
  if share > 0.9 and sure_share > 0.85 { return true }
  if harmonics(@heard, note) > 0.73 * total(@heard) and min(share, sure_share) > 0.55 {
    return true
  }

  is_clear = sure > 0.4 * added and partial(@surely_added, note) > 0.3 * partial(@added, note)
  is_clear and share > 0.3 and sure_share > 0.8
}

pub fn Outcome.overlaps(self, note: F64) -> Overlaps {
  var overlaps = no_overlaps
  for n, edit overlap in overlaps {
    at = note * F64(n + 1)
    overlap = F32(partial(@expected, at) / (partial(@added, at) + 1e-9))
  }

  overlaps
}

// This is a little under A1, in bins.
const lowest_note = 6.7

// Returns the rough frequency of the loudest partial, whether it's new or not.
pub fn Outcome.loudest(self) -> F64 { best_fit(@heard, highest_bin(bin => @heard[bin]), 1) }

fn highest_bin(height: fn(Int) -> F32) -> F64 {
  var peak = 6
  for bin in 6..bins {
    if height(bin) > height(peak) { peak = bin }
  }

  F64(peak)
}

// Returns the rough frequency of the note that the strongest new partial belongs to. `likely` is
// that of a note at whose period the sound repeats exactly.
pub fn Outcome.new_note(self, likely: F64?) -> F64 {
  peak = highest_bin(bin => @surely_added[bin] + 0.05 * @added[bin])
  var note = best_fit(@added, peak, 1), peak_harmonic = 1
  for harmonic in 2..=8 {
    if peak + 0.5 < lowest_note * F64(harmonic) { break }
    if harmonic % peak_harmonic != 0 { continue }
    lower = best_fit(@added, peak, harmonic)
    is_likely = likely is some(it) and is_within(lower, it, 0.02)
    if @is_plucked_under(lower, note, is_likely) { (note, peak_harmonic) = (lower, harmonic) }
  }

  // A step to the second harmonic skips the third, whose partials then pass for the sixth's.
  if peak_harmonic == 6 and not @is_plucked_under(note, 2.0 * note, false) {
    return best_fit(@added, peak, 3)
  }

  note
}

// Returns the rough frequency of the new note that's within a bin of this one.
pub fn Outcome.new_note_near(self, note: F64) -> F64 { best_fit(@added, note, 1) }

// Returns whether `upper` is only an overtone of `lower`. It's never enough that the lower note
// fits the sound, since two strings often repeat together at a deep pitch that neither of them has.
// It has to have new partials of its own.
fn Outcome.is_plucked_under(self, lower: F64, upper: F64, is_likely: Bool) -> Bool {
  heard = total(@heard)
  if partial(@added, lower) > 0.38 * heard { return true }

  // No note that has to be read is a smaller part of the sound than this.
  power = max(total(@added), 0.06 * heard)

  // A thin note's odd harmonics have a twentieth of its power, but older strings may hide most of
  // that. So little is needed, unless its fundamental only rang on, or there's nothing there.
  fundamental = partial(@heard, lower)
  is_hollow = fundamental < 0.0002 * power
  needed = if is_hollow or partial(@added, lower) < 0.003 * fundamental {
    0.018
  } else if is_likely {
    0.001
  } else if partial(@surely_added, lower) > max(0.0003 * power, 0.03 * fundamental) {
    0.002
  } else {
    0.006
  }

  // The deeper a note is, the more of the forecast's errors fall on its harmonics by chance.
  depth = (upper / lower).round() - 1.0
  @new_peaks_under(lower, upper, is_hollow) > (needed * depth + 0.012 * (depth - 1.0)) * power
}

// Returns what was surely added under `upper`, leaving out the skirts of neighboring partials. If
// the lower note `is_hollow`, with no fundamental, an older partial that swelled is no sign of it.
fn Outcome.new_peaks_under(self, lower: F64, upper: F64, is_hollow: Bool) -> F64 {
  sum_under(lower, upper, at => {
    if is_hollow and partial(@heard, at) < 3.0 * partial(@expected, at) { return 0.0 }

    beside = max(amplitude_at(@added, at - 1.5), amplitude_at(@added, at + 1.5))
    if amplitude_at(@added, at) > beside { partial(@surely_added, at) } else { 0.0 }
  })
}

fn under(powers: Powers, lower: F64, upper: F64) -> F64 {
  sum_under(lower, upper, at => partial(powers, at))
}

// Adds up the power at those of `lower`'s harmonics that aren't also `upper`'s.
fn sum_under(lower: F64, upper: F64, power_at: fn(F64) -> F64) -> F64 {
  var sum = 0.0
  for harmonic in 1..=spectrum.most_harmonics {
    at = lower * F64(harmonic)
    if (at - upper * (at / upper).round()).abs() > 0.4 * lower { sum += power_at(at) }
  }

  sum
}

// Returns the note whose first harmonics are strongest, of those that have this one near `peak`.
fn best_fit(powers: Powers, peak: F64, harmonic: Int) -> F64 {
  var best = 0.0, most = -1.0
  for step in -20..=20 {
    note = (peak + F64(step) / 20.0) / F64(harmonic)
    var sum = 0.0
    for k in 1..=max(harmonic, 6) { sum += amplitude_at(powers, note * F64(k)) }
    if sum > most { (best, most) = (note, sum) }
  }

  best
}
