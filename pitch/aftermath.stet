// Takes a second look at a note with the correlation, as the sounds that came with its pluck die.
//
// A knock, a note that's damped softly or the echo of one can make the sound repeat at a deeper
// pitch than the new note's. Once it's gone, that note would pass for one that has faded to its
// overtone. But what's under the overtone went sooner than a string's harmonics do, and stayed
// away longer than a pair's do as they beat.
//
// It looks for a higher note whether or not strings ring, and for a lower one only if none does.

import ./attack { frames_to_settle }
import ./looks
import ./note { Harmonic, Note }
import ./wave { Dip, Period, Wave, is_within, overtone_margin, shortest_note }

// Any strike before this age may be only the echo of the first.
const latest_echo = 18

// While it's this young, even a thin note has more than `faint` under its overtone, as a misfit. An
// echo can cancel most of that, but hardly ever leaves as little as `gone`.
const faint = 0.005
const gone = 0.001

pub type Aftermath {
  // The sound from `lead` frames before the strike, and the note that was being read then.
  before: Wave,
  lead: Int = 1,
  earlier: Note?,
  // The most power that older strings can have had under that note.
  older: F64,
  age: Int = 0,
  // Whether the strike turned out to add no note.
  is_click: Bool = false,
  // The sound once the window had passed over the strike.
  early: Wave? = none,
  // The overtone that's all of the sound, and the one that's all but a few hundredths of it.
  exact: Trail = Trail {},
  rough: Trail = Trail {},
  // What's under the note that's shown, which may be a lower one's odd harmonics.
  odd: Trail = Trail {},
} where 0 <= age <= looks.last_by_correlation, 1 <= lead <= latest_echo

// The dying sound may be all but gone when the strike's echo comes. So if this may be the echo of
// the `last` one, the sound is compared with how it was just after that.
pub fn Aftermath.new(before: Wave, earlier: Note?, older: F64, last: Aftermath?) -> Aftermath {
  if last is some(it)
      and not it.may_be_echo()
      and frames_to_settle <= it.age < latest_echo
      and it.early is some(early) {
    return Aftermath { before: early, lead: it.age - frames_to_settle + 1, earlier, older }
  }

  Aftermath { before, earlier, older }
}

fn Aftermath.may_be_echo(self) -> Bool { @lead > 1 }

// Call this on each frame. It returns false once there's nothing more to look for.
pub fn Aftermath.listen(edit self, now: Wave) -> Bool {
  if @age == looks.last_by_correlation or (@is_click and not @may_be_echo()) { return false }
  @age += 1
  if @age == frames_to_settle { @early = now }
  true
}

pub fn Aftermath.mark_click(edit self) { @is_click = true }

pub fn Aftermath.is_settled(self) -> Bool { @age >= frames_to_settle }

// Returns whether a pluck has just come out of silence, so that its knock may still be dying.
pub fn Aftermath.is_opening(self) -> Bool {
  @earlier is none and @age <= looks.first_by_correlation + 1
}

// Returns whether the note has just come clear of a sound that may have pulled its pitch.
pub fn Aftermath.has_cleared(self, now: Wave, shown: Note) -> Bool {
  early = @early else return false
  is_plucked = @earlier is none or now.power > @before.power
  was_spoiled = misfit_near(early, shown.dip.period) > 0.5 * overtone_margin
  is_clear = now.misfit_at(shown.dip.period) < gone
  looks.first_by_correlation <= @age <= looks.due and is_plucked and was_spoiled and is_clear
}

// A note that has slid since, or has a vibrato, fitted well enough where it was.
fn misfit_near(early: Wave, period: F64) -> F64 {
  min(early.near(period, 0.2)?.misfit else 2.0, early.misfit_at(period))
}

// Call this on each frame in which a note is `shown`. It returns the one that's really sounding, if
// that's higher. `noise` is the room's share of the sound.
pub fn Aftermath.higher_note(edit self, now: Wave, shown: Note, noise: F64) -> Note? {
  room = if @age <= looks.due { 2.5 * noise } else { 0.0 }
  exact = @exact.follow(now, shown, gone + room, noise)
  rough = @rough.follow(now, shown, overtone_margin + room, noise)
  if @age < looks.first_by_correlation { return none }

  // An echo may not be quite gone in time, but it's faint and on its way.
  is_faint = @rough.powers[0] is some(power) and power < (faint + room) * now.power
  is_going = @age <= looks.due and is_faint and @rough.is_falling()
  if exact is some(dip) and @has_died(@exact, now, shown, noise) {
    Note { dip: now.refine(dip) }
  } else if rough is some(dip) and is_going and @has_died(@rough, now, shown, noise) {
    Note { dip: now.refine(dip) }
  } else {
    none
  }
}

// Returns whether there was something under the trail's overtone, before the strike or just after
// it, which has died for good.
fn Aftermath.has_died(self, trail: Trail, now: Wave, shown: Note, noise: F64) -> Bool {
  overtone = trail.period else return false
  least = overtone_margin * if @is_click { 1.0 } else { 0.5 }
  if @earlier is some(it) and is_within(it.dip.period, shown.dip.period, 0.05) {
    was_under = @before.misfit_at(overtone) - @before.misfit_at(shown.dip.period)
    power = was_under * @before.power
    could_sway = was_under > least and power > overtone_margin * now.power
    if could_sway and trail.has_died(power, @age + @lead) { return true }

    // A knock on a note that had faded to its overtone leaves that just as it was.
    if was_under < 0.06 and now.power < 1.25 * @before.power { return false }
  }

  early = @early else return false
  under = misfit_near(early, overtone) - noise
  not @is_click and under > least and trail.has_died(under * early.power, @age - frames_to_settle)
}

// Call this on each frame in which a note is `shown`, unless a string has been heard to ring on. It
// returns the note an octave below, if that's a thin one whose odd harmonics a dying sound hid.
pub fn Aftermath.thin_note(edit self, now: Wave, shown: Note, noise: F64) -> Note? {
  under = now.misfit_at(shown.period())
  latest = under * now.power
  @odd.add(latest)
  if @age != looks.due - 2 { return none }

  period = try Period.of(2.0 * shown.period())
  misfit = now.misfit_at(period)
  is_own = under - misfit > 0.006 + 8.0 * noise and (under - misfit) * now.power > 4.0 * @older
  is_steady = @odd.has_stayed(power => 0.5 < power / latest < 8.0)
  if not (is_own and is_steady and misfit < 0.003 + 2.0 * noise) { return none }

  // The last note was still dying, and seemed to ring on under a leap. Now most of it has gone.
  if shown.harmonic > 1 {
    earlier = try @earlier
    was_under = @before.power_under(earlier.dip.period, shown.harmonic)
    has_gone = earlier.harmonic == 1 and @odd.has_stayed(power => power < 0.3 * was_under)
    if not (has_gone and shown.harmonic % 2 == 0) { return none }
    return Note { ..shown, harmonic: try Harmonic.of(shown.harmonic / 2) }
  }

  // They came with the pluck, and so did a knock.
  are_new = @before.power_under(period, 2) < 0.3 * latest
  was_hidden = misfit_near(try @early, period) > 0.01 + noise
  if are_new and was_hidden { Note { dip: now.refine(Dip { period, misfit }) } } else { none }
}

const span = 12

// The power of what doesn't repeat at an overtone's `period`, in the latest frames, newest first.
// There's none for a frame in which that wasn't measured, or was too much of the sound.
type Trail { period: F64? = none, powers: [F64?; span] = [none; span] }

fn Trail.add(edit self, power: F64?) {
  for at in reverse 1..span { @powers[at] = @powers[at - 1] }
  @powers[0] = power
}

// Returns the shortest period that fits the sound to within `margin`, if it's not the note's own.
fn Trail.follow(edit self, now: Wave, shown: Note, margin: F64, noise: F64) -> Dip? {
  @add(none)

  // A bright sound fits less well at a period that falls between two samples.
  dip = try now.fundamental(margin + 0.02 * now.misfit_at(1.0))
  if not (@period is some(last) and is_within(dip.period, last, 0.02)) { self = Trail {} }
  @period = dip.period
  if not shortest_note <= dip.period < 0.9 * shown.period() { return none }

  // Noise and a string's stiffness spoil the fit at both periods. Anything more is another sound.
  foreign = now.fine_misfit_at(shown.dip.period)
  under = now.fine_misfit_at(dip.period) - min(foreign, 0.003 + 1.2 * noise)
  if under < margin { @powers[0] = max(under, 0.3 * noise) * now.power }
  dip
}

// Returns whether each of the last ten frames had a power, and that `passes`.
fn Trail.has_stayed(self, passes: fn(F64) -> Bool) -> Bool {
  @powers[..10].all(power => power is some(it) and passes(it))
}

// Returns whether it's falling by 7 dB in 0.1 s or more, which is faster than a string's harmonics.
fn Trail.is_falling(self) -> Bool {
  latest = @powers[0] else return false
  for at in 1..span {
    earlier = @powers[at] else return false
    if at >= 3 and latest < earlier * (-0.17 * F64(at)).exp() { return true }
  }

  false
}

// Returns whether a sound that had this `power` has stayed too far down for that to be a pair's
// beat. A beat's amplitude falls in a straight line to nothing, and comes back as steeply. So it's
// lowest over the latest frames if it turned in the middle of them.
fn Trail.has_died(self, power: F64, frames_ago: Int) -> Bool {
  var highest = 0.0
  for at, latest in @powers {
    highest = max(highest, latest else return false)
    half = F64(at) / 2.0
    beat = half / (F64(frames_ago) - half)

    // A beat may be fading as well.
    if 2 <= at <= frames_ago / 2 + 1 and highest < power * (beat / 1.5).powi(2) { return true }
  }

  false
}
