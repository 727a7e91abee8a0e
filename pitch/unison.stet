// Judges whether a note's two strings are together, from the modes at each of its harmonics.
//
// Much else can put a second mode beside a harmonic: a vibrato, a slide, an echo or the room. But
// only a second string puts one at each of them, as many cents away and fading alike. So the
// harmonics vote on each gap that any of them shows.

import math { tau }
import ./modes { Band, Mode, Older }
import ./needle { Hz }
import ./tape { Bins }

pub data Split { lower: Hz, upper: Hz } where lower < upper

pub type Standing = unclear | together | apart(Split)

// Strings that are this many cents apart are out of tune, and at half of it they're in tune.
const least_gap = 6.0

// They're called together if they're surely within this, and apart if they're beyond it.
const close_gap = 5.3

// This is a little over a semitone. Any wider is a chord.
const widest_gap = 105.0

// A string that's 12 dB softer has four times this share of the other's power. That leaves room for
// an echo, or for tones that differ.
const faint = 0.015

// `hz` is roughly where the note is.
pub fn judge(bins: Bins, hz: F64, older: Older) -> Standing {
  harmonics = harmonics_of(bins, hz, older)
  is_long = bins.span is :long
  var best: Poll? = none, is_in_doubt = false
  for entry in harmonics {
    harmonic = entry else continue
    for other in harmonic.band.others {
      rival = other else continue
      if not harmonic.may_be_partner(rival) { continue }

      poll = Poll(harmonics, harmonic, rival)
      if not poll.is_dismissed() { is_in_doubt = true }

      // The short span is too easily misled about strings that are any closer.
      is_carried = poll.is_carried() and if is_long { poll.is_wide() } else { poll.gap() > 17.0 }
      if is_carried and poll.clear > (best?.clear else 0.0) { best = poll }
    }
  }

  if is_long and not is_in_doubt and is_one_string(harmonics) { return :together }
  if best?.split(hz) is some(split) { :apart(split) } else { :unclear }
}

type Harmonic {
  number: F64,
  band: Band,
  // Its amplitude, as a share of the note's.
  loudness: F64 = 0.0,
  // Whether any of its modes that matter may be an older string's.
  is_shared: Bool,
}

type Harmonics = [Harmonic?; 6]

fn harmonics_of(bins: Bins, hz: F64, older: Older) -> Harmonics {
  var harmonics: Harmonics = [none; 6], total = 0.0
  for n, edit entry in harmonics {
    number = F64(n + 1)
    if number * hz * (1.0 + modes.reach) > tape.top_hz { break }
    band = modes.near(bins, number * hz, older) else continue
    is_shared = band.main.may_be_older or band.others.any(other => {
      other is some(it) and it.may_be_older and it.power > 0.02 * band.main.power
    })

    entry = Harmonic { number, band, is_shared }
    total += band.main.power
  }

  // A harmonic that's far under the others may be only the room.
  for edit entry in harmonics {
    harmonic = entry else continue
    share = harmonic.band.main.power / total
    entry = if share > 0.002 { Harmonic { ..harmonic, loudness: share.sqrt() } } else { none }
  }

  harmonics
}

// Returns how much of a second mode's power stands out from the main one, if it's this many cents
// away. Well within a bin, the two are nearly like one mode.
fn Harmonic.resolves(self, gap: F64) -> F64 {
  curve = (tau * gap / @band.bin_cents).powi(4) / 720.0
  curve / (1.0 + curve)
}

// Returns how much its vote on a gap counts.
fn Harmonic.say(self, gap: F64) -> F64 {
  @loudness * @resolves(gap) * if @is_shared { 0.1 } else { 1.0 }
}

fn total_say(harmonics: Harmonics, gap: F64) -> F64 {
  math.sum_of(harmonics, it => it?.say(gap) else 0.0)
}

fn Harmonic.gap_to(self, other: Mode) -> F64 { (other.cents - @band.main.cents).abs() }
fn Harmonic.middle_to(self, other: Mode) -> F64 { (other.cents + @band.main.cents) / 2.0 }

// Returns the power that a mode would have if it were really only `gap` away. Within a bin, a soft
// mode sounds much like a louder one that's closer.
fn Harmonic.power_at(self, other: Mode, gap: F64) -> F64 {
  if @gap_to(other) >= @band.bin_cents { return other.power }
  other.power * max(@resolves(@gap_to(other)) / @resolves(gap), 1.0)
}

// A mode that fades far faster than the main one is only its pluck settling, or its echo.
fn Harmonic.may_be_partner(self, other: Mode) -> Bool {
  gap = @gap_to(other)
  @power_at(other, least_gap) > faint * @band.main.power
    and max(0.75 * least_gap, close_gap - 2.0 * other.gap_error) < gap < widest_gap
    and (other.fade - @band.main.fade).abs() < 2.0 * gap + 3.0 * other.gap_error
}

fn Harmonic.is_loud(self, other: Mode) -> Bool {
  @power_at(other, least_gap) > 0.3 * faint * @band.main.power
}

// Returns the mode that's the same string as the `rival` of another harmonic. It may be very soft,
// so long as it's no accident of the noise.
fn Harmonic.match_for(self, harmonic: Harmonic, rival: Mode) -> Mode? {
  gap = harmonic.gap_to(rival)

  // A stiff string's harmonics run sharp, by up to this many cents more.
  stretch = 0.2 * (@number.powi(2) - harmonic.number.powi(2))
  var best: Mode? = none
  for entry in @band.others {
    other = entry else continue
    slack = 0.8 + 0.02 * gap + 3.0 * min(rival.gap_error.hypot(other.gap_error), 0.15 * gap)
    drift = slack + 1.0 + 3.0 * min(rival.middle_error.hypot(other.middle_error), 1.0)
    shift = @middle_to(other) - harmonic.middle_to(rival)
    if (@gap_to(other) - gap).abs() < slack
        and (shift - stretch / 2.0).abs() < stretch.abs() / 2.0 + drift
        and (@is_loud(other) or other.gap_error < 0.3)
        and other.power > (best?.power else 0.0) {
      best = other
    }
  }

  best
}

// Returns whether the main mode and this one are plainly two strings. A string that moves has modes
// on both sides of it, and they fade unalike.
fn Harmonic.is_pair_with(self, partner: Mode) -> Bool {
  var rest = @band.misfit
  for entry in @band.others {
    other = entry else continue
    if other.cents == partner.cents or other.may_be_older { continue }

    // A hard pluck leaves a mode that's right beside each string, and soon gone.
    is_settling = min(@gap_to(other), (other.cents - partner.cents).abs()) < other.fade.abs()
    rest += if is_settling { other.power } else { other.whole_power }
  }

  gap = @gap_to(partner)
  unlike = min(0.4 * gap, 0.3 * @band.bin_cents + 2.5 * partner.gap_error)
  (partner.fade - @band.main.fade).abs() < unlike
    and partner.gap_error < 0.25 * gap
    and rest < 0.15 * partner.power
}

// Returns the most power that a string could have `gap` away, as a share of the main mode's.
fn Harmonic.most_at(self, gap: F64) -> F64 {
  var hidden = @band.misfit / @resolves(gap)
  for entry in @band.others {
    other = entry else continue
    if (@gap_to(other) - gap).abs() < 0.2 * gap + min(3.0 * other.gap_error, @band.bin_cents) {
      hidden += @power_at(other, gap)
    }
  }

  hidden / @band.main.power
}

// Returns whether it has just one mode, and would plainly show another that was `gap` away.
fn Harmonic.is_lone(self, gap: F64) -> Bool {
  others = math.sum_of(@band.others, it => it?.power else 0.0)
  gap > 0.5 * @band.bin_cents and @most_at(gap) + others / @band.main.power < 0.005
}

fn Harmonic.is_fresh(self, partner: Mode) -> Bool { not (@is_shared or partner.may_be_older) }

// Returns whether enough of the harmonics would have shown a string that's only just out of tune. A
// note that moves can leave one clean by chance, but it smears most of the others.
fn is_one_string(harmonics: Harmonics) -> Bool {
  var clean = 0.0, smeared = 0.0
  for entry in harmonics {
    it = entry else continue
    if it.is_clean() { clean += it.say(least_gap) }
    if it.band.noise > 0.005 * it.band.main.power { smeared += it.say(least_gap) }
  }

  clean > max(0.15 * total_say(harmonics, least_gap), smeared)
}

fn Harmonic.is_clean(self) -> Bool {
  main = @band.main

  // Noise hides a string more easily than `resolves` says, the further within a bin it is.
  main.cents.abs() < 25.0 + 0.2 * @number.powi(2)
    and not main.may_be_older
    and @band.misfit < 2.0 * faint * main.power
    and @band.noise < 0.002 * @resolves(least_gap).pow(1.3) * main.power
    and not @band.others.any(other => other is some(it) and @is_muddied_by(it))
}

fn Harmonic.is_muddied_by(self, other: Mode) -> Bool {
  (main, gap) = (@band.main, @gap_to(other))
  if gap + 2.0 * other.gap_error < close_gap { return false }
  if gap > @band.bin_cents {
    return other.whole_power > 0.1 * main.whole_power and not other.may_be_older
  }

  // This close, an echo can make a string that's out of tune seem to be one that fades differently.
  distance = gap.hypot(other.fade - main.fade)
  other.power * max(@resolves(distance) / @resolves(least_gap), 1.0) > faint * main.power
}

// The harmonics' votes on one gap. The first three are shares of their whole say: those with a
// loud mode at that gap, those that show it as a pair would, and those that rule it out.
type Poll {
  shown: F64 = 0.0,
  clear: F64 = 0.0,
  against: F64 = 0.0,
  // The part of `clear` that no older string could account for. One that's a little off an octave
  // from the note beats with it just as a partner would.
  fresh: F64 = 0.0,
  // The partner's power wherever it's shown and isn't older, as a share of the note's.
  fresh_power: F64 = 0.0,
  // A string may lack any other harmonic, but not its fundamental.
  lacks_fundamental: Bool = false,
  // These are from the harmonics that are clear.
  gaps: Mean = Mean {},
  middles: Trend = Trend {},
  // These are from those of them that are fresh.
  lower_power: F64 = 0.0,
  upper_power: F64 = 0.0,
}

fn Poll.new(harmonics: Harmonics, harmonic: Harmonic, rival: Mode) -> Poll {
  gap = harmonic.gap_to(rival)
  total = total_say(harmonics, gap)
  var poll = Poll {}
  for entry in harmonics {
    voter = entry else continue
    say = voter.say(gap) / total
    if voter.match_for(harmonic, rival) is some(partner) {
      if voter.is_loud(partner) { poll.shown += say }
      if voter.is_fresh(partner) {
        poll.fresh_power += voter.loudness.powi(2) * partner.power / voter.band.main.power
      }

      if voter.is_pair_with(partner) { poll.add_pair(voter, partner, say) }
    } else if voter.most_at(gap) < 0.01 {
      poll.against += say
      if voter.number == 1.0 and voter.is_lone(gap) { poll.lacks_fundamental = true }
    }
  }

  poll
}

fn Poll.add_pair(edit self, voter: Harmonic, partner: Mode, say: F64) {
  // No harmonic is trusted to better than 0.15 cents, since a string isn't quite a sum of modes.
  variance = partner.gap_error.powi(2) + 0.15 * 0.15 + if voter.is_shared { 0.5 } else { 0.0 }
  @clear += say
  @gaps.add(voter.gap_to(partner), variance)
  @middles.add(voter.number, voter.middle_to(partner), variance + partner.middle_error.powi(2))
  if not voter.is_fresh(partner) { return }

  @fresh += say
  main = voter.band.main
  (lower, upper) = if main.cents < partner.cents { (main, partner) } else { (partner, main) }
  @lower_power += lower.power
  @upper_power += upper.power
}

fn Poll.gap(self) -> F64 { @gaps.value() }

// A gap that's well measured may fall a little short. Otherwise a pair that's right on the line
// would be neither together nor apart.
fn Poll.is_wide(self) -> Bool {
  @gap() > close_gap or (@gap() > close_gap - 0.6 and @gaps.error() < 0.25)
}

fn Poll.is_dismissed(self) -> Bool {
  if @clear > 0.0 and @gap() + 2.0 * @gaps.error() < close_gap { return true }

  // Strings that differ in tone may show as a pair at only a few harmonics, so a partner that's
  // plain and loud there can't be outvoted.
  is_plain = @clear > 0.0 and @fresh_power > 2.0 * faint
  @against > 2.0 * @shown and not is_plain
}

fn Poll.is_carried(self) -> Bool {
  @clear > max(0.35, 4.0 * @against)
    and @fresh > 0.25 * @clear
    and not @lacks_fundamental
    and @gaps.error() < min(0.7, (@gap() - least_gap / 2.0) / 4.0)
    and min(@lower_power, @upper_power) > 0.08 * max(@lower_power, @upper_power)
}

fn Poll.split(self, hz: F64) -> Split? {
  lower = try Hz.of(hz * ((@middles.at_fundamental() - @gap() / 2.0) / 1200.0).exp2())
  upper = try Hz.of(hz * ((@middles.at_fundamental() + @gap() / 2.0) / 1200.0).exp2())
  if lower < upper { Split { lower, upper } } else { none }
}

// A mean of measurements, in which the surer ones count for more.
type Mean { count: F64 = 0.0, weight: F64 = 0.0, sum: F64 = 0.0, squares: F64 = 0.0 }

fn Mean.add(edit self, value: F64, variance: F64) {
  @count += 1.0
  @weight += 1.0 / variance
  @sum += value / variance
  @squares += value * value / variance
}

fn Mean.value(self) -> F64 { @sum / @weight }

// This is larger if the measurements disagree by more than they should.
fn Mean.error(self) -> F64 {
  scatter = (@squares - @sum * @value()) / max(@count - 1.0, 1.0)
  (max(scatter, 1.0) / @weight).sqrt()
}

// A stiff string's harmonics are sharp by the square of their number. This is the line through
// them.
type Trend { stretches: Mean = Mean {}, cents: Mean = Mean {}, products: F64 = 0.0 }

fn Trend.add(edit self, number: F64, cents: F64, variance: F64) {
  stretch = number * number - 1.0
  @stretches.add(stretch, variance)
  @cents.add(cents, variance)
  @products += stretch * cents / variance
}

// The slope is held back by being usually under 0.2, so that one or two harmonics can't swing it.
fn Trend.at_fundamental(self) -> F64 {
  spread = @stretches.squares - @stretches.sum * @stretches.value() + 1.0 / (0.2 * 0.2)
  slope = (@products - @stretches.sum * @cents.value()) / spread
  @cents.value() - max(slope, 0.0) * @stretches.value()
}
