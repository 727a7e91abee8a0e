// The slow needle, which shows the middle of a vibrato. It's the mean of the recent readings.
//
// A mean of two notes is a pitch that she never played, so it starts afresh when she leaves one.

import ./needle { Hz }
import ./tracker { Pitch }

// This many frames make half a second.
const span = 50

// A vibrato comes back to each of its pitches within this many frames.
const frames_of_cycle = 30

// A jump this far is to another note. It's just under a quarter tone, or less over ringing strings,
// where notes have to be told apart from there on.
const least_step = ratio_of(45.0)
const least_step_over_strings = ratio_of(30.0)

// A pluck is compared with the last note for this many frames, which is over half of any swing.
const frames_to_compare = 20

// Over ringing strings, a pluck has been measured within this many frames of its blank's end.
const frames_to_measure = 8

// It's a vibrato if the reading has both risen and fallen by this much in the last half second.
// Ringing strings make a steady note's reading waver.
const least_swing = ratio_of(3.0)
const least_swing_over_strings = ratio_of(10.0)

// A vibrato's mean is near its middle once it's of this many frames.
const frames_to_center = 20

// A pluck's first readings aren't smoothed, so they may be this far past a vibrato's others.
const past_swings = ratio_of(10.0)

// A hard pluck starts no sharper than this.
const sharpest_start = ratio_of(20.0)

// No vibrato is read this far from its middle.
const widest_swing = ratio_of(75.0)

// A vibrato of 3 Hz or more has turned back by `least_return` within this many readings. Any more
// would be too late for a slide, which has to have arrived 200 ms after her finger stops.
const readings_to_turn = 18
const least_return = ratio_of(3.0)

// Anything less than this may be only the strings' beating.
const least_lean = ratio_of(5.0)

// A move is over once the reading has gone no further for this many frames.
const frames_to_stop = 8

fn ratio_of(cents: F64) -> F64 { (cents / 1200.0).exp2() }

pub type SlowNeedle {
  // Each frame's reading, oldest first. The mean is of the last `kept`.
  recent: [Hz?; span] = [none; span],
  kept: Int = 0,
  // Whether there may have been a second pluck since she last rested for half a second.
  is_broken: Bool = false,
  lean: Lean? = none,
  // The way that she went when she last left a note.
  heading: Side? = none,
  // Each frame's reading over the one before, oldest first. It's 1 across a blank or a pluck.
  moves: [F64; span] = [1.0; span],
  stroke: Stroke? = none,
} where 0 <= kept <= span

// The latest pluck.
type Stroke {
  // Its first reading, and that of the pluck before, if the two can be compared.
  start: Hz,
  last_start: Hz? = none,
  // Below `low` or above `high`, it's another note than the one that was sounding.
  low: F64 = 0.0,
  high: F64 = F64.infinity(),
  age: Int = 0,
} where 0 <= age <= frames_to_compare

// The last few readings, which were all to one side of the mean.
type Lean { side: Side, readings: Int, farthest: Hz } where 1 <= readings <= readings_to_turn

type Side = below | above

// Returns the side of `low` to `high` that `hz` is on, or none if it's between them.
fn side_of(hz: Hz, low: F64, high: F64) -> Side? {
  if hz < low { :below } else if hz > high { :above } else { none }
}

pub fn SlowNeedle.new() -> SlowNeedle { SlowNeedle {} }

// Call this at the end of each frame, with the pitch that's being read, whether that's a pluck's
// first, and whether older strings ring under it. Returns the pitch to show.
pub fn SlowNeedle.step(edit self, pitch: Pitch?, is_plucked: Bool, are_ringing: Bool) -> Pitch? {
  // There's a reading exactly when there would be anyway, and it's just as sure.
  claim (result is none) == (pitch is none) and result?.confidence == pitch?.confidence

  // It's never sharper, or flatter, than all of the last half second's readings.
  claim @recent[49] == pitch?.hz and every at in 0..49 { @recent[at] == (old @recent)[at + 1] }
  claim if result is some(shown) { is_among(shown.hz, @recent) }

  // A leap of a whole tone or more is shown at once, with nothing of the note before.
  claim if pitch is some(it) and is_leap(old @recent, it.hz) { result?.hz == it.hz }

  @follow_stroke(pitch?.hz, is_plucked, are_ringing)
  if pitch is some(it) { @watch_for_move(it.hz, are_ringing) }

  for at in 1..span { @recent[at - 1] = @recent[at] }
  (@recent[span - 1], @kept) = (pitch?.hz, min(@kept + 1, span))
  Pitch { ..try pitch, hz: (try @spread()).mean }
}

// A stroke starts with the first reading after a blank. Over ringing strings that may still be the
// last note's, or there may be no blank, so it's `is_plucked` that marks the stroke's own first.
fn SlowNeedle.follow_stroke(edit self, reading: Hz?, is_plucked: Bool, are_ringing: Bool) {
  claim identical(@recent, old @recent) and @kept == old @kept

  if edit @stroke is some(it) { it.age = min(it.age + 1, frames_to_compare) }
  for at in 1..span { @moves[at - 1] = @moves[at] }
  @moves[span - 1] = 1.0

  hz = reading else return
  if @recent[span - 1] is some(last) and not is_plucked {
    @moves[span - 1] = hz / last
    return
  }

  is_young = @stroke is some(it) and it.age < frames_to_measure
  if @recent[span - 1] is none or not is_young { @stroke = @stroke_from(hz, are_ringing) }
  if is_plucked and edit @stroke is some(it) {
    it.start = hz
    if it.last_start is some(last) and hz * least_step < last {
      it.low = max(it.low, last / least_step)
    }
  }
}

// A pluck is counted from the note that was sounding, which for a vibrato is its middle.
fn SlowNeedle.stroke_from(self, start: Hz, are_ringing: Bool) -> Stroke {
  earlier = @spread() else return Stroke { start }
  if @has_vibrato(are_ringing) {
    if @kept < frames_to_center { return Stroke { start } }

    // A pluck that's among its swings may be only more of it.
    low = min(earlier.mean / least_step, earlier.lowest / past_swings)
    high = max(earlier.mean * least_step, earlier.highest * past_swings)
    return Stroke { start, low, high }
  }

  step = if are_ringing { least_step_over_strings } else { least_step }
  var stroke = Stroke { start, low: earlier.last / step, high: earlier.last * step }

  // If the last pluck started sharp, this one may have too, so their starts are compared as well.
  last_start = @stroke?.start else earlier.last
  if last_start < earlier.last * sharpest_start { stroke.last_start = last_start }
  stroke
}

fn SlowNeedle.has_vibrato(self, are_ringing: Bool) -> Bool {
  var risen = 1.0, fallen = 1.0
  for move in @moves {
    if move > 1.0 { risen *= move } else { fallen /= move }
  }

  min(risen, fallen) > if are_ringing { least_swing_over_strings } else { least_swing }
}

// Drops the earlier readings if she has left their note for `hz`.
fn SlowNeedle.watch_for_move(edit self, hz: Hz, are_ringing: Bool) {
  claim identical(@recent, old @recent)
  claim if is_leap(@recent, hz) { @kept == 0 }

  earlier = @spread() else {
    (@kept, @is_broken, @lean, @heading) = (0, false, none, none)
    return
  }

  if not is_near(@recent[span - 1], hz, least_step) { @is_broken = true }

  // A vibrato's reading may jump too, but only to somewhere that it has just been.
  step = if are_ringing { least_step_over_strings } else { least_step }
  is_new = not @recent.last_items(max(@kept, frames_of_cycle)).any(it => is_near(it, hz, step))
  has_strayed = not earlier.is_one_note_with(hz)
  prove if is_leap(@recent, hz) { @is_broken and has_strayed }

  @lean = lean_after(@lean, hz, earlier.mean)
  has_slid = are_ringing
    and @lean is some(it)
    and it.readings == readings_to_turn
    and is_near(it.farthest, hz, least_return)

  // Keeping up with a move until it's over leaves the slide itself out of the mean.
  is_going_on = @kept <= frames_to_stop
    and @heading is some(way)
    and side_of(hz, earlier.lowest, earlier.highest) == way

  is_other_note =
    @stroke is some(it) and it.age < frames_to_compare and side_of(hz, it.low, it.high) is not none

  if is_other_note or is_new or (@is_broken and has_strayed) or has_slid or is_going_on {
    (@kept, @lean, @heading) = (0, none, side_of(hz, earlier.mean, earlier.mean))
    if edit @stroke is some(it) { it.age = frames_to_compare }
  }
}

fn lean_after(lean: Lean?, hz: Hz, mean: Hz) -> Lean? {
  side = try side_of(hz, mean / least_lean, mean * least_lean)
  if lean is some(it) and it.side == side {
    farthest = if side is :above { max(it.farthest, hz) } else { min(it.farthest, hz) }
    Lean { side, readings: min(it.readings + 1, readings_to_turn), farthest }
  } else {
    Lean { side, readings: 1, farthest: hz }
  }
}

fn is_near(reading: Hz?, hz: Hz, ratio: F64) -> Bool {
  reading is some(it) and it <= hz * ratio and hz <= it * ratio
}

type Spread { lowest: Hz, mean: Hz, highest: Hz, last: Hz }

fn Spread.is_one_note_with(self, hz: Hz) -> Bool {
  claim if result { @highest < hz * 1.12 and hz < @lowest * 1.12 }

  max(@highest, hz) <= @mean * widest_swing and @mean <= min(@lowest, hz) * widest_swing
}

// Sums up the readings that are kept, leaving out the frames that had none.
fn SlowNeedle.spread(self) -> Spread? {
  claim if @kept > 0 and @recent[span - 1] is not none { result is not none }
  claim if result is some(it) {
    latest(@recent, span) is some(last)
      and it.lowest <= last <= it.highest
      and it.lowest <= it.mean <= it.highest
      and (any at in span - @kept..span { @recent[at] == it.lowest })
      and any at in span - @kept..span { @recent[at] == it.highest }
  }

  var lowest: Hz = 1250.0, highest: Hz = 50.0, newest: Hz = 50.0, product = 1.0, count = 0
  for next in span - @kept..span {
    invariant if count == 0 {
      lowest == 1250.0
        and highest == 50.0
        and every at in span - @kept..next { @recent[at] is none }
    } else {
      latest(@recent, next) is some(last)
        and lowest <= last <= highest
        and (any at in span - @kept..next { @recent[at] == lowest })
        and any at in span - @kept..next { @recent[at] == highest }
    }

    hz = @recent[next] else continue
    (lowest, highest, newest) = (min(lowest, hz), max(highest, hz), hz)
    (product, count) = (product * hz, count + 1)
  }

  if count == 0 { return none }

  // The mean in cents is the geometric mean in hertz. Rounding may take it just past the readings.
  root = product.pow(1.0 / F64(count))
  mean = if root > highest { highest } else if root > lowest { root } else { lowest }
  Spread { lowest, mean, highest, last: newest }
}

spec fn is_among(hz: F64, readings: [Hz?]) -> Bool {
  (any reading in readings { reading is some(it) and it <= hz })
    and any reading in readings { reading is some(it) and it >= hz }
}

// Says that `hz` is a whole tone or more from the latest of the `readings`, if there is one.
spec fn is_leap(readings: [Hz?], hz: F64) -> Bool {
  last = latest(readings, readings.size) else return true
  hz >= last * 1.12 or last >= hz * 1.12
}

spec fn latest(readings: [Hz?], end: Int) -> Hz? {
  if not 0 < end <= readings.size { return none }
  readings[end - 1] else latest(readings, end - 1)
}
