// The slow needle, which shows the middle of a vibrato. It's the mean of the recent readings.
//
// A mean of two notes is a pitch that she never played, so it starts afresh when she leaves one.

import ./needle { Hz }
import ./tracker { Pitch }

// This many frames make half a second.
const span = 50

// A vibrato comes back to each of its pitches within this many frames.
const frames_of_cycle = 30

// A jump this far is to another note. It's just under a quarter tone, or less over ringing strings,
// where notes have to be told apart from there on.
const least_step = ratio_of(45.0)
const least_step_over_strings = ratio_of(30.0)

// No vibrato is read this far from its middle.
const widest_swing = ratio_of(75.0)

// A vibrato of 3 Hz or more crosses its middle within this many readings, and a slide doesn't. Any
// more would be too late for a slide, which has to have arrived 200 ms after her finger stops.
const readings_to_cross = 18

// Anything less than this may be only the strings' beating.
const least_lean = ratio_of(5.0)

// A move is over once the reading has gone no further for this many frames.
const frames_to_stop = 8

fn ratio_of(cents: F64) -> F64 { (cents / 1200.0).exp2() }

pub type SlowNeedle {
  // Each frame's reading, oldest first. The mean is of the last `kept`.
  recent: [Hz?; span] = [none; span],
  kept: Int = 0,
  // Whether there may have been a second pluck since she last rested for half a second.
  is_broken: Bool = false,
  // The side of the mean that the last `leaning` readings were on.
  lean: Side? = none,
  leaning: Int = 0,
  // The way that she went when she last left a note.
  heading: Side? = none,
} where 0 <= kept <= span, 0 <= leaning <= readings_to_cross

type Side = below | above

// Returns the side of `low` to `high` that `hz` is on, or none if it's between them.
fn side_of(hz: Hz, low: F64, high: F64) -> Side? {
  if hz < low { :below } else if hz > high { :above } else { none }
}

pub fn SlowNeedle.new() -> SlowNeedle { SlowNeedle {} }

// Call this at the end of each frame, with the pitch that's being read, and whether older strings
// ring under it. Returns the pitch to show.
pub fn SlowNeedle.step(edit self, pitch: Pitch?, are_ringing: Bool) -> Pitch? {
  if pitch is some(it) { @watch_for_move(it.hz, are_ringing) }

  for at in 1..span { @recent[at - 1] = @recent[at] }
  (@recent[span - 1], @kept) = (pitch?.hz, min(@kept + 1, span))
  Pitch { ..try pitch, hz: (try @spread()).mean }
}

// Drops the earlier readings if she has left their note for `hz`.
fn SlowNeedle.watch_for_move(edit self, hz: Hz, are_ringing: Bool) {
  earlier = @spread() else {
    (@kept, @is_broken, @lean, @heading) = (0, false, none, none)
    return
  }

  if not is_near(@recent[span - 1], hz, least_step) { @is_broken = true }

  // A vibrato's reading may jump too, but only to somewhere that it has just been.
  step = if are_ringing { least_step_over_strings } else { least_step }
  is_new = not @recent.last_items(max(@kept, frames_of_cycle)).any(it => is_near(it, hz, step))
  has_strayed =
    not [hz, earlier.lowest, earlier.highest].all(it => { is_near(earlier.mean, it, widest_swing) })

  @count_lean(hz, earlier.mean)
  has_slid = are_ringing and @leaning == readings_to_cross

  // Keeping up with a move until it's over leaves the slide itself out of the mean.
  is_going_on = @kept <= frames_to_stop
    and @heading is some(way)
    and side_of(hz, earlier.lowest, earlier.highest) == way

  if is_new or (@is_broken and has_strayed) or has_slid or is_going_on {
    (@kept, @lean, @heading) = (0, none, side_of(hz, earlier.mean, earlier.mean))
  }
}

fn SlowNeedle.count_lean(edit self, hz: Hz, mean: Hz) {
  side = side_of(hz, mean / least_lean, mean * least_lean)
  so_far = if replace(edit @lean, side) == side { @leaning } else { 0 }
  @leaning = if side is none { 0 } else { min(so_far + 1, readings_to_cross) }
}

fn is_near(reading: Hz?, hz: Hz, ratio: F64) -> Bool {
  reading is some(it) and it <= hz * ratio and hz <= it * ratio
}

type Spread { lowest: Hz, mean: Hz, highest: Hz }

// Sums up the readings that are kept, leaving out the frames that had none.
fn SlowNeedle.spread(self) -> Spread? {
  var lowest: Hz = 1250.0, highest: Hz = 50.0, product = 1.0, count = 0
  for reading in @recent.last_items(@kept) {
    hz = reading else continue
    (lowest, highest) = (min(lowest, hz), max(highest, hz))
    (product, count) = (product * hz, count + 1)
  }

  if count == 0 { return none }

  // The mean in cents is the geometric mean in hertz. Rounding may take it just past the readings.
  root = product.pow(1.0 / F64(count))
  mean = if root > highest { highest } else if root > lowest { root } else { lowest }
  Spread { lowest, mean, highest }
}
