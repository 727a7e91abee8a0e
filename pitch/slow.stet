// The slow needle, which shows the middle of a vibrato. It's the mean of the recent readings.

import ./needle { Hz }
import ./tracker { Pitch }

// This many frames make half a second.
const span = 50

pub type SlowNeedle {
  // Each frame's reading, oldest first.
  recent: [Hz?; span] = [none; span],
}

pub fn SlowNeedle.new() -> SlowNeedle { SlowNeedle {} }

// Call this at the end of each frame, with the pitch that's being read. Returns the one to show.
pub fn SlowNeedle.step(edit self, pitch: Pitch?) -> Pitch? {
  for at in 1..span { @recent[at - 1] = @recent[at] }
  @recent[span - 1] = pitch?.hz
  Pitch { ..try pitch, hz: try mean_of(@recent) }
}

// Leaves out the frames with no reading.
fn mean_of(readings: [Hz?]) -> Hz? {
  var lowest: Hz = 1250.0, highest: Hz = 50.0, product = 1.0, count = 0
  for reading in readings {
    hz = reading else continue
    (lowest, highest) = (min(lowest, hz), max(highest, hz))
    (product, count) = (product * hz, count + 1)
  }

  if count == 0 { return none }

  // The mean in cents is the geometric mean in hertz. Rounding may take it just past the readings.
  mean = product.pow(1.0 / F64(count))
  if mean > highest { highest } else if mean > lowest { mean } else { lowest }
}
