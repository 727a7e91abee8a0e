// Notices a new note that's too deep in noise for the predictor. It's too soft to be read as well,
// but it mustn't be taken for the room.

import ./wave { Wave }

// A pitch counts once the sound has repeated at it this well, for this many frames in a row.
const worst_misfit = 0.6
const frames_to_count = 8

pub type Hints {
  // The last pitch that counted, and the one that may take its place.
  period: F64? = none,
  rival: F64? = none,
  frames_of_rival: Int = 0,
  // The mean of the sound's falls from one window to the next, as `Wave.growth` measures them.
  usual_fall: F64 = 0.1,
} where 0 <= frames_of_rival < frames_to_count

pub fn Hints.new() -> Hints { Hints {} }

// Call this on each frame. It returns whether a note seems to have begun.
pub fn Hints.listen(edit self, whole: Wave) -> Bool {
  (has_jumped, has_moved) = (@has_jumped(whole), @has_moved(whole))
  has_jumped or has_moved
}

// Noise falls as steeply as it rises, and a string rises far more steeply than it falls. Each fall
// is padded a little, so that a ripple on steady hum is no jump.
fn Hints.has_jumped(edit self, whole: Wave) -> Bool {
  @usual_fall += (max(-whole.growth(), 0.0) + 0.004 - @usual_fall) * 0.02
  whole.growth() > 7.0 * @usual_fall
}

// A fan or hum keeps to one pitch, and a tune doesn't.
fn Hints.has_moved(edit self, whole: Wave) -> Bool {
  last_misfit = if @period is some(period) { whole.misfit_at(period) } else { 1.0 }
  to_beat = min(last_misfit - 0.15, worst_misfit)
  if not (@rival is some(rival) and whole.misfit_at(rival) < to_beat) {
    (@rival, @frames_of_rival) = (whole.fundamental()?.period, 0)
    return false
  }

  @frames_of_rival = (@frames_of_rival + 1) % frames_to_count
  if @frames_of_rival == 0 { @period = @rival }
  @frames_of_rival == 0
}
