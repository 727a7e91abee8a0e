// Keeps track of how the newest note's two strings, which make a course, stand to each other.

import ./forecast { frames_ahead }
import ./intake { History }
import ./modes { Older }
import ./tape { Span, Tape }
import ./tracker { Tracker }
import ./unison { Standing }
import ./wave { is_within }

// A span is judged once the pluck is this many frames behind its start.
const frames_to_clear = 5

// Judging takes longer than several frames' readings do, so it's done only this often.
const frames_between = 10

// One pluck is often noticed in up to this many frames running.
const frames_of_pluck = 4

// By this age, the tracker has worked out what a pluck added, and what was ringing already.
const frames_to_know_older = frames_ahead + 2

const oldest = 100
type Age = Int where 0 <= it <= oldest

pub type Course {
  tape: Tape = Tape(),
  // These are in frames: since the last pluck, since the one before, and until a verdict is due.
  age: Age = oldest,
  earlier_age: Age = oldest,
  wait: Age = 0,
  verdict: Verdict? = none,
  // What else was sounding at the pluck.
  older: Older = Older {},
  // The first and last pitches that were read since. She may have slid, or the octave been lost.
  first_hz: F64? = none,
  last_hz: F64? = none,
}

// `hz` is where the note was.
type Verdict { standing: Standing, hz: F64 }

fn Verdict.is_for(self, reading: F64) -> Bool { is_within(reading, @hz, 0.09) }

pub fn Course.new() -> Course { Course {} }

// Call this at the end of each frame, with the pitch that's being read. A beat may blank that, so
// only a sudden sound starts afresh.
pub fn Course.step(edit self, history: History, reading: F64?, tracker: Tracker) {
  @tape.record(history)
  (@age, @earlier_age) = (min(@age + 1, oldest), min(@earlier_age + 1, oldest))
  @wait = max(@wait - 1, 0)
  if tracker.is_sudden and @age >= frames_of_pluck {
    (@earlier_age, @verdict) = (@age, none)
    @start_at(0)
  }

  // A click hardly shows in a span, so the strings can be judged right across it.
  if tracker.was_click() and frames_ahead - 1 <= @age < frames_to_know_older {
    @start_at(@earlier_age)
  }

  if @age == frames_to_know_older { @learn_older(tracker, reading) }
  hz = reading else return
  if @age > frames_to_know_older { @last_hz = hz }

  // A thin pair may read an octave high where its beat is quietest, and then come back.
  has_left = @verdict is some(it) and not it.is_for(hz)
  if @wait == 0 or has_left { (@verdict, @wait) = (@judge(hz), frames_between) }
}

fn Course.start_at(edit self, age: Age) {
  (@age, @wait) = (age, max(Span.short.frames + frames_to_clear - age, 0))
}

// The tracker's older strings may include the last pluck of this one, or a wide pair's own string.
// So if it's the same note again, there's no more under it than there was.
fn Course.learn_older(edit self, tracker: Tracker, reading: F64?) {
  is_again = reading is some(hz)
    and [@first_hz, @last_hz].any(earlier => earlier is some(it) and is_within(hz, it, 0.06))
  @first_hz = reading
  strings = tracker.older()
  for bin, edit power in @older.strings {
    power = if is_again { min(power, strings[bin]) } else { strings[bin] }
  }

  @older.room = tracker.room_power()
}

// Returns how the strings of the note that's read at `hz` stand.
pub fn Course.standing(self, hz: F64) -> Standing {
  if @verdict is some(it) and it.is_for(hz) { it.standing } else { :unclear }
}

// The short span has a verdict sooner after a pluck, or after a peg has been turned.
fn Course.judge(self, reading: F64) -> Verdict {
  // The reading swings as the strings beat, and the point between them doesn't.
  hz = if @standing(reading) is :apart(it) { (it.lower * it.upper).sqrt() } else { reading }
  for span in [Span.long, Span.short] {
    if @age < span.frames + frames_to_clear { continue }
    standing = unison.judge(@tape.bins(span), hz, @older)
    if standing is not :unclear { return Verdict { standing, hz } }
  }

  Verdict { standing: :unclear, hz }
}
