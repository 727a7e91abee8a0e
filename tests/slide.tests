import ./studio {
  Heard, Pluck, Slide, Take, Tone, bright, glide, harmonics, plain, swing, thin, three_open, times,
}

// The strings of a course, each with its cents from the note and its level.
const single = [(0.0, 4000.0)]
const pair = [(-1.5, 2000.0), (1.5, 1600.0)]

// The open strings are plucked 0.4 s apart from 0.2 s, and the note 0.7 s after the last.
fn plucked_at(open: [F64]) -> F64 { 0.5 + 0.4 * F64(open.size) }

// Plays a note over the `open` strings, with each needle in turn.
fn play_over(
  open: [F64],
  tone: Tone,
  course: [(F64, F64)],
  cents: F64,
  bend: fn(F64) -> F64,
) -> Heard {
  var scene = Take(plucked_at(open) + 1.2, rate: 48_000)
  for (side, level) in course {
    scene.open_strings(open.map(string => string + side), level: level, tone: tone)
    scene.plain_pluck(cents + side, plucked_at(open), level: level, tone: tone, bend: bend)
  }

  scene.play(is_slow: each(false, true))
}

// Plays a slide that begins 0.3 s after its pluck. Returns the times at which the reading was
// outside its two ends, and those from 200 to 600 ms after it at which it wasn't where it ended.
fn misread_slide(
  open: [F64],
  from: F64,
  to: F64,
  seconds: F64,
  tone: Tone = plain,
  course: [(F64, F64)] = single,
) -> List<F64> {
  heard = play_over(open, tone, course, from, age => glide(age, to - from, from: 0.3, seconds))
  (start, end) = (plucked_at(open) + 0.3, plucked_at(open) + 0.3 + seconds)
  heard.wrong_times(start, end + 0.19, (from + to) / 2.0, within: (to - from).abs() / 2.0 + 8.0)
    + heard.missed_times(end + 0.2, end + 0.6, to, within: 8.0)
}

test "a slide isn't left on an open string that it passes" {
  expect misread_slide(three_open, from: 0.0, to: 350.0, seconds: 0.2) == []
}

test "a slide on pairs doesn't stick on the way" {
  expect misread_slide([-1200.0, 700.0], from: 350.0, to: 0.0, seconds: 0.1, course: pair) == []
}

test "a thin slide ends in its own octave" {
  expect misread_slide([-1200.0, 700.0], from: 350.0, to: 0.0, seconds: 0.1, tone: thin) == []
}

test "a slide that starts on an overtone of a ringing string arrives" {
  (from, to, tone) = each((1200.0, 1400.0, bright), (0.0, 500.0, plain))
  expect misread_slide([-1200.0], from, to, seconds: 0.1, tone: tone) == []
}

test "a thin slide that lands on an overtone of two ringing strings arrives" {
  open = [-1200.0, -700.0, -300.0]
  expect misread_slide(open, from: 1050.0, to: 1200.0, seconds: 0.1, tone: thin) == []
}

test "a slide on pairs doesn't drift once it has arrived" {
  expect misread_slide([1200.0, 700.0], from: 0.0, to: 200.0, seconds: 0.2, course: pair) == []
}

test "a small correction over ringing strings arrives" {
  expect misread_slide(three_open, from: 400.0, to: 350.0, seconds: 0.2) == []
}

test "a vibrato over ringing strings is read" {
  heard = play_over(three_open, plain, single, 350.0, age => swing(age, depth: 20.0, hz: 5.0))
  (from, until) = (plucked_at(three_open) + 0.12, plucked_at(three_open) + 1.1)
  expect heard.wrong_times(from, until, 350.0, within: 25.0) == []
  expect heard.read_times(from, until).size >= 80
}

test "a slide arrives from a string's own pitch, on it, or past it" {
  (from, to) = each((700.0, 1050.0), (350.0, 700.0), (500.0, 900.0), (900.0, 500.0))
  (seconds, tone) = (each(0.1, 0.3), each(plain, thin))
  expect misread_slide([700.0], from, to, seconds, tone) == []
}

test "a thin slide arrives though its fourth harmonic crosses the top of what's heard" {
  (from, to) = each((2250.0, 2400.0), (2400.0, 2100.0))
  expect misread_slide([200.0, 0.0], from, to, seconds: 0.1, tone: thin) == []
}

// C2 and G3 ring on, and a note of this `level` slides from C4 at 1.6 s to `to` at 1.75 s.
fn slide_from_c4(to: F64, level: F64 = 4000.0) -> Take {
  var scene = Take(2.6)
  scene.plain_pluck(-1200.0, at: 0.2)
  scene.plain_pluck(700.0, at: 0.6)
  scene.plain_pluck(
    1200.0,
    at: 1.3,
    level: level,
    bend: age => glide(age, to - 1200.0, 0.3, seconds: 0.15),
  )
  scene
}

test "a soft slide isn't left on the overtone that it started from" {
  to = each(900.0, 1050.0, 1400.0, 1550.0)
  heard = slide_from_c4(to, level: each(1000.0, 1500.0, 2500.0)).play(is_slow: each(false, true))
  expect not heard.is_wrong(1.6, 1200.0, within: 5.0) and heard.at(1.6) is not none
  expect heard.wrong_times(1.95, 2.6, to, within: 8.0).filter(time => {
    heard.is_wrong(time, 700.0, within: 8.0) and heard.is_wrong(time, -1200.0, within: 8.0)
  }) == []
}

test "a note that's plucked soon after a slide is read" {
  (cents, at) = (each(350.0, 1400.0, 1700.0), each(1.85, 2.0))
  var scene = slide_from_c4(1550.0)
  scene.plain_pluck(cents, at, level: 6000.0)
  heard = scene.play(is_slow: each(false, true))
  expect heard.missed_times(at + 0.12, 2.6, cents, within: 5.0) == []
}

test "a note that has slid over a string is sure, and goes back to the string when it's damped" {
  slide = Slide { from: 0.9, until: 1.0, cents: each(-200.0, 350.0) }
  var scene = Take(2.0)
  scene.pluck(Pluck { cents: -300.0 })
  scene.pluck(Pluck { cents: 700.0, at: 0.6, until: 1.6, slide })
  heard = scene.play(is_slow: each(false, true))
  expect heard.missed_times(1.2, 1.6, 700.0 + slide.cents, within: 3.0) == []
  expect times(1.3, 1.6).filter(time => (heard.at(time)?.confidence else 0.0) < 0.95) == []
  expect heard.missed_times(1.72, 2.0, -300.0, within: 3.0) == []
}

test "a note that has faded to its overtone slides over ringing strings in its own octave" {
  slide = Slide { from: 1.6, until: 1.6 + each(0.1, 0.3), cents: each(-350.0, 150.0, 500.0) }
  timbre = harmonics([(0.4, 0.15), (1.0, 0.8), (0.3, 0.12)])
  var scene = Take(2.6)
  scene.pluck(Pluck { cents: -700.0, level: 3500.0 })
  scene.pluck(Pluck { cents: 1200.0, at: 0.4, level: 3500.0 })
  scene.pluck(Pluck { cents: 350.0, at: 0.9, timbre, slide })
  heard = scene.play(is_slow: each(false, true))
  expect heard.missed_times(slide.until + 0.2, 2.6, 350.0 + slide.cents, within: 8.0) == []
}

test "a wide vibrato that begins with its pluck is read in its own octave" {
  (open, cents) = each(([0.0], 350.0), ([0.0], -150.0), ([-300.0], 1550.0), ([200.0], 1200.0))
  heard =
    play_over(open, each(plain, bright), single, cents, age => swing(age, depth: 30.0, hz: 6.0))
  (from, until) = (plucked_at(open) + 0.12, plucked_at(open) + 1.1)
  expect heard.wrong_times(from, until, cents, within: 35.0) == []
  expect heard.read_times(from, until).size >= 80
}
