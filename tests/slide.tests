import math { tau }
import ./studio { Heard, Take, Tone, bright, plain, thin }

// The strings of a course, each with its cents from the note and its level.
const single = [(0.0, 4000.0)]
const pair = [(-1.5, 2000.0), (1.5, 1600.0)]

// The open strings are plucked 0.4 s apart from 0.2 s, and the note 0.7 s after the last.
fn plucked_at(open: [F64]) -> F64 { 0.5 + 0.4 * F64(open.size) }

// Plays a note over the `open` strings. Its pitch is `cents_at` of its age.
fn play_over(open: [F64], tone: Tone, course: [(F64, F64)], cents_at: fn(F64) -> F64) -> Heard {
  var scene = Take(plucked_at(open) + 1.2, rate: 48_000)
  for (side, level) in course {
    for n, cents in open {
      scene.plain_pluck(cents + side, at: 0.2 + 0.4 * F64(n), level: level, tone: tone)
    }

    scene.bent_pluck(plucked_at(open), level, tone, age => cents_at(age) + side)
  }

  scene.play()
}

// Plays a slide that begins 0.3 s after its pluck. Returns the times at which the reading was
// outside its two ends, and those from 200 to 600 ms after it at which it wasn't where it ended.
fn misread_slide(
  open: [F64],
  from: F64,
  to: F64,
  seconds: F64,
  tone: Tone = plain,
  course: [(F64, F64)] = single,
) -> List<F64> {
  heard = play_over(open, tone, course, age => {
    from + (to - from) * ((age - 0.3) / seconds).clamp(0.0, 1.0)
  })

  (start, end) = (plucked_at(open) + 0.3, plucked_at(open) + 0.3 + seconds)
  heard.wrong_times(start, end + 0.19, (from + to) / 2.0, within: (to - from).abs() / 2.0 + 8.0)
    + heard.missed_times(end + 0.2, end + 0.6, to, within: 8.0)
}

const three_open = [1200.0, 700.0, 200.0]

test "a slide isn't left on an open string that it passes" {
  expect misread_slide(three_open, from: 0.0, to: 350.0, seconds: 0.2) == []
}

test "a slide on pairs doesn't stick on the way" {
  expect misread_slide([-1200.0, 700.0], from: 350.0, to: 0.0, seconds: 0.1, course: pair) == []
}

test "a thin slide ends in its own octave" {
  expect misread_slide([-1200.0, 700.0], from: 350.0, to: 0.0, seconds: 0.1, tone: thin) == []
}

test "a slide that starts on an overtone of a ringing string arrives" {
  (from, to, tone) = each((1200.0, 1400.0, bright), (0.0, 500.0, plain))
  expect misread_slide([-1200.0], from, to, seconds: 0.1, tone: tone) == []
}

test "a thin slide that lands on an overtone of two ringing strings arrives" {
  open = [-1200.0, -700.0, -300.0]
  expect misread_slide(open, from: 1050.0, to: 1200.0, seconds: 0.1, tone: thin) == []
}

test "a slide on pairs doesn't drift once it has arrived" {
  expect misread_slide([1200.0, 700.0], from: 0.0, to: 200.0, seconds: 0.2, course: pair) == []
}

test "a small correction over ringing strings arrives" {
  expect misread_slide(three_open, from: 400.0, to: 350.0, seconds: 0.2) == []
}

test "a vibrato over ringing strings is read" {
  heard = play_over(three_open, plain, single, age => 350.0 + 20.0 * (tau * 5.0 * age).sin())
  (from, until) = (plucked_at(three_open) + 0.12, plucked_at(three_open) + 1.1)
  expect heard.wrong_times(from, until, 350.0, within: 25.0) == []
  expect heard.read_times(from, until).size >= 80
}
