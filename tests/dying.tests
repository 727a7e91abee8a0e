// Sounds that die away under a new note: a knock, a note that's damped softly, and an echo.

import ./studio { Take, c3, hz_at }

test "a knock that comes with the first pluck doesn't make it a deep note" {
  var scene = Take(1.2, rate: 48_000)
  scene.plain_pluck(1550.0, at: 0.2)
  scene.knock(0.2, hz: 110.0, life: 0.02, level: 4000.0, rise: 0.001)
  expect scene.play(is_slow: each(false, true)).missed_times(0.32, 1.2, 1550.0, within: 5.0) == []
}

test "a loud knock that comes with a later pluck doesn't make it a deep note" {
  var scene = Take(2.7, rate: 48_000)
  scene.plain_pluck(0.0, at: 0.2, until: 0.7)
  scene.plain_pluck(1550.0, at: 1.7)
  scene.knock(1.7, hz: 110.0, life: 0.025, level: 8000.0, rise: 0.001)
  expect scene.play(is_slow: each(false, true)).missed_times(1.95, 2.7, 1550.0, within: 5.0) == []
}

test "a note is read in its own octave after the last one is damped softly" {
  (first, second, at) = each((350.0, 1550.0, 0.45), (-1200.0, -150.0, 0.7))
  var scene = Take(at + 1.0, rate: 48_000)
  scene.plain_pluck(first, at: 0.2, until: at, damping: 0.05)
  scene.plain_pluck(second, at)
  heard = scene.play(is_slow: each(false, true))
  expect heard.missed_times(at + 0.25, at + 1.0, second, within: 5.0) == []
}

test "in hum, a note is read in its own octave after the last one is damped softly" {
  (first, second, damping) =
    each((-150.0, 1050.0, 0.02), (350.0, 2250.0, 0.02), (-500.0, 2250.0, 0.03))
  var scene = Take(3.7, rate: 48_000)
  for (hz, level) in [(60.0, 100.0), (120.0, 100.0), (180.0, 60.0)] { scene.sine(hz, level) }
  scene.plain_pluck(first, at: 2.2, until: 2.7, damping: damping)
  scene.plain_pluck(second, at: 2.7)
  expect scene.play(is_slow: each(false, true)).missed_times(2.95, 3.7, second, within: 5.0) == []
}

test "a quick leap is followed in an echo" {
  var scene = Take(1.45, rate: 48_000)
  scene.plain_pluck(350.0, at: 0.2, until: 0.45)
  scene.plain_pluck(1550.0, at: 0.45)
  scene.echo(delay: 0.08, gain: 0.2)
  expect scene.play(is_slow: each(false, true)).missed_times(0.7, 1.45, 1550.0, within: 5.0) == []
}

test "a hollow note holds its octave after a knock" {
  var scene = Take(2.2, rate: 48_000)
  scene.hollow_pluck(-300.0, at: 0.2)
  scene.knock(0.2, hz: 110.0, life: 0.02, level: 4000.0, rise: 0.001)
  expect scene.play(is_slow: each(false, true)).missed_times(0.32, 2.2, -300.0, within: 5.0) == []
}

test "a hollow note holds its octave in an echo" {
  var scene = Take(2.2, rate: 48_000)
  scene.hollow_pluck(350.0, at: 0.2)
  scene.echo(delay: 0.08, gain: 0.2)
  expect scene.play(is_slow: each(false, true)).missed_times(0.4, 2.2, 350.0, within: 5.0) == []
}

test "the same note, or its lower octave, is read promptly after a soft damping" {
  (first, gain) = each((350.0, 0.0), (1550.0, 0.2))
  var scene = Take(1.45, rate: 48_000)
  scene.plain_pluck(first, at: 0.2, until: 0.45, damping: 0.05)
  scene.plain_pluck(350.0, at: 0.45)
  scene.echo(delay: 0.08, gain: gain)
  expect scene.play(is_slow: each(false, true)).missed_times(0.57, 1.45, 350.0, within: 5.0) == []
}

test "a hollow note isn't left an octave high by the last note's soft damping" {
  (cents, interval) = (each(-850.0, -150.0), each(0.0, 1200.0))
  var scene = Take(1.45, rate: 48_000)
  scene.plain_pluck(cents, at: 0.2, until: 0.45, damping: 0.05)
  scene.hollow_pluck(cents + interval, at: 0.45)
  expect scene.play().missed_times(0.7, 1.45, cents + interval, within: 5.0) == []
}

test "a hollow note isn't left an octave high by the loudest and longest knock" {
  (cents, hz) = each((-1200.0, 110.0), (0.0, 90.0), (350.0, 110.0), (1050.0, 90.0))
  var scene = Take(1.2, rate: 48_000)
  scene.hollow_pluck(cents, at: 0.2)
  scene.knock(0.2, hz, life: 0.03, level: 8000.0, rise: 0.001)
  expect scene.play().missed_times(0.45, 1.2, cents, within: 5.0) == []
}

test "a knock that's close to the note doesn't leave the needle pulled" {
  var scene = Take(0.7, rate: 48_000)
  scene.plain_pluck(-500.0, at: 0.2)
  scene.knock(0.2, hz: 110.0, life: 0.03, level: 8000.0, rise: 0.001)
  expect scene.play().missed_times(0.32, 0.7, -500.0, within: 5.0) == []
}

test "a knock doesn't cost her a note over a ringing string" {
  (string, cents) = each((200.0, -500.0), (1200.0, -500.0), (200.0, -150.0))
  var scene = Take(1.2, rate: 48_000)
  scene.plain_pluck(string, at: 0.2)
  scene.plain_pluck(cents, at: 0.6)
  scene.knock(0.6, hz: 110.0, life: 0.03, level: 8000.0, rise: 0.001)
  expect scene.play().missed_times(0.85, 1.2, cents, within: 5.0) == []
}

test "a leap over a ringing string is followed after a soft damping, or in an echo" {
  (string, (damping, gain)) = (each(-700.0, -300.0, 700.0), each((0.05, 0.0), (0.002, 0.3)))
  var scene = Take(1.4, rate: 48_000)
  scene.plain_pluck(string, at: 0.2)
  scene.plain_pluck(-850.0, at: 0.6, until: 0.85, damping: damping)
  scene.plain_pluck(350.0, at: 0.85)
  scene.echo(delay: 0.08, gain: gain)
  expect scene.play().missed_times(1.1, 1.4, 350.0, within: 5.0) == []
}

// The strings are as loud as each other, so their odd harmonics cancel outright at `quietest`.
test "a pair's beat isn't taken for a sound that has died" {
  (hz, quietest) = (hz_at(each(-300.0, 350.0, 1550.0)), each(0.1, 0.14, 0.18, 0.22, 0.26))
  var scene = Take(1.0, rate: 48_000)
  for side in [-0.25, 0.25] {
    scene.plain_pluck(1200.0 * ((hz + side / quietest) / c3).log2(), at: 0.2, level: 2000.0)
  }

  heard = scene.play()
  expect heard.wrong_times(0.0, 1.0, 1200.0 * (hz / c3).log2(), within: 100.0) == []
  expect heard.read_times(0.0, 1.0).size >= 50
}
