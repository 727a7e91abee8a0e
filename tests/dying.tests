// Sounds that die away under a new note: a knock, a note that's damped softly, and an echo.

import ./studio { Take }

fn new_take(seconds: F64) -> Take { Take(seconds, rate: 48_000) }

test "a knock that comes with the first pluck doesn't make it a deep note" {
  var scene = new_take(1.2)
  scene.plain_pluck(1550.0, at: 0.2)
  scene.pluck_knock(0.2, hz: 110.0, life: 0.02, level: 4000.0)
  expect scene.play(is_slow: each(false, true)).missed_times(0.32, 1.2, 1550.0, within: 5.0) == []
}

test "nor does a louder knock that comes with a later pluck" {
  var scene = new_take(2.7)
  scene.plain_pluck(0.0, at: 0.2, until: 0.7)
  scene.plain_pluck(1550.0, at: 1.7)
  scene.pluck_knock(1.7, hz: 110.0, life: 0.025, level: 8000.0)
  expect scene.play(is_slow: each(false, true)).missed_times(1.95, 2.7, 1550.0, within: 5.0) == []
}

test "a note is read in its own octave after the last one is damped softly" {
  (first, second, at) = each((350.0, 1550.0, 0.45), (-1200.0, -150.0, 0.7))
  var scene = new_take(at + 1.0)
  scene.plain_pluck(first, at: 0.2, until: at, damping: 0.05)
  scene.plain_pluck(second, at)
  heard = scene.play(is_slow: each(false, true))
  expect heard.missed_times(at + 0.25, at + 1.0, second, within: 5.0) == []
}

test "so it is in hum" {
  (first, second, damping) =
    each((-150.0, 1050.0, 0.02), (350.0, 2250.0, 0.02), (-500.0, 2250.0, 0.03))
  var scene = new_take(3.7)
  for (hz, level) in [(60.0, 100.0), (120.0, 100.0), (180.0, 60.0)] { scene.sine(hz, level) }
  scene.plain_pluck(first, at: 2.2, until: 2.7, damping: damping)
  scene.plain_pluck(second, at: 2.7)
  expect scene.play(is_slow: each(false, true)).missed_times(2.95, 3.7, second, within: 5.0) == []
}

test "a quick leap is followed in an echo" {
  var scene = new_take(1.45)
  scene.plain_pluck(350.0, at: 0.2, until: 0.45)
  scene.plain_pluck(1550.0, at: 0.45)
  scene.echo(delay: 0.08, gain: 0.2)
  expect scene.play(is_slow: each(false, true)).missed_times(0.7, 1.45, 1550.0, within: 5.0) == []
}

test "a hollow note holds its octave after a knock" {
  var scene = new_take(2.2)
  scene.hollow_pluck(-300.0, at: 0.2)
  scene.pluck_knock(0.2, hz: 110.0, life: 0.02, level: 4000.0)
  expect scene.play(is_slow: each(false, true)).missed_times(0.32, 2.2, -300.0, within: 5.0) == []
}

test "so it does in an echo" {
  var scene = new_take(2.2)
  scene.hollow_pluck(350.0, at: 0.2)
  scene.echo(delay: 0.08, gain: 0.2)
  expect scene.play(is_slow: each(false, true)).missed_times(0.4, 2.2, 350.0, within: 5.0) == []
}

test "the same note, or its lower octave, is read promptly after a soft damping" {
  (first, gain) = each((350.0, 0.0), (1550.0, 0.2))
  var scene = new_take(1.45)
  scene.plain_pluck(first, at: 0.2, until: 0.45, damping: 0.05)
  scene.plain_pluck(350.0, at: 0.45)
  scene.echo(delay: 0.08, gain: gain)
  expect scene.play(is_slow: each(false, true)).missed_times(0.57, 1.45, 350.0, within: 5.0) == []
}
