// Long stretches of playing with no rest, in which some of the notes are missed.

import ./studio { Heard, Take }

// Rast, up and down.
const pass = [
  0.0, 200.0, 350.0, 500.0, 700.0, 900.0, 1050.0, 1200.0, 1050.0, 900.0, 700.0, 500.0, 350.0, 200.0,
]

fn time_of(note: Int) -> F64 { 1.5 + 0.5 * F64(note) }

fn hissing_room(seconds: F64, seed: Int) -> Take {
  var scene = Take(seconds, seed, rate: 48_000)
  scene.noise(10.0)
  scene
}

// The second string's `delay` makes a note thin, if that's near half of its period.
fn add_pair(edit scene: Take, cents: F64, at: F64, level: F64 = 1000.0, delay: F64 = 0.002) {
  scene.pair(cents - 1.0, cents + 1.0, at, until: at + 0.5, level, delay: delay)
}

fn add_passes(edit scene: Take, passes: Int, level: F64 = 1000.0, delay: F64 = 0.002) {
  for note in 0..passes * pass.size {
    add_pair(edit scene, pass[note % pass.size], time_of(note), level, delay)
  }
}

// A note is read if at least half of the 39 reads from 120 to 500 ms give it.
fn is_read(heard: Heard, cents: F64, at: F64) -> Bool {
  heard.missed_times(at + 0.12, at + 0.5, cents, within: 15.0).size <= 19
}

fn count_read(heard: Heard, passes: Int, leaving_out: [F64]) -> Int {
  var count = 0
  for note in 0..passes * pass.size {
    cents = pass[note % pass.size]
    if not leaving_out.has(cents) and is_read(heard, cents, time_of(note)) { count += 1 }
  }

  count
}

test "eight passes are read to the end beside a fan, and then the fan isn't" {
  set_time_limit(120s)
  var scene = hissing_room(77.5, seed: each(1..=3))
  scene.fan(100.0, 150.0, width_hz: 25.0)
  add_passes(edit scene, 8)
  heard = scene.play()
  expect count_read(heard, 8, leaving_out: [1050.0, 1200.0]) >= 85
  expect heard.read_times(57.7, 77.5) == []
}

test "eight passes are read beside a fan when other notes are the thin ones" {
  set_time_limit(120s)
  var scene = hissing_room(57.5, seed: each(1..=3))
  scene.fan(100.0, 150.0, width_hz: 25.0)
  add_passes(edit scene, 8, delay: 0.003)
  expect count_read(scene.play(), 8, leaving_out: [350.0, 500.0]) >= 77
}

test "eight passes are read beside a higher fan" {
  set_time_limit(120s)
  var scene = hissing_room(57.5, seed: each(1..=3))
  scene.fan(100.0, 300.0, width_hz: 50.0)
  add_passes(edit scene, 8)
  expect count_read(scene.play(), 8, leaving_out: [1050.0, 1200.0]) >= 85
}

test "forty louder passes are read beside a fan" {
  set_time_limit(120s)
  var scene = hissing_room(281.5, seed: 1)
  scene.fan(100.0, 150.0, width_hz: 25.0)
  add_passes(edit scene, 40, level: 1500.0)
  expect count_read(scene.play(), 40, leaving_out: [1050.0, 1200.0]) >= 435
}

test "with no fan, every note of eight passes is read" {
  set_time_limit(120s)
  var scene = hissing_room(57.5, seed: 1)
  add_passes(edit scene, 8)
  expect count_read(scene.play(), 8, leaving_out: []) == 112
}

test "a fan that comes on while she plays is learned when she stops" {
  set_time_limit(120s)
  var scene = hissing_room(60.5, seed: each(1..=3))
  scene.fan(100.0, 150.0, width_hz: 25.0, at: 15.5)
  add_passes(edit scene, 4)
  add_pair(edit scene, 700.0, at: 60.0)
  heard = scene.play()
  expect heard.read_times(40.0, 60.0) == [] and is_read(heard, 700.0, at: 60.0)
}

test "a fan that comes on is learned in short breaks, or between a metronome's clicks" {
  set_time_limit(120s)
  is_metronome = each(false, true)
  var scene = Take(40.0, seed: each(1..=3))
  scene.fan(100.0, 150.0, width_hz: 25.0, at: 3.0)
  for beat in 1..39 {
    if is_metronome { scene.click(F64(beat)) } else { add_pair(edit scene, 700.0, F64(beat)) }
  }

  heard = scene.play()
  for beat in 30..39 {
    expect heard.read_times(F64(beat) + 0.6, F64(beat + 1)) == []
  }
}

test "a fan that's switched off is forgotten between notes" {
  var scene = Take(20.5)
  scene.fan(100.0, 150.0, width_hz: 25.0, until: 2.0)
  for beat in 2..20 { add_pair(edit scene, 700.0, F64(beat)) }
  add_pair(edit scene, 200.0, at: 20.0, level: 200.0)
  expect is_read(scene.play(), 200.0, at: 20.0)
}

// The first two are thin, and may be read an octave high and then lost.
test "the notes after a thin one are read beside a fan" {
  var scene = Take(4.0, seed: each(1..=20))
  scene.noise(6.0)
  scene.fan(120.0, 150.0, width_hz: 25.0)
  for note, cents in [1200.0, 1050.0, 900.0, 700.0] { add_pair(edit scene, cents, time_of(note)) }
  heard = scene.play()
  expect is_read(heard, 900.0, time_of(2)) and is_read(heard, 700.0, time_of(3))
}

// A chord may be read as a deep note, and the next note may be one of that one's overtones.
test "the note after a chord is read" {
  (root, cents) = (each(500.0, 700.0, 900.0, 1050.0), pass[each(0..7)])
  var scene = Take(2.5)
  scene.noise(20.0)
  for step in [0.0, 470.0, 900.0] {
    scene.plain_pluck(root + step, at: 1.5, until: 2.0, level: 400.0)
  }

  scene.plain_pluck(cents, at: 2.0, level: 150.0)
  expect is_read(scene.play(), cents, at: 2.0)
}
