import ./studio { Pluck, Take, harmonics }

test "silence gets no reading" { expect Take(0.5).play().read_times(0.0, 0.5) == [] }

test "pick clicks get no reading, even in a tremolo's rhythm" {
  var scene = Take(1.0, seed: each(1..4))
  for stroke in 1..12 { scene.click(F64(stroke) / 12.0) }
  scene.noise(each(0.0, 50.0))
  expect scene.play().read_times(0.0, 1.0) == []
}

test "a knock on the body gets no reading" {
  var scene = Take(0.4)
  scene.knock(each(0.1, 0.103, 0.107), hz: each(70.0, 115.0, 210.0, 480.0))
  expect scene.play().read_times(0.0, 0.4) == []
}

test "a click that rings for a moment gets no reading, even before the first note" {
  var scene = Take(0.4)
  scene.knock(each(0.1, 0.103, 0.107), hz: each(400.0, 600.0, 900.0), life: 0.025)
  expect scene.play().read_times(0.0, 0.4) == []
}

test "the reading ends when the string is damped" {
  var scene = Take(0.7)
  scene.pluck(Pluck { cents: each(-1200.0, 350.0, 1900.0), until: 0.4 })
  heard = scene.play()
  expect heard.at(0.4) is not none and heard.read_times(0.45, 0.7) == []
}

test "a whistle above the oud's range isn't taken for a lower note" {
  var scene = Take(0.4)
  scene.pluck(Pluck { cents: each(4000.0, 4800.0, 5500.0), timbre: harmonics([(3.0, 9.0)]) })
  expect scene.play().read_times(0.0, 0.4) == []
}

test "a beep or a whine isn't read as a note, at any sample rate" {
  (rate, hz) = each((16_000, 3409.0), (22_050, 5800.0), (48_000, 15_625.0))
  var scene = Take(0.5, rate: rate)
  scene.sine(hz, level: 10_000.0, at: 0.2)
  expect scene.play().read_times(0.0, 0.5) == []
}

// Each is an overtone of the first note.
test "a note above the range isn't read as one under it, straight after another" {
  var scene = Take(1.2)
  scene.plain_pluck(1200.0, at: 0.1, until: 0.6)
  scene.plain_pluck(each(3986.0, 4302.0, 5004.0), at: 0.6, tone: [1.0, 0.3, 0.0, 0.0, 0.0, 0.0])
  expect scene.play().read_times(0.65, 1.2) == []
}

test "hiss and rumble get no reading, however loud" {
  var scene = Take(2.0)
  scene.noise(each(30.0, 1000.0, 8000.0), dullness: each(0.0, 0.9, 0.995))
  expect scene.play().read_times(0.0, 2.0) == []
}

test "a fan gets no reading, though it has a pitch and swells" {
  var scene = Take(4.0, seed: each(1..3))
  hz = each(70.0, 165.0, 500.0)
  scene.fan(100.0, hz, width_hz: hz / each(8.0, 24.0))
  expect scene.play().read_times(0.0, 4.0) == []
}

// These fans are an octave, a twelfth and a fourth under the note, and a fifth over it.
test "a note that fades beside a fan isn't read as anything else" {
  var scene = Take(5.0, seed: each(1..3))
  hz = 320.2 * each(1.0 / 2.0, 1.0 / 3.0, 3.0 / 4.0, 3.0 / 2.0)
  scene.fan(120.0, hz, width_hz: hz / 16.0)
  scene.pluck(Pluck { cents: 1550.0, at: 2.0, level: each(1500.0, 5000.0) })
  heard = scene.play()
  expect heard.missed_times(2.12, 2.4, 1550.0, within: 5.0) == []
  expect heard.wrong_times(0.0, 5.0, 1550.0, within: 20.0) == []
}

test "a very soft note is read a few seconds after a fan is switched off" {
  var scene = Take(5.5)
  scene.fan(120.0, 165.0, width_hz: 10.0, until: 2.0)
  scene.pluck(Pluck { cents: 350.0, at: 5.0, level: 100.0 })
  expect scene.play().missed_times(5.12, 5.5, 350.0, within: 2.0) == []
}

// A quarter of hiss is in the band that's heard, so this has the power of a sine of level 215.
test "a note is read at 12 dB over the room's hiss, and not at 6 dB" {
  (level, is_read) = each((215.0 * 4.0, true), (215.0 * 2.0, false))
  at = each(0.3, 2.0)
  var scene = Take(at + 0.5, seed: each(1..4))
  scene.noise(300.0)
  scene.pluck(Pluck { cents: 350.0, at, level, timbre: harmonics([(1.0, 1e9)]) })
  expect scene.play().read_times(at + 0.12, at + 0.5).size == if is_read { 39 } else { 0 }
}

// The fundamental has a sixteenth of the power, which at 12 dB is only as much as the hiss has.
test "a thin note that's just over the room's hiss reads in its own octave" {
  (at, level) = (each(0.3, 2.0), 215.0 * each(4.0, 6.0))
  var scene = Take(at + 0.5, seed: each(1..4))
  scene.noise(300.0)
  scene.pluck(Pluck { cents: 350.0, at, level, timbre: harmonics([(0.25, 1e9), (0.97, 1e9)]) })
  expect scene.play().missed_times(at + 0.12, at + 0.5, 350.0, within: 5.0) == []
}

test "a long run of short notes isn't taken for the room" {
  var scene = Take(13.0)
  scene.noise(3.0)
  for n in 0..40 {
    at = 0.3 * F64(n + 1)
    scene.pluck(Pluck { cents: 200.0 + 150.0 * F64(n % 3), at, until: at + 0.2 })
  }

  scene.pluck(Pluck { cents: 350.0, at: 12.5, level: 30.0 })
  expect scene.play().missed_times(12.62, 13.0, 350.0, within: 5.0) == []
}

test "mains hum gets no reading, before a note or after it" {
  var scene = Take(2.5)
  scene.hum(each(50.0, 60.0), level: each(20.0, 250.0))
  scene.click(0.3)
  scene.pluck(Pluck { cents: 350.0, at: 0.6, until: 1.2 })
  scene.click(2.0)
  heard = scene.play()
  expect heard.read_times(0.0, 0.6) == [] and heard.read_times(1.3, 2.5) == []
  expect heard.missed_times(0.72, 1.2, 350.0, within: 3.0) == []
}

test "a note that fades into hum isn't read as anything else" {
  cents = each(-1200.0, -150.0, 350.0, 1050.0)
  var scene = Take(4.0)
  scene.hum(each(50.0, 60.0), level: 150.0)
  scene.pluck(Pluck { cents, at: 0.3 })
  heard = scene.play()
  expect heard.at(1.0) is not none and heard.wrong_times(0.0, 4.0, cents, within: 100.0) == []
}

// This hum has the power of a sine of level 215, so the note is 17 dB over it.
test "a thin note that's just over mains hum reads in its own octave" {
  (at, cents) = (each(0.3, 2.0), each(-500.0, 350.0, 1050.0, 1550.0))
  var scene = Take(at + 0.5)
  scene.hum(each(50.0, 60.0), level: 180.0)
  scene.noise(20.0)
  scene.pluck(Pluck {
    cents,
    at,
    level: 215.0 * 7.0,
    timbre: harmonics([(0.25, 1e9), (0.97, 1e9)]),
  })

  expect scene.play().missed_times(at + 0.12, at + 0.5, cents, within: 5.0) == []
}

// The note is 13 dB over the hum.
test "a soft note in hum isn't read as the deep pitch at which the two repeat together" {
  cents = each(200.0, 700.0, 1050.0, 1550.0)
  var scene = Take(2.5)
  scene.hum(each(50.0, 60.0), level: 150.0)
  scene.plain_pluck(cents, at: 2.0, level: 700.0)
  heard = scene.play()
  expect heard.wrong_times(0.0, 2.5, cents, within: 20.0) == []
  expect heard.missed_times(2.12, 2.3, cents, within: 5.0) == []
}

test "hum that's switched on later is learned" {
  var scene = Take(22.0)
  scene.hum(60.0, level: 150.0, at: 1.0)
  expect scene.play().read_times(20.0, 22.0) == []
}

test "hum that's switched on later is learned between a metronome's clicks" {
  var scene = Take(25.0)
  scene.hum(60.0, level: 150.0, at: 1.0)
  for beat in 2..25 { scene.click(F64(beat)) }
  expect scene.play().read_times(5.0, 25.0) == []
}

test "hum is soon learned if the switch clicks as the tuner comes on" {
  var scene = Take(5.0)
  scene.hum(60.0, level: 150.0)
  scene.click(0.005)
  expect scene.play().read_times(2.5, 5.0) == []
}

test "hum is learned though the microphone wakes late, and a note is then read over it" {
  var scene = Take(5.0, rate: 48_000)
  for (hz, level) in [(60.0, 100.0), (120.0, 100.0), (180.0, 60.0)] { scene.sine(hz, level) }
  scene.wake_at(0.02)
  scene.plain_pluck(350.0, at: 4.0)
  heard = scene.play()
  expect heard.read_times(3.0, 4.0) == []
  expect heard.missed_times(4.12, 5.0, 350.0, within: 5.0) == []
}

test "a soft tone is read for 10 s, and is then learned between a metronome's clicks" {
  var scene = Take(25.0)
  scene.sine(440.0, level: 200.0, at: 1.0)
  for beat in 2..25 { scene.click(F64(beat)) }
  heard = scene.play()
  expect heard.at(11.5) is not none and heard.read_times(20.0, 25.0) == []
}

test "a loud reference tone is read from the start, and for as long as it lasts" {
  var scene = Take(22.0)
  scene.pluck(Pluck { cents: 900.0, at: 0.0, timbre: harmonics([(0.5, 1e9)]) })
  expect scene.play().missed_times(0.12, 22.0, 900.0, within: 0.5) == []
}

test "a very soft note is read in a quiet room" {
  var scene = Take(1.0)
  scene.noise(3.0)
  scene.pluck(Pluck { cents: 350.0, at: 0.5, level: 100.0 })
  expect scene.play().missed_times(0.62, 1.0, 350.0, within: 2.0) == []
}

test "hum doesn't pull a note that's close to it" {
  var scene = Take(1.5)
  scene.hum(each(50.0, 60.0), level: 150.0)
  scene.pluck(Pluck { cents: -1200.0, at: 0.3 })
  expect scene.play().missed_times(0.5, 1.5, -1200.0, within: 2.0) == []
}

test "a note that begins as the tuner is switched on isn't taken for the room" {
  var scene = Take(1.0)
  scene.pluck(Pluck { cents: 350.0, at: F64(each(0..40)) / 1000.0, level: 2000.0 })
  expect scene.play().missed_times(0.16, 1.0, 350.0, within: 2.0) == []
}
