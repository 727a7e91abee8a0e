import ./studio { Pluck, Slide, Take, harmonics, times, warm }

// The second harmonic starts out the loudest, and after a second it's all that's left.
const hollow = harmonics([(0.4, 0.15), (1.0, 0.8), (0.3, 0.12), (0.3, 0.4)])

// The same for the third harmonic.
const nasal = harmonics([(0.4, 0.15), (0.3, 0.15), (1.0, 0.8)])

test "a fading note holds its octave when only an overtone is left" {
  cents = each(-1200.0, -300.0, 350.0, 1200.0, 2400.0)
  var scene = Take(2.0)
  scene.pluck(Pluck { cents, timbre: each(hollow, nasal) })
  scene.noise(20.0)
  expect scene.play().missed_times(0.22, 2.0, cents, within: 3.0) == []
}

test "a note keeps its octave all the way down into the noise" {
  cents = each(-1200.0, 350.0, 1900.0)
  var scene = Take(4.0)
  scene.pluck(Pluck { cents, timbre: hollow })
  scene.noise(200.0)
  heard = scene.play()
  expect heard.at(1.5) is not none and heard.at(4.0) is none
  expect heard.wrong_times(0.0, 4.0, cents, within: 50.0) == []
}

test "a click or a knock doesn't shake a faded note out of its octave" {
  cents = each(-1200.0, 350.0, 1900.0)
  var scene = Take(2.0)
  scene.pluck(Pluck { cents, timbre: hollow })
  scene.click(1.0)
  scene.knock(1.4, hz: each(110.0, 320.0))
  heard = scene.play()
  expect heard.wrong_times(0.0, 2.0, cents, within: 50.0) == []
  expect heard.at(1.15) is not none and heard.at(1.7) is not none
}

// Once in each beat, the two strings' odd harmonics cancel each other.
test "a pair of strings that beat holds its octave" {
  (cents, apart) = (each(-500.0, 350.0, 1200.0), each(4.0, 10.0, 20.0))
  var scene = Take(2.0)
  timbre = each(warm, hollow)
  for side in [-0.5, 0.5] { scene.pluck(Pluck { cents: cents + side * apart, timbre }) }
  heard = scene.play()
  expect heard.wrong_times(0.0, 2.0, cents, within: 50.0) == []
  expect heard.read_times(0.0, 2.0).size > 150
}

// At each of these times, the overtone is all that's left, and is swelling again.
test "a click doesn't shake a pair that beats out of its octave" {
  var scene = Take(2.0)
  for side in [-4.0, 4.0] { scene.pluck(Pluck { cents: 350.0 + side, timbre: hollow }) }
  scene.click(each(1.3, 1.4, 1.45, 1.5, 1.55), level: 4000.0)
  heard = scene.play()
  expect heard.wrong_times(0.0, 2.0, 350.0, within: 50.0) == []
  expect heard.at(2.0) is not none
}

test "a slide is followed in its own octave, even on a faded note" {
  slide = Slide { from: 1.0, until: 1.5, cents: each(-200.0, 150.0, 700.0) }
  pluck = Pluck { cents: each(-500.0, 350.0, 1400.0), timbre: each(warm, hollow), slide }
  var scene = Take(1.8)
  scene.pluck(pluck)
  heard = scene.play()
  for time in times(0.22, 1.8) {
    expect heard.at(time) is not none
    expect not heard.is_wrong(time, pluck.cents_at(time - 0.05), within: 25.0)
  }
}

// Plays one note, and another at 0.6 s, and returns the times at which the reading was amiss.
fn leap(first: Pluck, second: Pluck, has_click: Bool = true) -> List<F64> {
  var scene = Take(1.3)
  scene.pluck(first)
  scene.pluck(Pluck { ..second, at: 0.6 })
  if has_click { scene.click(0.6, level: 4000.0) }
  scene.noise(20.0)
  heard = scene.play()
  heard.missed_times(0.22, 0.6, first.cents, within: 5.0)
    + heard.missed_times(0.72, 1.3, second.cents, within: 5.0)
}

test "a leap of an octave or more is followed within 120 ms, up or down" {
  (low, interval) = (each(-1200.0, -150.0, 700.0), each(1200.0, 1902.0, 2400.0))
  (from, to) = each((low, low + interval), (low + interval, low))
  (before, after) = each((warm, warm), (hollow, warm), (warm, hollow))
  first = Pluck { cents: from, timbre: before, until: 0.6 }
  expect leap(first, Pluck { cents: to, timbre: after }) == []
}

test "an octave leap is followed while the first string still rings" {
  low = each(-1200.0, -150.0, 700.0)
  (from, to) = each((low, low + 1200.0), (low + 1200.0, low))
  expect leap(Pluck { cents: from, timbre: each(warm, hollow) }, Pluck { cents: to }) == []
}

test "an octave leap is followed when it's softer than the note that it ends" {
  low = each(-1200.0, -150.0, 700.0)
  (from, to) = each((low, low + 1200.0), (low + 1200.0, low))
  second = Pluck { cents: to, level: 1000.0 }
  expect leap(Pluck { cents: from, until: 0.6 }, second, has_click: false) == []
}

test "plucking the same note again isn't a leap" {
  (cents, timbre) = (each(-1200.0, 350.0, 1900.0), each(warm, hollow, nasal))
  second = Pluck { cents, timbre, level: each(2500.0, 10_000.0) }
  expect leap(Pluck { cents, timbre, until: 0.6 }, second) == []
}

test "a tremolo is read in its own octave, and so is a leap within it" {
  (cents, timbre) = (each(-500.0, 350.0, 1200.0), each(warm, hollow))
  var scene = Take(2.0)
  for stroke in 1..20 {
    at = F64(stroke) / 10.0
    leapt = if stroke < 10 { cents } else { cents + 1200.0 }
    scene.pluck(Pluck { cents: leapt, at, until: at + 0.1, timbre })
    scene.click(at, level: 3000.0)
  }

  heard = scene.play()
  expect heard.wrong_times(0.0, 1.0, cents, within: 15.0) == []
  expect heard.wrong_times(1.12, 2.0, cents + 1200.0, within: 15.0) == []
  expect heard.read_times(0.0, 2.0).size > 100
}

test "a louder pluck of the same note isn't a leap, even if its fundamental is weaker" {
  cents = each(-1200.0, 350.0, 1200.0)
  thin = harmonics([(0.3, 0.6), (1.0, 0.6)])
  second = Pluck { cents, timbre: thin, level: 6000.0 }
  expect leap(Pluck { cents, until: 0.6 }, second) == []
}

test "an octave over a ringing string is followed even if it adds little to the loudness" {
  low = each(-1200.0, -150.0, 700.0)
  expect leap(Pluck { cents: low }, Pluck { cents: low + 1200.0, level: 2000.0 }) == []
}

test "a leap from the lowest string is followed wherever in a frame the pluck falls" {
  at = 0.6 + F64(each(0..10)) / 1000.0
  var scene = Take(1.0)
  scene.pluck(Pluck { cents: -1365.0 })
  scene.pluck(Pluck { cents: -165.0, at })
  expect scene.play().missed_times(0.72, 1.0, -165.0, within: 5.0) == []
}

test "a quick slide of a whole octave ends in the new octave" {
  slide = Slide { from: 0.5, until: 0.5 + each(0.03, 0.1, 0.3), cents: each(-1200.0, 1200.0) }
  pluck = Pluck { cents: each(-150.0, 350.0, 1400.0), slide }
  var scene = Take(1.2)
  scene.pluck(pluck)
  expect scene.play().missed_times(slide.until + 0.12, 1.2, pluck.cents_at(1.2), within: 10.0) == []
}

test "a leap between steady tones is followed with no click and no change in loudness" {
  (low, timbre) = (each(-1200.0, 350.0, 1900.0), harmonics([(1.0, 1e9), (each(0.0, 2.0), 1e9)]))
  (from, to) = each((low, low + 1200.0), (low + 1200.0, low))
  first = Pluck { cents: from, timbre, until: 0.6 }
  expect leap(first, Pluck { cents: to, timbre }, has_click: false) == []
}

test "a note that's plucked after a silence isn't held in the last one's octave" {
  low = each(-1200.0, 350.0, 1900.0)
  (from, to) = each((low, low + 1200.0), (low + 1200.0, low))
  var scene = Take(1.5)
  scene.pluck(Pluck { cents: from, timbre: hollow, until: 0.7 })
  scene.pluck(Pluck { cents: to, at: 1.1, level: 500.0 })
  expect scene.play().missed_times(1.22, 1.5, to, within: 2.0) == []
}

// The second note comes in too gently for the hiss to let its start be noticed.
test "a note after a rest isn't read as the last note, whose overtone it is" {
  (low, interval) = (each(-700.0, 0.0, 350.0, 700.0), each(1200.0, 1902.0))
  var scene = Take(3.5)
  scene.noise(200.0)
  scene.plain_pluck(low, at: 1.5, until: 2.0)
  scene.swell(low + interval, at: 3.0, level: 1500.0)
  heard = scene.play()
  expect heard.wrong_times(2.1, 3.5, low + interval, within: 20.0) == []
  expect heard.at(3.3) is not none
}

// The second pluck falls in step with the first.
test "plucking a dull bass note again isn't a leap to its twenty-first harmonic" {
  (cents, dull) = (-1498.0, [1.0, 0.06, 0.0, 0.0, 0.0, 0.0])
  var scene = Take(1.1)
  scene.plain_pluck(cents, at: 0.1, until: 0.784, level: 5000.0, tone: dull)
  scene.plain_pluck(cents, at: 0.784, level: each(2000.0, 2400.0, 2800.0), tone: dull)
  expect scene.play().missed_times(0.91, 1.1, cents, within: 5.0) == []
}
