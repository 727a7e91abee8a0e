import ./studio { Pluck, Slide, Take, Tone, bright, harmonics, plain, thin, times }

test "a note is read truly over an open string that still rings" {
  open = each(-700.0, 200.0, 1200.0)
  cents = open + each(-850.0, -702.0, -498.0, -200.0, 150.0, 350.0, 498.0, 702.0, 1050.0)
  var scene = Take(1.2)
  scene.pluck(Pluck { cents: open })
  scene.pluck(Pluck { cents, at: 0.5 })
  scene.click(0.5, level: 4000.0)
  scene.noise(20.0)
  expect scene.play().missed_times(0.62, 1.2, cents, within: 2.0) == []
}

test "a run of stopped notes is read truly over one open string" {
  run = [500.0, 350.0, 200.0, 350.0]
  var scene = Take(1.6)
  scene.pluck(Pluck { cents: 700.0 })
  for n, cents in run {
    at = 0.4 + 0.3 * F64(n)
    scene.pluck(Pluck { cents, at, until: at + 0.3 })
  }

  heard = scene.play()
  for n, cents in run {
    at = 0.4 + 0.3 * F64(n)
    expect heard.missed_times(at + 0.12, at + 0.3, cents, within: 2.0) == []
  }
}

test "when a note is damped, the reading goes back to the string that still rings" {
  var scene = Take(1.2)
  scene.pluck(Pluck { cents: 700.0 })
  scene.pluck(Pluck { cents: each(350.0, 1200.0, 1900.0), at: 0.4, until: 0.7 })
  expect scene.play().missed_times(0.82, 1.2, 700.0, within: 2.0) == []
}

// The tonic, the second and the fifth are open strings, which ring until they're next stopped.
test "a scale of Rast on paired strings reads as in tune, up and down" {
  scale = [0.0, 200.0, 350.0, 500.0, 700.0, 900.0, 1050.0, 1200.0]
  run = each(scale.map(cents => cents), scale.reversed())
  var scene = Take(4.2, seed: each(1..4))
  for n, cents in run {
    at = 0.1 + 0.5 * F64(n)
    is_open = cents == 0.0 or cents == 200.0 or cents == 700.0 or cents == 1200.0
    is_stopped_next = run.get(n + 1) is some(next) and next > cents and cents != 0.0
    until = if is_open and not is_stopped_next { 1000.0 } else { at + 0.5 }
    scene.click(at, level: 3000.0)
    for side in [-1.5, 1.5] {
      scene.pluck(Pluck { cents: cents + side, at, until, level: 3000.0 })
    }
  }

  heard = scene.play()
  for n, cents in run {
    at = 0.1 + 0.5 * F64(n)
    expect heard.wrong_times(at + 0.12, at + 0.5, cents, within: 8.0) == []
    expect heard.read_times(at + 0.12, at + 0.5).size > 30
  }
}

// Plays a note every `gap` seconds. Those in `open` ring on, and the next pluck stops any other.
// Returns each note that wasn't read from 120 ms after its pluck until the next, with the times.
fn misread_in(
  run: [F64],
  gap: F64,
  open: [F64],
  sides: [F64] = [0.0],
  within: F64 = 5.0,
  tone: Tone = plain,
) -> List<(F64, List<F64>)> {
  end = 0.2 + gap * F64(run.size - 1) + 0.6
  var scene = Take(end, rate: 48_000)
  for n, cents in run {
    at = 0.2 + gap * F64(n)
    until = if open.has(cents) or n == run.size - 1 { 1000.0 } else { at + gap }
    for side in sides {
      scene.plain_pluck(cents + side, at, until, 4000.0 / F64(sides.size), tone)
    }
  }

  heard = scene.play()
  var misread = List<(F64, List<F64>)>()
  for n, cents in run {
    at = 0.2 + gap * F64(n)
    until = if n == run.size - 1 { end } else { at + gap }
    missed = heard.missed_times(at + 0.12, until, cents, within)
    if not missed.is_empty() { misread.push((cents, missed)) }
  }

  misread
}

const rast_down = [1200.0, 1050.0, 900.0, 700.0, 500.0, 350.0, 200.0, 0.0]
const open_in_rast = [1200.0, 700.0, 200.0, 0.0]

test "each note is read coming down Rast, with the open strings ringing" {
  expect misread_in(rast_down, gap: 0.4, open: open_in_rast) == []
}

test "each note is read coming down Rast a little faster" {
  expect misread_in(rast_down[..4], gap: 0.3, open: open_in_rast) == []
}

test "each note is read coming down Rast on paired strings" {
  expect misread_in(rast_down, gap: 0.4, open: open_in_rast, sides: [-1.5, 1.5], within: 8.0) == []
}

test "each open string is read in turn, from the bass up" {
  strings = [-1200.0, -700.0, -300.0, 200.0, 700.0, 1200.0]
  expect misread_in(strings, gap: 1.0, open: strings) == []
}

test "a real bass note is read under two strings that are its overtones" {
  strings = [700.0, 1200.0, -1200.0]
  expect misread_in(strings, gap: 0.4, open: strings) == []
}

test "a thin half-flat reads in its own octave over the open G3" {
  expect misread_in([700.0, 350.0], gap: 0.5, open: [700.0], tone: thin) == []
}

test "each thin note is read coming down Rast, with the open strings ringing" {
  expect misread_in(rast_down, gap: 0.6, open: open_in_rast, tone: thin) == []
}

test "each thin open string is read in turn, from the bass up" {
  strings = [-1200.0, -700.0, -300.0, 200.0, 700.0, 1200.0]
  expect misread_in(strings, gap: 1.0, open: strings, tone: thin) == []
}

fn bright_pair(edit scene: Take, cents: F64, at: F64, delay: F64, level: F64 = 4000.0) {
  scene.pair(cents - 1.0, cents + 1.0, at, level: 0.5 * level, tone: bright, delay: delay)
}

test "pairs that the pick meets 3 ms apart read in their own octave over each other" {
  run = [(1200.0, 0.2), (700.0, 0.8), (200.0, 1.4)]
  var scene = Take(2.0, rate: 48_000)
  for (cents, at) in run { bright_pair(edit scene, cents, at, delay: 0.003) }
  heard = scene.play()
  for (cents, at) in run {
    expect heard.missed_times(at + 0.12, at + 0.6, cents, within: 5.0) == []
  }
}

test "a note that really is the higher one isn't pulled down by an older string's partials" {
  (tone, octave, overtones) = (each(plain, thin), [200.0, 1400.0], [-1200.0, 700.0, 1200.0])
  expect misread_in(octave, gap: 0.5, open: octave, tone: tone) == []
  expect misread_in(overtones, gap: 0.8, open: overtones, tone: tone) == []
}

// A2's third harmonic and C2's fifth beat too slowly to be forecast, so they seem partly new.
test "C3 isn't pulled down to a C2 that rings on beside A2" {
  var scene = Take(1.9, rate: 48_000)
  for (cents, at, level) in [
    (700.0, 0.2, 1769.0),
    (-1200.0, 0.592, 1561.0),
    (-300.0, 0.962, 1546.0),
  ] {
    scene.plain_pluck(cents, at, level: level)
  }

  scene.plain_pluck(0.0, at: 1.248, level: 2293.0)
  expect scene.play().wrong_times(1.37, 1.9, 0.0, within: 5.0) == []
}

test "a note that's plucked 12 dB softer than one ringing string is read" {
  (string, cents) = each((700.0, 350.0), (0.0, 1900.0))
  tone = each(plain, thin)
  var scene = Take(1.3, rate: 48_000)
  scene.plain_pluck(string, at: 0.2, tone: tone)
  scene.plain_pluck(cents, at: 0.7, level: 1000.0, tone: tone)
  heard = scene.play()
  expect heard.missed_times(0.32, 0.7, string, within: 5.0) == []
  expect heard.missed_times(0.82, 1.3, cents, within: 5.0) == []
}

test "a note at one of a ringing string's overtones never shows another of them" {
  var scene = Take(1.2)
  scene.plain_pluck(-300.0, at: 0.2)
  scene.plain_pluck(2100.0, at: 0.7037, level: 3000.0)
  heard = scene.play()
  expect heard.wrong_times(0.7, 1.2, 2100.0, 5.0).all(time => not heard.is_wrong(time, -300.0, 5.0))
  expect heard.missed_times(0.83, 1.2, 2100.0, within: 5.0) == []
}

test "a note whose sixth harmonic is nearly all of it doesn't flash the octave under a string" {
  var scene = Take(1.1, rate: 48_000)
  scene.plain_pluck(1200.0, at: 0.2, tone: [0.237, 1.147, 0.059, 0.233, 0.167, 0.183])
  scene.plain_pluck(1050.0, at: 0.63942, tone: [0.373, 0.114, 0.028, 0.016, 0.043, 1.156])
  heard = scene.play()
  expect heard.read_times(0.0, 1.1).filter(time => not heard.is_wrong(time, 0.0, 50.0)) == []
  expect heard.missed_times(0.76, 1.1, 1050.0, within: 5.0) == []
}

// In these two, the first pair's delay all but cancels its odd harmonics, which then swell.
test "C4 over a G3 that read an octave high never shows their C2" {
  var scene = Take(1.0, rate: 48_000)
  bright_pair(edit scene, 700.0, at: 0.2, delay: each(0.00246, 0.00254, 0.0027))
  bright_pair(edit scene, 1200.0, at: 0.5, delay: each(0.0006, 0.0025), level: 2600.0)
  heard = scene.play()
  expect heard.read_times(0.5, 1.0).filter(time => not heard.is_wrong(time, -1200.0, 50.0)) == []
  expect heard.missed_times(0.62, 1.0, 1200.0, within: 5.0) == []
}

test "a soft note is noticed over a pair that's out of step with itself" {
  var scene = Take(1.0)
  bright_pair(edit scene, 0.0, at: 0.2, delay: 0.0039)
  bright_pair(edit scene, 729.0, at: 0.5, delay: 0.0012, level: 1800.0)
  expect scene.play().missed_times(0.62, 1.0, 729.0, within: 5.0) == []
}

const open_strings = [1200.0, 200.0, -700.0]

// The first `count` open strings have been plucked by 0.5 s, and ring on.
fn ringing(count: Int, seconds: F64) -> Take {
  var scene = Take(seconds)
  for n, cents in open_strings[..count] {
    scene.pluck(Pluck { cents, at: 0.1 + 0.2 * F64(n), level: 3500.0 })
  }

  scene.noise(20.0)
  scene
}

test "a click or a knock over ringing strings isn't taken for a newer note" {
  cents = each(-1000.0, 350.0, 700.0, 1900.0)
  var scene = ringing(each(1..=3), 1.8)
  scene.pluck(Pluck { cents, at: 0.9 })
  scene.click(1.15)
  scene.knock(1.45, hz: 110.0)
  heard = scene.play()
  expect heard.wrong_times(1.02, 1.8, cents, within: 30.0) == []
  expect heard.missed_times(1.27, 1.45, cents, within: 5.0) == []
  expect heard.missed_times(1.65, 1.8, cents, within: 5.0) == []
}

test "a slide over a ringing string is followed without a break" {
  slide = Slide { from: 1.15, until: 1.15 + each(0.1, 0.4), cents: 150.0 }
  pluck = Pluck { cents: each(-1000.0, -150.0, 350.0, 700.0, 1550.0), at: 0.9, slide }
  var scene = ringing(1, 1.8)
  scene.pluck(pluck)
  heard = scene.play()
  for time in times(1.02, 1.8) {
    expect heard.at(time) is not none
    expect not heard.is_wrong(time, pluck.cents_at(time - 0.05), within: 25.0)
  }
}

test "a tremolo over ringing strings is read, even if it's too quick for any stroke to be judged" {
  (cents, gap) = (each(-150.0, 350.0, 700.0), each(0.08, 0.13))
  var scene = ringing(each(1..=2), 1.8)
  for stroke in 0..12 {
    at = 0.9 + gap * F64(stroke)
    scene.pluck(Pluck { cents, at, until: at + gap })
    scene.click(at, level: 3000.0)
  }

  heard = scene.play()
  expect heard.wrong_times(1.02, 1.8, cents, within: 30.0) == []
  expect heard.read_times(1.02, 1.8).size >= 10
}

test "a fading note holds its octave over two ringing strings" {
  cents = each(-1000.0, -150.0, 350.0, 700.0)
  var scene = ringing(2, 2.9)
  scene.pluck(Pluck { cents, at: 0.9, timbre: harmonics([(0.4, 0.15), (1.0, 0.8), (0.3, 0.12)]) })
  expect scene.play().missed_times(1.02, 2.9, cents, within: 8.0) == []
}

test "a bass note with no fundamental reads as the bass over a ringing string" {
  cents = each(-1200.0, -1000.0, -500.0)
  var scene = ringing(1, 1.4)
  scene.pluck(Pluck { cents, at: 0.9, timbre: harmonics([(0.0, 0.6), (1.0, 0.6), (0.7, 0.5)]) })
  expect scene.play().missed_times(1.02, 1.4, cents, within: 5.0) == []
}

test "when a note is damped over G3 and C4, the reading is one of them and not their C2" {
  var scene = Take(1.6)
  scene.plain_pluck(1200.0, at: 0.2)
  scene.plain_pluck(700.0, at: 0.5)
  scene.plain_pluck(each(-1200.0, -700.0, 350.0, 900.0), at: 0.8, until: 1.2)
  expect scene.play().missed_times(1.32, 1.6, 700.0, within: 5.0) == []
}

test "a soft note under louder strings reads as itself or not at all" {
  cents = each(-1000.0, -150.0, 350.0, 500.0, 900.0, 1550.0)
  var scene = Take(1.6)
  scene.open_strings([200.0, 1200.0, 700.0], gap: 0.25)
  scene.plain_pluck(cents, at: 1.0, level: each(1000.0, 2000.0, 4000.0))
  expect scene.play().wrong_times(1.12, 1.6, cents, within: 15.0) == []
}

test "a leap is followed over an open string, whatever phrase came first" {
  (first, string, low) = each((0.0, -1200.0, -1000.0), (500.0, -700.0, -850.0))
  var scene = Take(2.15, rate: 48_000)
  scene.plain_pluck(first, at: 0.2, until: 0.45)
  scene.plain_pluck(string, at: 0.45)
  scene.plain_pluck(low, at: 0.65, until: 1.15)
  scene.plain_pluck(low + 1200.0, at: 1.15)
  heard = scene.play(is_slow: each(false, true))
  expect heard.missed_times(1.27, 2.15, low + 1200.0, within: 5.0) == []
}

test "a half-flat that's plucked just after a string beside it stays in tune" {
  var scene = Take(2.5, rate: 48_000)
  scene.plain_pluck(-300.0, at: 0.2)
  scene.plain_pluck(-700.0, at: 0.45)
  scene.plain_pluck(-850.0, at: 0.65)
  expect scene.play(is_slow: each(false, true)).missed_times(0.77, 2.5, -850.0, within: 5.0) == []
}
