import ./studio { Pluck, Take, harmonics, plain, three_open, times }

fn power(level: F64, age: F64, life: F64 = 0.7) -> F64 { (level * (-age / life).exp()).powi(2) }

// Returns the share of the sound that a note has, if it's plucked at 1 s over three strings that
// were plucked 0.25 s apart. The tuner hears the last 96 ms, so this is for the middle of those.
fn share_at(time: F64, level: F64, life: F64 = 0.7) -> F64 {
  (middle, own) = (time - 0.048, power(level, time - 0.048 - 1.0, life))
  own / (own + [0.2, 0.45, 0.7].sum(at => power(3000.0, middle - at)))
}

test "over several ringing strings, the confidence is the note's share of the sound" {
  (cents, level) = (each(-150.0, 500.0, 900.0, 1050.0, 1550.0), each(2500.0, 4000.0, 14_000.0))
  var scene = Take(2.0)
  scene.open_strings(three_open, gap: 0.25, level: 3000.0)
  scene.plain_pluck(cents, at: 1.0, level: level)
  heard = scene.play()
  for time in times(1.12, 2.0) {
    reading = heard.at(time) else panic("no reading")
    expect reading.confidence.is_near(share_at(time, level), 0.07)
  }
}

test "a note that fades into several strings loses confidence, and ends at a quarter of its share" {
  // A3's even harmonics lie on D3's third and sixth, which add to them or cancel them by phase.
  (cents, shared) = each((-150.0, 0.0), (1050.0, 0.0), (1550.0, 0.0), (900.0, 0.07))
  var scene = Take(2.0, seed: each(1..5))
  scene.open_strings(three_open, gap: 0.25, level: 3000.0)
  life = 0.25
  timbre = harmonics(plain.map(amplitude => (amplitude, life)))
  scene.pluck(Pluck { cents, at: 1.0, level: 6000.0, timbre })
  heard = scene.play()
  first = share_at(1.1, 6000.0, life)
  for time in times(1.12, 2.0) {
    share = share_at(time, 6000.0, life)
    if share > 0.3 * first + shared {
      reading = heard.at(time) else panic("no reading")
      expect reading.confidence.is_near(share, 0.07 + shared)
    } else if share < 0.2 * first - shared {
      expect heard.at(time) is none or heard.is_wrong(time, cents, within: 50.0)
    }
  }
}

// G3 and C4 repeat together, so they're canceled as one string is.
test "strings that can be canceled don't lower the confidence" {
  var scene = Take(1.6)
  scene.open_strings([1200.0, 700.0][..each(1, 2)], gap: 0.3)
  scene.plain_pluck(each(-1000.0, 350.0, 900.0), at: 1.0, level: 3000.0)
  heard = scene.play()
  expect times(1.12, 1.6).filter(time => (heard.at(time)?.confidence else 0.0) < 0.98) == []
}

test "the confidence falls steadily to nearly nothing as a note fades into the room" {
  var scene = Take(3.0)
  scene.noise(300.0)
  scene.plain_pluck(each(-700.0, 350.0, 1900.0), at: 0.2)
  heard = scene.play()
  confidences = times(0.32, 3.0).filter_map(time => heard.at(time)?.confidence)
  expect confidences[0] > 0.98 and confidences[confidences.size - 1] < 0.35
  expect heard.at(3.0) is none
  for n in 40..confidences.size { expect confidences[n] < confidences[n - 40] }
}
