import random
import ../oud { Tuner }
import ./studio { Pluck, Take, c3, hz_at, rast, three_open }

fn tuner_hearing(cents: F64) -> Tuner {
  var scene = Take(0.4), tuner = Tuner(16_000)
  scene.pluck(Pluck { cents })
  tuner.listen(scene.samples())
  tuner
}

test "each degree of Rast reads as in tune, in each octave" {
  (degree, octave) = (each(0..7), each(-1..3))
  cents = rast[degree] + 1200.0 * F64(octave)
  reading = tuner_hearing(cents).read(c3, rast) else panic("no reading")
  expect (reading.degree, reading.octave) == (degree, octave)
  expect reading.cents.abs() < 1.0 and reading.confidence > 0.9
  expect reading.hz.is_near(hz_at(cents), hz_at(cents) / 1000.0)
}

test "sharp is positive and flat is negative" {
  error = each(-40.0, -8.0, 8.0, 40.0)
  reading = tuner_hearing(350.0 + error).read(c3, rast) else panic("no reading")
  expect reading.degree == 2 and reading.cents.is_near(error, 1.0)
}

test "an edit to the table or the tonic counts at once" {
  tuner = tuner_hearing(342.0)
  lowered = tuner.read(c3, [0.0, 200.0, 342.0, 500.0]) else panic("no reading")
  expect lowered.degree == 2 and lowered.cents.abs() < 1.0

  sikah = tuner.read(hz_at(342.0), [0.0, 150.0, 350.0]) else panic("no reading")
  expect sikah.degree == 0 and sikah.octave == 0 and sikah.cents.abs() < 1.0
}

test "both forms of Saba's top degree count, in any octave" {
  (d3, saba) = (146.8324, [0.0, 150.0, 300.0, 400.0, 700.0, 800.0, 1000.0, 1100.0])
  (cents, degree, octave) = each((1300.0, 7, 0), (100.0, 7, -1), (1400.0, 0, 1), (350.0, 1, 0))
  var scene = Take(1.2, rate: 48_000), tuner = Tuner(48_000)
  scene.plain_pluck(cents, at: 0.2)
  samples = scene.samples()
  tuner.listen(samples[..480 * 31])
  for frame in 31..120 {
    tuner.listen(samples[480 * frame..480 * (frame + 1)])
    reading = tuner.read(d3, saba) else panic("no reading")
    expect (reading.degree, reading.octave) == (degree, octave) and reading.cents.abs() <= 5.0
  }
}

// The proofs take the logarithm on trust, so this works back from the reading without one.
test "a reading leads back to the frequency that was heard, from any tonic" (steps: List<u16>) {
  tuner = tuner_hearing(each(-1500.0, 350.0, 3600.0))
  for step in [u16(0), u16(65_535)] + steps {
    tonic = 20.0 + 19_980.0 * (F64(step) / 65_535.0).powi(3)
    reading = tuner.read(tonic, rast) else panic("no reading")
    octaves = F64(reading.octave) + (rast[reading.degree] + reading.cents) / 1200.0
    expect (tonic * octaves.exp2() / reading.hz).is_near(1.0, 0.00001)
  }
}

test "of two entries for the same degree, the earlier is named" {
  tuner = tuner_hearing(each(340.0, 360.0))
  for again in [350.0, 1550.0, -850.0] {
    expect tuner.read(c3, [0.0, 350.0, again])?.degree == 1
    expect tuner.read(c3, [again, 0.0, 350.0])?.degree == 0
  }
}

test "a half-flat reads as in tune within 120 ms, at any sample rate" {
  var scene = Take(0.6, rate: each(8_000, 11_025, 22_050, 44_100, 48_000, 192_000))
  scene.pluck(Pluck { cents: 350.0 })
  scene.click(0.1)
  scene.noise(30.0)
  expect scene.play().missed_times(0.22, 0.6, 350.0, within: 1.0) == []
}

test "A1 and C6 are read at the lowest and the highest sample rates" {
  cents = each(-1500.0, 3600.0)
  var scene = Take(1.2, rate: each(8_000, 192_000))
  scene.plain_pluck(cents, at: 0.2, tone: [1.0, 1.0 / 2.0, 1.0 / 3.0, 0.0, 0.0, 0.0])
  expect scene.play().missed_times(0.32, 1.2, cents, within: 5.0) == []
}

test "a half-flat on a stiff string reads as in tune, and errs only on the sharp side" {
  cents = each(-850.0, 350.0, 1550.0, 2750.0)
  var scene = Take(1.5, seed: each(1..3))
  scene.pluck(Pluck { cents, stiffness: 0.0002 })
  expect scene.play().missed_times(0.22, 1.5, cents + 1.25, within: 1.5) == []
}

test "noise lowers the confidence" {
  var scene = Take(1.5)
  scene.pluck(Pluck { cents: 700.0 })
  scene.noise(300.0)
  heard = scene.play()
  expect (heard.at(0.25)?.confidence else 0.0) > 0.95
  expect 0.0 < (heard.at(1.5)?.confidence else 0.0) < 0.9
}

test "how the audio is cut into blocks makes no difference" (sizes: List<u8>) {
  var scene = Take(0.25, rate: 11_025), whole = Tuner(11_025), cut = Tuner(11_025), at = 0
  scene.pluck(Pluck { cents: 350.0 })
  samples = scene.samples()
  whole.listen(samples)
  for size in sizes {
    end = min(at + size, samples.size)
    cut.listen(samples[at..end])
    at = end
  }

  cut.listen(samples[at..])
  expect whole.read(c3, rast) is not none and cut.read(c3, rast) == whole.read(c3, rast)
}

// The scene has a first pluck over one string, a note among several, a tremolo and a damping.
test "blocks of any size give every reading that single samples do, over ringing strings" {
  var scene = Take(1.8, rate: 11_025), single = Tuner(11_025), cut = Tuner(11_025), at = 0
  scene.open_strings(three_open, at: 0.1, gap: 0.25)
  for start in [1.0, 1.1, 1.2] { scene.plain_pluck(350.0, at: start, until: start + 0.1) }
  scene.plain_pluck(900.0, at: 1.3, until: 1.6)
  scene.noise(20.0)
  (samples, longest) = (scene.samples(), each(3, 110, 111, 400, 2500))
  var rng = random.new(longest), degrees = Set<Int>()
  while at < samples.size {
    end = min(at + rng.below(longest + 1), samples.size)
    cut.listen(samples[at..end])
    for sample in samples[at..end] { single.listen([sample]) }
    expect cut.read(c3, rast) == single.read(c3, rast)
    if cut.read(c3, rast) is some(reading) { _ = degrees.add(reading.degree) }
    at = end
  }

  expect degrees.size >= 4
}

test "bad settings are refused, whether or not a note is sounding" {
  expect Tuner(each(-1, 0, 7_999, 192_001)) fails :bad_sample_rate

  for tuner in [Tuner(16_000), tuner_hearing(0.0)] {
    for tonic in [0.0, -c3, 19.9, 20_001.0, F64.nan(), F64.infinity()] {
      expect tuner.read(tonic, rast) fails :bad_tonic
    }

    expect tuner.read(c3, []) fails :no_degrees
    for cents in [12_001.0, -12_001.0, F64.nan()] {
      expect tuner.read(c3, [0.0, cents]) fails :bad_degree(1)
    }
  }
}

test "a refusal names the first thing that's wrong" {
  tuner = tuner_hearing(0.0)
  expect tuner.read(0.0, []) fails :bad_tonic
  expect tuner.read(0.0, [F64.nan()]) fails :bad_tonic
  expect tuner.read(c3, [12_000.0, -12_000.0, F64.infinity(), F64.nan()]) fails :bad_degree(2)
}

test "the furthest tonics have a reading" {
  expect tuner_hearing(each(-1500.0, 3600.0)).read(each(20.0, 20_000.0), rast) is not none
}

test "any samples give a sane reading or none" (pattern: List<i16>, stretch: u8, other: List<i16>) {
  var tuner = Tuner(8_000)
  for samples in [pattern, other, pattern] {
    if samples.is_empty() { continue }
    for n in 0..1200 {
      tuner.listen([samples[n / (Int(stretch) % 16 + 1) % samples.size]])
      if n % 80 == 0 and tuner.read(c3, rast) is some(reading) {
        expect reading.cents.abs() <= 100.0 and 50.0 <= reading.hz <= 1250.0
      }
    }
  }
}

test "a clipped pluck is still read truly" {
  var scene = Take(0.6)
  scene.pluck(Pluck { cents: 350.0, level: 200_000.0 })
  expect scene.play().missed_times(0.22, 0.6, 350.0, within: 2.0) == []
}
