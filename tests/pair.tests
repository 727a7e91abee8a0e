// How a note's two strings stand. The first pluck of each take is at 0.2 s.

import random
import ../oud { Pair, Tuner }
import ./studio {
  Heard, Take, c3, glide, hz_at, pair_of, plain, rast, sharp_start, swing, thin, times,
}

fn is_apart(pair: Pair, lower: F64, upper: F64) -> Bool {
  pair is :apart(it) and it.lower.cents.is_near(lower, 2.0) and it.upper.cents.is_near(upper, 2.0)
}

// Returns the times at which the answer wasn't this, from this degree and octave.
fn not_apart(
  heard: Heard,
  from: F64,
  until: F64,
  place: (Int, Int),
  cents: (F64, F64),
) -> List<F64> {
  times(from, until).filter(time => {
    reading = heard.at(time) else return true
    (reading.degree, reading.octave) != place or not is_apart(heard.pair_at(time), cents.0, cents.1)
  })
}

fn not_together(heard: Heard, from: F64, until: F64) -> List<F64> {
  times(from, until).filter(time => heard.pair_at(time) is not :together)
}

fn apart_times(heard: Heard, from: F64, until: F64) -> List<F64> {
  times(from, until).filter(time => heard.pair_at(time) is :apart(_))
}

fn together_times(heard: Heard, from: F64, until: F64) -> List<F64> {
  times(from, until).filter(time => heard.pair_at(time) is :together)
}

test "a pair that's 15 cents flat and 15 sharp is apart, and reads between its strings" {
  heard = pair_of(185.0, 215.0).play()
  expect not_apart(heard, 0.6, 1.7, (1, 0), (-15.0, 15.0)) == []
  expect heard.missed_times(0.6, 1.7, 197.0, within: 3.0) == []
  for time in times(0.6, 1.7) {
    expect heard.pair_at(time) is :apart(it)
      and it.lower.hz.is_near(145.6, 0.1)
      and it.upper.hz.is_near(148.1, 0.1)
  }
}

test "a bass pair that's 8 cents wide is apart" {
  expect not_apart(pair_of(-704.0, -696.0).play(), 1.0, 1.7, (3, -1), (-4.0, 4.0)) == []
}

test "a pair that's 2 cents wide is together, and so is one string" {
  var single = Take(1.7, rate: 48_000)
  single.plain_pluck(-700.0, at: 0.2)
  expect not_together(single.play(), 1.0, 1.7) == []
  expect not_together(pair_of(699.0, 701.0).play(), 1.0, 1.7) == []
}

test "a thin pair is apart, though its lower string is plucked late" {
  var scene = Take(1.71, rate: 48_000)
  scene.plain_pluck(1212.0, at: 0.2, level: 2000.0, tone: thin)
  scene.plain_pluck(1200.0, at: 0.203, level: 1600.0, tone: thin)
  expect not_apart(scene.play(), 1.0, 1.71, (0, 1), (0.0, 12.0)) == []
}

test "a pair that's plucked with a knock is apart, with either needle" {
  var scene = pair_of(1535.0, 1565.0)
  scene.knock(0.2, hz: 110.0, life: 0.02, level: 4000.0, rise: 0.001)
  expect not_apart(scene.play(is_slow: each(false, true)), 0.6, 1.7, (2, 1), (-15.0, 15.0)) == []
}

test "a pair is apart after its lower octave is damped softly, with either needle" {
  var scene = Take(1.95, rate: 48_000)
  scene.plain_pluck(200.0, at: 0.2, until: 0.45, damping: 0.05)
  scene.pair(1385.0, 1415.0, at: 0.45)
  expect not_apart(scene.play(is_slow: each(false, true)), 0.85, 1.95, (1, 1), (-15.0, 15.0)) == []
}

test "both strings are measured from the reading's degree, in whichever table is asked about" {
  scene = pair_of(390.0, 440.0)
  expect not_apart(scene.play(), 0.6, 1.7, (2, 0), (40.0, 90.0)) == []

  var tuner = Tuner(48_000)
  samples = scene.samples()
  for frame in 0..170 {
    tuner.listen(samples[480 * frame..480 * (frame + 1)])
    expect tuner.read_pair(c3, []) fails :no_degrees
    if frame < 59 { continue }
    expect tuner.read(c3, [0.0, 400.0])?.degree == 1
    expect is_apart(tuner.read_pair(c3, [0.0, 400.0]), -10.0, 40.0)
  }
}

test "a pair comes together as its peg is turned" {
  var scene = Take(2.7, rate: 48_000)
  scene.plain_pluck(
    170.0,
    at: 0.2,
    level: 2000.0,
    bend: age => glide(age, 29.0, from: 1.0, seconds: 0.3),
  )
  scene.plain_pluck(200.0, at: 0.2, level: 1600.0)
  heard = scene.play()
  expect not_apart(heard, 0.6, 1.2, (1, 0), (-30.0, 0.0)) == []
  expect not_together(heard, 2.3, 2.7) == []
}

test "a pair that's plucked again in tune shows nothing of how it was" {
  var scene = Take(3.2, rate: 48_000)
  scene.pair(185.0, 215.0, at: 0.2, until: 1.7)
  scene.pair(199.0, 201.0, at: 1.7)
  heard = scene.play()
  expect apart_times(heard, 1.82, 3.2) == [] and not_together(heard, 2.5, 3.2) == []
}

test "a pair that's plucked again out of tune shows nothing of how it was" {
  var scene = Take(3.2, rate: 48_000)
  scene.pair(199.0, 201.0, at: 0.2, until: 1.7)
  scene.pair(185.0, 215.0, at: 1.7)
  heard = scene.play()
  expect together_times(heard, 1.82, 3.2) == []
  expect not_apart(heard, 2.1, 3.2, (1, 0), (-15.0, 15.0)) == []
}

fn bent_string(cents: F64, bend: fn(F64) -> F64) -> Heard {
  var scene = Take(2.5, rate: 48_000)
  scene.plain_pluck(cents, at: 0.2, bend: bend)
  heard = scene.play()
  expect times(0.01, 0.2).all(time => heard.pair_at(time) is :no_note)
  heard
}

test "one string with a vibrato is never apart" {
  heard = bent_string(350.0, age => swing(age, depth: 20.0, hz: 5.0))
  expect apart_times(heard, 0.01, 2.5) == []
}

test "one string that slides is never apart, and is together once it has stopped" {
  heard = bent_string(0.0, age => glide(age, 350.0, from: 0.3, seconds: 0.2))
  expect apart_times(heard, 0.01, 2.5) == [] and not_together(heard, 1.5, 2.0) == []
}

test "one string that starts sharp is never apart, and is together" {
  heard = bent_string(350.0, age => sharp_start(age, 10.0, life: 0.08))
  expect apart_times(heard, 0.01, 2.5) == [] and not_together(heard, 1.0, 1.7) == []
}

test "a pair is apart over an older one that's still ringing" {
  var scene = Take(3.2, rate: 48_000)
  scene.pair(190.0, 210.0, at: 0.2)
  scene.pair(695.0, 705.0, at: 1.7)
  expect not_apart(scene.play(), 2.5, 3.2, (4, 0), (-5.0, 5.0)) == []
}

test "one string is together over an older pair that's apart" {
  var scene = Take(3.2, rate: 48_000)
  scene.pair(190.0, 210.0, at: 0.2)
  scene.plain_pluck(700.0, at: 1.7)
  heard = scene.play()
  expect apart_times(heard, 1.82, 3.2) == [] and not_together(heard, 2.5, 3.2) == []
}

// The lower octave's even harmonics are just where a partner's would be, and about as loud.
test "an older string that's a little off an octave isn't taken for a partner" {
  var scene = Take(2.2)
  scene.plain_pluck(each(-485.0, 1915.0), at: 0.2, level: 8000.0, tone: each(plain, thin))
  scene.plain_pluck(700.0, at: 0.7, tone: each(plain, thin))
  heard = scene.play()
  expect heard.missed_times(0.82, 1.7, 700.0, within: 20.0) == []
  expect apart_times(heard, 0.01, 2.2) == []
}

test "a wide pair is told each time that it's plucked, however softly" {
  var scene = Take(2.5)
  for n, level in [4000.0, 2000.0, 1000.0] {
    at = 0.2 + 0.7 * F64(n)
    scene.plain_pluck(170.0, at, until: at + 0.7, level)
    scene.plain_pluck(230.0, at, until: at + 0.7, level: 0.6 * level)
  }

  heard = scene.play()
  for at in [0.2, 0.9, 1.6] {
    expect not_apart(heard, at + 0.4, at + 0.7, (1, 0), (-30.0, 30.0)) == []
  }
}

test "a click doesn't make her wait for the answer all over again" {
  (lower, upper) = each((190.0, 210.0), (199.0, 201.0))
  var scene = pair_of(lower, upper)
  scene.click(each(1.1, 1.3), level: 4000.0)
  heard = scene.play()
  if upper - lower > 6.0 {
    expect not_apart(heard, 1.43, 1.7, (1, 0), (-10.0, 10.0)) == []
  } else {
    expect not_together(heard, 1.43, 1.7) == []
  }
}

test "a pair is told at any sample rate, whatever the microphone's offset" {
  var scene = Take(1.1, rate: each(8_000, 11_025, 44_100, 192_000))
  scene.pair(195.0, 205.0, at: 0.2)
  scene.offset(each(0, -8000))
  expect not_apart(scene.play(), 1.0, 1.1, (1, 0), (-5.0, 5.0)) == []
}

test "a pair's answer depends on neither the blocks nor how often it's asked for" {
  var scene = Take(1.9, rate: 11_025), single = Tuner(11_025), cut = Tuner(11_025), at = 0
  scene.pair(185.0, 215.0, at: 0.2, until: 0.9)
  scene.pair(699.0, 701.0, at: 0.9)
  (samples, longest) = (scene.samples(), each(3, 110, 111, 400))
  var rng = random.new(longest), was_apart = false
  while at < samples.size {
    end = min(at + rng.below(longest + 1), samples.size)
    cut.listen(samples[at..end])
    for sample in samples[at..end] {
      single.listen([sample])
      _ = single.read_pair(c3, [0.0])
    }

    expect cut.read_pair(c3, rast) == single.read_pair(c3, rast)
    if cut.read_pair(c3, rast) is :apart(_) { was_apart = true }
    at = end
  }

  expect was_apart and cut.read_pair(c3, rast) is :together
}

fn tuner_hearing_pair(lower: F64, upper: F64) -> Tuner {
  var scene = Take(0.7), tuner = Tuner(16_000)
  scene.pair(lower, upper, at: 0.2)
  tuner.listen(scene.samples())
  tuner
}

test "bad settings are refused, whether or not a pair is sounding" {
  for tuner in [Tuner(16_000), tuner_hearing_pair(185.0, 215.0)] {
    for tonic in [0.0, 19.9, 20_001.0, F64.nan(), F64.infinity()] {
      expect tuner.read_pair(tonic, []) fails :bad_tonic
    }

    expect tuner.read_pair(c3, []) fails :no_degrees
    for cents in [12_001.0, -12_001.0, F64.nan()] {
      expect tuner.read_pair(c3, [0.0, cents, cents]) fails :bad_degree(1)
    }
  }
}

// The proofs take the logarithm on trust, so this works back from each string without one.
test "each string leads back to its frequency, from any tonic" {
  cents = each(-785.0, 2385.0)
  tuner = tuner_hearing_pair(cents - 15.0, cents + 15.0)
  for step in 0..=1000 {
    tonic = 20.0 + 19_980.0 * (F64(step) / 1000.0).powi(3)
    reading = tuner.read(tonic, rast) else panic("no reading")
    expect tuner.read_pair(tonic, rast) is :apart(it) and [it.lower, it.upper].all(string => {
      octaves = F64(reading.octave) + (rast[reading.degree] + string.cents) / 1200.0
      (tonic * octaves.exp2() / string.hz).is_near(1.0, 0.00001)
    })
  }
}

fn wide_pair_samples() -> List<i16> {
  var scene = Take(0.5, rate: 8_000)
  scene.pair(180.0, 220.0, at: 0.05)
  scene.samples()
}

// The pattern may be far softer than the pair, or drown it.
test "any samples over a pair give a sane answer" (pattern: List<i16>, stretch: u8, softness: u8) {
  if pattern.is_empty() { return }
  var tuner = Tuner(8_000)
  for n, sample in wide_pair_samples() {
    added = F64(pattern[n / (Int(stretch) % 16 + 1) % pattern.size]) / F64(softness % 12).exp2()
    tuner.listen([i16((F64(sample) + added).to_int_clamped(-32_768, 32_767))])
    if n % 80 != 0 { continue }
    pair = tuner.read_pair(c3, rast)
    expect (pair is :no_note) == (tuner.read(c3, rast) is none)
    if pair is :apart(it) { expect -300.0 < it.lower.cents < it.upper.cents < 300.0 }
  }
}

test "a pair that's between 3 and 6 cents wide gets one answer or the other" {
  gap = each(4.0, 5.0, 5.2, 5.3, 5.4)
  var scene = Take(1.7)
  scene.pair(-100.0, -100.0 + gap, at: 0.2)
  heard = scene.play()
  expect times(1.0, 1.7).filter(time => heard.pair_at(time) is :cannot_tell) == []
}
