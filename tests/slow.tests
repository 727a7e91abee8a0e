// The slow needle. The first pluck of each take is at 0.2 s.

import random
import ../oud { Tuner }
import ./studio {
  Heard, Take, c3, glide, hz_at, pair_of, rast, sharp_start, swing, three_open, times, unbent,
}

fn vibrato(cents: F64, depth: F64, hz: F64) -> Take {
  var scene = Take(1.7, rate: 48_000)
  scene.plain_pluck(cents, at: 0.2, bend: age => swing(age, depth, hz))
  scene
}

// Each stroke is damped as the next is plucked.
fn strokes(notes: [F64], gap: F64) -> Take {
  var scene = Take(0.2 + gap * F64(notes.size), rate: 48_000)
  scene.strokes(notes, at: 0.2, gap)
  scene
}

fn by_turns(first: F64, second: F64, count: Size) -> List<F64> {
  List.filled_by(count, n => if n % 2 == 0 { first } else { second })
}

fn tremolo(first: F64, second: F64) -> Take {
  strokes(by_turns(first, second, count: 16), gap: 0.125)
}

// Returns the degrees and octaves that were shown, and none if there was ever no reading.
fn places(heard: Heard, from: F64, until: F64) -> Set<(Int, Int)?> {
  Set.of(times(from, until).map(time => heard.at(time).map(it => (Int(it.degree), it.octave))))
}

test "a vibrato on Rast's third is in tune, where it swings with the switch off" {
  scene = vibrato(350.0, depth: 20.0, hz: 5.0)
  expect scene.play(is_slow: true).missed_times(0.8, 1.7, 350.0, within: 3.0) == []

  quick = scene.play()
  swings = times(0.8, 1.7).filter_map(time => quick.at(time)?.cents)
  expect (swings.min() else 0.0).is_near(-13.0, 1.5) and (swings.max() else 0.0).is_near(13.0, 1.5)
}

test "a wide vibrato that's played high keeps its degree, which flickers with the switch off" {
  scene = vibrato(400.0, depth: 40.0, hz: 6.0)
  heard = scene.play(is_slow: true)
  expect heard.missed_times(0.8, 1.7, 400.0, within: 4.0) == []
  expect places(heard, 0.8, 1.7) == Set.of([(2, 0)])
  expect places(scene.play(), 0.8, 1.7) == Set.of([(2, 0), (3, 0)])
}

test "a quick vibrato in the bass is shown as flat as its middle is" {
  heard = vibrato(-865.0, depth: 30.0, hz: 7.0).play(is_slow: true)
  expect heard.missed_times(0.8, 1.7, -865.0, within: 4.0) == []
  expect places(heard, 0.8, 1.7) == Set.of([(2, -1)])
}

test "the slow needle shows the middle of a vibrato that's plucked with a knock" {
  var scene = vibrato(1550.0, depth: 20.0, hz: 5.0)
  scene.knock(0.2, hz: 110.0, life: 0.02, level: 4000.0, rise: 0.001)
  expect scene.play(is_slow: true).missed_times(0.95, 1.7, 1550.0, within: 3.0) == []
}

test "the slow needle reads a steady note as soon, and for as long, as the ordinary one" {
  var scene = Take(1.7, rate: 48_000)
  scene.plain_pluck(700.0, at: 0.2, until: 1.2)
  heard = scene.play(is_slow: true)
  expect heard.missed_times(0.3, 1.2, 700.0, within: 1.0) == []
  expect heard.read_times(0.0, 1.7) == scene.play().read_times(0.0, 1.7)
}

test "the slow needle's mean carries on through a tremolo" {
  scene = tremolo(343.0, 357.0)
  (heard, quick) = (scene.play(is_slow: true), scene.play())
  expect heard.wrong_times(0.8, 2.2, 350.0, within: 3.0) == []
  expect heard.read_times(0.8, 2.2).size >= 70
  for time in heard.read_times(0.8, 2.2) {
    expect quick.at(time) is some(it) and it.cents.abs().is_near(7.0, 1.0)
  }
}

test "the slow needle's switch counts at once, on and off" {
  scene = vibrato(350.0, depth: 20.0, hz: 5.0)
  (samples, quick) = (scene.samples(), scene.play())
  var tuner = Tuner(48_000)
  tuner.listen(samples[..480 * 120])
  expect tuner.read(c3, rast) == quick.at(1.2)
  tuner.set_slow_needle(true)
  expect tuner.read(c3, rast) is some(it) and it.degree == 2 and it.cents.abs() <= 3.0

  tuner.listen(samples[480 * 120..480 * 140])
  tuner.set_slow_needle(false)
  for frame in 140..170 {
    expect tuner.read(c3, rast) == quick.at(F64(frame) / 100.0)
    tuner.listen(samples[480 * frame..480 * (frame + 1)])
  }
}

test "however it's flipped, and the audio is cut up, the switch might always have been so" {
  samples = each(vibrato(400.0, 40.0, 6.0), tremolo(343.0, 357.0), pair_of(390.0, 440.0)).samples()
  var rng = random.new(1), flipped = Tuner(48_000), off = Tuner(48_000), on = Tuner(48_000), at = 0
  on.set_slow_needle(true)
  while at < samples.size {
    end = min(at + rng.below(2000), samples.size)
    flipped.listen(samples[at..end])
    off.listen(samples[at..end])
    for sample in samples[at..end] { on.listen([sample]) }
    is_on = rng.below(2) == 0
    flipped.set_slow_needle(is_on)
    same = if is_on { on } else { off }
    expect flipped.read(c3, rast) == same.read(c3, rast)
    expect flipped.read_pair(c3, rast) == same.read_pair(c3, rast)
    at = end
  }
}

test "a pair is apart, just as with the switch off" {
  heard = pair_of(185.0, 215.0).play(is_slow: true)
  expect heard.missed_times(0.8, 1.7, 197.0, within: 2.0) == []
  for time in times(0.8, 1.7) {
    expect heard.pair_at(time) is :apart(it)
      and it.lower.cents.is_near(-15.0, 2.0)
      and it.upper.cents.is_near(15.0, 2.0)
  }
}

// The table has a degree on either side, and the line between them runs between the two needles.
test "a pair's strings are measured from the degree that the slow needle shows" {
  var tuner = Tuner(48_000)
  tuner.listen(pair_of(185.0, 215.0).samples())
  quick = tuner.read(c3, rast) else panic("no reading")
  tuner.set_slow_needle(true)
  slow = tuner.read(c3, rast) else panic("no reading")
  expect quick.cents != slow.cents

  line = 200.0 + (quick.cents + slow.cents) / 2.0
  (degrees, is_on) = ([line - 50.0, line + 50.0], each(false, true))
  tuner.set_slow_needle(is_on)
  degree = if (slow.cents > quick.cents) == is_on { 1 } else { 0 }
  expect tuner.read(c3, degrees)?.degree == degree
  expect tuner.read_pair(c3, degrees) is :apart(it)
    and (degrees[degree] + it.lower.cents).is_near(185.0, 2.0)
    and (degrees[degree] + it.upper.cents).is_near(215.0, 2.0)
}

// Returns the mean of the last half second's ordinary readings, in cents above C3. It's the model
// that the slow needle is checked against, so it shares no code with that.
fn plain_mean(quick: Heard, time: F64) -> F64 {
  pitches = times(time - 0.49, time)
    .filter_map(earlier => quick.at(earlier))
    .map(it => 1200.0 * (it.hz / c3).log2())
  pitches.sum() / F64(pitches.size)
}

fn expect_plain_mean(scene: Take) {
  (heard, quick) = (scene.play(is_slow: true), scene.play())
  expect heard.read_times(0.0, 1.7) == quick.read_times(0.0, 1.7)
  expect heard.read_times(0.0, 1.7).size >= 60
  for time in heard.read_times(0.0, 1.7) {
    (reading, mean) = (heard.at(time) else panic("it was read"), plain_mean(quick, time))
    expect reading.hz.is_near(hz_at(mean), 1e-9) and not heard.is_wrong(time, mean, within: 0.02)
    expect reading.confidence == quick.at(time)?.confidence
  }
}

test "the slow needle shows the plain mean of any vibrato's last half second" {
  expect_plain_mean(vibrato(each(-865.0, 400.0, 2750.0), each(10.0, 40.0), each(2.0, 4.5, 7.0)))
}

test "the slow needle shows the plain mean of a slide on a lone string" {
  (cents, seconds) = (each(-20.0, 50.0, 200.0, -350.0), each(0.2, 0.6))
  var scene = Take(1.7, rate: 48_000)
  scene.plain_pluck(350.0, at: 0.2, bend: age => glide(age, cents, from: 0.5, seconds))
  expect_plain_mean(scene)
}

test "the slow needle shows the plain mean of a pair, a tremolo or a small correction" {
  expect_plain_mean(
    each(pair_of(185.0, 215.0), tremolo(330.0, 370.0), strokes([320.0, 350.0], 0.8))
  )
}

test "a rest is part of the slow needle's half second" {
  var scene = Take(1.7, rate: 48_000)
  scene.plain_pluck(330.0, at: 0.2, until: 0.7)
  scene.plain_pluck(350.0, at: each(0.9, 1.1, 1.3))
  expect_plain_mean(scene)
}

// From 120 ms after each pluck it's that note, and nothing between two notes is ever shown.
fn expect_each_note(heard: Heard, notes: [F64], gap: F64) {
  for n, cents in notes {
    at = 0.2 + gap * F64(n)
    expect heard.missed_times(at + 0.12, at + gap, cents, within: 3.0) == []
    expect heard.wrong_times(at, at + gap, cents, within: 8.0)
        .filter(time => { heard.is_wrong(time, notes[max(n - 1, 0)], within: 8.0) })
      == []
  }
}

test "the slow needle follows an octave leap within 120 ms, up or down" {
  (low, gap) = (each(-850.0, 350.0), each(0.2, 0.7))
  notes = [low, low + 1200.0, low]
  expect_each_note(strokes(notes, gap).play(is_slow: true), notes, gap)
}

test "the slow needle shows each note of a run, a trill or a quarter tone's correction" {
  (notes, gap): (List<F64>, F64) = each(
    ([0.0, 200.0, 350.0, 500.0, 700.0, 900.0, 1050.0, 1200.0], 0.25),
    ([400.0, 500.0, 400.0, 500.0, 400.0], 0.15),
    ([400.0, 350.0, 400.0, 350.0, 300.0], 0.4),
  )

  expect_each_note(strokes(notes, gap).play(is_slow: true), notes, gap)
}

test "the slow needle shows Rast's third again after a short piano's third" {
  var scene = Take(1.95, rate: 48_000)
  scene.plain_pluck(350.0, at: 0.2, until: 0.7)
  scene.plain_pluck(400.0, at: 0.7, until: 0.95)
  scene.plain_pluck(350.0, at: 0.95)
  expect scene.play(is_slow: true).missed_times(1.07, 1.95, 350.0, within: 3.0) == []
}

test "the slow needle shows both Rast's third and a piano's when they're plucked by turns" {
  notes = by_turns(350.0, 400.0, count: 12)
  expect_each_note(strokes(notes, gap: 0.25).play(is_slow: true), notes, gap: 0.25)
}

// The first note is damped as the second is plucked, at 1 s.
fn two_notes(
  first: F64,
  first_bend: fn(F64) -> F64,
  second: F64,
  second_bend: fn(F64) -> F64,
) -> Heard {
  var scene = Take(2.0, rate: 48_000)
  scene.plain_pluck(first, at: 0.2, until: 1.0, bend: first_bend)
  scene.plain_pluck(second, at: 1.0, bend: second_bend)
  scene.play(is_slow: true)
}

test "a pluck is counted from where the last note had slid to" {
  (cents, slide) = (each(350.0, 400.0), each(50.0, 100.0))
  heard = two_notes(cents, age => glide(age, slide, from: 0.4, seconds: 0.1), cents, unbent)
  expect heard.missed_times(1.12, 2.0, cents, within: 3.0) == []
}

test "a quarter tone's correction is shown though each pluck starts sharp" {
  heard = two_notes(
    400.0,
    age => sharp_start(age, 10.0, life: 0.1),
    350.0,
    age => sharp_start(age, 10.0, life: 0.1),
  )
  expect heard.missed_times(1.12, 2.0, 350.0, within: 7.0) == []
}

test "a pluck that's 60 cents from a vibrato's middle is shown as itself on the slow needle" {
  heard = two_notes(350.0, age => swing(age, depth: 20.0, hz: 5.0), 410.0, unbent)
  expect heard.missed_times(1.12, 2.0, 410.0, within: 3.0) == []
}

test "a pluck that's 30 cents from a vibrato's middle is the same note to the slow needle" {
  heard = two_notes(350.0, age => swing(age, depth: 20.0, hz: 5.0), 380.0, unbent)
  expect heard.at(1.12) is some(it) and it.hz < hz_at(380.0 - 15.0)
  expect heard.missed_times(1.62, 2.0, 380.0, within: 3.0) == []
}

test "the slow needle shows the newest note over a string, and goes back when that's damped" {
  cents = 700.0 + each(-1200.0, -350.0, 50.0, 200.0, 850.0)
  var scene = Take(1.7, rate: 48_000)
  scene.plain_pluck(700.0, at: 0.2)
  scene.plain_pluck(cents, at: 0.7, until: 1.2)
  heard = scene.play(is_slow: true)
  expect_each_note(heard, [700.0, cents], gap: 0.5)
  expect heard.missed_times(1.35, 1.7, 700.0, within: 3.0) == []
}

test "a note that's 40 cents from the last is its own, over a ringing string" {
  var scene = Take(1.7, rate: 48_000)
  scene.plain_pluck(-300.0, at: 0.2)
  scene.plain_pluck(390.0, at: 0.7, until: 1.2)
  scene.plain_pluck(350.0, at: 1.2)
  expect_each_note(scene.play(is_slow: true), [-300.0, 390.0, 350.0], gap: 0.5)
}

test "a vibrato's middle owes nothing to the note before it" {
  before = 350.0 + each(-1200.0, -100.0, 150.0)
  var scene = Take(2.0, rate: 48_000)
  scene.plain_pluck(before, at: 0.2, until: each(0.8, 1000.0))
  scene.plain_pluck(350.0, at: 0.8, bend: age => swing(age, depth: 20.0, hz: 5.0))
  heard = scene.play(is_slow: true)
  expect heard.wrong_times(0.92, 1.4, 350.0, within: 22.0) == []
  expect heard.missed_times(1.4, 2.0, 350.0, within: 3.0) == []
}

// C4, G3 and D3 ring on, and a note is plucked at 1.7 s.
fn bent_over_strings(cents: F64, bend: fn(F64) -> F64) -> Take {
  var scene = Take(3.2, rate: 48_000)
  scene.open_strings(three_open)
  scene.plain_pluck(cents, at: 1.7, bend: bend)
  scene
}

test "a vibrato over ringing strings isn't taken for a slide" {
  (depth, hz) = (each(20.0, 40.0), each(4.0, 6.0, 7.0))
  heard = bent_over_strings(350.0, age => swing(age, depth, hz)).play(is_slow: true)
  expect heard.wrong_times(2.3, 3.2, 350.0, within: 4.0) == []
  expect heard.read_times(2.3, 3.2).size >= 72
}

// Half a second is a swing and a half, so even the plain mean sways by a fifth of the depth.
test "a leisurely vibrato over ringing strings isn't taken for a slide" {
  (depth, hz) = (each(20.0, 30.0, 40.0), each(3.0, 3.25))
  scene = bent_over_strings(350.0, age => swing(age, depth, hz))
  (heard, quick) = (scene.play(is_slow: true), scene.play())
  expect heard.read_times(2.5, 3.2).size >= 56
  for time in heard.read_times(2.5, 3.2) {
    expect not heard.is_wrong(time, plain_mean(quick, time), within: 0.02)
  }
}

test "a vibrato that ends a slide over ringing strings is shown at its middle" {
  from = each(0.0, 500.0)
  scene = bent_over_strings(from, age => {
    glide(age, 350.0 - from, from: 0.2, seconds: 0.2) + swing(max(age - 0.4, 0.0), 20.0, hz: 6.0)
  })

  heard = scene.play(is_slow: true)
  expect heard.missed_times(2.3, 2.6, 350.0, within: 20.0) == []
  expect heard.missed_times(2.6, 3.2, 350.0, within: 3.0) == []
}

test "the slow needle's mean carries on through a tremolo over a ringing string" {
  var scene = Take(2.7, rate: 48_000)
  scene.plain_pluck(-300.0, at: 0.2)
  scene.strokes(by_turns(343.0, 357.0, count: 16), at: 0.7, gap: 0.125)
  heard = scene.play(is_slow: true)
  expect heard.wrong_times(1.3, 2.7, 350.0, within: 3.0) == []
  expect heard.read_times(1.3, 2.7).size >= 70
}
