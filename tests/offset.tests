import random
import ./studio { Pluck, Take, times }

fn hum_with_offset(offset: Int) -> Take {
  var scene = Take(20.0, rate: 48_000)
  scene.sine(60.0, level: 100.0)
  scene.offset(offset)
  scene
}

test "hum gets no reading on a microphone with an offset" {
  expect hum_with_offset(each(2000, -2000)).play().read_times(0.0, 20.0) == []
}

test "a note is read over hum and an offset, and nothing is before or after it" {
  var scene = hum_with_offset(each(2000, -2000))
  scene.plain_pluck(350.0, at: 1.0, until: 2.0)
  heard = scene.play()
  expect heard.missed_times(1.12, 2.0, 350.0, within: 5.0) == []
  expect heard.read_times(0.0, 1.0) == [] and heard.read_times(2.1, 20.0) == []
}

// Up to a quarter of full scale, either way.
type Offset = Int where -8192 <= it <= 8192
type Rate = Int where 8_000 <= it <= 48_000

test "an offset changes no reading, from power-on" (offset: Offset, rate: Rate, seed: u16) {
  var scene = Take(0.5, seed, rate), rng = random.new(seed)
  scene.hum(if rng.below(2) == 0 { 50.0 } else { 60.0 }, level: 400.0 * rng.float())
  scene.noise(50.0 * rng.float().powi(3))
  scene.pluck(Pluck {
    cents: 3600.0 * rng.float() - 1200.0,
    at: max(0.4 * rng.float() - 0.1, 0.0),
    level: 8000.0 * rng.float().powi(3),
  })

  without = scene.play()
  scene.offset(offset)
  heard = scene.play()
  expect times(0.0, 0.5).filter(time => heard.at(time) != without.at(time)) == []
}

// The first sample is seldom the offset alone, since the hum is somewhere in its cycle.
test "hum gets no reading wherever in its cycle the tuner is switched on" {
  var scene = Take(0.5)
  scene.sine(each(50.0, 60.0), level: each(20.0, 100.0, 400.0), turns: F64(each(0..16)) / 16.0)
  scene.offset(each(0, 8192))
  expect scene.play().read_times(0.0, 0.5) == []
}

test "a buzz gets no reading, even if it stays near its first sample for a whole frame" {
  var scene = Take(0.2)
  scene.hum(each(50.0, 60.0), level: 100.0, turns: F64(each(0..64)) / 64.0)
  expect scene.play().read_times(0.0, 0.2) == []
}
