// Synthesizes what the microphone would hear, and plays it to a Tuner. Times are in seconds.

import math { tau }
import random
import ../oud { Pair, Reading, Tuner }

pub const c3 = 130.8128
pub const rast = [0.0, 200.0, 350.0, 500.0, 700.0, 900.0, 1050.0]

// Returns the frequency that's `cents` above C3.
pub fn hz_at(cents: F64) -> F64 { c3 * (cents / 1200.0).exp2() }

// A harmonic's amplitude when it's plucked, and the time in which that falls to a third or so.
pub data Harmonic { amplitude: F64, life: F64 }

pub fn harmonics(pairs: [(F64, F64)]) -> List<Harmonic> {
  pairs.map(((amplitude, life)) => Harmonic { amplitude, life })
}

pub const warm = harmonics([(1.0, 0.6), (0.6, 0.5), (0.4, 0.35), (0.2, 0.25), (0.1, 0.2)])

// One string, from its pluck until it's damped. Its pitch is in cents above C3.
pub data Pluck {
  cents: F64,
  at: F64 = 0.1,
  until: F64 = 1000.0,
  level: F64 = 5000.0,
  timbre: List<Harmonic> = warm,
  slide: Slide? = none,
  // The kth harmonic is sharp by a share of about stiffness * k * k / 2.
  stiffness: F64 = 0.0,
}

pub data Slide { from: F64, until: F64, cents: F64 }

pub fn Pluck.cents_at(self, time: F64) -> F64 {
  slide = @slide else return @cents
  @cents + slide.cents * ((time - slide.from) / (slide.until - slide.from)).clamp(0.0, 1.0)
}

pub type Take { rate: Int, sound: List<F64>, rng: random.Rng }

pub fn Take.new(seconds: F64, seed: Int = 1, rate: Int = 16_000) -> Take {
  Take { rate, sound: List.filled(count(seconds, rate), 0.0), rng: random.new(seed) }
}

fn count(seconds: F64, rate: Int) -> Int {
  (seconds * F64(rate)).round().to_int() else panic("times are finite")
}

// Adds `f` of the time since `at`, for as long as `seconds`.
fn add(edit sound: [F64], rate: Int, at: F64, seconds: F64, f: fn(F64) -> F64) {
  start = count(at, rate)
  for n in start..min(start + count(seconds, rate), sound.size) {
    sound[n] += f(F64(n - start) / F64(rate))
  }
}

pub fn Take.pluck(edit self, pluck: Pluck) {
  rate = @rate
  for k, harmonic in pluck.timbre {
    var phase = tau * @rng.float()
    stretch = ((1.0 + pluck.stiffness * F64(k + 1).powi(2)) / (1.0 + pluck.stiffness)).sqrt()
    add(edit @sound, rate, pluck.at, pluck.until + 0.005 - pluck.at, age => {
      time = pluck.at + age
      phase += tau * F64(k + 1) * stretch * hz_at(pluck.cents_at(time)) / F64(rate)
      edges = min(min(age / 0.002, 1.0), (pluck.until + 0.005 - time) / 0.005)
      pluck.level * edges * harmonic.amplitude * (-age / harmonic.life).exp() * phase.sin()
    })
  }
}

// The amplitudes of harmonics 1 to 6. The thin one's odd harmonics have a fifteenth of its power.
pub type Tone = [F64; 6]

pub const plain: Tone = [1.0, 1.0 / 2.0, 1.0 / 3.0, 1.0 / 4.0, 1.0 / 5.0, 1.0 / 6.0]
pub const thin: Tone = [0.125, 1.0, 0.25, 0.5, 0.125, 0.25]
pub const bright: Tone = [0.5, 1.0, 0.5, 0.5, 0.25, 0.25]

// A pluck with nothing random in it. Its harmonics start at phase zero, and they all fade alike.
// Once it's damped, it falls to a third or so in the time `damping`. Its pitch is moved by `bend`
// of its age, in cents.
pub fn Take.plain_pluck(
  edit self,
  cents: F64,
  at: F64,
  until: F64 = 1000.0,
  level: F64 = 4000.0,
  tone: Tone = plain,
  damping: F64 = 0.002,
  bend: fn(F64) -> F64 = unbent,
) {
  rate = @rate
  var phase = 0.0
  add(edit @sound, rate, at, until + 15.0 * damping - at, age => {
    var wave = 0.0
    for k, amplitude in tone { wave += amplitude * (F64(k + 1) * phase).sin() }
    phase += tau * hz_at(cents + bend(age)) / F64(rate)
    damped = max(at + age - until, 0.0) / damping
    level * min(age / 0.001, 1.0) * (-age / 0.7 - damped).exp() * wave
  })
}

// Each of these is a bend.
pub fn unbent(_age: F64) -> F64 { 0.0 }

pub fn swing(age: F64, depth: F64, hz: F64) -> F64 { depth * (tau * hz * age).sin() }

pub fn glide(age: F64, cents: F64, from: F64, seconds: F64) -> F64 {
  cents * ((age - from) / seconds).clamp(0.0, 1.0)
}

pub fn sharp_start(age: F64, cents: F64, life: F64) -> F64 { cents * (-age / life).exp() }

// A thin pluck whose odd harmonics fade first, so that its octave is soon all that's left.
pub fn Take.hollow_pluck(edit self, cents: F64, at: F64) {
  for k, amplitude in thin {
    life = if k % 2 == 0 { 0.2 } else { 0.7 }
    @ring(at, F64(k + 1) * hz_at(cents), 4000.0 * amplitude, life, rise: 0.001)
  }
}

// One sine that fades, and takes the time `rise` to start.
fn Take.ring(edit self, at: F64, hz: F64, level: F64, life: F64, rise: F64) {
  add(edit @sound, @rate, at, 15.0 * life, age => {
    risen = if age < rise { age / rise } else { 1.0 }
    level * risen * (-age / life).exp() * (tau * hz * age).sin()
  })
}

// Two strings. The second is a little softer, and the pick meets it after `delay`.
pub fn Take.pair(
  edit self,
  first: F64,
  second: F64,
  at: F64,
  until: F64 = 1000.0,
  level: F64 = 2000.0,
  tone: Tone = plain,
  delay: F64 = 0.0,
) {
  @plain_pluck(first, at, until, level, tone)
  @plain_pluck(second, at + delay, until, 0.8 * level, tone)
}

// A pair alone, which is plucked at 0.2 s and rings for 1.5 s.
pub fn pair_of(first: F64, second: F64) -> Take {
  var scene = Take(1.7, rate: 48_000)
  scene.pair(first, second, at: 0.2)
  scene
}

// These are C4, G3 and D3.
pub const three_open = [1200.0, 700.0, 200.0]

// Plucks each string in turn, and leaves it ringing.
pub fn Take.open_strings(
  edit self,
  strings: [F64],
  at: F64 = 0.2,
  gap: F64 = 0.4,
  level: F64 = 4000.0,
  tone: Tone = plain,
) {
  for n, cents in strings {
    @plain_pluck(cents, at + gap * F64(n), level: level, tone: tone)
  }
}

// Plucks each note in turn, and damps it as the next is due.
pub fn Take.strokes(edit self, notes: [F64], at: F64, gap: F64, tone: Tone = plain) {
  for n, cents in notes {
    start = at + gap * F64(n)
    @plain_pluck(cents, start, until: start + gap, tone: tone)
  }
}

// A note that takes 0.2 s to reach its level, as a voice or a ney may.
pub fn Take.swell(edit self, cents: F64, at: F64, level: F64) {
  hz = hz_at(cents)
  add(edit @sound, @rate, at, 1000.0, age => level * min(age / 0.2, 1.0) * (tau * hz * age).sin())
}

// The pick hitting a string or the pickguard.
pub fn Take.click(edit self, at: F64, level: F64 = 12_000.0) {
  add(edit @sound, @rate, at, 0.02, age => level * @rng.normal() * (-age / 0.002).exp())
}

// The body's ring. A hard tap starts it at once, and with a pluck it takes the time `rise`.
pub fn Take.knock(
  edit self,
  at: F64,
  hz: F64,
  life: F64 = 0.015,
  level: F64 = 15_000.0,
  rise: F64 = 0.0,
) {
  @ring(at, hz, level, life, rise)
}

// Adds all that's in the take again, `delay` later and at `gain` of its amplitude.
pub fn Take.echo(edit self, delay: F64, gain: F64) {
  lag = count(delay, @rate)
  for n in reverse lag..@sound.size { @sound[n] += gain * @sound[n - lag] }
}

// `level` is the root mean square. A `dullness` of 0 gives hiss, and one near 1 gives rumble.
pub fn Take.noise(edit self, level: F64, dullness: F64 = 0.0) {
  var value = 0.0
  for edit sample in @sound {
    value = value * dullness + @rng.normal() * (1.0 - dullness * dullness).sqrt()
    sample += level * value
  }
}

// Noise in a band around `hz`, as from a fan. `level` is the root mean square.
pub fn Take.fan(edit self, level: F64, hz: F64, width_hz: F64, until: F64 = 1000.0, at: F64 = 0.0) {
  keep = (-tau * width_hz / 2.0 / F64(@rate)).exp()
  var along = @rng.normal(), across = @rng.normal()
  add(edit @sound, @rate, at, until - at, time => {
    along = along * keep + @rng.normal() * (1.0 - keep * keep).sqrt()
    across = across * keep + @rng.normal() * (1.0 - keep * keep).sqrt()
    level * (along * (tau * hz * time).cos() + across * (tau * hz * time).sin())
  })
}

// Mains hum and its buzz, from `at` on. It starts `turns` of the way through its cycle.
pub fn Take.hum(edit self, hz: F64, level: F64, at: F64 = 0.0, turns: F64 = 0.0) {
  add(edit @sound, @rate, at, 1000.0, age => {
    phase = tau * (hz * age + turns)
    level * (phase.sin() + 0.7 * (2.0 * phase).sin() + 0.4 * (3.0 * phase).sin())
  })
}

// A steady tone from `at` on. It starts `turns` of the way through its cycle.
pub fn Take.sine(edit self, hz: F64, level: F64, at: F64 = 0.0, turns: F64 = 0.0) {
  add(edit @sound, @rate, at, 1000.0, age => level * (tau * (hz * age + turns)).sin())
}

// What a converter adds to every sample. It's added after rounding, so it's exact.
pub fn Take.offset(edit self, by: Int) {
  for edit sample in @sound { sample = sample.trunc() + F64(by) }
}

// A microphone that wakes late gives zeros until then.
pub fn Take.wake_at(edit self, time: F64) {
  for n in 0..count(time, @rate) { @sound[n] = 0.0 }
}

pub fn Take.samples(self) -> List<i16> { @sound.map(x => i16(x.to_int_clamped(-32_768, 32_767))) }

// What the tuner read, in Rast on C3, after each 10 ms, and what it said of the note's strings.
pub type Heard { readings: List<Reading?>, pairs: List<Pair> }

pub fn Take.play(self, is_slow: Bool = false) -> Heard {
  var tuner = Tuner(@rate), readings = List<Reading?>(), pairs = List<Pair>()
  if is_slow { tuner.set_slow_needle(true) }
  samples = @samples()
  for frame in 0..samples.size * 100 / @rate {
    tuner.listen(samples[frame * @rate / 100..(frame + 1) * @rate / 100])
    readings.push(tuner.read(c3, rast))
    pairs.push(tuner.read_pair(c3, rast))
  }

  Heard { readings, pairs }
}

pub fn Heard.at(self, time: F64) -> Reading? { @readings[count(time, 100) - 1] }

pub fn Heard.pair_at(self, time: F64) -> Pair { @pairs[count(time, 100) - 1] }

// Returns the times from `from` to `until` at which there was a reading.
pub fn Heard.read_times(self, from: F64, until: F64) -> List<F64> {
  times(from, until).filter(time => @at(time) is not none)
}

// Returns the times at which the reading was further than `within` from `cents` above C3.
pub fn Heard.wrong_times(self, from: F64, until: F64, cents: F64, within: F64) -> List<F64> {
  times(from, until).filter(time => @is_wrong(time, cents, within))
}

// The same, along with the times at which there was no reading.
pub fn Heard.missed_times(self, from: F64, until: F64, cents: F64, within: F64) -> List<F64> {
  times(from, until).filter(time => @at(time) is none or @is_wrong(time, cents, within))
}

pub fn Heard.is_wrong(self, time: F64, cents: F64, within: F64) -> Bool {
  reading = @at(time) else return false
  shown = rast[reading.degree] + 1200.0 * F64(reading.octave) + reading.cents
  not shown.is_near(cents, within)
}

pub fn times(from: F64, until: F64) -> List<F64> {
  first = max(count(from, 100), 1)
  List.filled_by(count(until, 100) - first + 1, n => F64(first + n) / 100.0)
}
