import ./studio { Take, Tone, plain, thin, times }

// Adds a stroke every 0.1 s from 1.7 s, each stopped by the next.
fn play_strokes(edit scene: Take, strokes: [F64], tone: Tone = plain) {
  for n, cents in strokes {
    at = 1.7 + 0.1 * F64(n)
    scene.plain_pluck(cents, at, until: at + 0.1, tone: tone)
  }
}

fn three_open_strings(seconds: F64) -> Take {
  var scene = Take(seconds, rate: 48_000)
  for n, cents in [1200.0, 700.0, 200.0] { scene.plain_pluck(cents, at: 0.2 + 0.4 * F64(n)) }
  scene
}

test "a tremolo of ten plucks a second over open strings is read half of the time" {
  cents = each(350.0, 900.0)
  var scene = three_open_strings(3.7)
  play_strokes(edit scene, [cents; 20], tone: each(plain, thin))
  heard = scene.play()
  expect heard.read_times(1.82, 3.7).size >= 95
  expect heard.wrong_times(1.82, 3.7, cents, within: 8.0) == []
}

test "the needle follows when she moves a tremolo's note, over open strings" {
  (from, to) = (350.0, each(330.0, 400.0, 500.0, 1550.0, -850.0))
  var scene = three_open_strings(2.7)
  play_strokes(edit scene, [from, from, from, from, from, to, to, to, to, to])
  heard = scene.play()
  expect heard.wrong_times(1.82, 2.2, from, within: 8.0) == []
  expect heard.wrong_times(2.32, 2.7, to, within: 8.0) == []
  expect 2 * heard.read_times(2.32, 2.7).size >= times(2.32, 2.7).size
}

test "a tremolo's note isn't shown once it's damped, or another is plucked" {
  var scene = three_open_strings(2.4)
  play_strokes(edit scene, [350.0; 4])
  if each(false, true) { scene.plain_pluck(900.0, at: 2.1) }
  heard = scene.play()
  expect heard.read_times(2.12, 2.4).filter(time => not heard.is_wrong(time, 350.0, 50.0)) == []
}

// Between them, these notes meet their last stroke at every phase.
test "a thin tremolo with no other string ringing isn't taken for a leap" {
  cents = -850.0 + 50.0 * F64(each(0..32))
  var scene = Take(2.2)
  play_strokes(edit scene, [cents; 5], tone: thin)
  heard = scene.play()
  expect heard.wrong_times(0.0, 2.2, cents, within: 8.0) == []
  expect heard.read_times(1.82, 2.2).size >= 10
}
