import ./studio { Take, plain, thin, three_open, times }

test "a tremolo of ten plucks a second over open strings is read half of the time" {
  cents = each(350.0, 900.0)
  var scene = Take(3.7, rate: 48_000)
  scene.open_strings(three_open)
  scene.strokes([cents; 20], at: 1.7, gap: 0.1, tone: each(plain, thin))
  heard = scene.play()
  expect heard.read_times(1.82, 3.7).size >= 95
  expect heard.wrong_times(1.82, 3.7, cents, within: 8.0) == []
}

test "the needle follows when she moves a tremolo's note, over open strings" {
  (from, to) = (350.0, each(330.0, 400.0, 500.0, 1550.0, -850.0))
  var scene = Take(2.7, rate: 48_000)
  scene.open_strings(three_open)
  scene.strokes([from, from, from, from, from, to, to, to, to, to], at: 1.7, gap: 0.1)
  heard = scene.play()
  expect heard.wrong_times(1.82, 2.2, from, within: 8.0) == []
  expect heard.wrong_times(2.32, 2.7, to, within: 8.0) == []
  expect 2 * heard.read_times(2.32, 2.7).size >= times(2.32, 2.7).size
}

test "a tremolo's note isn't shown once it's damped, or another is plucked" {
  var scene = Take(2.4, rate: 48_000)
  scene.open_strings(three_open)
  scene.strokes([350.0; 4], at: 1.7, gap: 0.1)
  if each(false, true) { scene.plain_pluck(900.0, at: 2.1) }
  heard = scene.play()
  expect heard.read_times(2.12, 2.4).filter(time => not heard.is_wrong(time, 350.0, 50.0)) == []
}

// Between them, these notes meet their last stroke at every phase.
test "a thin tremolo with no other string ringing isn't taken for a leap" {
  cents = -850.0 + 50.0 * F64(each(0..32))
  var scene = Take(2.2)
  scene.strokes([cents; 5], at: 1.7, gap: 0.1, tone: thin)
  heard = scene.play()
  expect heard.wrong_times(0.0, 2.2, cents, within: 8.0) == []
  expect heard.read_times(1.82, 2.2).size >= 10
}
