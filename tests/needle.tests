import ./studio { Pluck, Slide, Take }

test "the needle is steady on a low note in a noisy room" {
  var scene = Take(1.0, seed: each(1..5))
  scene.pluck(Pluck { cents: -850.0 })
  scene.noise(300.0)
  expect scene.play().missed_times(0.3, 0.8, -850.0, within: 3.0) == []
}

test "a pair of strings that disagree reads between the two" {
  (cents, apart) = (each(-300.0, 350.0, 1200.0), each(4.0, 10.0, 20.0))
  var scene = Take(1.5, seed: each(1..3))
  scene.pluck(Pluck { cents: cents - apart / 2.0 })
  scene.pluck(Pluck { cents: cents + apart / 2.0, level: each(5000.0, 3000.0) })
  heard = scene.play()
  expect heard.wrong_times(0.3, 1.5, cents, within: apart / 2.0 + 4.0) == []
  expect heard.read_times(0.3, 1.5).size > 100
}

test "a small correction shows within a quarter of a second" {
  var scene = Take(1.2)
  scene.pluck(Pluck { cents: 338.0, slide: Slide { from: 0.5, until: 0.55, cents: 12.0 } })
  expect scene.play().missed_times(0.8, 1.2, 350.0, within: 1.0) == []
}

test "a new pluck isn't smoothed with the one before it" {
  cents = 350.0 + each(-50.0, -15.0, 15.0, 50.0)
  var scene = Take(0.8)
  scene.pluck(Pluck { cents: 350.0, until: 0.5 })
  scene.pluck(Pluck { cents, at: 0.5 })
  expect scene.play().missed_times(0.62, 0.8, cents, within: 1.0) == []
}
