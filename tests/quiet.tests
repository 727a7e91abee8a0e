import ./studio { Pluck, Take, harmonics }

test "silence gets no reading" { expect Take(0.5).play().read_times(0.0, 0.5) == [] }

test "pick clicks get no reading, even in a tremolo's rhythm" {
  var scene = Take(1.0, seed: each(1..4))
  for stroke in 1..12 { scene.click(F64(stroke) / 12.0) }
  scene.noise(each(0.0, 50.0))
  expect scene.play().read_times(0.0, 1.0) == []
}

test "a knock on the body gets no reading" {
  var scene = Take(0.4)
  scene.knock(each(0.1, 0.103, 0.107), hz: each(70.0, 115.0, 210.0, 480.0))
  expect scene.play().read_times(0.0, 0.4) == []
}

test "the reading ends when the string is damped" {
  var scene = Take(0.7)
  scene.pluck(Pluck { cents: each(-1200.0, 350.0, 1900.0), until: 0.4 })
  heard = scene.play()
  expect heard.at(0.4) is not none and heard.read_times(0.45, 0.7) == []
}

test "a whistle above the oud's range isn't taken for a lower note" {
  var scene = Take(0.4)
  scene.pluck(Pluck { cents: each(4000.0, 4800.0, 5500.0), timbre: harmonics([(3.0, 9.0)]) })
  expect scene.play().read_times(0.0, 0.4) == []
}
