import ./studio { Take }

fn hum_with_offset(offset: Int) -> Take {
  var scene = Take(20.0, rate: 48_000)
  scene.sine(60.0, level: 100.0)
  scene.offset(offset)
  scene
}

test "hum gets no reading on a microphone with an offset" {
  expect hum_with_offset(each(2000, -2000)).play().read_times(0.0, 20.0) == []
}

test "a note is read over hum and an offset, and nothing is before or after it" {
  var scene = hum_with_offset(each(2000, -2000))
  scene.plain_pluck(350.0, at: 1.0, until: 2.0)
  heard = scene.play()
  expect heard.missed_times(1.12, 2.0, 350.0, within: 5.0) == []
  expect heard.read_times(0.0, 1.0) == [] and heard.read_times(2.1, 20.0) == []
}
