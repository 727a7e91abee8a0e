const rast = [0.0, 200.0, 350.0, 500.0, 700.0, 900.0, 1050.0]

test "Rast's half-flat third is in tune, and a piano's thirds are not" {
  expect place(350.0, rast) == Place { degree: 2, octave: 0, cents: 0.0 }
  expect place(400.0, rast) == Place { degree: 2, octave: 0, cents: 50.0 }
  expect place(300.0, rast) == Place { degree: 2, octave: 0, cents: -50.0 }
}

test "the scale repeats above and below the tonic" {
  expect place(1190.0, rast) == Place { degree: 0, octave: 1, cents: -10.0 }
  expect place(-147.5, rast) == Place { degree: 6, octave: -1, cents: 2.5 }
  expect place(2750.0, rast) == Place { degree: 2, octave: 2, cents: 0.0 }
}

test "a table may be unsorted, and may go outside one octave" {
  expect place(340.0, [700.0, 1545.0, -5.0]) == Place { degree: 1, octave: -1, cents: -5.0 }
  expect place(0.0, [700.0, 1545.0, -5.0]) == Place { degree: 2, octave: 0, cents: 5.0 }
}

test "the earlier of two entries wins a tie" {
  expect place(100.0, [200.0, 0.0]).degree == 0
  for tenths in 11_900..12_100 { expect place(F64(tenths) / 10.0, [0.0, 1200.0]).degree == 0 }
}

test "the widest intervals have a place" {
  expect place(12_000.0, [-12_000.0]) == Place { degree: 0, octave: 20, cents: 0.0 }
  expect place(-12_000.0, [12_000.0]) == Place { degree: 0, octave: -20, cents: 0.0 }
}
