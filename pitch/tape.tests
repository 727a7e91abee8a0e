// Returns a tape of a second of sound, which is `wave` of the time.
pub fn tape_of(wave: fn(F64) -> F64) -> Tape {
  var tape = Tape(), history: History = [0.0; history_size]
  for frame in 0..100 {
    for n in history_size - frame_size - taps..history_size {
      history[n] = F32(wave(F64((frame + 1) * frame_size + n - history_size) / F64(rate)))
    }

    tape.record(history)
  }

  tape
}

fn amplitude(bins: Bins, hz: F64) -> F64 {
  4.0 * bins.at((hz / bins.span.bin_hz()).round().to_int_clamped(0, padded)).power().sqrt()
}

test "a sine in the band is at its own bin, and has no image elsewhere" {
  (hz, span) = (each(50.0, 200.0, 750.0, 1425.0), each(Span.all))
  bins = tape_of(time => 1000.0 * (tau * hz * time).sin()).bins(span)
  expect amplitude(bins, hz).is_near(1000.0, 30.0)
  for other in 4..=144 {
    if (10.0 * F64(other) - hz).abs() > 30.0 { expect amplitude(bins, 10.0 * F64(other)) < 10.0 }
  }
}

test "a sine above the band isn't folded into it" {
  hz = each(1650.0, 2000.0, 3000.0)
  bins = tape_of(time => 1000.0 * (tau * hz * time).sin()).bins(:long)
  for other in 4..=144 { expect amplitude(bins, 10.0 * F64(other)) < 10.0 }
}

test "a span has nothing from before it" {
  (span, end) = each((Span.short, 0.66), (Span.long, 0.34))
  bins =
    tape_of(time => if time < end { 1000.0 * (tau * 200.0 * time).sin() } else { 0.0 }).bins(span)
  expect amplitude(bins, 200.0) == 0.0
}
