import math { tau }

// Plays C3 over G3, and returns the errors up to ten frames after 0.2 s. From then on, C3 `slides`
// by this many cents a second, and is plucked again if it `jumps` by some of a turn.
fn errors_after(slides: F64 = 0.0, jumps: F64 = 0.0) -> Errors {
  var sound = List<F32>(), turns = 0.0
  for n in 0..4800 {
    since = max(F64(n - 3200) / 16_000.0, 0.0)
    turns += 130.8 * (slides * since / 1200.0).exp2() / 16_000.0
    (note, string) = (turns + if since > 0.0 { jumps } else { 0.0 }, 196.0 * F64(n) / 16_000.0)
    var sample = 0.0
    for k in [1.0, 2.0, 3.0, 4.0] {
      sample += (4000.0 * (tau * k * note).sin() + 1500.0 * (tau * k * string).sin()) / k
    }

    sound.push(F32(sample.round()))
  }

  var errors = Errors(), history: History = [0.0; history_size]
  for frame_end in 17..=30 {
    history[..].copy_from(sound[frame_end * frame_size - history_size..frame_end * frame_size])
    errors.add(predict(history).error)
  }

  errors
}

test "a pluck is a surprise only for a moment" {
  expect errors_after(jumps: each(0.1, 0.3, 0.5)).persistence() < 0.02
}

test "a slide goes on being a surprise" {
  expect errors_after(slides: each(-3000.0, 500.0, 3000.0)).persistence() > 0.22
}

test "nothing stands out in a steady sound, or where nothing was predicted" {
  expect errors_after().persistence() > 0.3
  expect Errors().persistence() == 1.0
}
