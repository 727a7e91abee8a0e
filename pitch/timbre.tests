import math { tau }
import ./intake { History, history_size }

const plain = [1.0, 0.5, 0.33, 0.25, 0.2, 0.17]
const thin = [0.125, 1.0, 0.25, 0.5, 0.125, 0.25]

// C3, in bins.
const c3 = 16.744

fn above_c3(cents: F64) -> F64 { c3 * (cents / 1200.0).exp2() }

// Returns the powers of some steady notes, each with its cents above C3 and its level.
fn powers_of(notes: [(F64, F64)], tone: [F64]) -> Powers {
  var history: History = [0.0; history_size]
  for (cents, level) in notes {
    turn = tau / spectrum.period_of(above_c3(cents))
    for n, edit sample in history {
      for k, amplitude in tone {
        sample += F32(level * amplitude * (turn * F64((k + 1) * n)).sin())
      }
    }
  }

  spectrum.powers_of(spectrum.of(history))
}

const strings = [(-1200.0, 1400.0), (700.0, 1400.0)]

fn over_strings(cents: F64, level: F64, tone: [F64]) -> Powers {
  powers_of(strings + [(cents, level)], tone)
}

test "a note is found where it has slid to, even on a string or its overtone" {
  (tone, to) = (each(plain, thin), each(0.0, 350.0, 700.0, 1200.0, 2400.0))
  (from, older) = (to + each(-100.0, 100.0), powers_of(strings, tone))
  timbre = Timbre(over_strings(from, 4000.0, tone), older, above_c3(from))
  heard = over_strings(to, 4000.0, tone)
  found = timbre.search(heard, older, above_c3(from), cents: 150.0)
  expect (found / above_c3(to)).is_near(1.0, 0.01)
  likeness = timbre.compare(heard, older, found, speed: 0.0)
  expect likeness.fit > 0.9 and 0.5 < likeness.gain < 1.3
}

test "a note that's damped, or replaced by another, isn't like itself" {
  tone = each(plain, thin)
  older = powers_of(strings, tone)
  timbre = Timbre(over_strings(350.0, 4000.0, tone), older, above_c3(350.0))
  expect timbre.compare(older, older, above_c3(350.0), speed: 0.0).gain < 0.2
  other = over_strings(each(-150.0, 900.0), 4000.0, tone)
  expect timbre.compare(other, older, above_c3(350.0), speed: 0.0).fit < 0.6
}
