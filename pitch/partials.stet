// Measures a note's pitch among other strings, from those of its partials that stand clear.

import ./spectrum { Complex, Spectrum, bins }

const count = 8

// For each of a note's first harmonics, the power of the older sound there over the note's own.
pub type Overlaps = [F32; count]

pub const no_overlaps: Overlaps = [0.0; count]

// What one harmonic says that the note's frequency is.
type Vote { frequency: F64 = 0.0, weight: F64 = 0.0 }

// Returns the frequency of the note that's at or near `rough`.
pub fn measure(now: Spectrum, rough: F64, overlaps: Overlaps) -> F64? {
  var votes = [Vote {}; count]
  for n, edit vote in votes {
    harmonic = F64(n + 1)
    reach = min(0.3 * rough, 0.7 + 0.01 * harmonic * rough)
    peak = peak_near(now, harmonic * rough, reach) else continue

    // An error in a high harmonic's frequency is a smaller one in the note's.
    doubt = 0.002 + peak.distortion + 0.05 * F64(overlaps[n])
    weight = harmonic * harmonic * peak.power.sqrt() / doubt
      / (1.0 + (100.0 * (peak.frequency / harmonic / rough - 1.0)).powi(2))
    vote = Vote { frequency: peak.frequency / harmonic, weight }
  }

  // A peak may be another string's, so only the votes that are near the median are averaged.
  middle = median(votes)
  var sum = 0.0, weight = 0.0
  for n, vote in votes {
    if (vote.frequency - middle).abs() * F64(n + 1) > 0.2 { continue }
    sum += vote.weight * vote.frequency
    weight += vote.weight
  }

  if weight > 0.0 { sum / weight } else { none }
}

fn median(votes: [Vote; count]) -> F64 {
  var best = 0.0, least = F64.infinity()
  for vote in votes {
    var distance = 0.0
    for other in votes {
      distance += other.weight * (other.frequency - vote.frequency).abs()
    }

    if distance < least { (best, least) = (vote.frequency, distance) }
  }

  best
}

// `distortion` is how far the peak's shape is from that of a partial with no other beside it.
type Peak { frequency: F64, power: F64, distortion: F64 }

// The second difference of the logarithm of a lone partial's amplitude, from bin to bin.
const lone_curvature = -0.75

// Returns the highest peak that's within `reach` of `frequency`.
fn peak_near(now: Spectrum, frequency: F64, reach: F64) -> Peak? {
  from = try (frequency - reach).round().to_int(1, bins - 2)
  to = try (frequency + reach).round().to_int(1, bins - 2)
  var best: Peak? = none
  for bin in from..=to {
    power = now[bin].power()
    if not (power > now[bin - 1].power() and power >= now[bin + 1].power()) { continue }
    if power <= (best?.power else 0.0) { continue }

    (left, left_phase) = log_ratio(now[bin - 1], now[bin])
    (right, right_phase) = log_ratio(now[bin + 1], now[bin])
    top = F64(bin) + (left - right) / (2.0 * (left + right))
    twist = left_phase.powi(2) + right_phase.powi(2)
    distortion = (left + right - lone_curvature).powi(2) + 2.0 * twist
    if (top - frequency).abs() <= reach { best = Peak { frequency: top, power, distortion } }
  }

  best
}

// Returns the logarithm of `a`'s amplitude over `b`'s, and the angle between them.
fn log_ratio(a: Complex, b: Complex) -> (F64, F64) {
  product = a.times(b.conjugate())
  ((a.power() / b.power()).ln() / 2.0, F64(product.im).atan2(F64(product.re)))
}
