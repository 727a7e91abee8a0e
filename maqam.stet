// Finds the degree of a maqam that a pitch is nearest to.

must not panic

// An interval, where 1,200 cents make an octave. Ten octaves cover all that a person can hear.
pub type Cents = F64 where -12_000.0 <= it <= 12_000.0

// Distances are compared in whole hundredths of a cent, so that two entries that are exactly an
// octave apart always tie, and rounding can't make the needle flicker between them.
type Fine = Int where -1_200_000 <= it <= 1_200_000

const fine_octave = 120_000

// Where a pitch lies in a scale: `cents` above the entry `degree`, moved up by `octave` octaves.
pub data Place { degree: Size, octave: Int, cents: F64 }

pub fn is_degree(cents: F64) -> Bool { -12_000.0 <= cents <= 12_000.0 }

// Says that `pitch` is `cents` sharp of the entry `index`, moved up by `shift` octaves, and that no
// entry is nearer in any octave. Both hold to a fiftieth of a cent.
pub spec fn is_nearest(pitch: F64, degrees: [F64], index: Int, shift: Int, cents: F64) -> Bool {
  0 <= index < degrees.size
    and -20 <= shift <= 20
    and (degrees[index] + 1200.0 * F64(shift) + cents - pitch).abs() <= 0.02
    and every degree in degrees {
      every octave in -20..=20 {
        cents.abs() <= (pitch - (degree + 1200.0 * F64(octave))).abs() + 0.02
      }
    }
}

// Says that no entry before `index` is as near to `pitch`, in any octave, as `index` is when it's
// moved up by `shift` octaves. Each is first rounded to a hundredth of a cent.
pub spec fn wins_any_tie(pitch: F64, degrees: [F64], index: Int, shift: Int) -> Bool {
  0 <= index < degrees.size and every earlier in 0..index {
    every octave in -20..=20 {
      distance(pitch, degrees[index], shift) < distance(pitch, degrees[earlier], octave)
    }
  }
}

spec fn distance(pitch: F64, degree: F64, octave: Int) -> Int {
  (hundredths(pitch) - hundredths(degree) - 120_000 * octave).abs()
}

spec fn hundredths(cents: F64) -> Int { (cents * 100.0).round().to_int() else 0 }

// `pitch` and `degrees` are in cents above the tonic. Of two that are as near, the earlier wins.
pub fn place(pitch: Cents, degrees: [F64]) -> Place {
  proved require not degrees.is_empty()
  proved require every degree in degrees { is_degree(degree) }

  claim is_nearest(pitch, degrees, result.degree, result.octave, result.cents)
  claim wins_any_tie(pitch, degrees, result.degree, result.octave)

  heard = to_fine(pitch)
  best = first_nearest(heard, degrees)
  target = to_fine(degrees[best])
  gap = offset(heard, target)
  prove every degree in degrees {
    every octave in -20..=20 {
      (F64(gap) / 100.0).abs() <= (pitch - (degree + 1200.0 * F64(octave))).abs() + 0.02
    }
  } by {
    no_octave_is_nearer(pitch, degree, octave, gap)
  }

  prove every earlier in 0..best {
    every octave in -20..=20 {
      distance(pitch, degrees[best], octaves(heard, target))
        < distance(pitch, degrees[earlier], octave)
    }
  } by {
    no_octave_is_as_near(pitch, degrees[best], degrees[earlier], octave)
  }

  Place { degree: best, octave: octaves(heard, target), cents: F64(gap) / 100.0 }
}

// Says that `cents` leads from `degree`, moved up by `shift` octaves, to `pitch`, to a fiftieth of
// a cent, and that sharp is never flat.
pub spec fn is_distance(pitch: F64, degree: F64, shift: Int, cents: F64) -> Bool {
  target = degree + 1200.0 * F64(shift)
  (target + cents - pitch).abs() <= 0.02
    and (if pitch > target { cents >= 0.0 })
    and (if pitch < target { cents <= 0.0 })
}

// Returns how sharp `pitch` is of this degree, whether or not another is nearer.
pub fn cents_from(pitch: Cents, degree: Cents, octave: Int) -> F64 {
  proved require -20 <= octave <= 20

  claim is_distance(pitch, degree, octave, result)

  pitch - (degree + 1200.0 * F64(octave))
}

fn first_nearest(heard: Fine, degrees: [F64]) -> Size {
  proved require not degrees.is_empty()
  proved require every degree in degrees { is_degree(degree) }

  claim result < degrees.size
  claim every degree in degrees { gap_to(heard, degrees[result]) <= gap_to(heard, degree) }
  claim every earlier in 0..result {
    gap_to(heard, degrees[result]) < gap_to(heard, degrees[earlier])
  }

  var best = 0
  for index in 1..degrees.size {
    if gap_to(heard, degrees[index]) < gap_to(heard, degrees[best]) { best = index }
  }

  best
}

fn gap_to(heard: Fine, degree: Cents) -> Int { offset(heard, to_fine(degree)).abs() }

proof fn no_octave_is_as_near(pitch: Cents, winner: Cents, other: Cents, octave: Int) {
  require -20 <= octave <= 20, gap_to(to_fine(pitch), winner) < gap_to(to_fine(pitch), other)

  claim distance(pitch, winner, octaves(to_fine(pitch), to_fine(winner)))
    < distance(pitch, other, octave)

  offset_is_least(to_fine(pitch), to_fine(other), octave)
}

proof fn offset_is_least(heard: Fine, target: Fine, octave: Int) {
  claim offset(heard, target).abs() <= (heard - target - fine_octave * octave).abs()
}

proof fn no_octave_is_nearer(pitch: Cents, degree: Cents, octave: Int, gap: Int) {
  require -20 <= octave <= 20, gap.abs() <= offset(to_fine(pitch), to_fine(degree)).abs()

  claim (F64(gap) / 100.0).abs() <= (pitch - (degree + 1200.0 * F64(octave))).abs() + 0.02

  holds_in_cents(pitch, degree, to_fine(pitch), to_fine(degree), octave, gap)
}

proof fn holds_in_cents(
  pitch: Cents,
  degree: Cents,
  heard: Fine,
  target: Fine,
  octave: Int,
  gap: Int,
) {
  require -20 <= octave <= 20, -60_000 <= gap <= 60_000
  require (F64(heard) / 100.0 - pitch).abs() <= 0.006, (F64(target) / 100.0 - degree).abs() <= 0.006
  require gap.abs() <= (heard - target - fine_octave * octave).abs()

  claim (F64(gap) / 100.0).abs() <= (pitch - (degree + 1200.0 * F64(octave))).abs() + 0.02
}

fn to_fine(cents: Cents) -> Fine {
  claim (F64(result) / 100.0 - cents).abs() <= 0.006
  claim result == hundredths(cents)

  (cents * 100.0).round().to_int(-1_200_000, 1_200_000) else panic("Cents is within Fine's range")
}

// Returns how many octaves to move `degree` up, to bring it nearest to `pitch`.
fn octaves(pitch: Fine, degree: Fine) -> Int {
  (pitch - degree + fine_octave / 2).floor_div(fine_octave)
}

fn offset(pitch: Fine, degree: Fine) -> Int {
  pitch - degree - fine_octave * octaves(pitch, degree)
}
