// When a note gets a second look, as a knock, a damped note or an echo dies away under it.
//
// There are two ways to look. An Aftermath uses the correlation, and is asked first. A Doubt uses
// the spectrum, which can see between ringing strings. Every time here is in frames from the
// strike.

import ./forecast { frames_ahead }

// The correlation's looks begin just after the strike's verdict. The spectrum's wait until most of
// its window is new since then.
pub const first_by_correlation = frames_ahead + 1
pub const first_by_spectrum = frames_ahead + 6

// The answer is due by 250 ms.
pub const due = 24

// The spectrum is only taken on every other frame. The correlation gives a few frames more to a
// sound that leaves no trace at all.
pub const last_by_spectrum = 25
pub const last_by_correlation = 30

pub fn is_time_for_spectrum(age: Int) -> Bool {
  first_by_spectrum <= age <= last_by_spectrum and (age - first_by_spectrum) % 2 == 0
}
