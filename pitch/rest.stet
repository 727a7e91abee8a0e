// Tells when she's resting, so that the room can be heard alone. That there's no reading doesn't
// show it, since a note may be missed. But a string fades from its pluck, and the room doesn't.

// The window takes this many frames to pass over a strike and its click.
const frames_to_pass = 4

// After a strike, it takes this long to tell whether a loud sound is fading. Noise can hide the
// fading of a soft one, so that's given time to die away.
const frames_to_judge = 20
const frames_to_die_away = 150

pub type Rest {
  pub readonly is_under_way: Bool = true,
  // The frames since the last strike, and the sound's power over the latest of them.
  age: Int = frames_to_die_away,
  mean_power: F64 = 0.0,
  // How often an unread sound has lately been over its own mean. The room is about half the time,
  // and a string hardly ever is. This outlasts a strike, so that short breaks add up.
  steadiness: F64 = 0.0,
} where 0 <= age <= frames_to_die_away

pub fn Rest.new() -> Rest { Rest {} }

// Returns whether what's heard between strikes has lately been the room's.
pub fn Rest.is_steady(self) -> Bool { @steadiness > 0.25 }

// Call this on a strike, which may be a pluck, a click or a damping.
pub fn Rest.interrupt(edit self) {
  if @is_under_way { @steadiness = 0.0 }
  (@age, @is_under_way) = (0, false)
}

// Call this on each frame. It returns whether the sound is the room's, as it is all through a rest.
// Between strikes, it may be if it `is_loud` enough to be read, as a fan that has just come on is.
pub fn Rest.listen(edit self, power: F64, is_read: Bool, is_loud: Bool) -> Bool {
  if @is_under_way { return not is_read }

  @age = min(@age + 1, frames_to_die_away)
  if @age <= frames_to_pass { return false }

  @mean_power += (power - @mean_power) * max(1.0 / F64(@age - frames_to_pass), 0.03)
  if is_read or @age < if is_loud { frames_to_judge } else { frames_to_die_away } { return false }

  is_up = power > @mean_power
  @steadiness += ((if is_up { 1.0 } else { 0.0 }) - @steadiness) * 0.02
  is_room = is_up and @is_steady()
  @is_under_way = is_room and @age == frames_to_die_away
  is_room
}
