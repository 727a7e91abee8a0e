// Learns how loud the room is. Mains hum repeats as exactly as a string does, so only its being
// there all the time tells the two apart. Each level here is a mean square, or power.

import ./drone { Drone }
import ./hints { Hints }
import ./intake { History, frame_size, rate }
import ./rest { Rest }
import ./wave { Lag, Wave, energy_of, subtract_earlier, window }

// The room is never taken to be quieter than 78 dB under full scale, or louder than 37 dB under.
// So anything above 28 dB under is always listened to, however long it goes on.
const quietest = 16.0
const loudest = 200_000.0
pub const beyond_any_room = 8.0 * loudest
type Level = F64 where quietest <= it <= loudest

// The first two frames, which hold a whole cycle of any hum, are taken for the room. But she may be
// playing already, so they aren't if the sound is above 40 dB under full scale by the time that it
// has filled the window.
const frames_to_wake = 3
const loudest_at_first = 100_000.0

// Those frames may catch a fan at its ebb, so for the first second the estimate rises faster.
const frames_to_learn = 100

// No string rings for longer than this, which is 10 s.
const longest_note = 1000

// Until this frame, the room's arrival at power-on seems to be a strike.
const frames_to_arrive = 7

// No fan ebbs by 9 dB for this long.
const frames_of_hush = 30

// The estimate falls no faster once the sound has been under it for this long.
const longest_ebb = 1000

const mains_periods: [Lag; 2] = [F64(rate) / 50.0, F64(rate) / 60.0]

pub type Room {
  power: Level = quietest,
  // The period of the mains, if their hum is most of what the room sounds like.
  pub readonly hum: Lag? = none,
  // How badly the room repeats at its best period, on average. Hiss has about 0.75.
  misfit: F64 = 0.0,
  rest: Rest = Rest(),
  hints: Hints = Hints(),
  drone: Drone = Drone(),
  frames_awake: Int = 0,
  frames_of_note: Int = 0,
  frames_of_ebb: Int = 0,
}
  where 0 <= frames_awake <= frames_to_learn,
    0 <= frames_of_note <= longest_note,
    0 <= frames_of_ebb <= longest_ebb

pub fn Room.new() -> Room { Room {} }

// Returns whether the room has a pitch besides the mains', as a fan has and hiss hasn't.
pub fn Room.has_pitch(self) -> Bool { @misfit < 0.5 }

// A note has to stand 9 dB above the room's swells to begin, and 6 dB above its usual level to go
// on. In a room with a pitch, it needs 9 dB more to begin until there's been time to hear a swell.
pub fn Room.drowns(self, power: F64, is_sounding: Bool) -> Bool {
  // However quiet the room is, it drowns what's 74 dB or more under full scale.
  claim result or power > 43.0

  if is_sounding { return not (power > 4.0 * @usual_power()) }
  may_swell = @has_pitch() and @frames_awake < frames_to_learn
  not (power > @power * if may_swell { 64.0 } else { 8.0 })
}

// The estimate is of the room's swells, which even in steady hiss are a little over its mean.
pub fn Room.usual_power(self) -> F64 { 0.7 * @power }

// Returns how much of a sound of this power is the room's.
pub fn Room.share_of(self, power: F64) -> F64 { @usual_power() / power }

pub fn Room.start_note(edit self) { @frames_of_note = 0 }

// Call this on a frame that has no reading. A note's tail would hide the hum, so that's only
// listened for in a rest.
pub fn Room.listen(edit self, history: History, whole: Wave) {
  if @rest.is_under_way { @listen_for_hum(history, whole.power) }
  @listen_for_pitch(history, whole)
}

// Once the room's level is known, anything louder is left out, since it may be the tail of a note.
fn Room.listen_for_pitch(edit self, history: History, whole: Wave) {
  is_learned = @frames_awake == frames_to_learn
  if is_learned and whole.power > @usual_power() { return }

  // Canceling the mains leaves only hiss if they're the room's pitch, but leaves some of a fan.
  left = if @hum is some(period) { Wave.without(history, period) } else { whole }
  @misfit += (left.least_misfit() - @misfit) * if is_learned { 0.02 } else { 0.15 }
}

fn Room.listen_for_hum(edit self, history: History, power: F64) {
  if power > 2.0 * @power { return }

  @hum = none
  var canceled = [F32(0); 2 * frame_size], least = power / 2.0
  for period in mains_periods {
    subtract_earlier(history, period, edit canceled)
    left = energy_of(canceled) / F64(canceled.size)
    if left < least { (@hum, least) = (period, left) }
  }
}

// Call this on each frame. The estimate is held while she plays, since nothing would then put right
// an error in it, and the least that each note added would build up.
pub fn Room.learn(edit self, whole: Wave, is_sounding: Bool, is_struck: Bool) {
  power = whole.power
  if @frames_awake < frames_to_wake {
    if @frames_awake == 1 {
      @power = Level.of(power * F64(window) / F64(2 * frame_size)) else quietest
    }

    if power > loudest_at_first { @power = quietest }
    @frames_awake += 1
    return
  }

  @frames_awake = min(@frames_awake + 1, frames_to_learn)

  // Hints are measured against the room's own ways, which take a moment to learn.
  is_hinted = @hints.listen(whole) and @frames_awake == frames_to_learn
  if is_hinted or (is_struck and @frames_awake >= frames_to_arrive) { @rest.interrupt() }

  may_be_note = is_sounding and @frames_of_note < longest_note
  if may_be_note { @frames_of_note += 1 }

  // Once a louder room is being learned, that goes on until it's well clear of being read.
  is_loud = not @drowns(power, is_sounding) or (@rest.is_steady() and power > 4.0 * @power)
  is_room = @rest.listen(power, is_read: may_be_note, is_loud)
  is_swell = is_room and power >= @power
  @fall_in_ebb(power)
  if is_swell { @rise() }
}

// Call this on each frame, with the pitch that's being read unless something has been struck. Hum
// that was missed at power-on, or came on later, is learned this way even if she never rests.
pub fn Room.listen_for_drone(edit self, history: History, hz: F64?) {
  power = @drone.listen(history, hz) else return
  if power > 2.0 * loudest { return }

  // Within a window, hum's power ripples about its mean.
  @power = Level.of(1.2 * power) else loudest
  @listen_for_hum(history, power)
}

// The estimate rises by 4 dB a second, so that passing sounds hardly move it. Between strikes it
// has fewer chances to, so it takes larger steps.
fn Room.rise(edit self) {
  step = if not @rest.is_under_way {
    1.04
  } else if @frames_awake < frames_to_learn {
    1.05
  } else {
    1.01
  }

  @power = Level.of(@power * step) else loudest
}

// Noise in a narrow band has a pitch, and swells and ebbs by far more than 9 dB. So the estimate
// has to stay up through an ebb, and falls faster the longer that lasts: by 1 dB in half a second,
// and 17 dB in two. Between her notes, it takes a hush to show that the room has gone quiet.
fn Room.fall_in_ebb(edit self, power: F64) {
  is_ebb = power < if @rest.is_under_way { @power } else { @power / 8.0 }
  @frames_of_ebb = if is_ebb { min(@frames_of_ebb + 1, longest_ebb) } else { 0 }
  if @rest.is_under_way or @frames_of_ebb >= frames_of_hush {
    @power = Level.of(@power * (1.0 - 0.0002 * F64(@frames_of_ebb))) else quietest
  }
}
