// Decides, frame by frame, whether a note is sounding and what its pitch is.
//
// One frame can't tell a faded note, of which only an overtone is left, from a note an octave up.
// So the tracker chooses the octave when a note is plucked, and then only follows its period.
// It looks again in the first quarter of a second, as the sounds that came with the pluck die away.
//
// Each frame goes through four stages:
// 1. Notice whether anything was struck (tracker/noticing.stet).
// 2. Learn the room, which may drown the sound.
// 3. Find what's sounding over the room (tracker/finding.stet).
// 4. Act on that finding, which moves the needle.

import ./aftermath { Aftermath }
import ./attack { Attack, Onsets, frames_to_settle }
import ./intake { History, rate }
import ./needle { Hz, Needle }
import ./note { Note, faint_misfit, max_slide }
import ./predictor { is_sudden }
import ./proposal { Agreement }
import ./room { Room }
import ./slide { SlideWatch }
import ./sound { Sound }
import ./spectrum { Powers }
import ./strikes { Strikes }
import ./strings { OlderStrings }
import ./wave { Wave, is_within }

part tracker/noticing, tracker/finding

pub type Confidence = F64 where 0.0 <= it <= 1.0
pub data Pitch { hz: Hz, confidence: Confidence }

type State =
  // No note has been read since power-on, or since the last silence.
  | silent
  // The note has been dropped, but there has been no silence since.
  | between_notes
  // The needle stays through the blank after a strike, in case the note goes on.
  | sounding(Needle)

// What a frame turned out to hold.
type Finding =
  // There's only the room, or a note that's above the range.
  | silence
  // There's sound, but no note can be made out in it.
  | no_note
  | new_note(Note)
  // The last note owed its pitch to a sound that has died, and is really this one.
  | corrected_note(Note)
  | same_note(Note)
  // It's the same note, which has come clear of a sound that pulled the needle off it.
  | cleared_note(Note)
  // The note is sliding, and this is where it has got to, if that can be made out.
  | sliding(Note?)
  // This note seems to have been plucked again, and keeps its reading until the stroke is judged.
  | held_over(Note)
  // The last note's period still fits after an attack, but it's too soon to show it.
  | unsure(Note?)

pub type Tracker {
  state: State = :silent,
  // The last note. It's kept in every state, since it may come back out of the noise.
  note: Note? = none,
  // The latest sound, less the string or the hum that's canceled under that note.
  last_heard: Wave = Wave.of([0.0; intake.history_size]),
  room: Room = Room(),
  strings: OlderStrings = OlderStrings(),
  slide: SlideWatch = SlideWatch(),
  agreement: Agreement? = none,
  onsets: Onsets = Onsets(),
  // An onset is looked into in three ways. The attack is for the correlation, which has an answer
  // from 40 ms on. A strike is judged from the spectrum at 90 ms, and the aftermath comes last.
  attack: Attack? = none,
  strikes: Strikes = Strikes(),
  aftermath: Aftermath? = none,
  // Before the first note there's no attack to judge, but a strike has to settle all the same.
  frames_to_wait: Size = 0,
  // Whether the last frame had a pluck, a click or a damping in it, and not just a beat.
  pub readonly is_sudden: Bool = false,
  // Whether a note was chosen afresh in the last frame, as it is after each pluck.
  pub readonly has_begun: Bool = false,
}

pub fn Tracker.new() -> Tracker { Tracker {} }

// Returns the most that the partials which ring under the newest note can have.
pub fn Tracker.older(self) -> spectrum.Powers { @strings.older }

// Returns whether older strings are known to ring under the newest note.
pub fn Tracker.are_ringing(self) -> Bool { @strings.are_ringing }

pub fn Tracker.room_power(self) -> F64 { @room.usual_power() }

// Returns true for one frame, once a strike has turned out to be only a click.
pub fn Tracker.was_click(self) -> Bool { @strings.was_click }

fn Tracker.is_sounding(self) -> Bool { @state is :sounding(_) }

fn Tracker.sounding_note(self) -> Note? {
  if @is_sounding() { @note } else { none }
}

fn Tracker.needle_hz(self) -> F64? {
  if @state is :sounding(it) { it.hz } else { none }
}

// Call this at the end of each frame.
pub fn Tracker.step(edit self, history: History) -> Pitch? {
  // Whatever came before, a window that's 74 dB or more under full scale gets no reading.
  claim if result is not none { Wave.of(history).power > 43.0 }

  whole = Wave.of(history)
  is_struck = @notice_strike(history, whole)

  @room.listen_for_drone(history, if is_struck { none } else { @needle_hz() })
  @room.learn(whole, @is_sounding(), is_struck)
  is_drowned = @room.drowns(whole.power, @is_sounding())
  if is_drowned { @room.listen(history, whole) }

  finding = if is_drowned { Finding.silence } else { @find(history, whole) }

  @has_begun = finding is :new_note(_) | :corrected_note(_)
  @act_on(finding, whole)
}

fn Tracker.act_on(edit self, finding: Finding, whole: Wave) -> Pitch? {
  claim if finding is :silence { result is none }

  @forget_what_ended(finding, whole)
  match finding {
    :new_note(it) | :corrected_note(it) | :same_note(it) | :cleared_note(it) =>
      @move_needle(it, whole)
    :sliding(found) => {
      if edit @state is :sounding(it) { it = it.trusting(whole.power) }
      @move_needle(try found, whole)
    }
    :held_over(it) => @pitch_of(it, whole)
    :unsure(held) => {
      @note = held else @note
      none
    }
    :silence | :no_note => none
  }
}

// This is all that each finding clears.
fn Tracker.forget_what_ended(edit self, finding: Finding, whole: Wave) {
  match finding {
    :silence => {
      (@state, @agreement) = (:silent, none)
      @slide.stop_following()
      @strings.fall_silent()
    }
    :new_note(it) => @make_way_for(it)
    :corrected_note(real) => {
      @make_way_for(real)
      @slide.stop_following()
      @strikes.correct(real)
      @last_heard = whole
    }
    :sliding(found) => {
      @strikes.drop_if_due()
      @strings.slide(found, @strikes.is_pending())
      @agreement = none
      if not @strikes.is_pending() { @attack = none }
      if found is none { @drop_needle() }
    }
    :no_note | :cleared_note(_) => @drop_needle()
    :same_note(_) | :held_over(_) | :unsure(_) => {}
  }
}

fn Tracker.make_way_for(edit self, newest: Note) {
  (@attack, @agreement) = (none, none)
  @drop_needle()
  @slide.start_note(newest)
  @room.start_note()
}

fn Tracker.drop_needle(edit self) {
  if @is_sounding() { @state = :between_notes }
}

fn Tracker.move_needle(edit self, found: Note, whole: Wave) -> Pitch? {
  // A slide can carry a note out of the oud's range.
  hz = try Hz.of(F64(rate) / found.period())
  var steady = if @state is :sounding(it) { it } else { Needle(hz, whole.power) }
  steady.move(hz, whole.power)
  (@state, @note) = (:sounding(steady), found)
  @pitch_of(found, whole)
}

fn Tracker.pitch_of(self, shown: Note, whole: Wave) -> Pitch? {
  :sounding(steady) = @state else return none
  Pitch { hz: steady.hz, confidence: confidence(shown.dip.misfit, @room.share_of(whole.power)) }
}

// `misfit` is the share of the sound that doesn't repeat with the note, and `noise` is the room's.
fn confidence(misfit: F64, noise: F64) -> Confidence {
  // A clean note in a quiet room is sure, and one that's noisy or near the room's level isn't.
  claim if 0.0 <= misfit <= 0.01 and 0.0 <= noise <= 0.01 { result >= 0.96 }
  claim if misfit >= 1.0 / 3.0 or noise >= 1.0 / 3.0 { result == 0.0 }
  claim if 0.0 <= misfit <= 2.0 and 0.0 <= noise <= 1.0 {
    result <= max(1.0 - 3.3 * misfit, 0.0) + 1e-9 and result <= max(1.0 - 3.3 * noise, 0.0) + 1e-9
  }

  // Hum that's close to the note's pitch pulls it without spoiling the fit.
  Confidence.of(1.0 - max(misfit, noise) / faint_misfit) else 0.0
}
