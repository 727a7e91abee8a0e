// Decides, frame by frame, whether a note is sounding and what its pitch is.
//
// One frame can't tell a faded note, of which only an overtone is left, from a note an octave up.
// So the tracker chooses the octave when a note is plucked, and then only follows its period.
// It looks again in the first quarter of a second, as the sounds that came with the pluck die away.

import ./aftermath { Aftermath }
import ./attack { Attack, Onsets, frames_to_settle }
import ./intake { History, rate }
import ./needle { Hz, Needle }
import ./note { Note, faint_misfit, max_slide }
import ./predictor { is_sudden }
import ./proposal { Agreement }
import ./room { Room }
import ./slide { Motion, SlideWatch }
import ./sound { Sound }
import ./spectrum
import ./strings { Strings }
import ./wave { Wave, is_within }

pub type Confidence = F64 where 0.0 <= it <= 1.0
pub data Pitch { hz: Hz, confidence: Confidence }

pub type Tracker {
  // The last note. It's kept when it sinks into the noise, which it may come out of.
  note: Note? = none,
  // There's a needle for as long as the note is sounding.
  needle: Needle? = none,
  last_heard: Wave = Wave.of([0.0; intake.history_size]),
  room: Room = Room(),
  onsets: Onsets = Onsets(),
  attack: Attack? = none,
  aftermath: Aftermath? = none,
  // Before the first note there's no attack to judge, but a strike has to settle all the same.
  frames_to_wait: Size = 0,
  agreement: Agreement? = none,
  strings: Strings = Strings(),
  slide: SlideWatch = SlideWatch(),
  // Whether the sound has sunk into the room at any time since a note was last read.
  has_fallen_silent: Bool = true,
  // Whether the last frame had a pluck, a click or a damping in it, and not just a beat.
  pub readonly is_sudden: Bool = false,
  // Whether a note was chosen afresh in the last frame, as it is after each pluck.
  pub readonly has_begun: Bool = false,
}

pub fn Tracker.new() -> Tracker { Tracker {} }

// Returns the most that the partials which ring under the newest note can have.
pub fn Tracker.older(self) -> spectrum.Powers { @strings.older }

// Returns whether older strings are known to ring under the newest note.
pub fn Tracker.are_ringing(self) -> Bool { @strings.are_ringing }

pub fn Tracker.room_power(self) -> F64 { @room.usual_power() }

// Returns true for one frame, once a strike has turned out to be only a click.
pub fn Tracker.was_click(self) -> Bool { @strings.was_click }

// Call this at the end of each frame.
pub fn Tracker.step(edit self, history: History) -> Pitch? {
  // Whatever came before, a window that's 74 dB or more under full scale gets no reading.
  claim if result is not none { Wave.of(history).power > 43.0 }

  whole = Wave.of(history)
  @has_begun = false
  is_struck = @watch_for_attack(history)
  heard = @without_ringing(history, whole)
  @watch_aftermath(history, whole, is_struck)
  @last_heard = heard
  @watch_for_end(heard)
  @room.listen_for_drone(history, if is_struck { none } else { @needle?.hz })
  @room.learn(whole, @needle is not none, is_struck)
  if @room.drowns(whole.power, @needle is not none) {
    @room.listen(history, whole)
    @fall_silent()
    return none
  }

  // A note that's above the range repeats at periods within it, which may be the last note's.
  if @attack is some(strike) and strike.has_left_range(whole) {
    if edit @note is some(last) { last.has_ended = true }
    @fall_silent()
    return none
  }

  // Every way to a reading passes here. Saying so spares the prover a long search.
  prove Wave.of(history).power > 43.0

  noise = @room.share_of(whole.power)
  sound = Sound { history, whole, noise }
  held = @note?.follow(heard, hiss: if @room.has_pitch() { 0.0 } else { noise })
  if @watch_for_slide(sound) is :sliding { return @read_slide(sound, held) }

  if @strings.is_due() {
    verdict = @strings.judge(sound, @propose(sound, heard, held))
    if @strings.was_click and edit @aftermath is some(it) { it.mark_click() }
    match verdict {
      :uncontested => {}
      :newest(newest) => return @begin(newest, whole)
      :no_note => (@attack, @needle) = (none, none)
    }
  }

  if @strings.seek(sound) is some(lost) { return @begin(lost, whole) }

  if @needle is not none and @attack is none and @note is some(last) {
    followed = if last.crowd is some(crowd) {
      note.among(crowd, spectrum.of(history), last.period())
    } else {
      held
    }

    if @strings.notice_spoiled(followed, noise) {
      @attack = Attack(heard, last)
    } else if followed is some(same) {
      return @go_on(sound, same)
    }
  }

  found = @propose(sound, heard, held)
  is_admitted =
    found is some(it) and not @may_be_room(held, noise) and @strings.admit(it, history, noise)
  is_astray = found is some(it) and @slide.rules_out(it)
  @agreement = found.map(it => Agreement(it, @agreement))
  if @agreement?.is_reached() == true and is_admitted and not is_astray and @frames_to_wait == 0 {
    return @begin(try found, whole)
  }

  // A note that's plucked again is out of step with itself for a moment, and hasn't ended.
  if @attack is none { @needle = none }
  if @needle is none { return none }

  // Among ringing strings, measuring a stroke takes as long as a tremolo's lasts. So a note that's
  // plucked again keeps its last reading until then.
  if @strings.may_hold() and @attack is some(strike) and strike.has_kept_note(heard) {
    return @show(try @needle, strike.earlier, whole)
  }

  // Until an attack has been judged, the period can't be trusted, and the octave may be stale.
  same = try held
  @note = same
  is_same = is_admitted and is_within((try found).period(), same.period(), max_slide)
  if is_same { @sound(same, whole) } else { none }
}

fn Tracker.fall_silent(edit self) {
  @strings.fall_silent()
  @slide.stop_following()
  (@needle, @agreement, @has_fallen_silent) = (none, none, true)
}

// Returns whether anything was struck in this frame, however faintly.
fn Tracker.watch_for_attack(edit self, history: History) -> Bool {
  last = @note else {
    @is_sudden = is_sudden(history)
    @frames_to_wait = if @is_sudden { frames_to_settle } else { max(@frames_to_wait - 1, 0) }
    return @is_sudden
  }

  @attack = @attack?.aged()
  noticed = @onsets.listen(
    history,
    last,
    @last_heard.power,
    is_sounding: @needle is not none,
    is_ringing: @strings.are_ringing,
    may_be_sliding: @slide.is_following() or @strings.is_struck(),
  )

  @is_sudden = @onsets.is_sudden
  onset = @strings.in_turn(noticed, @onsets.errors.is_aftershock())
  if onset is :struck { @attack = @attack?.renewed() else Attack(@last_heard, last) }
  @strings.watch(history, if @is_knock_dying() { :steady } else { onset }, @sounding())
  if edit @attack is some(strike) {
    strike.measure_change(history)
    strike.listen_for_click(history, @room.usual_power())
    @strings.mark_strike(strike.is_click)
  }

  noticed is not :steady
}

fn Tracker.sounding(self) -> Note? {
  if @needle is none { none } else { @note }
}

// A knock breaks with its note as it dies, but it's no surprise to the predictor, and no damping.
fn Tracker.is_knock_dying(self) -> Bool { not @is_sudden and @aftermath?.is_opening() == true }

fn Tracker.watch_aftermath(edit self, history: History, whole: Wave, is_struck: Bool) {
  if edit @aftermath is some(it) and not it.listen(whole) { @aftermath = none }

  // One pluck is often noticed in several frames running.
  if is_struck and @aftermath?.is_settled() != false and not @is_knock_dying() {
    older = spectrum.mean_square(@strings.older)
    @aftermath = Aftermath(Wave.just_before(history), @sounding(), older, @aftermath)
  }
}

// A note that has sunk into the room may come out of it, but not if a strike put it there. Nor is
// it the sound that a strike has brought out of the room. Beside a fan it's kept all the same,
// since a thin note that was found afresh would often read an octave high.
fn Tracker.watch_for_end(edit self, heard: Wave) {
  strike = @attack else return
  edit last = @note else return
  if @has_fallen_silent and not @room.has_pitch() and strike.has_changed_level(heard) {
    last.has_ended = true
  }
}

fn Tracker.watch_for_slide(edit self, sound: Sound) -> Motion {
  last = @note else return :still
  errors = @onsets.errors
  @slide.look_for_start(sound, last, @needle?.hz, @strings, errors, has_attack: @attack is not none)
  @slide.follow(sound, last, @strings, errors)
}

fn Tracker.read_slide(edit self, sound: Sound, held: Note?) -> Pitch? {
  whole = sound.whole
  found = @slide.measure(sound, held, @strings)
  @strings.slide(found)
  @agreement = none
  if not @strings.is_struck() { @attack = none }
  @needle = if found is none { none } else { @needle?.trusting(whole.power) }
  @sound(try found, whole)
}

// Cancels the string that rings under the note, or else the hum, if that makes the note cleaner.
fn Tracker.without_ringing(edit self, history: History, whole: Wave) -> Wave {
  edit last = @note else return whole

  // An attack compares the sound with how it was, so the two have to be filtered alike.
  if @attack is not none { return Wave.without(history, last.ringing else return whole) }

  ringing = last.ringing else @room.hum else return whole
  rest = Wave.without(history, ringing)
  is_cleaner = rest.misfit_at(last.dip.period) < whole.misfit_at(last.dip.period)
  last.ringing = if is_cleaner { ringing } else { none }
  if is_cleaner { rest } else { whole }
}

fn Tracker.propose(self, sound: Sound, heard: Wave, held: Note?) -> Note? {
  match @attack {
    some(attack) => proposal.after_attack(attack, sound, heard, held, @room)
    none => proposal.without_attack(@note, sound, heard, held, @room)
  }
}

// Returns whether a note that's found now may be the room's, or where the room repeats together
// with a fading note. It may if it's neither the last note nor a new pluck, and is within 27 dB of
// the room.
fn Tracker.may_be_room(self, held: Note?, noise: F64) -> Bool {
  not @has_fallen_silent and held is none and @attack is none and noise > 0.002
}

// Reads the `same` note as in the last frame, unless it owed its pitch to a sound that has died.
fn Tracker.go_on(edit self, sound: Sound, same: Note) -> Pitch? {
  whole = sound.whole
  if @second_look(sound, same) is some(real) {
    @strings.correct(real)
    @slide.stop_following()
    @last_heard = whole
    return @begin(real, whole)
  }

  // The needle would take another tenth of a second to come back from a pull of 7 cents or more.
  is_pulled = @needle is some(it) and not is_within(it.hz, F64(rate) / same.period(), 0.004)
  if is_pulled and @aftermath?.has_cleared(whole, same) == true { @needle = none }
  @sound(same, whole)
}

fn Tracker.second_look(edit self, sound: Sound, shown: Note) -> Note? {
  Sound { whole, noise, .. } = sound
  if edit @aftermath is some(it) {
    if not @strings.are_ringing and it.thin_note(whole, shown, noise) is some(thin) { return thin }
    if it.higher_note(whole, shown, noise) is some(higher) { return higher }
  }

  @strings.doubt?.higher_note(sound, shown, @strings.older)
}

fn Tracker.begin(edit self, found: Note, whole: Wave) -> Pitch? {
  (@attack, @agreement, @needle) = (none, none, none)
  @slide.start_note(found)
  @has_begun = true
  @room.start_note()
  @sound(found, whole)
}

fn Tracker.sound(edit self, sounding: Note, whole: Wave) -> Pitch? {
  // A slide can carry a note out of the oud's range.
  hz = try Hz.of(F64(rate) / sounding.period())
  var steady = @needle else Needle(hz, whole.power)
  steady.move(hz, whole.power)
  (@note, @needle, @has_fallen_silent) = (sounding, steady, false)
  @show(steady, sounding, whole)
}

fn Tracker.show(self, steady: Needle, sounding: Note, whole: Wave) -> Pitch {
  Pitch { hz: steady.hz, confidence: confidence(sounding.dip.misfit, @room.share_of(whole.power)) }
}

// `misfit` is the share of the sound that doesn't repeat with the note, and `noise` is the room's.
fn confidence(misfit: F64, noise: F64) -> Confidence {
  // A clean note in a quiet room is sure, and one that's noisy or near the room's level isn't.
  claim if 0.0 <= misfit <= 0.01 and 0.0 <= noise <= 0.01 { result >= 0.96 }
  claim if misfit >= 1.0 / 3.0 or noise >= 1.0 / 3.0 { result == 0.0 }
  claim if 0.0 <= misfit <= 2.0 and 0.0 <= noise <= 1.0 {
    result <= max(1.0 - 3.3 * misfit, 0.0) + 1e-9 and result <= max(1.0 - 3.3 * noise, 0.0) + 1e-9
  }

  // Hum that's close to the note's pitch pulls it without spoiling the fit.
  Confidence.of(1.0 - max(misfit, noise) / faint_misfit) else 0.0
}
