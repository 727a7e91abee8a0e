// A frame's third stage, which finds what's sounding over the room.
//
// `held` is always the last note where the correlation has followed it to, if it still fits.

part of tracker

fn Tracker.find(edit self, history: History, whole: Wave) -> Finding {
  // A note that's above the range repeats at periods within it, which may be the last note's.
  if @attack is some(attack) and attack.has_left_range(whole) {
    if edit @note is some(last) { last.has_ended = true }
    return :silence
  }

  sound = Sound { history, whole, noise: @room.share_of(whole.power) }
  held = @note?.follow(@last_heard, hiss: if @room.has_pitch() { 0.0 } else { sound.noise })

  // The first of these that has an answer decides, and the rest don't run.
  @follow_slide(sound, held)
    else @judge_strike(sound, held)
    else @seek_lost_note(sound)
    else @follow_note(sound, held)
    else @look_afresh(sound, held)
}

fn Tracker.follow_slide(edit self, sound: Sound, held: Note?) -> Finding? {
  (last, errors) = (try @note, @onsets.errors)
  @slide.look_for_start(sound, last, @needle_hz(), @strikes, @strings, errors, @attack is not none)
  match @slide.follow(sound, last, @strikes, @strings, errors) {
    :sliding => :sliding(@slide.measure(sound, held, @strings))
    :still => none
  }
}

fn Tracker.judge_strike(edit self, sound: Sound, held: Note?) -> Finding? {
  if not @strikes.is_due() { return none }

  verdict = @strings.judge(try @strikes.pending, sound, @propose(sound, held))
  @strikes.drop_if_due()
  if @strings.was_click and edit @aftermath is some(it) { it.mark_click() }
  match verdict {
    :alone | :uncontested => none
    :newest(it) | :left(it) => :new_note(it)
    :lost(_) | :phantom => {
      @attack = none
      @drop_needle()
      none
    }
  }
}

fn Tracker.seek_lost_note(edit self, sound: Sound) -> Finding? {
  :new_note(try @strings.seek(sound, @strikes.frames_since_last))
}

// Follows a note that's sounding, for as long as there's no attack on it.
fn Tracker.follow_note(edit self, sound: Sound, held: Note?) -> Finding? {
  if @attack is not none { return none }

  last = try @sounding_note()
  followed = if last.crowd is some(crowd) {
    note.among(crowd, spectrum.of(sound.history), last.period())
  } else {
    held
  }

  if @strings.are_ringing and @strikes.has_spoiled(followed, sound.noise) {
    @strikes.mark_broken()
    @attack = Attack(@last_heard, last)
    return none
  }

  same = try followed
  if @second_look(sound, same) is some(real) { return :corrected_note(real) }

  // The needle would take another tenth of a second to come back from a pull of 7 cents or more.
  is_pulled = @needle_hz() is some(hz) and not is_within(hz, F64(rate) / same.period(), 0.004)
  has_cleared = is_pulled and @aftermath?.has_cleared(sound.whole, same) == true
  if has_cleared { :cleared_note(same) } else { :same_note(same) }
}

// Returns the note that's really sounding, if the one that's `shown` was a dying sound's.
fn Tracker.second_look(edit self, sound: Sound, shown: Note) -> Note? {
  Sound { whole, noise, .. } = sound
  if edit @aftermath is some(it) {
    if not @strings.are_ringing and it.thin_note(whole, shown, noise) is some(thin) { return thin }
    if it.higher_note(whole, shown, noise) is some(higher) { return higher }
  }

  @strings.doubt?.higher_note(sound, shown, @strings.older)
}

// Looks for a note with the correlation, when there's none to follow or it has been attacked.
fn Tracker.look_afresh(edit self, sound: Sound, held: Note?) -> Finding {
  found = @propose(sound, held)
  @agreement = found.map(it => Agreement(it, @agreement))
  proposed = found else return @meanwhile(held, none)
  if @may_be_room(held, sound.noise) or not @strings.admits(proposed, @strikes.pending, sound) {
    return @meanwhile(held, none)
  }

  if @strikes.is_pending() { @strings.listen_under(proposed) }
  if @may_begin(proposed) { :new_note(proposed) } else { @meanwhile(held, proposed) }
}

fn Tracker.propose(self, sound: Sound, held: Note?) -> Note? {
  match @attack {
    some(attack) => proposal.after_attack(attack, sound, @last_heard, held, @room)
    none => proposal.without_attack(@note, sound, @last_heard, held, @room)
  }
}

// Returns whether a note that's found now may be the room's, or where the room repeats together
// with a fading note. It may if it's neither the last note nor a new pluck, and is within 27 dB of
// the room.
fn Tracker.may_be_room(self, held: Note?, noise: F64) -> Bool {
  @state is not :silent and held is none and @attack is none and noise > 0.002
}

fn Tracker.may_begin(self, found: Note) -> Bool {
  @agreement?.is_reached() == true and @frames_to_wait == 0 and not @slide.rules_out(found)
}

// Says what there is to show until a new note can begin.
fn Tracker.meanwhile(self, held: Note?, admitted: Note?) -> Finding {
  // A note that's plucked again is out of step with itself for a moment, and hasn't ended.
  attack = @attack else return :no_note
  if not @is_sounding() { return :no_note }

  // Among ringing strings, measuring a stroke takes as long as a tremolo's lasts.
  may_hold = @strings.are_ringing and @strikes.may_hold()
  if may_hold and attack.has_kept_note(@last_heard) { return :held_over(attack.earlier) }

  // Until an attack has been judged, the period can't be trusted, and the octave may be stale.
  same = held else return :unsure(none)
  is_same = admitted is some(it) and is_within(it.period(), same.period(), max_slide)
  if is_same { :same_note(same) } else { :unsure(same) }
}
