// A frame's first stage, which notices a pluck, a click or a damping, and starts to watch what
// comes of it.

part of tracker

// Returns whether anything was struck in this frame, however faintly. It leaves this frame's sound
// in `last_heard`.
fn Tracker.notice_strike(edit self, history: History, whole: Wave) -> Bool {
  is_struck = @watch_for_attack(history)
  @watch_aftermath(history, whole, is_struck)
  @last_heard = @without_ringing(history, whole)
  @watch_for_end()
  is_struck
}

fn Tracker.watch_for_attack(edit self, history: History) -> Bool {
  last = @note else {
    @is_sudden = is_sudden(history)
    @frames_to_wait = if @is_sudden { frames_to_settle } else { max(@frames_to_wait - 1, 0) }
    return @is_sudden
  }

  @attack = @attack?.aged()
  noticed = @onsets.listen(
    history,
    last,
    @last_heard.power,
    is_sounding: @is_sounding(),
    is_ringing: @strings.are_ringing,
    may_be_sliding: @slide.is_following() or @strikes.is_pending(),
  )

  @is_sudden = @onsets.is_sudden
  onset = @strikes.put_in_turn(noticed, @onsets.errors.is_aftershock(), @strings.are_ringing)
  if onset is :struck { @attack = @attack?.renewed() else Attack(@last_heard, last) }
  @strikes.watch(history, if @is_knock_dying() { :steady } else { onset }, @sounding_note())
  @strings.step(@strikes.pending)
  if edit @attack is some(attack) {
    attack.measure_change(history)
    attack.listen_for_click(history, @room.usual_power())
    @strikes.mark_click(attack.is_click)
  }

  noticed is not :steady
}

// A knock breaks with its note as it dies, but it's no surprise to the predictor, and no damping.
fn Tracker.is_knock_dying(self) -> Bool { not @is_sudden and @aftermath?.is_opening() == true }

fn Tracker.watch_aftermath(edit self, history: History, whole: Wave, is_struck: Bool) {
  if edit @aftermath is some(it) and not it.listen(whole) { @aftermath = none }

  // One pluck is often noticed in several frames running.
  if is_struck and @aftermath?.is_settled() != false and not @is_knock_dying() {
    older = spectrum.mean_square(@strings.older)
    @aftermath = Aftermath(Wave.just_before(history), @sounding_note(), older, @aftermath)
  }
}

// A note that has sunk into the room may come out of it, but not if a strike put it there. Nor is
// it the sound that a strike has brought out of the room. Beside a fan it's kept all the same,
// since a thin note that was found afresh would often read an octave high.
fn Tracker.watch_for_end(edit self) {
  attack = @attack else return
  edit last = @note else return
  if @state is :silent and not @room.has_pitch() and attack.has_changed_level(@last_heard) {
    last.has_ended = true
  }
}

// Cancels the string that rings under the note, or else the hum, if that makes the note cleaner.
fn Tracker.without_ringing(edit self, history: History, whole: Wave) -> Wave {
  edit last = @note else return whole

  // An attack compares the sound with how it was, so the two have to be filtered alike.
  if @attack is not none { return Wave.without(history, last.ringing else return whole) }

  ringing = last.ringing else @room.hum else return whole
  rest = Wave.without(history, ringing)
  is_cleaner = rest.misfit_at(last.dip.period) < whole.misfit_at(last.dip.period)
  last.ringing = if is_cleaner { ringing } else { none }
  if is_cleaner { rest } else { whole }
}
