// Every scene. Each draws one random take, plays it, and returns what was wrong with its readings.
#ifndef SCENES_H
#define SCENES_H

#include "stage.h"

typedef Faults Trial(void);

// This kind can be played in any tones.
typedef Faults TrialIn(Tones *tones);

// basic.c
Trial one_note, fading_note, beating_pair, octave_leap, other_leap, ringing_octave, ringing_other,
    other_note, same_note_again, tremolo, empty_room, power_on, clicks_and_noise;

// odd.c
Trial click_on_faded_pair, click_on_pair_in_hiss, dull_leap_from_faded_pair, whistle,
    too_high_after_a_note, knock, dull_bass_again;

// ringing.c
TrialIn run_over_one_string, run_with_open_strings, note_6_db_over_several, soft_note_over_one,
    octave_over_one, down_rast, tremolo_over_one, tremolo_over_several;

// hum.c
Trial soft_note_after_a_rest, late_hum, pair_at_the_pitch_of_hum;
TrialIn note_just_over_hum;

// slides.c
TrialIn slide_over_one, slide_over_several, third_slide, softer_slide, longer_slide, quicker_slide,
    vibrato, note_after_a_slide;

// dying.c
Trial knock_on_first_note, knock_on_later_note, knock_over_a_string, quick_leap,
    leap_from_soft_damping, note_after_soft_damping, plain_leap, hollow_note_again,
    leap_over_strings, beating_pair_again, leap_after_a_phrase;

// slow.c
Trial notes_by_turns, turns_over_a_string, note_after_a_lone_slide, notes_that_start_sharp,
    notes_with_a_vibrato;
TrialIn lone_middle, middle_over_strings;

#endif
