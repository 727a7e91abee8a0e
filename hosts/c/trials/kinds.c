#include "kinds.h"

static const Kind basic_kinds[] = {
    {"one note", .play = one_note},
    {"a fading note", .play = fading_note},
    {"a leap that isn't an octave", .play = other_leap},
    {"a note over a ringing string", .play = ringing_other},
    {"a tremolo", .play = tremolo},
    {"clicks and noise", .play = clicks_and_noise},
    {"a beating pair", .play = beating_pair},
    {"an octave leap", .play = octave_leap},
    {"an octave over a ringing string", .play = ringing_octave},
    {"the same note again", .play = same_note_again},
    {"a run over one open string", .play_in = run_over_one_string, plain},
    {"a run with open strings", .play_in = run_with_open_strings, plain},
    {"a note 6 dB over several strings", .play_in = note_6_db_over_several, plain},
    {"a leap after a phrase", .play = leap_after_a_phrase, .may_have = {[older_note] = 1}},
    {0},
};

// A thin note may have nearly all of its odd power in one partial, which an older string can hide.
static const Kind thin_kinds[] = {
    {"down Rast, thin", .play_in = down_rast, thin, {[blank] = 1}},
    {"down Rast on pairs", .play_in = down_rast, paired},
    {"a soft note over one string", .play_in = soft_note_over_one, plain},
    {"a soft thin note over one string", .play_in = soft_note_over_one, thin,
     {[octave_high] = 2, [overtone] = 1}},
    {"a soft pair over one pair", .play_in = soft_note_over_one, paired,
     {[blank] = 1, [older_note] = 1}},
    {"any tones over one string", .play_in = run_over_one_string, any_tone,
     {[blurred] = 1, [octave_high] = 3}},
    {"any tones with open strings", .play_in = run_with_open_strings, any_tone,
     {[blurred] = 1, [older_note] = 1, [octave_high] = 2}},
    {"any tone 6 dB over several", .play_in = note_6_db_over_several, any_tone,
     {[older_note] = 1, [octave_high] = 5, [overtone] = 3}},
    {"an octave over a ringing pair", .play_in = octave_over_one, paired, {[octave_high] = 1}},
    {0},
};

// Each stroke is judged afresh, so a tremolo has ten chances of the same misreadings.
static const Kind tremolo_kinds[] = {
    {"a tremolo over one string", .play_in = tremolo_over_one, plain},
    {"a tremolo over several", .play_in = tremolo_over_several, plain, {[blank] = 2}},
    {"any tremolo over one", .play_in = tremolo_over_one, any_tone,
     {[blank] = 2, [older_note] = 1, [octave_high] = 1, [overtone] = 1}},
    {"any tremolo over several", .play_in = tremolo_over_several, any_tone,
     {[octave_high] = 4, [overtone] = 1}},
    {0},
};

static const Kind stiff_kinds[] = {
    {"one note", .play = one_note},
    {"a fading note", .play = fading_note},
    {"a beating pair", .play = beating_pair},
    {"an octave leap", .play = octave_leap},
    {"the same note again", .play = same_note_again},
    {"a tremolo", .play = tremolo},
    {"an octave over a ringing string", .play = ringing_octave},
    {"a note over a ringing string", .play = ringing_other},
    {"a run with open strings", .play_in = run_with_open_strings, plain},
    {"any tone 6 dB over several", .play_in = note_6_db_over_several, any_tone,
     {[older_note] = 1, [octave_high] = 1}},
    {"a tremolo over one string", .play_in = tremolo_over_one, plain},
    {0},
};

static const Kind echo_kinds[] = {
    {"clicks and noise", .play = clicks_and_noise},
    {"one note", .play = one_note, .may_have = {[blurred] = 1}},
    {"a fading note", .play = fading_note},
    {"a beating pair", .play = beating_pair, .may_have = {[octave_high] = 1}},
    {"an octave leap", .play = octave_leap, .may_have = {[older_note] = 1}},
    {"the same note again", .play = same_note_again},
    {"a tremolo", .play = tremolo},
    {"an octave over a ringing string", .play = ringing_octave},
    {"a note over a ringing string", .play = ringing_other},
    {"a run with open strings", .play_in = run_with_open_strings, plain,
     {[blurred] = 1, [older_note] = 1}},
    {"any tone 6 dB over several", .play_in = note_6_db_over_several, any_tone,
     {[blurred] = 1, [octave_high] = 3}},
    {"a tremolo over one string", .play_in = tremolo_over_one, plain},
    {0},
};

static const Kind fan_kinds[] = {
    {"an empty room", .play = empty_room},
    {"switching on", .play = power_on},
    {"clicks and noise", .play = clicks_and_noise},
    {"one note", .play = one_note, .may_have = {[blank] = 1}},
    {"a fading note", .play = fading_note, .may_have = {[octave_high] = 1, [stray] = 1}},
    {"a beating pair", .play = beating_pair, .may_have = {[blank] = 1, [octave_high] = 1}},
    {"an octave leap", .play = octave_leap, .may_have = {[blank] = 1}},
    {"the same note again", .play = same_note_again},
    {"a tremolo", .play = tremolo},
    {"an octave over a ringing string", .play = ringing_octave},
    {"a note over a ringing string", .play = ringing_other},
    {"a run with open strings", .play_in = run_with_open_strings, plain},
    {"any tone 6 dB over several", .play_in = note_6_db_over_several, any_tone,
     {[octave_high] = 3}},
    {"a tremolo over one string", .play_in = tremolo_over_one, plain},
    {0},
};

// Sounds that are easily taken for others.
static const Kind odd_kinds[] = {
    // Near the quietest part of a beat, a click can't always be told from a pluck.
    {"a click on a faded pair", .play = click_on_faded_pair, .may_have = {[octave_high] = 16}},
    {"a dull leap from a faded pair", .play = dull_leap_from_faded_pair},
    {"a whistle", .play = whistle},
    {"too high after a note", .play = too_high_after_a_note},
    {"a knock", .play = knock},
    {"a dull bass note again", .play = dull_bass_again},
    {"a click on a pair in hiss", .play = click_on_pair_in_hiss,
     .may_have = {[octave_high] = 31, [overtone] = 1}},
    {0},
};

// These make their own hum or hiss.
static const Kind hum_kinds[] = {
    {"a note just over hum", .play_in = note_just_over_hum, plain},
    {"a thin note just over hum", .play_in = note_just_over_hum, thin, {[octave_high] = 4}},
    {"a soft note after a rest", .play = soft_note_after_a_rest},
    {"hum that starts late", .play = late_hum, .may_have = {[stray] = 3}},
    {"a pair at the pitch of hum", .play = pair_at_the_pitch_of_hum},
    {0},
};

// Each of these is over ringing strings. One with no tone is lifelike. A note that lands close to a
// string, or to one of its overtones, may be pulled by it, above all in the bass.
static const Kind slide_kinds[] = {
    {"a slide over one string", .play_in = slide_over_one, plain, {[blurred] = 1}},
    {"a slide over several", .play_in = slide_over_several, plain, {[blurred] = 1}},
    {"a bright slide over several", .play_in = slide_over_several, bright},
    {"any slide over one", .play_in = slide_over_one, any_tone, {[blurred] = 1}},
    {"any slide over several", .play_in = slide_over_several, any_tone},
    {"a lifelike slide over one", .play_in = slide_over_one},
    {"a lifelike slide over several", .play_in = slide_over_several},
    {"a third slide on one pluck", .play_in = third_slide, any_tone},
    {0},
};

// What else her finger does over ringing strings. A slide that can't be followed is taken for a new
// pluck. A real pluck is judged against a forecast, which is poor while the last note still moves.
static const Kind finger_kinds[] = {
    {"a softer slide", .play_in = softer_slide, any_tone, {[older_note] = 1}},
    {"a longer slide", .play_in = longer_slide, any_tone, {[overtone] = 1}},
    {"a quicker slide", .play_in = quicker_slide, any_tone, {[octave_high] = 1}},
    {"a vibrato", .play_in = vibrato, plain},
    {"any vibrato", .play_in = vibrato, any_tone, {[blank] = 1, [octave_high] = 2, [stray] = 1}},
    {"a note after a slide", .play_in = note_after_a_slide, any_tone,
     {[older_note] = 2, [octave_high] = 1, [deep] = 1}},
    {0},
};

// These are played on stiff strings, and with an echo.
static const Kind room_slide_kinds[] = {
    {"a slide over one string", .play_in = slide_over_one, plain},
    {"a lifelike slide over several", .play_in = slide_over_several},
    {0},
};

static const Kind fan_slide_kinds[] = {
    {"a slide over one string", .play_in = slide_over_one, plain, {[stray] = 1}},
    {"a lifelike slide over several", .play_in = slide_over_several},
    {0},
};

// In each of these, something dies away under the last note. Most that are still misread have a
// thin note, or a leap that's far softer than the note that it ends.
static const Kind dying_kinds[] = {
    {"a knock on the first note", .play = knock_on_first_note},
    {"a knock on a later note", .play = knock_on_later_note},
    {"a knock over a string", .play = knock_over_a_string,
     .may_have = {[older_note] = 2, [octave_high] = 1, [deep] = 1}},
    {"a leap from a soft damping", .play = leap_from_soft_damping,
     .may_have = {[older_note] = 1, [octave_high] = 1}},
    {"any note after a soft damping", .play = note_after_soft_damping,
     .may_have = {[octave_high] = 1}},
    {"a plain leap", .play = plain_leap},
    {"a hollow note again", .play = hollow_note_again},
    {"a leap over strings", .play = leap_over_strings,
     .may_have = {[older_note] = 2, [octave_high] = 1}},
    {"a beating pair again", .play = beating_pair_again},
    {0},
};

static const Kind dying_hum_kinds[] = {
    {"a knock on the first note", .play = knock_on_first_note},
    {"a leap from a soft damping", .play = leap_from_soft_damping,
     .may_have = {[blank] = 1, [octave_high] = 1}},
    {"any note after a soft damping", .play = note_after_soft_damping},
    {"a hollow note again", .play = hollow_note_again, .may_have = {[octave_high] = 5}},
    {0},
};

static const Kind lively_kinds[] = {
    {"a plain leap", .play = plain_leap},
    {"a quick leap", .play = quick_leap, .may_have = {[older_note] = 3, [octave_high] = 4}},
    {"a hollow note again", .play = hollow_note_again, .may_have = {[octave_high] = 2}},
    {"a leap over strings", .play = leap_over_strings,
     .may_have = {[older_note] = 8, [octave_high] = 1}},
    {"a knock on a later note", .play = knock_on_later_note, .may_have = {[deep] = 1}},
    {"a leap from a soft damping", .play = leap_from_soft_damping,
     .may_have = {[older_note] = 6, [octave_high] = 7}},
    {"a leap after a phrase", .play = leap_after_a_phrase, .may_have = {[older_note] = 5}},
    {0},
};

static const Kind wall_kinds[] = {
    {"a plain leap", .play = plain_leap},
    {"a quick leap", .play = quick_leap, .may_have = {[octave_high] = 2}},
    {"a hollow note again", .play = hollow_note_again, .may_have = {[octave_high] = 6}},
    {"a leap over strings", .play = leap_over_strings, .may_have = {[older_note] = 2}},
    {"a knock on a later note", .play = knock_on_later_note, .may_have = {[blank] = 1}},
    {"a leap from a soft damping", .play = leap_from_soft_damping, .may_have = {[older_note] = 7}},
    {"a leap after a phrase", .play = leap_after_a_phrase, .may_have = {[older_note] = 8}},
    {0},
};

// From here on, they're played with the slow needle, whose blanks are the quick one's. Over ringing
// strings a vibrato's readings may stall on one side, and their mean is then a few cents off.
static const Kind middle_kinds[] = {
    {"a lone vibrato", .play_in = lone_middle, plain},
    {"any lone vibrato", .play_in = lone_middle, any_tone},
    {"a vibrato over strings", .play_in = middle_over_strings, plain, {[blurred] = 4}},
    {"any vibrato over strings", .play_in = middle_over_strings, any_tone,
     {[blank] = 1, [blurred] = 2}},
    {0},
};

static const Kind slow_note_kinds[] = {
    {"a fading note", .play = fading_note},
    {"an octave leap", .play = octave_leap},
    {"another note", .play = other_note},
    {"a tremolo", .play = tremolo},
    {"an octave over a ringing string", .play = ringing_octave},
    {"a run with open strings", .play_in = run_with_open_strings, plain},
    {"a tremolo over one string", .play_in = tremolo_over_one, plain, {[blank] = 2}},
    {"notes by turns", .play = notes_by_turns},
    {"turns over a string", .play = turns_over_a_string, .may_have = {[older_note] = 1}},
    {"a note after a lone slide", .play = note_after_a_lone_slide},
    {"notes that start sharp", .play = notes_that_start_sharp},
    {"notes with a vibrato", .play = notes_with_a_vibrato},
    {0},
};

// One slide here is pulled 9 cents off with either needle. The other is of a quarter tone, and its
// reading sets off so late that it's told from a vibrato 10 ms after it's due.
static const Kind slow_slide_kinds[] = {
    {"a slide over one string", .play_in = slide_over_one, plain, {[blurred] = 1}},
    {"any slide over several", .play_in = slide_over_several, any_tone},
    {"a lifelike slide over several", .play_in = slide_over_several},
    {"a third slide on one pluck", .play_in = third_slide, any_tone, {[stray] = 1}},
    {0},
};

const Group groups[] = {
    {"basic", basic_kinds, quiet_room, 300, quick},
    {"thin", thin_kinds, quiet_room, 300, quick},
    {"tremolo", tremolo_kinds, quiet_room, 300, quick},
    {"stiff", stiff_kinds, stiff_strings, 100, quick},
    {"echo", echo_kinds, echoing_room, 100, quick},
    {"fan", fan_kinds, beside_a_fan, 100, quick},
    {"odd", odd_kinds, quiet_room, 300, quick},
    {"hum", hum_kinds, quiet_room, 300, quick},
    {"slide", slide_kinds, quiet_room, 200, quick},
    {"finger", finger_kinds, quiet_room, 200, quick},
    {"stiff-slide", room_slide_kinds, stiff_strings, 100, quick},
    {"echo-slide", room_slide_kinds, echoing_room, 100, quick},
    {"fan-slide", fan_slide_kinds, beside_a_fan, 100, quick},
    {"dying", dying_kinds, quiet_room, 200, quick},
    {"dying-hum", dying_hum_kinds, in_hum, 100, quick},
    {"lively", lively_kinds, lively_room, 100, quick},
    {"wall", wall_kinds, by_a_wall, 100, quick},
    {"middle", middle_kinds, quiet_room, 200, slow},
    {"slow-note", slow_note_kinds, quiet_room, 200, slow},
    {"slow-slide", slow_slide_kinds, quiet_room, 200, slow},
    // These are only surveyed.
    {"far", echo_kinds, across_the_room, 100, quick},
    {"loud-fan", fan_kinds, beside_a_loud_fan, 100, quick},
    {"loud", echo_kinds, loud_room, 100, quick},
    {0},
};

// Each of these takes once showed a deep note, in a longer run. They now have to be faultless.
const SavedTake once_deep[] = {
    // The note that was found had no fundamental, and its odd harmonics were older strings'.
    {"thin", "a soft pair over one pair", 14673748048608395390u},
    {"thin", "a soft pair over one pair", 11014907847174809345u},
    {"thin", "any tones with open strings", 10433635461624196109u},
    {"thin", "any tones with open strings", 18054272455610262435u},
    {"thin", "any tones with open strings", 5628216784376256710u},
    {"tremolo", "a tremolo over several", 14749069935156762042u},
    // A tremolo's stroke fell in step with the last, and the forecast's errors seemed to be a note.
    {"tremolo", "a tremolo over several", 16690483642951584471u},
    {"tremolo", "a tremolo over several", 17922043769820229589u},
    {"tremolo", "any tremolo over one", 3564440894913996569u},
    {"tremolo", "any tremolo over several", 2996687245374447931u},
    {"tremolo", "any tremolo over several", 5131171652444017846u},
    // A first pluck over one string was shown before it had been judged.
    {"thin", "down Rast, thin", 960006491412389701u},
    {"thin", "down Rast, thin", 13897854085631209021u},
    {"thin", "any tones over one string", 17162646004519889122u},
    {"thin", "a soft thin note over one string", 12821487838578448853u},
    {"basic", "a run over one open string", 15645840634105244935u},
    // After a click on a faded note, a fan passed for a new note over it, or for its fundamental.
    {"fan", "a fading note", 15771180375913643447u},
    {"fan", "a fading note", 3392590343017029549u},
    {"fan", "a fading note", 4109419013177733703u},
    {"fan", "a fading note", 5568595846398417489u},
    // A soft pluck near a bass string's overtone passed for that string's slide.
    {"thin", "a soft note over one string", 15760320012166882266u},
    // A note's timbre was learned while its pluck was still in the spectrum, so it seemed to slide.
    {"thin", "a soft pair over one pair", 4756776012952210287u},
    {"echo", "any tone 6 dB over several", 5483213118683085077u},
    {0},
};
