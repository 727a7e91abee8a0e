// Plays thousands of random takes to the built library, and checks each of its readings. The takes
// are the same on every run. Pitches are in cents above C3, and times are in seconds.
//
//   trials GROUP               plays a group of kinds, and fails if any fault is too common
//   trials survey SEED GROUP   plays five times as many other takes, and only counts their faults
//   trials once-deep           plays the takes that once showed a deep note
//   trials GROUP KIND SEED     plays one take again, and prints its readings
#include <math.h>
#include <stdio.h>
#include <stdlib.h>
#include <string.h>

#include "tally.h"
#include "trials/fingering.h"
#include "trials/passage.h"
#include "trials/scenes.h"

static const double fourth = 500, arrival = 0.2;

// The rules are for a note that was being read when its slide began.
static bool was_read(const Heard *heard, const Fingering *fingering, int slide) {
  double start = fingering->bends[slide].from, cents = cents_after(fingering, slide);
  return !reads(heard, start - 0.01, start, cents, 8 + pull_at(fingering, cents));
}

// From 200 ms after the last slide, the reading is where it ended. Until then, any that there is
// lies between its two ends.
static Faults arrives(Tones *tones, const Fingering *fingering) {
  int last = fingering->bend_count - 1;
  Bend slide = fingering->bends[last];
  double from = cents_after(fingering, last), to = from + slide.cents;
  double due = slide.until + arrival, until;
  Scene scene = fingered_scene(tones, fingering, loud_enough(), due, &until);
  Heard heard = perform(&scene);
  if (until == due || !was_read(&heard, fingering, last)) return 0;

  double reach = fabs(slide.cents) / 2 + 8 + fmax(pull_at(fingering, from), pull_at(fingering, to));
  return is_never_off(&heard, slide.from, due, (from + to) / 2, reach) |
         reads(&heard, due, until, to, 8 + pull_at(fingering, to));
}

static Faults slide_over(Tones *tones, int fewest, int most) {
  Fingering fingering = over_open_strings(fewest, most);
  add_slide(&fingering, slide_time(), 20, fourth);
  return arrives(tones, &fingering);
}

static Faults slide_over_one(Tones *tones) { return slide_over(tones, 1, 1); }
static Faults slide_over_several(Tones *tones) { return slide_over(tones, 2, 6); }

static Faults third_slide(Tones *tones) {
  Fingering fingering = over_open_strings(1, 3);
  while (fingering.bend_count < 3) add_slide(&fingering, synth_between(0.1, 0.2), 20, fourth);
  return arrives(tones, &fingering);
}

// After this slide, the reading may be blank or any string's. It's never where her finger was.
static Faults leaves_nothing_behind(Tones *tones, const Fingering *fingering, double decibels) {
  double due = fingering->bends[0].until + arrival, until;
  Scene scene = fingered_scene(tones, fingering, decibels, due, &until);
  Heard heard = perform(&scene);
  if (until == due || !was_read(&heard, fingering, 0)) return 0;

  for (int frame = 0; frame < max_frames; frame++) {
    for (int n = 0; n < fingering->strings; n++) {
      if (fabs(heard.cents[frame] - fingering->open[n]) <= 30) heard.cents[frame] = NAN;
    }
  }

  return is_never_off(&heard, due, due + 0.4, cents_after(fingering, 1), 30);
}

static Faults softer_slide(Tones *tones) {
  Fingering fingering = over_open_strings(1, 3);
  add_slide(&fingering, slide_time(), 50, fourth);
  return leaves_nothing_behind(tones, &fingering, synth_between(-9, 6));
}

static Faults longer_slide(Tones *tones) {
  Fingering fingering = over_open_strings(1, 3);
  add_slide(&fingering, slide_time(), fourth + 1, 1200);
  return leaves_nothing_behind(tones, &fingering, loud_enough());
}

static Faults quicker_slide(Tones *tones) {
  Fingering fingering = over_open_strings(1, 3);
  add_slide(&fingering, synth_between(0.02, 0.1), 50, fourth);
  return leaves_nothing_behind(tones, &fingering, loud_enough());
}

// It begins with the pluck, or later. Four reads in five give a pitch that it reaches.
static Faults vibrato(Tones *tones) {
  Fingering fingering = over_open_strings(1, 3);
  Bend *bend = &fingering.bends[fingering.bend_count++];
  bend->from = bend->until = fingering.at + (coin() ? 0 : synth_between(0, 0.4));
  bend->depth = synth_between(5, 40);
  bend->hz = synth_between(4, 7);
  double from = fingering.at + prompt, cents = fingering.cents, until;
  Scene scene = fingered_scene(tones, &fingering, loud_enough(), fingering.at + 0.7, &until);
  Heard heard = perform(&scene);
  return covers(&heard, from, until, 0.8) |
         is_never_off(&heard, from, until, cents, bend->depth + 8 + pull_at(&fingering, cents));
}

// From 0.6 s after it begins, the slow needle shows its middle. Half a second isn't a whole number
// of swings, which leaves up to an eighth of their depth in the mean.
static Faults shows_middle(const Heard *heard, Bend bend, double until, double cents, double pull) {
  double from = bend.from + 0.6;
  return covers(heard, from, until, 0.5) |
         is_never_off(heard, from, until, cents, 3 + bend.depth / 8 + pull);
}

// Half of these follow another note, which is damped.
static Faults lone_middle(Tones *tones) {
  Scene scene = new_scene(1.8);
  double cents = any_stop(), before = any_degree(), at = 0.5;
  if (coin() && fabs(before - cents) >= 50) pluck(&scene, before, 0.1, at, 5000);

  Scene unbent = {.take = take_new(scene.take.rate, 0, 2)};
  pluck_in(tones, &unbent, cents, at, 5000);
  scene_note(&scene, cents, at);
  Bend bend = any_vibrato(at);
  Take note = take_bent(&unbent.take, 1.8, &bend, 1);
  for (size_t n = 0; n < note.size; n++) scene.take.sound[n] += note.sound[n];
  take_free(&unbent.take);
  take_free(&note);
  Heard heard = perform(&scene);
  return shows_middle(&heard, bend, 1.79, cents, 0);
}

static Faults middle_over_strings(Tones *tones) {
  Fingering fingering = over_open_strings(1, 3);
  Bend bend = fingering.bends[fingering.bend_count++] = any_vibrato(fingering.at);
  double cents = fingering.cents, until;
  Scene scene = fingered_scene(tones, &fingering, loud_enough(), bend.from + 0.7, &until);
  Heard heard = perform(&scene);
  return shows_middle(&heard, bend, until, cents, pull_at(&fingering, cents));
}

// The next note comes as the slide ends or soon after, 6 to 11 dB over all that's ringing. It
// mustn't be taken for more of the slide.
static Faults note_after_a_slide(Tones *tones) {
  Fingering fingering = over_open_strings(1, 2);
  Bend slide = add_slide(&fingering, slide_time(), 50, fourth);
  double at = slide.until + synth_between(0, 0.3), cents = any_degree(), until;
  Scene scene = fingered_scene(tones, &fingering, loud_enough(), at, &until);
  double level = sqrt(take_power(&scene.take, at)) * synth_between(2.4, 4);
  pluck_in(tones, &scene, cents, at, level);

  // This keeps the two from clipping.
  for (size_t n = 0; n < scene.take.size; n++) scene.take.sound[n] /= 2;
  Heard heard = perform(&scene);
  double apart = fabs(cents - cents_after(&fingering, 1));
  return reads(&heard, at + prompt, at + 0.4, cents, 8 + (apart <= 30 ? apart : 0));
}

// Plucks a string whose harmonics have any phases. The odd ones fade `odd_haste` times as fast.
static void pluck_tone(Scene *scene, Note note, Tone tone, double odd_haste) {
  double amplitudes[synth_harmonics] = {0};
  for (int k = 0; k < synth_exact_harmonics; k++) amplitudes[k] = 2 * tone.amplitudes[k];
  synth_harmonic_note(&scene->take, note, amplitudes, odd_haste);
}

// Plucks a string or a pair, in any of the tones here. Returns its strongest harmonic's amplitude.
static double any_pluck(Scene *scene, double cents, double at, double until, double level) {
  Note note = next_note(scene, cents, at, until, level);
  Tone tone = plain_tone;
  switch ((int)synth_between(0, 4)) {
    case 0: pluck_tone(scene, note, tone, 1); break;
    case 1: pluck_tone(scene, note, tone = hollow_tone, 3); break;
    case 2: synth_tone(&scene->take, note, tone = any_tone(cents)); break;
    default:
      tone.amplitudes[0] = synth_between(0.3, 1);
      for (int k = 1; k < synth_exact_harmonics; k++) tone.amplitudes[k] *= synth_between(0, 2);
      pluck_tone(scene, note, tone, synth_between(1, 3));
  }

  double strongest = 0;
  for (int k = 0; k < synth_exact_harmonics; k++) strongest = fmax(strongest, tone.amplitudes[k]);
  return level * strongest;
}

// Whatever was dying as the last note was plucked, that note is what's read once it has gone.
static Faults reads_once_clear(Scene *scene) {
  double at = scene->at[scene->count - 1], cents = scene->cents[scene->count - 1];
  Heard heard = perform(scene);
  return reads(&heard, at + patient, at + 0.5, cents, 5);
}

// Half of the knocks are as loud as they may be, and half as long. Most are at 80 to 140 Hz.
static Faults reads_through_knock(Scene *scene, double cents, double at) {
  double strongest = any_pluck(scene, cents, at, never, synth_between(2000, 6000));
  Note ring = {.at = at, .until = never};
  ring.hz = 80 * exp2(synth_between(0, coin() ? 0.8 : 3));
  ring.level = strongest * (coin() ? 2 : synth_between(0.5, 2));
  ring.life = coin() ? 0.03 : synth_between(0.01, 0.03);
  pluck_tone(scene, ring, (Tone){.amplitudes = {1}}, 1);
  return reads_once_clear(scene);
}

static Faults knock_on_first_note(void) {
  Scene scene = new_scene(0.8);
  double cents = any_stop();
  return reads_through_knock(&scene, cents, synth_between(0.15, 0.25));
}

// The last note is damped by this one, or some time before it.
static Faults knock_on_later_note(void) {
  Scene scene = new_scene(1.4);
  double at = synth_between(0.5, 0.85), rest = coin() ? 0 : synth_between(0, 0.25);
  any_pluck(&scene, any_degree(), 0.1, at - rest, 4000);
  return reads_through_knock(&scene, any_stop(), at);
}

static Faults knock_over_a_string(void) {
  Scene scene = new_scene(1.4);
  double at = synth_between(0.4, 0.85), string = open_string(), cents;
  any_pluck(&scene, string, 0.1, never, 4000);
  do cents = any_stop();
  while (is_beside(cents, string));
  return reads_through_knock(&scene, cents, at);
}

// Half of the dampings are as soft as they may be.
static double soft_damping(void) { return coin() ? 0.05 : synth_between(0.01, 0.05); }

// Half of the second notes come a quarter of a second after the first.
static Faults follows_quickly(double from, double to, double damping) {
  Scene scene = new_scene(1.3);
  scene.take.damping = damping;
  double at = 0.15 + (coin() ? 0.25 : synth_between(0.15, 0.6));
  any_pluck(&scene, from, 0.15, at, 4000);
  any_pluck(&scene, to, at, never, coin() ? 4000 : synth_between(2000, 6000));
  return reads_once_clear(&scene);
}

// Half of the leaps are of an octave, and the rest are to the next two overtones.
static Faults leap_up(double damping) {
  double from = synth_between(-1200, 1200), leap = coin() ? 1200 : coin() ? 1902 : 2400;
  return follows_quickly(from, from + leap + (coin() ? 0 : synth_between(-10, 10)), damping);
}

static Faults quick_leap(void) { return leap_up(0); }
static Faults leap_from_soft_damping(void) { return leap_up(soft_damping()); }

static Faults note_after_soft_damping(void) {
  double from = any_degree(), to = any_stop();
  return follows_quickly(from, to, soft_damping());
}

// An echo is left to do by itself what a soft finger does in a dry room.
static Scene lingering_scene(double seconds) {
  Scene scene = new_scene(seconds);
  if (!has_strong_echo(room)) scene.take.damping = soft_damping();
  return scene;
}

static Faults follows_plain_note(double interval, Tone tone, double odd_haste) {
  Scene scene = lingering_scene(1.2);
  double cents = synth_between(-1200, 1200), at = coin() ? 0.45 : synth_between(0.4, 0.65);
  pluck_tone(&scene, next_note(&scene, cents, 0.2, at, 4000), plain_tone, 1);
  pluck_tone(&scene, next_note(&scene, cents + interval, at, never, 4000), tone, odd_haste);
  return reads_once_clear(&scene);
}

// These two sound much alike, until the first note has gone.
static Faults plain_leap(void) { return follows_plain_note(1200, plain_tone, 1); }
static Faults hollow_note_again(void) { return follows_plain_note(0, hollow_tone, 3.5); }

// Returns a pitch from C2 to C4 that, like its octave, is clear of two strings' own.
static double leap_between(double string, double other) {
  for (;;) {
    double low = any_stop(), high = low + 1200;
    bool is_clear = !is_beside(low, string) && !is_beside(high, string);
    if (low <= 1200 && is_clear && !is_beside(low, other) && !is_beside(high, other)) return low;
  }
}

static Faults leap_over_strings(void) {
  Scene scene = lingering_scene(2.2);
  double string = open_string(), other = open_string(), low = leap_between(string, other);
  double first = synth_between(0.8, 1.1), second = first + synth_between(0.2, 0.5);
  if (coin() && other != string) any_pluck(&scene, other, 0.1, never, 2500);
  any_pluck(&scene, string, 0.45, never, 2500);
  any_pluck(&scene, low, first, second, 4000);
  any_pluck(&scene, low + 1200, second, never, 4000);
  return reads_once_clear(&scene);
}

// Where a pair's beat is quietest, what's under its octave dies away too, but then comes back.
static Faults beating_pair_again(void) {
  Scene scene = new_scene(1.5);
  scene.take.damping = coin() ? 0 : soft_damping();
  double cents = synth_between(-700, 2400), apart = synth_between(0, 25);
  double times[] = {0.1, synth_between(0.35, 0.8), never};
  Tone tone = coin() ? plain_tone : bright(cents);
  for (int n = 0; n < 2; n++) {
    Note note = next_note(&scene, cents, times[n], times[n + 1], synth_between(1500, 3000));
    note.hz = hz_at(cents - apart / 2);
    synth_tone(&scene.take, note, tone);
    note.hz = hz_at(cents + apart / 2);
    note.level *= coin() ? 1 : synth_between(0.6, 1);
    note.at += synth_between(0, 0.004);
    synth_tone(&scene.take, note, tone);
  }

  Heard heard = perform(&scene);
  return is_never_off(&heard, times[1] + prompt, 1.5, cents, 100);
}

// She plays a note or two, an open string that rings on, and another note soon after. Then she
// leaps an octave. The first notes are often the string's octave, and the last is often near it.
static Faults leap_after_a_phrase(void) {
  Passage passage = {.draw_tone = plain};
  double string = open_string(), low;
  for (int notes = coin() ? 1 : 2; passage.count < notes;) {
    double cents = coin() ? string + 1200 : any_degree();
    add_note(&passage, cents, synth_between(0.15, 0.4), false, 4000);
  }

  add_note(&passage, string, synth_between(0.15, 0.4), true, 4000);
  do low = coin() ? any_degree() : string + synth_between(-300, 300);
  while (fabs(low) > 1200 || is_beside(low, string) || is_beside(low + 1200, string));
  add_note(&passage, low, synth_between(0.15, 0.25), false, 4000);
  add_note(&passage, low + 1200, synth_between(0.2, 0.6), false, 4000);
  double at = passage.notes[passage.count - 1].at;
  Heard heard = play_passage(&passage, at + 0.5);
  return reads(&heard, at + (has_strong_echo(room) ? patient : prompt), at + 0.5, low + 1200, 5);
}

// She compares three pitches that are a quarter tone to a tone apart, in any order.
static Faults compares_notes(bool is_over_a_string) {
  Passage passage = {.draw_tone = plain};
  double string = open_string(), step = coin() ? 50 : synth_between(50, 100), middle;
  do middle = any_stop();
  while (fabs(middle - string) < 300);
  if (is_over_a_string) add_note(&passage, string, 0, true, 3000);
  for (int stroke = 0; stroke < 8; stroke++) {
    double cents = middle + step * floor(synth_between(-1, 2));
    double gap = stroke == 0 ? 0.4 : coin() ? 0.25 : synth_between(0.15, 0.5);
    add_note(&passage, cents, gap, false, 4000);
  }

  return reads_each_note(&passage);
}

static Faults notes_by_turns(void) { return compares_notes(false); }
static Faults turns_over_a_string(void) { return compares_notes(true); }

static void bent_pluck(Scene *scene, double cents, double at, double until, Bend bend) {
  Take *take = &scene->take;
  double seconds = (double)take->size / take->rate;
  Take unbent = take_new(take->rate, 0, 2 * seconds);
  synth_tone(&unbent, next_note(scene, cents, at, never, 4000), plain_tone);
  Take note = take_bent(&unbent, seconds, &bend, 1);
  for (size_t n = 0; n < note.size; n++) {
    double time = (double)n / take->rate;
    take->sound[n] += note.sound[n] * (time < until ? 1 : exp((until - time) / 0.002));
  }

  take_free(&unbent);
  take_free(&note);
}

// The second note is a quarter tone to a tone from where the first was left. `within` of it is
// where it has to be shown from `wait` after its pluck.
static Faults follows_bent_note(Bend first, Bend second, double wait, double within) {
  Scene scene = new_scene(second.from + 0.6);
  double from = any_stop(), step = coin() ? 50 : synth_between(50, 200), at = second.from;
  double to = from + first.cents + (coin() ? step : -step);
  bent_pluck(&scene, from, 0.1, at, first);
  bent_pluck(&scene, to, at, never, second);
  Heard heard = perform(&scene);
  return covers(&heard, at + prompt, at + 0.59, 0.8) |
         is_never_off(&heard, at + wait, at + 0.59, to, within);
}

static Faults note_after_a_lone_slide(void) {
  Bend slide = {.from = synth_between(0.3, 0.6)};
  slide.until = slide.from + slide_time() / 2;
  slide.cents = synth_between(-200, 200);
  double at = slide.until + synth_between(0.1, 0.4);
  return follows_bent_note(slide, (Bend){.from = at}, prompt, 5);
}

static Faults notes_that_start_sharp(void) {
  Bend first = {.from = 0.1, .sharp = synth_between(0, 10), .settling = 0.1}, second = first;
  second.from += synth_between(0.25, 0.8);
  return follows_bent_note(first, second, prompt, 8);
}

// Until its mean has settled, the needle may be anywhere among the new note's swings.
static Faults notes_with_a_vibrato(void) {
  Bend first = any_vibrato(0.1), second = first;
  second.from += synth_between(0.5, 0.9);
  return follows_bent_note(first, second, 0.3, 5 + second.depth);
}

// A take can by chance sound just like another note's, and README.md lists the ways. So a kind says
// how many of its takes may have each fault, and one fault can't be traded for another.
typedef struct {
  const char *name;
  Faults (*play)(void);
  // A kind that's played in several tones has these in place of `play`.
  Faults (*play_in)(Tones *);
  Tones *tones;
  int may_have[fault_count];
} Kind;

static const Kind basic_kinds[] = {
    {"one note", .play = one_note},
    {"a fading note", .play = fading_note},
    {"a leap that isn't an octave", .play = other_leap},
    {"a note over a ringing string", .play = ringing_other},
    {"a tremolo", .play = tremolo},
    {"clicks and noise", .play = clicks_and_noise},
    {"a beating pair", .play = beating_pair},
    {"an octave leap", .play = octave_leap},
    {"an octave over a ringing string", .play = ringing_octave},
    {"the same note again", .play = same_note_again},
    {"a run over one open string", .play_in = run_over_one_string, plain},
    {"a run with open strings", .play_in = run_with_open_strings, plain},
    {"a note 6 dB over several strings", .play_in = note_6_db_over_several, plain},
    {"a leap after a phrase", .play = leap_after_a_phrase, .may_have = {[older_note] = 1}},
    {0},
};

// A thin note may have nearly all of its odd power in one partial, which an older string can hide.
static const Kind thin_kinds[] = {
    {"down Rast, thin", .play_in = down_rast, thin, {[blank] = 1}},
    {"down Rast on pairs", .play_in = down_rast, paired},
    {"a soft note over one string", .play_in = soft_note_over_one, plain},
    {"a soft thin note over one string", .play_in = soft_note_over_one, thin,
     {[octave_high] = 2, [overtone] = 1}},
    {"a soft pair over one pair", .play_in = soft_note_over_one, paired,
     {[blank] = 1, [older_note] = 1}},
    {"any tones over one string", .play_in = run_over_one_string, any_tone,
     {[blurred] = 1, [octave_high] = 3}},
    {"any tones with open strings", .play_in = run_with_open_strings, any_tone,
     {[blurred] = 1, [older_note] = 1, [octave_high] = 2}},
    {"any tone 6 dB over several", .play_in = note_6_db_over_several, any_tone,
     {[older_note] = 1, [octave_high] = 5, [overtone] = 3}},
    {"an octave over a ringing pair", .play_in = octave_over_one, paired, {[octave_high] = 1}},
    {0},
};

// Each stroke is judged afresh, so a tremolo has ten chances of the same misreadings.
static const Kind tremolo_kinds[] = {
    {"a tremolo over one string", .play_in = tremolo_over_one, plain},
    {"a tremolo over several", .play_in = tremolo_over_several, plain, {[blank] = 2}},
    {"any tremolo over one", .play_in = tremolo_over_one, any_tone,
     {[blank] = 2, [older_note] = 1, [octave_high] = 1, [overtone] = 1}},
    {"any tremolo over several", .play_in = tremolo_over_several, any_tone,
     {[octave_high] = 4, [overtone] = 1}},
    {0},
};

static const Kind stiff_kinds[] = {
    {"one note", .play = one_note},
    {"a fading note", .play = fading_note},
    {"a beating pair", .play = beating_pair},
    {"an octave leap", .play = octave_leap},
    {"the same note again", .play = same_note_again},
    {"a tremolo", .play = tremolo},
    {"an octave over a ringing string", .play = ringing_octave},
    {"a note over a ringing string", .play = ringing_other},
    {"a run with open strings", .play_in = run_with_open_strings, plain},
    {"any tone 6 dB over several", .play_in = note_6_db_over_several, any_tone,
     {[older_note] = 1, [octave_high] = 1}},
    {"a tremolo over one string", .play_in = tremolo_over_one, plain},
    {0},
};

static const Kind echo_kinds[] = {
    {"clicks and noise", .play = clicks_and_noise},
    {"one note", .play = one_note, .may_have = {[blurred] = 1}},
    {"a fading note", .play = fading_note},
    {"a beating pair", .play = beating_pair, .may_have = {[octave_high] = 1}},
    {"an octave leap", .play = octave_leap, .may_have = {[older_note] = 1}},
    {"the same note again", .play = same_note_again},
    {"a tremolo", .play = tremolo},
    {"an octave over a ringing string", .play = ringing_octave},
    {"a note over a ringing string", .play = ringing_other},
    {"a run with open strings", .play_in = run_with_open_strings, plain,
     {[blurred] = 1, [older_note] = 1}},
    {"any tone 6 dB over several", .play_in = note_6_db_over_several, any_tone,
     {[blurred] = 1, [octave_high] = 3}},
    {"a tremolo over one string", .play_in = tremolo_over_one, plain},
    {0},
};

static const Kind fan_kinds[] = {
    {"an empty room", .play = empty_room},
    {"switching on", .play = power_on},
    {"clicks and noise", .play = clicks_and_noise},
    {"one note", .play = one_note, .may_have = {[blank] = 1}},
    {"a fading note", .play = fading_note, .may_have = {[octave_high] = 1, [stray] = 1}},
    {"a beating pair", .play = beating_pair, .may_have = {[blank] = 1, [octave_high] = 1}},
    {"an octave leap", .play = octave_leap, .may_have = {[blank] = 1}},
    {"the same note again", .play = same_note_again},
    {"a tremolo", .play = tremolo},
    {"an octave over a ringing string", .play = ringing_octave},
    {"a note over a ringing string", .play = ringing_other},
    {"a run with open strings", .play_in = run_with_open_strings, plain},
    {"any tone 6 dB over several", .play_in = note_6_db_over_several, any_tone,
     {[octave_high] = 3}},
    {"a tremolo over one string", .play_in = tremolo_over_one, plain},
    {0},
};

// Sounds that are easily taken for others.
static const Kind odd_kinds[] = {
    // Near the quietest part of a beat, a click can't always be told from a pluck.
    {"a click on a faded pair", .play = click_on_faded_pair, .may_have = {[octave_high] = 16}},
    {"a dull leap from a faded pair", .play = dull_leap_from_faded_pair},
    {"a whistle", .play = whistle},
    {"too high after a note", .play = too_high_after_a_note},
    {"a knock", .play = knock},
    {"a dull bass note again", .play = dull_bass_again},
    {"a click on a pair in hiss", .play = click_on_pair_in_hiss,
     .may_have = {[octave_high] = 31, [overtone] = 1}},
    {0},
};

// These make their own hum or hiss.
static const Kind hum_kinds[] = {
    {"a note just over hum", .play_in = note_just_over_hum, plain},
    {"a thin note just over hum", .play_in = note_just_over_hum, thin, {[octave_high] = 4}},
    {"a soft note after a rest", .play = soft_note_after_a_rest},
    {"hum that starts late", .play = late_hum, .may_have = {[stray] = 3}},
    {"a pair at the pitch of hum", .play = pair_at_the_pitch_of_hum},
    {0},
};

// Each of these is over ringing strings. One with no tone is lifelike. A note that lands close to a
// string, or to one of its overtones, may be pulled by it, above all in the bass.
static const Kind slide_kinds[] = {
    {"a slide over one string", .play_in = slide_over_one, plain, {[blurred] = 1}},
    {"a slide over several", .play_in = slide_over_several, plain, {[blurred] = 1}},
    {"a bright slide over several", .play_in = slide_over_several, bright},
    {"any slide over one", .play_in = slide_over_one, any_tone, {[blurred] = 1}},
    {"any slide over several", .play_in = slide_over_several, any_tone},
    {"a lifelike slide over one", .play_in = slide_over_one},
    {"a lifelike slide over several", .play_in = slide_over_several},
    {"a third slide on one pluck", .play_in = third_slide, any_tone},
    {0},
};

// What else her finger does over ringing strings. A slide that can't be followed is taken for a new
// pluck. A real pluck is judged against a forecast, which is poor while the last note still moves.
static const Kind finger_kinds[] = {
    {"a softer slide", .play_in = softer_slide, any_tone, {[older_note] = 1}},
    {"a longer slide", .play_in = longer_slide, any_tone, {[overtone] = 1}},
    {"a quicker slide", .play_in = quicker_slide, any_tone, {[octave_high] = 1}},
    {"a vibrato", .play_in = vibrato, plain},
    {"any vibrato", .play_in = vibrato, any_tone, {[blank] = 1, [octave_high] = 2, [stray] = 1}},
    {"a note after a slide", .play_in = note_after_a_slide, any_tone,
     {[older_note] = 2, [octave_high] = 1, [deep] = 1}},
    {0},
};

// These are played on stiff strings, and with an echo.
static const Kind room_slide_kinds[] = {
    {"a slide over one string", .play_in = slide_over_one, plain},
    {"a lifelike slide over several", .play_in = slide_over_several},
    {0},
};

static const Kind fan_slide_kinds[] = {
    {"a slide over one string", .play_in = slide_over_one, plain, {[stray] = 1}},
    {"a lifelike slide over several", .play_in = slide_over_several},
    {0},
};

// In each of these, something dies away under the last note. Most that are still misread have a
// thin note, or a leap that's far softer than the note that it ends.
static const Kind dying_kinds[] = {
    {"a knock on the first note", .play = knock_on_first_note},
    {"a knock on a later note", .play = knock_on_later_note},
    {"a knock over a string", .play = knock_over_a_string,
     .may_have = {[older_note] = 2, [octave_high] = 1, [deep] = 1}},
    {"a leap from a soft damping", .play = leap_from_soft_damping,
     .may_have = {[older_note] = 1, [octave_high] = 1}},
    {"any note after a soft damping", .play = note_after_soft_damping,
     .may_have = {[octave_high] = 1}},
    {"a plain leap", .play = plain_leap},
    {"a hollow note again", .play = hollow_note_again},
    {"a leap over strings", .play = leap_over_strings,
     .may_have = {[older_note] = 2, [octave_high] = 1}},
    {"a beating pair again", .play = beating_pair_again},
    {0},
};

static const Kind dying_hum_kinds[] = {
    {"a knock on the first note", .play = knock_on_first_note},
    {"a leap from a soft damping", .play = leap_from_soft_damping,
     .may_have = {[blank] = 1, [octave_high] = 1}},
    {"any note after a soft damping", .play = note_after_soft_damping},
    {"a hollow note again", .play = hollow_note_again, .may_have = {[octave_high] = 5}},
    {0},
};

static const Kind lively_kinds[] = {
    {"a plain leap", .play = plain_leap},
    {"a quick leap", .play = quick_leap, .may_have = {[older_note] = 3, [octave_high] = 4}},
    {"a hollow note again", .play = hollow_note_again, .may_have = {[octave_high] = 2}},
    {"a leap over strings", .play = leap_over_strings,
     .may_have = {[older_note] = 8, [octave_high] = 1}},
    {"a knock on a later note", .play = knock_on_later_note, .may_have = {[deep] = 1}},
    {"a leap from a soft damping", .play = leap_from_soft_damping,
     .may_have = {[older_note] = 6, [octave_high] = 7}},
    {"a leap after a phrase", .play = leap_after_a_phrase, .may_have = {[older_note] = 5}},
    {0},
};

static const Kind wall_kinds[] = {
    {"a plain leap", .play = plain_leap},
    {"a quick leap", .play = quick_leap, .may_have = {[octave_high] = 2}},
    {"a hollow note again", .play = hollow_note_again, .may_have = {[octave_high] = 6}},
    {"a leap over strings", .play = leap_over_strings, .may_have = {[older_note] = 2}},
    {"a knock on a later note", .play = knock_on_later_note, .may_have = {[blank] = 1}},
    {"a leap from a soft damping", .play = leap_from_soft_damping, .may_have = {[older_note] = 7}},
    {"a leap after a phrase", .play = leap_after_a_phrase, .may_have = {[older_note] = 8}},
    {0},
};

// From here on, they're played with the slow needle, whose blanks are the quick one's. Over ringing
// strings a vibrato's readings may stall on one side, and their mean is then a few cents off.
static const Kind middle_kinds[] = {
    {"a lone vibrato", .play_in = lone_middle, plain},
    {"any lone vibrato", .play_in = lone_middle, any_tone},
    {"a vibrato over strings", .play_in = middle_over_strings, plain, {[blurred] = 4}},
    {"any vibrato over strings", .play_in = middle_over_strings, any_tone,
     {[blank] = 1, [blurred] = 2}},
    {0},
};

static const Kind slow_note_kinds[] = {
    {"a fading note", .play = fading_note},
    {"an octave leap", .play = octave_leap},
    {"another note", .play = other_note},
    {"a tremolo", .play = tremolo},
    {"an octave over a ringing string", .play = ringing_octave},
    {"a run with open strings", .play_in = run_with_open_strings, plain},
    {"a tremolo over one string", .play_in = tremolo_over_one, plain, {[blank] = 2}},
    {"notes by turns", .play = notes_by_turns},
    {"turns over a string", .play = turns_over_a_string, .may_have = {[older_note] = 1}},
    {"a note after a lone slide", .play = note_after_a_lone_slide},
    {"notes that start sharp", .play = notes_that_start_sharp},
    {"notes with a vibrato", .play = notes_with_a_vibrato},
    {0},
};

// One slide here is pulled 9 cents off with either needle. The other is of a quarter tone, and its
// reading sets off so late that it's told from a vibrato 10 ms after it's due.
static const Kind slow_slide_kinds[] = {
    {"a slide over one string", .play_in = slide_over_one, plain, {[blurred] = 1}},
    {"any slide over several", .play_in = slide_over_several, any_tone},
    {"a lifelike slide over several", .play_in = slide_over_several},
    {"a third slide on one pluck", .play_in = third_slide, any_tone, {[stray] = 1}},
    {0},
};

// The groups can be played side by side.
typedef struct {
  const char *name;
  const Kind *kinds;
  Room room;
  int takes_of_each_kind;
  enum { quick, slow } needle;
} Group;

static const Group groups[] = {
    {"basic", basic_kinds, quiet_room, 300, quick},
    {"thin", thin_kinds, quiet_room, 300, quick},
    {"tremolo", tremolo_kinds, quiet_room, 300, quick},
    {"stiff", stiff_kinds, stiff_strings, 100, quick},
    {"echo", echo_kinds, echoing_room, 100, quick},
    {"fan", fan_kinds, beside_a_fan, 100, quick},
    {"odd", odd_kinds, quiet_room, 300, quick},
    {"hum", hum_kinds, quiet_room, 300, quick},
    {"slide", slide_kinds, quiet_room, 200, quick},
    {"finger", finger_kinds, quiet_room, 200, quick},
    {"stiff-slide", room_slide_kinds, stiff_strings, 100, quick},
    {"echo-slide", room_slide_kinds, echoing_room, 100, quick},
    {"fan-slide", fan_slide_kinds, beside_a_fan, 100, quick},
    {"dying", dying_kinds, quiet_room, 200, quick},
    {"dying-hum", dying_hum_kinds, in_hum, 100, quick},
    {"lively", lively_kinds, lively_room, 100, quick},
    {"wall", wall_kinds, by_a_wall, 100, quick},
    {"middle", middle_kinds, quiet_room, 200, slow},
    {"slow-note", slow_note_kinds, quiet_room, 200, slow},
    {"slow-slide", slow_slide_kinds, quiet_room, 200, slow},
    // These are only surveyed.
    {"far", echo_kinds, across_the_room, 100, quick},
    {"loud-fan", fan_kinds, beside_a_loud_fan, 100, quick},
    {"loud", echo_kinds, loud_room, 100, quick},
    {0},
};

static const Group *group_named(const char *name) {
  for (const Group *group = groups; group->name; group++) {
    if (!strcmp(group->name, name)) return group;
  }

  fprintf(stderr, "there's no group named %s\n", name);
  exit(2);
}

static const Kind *kind_named(const Group *group, const char *name) {
  for (const Kind *kind = group->kinds; kind->name; kind++) {
    if (!strcmp(kind->name, name)) return kind;
  }

  fprintf(stderr, "there's no kind named %s\n", name);
  exit(2);
}

static Faults play_kind(const Group *group, const Kind *kind) {
  room = group->room;
  is_slow = group->needle == slow;
  return kind->play ? kind->play() : kind->play_in(kind->tones);
}

static Tally new_tally(const char *group, const char *kind) {
  return (Tally){.program = "trials", .group = group, .kind = kind, .names = fault_names};
}

// Returns whether no fault was more common than its kind allows.
static bool try_group(const Group *group) {
  bool has_passed = true;
  for (const Kind *kind = group->kinds; kind->name; kind++) {
    Tally tally = new_tally(group->name, kind->name);
    while (tally.takes < group->takes_of_each_kind) {
      uint64_t seed = synth_seed;
      Faults faults = play_kind(group, kind);
      tally_add(&tally, faults);
      has_passed &= tally_check(&tally, faults, kind->may_have, seed);
    }

    tally_print(&tally);
  }

  return has_passed;
}

// The tuner was mended against the usual takes, so only others give a fair rate.
static void survey(const Group *group, uint64_t first_seed) {
  synth_seed = first_seed;
  Tally all = new_tally(group->name, "ALL");
  for (const Kind *kind = group->kinds; kind->name; kind++) {
    Tally tally = new_tally(group->name, kind->name);
    while (tally.takes < 5 * group->takes_of_each_kind) {
      uint64_t seed = synth_seed;
      Faults faults = play_kind(group, kind);
      tally_add(&tally, faults);
      tally_add(&all, faults);
      if (faults >> deep & 1) tally_print_take(&tally, "deep", seed);
    }

    tally_print(&tally);
  }

  tally_print(&all);
}

static Faults replay(const char *group_name, const char *kind_name, uint64_t seed) {
  const Group *group = group_named(group_name);
  synth_seed = seed;
  return play_kind(group, kind_named(group, kind_name));
}

// Each of these takes once showed a deep note, in a longer run. They now have to be faultless.
static const struct {
  const char *group, *kind;
  uint64_t seed;
} once_deep[] = {
    // The note that was found had no fundamental, and its odd harmonics were older strings'.
    {"thin", "a soft pair over one pair", 14673748048608395390u},
    {"thin", "a soft pair over one pair", 11014907847174809345u},
    {"thin", "any tones with open strings", 10433635461624196109u},
    {"thin", "any tones with open strings", 18054272455610262435u},
    {"thin", "any tones with open strings", 5628216784376256710u},
    {"tremolo", "a tremolo over several", 14749069935156762042u},
    // A tremolo's stroke fell in step with the last, and the forecast's errors seemed to be a note.
    {"tremolo", "a tremolo over several", 16690483642951584471u},
    {"tremolo", "a tremolo over several", 17922043769820229589u},
    {"tremolo", "any tremolo over one", 3564440894913996569u},
    {"tremolo", "any tremolo over several", 2996687245374447931u},
    {"tremolo", "any tremolo over several", 5131171652444017846u},
    // A first pluck over one string was shown before it had been judged.
    {"thin", "down Rast, thin", 960006491412389701u},
    {"thin", "down Rast, thin", 13897854085631209021u},
    {"thin", "any tones over one string", 17162646004519889122u},
    {"thin", "a soft thin note over one string", 12821487838578448853u},
    {"basic", "a run over one open string", 15645840634105244935u},
    // After a click on a faded note, a fan passed for a new note over it, or for its fundamental.
    {"fan", "a fading note", 15771180375913643447u},
    {"fan", "a fading note", 3392590343017029549u},
    {"fan", "a fading note", 4109419013177733703u},
    {"fan", "a fading note", 5568595846398417489u},
    // A soft pluck near a bass string's overtone passed for that string's slide.
    {"thin", "a soft note over one string", 15760320012166882266u},
    // A note's timbre was learned while its pluck was still in the spectrum, so it seemed to slide.
    {"thin", "a soft pair over one pair", 4756776012952210287u},
    {"echo", "any tone 6 dB over several", 5483213118683085077u},
    {0},
};

static bool try_once_deep(void) {
  bool has_passed = true;
  for (int n = 0; once_deep[n].group; n++) {
    if (!replay(once_deep[n].group, once_deep[n].kind, once_deep[n].seed)) continue;
    Tally tally = new_tally(once_deep[n].group, once_deep[n].kind);
    tally_print_take(&tally, "FAILED", once_deep[n].seed);
    has_passed = false;
  }

  return has_passed;
}

int main(int count, char **words) {
  // Groups that run side by side mustn't split each other's lines.
  setvbuf(stdout, NULL, _IOLBF, 0);
  if (count == 2 && !strcmp(words[1], "once-deep")) return !try_once_deep();
  if (count == 2) return !try_group(group_named(words[1]));
  if (count != 4) return 2;
  if (!strcmp(words[1], "survey")) {
    survey(group_named(words[3]), strtoull(words[2], NULL, 10));
    return 0;
  }

  is_printing = true;
  return replay(words[1], words[2], strtoull(words[3], NULL, 10)) != 0;
}
