// Notes under which a knock, a damped note or an echo dies away.
#include <math.h>

#include "passage.h"
#include "scenes.h"

// Plucks a string whose harmonics have any phases. The odd ones fade `odd_haste` times as fast.
static void pluck_tone(Scene *scene, Note note, Tone tone, double odd_haste) {
  double amplitudes[synth_harmonics] = {0};
  for (int k = 0; k < synth_exact_harmonics; k++) amplitudes[k] = 2 * tone.amplitudes[k];
  synth_harmonic_note(&scene->take, note, amplitudes, odd_haste);
}

// Plucks a string or a pair, in any of the tones here. Returns its strongest harmonic's amplitude.
static double any_pluck(Scene *scene, double cents, double at, double until, double level) {
  Note note = next_note(scene, cents, at, until, level);
  Tone tone = plain_tone;
  switch ((int)synth_between(0, 4)) {
    case 0: pluck_tone(scene, note, tone, 1); break;
    case 1: pluck_tone(scene, note, tone = hollow_tone, 3); break;
    case 2: synth_tone(&scene->take, note, tone = any_tone(cents)); break;
    default:
      tone.amplitudes[0] = synth_between(0.3, 1);
      for (int k = 1; k < synth_exact_harmonics; k++) tone.amplitudes[k] *= synth_between(0, 2);
      pluck_tone(scene, note, tone, synth_between(1, 3));
  }

  double strongest = 0;
  for (int k = 0; k < synth_exact_harmonics; k++) strongest = fmax(strongest, tone.amplitudes[k]);
  return level * strongest;
}

// Whatever was dying as the last note was plucked, that note is what's read once it has gone.
static Faults reads_once_clear(Scene *scene) {
  double at = scene->at[scene->count - 1], cents = scene->cents[scene->count - 1];
  Heard heard = perform(scene);
  return reads(&heard, at + patient, at + 0.5, cents, 5);
}

// Half of the knocks are as loud as they may be, and half as long. Most are at 80 to 140 Hz.
static Faults reads_through_knock(Scene *scene, double cents, double at) {
  double strongest = any_pluck(scene, cents, at, never, synth_between(2000, 6000));
  Note ring = {.at = at, .until = never};
  ring.hz = 80 * exp2(synth_between(0, coin() ? 0.8 : 3));
  ring.level = strongest * (coin() ? 2 : synth_between(0.5, 2));
  ring.life = coin() ? 0.03 : synth_between(0.01, 0.03);
  pluck_tone(scene, ring, (Tone){.amplitudes = {1}}, 1);
  return reads_once_clear(scene);
}

Faults knock_on_first_note(void) {
  Scene scene = new_scene(0.8);
  double cents = any_stop();
  return reads_through_knock(&scene, cents, synth_between(0.15, 0.25));
}

// The last note is damped by this one, or some time before it.
Faults knock_on_later_note(void) {
  Scene scene = new_scene(1.4);
  double at = synth_between(0.5, 0.85), rest = coin() ? 0 : synth_between(0, 0.25);
  any_pluck(&scene, any_degree(), 0.1, at - rest, 4000);
  return reads_through_knock(&scene, any_stop(), at);
}

Faults knock_over_a_string(void) {
  Scene scene = new_scene(1.4);
  double at = synth_between(0.4, 0.85), string = open_string(), cents;
  any_pluck(&scene, string, 0.1, never, 4000);
  do cents = any_stop();
  while (is_beside(cents, string));
  return reads_through_knock(&scene, cents, at);
}

// Half of the dampings are as soft as they may be.
static double soft_damping(void) { return coin() ? 0.05 : synth_between(0.01, 0.05); }

// Half of the second notes come a quarter of a second after the first.
static Faults follows_quickly(double from, double to, double damping) {
  Scene scene = new_scene(1.3);
  scene.take.damping = damping;
  double at = 0.15 + (coin() ? 0.25 : synth_between(0.15, 0.6));
  any_pluck(&scene, from, 0.15, at, 4000);
  any_pluck(&scene, to, at, never, coin() ? 4000 : synth_between(2000, 6000));
  return reads_once_clear(&scene);
}

// Half of the leaps are of an octave, and the rest are to the next two overtones.
static Faults leap_up(double damping) {
  double from = synth_between(-1200, 1200), leap = coin() ? 1200 : coin() ? 1902 : 2400;
  return follows_quickly(from, from + leap + (coin() ? 0 : synth_between(-10, 10)), damping);
}

Faults quick_leap(void) { return leap_up(0); }
Faults leap_from_soft_damping(void) { return leap_up(soft_damping()); }

Faults note_after_soft_damping(void) {
  double from = any_degree(), to = any_stop();
  return follows_quickly(from, to, soft_damping());
}

// An echo is left to do by itself what a soft finger does in a dry room.
static Scene lingering_scene(double seconds) {
  Scene scene = new_scene(seconds);
  if (!has_strong_echo(room)) scene.take.damping = soft_damping();
  return scene;
}

static Faults follows_plain_note(double interval, Tone tone, double odd_haste) {
  Scene scene = lingering_scene(1.2);
  double cents = synth_between(-1200, 1200), at = coin() ? 0.45 : synth_between(0.4, 0.65);
  pluck_tone(&scene, next_note(&scene, cents, 0.2, at, 4000), plain_tone, 1);
  pluck_tone(&scene, next_note(&scene, cents + interval, at, never, 4000), tone, odd_haste);
  return reads_once_clear(&scene);
}

// These two sound much alike, until the first note has gone.
Faults plain_leap(void) { return follows_plain_note(1200, plain_tone, 1); }
Faults hollow_note_again(void) { return follows_plain_note(0, hollow_tone, 3.5); }

// Returns a pitch from C2 to C4 that, like its octave, is clear of two strings' own.
static double leap_between(double string, double other) {
  for (;;) {
    double low = any_stop(), high = low + 1200;
    bool is_clear = !is_beside(low, string) && !is_beside(high, string);
    if (low <= 1200 && is_clear && !is_beside(low, other) && !is_beside(high, other)) return low;
  }
}

Faults leap_over_strings(void) {
  Scene scene = lingering_scene(2.2);
  double string = open_string(), other = open_string(), low = leap_between(string, other);
  double first = synth_between(0.8, 1.1), second = first + synth_between(0.2, 0.5);
  if (coin() && other != string) any_pluck(&scene, other, 0.1, never, 2500);
  any_pluck(&scene, string, 0.45, never, 2500);
  any_pluck(&scene, low, first, second, 4000);
  any_pluck(&scene, low + 1200, second, never, 4000);
  return reads_once_clear(&scene);
}

// Where a pair's beat is quietest, what's under its octave dies away too, but then comes back.
Faults beating_pair_again(void) {
  Scene scene = new_scene(1.5);
  scene.take.damping = coin() ? 0 : soft_damping();
  double cents = synth_between(-700, 2400), apart = synth_between(0, 25);
  double times[] = {0.1, synth_between(0.35, 0.8), never};
  Tone tone = coin() ? plain_tone : bright(cents);
  for (int n = 0; n < 2; n++) {
    Note note = next_note(&scene, cents, times[n], times[n + 1], synth_between(1500, 3000));
    note.hz = hz_at(cents - apart / 2);
    synth_tone(&scene.take, note, tone);
    note.hz = hz_at(cents + apart / 2);
    note.level *= coin() ? 1 : synth_between(0.6, 1);
    note.at += synth_between(0, 0.004);
    synth_tone(&scene.take, note, tone);
  }

  Heard heard = perform(&scene);
  return is_never_off(&heard, times[1] + prompt, 1.5, cents, 100);
}

// She plays a note or two, an open string that rings on, and another note soon after. Then she
// leaps an octave. The first notes are often the string's octave, and the last is often near it.
Faults leap_after_a_phrase(void) {
  Passage passage = {.draw_tone = plain};
  double string = open_string(), low;
  for (int notes = coin() ? 1 : 2; passage.count < notes;) {
    double cents = coin() ? string + 1200 : any_degree();
    add_note(&passage, cents, synth_between(0.15, 0.4), false, 4000);
  }

  add_note(&passage, string, synth_between(0.15, 0.4), true, 4000);
  do low = coin() ? any_degree() : string + synth_between(-300, 300);
  while (fabs(low) > 1200 || is_beside(low, string) || is_beside(low + 1200, string));
  add_note(&passage, low, synth_between(0.15, 0.25), false, 4000);
  add_note(&passage, low + 1200, synth_between(0.2, 0.6), false, 4000);
  double at = passage.notes[passage.count - 1].at;
  Heard heard = play_passage(&passage, at + 0.5);
  return reads(&heard, at + (has_strong_echo(room) ? patient : prompt), at + 0.5, low + 1200, 5);
}
