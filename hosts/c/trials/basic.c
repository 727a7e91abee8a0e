// Lone notes, pairs, leaps and tremolos, and a room with nobody playing.
#include <math.h>

#include "scenes.h"

Faults one_note(void) {
  Scene scene = new_scene(0.7);
  double cents = synth_between(a1, c6), at = synth_between(0, 0.2);
  pluck(&scene, cents, at, never, synth_between(2000, 20000));
  Heard heard = perform(&scene);
  return is_never_off(&heard, 0, 0.7, cents, 10) | reads(&heard, at + prompt, 0.69, cents, 3);
}

Faults fading_note(void) {
  Scene scene = new_scene(4);
  double cents = synth_between(a1, 2400), click_at = synth_between(0.4, 2);
  pluck(&scene, cents, 0.1, never, synth_between(2000, 20000));
  synth_click(&scene.take, click_at, synth_between(0, 10000));
  Heard heard = perform(&scene);
  return covers(&heard, 0.22, 0.39, 1) | is_never_off(&heard, 0, 4, cents, 100);
}

// The pick reaches the second string a moment after the first.
Faults beating_pair(void) {
  Scene scene = new_scene(2.5);
  double cents = synth_between(-700, 2400), apart = synth_between(0, 20);
  double position = synth_between(0.1, 0.3), level = synth_between(2000, 10000);
  scene_note(&scene, cents, 0.1);
  Note note = {hz_at(cents - apart / 2), 0.1, never, level, synth_between(0.35, 1)};
  synth_string(&scene.take, note, position);
  note.hz = hz_at(cents + apart / 2);
  note.level *= synth_between(0.6, 1);
  note.at += synth_between(0, 0.008);
  synth_string(&scene.take, note, position);
  Heard heard = perform(&scene);
  return covers(&heard, 0.22, 1, 0.7) | is_never_off(&heard, 0, 2.5, cents, 100) |
         is_never_off(&heard, 0.3, 1, cents, apart / 2 + 4);
}

static Faults follows(double from, double to, bool first_rings_on, double within) {
  Scene scene = new_scene(1.6);
  double at = synth_between(0.4, 1.1), level = synth_between(3000, 12000);
  pluck(&scene, from, 0.1, first_rings_on ? never : at - synth_between(0, 0.03), level);
  pluck(&scene, to, at, never, level * synth_between(first_rings_on ? 1 : 0.5, 1.5));
  Heard heard = perform(&scene);
  return reads(&heard, at + prompt, at + 0.4, to, within) | shows_only_what_was_played(&heard, 50);
}

static Faults follows_interval(double interval, bool first_rings_on, double within) {
  double low = synth_between(a1, 1800), high = low + interval;
  return coin() ? follows(low, high, first_rings_on, within)
                : follows(high, low, first_rings_on, within);
}

Faults octave_leap(void) { return follows_interval(synth_between(1185, 1215), false, 5); }
Faults other_leap(void) { return follows_interval(synth_between(0, 1800), false, 5); }
Faults ringing_octave(void) { return follows_interval(synth_between(1190, 1210), true, 15); }
Faults ringing_other(void) { return follows_interval(synth_between(150, 1100), true, 8); }

// The slow needle takes a pluck that's under a quarter tone away for the same note.
Faults other_note(void) {
  return follows_interval(50 * exp2(synth_between(0, 5)), false, 5);
}

Faults same_note_again(void) {
  double cents = synth_between(a1, 3000);
  return follows(cents, cents, false, 5);
}

Faults tremolo(void) {
  Scene scene = new_scene(1.6);
  double cents = synth_between(-700, 2400), gap = synth_between(0.075, 0.16);
  double level = synth_between(3000, 12000), position = synth_between(0.12, 0.25);
  scene_note(&scene, cents, 0.1);
  for (double at = 0.1, next; at < 1.6; at = next) {
    next = at + gap * synth_between(0.9, 1.1);
    Note note = {hz_at(cents), at, next - 0.003, level * synth_between(0.6, 1.4), 0.6};
    synth_click(&scene.take, at, note.level * 0.3);
    synth_string(&scene.take, note, position * synth_between(0.85, 1.15));
  }

  Heard heard = perform(&scene);
  return covers(&heard, 0.22, 1.6, 0.25) | is_never_off(&heard, 0, 1.6, cents, 10);
}

Faults empty_room(void) {
  Scene scene = new_scene(5);
  Heard heard = perform(&scene);
  return shows_only_what_was_played(&heard, 0);
}

Faults power_on(void) {
  Scene scene = scene_after(0, 2);
  Heard heard = perform(&scene);
  return shows_only_what_was_played(&heard, 0);
}

Faults clicks_and_noise(void) {
  Scene scene = new_scene(5);
  double level = exp2(synth_between(3, 12));
  synth_noise(&scene.take, level, exp2(synth_between(4, 13)));
  for (int n = 0; n < 5; n++) {
    double at = synth_between(0, 5);
    synth_click(&scene.take, at, synth_between(500, 20000));
  }

  Heard heard = perform(&scene);
  return shows_only_what_was_played(&heard, 0);
}
