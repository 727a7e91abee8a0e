// Soft notes in hum or hiss, and hum that starts late. These make their own noise.
#include <math.h>

#include "scenes.h"

// Adds a note that's this many `decibels` over a room of some `level`.
static void note_over_room(Scene *scene, Note note, double cents, Tones *tones, double decibels) {
  scene_note(scene, cents, note.at);
  note.hz = hz_at(cents), note.life = plain_life;
  note.level *= pow(10, decibels / 20) / plain_root_mean_square;
  synth_tone(&scene->take, note, tones(cents));
}

Faults note_just_over_hum(Tones *tones) {
  Scene scene = scene_after(2, 0.8);
  double level = exp2(synth_between(6, 8)), cents = synth_between(-1200, 2400);
  add_drifting_hum(&scene.take, level, -2);
  Note note = {.at = 0.1, .until = never, .level = level};
  note_over_room(&scene, note, cents, tones, synth_between(13, 22));
  Heard heard = perform(&scene);
  return covers(&heard, 0.1 + prompt, 0.3, 1) | is_never_off(&heard, 0, 0.8, cents, 50);
}

// The second note is often an overtone of the first. It may swell in, as a voice or a ney does.
Faults soft_note_after_a_rest(void) {
  Scene scene = scene_after(2, 2.6);
  double level = exp2(synth_between(6, 8)), first = synth_between(-1200, 700);
  double second = coin() ? synth_between(-1200, 2400) : first + (coin() ? 1200 : 1902);
  double at = synth_between(1, 2), swell = coin() ? 0.001 : synth_between(0, 0.15);
  bool has_hum = coin();
  if (has_hum) add_drifting_hum(&scene.take, level, -2);
  else synth_noise(&scene.take, level, 1000);
  note_over_room(&scene, (Note){.at = 0.1, .until = 0.6, .level = level}, first, plain, 30);

  Scene alone = {.take = take_new(scene.take.rate, 0, 2.6)};
  Note note = {.at = at, .until = never, .level = level};
  note_over_room(&alone, note, second, plain, synth_between(14, 22));
  for (size_t n = 0; n < alone.take.size; n++) {
    double gain = fmin(1, ((double)n / alone.take.rate - at) / swell);
    scene.take.sound[n] += gain * alone.take.sound[n];
  }

  take_free(&alone.take);
  scene_note(&scene, second, at);
  Heard heard = perform(&scene);
  return is_never_off(&heard, 0.8, 2.6, second, 50) | covers(&heard, at, at + 0.4, 0.2);
}

// The hum is missed at power-on, or comes on later, and she never leaves it alone for long.
Faults late_hum(void) {
  Scene scene = scene_after(coin() ? 2 : 0, 14);
  double level = exp2(synth_between(6.5, 8.5)), last = 0;
  add_drifting_hum(&scene.take, level, 0);
  for (double at = 0.005; at < 13; at += synth_between(1, 3)) {
    if (coin()) synth_click(&scene.take, at, synth_between(4000, 20000));
    else pluck(&scene, synth_between(0, 2400), at, at + 0.2, 10000);
    last = at;
  }

  take_skip(&scene.take, last);
  Heard heard = perform(&scene);
  return shows_nothing(&heard, 0.4, 14 - last);
}

// Rast's low seventh is at hum's 120 Hz, and a long, soft pair may hold its level as it beats.
Faults pair_at_the_pitch_of_hum(void) {
  Scene scene = new_scene(6);
  double apart = synth_between(1, 15), gap = synth_between(1, 5), life = synth_between(1, 4);
  Note note = {.level = synth_between(300, 900), .life = life};
  for (note.at = 0.3; note.at < 5.4; note.at += gap) {
    note.until = fmin(note.at + gap, 5.5);
    scene_note(&scene, -150, note.at);
    for (int side = -1; side <= 1; side += 2) {
      note.hz = hz_at(-150 + side * apart / 2);
      synth_tone(&scene.take, note, plain_tone);
    }
  }

  note_over_room(&scene, (Note){.at = 5.6, .until = never, .level = 25}, 700, plain, 18);
  Heard heard = perform(&scene);
  return reads(&heard, 5.6 + prompt, 5.9, 700, 5);
}
