#include "stage.h"

#include <math.h>

Room room;

Scene scene_after(double lead, double seconds) {
  Scene scene = {.take = take_new(any_rate(), lead, seconds)};
  add_trial_noise(&scene.take, room);
  scene.take.stiffness = any_stiffness(room);
  scene.stretch = 1200 * log2(synth_overtone(&scene.take, 8) / 8);
  return scene;
}

Scene new_scene(double seconds) {
  return scene_after(has_fan(room) || room == in_hum ? 2 : 0, seconds);
}

Heard perform(Scene *scene) {
  add_trial_echo(&scene->take, room);
  return play(scene);
}

void pluck(Scene *scene, double cents, double at, double until, double level) {
  Take *take = &scene->take;
  scene_note(scene, cents, at);
  Note note = {hz_at(cents), at, until, level, synth_between(0.35, 1)};
  synth_click(take, at, level * synth_between(0, 0.6));
  if (coin()) {
    synth_string(take, note, synth_between(0.1, 0.3));
    return;
  }

  double amplitudes[synth_harmonics];
  amplitudes[0] = synth_between(0.3, 1);
  amplitudes[1] = synth_between(0.2, 1);
  for (int k = 3; k <= synth_harmonics; k++) amplitudes[k - 1] = synth_between(0, 2.0 / k);
  synth_harmonic_note(take, note, amplitudes, synth_between(1, 3));
}

void pluck_in(Tones *tones, Scene *scene, double cents, double at, double level) {
  if (!tones) {
    pluck(scene, cents, at, never, level);
    return;
  }

  scene_note(scene, cents, at);
  synth_tone(&scene->take, (Note){hz_at(cents), at, never, level, plain_life}, tones(cents));
}

Note next_note(Scene *scene, double cents, double at, double until, double level) {
  scene_note(scene, cents, at);
  return (Note){hz_at(cents), at, until, level, plain_life};
}

bool is_beside(double cents, double string) { return fabs(cents - string) < 100; }
