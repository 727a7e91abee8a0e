// Sounds that are easily taken for others: clicks, knocks, whistles and dull notes.
#include <math.h>

#include "scenes.h"

// A pair whose second harmonic is the loudest, and is soon all that's left. So is one string, if
// the two aren't `apart`.
static void hollow_pair(Scene *scene, double cents, double apart, double until) {
  double amplitudes[synth_harmonics] = {0.4, 1, 0.3, synth_between(0, 0.3)};
  double haste = synth_between(2, 4);
  scene_note(scene, cents, 0.1);
  Note note = {hz_at(cents - apart / 2), 0.1, until, apart > 0 ? 4000 : 8000, 1};
  synth_harmonic_note(&scene->take, note, amplitudes, haste);
  if (apart == 0) return;

  note.hz = hz_at(cents + apart / 2);
  note.level *= synth_between(0.6, 1);
  synth_harmonic_note(&scene->take, note, amplitudes, haste);
}

static Faults click_on_faded_pair_in(Scene scene, double least_read) {
  double cents = synth_between(-700, 2400), at = synth_between(0.8, 2);
  hollow_pair(&scene, cents, synth_between(0, 12), never);
  synth_click(&scene.take, at, synth_between(1000, 8000));
  Heard heard = perform(&scene);

  // A pair that starts with next to no fundamental has no rule.
  if (is_never_off(&heard, 0, at, cents, 100)) return 0;
  return is_never_off(&heard, at, 2.3, cents, 100) | covers(&heard, at, 2.3, least_read);
}

Faults click_on_faded_pair(void) { return click_on_faded_pair_in(new_scene(2.3), 0.2); }

// The pair may have faded under this hiss, so it needn't be read.
Faults click_on_pair_in_hiss(void) {
  Scene scene = new_scene(2.3);
  synth_noise(&scene.take, exp2(synth_between(5, 8)), 3000);
  return click_on_faded_pair_in(scene, 0);
}

// This is the leap that's most like a click: it's dull, and only a little louder than the overtone
// that it ends. The pick may touch the string first.
Faults dull_leap_from_faded_pair(void) {
  Scene scene = new_scene(1.5);
  double cents = synth_between(-700, 1800), at = synth_between(0.9, 1.2);
  hollow_pair(&scene, cents, coin() ? 0 : synth_between(0, 12), at);
  cents += synth_between(1190, 1210);
  scene_note(&scene, cents, at);
  Note note = {hz_at(cents), at, never, 8000 * exp(-1.15 * (at - 0.1)), 1};
  note.level *= synth_between(1.3, 2.5);
  synth_harmonic_note(&scene.take, note, (double[synth_harmonics]){1, synth_between(0, 0.4)}, 1);
  double touch = at - synth_between(0, 0.05);
  if (coin()) synth_click(&scene.take, touch, synth_between(1000, 6000));
  Heard heard = perform(&scene);
  return reads(&heard, at + prompt, 1.5, cents, 5);
}

// Any tone above the range, up to the highest that a microphone of any rate can carry.
Faults whistle(void) {
  static const int rates[] = {8000, 11025, 16000, 22050, 32000, 44100, 48000, 96000, 192000};
  Scene scene = {.take = take_new(rates[(int)synth_between(0, 9)], 0, 0.6)};
  synth_noise(&scene.take, 3, 5000);
  double hz = 1250 * pow(scene.take.rate / 2.0 / 1250, synth_between(0, 1));
  Note note = {hz, 0.2, never, exp2(synth_between(8, 15)), INFINITY};
  synth_exact_note(&scene.take, note, (double[synth_exact_harmonics]){1});
  Heard heard = perform(&scene);
  return shows_nothing(&heard, 0, 0.6);
}

Faults too_high_after_a_note(void) {
  Scene scene = new_scene(1.3);
  double at = synth_between(0.5, 0.8), cents = synth_between(-1200, 2400);
  pluck(&scene, cents, 0.1, at - synth_between(0, 0.2), 6000);
  pluck(&scene, synth_between(3900, 5900), at, never, 6000);
  Heard heard = perform(&scene);
  return shows_nothing(&heard, at + 0.05, 1.3);
}

// A click that makes the body ring, at any pitch, before she has played or after.
Faults knock(void) {
  Scene scene = new_scene(1.2);
  if (coin()) pluck(&scene, synth_between(-1200, 2400), 0.1, 0.4, 6000);
  double at = synth_between(0.6, 0.8), hz = 80 * exp2(synth_between(0, 3.7));
  synth_click(&scene.take, at, synth_between(0, 8000));
  Note ring = {hz, at, never, synth_between(2000, 15000), 0};
  ring.life = synth_between(0.005, 0.025);
  synth_exact_note(&scene.take, ring, (double[synth_exact_harmonics]){1});
  Heard heard = perform(&scene);
  return shows_nothing(&heard, at, 1.2);
}

// A bass note that's nearly a sine is plucked again, in any phase and about as loud as it was.
Faults dull_bass_again(void) {
  Scene scene = new_scene(1);
  double cents = a1 + pow(synth_between(0, 7), 3), at = synth_between(0.4, 0.7);
  double amplitudes[synth_exact_harmonics] = {1, synth_between(0, 0.15)};
  double level = 5000 * exp(-(at - 0.1) / 0.7) * synth_between(1, 1.5);
  scene_note(&scene, cents, 0.1);
  synth_exact_note(&scene.take, (Note){hz_at(cents), 0.1, at, 5000, 0.7}, amplitudes);
  synth_exact_note(&scene.take, (Note){hz_at(cents), at, never, level, 0.7}, amplitudes);
  Heard heard = perform(&scene);
  return is_never_off(&heard, 0, 1, cents, 50) | covers(&heard, at + prompt, 1, 1);
}
