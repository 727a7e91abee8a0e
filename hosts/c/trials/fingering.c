#include "fingering.h"

#include <math.h>

Fingering over_open_strings(int fewest, int most) {
  Fingering fingering = {.at = 0.2};
  for (int strings = (int)synth_between(fewest, most + 1); fingering.strings < strings;) {
    double cents = open_string();
    bool is_ringing = false;
    for (int n = 0; n < fingering.strings; n++) is_ringing |= fingering.open[n] == cents;
    if (is_ringing) continue;
    fingering.open[fingering.strings] = cents;
    fingering.open_at[fingering.strings++] = fingering.at;
    fingering.at += synth_between(0.25, 0.45);
  }

  fingering.at += synth_between(0, 0.3);
  fingering.cents = any_stop();
  return fingering;
}

double cents_after(const Fingering *fingering, int bends) {
  double cents = fingering->cents;
  for (int n = 0; n < bends; n++) cents += fingering->bends[n].cents;
  return cents;
}

Bend add_slide(Fingering *fingering, double seconds, double least, double most) {
  int count = fingering->bend_count++;
  double from = cents_after(fingering, count), cents;
  do cents = any_stop() - from;
  while (fabs(cents) < least || fabs(cents) > most);
  double at = count ? fingering->bends[count - 1].until + synth_between(0.21, 0.35)
                    : fingering->at + synth_between(0.13, 0.5);
  return fingering->bends[count] = (Bend){.from = at, .until = at + seconds, .cents = cents};
}

Scene fingered_scene(Tones *tones, const Fingering *fingering, double decibels, double due,
                     double *loud_until) {
  double end = due + 0.4, seconds = end + 0.06;
  Scene scene = new_scene(seconds);
  Take *take = &scene.take;

  // A slide up uses the note's sound more quickly, and at most twice as fast.
  Scene strings = {.take = take_new(take->rate, 0, seconds)};
  Scene unbent = {.take = take_new(take->rate, 0, 2 * seconds - fingering->at)};
  strings.take.stiffness = unbent.take.stiffness = take->stiffness;
  for (int n = 0; n < fingering->strings; n++) {
    pluck_in(tones, &strings, fingering->open[n], fingering->open_at[n], synth_between(2000, 4000));
    scene_note(&scene, fingering->open[n], fingering->open_at[n]);
  }

  pluck_in(tones, &unbent, fingering->cents, fingering->at, 4000);
  Take note = take_bent(&unbent.take, seconds, fingering->bends, fingering->bend_count);
  scene_note(&scene, fingering->cents, fingering->at);
  for (int n = 0; n < fingering->bend_count; n++) {
    scene_note(&scene, cents_after(fingering, n + 1), fingering->bends[n].from);
  }

  double lead = take_power(&note, due) / take_power(&strings.take, due);
  double gain = sqrt(pow(10, decibels / 10) / lead), *under = strings.take.sound, peak = 0;
  for (size_t n = 0; n < take->size; n++) peak = fmax(peak, fabs(under[n] + gain * note.sound[n]));
  double scale = 16000 / peak, faintest = 100 * take_power(take, due) / pow(scale * gain, 2);
  for (*loud_until = due; *loud_until < end - 0.005; *loud_until += 0.01) {
    double least = fmax(lead / 2 * take_power(&strings.take, *loud_until), faintest);
    if (take_power(&note, *loud_until) < least) break;
  }

  for (size_t n = 0; n < take->size; n++) {
    take->sound[n] += scale * (under[n] + gain * note.sound[n]);
  }

  take_free(&strings.take);
  take_free(&unbent.take);
  take_free(&note);
  return scene;
}

double loud_enough(void) { return coin() ? 6 : synth_between(6, 24); }

double pull_at(const Fingering *fingering, double cents) {
  for (int n = 0; n < fingering->strings; n++) {
    if (fabs(fingering->open[n] - cents) <= 30) return fabs(fingering->open[n] - cents);
  }

  return 0;
}

double slide_time(void) { return coin() ? 0.1 : 0.1 * exp2(synth_between(0, 3)); }

Bend any_vibrato(double at) {
  Bend bend = {.from = at + (coin() ? 0 : synth_between(0, 0.2))};
  bend.until = bend.from;
  bend.depth = synth_between(5, 40);
  bend.hz = synth_between(4, 7);
  return bend;
}
