#include "judge.h"

#include <math.h>
#include <stdio.h>
#include <stdlib.h>

#include "oud.h"

static const double c3 = 130.8128;
const double rast[7] = {0, 200, 350, 500, 700, 900, 1050};

// A reading that's further than this from a note can't be excused as that note.
static const double most_blur = 20;

const char *const fault_names[] = {"blank", "blurred", "older", "octave high",
                                   "overtone", "stray", "deep"};

bool is_printing, is_slow;

double hz_at(double cents) { return c3 * exp2(cents / 1200); }

void scene_note(Scene *scene, double cents, double at) {
  if (scene->count == max_notes) abort();
  scene->cents[scene->count] = cents;
  scene->at[scene->count++] = at;
}

static int frame_at(double time) { return (int)ceil(time * 100); }

// Prints a line for each note, and for each reading that differs from the last line's.
static void print(const Heard *heard) {
  const Scene *scene = &heard->scene;
  double last = NAN;
  for (int frame = 0, n = 0; frame < max_frames; frame++) {
    for (; n < scene->count && frame_at(scene->at[n]) <= frame; n++) {
      printf("%.3f s  plucked %.0f\n", scene->at[n], scene->cents[n]);
    }

    double cents = heard->cents[frame];
    if (isnan(cents) ? isnan(last) : fabs(cents - last) < 3) continue;
    printf(isnan(cents) ? "%.3f s    blank\n" : "%.3f s    read %.0f\n", frame / 100.0, cents);
    last = cents;
  }
}

Heard play(Scene *scene) {
  Take *take = &scene->take;
  if (take->size * 100 > (size_t)take->rate * max_frames) abort();

  oud_Tuner tuner = oud_Tuner_new(take->rate).ok;
  if (is_slow) oud_Tuner_set_slow_needle(&tuner, true);
  Heard heard = {.scene = *scene};
  for (ptrdiff_t at = -take->lead; at < 0; at++) {
    int16_t sample = take_sample(take, at);
    oud_Tuner_listen(&tuner, (oud_I16Slice){&sample, 1});
  }

  for (size_t frame = 0, at = 0; frame < max_frames; frame++) {
    heard.cents[frame] = NAN;
    size_t end = (frame * (size_t)take->rate + 99) / 100, size = 0;
    if (end > take->size) continue;

    int16_t block[oud_max_sample_rate / 100];
    while (at < end) block[size++] = take_sample(take, (ptrdiff_t)at++);
    oud_Tuner_listen(&tuner, (oud_I16Slice){block, size});
    oud_ReadingOrNone got = oud_Tuner_read(&tuner, c3, (oud_F64Slice){rast, 7}).ok;
    if (!got.is_some) continue;
    heard.cents[frame] = rast[got.value.degree] + 1200 * (double)got.value.octave + got.value.cents;
  }

  take_free(take);
  if (is_printing) print(&heard);
  return heard;
}

static int notes_by(const Scene *scene, int frame) {
  int count = 0;
  while (count < scene->count && frame_at(scene->at[count]) <= frame) count++;
  return count;
}

static bool was_played(const Scene *scene, int frame, double cents, double within) {
  for (int n = 0; n < notes_by(scene, frame); n++) {
    if (fabs(cents - scene->cents[n]) < within) return true;
  }

  return false;
}

// Says what a reading is, given that it isn't what it should be.
static Faults fault_at(const Heard *heard, int frame) {
  const Scene *scene = &heard->scene;
  int count = notes_by(scene, frame);
  if (count == 0) return 1 << stray;

  double cents = heard->cents[frame], newest = scene->cents[count - 1];
  if (fabs(cents - newest) < most_blur) return 1 << blurred;
  if (was_played(scene, frame, cents, most_blur)) return 1 << older_note;
  if (was_played(scene, frame, cents - 1200, most_blur)) return 1 << octave_high;
  for (int k = 3; k <= 8; k++) {
    if (was_played(scene, frame, cents - 1200 * log2(k), most_blur)) return 1 << overtone;
  }

  return cents < newest - 100 ? 1 << deep : 1 << stray;
}

Faults covers(const Heard *heard, double from, double until, double least_share) {
  int frames = 0, read = 0;
  for (int frame = frame_at(from); frame < until * 100; frame++) {
    frames++;
    read += !isnan(heard->cents[frame]);
  }

  return frames > 0 && read >= least_share * frames ? 0 : 1 << blank;
}

Faults is_never_off(const Heard *heard, double from, double until, double cents, double by) {
  Faults faults = 0;
  for (int frame = frame_at(from); frame < until * 100; frame++) {
    double sharp = heard->cents[frame] - cents;
    if (sharp < -by || sharp > by + heard->scene.stretch) faults |= fault_at(heard, frame);
  }

  return faults;
}

Faults reads(const Heard *heard, double from, double until, double cents, double within) {
  return covers(heard, from, until, 1) | is_never_off(heard, from, until, cents, within);
}

Faults shows_nothing(const Heard *heard, double from, double until) {
  for (int frame = frame_at(from); frame < until * 100; frame++) {
    if (!isnan(heard->cents[frame])) return 1 << stray;
  }

  return 0;
}

Faults shows_only_what_was_played(const Heard *heard, double within) {
  Faults faults = 0;
  for (int frame = 0; frame < max_frames; frame++) {
    double cents = heard->cents[frame];
    if (isnan(cents) || was_played(&heard->scene, frame, cents, within)) continue;
    faults |= fault_at(heard, frame);
  }

  return faults;
}
