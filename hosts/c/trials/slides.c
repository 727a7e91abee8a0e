// Slides and vibratos over strings that still ring.
#include <math.h>

#include "fingering.h"
#include "scenes.h"

static const double fourth = 500, arrival = 0.2;

// The rules are for a note that was being read when its slide began.
static bool was_read(const Heard *heard, const Fingering *fingering, int slide) {
  double start = fingering->bends[slide].from, cents = cents_after(fingering, slide);
  return !reads(heard, start - 0.01, start, cents, 8 + pull_at(fingering, cents));
}

// From 200 ms after the last slide, the reading is where it ended. Until then, any that there is
// lies between its two ends.
static Faults arrives(Tones *tones, const Fingering *fingering) {
  int last = fingering->bend_count - 1;
  Bend slide = fingering->bends[last];
  double from = cents_after(fingering, last), to = from + slide.cents;
  double due = slide.until + arrival, until;
  Scene scene = fingered_scene(tones, fingering, loud_enough(), due, &until);
  Heard heard = perform(&scene);
  if (until == due || !was_read(&heard, fingering, last)) return 0;

  double reach = fabs(slide.cents) / 2 + 8 + fmax(pull_at(fingering, from), pull_at(fingering, to));
  return is_never_off(&heard, slide.from, due, (from + to) / 2, reach) |
         reads(&heard, due, until, to, 8 + pull_at(fingering, to));
}

static Faults slide_over(Tones *tones, int fewest, int most) {
  Fingering fingering = over_open_strings(fewest, most);
  add_slide(&fingering, slide_time(), 20, fourth);
  return arrives(tones, &fingering);
}

Faults slide_over_one(Tones *tones) { return slide_over(tones, 1, 1); }
Faults slide_over_several(Tones *tones) { return slide_over(tones, 2, 6); }

Faults third_slide(Tones *tones) {
  Fingering fingering = over_open_strings(1, 3);
  while (fingering.bend_count < 3) add_slide(&fingering, synth_between(0.1, 0.2), 20, fourth);
  return arrives(tones, &fingering);
}

// After this slide, the reading may be blank or any string's. It's never where her finger was.
static Faults leaves_nothing_behind(Tones *tones, const Fingering *fingering, double decibels) {
  double due = fingering->bends[0].until + arrival, until;
  Scene scene = fingered_scene(tones, fingering, decibels, due, &until);
  Heard heard = perform(&scene);
  if (until == due || !was_read(&heard, fingering, 0)) return 0;

  for (int frame = 0; frame < max_frames; frame++) {
    for (int n = 0; n < fingering->strings; n++) {
      if (fabs(heard.cents[frame] - fingering->open[n]) <= 30) heard.cents[frame] = NAN;
    }
  }

  return is_never_off(&heard, due, due + 0.4, cents_after(fingering, 1), 30);
}

Faults softer_slide(Tones *tones) {
  Fingering fingering = over_open_strings(1, 3);
  add_slide(&fingering, slide_time(), 50, fourth);
  return leaves_nothing_behind(tones, &fingering, synth_between(-9, 6));
}

Faults longer_slide(Tones *tones) {
  Fingering fingering = over_open_strings(1, 3);
  add_slide(&fingering, slide_time(), fourth + 1, 1200);
  return leaves_nothing_behind(tones, &fingering, loud_enough());
}

Faults quicker_slide(Tones *tones) {
  Fingering fingering = over_open_strings(1, 3);
  add_slide(&fingering, synth_between(0.02, 0.1), 50, fourth);
  return leaves_nothing_behind(tones, &fingering, loud_enough());
}

// It begins with the pluck, or later. Four reads in five give a pitch that it reaches.
Faults vibrato(Tones *tones) {
  Fingering fingering = over_open_strings(1, 3);
  Bend *bend = &fingering.bends[fingering.bend_count++];
  bend->from = bend->until = fingering.at + (coin() ? 0 : synth_between(0, 0.4));
  bend->depth = synth_between(5, 40);
  bend->hz = synth_between(4, 7);
  double from = fingering.at + prompt, cents = fingering.cents, until;
  Scene scene = fingered_scene(tones, &fingering, loud_enough(), fingering.at + 0.7, &until);
  Heard heard = perform(&scene);
  return covers(&heard, from, until, 0.8) |
         is_never_off(&heard, from, until, cents, bend->depth + 8 + pull_at(&fingering, cents));
}

// The next note comes as the slide ends or soon after, 6 to 11 dB over all that's ringing. It
// mustn't be taken for more of the slide.
Faults note_after_a_slide(Tones *tones) {
  Fingering fingering = over_open_strings(1, 2);
  Bend slide = add_slide(&fingering, slide_time(), 50, fourth);
  double at = slide.until + synth_between(0, 0.3), cents = any_degree(), until;
  Scene scene = fingered_scene(tones, &fingering, loud_enough(), at, &until);
  double level = sqrt(take_power(&scene.take, at)) * synth_between(2.4, 4);
  pluck_in(tones, &scene, cents, at, level);

  // This keeps the two from clipping.
  for (size_t n = 0; n < scene.take.size; n++) scene.take.sound[n] /= 2;
  Heard heard = perform(&scene);
  double apart = fabs(cents - cents_after(&fingering, 1));
  return reads(&heard, at + prompt, at + 0.4, cents, 8 + (apart <= 30 ? apart : 0));
}
