// Runs, soft notes and tremolos over strings that still ring.
#include <math.h>

#include "passage.h"
#include "scenes.h"

Faults run_over_one_string(Tones *tones) {
  Passage passage = {.draw_tone = tones};
  add_note(&passage, open_string(), 0, true, 4000);
  while (passage.count < 6) {
    double cents = any_degree(), gap = synth_between(0.2, 0.5);
    add_note(&passage, cents, gap, false, synth_between(2000, 6000));
  }

  return reads_each_note(&passage);
}

Faults run_with_open_strings(Tones *tones) {
  Passage passage = {.draw_tone = tones};
  double gap = synth_between(0.25, 0.6);
  while (passage.count < 7) {
    bool is_open = coin();
    add_note(&passage, is_open ? open_string() : any_degree(), gap, is_open, 4000);
  }

  return reads_each_note(&passage);
}

// The strings are plucked quickly, so that most are too loud for the next to have to be read.
Faults note_6_db_over_several(Tones *tones) {
  Passage passage = {.draw_tone = tones};
  while (passage.count < 4) {
    double cents = open_string(), gap = synth_between(0.2, 0.4);
    add_note(&passage, cents, gap, true, synth_between(1200, 2500));
  }

  double cents = any_degree(), ringing;
  add_note(&passage, cents, synth_between(0.2, 0.4), true, 0);
  ringing_under(&passage, 4, &ringing);
  passage.notes[4].level = fmax(2 * ringing, 1000);
  return reads_each_note(&passage);
}

// The softest that a note may be is a quarter of the string's amplitude.
Faults soft_note_over_one(Tones *tones) {
  Passage passage = {.draw_tone = tones};
  add_note(&passage, open_string(), 0, true, 4000);
  double cents = any_degree(), gap = synth_between(0.2, 1);
  add_note(&passage, cents, gap, true, coin() ? 1000 : synth_between(1000, 4000));
  return reads_each_note(&passage);
}

Faults octave_over_one(Tones *tones) {
  Passage passage = {.draw_tone = tones};
  double low = synth_between(-1200, 700), first = coin() ? low : low + 1200;
  add_note(&passage, first, 0, true, 4000);
  add_note(&passage, first == low ? low + 1200 : low, synth_between(0.3, 1), true, 4000);
  return reads_each_note(&passage);
}

Faults down_rast(Tones *tones) {
  Passage passage = {.draw_tone = tones};
  double gap = synth_between(0.4, 0.6);
  add_note(&passage, 1200, 0, true, 4000);
  for (int degree = 6; degree >= 0; degree--) {
    add_note(&passage, rast[degree], gap, degree == 4 || degree <= 1, 4000);
  }

  return reads_each_note(&passage);
}

// From 120 ms after the first stroke, half of the reads have to give the note, and none another.
// The strokes are as loud as they have to be over the strings, or louder.
static Faults reads_tremolo(Tones *tones, int strings) {
  Passage passage = {.draw_tone = tones};
  while (passage.count < strings) {
    double cents = open_string(), gap = synth_between(0.25, 0.5);
    add_note(&passage, cents, gap, true, synth_between(1500, 3000));
  }

  double cents = any_degree(), ringing;
  add_note(&passage, cents, synth_between(0.3, 0.7), false, 0);
  double least = ringing_under(&passage, strings, &ringing) > 1 ? 2 * ringing : 750;
  double level = passage.notes[strings].level = fmax(least, synth_between(750, 4000));
  double gap = coin() ? 0.1 : synth_between(0.1, 0.2);
  for (int stroke = 1; stroke < 10; stroke++) {
    add_note(&passage, cents, gap, false, level);
    passage.tones[strings + stroke] = passage.tones[strings];
  }

  double from = passage.notes[strings].at + prompt, end = passage.notes[strings].at + 10 * gap;
  Heard heard = play_passage(&passage, end);
  return covers(&heard, from, end, 0.5) | is_never_off(&heard, from, end, cents, 8) |
         shows_only_what_was_played(&heard, 50);
}

Faults tremolo_over_one(Tones *tones) { return reads_tremolo(tones, 1); }
Faults tremolo_over_several(Tones *tones) { return reads_tremolo(tones, coin() ? 2 : 3); }
