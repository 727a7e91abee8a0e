// Notes that are plucked one after another, some of which ring on.
#ifndef PASSAGE_H
#define PASSAGE_H

#include "stage.h"

typedef struct {
  Tones *draw_tone;
  int count;
  double cents[max_notes];
  Note notes[max_notes];
  Tone tones[max_notes];
  bool rings_on[max_notes];
} Passage;

// A note that doesn't ring on is stopped by the next, and any note by another pluck of its string.
void add_note(Passage *passage, double cents, double gap, bool rings_on, double level);

// Counts the older strings that ring under a note, and gives the level that they have together.
int ringing_under(const Passage *passage, int newest, double *level);

Heard play_passage(const Passage *passage, double end);

// No reading may ever be of a pitch that she hasn't played. From 120 ms after a pluck, it has to be
// of that note, over one string or over several that are 6 dB softer. Over louder ones, there may
// be no reading instead.
Faults reads_each_note(const Passage *passage);

#endif
