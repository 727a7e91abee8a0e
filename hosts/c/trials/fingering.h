// A note that her finger moves, over open strings that ring on.
#ifndef FINGERING_H
#define FINGERING_H

#include "stage.h"

// The note is plucked at `at`, after the strings. Her finger then makes each bend.
typedef struct {
  int strings, bend_count;
  double open[6], open_at[6], cents, at;
  Bend bends[3];
} Fingering;

Fingering over_open_strings(int fewest, int most);

double cents_after(const Fingering *fingering, int bends);

// Adds a slide of `least` to `most` cents, up or down, some time after the pluck or the last slide.
Bend add_slide(Fingering *fingering, double seconds, double least, double most);

// Returns a scene in which the note is `decibels` over all the strings together at the time `due`.
// It lasts 0.4 s more. `loud_until` is its end, or when a beat or a short life has cost the note
// 3 dB of that lead, or left it within 20 dB of the room.
Scene fingered_scene(Tones *tones, const Fingering *fingering, double decibels, double due,
                     double *loud_until);

// Half of the notes are just as loud as they have to be.
double loud_enough(void);

// A note within 30 cents of a ringing string may read anywhere between the two.
double pull_at(const Fingering *fingering, double cents);

// Half of the slides are as quick as they may be.
double slide_time(void);

Bend any_vibrato(double at);

#endif
