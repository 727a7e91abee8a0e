// The tones that the takes are played in. Pitches are in cents above C3.
#ifndef TONES_H
#define TONES_H

#include <stdbool.h>

#include "synth.h"

// The amplitudes of a note's harmonics. A pair's strings are 2 cents apart, and the pick meets the
// second after `delay`.
typedef struct {
  double amplitudes[synth_exact_harmonics];
  bool is_pair;
  double delay;
} Tone;

// In the bright and the hollow tone, the second harmonic is the loudest.
extern const Tone plain_tone, bright_tone, hollow_tone;

static const double plain_life = 0.7, plain_root_mean_square = 0.863;

// Returns the power that every `step`th harmonic has at an age, leaving out their fading.
double power_of(Tone tone, double cents, double age, int step);

void synth_tone(Take *take, Note note, Tone tone);

// Each of these draws a tone for a note. All are as loud as the plain one when they're plucked.
typedef Tone Tones(double cents);
Tones plain, bright, thin, paired, any_tone;

#endif
