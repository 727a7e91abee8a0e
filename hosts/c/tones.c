#include "tones.h"

#include <math.h>

#include "judge.h"

const Tone plain_tone = {.amplitudes = {1, 1 / 2., 1 / 3., 1 / 4., 1 / 5., 1 / 6.}};
const Tone bright_tone = {.amplitudes = {0.5, 1, 0.5, 0.5, 0.25, 0.25}};
const Tone hollow_tone = {.amplitudes = {0.125, 1, 0.25, 0.5, 0.125, 0.25}};

static const double second_string = 0.8, thinnest = 1.0 / 20;

double power_of(Tone tone, double cents, double age, int step) {
  double power = 0;
  for (int k = 1; k <= synth_exact_harmonics; k += step) {
    double turns = k * (hz_at(cents + 1) * (age - tone.delay) - hz_at(cents - 1) * age);
    double second = tone.is_pair ? second_string : 0;
    double together = 1 + second * second + 2 * second * cos(2 * M_PI * turns);
    power += together * pow(tone.amplitudes[k - 1], 2);
  }

  return power;
}

void synth_tone(Take *take, Note note, Tone tone) {
  if (tone.is_pair) {
    Note second = note;
    note.hz *= exp2(-1.0 / 1200), second.hz *= exp2(1.0 / 1200);
    second.at += tone.delay, second.level *= second_string;
    synth_exact_note(take, second, tone.amplitudes);
  }

  synth_exact_note(take, note, tone.amplitudes);
}

static Tone as_loud_as_plain(Tone tone, double cents) {
  double gain = sqrt(power_of(plain_tone, cents, 0, 1) / power_of(tone, cents, 0, 1));
  for (int k = 0; k < synth_exact_harmonics; k++) tone.amplitudes[k] *= gain;
  return tone;
}

Tone plain(double cents) {
  (void)cents;
  return plain_tone;
}

Tone bright(double cents) { return as_loud_as_plain(bright_tone, cents); }

// The odd harmonics have from a twentieth of the power to twice that, shared out in any way.
Tone thin(double cents) {
  Tone tone = {0};
  for (int k = 1; k <= synth_exact_harmonics; k++) {
    tone.amplitudes[k - 1] = synth_between(0, 1) / k;
  }

  double odd = power_of(tone, cents, 0, 2), even = power_of(tone, cents, 0, 1) - odd;
  double share = synth_between(thinnest, 2 * thinnest);
  for (int k = 1; k <= synth_exact_harmonics; k += 2) {
    tone.amplitudes[k - 1] *= sqrt(share / (1 - share) * even / odd);
  }

  return as_loud_as_plain(tone, cents);
}

// A delay that leaves the odd harmonics under a twentieth has no rule, so another is drawn.
Tone paired(double cents) {
  Tone tone = bright_tone;
  tone.is_pair = true;
  do tone.delay = synth_between(0, 0.004);
  while (power_of(tone, cents, 0, 2) < thinnest * power_of(tone, cents, 0, 1));
  return as_loud_as_plain(tone, cents);
}

Tone any_tone(double cents) {
  static Tones *const all[] = {plain, thin, paired};
  return all[(int)synth_between(0, 3)](cents);
}
