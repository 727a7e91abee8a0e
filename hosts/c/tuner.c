// A small stand-in for the firmware, which draws its needle as text.
//
//   tuner [--slow]                                  listens to a synthesized student playing Rast
//   tuner [--slow] RATE TONIC_HZ CENTS... < AUDIO   listens to raw 16-bit mono audio
//
// --slow turns the slow needle on.
#include <math.h>
#include <stdio.h>
#include <stdlib.h>
#include <string.h>

#include "oud.h"
#include "synth.h"

enum { block_size = 128, draws_per_second = 5 };

// Each mark is 5 cents.
#define DIAL "..........|.........."

_Static_assert(sizeof(oud_Tuner) <= 32000, "the firmware has 32 KB for the tuner");

typedef struct {
  oud_Tuner tuner;
  int64_t rate, samples_heard;
  double tonic_hz;
  oud_F64Slice degrees;
} Firmware;

static void refuse(oud_Problem problem) {
  switch (problem.kind) {
    case oud_Problem_bad_sample_rate:
      fprintf(stderr, "the rate must be from %d to %d\n", oud_min_sample_rate, oud_max_sample_rate);
      break;
    case oud_Problem_bad_tonic: fputs("the tonic must be from 20 to 20000 Hz\n", stderr); break;
    case oud_Problem_no_degrees: fputs("the scale needs a degree\n", stderr); break;
    case oud_Problem_bad_degree:
      fprintf(stderr, "degree %d must be from -12000 to 12000\n", (int)problem.bad_degree + 1);
      break;
  }

  exit(2);
}

static oud_ReadingOrNone take_reading(const Firmware *firmware) {
  oud_ReadingOrNoneOrProblem answer =
      oud_Tuner_read(&firmware->tuner, firmware->tonic_hz, firmware->degrees);
  if (answer.kind == oud_ReadingOrNoneOrProblem_failed) refuse(answer.failed);
  return answer.ok;
}

static Firmware power_on(int64_t rate, double tonic_hz, oud_F64Slice degrees, bool is_slow) {
  oud_TunerOrProblem made = oud_Tuner_new(rate);
  if (made.kind == oud_TunerOrProblem_failed) refuse(made.failed);

  Firmware firmware = {.tuner = made.ok, .rate = rate, .tonic_hz = tonic_hz, .degrees = degrees};
  oud_Tuner_set_slow_needle(&firmware.tuner, is_slow);
  take_reading(&firmware);  // This refuses a bad scale before there's any audio.
  return firmware;
}

static long mark_at(double cents) { return 10 + lround(fmax(-50, fmin(50, cents)) / 5); }

static void draw_needle(oud_Reading reading) {
  char dial[] = DIAL;
  dial[mark_at(reading.cents)] = '#';
  const char *verdict = fabs(reading.cents) <= 5 ? "in tune" : reading.cents > 0 ? "sharp" : "flat";
  printf("%s %+4ld cents  %-7s  %6.1f Hz  %3.0f%% sure", dial, lround(reading.cents), verdict,
         reading.hz, 100 * reading.confidence);
}

// The reading is between the two strings, and would call a pair that howls in tune.
static void draw_strings(oud_Strings strings) {
  char dial[] = DIAL;
  long lower = mark_at(strings.lower.cents), upper = mark_at(strings.upper.cents);
  if (lower == upper && upper > 10) lower--;
  else if (lower == upper) upper++;
  dial[lower] = dial[upper] = '#';
  printf("%s %+4ld and %+ld cents  apart  %.1f and %.1f Hz", dial, lround(strings.lower.cents),
         lround(strings.upper.cents), strings.lower.hz, strings.upper.hz);
}

static void draw(const Firmware *firmware) {
  printf("%5.1f s", (double)firmware->samples_heard / (double)firmware->rate);
  oud_ReadingOrNone heard = take_reading(firmware);
  if (heard.is_some) {
    printf("  degree %d  octave %+d  ", (int)heard.value.degree + 1, (int)heard.value.octave);

    // The reading wasn't refused, so nor is this.
    oud_Pair pair = oud_Tuner_read_pair(&firmware->tuner, firmware->tonic_hz, firmware->degrees).ok;
    if (pair.kind == oud_Pair_apart) draw_strings(pair.apart);
    else draw_needle(heard.value);
    if (pair.kind == oud_Pair_together) printf("  together");
  }

  putchar('\n');
  fflush(stdout);
}

// On the device, the microphone's driver would call this.
static void on_block(Firmware *firmware, const int16_t *samples, size_t size) {
  oud_Tuner_listen(&firmware->tuner, (oud_I16Slice){samples, size});

  int64_t draws = firmware->samples_heard * draws_per_second / firmware->rate;
  firmware->samples_heard += (int64_t)size;
  if (firmware->samples_heard * draws_per_second / firmware->rate > draws) draw(firmware);
}

// This frees the take.
static void hear_take(Firmware *firmware, Take take) {
  for (size_t at = 0; at + block_size <= take.size; at += block_size) {
    int16_t block[block_size];
    for (size_t n = 0; n < block_size; n++) block[n] = take_sample(&take, (ptrdiff_t)(at + n));
    on_block(firmware, block, block_size);
  }

  take_free(&take);
}

// She plays the third too high, as on a piano, and then corrects it. Later she leaps an octave.
// Then she plucks her D pair, which is out of tune with itself, and tunes it. Last, she holds
// the third with a vibrato.
static void hear_student(bool is_slow) {
  static const double rast[] = {0, 200, 350, 500, 700, 900, 1050};
  static const double played[] = {0, 200, 400, 350, 488, 700, 1900};
  const double c3 = 130.8128;

  Take take = take_new(48000, 0, 6);
  synth_noise(&take, 20, 1000);
  synth_click(&take, 0.18, 8000);
  for (size_t n = 0; n < sizeof played / sizeof *played; n++) {
    double at = 0.25 + 0.4 * (double)n, hz = c3 * exp2(played[n] / 1200);
    Note note = {.hz = hz, .at = at, .until = at + 0.39, .level = 9000, .life = 0.5};
    synth_click(&take, at, 4000);
    synth_string(&take, note, 0.15);
  }

  static const double pairs[][2] = {{185, 215}, {199, 201}};
  for (int n = 0; n < 2; n++) {
    for (int string = 0; string < 2; string++) {
      double at = 3.55 + 1.2 * n, hz = c3 * exp2(pairs[n][string] / 1200);
      double level = string ? 4000 : 5000;
      Note note = {.hz = hz, .at = at, .until = at + 1.1, .level = level, .life = 0.7};
      synth_string(&take, note, 0.15);
    }
  }

  oud_F64Slice degrees = {rast, sizeof rast / sizeof *rast};
  Firmware firmware = power_on(take.rate, c3, degrees, is_slow);
  hear_take(&firmware, take);

  Take still = take_new(48000, 0, 2);
  synth_noise(&still, 20, 1000);
  Note third = {.hz = c3 * exp2(350.0 / 1200), .at = 0.25, .until = 2, .level = 9000, .life = 0.7};
  synth_string(&still, third, 0.15);
  hear_take(&firmware, take_bent(&still, 1.85, &(Bend){.depth = 20, .hz = 6}, 1));
  take_free(&still);
}

// Returns NaN for a word that isn't a number, which the library then refuses.
static double number(const char *word) {
  char *end;
  double value = strtod(word, &end);
  return end == word || *end ? NAN : value;
}

int main(int count, char **words) {
  bool is_slow = count > 1 && !strcmp(words[1], "--slow");
  if (is_slow) count--, words++;
  if (count == 1) {
    hear_student(is_slow);
    return 0;
  }

  if (count < 4) {
    fputs("usage: tuner [--slow] [RATE TONIC_HZ CENTS... < AUDIO]\n", stderr);
    return 2;
  }

  char *end;
  int64_t rate = strtoll(words[1], &end, 10);
  if (*end) refuse((oud_Problem){.kind = oud_Problem_bad_sample_rate});

  double degrees[count - 3];
  for (int n = 3; n < count; n++) degrees[n - 3] = number(words[n]);
  oud_F64Slice table = {degrees, (size_t)count - 3};
  Firmware firmware = power_on(rate, number(words[2]), table, is_slow);

  int16_t block[block_size];
  for (size_t size; (size = fread(block, sizeof *block, block_size, stdin)) > 0;) {
    on_block(&firmware, block, size);
  }

  if (ferror(stdin)) perror("reading the audio");
  return ferror(stdin) ? 1 : 0;
}
