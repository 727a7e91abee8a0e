// Times the built library on a few sounds, at 48 kHz, with both questions asked every 10 ms. Each
// block's time is the least of several runs, so that a busy machine makes little difference.
#include <math.h>
#include <stdio.h>
#include <time.h>

#include "oud.h"
#include "synth.h"

enum { rate = 48000, seconds = 10, block_size = rate / 100, blocks = 100 * seconds, runs = 15 };

static const double rast[] = {0, 200, 350, 500, 700, 900, 1050};

static double now_ms(void) {
  struct timespec time;
  clock_gettime(CLOCK_MONOTONIC, &time);
  return 1e3 * (double)time.tv_sec + (double)time.tv_nsec / 1e6;
}

static void time_take(const char *name, Take take) {
  static int16_t samples[blocks * block_size];
  for (int n = 0; n < blocks * block_size; n++) samples[n] = take_sample(&take, n);
  take_free(&take);

  double least[blocks], total = 0, slowest = 0;
  for (int run = 0; run < runs; run++) {
    oud_Tuner tuner = oud_Tuner_new(rate).ok;
    for (int block = 0; block < blocks; block++) {
      double start = now_ms();
      oud_Tuner_listen(&tuner, (oud_I16Slice){samples + block * block_size, block_size});
      oud_Tuner_read(&tuner, 130.81, (oud_F64Slice){rast, 7});
      oud_Tuner_read_pair(&tuner, 130.81, (oud_F64Slice){rast, 7});
      least[block] = fmin(now_ms() - start, run ? least[block] : INFINITY);
    }
  }

  for (int block = 0; block < blocks; block++) {
    total += least[block];
    slowest = fmax(slowest, least[block]);
  }

  printf("%-36s %.1f ms for a second, and at most %.2f for 10 ms\n", name, total / seconds,
         slowest);
}

// Plucks the open strings in turn, every `gap`. A string that rings on lasts until its next turn.
static Take plucks(double gap, bool rings_on, bool is_pair) {
  static const double hz[] = {65.41, 87.31, 110, 146.83, 196, 261.63};
  static const double amplitudes[synth_exact_harmonics] = {0.5, 1, 0.5, 0.5, 0.25, 0.25};
  Take take = take_new(rate, 0, seconds);
  synth_noise(&take, 10, 1000);
  for (int n = 0; gap * n < seconds; n++) {
    double at = 0.1 + gap * n;
    Note note = {hz[n % 6], at, at + gap * (rings_on ? 6 : 1), 2000, 0.7};
    synth_exact_note(&take, note, amplitudes);
    note.hz *= 1.0012, note.at += 0.001;
    if (is_pair) synth_exact_note(&take, note, amplitudes);
  }

  return take;
}

// Adds a loud pair each second, whose wide vibrato has to be followed as a slide is.
static Take with_vibrato(Take take) {
  static const double amplitudes[synth_exact_harmonics] = {1, 0.5, 0.3, 0.25, 0.2, 0.15};
  Take still = take_new(rate, 0, seconds + 1);
  for (double at = 0.5; at < seconds; at++) {
    synth_exact_note(&still, (Note){160, at, at + 1, 4000, 0.7}, amplitudes);
    synth_exact_note(&still, (Note){160.2, at, at + 1, 3000, 0.7}, amplitudes);
  }

  Take bent = take_bent(&still, seconds, &(Bend){.depth = 40, .hz = 5}, 1);
  for (size_t n = 0; n < take.size; n++) take.sound[n] += bent.sound[n];
  take_free(&still);
  take_free(&bent);
  return take;
}

// A bright bass pair has the most harmonics to be judged. With a vibrato, that's done twice over.
static Take long_pair(double depth) {
  static const double amplitudes[synth_harmonics] = {1, 1, 1, 1, 1, 1, 1, 1};
  Take still = take_new(rate, 0, seconds + 1);
  synth_harmonic_note(&still, (Note){82.4, 0.1, seconds + 1, 1000, 30}, amplitudes, 1);
  synth_harmonic_note(&still, (Note){83, 0.1, seconds + 1, 800, 30}, amplitudes, 1);
  Take take = take_bent(&still, seconds, &(Bend){.depth = depth, .hz = 5}, 1);
  take_free(&still);
  return take;
}

int main(void) {
  time_take("a lone note each second", plucks(1, false, false));
  time_take("ringing pairs, four plucks a second", plucks(0.25, true, true));
  time_take("ringing pairs, ten plucks a second", plucks(0.1, true, true));
  time_take("a vibrato over ringing pairs", with_vibrato(plucks(2, true, true)));
  time_take("a pair that rings on", long_pair(0));
  time_take("the same with a vibrato", long_pair(5));
  printf("the state is %zu bytes, and the stack %d\n", sizeof(oud_Tuner), oud_stet_own_stack);
}
