// Stands in for the microphone. Each function adds a sound to a take, and times are in seconds.
#ifndef SYNTH_H
#define SYNTH_H

#include <stddef.h>
#include <stdint.h>

typedef struct {
  int rate;
  size_t size;
  double *sound;
  // The room alone is heard for this many samples before time 0, which have negative indexes.
  ptrdiff_t lead;
  // A stiff string's kth harmonic is sharp by a share of about stiffness * k * k / 2.
  double stiffness;
  // A damped string falls to a third or so in this time. If it's 0, the string stops within 5 ms.
  double damping;
} Take;

typedef struct {
  double hz, at, until;
  double level;  // Roughly the peak, on the scale of 16-bit samples.
  double life;   // The time in which the fundamental falls to a third or so.
} Note;

enum { synth_harmonics = 8 };

Take take_new(int rate, double lead, double seconds);
void take_free(Take *take);
int16_t take_sample(const Take *take, ptrdiff_t at);

// Moves time 0 later, so that what came before it is part of the lead.
void take_skip(Take *take, double seconds);

// Returns the next of a fixed sequence of random numbers, which goes on from `synth_seed`.
extern uint64_t synth_seed;
double synth_between(double low, double high);

// Returns the frequency of a string's kth harmonic over that of its first.
double synth_overtone(const Take *take, int k);

// A physical model of a string, which is pulled aside at `position` along it and let go.
void synth_string(Take *take, Note note, double position);

// A sum of harmonics. The odd ones, which include the fundamental, fade `odd_haste` times as fast.
void synth_harmonic_note(Take *take, Note note, const double amplitudes[synth_harmonics],
                         double odd_haste);

enum { synth_exact_harmonics = 6 };

// The harmonics start at phase zero, each at `level` times its amplitude, and they all fade alike.
// So two such notes can be exactly in tune, and a note's loudness is known at any time.
void synth_exact_note(Take *take, Note note, const double amplitudes[synth_exact_harmonics]);

// A finger that moves the pitch evenly by `cents` from `from` to `until`, and rocks it by `depth`
// cents either way, `hz` times a second. A hard pluck starts `sharp`, which falls to a third or so
// in the time `settling`.
typedef struct {
  double from, until, cents, depth, hz, sharp, settling;
} Bend;

// Returns how many cents the pitch is bent by at a time.
double bent_by(Bend bend, double time);

// Returns a new take, in which the pitch is bent by playing this one faster or slower.
Take take_bent(const Take *take, double seconds, const Bend *bends, int count);

// Returns the mean square of the 0.1 s around a time.
double take_power(const Take *take, double at);

void synth_click(Take *take, double at, double level);

// `level` is the root mean square, and the noise falls off above `corner_hz`.
void synth_noise(Take *take, double level, double corner_hz);

// Noise in a band that's `width_hz` wide, as from a fan. `level` is the root mean square.
void synth_fan(Take *take, double level, double hz, double width_hz);

// Mains hum of `hz`, with any mix of buzz, from `at` on. `level` is the root mean square.
void synth_hum(Take *take, double level, double hz, double at);

// Adds a room's echo of all that's in the take, with `share` of its power. The echo takes `life` to
// fall by 60 dB.
void synth_echo(Take *take, double share, double life);

// Adds all that's in the take again, `delay` later, with `share` of its power.
void synth_reflection(Take *take, double share, double delay);

#endif
