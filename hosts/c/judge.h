// Plays a take to the built library, and says what was wrong with its readings. Pitches are in
// cents above C3, and times are in seconds.
#ifndef JUDGE_H
#define JUDGE_H

#include <stdbool.h>

#include "synth.h"

enum { max_frames = 600, max_notes = 16 };

// The ways in which a reading can be wrong.
typedef enum {
  blank,        // There's none.
  blurred,      // It's the note, but up to 20 cents off.
  older_note,   // It's one that she played before.
  octave_high,  // It's an octave above one that she played.
  overtone,     // It's a higher harmonic of one that she played.
  stray,        // It's any other pitch that isn't deep, or any at all before she has played.
  deep,         // It's over a semitone below her note, and she didn't play it.
  fault_count,
} Fault;

extern const char *const fault_names[fault_count];

// This has a bit for each Fault, so 0 means that nothing was wrong.
typedef unsigned Faults;

// A take, and the notes that she played in it, in order.
typedef struct {
  Take take;
  // A stiff string's overtones run sharp, so its reading may be sharper by this much.
  double stretch;
  int count;
  double cents[max_notes], at[max_notes];
} Scene;

void scene_note(Scene *scene, double cents, double at);

// What was read after each 10 ms, or NaN where there was no reading.
typedef struct {
  Scene scene;
  double cents[max_frames];
} Heard;

double hz_at(double cents);
extern const double rast[7];

// This frees the scene's take. While `is_printing`, it prints the notes and the readings. While
// `is_slow`, they're the slow needle's.
extern bool is_printing, is_slow;
Heard play(Scene *scene);

// Each of these returns the faults that keep its name from being true.
Faults covers(const Heard *heard, double from, double until, double least_share);
Faults is_never_off(const Heard *heard, double from, double until, double cents, double by);
Faults reads(const Heard *heard, double from, double until, double cents, double within);
Faults shows_nothing(const Heard *heard, double from, double until);
Faults shows_only_what_was_played(const Heard *heard, double within);

#endif
