// Synthesizes pairs of strings, and works out from README.md's rules what may be said of them. A
// course is the one or two strings that a pluck sounds. Pitches are in cents above C3, and times
// are in seconds.
#ifndef COURSE_H
#define COURSE_H

#include <stdbool.h>

#include "judge.h"
#include "synth.h"

static const double e2 = -800, c5 = 2400;

typedef struct {
  double cents, delay, gain, life;
  // A string with a `position` is a physical model. Any other is a sum of its harmonics, which
  // start at phase zero unless there's an `odd_haste`.
  double position, amplitudes[synth_harmonics], odd_haste;
  Bend bend;
} String;

typedef struct {
  int count;
  String strings[2];
  double at, until;
} Course;

// What may be said of the newest course, if that's the note that's being read.
typedef struct {
  bool applies, must_tell, may_be_together, may_be_apart, may_trail;
  double lower, upper, power;
} Rule;

// The courses that she has played so far, with no room around them, and a rule for each 10 ms.
typedef struct {
  Take take;
  int count;
  Course courses[max_notes];
  Rule rules[max_frames];
} Tuning;

// Adds a course after those so far. If `lead` isn't NaN, the course is made that many decibels
// louder than all of them together are at the time `due`.
void tuning_add(Tuning *tuning, Course course, double lead, double due);

// The ways in which an answer can be wrong.
typedef enum {
  untold,        // It can't tell, when it has to.
  off,           // A string is over 2 cents from where it's said to be.
  not_together,  // It says together, and they aren't.
  not_apart,     // It says apart, of one string or of two that are together.
  slip_count,
} Slip;

extern const char *const slip_names[slip_count];

// This has a bit for each Slip, so 0 means that nothing was wrong.
typedef unsigned Slips;

// Plays a take to the built library, and frees it. While `is_printing`, it prints the answers.
Slips check_answers(Take *take, const Rule rules[max_frames]);

#endif
