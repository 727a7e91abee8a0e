// The random choices that the takes have in common. Pitches are in cents above C3.
//
// Every choice comes from one sequence, so a draw that's added, dropped or moved changes each take
// after it. The allowances and the saved seeds would then be for other takes.
#ifndef CHANCE_H
#define CHANCE_H

#include <stdbool.h>

// These are the ends of the tuner's range.
static const double a1 = -1500, c6 = 3600;

// This time is after the end of any take.
static const double never = 99;

bool coin(void);

// Half of these are right at the rule's limit.
double up_to(double limit, double easiest);

int any_rate(void);
double open_string(void);

// Returns the degree of Rast that's this many steps above C2.
double degree_at(int step);

// Returns a degree of Rast from C2 to G4.
double any_degree(void);

// Returns the same, or now and then any pitch from C2 to C5.
double any_stop(void);

#endif
