// Counts how many takes of one kind went wrong, and in which ways.
#ifndef TALLY_H
#define TALLY_H

#include <stdbool.h>
#include <stdint.h>

enum { most_ways = 8 };

typedef struct {
  // With a seed after them, these three are the command that plays one of the takes again.
  const char *program, *group, *kind;
  // The name of each way to go wrong.
  const char *const *names;
  int takes, wrong, counts[most_ways];
} Tally;

// Counts a take. `ways` has a bit for each way in which it went wrong.
void tally_add(Tally *tally, unsigned ways);

// Returns whether the take that was just counted is within the allowance, and prints it if not.
bool tally_check(const Tally *tally, unsigned ways, const int *may_have, uint64_t seed);

void tally_print_take(const Tally *tally, const char *why, uint64_t seed);
void tally_print(const Tally *tally);

#endif
