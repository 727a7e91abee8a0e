#include "tally.h"

#include <inttypes.h>
#include <stdio.h>

void tally_add(Tally *tally, unsigned ways) {
  tally->takes++;
  tally->wrong += ways != 0;
  for (int way = 0; way < most_ways; way++) tally->counts[way] += ways >> way & 1;
}

bool tally_check(const Tally *tally, unsigned ways, const int *may_have, uint64_t seed) {
  bool is_allowed = true;
  for (int way = 0; way < most_ways; way++) {
    if (!(ways >> way & 1) || tally->counts[way] <= may_have[way]) continue;
    printf("OVER THE ALLOWANCE for ");
    tally_print_take(tally, tally->names[way], seed);
    is_allowed = false;
  }

  return is_allowed;
}

void tally_print_take(const Tally *tally, const char *why, uint64_t seed) {
  printf("%s: %s %s \"%s\" %" PRIu64 "\n", why, tally->program, tally->group, tally->kind, seed);
}

void tally_print(const Tally *tally) {
  printf("%-11s %-32s %d of %d wrong", tally->group, tally->kind, tally->wrong, tally->takes);
  for (int way = 0; way < most_ways; way++) {
    if (tally->counts[way]) printf(", %d %s", tally->counts[way], tally->names[way]);
  }

  putchar('\n');
}
