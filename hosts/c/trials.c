// Plays thousands of random takes to the built library, and checks each of its readings. The takes
// are the same on every run. Their scenes are in trials/, and trials/kinds.c has the allowances.
//
//   trials GROUP               plays a group of kinds, and fails if any fault is too common
//   trials survey SEED GROUP   plays five times as many other takes, and only counts their faults
//   trials once-deep           plays the takes that once showed a deep note
//   trials GROUP KIND SEED     plays one take again, and prints its readings
#include <stdio.h>
#include <stdlib.h>
#include <string.h>

#include "tally.h"
#include "trials/kinds.h"

static const Group *group_named(const char *name) {
  for (const Group *group = groups; group->name; group++) {
    if (!strcmp(group->name, name)) return group;
  }

  fprintf(stderr, "there's no group named %s\n", name);
  exit(2);
}

static const Kind *kind_named(const Group *group, const char *name) {
  for (const Kind *kind = group->kinds; kind->name; kind++) {
    if (!strcmp(kind->name, name)) return kind;
  }

  fprintf(stderr, "there's no kind named %s\n", name);
  exit(2);
}

static Faults play_kind(const Group *group, const Kind *kind) {
  room = group->room;
  is_slow = group->needle == slow;
  return kind->play ? kind->play() : kind->play_in(kind->tones);
}

static Tally new_tally(const char *group, const char *kind) {
  return (Tally){.program = "trials", .group = group, .kind = kind, .names = fault_names};
}

// Returns whether no fault was more common than its kind allows.
static bool try_group(const Group *group) {
  bool has_passed = true;
  for (const Kind *kind = group->kinds; kind->name; kind++) {
    Tally tally = new_tally(group->name, kind->name);
    while (tally.takes < group->takes_of_each_kind) {
      uint64_t seed = synth_seed;
      Faults faults = play_kind(group, kind);
      tally_add(&tally, faults);
      has_passed &= tally_check(&tally, faults, kind->may_have, seed);
    }

    tally_print(&tally);
  }

  return has_passed;
}

// The tuner was mended against the usual takes, so only others give a fair rate.
static void survey(const Group *group, uint64_t first_seed) {
  synth_seed = first_seed;
  Tally all = new_tally(group->name, "ALL");
  for (const Kind *kind = group->kinds; kind->name; kind++) {
    Tally tally = new_tally(group->name, kind->name);
    while (tally.takes < 5 * group->takes_of_each_kind) {
      uint64_t seed = synth_seed;
      Faults faults = play_kind(group, kind);
      tally_add(&tally, faults);
      tally_add(&all, faults);
      if (faults >> deep & 1) tally_print_take(&tally, "deep", seed);
    }

    tally_print(&tally);
  }

  tally_print(&all);
}

static Faults replay(const char *group_name, const char *kind_name, uint64_t seed) {
  const Group *group = group_named(group_name);
  synth_seed = seed;
  return play_kind(group, kind_named(group, kind_name));
}

static bool try_once_deep(void) {
  bool has_passed = true;
  for (int n = 0; once_deep[n].group; n++) {
    if (!replay(once_deep[n].group, once_deep[n].kind, once_deep[n].seed)) continue;
    Tally tally = new_tally(once_deep[n].group, once_deep[n].kind);
    tally_print_take(&tally, "FAILED", once_deep[n].seed);
    has_passed = false;
  }

  return has_passed;
}

int main(int count, char **words) {
  // Groups that run side by side mustn't split each other's lines.
  setvbuf(stdout, NULL, _IOLBF, 0);
  if (count == 2 && !strcmp(words[1], "once-deep")) return !try_once_deep();
  if (count == 2) return !try_group(group_named(words[1]));
  if (count != 4) return 2;
  if (!strcmp(words[1], "survey")) {
    survey(group_named(words[3]), strtoull(words[2], NULL, 10));
    return 0;
  }

  is_printing = true;
  return replay(words[1], words[2], strtoull(words[3], NULL, 10)) != 0;
}
