// Which scenes are played in which rooms, and how many of their takes may be misread.
#ifndef KINDS_H
#define KINDS_H

#include <stdint.h>

#include "scenes.h"

// A take can by chance sound just like another note's, and README.md lists the ways. So a kind says
// how many of its takes may have each fault, and one fault can't be traded for another.
typedef struct {
  const char *name;
  Trial *play;
  // A kind that's played in several tones has these in place of `play`.
  TrialIn *play_in;
  Tones *tones;
  int may_have[fault_count];
} Kind;

// The groups can be played side by side.
typedef struct {
  const char *name;
  const Kind *kinds;
  Room room;
  int takes_of_each_kind;
  enum { quick, slow } needle;
} Group;

typedef struct {
  const char *group, *kind;
  uint64_t seed;
} SavedTake;

// Each list ends with an entry that's all zeros.
extern const Group groups[];
extern const SavedTake once_deep[];

#endif
